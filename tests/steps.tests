import expand_contract { Phase }
import ./helpers { add_tier, drop_fax, plan_of, rename_mail, split_name, user_plan }

test "the steps list every phase, and mark one" {
  (change, marked) =
    each((rename_mail(), Phase.stop_old_writes), (split_name(), Phase.switch_reads))
  steps = plan_of([change]).steps()
  expect steps.map(step => step.phase) == Phase.all
  expect steps.filter(step => step.is_point_of_no_return).map(step => step.phase) == [marked]
}

test "a form with no fields says so" {
  expect "{plan_of([drop_fax()])}".contains("Make room for the new form (no fields)")
}

test "the steps back go from any phase down to original" {
  plan = user_plan()
  expect plan.rollback_steps(from: :switch_reads).map(step => step.phase)
    == [:switch_reads, :backfill, :write_both, :add_new, :original]
  expect plan.rollback_steps(from: :original).map(step => step.phase) == [:original]

  phase = each(Phase.all)
  expect plan.rollback_steps(phase) == plan.rollback_steps(:finished).last_items(Int(phase) + 1)
}

test "the steps back say when to change the schema, run the job and count" {
  lines =
    user_plan().rollback_steps(from: :finished).map(step => "{step.phase.name}: {step.instruction}")
  expect lines.join("\n") == """
    finished: Put the old form (name, mail, fax) back in the schema, with no values.
    remove_old: Stop the migration job.
    stop_old_writes: Count the records, and correct any that can't be restored.
    switch_reads: Run the rollback job, and count, until every record is restored.
    backfill: Read the old form again, and keep writing both.
    write_both: Count the records. If any would lose data, accept that or stay here.
    add_new: Run the rollback job, and count, until no record has new fields.
    original: Once every copy is here, drop the new form (first, last, email, tier) from the schema.
    """
}

test "a plan that only adds has no old form to drop, or to put back" {
  plan = plan_of([add_tier()])
  expect plan.steps()[Int(Phase.finished)].instruction == "The schema needs no change."
  expect plan.rollback_steps(from: :finished)[0].instruction == "The schema needs no change."
}

test "a plan that only drops has no new form to make room for, or to drop" {
  plan = plan_of([drop_fax()])
  expect plan.steps()[Int(Phase.add_new)].instruction
    == "The schema needs no change. Correct any records that can't be converted."
  expect plan.rollback_steps(from: :original)[0].instruction == "The schema needs no change."
}
