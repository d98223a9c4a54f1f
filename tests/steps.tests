import expand_contract { Change, Phase, Plan }
import ./helpers { add_tier, drop_fax, plan_of, rename_mail, split_name, user_plan }

test "the steps list every phase, and mark one" {
  (change, marked) =
    each((rename_mail(), Phase.stop_old_writes), (split_name(), Phase.switch_reads))
  steps = plan_of([change]).steps()
  expect steps.map(step => step.phase) == Phase.all
  expect steps.filter(step => step.is_point_of_no_return).map(step => step.phase) == [marked]
}

test "a printed plan has a line for each phase, and the mark before its phase" {
  text = "{plan_of([rename_mail(), drop_fax()])}"
  lines = text.lines()
  expect lines.size == 9
  expect lines[0] == "original: Read and write the old form (mail, fax)."
  expect lines[4].starts_with("switch_reads: ")
  expect lines[5] == "--- From here on, going back loses data. ---"
  expect lines[6].starts_with("stop_old_writes: ")
}

test "a plan that only adds starts from the records as they are" {
  expect plan_of([add_tier()]).steps()[0].instruction
    == "Read and write the records as they are today."
}

test "the steps back go from any phase down to original" {
  plan = user_plan()
  expect plan.rollback_steps(from: :switch_reads).map(step => step.phase)
    == [:switch_reads, :backfill, :write_both, :add_new, :original]
  expect plan.rollback_steps(from: :original).map(step => step.phase) == [:original]

  phase = each(Phase.all)
  expect plan.rollback_steps(phase) == plan.rollback_steps(:finished).last_items(Int(phase) + 1)
}

test "the steps back say when to change the schema, run the job and count" {
  lines =
    user_plan().rollback_steps(from: :finished).map(step => "{step.phase.name}: {step.instruction}")
  expect lines.join("\n") == """
    finished: Put the old form (name, mail, fax) back in the schema, with no values.
    remove_old: Stop the migration job.
    stop_old_writes: Count the records, and correct any that can't be restored.
    switch_reads: Run the rollback job, and count, until every record is restored.
    backfill: Read the old form again, and keep writing both.
    write_both: Count the records. If any would lose data, accept that or stay here.
    add_new: Run the rollback job, and count, until no record has new fields.
    original: Once every copy is here, drop the new form (first, last, email, tier) from the schema.
    """
}

test "a plan that only adds has no old form to drop, or to put back" {
  plan = plan_of([add_tier()])
  expect plan.steps()[Int(Phase.finished)].instruction == "The schema needs no change."
  expect plan.rollback_steps(from: :finished)[0].instruction == "The schema needs no change."
}

test "a plan that only drops has no new form to make room for, or to drop" {
  plan = plan_of([drop_fax()])
  expect plan.steps()[Int(Phase.add_new)].instruction
    == "The schema needs no change. Correct any records that can't be converted."
  expect plan.rollback_steps(from: :original)[0].instruction == "The schema needs no change."
}

test "a step lists only real fields, and says that the schema stays just where it has none" {
  dropped = List.filled_by(each(0..=2), at => "old{at}")
  added = List.filled_by(each(0..=2), at => "new{at}")
  if dropped.is_empty() and added.is_empty() { return }

  plan =
    Plan.new(dropped, dropped.map(name => Change.drop(name)) + added.map(name => Change.add(name)))
  forward = plan.steps().map(step => step.instruction)
  back = plan.rollback_steps(from: :finished).reversed().map(step => step.instruction)
  for instruction in forward + back {
    expect not instruction.contains("no fields")
    if instruction.cut('(').1 is some(rest) {
      expect rest.cut(')').0.split_text(", ").all(name => dropped.has(name) or added.has(name))
    }
  }

  for (instruction, fields) in [
    (forward[Int(Phase.add_new)], added),
    (forward[Int(Phase.finished)], dropped),
    (back[Int(Phase.finished)], dropped),
    (back[Int(Phase.original)], added),
  ] {
    expect instruction.contains("schema needs no change") == fields.is_empty()
    expect fields.all(name => instruction.contains(name))
  }
}
