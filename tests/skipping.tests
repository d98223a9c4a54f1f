// With `skip_ahead`, the gate passes over a phase whose job has nothing to do.
import expand_contract { Counts, Decision, Phase }
import ./helpers { add_tier, drop_fax, plan_of, record, rename_mail }

fn decide(counts: Counts, skip_ahead: Bool = true) -> Decision {
  counts.phase.check_advance([counts.phase], counts, skip_ahead)
}

fn fax_counts(phase: Phase) -> Counts {
  plan_of([drop_fax()]).count(phase, [record("id=1,fax=123"), record("id=2")])
}

test "a plan that only drops a field skips backfill, if it's asked to" {
  counts = fax_counts(:write_both)
  expect decide(counts) == :advance(:switch_reads)
  expect decide(counts, skip_ahead: false) == :advance(:backfill)
  expect Phase.write_both.check_advance([:write_both], counts) == :advance(:backfill)
}

test "a rename skips backfill only if no new form is missing or stale" {
  (second, named) = each(
    ("id=2,mail=b@x,email=b@x", Phase.switch_reads),
    ("id=2,mail=b@x", Phase.backfill),
    ("id=2,mail=b@x,email=z@x", Phase.backfill),
  )

  store = [record("id=1,mail=a@x,email=a@x"), record(second)]
  expect decide(plan_of([rename_mail()]).count(:write_both, store)) == :advance(named)
}

test "counts that the gate can't use only mean that nothing is skipped" {
  counts: Counts? = each(
    none,
    Counts { phase: :add_new, total: 2, both_forms: 2 },
    Counts { phase: :write_both, total: 3, both_forms: 2 },
    Counts { phase: :write_both, total: 1, both_forms: 2 },
    Counts { phase: :write_both, total: 3, unconvertible: 1, both_forms: 2 },
  )

  expect Phase.write_both.check_advance([:write_both], counts, skip_ahead: true)
    == :advance(:backfill)
}

test "a plan that only adds a field skips remove_old, and one that drops a field doesn't" {
  store = [record("id=1,tier=free"), record("id=2,tier=gold")]
  counts = plan_of([add_tier()]).count(:stop_old_writes, store)
  expect decide(counts) == :advance(:finished)
  expect decide(counts, skip_ahead: false) == :advance(:remove_old)
  expect decide(fax_counts(:stop_old_writes)) == :advance(:remove_old)
}

test "the gate still waits for the copies, and for counts that it needs" {
  counts = fax_counts(:write_both)
  expect Phase.write_both.check_advance([:write_both, :add_new], counts, skip_ahead: true)
    == :wait(:copy_in_other_phase(:add_new))
  expect Phase.write_both.check_advance([], counts, skip_ahead: true) == :wait(:no_copy_listed)
  expect Phase.stop_old_writes.check_advance([:stop_old_writes], skip_ahead: true)
    == :wait(:needs_counts)
  expect decide(fax_counts(:finished)) == :wait(:already_finished)
}

test "records that aren't ready get the usual answers" {
  expect decide(Counts { phase: :add_new, total: 3, unconverted: 3 }) == :advance(:write_both)
  expect decide(Counts { phase: :add_new, total: 3, unconverted: 2, unconvertible: 1 })
    == :wait(:unconvertible_records(1))
  expect decide(Counts { phase: :backfill, total: 3, unconverted: 1, both_forms: 2 })
    == :wait(:unconverted_records(1))
}

test "one answer makes one skip at most" {
  phase = each(Phase.write_both, Phase.backfill)
  expect phase.check_advance(
    [phase],
    Counts { phase, total: 0 },
    skip_ahead: true,
    is_store_empty: true,
  ) == :advance(:switch_reads)
  expect decide(Counts { phase, total: 3, new_only: 3 }) == :advance(:switch_reads)
}

test "reads don't switch beside a copy that writes only the old form, whatever the counts" {
  (phase, next) = each((Phase.original, Phase.add_new), (Phase.add_new, Phase.write_both))
  plan = plan_of([rename_mail()])
  stored = record("id=1,mail=a@x,email=a@x")
  expect plan.state_of(phase, stored) == :both_forms
  expect decide(plan.count(phase, [stored])) == :advance(next)

  // This is what such a copy would do to one in switch_reads.
  saved = plan.write(phase, plan.read(phase, stored), stored)
  expect plan.read(:switch_reads, saved) fails :unconverted(["mail", "email"])
}

test "the plan doesn't finish beside a copy that writes both forms, whatever the counts" {
  plan = plan_of([add_tier()])
  stored = record("id=1,tier=gold")
  expect plan.state_of(:switch_reads, stored) == :new_only
  expect decide(plan.count(:switch_reads, [stored])) == :advance(:stop_old_writes)

  // This is what a copy in finished could do to it.
  saved = plan.write(:finished, record("id=1"), stored)
  expect plan.write(:switch_reads, plan.read(:switch_reads, saved), saved) fails :unconvertible([
    "tier",
  ])
}

test "going back after a skip visits the phase that was skipped" {
  (from, skipped, to) = each(
    (Phase.write_both, Phase.backfill, Phase.switch_reads),
    (Phase.stop_old_writes, Phase.remove_old, Phase.finished),
  )

  counts = plan_of([add_tier()]).count_rollback(to, [record("id=1,tier=free")])
  expect to.check_rollback([to], counts) == :go_back(skipped)

  // If the deployment is half done, the copies that it hasn't reached have to move up first.
  expect to.check_rollback([from, to], counts) == :wait(:copy_in_other_phase(from))
  expect to.check_rollback([skipped, to], counts) == :go_back(skipped)
}
