// A query that fails may give an empty list, which looks like a store that's ready for anything.
import expand_contract { Counts, Phase, Reason, RollbackCounts }
import ./helpers { mail_plan }

test "the forward gate waits on counts of no records, unless the store is said to be empty" {
  phase = each(Phase.add_new, :backfill, :switch_reads, :stop_old_writes, :remove_old)
  counts = mail_plan().count(phase, [])
  expect phase.check_advance([phase], counts, skip_ahead: each(false, true))
    == :wait(:no_records_counted)
  expect phase.check_advance([phase], counts, is_store_empty: true)
    == :advance(Phase.all[Int(phase) + 1])
}

test "so does the rollback gate" {
  phase = each(Phase.stop_old_writes, :switch_reads, :write_both, :add_new)
  counts = mail_plan().count_rollback(phase, [])
  expect phase.check_rollback([phase], counts) == :wait(:no_records_counted)
  expect phase.check_rollback([phase], counts, is_store_empty: true)
    == :go_back(Phase.all[Int(phase) - 1])
}

test "nothing is skipped on counts of no records, unless the store is said to be empty" {
  counts = mail_plan().count(:write_both, [])
  expect Phase.write_both.check_advance([:write_both], counts, skip_ahead: true)
    == :advance(:backfill)
  expect Phase.write_both.check_advance(
    [:write_both],
    counts,
    skip_ahead: true,
    is_store_empty: true,
  ) == :advance(:switch_reads)
}

test "a step that needs no counts isn't held up by them, whatever is said of the store" {
  plan = mail_plan()
  is_store_empty = each(false, true)
  expect Phase.original.check_advance(
    [:original],
    plan.count(:original, []),
    is_store_empty: is_store_empty,
  ) == :advance(:add_new)

  phase = each(Phase.finished, :remove_old, :backfill)
  expect phase.check_rollback([phase], plan.count_rollback(phase, []), is_store_empty)
    == :go_back(Phase.all[Int(phase) - 1])
}

test "the forward gate's other reasons come first, whatever is said of the store" {
  (counts, reason) = each<(Counts, Reason)>(
    (Counts { phase: :add_new, total: 0 }, :counted_in_other_phase(:add_new)),
    (Counts { phase: :backfill, total: 0, both_forms: 2 }, :miscounted(2, 0)),
    (Counts { phase: :backfill, total: 3 }, :miscounted(0, 3)),
    (Counts { phase: :backfill, total: 3, unconverted: 1, both_forms: 2 }, :unconverted_records(1)),
  )

  expect Phase.backfill.check_advance([:backfill], counts, is_store_empty: each(false, true))
    == :wait(reason)
}

test "so do the rollback gate's" {
  (counts, reason) = each<(RollbackCounts, Reason)>(
    (RollbackCounts { phase: :backfill, total: 0 }, :counted_in_other_phase(:backfill)),
    (RollbackCounts { phase: :add_new, total: 0, seen: 2 }, :wrong_number_seen(2, 0)),
    (RollbackCounts { phase: :add_new, total: 3 }, :wrong_number_seen(0, 3)),
    (RollbackCounts { phase: :add_new, total: 0, has_new_fields: 1 }, :new_fields_remain(1)),
  )

  expect Phase.add_new.check_rollback([:add_new], counts, is_store_empty: each(false, true))
    == :wait(reason)
}
