// A query that fails may give an empty list, which looks like a store that's ready for anything.
import expand_contract { Phase }
import ./helpers { mail_plan }

test "the forward gate waits on counts of no records" {
  phase = each(Phase.add_new, :backfill, :switch_reads, :stop_old_writes, :remove_old)
  counts = mail_plan().count(phase, [])
  expect phase.check_advance([phase], counts, skip_ahead: each(false, true)) is :wait(_)
}

test "so does the rollback gate" {
  phase = each(Phase.stop_old_writes, :switch_reads, :write_both, :add_new)
  expect phase.check_rollback([phase], mail_plan().count_rollback(phase, [])) is :wait(_)
}

test "nothing is skipped on counts of no records" {
  counts = mail_plan().count(:write_both, [])
  expect Phase.write_both.check_advance([:write_both], counts, skip_ahead: true)
    == :advance(:backfill)
}

test "a step that needs no counts isn't held up by them" {
  plan = mail_plan()
  expect Phase.original.check_advance([:original], plan.count(:original, [])) == :advance(:add_new)
  expect Phase.backfill.check_rollback([:backfill], plan.count_rollback(:backfill, []))
    == :go_back(:write_both)
}
