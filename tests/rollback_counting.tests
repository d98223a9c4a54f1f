import expand_contract { Phase, RollbackCounts }
import ./helpers { ada, bo, mary, record, user_plan }

test "a record may fall under several counts" {
  phase = each(Phase.switch_reads, :stop_old_writes, :remove_old, :finished)
  expect user_plan().count_rollback(phase, [ada(), mary(), bo()]) == RollbackCounts {
    phase,
    total: 3,
    seen: 3,
    unrestorable: 1,
    needs_restoring: 1,
    would_lose_data: 2,
    has_new_fields: 3,
  }
}

test "before switch_reads nothing is restored, so each record is counted as stored" {
  phase = each(Phase.original, :add_new, :write_both, :backfill)
  store = [ada(), mary(), bo(), record("id=4,name=Cher")]
  expect user_plan().count_rollback(phase, store)
    == RollbackCounts { phase, total: 4, seen: 4, would_lose_data: 3, has_new_fields: 3 }
}

test "an accepted loss isn't counted, and changes no other count" {
  plan = user_plan()
  store = [ada(), mary(), bo()]
  counts = plan.count_rollback(:stop_old_writes, store)
  expect plan.count_rollback(:stop_old_writes, store, accepting: ["first", "last", "tier"])
    == RollbackCounts { ..counts, would_lose_data: 1 }
}

test "a scan counts as a list does, and leaves the total alone" {
  plan = user_plan()
  phase = each(Phase.all)
  store = [ada(), mary(), bo()]
  var counts = RollbackCounts { phase, total: 9 }
  for stored in store {
    plan.tally_rollback(edit counts, stored, accepting: ["first", "last", "tier"])
  }

  expect counts == RollbackCounts {
    ..plan.count_rollback(phase, store, accepting: ["first", "last", "tier"]),
    total: 9,
  }
}
