import expand_contract { Phase, Record, RollbackCounts, RollbackDecision }
import ./helpers { ada, bo, mary, restored_ada, user_plan }

fn decide(phase: Phase, store: [Record], accepting: [Text] = []) -> RollbackDecision {
  phase.check_rollback([phase], user_plan().count_rollback(phase, store, accepting))
}

test "reads go back only when every record is restored, even if one would lose data" {
  expect decide(:stop_old_writes, [ada(), mary(), bo()]) == :wait(:unrestorable_records(1))
  expect decide(:stop_old_writes, [ada(), mary()]) == :go_back(:switch_reads)
  expect decide(:switch_reads, [ada(), mary(), bo()]) == :wait(:unrestorable_records(1))
  expect decide(:switch_reads, [ada(), mary()]) == :wait(:unrestored_records(1))
  expect decide(:switch_reads, [restored_ada(), mary()]) == :go_back(:backfill)
}

test "double writing stops only when each loss is accepted, and the job then clears the way" {
  store = [restored_ada(), mary()]
  accepted: List<Text> = ["first", "last", "tier"]
  expect Phase.backfill.check_rollback([:backfill]) == :go_back(:write_both)
  expect decide(:write_both, store) == :wait(:records_would_lose_data(1))
  expect decide(:write_both, store, accepted) == :go_back(:add_new)
  expect decide(:add_new, store, accepted) == :wait(:new_fields_remain(2))

  cleared = store.map(stored => user_plan().roll_back(:add_new, stored, accepted) else stored)
  expect decide(:add_new, cleared) == :go_back(:original)
}

test "copies may be in this phase or the one before, and in no other" {
  phase = each(Phase.all[1..])
  previous = Phase.all[Int(phase) - 1]
  other = each(Phase.all)
  running: List<Phase> = each([other], [phase, other], [other, previous])
  decision = phase.check_rollback(running, RollbackCounts { phase, total: 3, seen: 3 })
  if other == phase or other == previous {
    expect decision == :go_back(previous)
  } else {
    expect decision == :wait(:copy_in_other_phase(other))
  }
}

test "the gate names the first listed copy that's in neither phase" {
  expect Phase.switch_reads.check_rollback([:backfill, :finished, :original])
    == :wait(:copy_in_other_phase(:finished))
  expect Phase.switch_reads.check_rollback([:backfill, :original, :finished])
    == :wait(:copy_in_other_phase(:original))
}

test "the copies come before the counts, and nothing comes before original" {
  phase = each(Phase.all[1..])
  counts: RollbackCounts? = each(none, RollbackCounts { phase, total: 3, seen: 3 })
  expect phase.check_rollback([], counts) == :wait(:no_copy_listed)
  expect Phase.add_new.check_rollback([:finished], counts) == :wait(:copy_in_other_phase(:finished))
  expect Phase.original.check_rollback([], counts) == :wait(:nothing_earlier)
  expect Phase.original.check_rollback([:original], counts) == :wait(:nothing_earlier)
}

// Some records are under each count, and no two counts are alike.
fn worst_counts(phase: Phase, seen: Size) -> RollbackCounts {
  RollbackCounts {
    phase,
    total: 9,
    seen,
    unrestorable: 1,
    needs_restoring: 2,
    would_lose_data: 3,
    has_new_fields: 4,
  }
}

test "four steps need counts of their own phase that saw every record" {
  phase = each(Phase.stop_old_writes, :switch_reads, :write_both, :add_new)
  other = each(Phase.all.filter(other => other != phase))
  seen = each(0, 8, 10)
  expect phase.check_rollback([phase]) == :wait(:needs_counts)
  expect phase.check_rollback([phase], worst_counts(other, seen))
    == :wait(:counted_in_other_phase(other))
  expect phase.check_rollback([phase], worst_counts(phase, seen))
    == :wait(:wrong_number_seen(seen, 9))
}

test "each of those looks at its own count" {
  expect Phase.stop_old_writes.check_rollback([:stop_old_writes], worst_counts(:stop_old_writes, 9))
    == :wait(:unrestorable_records(1))
  expect Phase.switch_reads.check_rollback([:switch_reads], worst_counts(:switch_reads, 9))
    == :wait(:unrestorable_records(1))
  expect Phase.write_both.check_rollback([:write_both], worst_counts(:write_both, 9))
    == :wait(:records_would_lose_data(3))
  expect Phase.add_new.check_rollback([:add_new], worst_counts(:add_new, 9))
    == :wait(:new_fields_remain(4))
}

test "three steps need no counts, and ignore any that they're given" {
  (phase, previous) = each(
    (Phase.finished, Phase.remove_old),
    (:remove_old, :stop_old_writes),
    (:backfill, :write_both),
  )
  counts: RollbackCounts? = each(none, worst_counts(phase, 9), worst_counts(:original, 0))
  expect phase.check_rollback([phase], counts) == :go_back(previous)
}

test "a scan that stops short doesn't take reads back" {
  var counts = RollbackCounts { phase: :switch_reads, total: 3 }
  for stored in [restored_ada(), mary()] { user_plan().tally_rollback(edit counts, stored) }
  expect Phase.switch_reads.check_rollback([:switch_reads], counts)
    == :wait(:wrong_number_seen(2, 3))

  user_plan().tally_rollback(edit counts, mary())
  expect Phase.switch_reads.check_rollback([:switch_reads, :backfill], counts)
    == :go_back(:backfill)
}
