// The laws about going back with the rollback job and gate.
part of proved

// The job's phase reads the same record before and after it, and a second run finds nothing to do.
// This would fail if either read or the second run was refused.
pub fn the_rollback_job_changes_nothing_that_is_read(
  plan: Plan,
  phase: Phase,
  stored: Record,
  accepting: [Text],
) -> ProofOnly<Bool> {
  claim succeeds and result

  answer = plan.roll_back(phase, stored, accepting) catch _ { none }
  replacement = answer else return proof_only(true)
  before = plan.read(phase, stored)
  after = plan.read(phase, replacement)
  again = plan.roll_back(phase, replacement, accepting)
  proof_only(again is none and every name: Text { after.get(name) == before.get(name) })
}

// If the gate lets reads go back on a count of the store, the job has nothing left to do for any
// record in it, and old code finds the same data as new code. This would fail if the job refused.
pub fn reads_go_back_only_when_restored(
  plan: Plan,
  phase: Phase,
  running: [Phase],
  store: [Record],
  accepting: [Text],
  which: Size,
) -> Bool {
  require which < store.size

  claim succeeds and result

  :go_back(previous) =
    phase.check_rollback(running, plan.count_rollback(phase, store, accepting)) else return true
  if previous.reads == phase.reads { return true }
  plan.roll_back(:switch_reads, store[which], accepting) is none
    and plan.changes.all(change => change.forms_agree(store[which]))
}

// New code left a record in any state. It's restored, the gate lets double writing stop, the new
// form is cleared, and the plan is carried out again. This returns what new code then reads, or
// none if the record couldn't be restored or the gate waited. Only accepted fields can have
// changed.
pub fn a_record_survives_a_rollback(plan: Plan, stored: Record, accepting: [Text]) -> Record? {
  claim if accepting.is_empty() { succeeds }
  claim if succeeds and result is some(seen) {
    every name: Text {
      plan.has_field(:old_form, name) or accepting.has(name) or seen.get(name) == stored.get(name)
    }
  }

  answer = plan.roll_back(:switch_reads, stored, accepting) catch _ { return none }
  restored = answer else copy stored
  counts = plan.count_rollback(:write_both, [restored], accepting)
  if Phase.write_both.check_rollback([:write_both], counts) is :wait(_) { return none }
  prove not plan.would_lose_data(restored, accepting)

  cleared = plan.roll_back(:add_new, restored, accepting) else copy restored
  prove every at in 0..plan.changes.size {
    not accepting.is_empty()
      or (plan.changes[at].is_convertible(cleared)
        and not plan.changes[at].has_only(:new_form, cleared))
  } by {
    same_old_values(plan, at, cleared, restored)
    if accepting.is_empty() {
      the_old_form_converts(plan.changes[at], restored, cleared, accepting)
    }
  }

  rebuilt = plan.migrate(:backfill, cleared) else copy cleared
  prove every change in plan.changes {
    change.forms_agree(rebuilt) and change.is_rebuildable(rebuilt)
  } by {
    if change.forms_agree(cleared) {
      prove not has_any_value(values_of(cleared, change.new_fields))
    }
  }

  prove every at in 0..plan.changes.size {
    every name in plan.changes[at].new_fields {
      accepting.has(name) or rebuilt.get(name) == restored.get(name)
    }
  } by {
    same_old_values(plan, at, rebuilt, restored)
    rebuilding_gives_the_same(plan.changes[at], restored, rebuilt, accepting)
  }

  plan.read(:switch_reads, rebuilt)
}

// Old code goes on saving during a rollback, and from add_new down its saves erase the new form. If
// a change's forms agree, and a save leaves its fields alone, backfill gives back its new values.
// This returns the backfilled record, or none if the gate waited or a call was refused.
pub fn a_save_during_a_rollback_loses_nothing(
  plan: Plan,
  writer: Phase,
  running: [Phase],
  store: [Record],
  accepting: [Text],
  which: Size,
  record: Record,
  at: Size,
) -> Record? {
  require writer.reads == :old_form, which < store.size, at < plan.changes.size

  spec change = plan.changes[at]

  require plan.changes[at].forms_agree(store[which])
  require values_of(record, plan.changes[at].old_fields)
    == values_of(store[which], plan.changes[at].old_fields)

  claim if result is some(after) {
    every name in change.new_fields {
      after.get(name) == store[which].get(name) or (not writer.writes_both and accepting.has(name))
    }
  }

  before = store[which]
  counts = plan.count_rollback(:write_both, store, accepting)
  if not writer.writes_both and Phase.write_both.check_rollback(running, counts) is :wait(_) {
    return none
  }

  saved = plan.write(writer, record, replacing: before) catch _ { return none }
  migrated = plan.migrate(:backfill, saved) catch _ { return none }
  rebuilt = migrated else copy saved

  // A save of both forms kept the new values. Any other erased them, so backfill works them out.
  proof same_old_values(plan, at, rebuilt, saved)
  proof if writer.writes_both {
    same_values(rebuilt, before, change.new_fields)
  } else {
    prove not has_any_value(values_of(saved, change.new_fields))
    rebuilding_gives_the_same(change, before, rebuilt, accepting)
  }

  rebuilt
}

// The cost can be seen before starting. Once reads have switched, the fields at stake are those
// that write_both will find in the restored record.
pub fn the_loss_is_known_in_advance(
  plan: Plan,
  phase: Phase,
  stored: Record,
  accepting: [Text],
) -> ProofOnly<Bool> {
  require phase.reads == :new_form

  claim result

  now = plan.fields_at_stake(phase, stored, accepting)
  answer = plan.roll_back(:switch_reads, stored, accepting) catch _ { none }
  later = plan.fields_at_stake(:write_both, answer else stored, accepting)
  proof_only(every name: Text { now.has(name) == later.has(name) })
}

proof fn the_old_form_converts(change: Change, before: Record, after: Record, accepting: [Text]) {
  require accepting.is_empty(),
    change.forms_agree(before),
    not change.would_lose_data(before, accepting)
  require values_of(after, change.old_fields) == values_of(before, change.old_fields)

  claim change.is_convertible(after)
}

proof fn rebuilding_gives_the_same(
  change: Change,
  before: Record,
  after: Record,
  accepting: [Text],
) {
  require change.forms_agree(before), not change.would_lose_data(before, accepting)
  require change.forms_agree(after), change.is_rebuildable(after)
  require values_of(after, change.old_fields) == values_of(before, change.old_fields)

  claim every name in change.new_fields {
    accepting.has(name) or after.get(name) == before.get(name)
  }
}
