// The laws about the migration job, and about the repair that takes a new form to be right.
part of proved

// The migration job is a writer too. Any phase can read a record that it has converted or stripped.
pub fn every_phase_can_read_what_was_migrated(
  plan: Plan,
  job: Phase,
  reader: Phase,
  before: Record,
) {
  claim succeeds

  migrated = plan.migrate(job, before) catch _ { return }
  if migrated is some(stored) { _ = plan.read(reader, stored) }
}

// Until double writing starts, the new fields may hold anything, such as a column's default or a
// leftover from a rollback. If the gate lets it start, backfill accepts every record, and leaves it
// with just what its old form converts to. This returns none if the gate waited.
pub fn backfill_gives_just_what_the_old_form_converts_to(
  plan: Plan,
  running: [Phase],
  store: [Record],
  skip_ahead: Bool,
  is_store_empty: Bool,
  which: Size,
  at: Size,
) -> Record? {
  require which < store.size, at < plan.changes.size

  spec change = plan.changes[at]

  claim succeeds
  claim if succeeds and result is some(after) {
    values_of(after, change.new_fields) == change.counterpart(:old_form, store[which], none)
  }

  counts = plan.count(:add_new, store)
  if Phase.add_new.check_advance(running, counts, skip_ahead, is_store_empty) is :wait(_) {
    return none
  }

  stored = store[which]

  // This call shows the prover what the count found out about this record.
  _ = plan.state_of(:add_new, stored)
  backfilled = plan.migrate(:backfill, stored) else copy stored
  proof same_old_values(plan, at, backfilled, stored)
  backfilled
}

// The repair's phase can read what it returns, and finds the new fields and the unmentioned ones as
// they were stored. This returns what it reads, or none if there was no replacement.
pub fn a_repair_keeps_the_new_form(plan: Plan, phase: Phase, stored: Record) -> Record? {
  claim succeeds
  claim if succeeds and result is some(seen) {
    every name: Text {
      plan.has_field(:old_form, name) or seen.get(name) == stored.get(name)
    }
  }

  answer = plan.repair(phase, stored) catch _ { none }
  repaired = try answer

  // A save of both forms leaves them agreeing, and any other here stores no old field.
  prove if phase.writes_both {
    every change in plan.changes { change.forms_agree(repaired) }
  }

  plan.read(phase, repaired)
}
