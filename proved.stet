// The package's rules, as laws about its real calls. This file is only here for its proofs.
part proved_changes, proved_mark, proved_repair, proved_rollback, proved_saving, proved_skipping

import ./changes { Change, Separator }
import ./phases { Counts, Form, Phase, RollbackCounts }
import ./plans { Plan }
import ./records {
  Record, Value, Values, has_any_value, has_values, put_values, same_values, values_of,
}
import ./splitting { is_cut, is_joined, is_text_or_missing, joined, one_part_is_the_whole }

// Code can read what its own phase or a neighbor wrote. In the same form it gets the same record,
// and in the other it gets values that agree with those that were written. This returns none if the
// write was refused, and would fail if the read was.
pub fn neighbors_can_read(
  plan: Plan,
  writer: Phase,
  reader: Phase,
  record: Record,
  replacing: Record?,
) -> Record? {
  require may_run_together(writer, reader)

  claim succeeds
  claim if succeeds and result is some(seen) {
    if reader.reads == writer.reads {
      every name: Text { seen.get(name) == record.get(name) }
    } else {
      every change in plan.changes { sees_agreeing_values(change, writer.reads, record, seen) }
    }
  }

  stored = plan.write(writer, record, replacing) catch _ { return none }
  prove if writer.writes_both {
    every change in plan.changes { change.forms_agree(stored) }
  }

  loaded = plan.read(reader, stored)
  prove every change in plan.changes {
    reader.reads == writer.reads or sees_agreeing_values(change, writer.reads, record, loaded)
  } by {
    same_values(loaded, stored, change.fields(reader.reads))
  }

  loaded
}

// The migration job is a writer too. Any phase can read a record that it has converted or stripped.
pub fn every_phase_can_read_what_was_migrated(
  plan: Plan,
  job: Phase,
  reader: Phase,
  before: Record,
) {
  claim succeeds

  migrated = plan.migrate(job, before) catch _ { return }
  if migrated is some(stored) { _ = plan.read(reader, stored) }
}

spec fn sees_agreeing_values(change: Change, form: Form, written: Record, seen: Record) -> Bool {
  if form == :old_form {
    change.records_agree(written, seen)
  } else {
    change.records_agree(seen, written)
  }
}

// If the gate lets double writing start on a count of the store, no record in it makes a user's
// save fail. This loads one and saves it again, and would fail if either call was refused.
pub fn double_writing_starts_only_when_savable(
  plan: Plan,
  phase: Phase,
  running: [Phase],
  store: [Record],
  skip_ahead: Bool,
  is_store_empty: Bool,
  at: Size,
) {
  require at < store.size

  claim succeeds

  counts = plan.count(phase, store)
  if phase.check_advance(running, counts, skip_ahead, is_store_empty) != :advance(:write_both) {
    return
  }

  // An only copy would have been at stake, and so counted as unconvertible.
  prove not plan.would_lose_data(store[at], accepting: [])
  prove not plan.has_only_copy(:new_form, store[at])
  save_again(plan, :write_both, store[at])
}

// If the gate lets reads switch on a count of the store, every record in it is converted.
pub proof fn reads_switch_only_when_converted(
  plan: Plan,
  phase: Phase,
  running: [Phase],
  store: [Record],
  skip_ahead: Bool,
  is_store_empty: Bool,
) {
  claim if plan.count(phase, store) returns counts
      and phase.check_advance(running, counts, skip_ahead, is_store_empty) is :advance(next)
      and next.reads != phase.reads {
    every stored in store {
      every change in plan.changes { change.forms_agree(stored) }
    }
  }
}

// Until double writing starts, the new fields may hold anything, such as a column's default or a
// leftover from a rollback. If the gate lets it start, backfill accepts every record, and leaves it
// with just what its old form converts to. This returns none if the gate waited.
pub fn backfill_leaves_nothing_stale(
  plan: Plan,
  running: [Phase],
  store: [Record],
  skip_ahead: Bool,
  is_store_empty: Bool,
  which: Size,
  at: Size,
) -> Record? {
  require which < store.size, at < plan.changes.size

  spec change = plan.changes[at]

  claim succeeds
  claim if succeeds and result is some(after) {
    values_of(after, change.new_fields) == change.counterpart(:old_form, store[which], none)
  }

  counts = plan.count(:add_new, store)
  if Phase.add_new.check_advance(running, counts, skip_ahead, is_store_empty) is :wait(_) {
    return none
  }

  stored = store[which]

  // This call shows the prover what the count found out about this record.
  _ = plan.state_of(:add_new, stored)
  backfilled = plan.migrate(:backfill, stored) else copy stored
  prove every name in change.old_fields {
    plan.has_field(:old_form, name) and not plan.has_field(:new_form, name)
  }

  proof same_values(backfilled, stored, change.old_fields)
  backfilled
}

// If the gate lets the plan finish on a count of the store, the old fields can be dropped.
pub proof fn finishes_only_when_clean(
  plan: Plan,
  phase: Phase,
  running: [Phase],
  store: [Record],
  skip_ahead: Bool,
  is_store_empty: Bool,
) {
  claim if plan.count(phase, store) returns counts
      and phase.check_advance(running, counts, skip_ahead, is_store_empty) is :advance(:finished) {
    every stored in store {
      every name, _ in stored { not plan.has_field(:old_form, name) }
    }
  }
}

// Saying that the store is empty changes neither gate's answer, unless the counts are of no
// records.
pub proof fn saying_the_store_is_empty_excuses_nothing_else(
  phase: Phase,
  running: [Phase],
  counts: Counts?,
  skip_ahead: Bool,
  rollback_counts: RollbackCounts?,
) {
  claim (counts is some(given) and given.total == 0 and given.show_all_converted(phase))
    or phase.check_advance(running, counts, skip_ahead, is_store_empty: true)
      == phase.check_advance(running, counts, skip_ahead)

  claim (rollback_counts is some(given) and given.total == 0 and given.seen == 0)
    or phase.check_rollback(running, rollback_counts, is_store_empty: true)
      == phase.check_rollback(running, rollback_counts)
}

// The service goes on saving while the store is counted and its schema changes. No save needs a
// field that may not be there, or undoes what a count has found. This names the phases, so that it
// doesn't rest on their table.
pub proof fn saving_suits_the_phase(plan: Plan, phase: Phase, record: Record, replacing: Record?) {
  claim if plan.write(phase, record, replacing) returns stored {
    match phase {
      :original | :add_new => every name, _ in stored { not plan.has_field(:new_form, name) }
      :write_both | :backfill | :switch_reads => every change in plan.changes {
        change.forms_agree(stored)
      }
      :stop_old_writes | :remove_old | :finished => every name, _ in stored {
        not plan.has_field(:old_form, name)
      }
    }
  }
}

// While both forms are written, a writer that leaves a change's fields alone leaves both its forms
// alone.
pub proof fn saving_keeps_the_other_form(
  plan: Plan,
  phase: Phase,
  record: Record,
  before: Record,
  at: Size,
) {
  require at < plan.changes.size

  spec change = plan.changes[at]

  require phase.writes_both, change.forms_agree(before)
  require every name in change.fields(phase.reads) { record.get(name) == before.get(name) }

  claim if plan.write(phase, record, before) returns stored {
    every name in change.fields(phase.reads.other()) { stored.get(name) == before.get(name) }
  }

  same_values(record, before, change.fields(phase.reads))
}

// Only a caller's own conversion can make a call on a record panic.
pub fn built_in_changes_never_panic(plan: Plan, phase: Phase, record: Record, replacing: Record?) {
  require plan.changes.all(change => change.is_built_in())

  claim never panics

  _ = plan.read(phase, record) catch _ {}
  _ = plan.write(phase, record, replacing) catch _ {}
  _ = plan.migrate(phase, record) catch _ {}
  _ = plan.state_of(phase, record)
}

// A proof has to hold for every function that's stored outside the tests, and this stores one that
// can give any answer to any values. So each law that doesn't ask for built-in changes also covers
// a caller's own conversions.
pub fn any_custom_change(
  from: List<Text>,
  to: List<Text>,
  forward: Map<Values, Values>,
  backward: Map<Values, Values>,
  is_reversible: Bool,
) -> Change {
  Change.custom(from, to, look_up(_, forward), look_up(_, backward), is_reversible)
}

fn look_up(values: Values, answers: Map<Values, Values>) -> Values? { answers.get(values) }
