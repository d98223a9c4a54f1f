// The laws about reading and writing. Neighbors can read each other's records, and a save doesn't
// erase a neighbor's work or make its saves fail.
part of proved

// Code can read what its own phase or a neighbor wrote. In the same form it gets the same record,
// and in the other it gets values that agree with those that were written. This returns none if the
// write was refused, and would fail if the read was.
pub fn neighbors_can_read(
  plan: Plan,
  writer: Phase,
  reader: Phase,
  record: Record,
  replacing: Record?,
) -> Record? {
  require may_run_together(writer, reader)

  claim succeeds
  claim if succeeds and result is some(seen) {
    if reader.reads == writer.reads {
      every name: Text { seen.get(name) == record.get(name) }
    } else {
      every change in plan.changes { sees_agreeing_values(change, writer.reads, record, seen) }
    }
  }

  stored = plan.write(writer, record, replacing) catch _ { return none }
  prove if writer.writes_both {
    every change in plan.changes { change.forms_agree(stored) }
  }

  loaded = plan.read(reader, stored)
  prove every change in plan.changes {
    reader.reads == writer.reads or sees_agreeing_values(change, writer.reads, record, loaded)
  } by {
    same_values(loaded, stored, change.fields(reader.reads))
  }

  loaded
}

spec fn sees_agreeing_values(change: Change, form: Form, written: Record, seen: Record) -> Bool {
  if form == :old_form {
    change.records_agree(written, seen)
  } else {
    change.records_agree(seen, written)
  }
}

// The service goes on saving while the store is counted and its schema changes. No save needs a
// field that may not be there, or undoes what a count has found. This names the phases, so that it
// doesn't rest on their table.
pub proof fn saving_suits_the_phase(plan: Plan, phase: Phase, record: Record, replacing: Record?) {
  claim if plan.write(phase, record, replacing) returns stored {
    match phase {
      :original | :add_new => every name, _ in stored { not plan.has_field(:new_form, name) }
      :write_both | :backfill | :switch_reads => every change in plan.changes {
        change.forms_agree(stored)
      }
      :stop_old_writes | :remove_old | :finished => every name, _ in stored {
        not plan.has_field(:old_form, name)
      }
    }
  }
}

// While both forms are written, a writer that leaves a change's fields alone leaves both its forms
// alone.
pub proof fn saving_keeps_the_other_form(
  plan: Plan,
  phase: Phase,
  record: Record,
  before: Record,
  at: Size,
) {
  require at < plan.changes.size

  spec change = plan.changes[at]

  require phase.writes_both, change.forms_agree(before)
  require every name in change.fields(phase.reads) { record.get(name) == before.get(name) }

  claim if plan.write(phase, record, before) returns stored {
    every name in change.fields(phase.reads.other()) { stored.get(name) == before.get(name) }
  }

  same_values(record, before, change.fields(phase.reads))
}

// After a save, code in the same phase or a neighbor can load the record and save it again, unless
// it's stopped by values that the first save found there and left alone.
pub fn no_save_brings_in_what_stops_a_neighbor(
  plan: Plan,
  writer: Phase,
  neighbor: Phase,
  record: Record,
  replacing: Record?,
) {
  require may_run_together(writer, neighbor)

  claim if fails {
    writer is :add_new | :stop_old_writes and neighbor.writes_both
  }

  claim if fails {
    replacing is some(before) and any change in plan.changes {
      values_of(record, change.fields(writer.reads))
          == values_of(before, change.fields(writer.reads))
        and change.counterpart(writer.reads, before, none) returns _
        and change.counterpart(writer.reads, before, none) is none
    }
  }

  stored = plan.write(writer, record, replacing) catch _ { return }
  prove every change in plan.changes {
    values_of(stored, change.fields(writer.reads)) == values_of(record, change.fields(writer.reads))
  }

  prove if writer.writes_both {
    every change in plan.changes { change.forms_agree(stored) }
  }

  prove if not writer.writes_both { identical(stored, record) }

  // A save of one form stores a bad value only if it found it there.
  prove every change in plan.changes {
    if writer is :add_new | :stop_old_writes
        and change.counterpart(writer.reads, stored, none) returns none {
      replacing is some(before)
        and values_of(record, change.fields(writer.reads))
          == values_of(before, change.fields(writer.reads))
        and change.counterpart(writer.reads, before, none) returns _
        and change.counterpart(writer.reads, before, none) is none
    }
  }

  save_again(plan, neighbor, stored)
}

// With built-in changes there's no exception. A neighbor that could save a record still can.
pub fn a_neighbor_that_could_save_still_can(
  plan: Plan,
  writer: Phase,
  neighbor: Phase,
  record: Record,
  before: Record,
) {
  require may_run_together(writer, neighbor)
  require plan.changes.all(change => change.is_built_in())

  claim succeeds

  save_again(plan, neighbor, before) catch _ { return }

  // A built-in change's values fit both forms even where they were only kept as they're stored.
  prove every change in plan.changes {
    if neighbor.writes_both and change.counterpart(neighbor.reads, before, none) returns others {
      others is not none
    }
  }

  no_save_brings_in_what_stops_a_neighbor(plan, writer, neighbor, record, before)
}

// A count that lets double writing start finds nothing unconvertible. That stays so, whichever of
// the two phases that then run together saves a record. This returns whether the rule held.
pub fn no_save_makes_a_record_unconvertible(
  plan: Plan,
  writer: Phase,
  record: Record,
  replacing: Record?,
) -> Bool {
  require writer is :add_new | :write_both

  claim result

  if replacing is some(before) {
    if plan.state_of(:add_new, before) == :unconvertible { return true }

    // The count found nothing at stake, so the old form converts without the new one's help.
    prove every change in plan.changes {
      if change.new_form_holds_more(before) returns holds_more { not holds_more }
    }

    prove every change in plan.changes {
      if change.is_convertible(before) returns can_convert { can_convert }
    }
  }

  stored = plan.write(writer, record, replacing) catch _ { return true }
  state = plan.state_of(:add_new, stored)

  // add_new stores only an old form, which was checked or is unchanged. write_both converts it.
  prove if writer == :add_new { identical(stored, record) }

  prove every change in plan.changes {
    if writer == :add_new and change.is_convertible(stored) returns can_convert { can_convert }
  }

  prove if writer == :write_both {
    every change in plan.changes { change.forms_agree(stored) }
  }

  state != :unconvertible
}

// Whatever is being saved, write_both and backfill refuse to replace a record that backfill's job
// refuses as an only copy, and with the same error. This returns whether the rule held.
pub fn no_save_replaces_an_only_copy(
  plan: Plan,
  writer: Phase,
  record: Record,
  before: Record,
) -> Bool {
  require writer is :write_both | :backfill

  claim result

  _ = plan.migrate(:backfill, before) catch by_job {
    if by_job is not :only_in_new_form(_) { return true }
    _ = plan.write(writer, record, before) catch by_save { return by_save == by_job }
    return false
  }

  true
}

// The harm itself. Where old code found none of a change's old fields, and sets none, its save
// leaves any new values as they were. That holds whatever state the record is in.
pub proof fn a_save_keeps_what_old_code_could_not_see(
  plan: Plan,
  writer: Phase,
  record: Record,
  before: Record,
  at: Size,
) {
  require at < plan.changes.size

  spec change = plan.changes[at]

  require writer is :write_both | :backfill
  require every name in change.old_fields { not before.has(name) and not record.has(name) }

  claim if plan.write(writer, record, before) returns stored {
    every name in change.new_fields { not before.has(name) or stored.get(name) == before.get(name) }
  }
}
