// The laws that keep one copy's save from making another copy's saves fail.
part of proved

// After a save, code in the same phase or a neighbor can load the record and save it again, unless
// it's stopped by values that the first save found there and left alone.
pub fn no_save_brings_in_what_stops_a_neighbor(
  plan: Plan,
  writer: Phase,
  neighbor: Phase,
  record: Record,
  replacing: Record?,
) {
  require -1 <= Int(writer) - Int(neighbor) <= 1

  claim if fails {
    writer is :add_new | :stop_old_writes and neighbor.writes_both
  }

  claim if fails {
    replacing is some(before) and any change in plan.changes {
      values_of(record, change.fields(writer.reads))
          == values_of(before, change.fields(writer.reads))
        and change.counterpart(writer.reads, before, none) returns _
        and change.counterpart(writer.reads, before, none) is none
    }
  }

  stored = plan.write(writer, record, replacing) catch _ { return }
  prove every change in plan.changes {
    values_of(stored, change.fields(writer.reads)) == values_of(record, change.fields(writer.reads))
  }

  prove if writer.writes_both {
    every change in plan.changes { change.is_converted(stored) }
  }

  prove if not writer.writes_both { identical(stored, record) }
  save_again(plan, neighbor, stored)
}

// With built-in changes there's no exception. A neighbor that could save a record still can.
pub fn a_neighbor_that_could_save_still_can(
  plan: Plan,
  writer: Phase,
  neighbor: Phase,
  record: Record,
  before: Record,
) {
  require -1 <= Int(writer) - Int(neighbor) <= 1
  require plan.changes.all(change => change.is_built_in())

  claim succeeds

  save_again(plan, neighbor, before) catch _ { return }
  prove every change in plan.changes {
    if neighbor.writes_both and change.counterpart(neighbor.reads, before, none) returns others {
      others is not none
    }
  } by {
    built_in_values_that_agree_fit_both_forms(change, neighbor.reads, before)
  }

  prove if writer is :add_new | :stop_old_writes and neighbor.writes_both {
    writer.reads == neighbor.reads
  }

  no_save_brings_in_what_stops_a_neighbor(plan, writer, neighbor, record, before)
}

proof fn built_in_values_that_agree_fit_both_forms(change: Change, form: Form, stored: Record) {
  claim if change.is_built_in()
      and change.is_converted(stored)
      and change.counterpart(form, stored, none) returns others {
    others is not none
  }
}

// A count that lets double writing start finds nothing unconvertible. That stays so, whichever of
// the two phases that then run together saves a record.
pub fn no_save_makes_a_record_unconvertible(
  plan: Plan,
  writer: Phase,
  record: Record,
  replacing: Record?,
) -> Bool {
  require writer is :add_new | :write_both

  claim result

  if replacing is some(before) {
    if plan.state_of(:add_new, before) == :unconvertible { return true }
    prove every change in plan.changes {
      if change.may_be_stale(before) returns is_stale { not is_stale }
    }

    prove every change in plan.changes {
      if change.is_convertible(before) returns can_convert { can_convert }
    } by {
      built_in_values_that_agree_fit_both_forms(change, :old_form, before)
    }
  }

  stored = plan.write(writer, record, replacing) catch _ { return true }
  state = plan.state_of(:add_new, stored)
  prove if writer == :add_new { identical(stored, record) }
  prove every change in plan.changes {
    if writer == :add_new
        and change.brings_in_bad_values(:old_form, record, replacing) returns is_bad {
      not is_bad
    }
  }

  prove every change in plan.changes {
    if writer == :add_new and change.may_be_stale(stored) returns is_stale { not is_stale }
  }

  prove every change in plan.changes {
    if writer == :write_both and change.may_be_stale(stored) returns is_stale { not is_stale }
  } by {
    double_writing_adds_nothing_stale(change, record, replacing, stored)
  }

  prove every change in plan.changes {
    if writer == :add_new and change.is_convertible(stored) returns can_convert { can_convert }
  }

  prove if writer == :write_both {
    every change in plan.changes { change.is_converted(stored) }
  }

  state != :unconvertible
}

proof fn double_writing_adds_nothing_stale(
  change: Change,
  record: Record,
  replacing: Record?,
  stored: Record,
) {
  claim if values_of(stored, change.old_fields) == values_of(record, change.old_fields)
      and change.counterpart(:old_form, record, replacing) == values_of(stored, change.new_fields)
      and change.may_be_stale(stored) {
    replacing is some(before)
      and change.may_be_stale(before) returns _
      and change.may_be_stale(before)
  }
}

// Loads a record and saves it, and fails if either call is refused.
fn save_again(plan: Plan, phase: Phase, stored: Record) {
  claim succeeds
    == ((phase.reads == :old_form or plan.is_ready(phase, stored))
      and (not phase.writes_both or every change in plan.changes {
        change.is_converted(stored) or change.counterpart(phase.reads, stored, none) is not none
      }))

  loaded = plan.read(phase, stored)
  prove every change in plan.changes {
    values_of(loaded, change.fields(phase.reads)) == values_of(stored, change.fields(phase.reads))
  } by {
    same_values(loaded, stored, change.fields(phase.reads))
  }

  _ = plan.write(phase, loaded, replacing: stored)
}
