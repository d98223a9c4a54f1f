// The reading and writing transformations. Code works with records in the form that its phase
// reads, and these convert them to and from what's stored.
part of plans

// Returns a stored record as code in this phase should see it. Once reads have switched, it refuses
// an unconverted record, whose new fields would be missing or stale.
pub fn Plan.read(self, phase: Phase, stored: Record) -> Record fails RecordError {
  claim succeeds == (phase.reads == :old_form or @is_ready(phase, stored))
  claim if succeeds {
    every name: Text {
      result.get(name)
        == if @has_field(phase.reads.other(), name) { none } else { stored.get(name) }
    }
  }

  if phase.reads == :new_form and @has_form(:old_form, stored) {
    for change in @changes {
      if not change.is_converted(stored) {
        fail :unconverted(change.old_fields + change.new_fields)
      }
    }
  }

  @in_form(phase.reads, stored)
}

// Returns the whole record to store. `replacing` is what's stored now, or none for a new record.
// From add_new to stop_old_writes, it refuses to bring in values that don't fit both forms. In
// write_both and backfill, it refuses to replace a record that holds the only copy of a new value.
pub fn Plan.write(self, phase: Phase, record: Record, replacing: read Record?) -> Record
    fails RecordError {
  spec meets_only_copy = phase is :write_both | :backfill
    and replacing is some(before)
    and @has_orphaned_values(:new_form, before)

  claim if succeeds {
    every name: Text {
      if @has_field(phase.reads.other(), name) {
        not record.has(name)
      } else {
        result.get(name) == record.get(name)
      }
    }
  }

  claim fails
    == (meets_only_copy
      or @has_form(phase.reads.other(), record)
      or (phase.writes_both
        and any change in @changes { change.counterpart(phase.reads, record, replacing) is none })
      or (phase is :add_new | :stop_old_writes
        and any change in @changes { change.brings_in_bad_values(phase.reads, record, replacing) }))
  claim if meets_only_copy and replacing is some(before) {
    fails :only_in_new_form(names) and @only_copy(:new_form, before) == names
  }

  claim if fails and not meets_only_copy and not @has_form(phase.reads.other(), record) {
    fails :unconvertible(_) and any change in @changes {
      change.counterpart(phase.reads, record, replacing) returns _
        and change.counterpart(phase.reads, record, replacing) is none
    }
  }

  claim if succeeds and not phase.writes_both { identical(result, record) }
  claim if succeeds and phase.writes_both {
    every change in @changes {
      values_of(result, change.fields(phase.reads)) == values_of(record, change.fields(phase.reads))
        and change.counterpart(phase.reads, record, replacing)
          == values_of(result, change.fields(phase.reads.other()))
    }
  }

  // A copy or a job that's too far behind may meet a record whose old form is gone. Converting from
  // that would blank the new one.
  if phase is :write_both | :backfill and replacing is some(before) {
    if @only_copy(:new_form, before) is some(names) { fail :only_in_new_form(names) }
  }

  form = phase.reads
  for name, _ in record {
    if @has_field(form.other(), name) { fail :unexpected_field(name) }
  }

  // A neighbor that writes both forms couldn't save this record again if it held such values.
  if phase.must_fit_both and not phase.writes_both {
    for change in @changes {
      if change.brings_in_bad_values(form, record, replacing) {
        fail :unconvertible(change.naming_fields(form))
      }
    }
  }

  var stored = copy record
  if not phase.writes_both { return stored }
  for at, change in @changes {
    invariant every name: Text {
      @has_field(form.other(), name) or stored.get(name) == record.get(name)
    }

    invariant every i in at..@changes.size {
      every name in @changes[i].fields(form.other()) { not stored.has(name) }
    }

    invariant every i in 0..at { holds_both(@changes[i], form, record, replacing, stored) }

    values = change.counterpart(form, record, replacing)
      else fail :unconvertible(change.naming_fields(form))
    put_values(edit stored, change.fields(form.other()), values)
  }

  prove every change in @changes {
    values_of(stored, change.fields(form)) == values_of(record, change.fields(form))
      and change.counterpart(form, record, replacing)
        == values_of(stored, change.fields(form.other()))
  } by {
    same_values(stored, record, change.fields(form))
    if change.counterpart(form, record, replacing) is some(others) {
      has_values(stored, change.fields(form.other()), others)
    }
  }

  stored
}

spec fn holds_both(
  change: Change,
  form: Form,
  record: Record,
  replacing: Record?,
  stored: Record,
) -> Bool {
  change.counterpart(form, record, replacing) is some(others)
    and every at, name in change.fields(form.other()) { stored.get(name) == others[at] }
}
