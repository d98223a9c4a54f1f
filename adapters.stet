// The reading and writing transformations. Code works with records in the form that its phase
// reads, and these convert them to and from what's stored.
part of plans

// Returns a stored record as code in this phase should see it. Once reads have switched, it refuses
// an unconverted record, whose new fields would be missing or stale.
pub fn Plan.read(self, phase: Phase, stored: Record) -> Record fails RecordError {
  claim succeeds == @is_readable(phase, stored)
  claim if succeeds {
    every name: Text {
      result.get(name)
        == if @has_field(phase.reads.other(), name) { none } else { stored.get(name) }
    }
  }

  if @unreadable_change(phase, stored) is some(change) {
    fail :unconverted(change.old_fields + change.new_fields)
  }

  @in_form(phase.reads, stored)
}

// Returns the whole record to store. `replacing` is what's stored now, or none for a new record.
// From add_new to stop_old_writes, it refuses to bring in values that don't fit both forms. In
// write_both and backfill, it refuses to replace a record that holds the only copy of a new value.
pub fn Plan.write(self, phase: Phase, record: Record, replacing: read Record?) -> Record
    fails RecordError {
  spec meets_only_copy = phase is :write_both | :backfill
    and replacing is some(before)
    and @has_only_copy(:new_form, before)

  claim if succeeds {
    every name: Text {
      if @has_field(phase.reads.other(), name) {
        not record.has(name)
      } else {
        result.get(name) == record.get(name)
      }
    }
  }

  claim fails
    == (meets_only_copy
      or @has_form(phase.reads.other(), record)
      or (phase.writes_both
        and any change in @changes { change.counterpart(phase.reads, record, replacing) is none })
      or (phase is :add_new | :stop_old_writes
        and any change in @changes { change.brings_in_bad_values(phase.reads, record, replacing) }))
  claim if meets_only_copy and replacing is some(before) {
    fails :only_in_new_form(names) and @only_copy(:new_form, before) == names
  }

  claim if fails and not meets_only_copy and not @has_form(phase.reads.other(), record) {
    fails :unconvertible(_) and any change in @changes {
      change.counterpart(phase.reads, record, replacing) returns _
        and change.counterpart(phase.reads, record, replacing) is none
    }
  }

  claim if succeeds and not phase.writes_both { identical(result, record) }
  claim if succeeds and phase.writes_both {
    every change in @changes {
      values_of(result, change.fields(phase.reads)) == values_of(record, change.fields(phase.reads))
        and change.counterpart(phase.reads, record, replacing)
          == values_of(result, change.fields(phase.reads.other()))
    }
  }

  // A service or a job that's too far behind may meet a record whose old form is gone.
  if phase is :write_both | :backfill and replacing is some(before) {
    @refuse_only_copy(:new_form, before)
  }

  @refuse_other_form(phase.reads, record)
  if phase.writes_both { return @in_both_forms(phase.reads, record, replacing) }
  if phase.must_fit_both { @refuse_bad_values(phase.reads, record, replacing) }
  copy record
}

fn Plan.refuse_other_form(self, form: Form, record: Record) fails RecordError {
  claim fails == @has_form(form.other(), record)

  for name, _ in record {
    if @has_field(form.other(), name) { fail :unexpected_field(name) }
  }
}

// Refuses values that a neighbor which writes both forms couldn't save again.
fn Plan.refuse_bad_values(self, form: Form, record: Record, replacing: read Record?)
    fails RecordError {
  claim fails == any change in @changes { change.brings_in_bad_values(form, record, replacing) }
  claim if fails {
    fails :unconvertible(_) and any change in @changes {
      change.counterpart(form, record, replacing) returns _
        and change.counterpart(form, record, replacing) is none
    }
  }

  for change in @changes {
    if change.brings_in_bad_values(form, record, replacing) {
      fail :unconvertible(change.naming_fields(form))
    }
  }
}

// Adds the other form to a record that's being saved in `form`.
fn Plan.in_both_forms(self, form: Form, record: Record, replacing: read Record?) -> Record
    fails RecordError {
  proved require every name, _ in record { not @has_field(form.other(), name) }

  claim fails == any change in @changes { change.counterpart(form, record, replacing) is none }
  claim if fails {
    fails :unconvertible(_) and any change in @changes {
      change.counterpart(form, record, replacing) returns _
        and change.counterpart(form, record, replacing) is none
    }
  }

  claim if succeeds {
    every name: Text {
      @has_field(form.other(), name) or result.get(name) == record.get(name)
    }
  }

  claim if succeeds {
    every change in @changes {
      values_of(result, change.fields(form)) == values_of(record, change.fields(form))
        and change.counterpart(form, record, replacing)
          == values_of(result, change.fields(form.other()))
    }
  }

  var stored = copy record
  for at, change in @changes {
    invariant every name: Text {
      @has_field(form.other(), name) or stored.get(name) == record.get(name)
    }

    invariant every i in at..@changes.size {
      every name in @changes[i].fields(form.other()) { not stored.has(name) }
    }

    invariant every i in 0..at { holds_both(@changes[i], form, record, replacing, stored) }

    values = change.counterpart(form, record, replacing)
      else fail :unconvertible(change.naming_fields(form))
    put_values(edit stored, change.fields(form.other()), values)
  }

  prove every change in @changes {
    values_of(stored, change.fields(form)) == values_of(record, change.fields(form))
      and change.counterpart(form, record, replacing)
        == values_of(stored, change.fields(form.other()))
  } by {
    same_values(stored, record, change.fields(form))
    if change.counterpart(form, record, replacing) is some(others) {
      has_values(stored, change.fields(form.other()), others)
    }
  }

  stored
}

spec fn holds_both(
  change: Change,
  form: Form,
  record: Record,
  replacing: Record?,
  stored: Record,
) -> Bool {
  change.counterpart(form, record, replacing) is some(others)
    and every at, name in change.fields(form.other()) { stored.get(name) == others[at] }
}
