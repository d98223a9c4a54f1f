// The reading and writing transformations. Code works with records in the form that its phase
// reads, and these convert them to and from what's stored.
part of plans

// The cases name fields and never hold their values, so they're safe to log.
pub type RecordError =
  | unexpected_field(Text)
  | unconvertible(List<Text>)
  | unconverted(List<Text>)
  | only_in_new_form(List<Text>)
  | would_lose_data(List<Text>)
  | only_in_old_form(List<Text>)

pub RecordError is Shown {
  fn text(self) -> Text {
    match self {
      :unexpected_field(name) => "code in this phase doesn't use the field {name}"
      :unconvertible(names) => "{names.join(", ")} can't be written in both forms"
      :unconverted(names) => "the old and new forms disagree in {names.join(", ")}"
      :only_in_new_form(names) => "converting would erase the only copy of {names.join(", ")}"
      :would_lose_data(names) => "going back would lose what's in {names.join(", ")}"
      :only_in_old_form(names) => "repairing would erase the only copy of {names.join(", ")}"
    }
  }
}

// Returns a stored record as code in this phase should see it. Once reads have switched, it refuses
// an unconverted record, whose new fields would be missing or stale.
pub fn Plan.read(self, phase: Phase, stored: Record) -> Record fails RecordError {
  claim succeeds == (phase.reads == :old_form or @is_ready(phase, stored))
  claim if succeeds {
    every name: Text {
      result.get(name)
        == if @has_field(phase.reads.other(), name) { none } else { stored.get(name) }
    }
  }

  if phase.reads == :new_form and @has_form(:old_form, stored) {
    for change in @changes {
      if not change.is_converted(stored) {
        fail :unconverted(change.old_fields + change.new_fields)
      }
    }
  }

  @in_form(phase.reads, stored)
}

// Returns the whole record to store. `replacing` is what's stored now, or none for a new record.
// From add_new to stop_old_writes, it refuses to bring in values that don't fit both forms. In
// write_both and backfill, it refuses to replace a record that holds the only copy of a new value.
pub fn Plan.write(self, phase: Phase, record: Record, replacing: read Record?) -> Record
    fails RecordError {
  spec meets_only_copy = phase is :write_both | :backfill
    and replacing is some(before)
    and @has_orphaned_values(:new_form, before)

  claim if succeeds {
    every name: Text {
      if @has_field(phase.reads.other(), name) {
        not record.has(name)
      } else {
        result.get(name) == record.get(name)
      }
    }
  }

  claim fails
    == (meets_only_copy
      or @has_form(phase.reads.other(), record)
      or (phase.writes_both
        and any change in @changes { change.counterpart(phase.reads, record, replacing) is none })
      or (phase is :add_new | :stop_old_writes
        and any change in @changes { change.brings_in_bad_values(phase.reads, record, replacing) }))
  claim if meets_only_copy and replacing is some(before) {
    fails :only_in_new_form(names) and @only_copy(:new_form, before) == names
  }

  claim if fails and not meets_only_copy and not @has_form(phase.reads.other(), record) {
    fails :unconvertible(_) and any change in @changes {
      change.counterpart(phase.reads, record, replacing) returns _
        and change.counterpart(phase.reads, record, replacing) is none
    }
  }

  claim if succeeds and not phase.writes_both { identical(result, record) }
  claim if succeeds and phase.writes_both {
    every change in @changes {
      values_of(result, change.fields(phase.reads)) == values_of(record, change.fields(phase.reads))
        and change.counterpart(phase.reads, record, replacing)
          == values_of(result, change.fields(phase.reads.other()))
    }
  }

  // A copy or a job that's too far behind may meet a record whose old form is gone. Converting from
  // that would blank the new one.
  if phase is :write_both | :backfill and replacing is some(before) {
    if @only_copy(:new_form, before) is some(names) { fail :only_in_new_form(names) }
  }

  form = phase.reads
  for name, _ in record {
    if @has_field(form.other(), name) { fail :unexpected_field(name) }
  }

  // A neighbor that writes both forms couldn't save this record again if it held such values.
  if phase.must_fit_both and not phase.writes_both {
    for change in @changes {
      if change.brings_in_bad_values(form, record, replacing) {
        fail :unconvertible(change.naming_fields(form))
      }
    }
  }

  var stored = copy record
  if not phase.writes_both { return stored }
  for at, change in @changes {
    invariant every name: Text {
      @has_field(form.other(), name) or stored.get(name) == record.get(name)
    }

    invariant every i in at..@changes.size {
      every name in @changes[i].fields(form.other()) { not stored.has(name) }
    }

    invariant every i in 0..at { holds_both(@changes[i], form, record, replacing, stored) }

    values = change.counterpart(form, record, replacing)
      else fail :unconvertible(change.naming_fields(form))
    put_values(edit stored, change.fields(form.other()), values)
  }

  prove every change in @changes {
    values_of(stored, change.fields(form)) == values_of(record, change.fields(form))
      and change.counterpart(form, record, replacing)
        == values_of(stored, change.fields(form.other()))
  } by {
    same_values(stored, record, change.fields(form))
    if change.counterpart(form, record, replacing) is some(others) {
      has_values(stored, change.fields(form.other()), others)
    }
  }

  stored
}

// The job to run over the stored records. It converts one during backfill, and strips its old form
// during remove_old. Returns the record to store in its place, or none if there's nothing to do.
pub fn Plan.migrate(self, phase: Phase, stored: Record) -> Record? fails RecordError {
  // It never changes what code in this phase reads.
  claim if succeeds and result is some(migrated) {
    every name: Text {
      @has_field(phase.reads.other(), name) or migrated.get(name) == stored.get(name)
    }
  }

  claim if succeeds and phase == :backfill { @is_backfilled(stored, result else stored) }
  claim if succeeds and phase == :backfill and result is some(migrated) {
    every change in @changes {
      change.is_converted(stored) or change.is_rebuildable(migrated)
    }
  }

  claim if succeeds and phase == :remove_old {
    @is_ready(phase, stored) and not @has_form(:old_form, result else stored)
  }

  claim if phase != :backfill and phase != :remove_old { succeeds and result is none }

  // It refuses a record only where it has to, and skips just those that are done.
  claim if phase == :backfill {
    if @has_orphaned_values(:new_form, stored) {
      fails :only_in_new_form(names) and @only_copy(:new_form, stored) == names
    } else if @has_bad_values(stored) {
      fails :unconvertible(_)
    } else {
      succeeds and (result is none) == @is_ready(phase, stored)
    }
  }

  claim if phase == :remove_old and @is_ready(phase, stored) {
    succeeds and (result is none) == not @has_form(:old_form, stored)
  }

  if phase == :backfill { return @backfill(stored) }
  if phase == :remove_old and @has_form(:old_form, stored) { return @read(phase, stored) }
  none
}

fn Plan.backfill(self, stored: Record) -> Record? fails RecordError {
  claim if succeeds and result is some(migrated) {
    every name: Text {
      @has_field(:new_form, name) or migrated.get(name) == stored.get(name)
    }
  }

  claim if succeeds { @is_backfilled(stored, result else stored) }
  claim if succeeds and result is some(migrated) {
    every change in @changes {
      change.is_converted(stored) or change.is_rebuildable(migrated)
    }
  }

  claim if @has_orphaned_values(:new_form, stored) {
    fails :only_in_new_form(names) and @only_copy(:new_form, stored) == names
  } else if @has_bad_values(stored) {
    fails :unconvertible(_)
  } else {
    succeeds and (result is none) == @is_ready(:backfill, stored)
  }

  if @is_converted(stored) { return none }

  record = @in_form(:old_form, stored)
  prove every change in @changes {
    values_of(record, change.old_fields) == values_of(stored, change.old_fields)
  } by {
    same_values(record, stored, change.old_fields)
  }

  @write(:backfill, record, replacing: stored)
}

// Repairs one record that this phase can't read, by taking its new form to be right. Returns what
// saving that form would store in its place, or none if the phase can read it already.
pub fn Plan.repair(self, phase: Phase, stored: Record) -> Record? fails RecordError {
  spec is_readable = phase.reads == :old_form or @is_ready(phase, stored)

  // It changes only old fields.
  claim if succeeds and result is some(repaired) {
    every name: Text {
      @has_field(:old_form, name) or repaired.get(name) == stored.get(name)
    }
  }

  claim if is_readable {
    succeeds and result is none
  } else if @has_orphaned_values(:old_form, stored) {
    fails :only_in_old_form(names) and @only_copy(:old_form, stored) == names
  } else if @write(phase, @in_form(:new_form, stored), stored) returns saved {
    succeeds and result is some(repaired) and identical(repaired, saved)
  } else {
    fails
  }

  if phase.reads == :old_form or not @has_form(:old_form, stored) or @is_converted(stored) {
    return none
  }

  if @only_copy(:old_form, stored) is some(names) { fail :only_in_old_form(names) }
  @write(phase, @in_form(:new_form, stored), replacing: stored)
}

// That form's fields, for the first change that isn't converted and has values only in that form.
internal fn Plan.only_copy(self, form: Form, stored: Record) -> List<Text>? {
  claim (result is not none) == @has_orphaned_values(form, stored)

  for change in @changes {
    if change.has_only(form, stored) and not change.is_converted(stored) {
      return change.fields(form)
    }
  }

  none
}

fn Plan.is_converted(self, stored: Record) -> Bool {
  @changes.all(change => change.is_converted(stored))
}

fn Plan.in_form(self, form: Form, stored: Record) -> Record {
  stored.filter((name, _) => not @has_field(form.other(), name))
}

fn Plan.has_form(self, form: Form, stored: Record) -> Bool {
  claim result == any change in @changes {
    any name in change.fields(form) { stored.has(name) }
  }

  stored.any((name, _) => @has_field(form, name))
}

// Every change is converted afterward, and a new form that was right, or that had no old form to be
// worked out from, is as it was.
pub spec fn Plan.is_backfilled(self, before: Record, after: Record) -> Bool {
  every change in @changes {
    change.is_converted(after)
      and if change.is_converted(before) or change.has_only(:new_form, before) {
        values_of(after, change.new_fields) == values_of(before, change.new_fields)
      }
  }
}

// Some change has values only in that form, and converting from the other would erase them.
pub spec fn Plan.has_orphaned_values(self, form: Form, stored: Record) -> Bool {
  any change in @changes {
    change.has_only(form, stored) and not change.is_converted(stored)
  }
}

spec fn holds_both(
  change: Change,
  form: Form,
  record: Record,
  replacing: Record?,
  stored: Record,
) -> Bool {
  change.counterpart(form, record, replacing) is some(others)
    and every at, name in change.fields(form.other()) { stored.get(name) == others[at] }
}
