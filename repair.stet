// The repair for a record whose old fields were written after reads had switched.
part of plans

// Repairs one record that this phase can't read, by taking its new form to be right. Returns what
// saving that form would store in its place, or none if the phase can read it already.
pub fn Plan.repair(self, phase: Phase, stored: Record) -> Record? fails RecordError {
  spec is_readable = phase.reads == :old_form or @is_ready(phase, stored)

  // It changes only old fields.
  claim if succeeds and result is some(repaired) {
    every name: Text {
      @has_field(:old_form, name) or repaired.get(name) == stored.get(name)
    }
  }

  claim if is_readable {
    succeeds and result is none
  } else if @has_orphaned_values(:old_form, stored) {
    fails :only_in_old_form(names) and @only_copy(:old_form, stored) == names
  } else if @write(phase, @in_form(:new_form, stored), stored) returns saved {
    succeeds and result is some(repaired) and identical(repaired, saved)
  } else {
    fails
  }

  if phase.reads == :old_form or not @has_form(:old_form, stored) or @is_converted(stored) {
    return none
  }

  if @only_copy(:old_form, stored) is some(names) { fail :only_in_old_form(names) }
  @write(phase, @in_form(:new_form, stored), replacing: stored)
}
