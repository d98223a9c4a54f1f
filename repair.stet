// The repair for a record whose old fields were written after reads had switched.
part of plans

// Repairs one record that this phase can't read, by taking its new form to be right. Returns what
// saving that form would store in its place, or none if the phase can read it already.
pub fn Plan.repair(self, phase: Phase, stored: Record) -> Record? fails RecordError {
  // It changes only old fields.
  claim if succeeds and result is some(repaired) {
    every name: Text {
      @has_field(:old_form, name) or repaired.get(name) == stored.get(name)
    }
  }

  claim if @is_readable(phase, stored) {
    succeeds and result is none
  } else if @has_only_copy(:old_form, stored) {
    fails :only_in_old_form(names) and @only_copy(:old_form, stored) == names
  } else if @write(phase, @in_form(:new_form, stored), stored) returns saved {
    succeeds and result is some(repaired) and identical(repaired, saved)
  } else {
    fails
  }

  if @unreadable_change(phase, stored) is none { return none }
  @refuse_only_copy(:old_form, stored)
  @write(phase, @in_form(:new_form, stored), replacing: stored)
}
