// The job that takes stored records back toward the old form.
part of plans

// The job to run over the stored records while going back. It restores the old form during
// switch_reads. Returns the record to store in its place, or none if it wouldn't change.
pub fn Plan.roll_back(self, phase: Phase, stored: Record) -> Record? fails RecordError {
  if phase == :switch_reads { return @restore(stored) }
  none
}

fn Plan.restore(self, stored: Record) -> Record? fails RecordError {
  var restored = @write(:switch_reads, @read(:switch_reads, stored), replacing: stored)

  // A save gives fillers only to a new record, and leaves a missing field missing in any other.
  for change in @changes {
    if change.filler() is some(filler) and not restored.has(change.old_fields[0]) {
      restored[change.old_fields[0]] = filler
    }
  }

  if restored == stored { none } else { restored }
}
