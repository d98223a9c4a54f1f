// Sorts stored records into the counts that the gate asks for.
part of plans

// Each case is explained at the field of Counts with the same name.
pub type RecordState = unconvertible | unconverted | both_forms | new_only

pub fn Plan.state_of(self, phase: Phase, stored: Record) -> RecordState {
  claim (result is :both_forms | :new_only) == @is_ready(phase, stored)
  claim if result == :new_only { not @has_form(:old_form, stored) }

  has_old_fields = @has_form(:old_form, stored)

  // Once reads have switched, a record with no old fields has nothing left to agree with.
  if phase.reads == :new_form and not has_old_fields { return :new_only }
  if @is_converted(stored) {
    return if has_old_fields { :both_forms } else { :new_only }
  }

  if @changes.all(change => change.is_converted(stored) or change.is_convertible(stored)) {
    :unconverted
  } else {
    :unconvertible
  }
}

// Counts one more record, for a scan of a store that doesn't fit in memory. It leaves the total
// alone, so that the gate can tell if the scan stops short.
pub fn Plan.tally(self, edit counts: Counts, stored: Record) {
  match @state_of(counts.phase, stored) {
    :unconvertible => counts.unconvertible += 1
    :unconverted => counts.unconverted += 1
    :both_forms => counts.both_forms += 1
    :new_only => counts.new_only += 1
  }
}

// Counts a whole store.
pub fn Plan.count(self, phase: Phase, store: [Record]) -> Counts {
  claim result.phase == phase and result.total == store.size
  claim result.unconvertible + result.unconverted + result.both_forms + result.new_only
    == store.size
  claim (result.unconvertible + result.unconverted == 0)
    == every stored in store { @is_ready(phase, stored) }

  claim if result.new_only == store.size {
    every stored in store { not @has_form(:old_form, stored) }
  }

  var counts = Counts { phase, total: store.size }
  for stored in store { @tally(edit counts, stored) }
  counts
}

pub spec fn Plan.is_ready(self, phase: Phase, stored: Record) -> Bool {
  (phase.reads == :new_form and not @has_form(:old_form, stored))
    or every change in @changes { change.is_converted(stored) }
}
