// Sorts stored records into the counts that the gate asks for.
part of plans

// Each case is explained at the field of Counts with the same name.
pub type RecordState = unconvertible | unconverted | both_forms | new_only

pub fn Plan.state_of(self, phase: Phase, stored: Record) -> RecordState {
  claim (result is :both_forms | :new_only) == @is_converted(phase, stored)
  claim if @is_converted(phase, stored) { (result == :both_forms) == @has_form(:old_form, stored) }

  // It takes only one change to make a record unconvertible.
  claim (result == :unconvertible) == @needs_correcting(phase, stored)

  if @has_premature_values(phase, stored) { return :unconvertible }
  has_old_fields = @has_form(:old_form, stored)

  // Once reads have switched, a record with no old fields has nothing left to agree with.
  if phase.reads == :new_form and not has_old_fields { return :new_only }
  if @forms_agree(stored) {
    return if has_old_fields { :both_forms } else { :new_only }
  }

  if @changes.all(change => change.forms_agree(stored) or change.is_convertible(stored)) {
    :unconverted
  } else {
    :unconvertible
  }
}

// Counts one more record, for a scan of a store that doesn't fit in memory. It leaves the total
// alone, so that the gate can tell if the scan stops short.
pub fn Plan.tally(self, edit counts: Counts, stored: Record) {
  spec state = @state_of(old counts.phase, stored)

  claim counts.phase == old counts.phase and counts.total == old counts.total
  claim every other: RecordState {
    count_of(counts, other) == count_of(old counts, other) + if other == state { 1 } else { 0 }
  }

  match @state_of(counts.phase, stored) {
    :unconvertible => counts.unconvertible += 1
    :unconverted => counts.unconverted += 1
    :both_forms => counts.both_forms += 1
    :new_only => counts.new_only += 1
  }
}

// Counts a whole store.
pub fn Plan.count(self, phase: Phase, store: [Record]) -> Counts {
  claim result.phase == phase and result.total == store.size
  claim result.unconvertible + result.unconverted + result.both_forms + result.new_only
    == store.size
  claim (result.unconvertible + result.unconverted == 0)
    == every stored in store { @is_converted(phase, stored) }

  claim (result.unconvertible == 0)
    == every stored in store { not @needs_correcting(phase, stored) }

  claim (result.new_only == store.size) == every stored in store {
    @is_converted(phase, stored) and not @has_form(:old_form, stored)
  }

  var counts = Counts { phase, total: store.size }
  for stored in store { @tally(edit counts, stored) }
  counts
}

pub spec fn Plan.needs_correcting(self, phase: Phase, stored: Record) -> Bool {
  @has_premature_values(phase, stored)
    or (not @is_converted(phase, stored) and @has_bad_values(stored))
}

spec fn count_of(counts: Counts, state: RecordState) -> Int {
  match state {
    :unconvertible => counts.unconvertible
    :unconverted => counts.unconverted
    :both_forms => counts.both_forms
    :new_only => counts.new_only
  }
}
