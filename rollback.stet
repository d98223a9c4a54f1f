// The job that takes stored records back toward the old form, and what that would lose.
part of plans

// The job to run over the stored records while going back. It restores the old form during
// switch_reads, and clears the new one during add_new, unless that would lose data in fields that
// aren't in `accepting`. Returns the record to store in its place, or none if it wouldn't change.
pub fn Plan.roll_back(self, phase: Phase, stored: Record, accepting: [Text] = []) -> Record?
    fails RecordError {
  if phase == :switch_reads { return @restore(stored) }
  if phase == :add_new and @has_form(:new_form, stored) {
    at_stake = @fields_at_stake(phase, stored, accepting)
    if not at_stake.is_empty() { fail :would_lose_data(at_stake) }
    return @read(phase, stored)
  }

  none
}

// Returns the new fields of each change that would lose data by going back, in the plan's order. A
// change is excused if `accepting` lists all of its new fields. Once reads have switched, a record
// is judged as restored, if it can be.
pub fn Plan.fields_at_stake(
  self,
  phase: Phase,
  stored: Record,
  accepting: [Text] = [],
) -> List<Text> {
  restored = if phase.reads == :new_form {
    @restore(stored) catch _ { none }
  } else {
    none
  }

  @at_stake_as_stored(restored else stored, accepting)
}

// Counts one more record, for a scan of a store that doesn't fit in memory. It leaves the total
// alone, so that the gate can tell if the scan stops short.
pub fn Plan.tally_rollback(
  self,
  edit counts: RollbackCounts,
  stored: Record,
  accepting: [Text] = [],
) {
  var restored: Record? = none
  if counts.phase.reads == :new_form {
    restored = @restore(stored) catch _ {
      counts.unrestorable += 1
      none
    }
  }

  counts.seen += 1
  if restored is not none { counts.needs_restoring += 1 }
  if not @at_stake_as_stored(restored else stored, accepting).is_empty() {
    counts.would_lose_data += 1
  }

  if @has_form(:new_form, stored) { counts.has_new_fields += 1 }
}

// Counts what going back would take, and cost, for a whole store. It works in any phase.
pub fn Plan.count_rollback(
  self,
  phase: Phase,
  store: [Record],
  accepting: [Text] = [],
) -> RollbackCounts {
  var counts = RollbackCounts { phase, total: store.size }
  for stored in store { @tally_rollback(edit counts, stored, accepting) }
  counts
}

fn Plan.at_stake_as_stored(self, stored: Record, accepting: [Text]) -> List<Text> {
  accepted = Set.of(accepting)
  var fields = List<Text>()
  for change in @changes {
    if change.would_lose_data(stored) and not change.new_fields.all(name => accepted.has(name)) {
      fields.extend(change.new_fields)
    }
  }

  fields
}

fn Plan.restore(self, stored: Record) -> Record? fails RecordError {
  var restored = @write(:switch_reads, @read(:switch_reads, stored), replacing: stored)

  // A save gives fillers only to a new record, and leaves a missing field missing in any other.
  for change in @changes {
    if change.filler() is some(filler) and not restored.has(change.old_fields[0]) {
      restored[change.old_fields[0]] = filler
    }
  }

  if restored == stored { none } else { restored }
}
