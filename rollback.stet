// The job that takes stored records back toward the old form, and what that would lose.
part of plans

// The job to run over the stored records while going back. It restores the old form during
// switch_reads, and clears the new one during add_new, unless that would lose data in fields that
// aren't in `accepting`. Returns the record to store in its place, or none if it wouldn't change.
pub fn Plan.roll_back(self, phase: Phase, stored: Record, accepting: [Text] = []) -> Record?
    fails RecordError {
  // It never changes what code in this phase reads.
  claim if succeeds and result is some(replacement) {
    every name: Text {
      @has_field(phase.reads.other(), name) or replacement.get(name) == stored.get(name)
    }
  }

  claim if phase == :switch_reads { succeeds == @can_be_restored(stored) }
  claim if phase == :switch_reads and succeeds {
    (result is none) == @is_restored(stored) and @is_restored(result else stored)
  }

  claim if phase == :switch_reads and succeeds {
    every change in @changes { has_restored_values(change, stored, result else stored) }
  }

  claim if phase == :add_new and @would_lose_data(stored, accepting) { fails :would_lose_data(_) }
  claim if phase == :add_new and not @would_lose_data(stored, accepting) {
    succeeds
      and (result is none) == not @has_form(:new_form, stored)
      and not @has_form(:new_form, result else stored)
  }

  claim if phase is not :switch_reads | :add_new { succeeds and result is none }

  if phase == :switch_reads { return @restore(stored) }
  if phase == :add_new and @has_form(:new_form, stored) {
    at_stake = @fields_at_stake(phase, stored, accepting)
    if not at_stake.is_empty() { fail :would_lose_data(at_stake) }
    return @read(phase, stored)
  }

  none
}

// Returns the new fields of each change that would lose data by going back, in the plan's order. A
// change is excused if `accepting` lists all of its new fields. Once reads have switched, a record
// is judged as restored, if it can be.
pub fn Plan.fields_at_stake(
  self,
  phase: Phase,
  stored: Record,
  accepting: [Text] = [],
) -> List<Text> {
  claim if phase.reads == :old_form or not @can_be_restored(stored) {
    @lists_fields_at_stake(result, stored, accepting)
  }

  claim if phase.reads == :new_form and @restore(stored) returns restored {
    @lists_fields_at_stake(result, restored else stored, accepting)
  }

  restored = if phase.reads == :new_form {
    @restore(stored) catch _ { none }
  } else {
    none
  }

  @at_stake_as_stored(restored else stored, accepting)
}

// Counts one more record, for a scan of a store that doesn't fit in memory. It leaves the total
// alone, so that the gate can tell if the scan stops short.
pub fn Plan.tally_rollback(
  self,
  edit counts: RollbackCounts,
  stored: Record,
  accepting: [Text] = [],
) {
  spec before = old counts
  spec has_switched = before.phase.reads == :new_form

  claim counts.phase == before.phase
    and counts.total == before.total
    and counts.seen == before.seen + 1
  claim counts.unrestorable
    == before.unrestorable + one_if(has_switched and not @can_be_restored(stored))
  claim counts.needs_restoring
    == before.needs_restoring
      + one_if(has_switched and @can_be_restored(stored) and not @is_restored(stored))
  claim counts.would_lose_data
    == before.would_lose_data
      + one_if(not @fields_at_stake(before.phase, stored, accepting).is_empty())
  claim if not has_switched {
    counts.would_lose_data == before.would_lose_data + one_if(@would_lose_data(stored, accepting))
  }

  claim counts.has_new_fields == before.has_new_fields + one_if(@has_form(:new_form, stored))

  var restored: Record? = none
  if counts.phase.reads == :new_form {
    restored = @restore(stored) catch _ {
      counts.unrestorable += 1
      none
    }
  }

  counts.seen += 1
  if restored is not none { counts.needs_restoring += 1 }
  if not @at_stake_as_stored(restored else stored, accepting).is_empty() {
    counts.would_lose_data += 1
  }

  if @has_form(:new_form, stored) { counts.has_new_fields += 1 }
}

// Counts what going back would take, and cost, for a whole store. It works in any phase.
pub fn Plan.count_rollback(
  self,
  phase: Phase,
  store: [Record],
  accepting: [Text] = [],
) -> RollbackCounts {
  claim result.phase == phase and result.total == store.size and result.seen == store.size
  claim (result.has_new_fields == 0) == every stored in store { not @has_form(:new_form, stored) }
  claim if phase.reads == :new_form {
    (result.unrestorable == 0) == every stored in store { @can_be_restored(stored) }
  }

  claim if phase.reads == :new_form {
    (result.needs_restoring == 0)
      == every stored in store { @is_restored(stored) or not @can_be_restored(stored) }
  }

  claim if phase.reads == :old_form { result.unrestorable == 0 and result.needs_restoring == 0 }
  claim if phase.reads == :old_form {
    (result.would_lose_data == 0)
      == every stored in store { not @would_lose_data(stored, accepting) }
  }

  var counts = RollbackCounts { phase, total: store.size }
  for stored in store { @tally_rollback(edit counts, stored, accepting) }
  counts
}

fn Plan.at_stake_as_stored(self, stored: Record, accepting: [Text]) -> List<Text> {
  claim @lists_fields_at_stake(result, stored, accepting)

  accepted = Set.of(accepting)
  var fields = List<Text>()
  for at, change in @changes {
    invariant every name: Text {
      fields.has(name) == any earlier in @changes[..at] {
        earlier.would_lose_data(stored, accepting) and earlier.new_fields.has(name)
      }
    }

    invariant fields.is_empty()
      == every earlier in @changes[..at] { not earlier.would_lose_data(stored, accepting) }

    if change.new_form_holds_more(stored)
        and not change.new_fields.all(name => accepted.has(name)) {
      fields.extend(change.new_fields)
    }
  }

  fields
}

fn Plan.restore(self, stored: Record) -> Record? fails RecordError {
  claim succeeds == @can_be_restored(stored)
  claim if succeeds { (result is none) == @is_restored(stored) }
  claim if succeeds { @is_restored(result else stored) }
  claim if succeeds {
    every change in @changes { has_restored_values(change, stored, result else stored) }
  }

  claim if succeeds and result is some(replacement) {
    every name: Text {
      @has_field(:old_form, name) or replacement.get(name) == stored.get(name)
    }
  }

  loaded = @read(:switch_reads, stored)
  prove every change in @changes {
    values_of(loaded, change.new_fields) == values_of(stored, change.new_fields)
  }

  var restored = @write(:switch_reads, loaded, replacing: stored)

  spec saved = restored

  // A save gives fillers only to a new record, and leaves a missing field missing in any other.
  @add_fillers(edit restored)
  prove every change in @changes { change.forms_agree(restored) } by {
    prove every name in change.new_fields {
      @has_field(:new_form, name) and not @has_field(:old_form, name)
    }

    fillers_keep_the_forms_agreeing(change, saved, restored)
  }

  // If a record comes out the same, its forms agreed already.
  prove every change in @changes { restored != stored or change.forms_agree(stored) } by {
    same_values(restored, stored, change.old_fields)
    same_values(restored, stored, change.new_fields)
  }

  if restored == stored { none } else { restored }
}

fn Plan.add_fillers(self, edit record: Record) {
  claim every name: Text {
    @has_field(:old_form, name) or record.get(name) == (old record).get(name)
  }

  claim every change in @changes { is_filled(change, old record, record) }

  for at, change in @changes {
    invariant every name: Text {
      @has_field(:old_form, name) or record.get(name) == (old record).get(name)
    }

    invariant every i in 0..at { is_filled(@changes[i], old record, record) }
    invariant every i in at..@changes.size {
      every name in @changes[i].old_fields { record.get(name) == (old record).get(name) }
    }

    if change.filler() is some(filler) and not record.has(change.old_fields[0]) {
      record[change.old_fields[0]] = filler
    }
  }
}

spec fn is_filled(change: Change, before: Record, after: Record) -> Bool {
  every name in change.old_fields { after.get(name) == (before.get(name) else change.filler()) }
}

proof fn fillers_keep_the_forms_agreeing(change: Change, before: Record, after: Record) {
  require change.forms_agree(before), is_filled(change, before, after)
  require every name in change.new_fields { after.get(name) == before.get(name) }

  claim change.forms_agree(after)
}

// Code in switch_reads could load the record and save it again.
pub spec fn Plan.can_be_restored(self, stored: Record) -> Bool {
  @is_converted(:switch_reads, stored)
    and every change in @changes { change.counterpart(:new_form, stored, stored) is not none }
}

// Old code would find the same data as new code, and a value in each dropped field with a filler.
pub spec fn Plan.is_restored(self, stored: Record) -> Bool {
  every change in @changes {
    change.forms_agree(stored)
      and (change.filler() is none or every name in change.old_fields { stored.has(name) })
  }
}

// The old fields hold what a save would give them, or else the filler.
spec fn has_restored_values(change: Change, before: Record, after: Record) -> Bool {
  change.counterpart(:new_form, before, before) is some(saved)
    and every at, name in change.old_fields { after.get(name) == (saved[at] else change.filler()) }
}

pub spec fn Plan.would_lose_data(self, stored: Record, accepting: [Text]) -> Bool {
  any change in @changes { change.would_lose_data(stored, accepting) }
}

pub spec fn Plan.lists_fields_at_stake(
  self,
  names: [Text],
  stored: Record,
  accepting: [Text],
) -> Bool {
  names.is_empty() == not @would_lose_data(stored, accepting) and every name: Text {
    names.has(name) == any change in @changes {
      change.would_lose_data(stored, accepting) and change.new_fields.has(name)
    }
  }
}

spec fn one_if(holds: Bool) -> Int {
  if holds { 1 } else { 0 }
}
