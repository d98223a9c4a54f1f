// The laws about the mark, which is the point of no return. It's about going back to code that
// keeps only the old form, without the rollback job and gate.
part of proved

// Before the point of no return, no write puts anything in the new form that the old form lacks.
pub proof fn before_the_mark_a_save_can_be_rebuilt(
  plan: Plan,
  phase: Phase,
  record: Record,
  replacing: Record?,
  at: Size,
) {
  require at < plan.changes.size

  spec change = plan.changes[at]

  require phase.is_before(plan.point_of_no_return())
  require if replacing is some(before) { change.is_rebuildable(before) }

  claim if plan.write(phase, record, replacing) returns stored { change.is_rebuildable(stored) }
}

// Nor does the migration job, and it leaves the old form as it was.
pub proof fn before_the_mark_a_migration_can_be_rebuilt(
  plan: Plan,
  phase: Phase,
  before: Record,
  at: Size,
) {
  require at < plan.changes.size

  spec change = plan.changes[at]

  require phase.is_before(plan.point_of_no_return())

  claim if plan.migrate(phase, before) returns some(stored) {
    every name in change.old_fields { stored.get(name) == before.get(name) }
  }

  claim if plan.migrate(phase, before) returns some(stored) and change.is_rebuildable(before) {
    change.is_rebuildable(stored)
  }

  proof if plan.migrate(phase, before) returns some(stored) {
    same_old_values(plan, at, stored, before)
  }
}

// The same rule, as a user would see it. A record is saved before the mark, the service goes back
// to code that keeps only the old form, and the plan is carried out again. This returns what the
// writer's phase then reads, or none if the write was refused. No later call can be refused.
pub fn before_the_mark_the_old_form_is_enough(
  plan: Plan,
  writer: Phase,
  record: Record,
  replacing: Record?,
) -> Record? {
  require writer.is_before(plan.point_of_no_return())

  claim succeeds
  claim if succeeds and result is some(seen) {
    every name: Text { seen.get(name) == record.get(name) }
  }

  stored = plan.write(writer, record, replacing) catch _ { return none }
  kept = plan.read(:original, stored)
  if writer.reads == :old_form { return plan.read(writer, kept) }

  prove every change in plan.changes { change.is_reversible and change.forms_agree(stored) }
  prove every change in plan.changes {
    change.is_convertible(kept) and not change.has_only(:new_form, kept)
  } by {
    same_values(kept, stored, change.old_fields)
  }

  rebuilt = plan.migrate(:backfill, kept) else copy kept

  prove every at in 0..plan.changes.size {
    every name in plan.changes[at].new_fields { rebuilt.get(name) == stored.get(name) }
  } by {
    old_form_settles_the_new(plan, at, rebuilt, stored)
  }

  plan.read(writer, rebuilt)
}

proof fn old_form_settles_the_new(plan: Plan, at: Size, a: Record, b: Record) {
  require at < plan.changes.size

  spec change = plan.changes[at]

  require change.is_reversible, change.forms_agree(a), change.forms_agree(b)
  require every name: Text {
    plan.has_field(:new_form, name) or a.get(name) == b.get(name)
  }

  claim every name in change.new_fields { a.get(name) == b.get(name) }

  same_old_values(plan, at, a, b)
}

// The mark isn't too early. Where it's on switch_reads, that phase accepts two different records
// that look the same to old code, so nothing could tell them apart after going back.
pub fn a_mark_on_switch_reads_is_not_too_early(plan: Plan) -> ProofOnly<Bool> {
  require plan.changes.all(change => change.is_built_in())
  require plan.point_of_no_return() == :switch_reads

  claim succeeds and result

  one = sample(plan, is_twin: false)
  twin = sample(plan, is_twin: true)
  prove every at in 0..plan.changes.size { are_twins(plan.changes[at], one, twin) } by {
    samples_are_twins(plan.changes[at], one, twin)
  }

  // The two differ in the fields of a change that isn't reversible.
  prove any change in plan.changes {
    values_of(one, change.new_fields) != values_of(twin, change.new_fields)
  }

  prove every name: Text {
    not plan.has_field(:old_form, name) or not (one.has(name) or twin.has(name))
  }

  stored_one = plan.write(:switch_reads, one, none)
  stored_twin = plan.write(:switch_reads, twin, none)

  // Each change converts the two back to the same values.
  prove every at in 0..plan.changes.size {
    every name in plan.changes[at].old_fields { stored_one.get(name) == stored_twin.get(name) }
  }

  // They're stored with the same old form.
  prove every name: Text {
    not plan.has_field(:old_form, name) or stored_one.get(name) == stored_twin.get(name)
  }

  // Neither has any other field that old code would see.
  prove every name: Text {
    plan.has_field(:old_form, name)
      or plan.has_field(:new_form, name)
      or not (stored_one.has(name) or stored_twin.has(name))
  }

  kept_one = plan.read(:original, stored_one)
  kept_twin = plan.read(:original, stored_twin)
  proof_only(
    (any change in plan.changes {
      values_of(one, change.new_fields) != values_of(twin, change.new_fields)
    }) and every name: Text { kept_one.get(name) == kept_twin.get(name) }
  )
}

// A record in the new form, with one text for each change.
fn sample(plan: Plan, is_twin: Bool) -> Record {
  claim every name: Text { not result.has(name) or plan.has_field(:new_form, name) }
  claim every change in plan.changes { holds_sample(change, is_twin, result) }

  var record = Record()
  for at, change in plan.changes {
    invariant every i in at..plan.changes.size {
      every name in plan.changes[i].new_fields { not record.has(name) }
    }

    invariant every i in 0..at { holds_sample(plan.changes[i], is_twin, record) }

    values: Values =
      List.filled_by(change.new_fields.size, field => sample_value(change, is_twin, field))
    put_values(edit record, change.new_fields, values)
  }

  record
}

// The twin has an added field's text changed, and a split's moved to its last part.
fn sample_value(change: Change, is_twin: Bool, field: Int) -> Value? {
  if field != if is_twin { change.new_fields.size - 1 } else { 0 } { return none }
  :text(if is_twin and change.old_fields.is_empty() { "b" } else { "a" })
}

spec fn holds_sample(change: Change, is_twin: Bool, record: Record) -> Bool {
  every field, name in change.new_fields {
    record.get(name) == sample_value(change, is_twin, field)
  }
}

spec fn are_twins(change: Change, one: Record, twin: Record) -> Bool {
  (change.is_reversible or values_of(one, change.new_fields) != values_of(twin, change.new_fields))
    and (if change.counterpart(:new_form, one, none) returns others { others is not none })
    and (if change.counterpart(:new_form, twin, none) returns others { others is not none })
    and if change.counterpart(:new_form, one, none) is some(a)
        and change.counterpart(:new_form, twin, none) is some(b) {
          a == b
        }
}

proof fn samples_are_twins(change: Change, one: Record, twin: Record) {
  require change.is_built_in(), holds_sample(change, false, one), holds_sample(change, true, twin)
  claim are_twins(change, one, twin)

  spec count = change.new_fields.size
  if count > 0 {
    prove values_of(one, change.new_fields)[0] is some(:text(_))
    prove values_of(twin, change.new_fields)[count - 1] is some(:text(_))
    prove every separator: Text {
      joined(values_of(one, change.new_fields), separator) is some(bytes) and bytes == "a"
    } by {
      one_part_is_the_whole(values_of(one, change.new_fields), 0, separator)
    }

    prove every separator: Text {
      change.old_fields.is_empty()
        or (joined(values_of(twin, change.new_fields), separator) is some(bytes) and bytes == "a")
    } by {
      one_part_is_the_whole(values_of(twin, change.new_fields), count - 1, separator)
    }
  }
}

// Where it's on stop_old_writes, a save in that phase erases old values, of which there are some.
pub proof fn a_mark_on_stop_old_writes_is_not_too_early(
  plan: Plan,
  record: Record,
  before: Record,
) {
  require plan.changes.all(change => change.is_built_in())
  require plan.point_of_no_return() != :switch_reads

  claim plan.point_of_no_return() == :stop_old_writes
  claim plan.changes.size > 0 and every change in plan.changes { change.old_fields.size > 0 }
  claim if plan.write(:stop_old_writes, record, before) returns stored {
    every name, _ in stored { not plan.has_field(:old_form, name) }
  }
}
