// The laws about the point of no return.
part of proved

// Before the point of no return, no write puts anything in the new form that the old form lacks.
pub proof fn going_back_loses_nothing(
  plan: Plan,
  phase: Phase,
  record: Record,
  replacing: Record?,
  at: Size,
) {
  require at < plan.changes.size

  spec change = plan.changes[at]

  require phase.is_before(plan.point_of_no_return())
  require if replacing is some(before) { change.is_rebuildable(before) }

  claim if plan.write(phase, record, replacing) returns stored { change.is_rebuildable(stored) }
}

// Nor does the migration job, and it leaves the old form as it was.
pub proof fn going_back_after_migrating_loses_nothing(
  plan: Plan,
  phase: Phase,
  before: Record,
  at: Size,
) {
  require at < plan.changes.size

  spec change = plan.changes[at]

  require phase.is_before(plan.point_of_no_return())

  claim if plan.migrate(phase, before) returns some(stored) {
    every name in change.old_fields { stored.get(name) == before.get(name) }
  }

  claim if plan.migrate(phase, before) returns some(stored) and change.is_rebuildable(before) {
    change.is_rebuildable(stored)
  }

  prove every name in change.old_fields {
    plan.has_field(:old_form, name) and not plan.has_field(:new_form, name)
  }

  proof if plan.migrate(phase, before) returns some(stored) {
    same_values(stored, before, change.old_fields)
  }
}

// The same rule, as a user would see it. A record is saved before the mark, the service goes back
// to code that keeps only the old form, and the plan is carried out again. This returns what the
// writer's phase then reads, or none if the write was refused. No later call can be refused.
pub fn a_record_survives_going_back(
  plan: Plan,
  writer: Phase,
  record: Record,
  replacing: Record?,
) -> Record? {
  require writer.is_before(plan.point_of_no_return())

  claim succeeds
  claim if succeeds and result is some(seen) {
    every name: Text { seen.get(name) == record.get(name) }
  }

  stored = plan.write(writer, record, replacing) catch _ { return none }
  kept = plan.read(:original, stored)
  if writer.reads == :old_form { return plan.read(writer, kept) }

  prove every change in plan.changes { change.is_reversible and change.is_converted(stored) }
  prove every change in plan.changes {
    change.is_convertible(kept) and not change.has_only_new_form(kept)
  } by {
    same_values(kept, stored, change.old_fields)
  }

  rebuilt = plan.migrate(:backfill, kept) else copy kept
  prove every name: Text {
    plan.has_field(:new_form, name) or rebuilt.get(name) == stored.get(name)
  }

  prove every at in 0..plan.changes.size {
    every name in plan.changes[at].new_fields { rebuilt.get(name) == stored.get(name) }
  } by {
    old_form_settles_the_new(plan, at, rebuilt, stored)
  }

  plan.read(writer, rebuilt)
}

proof fn old_form_settles_the_new(plan: Plan, at: Size, a: Record, b: Record) {
  require at < plan.changes.size

  spec change = plan.changes[at]

  require change.is_reversible, change.is_converted(a), change.is_converted(b)
  require every name: Text {
    plan.has_field(:new_form, name) or a.get(name) == b.get(name)
  }

  claim every name in change.new_fields { a.get(name) == b.get(name) }

  prove every name in change.old_fields {
    plan.has_field(:old_form, name) and not plan.has_field(:new_form, name)
  }

  same_values(a, b, change.old_fields)
  same_values(a, b, change.new_fields)
}
