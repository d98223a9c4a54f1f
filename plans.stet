// A plan is a list of changes that fit the record, and that don't get in each other's way.
part adapters, counting, former_names, forms, migration, record_errors, repair, rollback, steps

import ./changes { Change }
import ./phases { Counts, Form, Phase, RollbackCounts }
import ./records { Record, are_distinct, has_values, put_values, same_values, values_of }

pub type Plan { pub readonly changes: List<Change>, old_fields: Set<Text>, new_fields: Set<Text> }
  claim lists_fields(@old_fields, @changes, :old_form)
  claim lists_fields(@new_fields, @changes, :new_form)
  claim every name in @old_fields { not @new_fields.has(name) }
  claim @changes.size > 0

pub type PlanError =
  | no_changes
  | unknown_field(Text)
  | field_exists(Text)
  | field_changed_twice(Text)

pub PlanError is Shown {
  fn text(self) -> Text {
    match self {
      :no_changes => "the plan changes no field"
      :unknown_field(name) => "the record has no field named {name}"
      :field_exists(name) => "the record already has a field named {name}, so choose a new name"
      :field_changed_twice(name) => "{name} is changed twice, which takes two plans"
    }
  }
}

// `fields` names every field that a record can have today. Without it, a misspelled old field would
// look like one with no values, and a new field could overwrite one that's in use.
pub fn Plan.new(fields: List<Text>, take changes: List<Change>) -> Plan fails PlanError {
  claim succeeds == can_be_planned(fields, old changes)
  claim if succeeds { identical(result.changes, old changes) }
  claim if succeeds {
    (every name in result.old_fields { fields.has(name) })
      and every name in result.new_fields { not fields.has(name) }
  }

  existing = Set.of(fields)
  var old_fields = Set<Text>(), new_fields = Set<Text>()
  for at, change in changes {
    invariant lists_fields(old_fields, changes[..at], :old_form)
    invariant lists_fields(new_fields, changes[..at], :new_form)
    invariant every name in old_fields { existing.has(name) }
    invariant every name in new_fields { not existing.has(name) }

    add_once(edit old_fields, change.old_fields)
    add_once(edit new_fields, change.new_fields)
    for name in change.old_fields {
      if not existing.has(name) {
        fail if new_fields.has(name) { :field_changed_twice(name) } else { :unknown_field(name) }
      }
    }

    // Both forms are stored side by side, so even a field that's going away can't lend its name.
    for name in change.new_fields {
      if existing.has(name) { fail :field_exists(name) }
    }
  }

  if old_fields.is_empty() and new_fields.is_empty() { fail :no_changes }
  Plan { changes, old_fields, new_fields }
}

fn add_once(edit changed: Set<Text>, fields: [Text]) fails PlanError {
  claim succeeds == (are_distinct(fields) and every name in fields { not (old changed).has(name) })

  claim if succeeds {
    every name: Text {
      changed.has(name) == ((old changed).has(name) or fields.has(name))
    }
  }

  for at, name in fields {
    invariant every other: Text {
      changed.has(other) == ((old changed).has(other) or fields[..at].has(other))
    }

    if changed.has(name) { fail :field_changed_twice(name) }
    changed.add(name)
  }
}

// Whether a field belongs to that form. A field that no change mentions belongs to neither.
pub fn Plan.has_field(self, form: Form, name: Str) -> Bool {
  claim result == any change in @changes { change.fields(form).has(name) }

  match form {
    :old_form => @old_fields.has(name)
    :new_form => @new_fields.has(name)
  }
}

// The first phase from which going back to the old form, without the rollback job and gate, would
// lose data. Once any copy has run it, the store may hold values that only the new form has.
pub fn Plan.point_of_no_return(self) -> Phase {
  if @changes.all(change => change.is_reversible) { :stop_old_writes } else { :switch_reads }
}

// The set has just the changes' fields of that form, and the changes name each of them only once.
spec fn lists_fields(names: Set<Text>, changes: [Change], form: Form) -> Bool {
  (every change in changes { are_distinct(change.fields(form)) })
    and (every change in changes {
      every name in change.fields(form) { names.has(name) }
    })
    and (every name in names {
      any change in changes { change.fields(form).has(name) }
    })
    and are_apart(changes, form)
}

spec fn are_apart(changes: [Change], form: Form) -> Bool {
  every i in 0..changes.size {
    every j in 0..i {
      every name in changes[i].fields(form) { not changes[j].fields(form).has(name) }
    }
  }
}

// Some field changes, the old ones exist, the new ones don't, and none is named twice.
pub spec fn can_be_planned(fields: [Text], changes: [Change]) -> Bool {
  (any change in changes { change.old_fields.size + change.new_fields.size > 0 })
    and (every change in changes {
      (every name in change.old_fields { fields.has(name) })
        and (every name in change.new_fields { not fields.has(name) })
        and are_distinct(change.old_fields)
        and are_distinct(change.new_fields)
    })
    and are_apart(changes, :old_form)
    and are_apart(changes, :new_form)
}
