// A plan is a list of changes that fit the record, and that don't get in each other's way.
part adapters, counting, steps

import ./changes { Change }
import ./phases { Counts, Form, Phase }
import ./records { Record, put_values }

pub type Plan { pub readonly changes: List<Change>, old_fields: Set<Text>, new_fields: Set<Text> }

pub type PlanError =
  | no_changes
  | unknown_field(Text)
  | field_exists(Text)
  | field_changed_twice(Text)

pub PlanError is Shown {
  fn text(self) -> Text {
    match self {
      :no_changes => "the plan changes no field"
      :unknown_field(name) => "the record has no field named {name}"
      :field_exists(name) => "the record already has a field named {name}, so choose a new name"
      :field_changed_twice(name) => "{name} is changed twice, which takes two plans"
    }
  }
}

// `fields` names every field that a record can have today. Without it, a misspelled old field would
// look like one with no values, and a new field could overwrite one that's in use.
pub fn Plan.new(fields: List<Text>, take changes: List<Change>) -> Plan fails PlanError {
  existing = Set.of(fields)
  var old_fields = Set<Text>(), new_fields = Set<Text>()
  for change in changes {
    for name in change.old_fields {
      if old_fields.has(name) or new_fields.has(name) { fail :field_changed_twice(name) }
      if not existing.has(name) { fail :unknown_field(name) }
      old_fields.add(name)
    }

    for name in change.new_fields {
      if new_fields.has(name) { fail :field_changed_twice(name) }

      // Both forms are stored side by side, so even a field that's going away can't lend its name.
      if existing.has(name) { fail :field_exists(name) }
      new_fields.add(name)
    }
  }

  if old_fields.is_empty() and new_fields.is_empty() { fail :no_changes }
  Plan { changes, old_fields, new_fields }
}

// Whether a field belongs to that form. A field that no change mentions belongs to neither.
pub fn Plan.has_field(self, form: Form, name: Str) -> Bool {
  match form {
    :old_form => @old_fields.has(name)
    :new_form => @new_fields.has(name)
  }
}

// The first phase from which going back to the old form would lose data. Once any copy of the
// service has run it, the store may hold values that only the new form has.
pub fn Plan.point_of_no_return(self) -> Phase {
  if @changes.all(change => change.is_reversible) { :stop_old_writes } else { :switch_reads }
}
