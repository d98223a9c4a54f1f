// What a stored record holds in each form. The adapters, the jobs and the counts all ask this.
part of plans

fn Plan.in_form(self, form: Form, stored: Record) -> Record {
  stored.filter((name, _) => not @has_field(form.other(), name))
}

fn Plan.has_form(self, form: Form, stored: Record) -> Bool {
  claim result == any change in @changes {
    any name in change.fields(form) { stored.has(name) }
  }

  stored.any((name, _) => @has_field(form, name))
}

fn Plan.forms_agree(self, stored: Record) -> Bool {
  @changes.all(change => change.forms_agree(stored))
}

// What README.md calls converted. The forms agree for every change, or reads have switched and no
// old field is left. A record with premature values isn't converted, even if its forms agree.
pub spec fn Plan.is_converted(self, phase: Phase, stored: Record) -> Bool {
  if @has_premature_values(phase, stored) { return false }
  (phase.reads == :new_form and not @has_form(:old_form, stored))
    or every change in @changes { change.forms_agree(stored) }
}

// Before double writing starts, a new value can only be a column's default or a rollback's
// leftover. Backfill runs beside new code, and would take one that's at stake for that code's work,
// so it has to go first.
fn Plan.has_premature_values(self, phase: Phase, stored: Record) -> Bool {
  claim result == (phase is :original | :add_new and @would_lose_data(stored, accepting: []))

  phase.is_before(:write_both) and @changes.any(change => change.new_form_holds_more(stored))
}

// Some change's new form is missing or stale, and can't be worked out from its old one.
pub spec fn Plan.has_bad_values(self, stored: Record) -> Bool {
  any change in @changes {
    not change.forms_agree(stored) and not change.is_convertible(stored)
  }
}

// The first change that keeps this phase from reading the record.
fn Plan.unreadable_change(self, phase: Phase, stored: Record) -> read Change? {
  claim (result is none) == @is_readable(phase, stored)

  if phase.reads == :old_form or not @has_form(:old_form, stored) { return none }
  @changes.first_where(change => not change.forms_agree(stored))
}

internal spec fn Plan.is_readable(self, phase: Phase, stored: Record) -> Bool {
  phase.reads == :old_form or @is_converted(phase, stored)
}

// Call this before working that form out from the other, which would erase an only copy in it.
fn Plan.refuse_only_copy(self, form: Form, stored: Record) fails RecordError {
  claim fails == @has_only_copy(form, stored)

  if @only_copy(form, stored) is some(names) {
    fail if form == :new_form { :only_in_new_form(names) } else { :only_in_old_form(names) }
  }
}

// That form's fields, for the first change that has an only copy in it.
internal fn Plan.only_copy(self, form: Form, stored: Record) -> List<Text>? {
  claim (result is not none) == @has_only_copy(form, stored)

  for change in @changes {
    if change.has_only(form, stored) and not change.forms_agree(stored) {
      return change.fields(form)
    }
  }

  none
}

// An only copy is a change's values in one form, when it has none in the other and its forms
// disagree. Converting from the other would erase them.
pub spec fn Plan.has_only_copy(self, form: Form, stored: Record) -> Bool {
  any change in @changes {
    change.has_only(form, stored) and not change.forms_agree(stored)
  }
}
