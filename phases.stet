// The phases of a plan, in order, and what code does in each.
part forward_gate, gates, rollback_gate

// The old form is the fields that a plan replaces, and the new form is those that replace them.
pub type Form = old_form | new_form

// Values must fit both forms wherever this phase or a neighbor writes both.
pub table Phase   | reads: Form | writes_both: Bool | must_fit_both: Bool {
  original        | :old_form   | false             | false
  add_new         | :old_form   | false             | true
  write_both      | :old_form   | true              | true
  backfill        | :old_form   | true              | true
  switch_reads    | :new_form   | true              | true
  stop_old_writes | :new_form   | false             | true
  remove_old      | :new_form   | false             | false
  finished        | :new_form   | false             | false
}

pub fn Phase.next(self) -> Phase? { Phase.all.get(Int(self) + 1) }

pub fn Phase.previous(self) -> Phase? { Phase.all.get(Int(self) - 1) }

pub fn Phase.is_before(self, other: Phase) -> Bool { Int(self) < Int(other) }

pub fn Form.other(self) -> Form {
  claim result != self

  if self == :old_form { :new_form } else { :old_form }
}
