// The phases of a plan, in order, and what code does in each.
part gate

// The old form is the fields that a plan replaces, and the new form is those that replace them.
pub type Form = old_form | new_form

pub table Phase   | reads: Form | writes_both: Bool {
  original        | :old_form   | false
  add_new         | :old_form   | false
  write_both      | :old_form   | true
  backfill        | :old_form   | true
  switch_reads    | :new_form   | true
  stop_old_writes | :new_form   | false
  remove_old      | :new_form   | false
  finished        | :new_form   | false
}

pub fn Phase.next(self) -> Phase? { Phase.all.get(Int(self) + 1) }

pub fn Phase.is_before(self, other: Phase) -> Bool { Int(self) < Int(other) }

pub fn Form.other(self) -> Form {
  claim result != self

  if self == :old_form { :new_form } else { :old_form }
}
