import expand_contract { Change, Plan, Record, Value, Values }

// Builds a record from a line such as "id=7,name=Ada King". A whole number becomes an int.
pub fn record(line: Str) -> Record {
  var fields = Record()
  for field in line.split(',') {
    (name, rest) = field.cut('=')
    text = rest else continue
    fields[name] = if text.to_int() is some(number) { :int(number) } else { :text(text) }
  }

  fields
}

pub fn plan_of(changes: List<Change>) -> Plan {
  Plan.new(["id", "name", "mail", "street", "town", "fax", "dollars"], changes)
}

pub fn rename_mail() -> Change { Change.rename("mail", "email") }

pub fn split_name() -> Change { Change.split("name", ["first", "last"], " ") }

pub fn merge_address() -> Change { Change.merge(["street", "town"], "address", "/") }

pub fn add_tier() -> Change { Change.add("tier", :text("free")) }

pub fn drop_fax() -> Change { Change.drop("fax", :text("n/a")) }

pub fn mail_plan() -> Plan { plan_of([rename_mail(), add_tier()]) }

pub fn as_it_is(value: Value) -> Value? { value }

pub fn as_they_are(values: Values) -> Values? { values }

pub fn dollars_to_cents(is_reversible: Bool = false) -> Change {
  Change.convert("dollars", "cents", to_cents, to_dollars, is_reversible)
}

fn to_cents(value: Value) -> Value? {
  :int(dollars) = value else return none
  :int(try dollars.checked_mul(100))
}

fn to_dollars(value: Value) -> Value? {
  :int(cents) = value else return none
  :int(cents / 100)
}

pub fn zip_to_number(value: Value) -> Value? {
  :text(digits) = value else return none
  :int(try Int.of(try digits.to_u64()))
}

fn zip_to_text(value: Value) -> Value? {
  if value is :int(number) and number >= 0 { :text("{number}") } else { none }
}

pub fn convert_zip() -> Change {
  Change.convert("zip", "zip_number", zip_to_number, zip_to_text)
}

// A plan and three stored users, for the tests of going back.
pub fn user_plan() -> Plan {
  Plan.new(["id", "name", "mail", "fax"], [split_name(), rename_mail(), add_tier(), drop_fax()])
}

// Her old fields have been erased.
pub fn ada() -> Record { record("id=1,first=Ada,last=King,email=a@x,tier=free") }

pub fn restored_ada(mail: Str = "a@x") -> Record {
  record("id=1,first=Ada,last=King,email=a@x,tier=free,name=Ada King,mail={mail},fax=n/a")
}

// She has both forms, but the old one can't hold her first name or her tier.
pub fn mary(mail: Str = "m@x") -> Record {
  var fields =
    record("id=2,name=Mary Ann Lee,mail={mail},first=Mary Ann,last=Lee,email=m@x,tier=gold")
  fields["fax"] = :text("123")
  fields
}

// He has no tier, so he can't be written in both forms.
pub fn bo() -> Record { record("id=3,first=Bo,email=b@x") }
