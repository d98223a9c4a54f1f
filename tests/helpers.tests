import expand_contract { Change, Plan, Record, Value }

// Builds a record from a line such as "id=7,name=Ada King". A whole number becomes an int.
pub fn record(line: Str) -> Record {
  var fields = Record()
  for field in line.split(',') {
    (name, rest) = field.cut('=')
    text = rest else continue
    fields[name] = if text.to_int() is some(number) { :int(number) } else { :text(text) }
  }

  fields
}

pub fn plan_of(changes: List<Change>) -> Plan {
  Plan.new(["id", "name", "mail", "street", "town", "fax", "dollars"], changes)
}

pub fn rename_mail() -> Change { Change.rename("mail", "email") }

pub fn split_name() -> Change { Change.split("name", ["first", "last"], " ") }

pub fn merge_address() -> Change { Change.merge(["street", "town"], "address", "/") }

pub fn add_tier() -> Change { Change.add("tier", :text("free")) }

pub fn drop_fax() -> Change { Change.drop("fax", :text("n/a")) }

pub fn dollars_to_cents(is_reversible: Bool = false) -> Change {
  Change.convert("dollars", "cents", to_cents, to_dollars, is_reversible)
}

fn to_cents(value: Value) -> Value? {
  :int(dollars) = value else return none
  :int(try dollars.checked_mul(100))
}

fn to_dollars(value: Value) -> Value? {
  :int(cents) = value else return none
  :int(cents / 100)
}
