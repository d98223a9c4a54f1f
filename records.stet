// Records, as the adapters see them.

// `other` holds anything else, such as a float or a nested document, in the caller's own encoding.
pub type Value = text(Text) | int(Int) | bool(Bool) | other(List<u8>)

// A field with no value, such as an SQL NULL, is left out.
pub type Record = Map<Text, Value>

// The values of some fields, in the order that those were named. A missing field is none.
pub type Values = List<Value?>

pub fn values_of(record: Record, fields: [Text]) -> Values { fields.map(name => record.get(name)) }

// Gives each field its value. None of the fields may be in the record yet.
pub fn put_values(edit record: Record, fields: [Text], values: Values) {
  for at, name in fields {
    if values[at] is some(value) { record[name] = value }
  }
}

pub fn has_any_value(values: Values) -> Bool { values.any(value => value is not none) }
