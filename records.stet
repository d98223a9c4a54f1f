// Records, as the adapters see them.

// `other` holds anything else, such as a float or a nested document, in the caller's own encoding.
pub type Value = text(Text) | int(Int) | bool(Bool) | other(List<u8>)

// A field with no value, such as an SQL NULL, is left out.
pub type Record = Map<Text, Value>

// The values of some fields, in the order that those were named. A missing field is none.
pub type Values = List<Value?>

pub fn values_of(record: Record, fields: [Text]) -> Values {
  claim result.size == fields.size
  claim every at, name in fields { result[at] == record.get(name) }

  fields.map(name => record.get(name))
}

pub fn put_values(edit record: Record, fields: [Text], values: Values) {
  proved require values.size == fields.size and are_distinct(fields)
  proved require every name in fields { not record.has(name) }
  claim every at, name in fields { record.get(name) == values[at] }
  claim every name: Text {
    fields.has(name) or record.get(name) == (old record).get(name)
  }

  for at, name in fields {
    invariant every other: Text {
      fields[..at].has(other) or record.get(other) == (old record).get(other)
    }

    if values[at] is some(value) { record[name] = value }
  }
}

pub fn has_any_value(values: Values) -> Bool { values.any(value => value is not none) }

pub spec fn are_distinct(fields: [Text]) -> Bool {
  every i in 0..fields.size {
    every j in 0..i { fields[i] != fields[j] }
  }
}

pub proof fn same_values(a: Record, b: Record, fields: [Text]) {
  claim (values_of(a, fields) == values_of(b, fields))
    == every name in fields { a.get(name) == b.get(name) }
}

pub proof fn has_values(record: Record, fields: [Text], values: Values) {
  require values.size == fields.size, every at, name in fields { record.get(name) == values[at] }
  claim values_of(record, fields) == values
}
