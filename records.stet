// Records, as the adapters see them.

// `other` holds anything else, such as a float or a nested document, in the caller's own encoding.
pub type Value = text(Text) | int(Int) | bool(Bool) | other(List<u8>)

// A field with no value, such as an SQL NULL, is left out.
pub type Record = Map<Text, Value>

// The values of some fields, in the order that those were named. A missing field is none.
pub type Values = List<Value?>
