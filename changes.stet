// One change to a record's fields, and how its values convert in each direction.
import ./phases { Form }
import ./records { Record, Value, Values, has_any_value, values_of }
import ./splitting { join_values, split_value }

pub type Separator = Text where it.size > 0

type Rule =
  | rename
  | split(Separator)
  | merge(Separator)
  | add(Value?)
  | drop(Value?)
  | custom(Conversions)

data Conversions { forward: fn(Values) -> Values?, backward: fn(Values) -> Values? }

pub type Change {
  pub readonly old_fields: List<Text>,
  pub readonly new_fields: List<Text>,
  // Whether the old form can hold everything that the new form can.
  pub readonly is_reversible: Bool,
  rule: Rule,
} where rule.fits(old_fields.size, new_fields.size)
  claim match @rule {
    :rename | :merge(_) | :drop(_) => @is_reversible
    :split(_) => @is_reversible == (@new_fields.size == 1)
    :add(_) => not @is_reversible
    :custom(_) => true
  }

fn Rule.fits(self, old_count: Size, new_count: Size) -> Bool {
  match self {
    :rename => old_count == 1 and new_count == 1
    :split(_) => old_count == 1 and new_count > 0
    :merge(_) => old_count > 0 and new_count == 1
    :add(_) => old_count == 0 and new_count == 1
    :drop(_) => old_count == 1 and new_count == 0
    :custom(_) => true
  }
}

pub fn Change.rename(from: Str, to: Str) -> Change {
  Change { old_fields: [from], new_fields: [to], is_reversible: true, rule: :rename }
}

// Cuts a text at each separator. The last field takes the rest, and fields beyond the last part get
// no value. It isn't reversible, since new code can put a separator inside a part, unless there's
// only one field to take the whole text.
pub fn Change.split(from: Str, into: List<Text>, separator: Separator) -> Change {
  require into.size > 0

  is_reversible = into.size == 1
  Change { old_fields: [from], new_fields: into, is_reversible, rule: :split(separator) }
}

// Joins the texts that are present, with the separator between them.
pub fn Change.merge(from: List<Text>, into: Str, separator: Separator) -> Change {
  require from.size > 0

  Change { old_fields: from, new_fields: [into], is_reversible: true, rule: :merge(separator) }
}

// Adds a field. Records that are stored already, or that old code creates, get `initial`.
pub fn Change.add(field: Str, initial: Value? = none) -> Change {
  Change { old_fields: [], new_fields: [field], is_reversible: false, rule: :add(initial) }
}

// Removes a field. Old code sees `filler` in the records that new code creates.
pub fn Change.drop(field: Str, filler: Value? = none) -> Change {
  Change { old_fields: [field], new_fields: [], is_reversible: true, rule: :drop(filler) }
}

// Replaces one field by another, with the caller's conversions. Each returns none for a value that
// it can't convert. A missing field stays missing.
pub fn Change.convert(
  from: Str,
  to: Str,
  take forward: fn(Value) -> Value?,
  take backward: fn(Value) -> Value?,
  is_reversible: Bool = false,
) -> Change {
  Change.custom([from], [to], convert_one(_, forward), convert_one(_, backward), is_reversible)
}

// Replaces any fields by any others. Each conversion is given an item for each field of one form.
// It returns an item for each field of the other, or none if it can't convert them.
pub fn Change.custom(
  from: List<Text>,
  to: List<Text>,
  take forward: fn(Values) -> Values?,
  take backward: fn(Values) -> Values?,
  is_reversible: Bool = false,
) -> Change {
  rule = Rule.custom(Conversions { forward, backward })
  Change { old_fields: from, new_fields: to, is_reversible, rule }
}

internal fn Change.fields(self, form: Form) -> [Text] {
  if form == :old_form { @old_fields } else { @new_fields }
}

// The fields that tell a person which change this is: those of that form, if it has any.
internal fn Change.naming_fields(self, form: Form) -> [Text] {
  @fields(if @fields(form).is_empty() { form.other() } else { form })
}

// The value that old code sees in place of a dropped field. No other change has one.
internal fn Change.filler(self) -> Value? {
  claim if result is not none { @old_fields.size == 1 and @new_fields.size == 0 }

  if @rule is :drop(filler) { filler } else { none }
}

// Whether a stored record says the same thing in both forms. Records carry no version mark, so this
// is how a converted one is told from one whose new form is missing or stale.
internal fn Change.forms_agree(self, stored: Record) -> Bool {
  // The other laws are about this function, and proved_changes.stet says what `records_agree` means
  // for each built-in change. This claim repeats the body so that an edit can't part the two.
  claim result == @records_agree(stored, stored)

  @records_agree(stored, stored)
}

// Whether old code that sees `older` and new code that sees `newer` have the same data.
internal fn Change.records_agree(self, older: Record, newer: Record) -> Bool {
  @values_agree(values_of(older, @old_fields), values_of(newer, @new_fields))
}

// A change that isn't reversible lets the new form hold more, as long as the old form is what it
// converts back to. A new form with no values doesn't count for that, since it may never have been
// written.
fn Change.values_agree(self, old_values: Values, new_values: Values) -> Bool {
  proved require old_values.size == @old_fields.size, new_values.size == @new_fields.size

  @forward(old_values) == new_values
    or (not @is_reversible and has_any_value(new_values) and @backward(new_values) == old_values)
}

internal fn Change.is_convertible(self, stored: Record) -> Bool {
  @forward(values_of(stored, @old_fields)) is not none
}

// Whether a record has values for this change in that form, and none in the other.
internal fn Change.has_only(self, form: Form, stored: Record) -> Bool {
  claim result
    == ((any name in @fields(form) { stored.has(name) })
      and every name in @fields(form.other()) { not stored.has(name) })

  // Each save of both forms asks this, so it copies no values.
  not @fields(form.other()).any(name => stored.has(name))
    and @fields(form).any(name => stored.has(name))
}

// Whether the new form holds something that the old one couldn't give back, whether or not anyone
// would miss it. One that disagrees with the old values beside it is only stale.
internal fn Change.new_form_holds_more(self, stored: Record) -> Bool {
  claim result
    == (not @is_rebuildable(stored) and (@forms_agree(stored) or @has_only(:new_form, stored)))

  old_values = values_of(stored, @old_fields)
  new_values = values_of(stored, @new_fields)
  has_any_value(new_values)
    and @forward(old_values) != new_values
    and (not has_any_value(old_values) or @values_agree(old_values, new_values))
}

// Going back would lose something of this change's, and the caller hasn't accepted that. Its new
// fields are then "at stake".
internal spec fn Change.would_lose_data(self, stored: Record, accepting: [Text]) -> Bool {
  @new_form_holds_more(stored) and any name in @new_fields { not accepting.has(name) }
}

// Returns the other form's values for a record that's being written in `form`, or none if no values
// would agree with it. If the writer left this change's fields alone, the stored values are kept,
// because they may hold something that converting again would lose.
internal fn Change.counterpart(
  self,
  form: Form,
  record: Record,
  replacing: read Record?,
) -> Values? {
  claim if result is some(others) {
    others.size == @fields(form.other()).size
      and @can_be_counterpart(form, values_of(record, @fields(form)), others)
  }

  claim if replacing is some(before)
      and @forms_agree(before)
      and values_of(record, @fields(form)) == values_of(before, @fields(form)) {
    result == values_of(before, @fields(form.other()))
  } else if form == :old_form {
    result == @forward(values_of(record, @old_fields))
  } else if @backward(values_of(record, @new_fields)) is some(back)
      and @values_agree(back, values_of(record, @new_fields)) {
    result == back
  }

  values = values_of(record, @fields(form))
  if replacing is some(stored) and values == values_of(stored, @fields(form)) {
    if @forms_agree(stored) { return values_of(stored, @fields(form.other())) }
  }

  if form == :old_form { return @forward(values) }
  old_values = try @backward(values)
  if @values_agree(old_values, values) { old_values } else { none }
}

// Whether a save in `form` has values for this change that couldn't be written in both forms of a
// new record, and that aren't stored already.
internal fn Change.brings_in_bad_values(
  self,
  form: Form,
  record: Record,
  replacing: read Record?,
) -> Bool {
  spec is_as_stored = replacing is some(before)
    and every name in @fields(form) { record.get(name) == before.get(name) }

  claim result == (not is_as_stored and @counterpart(form, record, none) is none)

  if replacing is some(stored)
      and values_of(record, @fields(form)) == values_of(stored, @fields(form)) {
    return false
  }

  @counterpart(form, record, none) is none
}

// `values_agree`, for `values` in that form and `others` in the other, whichever is the old one.
internal spec fn Change.can_be_counterpart(
  self,
  form: Form,
  values: Values,
  others: Values,
) -> Bool {
  if values.size != @fields(form).size or others.size != @fields(form.other()).size { return false }
  if form == :old_form { @values_agree(values, others) } else { @values_agree(others, values) }
}

// Returns the new form's values for those of the old form, or none if there are none for them.
fn Change.forward(self, values: Values) -> Values? {
  proved require values.size == @old_fields.size
  claim if result is some(converted) { converted.size == @new_fields.size }

  match @rule {
    :rename => copy values
    :split(separator) => split_value(values[0], separator, @new_fields.size)
    :merge(separator) => join_values(values, separator)
    :add(initial) => [initial]
    :drop(_) => []
    :custom(conversions) => one_for_each(try conversions.forward(values), @new_fields)
  }
}

fn Change.backward(self, values: Values) -> Values? {
  proved require values.size == @new_fields.size
  claim if result is some(converted) { converted.size == @old_fields.size }

  match @rule {
    :rename => copy values
    :split(separator) => join_values(values, separator)
    :merge(separator) => split_value(values[0], separator, @old_fields.size)
    :add(_) => []
    :drop(filler) => [filler]
    :custom(conversions) => one_for_each(try conversions.backward(values), @old_fields)
  }
}

// Only a caller's own conversion needs this check. The others are proved to pass it.
fn one_for_each(take values: Values, fields: [Text]) -> Values {
  if values.size != fields.size { panic("a conversion has to return one item for each field") }
  values
}

fn convert_one(values: Values, take convert: fn(Value) -> Value?) -> Values? {
  value = values[0] else return values
  [try convert(value)]
}

internal fn Change.is_built_in(self) -> Bool { @rule is not :custom(_) }

// Whether the new form holds nothing that couldn't be worked out again from the old one.
internal spec fn Change.is_rebuildable(self, stored: Record) -> Bool {
  new_values = values_of(stored, @new_fields)
  not has_any_value(new_values) or @forward(values_of(stored, @old_fields)) == new_values
}
