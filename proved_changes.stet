// The other laws rest on the code's own conversions, and on its idea of when two forms agree. These
// say what those are for each built-in change, without using either.
part of proved

pub proof fn a_renamed_field_is_equal(from: Str, to: Str, older: Record, newer: Record) {
  spec change = Change.rename(from, to)

  claim change.records_agree(older, newer) == (older.get(from) == newer.get(to))
  claim change.is_convertible(older)
  claim change.counterpart(:new_form, newer, none) is not none
  claim change.new_form_holds_more(newer) == (newer.has(to) and not newer.has(from))
}

pub proof fn a_split_keeps_the_text(
  from: Str,
  into: List<Text>,
  separator: Separator,
  older: Record,
  newer: Record,
) {
  require into.size > 0

  spec change = Change.split(from, into, separator)

  claim if change.records_agree(older, newer) returns is_same {
    is_same == is_joined(older.get(from), values_of(newer, into), separator)
  }

  claim if change.counterpart(:old_form, older, none) is some(parts) {
    is_cut(older.get(from), parts, separator)
  }

  // Only a value that isn't text is refused.
  claim if change.is_convertible(older) returns can_convert {
    can_convert == is_text_or_missing(older.get(from))
  }

  claim if change.counterpart(:new_form, newer, none) returns others {
    (others is not none) == every name in into { is_text_or_missing(newer.get(name)) }
  }
}

pub proof fn a_merge_keeps_the_text(
  from: List<Text>,
  into: Str,
  separator: Separator,
  older: Record,
  newer: Record,
) {
  require from.size > 0

  spec change = Change.merge(from, into, separator)

  claim if change.records_agree(older, newer) returns is_same {
    is_same == is_joined(newer.get(into), values_of(older, from), separator)
  }

  claim if change.counterpart(:new_form, newer, none) is some(parts) {
    is_cut(newer.get(into), parts, separator)
  }

  // Only a value that isn't text is refused.
  claim if change.is_convertible(older) returns can_convert {
    can_convert == every name in from { is_text_or_missing(older.get(name)) }
  }

  claim if change.counterpart(:new_form, newer, none) returns others {
    (others is not none) == is_text_or_missing(newer.get(into))
  }
}

pub proof fn an_added_field_starts_at_its_initial_value(
  field: Str,
  initial: Value?,
  older: Record,
  newer: Record,
) {
  spec change = Change.add(field, initial)
  spec is_filled_in = newer.has(field) or initial is none

  claim change.records_agree(older, newer) == is_filled_in
  claim change.counterpart(:old_form, older, none) is some([value]) and value == initial
  claim (change.counterpart(:new_form, newer, none) is not none) == is_filled_in
  claim change.new_form_holds_more(newer) == (newer.has(field) and newer.get(field) != initial)
}

pub proof fn a_dropped_field_gets_its_filler(
  field: Str,
  filler: Value?,
  older: Record,
  newer: Record,
) {
  spec change = Change.drop(field, filler)

  claim change.records_agree(older, newer)
  claim change.counterpart(:new_form, newer, none) is some([value]) and value == filler
  claim change.filler() == filler
}
