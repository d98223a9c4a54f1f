// Cuts a text into several fields, and joins several into one.
part proofs/splitting

import ./records { Value, Values }

// Returns `count` parts, or none if the value isn't text.
pub fn split_value(value: Value?, separator: Str, count: Size) -> Values? {
  proved require count > 0, separator.size > 0

  claim never panics
  claim (result is not none) == is_text_or_missing(value)
  claim if result is some(parts) { parts.size == count and is_joined(value, parts, separator) }
  claim if result is some(parts) { is_cut(value, parts, separator) }

  var parts = Values()
  if value is some(whole) {
    :text(text) = whole else return none
    pieces = text.split_text(separator)
    last = min(pieces.size, count) - 1
    for at, piece in pieces[..last] {
      invariant parts.size == at
      invariant every i in 0..at { parts[i] is some(:text(part)) and part == pieces[i] }
      invariant joined(parts, separator)
        == if at == 0 { none } else { pieces[..at].join(separator) }

      parts.push(:text(piece))
    }

    parts.push(:text(pieces[last..].join(separator)))
    proof if last > 0 { joins_in_two(pieces[..last], pieces[last..], separator) }

    // The single pieces and the rest are all of the pieces, which join to give the text.
    prove joined(parts, separator) == text
  }

  spec filled = parts.size
  parts.grow_to(count, none)
  proof missing_parts_add_nothing(parts, filled, separator)
  parts
}

// Returns one value, or none if a part isn't text.
pub fn join_values(values: Values, separator: Str) -> Values? {
  claim never panics
  claim (result is not none) == every value in values { is_text_or_missing(value) }
  claim if result is some(one) { one.size == 1 and is_joined(one[0], values, separator) }

  var parts = List<Str>()
  for at, value in values {
    invariant joined(values[..at], separator)
      == if parts.is_empty() { none } else { parts.join(separator) }

    match value {
      none => {}
      some(:text(part)) => parts.push(part)
      some(_) => return none
    }
  }

  whole: Value? = if parts.is_empty() { none } else { :text(parts.join(separator)) }
  [whole]
}

// `whole` is the text of the parts, byte for byte. It's missing only if they all are.
pub spec fn is_joined(whole: Value?, parts: [Value?], separator: Str) -> Bool {
  (every part in parts { is_text_or_missing(part) }) and match whole {
    none => joined(parts, separator) is none
    some(:text(text)) => joined(parts, separator) is some(bytes) and bytes == text
    some(_) => false
  }
}

// The parts are filled in order for as long as there are pieces, and all but the last get just one.
pub spec fn is_cut(whole: Value?, parts: [Value?], separator: Str) -> Bool {
  some(:text(text)) = whole else return every part in parts { part is none }
  pieces = text.text_parts(separator)
  every at, part in parts {
    if at < pieces.size {
      part is some(:text(piece)) and (at == parts.size - 1 or piece == pieces[at])
    } else {
      part is none
    }
  }
}

pub spec fn is_text_or_missing(value: Value?) -> Bool { value is none or value is some(:text(_)) }

// The texts among the parts, even empty ones, in order and with a separator between each pair.
pub spec fn joined(parts: [Value?], separator: Str) -> [u8]? {
  if parts.size == 0 { return none }
  before = joined(parts[..parts.size - 1], separator)
  some(:text(last)) = parts[parts.size - 1] else return before
  if before is some(start) { start + separator + last } else { last }
}
