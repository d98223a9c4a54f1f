// Lemmas about cutting and joining text.
part of splitting

proof fn joins_in_two(left: [[u8]], right: [[u8]], separator: [u8]) {
  require left.size > 0, right.size > 0
  claim (left + right).join(separator) == left.join(separator) + separator + right.join(separator)

  if right.size > 1 { joins_in_two(left, right[..right.size - 1], separator) }
}

proof fn missing_parts_add_nothing(parts: [Value?], from: Int, separator: Str) {
  require 0 <= from <= parts.size, every at in from..parts.size { parts[at] is none }
  claim joined(parts, separator) == joined(parts[..from], separator)

  if from < parts.size {
    missing_parts_add_nothing(parts[..parts.size - 1], from, separator)
  }
}

pub proof fn one_part_is_the_whole(parts: [Value?], only: Int, separator: Str) {
  require 0 <= only < parts.size, every at, part in parts { at == only or part is none }
  claim if parts[only] is some(:text(text)) {
    joined(parts, separator) is some(bytes) and bytes == text
  }

  // The parts before it are missing, so no separator comes first.
  missing_parts_add_nothing(parts[..only], 0, separator)
}
