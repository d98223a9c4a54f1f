// Splits and merges of up to four fields, through the public calls, against a plain model.
import expand_contract { Change, Plan, Record, Value }
import ./helpers { plan_of, record }

test "a merge of three fields is written from either side" {
  plan = plan_of([Change.merge(["name", "street", "town"], "label", "/")])
  (older, newer) = each(
    ("name=Ada,street=High,town=Ely", "label=Ada/High/Ely"),
    ("name=Ada,street=High,town=Ely/UK", "label=Ada/High/Ely/UK"),
    ("name=Ada,street=,town=Ely", "label=Ada//Ely"),
    ("name=Ada,street=High", "label=Ada/High"),
  )

  expect plan.write(:write_both, record(older), none) == record("{older},{newer}")
  expect plan.write(:switch_reads, record(newer), none) == record("{older},{newer}")
}

test "a merge keeps a part that's the empty text" {
  plan = plan_of([Change.merge(["street", "town"], "address", "/")])
  (older, newer) = each(
    ("street=,town=Ely", "address=/Ely"),
    ("street=High,town=", "address=High/"),
    ("street=,town=", "address=/"),
    ("street=", "address="),
  )

  expect plan.write(:write_both, record(older), none) == record("{older},{newer}")
  expect plan.write(:switch_reads, record(newer), none) == record("{older},{newer}")
}

type PartCount = Int where 1 <= it <= 4
type Letter = a | b | accent
type Word = List<Letter> where it.size <= 8

// With so few letters, separators often overlap, repeat and turn up inside a part.
fn spell(word: [Letter]) -> Text {
  word.map(letter => if letter == :accent { "é" } else { letter.name }).join("")
}

fn separator() -> Text { each("a", "aa", "aba", "é") }

fn part_names(count: Size) -> List<Text> { List.filled_by(count, at => "part{at}") }

test "a text is cut at its first separators" (word: Word, count: PartCount) {
  between = separator()
  names = part_names(count)
  whole: Record = Map.of_pairs([("whole", :text(spell(word)))])
  var both = copy whole, rest = spell(word)
  for at, name in names {
    (first, after) = rest.cut_text(between)
    if at == count - 1 or after is none {
      both[name] = :text(rest)
      break
    }

    both[name] = :text(first)
    rest = after else ""
  }

  split = Plan.new(["whole"], [Change.split("whole", names, between)])
  expect split.write(:write_both, whole, none) == both
  merge = Plan.new(names, [Change.merge(names, "whole", between)])
  expect merge.write(:switch_reads, whole, none) == both
}

test "parts are joined in order" (words: [Word?; 4], count: PartCount) {
  between = separator()
  names = part_names(count)
  var parts = Record(), whole = ""
  for at, name in names {
    word = words[at] else continue
    if not parts.is_empty() { whole += between }
    whole += spell(word)
    parts[name] = :text(spell(word))
  }

  var both = copy parts
  if not parts.is_empty() { both["whole"] = :text(whole) }

  merge = Plan.new(names, [Change.merge(names, "whole", between)])
  expect merge.write(:write_both, parts, none) == both
  split = Plan.new(["whole"], [Change.split("whole", names, between)])
  expect split.write(:switch_reads, parts, none) == both
}
