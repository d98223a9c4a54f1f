// The conversions themselves, which are private. Tests of public calls are in tests/.

fn texts(parts: [Str?]) -> Values { parts.map(part => part.map(text => Value.text(text))) }

fn split_name() -> Change { Change.split("name", ["first", "middle", "last"], " ") }

test "a split fills the fields in order, and the last takes the rest" {
  expect split_name().forward(texts(["Ada King"])) == texts(["Ada", "King", none])
  expect split_name().forward(texts(["A B C D"])) == texts(["A", "B", "C D"])
  expect split_name().forward(texts(["Cher "])) == texts(["Cher", "", none])
  expect split_name().forward(texts([""])) == texts(["", none, none])
  expect split_name().forward(texts([none])) == texts([none, none, none])
}

test "a merge joins the parts that are present" {
  merge = Change.merge(["street", "town"], "address", ", ")
  expect merge.forward(texts(["1 High St", "Ely"])) == texts(["1 High St, Ely"])
  expect merge.forward(texts([none, "Ely"])) == texts(["Ely"])
  expect merge.forward(texts([none, none])) == texts([none])
  expect merge.backward(texts(["1 High St, Ely"])) == texts(["1 High St", "Ely"])
}

test "only text is split or joined" {
  expect split_name().forward([:int(7)]) is none
  expect split_name().backward([:text("Ada"), :bool(true), none]) is none
}

type Letter = a | b | c

fn spell(letters: [Letter]) -> Text { letters.map(letter => letter.name).join("") }

// With so few letters, separators often overlap and repeat.
test "joining what was split gives the same text" (letters: List<Letter>, more: List<Letter>) {
  whole = texts([spell(letters)])
  split = Change.split("whole", ["x", "y", "z"], "a" + spell(more.first_items(2)))
  expect split.forward(whole) is some(parts) and split.backward(parts) == whole
}

test "an added field starts with its initial value, and a dropped one gets its filler" {
  expect Change.add("plan", :text("free")).forward([]) == texts(["free"])
  expect Change.add("plan", :text("free")).backward(texts(["team"])) == texts([])
  expect Change.drop("fax", :text("n/a")).forward(texts(["555"])) == texts([])
  expect Change.drop("fax", :text("n/a")).backward([]) == texts(["n/a"])
}

fn negate(value: Value) -> Value? {
  if value is :bool(flag) { :bool(not flag) } else { none }
}

test "a conversion sees only the values that are present, and may refuse one" {
  change = Change.convert("hidden", "visible", negate, negate)
  expect change.forward([:bool(true)]) is some([some(:bool(false))])
  expect change.backward([none]) is some([none])
  expect change.forward([:int(1)]) is none
}
