// The proofs take a caller's own conversions as given, so this takes one with two fields on each
// side through every call. Its fields are neither alike nor in alphabetical order.
import expand_contract { Change, Phase, Plan, Values }
import sim
import tasks
import ./helpers { as_they_are, record }

fn to_length(values: Values) -> Values? {
  [some(:int(start)), some(:int(end))] = values else return none
  [:int(start), :int(end - start)]
}

fn to_end(values: Values) -> Values? {
  [some(:int(offset)), some(:int(length))] = values else return none
  [:int(offset), :int(offset + length)]
}

fn spans() -> Plan {
  change =
    Change.custom(["start", "end"], ["offset", "length"], to_length, to_end, each(true, false))
  Plan.new(["id", "start", "end"], [change])
}

test "a custom change gets its fields in the order that they were named" {
  plan = spans()
  older = record("id=1,start=3,end=10")
  newer = record("id=1,offset=3,length=7")
  both = record("id=1,start=3,end=10,offset=3,length=7")
  expect plan.write(:write_both, older, none) == both
  expect plan.write(:switch_reads, newer, none) == both
  expect plan.migrate(:backfill, older) == both
  expect plan.read(:backfill, both) == older and plan.read(:switch_reads, both) == newer
  expect plan.migrate(:remove_old, both) == newer
}

test "one stale field makes a custom change unconverted" {
  plan = spans()
  stale = record("start=3,end=12,offset=3,length=7")
  expect plan.state_of(:backfill, stale) == :unconverted
  expect plan.read(:switch_reads, stale) fails :unconverted(["start", "end", "offset", "length"])
  expect plan.migrate(:backfill, stale) == record("start=3,end=12,offset=3,length=9")
}

test "a custom change is shown missing fields, and may refuse them" {
  plan = spans()
  stored = record(each("start=3", "id=1"))
  expect plan.state_of(:add_new, stored) == :unconvertible
  expect plan.migrate(:backfill, stored) fails :unconvertible(["start", "end"])
  expect plan.write(:switch_reads, record("length=7"), none) fails :unconvertible([
    "offset", "length",
  ])
}

test "a custom change is restored, and then cleared, on the way back" {
  plan = spans()
  newer = record("offset=3,length=7")
  both = record("start=3,end=10,offset=3,length=7")
  expect plan.fields_at_stake(:remove_old, newer).is_empty()
  expect plan.roll_back(:switch_reads, newer) == both
  expect plan.roll_back(:add_new, both) == record("start=3,end=10")
}

test "a custom change is repaired from its new form" {
  plan = spans()
  stale = record("start=3,end=12,offset=3,length=7")
  expect plan.repair(:switch_reads, stale) == record("start=3,end=10,offset=3,length=7")
  expect plan.repair(:finished, stale) == record("offset=3,length=7")
}

fn refuse(_values: Values) -> Values? { none }

test "a refusal names a field, even if the change has none in the writer's form" {
  plan = Plan.new(["id", "fax"], [Change.custom(["fax"], [], refuse, refuse)])
  expect plan.write(:switch_reads, record("id=1"), none) fails :unconvertible(["fax"])
}

test "every refusal names some fields, all of them from the change that refused" {
  from = List.filled_by(each(0..=2), at => "old{at}")
  to = List.filled_by(each(0..=2), at => "new{at}")
  if from.is_empty() and to.is_empty() { return }

  changes: List<Change> = [Change.drop("fax"), Change.custom(from, to, refuse, refuse)]
  plan = Plan.new(["fax", "old0", "old1"], changes)
  phase = each(Phase.add_new, :write_both, :backfill, :switch_reads, :stop_old_writes)
  expect plan.write(phase, record(""), none) fails :unconvertible(names)
    and not names.is_empty()
    and names.all(name => from.has(name) or to.has(name))
}

test "a conversion that returns the wrong number of items is a bug" {
  sim.allow_panics(1)
  plan = Plan.new(["a"], [Change.custom(["a"], ["x", "y"], as_they_are, as_they_are)])
  expect tasks.isolated(() => plan.write(:write_both, record(""), none)) fails tasks.StopReport {
    ..,
  }
}
