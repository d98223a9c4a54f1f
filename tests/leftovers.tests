// The original code may have no adapters. After a rollback it then changes the old fields, and
// leaves the new ones as they were.
import expand_contract { Change, Phase, Plan, Record, Value, Values }
import ./helpers { add_tier, dollars_to_cents, plan_of, record, split_name }

fn may_advance(plan: Plan, phase: Phase, stored: Record) -> Bool {
  phase.check_advance([phase], plan.count(phase, [stored])) is :advance(_)
}

// Takes one record from add_new to switch_reads, with the repair that README.md gives, and returns
// what new code then reads.
fn roll_forward(plan: Plan, left: Record) -> Record {
  var stored = copy left
  if not may_advance(plan, :add_new, stored) {
    stored = plan.write(:add_new, plan.read(:add_new, stored), stored)
    expect may_advance(plan, :add_new, stored)
  }

  if plan.migrate(:backfill, stored) is some(converted) { stored = converted }
  expect may_advance(plan, :backfill, stored)
  plan.read(:switch_reads, stored)
}

fn to_fahrenheit(value: Value) -> Value? {
  :int(celsius) = value else return none
  :int(celsius * 9 / 5 + 32)
}

fn to_celsius(value: Value) -> Value? {
  :int(fahrenheit) = value else return none
  :int((fahrenheit - 32) * 5 / 9)
}

test "a stale value that happens to convert back isn't what new code reads" {
  plan = Plan.new(["celsius"], [Change.convert("celsius", "fahrenheit", to_fahrenheit, to_celsius)])
  var stored = plan.write(:write_both, record("celsius=1"), none)
  expect stored == record("celsius=1,fahrenheit=33")

  stored["celsius"] = :int(0)
  expect roll_forward(plan, stored) == record("fahrenheit=32")
}

test "such a leftover holds up double writing, and no later phase" {
  plan = Plan.new(["celsius"], [Change.convert("celsius", "fahrenheit", to_fahrenheit, to_celsius)])
  stored = record("celsius=0,fahrenheit=33")
  expect plan.state_of(each(Phase.original, Phase.add_new), stored) == :unconvertible
  expect Phase.add_new.check_advance([:add_new], plan.count(:add_new, [stored]))
    == :wait(:unconvertible_records(1))

  // From here on it may be new code's work.
  expect plan.state_of(each(Phase.backfill, Phase.switch_reads), stored) == :both_forms
  expect plan.migrate(:backfill, stored) is none
}

test "a leftover that's right, or that backfill will replace, holds up nothing" {
  plan = plan_of([dollars_to_cents(), split_name(), add_tier()])
  line = each("dollars=5,cents=500", "dollars=6,cents=500", "name=A B C,first=A,last=B C,tier=free")
  expect may_advance(plan, :add_new, record(line))
}

test "a leftover that the old form couldn't give holds up double writing, for any change" {
  plan = plan_of([split_name(), add_tier()])
  left = record(each("name=A B C,first=A B,last=C", "name=A B C,tier=team"))
  expect not may_advance(plan, :add_new, left)
  expect roll_forward(plan, left) == record("first=A,last=B C,tier=free")
}

// A field holds 1 or 2, and 0 stands for a missing one. A table says what each of those converts
// to, so it may be lossy or partial, and needn't undo the table for the other direction.
type Code = Int where 0 <= it <= 2
type Table = [Code?; 3]

fn holding(field: Str, code: Int) -> Record {
  record(if code == 0 { "" } else { "{field}={code}" })
}

fn by_table(values: Values, answers: Table) -> Values? {
  answer = try answers[if values[0] is some(:int(code)) { code } else { 0 }]
  value: Value? = if answer == 0 { none } else { :int(answer) }
  [value]
}

test "new code reads what the old form converts to, whatever was left behind" (
  forward: Table,
  backward: Table,
  is_reversible: Bool,
) {
  change = Change.custom(["a"], ["b"], by_table(_, forward), by_table(_, backward), is_reversible)
  plan = Plan.new(["a"], [change])
  for now, converted in forward {
    expected = converted else continue
    for left in 0..3 {
      var stored = holding("a", now)
      for name, value in holding("b", left) { stored[name] = value }
      expect roll_forward(plan, stored) == holding("b", expected)
    }
  }
}
