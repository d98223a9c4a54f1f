// Before double writing starts, a new field can hold a value in two ways. A store may fill it in by
// itself, as a column with a default does. Or it's left over from a rollback, after which original
// code with no adapters changes the old fields, and leaves the new ones as they were.
import expand_contract { Change, Counts, Phase, Plan, Record, Value, Values }
import ./helpers { add_tier, dollars_to_cents, mail_plan, plan_of, record, split_name }

fn active_plan() -> Plan { Plan.new(["id"], [Change.add("is_active", :bool(true))]) }

fn user(id: Int, is_active: Bool) -> Record {
  Map.of_pairs([("id", :int(id)), ("is_active", :bool(is_active))])
}

test "a default that isn't the initial value holds up double writing" {
  plan = active_plan()
  phase = each(Phase.original, Phase.add_new)
  expect plan.state_of(phase, user(1, is_active: false)) == :unconvertible
  expect plan.state_of(phase, user(2, is_active: true)) == :new_only
  expect plan.state_of(phase, record("id=3")) == :unconverted
  expect Phase.add_new.check_advance([:add_new], plan.count(:add_new, [user(1, is_active: false)]))
    == :wait(:unconvertible_records(1))
}

test "from write_both on, the same value may be new code's work" {
  phase = each(Phase.all.filter(phase => not phase.is_before(:write_both)))
  expect active_plan().state_of(phase, user(1, is_active: false)) == :new_only
}

test "an added field with no initial value has to be empty until write_both, and may be cleared" {
  plan = Plan.new(["id"], [Change.add("note")])
  bare = record("id=1")
  noted = record("id=2,note=hi")
  expect plan.state_of(:add_new, bare) == :new_only
  expect plan.fields_at_stake(:add_new, bare).is_empty()
  expect plan.state_of(:add_new, noted) == :unconvertible
  expect plan.fields_at_stake(:add_new, noted) == ["note"]

  counts = plan.count(:write_both, [bare, noted])
  expect counts == Counts { phase: :write_both, total: 2, new_only: 2 }
  expect Phase.write_both.check_advance([:write_both], counts, skip_ahead: true)
    == :advance(:switch_reads)
  expect plan.write(:switch_reads, record("id=2"), noted) == record("id=2")
}

test "a new form with no old one holds up double writing, until it's discarded" {
  plan = mail_plan()
  stored = record("id=4,email=a@x")
  expect plan.state_of(:add_new, stored) == :unconvertible

  saved = plan.write(:add_new, plan.read(:add_new, stored), stored)
  expect plan.state_of(:add_new, saved) == :unconverted
}

test "a new form that backfill will replace is only unconverted" {
  expect mail_plan().state_of(:add_new, record("id=5,mail=a@x,email=z@x,tier=free")) == :unconverted
}

test "the step that makes room for the new form warns against defaults" {
  expect active_plan().steps()[Int(Phase.add_new)].instruction.contains("with no defaults")
}

fn may_advance(plan: Plan, phase: Phase, stored: Record) -> Bool {
  phase.check_advance([phase], plan.count(phase, [stored])) is :advance(_)
}

// Takes one record from add_new to switch_reads, and returns what new code then reads. If the gate
// waits in add_new, a save there discards the record's new fields.
fn roll_forward(plan: Plan, left: Record) -> Record {
  var stored = copy left
  if not may_advance(plan, :add_new, stored) {
    stored = plan.write(:add_new, plan.read(:add_new, stored), stored)
    expect may_advance(plan, :add_new, stored)
  }

  if plan.migrate(:backfill, stored) is some(converted) { stored = converted }
  expect may_advance(plan, :backfill, stored)
  plan.read(:switch_reads, stored)
}

fn to_fahrenheit(value: Value) -> Value? {
  :int(celsius) = value else return none
  :int(celsius * 9 / 5 + 32)
}

fn to_celsius(value: Value) -> Value? {
  :int(fahrenheit) = value else return none
  :int((fahrenheit - 32) * 5 / 9)
}

test "a stale value that happens to convert back isn't what new code reads" {
  plan = Plan.new(["celsius"], [Change.convert("celsius", "fahrenheit", to_fahrenheit, to_celsius)])
  var stored = plan.write(:write_both, record("celsius=1"), none)
  expect stored == record("celsius=1,fahrenheit=33")

  stored["celsius"] = :int(0)
  expect roll_forward(plan, stored) == record("fahrenheit=32")
}

test "such a leftover holds up double writing, and no later phase" {
  plan = Plan.new(["celsius"], [Change.convert("celsius", "fahrenheit", to_fahrenheit, to_celsius)])
  stored = record("celsius=0,fahrenheit=33")
  expect plan.state_of(each(Phase.original, Phase.add_new), stored) == :unconvertible
  expect Phase.add_new.check_advance([:add_new], plan.count(:add_new, [stored]))
    == :wait(:unconvertible_records(1))

  // From here on it may be new code's work.
  expect plan.state_of(each(Phase.backfill, Phase.switch_reads), stored) == :both_forms
  expect plan.migrate(:backfill, stored) is none
}

test "a leftover that's right, or that backfill will replace, holds up nothing" {
  plan = plan_of([dollars_to_cents(), split_name(), add_tier()])
  line = each("dollars=5,cents=500", "dollars=6,cents=500", "name=A B C,first=A,last=B C,tier=free")
  expect may_advance(plan, :add_new, record(line))
}

test "a leftover that the old form couldn't give holds up double writing, for any change" {
  plan = plan_of([split_name(), add_tier()])
  left = record(each("name=A B C,first=A B,last=C", "name=A B C,tier=team"))
  expect not may_advance(plan, :add_new, left)
  expect roll_forward(plan, left) == record("first=A,last=B C,tier=free")
}

// A field holds 1 or 2, and 0 stands for a missing one. A table says what each of those converts
// to, so it may be lossy or partial, and needn't undo the table for the other direction.
type Code = Int where 0 <= it <= 2
type Table = [Code?; 3]

fn holding(field: Str, code: Int) -> Record {
  record(if code == 0 { "" } else { "{field}={code}" })
}

fn by_table(values: Values, answers: Table) -> Values? {
  answer = try answers[if values[0] is some(:int(code)) { code } else { 0 }]
  value: Value? = if answer == 0 { none } else { :int(answer) }
  [value]
}

test "new code reads what the old form converts to, whatever was left behind" (
  forward: Table,
  backward: Table,
  is_reversible: Bool,
) {
  change = Change.custom(["a"], ["b"], by_table(_, forward), by_table(_, backward), is_reversible)
  plan = Plan.new(["a"], [change])
  for now, converted in forward {
    expected = converted else continue
    for left in 0..3 {
      var stored = holding("a", now)
      for name, value in holding("b", left) { stored[name] = value }
      expect roll_forward(plan, stored) == holding("b", expected)
    }
  }
}
