// The original code may have no adapters. After a rollback it then changes the old fields, and
// leaves the new ones as they were.
import expand_contract { Change, Phase, Plan, Record, Value }
import ./helpers { record }

fn may_advance(plan: Plan, phase: Phase, stored: Record) -> Bool {
  phase.check_advance([phase], plan.count(phase, [stored])) is :advance(_)
}

// Takes one record from add_new to switch_reads, with the repairs that README.md gives, and returns
// what new code then reads.
fn roll_forward(plan: Plan, left: Record) -> Record {
  var stored = copy left
  if not may_advance(plan, :add_new, stored) {
    stored = plan.write(:add_new, plan.read(:add_new, stored), stored)
    expect may_advance(plan, :add_new, stored)
  }

  migrated = plan.migrate(:backfill, stored) catch :only_in_new_form(_) {
    plan.write(:backfill, plan.read(:backfill, stored), stored)
  }

  if migrated is some(converted) { stored = converted }
  expect may_advance(plan, :backfill, stored)
  plan.read(:switch_reads, stored)
}

fn to_fahrenheit(value: Value) -> Value? {
  :int(celsius) = value else return none
  :int(celsius * 9 / 5 + 32)
}

fn to_celsius(value: Value) -> Value? {
  :int(fahrenheit) = value else return none
  :int((fahrenheit - 32) * 5 / 9)
}

test "a stale value that happens to convert back isn't what new code reads" {
  plan = Plan.new(["celsius"], [Change.convert("celsius", "fahrenheit", to_fahrenheit, to_celsius)])
  var stored = plan.write(:write_both, record("celsius=1"), none)
  expect stored == record("celsius=1,fahrenheit=33")

  stored["celsius"] = :int(0)
  expect roll_forward(plan, stored) == record("fahrenheit=32")
}
