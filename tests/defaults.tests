// A store may fill in a new field by itself, as a column with a default does.
import expand_contract { Change, Phase, Plan, Record }
import ./helpers { mail_plan, record }

fn active_plan() -> Plan { Plan.new(["id"], [Change.add("is_active", :bool(true))]) }

fn user(id: Int, is_active: Bool) -> Record {
  Map.of_pairs([("id", :int(id)), ("is_active", :bool(is_active))])
}

test "a default that isn't the initial value holds up double writing" {
  plan = active_plan()
  phase = each(Phase.original, Phase.add_new)
  expect plan.state_of(phase, user(1, is_active: false)) == :unconvertible
  expect plan.state_of(phase, user(2, is_active: true)) == :new_only
  expect plan.state_of(phase, record("id=3")) == :unconverted
  expect Phase.add_new.check_advance([:add_new], plan.count(:add_new, [user(1, is_active: false)]))
    == :wait(:unconvertible_records(1))
}

test "from write_both on, the same value may be new code's work" {
  phase = each(Phase.all.filter(phase => not phase.is_before(:write_both)))
  expect active_plan().state_of(phase, user(1, is_active: false)) == :new_only
}

test "a new form with no old one holds up double writing, until it's discarded" {
  plan = mail_plan()
  stored = record("id=4,email=a@x")
  expect plan.state_of(:add_new, stored) == :unconvertible

  saved = plan.write(:add_new, plan.read(:add_new, stored), stored)
  expect plan.state_of(:add_new, saved) == :unconverted
}

test "a new form that backfill will replace is only unconverted" {
  expect mail_plan().state_of(:add_new, record("id=5,mail=a@x,email=z@x,tier=free")) == :unconverted
}

test "the step that makes room for the new form warns against defaults" {
  expect active_plan().steps()[Int(Phase.add_new)].instruction.contains("with no defaults")
}
