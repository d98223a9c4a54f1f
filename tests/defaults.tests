// A store may fill in a new field by itself, as a column with a default does.
import expand_contract { Change, Counts, Phase, Plan, Record }
import ./helpers { mail_plan, record }

fn active_plan() -> Plan { Plan.new(["id"], [Change.add("is_active", :bool(true))]) }

fn user(id: Int, is_active: Bool) -> Record {
  Map.of_pairs([("id", :int(id)), ("is_active", :bool(is_active))])
}

test "a default that isn't the initial value holds up double writing" {
  plan = active_plan()
  phase = each(Phase.original, Phase.add_new)
  expect plan.state_of(phase, user(1, is_active: false)) == :unconvertible
  expect plan.state_of(phase, user(2, is_active: true)) == :new_only
  expect plan.state_of(phase, record("id=3")) == :unconverted
  expect Phase.add_new.check_advance([:add_new], plan.count(:add_new, [user(1, is_active: false)]))
    == :wait(:unconvertible_records(1))
}

test "from write_both on, the same value may be new code's work" {
  phase = each(Phase.all.filter(phase => not phase.is_before(:write_both)))
  expect active_plan().state_of(phase, user(1, is_active: false)) == :new_only
}

test "an added field with no initial value has to be empty until write_both, and may be cleared" {
  plan = Plan.new(["id"], [Change.add("note")])
  bare = record("id=1")
  noted = record("id=2,note=hi")
  expect plan.state_of(:add_new, bare) == :new_only
  expect plan.fields_at_stake(:add_new, bare).is_empty()
  expect plan.state_of(:add_new, noted) == :unconvertible
  expect plan.fields_at_stake(:add_new, noted) == ["note"]

  counts = plan.count(:write_both, [bare, noted])
  expect counts == Counts { phase: :write_both, total: 2, new_only: 2 }
  expect Phase.write_both.check_advance([:write_both], counts, skip_ahead: true)
    == :advance(:switch_reads)
  expect plan.write(:switch_reads, record("id=2"), noted) == record("id=2")
}

test "a new form with no old one holds up double writing, until it's discarded" {
  plan = mail_plan()
  stored = record("id=4,email=a@x")
  expect plan.state_of(:add_new, stored) == :unconvertible

  saved = plan.write(:add_new, plan.read(:add_new, stored), stored)
  expect plan.state_of(:add_new, saved) == :unconverted
}

test "a new form that backfill will replace is only unconverted" {
  expect mail_plan().state_of(:add_new, record("id=5,mail=a@x,email=z@x,tier=free")) == :unconverted
}

test "the step that makes room for the new form warns against defaults" {
  expect active_plan().steps()[Int(Phase.add_new)].instruction.contains("with no defaults")
}
