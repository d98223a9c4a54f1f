import expand_contract { Change, Phase, Plan }
import ./helpers {
  ada, add_tier, bo, convert_zip, dollars_to_cents, mary, plan_of, record, restored_ada, split_name,
  user_plan,
}

test "what the old form can't hold is at stake, in the plan's order" {
  plan = user_plan()
  expect plan.fields_at_stake(each(Phase.all), mary()) == ["first", "last", "tier"]
  expect plan.fields_at_stake(:remove_old, plan.read(:remove_old, mary()))
    == ["first", "last", "tier"]
  expect plan_of([add_tier(), split_name()]).fields_at_stake(:write_both, mary())
    == ["tier", "first", "last"]
}

test "a change is excused only if all its new fields are accepted" {
  plan = user_plan()
  phase = each(Phase.write_both, :switch_reads, :remove_old)
  stored = if phase == :remove_old { plan.read(phase, mary()) } else { mary() }
  expect plan.fields_at_stake(phase, stored, accepting: ["tier"]) == ["first", "last"]
  expect plan.fields_at_stake(phase, stored, accepting: ["tier", "first"]) == ["first", "last"]
  expect plan.fields_at_stake(phase, stored, accepting: ["tier", "first", "last"]).is_empty()
}

test "accepting a name that isn't a new field excuses nothing" {
  expect user_plan().fields_at_stake(:write_both, mary(), accepting: ["name", "teir"])
    == ["first", "last", "tier"]
}

test "a record is judged as restored from switch_reads on, and as stored before it" {
  plan = user_plan()
  later = each(Phase.switch_reads, :stop_old_writes, :remove_old, :finished)
  earlier = each(Phase.original, :add_new, :write_both, :backfill)
  expect plan.fields_at_stake(later, ada()).is_empty()
  expect plan.fields_at_stake(earlier, ada()) == ["first", "last", "email"]
}

test "a record that can't be restored is judged as stored" {
  plan = user_plan()
  expect plan.fields_at_stake(:stop_old_writes, bo()) == ["first", "last", "email"]
  expect plan.fields_at_stake(:switch_reads, mary(mail: "z@x")) == ["first", "last", "tier"]
}

test "a stale new form is no loss, and nor is a missing one" {
  stored = each(
    restored_ada(mail: "z@x"),
    record("name=Cher,first=Mary Ann,last=Lee"),
    record("name=Cher"),
  )
  expect user_plan().fields_at_stake(:write_both, stored).is_empty()
}

test "a value is at stake even if its change is called reversible, when it has no old form" {
  plan = plan_of([Change.rename("mail", "email"), dollars_to_cents(is_reversible: true)])
  expect plan.fields_at_stake(:remove_old, record("cents=550")) == ["cents"]
  expect plan.fields_at_stake(:remove_old, record("cents=500")).is_empty()
}

test "an old value that was erased doesn't show as a loss" {
  plan = Plan.new(["id", "zip"], [convert_zip()])
  var stored = record("id=1,zip_number=2134")
  expect plan.fields_at_stake(:switch_reads, stored).is_empty()
  stored["zip"] = :text("02134")
  expect plan.fields_at_stake(:switch_reads, stored).is_empty()
}
