import expand_contract { Change, Phase, Plan }
import ./helpers {
  ada, bo, convert_zip, drop_fax, mary, merge_address, plan_of, record, restored_ada, user_plan,
}

test "in switch_reads the job gives a record its old fields back, once" {
  plan = user_plan()
  expect plan.roll_back(:switch_reads, ada()) == restored_ada()
  expect plan.roll_back(:switch_reads, restored_ada()) is none
  expect plan.roll_back(:switch_reads, mary()) is none
}

test "restoring is refused as loading and saving would be" {
  plan = user_plan()
  expect plan.roll_back(:switch_reads, bo()) fails :unconvertible(["tier"])
  expect plan.roll_back(:switch_reads, mary(mail: "z@x")) fails :unconverted(["mail", "email"])
}

test "in add_new the job clears the new fields, even stale ones, once" {
  plan = user_plan()
  mail = each("a@x", "z@x")
  cleared = record("id=1,name=Ada King,mail={mail},fax=n/a")
  expect plan.roll_back(:add_new, restored_ada(mail)) == cleared
  expect plan.roll_back(:add_new, cleared) is none
}

test "clearing is refused for a record that would lose data, until that's accepted" {
  plan = user_plan()
  expect plan.roll_back(:add_new, mary()) fails :would_lose_data(["first", "last", "tier"])
  expect plan.roll_back(:add_new, mary(), accepting: ["first", "tier"]) fails :would_lose_data([
    "first", "last",
  ])
  expect plan.roll_back(:add_new, ada()) fails :would_lose_data(["first", "last", "email"])

  var cleared = record("id=2,name=Mary Ann Lee,mail=m@x")
  cleared["fax"] = :text("123")
  expect plan.roll_back(:add_new, mary(), accepting: ["first", "last", "tier"]) == cleared
}

test "the job does nothing in other phases" {
  phase = each(Phase.all.filter(phase => phase is not :switch_reads | :add_new))
  expect user_plan().roll_back(phase, each(ada(), mary(), bo())) is none
}

test "a dropped field gets its filler only if it's missing, and has one" {
  plan = plan_of([drop_fax(), Change.drop("mail")])
  expect plan.roll_back(:switch_reads, record("id=1")) == record("id=1,fax=n/a")
  expect plan.roll_back(:switch_reads, record("id=1,mail=a@x")) == record("id=1,mail=a@x,fax=n/a")
  expect plan.roll_back(:switch_reads, record("id=1,fax=5")) is none
}

test "an old form that's still there is kept, and an erased one is worked out from the new" {
  plan = Plan.new(["id", "zip"], [convert_zip()])
  var stored = record("id=1,zip_number=2134")
  restored = plan.roll_back(:switch_reads, stored)
  stored["zip"] = :text("2134")
  expect restored == stored

  stored["zip"] = :text("02134")
  expect plan.roll_back(:switch_reads, stored) is none
}

test "an erased merge is cut at its first separators" {
  plan = plan_of([merge_address()])
  expect plan.roll_back(
    :switch_reads,
    record("street=Flat A/High,town=Ely,address=Flat A/High/Ely"),
  ) is none
  expect plan.roll_back(:switch_reads, record("address=Flat A/High/Ely"))
    == record("street=Flat A,town=High/Ely,address=Flat A/High/Ely")
}
