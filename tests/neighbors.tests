// A copy that writes one form runs beside one that writes both, and mustn't store what that one
// can't save.
import expand_contract { Change, Phase, Plan, Record, Value }
import ./helpers { add_tier, plan_of, record, rename_mail, split_name }

fn zip_to_number(value: Value) -> Value? {
  :text(digits) = value else return none
  :int(try Int.of(try digits.to_u64()))
}

fn zip_to_text(value: Value) -> Value? {
  if value is :int(number) and number >= 0 { :text("{number}") } else { none }
}

fn zip_plan() -> Plan {
  zip = Change.convert("zip", "zip_number", zip_to_number, zip_to_text)
  Plan.new(["id", "zip", "mail"], [rename_mail(), zip])
}

fn customer(zip: Str, mail: Str = "a@x") -> Record {
  Map.of_pairs([("id", :int(1)), ("zip", :text(zip)), ("mail", :text(mail))])
}

fn tier_plan() -> Plan { Plan.new(["id", "mail"], [rename_mail(), add_tier()]) }

test "add_new refuses a value that write_both couldn't save, and original doesn't" {
  plan = zip_plan()
  replacing: Record? = each(none, customer("12345"))
  expect plan.write(:add_new, customer("N1 9GU"), replacing) fails :unconvertible(["zip"])
  expect plan.write(:original, customer("N1 9GU"), replacing) == customer("N1 9GU")
}

test "a bad value that's stored already doesn't block other edits in add_new" {
  plan = zip_plan()
  stored = customer("N1 9GU")
  saved = plan.write(:add_new, customer("N1 9GU", mail: "b@x"), stored)
  expect saved == customer("N1 9GU", mail: "b@x")
  expect plan.state_of(:add_new, saved) == :unconvertible
  expect plan.write(:add_new, customer("N2 0AA"), stored) fails :unconvertible(["zip"])
  expect plan.write(:add_new, customer("12345"), stored) == customer("12345")
}

test "stop_old_writes refuses a value that switch_reads couldn't save, and remove_old doesn't" {
  plan = tier_plan()
  replacing: Record? = each(none, record("id=1,mail=a@x,email=a@x,tier=gold"))
  without_tier = record("id=1,email=a@x")
  expect plan.write(:stop_old_writes, without_tier, replacing) fails :unconvertible(["tier"])
  expect plan.write(:remove_old, without_tier, replacing) == without_tier
}

test "a field that's missing already doesn't block other edits in stop_old_writes" {
  expect tier_plan().write(:stop_old_writes, record("id=1,email=b@x"), record("id=1,email=a@x"))
    == record("id=1,email=b@x")
}

test "stop_old_writes stores only parts that switch_reads can join" {
  plan = plan_of([split_name()])
  expect plan.write(:stop_old_writes, record("first=7"), none) fails :unconvertible([
    "first", "last",
  ])

  stored = plan.write(:stop_old_writes, record("first=Mary Ann,last=Lee"), none)
  expect stored == record("first=Mary Ann,last=Lee")
  expect plan.write(:switch_reads, plan.read(:switch_reads, stored), stored)
    == record("first=Mary Ann,last=Lee,name=Mary Ann Lee")
}
