// A job that nobody listed may write old fields after reads have switched.
import expand_contract { Phase }
import ./helpers {
  add_tier, dollars_to_cents, drop_fax, mail_plan, merge_address, plan_of, record, rename_mail,
  split_name,
}

test "a late town doesn't replace the whole address" {
  plan = plan_of([merge_address()])
  stored = record("id=1,address=High St/Ely,town=Rye")
  expect plan.repair(:switch_reads, stored)
    == record("id=1,address=High St/Ely,street=High St,town=Ely")
  expect plan.repair(each(Phase.stop_old_writes, Phase.remove_old), stored)
    == record("id=1,address=High St/Ely")
}

test "a late fax doesn't cost the name" {
  plan = plan_of([split_name(), drop_fax()])
  stored = record("first=Ada,last=King,fax=x1")
  expect plan.repair(:stop_old_writes, stored) == record("first=Ada,last=King")
  expect plan.repair(:switch_reads, stored) == record("first=Ada,last=King,name=Ada King,fax=x1")
}

test "a new value wins over an old one that disagrees with it" {
  expect mail_plan().repair(:stop_old_writes, record("mail=a@x,email=b@x,tier=gold"))
    == record("email=b@x,tier=gold")
}

test "the repair leaves alone a record that its phase can read" {
  late_town = record("id=1,address=High St/Ely,town=Rye")
  earlier = each(Phase.original, :add_new, :write_both, :backfill)
  expect plan_of([merge_address()]).repair(earlier, late_town) is none

  stored = record(each("mail=a@x,email=a@x,tier=gold", "email=a@x"))
  expect mail_plan().repair(each(Phase.all), stored) is none
}

test "the repair doesn't erase an old value that was never converted" {
  phase = each(Phase.switch_reads, :stop_old_writes, :remove_old, :finished)
  stored = record(each("mail=a@x,tier=gold", "mail=a@x"))
  expect mail_plan().repair(phase, stored) fails :only_in_old_form(["mail"])
}

test "the repair is refused where its save would be" {
  plan = mail_plan()
  without_tier = record("mail=a@x,email=b@x")
  expect plan.repair(:switch_reads, without_tier) fails :unconvertible(["tier"])
  expect plan.repair(:stop_old_writes, without_tier) == record("email=b@x")
}

test "where each form holds an only copy, neither repair runs until one is filled in by hand" {
  plan = plan_of([split_name(), merge_address()])
  var stored = record("first=Ada,last=King,town=Rye")
  expect plan.repair(:remove_old, stored) fails :only_in_old_form(["street", "town"])
  expect plan.migrate(:backfill, stored) fails :only_in_new_form(["first", "last"])

  stored["address"] = :text("Rye")
  expect plan.repair(:remove_old, stored) == record("first=Ada,last=King,address=Rye")
}

type OldField = mail | name | street | town | fax | dollars

data LateWrite { field: OldField, value: u8? }

test "whatever a late job does to the old fields, the repair keeps what new code stored" (
  writes: List<LateWrite>,
) {
  plan = plan_of([
    rename_mail(),
    split_name(),
    merge_address(),
    add_tier(),
    drop_fax(),
    dollars_to_cents(),
  ])
  saved = record("id=1,email=a@x,first=Mary Ann,last=Lee,address=High St/Ely,tier=gold,cents=550")
  for phase in [Phase.switch_reads, :stop_old_writes, :remove_old, :finished] {
    var stored = plan.write(phase, saved, none)
    for late in writes {
      stored.swap_remove(late.field.name)
      if late.value is some(value) {
        stored[late.field.name] = if late.field == :dollars {
          :int(value)
        } else {
          :text("{value}")
        }
      }

      expect plan.read(phase, plan.repair(phase, stored) else stored) == saved
    }
  }
}
