// A copy that restarts from an old image asks no gate, and may meet a record whose old form is
// gone.
import expand_contract { Phase, Plan }
import ./helpers { mail_plan, plan_of, record, rename_mail, split_name }

test "a copy that's too far behind can load a stripped record, and can't save over it" {
  plan = mail_plan()
  phase = each(Phase.write_both, Phase.backfill)
  stored = record("id=1,email=a@x,tier=gold")
  expect plan.read(phase, stored) == record("id=1")

  saving = record(each("id=1", "id=1,mail=c@x", "id=1,email=c@x"))
  expect plan.write(phase, saving, stored) fails :only_in_new_form(["email"])
}

test "a save before write_both still discards the new form, which may be a leftover" {
  phase = each(Phase.original, Phase.add_new)
  expect mail_plan().write(phase, record("id=1"), record("id=1,email=a@x,tier=gold"))
    == record("id=1")
}

test "an added field, which never has an old form, stops no save" {
  plan = mail_plan()
  phase = each(Phase.write_both, Phase.backfill)
  stored = record("id=2,tier=gold")
  expect plan.write(phase, plan.read(phase, stored), stored) == stored
}

test "leftovers that turn up later are discarded by a save in add_new, and the record backfilled" {
  plan = mail_plan()
  stored = record("id=1,email=a@x,tier=gold")
  discarded = plan.write(:add_new, plan.read(:add_new, stored), stored)
  expect plan.migrate(:backfill, discarded) == record("id=1,tier=free")
}

test "a refusal names the first change in the plan that has an only copy" {
  (plan, new_fields, old_fields) = each<(Plan, List<Text>, List<Text>)>(
    (plan_of([split_name(), rename_mail()]), ["first", "last"], ["name"]),
    (plan_of([rename_mail(), split_name()]), ["email"], ["mail"]),
  )

  stripped = record("id=1,first=Ada,last=King,email=a@x")
  expect plan.write(:write_both, record("id=1"), stripped) fails :only_in_new_form(names)
    and names == new_fields
  expect plan.migrate(:backfill, stripped) fails :only_in_new_form(names) and names == new_fields

  unconverted = record("id=1,name=Ada King,mail=a@x")
  expect plan.repair(:remove_old, unconverted) fails :only_in_old_form(names)
    and names == old_fields
}
