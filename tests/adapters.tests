import expand_contract { Change, Phase, Plan, Record, Value }
import ./helpers {
  add_tier, as_it_is, dollars_to_cents, drop_fax, merge_address, plan_of, record, rename_mail,
  split_name,
}

test "each phase of a rename stores the forms that its neighbors read" {
  old_form = "id=1,mail=a@b"
  new_form = "id=1,email=a@b"
  both = "id=1,mail=a@b,email=a@b"
  (phase, seen, stored) = each(
    (Phase.original, old_form, old_form),
    (Phase.add_new, old_form, old_form),
    (Phase.write_both, old_form, both),
    (Phase.backfill, old_form, both),
    (Phase.switch_reads, new_form, both),
    (Phase.stop_old_writes, new_form, new_form),
    (Phase.remove_old, new_form, new_form),
    (Phase.finished, new_form, new_form),
  )

  plan = plan_of([rename_mail()])
  expect plan.write(phase, record(seen), replacing: none) == record(stored)
  expect plan.write(phase, record(seen), replacing: record(both)) == record(stored)
  expect plan.read(phase, record(stored)) == record(seen)
  expect plan.read(phase, record(both)) == record(seen)
}

test "several changes are written together, from either side" {
  plan = plan_of([split_name(), merge_address(), add_tier(), drop_fax()])
  expect plan.write(:write_both, record("name=Ada King,street=High,town=Ely,fax=5"), none)
    == record(
      "name=Ada King,street=High,town=Ely,fax=5,first=Ada,last=King,address=High/Ely,tier=free"
    )
  expect plan.write(:switch_reads, record("first=Cher,address=Low/Rye,tier=team"), none)
    == record("first=Cher,address=Low/Rye,tier=team,name=Cher,street=Low,town=Rye,fax=n/a")
}

test "code that writes only the old form leaves no stale new form behind" {
  plan = plan_of([rename_mail()])
  stored = record("mail=a@b,email=a@b")
  expect plan.write(:add_new, record("mail=c@d"), stored) == record("mail=c@d")
}

test "a field that's cleared is cleared in both forms" {
  plan = plan_of([rename_mail()])
  stored = record("id=1,mail=a@b,email=a@b")
  expect plan.write(each(Phase.backfill, Phase.switch_reads), record("id=1"), stored)
    == record("id=1")
}

test "old code keeps what new code stored, unless it changes that field" {
  plan = plan_of([split_name(), add_tier(), dollars_to_cents()])
  newer = record("id=1,first=Mary Ann,last=Lee,tier=team,cents=550")
  stored = plan.write(:switch_reads, newer, none)
  var seen = plan.read(:backfill, stored)
  expect seen == record("id=1,name=Mary Ann Lee,dollars=5")
  expect plan.write(:backfill, seen, stored) == stored

  seen["dollars"] = :int(6)
  expect plan.read(:switch_reads, plan.write(:backfill, seen, stored))
    == record("id=1,first=Mary Ann,last=Lee,tier=team,cents=600")
}

test "new code keeps what only the old form holds" {
  plan = plan_of([merge_address(), drop_fax()])
  older = record(each("street=1/2 High,town=Ely,fax=5", "town=Ely"))
  stored = plan.write(:backfill, older, none)
  saved = plan.write(:switch_reads, plan.read(:switch_reads, stored), stored)
  expect plan.read(:backfill, saved) == older
}

test "a merged text that new code has edited is cut at its first separators" {
  plan = plan_of([Change.merge(["street", "town"], "address", ", ")])
  expect plan.point_of_no_return() == :stop_old_writes

  var stored = record("town=Ely")
  stored["street"] = :text("Flat 2, High St")
  stored["address"] = :text("Flat 2, High St, Ely")
  var edited = plan.read(:switch_reads, stored)
  edited["address"] = :text("Flat 2, High St, Rye")
  expect plan.write(:switch_reads, edited, stored) == Map.of_pairs([
    ("address", Value.text("Flat 2, High St, Rye")),
    ("street", :text("Flat 2")),
    ("town", :text("High St, Rye")),
  ])
}

test "a record in the wrong form is refused" {
  plan = plan_of([rename_mail()])
  expect plan.write(:add_new, record("email=a@b"), none) fails :unexpected_field("email")
  expect plan.write(:finished, record("mail=a@b"), none) fails :unexpected_field("mail")
}

test "a value is refused for as long as a neighbor couldn't read or save it" {
  plan = plan_of([dollars_to_cents()])
  expect plan.write(:write_both, record("dollars=lots"), none) fails :unconvertible(["dollars"])
  expect plan.write(:switch_reads, record("cents=lots"), none) fails :unconvertible(["cents"])
  expect plan.write(:stop_old_writes, record("cents=lots"), none) fails :unconvertible(["cents"])
  expect plan.write(:remove_old, record("cents=lots"), none) == record("cents=lots")
}

test "a change that's called reversible is held to that" {
  plan = plan_of([dollars_to_cents(is_reversible: true)])
  expect plan.write(:switch_reads, record("cents=500"), none) == record("cents=500,dollars=5")
  expect plan.write(:switch_reads, record("cents=550"), none) fails :unconvertible(["cents"])
}

test "an added field with an initial value can't be left out, which would look unconverted" {
  expect plan_of([add_tier()]).write(:switch_reads, record("id=1"), none) fails :unconvertible([
    "tier",
  ])
}

test "new code refuses a record whose new form is missing or stale" {
  plan = plan_of([rename_mail()])
  stored = record(each("mail=c@d", "mail=c@d,email=a@b"))
  expect plan.read(:switch_reads, stored) fails :unconverted(["mail", "email"])
  expect plan.read(:backfill, stored) == record("mail=c@d")
}

test "a refusal names the change that caused it, and no other" {
  plan = plan_of([add_tier(), dollars_to_cents(), rename_mail()])
  expect plan.write(:write_both, record("dollars=lots"), none) fails :unconvertible(["dollars"])
  expect plan.read(:switch_reads, record("tier=free,dollars=5")) fails :unconverted([
    "dollars", "cents",
  ])
  expect plan.migrate(:backfill, record("tier=free,cents=500")) fails :only_in_new_form(["cents"])
}

fn shout(value: Value) -> Value? {
  if value is :text(text) { :text("{text}!") } else { none }
}

test "a changed field is converted again, even if the stored new form converts back to it" {
  plan = plan_of([Change.convert("name", "greeting", shout, as_it_is)])
  stored = plan.write(:backfill, record("name=Ada"), none)
  expect plan.write(:backfill, record("name=Ada!"), stored) == record("name=Ada!,greeting=Ada!!")
}

fn with_bytes(fields: [Str]) -> Record {
  Map.of(fields, name => (copy name, Value.other([0, 255])))
}

test "bytes are renamed and passed on as they are, and can't be split" {
  plan = Plan.new(["photo", "blob", "name"], [Change.rename("photo", "image"), split_name()])
  both = with_bytes(["photo", "blob", "image"])
  stripped = with_bytes(["blob", "image"])
  expect plan.write(:write_both, with_bytes(["photo", "blob"]), none) == both
  expect plan.migrate(:remove_old, both) == stripped
  expect plan.roll_back(:switch_reads, stripped) == both
  expect plan.write(:write_both, with_bytes(["name"]), none) fails :unconvertible(["name"])
}
