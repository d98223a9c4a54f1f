import expand_contract { Phase }
import ./helpers { add_tier, dollars_to_cents, plan_of, record, rename_mail, split_name }

test "backfill fills in a missing or stale new form, once" {
  plan = plan_of([rename_mail(), add_tier()])
  converted = record("id=1,mail=c@d,email=c@d,tier=free")
  stored = record(each("id=1,mail=c@d", "id=1,mail=c@d,email=a@b"))
  expect plan.migrate(:backfill, stored) == converted
  expect plan.migrate(:backfill, converted) is none
}

test "backfill keeps the parts of a record that are converted already" {
  plan = plan_of([rename_mail(), split_name()])
  expect plan.migrate(:backfill, record("mail=a@b,name=A B C,first=A B,last=C"))
    == record("mail=a@b,email=a@b,name=A B C,first=A B,last=C")
}

test "backfill names the fields that it can't convert" {
  expect plan_of([dollars_to_cents()])
    .migrate(:backfill, record("dollars=lots")) fails :unconvertible(["dollars"])
}

test "a late backfill doesn't blank a record that has only the new form" {
  expect plan_of([rename_mail()]).migrate(:backfill, record("email=a@b")) fails :only_in_new_form([
    "email",
  ])
}

test "an added field has no old form, and doesn't stop the rest from being converted" {
  plan = plan_of(each([add_tier(), rename_mail()], [rename_mail(), add_tier()]))
  tier = each("free", "team")
  expect plan.migrate(:backfill, record("mail=a@b,tier={tier}"))
    == record("mail=a@b,email=a@b,tier={tier}")
}

test "remove_old strips the old form, once" {
  plan = plan_of([rename_mail()])
  expect plan.migrate(:remove_old, record("id=1,mail=a@b,email=a@b")) == record("id=1,email=a@b")
  expect plan.migrate(:remove_old, record("id=1,email=a@b")) is none
}

test "remove_old doesn't strip a record that was never converted" {
  expect plan_of([rename_mail()]).migrate(:remove_old, record("mail=a@b")) fails :unconverted([
    "mail", "email",
  ])
}

test "the job does nothing in any other phase" {
  phase = each(Phase.all.filter(other => other != :backfill and other != :remove_old))
  stored = record(each("mail=a@b", "mail=a@b,email=a@b", "email=a@b"))
  expect plan_of([rename_mail()]).migrate(phase, stored) is none
}

test "a record that turns up unconverted after reads switch is repaired by a backfill of its own" {
  plan = plan_of([rename_mail(), add_tier()])
  phase = each(Phase.switch_reads, Phase.stop_old_writes, Phase.remove_old)
  late = record("id=1,mail=a@b")
  expect plan.state_of(phase, late) == :unconverted
  expect plan.migrate(:backfill, late) is some(repaired)
    and plan.read(phase, repaired) == record("id=1,email=a@b,tier=free")
}
