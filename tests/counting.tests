import expand_contract { Counts, Phase }
import ./helpers { add_tier, dollars_to_cents, drop_fax, plan_of, record, rename_mail }

test "records are counted by how far they've come" {
  lines = ["dollars=lots", "dollars=1", "dollars=2,cents=100", "dollars=1,cents=100", "id=1"]
  expect plan_of([dollars_to_cents()]).count(:backfill, lines.map(line => record(line))) == Counts {
    phase: :backfill,
    total: 5,
    unconvertible: 1,
    unconverted: 2,
    both_forms: 1,
    new_only: 1,
  }
}

test "one change that can't convert a record holds up double writing" {
  plan = plan_of(each([rename_mail(), dollars_to_cents()], [dollars_to_cents(), rename_mail()]))
  stored = record(each("dollars=lots", "dollars=lots,mail=a@b", "dollars=lots,mail=a@b,email=a@b"))
  expect plan.state_of(:add_new, stored) == :unconvertible
  expect Phase.add_new.check_advance([:add_new], plan.count(:add_new, [stored]))
    == :wait(:unconvertible_records(1))
}

test "a new form alone is stale until reads switch" {
  plan = plan_of([rename_mail()])
  expect plan.state_of(:backfill, record("email=a@b")) == :unconverted
  expect plan.state_of(:switch_reads, record("email=a@b")) == :new_only
}

test "an added field needs backfilling, and a dropped one doesn't" {
  expect plan_of([add_tier()]).state_of(:backfill, record("id=1")) == :unconverted
  expect plan_of([drop_fax()]).state_of(:backfill, record("fax=5")) == :both_forms
}

test "a scan that stops short doesn't switch reads" {
  plan = plan_of([rename_mail()])
  var counts = Counts { phase: :backfill, total: 2 }
  plan.tally(edit counts, record("mail=a@b,email=a@b"))
  expect Phase.backfill.check_advance([:backfill], counts) == :wait(:miscounted(1, 2))
  plan.tally(edit counts, record("mail=c@d,email=c@d"))
  expect Phase.backfill.check_advance([:backfill], counts) == :advance(:switch_reads)
}
