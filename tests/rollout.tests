// Rolls a plan through a service whose copies run two phases at once, and compares what each copy
// reads with a model. The model's conversions are written out by hand.
import expand_contract { Change, Form, Phase, Plan, Record }
import random
import ./helpers {
  add_tier, dollars_to_cents, drop_fax, merge_address, plan_of, record, rename_mail, split_name,
}

// What some related fields hold, as old code and new code see them.
data Setting { older: Text, newer: Text }

// The settings that code on each side may choose for one group of fields.
data Group { by_old: List<(Text, Text)>, by_new: List<(Text, Text)> }

const reversible_groups: List<Group> = [
  Group { by_old: [("id=1", "id=1"), ("", "")], by_new: [("id=2", "id=2"), ("", "")] },
  Group {
    by_old: [("mail=a@b", "email=a@b"), ("mail=c@d", "email=c@d"), ("", "")],
    by_new: [("mail=e@f", "email=e@f"), ("", "")],
  },
  Group {
    by_old: [
      ("street=1/2 High,town=Ely", "address=1/2 High/Ely"),
      ("town=Ely", "address=Ely"),
      ("street=,town=Ely", "address=/Ely"),
    ],
    by_new: [("street=Low,town=Rye", "address=Low/Rye"), ("street=Ely", "address=Ely"), ("", "")],
  },
  Group { by_old: [("fax=5", ""), ("", "")], by_new: [("fax=n/a", "")] },
]

const irreversible_groups: List<Group> = [
  Group {
    by_old: [("name=A B C", "first=A,last=B C"), ("name=Cher", "first=Cher"), ("", "")],
    by_new: [("name=A B C", "first=A B,last=C"), ("name=Cher", "last=Cher"), ("", "")],
  },
  Group { by_old: [("", "tier=free")], by_new: [("", "tier=team"), ("", "tier=free")] },
  Group {
    by_old: [("dollars=5", "cents=500"), ("dollars=6", "cents=600")],
    by_new: [("dollars=5", "cents=550"), ("dollars=0", "cents=1")],
  },
]

type Service {
  plan: Plan,
  groups: List<Group>,
  rng: random.Rng,
  skip_ahead: Bool,
  phase: Phase = :original,
  leaving: Phase = :original,  // Some copies still run this, until a deployment is complete.
  furthest: Phase = :original,
  store: List<Record> = [],
  model: List<List<Setting>> = [],  // For each record, a setting for each group.
}

fn Setting.seen_in(self, form: Form) -> Str {
  if form == :old_form { @older } else { @newer }
}

fn view(settings: [Setting], form: Form) -> Record {
  record(settings.map(setting => setting.seen_in(form)).join(","))
}

fn Service.choose(edit self, group: Size, form: Form) -> Setting {
  choices = copy if form == :old_form { @groups[group].by_old } else { @groups[group].by_new }
  (older, newer) = choices[@rng.below(choices.size)]
  Setting { older, newer }
}

fn Service.create(edit self, phase: Phase) {
  settings = List.filled_by(@groups.size, group => @choose(group, phase.reads))
  @store.push(@plan.write(phase, view(settings, phase.reads), replacing: none))
  @model.push(settings)
}

fn Service.update(edit self, phase: Phase, at: Size) {
  form = phase.reads
  group = @rng.below(@groups.size)
  before = copy @model[at][group]
  after = @choose(group, form)
  if after.seen_in(form) != before.seen_in(form) { @model[at][group] = after }

  // The original code has no adapter, and passes on the fields that it doesn't know.
  var loaded = if phase == :original { copy @store[at] } else { @plan.read(phase, @store[at]) }
  for name, _ in record(before.seen_in(form)) { loaded.swap_remove(name) }
  for name, value in record(after.seen_in(form)) { loaded[name] = value }
  saved = if phase == :original { loaded } else { @plan.write(phase, loaded, @store[at]) }
  @store[at] = saved
}

// Whether the original code cleared a group's fields after a rollback, and left its new ones
// behind.
fn Service.has_leftovers(self, at: Size) -> Bool {
  for group, setting in @model[at] {
    if setting.older != "" or setting.newer != "" { continue }
    for (_, newer) in @groups[group].by_old {
      if record(newer).any((name, _) => @store[at].has(name)) { return true }
    }
  }

  false
}

fn Service.migrate(edit self, phase: Phase, at: Size) {
  if phase == :add_new and @has_leftovers(at) {
    expect @plan.state_of(phase, @store[at]) == :unconvertible

    // A save in add_new discards the leftovers.
    @store[at] = @plan.write(phase, @plan.read(phase, @store[at]), @store[at])
  }

  if @plan.migrate(phase, @store[at]) is some(stored) { @store[at] = stored }
}

fn Service.try_to_advance(edit self) {
  counts = @plan.count(@phase, @store)
  decision =
    @phase.check_advance([@leaving, @phase], counts, @skip_ahead, is_store_empty: @store.is_empty())
  :advance(next) = decision else return
  @phase = next
  if @furthest.is_before(next) { @furthest = next }
}

// Goes back one phase, unless that would return to the old form after the point of no return.
fn Service.try_to_go_back(edit self) {
  if @leaving != @phase or @phase == :original { return }
  previous = Phase.all[Int(@phase) - 1]
  if previous.reads == :new_form or @furthest.is_before(@plan.point_of_no_return()) {
    @phase = previous
  }
}

fn Service.take_a_step(edit self) {
  actor = if @rng.below(2) == 0 { @phase } else { @leaving }
  at = @rng.below(@store.size)
  match @rng.below(12) {
    0 => if @store.size < 4 { @create(actor) }
    1..=4 => @update(actor, at)
    5..=7 => @migrate(actor, at)
    8 => @leaving = @phase
    9 | 10 => @try_to_advance()
    else => @try_to_go_back()
  }
}

fn Service.expect_every_copy_to_read_the_model(self) {
  for phase in [@leaving, @phase] {
    for at, stored in @store {
      expect @plan.read(phase, stored) == view(@model[at], phase.reads)
    }
  }
}

test "no copy ever reads a wrong value, going forward or back" (seed: u32, is_reversible: Bool) {
  var changes: List<Change> = [rename_mail(), merge_address(), drop_fax()]
  var groups = copy reversible_groups
  if not is_reversible {
    changes.extend([split_name(), add_tier(), dollars_to_cents()])
    groups.extend(irreversible_groups)
  }

  skip_ahead = each(false, true)
  var service = Service { plan: plan_of(changes), groups, rng: random.new(seed), skip_ahead }

  // An empty store looks ready for anything, until a copy that's being replaced saves a record.
  if each(false, true) { service.try_to_advance() }
  service.create(:original)
  for _ in 0..200 {
    service.take_a_step()
    service.expect_every_copy_to_read_the_model()
  }

  // Wherever that left it, the plan can be finished.
  for _ in Phase.all {
    service.leaving = service.phase
    for at in 0..service.store.size { service.migrate(service.phase, at) }
    service.try_to_advance()
    service.expect_every_copy_to_read_the_model()
  }

  expect service.phase == :finished
  expect service.store == service.model.map(settings => view(settings, :new_form))
}

// The rollout above shows that the mark is early enough, and this that it isn't too early.
test "going back from the marked phase can lose data" {
  (change, line) = each(
    (rename_mail(), "email=a@b"),
    (merge_address(), "address=Low/Rye"),
    (split_name(), "first=Mary Ann,last=Lee"),
    (add_tier(), "tier=team"),
    (dollars_to_cents(), "cents=550"),
  )

  plan = plan_of([change])
  stored = plan.write(plan.point_of_no_return(), record(line), none)
  rebuilt = plan.write(:backfill, plan.read(:original, stored), none)
  expect plan.read(:switch_reads, rebuilt) != record(line)
}

test "going back from the marked phase can lose a dropped field" {
  plan = plan_of([drop_fax()])
  stored = plan.write(plan.point_of_no_return(), record("id=1"), record("id=1,fax=5"))
  expect plan.read(:original, stored) == record("id=1")
}
