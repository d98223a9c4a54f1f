// Rolls a plan through a service whose copies run two phases at once, and compares what each copy
// reads with a model. The model's conversions are written out by hand.
//
// This goes back only as far as the mark allows, with no rollback job or gate, so nothing may be
// lost in either form. Unlike round_trips.tests, it has skips, and original code with no adapters.
import expand_contract { Change, Form, Phase, Record }
import random
import ./helpers {
  add_tier, dollars_to_cents, drop_fax, merge_address, plan_of, record, rename_mail, split_name,
}
import ./service { Service }

// What some related fields hold, as old code and new code see them.
data Setting { older: Text, newer: Text }

// The settings that code on each side may choose for one group of fields.
data Group { by_old: List<(Text, Text)>, by_new: List<(Text, Text)> }

const reversible_groups: List<Group> = [
  Group { by_old: [("id=1", "id=1"), ("", "")], by_new: [("id=2", "id=2"), ("", "")] },
  Group {
    by_old: [("mail=a@b", "email=a@b"), ("mail=c@d", "email=c@d"), ("", "")],
    by_new: [("mail=e@f", "email=e@f"), ("", "")],
  },
  Group {
    by_old: [
      ("street=1/2 High,town=Ely", "address=1/2 High/Ely"),
      ("town=Ely", "address=Ely"),
      ("street=,town=Ely", "address=/Ely"),
    ],
    by_new: [("street=Low,town=Rye", "address=Low/Rye"), ("street=Ely", "address=Ely"), ("", "")],
  },
  Group { by_old: [("fax=5", ""), ("", "")], by_new: [("fax=n/a", "")] },
]

const irreversible_groups: List<Group> = [
  Group {
    by_old: [("name=A B C", "first=A,last=B C"), ("name=Cher", "first=Cher"), ("", "")],
    by_new: [("name=A B C", "first=A B,last=C"), ("name=Cher", "last=Cher"), ("", "")],
  },
  Group { by_old: [("", "tier=free")], by_new: [("", "tier=team"), ("", "tier=free")] },
  Group {
    by_old: [("dollars=5", "cents=500"), ("dollars=6", "cents=600")],
    by_new: [("dollars=5", "cents=550"), ("dollars=0", "cents=1")],
  },
]

type Rollout {
  service: Service,
  groups: List<Group>,
  skip_ahead: Bool,
  furthest: Phase = :original,
  model: List<List<Setting>> = [],  // For each record, a setting for each group.
}

fn Setting.seen_in(self, form: Form) -> Str {
  if form == :old_form { @older } else { @newer }
}

fn view(settings: [Setting], form: Form) -> Record {
  record(settings.map(setting => setting.seen_in(form)).join(","))
}

fn Rollout.choose(edit self, group: Size, form: Form) -> Setting {
  choices = copy if form == :old_form { @groups[group].by_old } else { @groups[group].by_new }
  (older, newer) = choices[@service.rng.below(choices.size)]
  Setting { older, newer }
}

fn Rollout.create(edit self, phase: Phase) {
  settings = List.filled_by(@groups.size, group => @choose(group, phase.reads))
  @service.create(phase, view(settings, phase.reads))
  @model.push(settings)
}

fn Rollout.update(edit self, phase: Phase, at: Size) {
  form = phase.reads
  group = @service.rng.below(@groups.size)
  before = copy @model[at][group]
  after = @choose(group, form)
  if after.seen_in(form) != before.seen_in(form) { @model[at][group] = after }

  // The original code has no adapter, and passes on the fields that it doesn't know.
  var loaded = if phase == :original { copy @service.store[at] } else { @service.load(phase, at) }
  for name, _ in record(before.seen_in(form)) { loaded.swap_remove(name) }
  for name, value in record(after.seen_in(form)) { loaded[name] = value }
  if phase == :original { @service.store[at] = loaded } else { @service.save(phase, at, loaded) }
}

// Whether the original code cleared a group's fields after a rollback, and left its new ones
// behind.
fn Rollout.has_leftovers(self, at: Size) -> Bool {
  for group, setting in @model[at] {
    if setting.older != "" or setting.newer != "" { continue }
    for (_, newer) in @groups[group].by_old {
      if record(newer).any((name, _) => @service.store[at].has(name)) { return true }
    }
  }

  false
}

fn Rollout.migrate(edit self, phase: Phase, at: Size) {
  if phase == :add_new and @has_leftovers(at) {
    expect @service.plan.state_of(phase, @service.store[at]) == :unconvertible

    // A save in add_new discards the leftovers.
    @service.save(phase, at, @service.load(phase, at))
  }

  if @service.plan.migrate(phase, @service.store[at]) is some(stored) {
    @service.store[at] = stored
  }
}

fn Rollout.try_to_advance(edit self) {
  @service.try_to_advance(@skip_ahead)
  if @furthest.is_before(@service.phase) { @furthest = @service.phase }
}

// Goes back one phase, unless that would return to the old form after the point of no return.
fn Rollout.try_to_go_back(edit self) {
  if @service.leaving != @service.phase or @service.phase == :original { return }
  previous = Phase.all[Int(@service.phase) - 1]
  if previous.reads == :new_form or @furthest.is_before(@service.plan.point_of_no_return()) {
    @service.phase = previous
  }
}

fn Rollout.take_a_step(edit self) {
  (actor, at) = @service.pick_an_actor()
  match @service.rng.below(12) {
    0 => if @service.store.size < 4 { @create(actor) }
    1..=4 => @update(actor, at)
    5..=7 => @migrate(actor, at)
    8 => @service.finish_the_deployment()
    9 | 10 => @try_to_advance()
    else => @try_to_go_back()
  }
}

fn Rollout.expect_every_copy_to_read_the_model(self) {
  for phase in @service.running() {
    for at, stored in @service.store {
      expect @service.plan.read(phase, stored) == view(@model[at], phase.reads)
    }
  }
}

test "no copy ever reads a wrong value, going forward or back" (seed: u32, is_reversible: Bool) {
  var changes: List<Change> = [rename_mail(), merge_address(), drop_fax()]
  var groups = copy reversible_groups
  if not is_reversible {
    changes.extend([split_name(), add_tier(), dollars_to_cents()])
    groups.extend(irreversible_groups)
  }

  skip_ahead = each(false, true)
  var rollout = Rollout {
    service: Service { plan: plan_of(changes), rng: random.new(seed) },
    groups,
    skip_ahead,
  }

  // An empty store looks ready for anything, until a copy that's being replaced saves a record.
  if each(false, true) { rollout.try_to_advance() }
  rollout.create(:original)
  for _ in 0..200 {
    rollout.take_a_step()
    rollout.expect_every_copy_to_read_the_model()
  }

  // Wherever that left it, the plan can be finished.
  for _ in Phase.all {
    rollout.service.finish_the_deployment()
    for at in 0..rollout.service.store.size { rollout.migrate(rollout.service.phase, at) }
    rollout.try_to_advance()
    rollout.expect_every_copy_to_read_the_model()
  }

  expect rollout.service.phase == :finished
  expect rollout.service.store == rollout.model.map(settings => view(settings, :new_form))
}

// The rollout above shows that the mark is early enough, and this that it isn't too early.
test "going back from the marked phase can lose data" {
  (change, line) = each(
    (rename_mail(), "email=a@b"),
    (merge_address(), "address=Low/Rye"),
    (split_name(), "first=Mary Ann,last=Lee"),
    (add_tier(), "tier=team"),
    (dollars_to_cents(), "cents=550"),
  )

  plan = plan_of([change])
  stored = plan.write(plan.point_of_no_return(), record(line), none)
  rebuilt = plan.write(:backfill, plan.read(:original, stored), none)
  expect plan.read(:switch_reads, rebuilt) != record(line)
}

test "going back from the marked phase can lose a dropped field" {
  plan = plan_of([drop_fax()])
  stored = plan.write(plan.point_of_no_return(), record("id=1"), record("id=1,fax=5"))
  expect plan.read(:original, stored) == record("id=1")
}
