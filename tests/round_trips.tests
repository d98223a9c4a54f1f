// Takes a service forward and back through both gates, with copies in two phases saving all along.
// What new code reads, and what the count calls a loss, are compared with a hand-written model.
//
// Unlike rollout.tests, this goes back from past the mark, with the rollback job and gate. Old
// values may change on the way, and accepted ones are lost, so it needs a model of its own.
import expand_contract { Form, Phase }
import random
import ./helpers {
  add_tier, dollars_to_cents, drop_fax, merge_address, plan_of, record, rename_mail, split_name,
}
import ./service { Service }

// For each change in the plan, what old code may save and what new code then sees.
const by_old: List<List<(Text, Text)>> = [
  [("mail=a@b", "email=a@b"), ("", "")],
  [("street=Flat A/High,town=Ely", "address=Flat A/High/Ely"), ("town=Ely", "address=Ely")],
  [("fax=5", ""), ("", "")],
  [("name=A B C", "first=A,last=B C"), ("name=Cher", "first=Cher"), ("", "")],
  [("", "tier=free")],
  [("dollars=5", "cents=500"), ("dollars=6", "cents=600")],
]

const by_new: List<List<Text>> = [
  ["email=e@f", ""],
  ["address=Low/Rye/Kent", "address=Ely", ""],
  [""],
  ["first=A B,last=C", "last=Cher", "first=D,last=E", ""],
  ["tier=team", "tier=free"],
  ["cents=550", "cents=700"],
]

// What new code gets back, once only the old form has been kept.
table rebuilt(newer: Str) -> Str {
  "first=A B,last=C" => "first=A,last=B C"
  "last=Cher"        => "first=Cher"
  "tier=team"        => "tier=free"
  "cents=550"        => "cents=500"
  else               => newer
}

type RoundTrip {
  service: Service,
  accepted: List<Text> = [],
  model: List<List<Text>> = [],  // For each record, what new code should see of each change.
}

// Returns what a writer of that form saves for one change, and what new code then sees.
fn RoundTrip.choose(edit self, change: Size, form: Form) -> (Text, Text) {
  if form == :old_form {
    return by_old[change][@service.rng.below(by_old[change].size)]
  }

  newer = by_new[change][@service.rng.below(by_new[change].size)]
  (newer, newer)
}

fn RoundTrip.create(edit self, phase: Phase) {
  choices = List.filled_by(by_old.size, change => @choose(change, phase.reads))
  @service.create(phase, record(choices.map(choice => choice.0).join(",")))
  @model.push(choices.map(choice => choice.1))
}

fn RoundTrip.update(edit self, phase: Phase, at: Size) {
  change = @service.rng.below(by_old.size)
  (saved, newer) = @choose(change, phase.reads)
  loaded = @service.load(phase, at)
  var edited = copy loaded
  for name in @service.plan.changes[change].old_fields + @service.plan.changes[change].new_fields {
    edited.swap_remove(name)
  }

  for name, value in record(saved) { edited[name] = value }
  @service.save(phase, at, edited)
  if phase is :original | :add_new { @lose_the_new_form(at) }
  if edited != loaded { @model[at][change] = newer }
}

fn RoundTrip.unaccepted_losses(self, at: Size) -> List<Text> {
  var fields = List<Text>()
  for change, newer in @model[at] {
    names = @service.plan.changes[change].new_fields
    if rebuilt(newer) != newer and names.any(name => not @accepted.has(name)) {
      fields.extend(names)
    }
  }

  fields
}

fn RoundTrip.lose_the_new_form(edit self, at: Size) {
  expect @unaccepted_losses(at).is_empty()
  @model[at] = @model[at].map(newer => copy rebuilt(newer))
}

fn RoundTrip.run_job(edit self, phase: Phase, at: Size, is_going_back: Bool) {
  replacement = if is_going_back {
    @service.plan.roll_back(phase, @service.store[at], @accepted)
  } else {
    @service.plan.migrate(phase, @service.store[at])
  }

  stored = replacement else return
  expect @service.plan.read(phase, stored) == @service.load(phase, at)
  @service.store[at] = stored
  if phase == :add_new { @lose_the_new_form(at) }
}

fn RoundTrip.try_to_go_back(edit self) {
  phase = @service.phase
  counts = @service.plan.count_rollback(phase, @service.store, @accepted)
  match phase.check_rollback(@service.running(), counts) {
    :go_back(previous) => {
      @service.leaving = phase
      @service.phase = previous
    }
    // The operator gives in, one field at a time.
    :wait(:records_would_lose_data(_)) => {
      at_stake =
        @service.store.flat_map(stored => @service.plan.fields_at_stake(phase, stored, @accepted))
      @accepted.push(at_stake[@service.rng.below(at_stake.size)])
    }
    :wait(_) => {}
  }
}

fn RoundTrip.take_a_step(edit self, is_going_back: Bool) {
  (actor, at) = @service.pick_an_actor()
  match @service.rng.below(12) {
    0 => if @service.store.size < 3 { @create(actor) }
    1 | 2 => @update(actor, at)
    3..=7 => @run_job(actor, at, is_going_back)
    8 => @service.finish_the_deployment()
    else => if is_going_back { @try_to_go_back() } else { @service.try_to_advance() }
  }
}

fn RoundTrip.expect_the_model(self) {
  for phase in @service.running() {
    for at, stored in @service.store {
      expect @service.plan.fields_at_stake(phase, stored, @accepted) == @unaccepted_losses(at)
      if phase.reads == :new_form {
        expect @service.plan.read(phase, stored) == record(@model[at].join(","))
      }
    }
  }
}

test "going back and forth through the gates loses only what was accepted" (seed: u32) {
  plan = plan_of([
    rename_mail(),
    merge_address(),
    drop_fax(),
    split_name(),
    add_tier(),
    dollars_to_cents(),
  ])
  var trip = RoundTrip { service: Service { plan, rng: random.new(seed) } }
  trip.create(:original)

  // A turn comes as soon as the gate names the target, so its deployment is only half done.
  far = Phase.all[4 + trip.service.rng.below(4)]
  near = Phase.all[trip.service.rng.below(4)]
  for target in [far, near, :switch_reads, :original, :finished] {
    var steps = 0
    while trip.service.phase != target {
      trip.take_a_step(is_going_back: target.is_before(trip.service.phase))
      trip.expect_the_model()
      steps += 1
      expect steps < 5000
    }

    // Each rollback has to be agreed to afresh, once no copy is left that erases the new form.
    if target.reads == :new_form { trip.accepted.clear() }
  }
}
