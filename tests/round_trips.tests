// Takes a service forward and back through both gates, with copies in two phases saving all along.
// What new code reads, and what the count calls a loss, are compared with a hand-written model.
import expand_contract { Form, Phase, Plan, Record }
import random
import ./helpers {
  add_tier, dollars_to_cents, drop_fax, merge_address, plan_of, record, rename_mail, split_name,
}

// For each change in the plan, what old code may save and what new code then sees.
const by_old: List<List<(Text, Text)>> = [
  [("mail=a@b", "email=a@b"), ("", "")],
  [("street=Flat A/High,town=Ely", "address=Flat A/High/Ely"), ("town=Ely", "address=Ely")],
  [("fax=5", ""), ("", "")],
  [("name=A B C", "first=A,last=B C"), ("name=Cher", "first=Cher"), ("", "")],
  [("", "tier=free")],
  [("dollars=5", "cents=500"), ("dollars=6", "cents=600")],
]

const by_new: List<List<Text>> = [
  ["email=e@f", ""],
  ["address=Low/Rye/Kent", "address=Ely", ""],
  [""],
  ["first=A B,last=C", "last=Cher", "first=D,last=E", ""],
  ["tier=team", "tier=free"],
  ["cents=550", "cents=700"],
]

// What new code gets back, once only the old form has been kept.
table rebuilt(newer: Str) -> Str {
  "first=A B,last=C" => "first=A,last=B C"
  "last=Cher"        => "first=Cher"
  "tier=team"        => "tier=free"
  "cents=550"        => "cents=500"
  else               => newer
}

type Service {
  plan: Plan,
  rng: random.Rng,
  phase: Phase = :original,
  leaving: Phase = :original,  // Some copies still run this, until a deployment is complete.
  accepted: List<Text> = [],
  store: List<Record> = [],
  model: List<List<Text>> = [],  // For each record, what new code should see of each change.
}

// Returns what a writer of that form saves for one change, and what new code then sees.
fn Service.choose(edit self, change: Size, form: Form) -> (Text, Text) {
  if form == :old_form { return by_old[change][@rng.below(by_old[change].size)] }
  newer = by_new[change][@rng.below(by_new[change].size)]
  (newer, newer)
}

fn Service.create(edit self, phase: Phase) {
  choices = List.filled_by(by_old.size, change => @choose(change, phase.reads))
  @store.push(@plan.write(phase, record(choices.map(choice => choice.0).join(",")), none))
  @model.push(choices.map(choice => choice.1))
}

fn Service.update(edit self, phase: Phase, at: Size) {
  change = @rng.below(by_old.size)
  (saved, newer) = @choose(change, phase.reads)
  loaded = @plan.read(phase, @store[at])
  var edited = copy loaded
  for name in @plan.changes[change].old_fields + @plan.changes[change].new_fields {
    edited.swap_remove(name)
  }

  for name, value in record(saved) { edited[name] = value }
  @store[at] = @plan.write(phase, edited, @store[at])
  if phase is :original | :add_new { @lose_the_new_form(at) }
  if edited != loaded { @model[at][change] = newer }
}

fn Service.unaccepted_losses(self, at: Size) -> List<Text> {
  var fields = List<Text>()
  for change, newer in @model[at] {
    names = @plan.changes[change].new_fields
    if rebuilt(newer) != newer and names.any(name => not @accepted.has(name)) {
      fields.extend(names)
    }
  }

  fields
}

fn Service.lose_the_new_form(edit self, at: Size) {
  expect @unaccepted_losses(at).is_empty()
  @model[at] = @model[at].map(newer => copy rebuilt(newer))
}

fn Service.run_job(edit self, phase: Phase, at: Size, is_going_back: Bool) {
  replacement = if is_going_back {
    @plan.roll_back(phase, @store[at], @accepted)
  } else {
    @plan.migrate(phase, @store[at])
  }

  stored = replacement else return
  expect @plan.read(phase, stored) == @plan.read(phase, @store[at])
  @store[at] = stored
  if phase == :add_new { @lose_the_new_form(at) }
}

fn Service.ask_the_gate(edit self, is_going_back: Bool) {
  running = [@leaving, @phase]
  if not is_going_back {
    if @phase.check_advance(running, @plan.count(@phase, @store)) is :advance(next) {
      @phase = next
    }

    return
  }

  match @phase.check_rollback(running, @plan.count_rollback(@phase, @store, @accepted)) {
    :go_back(previous) => {
      @leaving = @phase
      @phase = previous
    }
    // The operator gives in, one field at a time.
    :wait(:records_would_lose_data(_)) => {
      at_stake = @store.flat_map(stored => @plan.fields_at_stake(@phase, stored, @accepted))
      @accepted.push(at_stake[@rng.below(at_stake.size)])
    }
    :wait(_) => {}
  }
}

fn Service.take_a_step(edit self, is_going_back: Bool) {
  actor = if @rng.below(2) == 0 { @phase } else { @leaving }
  at = @rng.below(@store.size)
  match @rng.below(12) {
    0 => if @store.size < 3 { @create(actor) }
    1 | 2 => @update(actor, at)
    3..=7 => @run_job(actor, at, is_going_back)
    8 => @leaving = @phase
    else => @ask_the_gate(is_going_back)
  }
}

fn Service.expect_the_model(self) {
  for phase in [@leaving, @phase] {
    for at, stored in @store {
      expect @plan.fields_at_stake(phase, stored, @accepted) == @unaccepted_losses(at)
      if phase.reads == :new_form {
        expect @plan.read(phase, stored) == record(@model[at].join(","))
      }
    }
  }
}

test "going back and forth through the gates loses only what was accepted" (seed: u32) {
  plan = plan_of([
    rename_mail(),
    merge_address(),
    drop_fax(),
    split_name(),
    add_tier(),
    dollars_to_cents(),
  ])
  var service = Service { plan, rng: random.new(seed) }
  service.create(:original)

  // A turn comes as soon as the gate names the target, so its deployment is only half done.
  far = Phase.all[4 + service.rng.below(4)]
  near = Phase.all[service.rng.below(4)]
  for target in [far, near, :switch_reads, :original, :finished] {
    var steps = 0
    while service.phase != target {
      service.take_a_step(is_going_back: target.is_before(service.phase))
      service.expect_the_model()
      steps += 1
      expect steps < 5000
    }

    // Each rollback has to be agreed to afresh, once no copy is left that erases the new form.
    if target.reads == :new_form { service.accepted.clear() }
  }
}
