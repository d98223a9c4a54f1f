// A service whose copies run two phases at once, for rollout.tests and round_trips.tests. It holds
// no model, since each of those has its own.
import expand_contract { Phase, Plan, Record }
import random

pub data Service {
  plan: Plan,
  rng: random.Rng,
  phase: Phase = :original,
  leaving: Phase = :original,  // Some copies still run this, until a deployment is complete.
  store: List<Record> = [],
}

pub fn Service.running(self) -> List<Phase> { [@leaving, @phase] }

// Picks the phase of the copy that acts next, and the record that it acts on.
pub fn Service.pick_an_actor(edit self) -> (Phase, Size) {
  actor = if @rng.below(2) == 0 { @phase } else { @leaving }
  (actor, @rng.below(@store.size))
}

pub fn Service.create(edit self, phase: Phase, record: Record) {
  @store.push(@plan.write(phase, record, replacing: none))
}

pub fn Service.load(self, phase: Phase, at: Size) -> Record { @plan.read(phase, @store[at]) }

pub fn Service.save(edit self, phase: Phase, at: Size, record: Record) {
  @store[at] = @plan.write(phase, record, replacing: @store[at])
}

pub fn Service.finish_the_deployment(edit self) { @leaving = @phase }

pub fn Service.try_to_advance(edit self, skip_ahead: Bool = false) {
  counts = @plan.count(@phase, @store)
  decision = @phase.check_advance(@running(), counts, skip_ahead, is_store_empty: @store.is_empty())
  if decision is :advance(next) { @phase = next }
}
