// The laws about the forward gate, with or without skipping, and one that's about both gates.
part of proved

// The laws about neighbors cover each deployment that the gate allows.
pub proof fn the_gate_names_only_a_neighbor(
  phase: Phase,
  running: [Phase],
  counts: Counts?,
  skip_ahead: Bool,
  is_store_empty: Bool,
) {
  claim if phase.check_advance(running, counts, skip_ahead, is_store_empty) is :advance(to) {
    every other in running { may_run_together(other, to) }
  }
}

// If the gate lets double writing start on a count of the store, no record in it makes a user's
// save fail. This loads one and saves it again, and would fail if either call was refused.
pub fn double_writing_starts_only_when_savable(
  plan: Plan,
  phase: Phase,
  running: [Phase],
  store: [Record],
  skip_ahead: Bool,
  is_store_empty: Bool,
  at: Size,
) {
  require at < store.size

  claim succeeds

  counts = plan.count(phase, store)
  if phase.check_advance(running, counts, skip_ahead, is_store_empty) != :advance(:write_both) {
    return
  }

  // An only copy would have been at stake, and so counted as unconvertible.
  prove not plan.would_lose_data(store[at], accepting: [])
  prove not plan.has_only_copy(:new_form, store[at])
  save_again(plan, :write_both, store[at])
}

// If the gate lets reads switch on a count of the store, every record in it is converted.
pub proof fn reads_switch_only_when_converted(
  plan: Plan,
  phase: Phase,
  running: [Phase],
  store: [Record],
  skip_ahead: Bool,
  is_store_empty: Bool,
) {
  claim if plan.count(phase, store) returns counts
      and phase.check_advance(running, counts, skip_ahead, is_store_empty) is :advance(next)
      and next.reads != phase.reads {
    every stored in store {
      every change in plan.changes { change.forms_agree(stored) }
    }
  }
}

// If the gate lets the plan finish on a count of the store, the old fields can be dropped.
pub proof fn finishes_only_when_clean(
  plan: Plan,
  phase: Phase,
  running: [Phase],
  store: [Record],
  skip_ahead: Bool,
  is_store_empty: Bool,
) {
  claim if plan.count(phase, store) returns counts
      and phase.check_advance(running, counts, skip_ahead, is_store_empty) is :advance(:finished) {
    every stored in store {
      every name, _ in stored { not plan.has_field(:old_form, name) }
    }
  }
}

// The copies that are being replaced go on saving after the count. None of them leaves a record
// that the named phase can't read, or brings back a field that finished drops from the schema.
pub proof fn no_late_save_undoes_the_count(
  plan: Plan,
  phase: Phase,
  running: [Phase],
  counts: Counts?,
  skip_ahead: Bool,
  is_store_empty: Bool,
  record: Record,
  replacing: Record?,
) {
  claim if phase.check_advance(running, counts, skip_ahead, is_store_empty) is :advance(to)
      and plan.write(phase, record, replacing) returns stored {
    plan.is_readable(to, stored)
      and (to != :finished or every name, _ in stored { not plan.has_field(:old_form, name) })
  }
}

// The option never changes whether the gate waits, or the reason that it gives.
pub proof fn skipping_changes_no_wait(
  phase: Phase,
  running: [Phase],
  counts: Counts?,
  is_store_empty: Bool,
) {
  spec usual = phase.check_advance(running, counts, skip_ahead: false, is_store_empty)
  spec skipping = phase.check_advance(running, counts, skip_ahead: true, is_store_empty)

  claim if usual is :wait(_) or skipping is :wait(_) { skipping == usual }
}

// If the gate passes over a phase on a count of the store, that phase's job would have neither
// changed nor refused any record in it. This returns whether the rule held for one of them.
pub fn a_skipped_job_had_nothing_to_do(
  plan: Plan,
  phase: Phase,
  running: [Phase],
  store: [Record],
  at: Size,
  skipped: Phase,
) -> Bool {
  require at < store.size, phase.is_before(skipped)

  claim succeeds and result

  decision = phase.check_advance(running, plan.count(phase, store), skip_ahead: true)
  :advance(to) = decision else return true
  not skipped.is_before(to) or plan.migrate(skipped, store[at]) is none
}

// Saying that the store is empty changes neither gate's answer, unless the counts are of no
// records.
pub proof fn saying_the_store_is_empty_excuses_nothing_else(
  phase: Phase,
  running: [Phase],
  counts: Counts?,
  skip_ahead: Bool,
  rollback_counts: RollbackCounts?,
) {
  claim (counts is some(given) and given.total == 0 and given.show_all_converted(phase))
    or phase.check_advance(running, counts, skip_ahead, is_store_empty: true)
      == phase.check_advance(running, counts, skip_ahead)

  claim (rollback_counts is some(given) and given.total == 0 and given.seen == 0)
    or phase.check_rollback(running, rollback_counts, is_store_empty: true)
      == phase.check_rollback(running, rollback_counts)
}
