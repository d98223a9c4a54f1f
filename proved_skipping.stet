// The laws that make it safe to skip ahead.
part of proved

// The same phase, or neighbors. The laws about reading and saving hold for each such pair.
pub fn may_run_together(one: Phase, other: Phase) -> Bool {
  -1 <= Int(one) - Int(other) <= 1
    or (one is :write_both | :switch_reads and other is :write_both | :switch_reads)
    or (one is :stop_old_writes | :finished and other is :stop_old_writes | :finished)
}

// So those laws cover each deployment that the gate allows.
pub proof fn the_gate_names_only_a_neighbor(
  phase: Phase,
  running: [Phase],
  counts: Counts?,
  skip_ahead: Bool,
  is_store_empty: Bool,
) {
  claim if phase.check_advance(running, counts, skip_ahead, is_store_empty) is :advance(to) {
    every other in running { may_run_together(other, to) }
  }
}

// The option never changes whether the gate waits, or the reason that it gives.
pub proof fn skipping_changes_no_wait(
  phase: Phase,
  running: [Phase],
  counts: Counts?,
  is_store_empty: Bool,
) {
  spec usual = phase.check_advance(running, counts, skip_ahead: false, is_store_empty)
  spec skipping = phase.check_advance(running, counts, skip_ahead: true, is_store_empty)

  claim if usual is :wait(_) or skipping is :wait(_) { skipping == usual }
}

// The copies that are being replaced go on saving after the count. None of them leaves a record
// that the named phase can't read, or brings back a field that finished drops from the schema.
pub proof fn no_late_save_undoes_the_count(
  plan: Plan,
  phase: Phase,
  running: [Phase],
  counts: Counts?,
  skip_ahead: Bool,
  is_store_empty: Bool,
  record: Record,
  replacing: Record?,
) {
  claim if phase.check_advance(running, counts, skip_ahead, is_store_empty) is :advance(to)
      and plan.write(phase, record, replacing) returns stored {
    plan.is_readable(to, stored)
      and (to != :finished or every name, _ in stored { not plan.has_field(:old_form, name) })
  }
}

// If the gate passes over a phase on a count of the store, that phase's job would have neither
// changed nor refused any record in it. This returns whether the rule held for one of them.
pub fn a_skipped_job_had_nothing_to_do(
  plan: Plan,
  phase: Phase,
  running: [Phase],
  store: [Record],
  at: Size,
  skipped: Phase,
) -> Bool {
  require at < store.size, phase.is_before(skipped)

  claim succeeds and result

  decision = phase.check_advance(running, plan.count(phase, store), skip_ahead: true)
  :advance(to) = decision else return true
  not skipped.is_before(to) or plan.migrate(skipped, store[at]) is none
}
