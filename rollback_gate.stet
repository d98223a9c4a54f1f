// Decides from the caller's record counts whether the phase before may be deployed.
part of phases

// A record may fall under several of the last four, or none.
pub data RollbackCounts {
  phase: Phase,  // The phase to go back from. No copy was ahead of it when the count began.
  total: Size,   // How many records the store holds. It shows whether a scan stopped short.
  seen: Size = 0,
  unrestorable: Size = 0,     // The job would refuse it in switch_reads. It's 0 before that phase.
  needs_restoring: Size = 0,  // The job would change it in switch_reads. It's 0 before that phase.
  would_lose_data: Size = 0,  // Has fields at stake, whose loss wasn't accepted.
  has_new_fields: Size = 0,
}

pub type RollbackDecision = go_back(Phase) | wait(Reason)

// Says whether to go back from this phase. `running` is as for `check_advance`, but copies may be
// in the phase before too, so that a rollout that's half done can be taken back. Counts are only
// needed where the answer depends on them, and those of no records are only believed with
// `is_store_empty`.
pub fn Phase.check_rollback(
  self,
  running: [Phase],
  counts: RollbackCounts? = none,
  is_store_empty: Bool = false,
) -> RollbackDecision {
  spec are_copies_near = running.size > 0
    and every other in running { 0 <= Int(self) - Int(other) <= 1 }

  spec is_believed = counts is some(given) and (given.total > 0 or is_store_empty)
  spec all_seen =
    is_believed and counts is some(given) and given.phase == self and given.seen == given.total

  // These two settle the answer, apart from the reason for a wait.
  claim if result is :go_back(to) { Int(to) == Int(self) - 1 }
  claim (result is :go_back(_))
    == (are_copies_near and match self {
      :original => false
      :finished | :remove_old | :backfill => true
      :stop_old_writes => all_seen and counts is some(given) and given.unrestorable == 0
      :switch_reads => all_seen
        and counts is some(given)
        and given.unrestorable == 0
        and given.needs_restoring == 0
      :write_both => all_seen and counts is some(given) and given.would_lose_data == 0
      :add_new => all_seen and counts is some(given) and given.has_new_fields == 0
    })

  previous = @previous() else return :wait(:nothing_earlier)
  if objection_to_copies(running, earliest: previous, latest: self) is some(reason) {
    return :wait(reason)
  }

  if self is :stop_old_writes | :switch_reads | :write_both | :add_new {
    taken = counts else return :wait(:needs_counts)
    if taken.objection(self, is_store_empty) is some(reason) { return :wait(reason) }
  }

  :go_back(previous)
}

fn RollbackCounts.objection(self, phase: Phase, is_store_empty: Bool) -> Reason? {
  objection_to_counts(phase, @phase, @total, is_store_empty, @objection_to_numbers(phase))
}

fn RollbackCounts.objection_to_numbers(self, phase: Phase) -> Reason? {
  if @seen != @total { return :wrong_number_seen(@seen, @total) }

  // A save in switch_reads has to write the old form, and one in backfill starts from it.
  if phase.reads == :new_form and @unrestorable > 0 { return :unrestorable_records(@unrestorable) }
  if phase == :switch_reads and @needs_restoring > 0 {
    return :unrestored_records(@needs_restoring)
  }

  // Any save in add_new erases the new form, so this can't wait for that phase's job.
  if phase == :write_both and @would_lose_data > 0 {
    return :records_would_lose_data(@would_lose_data)
  }

  if phase == :add_new and @has_new_fields > 0 { return :new_fields_remain(@has_new_fields) }
  none
}

// The counts saw every record and, if there were none, the store is said to be empty. The claims
// above keep those two apart. This stays only because an importer's claims may use it.
pub spec fn RollbackCounts.are_whole(self, phase: Phase, is_store_empty: Bool) -> Bool {
  @phase == phase and @seen == @total and (@total > 0 or is_store_empty)
}
