// The counts that going back depends on.
part of phases

// A record may fall under several of the last four, or none.
pub data RollbackCounts {
  phase: Phase,  // The phase to go back from. No copy was ahead of it when the count began.
  total: Size,   // How many records the store holds. It shows whether a scan stopped short.
  seen: Size = 0,
  unrestorable: Size = 0,     // The job would refuse it in switch_reads. It's 0 before that phase.
  needs_restoring: Size = 0,  // The job would change it in switch_reads. It's 0 before that phase.
  would_lose_data: Size = 0,  // Has fields at stake, whose loss wasn't accepted.
  has_new_fields: Size = 0,
}
