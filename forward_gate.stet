// Decides from the caller's record counts whether the next phase may be deployed.
part of phases

pub data Counts {
  phase: Phase,  // The phase that every copy of the service was running when the count began.
  total: Size,  // How many records the store holds. It shows whether a scan stopped short.
  unconvertible: Size = 0,  // Has values that someone has to correct before it's converted.
  unconverted: Size = 0,  // The new form is missing or stale, and can be worked out.
  both_forms: Size = 0,  // Converted, and still has old fields.
  new_only: Size = 0,  // Converted, and has no old fields.
}

pub type Decision = advance(Phase) | wait(Reason)

// Says whether to go on from this phase. `running` has the phase of each live copy of the service,
// including its background jobs, or the phase that a stopped service will start in. Counts are only
// needed where the answer depends on them. With `skip_ahead`, it passes over backfill or remove_old
// if the counts show that its job has nothing to do. Counts of no records are only believed with
// `is_store_empty`.
pub fn Phase.check_advance(
  self,
  running: [Phase],
  counts: Counts? = none,
  skip_ahead: Bool = false,
  is_store_empty: Bool = false,
) -> Decision {
  spec is_deployed = running.size > 0 and every other in running { other == self }
  spec is_believed = counts is some(given) and (given.total > 0 or is_store_empty)
  spec all_convertible = is_believed and counts is some(given) and given.show_all_convertible(self)
  spec all_converted = is_believed and counts is some(given) and given.show_all_converted(self)
  spec all_stripped = all_converted and counts is some(given) and given.both_forms == 0
  spec may_skip =
    (self == :write_both and all_converted) or (self == :stop_old_writes and all_stripped)

  // These two settle the answer, apart from the reason for a wait.
  claim if result is :advance(to) {
    Int(to) == Int(self) + if skip_ahead and may_skip { 2 } else { 1 }
  }

  claim (result is :advance(_))
    == (is_deployed and match self {
      :original | :write_both => true
      :add_new => all_convertible
      :backfill | :switch_reads | :stop_old_writes => all_converted
      :remove_old => all_stripped
      :finished => false
    })

  next = @next() else return :wait(:already_finished)
  if objection_to_copies(running, earliest: self, latest: self) is some(reason) {
    return :wait(reason)
  }

  if self is :add_new | :backfill | :switch_reads | :stop_old_writes | :remove_old {
    taken = counts else return :wait(:needs_counts)
    if taken.objection(self, next, is_store_empty) is some(reason) { return :wait(reason) }
  }

  if skip_ahead and @skips_to() is some(further) and counts is some(taken) {
    if taken.objection(self, further, is_store_empty) is none { return :advance(further) }
  }

  :advance(next)
}

// Copies in the phase that's being left go on saving until the deployment is complete. So a skip
// may only pass over a phase that reads and writes as one of its two ends does. Saves before
// write_both leave records unconverted, and switch_reads can't save all that finished may store.
table Phase.skips_to(self) -> Phase? {
  :write_both      => :switch_reads
  :stop_old_writes => :finished
  else             => none
}

fn Counts.objection(self, phase: Phase, next: Phase, is_store_empty: Bool) -> Reason? {
  objection_to_counts(phase, @phase, @total, is_store_empty, @objection_to_numbers(next))
}

fn Counts.objection_to_numbers(self, next: Phase) -> Reason? {
  counted = @unconvertible + @unconverted + @both_forms + @new_only
  if counted != @total { return :miscounted(counted, @total) }

  // Writing both forms refuses a record that can't be converted, so those have to be corrected
  // before they'd fail a user's save.
  if @unconvertible > 0 { return :unconvertible_records(@unconvertible) }
  if next.reads == :new_form and @unconverted > 0 { return :unconverted_records(@unconverted) }
  if next == :finished and @both_forms > 0 { return :old_fields_remain(@both_forms) }
  none
}

pub spec fn Counts.show_all_convertible(self, phase: Phase) -> Bool {
  @phase == phase and @unconvertible == 0 and @unconverted + @both_forms + @new_only == @total
}

pub spec fn Counts.show_all_converted(self, phase: Phase) -> Bool {
  @phase == phase
    and @unconvertible == 0
    and @unconverted == 0
    and @both_forms + @new_only == @total
}
