// What the two gates share: the reasons to wait, and the checks that both make.
part of phases

pub type Reason =
  | already_finished
  | no_copy_listed
  | copy_in_other_phase(Phase)
  | needs_counts
  | counted_in_other_phase(Phase)
  | miscounted(counted: Int, total: Int)
  | unconvertible_records(Int)
  | unconverted_records(Int)
  | old_fields_remain(Int)
  | no_records_counted
  // Only `check_rollback` gives the rest.
  | nothing_earlier
  | wrong_number_seen(seen: Int, total: Int)
  | unrestorable_records(Int)
  | unrestored_records(Int)
  | records_would_lose_data(Int)
  | new_fields_remain(Int)

pub Reason is Shown {
  fn text(self) -> Text {
    match self {
      :already_finished => "the plan is finished"
      :no_copy_listed => "no running copy was listed"
      :copy_in_other_phase(phase) => "a copy of the service is running {phase.name}"
      :needs_counts => "the records have to be counted first"
      :counted_in_other_phase(phase) => "the counts are from {phase.name}, so count again"
      :miscounted(counted, total) => "the counts add up to {counted}, but the total is {total}"
      :unconvertible_records(count) => "{count.with_noun("record", "records")} can't be converted"
      :unconverted_records(count) => "{count.with_noun("record", "records")} left to convert"
      :old_fields_remain(count) => "{count.with_noun("record", "records")} left with old fields"
      :no_records_counted => "no records were counted, and the store wasn't said to be empty"
      :nothing_earlier => "no phase is earlier than original"
      :wrong_number_seen(seen, total) => "the count saw {seen}, but the total is {total}"
      :unrestorable_records(count) => "{count.with_noun("record", "records")} can't be restored"
      :unrestored_records(count) => "{count.with_noun("record", "records")} left to restore"
      :records_would_lose_data(count) => "{count.with_noun("record", "records")} would lose data"
      :new_fields_remain(count) => "{count.with_noun("record", "records")} left with new fields"
    }
  }
}

// Some copy of the service has to be listed, and each has to be in a phase from `earliest` to
// `latest`. Only neighbors can read each other's records, so none may end up two phases away.
fn objection_to_copies(running: [Phase], earliest: Phase, latest: Phase) -> Reason? {
  // A lookup of the copies that fails gives an empty list too.
  if running.is_empty() { return :no_copy_listed }

  misplaced = try running.first_where(other => other.is_before(earliest) or latest.is_before(other))
  :copy_in_other_phase(misplaced)
}

// `to_numbers` is the gate's own objection to what was counted, if it has one.
fn objection_to_counts(
  phase: Phase,
  counted_in: Phase,
  total: Size,
  is_store_empty: Bool,
  to_numbers: Reason?,
) -> Reason? {
  if counted_in != phase { return :counted_in_other_phase(counted_in) }
  if to_numbers is some(reason) { return reason }

  // A query that fails gives an empty list too.
  if total == 0 and not is_store_empty { return :no_records_counted }
  none
}
