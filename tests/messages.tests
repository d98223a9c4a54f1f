import expand_contract { PlanError, Reason, RecordError }

test "a refused plan names the field" {
  (error, message) = each(
    (PlanError.no_changes, "the plan changes no field"),
    (PlanError.unknown_field("mial"), "the record has no field named mial"),
    (PlanError.field_exists("id"), "the record already has a field named id, so choose a new name"),
    (PlanError.field_changed_twice("fax"), "fax is changed twice, which takes two plans"),
  )

  expect "{error}" == message
}

test "a refused record names its fields" {
  (error, message) = each(
    (RecordError.unexpected_field("email"), "code in this phase doesn't use the field email"),
    (RecordError.unconvertible(["tier"]), "tier can't be written in both forms"),
    (RecordError.unconverted(["mail", "email"]), "the old and new forms disagree in mail, email"),
    (RecordError.only_in_new_form(["email"]), "converting would erase the only copy of email"),
    (RecordError.would_lose_data(["tier"]), "going back would lose what's in tier"),
    (RecordError.only_in_old_form(["mail"]), "repairing would erase the only copy of mail"),
  )

  expect "{error}" == message
}

test "a reason to wait says what's in the way" {
  (reason, message) = each(
    (Reason.already_finished, "the plan is finished"),
    (Reason.no_copy_listed, "no running copy was listed"),
    (Reason.copy_in_other_phase(:add_new), "a copy of the service is running add_new"),
    (Reason.needs_counts, "the records have to be counted first"),
    (Reason.counted_in_other_phase(:add_new), "the counts are from add_new, so count again"),
    (Reason.miscounted(8, 9), "the counts add up to 8, but the total is 9"),
    (Reason.unconvertible_records(1), "1 record can't be converted"),
    (Reason.unconverted_records(2), "2 records left to convert"),
    (Reason.old_fields_remain(3), "3 records left with old fields"),
    (Reason.no_records_counted, "no records were counted, and the store wasn't said to be empty"),
    (Reason.nothing_earlier, "no phase is earlier than original"),
    (Reason.wrong_number_seen(2, 3), "the count saw 2, but the total is 3"),
    (Reason.unrestorable_records(1), "1 record can't be restored"),
    (Reason.unrestored_records(2), "2 records left to restore"),
    (Reason.records_would_lose_data(1), "1 record would lose data"),
    (Reason.new_fields_remain(2), "2 records left with new fields"),
  )

  expect "{reason}" == message
}
