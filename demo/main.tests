import system { FakeLog, FakeStdout }

test "the demo prints its plan, waits for each job, and ends with the new form" {
  var stdout = FakeStdout.new()
  code = with Console = edit stdout, Log = FakeLog.new() { main() }
  expect code == 0
  expect stdout.out.utf8_lossy() == """
    original: Read and write the old form (name, mail).
    add_new: Make room for the new form (first, last, email), with no defaults. Correct any records that can't be converted.
    write_both: Write both forms, and keep reading the old one.
    backfill: Migrate every stored record, until none is unconverted.
    --- From here on, going back loses data. ---
    switch_reads: Read the new form, and keep writing both.
    stop_old_writes: Write only the new form.
    remove_old: Migrate every stored record, until none has old fields.
    finished: Drop the old form (name, mail) from the schema.

    add_new: Ada is stored as name, mail
    write_both: Ada is stored as name, mail, first, last, email
    backfill: Ada is stored as name, mail, first, last, email
      waiting: 1 record left to convert
    switch_reads: Ada is stored as first, last, email, name, mail
    stop_old_writes: Ada is stored as first, last, email
    remove_old: Ada is stored as first, last, email
      waiting: 1 record left with old fields
    finished: Ada is stored as first, last, email

    first=Ada last=King email=ada@example.org
    first=Cher email=cher@example.org

    """
}
