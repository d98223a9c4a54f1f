test "the phases add, write both, convert, switch and remove, in that order" {
  var phase = Phase.original, names = List<Text>()
  while phase.next() is some(next) {
    expect phase.is_before(next) and not next.is_before(phase)
    names.push(next.name)
    phase = next
  }

  expect names.join(" ")
    == "add_new write_both backfill switch_reads stop_old_writes remove_old finished"
}
