import expand_contract { Counts, Decision, Phase }

test "the phases add, write both, convert, switch and remove, in that order" {
  var phase = Phase.original, names = List<Text>()
  while phase.next() is some(next) {
    expect phase.is_before(next) and not next.is_before(phase)
    names.push(next.name)
    phase = next
  }

  expect names.join(" ")
    == "add_new write_both backfill switch_reads stop_old_writes remove_old finished"
}

fn decide(counts: Counts) -> Decision { counts.phase.check_advance([counts.phase], counts) }

test "reads switch only when the last record is converted" {
  expect decide(Counts { phase: :backfill, total: 900, unconverted: 1, both_forms: 899 })
    == :wait(:unconverted_records(1))
  expect decide(Counts { phase: :backfill, total: 900, unconvertible: 1, both_forms: 899 })
    == :wait(:unconvertible_records(1))
  expect decide(Counts { phase: :backfill, total: 900, both_forms: 900 }) == :advance(:switch_reads)
}

test "an unconverted record holds up every later phase too" {
  phase = each(Phase.switch_reads, Phase.stop_old_writes, Phase.remove_old)
  expect decide(Counts { phase, total: 1, unconverted: 1 }) == :wait(:unconverted_records(1))
}

test "double writing waits for bad values to be corrected, but not for conversion" {
  expect decide(Counts { phase: :add_new, total: 9, unconvertible: 2, unconverted: 7 })
    == :wait(:unconvertible_records(2))
  expect decide(Counts { phase: :add_new, total: 9, unconverted: 9 }) == :advance(:write_both)
}

test "the plan finishes when no record has old fields" {
  expect decide(Counts { phase: :remove_old, total: 9, both_forms: 4, new_only: 5 })
    == :wait(:old_fields_remain(4))
  expect decide(Counts { phase: :remove_old, total: 9, new_only: 9 }) == :advance(:finished)
  expect decide(Counts { phase: :finished, total: 9, new_only: 9 }) == :wait(:already_finished)
}

test "a wrong total comes first, then bad values, unconverted records and old fields" {
  counts = Counts { phase: :remove_old, total: 6, unconvertible: 1, unconverted: 2, both_forms: 3 }
  expect decide(Counts { ..counts, total: 7 }) == :wait(:miscounted(6, 7))
  expect decide(counts) == :wait(:unconvertible_records(1))
  expect decide(Counts { ..counts, unconvertible: 0, new_only: 1 })
    == :wait(:unconverted_records(2))
  expect decide(Counts { ..counts, unconvertible: 0, unconverted: 0, new_only: 3 })
    == :wait(:old_fields_remain(3))
}

test "counts that are missing, partial, doubled or from another phase prove nothing" {
  expect Phase.backfill.check_advance([:backfill]) == :wait(:needs_counts)
  counted = each(0, 8, 10)
  expect decide(Counts { phase: :backfill, total: 9, both_forms: counted })
    == :wait(:miscounted(counted, 9))
  expect Phase.backfill.check_advance([:backfill], Counts { phase: :add_new, total: 0 })
    == :wait(:counted_in_other_phase(:add_new))
}

test "every step that needs counts needs them whole, and from its own phase" {
  phase = each(Phase.add_new, :backfill, :switch_reads, :stop_old_writes, :remove_old)
  expect phase.check_advance([phase]) == :wait(:needs_counts)
  expect decide(Counts { phase, total: 9, new_only: 8 }) == :wait(:miscounted(8, 9))
  other = each(Phase.all.filter(other => other != phase))
  expect phase.check_advance([phase], Counts { phase: other, total: 9, new_only: 9 })
    == :wait(:counted_in_other_phase(other))
}

test "two steps need no counts" {
  expect Phase.original.check_advance([:original]) == :advance(:add_new)
  expect Phase.write_both.check_advance([:write_both]) == :advance(:backfill)
}

test "a copy that lags behind holds up the next phase" {
  expect Phase.write_both.check_advance([:write_both, :add_new])
    == :wait(:copy_in_other_phase(:add_new))
}

test "a copy that's ahead holds up the next phase too" {
  expect Phase.write_both.check_advance([:backfill, :write_both])
    == :wait(:copy_in_other_phase(:backfill))
}

test "the gate names the first listed copy that's in another phase" {
  expect Phase.backfill.check_advance([:backfill, :switch_reads, :add_new])
    == :wait(:copy_in_other_phase(:switch_reads))
  expect Phase.backfill.check_advance([:backfill, :add_new, :switch_reads])
    == :wait(:copy_in_other_phase(:add_new))
}

test "the gate waits if no copy is listed, whatever the counts" {
  converted = Counts { phase: :backfill, total: 3, both_forms: 3 }
  expect Phase.original.check_advance([]) == :wait(:no_copy_listed)
  expect Phase.add_new.check_advance([]) == :wait(:no_copy_listed)
  expect Phase.backfill.check_advance([], converted) == :wait(:no_copy_listed)
  expect Phase.backfill.check_advance([:backfill], converted) == :advance(:switch_reads)
  expect Phase.finished.check_advance([]) == :wait(:already_finished)
}

test "the largest counts don't overflow" {
  most = 1 << 56
  counts = Counts {
    phase: :backfill,
    total: most,
    unconvertible: most,
    unconverted: most,
    both_forms: most,
    new_only: most,
  }

  expect decide(counts) == :wait(:miscounted(4 * most, most))
}
