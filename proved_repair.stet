// The laws about the repair that takes a record's new form to be right.
part of proved

// The repair's phase can read what it returns, and finds the new fields and the unmentioned ones as
// they were stored. This returns what it reads, or none if there was no replacement.
pub fn a_repair_keeps_the_new_form(plan: Plan, phase: Phase, stored: Record) -> Record? {
  claim succeeds
  claim if succeeds and result is some(seen) {
    every name: Text {
      plan.has_field(:old_form, name) or seen.get(name) == stored.get(name)
    }
  }

  answer = plan.repair(phase, stored) catch _ { none }
  plan.read(phase, try answer)
}

// Only a caller's own conversion can make the repair panic.
pub fn repairing_never_panics(plan: Plan, phase: Phase, stored: Record) {
  require plan.changes.all(change => change.is_built_in())

  claim never panics

  _ = plan.repair(phase, stored) catch _ {}
}
