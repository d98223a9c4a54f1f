// The package's rules, as laws about its real calls. This module is only here for its proofs. Each
// part has the laws about one subject, and this file has what they share.
//
// A law is a `proof fn` if its claim can make the calls itself. One that has to catch a refusal, or
// give the prover a step between two calls, is a `fn`. Where that returns whether the rule held, it
// returns a Bool if code can work that out, and a ProofOnly<Bool> if it takes `every` or `any`.
part proved_adapters, proved_changes, proved_gate, proved_mark, proved_migration, proved_rollback

import ./changes { Change, Separator }
import ./phases { Counts, Form, Phase, RollbackCounts }
import ./plans { Plan }
import ./records {
  Record, Value, Values, has_any_value, has_values, put_values, same_values, values_of,
}
import ./splitting { is_cut, is_joined, is_text_or_missing, joined, one_part_is_the_whole }

// The same phase, or neighbors. The laws about reading and saving hold for each such pair.
pub fn may_run_together(one: Phase, other: Phase) -> Bool {
  -1 <= Int(one) - Int(other) <= 1
    or (one is :write_both | :switch_reads and other is :write_both | :switch_reads)
    or (one is :stop_old_writes | :finished and other is :stop_old_writes | :finished)
}

// Only a caller's own conversion can make a call on a record panic.
pub fn built_in_changes_never_panic(
  plan: Plan,
  phase: Phase,
  record: Record,
  replacing: Record?,
  accepting: [Text],
) {
  require plan.changes.all(change => change.is_built_in())

  claim never panics

  _ = plan.read(phase, record) catch _ {}
  _ = plan.write(phase, record, replacing) catch _ {}
  _ = plan.migrate(phase, record) catch _ {}
  _ = plan.repair(phase, record) catch _ {}
  _ = plan.roll_back(phase, record, accepting) catch _ {}
  _ = plan.state_of(phase, record)
  _ = plan.fields_at_stake(phase, record, accepting)
}

// A proof has to hold for every function that's stored outside the tests, and this stores one that
// can give any answer to any values. So each law that doesn't ask for built-in changes also covers
// a caller's own conversions.
pub fn any_custom_change(
  from: List<Text>,
  to: List<Text>,
  forward: Map<Values, Values>,
  backward: Map<Values, Values>,
  is_reversible: Bool,
) -> Change {
  Change.custom(from, to, look_up(_, forward), look_up(_, backward), is_reversible)
}

fn look_up(values: Values, answers: Map<Values, Values>) -> Values? { answers.get(values) }

// Loads a record and saves it, and fails if either call is refused.
fn save_again(plan: Plan, phase: Phase, stored: Record) {
  claim succeeds
    == (plan.is_readable(phase, stored)
      and not (phase is :write_both | :backfill and plan.has_only_copy(:new_form, stored))
      and (not phase.writes_both or every change in plan.changes {
        change.forms_agree(stored) or change.counterpart(phase.reads, stored, none) is not none
      }))

  loaded = plan.read(phase, stored)
  prove every change in plan.changes {
    values_of(loaded, change.fields(phase.reads)) == values_of(stored, change.fields(phase.reads))
  } by {
    same_values(loaded, stored, change.fields(phase.reads))
  }

  _ = plan.write(phase, loaded, replacing: stored)
}

// An old field isn't a new one, so records that differ only in new fields have the same old values.
proof fn same_old_values(plan: Plan, at: Size, a: Record, b: Record) {
  require at < plan.changes.size
  require every name: Text {
    plan.has_field(:new_form, name) or a.get(name) == b.get(name)
  }

  claim values_of(a, plan.changes[at].old_fields) == values_of(b, plan.changes[at].old_fields)
}
