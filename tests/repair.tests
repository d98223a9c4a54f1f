// A job that nobody listed may write old fields after reads have switched.
import expand_contract { Phase, Plan, Record }
import ./helpers { drop_fax, merge_address, plan_of, record, split_name }

// This is what README.md advises for such a record.
fn advised_repair(plan: Plan, _phase: Phase, stored: Record) -> Record? {
  plan.migrate(:backfill, stored)
}

test "a late town doesn't replace the whole address" {
  plan = plan_of([merge_address()])
  stored = record("id=1,address=High St/Ely,town=Rye")
  expect advised_repair(plan, :switch_reads, stored)
    == record("id=1,address=High St/Ely,street=High St,town=Ely")
  expect advised_repair(plan, each(Phase.stop_old_writes, Phase.remove_old), stored)
    == record("id=1,address=High St/Ely")
}

test "a late fax doesn't cost the name" {
  plan = plan_of([split_name(), drop_fax()])
  stored = record("first=Ada,last=King,fax=x1")
  expect advised_repair(plan, :stop_old_writes, stored) == record("first=Ada,last=King")
  expect advised_repair(plan, :switch_reads, stored)
    == record("first=Ada,last=King,name=Ada King,fax=x1")
}
