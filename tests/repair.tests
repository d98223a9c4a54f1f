// A job that nobody listed may write old fields after reads have switched.
import expand_contract { Phase, Plan, Record }
import ./helpers {
  add_tier, dollars_to_cents, drop_fax, merge_address, plan_of, record, rename_mail, split_name,
}

// This is what README.md advises for such a record.
fn advised_repair(plan: Plan, _phase: Phase, stored: Record) -> Record? {
  plan.migrate(:backfill, stored)
}

test "a late town doesn't replace the whole address" {
  plan = plan_of([merge_address()])
  stored = record("id=1,address=High St/Ely,town=Rye")
  expect advised_repair(plan, :switch_reads, stored)
    == record("id=1,address=High St/Ely,street=High St,town=Ely")
  expect advised_repair(plan, each(Phase.stop_old_writes, Phase.remove_old), stored)
    == record("id=1,address=High St/Ely")
}

test "a late fax doesn't cost the name" {
  plan = plan_of([split_name(), drop_fax()])
  stored = record("first=Ada,last=King,fax=x1")
  expect advised_repair(plan, :stop_old_writes, stored) == record("first=Ada,last=King")
  expect advised_repair(plan, :switch_reads, stored)
    == record("first=Ada,last=King,name=Ada King,fax=x1")
}

type OldField = mail | name | street | town | fax | dollars

data LateWrite { field: OldField, value: u8? }

test "whatever a late job does to the old fields, the repair keeps what new code stored" (
  writes: List<LateWrite>,
) {
  plan = plan_of([
    rename_mail(),
    split_name(),
    merge_address(),
    add_tier(),
    drop_fax(),
    dollars_to_cents(),
  ])
  saved = record("id=1,email=a@x,first=Mary Ann,last=Lee,address=High St/Ely,tier=gold,cents=550")
  for phase in [Phase.switch_reads, :stop_old_writes, :remove_old, :finished] {
    var stored = plan.write(phase, saved, none)
    for late in writes {
      stored.swap_remove(late.field.name)
      if late.value is some(value) {
        stored[late.field.name] = if late.field == :dollars {
          :int(value)
        } else {
          :text("{value}")
        }
      }

      expect plan.read(phase, advised_repair(plan, phase, stored) else stored) == saved
    }
  }
}
