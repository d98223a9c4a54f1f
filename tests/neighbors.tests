// A copy that writes one form runs beside one that writes both, and mustn't store what that one
// can't save.
import expand_contract { Change, Counts, Phase, Plan, Record, Value }
import ./helpers {
  add_tier, convert_zip, drop_fax, mail_plan, merge_address, plan_of, record, rename_mail,
  split_name, zip_to_number,
}

fn zip_plan() -> Plan {
  Plan.new(["id", "zip", "mail"], [rename_mail(), convert_zip()])
}

fn customer(zip: Str, mail: Str = "a@x") -> Record {
  Map.of_pairs([("id", :int(1)), ("zip", :text(zip)), ("mail", :text(mail))])
}

test "add_new refuses a value that write_both couldn't save, and original doesn't" {
  plan = zip_plan()
  replacing: Record? = each(none, customer("12345"))
  expect plan.write(:add_new, customer("N1 9GU"), replacing) fails :unconvertible(["zip"])
  expect plan.write(:original, customer("N1 9GU"), replacing) == customer("N1 9GU")
}

test "a bad value that's stored already doesn't block other edits in add_new" {
  plan = zip_plan()
  stored = customer("N1 9GU")
  saved = plan.write(:add_new, customer("N1 9GU", mail: "b@x"), stored)
  expect saved == customer("N1 9GU", mail: "b@x")
  expect plan.state_of(:add_new, saved) == :unconvertible
  expect plan.write(:add_new, customer("N2 0AA"), stored) fails :unconvertible(["zip"])
  expect plan.write(:add_new, customer("12345"), stored) == customer("12345")
}

test "stop_old_writes refuses a value that switch_reads couldn't save, and remove_old doesn't" {
  plan = mail_plan()
  replacing: Record? = each(none, record("id=1,mail=a@x,email=a@x,tier=gold"))
  without_tier = record("id=1,email=a@x")
  expect plan.write(:stop_old_writes, without_tier, replacing) fails :unconvertible(["tier"])
  expect plan.write(:remove_old, without_tier, replacing) == without_tier
}

test "a field that's missing already doesn't block other edits in stop_old_writes" {
  expect mail_plan().write(:stop_old_writes, record("id=1,email=b@x"), record("id=1,email=a@x"))
    == record("id=1,email=b@x")
}

test "stop_old_writes stores only parts that switch_reads can join" {
  plan = plan_of([split_name()])
  expect plan.write(:stop_old_writes, record("first=7"), none) fails :unconvertible([
    "first", "last",
  ])

  stored = plan.write(:stop_old_writes, record("first=Mary Ann,last=Lee"), none)
  expect stored == record("first=Mary Ann,last=Lee")
  expect plan.write(:switch_reads, plan.read(:switch_reads, stored), stored)
    == record("first=Mary Ann,last=Lee,name=Mary Ann Lee")
}

test "a refusal names the first change that brings in a bad value, after any unexpected field" {
  plan = plan_of([split_name(), add_tier(), merge_address()])
  edited = record("first=7,address=7")
  phase = each(Phase.switch_reads, Phase.stop_old_writes)
  expect plan.write(phase, edited, none) fails :unconvertible(["first", "last"])
  expect plan.write(phase, record("first=7,name=Ada"), none) fails :unexpected_field("name")
  expect plan.write(:stop_old_writes, edited, record("first=7")) fails :unconvertible(["address"])
}

fn no_way_back(_value: Value) -> Value? { none }

// The owner has settled that this save stays as it is.
test "stop_old_writes keeps a stored value that has no way back, which then stops switch_reads" {
  plan =
    Plan.new(["id", "zip", "mail"], [Change.convert("zip", "code", zip_to_number, no_way_back)])
  converted = plan.write(:backfill, customer("12345"), none)
  loaded = plan.read(:switch_reads, converted)
  expect plan.write(:switch_reads, loaded, converted) == converted

  stripped = plan.write(:stop_old_writes, loaded, converted)
  expect stripped == record("id=1,mail=a@x,code=12345")
  expect plan.write(:switch_reads, loaded, stripped) fails :unconvertible(["code"])
  expect plan.roll_back(:switch_reads, stripped) fails :unconvertible(["code"])
}

type Content = missing | digits | words | number

fn Content.value(self) -> Value? {
  match self {
    :missing => none
    :digits => :text("12345")
    :words => :text("N1 9GU")
    :number => :int(7)
  }
}

// Whether a field's value can be written in both forms. This is worked out by hand.
fn fits(field: Str, value: Value?) -> Bool {
  match field {
    "zip" => value is none or value == Content.digits.value()
    "zip_number" => value is not some(:text(_))
    "name" | "first" | "last" | "street" | "town" | "address" => value is not some(:int(_))
    "tier" => value is not none
    else => true
  }
}

// Each pair of phases that the gate can have running side by side, with or without a skip.
fn neighbors() -> List<(Phase, Phase)> {
  var pairs = List<(Phase, Phase)>()
  for phase in Phase.all {
    for skip_ahead in [false, true] {
      decision =
        phase.check_advance([phase], Counts { phase, total: 0 }, skip_ahead, is_store_empty: true)
      if decision is :advance(later) { pairs.push_unique((phase, later)) }
    }
  }

  pairs
}

expect neighbors().size == 9

data Edit { is_by_later_phase: Bool, change: u8, field: u8, content: Content }

test "of two neighbors that edit a record, only the one that brings in a bad value is refused" (
  edits: List<Edit>,
) {
  plan = Plan.new(
    ["zip", "mail", "name", "street", "town", "fax"],
    [rename_mail(), convert_zip(), split_name(), merge_address(), add_tier(), drop_fax()],
  )

  for (earlier, later) in neighbors() {
    var stored =
      plan.write(earlier, record(if earlier.reads == :old_form { "" } else { "tier=a" }), none)
    for step in edits {
      phase = if step.is_by_later_phase { later } else { earlier }
      change = plan.changes[step.change % plan.changes.size]
      fields = if phase.reads == :old_form { change.old_fields } else { change.new_fields }
      if fields.is_empty() { continue }

      field = fields[step.field % fields.size]
      var edited = plan.read(phase, stored)
      is_changed = edited.get(field) != step.content.value()
      edited.swap_remove(field)
      if step.content.value() is some(value) { edited[field] = value }

      is_checked = phase is not :original | :remove_old | :finished
      if is_checked and is_changed and fields.any(name => not fits(name, edited.get(name))) {
        expect plan.write(phase, edited, stored) fails :unconvertible(names) and names == fields
      } else {
        stored = plan.write(phase, edited, stored)
        expect plan.read(phase, stored) == edited
      }
    }
  }
}
