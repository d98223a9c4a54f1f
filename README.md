# expand_contract

This Stet package lets you rename, split, merge, add or drop the fields of stored records while your service stays up. You can't do that in one move, since older code is still running during a deployment. So the package plans the change as eight phases, which you deploy one at a time. It converts the records that you load and save, and supplies a migration job for the rest. Its *gate* decides from your record counts when the next phase is safe. It does no input or output, so it works with any store.

Add it with `stet add PATH acme/expand_contract`, under a scope of your choice.

These words are used throughout:
- The **old form** is the fields that a plan replaces, and the **new form** is the fields that replace them.
- A record is **converted** if its two forms hold the same data, or if reads have switched to the new form and it has no old fields left.
- A **copy** is one running instance of your service, or of one of its jobs. Each copy runs one phase.
- The phrase **only copy** is about values, and never about the service. A record holds one if a change has values in one form and none in the other, and converting would erase them.

## Making a change

Plan the change once. In every phase, load and save each record through the plan. In `backfill` and `remove_old`, also run the migration job over the store. Then count the store, ask the gate, and deploy the phase that it names.

```stet
import acme/expand_contract { Change, Phase, Plan, Record }

fn main() {
  // Plan the change, from the fields that a record has today.
  plan = Plan.new(["id", "name"], [Change.split("name", into: ["first", "last"], separator: " ")])
  var store: List<Record> = [
    Map.of_pairs([("id", :int(1)), ("name", :text("Ada Byron"))]),
    Map.of_pairs([("id", :int(2)), ("name", :text("Mary Lee"))]),
  ]

  // Say that the service has reached backfill. It loads and saves a record in that phase.
  phase = Phase.backfill
  var user = plan.read(phase, store[0])
  user["name"] = :text("Ada King")
  store[0] = plan.write(phase, user, replacing: store[0])
  Console.print("stored: {store[0].keys().join(", ")}")
  ask_the_gate(plan, phase, store)

  // Run the migration job. In a real store, replace each record in one transaction.
  for edit stored in store {
    if plan.migrate(phase, stored) is some(migrated) { stored = migrated }
  }

  ask_the_gate(plan, phase, store)
}

// Counts the whole store, and asks whether a service with two copies may go on.
fn ask_the_gate(plan: Plan, phase: Phase, store: [Record]) {
  match phase.check_advance(running: [phase, phase], counts: plan.count(phase, store)) {
    :advance(next) => Console.print("deploy {next.name}")
    :wait(reason) => Console.print("wait: {reason}")
  }
}
```

It prints:

```text
stored: id, name, first, last
wait: 1 record left to convert
deploy switch_reads
```

demo/main.stet takes a small table through every phase.

### The calls

| Call | What it does |
|-|-|
| `Plan.new(fields, changes)` | Makes a plan. `fields` names every field that a record can have today. |
| `plan.steps()` | Lists the phases, with what to do in each. Printing the plan shows the same. |
| `plan.read(phase, stored)` | Returns the record in the form that the phase reads. Your code works with that form. |
| `plan.write(phase, record, replacing)` | Returns the whole record to store. `replacing` is what's stored now, or none. |
| `plan.migrate(phase, stored)` | Returns the record's replacement, or none if it needs none. |
| `plan.count(phase, store)` | Counts a list of records. For a scan, call `plan.tally(edit counts, stored)` on each. |
| `plan.state_of(phase, stored)` | Says which count a record falls under. It's `:unconvertible` if someone has to correct it first. |
| `phase.check_advance(running, counts, skip_ahead, is_store_empty)` | Returns `:advance(next)` or `:wait(reason)`. Every copy must be in this phase. |

A `Record` is a Map from field names to a `Value`, which is `:text`, `:int`, `:bool` or `:other` bytes. Leave a NULL out of it. A `Value` may hold someone's data, so it doesn't print by itself. Match on it, as the demo does. Each call on a record takes a microsecond or two for a handful of fields.

### The phases

| Phase | Reads | Writes | `migrate` | To leave it, the counts must show |
|-|-|-|-|-|
| `original` | old | old | | |
| `add_new` | old | old | | nothing unconvertible |
| `write_both` | old | both | | |
| `backfill` | old | both | converts | every record converted |
| `switch_reads` | new | both | | every record converted |
| `stop_old_writes` | new | new | | every record converted |
| `remove_old` | new | new | strips old fields | every record converted, and no old fields |
| `finished` | new | new | | |

`plan.point_of_no_return()` is the first phase from which simply going back to the old code would lose data. The steps mark it, but the gate doesn't stop there. It's `stop_old_writes` if every change is *reversible*, which means that its old form can hold everything that its new form can. Otherwise it's `switch_reads`.

### The changes

| `Change.` | What it does | Reversible |
|-|-|-|
| `rename(from, to)` | Moves a value. | yes |
| `split(from, into, separator)` | Cuts a text at its first separators. The last field takes the rest. | no, unless it's into one field |
| `merge(from, into, separator)` | Joins the texts that are present, even empty ones. | yes |
| `add(field, initial)` | Adds a field, with an optional value for existing records. | no |
| `drop(field, filler)` | Removes a field, with an optional value for old code to see in new records. | yes |
| `convert(from, to, forward, backward)` | Replaces a field, by your own `fn(Value) -> Value?` each way. | if you pass `is_reversible: true` |
| `custom(from, to, forward, backward)` | The same, for any number of fields on each side. | the same |

A new field needs a name that the record doesn't have, and a field can be in only one change. So changing a type in place, swapping names or chaining changes takes two plans.

### What you have to do
- Load and replace each record in one transaction, or by compare-and-swap, in the service and in its jobs. Store the whole result, and clear the fields that it leaves out.
- Give the new fields no default in the schema, since it would pass for a value that new code stored.
- List every live copy in `running`, including jobs. An empty list gets `:wait(:no_copy_listed)`, since a failed lookup gives one too. If you've stopped the service, list the phase that it will start in.
- Count only after every copy has reached the phase, and count again after a rollback.
- Count the whole store. **One page of a store can't be told from all of it,** since `count` takes the total from the list. If you read it in pages, get the total from the store itself, and use `tally`.
- If the store really has no records, pass `is_store_empty: true`. Otherwise a step that needs counts gets `:wait(:no_records_counted)`, since a failed query gives an empty list too. So don't work that argument out from the list.
- Once reads have switched, don't let a copy start in `original` or `add_new`. "Limits" says why.

## Going back

You can take a rollout back from any phase, one phase at a time. Once any copy has run the point of no return, do it only with the rollback job and gate, as here.

```stet
import acme/expand_contract { Change, Phase, Plan, Record }

fn main() {
  plan = Plan.new(["mail"], [Change.rename("mail", "email"), Change.add("tier", :text("free"))])

  // This was saved in stop_old_writes, so it has no old fields.
  var store: List<Record> = [Map.of_pairs([("email", :text("a@x")), ("tier", :text("gold"))])]
  var phase = Phase.stop_old_writes

  // See the cost before you start, and decide what you can do without.
  Console.print("at stake: {plan.fields_at_stake(phase, store[0]).join(", ")}")
  accepting: List<Text> = ["tier"]

  while phase != :original {
    for edit stored in store {
      if plan.roll_back(phase, stored, accepting) is some(replacement) { stored = replacement }
    }

    match phase.check_rollback(running: [phase], plan.count_rollback(phase, store, accepting)) {
      :go_back(previous) => phase = previous  // Deploy it to every copy before you go on.
      :wait(reason) => {
        Console.print("wait: {reason}")
        return
      }
    }
  }

  Console.print("stored: {store[0].keys().join(", ")}")
}
```

```text
at stake: tier
stored: mail
```

| To go back from | `roll_back` | The counts must show |
|-|-|-|
| `finished`, `remove_old` | | |
| `stop_old_writes` | | nothing that can't be restored |
| `switch_reads` | restores the old fields | nothing that can't be restored, or needs restoring |
| `backfill` | | |
| `write_both` | | nothing that would lose data |
| `add_new` | clears the new fields | no new fields |

| Call | What it does |
|-|-|
| `plan.rollback_steps(from)` | Lists the phases down to `original`, with what to do in each, including the changes to the schema. |
| `plan.roll_back(phase, stored, accepting)` | Returns the record's replacement, or none if it wouldn't change. Run it over the store. |
| `plan.fields_at_stake(phase, stored, accepting)` | Lists all the new fields of each change that would lose data, in the plan's order. |
| `plan.count_rollback(phase, store, accepting)` | Counts a list of records, in any phase. For a scan, call `plan.tally_rollback(edit counts, stored, accepting)` on each. |
| `phase.check_rollback(running, counts, is_store_empty)` | Returns `:go_back(previous)` or `:wait(reason)`. Each copy must be in this phase or the one before, so you can take back a deployment that's half done. |

"What you have to do" applies here too. Count only once no copy is left in a later phase. Give the old fields no default when you put them back, since it would disagree with the new form, and `read` would refuse the record.

**Restoring** gives what loading and saving the record in `switch_reads` would store, and is refused as they would be. A dropped field that's missing also gets its filler.

**A change would lose data** if its new fields hold values that converting its old form wouldn't give, unless you've accepted that. A stale new form, which disagrees with the old values beside it, is no loss. From `switch_reads` on, a record is judged as restored, if it can be. In `add_new`, `roll_back` refuses such a loss, with `:would_lose_data`.

**`accepting`** lists the fields whose loss you accept, and is empty by default. A change is excused only if all its new fields are listed. Decide before you leave `write_both`, since every save in `add_new` erases the new form.

## Repairing a record

A record may turn up unconverted after reads have switched, as when an unlisted job wrote its old fields. `read` refuses it with `:unconverted`, and that phase's `migrate` won't convert it. Nothing in the record says which form is right, so look at it, and call one of these on that record alone. Each returns its replacement.

| Call | Use it when | It discards | It refuses an only copy in |
|-|-|-|-|
| `plan.repair(phase, stored)` | The new form is right, as when a job set an old field of a record that had been stripped, or the store failed to clear one. | The old values that disagree, which includes the job's edit. From `stop_old_writes` on, all the old values. | the old form (`:only_in_old_form`) |
| `plan.migrate(:backfill, stored)` | The old form is right and whole, as when a job created the record, or edited one that still had both forms. | The new values of each change that disagrees. | the new form (`:only_in_new_form`) |

**The wrong one loses data, with no error.** Say that street and town are merged with "/", a record has only the address "High St/Ely", and a job sets town "Rye". `repair` keeps the address, and discards "Rye", which you can then save in the new form. `migrate(:backfill, stored)` makes the address "Rye", and the street is gone.

`repair` gives what its phase would store on saving the record's new form over it, and is refused as that save would be. So it doesn't give a missing added field its initial value, as backfill does. If one repair is refused for an only copy, don't discard those values: see whether the other repair fits. If both are, fill in the new fields by hand for the old ones that `repair` names, and call it again.

### Other refusals
- **`write` or `migrate` fails with `:unconvertible`.** Correct those values. From `add_new` to `stop_old_writes`, values have to fit both forms, so only text can be split or merged, and new code can't leave out an added field that has an initial value. `add_new` and `stop_old_writes` let a bad value through if the save leaves all of that change's fields as they're stored, so it doesn't block other edits there.
- **`write` or `migrate` fails with `:only_in_new_form`.** The record has new values and no old ones. Once any copy has run `stop_old_writes`, those are likely to be all that's left of the data, so leave them, and move the caller up to the current phase. If you know that they're left over from a rollback, `read` and `write` that record in `add_new`, and pass the result through `migrate(:backfill, …)` before you store it. That discards all its new fields, including added ones.
- **A record counts as `:unconvertible` in `original` or `add_new`.** Ask `fields_at_stake`. If that lists nothing, correct the record's values and save it. Any fields that it lists hold values that the old form doesn't give, such as a column's default or a rollback's leftovers. Remove the default from the schema, and set aside any value that you want. Then `read` and `write` the record in `add_new`, which discards all its new fields, and count again.
- **A record can't be restored.** `roll_back(:switch_reads, stored)` says why. For `:unconvertible`, correct those values and save it. For `:unconverted`, repair it.

## Skipping ahead

Each phase costs a deployment. With `skip_ahead: true`, the gate passes over `backfill` or `remove_old` if your counts show that its job has nothing to do.

```stet
import acme/expand_contract { Change, Phase, Plan, Record }

fn main() {
  plan = Plan.new(["id", "fax"], [Change.drop("fax", :text("n/a"))])
  store: List<Record> = [Map.of_pairs([("id", :int(1)), ("fax", :text("123"))])]

  phase = Phase.write_both
  match phase.check_advance(running: [phase], plan.count(phase, store), skip_ahead: true) {
    :advance(next) => Console.print("deploy {next.name}")
    :wait(reason) => Console.print("wait: {reason}")
  }
}
```

```text
deploy switch_reads
```

| In | If the counts show | It names | That saves a deployment for |
|-|-|-|-|
| `write_both` | every record converted | `switch_reads` | a plan that only drops fields, or a store that's all been saved in both forms |
| `stop_old_writes` | every record converted, and no old fields | `finished` | a plan that only adds fields, or a store that's all been saved without the old form |

The counts have to be of this phase and of every record, with `is_store_empty: true` if there are none. Otherwise nothing is skipped, and `write_both` still goes on to `backfill`. The option is off by default, and the plan's steps stay the same.

**No other phase skips, whatever the counts show,** because its copies go on saving until the deployment is complete. `original` and `add_new` store records that `switch_reads` can't read. `switch_reads` writes the old fields that `finished` drops from the schema, and can't save every record that `finished` may store.

Going back still visits a phase that was skipped. The rollback gate won't take back a skip that's half deployed, so first move the remaining copies up to the skipped phase, or finish the deployment.

## Limits
- **A copy that's too far behind can erase data.** After a restart from an old image, it may meet a record with an only copy in the new form. `write_both` and `backfill` load it without those values, and refuse to save over it. But saves in `original` and `add_new` discard the whole new form, with no error, since there it may be a leftover.
- **A merge can move old values to the wrong fields,** even before the point of no return. Once new code edits the merged text, old code still has all of it, but it's cut at its first separators. If street "Flat 2, High St" and town "Ely" are merged with ", ", and the address is changed to "Flat 2, High St, Rye", old code sees street "Flat 2" and town "High St, Rye". A missing part is enough: if given "Ada", no middle and family "King" are merged, and edited to "Ada Byron", old code sees middle "Byron" and no family. No field is at stake, and neither gate waits.
- **Old values that were erased can only be worked out again from the new ones.** Saves erase them from `stop_old_writes` on, and so does `migrate` in `remove_old`. A zip "02134" that became the number 2134 comes back as "2134", a merged text is cut at its first separators, and a dropped field comes back as its filler, or not at all. Nothing reports that loss, not even the count or `rollback_steps`, since new code would get the same values again.
- **Once reads have switched, a record with no old fields counts as converted,** and the gate advances past it. If an unlisted job creates one, it lacks an added field's initial value, and `switch_reads` refuses to save it until you set that. If such a job clears a record's last old field, new code goes on reading the stale new one.
- **The gates can't tell that counts are out of date,** if they name the right phase. With counts from before you went on and came back, the rollback gate may let `add_new` erase a value. With counts taken while a last copy in `add_new` was still saving, a skip may name `switch_reads`, which can't read what that copy stored.
- **Restoring gives a filler even to a record that never had the field.** The rollback gate waits for that, and afterward the filler can't be told from a real value.
- **With your own conversions, a save that erases one form may stop a neighboring phase from saving.** If `backward` can't take back a value that `forward` gave, then after a save in `stop_old_writes`, `switch_reads` can neither save nor restore that record. Likewise, if `forward` refuses a value that `backward` gave, and you accept that loss, then after a save in `add_new`, `write_both` can't save the record.
- **With `custom`, restoring may leave old fields missing.** If `forward` turns missing fields into the record's new values, it counts as restored already, and `backward` isn't asked to fill them in.

## What's proved, and what's only tested

The rules below are proved for any record and any plan of renames, splits, merges, adds and drops, for calls that return. The laws are in proved.stet and its parts, and the rest are claims on the functions. `stet prove --list-claims` has their exact terms.

A phase's *neighbors* are the ones before and after it, and the other end of a skip. Records carry no version mark, so a change's two forms hold the same data, or *agree*, if the old converts to the new. If the change isn't reversible, they also agree if the new has a value and converts back to the old.

**Plans and changes**
- `Plan.new` accepts just those plans that change some field, whose old fields exist and new ones don't, and that name no field twice.
- Each of the five changes converts values as the table of changes says.
- `steps` lists the phases in order, and marks the point of no return alone. `rollback_steps` lists each phase from the given one down to `original`.
- `read`, `write`, `migrate`, `repair`, `roll_back`, `state_of` and `fields_at_stake` never panic, unless memory runs out.

**Reading and writing**
- Whatever a phase writes, that phase and its neighbors can read. A reader of the same form gets the same record, and a reader of the other gets values that agree with it. Reading the old form never fails.
- A save stores only the forms that the table of phases gives. If it stores both, they agree, and a change that it doesn't touch keeps both forms as they were, if they agreed.
- `write_both` and `backfill` refuse every save over an only copy in the new form, with the migration job's error. If a save there finds none of a change's old fields, and sets none, it keeps that change's new values.
- Otherwise a write is refused only for a field of the wrong form, or for a bad value as "Other refusals" describes.
- After a save, that phase and its neighbors can load the record and save it again, unless a bad value was stored already and left alone. A neighbor that could save the record before still can.
- No save in `add_new` or `write_both` makes a record unconvertible, as `add_new` counts it, or creates one that is.
- Fields that the plan doesn't mention pass through `read`, `write`, `migrate`, `repair` and `roll_back` unchanged.

**Migrating and repairing**
- `migrate` never changes what its phase reads, and no phase's `read` refuses a record that it returns. But code that reads the old form finds no old fields in a stripped one.
- Backfill leaves a record converted, and never overwrites a new form that was right, or that had no old form. It refuses a record only for an only copy, or if a change can't convert it.
- If the gate lets double writing start on counts from `plan.count`, every record that was counted can be loaded and saved again. Backfill gives each just what its old form converts to, whatever its new fields held.
- In `remove_old`, `migrate` strips the old fields from a record that's converted, and from no other.
- `repair` never changes a new field, and its phase can read what it returns. It does nothing if its phase can read the record, refuses an only copy in the old form, and otherwise does what saving the new form would.

**Counting and the gates**
- Except past the first or last phase, each gate moves exactly when at least one copy is listed, all are in a phase that it allows, and the counts show what its table asks for. Counts that it needs must be of this phase and of every record, and of some records unless you pass `is_store_empty`. That argument changes nothing for other counts.
- The rollback gate names the phase before. The forward gate names the next, or skips exactly as "Skipping ahead" says. Skipping never changes whether it waits, or why.
- The forward gate names only a neighbor, which can read whatever the copies that it replaces go on saving. If it names `finished`, those saves store no old fields.
- With counts from `plan.count`, reads switch only when every record is converted, the plan finishes only when none has old fields, and a skipped job would have neither changed nor refused any.
- With counts from `plan.count_rollback`, reads go back only when every record's forms agree, and `roll_back` would neither change nor refuse any.
- A record that isn't converted is unconvertible if a change whose forms disagree can't convert it. In `original` and `add_new`, so is any that has fields at stake, even if its forms agree. No other record is.
- `tally` and `tally_rollback` add one to each count that the record falls under, and to no other.

**Going back**
- Say that a record is restored, the gate lets double writing stop, and the record is cleared and backfilled again. New code then gets the same values, in every field that you didn't accept. If you accepted none, neither clearing nor backfill refuses it.
- Old code may save a converted record on the way. If it leaves a change's fields alone, backfill gives that change the same new values, or refuses the record. The one exception is a loss that you accepted, in a save from `add_new` down.
- `roll_back` never changes what its phase reads, and a second run finds nothing to do. It restores, clears and refuses just as "Going back" says.
- `fields_at_stake` lists the new fields of just those changes that would lose data. From `switch_reads` on, they're the ones that `write_both` will find once the record is restored.
- The point of no return isn't too late. If an earlier phase saves a record, it reads the same record after going back to the old form and backfilling again. Before it, `migrate` leaves the old form alone, and adds nothing that can't be worked out from that.
- Nor is it too early. If it's `switch_reads`, that phase accepts two records that old code can't tell apart. If it's `stop_old_writes`, every save there erases the old form.

### Where the proofs stop
- Each is about one record, or one count of the store. They can't see whether you replace records atomically, list every copy, count the whole store, or count at the right time.
- They cover code that loads and saves through the plan, which only `original` may do without.
- They don't say that old code gets its earlier values again after going back. See "Limits".
- They hold for `convert` and `custom` too, but take your conversions as given. A write is also refused if those can't give it both forms, and a neighbor that could save a record may no longer be able to. A call may panic, and the point of no return may be too early.

### Only tested
- That `convert` and `custom` pass the right values to the right conversion, and aren't reversible by default.
- Whole rollouts and rollbacks with two phases saving at once, including skips and original code that doesn't use the plan, against hand-written models. The proofs take one job or one save at a time.
- Two neighbors that take turns editing a record, with good and bad values, against a hand-written list of what fits.
- The exact numbers from `count` and `count_rollback`. The proofs say that every record is counted, and when the counts that the gates look at are zero.
- Which error a refused plan gets, which fields a refusal names, which error a restore or a repair gets when its save is refused, the order of the fields at stake, which reason a gate gives, and all wording.
- That the examples above print what's shown, and that they and the demo work in a program that has added the package.

### Checked at run time
- A change that you call reversible is held to that on each write in `switch_reads` or `stop_old_writes` that creates a record or changes those fields, which is refused if the old form can't hold it.
- A few mistakes in calling code panic: an empty separator, a split or a merge with no parts, a negative count, and a custom conversion that returns the wrong number of items.
