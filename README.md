# expand_contract

A live service can't rename or split a field in one move while older copies of it are running. This Stet package plans the change as phases, supplies the record adapters for each, and decides from your record counts when to advance, or to go back. It does no input or output, so it works with any store.

Add it with `stet add PATH acme/expand_contract`, under a scope of your choice.

```stet
import acme/expand_contract { Change, Counts, Phase, Plan, Record }

fn main() {
  // The fields that a record has today, and the changes to make.
  plan = Plan.new(["id", "name"], [Change.split("name", into: ["first", "last"], separator: " ")])
  Console.print("{plan}")

  // Each copy of the service knows its phase, and loads and saves through the adapters.
  phase = Phase.backfill
  var stored: Record = Map.of_pairs([("id", :int(1)), ("name", :text("Ada Byron"))])
  var user = plan.read(phase, stored)
  user["name"] = :text("Ada King")
  stored = plan.write(phase, user, replacing: stored)
  Console.print(stored.keys().join(" "))  // id name first last

  // Before you deploy the next phase, ask.
  counts = Counts { phase, total: 900, unconverted: 2, both_forms: 898 }
  match phase.check_advance(running: [phase, phase], counts) {
    :advance(next) => Console.print("deploy {next.name}")
    :wait(reason) => Console.print("{reason}")  // 2 records left to convert
  }
}
```

demo/main.stet takes a small table through every phase.

## The phases

| Phase | Reads | Writes | `migrate` | To leave it, the counts must show |
|-|-|-|-|-|
| `original` | old | old | | |
| `add_new` | old | old | | nothing unconvertible |
| `write_both` | old | both | | |
| `backfill` | old | both | converts | every record converted |
| `switch_reads` | new | both | | every record converted |
| `stop_old_writes` | new | new | | every record converted |
| `remove_old` | new | new | strips old fields | every record converted, and no old fields |
| `finished` | new | new | | |

Your code works with records in the form that its phase reads. `plan.point_of_no_return()` is the first phase from which going back to the old form, without the rollback job and gate, would lose data. That's `stop_old_writes` if every change is reversible, and otherwise `switch_reads`.

**Values have to fit both forms from `add_new` to `stop_old_writes`,** including those two. They store only one form, but run beside a phase that writes both. So `add_new` refuses what `write_both` would refuse in a new record, and `stop_old_writes` what `switch_reads` would, with the same error. They skip a change if the save replaces a record and leaves all of that change's fields as they're stored, or still missing. So a bad value from `original` or `remove_old` doesn't block other edits there.

**A copy that's too far behind,** as after a restart from an old image, may meet a record in which a change that isn't converted has new values and no old ones. `write_both` and `backfill` load it without those values, and refuse to save anything over it, with `:only_in_new_form`. The limit: **saves in `original` and `add_new` still discard the whole new form, with no error,** since there it may be a leftover. So don't let a copy start in those phases once reads have switched.

## The changes

| `Change.` | What it does | Reversible |
|-|-|-|
| `rename(from, to)` | Moves a value. | yes |
| `split(from, into, separator)` | Cuts a text. The last field takes the rest. | no, unless it's into one field |
| `merge(from, into, separator)` | Joins the texts that are present. | yes |
| `add(field, initial)` | Adds a field, with an optional value for existing records. | no |
| `drop(field, filler)` | Removes a field, with an optional value for old code to see in new records. | yes |
| `convert(from, to, forward, backward)` | Replaces a field, by your own `fn(Value) -> Value?` each way. | if you pass `is_reversible: true` |
| `custom(from, to, forward, backward)` | The same, for any number of fields on each side. | the same |

A merge has one limit: once new code edits the merged text, old code still has all of it, but may find it in other parts. Nothing can tell where an edited text should be cut, so it's cut at its first separators. Say that street "Flat 2, High St" and town "Ely" are merged with ", ", and new code changes the address to "Flat 2, High St, Rye". Old code then sees street "Flat 2" and town "High St, Rye".

A change is reversible if the old form can hold everything that the new form can. A `Record` is a Map from field names to a `Value`, which is `:text`, `:int`, `:bool` or `:other` bytes. Leave a NULL out of it. A `Value` may hold someone's data, so it doesn't print by itself. Match on it, as the demo does.

## The calls

| Call | What it does |
|-|-|
| `plan.steps()` | Lists the phases, with instructions and the mark. Printing the plan shows the same. |
| `plan.read(phase, stored)` | Returns the record as that phase sees it. |
| `plan.write(phase, record, replacing)` | Returns the whole record to store. `replacing` is what's stored now, or none. |
| `plan.migrate(phase, stored)` | Returns the record's replacement, or none if it needs none. Run it over the store. |
| `plan.repair(phase, stored)` | Returns the replacement for a record that the phase can't read, or none if it can. See "Repairing a record". |
| `plan.count(phase, store)` | Counts a list of records. For a scan, call `plan.tally(edit counts, stored)` on each. |
| `plan.state_of(phase, stored)` | Says which count a record falls under. |
| `phase.check_advance(running, counts, skip_ahead, is_store_empty)` | Returns `:advance(next)` or `:wait(reason)`. |

Each call on a record takes about a microsecond or two for a handful of fields.

## Skipping ahead

Each phase costs a deployment. With `skip_ahead: true`, the gate passes over `backfill` or `remove_old` if your counts show that its job has nothing to do.

```stet
import acme/expand_contract { Change, Phase, Plan, Record }

fn main() {
  plan = Plan.new(["id", "fax"], [Change.drop("fax", :text("n/a"))])
  store: List<Record> = [Map.of_pairs([("id", :int(1)), ("fax", :text("123"))])]

  phase = Phase.write_both
  match phase.check_advance(running: [phase], plan.count(phase, store), skip_ahead: true) {
    :advance(next) => Console.print("deploy {next.name}")  // deploy switch_reads
    :wait(reason) => Console.print("{reason}")
  }
}
```

| In | If the counts show | It names | That saves a deployment for |
|-|-|-|-|
| `write_both` | every record converted | `switch_reads` | a plan that only drops fields, or a store whose records have all been saved in both forms |
| `stop_old_writes` | every record converted, and no old fields | `finished` | a plan that only adds fields, or a store whose records have all been saved without the old form |

The counts have to be of this phase, and add up to the total. If that's zero, you also have to pass `is_store_empty: true`. Otherwise nothing is skipped, and `write_both` still needs none to go on to `backfill`. The option is off by default, and never changes whether the gate waits, or why. The plan still lists all eight phases, with the same mark.

**No other phase skips, whatever the counts show,** because its copies go on saving until the deployment is complete. `original` and `add_new` store records that `switch_reads` can't read. `switch_reads` writes the old fields that `finished` drops from the schema, and can't save every record that `finished` may store.

Going back is still one phase at a time, through any that was skipped. To take back a skip that's half deployed, first move the remaining copies up to the phase that was skipped, or finish the deployment.

## Going back

You can take a rollout back from any phase, one phase at a time.

```stet
import acme/expand_contract { Change, Phase, Plan, Record }

fn main() {
  plan = Plan.new(["mail"], [Change.rename("mail", "email"), Change.add("tier", :text("free"))])

  // This was saved in stop_old_writes, so it has no old fields.
  var store: List<Record> = [Map.of_pairs([("email", :text("a@x")), ("tier", :text("gold"))])]
  var phase = Phase.stop_old_writes
  for step in plan.rollback_steps(from: phase) {
    Console.print("{step.phase.name}: {step.instruction}")
  }

  // See the cost before you start, and decide what you can do without.
  Console.print(plan.fields_at_stake(phase, store[0]).join(" "))  // tier
  accepting: List<Text> = ["tier"]

  while phase != :original {
    for edit stored in store {
      if plan.roll_back(phase, stored, accepting) is some(replacement) { stored = replacement }
    }

    match phase.check_rollback(running: [phase], plan.count_rollback(phase, store, accepting)) {
      :go_back(previous) => phase = previous  // Deploy it to every copy before you go on.
      :wait(reason) => {
        Console.print("{reason}")
        return
      }
    }
  }

  Console.print(store[0].keys().join(" "))  // mail
}
```

| To go back from | `roll_back` | The counts must show |
|-|-|-|
| `finished`, `remove_old` | | |
| `stop_old_writes` | | nothing that can't be restored |
| `switch_reads` | restores the old fields | nothing that can't be restored, or needs restoring |
| `backfill` | | |
| `write_both` | | nothing that would lose data |
| `add_new` | clears the new fields | no new fields |

| Call | What it does |
|-|-|
| `plan.rollback_steps(from)` | Lists the phases down to `original`, with what to do in each, including the changes to the schema. |
| `plan.roll_back(phase, stored, accepting)` | Returns the record's replacement, or none if it wouldn't change. Run it over the store. |
| `plan.fields_at_stake(phase, stored, accepting)` | Lists all the new fields of each change that would lose data, in the plan's order. |
| `plan.count_rollback(phase, store, accepting)` | Counts a list of records, in any phase. For a scan, call `plan.tally_rollback(edit counts, stored, accepting)` on each. |
| `phase.check_rollback(running, counts, is_store_empty)` | Returns `:go_back(previous)` or `:wait(reason)`. Each copy must be in this phase or the one before, so you can take back a deployment that's half done, unless it skipped a phase. |

**Restoring** gives what loading and saving the record in `switch_reads` would store, and is refused as they would be. A dropped field that's missing also gets its filler, even if the record never had that field.

**A change would lose data** if its new fields hold a value, converting its old form wouldn't give exactly those fields, and it's either converted or has no old values. So a stale new form is no loss. From `switch_reads` on, a record is judged as restored, if it can be, and otherwise as stored. In `add_new`, `roll_back` refuses such a record with `:would_lose_data`.

**`accepting`** lists the fields whose loss you accept, and is empty by default. A change is excused only if all its new fields are listed. Decide before you leave `write_both`, since every save in `add_new` erases the new form.

**The limit: old values that were erased can only be worked out again from the new ones, and the count can't see that loss.** Saves erase them from `stop_old_writes` on, and so does `migrate` in `remove_old`. A zip "02134" that was converted to the number 2134 comes back as "2134", a merged text is cut at its first separators, and a dropped field comes back as its filler, or not at all. None of those is at stake, since new code would get the same values again.

## What you have to do
- Load and replace each record in one transaction, or by compare-and-swap, in the service and in the migration job. Store the whole result, and clear the fields that it leaves out.
- List every live copy and job in `running`. An empty list gets `:wait(:no_copy_listed)`, since a failed lookup gives one too. If you've stopped the service, list the phase that it will start in.
- Count the whole store. **One page of a store can't be told from all of it,** since `count` and `count_rollback` take the total from the list. If you read it in pages, get the total from the store itself, and use `tally` or `tally_rollback`.
- If the store really has no records, pass `is_store_empty: true` to the gate. Otherwise a step that needs counts gets `:wait(:no_records_counted)`, after any other reason about them, since a failed query gives an empty list too. So don't work that argument out from the list. It changes nothing for other counts.
- Count only after every copy has reached the phase, and count again after a rollback. To go back, count only once no copy or job is left in a later phase.
- Go back one phase at a time. Once any copy has run the point of no return, do it only through `check_rollback`.
- Give the new fields no default in the schema, since it would pass for a value that new code stored. Give the old ones none when you put them back, since it would disagree with the new form, and `read` would refuse the record.
- If a record can't be restored, `roll_back(:switch_reads, stored)` says why. For `:unconvertible`, correct those values and save it. For `:unconverted`, repair it.
- If a record counts as `:unconvertible` in `original` or `add_new`, ask `fields_at_stake`. If that lists nothing, correct the record's values and save it in that phase. Any fields that it lists hold values that the old form doesn't give, such as a column's default or a rollback's leftovers. Remove the default from the schema, and copy out any value that you want. Then `read` and `write` the record in `add_new`, which discards all its new fields, and count again.
- If `migrate` fails with `:unconvertible`, correct that record's values.
- If `migrate` or `write` fails with `:only_in_new_form`, the record has new values and no old ones. Once any copy has run `stop_old_writes`, those are likely to be the only copy, so leave them, and move the caller up to the current phase, or use `repair` if you were repairing the record. If you know that they're left over from a rollback, `read` and `write` that record in `add_new`, and pass the result through `migrate(:backfill, …)` before you store it. That discards all its new fields, including added ones.

## Repairing a record

A record may turn up unconverted after reads have switched, as when an unlisted job wrote its old fields. `read` refuses it, and that phase's `migrate` won't convert it. Nothing in the record says which form is right, so look at it, and call one of these on that record alone.

| Call | Use it when | It discards | It's refused if a change that isn't converted has |
|-|-|-|-|
| `plan.repair(phase, stored)` | The new form is right, as when a job set an old field of a record that had been stripped, or the store failed to clear one. | The old values that disagree, which includes the job's edit. From `stop_old_writes` on, all the old values. | old values and no new ones (`:only_in_old_form`) |
| `plan.migrate(:backfill, stored)` | The old form is right and whole, as when a job created the record, or edited one that still had both forms. | The new values of each change that disagrees. | new values and no old ones (`:only_in_new_form`) |

Say that street and town are merged with "/", a record has only the address "High St/Ely", and a job sets town "Rye". `repair` keeps the address, and discards "Rye", which you can then save in the new form. `migrate(:backfill, stored)` makes the address "Rye", with no error, and the street is gone.

`repair` gives what its phase would store on saving the record's new form over it, and is refused as that save would be. So it doesn't give a missing added field its initial value, as backfill does. If one repair is refused for an only copy, don't discard that copy: see whether the other repair fits. If both are, fill in the new fields by hand for the old ones that `repair` names, and call it again.

## What's proved
These hold, for calls that return, for any record and any plan of the five built-in changes: rename, split, merge, add and drop. They hold for your own conversions too, with the exceptions under "Where the proofs stop". The laws are in proved.stet and its six parts, and the rest are claims on the functions.

A phase's *neighbors* are the ones before and after it, and the other end of a skip. A change's two forms *agree* if the old converts to the new. If it isn't reversible, they also agree if the new has a value and converts back to the old. A record is *converted* if its forms agree for every change. Once reads have switched, any record with no old fields counts as converted, even one that lacks an added field.

**Reading and writing**
- Whatever a phase writes, that phase and its neighbors can read. A reader of the same form gets the same record, and a reader of the other gets the same data:
  - A renamed field has the same value.
  - For a split or a merge, the whole text is the parts that are present, even empty ones, joined by the separator. A text is cut at its first separators.
  - An added field starts at its initial value, and a dropped one gets its filler in a new record.
- `write_both` and `backfill` refuse every save over a record that backfill refuses as an only copy, with the same error. If a save there finds none of a change's old fields, and sets none, it keeps that change's new values.
- Otherwise a write is refused only for a field of the wrong form or, from `add_new` to `stop_old_writes`, for a bad value. That's something to split or join that isn't text, or a missing added field that has an initial value.
- `add_new` and `stop_old_writes` never refuse a bad value if the save leaves all of that change's fields as they're stored.
- After a save, that phase and its neighbors can load the record and save it again. The one exception is a bad value that was stored already, and that `add_new` or `stop_old_writes` left alone. It still stops a neighbor that writes both forms. A neighbor that could save the record before still can.
- No save in `add_new` or `write_both` makes a record unconvertible, as `add_new` counts it, or creates one that is.
- A save stores no new field before `write_both`, and no old field from `stop_old_writes` on. In the phases between, it leaves the record converted.
- While both forms are written, a save that doesn't touch a change's fields leaves both of its forms as they were, if they agreed.
- Fields that the plan doesn't mention pass through `read`, `write` and `migrate` unchanged.
- `read`, `write`, `migrate`, `repair` and `state_of` never panic, unless memory runs out.

**Migrating**
- `migrate` never changes what its phase reads, and no phase's `read` refuses a record that it returns. But code that reads the old form finds no old fields in one that `remove_old` has stripped.
- Backfill leaves a record converted, and never overwrites a new form that was right, or that had no old form. It refuses a record only if it would have to erase such a form (`:only_in_new_form`), or if a change can't convert it (`:unconvertible`).
- Until double writing starts, the new fields may hold anything, such as a default or a leftover. If the gate lets it start on counts from `plan.count`, backfill accepts each record as it was counted, and leaves it with just what its old form converts to. So an added field has its initial value.
- In `remove_old`, `migrate` strips the old fields from a record that's converted, and from no other.

**Repairing**
- `repair` never changes a new field, or one that the plan doesn't mention, and its phase can read what it returns.
- It does nothing if its phase can read the record. Otherwise it refuses one in which a change that isn't converted has old values and no new ones (`:only_in_old_form`). For any other, it gives what saving the new form would store, or is refused if that save would be.

**The gate, going forward**
- It advances only when at least one copy is listed, and all of them are in the current phase. Then it always advances if the counts show what the table of phases asks for, except from `finished`. Where it asks for any, counts of no records aren't enough without `is_store_empty`.
- It names the next phase, except that with `skip_ahead` it skips exactly when the table under "Skipping ahead" says. The option never changes whether it waits, or the reason.
- Without `is_store_empty`, neither gate takes a step that needs counts, or skips, on counts of no records. Passing it changes neither gate's answer for any other counts.
- With counts from `plan.count`, a skipped phase's `migrate` would have neither changed nor refused any record.
- It names only a neighbor, which can read whatever the copies that it replaces go on saving. If it names `finished`, those saves store no old fields.
- It lets double writing start only if the counts are for this phase, add up to the total, and show nothing unconvertible. With counts from `plan.count`, every record can then be loaded and saved again.
- It lets reads switch only if such counts also show nothing unconverted. With counts from `plan.count`, every record is then converted, and at `finished` none has old fields.
- `tally` adds one to the count that `state_of` names.
- A record that isn't converted is unconvertible if any change whose forms disagree can't convert it. In `original` and `add_new`, so is any record that has fields at stake, with no loss accepted. No other record is.

**Going back**
- Say that a record is restored, the gate lets double writing stop, and the record is cleared and backfilled again. New code then gets the same values, in every field that you didn't accept. If you accepted none, neither clearing nor backfill refuses it.
- Old code may save a converted record on the way. If it leaves a change's fields alone, backfill gives that change the same new values, or refuses the record. The one exception is a loss that you accepted, in a save from `add_new` down.
- With counts from `plan.count_rollback`, reads go back only when every record's forms agree, and `roll_back` would neither change nor refuse any.
- `roll_back` never changes what its phase reads, and a second run finds nothing to do. It does nothing outside `switch_reads` and `add_new`.
- In `switch_reads` it refuses just the records that couldn't be loaded and saved there, and gives the rest the old values that a save would, or else the filler. In `add_new` it refuses just those with fields at stake, and clears the rest.
- The fields at stake are the new fields of each change that would lose data, as "Going back" defines that, unless you accepted them all. From `switch_reads` on, they're the ones that `write_both` will find once the record is restored.
- `tally_rollback` adds one to each count that the record falls under, and to no other.
- The gate goes back one phase, exactly when a copy is listed, each is in this phase or the one before, and the counts show what the table under "Going back" asks for. Where it asks for any, they must be of this phase and of every record, and there must be some records unless you pass `is_store_empty`.
- `rollback_steps` lists each phase from the given one down to `original`.
- `roll_back` and `fields_at_stake` never panic, unless memory runs out.

**The point of no return**
- It isn't too late. If a phase before the mark saves a record, that phase reads the same record after going back to the old form and backfilling again. Before the mark, `migrate` leaves the old form alone, and adds nothing that can't be worked out from that.
- It isn't too early. If it's `switch_reads`, there are two records which that phase accepts and old code can't tell apart. If it's `stop_old_writes`, every save there erases the old form.
- `steps` lists the phases in order, and marks that one alone.

**Plans**
- `Plan.new` accepts just those plans that change some field, whose old fields exist and new ones don't, and that name no field twice.

### Where the proofs stop
- Each is about one record, or one count of the store. They can't see whether you replace records atomically, list every copy, count the whole store, or count again after a rollback.
- They cover code that uses the adapters, which only `original` may do without.
- The rules about going back don't say that old code gets its earlier values again. Once new code has edited a merged text, old code may find it in other parts, even before the mark. Old values that were erased are only worked out again from the new ones.
- For `convert` and `custom`, they take your conversions as given:
  - "The same data" means only that the two forms agree.
  - A write is also refused if your conversions can't give it both forms.
  - A call may panic, and the mark may be too early.
  - A save that erases the other form may stop a neighbor that could save the record before. If `backward` can't take back a value that `forward` gave, then after a save in `stop_old_writes`, `switch_reads` can neither save nor restore that record.

### Only tested
- That `convert` and `custom` pass the right values to the right conversion, and aren't reversible by default.
- Whole rollouts, with two phases running at once, skips, rollbacks and original code that has no adapters, against a hand-written model.
- Whole rollbacks through the gate and forward again, with two phases saving all along, against a hand-written model. The proofs take one job or one save at a time.
- The exact numbers from `count` and `count_rollback`. The proofs say that every record is counted, and when the counts that the gates look at are zero.
- Two neighbors that take turns editing a record, with good and bad values, against a hand-written list of what fits.
- That the examples above and the demo work in a program that has added the package.
- Which error a refused plan gets, which fields a refusal names, which error a restore or a repair gets when its save is refused, the order of the fields at stake, which reason a gate gives, and all wording.

### Checked at run time
- A change that you call reversible is held to that on each write in `switch_reads` or `stop_old_writes` that creates a record or changes those fields, which is refused if the old form can't hold it.
- A few mistakes in calling code panic: an empty separator, a split or a merge with no parts, a negative count, and a custom conversion that returns the wrong number of items.
