# expand_contract

A live service can't rename or split a field in one move while older copies of it are running. This Stet package plans the change as phases, supplies the record adapters for each, and decides from your record counts when to advance. It does no input or output, so it works with any store.

Add it with `stet add PATH acme/expand_contract`, under a scope of your choice.

```stet
import acme/expand_contract { Change, Counts, Phase, Plan, Record }

fn main() {
  // The fields that a record has today, and the changes to make.
  plan = Plan.new(["id", "name"], [Change.split("name", into: ["first", "last"], separator: " ")])
  Console.print("{plan}")

  // Each copy of the service knows its phase, and loads and saves through the adapters.
  phase = Phase.backfill
  var stored: Record = Map.of_pairs([("id", :int(1)), ("name", :text("Ada Byron"))])
  var user = plan.read(phase, stored)
  user["name"] = :text("Ada King")
  stored = plan.write(phase, user, replacing: stored)
  Console.print(stored.keys().join(" "))  // id name first last

  // Before you deploy the next phase, ask.
  counts = Counts { phase, total: 900, unconverted: 2, both_forms: 898 }
  match phase.check_advance(running: [phase, phase], counts) {
    :advance(next) => Console.print("deploy {next.name}")
    :wait(reason) => Console.print("{reason}")  // 2 records left to convert
  }
}
```

demo/main.stet takes a small table through every phase.

## The phases

| Phase | Reads | Writes | `migrate` | To leave it, the counts must show |
|-|-|-|-|-|
| `original` | old | old | | |
| `add_new` | old | old | | nothing unconvertible |
| `write_both` | old | both | | |
| `backfill` | old | both | converts | every record converted |
| `switch_reads` | new | both | | every record converted |
| `stop_old_writes` | new | new | | every record converted |
| `remove_old` | new | new | strips old fields | every record converted, and no old fields |
| `finished` | new | new | | |

Your code works with records in the form that its phase reads. `plan.point_of_no_return()` is the first phase from which going back to the old form would lose data. That's `stop_old_writes` if every change is reversible, and otherwise `switch_reads`.

## The changes

| `Change.` | What it does | Reversible |
|-|-|-|
| `rename(from, to)` | Moves a value. | yes |
| `split(from, into, separator)` | Cuts a text. The last field takes the rest. | no, unless it's into one field |
| `merge(from, into, separator)` | Joins the texts that are present. | yes |
| `add(field, initial)` | Adds a field, with an optional value for existing records. | no |
| `drop(field, filler)` | Removes a field, with an optional value for old code to see in new records. | yes |
| `convert(from, to, forward, backward)` | Replaces a field, by your own `fn(Value) -> Value?` each way. | if you pass `is_reversible: true` |
| `custom(from, to, forward, backward)` | The same, for any number of fields on each side. | the same |

A change is reversible if the old form can hold everything that the new form can. A `Record` is a Map from field names to a `Value`, which is `:text`, `:int`, `:bool` or `:other` bytes. Leave a NULL out of it.

## The calls

| Call | What it does |
|-|-|
| `plan.steps()` | Lists the phases, with instructions and the mark. Printing the plan shows the same. |
| `plan.read(phase, stored)` | Returns the record as that phase sees it. |
| `plan.write(phase, record, replacing)` | Returns the whole record to store. `replacing` is what's stored now, or none. |
| `plan.migrate(phase, stored)` | Returns the record's replacement, or none if it needs none. Run it over the store. |
| `plan.count(phase, store)` | Counts a list of records. For a scan, call `plan.tally(edit counts, stored)` on each. |
| `plan.state_of(phase, stored)` | Says which count a record falls under. |
| `phase.check_advance(running, counts)` | Returns `:advance(next)` or `:wait(reason)`. |

Each call on a record takes about a microsecond or two for a handful of fields.

## What you have to do
- Load and replace each record in one transaction, or by compare-and-swap, in the service and in the migration job. Store the whole result, and clear the fields that it leaves out.
- List every live copy and job in `running`. Count only after they've all reached the phase, and count again after a rollback.
- Go back one phase at a time, and never to a phase that reads the old form once any copy has run the point of no return.
- If `migrate` fails with `:unconvertible`, correct that record's values. If it fails with `:only_in_new_form`, the record has new values and no old ones. Where those are left over from a rollback, `read` and `write` it in `backfill` to discard them.

## What's proved
These hold for any record and any plan of the first five kinds of change, for calls that return. The laws are in proved.stet, and the rest are claims on the functions.

- Whatever a phase writes, that phase and its neighbors can read. A reader of the same form gets the same record, and a reader of the other gets values that agree with it under the change's conversions. A write is refused only if it has a field of the wrong form, or its other form can't be worked out.
- The gate advances one phase at a time, and only when every listed copy is in the current one. It lets reads switch only if the counts are for this phase, add up to the total, and show nothing unconverted. With counts from `plan.count`, every record is then converted, and at `finished` none has old fields. A store that's ready is never held up.
- Before the point of no return, no write adds anything to the new form that can't be worked out again from the old. For a reversible change in `switch_reads`, that's because each write checks it, and is refused otherwise.
- While both forms are written, saving a converted record without touching a change's fields leaves both of its forms as they were.
- `migrate` never changes what its phase reads. Backfill leaves a record converted, and never overwrites a new form that was right, or that had no old form. Old fields are stripped only from a converted record.
- Fields that the plan doesn't mention pass through `read`, `write` and `migrate` unchanged.

The proofs take the conversions as given, apart from a rename's. These are only tested:

- The values that split, merge, add and drop produce, and plans that use your own conversions.
- That the mark isn't too early, by an example of loss for each built-in change.
- Whole rollouts, with two phases running at once and with rollbacks, against a hand-written model.
- Which plans are refused, when `migrate` refuses a record, telling unconvertible records from unconverted ones, the wait before `write_both`, and the plan's wording.

A few mistakes in calling code panic: an empty separator, a split or a merge with no parts, a negative count, and a custom conversion that returns the wrong number of items.
