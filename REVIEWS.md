# Reviews

## 2027-01-07, at b760155
**No bug found.** All of this was tried from a program that had added the package:
- 30,000 random plans of up to three changes (the five built-in ones, and a lossy `convert`). Each took 1,500 random steps forward and back through both gates, with skips and two phases saving at once. No read was refused, nor any save that edited nothing. What a reader saw changed only by an edit, an accepted loss, a filler or the erasing of the old form.
- Missing, empty and non-text values, and separators that overlap themselves or aren't ASCII.
- Plans that swap, chain or repeat a name, the largest counts, an empty store, and skipping from each phase.
- 100,000 changes or parts, a text of 10 million separators, and a separator of 20,000 bytes. Times grew about in step with size, and the slowest call took 0.2 s. Calls on a small record took under a microsecond.

### For the owner to decide
README.md or NOTES.md allows each of these, but each could hurt a user. The worst is first.

1. **A merge can move old values to the wrong fields before the mark.** Merge given, middle and family with " ", and store given "Ada" and family "King". In `switch_reads`, change the name to "Ada Byron". Old code now sees middle "Byron" and no family. The mark is still ahead, no field is at stake, and the rollback gate doesn't wait. No part has to hold the separator, as one does in README.md's example. Should a merge of several fields put the mark on `switch_reads`?
2. **One old field that's written late strands a record, and the nearest advice erases it.** Split name into first and last, and drop fax. In `stop_old_writes`, an unlisted job sets fax on the stored first "Ada", last "King". `read`, `roll_back` and `remove_old`'s `migrate` refuse the record, and both gates wait. README.md's repair, `migrate(:backfill, stored)`, fails with `:only_in_new_form`. Its only advice for that error, which is meant for a rollback's leftovers, is to read and write in `backfill`. That stores the fax alone, and the name is gone. Should there be a repair that takes the new form to be right?
3. **Going back puts a filler in records that never had the field.** Drop fax with the filler "n/a", and store id 2 with no fax. In `switch_reads`, which is before the mark, the rollback gate waits until the job has stored fax "n/a". Nothing had been erased, and the filler can't be told from a real value afterward. Should the gate insist on it?
4. **Once reads have switched, a record with no old fields is never questioned.** Rename mail to email, and add tier with the initial value "free". In `switch_reads`, an unlisted job creates id 9 with no mail. It's read with no tier, saving it unchanged is refused, and the gate advances all the way to `finished`. If that job clears a record's mail instead, new code goes on reading the stale email. Should a missing added field, at least, count as unconverted?
5. **A rollback reports no loss where old values are gone.** After a save in `stop_old_writes`, a dropped fax "x123" comes back as "n/a", a converted zip "02134" as "2134", and item 1's family "King" as a middle name. The count's `would_lose_data` is 0 for the fax. README.md warns of this, but `rollback_steps` doesn't. Should it?
6. **With your own conversion, a save that edits nothing can block a neighbor.** Convert a text to a number, with a `backward` that refuses negative numbers, and store "-5". `switch_reads` can save that record until `stop_old_writes` has saved it once. Then it's refused, and the rollback gate waits. Should `write_both` refuse a value that can't be taken back?
7. **The gate skips from fewer phases than the ticket asks.** Even with an empty store, it names the next phase from `original`, `add_new` and `switch_reads`. That's the open question in NOTES.md, and its reasons hold.

## 2027-01-07, at 81108d4
**No bug found.** This review looked where the first didn't, again from a program that had added the package:
- 50,000 random plans of one or two `custom` changes, with up to two fields on each side. The conversions were random tables, so they could be lossy or partial, fill in missing fields, or be wrongly called reversible. Each plan took 1,500 steps through both gates, with skips, accepted losses and two phases saving at once. No read was refused or differed from a model. A save that edited nothing, or a job, was refused only after the record had been stored without one of its forms (items 6 and 13).
- Two plans in a row, to change a type in place and to swap names. Two plans at once on one record, in all 64 pairs of phases.
- Scans by `tally` and `tally_rollback`, which matched the counts. Both over 5 million records took 2.7 s. Separators of up to 100,000 bytes that nearly match all through a 4 MB text took at most 4 ms.
- A plan as a constant, one used by eight tasks, and one record passed as both arguments of `write`. A release printed the same as `stet run`.
- Lapses in README.md's "What you have to do", and stores that fill in or keep values by themselves.

### For the owner to decide
README.md or NOTES.md allows each of these, but each could hurt a user. The worst is first, and the numbers go on from the list above. Unless an item gives a plan, it renames mail to email, and adds tier with the initial value "free".

8. **A copy that's too far behind erases the only copy of a value, with no error.** Store id 1, email "a@x", tier "gold", as `stop_old_writes` does. A copy in `write_both` or `backfill` reads it with no mail, and saving it unchanged drops the email. One in `original` or `add_new` drops the tier too. A restart from an old image is enough, since it asks no gate. `migrate` refuses the same record. README.md uses this save to discard leftovers, but should an ordinary save refuse it?
9. **A count of an empty list opens both gates.** `count` and `count_rollback` take the total from the list, so a failed query, or just its first page, looks like the whole store. With an empty list, the gates go on to `finished` and back to `original`, whatever is stored. Forward, the old fields are dropped from the schema unconverted. Back, it leads to item 8. An empty list of copies is refused for this very reason. Should these calls take the total, or an empty store have to be confirmed?
10. **README.md's repair of an unconverted record can succeed, and lose data.** In item 2 it's refused, but here nothing warns. Merge street and town with "/", and strip a record to address "High St/Ely". An unlisted job sets town "Rye". `migrate(:backfill, stored)` then stores address "Rye", and the street is gone. Likewise, if a store fails to clear mail "a@x" when `stop_old_writes` saves email "b@x", the repair puts "a@x" back. Should README.md say when the old form mustn't be taken as right?
11. **A default in the schema silently replaces an added field's initial value.** Add is_active with the initial value true, and make room for it with a column that defaults to false. Every record counts as converted, backfill changes none, and the plan finishes with every user inactive. README.md warns against defaults only for old fields that are put back. Should the step for `add_new` warn too, or its count question a value that no save could have stored yet?
12. **The gates accept counts that are out of date.** Take a rollback count in `write_both`, go on to `switch_reads`, set tier to "gold", and come back. With the earlier count the gate goes back, and a save in `add_new` erases the tier. A fresh count makes it wait. Skipping adds a case: count in `write_both`, and let a last copy in `add_new` save a record. The gate names `switch_reads`, which can't read that record. Without the option it names `backfill`. Should counts name the deployment that they were taken in?
13. **An accepted loss can leave a record that can't be saved.** Convert a switch of "on" or "off" to a state, with a `backward` that turns any other state into "unknown", which `forward` refuses. `switch_reads` stores state "paused". Accept that loss, and go back. Once `add_new` has saved the record, its neighbor `write_both` refuses to. This is item 6 in the other direction. Should `switch_reads` refuse old values that can't be converted again?
14. **Restoring can leave an old field missing that `backward` would have filled.** Replace status by is_active with `custom`. `forward` gives true for "A" or a missing status, and `backward` gives "A" for true. Strip a record whose status was "A". It counts as restored already, the gate goes back, and old code finds no status. A new record with the same value gets "A". Should restoring call `backward` wherever all of a change's old fields are missing, as it gives a dropped field its filler?
