# Reviews

## 2027-01-07, at b760155
**No bug found.** All of this was tried from a program that had added the package:
- 30,000 random plans of up to three changes (the five built-in ones, and a lossy `convert`). Each took 1,500 random steps forward and back through both gates, with skips and two phases saving at once. No read was refused, nor any save that edited nothing. What a reader saw changed only by an edit, an accepted loss, a filler or the erasing of the old form.
- Missing, empty and non-text values, and separators that overlap themselves or aren't ASCII.
- Plans that swap, chain or repeat a name, the largest counts, an empty store, and skipping from each phase.
- 100,000 changes or parts, a text of 10 million separators, and a separator of 20,000 bytes. Times grew about in step with size, and the slowest call took 0.2 s. Calls on a small record took under a microsecond.

### For the owner to decide
README.md or NOTES.md allows each of these, but each could hurt a user. The worst is first.

1. **A merge can move old values to the wrong fields before the mark.** Merge given, middle and family with " ", and store given "Ada" and family "King". In `switch_reads`, change the name to "Ada Byron". Old code now sees middle "Byron" and no family. The mark is still ahead, no field is at stake, and the rollback gate doesn't wait. No part has to hold the separator, as one does in README.md's example. Should a merge of several fields put the mark on `switch_reads`?
2. **One old field that's written late strands a record, and the nearest advice erases it.** Split name into first and last, and drop fax. In `stop_old_writes`, an unlisted job sets fax on the stored first "Ada", last "King". `read`, `roll_back` and `remove_old`'s `migrate` refuse the record, and both gates wait. README.md's repair, `migrate(:backfill, stored)`, fails with `:only_in_new_form`. Its only advice for that error, which is meant for a rollback's leftovers, is to read and write in `backfill`. That stores the fax alone, and the name is gone. Should there be a repair that takes the new form to be right?
3. **Going back puts a filler in records that never had the field.** Drop fax with the filler "n/a", and store id 2 with no fax. In `switch_reads`, which is before the mark, the rollback gate waits until the job has stored fax "n/a". Nothing had been erased, and the filler can't be told from a real value afterward. Should the gate insist on it?
4. **Once reads have switched, a record with no old fields is never questioned.** Rename mail to email, and add tier with the initial value "free". In `switch_reads`, an unlisted job creates id 9 with no mail. It's read with no tier, saving it unchanged is refused, and the gate advances all the way to `finished`. If that job clears a record's mail instead, new code goes on reading the stale email. Should a missing added field, at least, count as unconverted?
5. **A rollback reports no loss where old values are gone.** After a save in `stop_old_writes`, a dropped fax "x123" comes back as "n/a", a converted zip "02134" as "2134", and item 1's family "King" as a middle name. The count's `would_lose_data` is 0 for the fax. README.md warns of this, but `rollback_steps` doesn't. Should it?
6. **With your own conversion, a save that edits nothing can block a neighbor.** Convert a text to a number, with a `backward` that refuses negative numbers, and store "-5". `switch_reads` can save that record until `stop_old_writes` has saved it once. Then it's refused, and the rollback gate waits. Should `write_both` refuse a value that can't be taken back?
7. **The gate skips from fewer phases than the ticket asks.** Even with an empty store, it names the next phase from `original`, `add_new` and `switch_reads`. That's the open question in NOTES.md, and its reasons hold.
