# Notes

## Open questions about the spec
None.

## Rules that must always hold
Two phases are neighbors if the gate can have them running side by side: each phase and the next, and the two ends of a skip.

1. Code in any phase can read what code in a neighboring phase writes, and gets the values that were written.
2. Reads never switch while unconverted records remain, and that includes one whose new form went stale during a rollback.
3. Going back before the marked phase loses no data, even without the rollback job and gate. The mark is on the first phase where that could.
4. Backfill never erases a new form that's right, or that has no old form beside it. `migrate` strips the old form only from a converted record.
5. While both forms are written, old code that saves a converted record doesn't wipe out what new code put there, unless it changed one of that change's fields. Earlier phases store no new form.
6. Fields that the plan doesn't mention are never touched.
7. No save brings in a value that stops a copy in a neighboring phase from saving that record.
8. Once a count has let double writing start, no save in `add_new` makes a record unconvertible.
9. The gate advances only when at least one copy is listed, and all of them are in the current phase.
10. Going back through the rollback gate loses nothing that new code stored, unless the caller accepted the loss or someone edited those fields. Carrying out the plan again gives new code the same values.
11. Reads never go back while a record needs restoring or can't be restored.
12. The rollback job never changes what its phase reads.
13. Without the option to skip ahead, the gate names only the next phase. The option changes only which phase is named, and never whether the gate waits, or why.
14. The gate isn't given the plan, and makes only two skips: from `write_both` to `switch_reads`, and from `stop_old_writes` to `finished`. With some plans, any other would break rule 1, 2 or 7.
15. Once the gate lets double writing start, every record that was counted can be loaded and saved there. Backfill gives each just what its old form converts to, whatever its new fields held.
16. No save in `write_both` or `backfill` replaces a record that backfill refuses as an only copy.
17. `repair` never changes a new field, or one that the plan doesn't mention, and its phase can read what it returns.
18. Neither gate takes a step that needs counts, or skips, on counts of no records, unless the caller says that the store is empty. Saying so changes nothing for other counts.

## Other rules
- The mark is about going back to code that knows only the old form, without the rollback job and gate. It stays passed once any copy has run that phase.
- Counts are of the records in each state, with the store's total and the phase that they were taken in. The gate can't tell counts from before a rollback, so counting again is the caller's duty.
- Every plan has all eight phases, even where one has nothing to do, as backfill in a plan that only drops fields. No step lists an empty form, and one that would change the schema for it says that the schema needs no change.
- A new field needs a name that the record doesn't have, and a field can be in only one change. Changing a type in place, swapping names or chaining changes takes two plans.
- Records carry no version mark. One is converted if its old form converts to its new form. If the change isn't reversible, it's also converted if its new form has a value and converts back to the old.
- Once reads have switched, a record with no old fields counts as converted, and `read` refuses one whose old fields disagree with its new ones. Reading the old form never fails.
- An added field that has an initial value can't be left out of a new record, or cleared, until `remove_old`.
- Split and merge convert only text. A missing field splits into missing fields.
- A merge skips missing parts, and counts as reversible. Nothing can tell where an edited text should be cut, so it's cut at its first separators.
- A caller's own conversion is taken not to be reversible unless it says so, which may put the mark a phase early.
- If no copy is listed, the forward gate gives that reason before any about counts. In `finished`, it says that the plan is finished.
- A copy that's ahead holds up the forward gate, as one that's behind does.
- A refused write names the change's fields in the writer's form, or its other fields if it has none there.
- A save over an only copy gets that error before any other, even if it has a field of the wrong form. So does `repair`, even if its save would be refused too. Each names the first such change in the plan.
- A deployment that skips a phase can't be taken back while it's half done, since the rollback gate waits for a copy that's two phases behind.
- The forward gate doesn't stop at the point of no return. The plan only marks it.
- A save in `stop_old_writes` erases the old form even if a caller's `backward` can't take back a value that the save left alone. That record then counts as one that can't be restored.
- The rollback gate gives the first reason that applies: nothing is earlier, no copy is listed, a copy is in another phase, the counts are missing, from another phase or not of every record, then the records, with those that can't be restored first, and last that there were none. A scan that saw more records than the total is refused like one that saw fewer. A step that needs no counts ignores any that it's given.
- An accepted name that isn't one of the plan's new fields excuses nothing, and isn't an error.
