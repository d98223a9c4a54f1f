# Notes

## Open questions about the spec
None.

## Rules that must always hold
README.md explains the words that these use. Two phases are neighbors if the gate can have them running side by side: each phase and the next, and the two ends of a skip.

1. Code in any phase can read what code in a neighboring phase writes, and gets the values that were written.
2. Reads never switch while unconverted records remain, and that includes one whose new form went stale during a rollback.
3. Going back before the marked phase loses no data, even without the rollback job and gate. The mark is on the first phase where that could.
4. Backfill never erases a new form that's right, or that has no old form beside it, and no save in `write_both` or `backfill` replaces a record that it refuses as an only copy. `migrate` strips the old form only from a converted record.
5. While both forms are written, old code that saves a converted record doesn't wipe out what new code put there, unless it changed one of that change's fields. Earlier phases store no new form.
6. Fields that the plan doesn't mention are never touched.
7. No save brings in a value that stops a copy in a neighboring phase from saving that record.
8. Once the gate lets double writing start, every record that was counted can be loaded and saved there, and no save in `add_new` makes one unconvertible. Backfill gives each just what its old form converts to, whatever its new fields held.
9. The gate advances only when at least one copy is listed, and all of them are in the current phase.
10. The gate names only the next phase, unless it's asked to skip ahead, which never changes whether it waits, or why. It isn't given the plan, so it skips only from `write_both` to `switch_reads`, and from `stop_old_writes` to `finished`. With some plans, any other skip would break rule 1, 2 or 7.
11. Neither gate takes a step that needs counts, or skips, on counts of no records, unless the caller says that the store is empty. Saying so changes nothing for other counts.
12. Going back through the rollback gate loses nothing that new code stored, unless the caller accepted the loss or someone edited those fields. Carrying out the plan again gives new code the same values.
13. Reads never go back while a record needs restoring or can't be restored.
14. The rollback job never changes what its phase reads.
15. `repair` never changes a new field, and its phase can read what it returns.

## Other rules
- Every plan has all eight phases, even where one has nothing to do. No step lists an empty form, and one that would change the schema for it says that the schema needs no change.
- A missing field splits into missing fields.
- A refused write names the change's fields in the writer's form, or its other fields if it has none there. `add_new` and `stop_old_writes` give the error that the neighbor which writes both forms would give for a new record.
- A save over an only copy gets that error before any other, even if it has a field of the wrong form. So does `repair`, even if its save would be refused too. Each names the first such change in the plan.
- Each gate gives the first reason that applies: there's no phase to go to, no copy is listed, a copy is in a wrong phase (the first that's listed), the counts are missing, from another phase or don't match the total, then the records, and last that there were none. Going forward, unconvertible records come before unconverted ones, and those before old fields. Going back, records that can't be restored come first.
- A step that needs no counts isn't held up by any that it's given.
- An accepted name that isn't one of the plan's new fields excuses nothing, and isn't an error.
