# Notes

## Open questions about the spec
- **Going back to where?** The spec marks "the first phase from which going back would lose data". One step back is always readable, by rule 1. So the mark is taken to mean going back to code that knows only the old form, and it stays passed once any copy has run that phase.
- **Which counts?** The spec doesn't say. Counts are of records in each state, with the store's total and the phase that they were taken in. Counts can't show a copy of the service that lags behind, so the gate also asks which phases are running.

## Rules that must always hold
1. Code in any phase can read what code in a neighboring phase writes, and gets the values that were written.
2. Reads never switch while unconverted records remain, and that includes one whose new form went stale during a rollback.
3. Going back before the marked phase loses no data, and the mark is on the first phase where it could.
4. Backfill never erases a value that only the new form has, and the old form is stripped only from a converted record.
5. Old code that saves a record doesn't wipe out what new code put there, unless it changed that field.
6. Fields that the plan doesn't mention are never touched.

## Other rules
- Every plan has all eight phases, even where one has nothing to do, as backfill in a plan that only drops fields.
- A new field needs a name that the record doesn't have, and a field can be in only one change. Changing a type in place, swapping names or chaining changes takes two plans.
- Records carry no version mark. One is converted if its old form converts to its new form. If the change isn't reversible, it's also converted if its new form has a value and converts back to the old. With a caller's own conversion a stale value can do that too, so before `write_both` such a record counts as unconvertible.
- Once reads have switched, a record with no old fields counts as converted, and `read` refuses one whose old fields disagree with its new ones. Reading the old form never fails.
- While both forms are written, `write` refuses values that can't be written in both. So an added field that has an initial value can't be left out until old writes stop. A copy that's still in `switch_reads` can read such a record from a later phase, but can't save it.
- Split and merge convert only text. A missing field splits into missing fields, and a merge skips missing parts, so it forgets which were missing.
- A caller's own conversion is taken not to be reversible unless it says so, which may put the mark a phase early.
- An empty `running` means that the service is stopped, and doesn't hold up the gate. A copy that's ahead holds it up, as one that's behind does.
- The gate doesn't stop at the point of no return. The plan only marks it.
