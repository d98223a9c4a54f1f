# Notes

## Open questions about the spec
- **Going back to where?** The spec marks "the first phase from which going back would lose data". One step back is always readable, by rule 1. So the mark is taken to mean going back to code that knows only the old form, and it stays passed once any copy has run that phase.
- **Which counts?** The spec doesn't say. Counts are of records in each state, with the store's total and the phase that they were taken in. Counts can't show a copy of the service that lags behind, so the gate also asks which phases are running.

## Rules that must always hold
1. Code in any phase can read what code in a neighboring phase writes, and gets the values that were written.
2. Reads never switch while unconverted records remain.
3. Going back before the marked phase loses no data, and the mark is on the first phase where it could.
4. Converting or cleaning a stored record never destroys the only copy of a value.
5. Old code that saves a record doesn't wipe out what new code put there, unless it changed that field.
6. Fields that the plan doesn't mention are never touched.
