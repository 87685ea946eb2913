# Notes

## Open questions about the spec
None.

## Rules that must always hold
1. The two datasets of a leak are identical in everything that's available at its cutoff, with each
   dataset judged by its own delays.
2. They really give different outputs by then, so a calculation whose outputs rest only on what has
   arrived by their time is never accused, in whatever order things arrive.
3. No alteration makes anything arrive sooner than it really did.
4. A value that arrives exactly at the cutoff is available if, and only if, I declared it so.
5. A calculation that's seen to vary on unchanged input is called unstable, and never leaky or clean.
6. A leak names the input and output that are at fault. Its peek is never overstated, and never shorter
   than its own search showed it to be. It's never called bounded if my calculation refused every
   alteration just beyond it.
7. A short peek isn't confused with dependence on the entire dataset. In particular:
   - A calculation that asks whether one of a column's few values ever occurs, or which is the most
     common, is never called a short peek, unless the report says that this wasn't tested or I ruled out
     the means of testing it.
   - How late one value is never makes a short peek depend on the whole dataset. It never makes such a
     dependence a short peek either, unless the report has the gap.
8. I'm never told that no leak was found when an input couldn't be tested, or when my calculation refused
   every alteration of a column at even one cutoff where it could leak.
9. Trying each of a column's few values at most doubles the runs of a clean calculation, which is one with
   no leak at all, not even an allowed one.
10. Allowances only move leaks from the verdict's list to the allowed list, and one for an output never
    hides a leak into another. The cutoffs, the runs and the gaps are the same, and with no allowances
    nothing is moved.

## Other rules
### Delays and cutoffs
- If a column's delay is declared twice, the last one counts. If it has both a fixed delay and a delay
  column, the delay column counts.
- A delay that's halfway between two microseconds is rounded away from 0.
- A `timestamp_delay` can make a record known sooner than its first value, but never later. In a table
  with no columns it defaults to 0.
- The extra cutoff for a straggler goes by when its values arrive, even if its delay is known sooner.
- The inclusion rule doesn't cover outputs. One that's stamped at the cutoff is always watched.

### Comparing outputs
- A column that's in one output and not in the other is a difference in the set of output columns, even
  if all its values are missing. It's stamped with the earliest record that both outputs have, so the
  peek is measured from there.
- The order of columns, and of output records with different times, is ignored.
- Output keys are matched exactly, whatever the tolerance.
- NaN is the same as NaN, and 0 as -0. A missing value differs from both.
- Noise within the tolerance is ignored, unless it makes a witness whose datasets no longer differ
  when they're run again. That's unstable.

### Alterations
- Fractions in records that never repeat aren't "a few values", however short the table is. Several
  columns have a few values if they have at most 20 combinations.
- A column that has just one value, apart from gaps, is also filled with a lowered or raised one.
- Columns that are altered together with one whose numbers repeat are treated as categories too, so that
  they keep their relations. A delay column never is.
- A calculation that insists only that a column's numbers are present and never fall, or never rise, is
  tested like any other. The alterations for meters follow any refusal of `:raised` or `:lowered`,
  whatever its reason was, unless 20 or more resampled values were accepted in the same future. Those
  that are refused count among the report's refusals.
- If there's a delay column, the other columns are altered together both with it and without it.

### Which leaks are reported
- A run shows a peek from the earliest output that it changed by the cutoff, to the first arrival that it
  really changed. It begins just beyond a peek only if it really changes something that arrives next.
- Each pair of an input and an output is reported once, with its longest peek. Of two that are as long,
  one that was cut short by refusals is reported in place of a bounded one.
- A leak of several columns, or of the records, is reported only if it reaches further than the other
  leaks into that output, whether those are allowed or not. Otherwise it's in neither list, and mending
  them may uncover it. Of two sets of columns that each leak only together, the one that reaches further
  is reported.
- For that, a peek that refusals cut short always reaches further than a bounded one, however short it
  is. One of "at least" 7 days to the end of the data doesn't reach further than a bounded 7 days.

### Dependence on the whole dataset
- To look for it, the table is continued to four times its length, with copies of itself.
- A leak of columns that's bounded, or cut short by refusals, depends on the whole dataset if any of the
  real table's outputs does, and so does one whose delays vary. For any other leak, only the outputs up
  to the one with the longest peek count. With a delay column, outputs count only until the first that
  the longer table adds, or the one with the longest peek if that's later.
- An output that's later than the last record plus the shortest delay is only waiting for late values,
  and so is one after the last record on a calendar that the longer table doesn't add to. If it follows
  the far part too, it's tested against the records that are far from its own time, and the report has the
  gap if the longer table has none.
- Whether anything ever comes on time depends on the whole dataset, if that shows once the nearer delays
  are lengthened by half of the time from the peek's end to the first far arrival. A wait for the next
  arrival is a short peek.

### Gaps
- A cutoff where no alteration changed a column isn't a refusal. Such a column is a gap only if it was
  tested at no cutoff. A cutoff is a gap only if no input was tested there.
- A leak has the gap for the whole dataset if the longer table is accepted, but doesn't show the leak, or
  no alteration of its far part gives an output, or it's refused with the input held at one value. It's
  no gap if the calculation refuses outliers at the peek's end.
- For an input with a few values, a leak also has that gap if any run with one of them filled in or
  swapped is refused, or if the output that leaked is stamped later than the start of the second copy.
- A bounded leak that has that gap can be allowed. It keeps the gap, so the verdict is then inconclusive
  at best.

### Failures
- A function that fails on its first run fails the whole call.
- An allowance that isn't positive fails the call, even if a later one for that column replaces it.
