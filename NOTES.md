# Notes

## Open questions about the spec
None.

## Rules that must always hold
1. The two datasets of a leak are identical in everything that's available at its cutoff, with each
   dataset judged by its own delays.
2. They really give different outputs by then, so a calculation whose outputs rest only on what has
   arrived by their time is never accused, in whatever order things arrive.
3. A value that arrives exactly at the cutoff is available if, and only if, I declared it so.
4. A calculation that's seen to vary on unchanged input is called unstable, and never leaky or clean.
5. A leak names the input and output that are at fault, and never overstates how far it peeks.
6. A short peek isn't confused with dependence on the entire dataset.
7. I'm never told that no leak was found when an input couldn't be tested.
8. Trying each of a column's few values at most doubles the runs of a clean calculation.
9. A calculation that asks whether one of a column's few values ever occurs, or which is the most
   common, is never called a short peek, unless the report says that this wasn't tested or I ruled
   out the means of testing it.
10. I'm never told that no leak was found if my calculation refused every alteration of a column at a
    cutoff where it could leak.
11. A peek is never called bounded if my calculation refused every alteration just beyond it.
12. No alteration makes anything arrive sooner than it really did.
13. An allowance for one output never hides a leak into another.
14. Allowances only move leaks from the verdict's list to the allowed list. The cutoffs, the runs and the
    gaps are the same, and with no allowances nothing is moved.
15. A leak's peek is never shorter than its own search showed it to be.
16. How late one value is never makes a short peek depend on the whole dataset. It never makes such a
    dependence a short peek either, unless the report has the gap.

## Other rules
- If a column's delay is declared twice, the last one counts. If it has both a fixed delay and a delay
  column, the delay column counts.
- A delay that's halfway between two microseconds is rounded away from 0.
- An error about a delay or a unit names the delay column, and not the columns that it times.
- The extra cutoff for a straggler goes by when its values arrive, even if its delay is known sooner.
- The inclusion rule doesn't cover outputs. One that's stamped at the cutoff is always watched.
- Each pair of an input and an output is reported once, with its longest peek. Of two that are as long,
  one that was cut short by refusals is reported in place of a bounded one. A shorter one isn't.
- A run shows a peek from the earliest output that it changed by the cutoff, to the first arrival that it
  really changed.
- An alteration begins just beyond a peek only if it really changes something that arrives next.
- A leak of several columns, or of the records, is reported only if it reaches further than the other
  leaks into that output. Mending those may uncover it. Of two sets of columns that each leak only
  together, the one that reaches further is reported. One that refusals cut short always reaches
  further than a bounded one, however short it is. One that peeks "at least" 7 days to the end of the
  data doesn't reach further than a bounded 7 days.
- A column that's in one output and not in the other is a difference in the set of output columns, even
  if all its values are missing. It's stamped with the earliest record that both outputs have, so the
  peek is measured from there. The order of columns, and of output records with different times, is
  ignored.
- Output keys are matched exactly, whatever the tolerance.
- NaN is the same as NaN, and 0 as -0. A missing value differs from both.
- A function that fails on its first run fails the whole call. One that fails on a table that it had
  accepted is unstable, if that run was repeated on purpose.
- Noise within the tolerance is ignored, unless it makes a witness whose datasets no longer differ
  when they're run again. That's unstable.
- A cutoff where no alteration changed a column isn't a refusal. Such a column is a gap only if it was
  tested at no cutoff, and so are the records, even if they're refused. A cutoff is a gap only if no
  input was tested there. With `truncate: false`, the records aren't a gap.
- A `timestamp_delay` can make a record known sooner than its first value, but never later. In a table
  with no columns it defaults to 0.
- Fractions in records that never repeat aren't "a few values", however short the table is. Several
  columns have a few values if they have at most 20 combinations.
- Columns that are altered together with one whose numbers repeat are treated as categories too, so that
  they keep their relations. A delay column never is.
- A column that has just one value, apart from gaps, is also filled with a lowered or raised one.
- A calculation that insists only that a column's numbers are present and never fall, or never rise,
  is tested like any other. One that refuses nothing gets no more runs for that.
- Any calculation that refuses `:raised` or `:lowered` gets the alterations for meters, whatever its
  reason was, unless it accepted 20 or more resampled values in the same future. Those that it refuses
  count among the report's refusals.
- If there's a delay column, the other columns are altered together both with it and without it.
- To look for dependence on the whole dataset, the table is continued to four times its length, with
  copies of itself.
- A leak of columns that's bounded, or cut short by refusals, depends on the whole dataset if any of the
  real table's outputs does, and so does one whose delays vary. For any other leak, only the outputs up
  to the one with the longest peek count.
- With a delay column, outputs count for that only until the first that the longer table adds, or the
  one with the longest peek if that's later.
- An output that's later than the last record plus the shortest delay is only waiting for late values,
  and so is one after the last record on a calendar that the longer table doesn't add to. If it follows
  the far part too, it's tested against the records that are far from its own time, and the report has
  the gap if the longer table has none.
- Whether anything ever comes on time depends on the whole dataset, if that shows once the nearer delays
  are lengthened by half of the time from the peek's end to the first far arrival. A wait for the next
  arrival is a short peek.
- A leak depends on the whole dataset if the far records matter once the values where its peek ends are
  raised, or lowered, to outliers. It's no gap if the calculation refuses those outliers.
- A leak also has the gap for the whole dataset if the longer table is accepted, but doesn't show the
  leak, or no alteration of its far part gives an output, or it's refused with the input held at one
  value. For an input with a few values, it has that gap if any run with one of them filled in or
  swapped is refused, or if the output that leaked is stamped later than the start of the second copy.
- A leak is allowed only if it's bounded, and its peek is no longer than its output column's last
  allowance. One that peeks "at least" some time or depends on the whole dataset never is, however short
  the peek that was shown.
- A bounded leak that couldn't be tested for the whole dataset can be allowed. It keeps its gap, so the
  verdict is then inconclusive at best.
- An allowed leak still stands for the leaks of several columns, or of the records, that reach no
  further into that output. Those are in neither list.
- An allowance that isn't positive fails the call, even if a later one for that column replaces it.
- A calculation with an allowed leak isn't "clean" in rule 8. It's run as often as any that leaks.
