# Notes

## Open questions about the spec
- Which runs have to be compared for a function to be "seen to vary", or to fail on a table that it had
  accepted? The search sometimes gives it the same altered or longer table twice by chance, and doesn't
  compare those runs, since that would mean keeping every output. For now, only the runs that are
  repeated on purpose count.

## Rules that must always hold
1. The two datasets of a leak are identical in everything that's available at its cutoff.
2. They really give different outputs by then, so an honest calculation is never accused.
3. A value that arrives exactly at the cutoff is available if, and only if, I declared it so.
4. A calculation that's seen to vary on unchanged input is called unstable, and never leaky or clean.
5. A leak names the input and output that are at fault, and never overstates how far it peeks.
6. A short peek isn't confused with dependence on the entire dataset.
7. I'm never told that no leak was found when an input couldn't be tested.
8. Trying each of a column's few values at most doubles the runs of a clean calculation.
9. A calculation that asks whether one of a column's few values ever occurs, or which is the most
   common, is never called a short peek, unless the report says that this wasn't tested or I ruled
   out the means of testing it.

## Other rules
- A delay belongs to a column, and not to a record. Values whose delays vary have to be stamped with
  the time that they arrived.
- The inclusion rule doesn't cover outputs. One that's stamped at the cutoff is always watched.
- Each pair of an input and an output is reported once, with its longest peek.
- A leak of several columns, or of the records, is reported only if it reaches further than the other
  leaks into that output. Mending those may uncover it.
- A column that's in one output and not in the other is a difference, even if all its values are
  missing. The order of columns, and of output records with different times, is ignored.
- Output keys are matched exactly, whatever the tolerance.
- NaN is the same as NaN, and 0 as -0. A missing value differs from both.
- A function that fails on its first run fails the whole call. One that fails on a table that it had
  accepted is unstable.
- Noise within the tolerance is ignored, unless it makes a witness whose datasets no longer differ
  when they're run again. That's unstable.
- An input is a gap only if it was tested at no cutoff, and a cutoff only if no input was tested
  there. With `truncate: false`, the records aren't a gap.
- A `timestamp_delay` can make a record known sooner than its first value, but never later. In a table
  with no columns it defaults to 0.
- Fractions in records that never repeat aren't "a few values", however short the table is. Several
  columns have a few values if they have at most 20 combinations.
- A column that has just one value, apart from gaps, is also filled with a lowered or raised one.
- To look for dependence on the whole dataset, the table is continued to four times its length, with
  copies of itself.
- A leak also has the gap for the whole dataset if the longer table is accepted, but no alteration of
  its far part gives an output. For an input with a few values, it has that gap if any run with one
  of them filled in or swapped is refused, if the longer table no longer gives the output record that
  leaked, or if that record is stamped later than the start of the table's second copy.
