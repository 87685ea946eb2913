# Notes

## Open questions about the spec
- **Does a delay belong to a column or to a record?** To a column. Values whose delays vary have to
  be stamped with the time that they arrived.
- **Does the inclusion rule cover outputs too?** No. An output stamped at the cutoff is always
  watched, or else excluding the cutoff would forbid nothing.
- **Is it known that a record exists before any of its values is available?** Not unless
  `timestamp_delay` says so. Without it, when every column is delayed or the cutoff is excluded, a
  calculation that gives one output at each record's time is reported for knowing of that record.

## Rules that must always hold
1. The two datasets of a leak are identical in everything that's available at its cutoff.
2. They really give different outputs by then, so an honest calculation is never accused.
3. A value that arrives exactly at the cutoff is available if, and only if, I declared it so.
4. A calculation that's seen to vary on unchanged input is called unstable, and never leaky or clean.
5. A leak names the input and output that are at fault, and never overstates how far it peeks.
6. A short peek isn't confused with dependence on the entire dataset.
7. I'm never told that no leak was found when an input couldn't be tested.
