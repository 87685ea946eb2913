# lookahead
This Stet package finds where a calculation over time uses information that it couldn't yet have had.
A centered average does that, and so does a share of a total over the whole table. Either can make a
forecast look better on past data than it will ever be in use.

You give the package a table, your function, and the delay before each column becomes available. It
picks some **cutoffs,** alters or withholds what isn't available at each, and runs your function again. If
an output up to the cutoff changes, that's a **leak.** The report names the input and the output, says how
far ahead it peeks, and gives you two datasets that show it.

## Run a check
Add the package to your project with `stet add PATH_TO_THIS_FOLDER local/lookahead`. Save this as
check.stet, and run it with `stet run check.stet`.

```stet
import local/lookahead { Table, Timing, detect }

// A centered average, which reads tomorrow's price.
fn smooth(records: Table) -> Table {
  prices = records.numbers("price")
  averages = List.filled_by(prices.size, day => {
    if day == 0 or day == prices.size - 1 { return none }
    some(((try prices[day - 1]) + (try prices[day]) + (try prices[day + 1])) / 3.0)
  })

  Table(records.times).with_numbers("average", averages)
}

fn main() -> u8 {
  days = List.filled_by(6, day => Moment.epoch() + 24h * day)
  records = Table(days).with_numbers("price", [3.0, 6.0, 9.0, 6.0, 12.0, 15.0])

  // A price is available 0s after its record's time, and one exactly at the cutoff counts.
  report = detect(records, Timing([("price", 0s)], :included), smooth)
  Console.print("{report}")
  if report.verdict is :no_leak_found { 0 } else { 1 }
}
```
```text
1 leak found at 5 cutoffs.
- From input price to output average: peeks 1 day (1 step) ahead.
  With the same data available at 1970-01-02T00:00:00.000Z,
  output average at 1970-01-02T00:00:00.000Z goes from 6 to 4.
```
Read `report.verdict` to act on the answer:

| Verdict | What it means |
|-|-|
| `:leaks(leaks)` | Something leaks. Each leak has an `input`, an `output`, a `reach` and a `witness`. |
| `:unstable(instability)` | The function varied on unchanged input, so nothing else can be said. |
| `:inconclusive` | No leak was found, but `report.gaps` lists what couldn't be tested. |
| `:no_leak_found` | Nothing that was tried changed an earlier output. That's evidence, and not proof. |

demo/main.stet is a longer example. Before you rely on a clean report, read the [limits](#limits). The
[reference](#reference) covers the options, labels that are meant to look ahead, and late values.

## What's proved, and what's only tested
The proofs are about the evidence for a leak, and how the report is put together. **That a leak is found
at all, and how far it really peeks, is only tested.**

**These are proved about the evidence, whatever your function does.**
- A witness's two datasets have the same records, in the same order, and the same values, wherever those
  are available at its cutoff. That's by the timing that it carries, and each dataset's own delays.
- The altered dataset adds no record, and nothing in it arrives sooner than it really did. This rule and
  the one above hold for every altered future, even one that makes no witness.
- The two outputs really differ at or before the cutoff, by the keys and tolerance that the witness
  carries. Either a record of one has no partner in the other, or two partners differ in the named column,
  or only one output has that column. Partners have the same time and keys, and the same place among the
  records that share those.
- What arrives exactly at a cutoff counts as available just when the rule is `:included`, and is then left
  alone. That it does get altered under `:excluded` is only tested.
- If comparing two outputs finds nothing, every record up to the cutoff has a partner with the same
  values, within the tolerance. A comparison finds at most one difference for the set of columns, one for
  the set of records, and one for each column. That each is the earliest is only tested.

**These are proved about the report.**
- When the report is made, each leak goes to either the allowed list or the verdict's, unchanged and in
  order. It's allowed just when it was *measured* as bounded, with a peek no longer than the last allowance
  for its own output column. So that step never hides a leak into another output, and moves nothing if
  there are no allowances. The measured peek can be too short, so it isn't proved that an allowed label
  stays within its allowance.
- The verdict is `:unstable` just when a run that's repeated on purpose fails its check, and then no leak
  is listed as allowed. The check fails if the run is refused or its output differs by more than the
  tolerance, and never if the output is identical.
- It's `:no_leak_found` only if every input that could leak is marked as tested at one or more of the
  report's cutoffs. An input could leak at a cutoff if there's an output by then, and some of the input is
  still to come. The records don't count if you ruled out `truncate`. A column that's marked as refused
  where it could leak has to be marked as tested there too.

The rules for the verdict, and that nothing else gets into the allowed list, are proved with the functions
that this project's own programs pass. They take it that yours doesn't call `detect` itself.

**Stability is checked on every call.** Both of a witness's datasets are run again before it's reported.
Each has to give the same output as before, and the two have to differ again. The unaltered table is run
again before and after the search.

**Everything else is only tested.**
- Tests check which cutoffs are chosen, which input is blamed, a leak's reach and extent, the gaps, the
  checks on what you supply, and the printed report.
- They check that a witness carries your table, timing and options and your function's outputs, that the
  right runs are repeated, and that the marks match the tables that your function accepted and refused.
- They check that allowances leave the cutoffs, runs and gaps alone, and that the longer tables have no
  shorter delays.
- They check how a delay column's unit is looked up and its numbers become durations, which the proofs
  rely on.

Besides examples, many tests draw their cases, chiefly in the files of tests/ that have "model" in their
names. Most judge a report by a calculation whose every read is known, or by a log of the runs. None of
the drawn tables has more than 100 records, and most have at most 30.

## Limits
### A leak can be missed
- **It may show only at a cutoff that wasn't tried.** That's so for one gap that's filled backward, or a
  late value other than the most delayed one. Only `:every_time` leaves none out. The report's count of
  cutoffs includes any that you chose where there was nothing to test.
- **No future of your table may show it.** If the first record already churns, "ever churns" is 1 whatever
  follows, and a gap near the end can't change the most common value. Longer tables are tried only after
  a leak is found.
- **It may need values that aren't tried.** Examples are a status that never occurs, one particular value
  of a column with more than 20, and a pattern such as one status straight after another. In a column
  whose numbers repeat, a lucky number isn't drawn more than 8 records beyond a cutoff.
- **A value's turn may come at other cutoffs.** Until a leak is seen, a cutoff is filled with at most as
  many of a column's few values as it has other runs, which is usually 4 or 5.
- **Columns that are altered together all go the same way.** So "tomorrow `a` is over 500 and `b` is under
  20" is missed if both are near 100. So is "both are missing tomorrow while `open` is 1".
- **Records are never moved in time.** On daily data, a flag for "the next record is over 3 days away"
  passes. Nor is a delay ever made shorter, or given the one particular length that a leak may need.
- **Your function may refuse the tables that would show it,** while it accepts others, or refuse a shorter
  table at just the cutoffs that matter. So look at `report.refusals`, and turn checks off if you can.
- **A function that remembers its first fit passes.** If it keeps the whole table's maximum from its first
  run, no alteration changes that. Have it fit afresh on every call.
- **Instability can be missed too.** Only runs that are repeated on purpose are compared, so a function
  that seldom varies may pass. The search may give it the same altered table twice by chance, and doesn't
  compare those runs.

### A bounded peek can be too short
A reach is the longest peek that was shown, and an allowance goes by that too. So each of these can pass
as allowed, and you should leave a wider margin if you can.
- **Nearer records may always settle the answer.** "Is any of the next three ok?" peeks only 2 days in a
  table that never has two other statuses in a row.
- **The output with the longest peek may have no cutoff at its own time,** as with a label that spans a
  holiday. A later cutoff may show it too, but only `:every_time` leaves none out.
- **Your function may refuse what would have shown more,** while it accepts other alterations just beyond
  the peek. There's then no gap, and the only hint is `report.refusals`. Refusals may also cut short a
  longer peek by another output record. That isn't reported if the same input was seen to peek further
  elsewhere, and to stop.
- **Only shorter delays may show more of a delay column's leak,** which may even be endless. "Is this
  filing late?" is seen to peek only at the filings that were on time.

### A bounded peek can really be endless
These can pass as allowed too.
- **The far records may matter only in ways that aren't tried.** That's so if it takes a value or a
  pattern like those above, if they matter only beyond four times the table's length, or if your function
  silently drops the added records.
- **Splits by the table's size are called bounded.** On 200 days, a flag for the first 80% of the records
  peeks 39 days, though added records move it. It's the same for a fold's number, and for the prices that
  a scaler reads from the first half.
- **Only a run of missing values may keep the question open.** Filling a gap from the next measurement is
  a short peek, and so is blanking a column if over 90% of it is missing. The same can happen to a leak of
  `:records`, as in the mean time between even records.
- **The whole table may set limits that one outlier at the peek's end doesn't show.** That's so if your
  function refuses outliers, if it takes several, or if the limits are too wide. In a table of n records,
  that outlier is at most about √(4n) deviations out.
- **Late outputs may be overlooked.** A peek is really endless if only outputs well after the table's last
  record ask about the whole of it, and they peek no further than an earlier one that reads the same late
  value.
- **It may not have been tested.** That's so if the report has the gap `:whole_dataset`, or you ruled out
  `extend` or some of the `perturbations`.

### An honest label can fail
- **A peek that reaches the end of the data is never allowed,** so use a table that goes on beyond the
  label's reach. Even that may not help with uneven times. A sum of the next 5 days "peeks at least 5
  days" if its window holds the most records just where the table ends.
- **A label that counts one ticker's records depends on the whole dataset,** as the same ticker's price
  five records later does. It passes if you declare `ticker` known far ahead, or join the label by time.
- **So does a join or a mean by a column of day or week numbers,** since the longer table repeats them. Go
  by the records' times instead.
- **So does filling a gap from the next value,** if the column has only a few values.
- **Dropping the records that have no label is a leak** that can't have an allowance. Leave the label
  missing instead.

### A report can have a gap, or blame too much
- **A leak from a meter that your function checks has the gap `:whole_dataset`,** since the longer table
  starts each meter again. So a label on it is inconclusive, unless you rule out `extend`. A meter whose
  readings arrive out of order may get a gap too.
- **An output that's stamped long after the last record can't be tested for the whole dataset.** So expect
  that gap if such an output has the longest peek.
- **A check across columns can put the blame on one that the output doesn't use.** If your function
  refuses a close outside its low and high, dividing by the highest close leaks from "close, high
  together".
- **A function that takes only whole weeks may have its records blamed,** beside a label that's allowed. A
  bounded leak never stands for a leak of the records, or of several columns, that refusals cut short.

### A check can be slow
A clean function is run about 5 times for each column at each cutoff, or up to twice that for a column
with a few values. Refusing `:raised` or `:lowered` adds up to 2 runs each, and a meter adds up to 5 more
where all of the columns are altered together.

Each leak adds a search, even if it's allowed, and keeps a whole output in memory. Once a leak is seen, a
column with 20 values can take about ten times the runs of another. **Wide tables and labels of two
columns are the slowest,** since twice the columns can take eight times as long, or more.

| Table | Function | Time |
|-|-|-|
| 100,000 records of 10 columns | It's clean, or has two leaks (bench/main.stet). | 10 or 40 seconds, in 630 MB |
| The same | It has a label for each column. | 4.5 minutes, in 1 GB |
| 20,000 records with a delay column | It's clean. | 1.5 times as long as with fixed delays |
| 3,000 records of 50 categories | It makes a column for each (bench/stores.stet). | Under a second, in 80 to 120 MB |
| 20 records of 500 or 1,000 columns | It returns the whole table. | 16 seconds or 2 minutes |
| 250 records of 40 columns | It has a label for each column. | 8 seconds |
| 250 records of 20 or 30 columns | It has as many labels, which each need two columns together. | 34 seconds or 3 minutes |

## Reference
### What you supply
- **A `Table`** has to be in order of time, which `sorted()` does. Build it by columns, as above, or with
  `Table.from_records`. A value is a number, a text or missing, and records may share a time.
- **Your function** turns a `Table` into another, with any times and columns. It will be given missing
  values, outliers, and shorter (even empty) or longer tables. It may **refuse** those by failing, which
  only skips that run, but a panic isn't caught.
- **A `Timing`** has a delay for every column, which is negative for one that's known in advance.
  `:included` or `:excluded` says whether what arrives exactly at a cutoff is available there.

A record is unknown until its first value arrives. So if you exclude the cutoff or delay every column,
even having an output at each record's time is a leak. If the times are a calendar that's known
beforehand, say so with `Timing { ..timing, timestamp_delay: -24h }`.

`Options` is an optional last argument:

| Field | Default | What it does |
|-|-|-|
| `cutoffs` | `:spread(64)` | It can also be `:every_time` or `:at(moments)`. |
| `output_keys` | none | These output columns identify records with the same time, which are otherwise matched by their order. |
| `tolerance` | `0.0` | This much difference is ignored, relative to the larger number or to 1. |
| `perturbations` | all | They're any of `:resampled`, `:rescaled`, `:raised`, `:lowered` and `:blanked`. |
| `truncate`, `extend` | `true` | They let the function be given shorter tables, and longer ones. |
| `repeats` | `2` | A run is repeated this many times to see whether it varies. |
| `seed` | `0` | The same seed tries the same cutoffs and values. |
| `allowances` | none | These output columns are meant to look ahead, each by so much. |

### What a leak says
- Its **input** is a column, several columns that leak only together, or `:records`, which is which
  records there will be.
- Its **output** is a column that both outputs have, `:records` if output records come or go, or
  `:columns` if output columns do. That's one leak however many columns it is, and its witness names one.
- Its **reach** has the longest `peek` that was shown, from the output's time to the input's arrival, and
  the same in `steps`, which count the input's distinct arrivals. Its `extent` is `:bounded` if the effect
  stopped there, `:to_end_of_data` if the data ran out first, or `:refused_beyond` if your function
  refused every alteration that begins just beyond it. Those two print as "peeks at least".
- Ahead of them all, the extent is `:whole_dataset` if the output also follows records that are added
  further away than the table is long. That includes a question that stays open until something happens,
  however soon the real data answers it. It also includes a label that's clipped or flagged by limits from
  the whole table, even if no real label is beyond them. For that, the value where the peek ends is made
  an outlier, once in each direction.
- Its **witness** has a `cutoff`, the `original` and `altered` datasets, both outputs, and their
  `difference`, by the keys and tolerance in its `comparison`. Run your function on the two datasets to
  see the leak for yourself.

**`report.gaps`** can come with leaks too. It has `:refused_column(name, cutoffs)`, once for the column,
with the cutoffs where that could leak and your function refused every alteration of it, alone or with
other columns. The records need only be tested at one cutoff, so you may refuse a table that's too short.

It has `:whole_dataset`, once, if a leak couldn't be tested for that extent, as when your function refuses
the longer table or gives only its latest outputs, or the times would be out of range. With
`extend: false` there's no such gap.

### Labels that are meant to look ahead
Give a label an **allowance,** as in `Options { allowances: [("next5", 24h * 5)] }`, and the check passes
until it looks further than you meant. demo/labels.stet is a whole example.
- A leak into that column is **allowed** if it's `:bounded` and its peek is no longer than the allowance,
  under either inclusion rule. It moves from the verdict to `report.allowed`, with its reach and witness.
  A longer one is reported at its full length. One that "peeks at least" some time, or depends on the
  whole dataset, is never allowed.
- Each input's leak is judged by itself, and so is one of the records or of several columns. A label that
  reads 5 days ahead in a column that's 2 days late needs 7 days.
- The set of output records and the set of output columns can't have an allowance.
- If a column is given two allowances, the last one counts. The call fails, naming the column, if an
  allowance isn't positive, which is before any run, or if the output for your table lacks the column.

### Values that arrive late
If each record says how late its values are, give those columns a **delay column** and its unit in place
of a fixed delay, as in `timing.with_delay_column("sales", "lag", 24h)`. demo/filings.stet is a whole
example.
- A delay may be fractional or negative, and is taken to the nearest microsecond. Columns may share a
  delay column, while others have another, or fixed delays.
- **A figure that hasn't come yet** is a missing value with a delay that ends after your last output, such
  as 36,500 days. A peek at it is measured to the arrival that you made up. However long a delay is, only
  records whose own times are far away make a peek `:whole_dataset`.
- **A revision** is another record with the same time and a longer delay.
- The call fails before any run if a delay is missing, text, not finite or too large for a `Duration`, if
  a delay column isn't in the table or has a delay column itself, or if a unit isn't positive or one
  delay column has two. The `SetupError` names the delay column, and the first record with a bad delay.
- A delay is available with the values that it times, so a delay column needs no delay of its own. A
  fixed one, as for a published schedule, can make it known sooner, but never later.
- Records can become known out of order, so your function may be given a table that lacks some from the
  middle. The rest keep their order.
- A delay column is an input too, since knowing that a filing will be late is a leak. Whatever the
  `perturbations` are, its delays are only made longer: to the column's longest, by one unit, and by a
  great deal. They stay valid, and never count as a few values.
- `:spread` gets up to one more cutoff for each delay column. It's the last output's time at which the
  most delayed value isn't available, and a tie goes to the earliest record.

### Columns that get special treatment
- A column with **a few values** (up to 20, counting a missing one), such as a status or a rating, also
  has its future filled with each of them in turn. That's part of `:resampled`. It shows questions such as
  whether a value ever occurs, or which is the most common.
- A column whose **numbers repeat,** so that it has at most half as many as there are records, may hold
  categories such as stores. Beyond the first 8 records of an alteration, its equal numbers get the same
  outlier, and `:rescaled` only halves or doubles them. So your function is never given many more than
  three times as many as the column has.
- A **meter** is a column whose numbers your function insists never fall, or never rise, such as a running
  total. One column may hold several that are each checked by themselves. If `:raised` or `:lowered` is
  refused, two alterations that keep readings in order are tried in its place: they race ahead, or stall.
