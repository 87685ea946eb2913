# lookahead
A Stet package that finds where a calculation over time uses information that it couldn't yet have
had, and measures how far it peeks. It alters and withholds what isn't available at a cutoff, runs
your function again, and watches the outputs up to that cutoff.

Add it with `stet add PATH_TO_THIS_FOLDER local/lookahead`, and then:

```stet
import local/lookahead { Table, Timing, detect }

// A centered average, which reads tomorrow's price.
fn smooth(records: Table) -> Table {
  prices = records.numbers("price")
  averages = List.filled_by(prices.size, day => {
    if day == 0 or day == prices.size - 1 { return none }
    some(((try prices[day - 1]) + (try prices[day]) + (try prices[day + 1])) / 3.0)
  })

  Table(records.times).with_numbers("average", averages)
}

fn main() -> u8 {
  days = List.filled_by(6, day => Moment.epoch() + 24h * day)
  records = Table(days).with_numbers("price", [3.0, 6.0, 9.0, 6.0, 12.0, 15.0])

  // A price is available 0s after its record's time, and one exactly at the cutoff counts.
  report = detect(records, Timing([("price", 0s)], :included), smooth)
  Console.print("{report}")
  if report.verdict is :no_leak_found { 0 } else { 1 }
}
```
```text
1 leak found at 5 cutoffs.
- From input price to output average: peeks 1 day (1 step) ahead.
  With the same data available at 1970-01-02T00:00:00.000Z,
  output average at 1970-01-02T00:00:00.000Z goes from 6 to 4.
```
demo/main.stet is a longer example, with a delayed column and a total over the whole table.

## What you supply
- **A `Table`** in order of time (`sorted()` does that). Build it by columns, as above, or with
  `Table.from_records`. A value is a number, a text or missing, and records may share a time.
- **A function** from a `Table` to a `Table`, with any times and columns. It will be given missing
  values, outliers, and shorter (even empty) or longer tables. It may fail on those, which only skips
  that run, but a panic isn't caught.
- **A `Timing`,** with a delay for every column, which is negative for one that's known in advance.
  A column whose delay varies has a delay column instead, as shown below. `:included` or `:excluded`
  says whether what arrives exactly at a cutoff is available there.

A record is unknown until its first value arrives. So if you exclude the cutoff or delay every
column, even having an output at each record's time is a leak. If the times are a calendar that's
known beforehand, say so with `Timing { ..timing, timestamp_delay: -24h }`.

`Options` is an optional last argument:

| Field | Default | What it does |
|-|-|-|
| `cutoffs` | `:spread(64)` | Or `:every_time`, or `:at(moments)`. A leak that's confined to a few records, such as one gap that's filled backward, shows only at a cutoff there. |
| `output_keys` | none | Output columns that identify records with the same time. Without them, those are matched by their order. |
| `tolerance` | `0.0` | The difference to ignore, relative to the larger number or to 1. |
| `perturbations` | all | Any of `:resampled`, `:rescaled`, `:raised`, `:lowered` and `:blanked`. |
| `truncate`, `extend` | `true` | Whether the function may be given shorter tables, and longer ones. |
| `repeats` | `2` | How many times a run is repeated to see whether it varies. |
| `seed` | `0` | The same seed tries the same cutoffs and values. |
| `allowances` | none | Output columns that are meant to look ahead, each with how far it may peek. |

## Labels that are meant to look ahead
Give a label an **allowance**, and the check passes until it looks further than you meant:

```stet
import local/lookahead { Options, Table, Timing, detect }

// Yesterday's price is a feature, and the price five days later is the label.
fn training_set(records: Table) -> Table {
  prices = records.numbers("price")
  Table(records.times)
    .with_numbers("yesterday", List.filled_by(prices.size, day => try prices.get(day - 1)))
    .with_numbers("next5", List.filled_by(prices.size, day => try prices.get(day + 5)))
}

fn main() {
  days = List.filled_by(20, day => Moment.epoch() + 24h * day)
  records = Table(days).with_numbers("price", List.filled_by(20, day => some(F64(day) + 0.5)))

  options = Options { allowances: [("next5", 24h * 5)] }
  Console.print("{detect(records, Timing([("price", 0s)], :included), training_set, options)}")
}
```
```text
No leak found at 19 cutoffs.
Allowed: from input price to output next5: peeks 5 days (5 steps) ahead.
```
- A leak into that column is **allowed** if it's `:bounded` and its peek is no longer than the allowance,
  under either inclusion rule. It moves from the verdict to `report.allowed`, with its reach and witness.
  A longer one is reported at its full length.
- A leak that "peeks at least" some time, or depends on the whole dataset, is never allowed, since it may
  go further than any allowance. So use a table that goes on beyond the label's reach.
- Each input's leak is judged by itself, and so is one of the records or of several columns. A peek runs to
  the input's arrival, so a label that reads 5 days ahead in a column that's 2 days late needs 7 days.
- A bounded leak never stands for a leak of the records, or of several columns, that refusals cut short.
  So a function that takes only whole weeks may have its records blamed, beside a label that's allowed.
- The set of output records and the set of output columns can't have an allowance. So leave a label
  missing where there's none yet, and don't drop its record.
- If a column is given two allowances, the last one counts. The call fails, naming the column, if an
  allowance isn't positive, which is before any run, or if the output for your table lacks the column.
- The cutoffs, the runs and the gaps are the same as without allowances, so an allowed leak takes as long
  to find as any other.

## Values that arrive late
If each record says how late its values are, give those columns a **delay column** and its unit, in place
of a fixed delay:

```stet
import local/lookahead { Table, Timing, detect }

// Assumes that every filing is in after two days.
fn reported(records: Table) -> Table {
  sales = records.numbers("sales")
  Table(records.times)
    .with_numbers("reported", List.filled_by(sales.size, day => try sales.get(day - 2)))
}

fn main() {
  days = List.filled_by(8, day => Moment.epoch() + 24h * day)
  records = Table(days)
    .with_numbers("sales", [10.5, 12.0, 11.5, 14.0, 13.5, 15.0, 12.5, 16.0])
    .with_numbers("lag", [2.0, 2.0, 5.0, 2.0, 1.0, 2.0, 2.0, 2.0])

  // Sales arrive `lag` days after their record's time. It's known that each day has a record.
  calendar = Timing { ..Timing([], :included), timestamp_delay: 0s }
  timing = calendar.with_delay_column("sales", "lag", 24h)
  Console.print("{detect(records, timing, reported)}")
}
```
```text
1 leak found at 8 cutoffs.
- From input sales to output reported: peeks 3 days (2 steps) ahead.
  With the same data available at 1970-01-05T00:00:00.000Z,
  output reported at 1970-01-05T00:00:00.000Z goes from 11.5 to 10.5.
```
- A delay may be fractional or negative, and is taken to the nearest microsecond. Columns may share a
  delay column, while others have another, or fixed delays.
- **A figure that hasn't come yet** is a missing value with a delay that ends after your last output,
  such as 36,500 days. The delay itself can't be missing or infinite. A peek at that figure is measured
  to the arrival that you made up.
- **A revision** is another record with the same time and a longer delay.
- The call fails before any run if a delay is missing, text, not finite or too large for a `Duration`, if
  a delay column isn't in the table or has a delay column itself, or if a unit isn't positive or one
  delay column has two. The `SetupError` names the delay column, and the first record with a bad delay.
- A delay is available with the values that it times, so a delay column needs no delay of its own. A
  fixed one, as for a published schedule, can make it known sooner, but never later.
- Records can become known out of order, so your function may be given a table that lacks some from the
  middle. The rest keep their order.
- A delay column is an input too, since knowing that a filing will be late is a leak. Whatever the
  `perturbations` are, its delays are only made longer: to the column's longest, by one unit, and by a
  great deal. They stay valid, and never count as a few values.
- A peek runs to the real arrival of what it read, and steps count the input's distinct arrivals. Only
  records whose own times are far away make it `:whole_dataset`, however long a delay is.
- `:spread` gets up to one more cutoff for each delay column: the last output's time at which its most
  delayed value isn't available. Of values that tie, it's the earliest record's. Other stragglers can
  still slip between the cutoffs, unless you use `:every_time`.
- An output that's stamped long after the last record can't be tested for the whole dataset. So expect
  that gap if such an output has the longest peek.
- A meter whose readings arrive out of order may get a gap.

## What you get
| `report.verdict` | Meaning |
|-|-|
| `:leaks(leaks)` | Each has an `input`, an `output`, a `reach` and a `witness`. |
| `:unstable(instability)` | The function varied on unchanged input, so nothing else can be said. |
| `:inconclusive` | No leak was found, but `report.gaps` lists what couldn't be tested. |
| `:no_leak_found` | Nothing that was tried changed an earlier output. That's evidence, and not proof. |

Allowed leaks don't count in any of those. They're in `report.allowed`, which is empty if it's unstable.

- An **input** is a column, several columns that leak only together, or `:records`, which is which
  records there will be. An **output** is a column that both outputs have, `:records` if output records
  come or go, or `:columns` if output columns do. That's one leak for each input, however many columns
  it is, and its witness names one of them.
- A **reach** has the longest `peek` that was shown, from the output's time to the input's arrival,
  and the same in `steps`. Its `extent` is `:bounded` if the effect stopped there, `:to_end_of_data`
  if the data ran out first, or `:refused_beyond` if your function refused every alteration that begins
  just beyond it. Those two print as "peeks at least". Ahead of them all, it's `:whole_dataset` if the
  output also follows records that are added further away than the table is long. That includes a
  question that stays open until something happens, such as whether a price ever leaves a range, however
  soon the real data answers it. It also includes a label that's clipped or flagged by limits from the
  whole table, even if no real label is beyond them. For that, the value where the peek ends is made an
  outlier, once in each direction.
- **`report.gaps`** can come with leaks too.
  - It has `:refused_column(name, cutoffs)`, once for the column, with the cutoffs where that could leak
    and your function refused every alteration of it, alone or with other columns. The records need only
    be tested at one cutoff, so you may refuse a table that's too short.
  - It has `:whole_dataset`, once, if a leak couldn't be tested for that extent, as when your function
    refuses the longer table or gives only its latest outputs, or the times would be out of range. The
    reaches are still given, but even a bounded one may then be endless. With `extend: false` there's
    no such gap.
- A **witness** has a `cutoff`, the `original` and `altered` datasets, both outputs, and their
  `difference`, by the keys and tolerance in its `comparison`. Run your function on the two datasets
  to see the leak for yourself.

A column with **a few values** (up to 20, counting a missing one), such as a status, a flag or a
rating, also has its future filled with each of them in turn. That's part of `:resampled`. It shows
questions such as whether a value ever occurs, or which is the most common.

A column whose **numbers repeat,** so that it has at most half as many as there are records, may hold
categories such as stores. Beyond the first 8 records of an alteration, its equal numbers get the same
outlier, and `:rescaled` only halves or doubles them. So your function is never given many more than
three times as many as the column has.

A **meter** is a column whose numbers your function insists never fall, or never rise, such as
readings or a running total. One column may hold several that are each checked by themselves. If
`:raised` or `:lowered` is refused, two alterations that keep readings in order are tried in its
place: they race ahead, or they stall. The longer table starts each meter again, so expect the gap
`:whole_dataset` beside a leak.

A clean function is run about 5 times for each column at each cutoff, or up to twice that for a
column with a few values, and each leak adds a search. Refusing `:raised` or `:lowered` adds up to 2
runs each, and a meter adds up to 5 more where all of the columns are altered together.
In bench/main.stet, 100,000 records of 10 columns took 13 seconds when clean and a minute with two
leaks, in at most 630 MB. Once a leak is seen, each of a column's few values is tried everywhere, so a
column with 20 of them can take about ten times the runs of another. Each leak keeps a whole output.
In bench/stores.stet, making a column for each of 50 categories in 3,000 records is one leak, and took
under a second and 80 to 120 MB, whether they were names or numbers. With a delay column, a clean
check of 20,000 records took about 1.5 times as long as with fixed delays.

## What it can still miss
**"No leak found"** can miss a leak that:
- no future of your table could show. If the first record already churns, "ever churns" is 1 whatever
  follows, and a gap near the end can't change the most common value. Longer tables are tried only
  after a leak is found.
- needs a value that isn't in the column, such as a status that never occurs, one particular value of
  a column with more than 20, or a pattern, such as one status straight after another.
- needs a lucky number more than 8 records beyond a cutoff, in a column whose numbers repeat.
- needs a delay to be shorter than it really was, or to have one particular length.
- shows only at a cutoff that wasn't tried, or only for a value whose turn came at other cutoffs.
  Until a leak is seen, a cutoff gets at most as many fills as other runs: usually 4 or 5.
- shows only in alterations that your function refused, while it accepted others, or only at cutoffs
  where it refused a shorter table. So look at `report.refusals`, and turn checks off if you can.

**A bounded reach** is the longest peek that was shown, so leave a wider margin if you can. An allowance
goes by that peek too, so these can pass as allowed. It can be:
- too short, if nearer records always settle the answer. "Is any of the next three ok?" peeks only 2
  days in a table that never has two other statuses in a row.
- too short, if the output with the longest peek has no cutoff at its own time, as with a label that
  spans a holiday. A later cutoff may show it too, but only `:every_time` leaves none out.
- too short, if your function accepted some alterations just beyond it and refused those that would
  have shown more. Refusals may also cut short a longer peek by another output record. That isn't
  reported if the same input was seen to peek further elsewhere, and to stop.
- too short, or really endless, if it's of a delay column and only shorter delays would show more. "Is
  this filing late?" is seen to peek only at the filings that were on time.
- really endless, if the far records matter only through a value or a pattern like those above, only
  beyond four times the table's length, or your function silently drops the added records.
- really endless, if only outputs well after the table's last record ask about the whole of it, and they
  peek no further than an earlier one that reads the same late value.
- really endless, if the whole table sets limits that one outlier at the peek's end doesn't show. That's so
  if your function refuses outliers, if it takes several, or if the limits are too wide: in a table of n
  records, that outlier is at most about √(4n) deviations out.
- really endless, if only a run of missing values would keep the question open. So can a leak of
  `:records`, as in the mean time between even records.
- really endless, if the report has the gap `:whole_dataset`, or you ruled out `extend` or some of the
  `perturbations`.

**Other limits:**
- Only runs that are repeated on purpose are compared for instability. The search may give your function
  the same altered table twice by chance, and doesn't compare those runs.
- Filling a gap from the next value is a short peek for measurements, and depends on the whole dataset
  for a column of a few values.
- The longer table repeats labels such as a week's number, so a mean by such a label depends on the
  whole dataset. Grouping by the records' times avoids that.

## What's proved
The proofs are about the evidence for a leak, and how the report is put together. **That a leak is found
at all, and how far it really peeks, is only tested.**

For every witness, whatever your function does:
- Its two datasets have the same records, in the same order, and the same values, wherever those are
  available at its cutoff. That's by the timing that it carries, and each dataset's own delays.
- The altered dataset adds no record, and nothing in it arrives sooner than it really did. This rule and
  the one above hold for every altered future, even one that makes no witness.
- Its two outputs really differ at or before the cutoff, by the keys and tolerance that it carries. Either
  a record of one has no partner in the other, or two partners differ in the named column, or only one
  output has that column. Partners have the same time and keys, and the same place among the records that
  share those.

For cutoffs and comparisons:
- What arrives exactly at a cutoff counts as available just when the rule is `:included`, and is then left
  alone. That it does get altered under `:excluded` is only tested.
- If comparing two outputs finds nothing, every record up to the cutoff has a partner with the same
  values, within the tolerance. A comparison finds at most one difference for the set of columns, one for
  the set of records, and one for each column. That each is the earliest is only tested.

For allowances:
- When the report is made, each leak that was found goes to either the allowed list or the verdict's,
  unchanged and in order.
- It's allowed just when it was *measured* as bounded, with a peek no longer than the last allowance for
  its own output column. So that step never hides a leak into another output, and moves nothing if there
  are no allowances.
- It isn't proved that an allowed label stays within its allowance, since the measured peek can be too
  short. That allowances leave the cutoffs, runs and gaps alone is only tested.

For the verdict:
- It's `:unstable` just when a run that's repeated on purpose fails its check, and then no leak is listed
  as allowed. The check fails if the run is refused or its output differs by more than the tolerance, and
  never if the output is identical. That the right runs are repeated is only tested.
- It's `:no_leak_found` only if every input that could leak is marked as tested at one or more of the
  report's cutoffs. An input could leak at a cutoff if there's an output by then, and some of the input is
  still to come. The records don't count if you ruled out `truncate`. A column that's marked as refused
  where it could leak has to be marked as tested there too. That the marks match the tables that your
  function accepted and refused is only tested.

The rules for the verdict, and that nothing else gets into the allowed list, are proved with the functions
that this project's own programs pass. They take it that yours doesn't call `detect` itself.

**Checked at run time:** both of a witness's datasets are run again before it's reported. Each has to give
the same output as before, and the two have to differ again. The unaltered table is run again before and
after the search. A function that varies too rarely to do so in those runs can't be seen to be unstable.

**Only tested,** besides what's named above:
- that a witness carries your table, timing and options, and the outputs that your function gave
- which cutoffs are chosen, including those for stragglers
- which input a leak is blamed on, and its reach and extent, even with meters or refusals
- which gaps are listed, the checks on what you supply, and the printed report
- looking up a delay column's unit and turning its numbers into durations, which the proofs rely on, and
  that the longer tables have no shorter delays

Besides examples, these draw their cases:

| Tests | What's drawn | What it's judged by |
|-|-|-|
| tests/model.tests | Copies of one value, with delays and shared times | Every read is known |
| tests/formulas_model.tests | Totals of values, two columns together and later records, with sampled cutoffs, keys, a tolerance and allowances | Every read is known |
| tests/extent_model.tests | Totals, means and questions about measurements or a few values, with delays, shared times, uneven gaps and shifted outputs | The peek, steps and extent are worked out |
| tests/few_values_model.tests | Questions about up to 12 values, with refusals and fewer perturbations | The same |
| tests/meters_model.tests | Rising and falling meters, several to a column, with delays and shared times | The same function without its checks |
| tests/delays_model.tests | Two delay columns beside a fixed delay, with stragglers, negative delays and published lags | What has arrived is worked out, and every read is known |
| tests/late_value_model.tests | One value of any lateness, and outputs on a calendar of any length | Whether it's short or endless is known |
| tests/outliers_model.tests | Labels that are clipped, dropped or flagged, by deviations or quartiles | Where their limits come from |
| tests/categories_model.tests | Numbers that repeat, beside meters and gaps | A count of them in every table, and every read is known |
| tests/shown_peeks_model.tests | Late values, uneven times and refusals, at one cutoff | A log of what each run altered and changed |
| tests/refused_reach_model.tests | Records at which an alteration may not begin, and allowances | A log of the accepted tables, and every read is known |
| tests/output_columns.tests | Columns that are named after an input's values | The peek and extent are worked out |
| tests/untested_extent.tests | Obstacles to testing the longer table | The gap has to be reported |
| tests/stability_model.tests | Glitches, drift and outages | A log of every run |
| tests/gaps_model.tests | Reasons to refuse a table | A log of the accepted and refused tables |
| tests/odd_input.tests | Any times, delays and values at all | An honest function and a leaky one |
| src/perturb.tests | Any column of text | Raised and lowered text sorts beyond it |
| src/lengthen.tests | Any valid delays and unit | They stay valid, and none gets shorter |
| src/meters.tests | Any readings | Two that were in order still are |
| src/search.tests | Columns of a few values | A clean function's runs at most double |

None of those tables has more than 100 records, and most have at most 30.
