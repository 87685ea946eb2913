# Reviews

## 2027-01-09, after allowances
Unless a case says otherwise, there's one record a day from day 0, `price` is the day plus 0.5 with a
delay of 0, the cutoff is included and the options are the defaults. The output `next5` is the price five
records later, or missing if there's none, and has an allowance of 5 days.

### Bugs, worst first
**1. A label that peeks 10 days passes an allowance of 5, though the detector's own runs showed the 10.**
- Input: days 0 to 999, with `timestamp_delay: 0s`. `price` has the delay column `lag`, in days, which is
  0 except on day 500, where it's 5.
- Right answer: one leak, from `price` to `next5`, of 10 days, and none allowed. Day 495's label reads a
  price that arrives on day 505. The ticket says that a longer peek is reported at its full length, and
  README.md that a reach is "the longest peek that was shown". It also gives the most delayed value a
  cutoff of its own, so that only "other stragglers" can slip by.
- What it did: "No leak found at 65 cutoffs. Allowed: from input price to output next5: peeks 5 days
  (5 steps) ahead." Days 503 and 504 were both cutoffs. By a log of the function's calls, 10 runs altered
  no price that arrives before day 505, and changed day 495's label.
- With the late price on day 100, 120, … or 880, 31 of the 40 tables passed. `:every_time` gives 10 days.
- A small case: days 0 to 19, a lag of 3 on day 10, and `cutoffs: :at([day 12])`. It's allowed at 5 days,
  though day 5's label peeks 8 days, at a price that isn't available at that cutoff.

**2. A label that's clipped by the whole table's mean and deviation is called a short peek, and passes.**
- Input: days 0 to 79. `next5` is clipped to within 3 standard deviations (dividing by n) of the mean of
  all the prices. No real label is far enough out to be clipped.
- Right answer: a leak that depends on the whole dataset, which is never allowed (rule 6 of NOTES.md). Keep
  days 0 to 5 and set every later price to 50.5, and day 0's label goes from 5.5 to 9.378. Then change
  only day 79's to 79.5, and it goes to 8.218.
- What it did: "No leak found at 64 cutoffs", with the leak allowed at 5 days, and no gap. It's the same
  with `:every_time`, with seeds 0 to 3, with 60 days, and with a flag for "over 3 deviations above the
  mean" in place of the clip. Without the allowance, it's `:bounded` at 5 days.
- It does say "depends on the whole dataset" with 100 days or more, or if each day's own price is clipped.
  README.md excuses far records that matter only through one value or a pattern, but here any far price
  moves the label once the nearer ones are steady.

### For the owner to decide
README.md or NOTES.md names each of these, or its cause. I saw them all.
- **Sampled cutoffs let an overlong label pass.** With days 0 to 1,000 but no day 500, five labels peek 6
  days. The report is "No leak found", and `:every_time` finds them. README.md's list of what can pass as
  allowed doesn't mention the cutoffs. Should an allowance call for more of them?
- **Refusals let one pass too.** On a 60-day walk near 100, the label is blanked if any of the next 20
  prices is under 20, and the function refuses a price that's missing or outside 0 to 1,000. It's allowed
  at 5 days, with no gap. The only hint is "The calculation failed on 215 altered tables."
- **An honest label can fail on a long table** (the open question in NOTES.md). Take the sum of the prices
  in the next 5 days, on days 0 to 59, with one more record at noon on day 58. It "peeks at least 5 days
  (6 steps)", and fails even an allowance of 30 days. So did 4 of 300 tables with random times, with 6 days
  allowed. README.md's advice to use a table that goes on beyond the label's reach doesn't help there.
- **Two usual ways to build a label can't pass any allowance,** since they depend on the whole dataset.
  One is the same ticker's price five records later, in a table of three tickers. That passes if `ticker`
  is declared known far ahead, or if the label is joined by time. The other is a join on a column of day
  numbers, which the longer table repeats. README.md's section on labels could warn of both.
- **A label on a meter that's checked is inconclusive,** with the gap for the whole dataset.
- **Many labels are slow.** Ten columns with a label each, in 100,000 records, took 5.5 minutes and 1 GB.
  In 250 records, 40 such columns took 8 seconds. But where each label needs two columns together (are
  both missing in five days?), 20 columns took 34 seconds, 30 took 3 minutes, and I stopped 40 after 5.

### Also tried, with no bug found
- On 20 and 400 days, labels of returns, directions, barriers, windows, backward fills and medians, and
  ones that use the table's size.
- Eleven clips and flags that use the whole table, on 20, 60 and 250 days of noise and of random walks.
  Only those like bug 2 passed: clips and flags by 3 deviations, or twice by quartiles on 20 days.
- 1,500 drawn tables with shared times, stragglers and negative delays, whose outputs use just what has
  arrived by 0, 2 or 5 days later. All passed with that allowance, or with a microsecond for 0.
- Tables of 0, 1, 2, 5, 6 and 7 records with the longest allowance, and 2,500 allowed leaks in one report.

## 2027-01-09, a second look, away from labels
Unless a case says otherwise, there's one record a day from day 0, delays are 0, the cutoff is included and
the options are the defaults. I called the package from another project, after `stet add`. The two bugs
above aren't fixed yet, and I didn't try them again.

### Bugs, worst first
**1. With one very late value, "the most common rating" is called a short peek, with no gap, and can pass.**
- Input: days 0 to 19, with `timestamp_delay: 0s`. `rating` is 4, 4, 4, 4, 3, 4, 4, 4, 4, 5, twice over. It
  has the delay column `lag`, in days, which is 0 except on day 10, where it's 200. The output has a record
  for each day of a fixed calendar, days 0 to 364. Each has `y`, the most common rating in the whole table,
  with a tie going to the smallest.
- Right answer: `y` depends on the whole dataset, or else there's the gap that says this wasn't tested.
  That's rule 9 of NOTES.md. Add ratings of 3 on days 100 to 119, and day 0's `y` goes from 4 to 3.
- What it did: "peeks 12 days (11 steps) ahead", with no gap. With 30 days allowed for `y`, it's "No leak
  found at 65 cutoffs", and the leak is allowed.
- It's the same 12 days with `:every_time`, and with a lag of 70, 80 or 100. With 30 records it's 18 days.
  It's right with a lag of 60 or less, or if the calendar ends on day 19.

**2. With a figure that hasn't come yet, a peek of one day is said to depend on the whole dataset.**
- Input: days 0 to 119, with `timestamp_delay: 0s`. `sales` is the day plus 0.5, and has the delay column
  `lag`, which is 2 days. Day 10's hasn't come, so it's missing with a lag of 36,500, as README.md advises.
  For each of days 0 to 364, `y` is the total of the sales that have arrived by the next day.
- Right answer: `sales` and `lag` each peek 1 day, bounded. No output reads anything that arrives more than
  a day after it. That's rule 6, and README.md says that "only records whose own times are far away make it
  `:whole_dataset`, however long a delay is".
- What it did: both are "depends on the whole dataset". So the peek isn't printed, and an allowance of 30
  days doesn't cover it, even with `:every_time`.
- It's wrong with 92, 100, 150 and 180 records too, and right with 80, 90 and 183. It's also wrong on days
  0 to 29, if day 10's sales are 55, 60 or 100 days late and the outputs end on the day that they arrive.

**3. A column for each category takes gigabytes if the categories are numbers.**
- Input: `store` goes through the numbers 1 to 50 in turn. The output has a column of 0 and 1 for each store
  that's in the table.
- Right answer: about what the same stores cost as text, "s1" to "s50". For 50 categories in 3,000 records,
  README.md says "under a second and 93 MB", and an earlier ticket called 3 GB a fault.
- What it did: it found the right leak, but the memory grows with the square of the records. The function
  was given a table with 10,685 different stores. I didn't go on to a size that would exhaust the machine.

  | Records | Categories | As text | As numbers |
  |-|-|-|-|
  | 3,000 | 50 | 0.4 s, 97 MB | 3.8 s, 1.7 GB |
  | 6,000 | 50 | 0.8 s, 193 MB | 13 s, 6.1 GB |
  | 10,000 | 7 | 0.8 s, 55 MB | 18 s, 6.2 GB |

**4. A small, wide table takes minutes, even if the function does nothing.**
- Input: 20 records of 1,000 columns of random walks, as for a column per ticker. The function returns the
  table that it's given.
- Right answer: "No leak found" in seconds. The same 95,119 runs take 2.3 seconds if the function returns
  just one column, and a whole output is only 20,000 numbers.
- What it did: the right answer in 2 minutes. With 500 columns it took 16 seconds, so twice the columns
  take eight times as long, for twice the runs. With 250 records of 500 columns, it took 71 seconds.

### For the owner to decide
I saw them all. Each follows from a limit that README.md or NOTES.md names, or could fairly be wanted.
- **Dropping a column that's mostly missing is called a short peek.** Blank all of a measurement if over 90%
  of it is missing. On 30 days that "peeks 2 days", with no gap, and passes an allowance of 5. At 50% and
  70% it's bounded too. README.md's "run of missing values" may cover this, but it's an everyday step.
- **Splits by the table's size are bounded.** On 200 days, a flag for the first 80% of the records "peeks 39
  days", and the number of one of five folds 156. A scaler that's fitted to the first half peeks 99 days at
  the price, and 193 at the records. Yet records that are added far away can move all three.
- **A function that fits once and keeps the result passes.** It divides by the whole table's maximum, which
  it remembers from its first run. That's "No leak found", and README.md doesn't warn of it.
- **Records are never moved in time.** On daily data, a flag for "the next record is over 3 days away" gets
  "No leak found". README.md's list of misses speaks of values and delays, but not of times.
- **Columns that are altered together all go the same way.** On two walks near 100, "tomorrow `a` is over
  500 and `b` is under 20" gets "No leak found", though it's found with `b` over 500. So does "both are
  missing tomorrow while `open` is 1", though it's found without `open`.
- **A check on price bars puts the blame on columns that the output doesn't use.** The function refuses a
  close outside its low and high, and divides each close by the highest close. The leak is from "close,
  high together". Dividing by their total gives both that leak and one from `close`.
- **Cutoffs that tested nothing are counted.** With `:at` days -5, 3, 900 and 901 on a 30-day table, it
  prints "No leak found at 4 cutoffs". Only day 3 had both an output and a future.

### Also tried, with no bug found
- 40,000 drawn calls with up to two delay columns, times and delays at the ends of their ranges, NaNs, odd
  text, keys, tolerances, refusals, and outputs whose records and columns come and go. None panicked, was
  called unstable or listed a leak twice. I didn't judge their reaches.
- On 30 and 200 days: ranks, medians, top threes, counts of distinct values and shares of a status. Also
  survivors and counts among 3 and 30 tickers, with keys, and meters that have a limit on each day's use.
- 50,000 records with keys in no order (9 seconds), and 20,000 notes of which one is 20 KB (2 seconds).
