# Reviews

## 2027-01-09, after allowances
Unless a case says otherwise, there's one record a day from day 0, `price` is the day plus 0.5 with a
delay of 0, the cutoff is included and the options are the defaults. The output `next5` is the price five
records later, or missing if there's none, and has an allowance of 5 days.

### Bugs, worst first
**1. A label that peeks 10 days passes an allowance of 5, though the detector's own runs showed the 10.**
- Input: days 0 to 999, with `timestamp_delay: 0s`. `price` has the delay column `lag`, in days, which is
  0 except on day 500, where it's 5.
- Right answer: one leak, from `price` to `next5`, of 10 days, and none allowed. Day 495's label reads a
  price that arrives on day 505. The ticket says that a longer peek is reported at its full length, and
  README.md that a reach is "the longest peek that was shown". It also gives the most delayed value a
  cutoff of its own, so that only "other stragglers" can slip by.
- What it did: "No leak found at 65 cutoffs. Allowed: from input price to output next5: peeks 5 days
  (5 steps) ahead." Days 503 and 504 were both cutoffs. By a log of the function's calls, 10 runs altered
  no price that arrives before day 505, and changed day 495's label.
- With the late price on day 100, 120, … or 880, 31 of the 40 tables passed. `:every_time` gives 10 days.
- A small case: days 0 to 19, a lag of 3 on day 10, and `cutoffs: :at([day 12])`. It's allowed at 5 days,
  though day 5's label peeks 8 days, at a price that isn't available at that cutoff.

**2. A label that's clipped by the whole table's mean and deviation is called a short peek, and passes.**
- Input: days 0 to 79. `next5` is clipped to within 3 standard deviations (dividing by n) of the mean of
  all the prices. No real label is far enough out to be clipped.
- Right answer: a leak that depends on the whole dataset, which is never allowed (rule 6 of NOTES.md). Keep
  days 0 to 5 and set every later price to 50.5, and day 0's label goes from 5.5 to 9.378. Then change
  only day 79's to 79.5, and it goes to 8.218.
- What it did: "No leak found at 64 cutoffs", with the leak allowed at 5 days, and no gap. It's the same
  with `:every_time`, with seeds 0 to 3, with 60 days, and with a flag for "over 3 deviations above the
  mean" in place of the clip. Without the allowance, it's `:bounded` at 5 days.
- It does say "depends on the whole dataset" with 100 days or more, or if each day's own price is clipped.
  README.md excuses far records that matter only through one value or a pattern, but here any far price
  moves the label once the nearer ones are steady.

### For the owner to decide
README.md or NOTES.md names each of these, or its cause. I saw them all.
- **Sampled cutoffs let an overlong label pass.** With days 0 to 1,000 but no day 500, five labels peek 6
  days. The report is "No leak found", and `:every_time` finds them. README.md's list of what can pass as
  allowed doesn't mention the cutoffs. Should an allowance call for more of them?
- **Refusals let one pass too.** On a 60-day walk near 100, the label is blanked if any of the next 20
  prices is under 20, and the function refuses a price that's missing or outside 0 to 1,000. It's allowed
  at 5 days, with no gap. The only hint is "The calculation failed on 215 altered tables."
- **An honest label can fail on a long table** (the open question in NOTES.md). Take the sum of the prices
  in the next 5 days, on days 0 to 59, with one more record at noon on day 58. It "peeks at least 5 days
  (6 steps)", and fails even an allowance of 30 days. So did 4 of 300 tables with random times, with 6 days
  allowed. README.md's advice to use a table that goes on beyond the label's reach doesn't help there.
- **Two usual ways to build a label can't pass any allowance,** since they depend on the whole dataset.
  One is the same ticker's price five records later, in a table of three tickers. That passes if `ticker`
  is declared known far ahead, or if the label is joined by time. The other is a join on a column of day
  numbers, which the longer table repeats. README.md's section on labels could warn of both.
- **A label on a meter that's checked is inconclusive,** with the gap for the whole dataset.
- **Many labels are slow.** Ten columns with a label each, in 100,000 records, took 5.5 minutes and 1 GB.
  In 250 records, 40 such columns took 8 seconds. But where each label needs two columns together (are
  both missing in five days?), 20 columns took 34 seconds, 30 took 3 minutes, and I stopped 40 after 5.

### Also tried, with no bug found
- On 20 and 400 days, labels of returns, directions, barriers, windows, backward fills and medians, and
  ones that use the table's size.
- Eleven clips and flags that use the whole table, on 20, 60 and 250 days of noise and of random walks.
  Only those like bug 2 passed: clips and flags by 3 deviations, or twice by quartiles on 20 days.
- 1,500 drawn tables with shared times, stragglers and negative delays, whose outputs use just what has
  arrived by 0, 2 or 5 days later. All passed with that allowance, or with a microsecond for 0.
- Tables of 0, 1, 2, 5, 6 and 7 records with the longest allowance, and 2,500 allowed leaks in one report.
