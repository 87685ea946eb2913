// Drawn times and delays, and what SPEC.md says about them. It's all worked out in whole hours, and
// without the detector's own arithmetic.
import lookahead { Inclusion, Reach, Table, Value }
import random

pub fn hour(number: Int) -> Moment { Moment.epoch() + 1h * number }

pub fn hour_of(time: Moment) -> Int { (time - Moment.epoch()) / 1h }

pub type Spacing = even | uneven | shared | shared_and_uneven

// Returns the hour of each record.
pub fn Spacing.hours(self, rows: Size, seed: Int) -> List<Int> {
  gaps: List<Int> = match self {
    :even => [1]
    :uneven => [1, 1, 2, 3, 9]
    :shared => [0, 1]
    :shared_and_uneven => [0, 0, 1, 2, 7]
  }

  var rng = random.new(seed), now = 0
  List.filled_by(rows, _ => {
    now += gaps[rng.below(gaps.size)]
    now
  })
}

pub fn has_arrived(due: Int, now: Int, rule: Inclusion) -> Bool {
  due < now or (due == now and rule == :included)
}

// How far an output at `now` peeks, if it reads what arrives at `due`.
pub data Distance { hours: Int, steps: Int }

Distance is Ordered

pub fn Distance.between(now: Int, due: Int, arrivals: [Int], rule: Inclusion) -> Distance {
  skipped = arrivals.filter(other => other <= due and not has_arrived(other, now, rule))
  Distance { hours: due - now, steps: Set.of(skipped).size }
}

pub fn Distance.of(reach: Reach) -> Distance {
  expect reach.peek % 1h == 0s
  Distance { hours: reach.peek / 1h, steps: reach.steps }
}

// The times of the records that are known at `now`, or the values of a column that have arrived.
pub fn known_times(table: Table, delay: Int, now: Int, rule: Inclusion) -> List<Moment> {
  table.times.filter(time => has_arrived(hour_of(time) + delay, now, rule))
}

pub fn known_values(table: Table, name: Str, delay: Int, now: Int, rule: Inclusion) -> List<Value> {
  copy table.values(name)[..known_times(table, delay, now, rule).size]
}
