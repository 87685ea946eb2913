// Chooses the cutoffs to try.
import random

pub type Count = Int where it >= 1

pub type Cutoffs =
  // At most this many, spread over the times of the outputs and the records, and up to one more for
  // each delay column.
  | spread(Count)
  // The time of every output and every record.
  | every_time
  | at(List<Moment>)

// Returns the cutoffs in order. The times are those of the outputs and records at which some input
// is still to come. A spread also gets the cutoffs for stragglers, which it could step over.
internal fn Cutoffs.choose(
  self,
  output_times: [Moment],
  record_times: [Moment],
  seed: Int,
  for_stragglers: [Moment] = [],
) -> List<Moment> {
  match self {
    :at(cutoffs) => distinct_sorted(cutoffs)
    :every_time => distinct_sorted(output_times + record_times)
    :spread(count) => {
      // An output's own time is the only cutoff that shows its shortest peeks, so those come first.
      // The other times show outputs that would appear only if the future were different.
      var rng = random.new(seed)
      outputs = Set.of(output_times)
      chosen = sample(distinct_sorted(output_times), count, edit rng)
      others = distinct_sorted(record_times.filter(time => not outputs.has(time)))
      distinct_sorted(chosen + sample(others, count - chosen.size, edit rng) + for_stragglers)
    }
  }
}

// Returns the first time, which has the most future to show, and a random one from each later
// stretch. Even steps could fall on the same weekday every time.
fn sample(times: [Moment], count: Int, edit rng: random.Rng) -> List<Moment> {
  if times.size <= count { return copy times }
  List.filled_by(count, stretch => {
    start = stretch * times.size / count
    end = (stretch + 1) * times.size / count
    times[if stretch == 0 { 0 } else { start + rng.below(end - start) }]
  })
}

fn distinct_sorted(times: [Moment]) -> List<Moment> {
  var sorted = times.sorted()
  sorted.dedup()
  sorted
}
