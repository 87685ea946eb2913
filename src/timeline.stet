// Decides which times count in the longer table: which of its records are far from an output, and
// which outputs are watched while those are altered.
import ./alter { Future, Horizon }
import ./availability { Timing, arrival }
import ./experiment { Experiment }
import ./inputs { Input }
import ./report { Leak }
import ./tables { Table }

pub type Timeline {
  // The analyst's own table.
  real: Table,
  timing: Timing,
  // How much later each copy is.
  pub readonly period: Duration,
  // Nothing is far before the second copy starts.
  far_start: Moment,
  // When the real table's last record and last output are stamped.
  last_record: Moment,
  last_output: Moment,
  // When the first output is stamped that only the longer table has. A fixed calendar has none.
  first_added_output: Moment?,
}

pub fn Timeline.new(real: Experiment, longer_output: Table, period: Duration) -> Timeline {
  Experiment { table, output, timing, .. } = real
  last_record = table.times.last() else panic("a table that's continued has records")
  last_output = output.times.max() else last_record

  // If outputs are stamped on arrival, the copies' may come before a straggler's.
  first_added_output = if timing.delay_columns.is_empty() {
    longer_output.times.filter(time => time > last_output).min()
  } else {
    first_surplus(longer_output.times, output.times)
  }

  far_start = table.times[0] + period * 2
  Timeline { real: table, timing, period, far_start, last_record, last_output, first_added_output }
}

// The earliest time that's in `times` more often than in `known`.
fn first_surplus(times: [Moment], known: [Moment]) -> Moment? {
  var counts = Map<Moment, Int>()
  for time in known { counts.increment(time) }
  for time in times.sorted() {
    edit left = counts.get_or_insert(time, 0)
    if left == 0 { return time }
    left -= 1
  }

  none
}

// Where the part begins that's far from an output's time. A late value of a near record is never
// part of it, however late, and nor is one that arrives near the output.
pub fn Timeline.horizon(self, input: Input, output_time: Moment) -> Horizon {
  var start = output_time + @period

  // If outputs are stamped on arrival, some of the copies' may be watched too. Their records may be
  // later than they are, and the far part has to be more than the table's length beyond those.
  if not @timing.delay_columns.is_empty()
      and @first_added_output is some(first_added)
      and first_added <= output_time {
    start += @timing.longest_lead(@real) + 1us
  }

  time = max(@far_start, start)
  match input.longest_delays(@real, @timing) {
    :fixed(delay) => Horizon { time, due: arrival(time, delay) }
    :varying(_) => Horizon { time, due: arrival(output_time, @period) }
  }
}

// Whether half of the longer table is far from an output's time.
pub fn Timeline.is_half_far(self, output_time: Moment) -> Bool {
  output_time + @period <= @far_start
}

// The part of a leak's input that's far from its output. The cutoff is the last watched output.
pub fn Timeline.far_part(self, leak: Leak) -> Future {
  Future { cutoff: @last_watched(leak), region: :far(@horizon(leak.input, leak.time())) }
}

// The part of an input that's far from one late output. If records are known beforehand, those that
// are near an output have later times than it has.
pub fn Timeline.far_from_late_output(self, input: Input, time: Moment) -> Future {
  (shortest, _) = @delay_range(input)
  Future { cutoff: time, region: :far(@horizon(input, time + max(0s, -shortest))) }
}

// The last output that's far from all of the far part. It's the same however late one value is.
fn Timeline.last_watched(self, leak: Leak) -> Moment {
  (shortest, _) = @delay_range(leak.input)

  // Outputs that follow the records may be stamped on arrival, but a fixed calendar's aren't.
  delay = if @first_added_output is none { min(shortest, 0s) } else { shortest }
  max(leak.time(), min(@last_open(leak), @last_record + delay))
}

// The last output that counts. Other records than the one with the longest peek may ask about the
// whole table, such as those with a gap to fill. So if a peek stopped before the end of the data,
// or may have got there by waiting for a late value, all of the real table's outputs count, as far
// as any of the input was still to come. Those of its copies don't, as they're near the far part.
pub fn Timeline.last_open(self, leak: Leak) -> Moment {
  // A leak of the records mostly repeats a column's, and mustn't outdo it just by being bounded.
  if leak.input is :records { return leak.time() }
  (shortest, longest) = @delay_range(leak.input)
  if leak.reach.extent == :to_end_of_data and shortest == longest { return leak.time() }

  last_due = leak.input.last_arrival(@real, @timing) else panic("it has records")
  last_arrival = @last_record + 1us * (last_due - @last_record.micros())
  var last = min(last_arrival, max(@last_record, @last_output))
  if @first_added_output is some(first_added) { last = min(last, first_added - 1us) }

  max(leak.time(), last)
}

fn Timeline.delay_range(self, input: Input) -> (Duration, Duration) {
  input.longest_delays(@real, @timing).range() else panic("it has records")
}
