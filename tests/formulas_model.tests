// Compares the detector with formulas whose every read is known. Unlike the copies in model.tests,
// they add up several values, ask about two columns together and about later records, and are run
// with sampled cutoffs, output keys and a tolerance.
import lookahead {
  Comparison, Cutoffs, Inclusion, Input, Leak, Options, Output, Report, Table, Timing, Witness,
  detect,
}
import random
import ./helpers/reports { leaks_of }
import ./helpers/schedules {
  Distance, Spacing, has_arrived, hour, hour_of, known_times, known_values,
}

type Name = a | b | c
type Offset = Int where -2 <= it <= 3
type Ahead = Int where 1 <= it <= 3

// A value from `offset` records later.
data Cell { source: Name, offset: Offset }
type Cells = List<Cell> where it.size <= 2

// Whether the two columns other than one both spike. The real data never does, so neither column
// shows anything by itself.
data Spike { ignored: Name, offsets: (Offset, Offset) }

fn Spike.cells(self) -> List<Cell> {
  names = Name.all.filter(name => name != @ignored)
  [Cell { source: names[0], offset: @offsets.0 }, Cell { source: names[1], offset: @offsets.1 }]
}

type Spikes = List<Spike> where it.size <= 2

// The total of the cells, plus 1 for each spike, plus 1 if there's a record that far ahead.
data Formula { cells: Cells, spikes: Spikes, record: Ahead? }

// Every table is longer than a formula's reach.
type Rows = Int where 4 <= it <= 30
type Delay = Int where -2 <= it <= 3
type Few = Int where 1 <= it <= 6
type Choice = spread(Few) | every_time | at(Few, Few)

data Case {
  rows: Rows,
  spacing: Spacing,
  has_few_values: Bool,
  delays: [Delay; 3],
  timestamp_delay: Delay?,
  rule: Inclusion,
  formulas: [Formula; 2],
  choice: Choice,
  // Whether the order of the output's records depends on the whole table, which its keys allow.
  has_keys: Bool,
  // Whether its last digits do, which a tolerance allows.
  has_tolerance: Bool,
  seed: Int,
}

fn Case.hours(self) -> List<Int> { @spacing.hours(@rows, @seed) }

fn Case.delay(self, name: Name) -> Int { @delays[Int(name)] }

fn Case.record_delay(self) -> Int {
  min(min(@delay(:a), @delay(:b)), min(@delay(:c), @timestamp_delay else @delay(:c)))
}

fn Case.table(self) -> Table {
  var rng = random.new(@seed), table = Table(@hours().map(hour))
  for name in Name.all {
    table = table.with_numbers(name.name, List.filled_by(@rows, _ => {
      if rng.below(8) == 0 { return none }
      some(if @has_few_values { F64(1 + rng.below(3)) } else { 1.0 + rng.float() })
    }))
  }

  table
}

fn Case.timing(self) -> Timing {
  Timing {
    ..Timing(Name.all.map(name => (Text(name.name), 1h * @delay(name))), @rule),
    timestamp_delay: @timestamp_delay.map(delay => 1h * delay),
  }
}

fn Case.options(self) -> Options {
  last = @hours()[@rows - 1]
  cutoffs: Cutoffs = match @choice {
    :spread(count) => :spread(count)
    :every_time => :every_time
    :at(first, second) => :at([hour(last * first / 7), hour(last * second / 7)])
  }

  Options {
    cutoffs,
    output_keys: if @has_keys { ["desk"] } else { [] },
    tolerance: if @has_tolerance { 1e-6 } else { 0.0 },
    seed: @seed,
  }
}

// The formulas' values for each record.
fn Case.results(self, table: Table) -> List<List<F64>> {
  columns = Name.all.map(name => table.numbers(name.name).map(number => number else 0.0))
  @formulas.map(formula => List.filled_by(table.size(), row => {
    var total = 0.0
    for cell in formula.cells { total += cell.read(columns, row) }
    for spike in formula.spikes {
      if spike.cells().all(cell => cell.read(columns, row) > 500.0) { total += 1.0 }
    }

    if formula.record is some(ahead) and row + ahead < table.size() { total += 1.0 }
    total
  }))
}

fn Cell.read(self, columns: [List<F64>], row: Int) -> F64 {
  columns[Int(@source)].get(row + @offset) else 0.0
}

fn Case.calculate(self, table: Table) -> Table {
  // This is between -1 and 1, and follows every value and record.
  whim = Name.all.map(name => table.numbers(name.name).sum(x => x else 0.5)).sum().sin()
  noise = if @has_tolerance { 1e-7 * whim } else { 0.0 }

  // Records go to two desks in turn, so several may share both a time and a key.
  var rows = List.filled_by(table.size(), row => row)
  if @has_keys { rows.sort_by(row => F64(row % 2) * whim) }

  var output = Table(rows.map(row => table.times[row]))
    .with_numbers("desk", rows.map(row => some(F64(row % 2))))
  for at, results in @results(table) {
    output = output.with_numbers("{at}", rows.map(row => some(results[row] + noise)))
  }

  output
}

// An output at the hour `now` reads something of an input that arrives at `due`.
data Read {
  input: Input,
  output: Output,
  now: Int,
  due: Int,
  // Whether the detector has to notice. Removing a record needn't change what's read from it, and
  // may remove the output that reads it too.
  must_show: Bool = true,
}

fn Case.reads(self) -> List<Read> {
  hours = @hours()
  is_record_prompt = has_arrived(@record_delay(), 0, @rule)
  var reads = List<Read>()
  for row, now in hours {
    reads.push(Read { input: :records, output: :records, now, due: now + @record_delay() })
    for at, formula in @formulas {
      output = Output.column("{at}")
      for cell in formula.cells {
        time = hours.get(row + cell.offset) else continue
        reads.push(Read {
          input: :column(cell.source.name),
          output,
          now,
          due: time + @delay(cell.source),
        })

        reads.push(Read {
          input: :records,
          output,
          now,
          due: time + @record_delay(),
          must_show: false,
        })
      }

      if formula.record is some(ahead) and hours.get(row + ahead) is some(time) {
        reads.push(Read {
          input: :records,
          output,
          now,
          due: time + @record_delay(),
          must_show: is_record_prompt,
        })
      }

      // Once either value has arrived, there's known to be no spike.
      for spike in formula.spikes {
        cells = spike.cells()
        dues = cells.filter_map(cell => (try hours.get(row + cell.offset)) + @delay(cell.source))
        if dues is [first, second] {
          reads.push(Read {
            input: :columns(cells.map(cell => Text(cell.source.name))),
            output,
            now,
            due: min(first, second),
          })
        }
      }
    }
  }

  reads
}

fn Case.distance(self, read: Read) -> Distance {
  delays: List<Int> = match read.input {
    :column(name) => Name.all.filter(other => other.name == name).map(other => @delay(other))
    :columns(names) => Name.all.filter(name => names.has(name.name)).map(name => @delay(name))
    :records => [@record_delay()]
  }

  arrivals = delays.flat_map(delay => @hours().map(time => time + delay))
  Distance.between(read.now, read.due, arrivals, @rule)
}

fn Case.is_early(self, read: Read, cutoff: Moment) -> Bool {
  read.now <= hour_of(cutoff) and not has_arrived(read.due, hour_of(cutoff), @rule)
}

fn Case.report(self) -> Report {
  detect(@table(), @timing(), table => @calculate(table), @options())
}

fn Case.check(self, witness: Witness) {
  Witness { original, altered, cutoff, .. } = witness
  now = hour_of(cutoff)
  expect original == @table() and witness.timing == @timing()
  expect witness.comparison
    == Comparison { keys: @options().output_keys, tolerance: @options().tolerance }
  expect witness.original_output == @calculate(original)
  expect witness.altered_output == @calculate(altered)

  expect known_times(original, @record_delay(), now, @rule)
    == known_times(altered, @record_delay(), now, @rule)
  for name in Name.all {
    expect known_values(original, name.name, @delay(name), now, @rule)
      == known_values(altered, name.name, @delay(name), now, @rule)
  }

  // The difference isn't just one of order or of the last digits.
  expect @results_by(original, cutoff) != @results_by(altered, cutoff)
}

fn Case.results_by(self, table: Table, cutoff: Moment) -> List<List<F64>> {
  count = table.times.count(time => time <= cutoff)
  @results(table).map(results => copy results[..count])
}

test "each leak is a real read, at its true distance, with a true witness" (case: Case) {
  report = case.report()
  reads = case.reads()
  for leak in leaks_of(report) {
    expect reads.any(read => {
      (read.input, read.output) == (leak.input, leak.output)
        and hour(read.now) == leak.witness.difference.time
        and case.is_early(read, leak.witness.cutoff)
        and case.distance(read) == Distance.of(leak.reach)
    })

    expect leak.reach.extent != :whole_dataset
    expect leak.output == leak.witness.difference.output and report.cutoffs.has(leak.witness.cutoff)
    case.check(leak.witness)
  }
}

test "each read that's early at a cutoff is reported, unless a longer leak stands for it" (
  case: Case,
) {
  check_reported(case)
}

test "that holds where an output has nothing but spikes, of any two pairs of columns" (
  case: Case,
  first: (Spike, Spike),
  second: (Spike, Spike),
) {
  check_reported(Case { ..case, formulas: [only_spikes(first), only_spikes(second)] })
}

fn only_spikes(pair: (Spike, Spike)) -> Formula {
  Formula { cells: [], spikes: [pair.0, pair.1], record: none }
}

fn check_reported(case: Case) {
  report = case.report()
  leaks = leaks_of(report)
  for read in case.reads() {
    if not read.must_show or not report.cutoffs.any(cutoff => case.is_early(read, cutoff)) {
      continue
    }

    found = leaks.filter(leak => {
      leak.output == read.output and (leak.input == read.input or read.input is not :column(_))
    })

    expect not found.is_empty()

    // A cutoff shows the whole of a peek by an output at its own time.
    if report.cutoffs.has(hour(read.now)) {
      expect found.any(leak => Distance.of(leak.reach).hours >= read.due - read.now)
    }
  }

  for at, leak in leaks {
    for other in leaks[..at].filter(other => other.output == leak.output) {
      expect other.input != leak.input
      expect leak.input is :column(_) or leak.reach.peek > other.reach.peek
    }
  }

  expect report.gaps is [] | [:nothing_to_watch]
}

test "the cutoffs are those that were asked for" (case: Case) {
  hours = case.hours()
  last_due = hours[case.rows - 1] + max(max(case.delay(:a), case.delay(:b)), case.delay(:c))
  useful = Set.of(hours.filter(now => not has_arrived(last_due, now, case.rule))).keys().map(hour)
  cutoffs = case.report().cutoffs
  match case.options().cutoffs {
    :every_time => expect cutoffs == useful
    :at(chosen) => expect cutoffs == Set.of(chosen).keys().sorted()
    :spread(count) => {
      expect cutoffs.size == min(count, useful.size) and cutoffs.first() == useful.first()
      expect cutoffs == useful.filter(time => cutoffs.has(time))
    }
  }
}

type Hours = Int where 1 <= it <= 12
data Allowance { is_for_first: Bool, hours: Hours }
type Allowances = List<Allowance> where it.size <= 3

fn Allowance.column(self) -> Text {
  if @is_for_first { "0" } else { "1" }
}

fn is_within(allowances: Allowances, output: Output, hours: Int) -> Bool {
  own = allowances.filter(allowance => output == :column(allowance.column()))
  own is [.., last] and hours <= last.hours
}

// Returns the report, and each table that the calculation was given.
fn Case.logged_report(self, allowances: Allowances) -> (Report, List<Table>) {
  options = Options {
    ..@options(),
    allowances: allowances.map(allowance => (allowance.column(), 1h * allowance.hours)),
  }

  var given = List<Table>()
  report = detect(@table(), @timing(), table => {
    given.push(table)
    @calculate(table)
  }, options)

  (report, given)
}

test "allowances move the bounded leaks that are within them, and change nothing else" (
  case: Case,
  allowances: Allowances,
) {
  (plain, plain_runs) = case.logged_report([])
  (report, runs) = case.logged_report(allowances)
  expect runs == plain_runs and plain.allowed.is_empty()
  expect (report.cutoffs, report.gaps) == (plain.cutoffs, plain.gaps)

  var allowed = List<Leak>(), others = List<Leak>()
  for leak in leaks_of(plain) {
    hours = Distance.of(leak.reach).hours
    if leak.reach.extent == :bounded and is_within(allowances, leak.output, hours) {
      allowed.push(leak)
    } else {
      others.push(leak)
    }
  }

  expect report.allowed == allowed and leaks_of(report) == others
  expect (report.verdict is :no_leak_found) == (others.is_empty() and plain.gaps.is_empty())
}

test "no allowance hides a read that goes beyond it, or a read by another output" (
  case: Case,
  allowances: Allowances,
) {
  (report, _) = case.logged_report(allowances)
  leaks = leaks_of(report)
  for read in case.reads() {
    now = hour(read.now)
    if not (read.must_show and report.cutoffs.has(now) and case.is_early(read, now)) { continue }
    if is_within(allowances, read.output, read.due - read.now) { continue }
    expect leaks.any(leak => {
      leak.output == read.output
        and (leak.input == read.input or read.input is not :column(_))
        and Distance.of(leak.reach).hours >= read.due - read.now
    })
  }
}
