// The parts of a table that a leak can be traced to.
import ./alter { Alteration }
import ./availability { Arrival, Timing, arrival }
import ./setup { Options }
import ./tables { Table }

pub type Input =
  | column(Text)
  // Columns that show the leak only when they're altered together.
  | columns(List<Text>)
  // Which records there will be, such as how many, or when the next one comes.
  | records

Input is Shown {
  fn text(self) -> Text {
    match self {
      :column(name) => "input {name}"
      :columns(names) => "inputs {names.join(", ")} together"
      :records => "which records there will be"
    }
  }
}

// Each column by itself, and the records.
pub fn inputs_of(table: Table) -> List<Input> {
  table.columns.map(column => Input.column(column.name)) + [:records]
}

internal fn Input.of_columns(names: [Text]) -> Input {
  if names is [name] { :column(name) } else { :columns(copy names) }
}

// The columns that this input is made of.
internal fn Input.names(self) -> List<Text> {
  match self {
    :column(name) => [name]
    :columns(names) => names
    :records => []
  }
}

// The ways to alter this input.
internal fn Input.alterations(self, options: Options) -> List<Alteration> {
  if self is :records {
    return if options.truncate { [:truncate] } else { [] }
  }

  options.perturbations.map(perturbation => Alteration.perturb(@names(), perturbation))
}

internal fn Input.delays(self, timing: Timing) -> List<Duration> {
  if self is :records { [timing.record_delay()] } else { @names().map(name => timing.delay(name)) }
}

// How long after a record's time all of this input has arrived.
internal fn Input.longest_delay(self, timing: Timing) -> Duration {
  @delays(timing).max() else panic("an input has a delay")
}

// When all of this input has arrived, or none if the table is empty.
internal fn Input.last_arrival(self, table: Table, timing: Timing) -> Arrival? {
  arrival(try table.times.max(), @longest_delay(timing))
}

// The times at which more of this input arrives, in order and once each.
internal fn Input.arrivals(self, table: Table, timing: Timing) -> List<Arrival> {
  delays = Set.of(@delays(timing)).keys()
  var arrivals = delays.flat_map(delay => table.times.map(time => arrival(time, delay)))
  arrivals.sort()
  arrivals.dedup()
  arrivals
}
