// The parts of a table that a leak can be traced to.
import ./alter { Alteration }
import ./availability { Arrival, Timing, arrival }
import ./delays { Delays }
import ./lengthen { usual_lengthenings }
import ./setup { Options }
import ./tables { Table }

pub type Input =
  | column(Text)
  // Columns that show the leak only when they're altered together.
  | columns(List<Text>)
  // Which records there will be, such as how many, or when the next one comes.
  | records

Input is Shown {
  fn text(self) -> Text {
    match self {
      :column(name) => "input {name}"
      :columns(names) => "inputs {names.join(", ")} together"
      :records => "which records there will be"
    }
  }
}

// Each column by itself, and the records.
pub fn inputs_of(table: Table) -> List<Input> {
  table.columns.map(column => Input.column(column.name)) + [:records]
}

internal fn Input.of_columns(names: [Text]) -> Input {
  if names is [name] { :column(name) } else { :columns(copy names) }
}

// The columns that this input is made of.
internal fn Input.names(self) -> List<Text> {
  match self {
    :column(name) => [name]
    :columns(names) => names
    :records => []
  }
}

// Those that aren't delay columns, and so may be given any value.
internal fn Input.ordinary_names(self, timing: Timing) -> List<Text> {
  @names().filter(name => not timing.is_delay_column(name))
}

// The ways to alter this input.
internal fn Input.alterations(self, timing: Timing, options: Options) -> List<Alteration> {
  if self is :records {
    return if options.truncate { [:truncate] } else { [] }
  }

  if @ordinary_names(timing).is_empty() {
    return usual_lengthenings.map(lengthening => Alteration.lengthen(@names(), lengthening))
  }

  options.perturbations.map(perturbation => Alteration.perturb(@names(), perturbation))
}

// The delays of this input's parts. Columns that arrive together count once.
fn Input.delays(self, table: Table, timing: Timing) -> List<Delays> {
  if self is :records { return [timing.record_delays(table)] }
  var distinct = List<Delays>()
  for name in @names() { distinct.push_unique(timing.delays_of(table, name)) }
  distinct
}

// How long after each record's time all of this input has arrived.
internal fn Input.longest_delays(self, table: Table, timing: Timing) -> Delays {
  match self {
    :column(name) => timing.delays_of(table, name)
    :records => timing.record_delays(table)
    :columns(_) => {
      var parts = @delays(table, timing)
      var longest = parts.pop() else panic("an input has a delay")
      for delays in parts { longest = longest.later(delays, table.size()) }
      longest
    }
  }
}

// When all of this input has arrived in each record.
internal fn Input.record_arrivals(self, table: Table, timing: Timing) -> List<Arrival> {
  claim result.size == table.times.size
  claim every row in 0..table.times.size {
    every cutoff: Moment {
      if timing.is_due(result[row], cutoff) { @is_known(table, timing, row, cutoff) }
    }
  }

  arrivals_in(table, @longest_delays(table, timing))
}

// When all of this input has arrived, or none if the table is empty.
internal fn Input.last_arrival(self, table: Table, timing: Timing) -> Arrival? {
  claim (result is none) == table.times.is_empty()
  claim every row in 0..table.times.size {
    every cutoff: Moment {
      if result is some(last) and timing.is_due(last, cutoff) {
        @is_known(table, timing, row, cutoff)
      }
    }
  }

  @record_arrivals(table, timing).max()
}

// The times at which more of this input arrives, in order and once each.
internal fn Input.arrivals(self, table: Table, timing: Timing) -> List<Arrival> {
  var arrivals = @delays(table, timing).flat_map(delays => arrivals_in(table, delays))
  arrivals.sort()
  arrivals.dedup()
  arrivals
}

fn arrivals_in(table: Table, delays: Delays) -> List<Arrival> {
  List.filled_by(table.size(), row => arrival(table.times[row], delays.at(row)))
}

// Whether a record's part of an input is available. No claim asks that of several columns together.
internal spec fn Input.is_known(
  self,
  table: Table,
  timing: Timing,
  row: Int,
  cutoff: Moment,
) -> Bool {
  match self {
    :column(name) => timing.knows_value(table, name, row, cutoff)
    :records => timing.knows_record(table, row, cutoff)
    :columns(_) => true
  }
}
