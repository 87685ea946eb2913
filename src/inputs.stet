// The parts of a table that a leak can be traced to.
import ./alter { Alteration }
import ./availability { Arrival, Timing, arrival }
import ./setup { Options }
import ./tables { Table }

pub type Input = column(Text)

pub fn inputs_of(table: Table) -> List<Input> {
  table.columns.map(column => Input.column(column.name))
}

// The columns that this input is made of.
internal fn Input.names(self) -> List<Text> {
  :column(name) = self
  [name]
}

// The ways to alter this input, and no other.
internal fn Input.alterations(self, options: Options) -> List<Alteration> {
  :column(name) = self
  options.perturbations.map(perturbation => Alteration.perturb([name], perturbation))
}

internal fn Input.delays(self, timing: Timing) -> List<Duration> {
  :column(name) = self
  [timing.delay(name)]
}

// The times at which more of this input arrives, in order and once each.
internal fn Input.arrivals(self, table: Table, timing: Timing) -> List<Arrival> {
  var arrivals =
    Set.of(@delays(timing)).keys().flat_map(delay => table.times.map(time => arrival(time, delay)))
  arrivals.sort()
  arrivals.dedup()
  arrivals
}
