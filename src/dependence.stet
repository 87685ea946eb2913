// Tells a short peek from dependence on the entire dataset.
//
// An output depends on the whole dataset if it follows the far part of the longer table. Altering
// that part often isn't enough to show it, since the nearer records may have settled the answer. So
// there are several questions, each with checks that prepare the nearer records in their own way.
//
// extend.stet builds the longer table, timeline.stet says what's far, and checks.stet runs a check.
import ./alter { Alteration, Future, Horizon }
import ./availability { Arrival, arrival }
import ./checks { Check, Dependence, GapRule, Preparation, confirmed_probe }
import ./evidence { Witness }
import ./experiment { Experiment, Instability, check_repeat }
import ./extend { Extension }
import ./inputs { Input }
import ./levels { Levels }
import ./perturb { Perturbation }
import ./report { Leak }
import ./setup { Options }
import ./tables { Table, Value }
import ./timeline { Timeline }

// They're asked in this order. Those with no gap need outliers or made-up delays, which an honest
// calculation may well refuse.
table Question | gap: GapRule {
  // Does the output follow the far part, as a total or a mean does?
  far_part     | :if_none_answered
  // Does it ask whether one of a few values ever occurs, or which is the most common?
  levels       | :if_any_refused
  // Does it ask whether something will ever happen?
  lull         | :if_any_refused
  // Does it ask whether a value will ever pass a threshold?
  threshold    | :no_gap
  // Is it clipped or flagged by limits that come from the whole table?
  outliers     | :no_gap
  // Does it ask whether anything will ever come on time?
  short_delay  | :no_gap
  // Does a later output, which is waiting for a late value, follow what's far from it?
  late_outputs | :if_none_answered
}

// Asks each question in turn, until one finds the dependence.
pub fn dependence_of<E>(
  leak: Leak,
  extension: Extension,
  calculate: fn(Table) -> Table fails E,
) -> Dependence fails Instability {
  claim fails == (check_repeat failed _)

  inquiry = Inquiry(extension, leak)
  var is_tested = inquiry.has_room_for_levels()
  for question in Question.all {
    for check in inquiry.checks(question, calculate) {
      match check.run(extension.longer, leak.output, question.gap, calculate) {
        :found => return :found
        :not_found => {}
        :untested => is_tested = false
      }
    }
  }

  if is_tested and shows(extension.longer, leak, inquiry.all_alterations(), calculate) {
    :not_found
  } else {
    :untested
  }
}

// Whether the longer table shows the leak at all. If it doesn't, as when the calculation gives only
// its latest outputs, it means nothing that the far part changes none of them.
fn shows<E>(
  longer: Experiment,
  leak: Leak,
  alterations: [Alteration],
  calculate: fn(Table) -> Table fails E,
) -> Bool fails Instability {
  claim fails == (check_repeat failed _)

  future = Future { cutoff: leak.time(), from: leak.due() }
  for alteration in alterations {
    probe = confirmed_probe(longer, [alteration], future, leak.output, calculate)
    if probe.peeks.has(leak.output) { return true }
  }

  false
}

// One leak, and what the questions about it share.
type Inquiry {
  original: read Table,
  longer: read Experiment,
  timeline: read Timeline,
  leak: read Leak,
  // The parts of the input that are near the leak's output, and far from it.
  near: Future,
  far: Future,
  // The input's columns, apart from delay columns.
  names: List<Text>,
  // The levels of those together, or of each by itself if that would be too many.
  levels: List<Frozen<Levels>>,
  // The usual ways to alter the input, and fills with the values that decided the witness.
  alterations: List<Alteration> = [],
}

fn Inquiry.new(extension: Extension, leak: Leak) -> Inquiry {
  Extension { original, longer, timeline } = extension
  names = leak.input.ordinary_names(longer.timing)
  var inquiry = Inquiry {
    original,
    longer,
    timeline,
    leak,
    near: Future { cutoff: leak.time(), region: :near(timeline.horizon(leak.input, leak.time())) },
    far: timeline.far_part(leak),
    levels: levels_in(original, names, longer.options).map(levels => Frozen.of(levels)),
    names,
  }

  inquiry.alterations =
    leak.input.alterations(longer.timing, longer.options) + inquiry.decisive_holds()
  inquiry
}

fn levels_in(table: Table, names: [Text], options: Options) -> List<Levels> {
  together = Levels(table, names, options)
  if together.size() > 0 { return [together] }
  names.map(name => Levels(table, [name], options)).filter(levels => levels.size() > 0)
}

// Unless half of the table is far from the output, a level might not become the most common.
fn Inquiry.has_room_for_levels(self) -> Bool {
  @levels.is_empty() or @timeline.is_half_far(@leak.time())
}

fn Inquiry.all_alterations(self) -> List<Alteration> { @alterations + @fills() }

fn Inquiry.fills(self) -> List<Alteration> { @levels.flat_map(levels => levels.fills()) }

// A question that doesn't apply to the leak, or that the options rule out, has no checks. Only the
// late outputs take runs of the calculation to choose.
fn Inquiry.checks<E>(
  self,
  question: Question,
  calculate: fn(Table) -> Table fails E,
) -> List<Check> {
  match question {
    :far_part => [Check { far: @far, alterations: @alterations }]
    :levels => @levels.flat_map(levels => @level_checks(levels))
    :lull => @lull_checks()
    :threshold => @threshold_checks()
    :outliers => @outlier_checks()
    :short_delay => @short_delay_checks()
    :late_outputs => @late_suspects(calculate).map(time => Check {
      far: @timeline.far_from_late_output(@leak.input, time),
      alterations: @all_alterations(),
    })
  }
}

// Fills the far part with each level. Any one of them may be the level that's asked about, which is
// why even one refusal is a gap.
fn Inquiry.level_checks(self, levels: Frozen<Levels>) -> List<Check> {
  var checks: List<Check> = [Check { far: @far, alterations: levels.fills() }]

  // Nearer records may have settled whether a level ever occurs. So the next level takes its place,
  // first in just the records that have it, and then in the whole future. The latter is for a
  // question about several levels, since one of those comes before one that isn't asked about.
  future = Future { cutoff: @leak.time() }
  for level in 0..levels.size() {
    next = (level + 1) % levels.size()
    for near in [Preparation.swapped(levels, level, next), :altered(levels.fill(next), future)] {
      checks.push(Check { near, far: @far, alterations: [levels.fill(level)] })
    }
  }

  checks
}

// Whether something will ever happen is usually settled by the nearer records. So from where the
// peek ended, those are held at a value with which it doesn't happen. The far ones still have every
// real value, and the answer changes if they're held too.
fn Inquiry.lull_checks(self) -> List<Check> {
  // The records before the end of the peek didn't settle the question, and if it's a yes or a no,
  // one of the witness's datasets never does.
  Witness { original, altered, .. } = @leak.witness
  (sooner, all) = (@count_before(@leak.due()), original.size())
  @holds([(original, sooner), (original, all), (altered, all)]).map(hold => Check {
    near: :altered(hold, Future { ..@near, from: @leak.due() }),
    far: @far,
    alterations: [hold],
    // What happens in the real data may give the same answer as nothing happening.
    extras: @alterations,
  })
}

// A question such as "will it ever exceed this?" may be settled by the nearer records, so those are
// moved out of the way, and the far ones are moved in each direction. They're also filled, for a
// question that any of several columns could settle.
fn Inquiry.threshold_checks(self) -> List<Check> {
  [raised, lowered] = @outliers() else return []
  [(lowered, raised), (raised, lowered)].map(((away, back)) => Check {
    near: :altered(away, @near),
    far: @far,
    alterations: [away, back] + @fills(),
  })
}

// Limits that come from the whole table, as for clipping a label, show only on a value beyond them.
// So the values where the peek ends are made outliers, and then the far ones are too.
fn Inquiry.outlier_checks(self) -> List<Check> {
  after_peek = Horizon { time: @longer.table.times[0], due: @leak.due() + 1 }
  peek_end = Future { cutoff: @leak.time(), from: @leak.due(), region: :near(after_peek) }
  @outliers().map(outliers => Check {
    near: :altered(outliers, peek_end),
    far: @far,
    alterations: [outliers],
  })
}

// Raising the input and then lowering it, as far as the options allow.
fn Inquiry.outliers(self) -> List<Alteration> {
  if @names.is_empty() { return [] }
  ways = [Perturbation.raised, :lowered].filter(way => @longer.options.perturbations.has(way))
  ways.map(way => Alteration.perturb(@names, way))
}

// Whether anything will come on time may be settled by the nearer records, so those are made late.
// All that the peek read still arrives before the far ones, or a wait for the next arrival would be
// endless.
fn Inquiry.short_delay_checks(self) -> List<Check> {
  Experiment { table, timing, options, .. } = @longer
  (input, due) = (@leak.input, @leak.due())
  names = input.names().filter(name => timing.is_delay_column(name))
  if names.is_empty() { return [] }

  horizon = @timeline.horizon(input, @leak.time())
  first_far = table.times.partition_point(time => time < horizon.time)
  soonest_far =
    Input.of_columns(names).record_arrivals(table, timing)[first_far..].min() else return []
  if soonest_far <= due { return [] }

  late = Alteration.lengthen(names, :within(1us * ((soonest_far - due) / 2)))
  far = Future { ..@far, cutoff: @leak.time() }
  [Check { near: :altered(late, @near), far, alterations: input.alterations(timing, options) }]
}

// The outputs after the last one that's watched are waiting only for late values, and the far part
// may be near them. This returns the times of those to test by themselves, since they follow what
// arrives far beyond them all.
fn Inquiry.late_suspects<E>(self, calculate: fn(Table) -> Table fails E) -> List<Moment> {
  last = @timeline.last_open(@leak)
  if last == @far.cutoff { return [] }

  beyond = Future { ..@far, cutoff: last, from: arrival(last, @timeline.period) }
  witnesses = @all_alterations().filter_map(alteration => {
    copy (try @longer.probe([alteration], beyond, calculate).peeks.get(@leak.output)).witness
  })

  witness = witnesses.min_by(each => each.difference.time) else return []

  // The first may just read a copy that's near it, and hide one that peeks at the last arrival.
  var suspects: List<Moment> = [witness.difference.time]
  if first_change(witness, last - @leak.reach.peek) is some(time) { suspects.push_unique(time) }
  suspects
}

// When a witness's output first differs, among the records from `start` to its cutoff.
fn first_change(witness: Witness, start: Moment) -> Moment? {
  Witness { original_output, altered_output, comparison, cutoff, difference, .. } = witness
  found =
    comparison.differences(since(original_output, start), since(altered_output, start), cutoff)
  (try found.first_where(other => other.output == difference.output)).time
}

fn since(table: Table, start: Moment) -> Table {
  rows = table.rows().filter(row => table.times[row] >= start)
  table.picked(rows, rows.map(row => table.times[row]))
}

// Fills with the values where the peek ends, which gave the witness its two answers. One of them
// may have been a lucky draw, which no other alteration repeats. If several arrive then, it takes
// the last, and the first, which is the one that was late.
fn Inquiry.decisive_holds(self) -> List<Alteration> {
  Witness { original, altered, .. } = @leak.witness
  (last, first) = (@count_before(@leak.due() + 1), @count_before(@leak.due()) + 1)
  @holds([(original, last), (altered, last), (original, first), (altered, first)])
}

// How many records have all of the input before some time.
fn Inquiry.count_before(self, end: Arrival) -> Int {
  @leak.input.record_arrivals(@original, @longer.timing).count(due => due < end)
}

// Fills the input with the last values among so many to arrive in each of the witness's tables.
// That's part of resampling.
fn Inquiry.holds(self, sources: [(Table, Int)]) -> List<Alteration> {
  if @names.is_empty() or not @longer.options.perturbations.has(:resampled) { return [] }
  arrivals = @leak.input.record_arrivals(@original, @longer.timing)
  by_arrival = @original.rows().sorted_by(row => arrivals[row])
  var fills = List<Alteration>()
  for (table, count) in sources {
    if latest_values(table, @names, by_arrival.first_items(count)) is some(values) {
      fills.push_unique(:fill(@names, values))
    }
  }

  fills
}

// Missing values are passed over, or else filling a gap from the next value would be endless.
fn latest_values(table: Table, names: [Text], rows: [Int]) -> List<Value>? {
  columns = names.map(name => table.column(name)?.values else panic("an input is in its table"))
  for row in reverse rows {
    values = columns.map(column => column[row])
    if values.any(value => value is not :missing) { return values }
  }

  none
}
