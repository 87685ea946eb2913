import ./samples { Refusal, daily, day }

fn total(table: Table) -> Table {
  sum = table.numbers("x").sum(x => x else 0.0)
  Table(table.times).with_numbers("total", table.times.map(_ => some(sum)))
}

fn experiment() -> Experiment {
  table = daily("x", [1.0, 2.0, 3.0])
  Experiment {
    table,
    output: total(table),
    timing: Timing([("x", 0s)], :included),
    options: Options {},
  }
}

const after_day_1 = Future { cutoff: day(1) }

test "a witness holds both datasets and both outputs" {
  witness = experiment().probe([:truncate], after_day_1, total).peeks[:column("total")].witness
  expect witness.original == daily("x", [1.0, 2.0, 3.0])
    and witness.altered == daily("x", [1.0, 2.0])
  expect witness.original_output == daily("total", [6.0, 6.0, 6.0])
  expect witness.altered_output == daily("total", [3.0, 3.0])
  expect witness.difference.time == day(0)
  expect experiment().confirm(witness, total) succeeds
}

// The first output is whether the table has three records, and the second is the total.
fn size_then_total(table: Table) -> Table {
  daily("out", [some(F64(Int(table.size() == 3))), total(table).numbers("total")[0]])
}

test "of several alterations, the one that changes the earliest output is kept" {
  raise = Alteration.perturb(["x"], :raised)
  alterations: List<Alteration> = each([raise, :truncate], [:truncate, raise])
  probe = Experiment { ..experiment(), output: size_then_total(experiment().table) }.probe(
    alterations, after_day_1, size_then_total,
  )
  expect probe.peeks[:column("out")].witness.difference.time == day(0)
}

test "a failure on altered data is no witness" {
  expect experiment().probe([:truncate], after_day_1, _ => fail Refusal {})
    == Probe { refused: Set.of([Input.records]), refusals: 1 }
}

test "a witness that doesn't repeat is an instability" {
  witness = experiment()
    .probe([:truncate], after_day_1, _ => daily("total", [9.0, 9.0])).peeks[:column(
      "total"
    )].witness
  expect experiment().confirm(witness, total) fails Instability { variation: :differed(_), .. }
}

test "another output, or a failure, on the same table is an instability" {
  expect experiment().check_stable(total) succeeds
  expect experiment().check_stable(_ => daily("total", [6.0, 6.0, 7.0])) fails Instability {
    variation: :differed(_),
    ..,
  }

  expect experiment().check_stable(_ => fail Refusal {}) fails Instability {
    variation: :failed,
    ..,
  }
}
