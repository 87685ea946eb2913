// Timed records with named columns, which are both a calculation's input and its output.
import unicode

pub type Value = missing | number(F64) | text(Text)

Value is Shown {
  fn text(self) -> Text {
    match self {
      :missing => "missing"
      :number(number) => "{number}"
      :text(text) => "\"{text}\""
    }
  }
}

pub fn Value.to_number(self) -> F64? {
  if self is :number(number) { number } else { none }
}

// One row of a table, with a value for each column in order.
pub data Record { time: Moment, values: List<Value> }

// The values are frozen so that the many altered copies of a table share what they leave alone.
pub data Column { name: Text, values: Frozen<List<Value>> }

// Several records may have the same time.
pub type Table { pub readonly times: Frozen<List<Moment>>, pub readonly columns: List<Column> }
  claim every column in @columns { column.values.size == @times.size }

pub type TableError =
  | no_such_column(Text)
  | duplicate_column(Text)
  | wrong_column_size(Text)
  | wrong_record_size(Int)
  | not_numeric(Text)

TableError is Shown {
  fn text(self) -> Text {
    match self {
      :no_such_column(name) => "there is no column called {name}"
      :duplicate_column(name) => "there is already a column called {name}"
      :wrong_column_size(name) => "column {name} doesn't have one value for each record"
      :wrong_record_size(row) => "record {row} doesn't have one value for each column"
      :not_numeric(name) => "column {name} holds text where a number is needed"
    }
  }
}

// Returns a table with a record at each time, and no columns yet.
pub fn Table.new(times: [Moment]) -> Table { Table { times: Frozen.of(copy times), columns: [] } }

pub fn Table.from_records(names: [Text], records: [Record]) -> Table fails TableError {
  if records.find_where(record => record.values.size != names.size) is some(row) {
    fail :wrong_record_size(row)
  }

  var table = Table(records.map(record => record.time))
  for at, name in names {
    table = table.with_values(name, records.map(record => record.values[at]))
  }

  table
}

// Returns the table with one more column.
pub fn Table.with_values(take self, name: Str, take values: List<Value>) -> Table fails TableError {
  if @column(name) is not none { fail :duplicate_column(name) }
  if values.size != @times.size { fail :wrong_column_size(name) }
  Table { times: @times, columns: @columns + [Column { name, values: Frozen.of(values) }] }
}

// Returns the table with one more column, in which none is a missing value.
pub fn Table.with_numbers(take self, name: Str, numbers: [F64?]) -> Table fails TableError {
  @with_values(name, numbers.map(cell => if cell is some(x) { Value.number(x) } else { :missing }))
}

pub fn Table.size(self) -> Size { @times.size }

// The position of each record.
internal fn Table.rows(self) -> List<Int> { List.filled_by(@size(), row => row) }

// The time from the first record to the last.
internal fn Table.span(self) -> Duration { (@times.last() else return 0s) - @times[0] }

pub fn Table.column(self, name: Str) -> read Column? {
  @columns.first_where(column => column.name == name)
}

pub fn Table.values(self, name: Str) -> [Value] fails TableError {
  column = @column(name) else fail :no_such_column(name)
  column.values[..]
}

// Returns a column of numbers, with none for each missing value.
pub fn Table.numbers(self, name: Str) -> List<F64?> fails TableError {
  values = @values(name)
  if values.any(value => value is :text(_)) { fail :not_numeric(name) }
  values.map(value => value.to_number())
}

pub fn Table.records(self) -> List<Record> {
  List.filled_by(@size(), row => Record {
    time: @times[row],
    values: @columns.map(column => column.values[row]),
  })
}

// Returns the records in order of time. Those with the same time keep their order.
pub fn Table.sorted(self) -> Table {
  rows = @rows().sorted_by(row => @times[row])
  @picked(rows, rows.map(row => @times[row]))
}

// Returns a table with the values of these rows, at these times.
internal fn Table.picked(self, rows: [Int], take times: List<Moment>) -> Table {
  require rows.size == times.size

  Table {
    times: Frozen.of(times),
    columns: @columns.map(column => Column {
      name: column.name,
      values: Frozen.of(rows.map(row => column.values[row])),
    }),
  }
}

// Returns the first `count` records.
pub fn Table.first_records(self, count: Size) -> Table {
  require count <= @times.size

  Table {
    times: Frozen.of(copy @times[..count]),
    columns: @columns.map(column => Column {
      name: column.name,
      values: Frozen.of(copy column.values[..count]),
    }),
  }
}

// Replaces the values of the column at a position.
internal fn Table.set_values(edit self, at: Size, take values: List<Value>) {
  require at < @columns.size and values.size == @times.size

  @columns[at].values = Frozen.of(values)
}

Table is Equal

Table is Shown {
  fn text(self) -> Text {
    var lines: List<List<Text>> = [["time"] + @columns.map(column => column.name)]
    for record in @records() {
      lines.push(["{record.time}"] + record.values.map(value => "{value}"))
    }

    unicode.format_table(lines, [])
  }
}
