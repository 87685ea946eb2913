// Finds where a calculation over time uses information that it couldn't yet have had.

pub module

import ./src/tables

pub type Column = tables.Column
pub type Record = tables.Record
pub type Table = tables.Table
pub type TableError = tables.TableError
pub type Value = tables.Value
