// Finds where a calculation over time uses information that it couldn't yet have had.

pub module

import ./src/tables
import ./src/timing

pub type Column = tables.Column
pub type Inclusion = timing.Inclusion
pub type Record = tables.Record
pub type Table = tables.Table
pub type TableError = tables.TableError
pub type Timing = timing.Timing
pub type Value = tables.Value
