// Breaks an incompatible record change into phases that a live service can roll through, and
// supplies the record adapters for each phase.

pub module

import ./changes
import ./records

pub type Separator = changes.Separator

pub type Value = records.Value
pub type Values = records.Values
pub type Record = records.Record
pub type Change = changes.Change
