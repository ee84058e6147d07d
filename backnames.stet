// Builds and edits DNS messages, whose names share their endings through backward pointers.

pub module

import ./core/name
import ./core/record

pub type Name = name.Name
pub type BadName = name.BadName
pub type Question = record.Question
pub type Record = record.Record
pub type BadRecord = record.BadRecord
