// Builds and edits DNS messages, whose names share their endings through backward pointers.

pub module

import ./core/name

pub type Name = name.Name
pub type BadName = name.BadName
