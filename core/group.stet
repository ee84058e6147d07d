// Groups of records, which are kept or dropped whole when space runs short.

// An optional group has a priority, and one with a higher number is kept first.
pub type Need = required | optional(Int)

// Two records are in the same group if these are equal.
pub data Group { id: Int, need: Need }

pub const questions = Group { id: 0, need: :required }
