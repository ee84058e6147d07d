// Groups of records, which are kept or dropped whole when space runs short.

// An optional group has a priority, and one with a higher number is kept first.
pub type Need = required | optional(Int)

// Two records are in the same group if these are equal.
pub data Group { id: Int, need: Need }

pub const questions = Group { id: 0, need: :required }

// Each list has the group of every record in a message. A group keeps all its records, unless it's
// optional and keeps none.
pub spec fn is_fair_cut(before: [Group], after: [Group]) -> Bool {
  every group in before {
    size_in(after, group) == size_in(before, group)
      or (group.need != :required and size_in(after, group) == 0)
  }
}

pub spec fn size_in(groups: [Group], group: Group) -> Int { groups.count(other => other == group) }
