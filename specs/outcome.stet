// What an edit may do when space runs short, for claims. `wanted` has the rows as the edit would
// leave them if there were no limit, and `kept` has them as it does leave them.

import ../core/buffer { NoRoom }
import ../core/entry { Entry, part_of, record_content }
import ../core/group { Group }
import ../core/reports { LeftOut, Omitted }
import ./rows { Row, are_orderly, rows_of, size_of, some_are_orderly }

pub spec fn has_group(rows: [Row], group: Group) -> Bool {
  any row in rows { row.group == group }
}

// The rows that are left are unchanged and in order. They're whole groups, and every required one.
pub spec fn keeps_whole_groups(wanted: [Row], kept: [Row]) -> Bool {
  kept == wanted.filter(row => has_group(kept, row.group))
    and every row in wanted { row.group.need != :required or has_group(kept, row.group) }
}

// The report tells once of each dropped group, even if two have the same records, and of no other.
pub spec fn reports_the_rest(wanted: [Row], kept: [Row], report: [Omitted]) -> Bool {
  any groups: [Group] { is_report_of(groups, wanted, kept, report) }
}

pub spec fn is_report_of(groups: [Group], wanted: [Row], kept: [Row], report: [Omitted]) -> Bool {
  groups.size == report.size
    and (every row in wanted { has_group(kept, row.group) != groups.has(row.group) })
    and every j, group in groups {
      has_group(wanted, group) and tells_of(report[j], group, wanted) and not groups[..j].has(group)
    }
}

// Whether this has the group's section and need, and all its records in order.
pub spec fn tells_of(left_out: Omitted, group: Group, rows: [Row]) -> Bool {
  members = rows.filter(row => row.group == group)
  group.need == left_out.need
    and left_out.records.size == members.size
    and every i, member in members {
      record_content(part_of(left_out.section), left_out.records[i]) == member.content
    }
}

// An edit's report has just priorities, as all the groups in it are optional.
pub spec fn with_needs(report: [LeftOut]) -> [Omitted] {
  report.map(group => Omitted {
    section: group.section,
    need: :optional(group.priority),
    records: group.records,
  })
}

// A group is dropped only if it doesn't fit beside its rivals.
pub spec fn follows_priority(wanted: [Row], kept: [Row], limit: Int) -> Bool {
  every row in wanted {
    has_group(kept, row.group)
      or has_no_room(wanted, kept.map(other => other.group), row.group, limit)
  }
}

pub spec fn has_no_room(rows: [Row], kept: [Group], group: Group, limit: Int) -> Bool {
  opaque

  size_of(rows.filter(row => is_rival(rows, kept, row.group, group))) > limit
}

// A group has to fit together with the required groups, and the more important ones that are kept.
pub spec fn is_rival(rows: [Row], kept: [Group], other: Group, group: Group) -> Bool {
  other == group or other.need == :required or (kept.has(other) and outranks(rows, other, group))
}

// Of two optional groups with one priority, the one that begins first is more important.
pub spec fn outranks(rows: [Row], group: Group, other: Group) -> Bool {
  group.need is :optional(ours)
    and other.need is :optional(theirs)
    and (ours > theirs or (ours == theirs and start_of(rows, group) < start_of(rows, other)))
}

pub spec fn start_of(rows: [Row], group: Group) -> Int {
  rows.find_where(row => row.group == group) else rows.size
}

// Whether it would make room to drop an optional group, alone or with all the less important ones.
pub spec fn is_enough_to_drop(rows: [Row], group: Group, limit: Int) -> Bool {
  group.need != :required and (fits_without(rows, group, limit) or fits_above(rows, group, limit))
}

pub spec fn fits_without(rows: [Row], group: Group, limit: Int) -> Bool {
  opaque

  size_of(rows.filter(row => row.group != group)) <= limit
}

pub spec fn fits_above(rows: [Row], group: Group, limit: Int) -> Bool {
  opaque

  size_of(rows.filter(row => row.group != group and not outranks(rows, group, row.group))) <= limit
}

// No group is dropped if a less important one would have been enough. `follows_priority` doesn't
// say that, since a message can be larger without a group that lends an ending to the others.
pub spec fn drops_lesser_first(wanted: [Row], kept: [Row], limit: Int) -> Bool {
  opaque

  every row in wanted {
    has_group(kept, row.group) or every lesser in wanted {
      not (outranks(wanted, row.group, lesser.group)
        and is_enough_to_drop(wanted, lesser.group, limit))
    }
  }
}

pub spec fn required_rows(rows: [Row]) -> [Row] { rows.filter(row => row.group.need == :required) }

// Whether an edit with this limit may keep just these rows. It drops nothing if everything fits.
pub spec fn is_fitted(wanted: [Row], limit: Int, kept: [Row]) -> Bool {
  opaque

  keeps_whole_groups(wanted, kept)
    and follows_priority(wanted, kept, limit)
    and drops_lesser_first(wanted, kept, limit)
    and (size_of(wanted) > limit or kept == wanted)
}

// This is all that an edit which succeeds promises.
pub spec fn is_outcome(wanted: [Row], limit: Int, kept: [Row], report: [LeftOut]) -> Bool {
  opaque

  is_fitted(wanted, limit, kept) and reports_the_rest(wanted, kept, with_needs(report))
}

// An edit is refused only if it doesn't fit, nor would its required groups alone, and no group is
// enough to drop.
pub spec fn is_refusal(wanted: [Row], limit: Int, refusal: NoRoom) -> Bool {
  opaque

  size_of(wanted) > limit
    and refusal.limit == limit
    and refusal.needed == size_of(required_rows(wanted))
    and refusal.needed > limit
    and every row in wanted { not is_enough_to_drop(wanted, row.group, limit) }
}

// Whether an edit with this limit may be refused. Here the limit can be less than a header.
pub spec fn has_no_fit(wanted: [Row], limit: Int) -> Bool {
  opaque

  size_of(wanted) > limit
    and size_of(required_rows(wanted)) > limit
    and every row in wanted { not is_enough_to_drop(wanted, row.group, limit) }
}

pub proof fn keeping_all_is_an_outcome(rows: [Row], limit: Int) {
  claim is_fitted(rows, limit, rows) and reports_the_rest(rows, rows, [])
}

pub proof fn fitted_is_orderly(wanted: [Row], limit: Int, kept: [Row]) {
  require are_orderly(wanted), is_fitted(wanted, limit, kept)
  claim are_orderly(kept) and every row in kept { wanted.has(row) }

  some_are_orderly(wanted, row => has_group(kept, row.group))
}

pub proof fn rows_of_some(entries: [Entry], keeps: fn(Group) -> Bool) {
  decreases entries.size
  claim rows_of(entries.filter(entry => keeps(entry.group)))
    == rows_of(entries).filter(row => keeps(row.group))

  if entries.last() is some(last) {
    earlier = entries[..entries.size - 1]
    rows_of_some(earlier, keeps)
    prove entries == earlier + [last] and rows_of(entries) == rows_of(earlier) + rows_of([last])
  }
}

pub proof fn leaving_out_twice(rows: [Row], first: fn(Group) -> Bool, second: fn(Group) -> Bool) {
  claim rows.filter(row => not first(row.group)).filter(row => not second(row.group))
    == rows.filter(row => not (first(row.group) or second(row.group)))
}

// Leaving some groups out cuts the rows between whole groups.
pub proof fn groups_stay_whole(wanted: [Row], goes: fn(Group) -> Bool, kept: [Row]) {
  require kept == wanted.filter(row => not goes(row.group))
  claim kept == wanted.filter(row => has_group(kept, row.group))
  claim wanted.filter(row => goes(row.group))
    == wanted.filter(row => not has_group(kept, row.group))

  prove every row in wanted { has_group(kept, row.group) == not goes(row.group) }
}

// It's enough to choose some groups, and report the rows that are in them.
pub proof fn cut_is_reported(wanted: [Row], goes: fn(Group) -> Bool, report: [Omitted]) {
  spec kept = wanted.filter(row => not goes(row.group))
  spec gone = wanted.filter(row => goes(row.group))

  require reports_the_rest(gone, [], report)

  claim kept == wanted.filter(row => has_group(kept, row.group))
  claim reports_the_rest(wanted, kept, report)

  prove every row in wanted { has_group(kept, row.group) == not goes(row.group) }
  prove every groups: [Group] {
    if is_report_of(groups, gone, [], report) { is_report_of(groups, wanted, kept, report) }
  } by {
    prove every j, group in groups { tells_of(report[j], group, wanted) } by {
      members_stay_together(wanted, goes, group)
    }
  }
}

proof fn members_stay_together(rows: [Row], goes: fn(Group) -> Bool, group: Group) {
  require goes(group)
  claim rows.filter(row => goes(row.group)).filter(row => row.group == group)
    == rows.filter(row => row.group == group)
}
