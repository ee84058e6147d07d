// What an edit may do when space runs short, for claims. `wanted` has the rows as the edit would
// leave them if there were no limit, and `kept` has them as it does leave them.

import ./buffer { LeftOut }
import ./entry { Entry, part_of, record_content }
import ./group { Group }
import ./rows { Row, rows_of }

pub spec fn has_group(rows: [Row], group: Group) -> Bool {
  any row in rows { row.group == group }
}

// The rows that are left are unchanged and in order. They're whole groups, and every required one.
pub spec fn keeps_whole_groups(wanted: [Row], kept: [Row]) -> Bool {
  kept == wanted.filter(row => has_group(kept, row.group))
    and every row in wanted { row.group.need != :required or has_group(kept, row.group) }
}

// The report tells of each group that was dropped, and of no other.
pub spec fn reports_the_rest(wanted: [Row], kept: [Row], report: [LeftOut]) -> Bool {
  (every row in wanted {
    has_group(kept, row.group) or any left_out in report { tells_of(left_out, row.group, wanted) }
  })
    and every left_out in report {
      any row in wanted {
        not has_group(kept, row.group) and tells_of(left_out, row.group, wanted)
      }
    }
}

// Whether this has the group's section and priority, and all its records in order.
pub spec fn tells_of(left_out: LeftOut, group: Group, rows: [Row]) -> Bool {
  members = rows.filter(row => row.group == group)
  group.need == :optional(left_out.priority)
    and left_out.records.size == members.size
    and every i, member in members {
      record_content(part_of(left_out.section), left_out.records[i]) == member.content
    }
}

pub spec fn is_outcome(wanted: [Row], kept: [Row], report: [LeftOut]) -> Bool {
  opaque

  keeps_whole_groups(wanted, kept) and reports_the_rest(wanted, kept, report)
}

pub proof fn keeping_all_is_an_outcome(rows: [Row]) {
  claim is_outcome(rows, rows, [])

  filter_all(rows, row => has_group(rows, row.group))
}

pub proof fn rows_of_some(entries: [Entry], keeps: fn(Group) -> Bool) {
  decreases entries.size
  claim rows_of(entries.filter(entry => keeps(entry.group)))
    == rows_of(entries).filter(row => keeps(row.group))

  if entries.last() is some(last) {
    earlier = entries[..entries.size - 1]
    rows_of_some(earlier, keeps)
    prove entries == earlier + [last] and rows_of(entries) == rows_of(earlier) + rows_of([last])
    filter_join(earlier, [last], entry => keeps(entry.group))
    filter_join(rows_of(earlier), rows_of([last]), row => keeps(row.group))
  }
}

// It's enough to choose some optional groups, and report the rows that are in them.
pub proof fn dropping_is_an_outcome(wanted: [Row], goes: fn(Group) -> Bool, report: [LeftOut]) {
  spec kept = wanted.filter(row => not goes(row.group))
  spec gone = wanted.filter(row => goes(row.group))

  require every row in wanted { row.group.need != :required or not goes(row.group) }
  require reports_the_rest(gone, [], report)

  claim keeps_whole_groups(wanted, kept) and reports_the_rest(wanted, kept, report)

  prove every row in wanted { has_group(kept, row.group) == not goes(row.group) }
  filter_same(wanted, row => not goes(row.group), row => has_group(kept, row.group))
  prove every row in gone {
    gone.filter(other => other.group == row.group)
      == wanted.filter(other => other.group == row.group)
  } by {
    members_stay_together(wanted, goes, row.group)
  }
}

proof fn members_stay_together(rows: [Row], goes: fn(Group) -> Bool, group: Group) {
  require goes(group)
  claim rows.filter(row => goes(row.group)).filter(row => row.group == group)
    == rows.filter(row => row.group == group)
}
