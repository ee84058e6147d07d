// Tells the caller of the groups that a message or a reply lacks. Inside the package, a report is
// always a list of `Omitted`. An edit's becomes a list of `LeftOut` as it's returned to the caller.

import ../specs/outcome {
  has_group, is_report_of, reports_the_rest, rows_of_some, tells_of, with_needs,
}
import ../specs/rows { are_orderly, rows_of }
import ./endings { Endings }
import ./entry { Entry, Section, are_named_by, max_record_head, records_of, section_of }
import ./group { Need }
import ./record { Record }

// A group that was dropped for lack of space, with all its records as the edit would have left
// them.
pub data LeftOut { section: Section, priority: Int, records: List<Record> }

// A group that a reply lacks. Unlike an edit, a reply can leave out a required one.
pub data Omitted { section: Section, need: Need, records: List<Record> }

// Sorts some entries into their groups, in the order in which those begin.
pub fn report_on(left_out: [Entry], endings: Endings, source: [u8]) -> List<Omitted> {
  proved require are_named_by(left_out, endings.wires)
  proved require every entry in left_out {
    entry.is_in(source) and entry.head_size <= max_record_head
  }

  proved require are_orderly(rows_of(left_out))
    and every entry in left_out { entry.part != :question }
  claim reports_the_rest(rows_of(left_out), [], result)

  spec rows = rows_of(left_out)
  groups = left_out.group_by(entry => entry.group).into_list()
  prove every pair in groups {
    pair.1.size > 0 and pair.1 == left_out.filter(entry => entry.group == pair.0)
  }

  prove every entry in left_out {
    any pair in groups { pair.0 == entry.group }
  }

  var report = List<Omitted>()
  report.reserve(groups.size)
  for done, (group, members) in groups {
    invariant report.size == done and every i in 0..done { tells_of(report[i], groups[i].0, rows) }

    proof rows_of_some(left_out, other => other == group)
    prove every entry in members { left_out.has(entry) and entry.group == group }
    prove every entry in members { entry.part == members[0].part and entry.part != :question }
    section = section_of(members[0].part)
    report.push(Omitted {
      section,
      need: group.need,
      records: records_of(members, endings, source),
    })
  }

  prove every pair in groups { left_out.has(pair.1[0]) and pair.1[0].group == pair.0 }
  prove every j in 0..groups.size {
    every i in 0..j { groups[i].0 != groups[j].0 }
  }

  prove every pair in groups { has_group(rows, pair.0) }
  prove is_report_of(groups.map(pair => pair.0), rows, [], report)
  report
}

// An edit only drops optional groups, so its caller gets each one's priority.
pub inline fn with_priorities(take report: List<Omitted>) -> List<LeftOut> {
  proved require every group in report { group.need != :required }
  claim with_needs(result) == old report

  var left_out = List<LeftOut>()
  for group in take report {
    :optional(priority) = group.need else panic("an edit never drops a required group")
    left_out.push(LeftOut { section: group.section, priority, records: take group.records })
  }

  left_out
}
