// A message as its user sees it, for claims: a list of questions and records, each with its group.

import ../core/entry { Entry, Part, items_of }
import ../core/group { Group }
import ../proofs/laid_out { are_counted, count_in }
import ./meaning { Content, count_before, part_at }
import ./plan { Item, content_gives_item, item_of, plan_of }

pub spec data Row { content: Content, group: Group }

pub spec fn row_of(entry: Entry) -> Row {
  Row { content: entry.item.content(), group: entry.group }
}

pub spec fn rows_of(entries: [Entry]) -> [Row] { entries.map(entry => row_of(entry)) }

pub spec fn contents_of(rows: [Row]) -> [Content] { rows.map(row => row.content) }

pub spec fn plain_items(rows: [Row]) -> [Item] { rows.map(row => item_of(row.content)) }

// Returns the size of a message that has just these rows.
pub spec fn size_of(rows: [Row]) -> Int { plan_of(plain_items(rows)).end }

pub proof fn rows_give_items(entries: [Entry]) {
  require every entry in entries { entry.item.is_sound() }
  claim plain_items(rows_of(entries)) == items_of(entries)

  prove every entry in entries { item_of(entry.item.content()) == entry.item } by {
    content_gives_item(entry.item)
  }
}

pub spec fn count_of(rows: [Row], part: Part) -> Int { rows.count(row => row.content.part == part) }

// Returns where a part's row of this index is, or would be.
pub spec fn position_of(rows: [Row], part: Part, index: Int) -> Int {
  rows.count(row => Int(row.content.part) < Int(part)) + index
}

// Whether the parts are in order, and each group has its own id, within one part.
pub spec fn are_orderly(rows: [Row]) -> Bool {
  (every row in rows { row.is_grouped() }) and every j in 0..rows.size {
    every i in 0..j { rows[i].may_precede(rows[j]) }
  }
}

// The questions are one required group.
pub spec fn Row.is_grouped(self) -> Bool {
  if @content.part == :question {
    @group.id == 0 and @group.need == :required
  } else {
    @group.id > 0
  }
}

pub spec fn Row.may_precede(self, later: Row) -> Bool {
  Int(@content.part) <= Int(later.content.part)
    and (@group.id != later.group.id
      or (@group == later.group and @content.part == later.content.part))
}

pub proof fn some_are_orderly(rows: [Row], keeps: fn(Row) -> Bool) {
  require are_orderly(rows)
  decreases rows.size
  claim are_orderly(rows.filter(keeps))

  if rows.last() is some(last) {
    earlier = rows[..rows.size - 1]
    some_are_orderly(earlier, keeps)
    prove every row in earlier.filter(keeps) { row.may_precede(last) }
  }
}

// In order, the rows of the first few parts are the first few rows.
pub proof fn parts_in_order(rows: [Row], parts: Int) {
  require are_orderly(rows)
  decreases rows.size
  claim every i, row in rows {
    (Int(row.content.part) < parts) == (i < rows.count(other => Int(other.content.part) < parts))
  }

  if rows.last() is some(last) {
    earlier = rows[..rows.size - 1]
    parts_in_order(earlier, parts)
  }
}

// Rows stay orderly if some in one part give way to others, in one group that suits that part.
pub proof fn splice_is_orderly(
  rows: [Row],
  part: Part,
  start: Int,
  end: Int,
  fresh: [Row],
  group: Group,
) {
  require are_orderly(rows),
    position_of(rows, part, 0) <= start <= end <= position_of(rows, part, count_of(rows, part))
  require every row in fresh {
    row.content.part == part and row.group == group and row.is_grouped()
  }

  require every row in rows {
    row.group.id != group.id or (row.group == group and row.content.part == part)
  }

  claim end <= rows.size and are_orderly(rows[..start] + fresh + rows[end..])
}

// The header's counts say where each part's rows are.
pub proof fn header_finds_parts(entries: [Entry], header: [u8]) {
  spec rows = rows_of(entries)

  require are_orderly(rows), are_counted(items_of(entries), header)

  claim every part: Part {
    count_before(header, Int(part)) == position_of(rows, part, 0)
      and count_in(items_of(entries), part) == count_of(rows, part)
  }

  claim count_before(header, 4) == rows.size
  claim every i, row in rows { row.content.part == part_at(header, i) }

  counts_add_up(entries)
  parts_in_order(rows, 1)
  parts_in_order(rows, 2)
  parts_in_order(rows, 3)
}

proof fn counts_add_up(entries: [Entry]) {
  spec (rows, items) = (rows_of(entries), items_of(entries))
  spec questions = count_in(items, :question)
  spec answers = count_in(items, :answer)
  spec authority = count_in(items, :authority)

  decreases entries.size

  claim every part: Part { count_in(items, part) == count_of(rows, part) }
  claim position_of(rows, :question, 0) == 0 and position_of(rows, :answer, 0) == questions
  claim position_of(rows, :authority, 0) == questions + answers
  claim position_of(rows, :additional, 0) == questions + answers + authority
  claim rows.size == questions + answers + authority + count_in(items, :additional)

  if entries.size > 0 {
    earlier = entries[..entries.size - 1]
    counts_add_up(earlier)
    prove rows == rows_of(earlier) + [rows[rows.size - 1]]
    prove items == items_of(earlier) + [items[items.size - 1]]
  }
}
