// A plain list of rows that stands for a message, with ways to draw one and to check a message
// against it. edit_model.tests and reply_model.tests say what edits and replies do to the list.

import backnames { LeftOut, Limit, Message, Name, Need, NoRoom, Question, Record, Section }
import random { Rng }
import ./plain { Item, Labels }

pub data Row { item: Item, group: Int, need: Need }

// The low half of each record's time to live is a serial number, and so identifies it.
pub data Model { rows: List<Row>, limit: Limit, serial: u32 = 0 }

// Returns where a part's rows begin, and how many it has.
pub fn Model.span(self, part: Size) -> (Size, Size) {
  (@rows.count(row => row.item.part < part), @rows.count(row => row.item.part == part))
}

pub fn pick(edit rng: Rng, low: Int, high: Int) -> Int { low + rng.below(high - low + 1) }

// There are few labels, so endings are often shared.
pub fn any_name(edit rng: Rng) -> Labels {
  labels: List<Text> = ["a", "a", "b", "B", "ex", "a-label-of-some-length"]
  List.filled_by(rng.below(5), _ => labels[rng.below(labels.size)])
}

// Any bit may be set, as the top one of a class is in multicast DNS.
pub fn any_word(edit rng: Rng) -> u16 { u16(rng.below(65_536)) }

pub fn any_need(edit rng: Rng) -> Need {
  if rng.below(4) == 0 { :required } else { :optional(rng.below(3)) }
}

// The bytes around the names look like pointers, which an edit mustn't touch.
pub fn Model.any_item(edit self, part: Size, edit rng: Rng) -> Item {
  @serial += 1
  ttl = (u32(any_word(edit rng)) << 16) | @serial
  kind = u16(pick(edit rng, 251, 65_535))  // None of these types has a name in its data.
  item = Item { part, owner: any_name(edit rng), kind, class: any_word(edit rng), ttl }
  decoy: List<u8> = [0xc0, 12]
  one_name = [u16(2), 3, 4, 5, 7, 8, 9, 12]
  match rng.below(6) {
    0 => Item { ..item, kind: one_name[rng.below(one_name.size)], names: [any_name(edit rng)] }
    1 => Item { ..item, kind: 15, leading: decoy, names: [any_name(edit rng)] }
    2 => Item { ..item, kind: 33, leading: decoy.repeat(3), names: [any_name(edit rng)] }
    3 => Item {
      ..item,
      kind: 6,
      names: [any_name(edit rng), any_name(edit rng)],
      trailing: decoy.repeat(10),
    }
    4 => Item { ..item, kind: 14, names: [any_name(edit rng), any_name(edit rng)] }
    else => Item { ..item, leading: decoy.repeat(rng.below(8)) }
  }
}

pub fn to_name(labels: Labels) -> Name { Name.from_wire(plain.spelled(labels)) }

pub fn to_record(item: Item) -> Record {
  data = item.leading + item.names.flat_map(name => plain.spelled(name)) + item.trailing
  Record(to_name(item.owner), item.kind, item.ttl, data, item.class)
}

pub fn to_question(item: Item) -> Question {
  Question { name: to_name(item.owner), kind: item.kind, class: item.class }
}

pub fn size_of(rows: [Row]) -> Size { plain.write(rows.map(row => row.item)).size }

// Whether `row` is in an optional group that's more important than the group of `other`.
fn outranks(rows: [Row], row: Row, other: Row) -> Bool {
  :optional(ours) = row.need else return false
  :optional(theirs) = other.need else return false
  first = rows.first_where(each_row => [row.group, other.group].has(each_row.group))
  ours > theirs or (ours == theirs and first?.group != other.group)
}

// Returns a row of each group that would make room if it were dropped, alone or with all below it.
fn enough_to_drop(rows: [Row], limit: Limit) -> List<Row> {
  leaders = rows.group_by(row => row.group).values().map(members => members[0])
  leaders.filter(leader => {
    if leader.need == :required { return false }
    others = rows.filter(row => row.group != leader.group)
    size_of(others) <= limit
      or size_of(others.filter(row => not outranks(rows, leader, row))) <= limit
  })
}

pub fn check_refusal(wanted: [Row], limit: Limit, refusal: NoRoom) {
  needed = size_of(wanted.filter(row => row.need == :required))
  expect size_of(wanted) > limit
  expect refusal == NoRoom { needed, limit } and needed > limit
  expect enough_to_drop(wanted, limit).is_empty()
}

// Checks that each group in the report is optional, whole and had to go. Returns the other rows.
pub fn check_report(wanted: [Row], limit: Limit, report: [LeftOut]) -> List<Row> {
  if size_of(wanted) <= limit { expect report.is_empty() }
  leaders = report.map(left_out => {
    wanted.find_where(row => row.item.ttl == left_out.records[0].ttl) else panic("unknown record")
  })

  expect leaders.is_sorted() and Set.of(leaders).size == leaders.size
  kept = wanted.filter(row => not leaders.any(at => wanted[at].group == row.group))
  enough = if report.is_empty() { List<Row>() } else { enough_to_drop(wanted, limit) }
  for i, left_out in report {
    leader = wanted[leaders[i]]
    members = wanted.filter(row => row.group == leader.group)
    expect leader.need == :optional(left_out.priority)
    expect left_out.section == Section.all[leader.item.part - 1]
    expect left_out.records == members.map(row => to_record(row.item))

    betters = wanted.filter(row => {
      row.group == leader.group
        or row.need == :required
        or (outranks(wanted, row, leader) and kept.has(row))
    })

    expect size_of(betters) > limit
    expect not enough.any(lesser => outranks(wanted, leader, lesser))
  }

  kept
}

pub fn check_message(message: Message, model: Model) {
  items = model.rows.map(row => row.item)
  expect message.limit() == model.limit and message.bytes().size <= model.limit
  expect plain.read_items(message.bytes()) == items
  expect message.bytes() == plain.write(items)
  expect Message.parse(message.bytes()).bytes() == message.bytes()
  expect message.questions() == items.filter(item => item.part == 0).map(item => to_question(item))
  for section in Section.all {
    rows = model.rows.filter(row => row.item.part == Int(section) + 1)
    expect message.records(section) == rows.map(row => to_record(row.item))
    expect message.count(section) == rows.size
    for index, row in rows {
      expect message.record(section, index) == to_record(row.item)
      expect message.kind(section, index) == row.item.kind
      expect message.need(section, index) == row.need
    }
  }
}

pub const filler_group = -1

// With a `base` above 0, the message has a record of that size, which moves the rest along.
pub fn start(base: Int) -> (Model, Message) {
  var message = Message(0, 0, base + 500)
  question = Row { item: Item { part: 0, owner: ["ex"], kind: 1 }, group: 0, need: :required }
  var model = Model { rows: [question], limit: base + 500 }
  expect message.add_question(Question { name: Name("ex"), kind: 1 }) == []
  if base > 0 {
    item = Item { part: 1, owner: [], kind: 16, leading: List.filled(base, u8(0xc0)) }
    model.rows.push(Row { item, group: filler_group, need: :required })
    expect message.add(:answer, [to_record(item)], :required) == []
  }

  (model, message)
}

// A few groups stand before the filler, and spell out long names for the groups after it.
pub fn any_lending_rows(lenders_part: Size, edit rng: Rng) -> List<Row> {
  var rows = List<Row>()
  for group in 0..9 {
    if group == 4 {
      item = Item { part: 2, owner: [], kind: 16, leading: List.filled(16_250, u8(0)) }
      rows.push(Row { item: Item { ..item, ttl: u32(rows.size) }, group, need: :required })
      continue
    }

    owner: Labels = [["a", "b", "c", "d"][rng.below(4)].repeat(40)]
    need = any_need(edit rng)
    for _ in 0..if group < 4 { 1 } else { pick(edit rng, 1, 4) } {
      item = Item {
        part: if group < 4 { lenders_part } else { 3 },
        owner,
        kind: 16,
        ttl: u32(rows.size),
      }

      rows.push(Row { item, group, need })
    }
  }

  rows
}

pub fn message_of(rows: [Row]) -> Message {
  var message = Message(0, 0, 65_535)
  for _, members in rows.group_by(row => row.group) {
    records = members.map(row => to_record(row.item))
    expect message.add(Section.all[members[0].item.part - 1], records, members[0].need) == []
  }

  message
}
