// Proves that the reader in specs/meaning.stet gets back all that the writer in specs/plan.stet
// wrote.

import ../specs/labels { after_label, both_appear, first_label, has_label, is_wire, joined }
import ../specs/meaning {
  Cursor, count_before, follow, part_at, pointer_at, read_content, read_contents, read_data,
  read_message, read_name, read_names,
}
import ../specs/plan { Item, Plan, Spot, body_of, name_bytes, name_spots, offset_of, plan_of }

pub proof fn message_reads_back(bytes: [u8], items: [Item]) {
  require 12 <= bytes.size <= 65_535, bytes[12..] == body_of(items)
  require count_before(bytes, 4) == items.size
  require every i, item in items { item.is_sound() and item.part == part_at(bytes, i) }
  claim read_message(bytes) == items.map(item => item.content())

  items_read_back(bytes, items)
}

// Whether a pointer to each spot would be allowed, and would read as that spot's ending.
spec fn are_true(bytes: [u8], spots: [Spot], targets: [Int], end: Int) -> Bool {
  every spot in spots {
    0 <= spot.at < min(end, 16_384)
      and targets.has(spot.at)
      and follow(bytes, spot.at, spot.at) == spot.wire
  }
}

spec fn is_at(bytes: [u8], cursor: Cursor, plan: Plan) -> Bool {
  cursor.at == plan.end and are_true(bytes, plan.spots, cursor.label_starts, plan.end)
}

proof fn name_follows(bytes: [u8], spots: [Spot], targets: [Int], bound: Int, wire: [u8], at: Int) {
  require is_wire(wire), bound >= 0, are_true(bytes, spots, targets, bound)
  require appears_at(bytes, name_bytes(spots, wire), at)
  decreases wire.size
  claim follow(bytes, bound, at) == wire

  if has_label(wire) {
    if offset_of(spots, wire) is some(target) {} else {
      label = first_label(wire)
      name_follows(bytes, spots, targets, bound, after_label(wire), at + label.size)
    }
  }
}

proof fn name_reads_back(bytes: [u8], spots: [Spot], targets: [Int], wire: [u8], at: Int) {
  require is_wire(wire), are_true(bytes, spots, targets, at)
  require appears_at(bytes, name_bytes(spots, wire), at)
  decreases wire.size
  claim read_name(bytes, targets, at) is some((name, next))
    and name == wire
    and next.at == at + name_bytes(spots, wire).size
    and are_true(bytes, name_spots(spots, wire, at), next.label_starts, next.at)

  prove bytes[at] == name_bytes(spots, wire)[0]

  name_follows(bytes, spots, targets, at, wire, at)
  if has_label(wire) {
    if offset_of(spots, wire) is some(target) {
      prove bytes[at + 1] == name_bytes(spots, wire)[1]
      prove pointer_at(bytes, at) == target
    } else {
      label = first_label(wire)
      both_appear(bytes, label, name_bytes(spots, after_label(wire)), at)
      name_reads_back(bytes, spots, targets, after_label(wire), at + label.size)
      prove wire == label + after_label(wire)
    }
  }
}

proof fn next_name_reads_back(bytes: [u8], plan: Plan, cursor: Cursor, wire: [u8]) {
  require is_wire(wire), is_at(bytes, cursor, plan)
  require appears_at(bytes, name_bytes(plan.spots, wire), plan.end)
  claim read_name(bytes, cursor.label_starts, cursor.at) is some((name, next))
    and name == wire
    and is_at(
      bytes,
      Cursor { at: next.at, label_starts: cursor.label_starts + next.label_starts },
      plan.after_name(wire),
    )

  name_reads_back(bytes, plan.spots, cursor.label_starts, wire, plan.end)
}

proof fn names_read_back(bytes: [u8], plan: Plan, cursor: Cursor, names: [[u8]]) {
  require every name in names { is_wire(name) }
  require is_at(bytes, cursor, plan), appears_at(bytes, plan.names_bytes(names), plan.end)
  decreases names.size
  claim read_names(bytes, names.size, cursor) is some((spelled, next))
    and spelled == joined(names)
    and is_at(bytes, next, plan.after_names(names))

  if names.last() is some(last) {
    earlier = names[..names.size - 1]
    middle = plan.after_names(earlier)
    names_read_back(bytes, plan, cursor, earlier)
    if read_names(bytes, earlier.size, cursor) is some((_, next)) {
      next_name_reads_back(bytes, middle, next, last)
    }
  }
}

// The plan and the cursor are at the start of the data.
proof fn data_reads_back(bytes: [u8], plan: Plan, cursor: Cursor, item: Item) {
  spec before_names = plan.skip(item.leading.size)
  spec data = item.leading + before_names.names_bytes(item.names) + item.tail

  require item.is_sound(), item.part != :question
  require is_at(bytes, cursor, plan), appears_at(bytes, data, plan.end)

  claim read_data(bytes, item.word(0), data.size, cursor) is some((spelled, next))
    and spelled == item.content().data
    and is_at(bytes, next, before_names.after_names(item.names).skip(item.tail.size))

  names_read_back(bytes, before_names, Cursor { ..cursor, at: before_names.end }, item.names)
}

proof fn item_reads_back(bytes: [u8], plan: Plan, cursor: Cursor, item: Item) {
  require item.is_sound(), is_at(bytes, cursor, plan), bytes.size <= 65_535
  require appears_at(bytes, plan.item_bytes(item), plan.end)
  claim read_content(bytes, item.part, cursor) is some((content, next))
    and content == item.content()
    and is_at(bytes, next, plan.after_item(item))

  owner = name_bytes(plan.spots, item.owner)
  next_name_reads_back(bytes, plan, cursor, item.owner)
  at = plan.end + owner.size
  if item.part != :question
      and read_name(bytes, cursor.label_starts, cursor.at) is some((_, head)) {
    at_data = Cursor { at: at + 10, label_starts: cursor.label_starts + head.label_starts }
    data_reads_back(bytes, plan.after_name(item.owner).skip(10), at_data, item)
  }
}

proof fn items_read_back(bytes: [u8], items: [Item]) {
  require 12 <= bytes.size <= 65_535, appears_at(bytes, body_of(items), 12)
  require every i, item in items { item.is_sound() and item.part == part_at(bytes, i) }
  decreases items.size
  claim read_contents(bytes, items.size) is some((contents, next))
    and contents == items.map(item => item.content())
    and is_at(bytes, next, plan_of(items))

  if items.last() is some(last) {
    earlier = items[..items.size - 1]
    items_read_back(bytes, earlier)
    if read_contents(bytes, earlier.size) is some((_, cursor)) {
      item_reads_back(bytes, plan_of(earlier), cursor, last)
    }
  }
}
