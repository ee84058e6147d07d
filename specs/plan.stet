// The bytes that some questions and records should have, for claims: a slow writer that knows
// nothing of edits. The editor is proved to agree with it, and proofs/round_trip.stet proves that
// what it writes reads back.

import ../core/entry { Part }
import ../core/layout { is_sound_data }
import ./labels { after_label, first_label, has_label, is_wire, joined }
import ./meaning { Content, bytes_before_names, names_in, word_at }

// A question or a record. `fixed` has its type, its class and any time to live. Its data is
// `leading`, then the names that may end in a pointer, and then `tail`.
pub spec data Item {
  part: Part,
  owner: [u8],
  fixed: [u8],
  leading: [u8] = [],
  names: [[u8]] = [],
  tail: [u8] = [],
}

// An ending that's spelled out within a pointer's reach.
pub spec data Spot { wire: [u8], at: Int }

// How far a message has got, and what its next name can point to.
pub spec data Plan { end: Int, spots: [Spot] }

pub spec fn empty_plan() -> Plan { Plan { end: 12, spots: [] } }

pub spec fn Plan.skip(self, size: Int) -> Plan { Plan { end: @end + size, spots: @spots } }

pub spec fn Plan.is_tidy(self) -> Bool {
  every spot in @spots { spot.at < @end }
}

// Whether this plan carries on from an earlier one.
pub spec fn Plan.extends(self, earlier: Plan) -> Bool {
  earlier.end <= @end
    and earlier.spots.size <= @spots.size
    and (every i in 0..earlier.spots.size { @spots[i] == earlier.spots[i] })
    and every i in earlier.spots.size..@spots.size { earlier.end <= @spots[i].at < @end }
}

pub spec fn offset_of(spots: [Spot], wire: [u8]) -> Int? {
  opaque

  claim if result is some(at) {
    any spot in spots { spot.wire == wire and spot.at == at }
  } else {
    every spot in spots { spot.wire != wire }
  }

  spots.first_where(spot => spot.wire == wire)?.at
}

pub spec fn word_bytes(word: Int) -> [u8] {
  if 0 <= word < 65_536 { [u8(word / 256), u8(word % 256)] } else { [0, 0] }
}

// A name spells out labels until it comes to an ending that it can point to.
pub spec fn name_bytes(spots: [Spot], wire: [u8]) -> [u8] {
  decreases wire.size
  claim 1 <= result.size <= max(wire.size, 1)

  if not has_label(wire) { return [0] }
  if offset_of(spots, wire) is some(at) { return word_bytes(0xc000 + at) }
  first_label(wire) + name_bytes(spots, after_label(wire))
}

// Returns the spots that a name adds, if it stands at `at`.
pub spec fn name_spots(spots: [Spot], wire: [u8], at: Int) -> [Spot] {
  decreases wire.size
  claim every spot in result {
    at <= spot.at < at + name_bytes(spots, wire).size and spot.at < 16_384
  }

  if not has_label(wire) or offset_of(spots, wire) is not none { return [] }
  later = name_spots(spots, after_label(wire), at + first_label(wire).size)
  if at < 16_384 { [Spot { wire, at }] + later } else { later }
}

pub spec fn Plan.after_name(self, wire: [u8]) -> Plan {
  claim result.extends(self)

  Plan { end: @end + name_bytes(@spots, wire).size, spots: @spots + name_spots(@spots, wire, @end) }
}

pub spec fn Plan.after_names(self, names: [[u8]]) -> Plan {
  decreases names.size
  claim result.extends(self)

  last = names.last() else return self
  @after_names(names[..names.size - 1]).after_name(last)
}

pub spec fn Plan.names_bytes(self, names: [[u8]]) -> [u8] {
  decreases names.size
  claim result.size == @after_names(names).end - @end

  last = names.last() else return []
  earlier = names[..names.size - 1]
  @names_bytes(earlier) + name_bytes(@after_names(earlier).spots, last)
}

// A record has its data's size between `fixed` and `leading`.
pub spec fn Item.head_size(self) -> Int {
  @fixed.size + (if @part == :question { 0 } else { 2 }) + @leading.size
}

pub spec fn Plan.after_head(self, item: Item) -> Plan {
  @after_name(item.owner).skip(item.head_size())
}

pub spec fn Plan.after_item(self, item: Item) -> Plan {
  opaque

  claim result.extends(self)
  claim result.end > @end + item.head_size()

  @after_head(item).after_names(item.names).skip(item.tail.size)
}

pub spec fn Plan.item_bytes(self, item: Item) -> [u8] {
  opaque

  claim result.size == @after_item(item).end - @end

  data = item.leading + @after_head(item).names_bytes(item.names) + item.tail
  data_size = if item.part == :question { [] } else { word_bytes(data.size) }
  name_bytes(@spots, item.owner) + item.fixed + data_size + data
}

pub spec fn Plan.after_items(self, items: [Item]) -> Plan {
  decreases items.size
  claim result.extends(self) and result.end >= @end + items.size

  last = items.last() else return self
  @after_items(items[..items.size - 1]).after_item(last)
}

pub spec fn plan_of(items: [Item]) -> Plan { empty_plan().after_items(items) }

// Returns the bytes that follow the header.
pub spec fn body_of(items: [Item]) -> [u8] {
  decreases items.size
  claim result.size == plan_of(items).end - 12

  last = items.last() else return []
  earlier = items[..items.size - 1]
  body_of(earlier) + plan_of(earlier).item_bytes(last)
}

// Whether the item has whole names, and has them where its type does.
pub spec fn Item.is_sound(self) -> Bool {
  if not is_wire(@owner) or not every name in @names { is_wire(name) } { return false }
  if @part == :question {
    return @fixed.size == 4 and @leading.size == 0 and @names.size == 0 and @tail.size == 0
  }

  if @fixed.size != 8 { return false }
  kind = word_at(@fixed, 0)
  if not is_sound_data(kind, word_at(@fixed, 2), @leading + joined(@names) + @tail) { return false }
  if @names.size == 0 {
    return @tail.size == 0 and (names_in(kind) == 0 or @leading.size == 0)
  }

  @names.size == names_in(kind) and @leading.size == bytes_before_names(kind)
}

pub spec fn Item.word(self, at: Int) -> Int {
  if 0 <= at <= @fixed.size - 2 { word_at(@fixed, at) } else { 0 }
}

pub spec fn Item.content(self) -> Content {
  Content {
    part: @part,
    owner: @owner,
    kind: @word(0),
    class: @word(2),
    ttl: 65_536 * @word(4) + @word(6),
    data: @leading + joined(@names) + @tail,
  }
}

// Takes a question or a record apart where its type has names.
pub spec fn item_of(content: Content) -> Item {
  opaque

  fixed = word_bytes(content.kind) + word_bytes(content.class)
  if content.part == :question { return Item { part: :question, owner: content.owner, fixed } }
  ttl = word_bytes(content.ttl / 65_536) + word_bytes(content.ttl % 65_536)
  item = Item {
    part: content.part,
    owner: content.owner,
    fixed: fixed + ttl,
    leading: content.data,
  }

  start = bytes_before_names(content.kind)
  if names_in(content.kind) == 0 or content.data.size <= start { return item }
  leading = content.data[..start]
  (first, after_first) = cut_name(content.data[start..])
  if names_in(content.kind) == 1 {
    return Item { ..item, leading, names: [first], tail: after_first }
  }

  (second, tail) = cut_name(after_first)
  Item { ..item, leading, names: [first, second], tail }
}

// Returns the name that the bytes begin with, and what follows it.
spec fn cut_name(bytes: [u8]) -> ([u8], [u8]) {
  decreases bytes.size

  if bytes.size == 0 or bytes[0] == 0 or not has_label(bytes) {
    return (bytes[..min(1, bytes.size)], bytes[min(1, bytes.size)..])
  }

  (name, rest) = cut_name(after_label(bytes))
  (first_label(bytes) + name, rest)
}

proof fn name_is_cut(wire: [u8], rest: [u8]) {
  require is_wire(wire)
  decreases wire.size
  claim cut_name(wire + rest) == (wire, rest)

  if wire[0] != 0 { name_is_cut(after_label(wire), rest) }
}

pub proof fn content_gives_item(item: Item) {
  require item.is_sound()
  claim item_of(item.content()) == item

  content = item.content()
  prove word_bytes(content.kind) + word_bytes(content.class) == item.fixed[..4]
  if item.part != :question {
    prove content.ttl / 65_536 == item.word(4) and content.ttl % 65_536 == item.word(6)
    prove item.fixed[..4] + (word_bytes(item.word(4)) + word_bytes(item.word(6))) == item.fixed
  }

  if item.names.size == 1 {
    name_is_cut(item.names[0], item.tail)
    prove joined(item.names) == item.names[0] by { unfold joined(item.names) 2 }
    prove content.data[item.leading.size..] == item.names[0] + item.tail
  } else if item.names.size == 2 {
    name_is_cut(item.names[0], item.names[1] + item.tail)
    name_is_cut(item.names[1], item.tail)
  }
}

pub proof fn more_names_extend(plan: Plan, names: [[u8]], count: Int) {
  require 0 <= count <= names.size
  decreases names.size
  claim plan.after_names(names).extends(plan.after_names(names[..count]))

  if count < names.size { more_names_extend(plan, names[..names.size - 1], count) }
}

pub proof fn items_in_turn(plan: Plan, first: [Item], second: [Item]) {
  decreases second.size
  claim plan.after_items(first + second) == plan.after_items(first).after_items(second)

  if second.size > 0 { items_in_turn(plan, first, second[..second.size - 1]) }
}

pub proof fn more_items_extend(items: [Item], count: Int) {
  require 0 <= count <= items.size
  decreases items.size
  claim plan_of(items).extends(plan_of(items[..count]))
  claim appears_at(body_of(items), body_of(items[..count]), 0)

  if count < items.size { more_items_extend(items[..items.size - 1], count) }
}
