// What a packet from outside means, for claims. This slow reader is more lenient than the one in
// specs/meaning.stet, as the parser is: it follows any pointer that leads backward, and does so in
// the data of every type that core/layout.stet knows.

import ../core/entry { Part }
import ../core/layout { layout_of, strings_end }
import ./labels { are_labels }
import ./meaning { Content, count_before, follow, part_at, word_at }

pub spec fn packet_contents(packet: [u8]) -> [Content]? {
  if packet.size < 12 { return none }
  (contents, end) = try first_contents(packet, count_before(packet, 4))
  if end == packet.size { contents } else { none }
}

// Each of these functions returns what it read, and where that ends.
pub spec fn first_contents(packet: [u8], count: Int) -> ([Content], Int)? {
  require packet.size >= 12
  decreases count

  if count <= 0 { return ([], 12) }
  (earlier, at) = try first_contents(packet, count - 1)
  (content, end) = try content_at(packet, part_at(packet, count - 1), at)
  (earlier + [content], end)
}

pub spec fn content_at(packet: [u8], part: Part, start: Int) -> (Content, Int)? {
  opaque

  (owner, at) = try name_at(packet, start)
  if at < 0 or at + 4 > packet.size { return none }
  (kind, class) = (word_at(packet, at), word_at(packet, at + 2))
  if part == :question {
    return (Content { part, owner, kind, class, ttl: 0, data: [] }, at + 4)
  }

  if at + 10 > packet.size { return none }
  ttl = 65_536 * word_at(packet, at + 4) + word_at(packet, at + 6)
  end = at + 10 + word_at(packet, at + 8)
  data = try read_data(packet, u16(kind), u16(class), at + 10, end)
  (Content { part, owner, kind, class, ttl, data }, end)
}

pub spec fn read_data(packet: [u8], kind: u16, class: u16, start: Int, end: Int) -> [u8]? {
  opaque

  if not 0 <= start <= end <= packet.size { return none }
  layout = layout_of(kind, class)
  if layout.names == 0 or start == end { return packet[start..end] }
  names_start = start + strings_end(packet[start..end], layout.fixed_bytes, layout.strings)
  (names, names_end) = try read_names(packet, names_start, layout.names)
  if not names_start <= names_end <= end { return none }
  packet[start..names_start] + names + packet[names_end..end]
}

pub spec fn read_names(packet: [u8], start: Int, count: Int) -> ([u8], Int)? {
  decreases count

  if count <= 0 { return ([], start) }
  (earlier, at) = try read_names(packet, start, count - 1)
  (name, end) = try name_at(packet, at)
  (earlier + name, end)
}

pub spec fn name_at(packet: [u8], start: Int) -> ([u8], Int)? {
  (try follow(packet, start, start), name_end(packet, start))
}

// A name's own bytes end after its zero or its pointer.
pub spec fn name_end(packet: [u8], at: Int) -> Int {
  decreases packet.size - at

  if not 0 <= at < packet.size or packet[at] == 0 { return at + 1 }
  if packet[at] > 63 {
    at + 2
  } else {
    name_end(packet, min(at + 1 + Int(packet[at]), packet.size))
  }
}

// The labels from `start` to `last` read as themselves, and then as whatever is at `last`.
pub proof fn labels_are_followed(packet: [u8], bound: Int, start: Int, last: Int, rest: [u8]) {
  require 0 <= start <= last < packet.size, are_labels(packet[start..last])
  require follow(packet, bound, last) == rest
  decreases last - start
  claim follow(packet, bound, start) == packet[start..last] + rest
  claim name_end(packet, start) == name_end(packet, last)

  if start < last {
    next = start + 1 + Int(packet[start])
    labels_are_followed(packet, bound, next, last, rest)
  }
}
