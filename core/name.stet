// Dotted names, such as www.example.com.
//
// On the wire a name is a run of labels, each a size byte and then that many bytes. It ends in a
// zero, or inside a message in a pointer to an earlier ending.

import ../specs/labels { are_labels, is_wire, one_more_label, wire_is_labels }

pub const max_label_size = 63
pub const max_name_size = 255  // This counts the size bytes and the final zero.

pub type BadName = empty_label | long_label | long_name | bad_escape | bad_wire

BadName is Shown {
  fn text(self) -> Text {
    match self {
      :empty_label => "the name has an empty part"
      :long_label => "a part of the name is longer than 63 bytes"
      :long_name => "the name takes more than 255 bytes"
      :bad_escape => "the name has a backslash without a character or a number from 000 to 255"
      :bad_wire => "the bytes aren't one whole name without pointers"
    }
  }
}

// A name keeps its capital letters, and == tells them apart. `matches` ignores them, as DNS does.
pub type Name { pub readonly wire: List<u8> } where 1 <= wire.size <= max_name_size
  claim is_wire(@wire)

Name is Equal

pub fn Name.root() -> Name { Name { wire: [0] } }

// Reads a dotted name, whose final dot is optional. As in a zone file, `\.` is a dot inside a part
// and `\007` is a byte in decimal.
pub fn Name.new(text: Str) -> Name fails BadName {
  claim never panics

  if text == "." { return Name.root() }
  var wire = List<u8>(), at: Size = 0
  wire.reserve(min(text.size + 2, max_name_size))
  loop {
    // Each pass adds one whole label.
    invariant are_labels(wire)

    spec done = wire
    start = wire.size
    wire.push(0)
    while at < text.size and text[at] != '.' {
      (byte, width) = unescape(text.bytes[at..]) else fail BadName.bad_escape
      wire.push(byte)
      at += width
    }

    size = wire.size - start - 1
    if size == 0 { fail BadName.empty_label }
    if size > max_label_size { fail BadName.long_label }
    if wire.size >= max_name_size { fail BadName.long_name }
    wire[start] = u8(size)
    proof one_more_label(done, wire[start..])
    at += 1
    if at >= text.size { break }
  }

  wire.push(0)
  proof wire_is_labels(wire)
  Name { wire }
}

// Returns the byte that the text begins with, and how many bytes of the text stand for it.
fn unescape(text: [u8]) -> (u8, Size)? {
  first = try text.first()
  if first != '\\' { return (first, 1) }
  second = try text.get(1)
  if not second.is_digit() { return (second, 2) }
  digits = try text.slice(1, 4)
  (try u8.of(try digits.parse_digits(10)), 4)
}

pub fn Name.from_wire(wire: [u8]) -> Name fails BadName {
  claim never panics
  claim succeeds == (is_wire(wire) and wire.size <= max_name_size)
  claim if succeeds { result.wire == wire }

  if whole_name_end(wire, 0) != wire.size { fail BadName.bad_wire }
  Name { wire }
}

// Returns the offset of the first byte from `start` that isn't in a label, or none if the bytes
// run out first. In a sound name, that byte is a zero or begins a pointer.
pub fn labels_end(bytes: [u8], start: Size) -> Size? {
  claim if result is some(last) {
    start <= last < bytes.size and are_labels(bytes[start..last])
  }

  claim if result is some(last) { bytes[last] == 0 or bytes[last] > max_label_size }
  claim every end in start..=bytes.size {
    if is_wire(bytes[start..end]) { result == end - 1 and bytes[end - 1] == 0 }
  }

  var at = start
  while at < bytes.size {
    invariant every end in start..=bytes.size {
      if is_wire(bytes[start..end]) { at < end and is_wire(bytes[at..end]) }
    }

    size = bytes[at]
    if size == 0 or size > max_label_size { return at }
    proof if at + 1 + size <= bytes.size {
      one_more_label(bytes[start..at], bytes[at..at + 1 + size])
    }

    at += 1 + Int(size)
  }

  none
}

// Returns the offset after the name at `start`, or none unless it's sound and has no pointer.
pub fn whole_name_end(bytes: [u8], start: Size) -> Size? {
  claim if result is some(end) {
    start < end <= bytes.size and end - start <= max_name_size and is_wire(bytes[start..end])
  }

  claim every end in start..=bytes.size {
    if is_wire(bytes[start..end]) and end - start <= max_name_size { result == end }
  }

  last = try labels_end(bytes, start)
  proof wire_is_labels(bytes[start..last + 1])
  if bytes[last] == 0 and last - start < max_name_size { last + 1 } else { none }
}

// Size bytes are all below 'A', so whole wire forms can be compared without regard to case.
pub fn Name.matches(self, other: Name) -> Bool {
  claim never panics
  claim terminates

  @wire.equals_no_case_ascii(other.wire)
}

// Whether this is `zone` or a name below it, ignoring case.
pub fn Name.is_within(self, zone: Name) -> Bool {
  claim never panics
  claim terminates

  var at = 0
  while @wire.size - at > zone.wire.size {
    invariant 0 <= at < @wire.size and is_wire(@wire[at..])

    at += 1 + Int(@wire[at])
  }

  @wire[at..].equals_no_case_ascii(zone.wire)
}

// The text has no final dot, except for the root's, and `Name.new` reads it back exactly.
Name is Shown {
  fn text(self) -> Text {
    claim never panics
    claim terminates

    if @wire.size == 1 { return "." }
    var text = "", at = 0
    while @wire[at] != 0 {
      invariant 0 <= at < @wire.size and is_wire(@wire[at..])

      if at > 0 { text.push('.') }
      end = at + 1 + Int(@wire[at])
      for byte in @wire[at + 1..end] {
        match byte {
          '.' | '\\' => text.add("\\{Char(byte)}")
          '!'..='~' => text.push_char(Char(byte))
          else => text.add("\\{Int(byte).zero_pad(3)}")
        }
      }

      at = end
    }

    text
  }
}
