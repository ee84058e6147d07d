// Says where the names are in each type of record's data.
//
// In a Layout, the data is some leading bytes, then its names, and then some trailing bytes.

import ../specs/forbidden { forbidden_pointer, pointer_in_names }
import ../specs/labels { is_wire, joined }
import ./endings { pointer_bits }
import ./name { max_label_size }

pub const internet_class: u16 = 1
const chaos_class: u16 = 3

pub data Layout {
  fixed_bytes: u8 = 0,  // These come first.
  strings: u8 = 0,      // Then this many strings, each with a size byte.
  names: u8 = 0,
  trailing_bytes: u8? = none,  // If this is none, any number may follow the names.

  // Only the types of RFC 1035 may be written with pointers, since a relay that doesn't know a type
  // couldn't keep them right (RFC 3597, section 4). Pointers in the others are still read.
  is_compressed: Bool = false,
}

pub fn layout_of(kind: u16, class: u16) -> Layout {
  match kind {
    1 if class == chaos_class => Layout { names: 1 }      // A
    2..=5 | 7..=9 | 12 => compressed(0, 1, 0)             // NS, MD, MF, CNAME, MB, MG, MR, PTR
    6 => compressed(0, 2, 20)                             // SOA
    14 => compressed(0, 2, 0)                             // MINFO
    15 => compressed(2, 1, 0)                             // MX
    23 | 30 | 39 | 47 | 249 | 250 => Layout { names: 1 }  // NSAP-PTR, NXT, DNAME, NSEC, TKEY, TSIG
    17 | 58 => Layout { names: 2 }                        // RP, TALINK

    // AFSDB, RT, KX, SVCB, HTTPS, LP
    18 | 21 | 36 | 64 | 65 | 107 => Layout { fixed_bytes: 2, names: 1 }
    24 | 46 => Layout { fixed_bytes: 18, names: 1 }        // SIG, RRSIG
    26 => Layout { fixed_bytes: 2, names: 2 }              // PX
    33 => Layout { fixed_bytes: 6, names: 1 }              // SRV
    35 => Layout { fixed_bytes: 4, strings: 3, names: 1 }  // NAPTR
    66 => Layout { fixed_bytes: 5, names: 1 }              // DSYNC
    else => Layout {}
  }
}

fn compressed(fixed_bytes: u8, names: u8, trailing_bytes: u8) -> Layout {
  Layout { fixed_bytes, names, trailing_bytes, is_compressed: true }
}

// Empty data has no names, whatever its type. An update uses it to mean a whole set (RFC 2136).
pub fn Layout.has_names(self, data: [u8]) -> Bool { @names > 0 and not data.is_empty() }

// Returns the offset of the first name, or none if the data ends before it.
pub fn Layout.names_start(self, data: [u8]) -> Size? {
  spec start = strings_end(data, @fixed_bytes, @strings)

  claim if start < data.size { result is some(at) and at == start } else { result is none }

  var at: Size = @fixed_bytes
  for done in 0..@strings {
    invariant at == strings_end(data, @fixed_bytes, done)

    at += 1 + Int(try data.get(at))
  }

  if at < data.size { at } else { none }
}

pub fn Layout.allows_trailing(self, size: Int) -> Bool {
  if @trailing_bytes is some(exact) { size == exact } else { true }
}

// A6, IPSECKEY, HIP and AMTRELAY data has no Layout and is passed on as plain bytes, so a pointer
// in one of its names would go stale. Returns the offset of the first, and ignores other damage.
pub fn find_forbidden_pointer(kind: u16, data: [u8]) -> Size? {
  claim result == forbidden_pointer(kind, data)
  claim if result is some(at) { at < data.size }

  match (kind, data) {
    // A6's address suffix leaves out the prefix's whole bytes.
    (38, [prefix_bits, ..]) if 1 <= prefix_bits <= 128 => find_pointer(data, 17 - prefix_bits / 8)
    (45, [_, 3, ..]) => find_pointer(data, 3)          // IPSECKEY
    (260, [_, 3 | 0x83, ..]) => find_pointer(data, 2)  // AMTRELAY
    (55, [tag_size, _, _, _, ..]) => {                 // HIP
      find_pointer(data, 4 + Int(tag_size) + data.load_be16(2), is_list: true)
    }
    else => none
  }
}

// Looks through the name at `start`, or through a list of names that fills the rest of the data.
fn find_pointer(data: [u8], start: Size, is_list: Bool = false) -> Size? {
  claim result == pointer_in_names(data, start, is_list)
  claim if result is some(at) { at < data.size }

  var at = start
  while at < data.size {
    // No pointer has been passed, so the first from here is the first of all.
    invariant pointer_in_names(data, at, is_list) == pointer_in_names(data, start, is_list)

    size = data[at]
    if size >= pointer_bits >> 8 { return at }
    if size > max_label_size or (size == 0 and not is_list) { return none }
    at += 1 + Int(size)
  }

  none
}

// Whether the data has whole names where its type calls for them, and no forbidden pointer.
pub spec fn is_sound_data(kind: Int, class: Int, data: [u8]) -> Bool {
  opaque

  if not (0 <= kind < 65_536 and 0 <= class < 65_536) { return false }
  if forbidden_pointer(kind, data) is not none { return false }
  layout = layout_of(u16(kind), u16(class))
  if layout.names == 0 or data.size == 0 { return true }
  start = strings_end(data, layout.fixed_bytes, layout.strings)
  start < data.size and layout.has_names_from(data, start, layout.names)
}

// Whether this many names stand at `at`, and the right number of bytes follow them.
pub spec fn Layout.has_names_from(self, data: [u8], at: Int, count: Int) -> Bool {
  decreases count

  if not 0 <= at <= data.size { return false }
  if count <= 0 {
    return if @trailing_bytes is some(exact) { data.size - at == exact } else { true }
  }

  any end in at..=data.size {
    end - at <= 255 and is_wire(data[at..end]) and @has_names_from(data, end, count - 1)
  }
}

pub spec fn strings_end(data: [u8], start: Int, count: Int) -> Int {
  decreases count
  claim result >= start

  if count <= 0 { return start }
  at = strings_end(data, start, count - 1)
  at + 1 + Int(data.get(at) else 0)
}

// Data is sound if it begins as some other data does, and has whole names where that has its own.
pub proof fn spelled_data_is_sound(kind: u16, class: u16, other: [u8], names: [[u8]], tail: [u8]) {
  spec layout = layout_of(kind, class)
  spec start = strings_end(other, layout.fixed_bytes, layout.strings)
  spec data = other[..start] + joined(names) + tail

  require start < other.size, names.size == layout.names > 0
  require every name in names { is_wire(name) and name.size <= 255 }
  require if layout.trailing_bytes is some(exact) { tail.size == exact } else { true }

  claim is_sound_data(kind, class, data)

  names_are_found(layout, data, start, names, 0)
}

proof fn names_are_found(layout: Layout, data: [u8], at: Int, names: [[u8]], later: Int) {
  require every name in names { is_wire(name) and name.size <= 255 }
  require appears_at(data, joined(names), at),
    later >= 0,
    layout.has_names_from(data, at + joined(names).size, later)
  decreases names.size
  claim layout.has_names_from(data, at, names.size + later)

  if names.last() is some(last) {
    earlier = names[..names.size - 1]
    names_are_found(layout, data, at, earlier, later + 1)
  }
}
