// Says where the names are in each type of record's data.
//
// In every type here, the data is some leading bytes, then its names, and then some trailing bytes.

pub const internet_class: u16 = 1
const chaos_class: u16 = 3

pub data Layout {
  fixed_bytes: u8 = 0,  // These come first.
  strings: u8 = 0,      // Then this many strings, each with a size byte.
  names: u8 = 0,
  trailing_bytes: u8? = none,  // If this is none, any number may follow the names.

  // Only the types of RFC 1035 may be written with pointers, since a relay that doesn't know a type
  // couldn't keep them right (RFC 3597, section 4). Pointers in the others are still read.
  is_compressed: Bool = false,
}

pub fn layout_of(kind: u16, class: u16) -> Layout {
  match kind {
    1 if class == chaos_class => Layout { names: 1 }      // A
    2..=5 | 7..=9 | 12 => compressed(0, 1, 0)             // NS, MD, MF, CNAME, MB, MG, MR, PTR
    6 => compressed(0, 2, 20)                             // SOA
    14 => compressed(0, 2, 0)                             // MINFO
    15 => compressed(2, 1, 0)                             // MX
    23 | 30 | 39 | 47 | 249 | 250 => Layout { names: 1 }  // NSAP-PTR, NXT, DNAME, NSEC, TKEY, TSIG
    17 | 58 => Layout { names: 2 }                        // RP, TALINK

    // AFSDB, RT, KX, SVCB, HTTPS, LP
    18 | 21 | 36 | 64 | 65 | 107 => Layout { fixed_bytes: 2, names: 1 }
    24 | 46 => Layout { fixed_bytes: 18, names: 1 }        // SIG, RRSIG
    26 => Layout { fixed_bytes: 2, names: 2 }              // PX
    33 => Layout { fixed_bytes: 6, names: 1 }              // SRV
    35 => Layout { fixed_bytes: 4, strings: 3, names: 1 }  // NAPTR
    66 => Layout { fixed_bytes: 5, names: 1 }              // DSYNC
    else => Layout {}
  }
}

fn compressed(fixed_bytes: u8, names: u8, trailing_bytes: u8) -> Layout {
  Layout { fixed_bytes, names, trailing_bytes, is_compressed: true }
}

// Empty data has no names, whatever its type. An update uses it to mean a whole set (RFC 2136).
pub fn Layout.has_names(self, data: [u8]) -> Bool { @names > 0 and not data.is_empty() }

// Returns the offset of the first name, or none if the data ends before it.
pub fn Layout.names_start(self, data: [u8]) -> Size? {
  var at: Size = @fixed_bytes
  for _ in 0..@strings { at += 1 + Int(try data.get(at)) }
  if at < data.size { at } else { none }
}

pub fn Layout.allows_trailing(self, size: Int) -> Bool {
  if @trailing_bytes is some(exact) { size == exact } else { true }
}
