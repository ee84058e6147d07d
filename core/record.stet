// Questions and records, as values that stand apart from any message.

import ../kinds
import ./layout { find_forbidden_pointer, internet_class, is_sound_data, layout_of }
import ./name { Name, whole_name_end }

const max_data_size = 65_535

pub data Question { name: Name, kind: u16, class: u16 = internet_class }

// The data is as on the wire, but with each name spelled out, so that it means the same anywhere.
pub type Record {
  pub owner: Name,
  pub readonly kind: u16,
  pub readonly class: u16,
  pub ttl: u32,
  pub readonly data: List<u8>,
}
  claim @data.size <= max_data_size and is_sound_data(@kind, @class, @data)

Record is Equal

pub type BadRecord = long_data | bad_data

BadRecord is Shown {
  fn text(self) -> Text {
    match self {
      :long_data => "the record's data is longer than 65,535 bytes"
      :bad_data => "the record's data doesn't hold the names that its type calls for, spelled out"
    }
  }
}

// Makes a record of any type. Data with a pointer in one of its names is refused, since the pointer
// would lead somewhere else in another message.
pub fn Record.new(
  take owner: Name,
  kind: u16,
  ttl: u32,
  take data: List<u8>,
  class: u16 = internet_class,
) -> Record fails BadRecord {
  claim never panics
  claim succeeds == (data.size <= max_data_size and is_sound_data(kind, class, data))
  claim if succeeds {
    result.owner == owner and result.kind == kind and result.class == class
  }

  claim if succeeds { result.ttl == ttl and result.data == data }

  if data.size > max_data_size { fail BadRecord.long_data }
  if not has_sound_names(kind, class, data) { fail BadRecord.bad_data }
  Record { owner, kind, class, ttl, data }
}

fn has_sound_names(kind: u16, class: u16, data: [u8]) -> Bool {
  claim result == is_sound_data(kind, class, data)

  layout = layout_of(kind, class)
  if not layout.has_names(data) { return find_forbidden_pointer(kind, data) is none }
  var at = layout.names_start(data) else return false
  for done in 0..layout.names {
    invariant at <= data.size
    invariant is_sound_data(kind, class, data)
      == layout.has_names_from(data, at, layout.names - done)

    at = whole_name_end(data, at) else return false
  }

  layout.allows_trailing(data.size - at)
}

pub fn Record.a(take owner: Name, ttl: u32, address: [u8; 4]) -> Record {
  Record { owner, kind: kinds.a, class: internet_class, ttl, data: address[..] }
}

pub fn Record.aaaa(take owner: Name, ttl: u32, address: [u8; 16]) -> Record {
  Record { owner, kind: kinds.aaaa, class: internet_class, ttl, data: address[..] }
}

pub fn Record.ns(take owner: Name, ttl: u32, server: Name) -> Record {
  prove server.wire[0..server.wire.size] == server.wire
  Record { owner, kind: kinds.ns, class: internet_class, ttl, data: server.wire }
}

pub fn Record.cname(take owner: Name, ttl: u32, target: Name) -> Record {
  prove target.wire[0..target.wire.size] == target.wire
  Record { owner, kind: kinds.cname, class: internet_class, ttl, data: target.wire }
}

pub fn Record.mx(take owner: Name, ttl: u32, preference: u16, host: Name) -> Record {
  data = concat([preference.be_bytes(), host.wire])
  prove data[2..data.size] == host.wire
  Record { owner, kind: kinds.mx, class: internet_class, ttl, data }
}

// Returns the names inside the data, such as an MX record's host.
pub fn Record.data_names(self) -> List<Name> {
  claim never panics
  claim terminates

  var names = List<Name>()
  layout = layout_of(@kind, @class)
  if not layout.has_names(@data) { return names }
  var at = layout.names_start(@data) else panic("a record's data was checked")
  for done in 0..layout.names {
    invariant layout.has_names_from(@data, at, layout.names - done)

    end = whole_name_end(@data, at) else panic("a record's data was checked")
    names.push(Name.from_wire(@data[at..end]) catch _ { panic("a record's data was checked") })
    at = end
  }

  names
}
