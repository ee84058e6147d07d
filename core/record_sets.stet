// Sorts a packet's records into groups, and says which are required, since a packet marks neither.

import ../kinds
import ./endings { Ending, Endings }
import ./entry { Entry, Part, record_head_size }
import ./group { Group, Need }
import ./name { max_name_size }

// A standard response has the QR flag, and an opcode of 0.
const response_flag: u16 = 0x8000
const opcode_bits: u16 = 0x7800

// A set has to be sent whole or not at all (RFC 2181, section 9). Its owner is in lower case.
type SetKey { part: Part, owner: Ending, kind: u16, class: u16 }

// Gives each set of records a group, with an id from 1 up to the number of entries.
pub fn assign_groups(edit entries: [Entry], edit endings: Endings, source: [u8], flags: u16) {
  proved require every entry in entries {
    entry.is_named_by(endings.wires) and entry.is_in(source) and entry.item.is_sound()
  }

  proved require entries.size <= 65_535 and endings.used() <= 65_535
  claim endings.grew_from(old endings) and entries.size == old entries.size
  claim every i, entry in entries { entry == Entry { ..(old entries)[i], group: entry.group } }
  claim every i, entry in entries {
    if entry.part == :question {
      entry.group == (old entries)[i].group
    } else {
      has_leader(entries, entry.part, entry.group, entries.size)
    }
  }

  zone = referral_zone(entries, edit endings, source)
  var groups = Map<SetKey, Group>()
  groups.reserve(entries.size)
  for position, edit entry in entries {
    invariant endings.grew_from(old endings) and entries.size == old entries.size
    invariant every i, other in entries {
      other == Entry { ..(old entries)[i], group: other.group }
    }

    invariant every i, other in entries {
      if i >= position or other.part == :question {
        other.group == (old entries)[i].group
      } else {
        has_leader(entries, other.part, other.group, position)
      }
    }

    invariant endings.used() <= 65_535 + (2 * entries.size + 1 + position) * max_name_size
    invariant every key, group in groups { has_leader(entries, key.part, group, position) }

    if entry.part == :question { continue }
    owner = endings.lower_case(entry.owner)
    key = SetKey {
      part: entry.part,
      owner,
      kind: set_kind(entry, source),
      class: entry.class(source),
    }

    entry.group = groups.get_or_insert_by(key, () => {
      is_in_zone = zone is some(name) and endings.is_within(owner, name)
      Group { id: position + 1, need: need_of(entry.part, key.kind, is_in_zone) }
    })
  }

  if zone is none and answers_its_question(entries, source, flags) {
    make_servers_optional(edit entries, source)
  }
}

// Whether this is a standard response to one question, with an answer of the type asked for.
fn answers_its_question(entries: [Entry], source: [u8], flags: u16) -> Bool {
  if (flags & (response_flag | opcode_bits)) != response_flag { return false }
  if entries.count(entry => entry.part == :question) != 1 { return false }
  asked = entries[0].kind(source)
  entries.any(entry => entry.part == :answer and entry.kind(source) == asked)
}

// A client that has its answer can do without the zone's servers, but they're worth more than their
// addresses. This goes by the NS records themselves, since a set may have only signatures.
fn make_servers_optional(edit entries: [Entry], source: [u8]) {
  proved require every entry in entries {
    entry.part == :question or has_leader(entries, entry.part, entry.group, entries.size)
  }

  proved require every entry in entries { entry.is_in(source) and entry.item.is_sound() }
  claim entries.size == old entries.size
  claim every i, entry in entries { entry == Entry { ..(old entries)[i], group: entry.group } }
  claim every i, entry in entries {
    if entry.part == :question {
      entry.group == (old entries)[i].group
    } else {
      has_leader(entries, entry.part, entry.group, entries.size)
    }
  }

  var ids = Set<Int>()
  for entry in entries {
    if is_server(entry, source) { ids.add(entry.group.id) }
  }

  for edit entry in entries {
    if entry.part == :authority and ids.has(entry.group.id) { entry.group.need = :optional(1) }
  }
}

fn is_server(entry: Entry, source: [u8]) -> Bool {
  entry.part == :authority and entry.kind(source) == kinds.ns
}

// A group's id is one more than the position of its first entry, which is among the first few.
pub spec fn has_leader(entries: [Entry], part: Part, group: Group, count: Int) -> Bool {
  1 <= group.id <= min(count, entries.size)
    and entries[group.id - 1].group == group
    and entries[group.id - 1].part == part
}

// A signature belongs with the set that it signs, whose type begins its data.
fn set_kind(entry: Entry, source: [u8]) -> u16 {
  kind = entry.kind(source)
  if kind == kinds.rrsig and entry.head(source).be16(record_head_size) is some(signed) {
    signed
  } else {
    kind
  }
}

// If the message names other servers to ask, and has no answer but the aliases that led to their
// zone, returns that zone in lower case.
fn referral_zone(entries: [Entry], edit endings: Endings, source: [u8]) -> Ending? {
  proved require every entry in entries {
    entry.is_named_by(endings.wires) and entry.is_in(source) and entry.item.is_sound()
  }

  proved require entries.size <= 65_535 and endings.used() <= 65_535
  claim endings.grew_from(old endings)
  claim endings.used() <= 65_535 + (2 * entries.size + 1) * max_name_size

  if entries.any(entry => entry.part == :answer and not is_alias(set_kind(entry, source))) {
    return none
  }

  server = try entries.first_where(entry => is_server(entry, source))
  zone = endings.lower_case(server.owner)
  if not entries.any(entry => entry.part == :answer) { return zone }

  // A server that answers for its own zone may list that zone's servers too. So it's only a
  // referral if an alias leads in from outside. A CNAME with empty data leads nowhere.
  for position, entry in entries {
    invariant endings.grew_from(old endings)
    invariant endings.used() <= 65_535 + (2 * position + 1) * max_name_size

    if entry.part == :answer and entry.kind(source) == kinds.cname and entry.name_count > 0 {
      owner = endings.lower_case(entry.owner)
      target = endings.lower_case(entry.names[0])
      if endings.is_within(target, zone) and not endings.is_within(owner, zone) { return zone }
    }
  }

  none
}

fn is_alias(kind: u16) -> Bool { kind == kinds.cname or kind == kinds.dname }

fn need_of(part: Part, kind: u16, is_in_referral_zone: Bool) -> Need {
  is_about_message = [kinds.opt, kinds.sig, kinds.tkey, kinds.tsig].has(kind)

  // Nobody could reach a server that's inside its own zone without its address (RFC 9471).
  is_glue = is_in_referral_zone and (kind == kinds.a or kind == kinds.aaaa)
  if part != :additional or is_about_message or is_glue { :required } else { :optional(0) }
}
