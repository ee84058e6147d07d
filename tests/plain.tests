// A slow, plain writer and reader of messages, made from RFC 1035. They call nothing of the
// package's.

pub type Labels = List<Text>

// A question or a record. The parts are numbered from 0, for questions, to 3.
pub data Item {
  part: Size,
  owner: Labels,
  kind: u16,
  class: u16 = 1,
  ttl: u32 = 0,
  leading: List<u8> = [],
  names: List<Labels> = [],
  trailing: List<u8> = [],
}

const srv = 33

pub fn spelled(name: [Text]) -> List<u8> {
  var bytes = List<u8>()
  for label in name { bytes.extend(concat([[u8(label.size)], label])) }
  bytes.push(0)
  bytes
}

// Writes each name with a pointer to its longest ending that an earlier name spells within reach.
pub fn write(items: [Item]) -> List<u8> {
  var bytes = List.filled(4, u8(0)), offsets = Map<Labels, Size>()
  for part in 0..4 { bytes.put_be16(u16(items.count(item => item.part == part))) }
  for item in items {
    write_name(item.owner, edit offsets, edit bytes)
    bytes.put_be16(item.kind)
    bytes.put_be16(item.class)
    if item.part == 0 { continue }
    bytes.put_be32(item.ttl)
    bytes.put_be16(0)
    data_at = bytes.size
    bytes.extend(item.leading)
    for name in item.names {
      if item.kind == srv {
        bytes.extend(spelled(name))
      } else {
        write_name(name, edit offsets, edit bytes)
      }
    }

    bytes.extend(item.trailing)
    bytes.store_be16(data_at - 2, u16(bytes.size - data_at))
  }

  bytes
}

fn write_name(name: [Text], edit offsets: Map<Labels, Size>, edit bytes: List<u8>) {
  for i, label in name {
    if offsets.get(name[i..]) is some(offset) {
      bytes.put_be16(u16(0xc000 + offset))
      return
    }

    if bytes.size < 16_384 { offsets.put(name[i..], bytes.size) }
    bytes.extend(concat([[u8(label.size)], label]))
  }

  bytes.push(0)
}

// Reads a message, and fails the test if a pointer leads anywhere but back to the start of a label.
pub fn read_items(bytes: [u8]) -> List<Item> {
  var items = List<Item>(), at: Size = 12, label_starts = Set<Int>()
  for part in 0..4 {
    for _ in 0..bytes.load_be16(4 + 2 * part) {
      owner = read_name(bytes, edit at, edit label_starts)
      var item = Item { part, owner, kind: bytes.load_be16(at), class: bytes.load_be16(at + 2) }
      at += 4
      if part > 0 {
        item.ttl = bytes.load_be32(at)
        end = at + 6 + bytes.load_be16(at + 4)
        at += 6
        (leading_size, name_count) = match item.kind {
          2..=5 | 7..=9 | 12 => (0, 1)
          6 | 14 => (0, 2)
          15 => (2, 1)
          33 => (6, 1)
          else => (end - at, 0)
        }

        item.leading = bytes[at..at + leading_size]
        at += leading_size
        for _ in 0..name_count {
          item.names.push(read_name(bytes, edit at, edit label_starts))
        }

        item.trailing = bytes[at..end]
        at = end
      }

      items.push(item)
    }
  }

  expect at == bytes.size
  items
}

fn read_name(bytes: [u8], edit at: Size, edit label_starts: Set<Int>) -> Labels {
  start = at
  while 0 < bytes[at] < 64 {
    label_starts.add(at)
    at += 1 + Int(bytes[at])
  }

  if bytes[at] == 0 {
    at += 1
  } else {
    target = Int(bytes.load_be16(at)) - 0xc000
    expect target < start and label_starts.has(target)
    at += 2
  }

  follow(bytes, start)
}

fn follow(bytes: [u8], start: Int) -> Labels {
  var labels = List<Text>(), at = start
  while bytes[at] != 0 {
    if bytes[at] >= 0xc0 {
      at = Int(bytes.load_be16(at)) - 0xc000
      expect labels.size <= 127
    } else {
      labels.push(bytes[at + 1..at + 1 + Int(bytes[at])].utf8_lossy())
      at += 1 + Int(bytes[at])
    }
  }

  labels
}

test "the plain writer and reader agree with the names in RFC 1035, section 4.1.4" {
  names: List<Labels> = [["F", "ISI", "ARPA"], ["FOO", "F", "ISI", "ARPA"], ["ARPA"], []]
  items = names.map(owner => Item { part: 0, owner, kind: 1 })
  fixed = [u8(0), 1, 0, 1]
  expect write(items)[12..] == concat([
    [u8(1)],
    "F",
    [u8(3)],
    "ISI",
    [u8(4)],
    "ARPA",
    [u8(0)],
    fixed,
    [u8(3)],
    "FOO",
    [u8(0xc0), 12],
    fixed,
    [u8(0xc0), 18],
    fixed,
    [u8(0)],
    fixed,
  ])
  expect read_items(write(items)) == items
}
