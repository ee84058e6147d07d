import backnames { Malformed, Message, Name, NoRoom, Question, Record, Section }
import random
import backnames/kinds
import ./samples { address, alias, hex }

fn parsed(text: Str) -> Message { Message.parse(hex(text)) }

// A header for one question and one answer, and then a question for "w.ex". The answer is at
// byte 22.
const start = "1234 8180 0001 0001 0000 0000  0177 026578 00 0001 0001"
const address_rest = "0001 0001 0000003c 0004 c0000201"

test "a packet's header, question and records are read" {
  message = parsed("{start}  c00c 0005 0001 0000003c 0004 0163 c00e")
  expect (message.id(), message.flags(), message.limit()) == (0x1234, 0x8180, 65_535)
  expect message.questions() == [Question { name: Name("w.ex"), kind: kinds.a }]
  expect message.records(:answer) == [alias("w.ex", "c.ex")]
}

test "names that were spelled out come to be shared" {
  message = parsed("{start}  0177 026578 00 {address_rest}")
  expect message.bytes() == parsed("{start}  c00c {address_rest}").bytes()
  expect message.bytes().size == 38
}

test "a pointer may lead to a final zero, or to another pointer" {
  expect parsed("{start}  0161 c011 {address_rest}").records(:answer) == [address("a")]
  expect parsed("{start}  c00c 0005 0001 0000003c 0002 c016").records(:answer)
    == [alias("w.ex", "w.ex")]
}

test "pointers in a newer type's data, and into it, survive an edit" {
  var message = parsed(
    "0000 0000 0000 0003 0000 0000  026578 00 {address_rest}"
      + "c00c 0021 0001 0000003c 000a 000000000000 0173 c00c"
      + "c030 {address_rest}"
  )
  expect message.remove(:answer, 0) == []
  service = Record(Name("ex"), kinds.srv, 60, concat([[u8(0); 6], Name("s.ex").wire]))
  expect Message.parse(message.bytes()).records(:answer) == [service, address("s.ex")]
}

test "a pointer to anything but an earlier name's part is refused" {
  // The header, the middle of a label, the question's type, its own label, itself, and onward.
  target = each("c000", "c00d", "c012", "c016", "c018", "c01a", "ffff")
  expect parsed("{start}  0161 {target} {address_rest}") fails Malformed.bad_pointer(24)
}

test "other damage is refused, with its offset" {
  expect parsed("1234 8180 0000 0000 0000 00") fails Malformed.truncated(0)
  expect parsed(start) fails Malformed.truncated(22)
  expect parsed("{start}  c0") fails Malformed.truncated(22)
  expect parsed("{start}  c00c 0001") fails Malformed.truncated(24)
  expect parsed("{start}  c00c 0001 0001 0000003c 0004 c0") fails Malformed.truncated(34)
  expect parsed("{start}  {each("40", "bf")}00 {address_rest}") fails Malformed.bad_label(22)
  expect parsed("{start}  c00c {address_rest} 00") fails Malformed.trailing_bytes(38)
  expect parsed("{start}  c00c 000f 0001 0000003c 0002 000a") fails Malformed.bad_data(34)
  expect parsed("{start}  c00c 0005 0001 0000003c 0003 c00c00") fails Malformed.bad_data(34)

  // The name would end if it could run past its record's data.
  expect parsed("{start}  c00c 0005 0001 0000003c 0002 0163 00") fails Malformed.truncated(34)
}

test "a name has up to 255 bytes, counting what it points to" {
  labels = "0161".repeat(123)
  expect parsed("{start}  {labels} 026161 c00c {address_rest}") succeeds
  expect parsed("{start}  {labels} 03616161 c00c {address_rest}") fails Malformed.long_name(22)
}

test "a packet that would be too large without its improper pointers is refused" {
  service = "c00c 0021 0001 00000000 0008 000000000000 c00c".repeat(300)
  packet = "0000 0000 0001 012c 0000 0000 {"0161".repeat(127)} 00 0001 0001 {service}"
  expect parsed(packet) fails NoRoom { needed: 82_171, limit: 65_535 }
  expect Message.parse(List.filled(65_536, u8(0))) fails NoRoom { needed: 65_536, limit: 65_535 }
}

test "every type that has names keeps them when their ending is removed" {
  // Each has a type, the bytes before its names, how many names it has, and the bytes after them.
  (kind, before, count, after) = each(
    (each(2, 3, 4, 5, 7, 8, 9, 12, 23, 39), 0, 1, 0),
    (6, 0, 2, 20),
    (each(14, 17, 58), 0, 2, 0),
    (each(15, 18, 21, 36, 107), 2, 1, 0),
    (each(24, 46), 18, 1, 9),
    (26, 2, 2, 0),
    (each(30, 47, 249, 250), 0, 1, 9),
    (33, 6, 1, 0),
    (35, 7, 1, 0),
    (each(64, 65), 2, 1, 9),
    (66, 5, 1, 0),
  )
  data = "00".repeat(before) + "c00c".repeat(count) + "c0".repeat(after)
  var message = parsed(
    "0000 0000 0000 0002 0000 0000  026578 00 {address_rest}"
      + "00 {kind.hex(4)} 0001 00000000 {(data.size / 2).hex(4)} {data}"
  )
  expect message.remove(:answer, 0) == []
  expect message.bytes()[23..] == concat([
    List.filled(before, u8(0)),
    Name("ex").wire,
    if count == 1 { List<u8>() } else if kind is 6 | 14 { [0xc0, 23] } else { Name("ex").wire },
    List.filled(after, u8(0xc0)),
  ])
}

fn all_records(message: Message) -> List<List<Record>> {
  Section.all.map(section => message.records(section))
}

test "a damaged packet is refused, or else can be edited like any other" (seed: u64) {
  sample = parsed(
    "1234 8180 0001 0002 0001 0003  0177 026578 00 0001 0001"
      + "c00c 0005 0001 0000003c 0004 0143 c00e"
      + "c022 000f 0001 0000003c 0006 000a 016d c022"
      + "c00e 0006 0001 0000003c 001a 016e c00e c034 {"00".repeat(20)}"
      + "c034 {address_rest}"
      + "c00e 0023 0001 0000003c 000a 00010002 0175 00 00 c00c"
      + "00 0029 04d0 00000000 0000"
  )
  var rng = random.new(seed)
  for _ in 0..300 {
    var packet = copy sample.bytes()
    for _ in 0..1 + rng.below(3) {
      packet[rng.below(packet.size)] = u8(rng.below(if rng.below(2) == 0 { 256 } else { 67 }))
    }

    var message = Message.parse(packet) catch _ { continue }
    var expected = all_records(message)
    if not expected[0].is_empty() {
      expected[0].remove(0)
      expect message.remove(:answer, 0) == []
    }

    expect all_records(Message.parse(message.bytes())) == expected
    left_out = message.set_limit(max(message.bytes().size - 1, 12)) catch _ { continue }
    expect message.count(:additional) + left_out.sum(group => group.records.size)
      == expected[2].size
  }
}
