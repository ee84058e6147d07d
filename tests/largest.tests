// Messages that are as large as the format allows.

import backnames { Malformed, Message, Name, Need, NoRoom, Question, Record }
import tasks
import ./plain { Item }
import ./samples { address, alias, asking, filler }

test "one record can fill 65,535 bytes" {
  var message = Message(0, 0, 65_535)
  expect message.add(:answer, [filler(65_513)], :required) fails NoRoom {
    needed: 65_536,
    limit: 65_535,
  }

  expect message.add(:answer, [filler(65_512)], :required) == []
  expect Message.parse(message.bytes()).records(:answer) == [filler(65_512)]
}

test "so can 13,104 questions" {
  var message = Message(0, 0, 65_535)
  question = Question { name: Name.root(), kind: 1 }
  for _ in 0..13_104 { expect message.add_question(question) == [] }
  expect message.add_question(question) fails NoRoom { needed: 65_537, limit: 65_535 }
  expect message.rename_question(0, Name("ab")) == [] and message.bytes().size == 65_535
  expect Message.parse(message.bytes()).questions() == message.questions()
}

test "thousands of groups are edited and cut down, on either side of a pointer's reach" {
  var message = asking("ex", 65_535), items = [Item { part: 0, owner: ["ex"], kind: 1 }].list()
  for i in 0..2700 {
    owner: List<Text> = ["h{i % 1000}", "z{i % 7}", "ex"]
    items.push(Item { part: 3, owner, kind: 5, ttl: u32(i), names: [["t{i / 2}", "ex"]] })
    record = Record.cname(Name(owner.join(".")), u32(i), Name("t{i / 2}.ex"))
    expect message.add(:additional, [record], :optional(i % 10)) == []
  }

  expect message.remove(:additional, 0) == []
  items.remove(1)
  expect message.rename_question(0, Name("other")) == []
  items[0].owner = ["other"]
  expect message.bytes().size > 60_000 and plain.read_items(message.bytes()) == items

  for limit in [50_000, 16_385, 16_384, 512] {
    dropped = Set.of(message.set_limit(limit).map(left_out => left_out.records[0].ttl))
    items.retain(item => item.part == 0 or not dropped.has(item.ttl))
    expect message.bytes()[4..] == plain.write(items)[4..]

    // No record takes 40 bytes, so a gap that large would mean that one was dropped in vain.
    expect limit - 40 < message.bytes().size <= limit
  }

  // The first 20 of the highest priority are left, and one with a short name that fills the gap.
  expect items[1..].map(item => Int(item.ttl)) == [8] + List.filled_by(20, i => 10 * i + 9)
}

// Offers far too much to each of 60 small messages, and returns how many bytes they have in the
// end.
fn offer_too_much(need: Need, is_in_names: Bool) -> Size {
  records = if is_in_names {
    List.filled_by(3000, i => address("{"a".repeat(63)}.".repeat(3) + "{i}"))
  } else {
    List.filled(50, filler(60_000))
  }

  var messages = List<Message>()
  for _ in 0..60 {
    var message = Message(0, 0, 512)
    _ = message.add(:answer, records, need) catch NoRoom(_) { [] }
    messages.push(message)
  }

  messages.sum(message => message.bytes().size)
}

test "a message doesn't hold on to the memory of an edit that was too large" {
  (need, is_in_names) = (each(Need.required, Need.optional(0)), each(false, true))
  limits = tasks.Limits { memory: 24 << 20 }
  expect tasks.isolated(limits: limits, () => offer_too_much(need, is_in_names)) == 60 * 12
}

test "a pointer is found at the end of the longest list of HIP servers" {
  roots = List.filled(65_512, u8(0))
  var message = Message(0, 0, 65_535)
  expect message.add(:answer, [Record(Name("."), 55, 0, roots)], :required) == []
  expect Message.parse(message.bytes()).bytes() == message.bytes()

  var packet = copy message.bytes()
  packet.store_be16(65_533, 0xc00c)
  expect Message.parse(packet) fails Malformed.bad_pointer(65_533)
}

test "a referral is found after thousands of aliases between the longest names" {
  long = "A.".repeat(123)
  aliases = List.filled_by(500, i => alias("{i}.{long}", "{i + 1}.{long}"))
  var sent = Message(0, 0, 65_535)
  expect sent.add(:answer, aliases + List.filled(3800, aliases[0]), :required) == []
  expect sent.add(:answer, [alias("500.{long}", "w.shop")], :required) == []
  expect sent.add(:authority, [Record.ns(Name("shop"), 60, Name("n.shop"))], :required) == []
  expect sent.add(:additional, [address("n.shop")], :optional(0)) == []
  expect sent.bytes().size > 62_000
  expect Message.parse(sent.bytes()).need(:additional, 0) == :required
}
