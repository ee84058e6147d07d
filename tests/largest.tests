// Messages that are as large as the format allows.

import backnames { Malformed, Message, Name, Need, NoRoom, Omitted, Question, Record }
import ./plain { Item }
import ./samples { address, alias, asking, filler, opt, query, query_of, received }

test "one record can fill 65,535 bytes" {
  var message = Message(0, 0, 65_535)
  expect message.add(:answer, [filler(65_513)], :required) fails NoRoom {
    needed: 65_536,
    limit: 65_535,
  }

  expect message.add(:answer, [filler(65_512)], :required) == []
  expect Message.parse(message.bytes()).records(:answer) == [filler(65_512)]
}

test "so can 13,104 questions" {
  var message = Message(0, 0, 65_535)
  question = Question { name: Name.root(), kind: 1 }
  for _ in 0..13_104 { expect message.add_question(question) == [] }
  expect message.add_question(question) fails NoRoom { needed: 65_537, limit: 65_535 }
  expect message.rename_question(0, Name("ab")) == [] and message.bytes().size == 65_535
  expect Message.parse(message.bytes()).questions() == message.questions()
}

test "thousands of groups are edited and cut down, on either side of a pointer's reach" {
  var message = asking("ex", 65_535), items = [Item { part: 0, owner: ["ex"], kind: 1 }].list()
  for i in 0..2700 {
    owner: List<Text> = ["h{i % 1000}", "z{i % 7}", "ex"]
    items.push(Item { part: 3, owner, kind: 5, ttl: u32(i), names: [["t{i / 2}", "ex"]] })
    record = Record.cname(Name(owner.join(".")), u32(i), Name("t{i / 2}.ex"))
    expect message.add(:additional, [record], :optional(i % 10)) == []
  }

  expect message.remove(:additional, 0) == []
  items.remove(1)
  expect message.rename_question(0, Name("other")) == []
  items[0].owner = ["other"]
  expect message.bytes().size > 60_000 and plain.read_items(message.bytes()) == items

  for limit in [50_000, 16_385, 16_384, 512] {
    dropped = Set.of(message.set_limit(limit).map(left_out => left_out.records[0].ttl))
    items.retain(item => item.part == 0 or not dropped.has(item.ttl))
    expect message.bytes()[4..] == plain.write(items)[4..]

    // No record takes 40 bytes, so a gap that large would mean that one was dropped in vain.
    expect limit - 40 < message.bytes().size <= limit
  }

  // The first 20 of the highest priority are left, and one with a short name that fills the gap.
  expect items[1..].map(item => Int(item.ttl)) == [8] + List.filled_by(20, i => 10 * i + 9)
}

test "a pointer is found at the end of the longest list of HIP servers" {
  roots = List.filled(65_512, u8(0))
  var message = Message(0, 0, 65_535)
  expect message.add(:answer, [Record(Name("."), 55, 0, roots)], :required) == []
  expect Message.parse(message.bytes()).bytes() == message.bytes()

  var packet = copy message.bytes()
  packet.store_be16(65_533, 0xc00c)
  expect Message.parse(packet) fails Malformed.bad_pointer(65_533)
}

test "a referral is found after thousands of aliases between the longest names" {
  long = "A.".repeat(123)
  aliases = List.filled_by(500, i => alias("{i}.{long}", "{i + 1}.{long}"))
  var sent = Message(0, 0, 65_535)
  expect sent.add(:answer, aliases + List.filled(3800, aliases[0]), :required) == []
  expect sent.add(:answer, [alias("500.{long}", "w.shop")], :required) == []
  expect sent.add(:authority, [Record.ns(Name("shop"), 60, Name("n.shop"))], :required) == []
  expect sent.add(:additional, [address("n.shop")], :optional(0)) == []
  expect sent.bytes().size > 62_000
  expect Message.parse(sent.bytes()).need(:additional, 0) == :required
}

// Returns the message's questions as a client might ask them.
fn in_capitals(message: Message) -> List<Question> {
  message.questions()
    .map(question => Question { ..question, name: Name(question.name.text().upper_ascii()) })
}

test "a reply can have 13,104 questions" {
  var message = Message(0, 0, 65_535)
  for kind in 0..13_104 {
    expect message.add_question(Question { name: Name.root(), kind: u16(kind) }) == []
  }

  asked = query_of(in_capitals(message))
  expect message.reply_to(asked, :tcp, 65_535, spare: 3).message.bytes()[4..]
    == message.bytes()[4..]
  expect message.reply_to(asked, :udp, 65_535, spare: 65_535) fails NoRoom {
    needed: 65_532 + 65_535,
    limit: 512,
  }
}

test "a client's capitals can take a reply past 65,535 bytes" {
  var message = asking("www.example.com", 65_535)
  need = each(Need.required, Need.optional(0))
  records = [address("www.example.com"), filler(65_475)]
  expect message.add(:answer, records, need) == [] and message.bytes().size == 65_535

  reply = message.reply_to(query_of(in_capitals(message)), :tcp, 65_535)
  expect reply.left_out == [Omitted { section: :answer, need, records }]
  expect reply.message.flags() == if need == :required { 0x8380 } else { 0x8180 }
}

test "a truncated reply can keep thousands of OPT groups, and report thousands of others" {
  var message = asking("ex", 65_535)
  for i in 0..2975 {
    expect message.add(:additional, [opt(u16(i))], :required) == []
    expect message.add(:additional, [filler(0)], :required) == []
  }

  asked = query_of(in_capitals(message), [opt(40_000)])
  reply = message.reply_to(asked, :udp, 65_535)
  expect reply.message.records(:additional) == List.filled_by(2975, i => opt(u16(i)))
  expect reply.left_out.size == 2975 and reply.message.flags() == 0x8380
}

test "thousands of sets of name servers are optional beside an answer" {
  servers = List.filled_by(3200, i => Record.ns(Name("{i}.ex"), 60, Name("ex")))
  message = received([address("w.ex")], servers, [])
  expect message.bytes().size > 59_000
  reply = message.reply_to(query_of(in_capitals(message)), :udp, 1232)
  expect reply.message.flags() == 0x8180 and reply.left_out.all(group => group.need == :optional(1))
  expect reply.message.records(:authority) + reply.left_out.flat_map(group => group.records)
    == servers
}

test "a brief reply can leave out thousands of extras, from between thousands of OPT groups" {
  var message = asking("ex", 65_535)
  for i in 0..2975 {
    expect message.add(:additional, [opt(u16(i))], :optional(0)) == []
    expect message.add(:additional, [filler(0)], :optional(1)) == []
  }

  asked = query_of(in_capitals(message), [opt()])
  count = each(1000, 2975)
  reply = message.reply_to(asked, :tcp, 20 + 11 * count, brief: true)
  expect reply.message.records(:additional) == List.filled_by(count, i => opt(u16(i)))
  expect reply.message.flags() == 0x8180 and reply.left_out.size == 2 * 2975 - count
  expect reply.left_out.flat_map(group => group.records)
    == List.filled(count, filler(0)) + message.records(:additional)[2 * count..]
}

// Returns subnets of five bytes, which are numbered from `first`.
fn subnets(first: Int, count: Size, scope: u8) -> List<u8> {
  numbers = List.filled_by(count, i => first + i)
  numbers.flat_map(
    number => [u8(0), 8, 0, 5, 0, 1, u8(number / 256), scope, u8(number % 256)].list()
  )
}

test "thousands of my options are matched with thousands of the client's" {
  mine = received([], [], [opt(options: subnets(0, 7277, 24))], "ex")
  asked = query([opt(options: subnets(4000, 7277, 0))], "ex")
  expect mine.bytes().size == 65_524
  expect mine.reply_to(asked, :tcp, 65_535).message.records(:additional)
    == [opt(options: subnets(4000, 3277, 24))]
}
