// Brief replies, which leave out the extras. Those that need an extra are in lenders.tests.

import backnames { BadQuery, Name, NoRoom, Omitted, Question, Record, Transport }
import backnames/kinds
import ./samples {
  address, answer_with, asking, big, each_omitted, filler, full, opt, query, received, www,
  www_addresses,
}

// The report of the 14 extras in `full`: its name servers, and then the address of each.
fn extras() -> List<Omitted> {
  [Omitted { section: :authority, need: :optional(1), records: full().records(:authority) }]
    + each_omitted(:optional(0), full().records(:additional)[..13])
}

test "a brief reply has the answer and the OPT, of any need, and my message stays as it was" {
  var mine = full()
  mine.set_need(:additional, 13, each(:required, :optional(0)))
  reply = mine.reply_to(query([opt(4096)]), :udp, 1232, brief: true)
  expect reply.message.bytes().size == 364 and reply.message.limit() == 1232
  expect reply.message.id() == 9 and reply.message.flags() == 0x8180
  expect reply.message.questions() == mine.questions()
  expect reply.message.records(:answer) == www_addresses(20)
  expect reply.message.count(:authority) == 0 and reply.message.records(:additional) == [opt()]
  expect reply.left_out == extras() and reply.left_out.size == 14

  whole = mine.reply_to(query([opt(4096)]), :udp, 1232)
  expect whole.message.bytes().size == 796 and whole.left_out == []
}

test "a reply is as brief by TCP, and for a client that sent no OPT" {
  (transport, largest) = each((Transport.udp, 1232), (Transport.tcp, 65_535))
  reply = full().reply_to(query(), transport, largest, brief: true)
  expect reply.message.bytes().size == 353 and reply.message.flags() == 0x8180
  expect reply.left_out == extras()
}

test "a brief reply's question has the client's capitals, and its records their own" {
  reply = full().reply_to(query([opt(4096)], "wWw.ExAmPle.cOm"), :udp, 1232, brief: true)
  expect reply.message.bytes().size == 379 and reply.left_out == extras()
  expect reply.message.questions() == [Question { name: Name("wWw.ExAmPle.cOm"), kind: kinds.a }]
  expect reply.message.records(:answer) == www_addresses(20)
}

test "a brief reply is truncated or refused like any other" {
  asked = query([opt(512)])
  fitted = full().reply_to(asked, :udp, 1232, spare: 148, brief: true)
  expect fitted.message.bytes().size == 364 and fitted.message.flags() == 0x8180

  cut = full().reply_to(asked, :udp, 1232, spare: 149, brief: true)
  expect cut.message.bytes().size == 44 and cut.message.flags() == 0x8380
  expect cut.message.records(:additional) == [opt()]
  expect cut.left_out
    == [Omitted { section: :answer, need: :required, records: www_addresses(20) }] + extras()
  expect full().reply_to(asked, :udp, 1232, spare: 469, brief: true) fails NoRoom {
    needed: 513,
    limit: 512,
  }
}

test "an extra takes no room from a brief reply's answer, even if it's more important" {
  text = Record(Name(www), kinds.txt, 60, List.filled(200, u8(0)))
  var mine = asking(www, 1000)
  expect mine.add(:answer, www_addresses(20), :optional(0)) == []
  expect mine.add(:additional, [text], :optional(5)) == []

  usual = mine.reply_to(query(), :udp, 1232)
  expect usual.message.bytes().size == 245 and usual.message.records(:additional) == [text]
  expect usual.left_out
    == [Omitted { section: :answer, need: :optional(0), records: www_addresses(20) }]

  brief = mine.reply_to(query(), :udp, 1232, brief: true)
  expect brief.message.bytes().size == 353 and brief.message.records(:answer) == www_addresses(20)
  expect brief.left_out == each_omitted(:optional(5), [text])
}

test "with no extras a brief reply is whole, and a bad query is still refused" {
  reply = big().reply_to(query([opt(684)]), :udp, 1232, brief: true)
  expect reply.left_out == [] and reply.message.bytes()[2..] == big().bytes()[2..]
  expect full()
    .reply_to(query([], kind: kinds.aaaa), :udp, 1232, brief: true) fails BadQuery.other_questions
  expect full().reply_to(query([opt(), opt()]), :udp, 1232, brief: true) fails BadQuery.several_opts
}

test "a brief referral keeps its name servers and their glue" {
  servers = ["n.example.com", "n.other"].map(host => Record.ns(Name("example.com"), 60, Name(host)))
  mine = received([], servers, [address("n.other"), address("n.example.com")], www)
  reply = mine.reply_to(query(), :udp, 1232, brief: true)
  expect reply.message.flags() == 0x8180 and reply.message.records(:authority) == servers
  expect reply.message.records(:additional) == [address("n.example.com")]
  expect reply.left_out == each_omitted(:optional(0), [address("n.other")])
}

test "a brief reply keeps an OPT's whole group, unless the OPT is misplaced or taken out" {
  var mine = asking(www)
  expect mine.add(:authority, [opt()], :optional(9)) == []
  expect mine.add(:additional, [address("a"), opt(), address("b")], :optional(3)) == []
  misplaced = Omitted { section: :authority, need: :optional(9), records: [opt()] }

  reply = mine.reply_to(query([opt()]), :udp, 1232, brief: true)
  expect reply.message.records(:additional) == mine.records(:additional)
  expect reply.left_out == [misplaced]
  expect mine.reply_to(query(), :udp, 1232, brief: true).left_out == [
    misplaced,
    Omitted { section: :additional, need: :optional(3), records: [address("a"), address("b")] },
  ]
}

test "an optional group whose OPT is taken out is an extra" {
  var mine = answer_with([])
  expect mine.add(:additional, [opt(), address("ns.example.com")], :optional(0)) == []

  plain = mine.reply_to(query(), :udp, 1232, brief: true)
  expect plain.message.bytes().size == 49
  expect plain.left_out == each_omitted(:optional(0), [address("ns.example.com")])

  extended = mine.reply_to(query([opt()]), :udp, 1232, brief: true)
  expect extended.message.bytes().size == 79 and extended.left_out == []
}

test "the extras and the groups that had no room are reported in one order" {
  var mine = asking(www, 2000)
  expect mine.add(:answer, [filler(600)], :optional(9)) == []
  expect mine.add(:additional, [address("a"), address("b")], :optional(1)) == []
  expect mine.insert(:additional, 1, [opt(), filler(600)], :optional(2)) == []
  expect mine.insert(:additional, 2, [address("c")], :optional(3)) == []

  reply = mine.reply_to(query([opt(512)]), :udp, 1232, brief: true)
  expect reply.message.bytes().size == 33 and reply.message.flags() == 0x8180
  expect reply.left_out == [
    Omitted { section: :answer, need: :optional(9), records: [filler(600)] },
    Omitted { section: :additional, need: :optional(1), records: [address("a"), address("b")] },
    Omitted { section: :additional, need: :optional(2), records: [opt(), filler(600)] },
    Omitted { section: :additional, need: :optional(3), records: [address("c")] },
  ]
}
