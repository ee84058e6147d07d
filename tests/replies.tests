// Full and truncated replies. Brief ones are in brief.tests.

import backnames { BadQuery, LeftOut, Name, NoRoom, Omitted, Question, Record, Section, Transport }
import backnames/kinds
import ./samples {
  address, answer_with, asking, big, each_omitted, filler, full, opt, query, query_of, received,
  www, www_addresses,
}

test "a client with room for everything gets it, under its own id" {
  reply = full().reply_to(query([opt(4096)]), :udp, 1232)
  expect reply.left_out == [] and reply.message.bytes().size == 796
  expect reply.message.limit() == 1232 and reply.message.id() == 9
  expect reply.message.flags() == 0x8180 and reply.message.bytes()[2..] == full().bytes()[2..]
}

test "a small client gets the answer and the addresses that fit, and my message stays as it was" {
  mine = full()
  (opts, client_opts, size) =
    each((List<Record>(), List<Record>(), 495), ([opt()].list(), [opt(100)].list(), 506))
  reply = mine.reply_to(query(client_opts), :udp, 1232)
  expect reply.message.bytes().size == size and reply.message.limit() == 512
  expect reply.message.flags() == 0x8180 and reply.message.records(:answer) == www_addresses(20)
  expect reply.message.count(:authority) == 0
  expect reply.message.records(:additional) == mine.records(:additional)[..7] + opts
  expect reply.left_out
    == [Omitted { section: :authority, need: :optional(1), records: mine.records(:authority) }]
      + each_omitted(:optional(0), mine.records(:additional)[7..13])
  expect mine.bytes().size == 796 and mine.id() == 1
}

test "by UDP the size is the smaller of mine and the client's, and by TCP it's mine" {
  (transport, additional, largest, size) = each(
    (Transport.udp, List<Record>(), 1232, 512),
    (Transport.udp, List<Record>(), 100, 100),
    (Transport.udp, [opt(each(0, 511, 512))].list(), 1232, 512),
    (Transport.udp, [address("a"), opt(513)].list(), 1232, 513),
    (Transport.udp, [opt(1233)].list(), 1232, 1232),
    (Transport.udp, [opt(65_535)].list(), 65_535, 65_535),
    (Transport.tcp, List<Record>(), 1232, 1232),
    (Transport.tcp, [opt(600)].list(), 65_535, 65_535),
  )
  expect asking(www, 33).reply_to(query(additional), transport, largest).message.limit() == size
}

test "a query's OPT only counts in its additional section" {
  var asked = query()
  expect asked.add(each(Section.answer, Section.authority), [opt(4096), opt(4096)], :required) == []
  expect asking(www).reply_to(asked, :udp, 1232).message.limit() == 512
}

test "an answer that just fits is whole" {
  reply = big().reply_to(query([opt(684)]), :udp, 1232)
  expect reply.left_out == [] and reply.message.bytes()[2..] == big().bytes()[2..]
}

test "the question has the client's capitals and the records their own, whatever my own limit" {
  var mine = big()
  expect mine.set_limit(each(684, 65_535)) == []
  reply = mine.reply_to(query([opt(699)], "wWw.ExAmPle.cOm"), :udp, 1232)
  expect reply.left_out == [] and reply.message.bytes().size == 699
  expect reply.message.questions() == [Question { name: Name("wWw.ExAmPle.cOm"), kind: kinds.a }]
  expect reply.message.records(:answer) == www_addresses(40)
}

test "the spare bytes are left free, and a later edit can use them" {
  var reply = full().reply_to(query([opt(895)]), :udp, 1232, spare: 100)
  expect reply.left_out == each_omitted(:optional(0), [address("m.gtld-servers.net")])
  expect reply.message.bytes().size == 780 and reply.message.limit() == 895
  expect reply.message.add(:additional, [filler(89)], :required) == []
  expect reply.message.bytes().size == 880
}

test "a reply keeps my groups and their needs, and a group that's added to it is a new one" {
  var mine = asking(www)
  expect mine.add(:additional, [address("a"), address("b")], :optional(7)) == []
  expect mine.insert(:additional, 1, [address("c")], :optional(7)) == []

  var reply = mine.reply_to(query(), :udp, 1232).message
  expect reply.add(:additional, [address("d")], :optional(7)) == []
  expect reply.need(:additional, 2) == :optional(7) and reply.remove_group(:additional, 0) == []
  expect reply.records(:additional) == [address("c"), address("d")]
}

test "a query with other questions is refused for that, before its OPT records are counted" {
  additional = List.filled(each(0..3), opt())
  asked = each(
    query(additional, kind: kinds.aaaa),
    query(additional, "mail.example.com"),
    query(additional, class: 3),
    query_of([], additional),
    query_of(full().questions().repeat(2), additional),
  )
  expect full().reply_to(asked, :udp, 1232) fails BadQuery.other_questions
}

test "several questions have to come in my order" {
  questions = ["a", "b", "c"].map(name => Question { name: Name(name), kind: kinds.a })
  mine = query_of(questions, [])
  expect mine.reply_to(mine, :udp, 512).message.questions() == questions
  expect mine.reply_to(
    query_of([questions[0], questions[2], questions[1]], []),
    :udp,
    512,
  ) fails BadQuery.other_questions
}

test "a query with two OPT records is refused, even by TCP" {
  expect full()
    .reply_to(query([opt(), opt()]), each(Transport.all), 1232) fails BadQuery.several_opts
}

test "a client that sent no OPT gets none, and isn't told" {
  reply = full().reply_to(query(), :tcp, each(785, 65_535))
  expect reply.left_out == [] and reply.message.bytes().size == 785
  expect reply.message.flags() == 0x8180
  expect reply.message.records(:additional) == full().records(:additional)[..13]
}

test "a client that sent an OPT gets mine as they are, or none if I have none" {
  opts = List.filled_by(each(0..3), i => opt(u16(600 + i), 0x8000))
  reply = received([], [], opts, www).reply_to(query([opt(4096)]), :udp, 1232)
  expect reply.message.records(:additional) == opts
}

test "taking my OPT records out leaves the rest of their groups, and those in other sections" {
  var mine = asking(www)
  expect mine.add(:answer, [opt(ttl: 0x0100_0000)], :required) == []
  expect mine.add(:additional, [opt(), address("a"), opt(), address("b")], :optional(3)) == []

  reply = mine.reply_to(query(), :udp, 1232)
  expect reply.left_out == [] and reply.message.flags() == 0x8180
  expect reply.message.records(:answer) == mine.records(:answer)
  expect reply.message.records(:additional) == [address("a"), address("b")]
  expect mine.reply_to(query(), :udp, 60).left_out
    == [Omitted { section: :additional, need: :optional(3), records: [address("a"), address("b")] }]
}

test "an extended response code becomes SERVFAIL for a client that can't be told it" {
  mine = received([], [], [opt(ttl: 0x0100_0000)], www, flags: 0x8187)
  plain = mine.reply_to(query(), :udp, 1232).message
  expect plain.bytes().size == 33 and plain.flags() == 0x8182

  extended = mine.reply_to(query([opt(1232)]), :udp, 1232).message
  expect extended.bytes().size == 44 and extended.flags() == 0x8187
}

test "an optional OPT that has no room is reported, and its extended response code is lost" {
  var mine = received([], [], [opt(ttl: 0x0100_0000)], www, flags: 0x8187)
  mine.set_need(:additional, 0, :optional(0))
  reply = mine.reply_to(query([opt(512)]), :udp, 1232, spare: 469, brief: each(false, true))
  expect reply.message.bytes().size == 33 and reply.message.flags() == 0x8187
  expect reply.left_out == each_omitted(:optional(0), [opt(ttl: 0x0100_0000)])
}

test "only the top byte of an OPT's time to live is a response code, in any of my OPT records" {
  bit = each(0..32)
  mine = received([], [], [opt(), opt(ttl: u32(1) << bit), opt()], www, flags: 0xffff)
  expect mine.reply_to(query(), :udp, 1232).message.flags()
    == if bit >= 24 { 0xfff2 } else { 0xffff }
}

test "an answer that's a byte too large is truncated, and reported as required" {
  asked = each(query([opt(683)]), query([opt(698)], "wWw.ExAmPle.cOm"))
  reply = big().reply_to(asked, :udp, 1232)
  expect reply.message.bytes().size == 44 and reply.message.flags() == 0x8380
  expect reply.message.id() == 9 and reply.message.questions() == asked.questions()
  expect reply.message.records(:additional) == [opt()]
  expect reply.left_out
    == [Omitted { section: :answer, need: :required, records: www_addresses(40) }]
}

test "a truncated reply has to leave the spare bytes free too" {
  reply = big().reply_to(query([opt(512)]), :udp, 1232, spare: 468).message
  expect reply.bytes().size == 44 and reply.limit() == 512 and reply.flags() == 0x8380

  spare = each(469, 500, 501, 512, 513, 65_535)
  expect big().reply_to(query([opt(512)]), :udp, 1232, spare: u16(spare)) fails NoRoom {
    needed: 44 + spare,
    limit: 512,
  }
}

test "so does a reply that's only a header" {
  empty = query_of([], [])
  expect empty.reply_to(empty, :udp, 512, spare: 500).message.bytes() == empty.bytes()
  expect empty.reply_to(empty, :udp, 512, spare: 501) fails NoRoom { needed: 513, limit: 512 }
}

test "a referral that doesn't fit is truncated, and never sent without its glue" {
  hosts = List.filled_by(8, i => Name("ns{i + 1}.shop.example.com"))
  servers = hosts.map(host => Record.ns(Name("shop.example.com"), 60, host))
  glue = hosts.flat_map(host => [Record.a(host, 60, [1; 4]), Record.aaaa(host, 60, [1; 16])].list())
  mine = received([], servers, glue, "www.shop.example.com")
  expect mine.bytes().size == 534

  reply = mine.reply_to(query([], "www.shop.example.com"), :udp, 1232)
  expect reply.message.bytes().size == 38 and reply.message.flags() == 0x8380
  expect reply.left_out
    == [Omitted { section: :authority, need: :required, records: servers }]
      + each_omitted(:required, glue)
}

test "a truncated reply keeps a required OPT's whole group, and no other" {
  var mine = asking(www, 1000)
  expect mine.add(:answer, [filler(600), opt()], :required) == []
  expect mine.add(:additional, [opt(1)], :optional(9)) == []
  expect mine.add(:additional, [address("a"), opt(2), address("b")], :required) == []
  expect mine.insert(:additional, 2, [address("c")], :optional(-1)) == []
  answer = Omitted { section: :answer, need: :required, records: [filler(600), opt()] }

  reply = mine.reply_to(query([opt(512)]), :udp, 1232)
  expect reply.message.records(:additional) == [address("a"), opt(2), address("b")]
  expect reply.left_out
    == [answer] + each_omitted(:optional(9), [opt(1)]) + each_omitted(:optional(-1), [address("c")])

  // Without its OPT, that group has no reason to stay.
  plain = mine.reply_to(query(), :udp, 1232)
  expect plain.message.bytes().size == 33
  expect plain.left_out
    == [
      answer,
      Omitted { section: :additional, need: :required, records: [address("a"), address("b")] },
    ] + each_omitted(:optional(-1), [address("c")])
}

test "a truncated reply can be SERVFAIL too" {
  mine = received(www_addresses(40), [], [opt(ttl: 0x0100_0000)], www, flags: 0x8187)
  expect mine.reply_to(query(), :udp, 1232).message.flags() == 0x8382
}

test "my own TC flag stays set, and doesn't cost any records" {
  reply = full(flags: 0x8380).reply_to(query([opt(4096)]), :udp, 1232)
  expect reply.message.flags() == 0x8380 and reply.message.bytes().size == 796
}

test "an edit and a reply report the same groups in the same order, even one that's split" {
  server = Record.ns(Name("example.com"), 60, Name("ns.example.com"))
  (pair, last) = ([address("a.example.com"), address("b.example.com")], address("c.example.com"))
  var mine = answer_with([])
  expect mine.add(:authority, [server], :optional(-1)) == []
  expect mine.add(:additional, pair, :optional(-5)) == []
  expect mine.insert(:additional, 1, [filler(100)], :optional(7)) == []
  expect mine.add(:additional, [last], :optional(-9)) == [] and mine.bytes().size == 231

  reply = mine.reply_to(query(), :udp, 90)
  expect reply.message.bytes().size == 84
  expect reply.left_out == [
    Omitted { section: :additional, need: :optional(-5), records: pair },
    Omitted { section: :additional, need: :optional(7), records: [filler(100)] },
  ]

  brief = mine.reply_to(query(), :udp, 90, brief: true)
  expect brief.message.bytes().size == 49
  expect brief.left_out
    == [Omitted { section: :authority, need: :optional(-1), records: [server] }]
      + reply.left_out
      + each_omitted(:optional(-9), [last])

  expect mine.set_limit(90) == [
    LeftOut { section: :additional, priority: -5, records: pair },
    LeftOut { section: :additional, priority: 7, records: [filler(100)] },
  ]
  expect mine.bytes().size == 84
}
