// Edits and brief replies where a group lends a name to records beyond a pointer's reach, so that
// the message would be larger without it.

import backnames { LeftOut, Message, Name, Need, Omitted, Record, Section, Transport }
import backnames/kinds
import ./samples { address, asking, filler, full, opt, query, received, www }

fn long_named(letter: Str) -> Record { address(letter.repeat(63)) }

// Each letter has a record of priority 0 that spells a long name out within a pointer's reach. That
// lends the name to 60 users beyond it, which would take 3,780 more bytes without it.
fn with_lenders(letters: [Str], users_need: Need) -> Message {
  var message = asking("q", 20_000)
  expect message.add(:authority, [filler(16_400)], :required) == []
  for letter in letters {
    expect message.add(:answer, [long_named(letter)], :optional(0)) == []
    expect message.add(:additional, List.filled(60, long_named(letter)), users_need) == []
  }

  message
}

test "a group that can't fit leaves those that borrow a name alone" {
  var message = with_lenders(["a", "b"], each(:optional(9), :required))
  before = copy message.bytes()
  (priority, records) = (each(-1, 5, 10), [filler(each(5000, 65_535))])
  section = each(Section.answer, Section.additional)
  expect message.insert(section, 0, records, :optional(priority))
    == [LeftOut { section, priority, records }]
  expect message.bytes() == before
}

test "lesser groups go before one that borrows a name, and its lender stays" {
  var message = with_lenders(["a", "b"], each(:optional(9), :required))
  before = copy message.bytes()
  priority = each(-1, 5)
  for host in 0..3 {
    expect message.add(:additional, [address("q", u8(host))], :optional(priority)) == []
  }

  expect message.set_limit(before.size) == List.filled_by(3, host => LeftOut {
    section: :additional,
    priority,
    records: [address("q", u8(host))],
  })

  expect message.bytes() == before
}

// Without the extra, each record beyond a pointer's reach has to spell the long name out. With an
// OPT in their group, even a truncated reply would be too large.
test "an extra that lends a name goes, unless the rest wouldn't fit without it" {
  borrower = address("a".repeat(63))
  opts = List.filled(each(0, 1), opt())
  var message = asking("ex", 65_535)
  expect message.add(:authority, [borrower], :optional(0)) == []
  required = opts + [filler(16_400)] + List.filled(60, borrower)
  expect message.add(:additional, required, :required) == []
  asked = query(opts, "ex")

  roomy = message.reply_to(asked, :tcp, 65_535, brief: true)
  expect roomy.left_out
    == [Omitted { section: :authority, need: :optional(0), records: [borrower] }]
  expect roomy.message.bytes().size == 21_171 + 11 * opts.size

  tight = message.reply_to(asked, :tcp, 20_000, brief: true)
  expect tight.left_out == [] and tight.message.bytes()[2..] == message.bytes()[2..]
}

// Its one extra is a TXT record, which lends a long name to some glue beyond a pointer's reach.
fn lending_referral(borrowers: Size) -> Message {
  host = "h".repeat(60) + ".sub.example.com"
  additional = [Record(Name(host), kinds.txt, 60, [1, 'x'])].list()
    + List.filled(1030, address("ns.sub.example.com"))
    + List.filled(borrowers, address(host))
  server = Record.ns(Name("sub.example.com"), 60, Name("ns.sub.example.com"))
  received([], [server], additional, "www.sub.example.com")
}

test "a brief reply that would be truncated is the full one, if that fits" {
  mine = lending_referral(700)
  (opts, transport) = each((List<Record>(), Transport.tcp), ([opt(65_535)].list(), Transport.udp))
  asked = query(opts, "www.sub.example.com")
  reply = mine.reply_to(asked, transport, each(65_535, 27_809), brief: true)
  expect reply.message.bytes().size == 27_809 and reply.message.flags() == 0x8180
  expect reply.message.bytes()[2..] == mine.bytes()[2..] and reply.left_out == []
}

test "it's still truncated if neither fits, and still brief if it can be" {
  asked = query([], "www.sub.example.com")
  cut = lending_referral(700).reply_to(asked, :tcp, 27_808, brief: true)
  expect cut.message.bytes().size == 37 and cut.message.flags() == 0x8380 and cut.left_out.size == 4

  mine = lending_referral(600)
  brief = mine.reply_to(asked, :tcp, 65_535, brief: true)
  expect brief.message.bytes().size == 62_734 and brief.message.flags() == 0x8180
  expect brief.left_out == [
    Omitted { section: :additional, need: :optional(0), records: mine.records(:additional)[..1] },
  ]
}

test "the full reply that stands in for a brief one leaves the spare bytes free" {
  (mine, asked) = (lending_referral(700), query([], "www.sub.example.com"))
  whole = mine.reply_to(asked, :tcp, 27_909, spare: 100, brief: true)
  expect whole.message.bytes()[2..] == mine.bytes()[2..] and whole.left_out == []
  expect whole.message.bytes().size == 27_809 and whole.message.limit() == 27_909

  cut = mine.reply_to(asked, :tcp, 27_909, spare: 101, brief: true)
  expect cut.message.bytes().size == 37 and cut.message.flags() == 0x8380 and cut.left_out.size == 4
}

test "it keeps the other extras too, if they fit" {
  var mine = lending_referral(700)
  expect mine.add(:additional, [filler(100)], :optional(-1)) == []
  asked = query([], "www.sub.example.com")
  whole = mine.reply_to(asked, :tcp, 27_920, brief: true)
  expect whole.message.bytes()[2..] == mine.bytes()[2..] and whole.left_out == []
  expect whole.message.bytes().size == 27_920

  tight = mine.reply_to(asked, :tcp, 27_919, brief: true)
  expect tight.message.bytes().size == 27_809 and tight.message.flags() == 0x8180
  expect tight.left_out
    == [Omitted { section: :additional, need: :optional(-1), records: [filler(100)] }]
}

test "as the room shrinks, a brief reply gives way to the full one, and that to a truncated one" {
  borrower = Record(Name("n".repeat(63)), kinds.txt, 60, [])
  required = [filler(16_340), borrower, borrower, borrower]
  var mine = received([], [], [], "www.example.com")
  expect mine.add(:authority, [borrower], :optional(0)) == []
  expect mine.add(:additional, required, :required) == []
  groups = [
    Omitted { section: :authority, need: :optional(0), records: [borrower] },
    Omitted { section: :additional, need: :required, records: required },
  ]

  (largest, size, flags, missing) = each(
    (16_609, 16_609, 0x8180, 1),
    (each(16_608, 16_495), 16_495, 0x8180, 0),
    (16_494, 33, 0x8380, 2),
  )
  reply = mine.reply_to(query(), :tcp, largest, brief: true)
  expect reply.message.bytes().size == size and reply.message.flags() == flags
  expect reply.left_out == groups[..missing]
}
