// Short ways to make records and messages for the other tests.

import backnames { Limit, Message, Name, Need, Omitted, Question, Record }
import codec
import backnames/kinds

// Decodes hex, which may have spaces in it.
pub fn hex(text: Str) -> List<u8> { codec.from_hex(text.replace(" ", "")) else panic("bad hex") }

pub fn address(owner: Str, host: u8 = 1) -> Record { Record.a(Name(owner), 60, [192, 0, 2, host]) }

pub fn alias(owner: Str, target: Str) -> Record { Record.cname(Name(owner), 60, Name(target)) }

// A record that takes 11 bytes more than `size`, and shares no ending.
pub fn filler(size: Size) -> Record { Record(Name("."), kinds.txt, 0, List.filled(size, u8(0xc0))) }

// Returns the message as a relay would get it, with no trace of the groups that it was built with.
pub fn received(
  answer: [Record],
  authority: [Record],
  additional: [Record],
  asked: Str = "w.ex",
  kind: u16 = kinds.a,
  flags: u16 = 0x8180,
) -> Message {
  var message = Message(1, flags, 65_535)
  expect message.add_question(Question { name: Name(asked), kind }) == []
  expect message.add(:answer, answer, :required) == []
  expect message.add(:authority, authority, :required) == []
  expect message.add(:additional, additional, :required) == []
  Message.parse(message.bytes())
}

// An OPT record has its sender's largest size in place of a class. This one takes 11 bytes, and
// those of its options.
pub fn opt(size: u16 = 1232, ttl: u32 = 0, options: [u8] = []) -> Record {
  Record(Name("."), kinds.opt, ttl, options, class: size)
}

pub const www = "www.example.com"

pub fn www_addresses(count: u8) -> List<Record> { List.filled_by(count, i => address(www, u8(i))) }

// An answer of 49 bytes with one address, and then these additional records.
pub fn answer_with(additional: [Record]) -> Message {
  received([address(www)], [], additional, www)
}

// An answer of 796 bytes, with 20 addresses, 13 name servers, an address for each, and an OPT.
pub fn full(kind: u16 = kinds.a, flags: u16 = 0x8180) -> Message {
  hosts = List.filled_by(13, i => "{Char(u8('a' + i))}.gtld-servers.net")
  servers = hosts.map(host => Record.ns(Name("example.com"), 60, Name(host)))
  received(www_addresses(20), servers, hosts.map(host => address(host)) + [opt()], www, kind, flags)
}

// An answer of 684 bytes, none of which is optional.
pub fn big() -> Message { received(www_addresses(40), [], [opt()], www) }

// A message to build on, which has just one question.
pub fn asking(name: Str, limit: Limit = 512) -> Message {
  var message = Message(0x1234, 0x8180, limit)
  expect message.add_question(Question { name: Name(name), kind: kinds.a }) == []
  message
}

// Returns a client's query as a relay would get it. Its id is 9.
pub fn query_of(questions: [Question], additional: [Record] = []) -> Message {
  var message = Message(9, 0x0100, 65_535)
  for question in questions { expect message.add_question(question) == [] }
  expect message.add(:additional, additional, :required) == []
  Message.parse(message.bytes())
}

// The same, with one question.
pub fn query(
  additional: [Record] = [],
  name: Str = www,
  kind: u16 = kinds.a,
  class: u16 = 1,
) -> Message {
  query_of([Question { name: Name(name), kind, class }], additional)
}

// The report of these records, if each is an additional group of its own.
pub fn each_omitted(need: Need, records: [Record]) -> List<Omitted> {
  records.map(record => Omitted { section: :additional, need, records: [record] })
}
