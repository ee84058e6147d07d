import backnames { Message, Name, NoRoom, Question, Record }
import codec
import backnames/kinds
import ./samples { address, alias, asking, filler }

test "an empty message is its header" {
  var message = Message(0x1234, 0x0100, 12)
  expect codec.hex(message.bytes()) == "123401000000000000000000"
  message.set_id(7)
  message.set_flags(0x8183)
  expect codec.hex(message.bytes()) == "000781830000000000000000"
  expect (message.id(), message.flags(), message.limit()) == (7, 0x8183, 12)
}

test "owners and data point to earlier endings" {
  var message = asking("w.ex")
  expect message.add(:answer, [alias("w.ex", "c.ex"), address("c.ex")], :required) == []
  expect codec.hex(message.bytes())
    == "123481800001000200000000"
      + "01770265780000010001"
      + "c00c000500010000003c00040163c00e"
      + "c022000100010000003c0004c0000201"
}

test "a name in a newer type's data is spelled out, and nothing points into it" {
  var message = asking("ex")
  service = Record(Name("ex"), kinds.srv, 0, concat([[u8(0); 6], Name("s.ex").wire]))
  expect message.add(:answer, [service, address("s.ex")], :required) == []
  expect codec.hex(message.bytes()[20..])
    == "c00c0021000100000000000c000000000000017302657800" + "0173c00c000100010000003c0004c0000201"
}

test "sections can be filled in any order, and read back" {
  mail = Record.mx(Name("ex"), 5, 10, Name("Mail.ex"))
  zone =
    Record(Name("ex"), kinds.soa, 5, concat([Name("n.ex").wire, Name("h.n.ex").wire, [u8(7); 20]]))
  question = Question { name: Name("ex"), kind: kinds.mx }
  var message = Message(1, 0, 512)
  expect message.add(:additional, [address("mail.ex")], :required) == []
  expect message.add(:authority, [zone], :required) == []
  expect message.add(:answer, [mail], :required) == []
  expect message.add_question(question) == []
  expect message.questions() == [question]
  expect message.records(:answer) == [mail] and message.records(:authority) == [zone]
  expect message.record(:additional, 0) == address("mail.ex")
  expect message.count(:authority) == 1 and message.kind(:authority, 0) == kinds.soa
  expect message.record(:answer, each(-1, 1)) is none and message.kind(:answer, 1) is none
}

test "a message can fill its limit exactly, and a refusal leaves no trace" {
  var message = asking("ex", 38)
  before = copy message.bytes()
  expect message.add(:answer, [address("a.ex"), filler(0)], :required) fails NoRoom {
    needed: 49,
    limit: 38,
  }

  expect message.bytes() == before
  expect message.add(:answer, [address("a.ex")], :required) == []
  expect codec.hex(message.bytes()[20..]) == "0161c00c000100010000003c0004c0000201"
}

test "every bit of a type, a class and a time to live is kept" {
  var message = Message(0, 0, 512)
  question = Question { name: Name.root(), kind: 0xfffe, class: 0xfffd }
  record = Record(Name.root(), 0xfffc, 0xffff_fffa, [], class: 0xfffb)
  expect message.add_question(question) == [] and message.add(:answer, [record], :required) == []
  expect codec.hex(message.bytes()[12..]) == "00fffefffd" + "00fffcfffbfffffffa0000"
  parsed = Message.parse(message.bytes())
  expect parsed.questions() == [question] and parsed.records(:answer) == [record]
}
