import backnames { BadIndex, Name, NoRoom, Question, Record }
import codec
import backnames/kinds
import ./plain
import ./samples { address, alias, asking, filler }

test "a removed record's endings go to their next users" {
  var message = asking("q")
  expect message.add(
    :answer,
    ["a.b.c", "c", "x.b.c", "a.b.c"].map(owner => address(owner)),
    :required,
  ) == []
  expect message.remove(:answer, 0) == []
  rest = "000100010000003c0004c0000201"
  expect codec.hex(message.bytes()[19..]) == "016300{rest}01780162c013{rest}0161c026{rest}"
}

test "an ending in a removed record's data is handed on too" {
  var message = asking("w.ex")
  expect message.add(
    :answer,
    [alias("w.ex", "cdn.net"), address("cdn.net"), address("cdn.net", 2)],
    :required,
  ) == []
  expect message.remove(:answer, 0) == []
  expect plain.read_items(message.bytes()).map(item => item.owner.join("."))
    == ["w.ex", "cdn.net", "cdn.net"]
}

test "a rename changes one name, and not those that pointed into it" {
  var message = asking("w.ex")
  expect message.add(:answer, [alias("a.old", "b.a.old"), address("a.old")], :required) == []
  expect message.rename(:answer, 0, Name("a.new")) == []
  expect message.rename_question(0, Name("old")) == []
  expect message.records(:answer) == [alias("a.new", "b.a.old"), address("a.old")]
  expect plain.read_items(message.bytes()).map(item => item.owner.join("."))
    == ["old", "a.new", "a.old"]
}

test "an inserted record takes over an ending from a later one" {
  var message = asking("q")
  expect message.add(:additional, [address("host.ex")], :required) == []
  size = message.bytes().size
  expect message.insert(:answer, 0, [address("host.ex")], :required) == []
  expect message.bytes().size == size + 16
}

test "an ending that's pushed out of reach is spelled out by every user, and shared on its return" {
  var message = asking("q", 65_535)
  expect message.add(:additional, [address("host.ex"), address("host.ex")], :required) == []
  before = copy message.bytes()

  // The first owner moves to offset 16,384.
  expect message.add(:answer, [filler(16_384 - 19 - 11)], :required) == []
  expect message.bytes().size == 16_384 + 2 * (9 + 14)
  expect message.replace(:answer, 0, filler(16_383 - 19 - 11)) == []
  expect message.bytes().size == 16_383 + (9 + 14) + (2 + 14)
  expect message.remove(:answer, 0) == []
  expect message.bytes() == before
}

test "a removal that would make the message too large is refused" {
  var message = asking("q", 17_000)
  long = address("a".repeat(63))
  expect message.add(
    :answer,
    [long, filler(16_500), long, long, long, long, long, long, long, long],
    :required,
  ) == []
  before = copy message.bytes()
  expect message.remove(:answer, 0) fails NoRoom { needed: 17_162, limit: 17_000 }
  expect message.bytes() == before
}

test "an index outside its section is refused" {
  var message = asking("q")
  expect message.add(:answer, [address("a")], :required) == []
  expect message.add(:authority, [address("b")], :required) == []
  index = each(-1, 1, Int.max_value())
  expect message.remove(:answer, index) fails BadIndex { index, count: 1 }
  expect message.rename(:answer, index, Name("c")) fails BadIndex { index, count: 1 }
  expect message.rename_question(index, Name("c")) fails BadIndex { index, count: 1 }
  expect message.replace(:answer, index, address("c")) fails BadIndex { index, count: 1 }
  expect message.insert(:additional, index, [address("c")], :required) fails BadIndex {
    index,
    count: 0,
  }
}

test "a rename changes the question that it names" {
  var message = asking("a")
  for name in ["b", "c"] {
    expect message.add_question(Question { name: Name(name), kind: 1 }) == []
  }

  expect message.rename_question(1, Name("x.c")) == []
  expect message.questions().map(question => "{question.name}") == ["a", "x.c", "c"]
}

test "both names in a record's data outlast thousands of renames" {
  var message = asking("q")
  data = concat([Name("n.ex").wire, Name("h.other").wire, [u8(7); 20]])
  zone = Record(Name("ex"), kinds.soa, 5, data)
  expect message.add(:authority, [zone], :required) == []
  for number in 0..3000 {
    expect message.rename_question(0, Name("q{number}.other")) == []
    expect message.records(:authority) == [zone]
  }

  expect plain.read_items(message.bytes())[1].names.map(name => name.join("."))
    == ["n.ex", "h.other"]
}
