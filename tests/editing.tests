import backnames { BadIndex, Name, NoRoom }
import codec
import ./plain
import ./samples { address, alias, asking, filler }

test "a removed record's endings go to their next users" {
  var message = asking("q")
  message.add(:answer, ["a.b.c", "c", "x.b.c", "a.b.c"].map(owner => address(owner)))
  message.remove(:answer, 0)
  rest = "000100010000003c0004c0000201"
  expect codec.hex(message.bytes()[19..]) == "016300{rest}01780162c013{rest}0161c026{rest}"
}

test "an ending in a removed record's data is handed on too" {
  var message = asking("w.ex")
  message.add(:answer, [alias("w.ex", "cdn.net"), address("cdn.net"), address("cdn.net", 2)])
  message.remove(:answer, 0)
  expect plain.read_items(message.bytes()).map(item => item.owner.join("."))
    == ["w.ex", "cdn.net", "cdn.net"]
}

test "a rename changes one name, and not those that pointed into it" {
  var message = asking("w.ex")
  message.add(:answer, [alias("a.old", "b.a.old"), address("a.old")])
  message.rename(:answer, 0, Name("a.new"))
  message.rename_question(0, Name("old"))
  expect message.records(:answer) == [alias("a.new", "b.a.old"), address("a.old")]
  expect plain.read_items(message.bytes()).map(item => item.owner.join("."))
    == ["old", "a.new", "a.old"]
}

test "an inserted record takes over an ending from a later one" {
  var message = asking("q")
  message.add(:additional, [address("host.ex")])
  size = message.bytes().size
  message.insert(:answer, 0, [address("host.ex")])
  expect message.bytes().size == size + 16
}

test "an ending that's pushed out of reach is spelled out by every user, and shared on its return" {
  var message = asking("q", 65_535)
  message.add(:additional, [address("host.ex"), address("host.ex")])
  before = copy message.bytes()

  // The first owner moves to offset 16,384.
  message.add(:answer, [filler(16_384 - 19 - 11)])
  expect message.bytes().size == 16_384 + 2 * (9 + 14)
  message.replace(:answer, 0, filler(16_383 - 19 - 11))
  expect message.bytes().size == 16_383 + (9 + 14) + (2 + 14)
  message.remove(:answer, 0)
  expect message.bytes() == before
}

test "a removal that would make the message too large is refused" {
  var message = asking("q", 17_000)
  long = address("a".repeat(63))
  message.add(:answer, [long, filler(16_500), long, long, long, long, long, long, long, long])
  before = copy message.bytes()
  expect message.remove(:answer, 0) fails NoRoom { needed: 17_162, limit: 17_000 }
  expect message.bytes() == before
}

test "an index outside its section is refused" {
  var message = asking("q")
  message.add(:answer, [address("a")])
  message.add(:authority, [address("b")])
  index = each(-1, 1, Int.max_value())
  expect message.remove(:answer, index) fails BadIndex { index, count: 1 }
  expect message.rename(:answer, index, Name("c")) fails BadIndex { index, count: 1 }
  expect message.rename_question(index, Name("c")) fails BadIndex { index, count: 1 }
  expect message.replace(:answer, index, address("c")) fails BadIndex { index, count: 1 }
  expect message.insert(:additional, index, [address("c")]) fails BadIndex { index, count: 0 }
}
