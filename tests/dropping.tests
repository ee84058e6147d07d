import backnames { LeftOut, Name, NoRoom, Question, Record }
import ./samples { address, asking, filler }

fn left_out(priority: Int, records: [Record]) -> LeftOut {
  LeftOut { section: :additional, priority, records }
}

// In these tests the header and the question take 19 bytes, and an address for "q" takes 16.
test "a required record pushes out the lowest priority, whole" {
  var message = asking("q", 19 + 3 * 16)
  pair = [address("q", 1), address("q", 2)]
  expect message.add(:additional, pair, :optional(1)) == []
  expect message.add(:additional, [address("q", 3)], :optional(2)) == []
  expect message.add(:answer, [address("q", 4)], :required) == [left_out(1, pair)]
  expect message.records(:additional) == [address("q", 3)]
  expect message.records(:answer) == [address("q", 4)] and message.flags() == 0x8180
}

test "of two equal priorities, the later in the message goes" {
  var message = asking("q", 19 + 16)
  priority = each(Int.min_value(), 0, Int.max_value())
  expect message.add(:additional, [address("q", 1)], :optional(priority)) == []
  expect message.add(:additional, [address("q", 2)], :optional(priority))
    == [left_out(priority, [address("q", 2)])]
  expect message.insert(:additional, 0, [address("q", 3)], :optional(priority))
    == [left_out(priority, [address("q", 1)])]
}

test "a group that can't fit doesn't push out lesser ones in vain" {
  var message = asking("q")
  expect message.add(:additional, [address("q")], :optional(1)) == []
  expect message.add(:additional, [filler(65_535)], :optional(9)) == [left_out(9, [filler(65_535)])]
  expect message.records(:additional) == [address("q")]
}

test "when required groups can't fit, nothing is dropped" {
  var message = asking("q", 19 + 2 * 16)
  expect message.add(:answer, [address("q")], :required) == []
  expect message.add(:additional, [address("q")], :optional(1)) == []
  before = copy message.bytes()
  expect message.add(:answer, [address("q"), address("q")], :required) fails NoRoom {
    needed: 67,
    limit: 51,
  }

  expect message.set_limit(34) fails NoRoom { needed: 35, limit: 34 }
  expect message.bytes() == before and message.limit() == 51
  expect message.set_limit(35) == [left_out(1, [address("q")])] and message.limit() == 35
}

test "dropping a group frees less when it hands on an ending" {
  var message = asking("q")
  long = address("a".repeat(40))
  expect message.add(:additional, [long], :optional(1)) == []
  expect message.add(:additional, [address("q")], :optional(2)) == []
  expect message.add(:additional, [long], :required) == []
  expect message.set_limit(message.bytes().size - 17)
    == [left_out(1, [long]), left_out(2, [address("q")])]
  expect message.records(:additional) == [long]
}

test "a rename can push out its own group, which is reported with the new name" {
  var message = asking("q", 19 + 2 * 16)
  expect message.add(:additional, [address("q", 1), address("q", 2)], :optional(1)) == []
  expect message.rename(:additional, 1, Name("a.q"))
    == [left_out(1, [address("q", 1), address("a.q", 2)])]
  expect message.count(:additional) == 0
}

test "two groups with the same records are both reported" {
  var message = asking("q")
  for host in [u8(1), 1, 2] {
    expect message.add(:additional, [address("q", host)], :optional(1)) == []
  }

  expect message.set_limit(19) == [u8(1), 1, 2].map(host => left_out(1, [address("q", host)]))
}

test "an empty group adds nothing" {
  var message = asking("q", 19)
  expect message.add(:answer, [], each(:required, :optional(0))) == []
  expect message.bytes().size == 19
}

test "a group that's split by another still acts as one" {
  var message = asking("q")
  pair = [address("q", 1), address("q", 2)]
  expect message.add(:additional, [pair[0]], :required) == []
  expect message.add_to_group(:additional, 0, pair[1]) == []
  expect message.insert(:additional, 1, [address("q", 3)], :optional(5)) == []
  message.set_need(:additional, 2, :optional(4))
  expect message.need(:additional, 0) == :optional(4) and message.need(:additional, 3) is none
  if each(true, false) {
    expect message.set_limit(message.bytes().size - 1) == [left_out(4, pair)]
  } else {
    expect message.remove_group(:additional, each(0, 2)) == []
  }

  expect message.records(:additional) == [address("q", 3)]
}

test "a record that doesn't fit takes its group with it" {
  var message = asking("q", 19 + 16)
  expect message.add(:additional, [address("q", 1)], :optional(1)) == []
  expect message.add_to_group(:additional, 0, address("q", 2))
    == [left_out(1, [address("q", 1), address("q", 2)])]
  expect message.count(:additional) == 0
}

test "a question can push out a group, which is reported" {
  var message = asking("q", 19 + 16)
  expect message.add(:additional, [address("q")], :optional(1)) == []
  expect message.add_question(Question { name: Name("q"), kind: 2 })
    == [left_out(1, [address("q")])]
}
