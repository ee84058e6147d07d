test "a dotted name becomes labels" {
  expect Name("www.Ab").wire == [3, 'w', 'w', 'w', 2, 'A', 'b', 0]
  expect Name("www.Ab.") == Name("www.Ab")
  expect Name(".").wire == [0]
  expect Name(`a\.b\\.\000\255`).wire == [4, 'a', '.', 'b', '\\', 2, 0, 255, 0]
}

test "a name is shown as it's written" {
  text = each(".", "www.Example.com", `a\.b\\.\000\032\255`, "*._tcp.x")
  expect Name(text).text() == text
}

test "an empty part or a broken escape is refused" {
  expect Name(each("", "..", ".a", "a..b", "a..")) fails :empty_label
  expect Name(each(`a\`, `\25`, `\256`, `\1a1`)) fails :bad_escape
}

test "a part has up to 63 bytes, and a name up to 255" {
  part = "a".repeat(63)
  expect Name(part).wire.size == 65
  expect Name("{part}a") fails :long_label
  expect Name("{part}.{part}.{part}.{"a".repeat(61)}").wire.size == 255
  expect Name("{part}.{part}.{part}.{"a".repeat(62)}") fails :long_name
  expect Name("a.".repeat(127)).wire.size == 255
  expect Name("a.".repeat(128)) fails :long_name
}

test "wire bytes have to be one whole name" {
  expect Name.from_wire([1, 'a', 0]) == Name("a")
  bad: List<List<u8>> = [[], [1, 'a'], [2, 'a', 0], [0, 0], [1, 'a', 0xc0, 0], [64, 0]]
  for wire in bad { expect Name.from_wire(wire) fails :bad_wire }
  expect Name.from_wire(concat([[u8(1), 'a'].repeat(127), [u8(0)]])) succeeds
  expect Name.from_wire(concat([[u8(1), 'a'].repeat(126), [u8(2), 'a', 'a', 0]])) fails :bad_wire
}

type Label = List<u8> where 1 <= it.size <= 63

test "any bytes survive being shown and read back" (first: Label, second: Label) {
  name = Name.from_wire(concat([[u8(first.size)], first, [u8(second.size)], second, [u8(0)]]))
  expect Name(name.text()) == name
}

test "only `matches` and `is_within` ignore case" {
  expect Name("A.b") != Name("a.B") and Name("A.b").matches(Name("a.B"))
  expect not Name("a.b").matches(Name("a.c"))
  expect Name("www.Example.com").is_within(Name(each("example.COM", "www.example.com", ".")))
  expect not Name("www.example.com").is_within(Name(each("ample.com", "a.www.example.com")))

  // These bytes end as "com" does on the wire, but in the middle of a label.
  expect not Name(`a\003com`).is_within(Name("com"))
}
