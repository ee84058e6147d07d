fn names_in(kind: u16, data: [u8]) -> List<Text> {
  Record(Name("x"), kind, 0, data).data_names().map(name => name.text())
}

test "each short form makes the data that its type calls for" {
  owner = Name("x")
  expect Record.a(owner, 9, [1, 2, 3, 4]) == Record(owner, 1, 9, [1, 2, 3, 4])
  expect Record.aaaa(owner, 9, [7; 16]) == Record(owner, 28, 9, List.filled(16, u8(7)))
  expect Record.ns(owner, 9, Name("n")) == Record(owner, 2, 9, [1, 'n', 0])
  expect Record.cname(owner, 9, Name("c")) == Record(owner, 5, 9, [1, 'c', 0])
  expect Record.mx(owner, 9, 258, Name("m")) == Record(owner, 15, 9, [1, 2, 1, 'm', 0])
}

test "names are found after numbers and strings, and before trailing bytes" {
  expect names_in(kinds.soa, concat([[u8(1), 'a', 0, 1, 'b', 0], [u8(9); 20]])) == ["a", "b"]
  expect names_in(kinds.srv, [0, 1, 0, 2, 0, 80, 1, 's', 0]) == ["s"]
  expect names_in(kinds.naptr, [0, 1, 0, 2, 1, 'u', 0, 2, 'r', 'e', 1, 'n', 0]) == ["n"]
  expect names_in(kinds.rrsig, concat([[u8(9); 18], [u8(1), 'z', 0, 0xc0, 12]])) == ["z"]
  expect Record(Name("x"), kinds.a, 0, [1, 'c', 0, 1, 2], class: 3).data_names() == [Name("c")]
}

test "other types' data, and empty data, hold no names" {
  expect names_in(each(kinds.a, kinds.txt, 65_280), [0xc0, 12, 1, 0]).is_empty()
  expect names_in(kinds.mx, []).is_empty()
}

test "data with a pointer, a missing name or bytes left over is refused" {
  expect names_in(kinds.cname, [0xc0, 12]) fails BadRecord.bad_data
  expect names_in(kinds.srv, [0, 1, 0, 2, 0, 80, 1, 's', 0xc0, 12]) fails BadRecord.bad_data
  expect names_in(kinds.mx, [0, 10]) fails BadRecord.bad_data
  expect names_in(kinds.naptr, [0, 1, 0, 2, 9, 'u']) fails BadRecord.bad_data
  expect names_in(kinds.soa, [0, 0, 1]) fails BadRecord.bad_data
  expect names_in(kinds.ns, List.filled(each(2, 257), u8(0))) fails BadRecord.bad_data
}

test "data has up to 65,535 bytes" {
  expect Record(Name("x"), kinds.txt, 0, List.filled(65_535, u8(0))) succeeds
  expect Record(Name("x"), kinds.txt, 0, List.filled(65_536, u8(0))) fails BadRecord.long_data
}
