import random

// Places the names one after another from `start`, and returns the bytes from there on.
fn written(edit endings: Endings, start: Size, names: [Str]) -> List<u8> {
  added = names.map(text => endings.add(Name(text)))
  var at = start
  for ending in added { at = endings.place(ending, at) }
  var bytes = List.filled(at, u8(0xee))
  at = start
  for ending in added { at = endings.write(ending, edit bytes, at) }
  expect at == bytes.size
  bytes[start..]
}

test "a name points to the longest ending that came before" {
  var endings = Endings()
  bytes = written(edit endings, 12, ["a.b", "c.b", "d.c.b", "a.b", ".", "."])
  expect bytes == [1, 'a', 1, 'b', 0, 1, 'c', 0xc0, 14, 1, 'd', 0xc0, 17, 0xc0, 12, 0, 0]
}

test "endings that differ in case aren't shared" {
  var endings = Endings()
  expect written(edit endings, 0, ["a.b", "A.b"]) == [1, 'a', 1, 'b', 0, 1, 'A', 0xc0, 2]
}

test "a forgotten ending is spelled out by its next user" {
  var endings = Endings()
  _ = written(edit endings, 0, ["c", "a.b.c"])
  endings.forget_from(3)
  expect written(edit endings, 3, ["b.c", "a.b.c"]) == [1, 'b', 0xc0, 0, 1, 'a', 0xc0, 3]
}

test "a pointer reaches offset 16,383 and no further" {
  var near = Endings(), far = Endings()
  expect written(edit near, 16_383, ["a.b", "a.b", "b"]) == [1, 'a', 1, 'b', 0, 255, 255, 1, 'b', 0]
  expect written(edit far, 16_384, ["a", "a"]) == [1, 'a', 0, 1, 'a', 0]
}

test "each of many names is stored once, and reads back" {
  var endings = Endings()
  names = List.filled_by(3000, i => Name("a-long-host-name-{i / 3}.zone{i % 3}"))
  added = names.map(name => endings.add(name))
  expect names.map(name => endings.add(name)) == added
  expect added.map(ending => endings.name(ending)) == names
  expect endings.count() == 1 + 3 + 3000
}

test "the name with the most labels reads back" {
  var endings = Endings()
  name = Name("a.".repeat(127))
  ending = endings.add(name)
  expect endings.name(ending) == name and endings.name_size(ending) == 255
}

test "names are put in lower case, whichever of their endings were converted before" (seed: u64) {
  var endings = Endings(), rng = random.new(seed)
  labels: List<Text> = ["a", "A", "Zz", "zz", "@[", "`\{"]
  for _ in 0..50 {
    text = List.filled_by(1 + rng.below(4), _ => labels[rng.below(labels.size)]).join(".")
    ending = endings.add(Name(text))
    lower = endings.lower_case(ending)
    expect lower == endings.add(Name(text.lower_ascii())) and endings.name(ending) == Name(text)
  }

  longest = endings.add(Name("A.".repeat(127)))
  lower = endings.lower_case(longest)
  expect endings.name(lower) == Name("a.".repeat(127)) and endings.lower_case(root) == root
}
