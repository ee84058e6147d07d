// What a message's bytes mean, for claims: a slow reader, made from RFC 1035, that shares nothing
// with the code that writes or parses them.
//
// It refuses a pointer unless that leads backward, to the start of a label of an earlier name.

import ../core/entry { Part }

// A question or a record, with its names spelled out. A question's ttl is 0, and its data is empty.
pub spec data Content { part: Part, owner: [u8], kind: Int, class: Int, ttl: Int, data: [u8] }

// Where the reader is, and where each label that it has passed begins.
pub spec data Cursor { at: Int, label_starts: [Int] }

// Returns a whole message's questions and records, or none if its bytes aren't exactly those.
pub spec fn read_message(bytes: [u8]) -> [Content]? {
  if bytes.size < 12 { return none }
  (contents, cursor) = try read_contents(bytes, count_before(bytes, 4))
  if cursor.at == bytes.size { contents } else { none }
}

pub spec fn word_at(bytes: [u8], at: Int) -> Int {
  require 0 <= at, at + 2 <= bytes.size

  256 * Int(bytes[at]) + Int(bytes[at + 1])
}

// Returns how many items the header counts in its first few parts.
pub spec fn count_before(header: [u8], parts: Int) -> Int {
  require header.size >= 12

  (if parts > 0 { word_at(header, 4) } else { 0 })
    + (if parts > 1 { word_at(header, 6) } else { 0 })
    + (if parts > 2 { word_at(header, 8) } else { 0 })
    + (if parts > 3 { word_at(header, 10) } else { 0 })
}

pub spec fn part_at(header: [u8], position: Int) -> Part {
  require header.size >= 12

  if position < count_before(header, 1) { return :question }
  if position < count_before(header, 2) { return :answer }
  if position < count_before(header, 3) { :authority } else { :additional }
}

pub spec fn read_contents(bytes: [u8], count: Int) -> ([Content], Cursor)? {
  require bytes.size >= 12
  decreases count

  if count <= 0 { return ([], Cursor { at: 12, label_starts: [] }) }
  (earlier, cursor) = try read_contents(bytes, count - 1)
  (content, next) = try read_content(bytes, part_at(bytes, count - 1), cursor)
  (earlier + [content], next)
}

pub spec fn read_content(bytes: [u8], part: Part, cursor: Cursor) -> (Content, Cursor)? {
  opaque

  (owner, head) = try read_name(bytes, cursor.label_starts, cursor.at)
  at = head.at
  if at < 0 or at + 4 > bytes.size { return none }
  (kind, class) = (word_at(bytes, at), word_at(bytes, at + 2))
  label_starts = cursor.label_starts + head.label_starts
  if part == :question {
    return (
      Content { part, owner, kind, class, ttl: 0, data: [] },
      Cursor { at: at + 4, label_starts },
    )
  }

  if at + 10 > bytes.size { return none }
  ttl = 65_536 * word_at(bytes, at + 4) + word_at(bytes, at + 6)
  (data, next) =
    try read_data(bytes, kind, word_at(bytes, at + 8), Cursor { at: at + 10, label_starts })
  (Content { part, owner, kind, class, ttl, data }, next)
}

// In RFC 1035's types, the data has this many names that may end in a pointer. Any other type's
// data is plain bytes.
pub spec fn names_in(kind: Int) -> Int {
  if kind == 6 or kind == 14 { return 2 }
  if 2 <= kind <= 5 or 7 <= kind <= 9 or kind == 12 or kind == 15 { 1 } else { 0 }
}

pub spec fn bytes_before_names(kind: Int) -> Int {
  if kind == 15 { 2 } else { 0 }
}

pub spec fn read_data(bytes: [u8], kind: Int, size: Int, cursor: Cursor) -> ([u8], Cursor)? {
  opaque

  end = cursor.at + size
  if not 0 <= cursor.at <= end <= bytes.size { return none }
  if size == 0 or names_in(kind) == 0 {
    return (bytes[cursor.at..end], Cursor { ..cursor, at: end })
  }

  names_at = cursor.at + bytes_before_names(kind)
  (names, after) = try read_names(bytes, names_in(kind), Cursor { ..cursor, at: names_at })
  if not names_at <= after.at <= end { return none }
  (bytes[cursor.at..names_at] + names + bytes[after.at..end], Cursor { ..after, at: end })
}

// Returns some names that stand side by side, spelled out and joined.
pub spec fn read_names(bytes: [u8], count: Int, cursor: Cursor) -> ([u8], Cursor)? {
  decreases count

  if count <= 0 { return ([], cursor) }
  (earlier, middle) = try read_names(bytes, count - 1, cursor)
  (name, next) = try read_name(bytes, middle.label_starts, middle.at)
  (earlier + name, Cursor { at: next.at, label_starts: middle.label_starts + next.label_starts })
}

// Returns the name at `at`, where it ends, and where its own labels begin. `targets` has the places
// that it may point to.
pub spec fn read_name(bytes: [u8], targets: [Int], at: Int) -> ([u8], Cursor)? {
  decreases bytes.size - at

  if not 0 <= at < bytes.size { return none }
  if bytes[at] == 0 { return ([0], Cursor { at: at + 1, label_starts: [] }) }
  if bytes[at] > 63 {
    target = try pointer_at(bytes, at)
    if target >= at or not targets.has(target) { return none }
    return (try follow(bytes, target, target), Cursor { at: at + 2, label_starts: [] })
  }

  end = at + 1 + Int(bytes[at])
  if end > bytes.size { return none }
  (rest, next) = try read_name(bytes, targets, end)
  (bytes[at..end] + rest, Cursor { at: next.at, label_starts: [at] + next.label_starts })
}

// A pointer is two set bits, and then an offset of 14 bits.
pub spec fn pointer_at(bytes: [u8], at: Int) -> Int? {
  if 0 <= at and at + 2 <= bytes.size and bytes[at] >= 0xc0 {
    word_at(bytes, at) - 0xc000
  } else {
    none
  }
}

// Returns the labels from `at` on, through any pointers. The next one has to lead before `bound`.
pub spec fn follow(bytes: [u8], bound: Int, at: Int) -> [u8]? {
  decreases (bound, bytes.size - at)

  if not 0 <= at < bytes.size or bound < 0 { return none }
  if bytes[at] == 0 { return [0] }
  if bytes[at] > 63 {
    target = try pointer_at(bytes, at)
    return if target < bound { follow(bytes, target, target) } else { none }
  }

  end = at + 1 + Int(bytes[at])
  if end > bytes.size { return none }
  bytes[at..end] + try follow(bytes, bound, end)
}
