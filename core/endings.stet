// The endings of a message's names, each stored once, and where the message spells each one out.
//
// An ending is a label and a shorter ending, so a whole name is one number, and edits never compare
// or hash the names that they move. To hand an ending to its next user, an edit forgets where it
// was spelled out, and the next name that's placed with it spells it out instead.

import ./name { Name, max_name_size }

// A pointer is two bytes: two set bits, and then 14 bits of offset.
pub const pointer_bits: u16 = 0xc000
pub const max_target = 0x3fff

type Target = u16 where it <= max_target

// A position in `Endings.nodes`.
pub type Ending = u32

pub const root: Ending = 0

type Node {
  rest: Ending,  // This is the ending after the label.
  label_at: u32,
  label_size: u8,  // This counts the label's size byte.
  name_size: u8,
  in_lower_case: Ending = root,  // This is `root` until it's first asked for.
  spelled_at: Target? = none,

  // The nodes also form a search tree, in which two bits of a hash choose each branch. It costs
  // nothing to set up, and never needs rehashing. A branch that's `root` is empty.
  branches: [Ending; 4] = [0; 4],
}

pub type Endings {
  nodes: List<Node>,
  labels: List<u8>,
  spelled: List<Ending>,  // These are the nodes that have a `spelled_at`, in its order.
}

pub fn Endings.new() -> Endings {
  var endings = Endings { nodes: [], labels: [], spelled: [] }

  // A typical message then needs no more allocations.
  endings.nodes.reserve(32)
  endings.labels.reserve(256)
  endings.spelled.reserve(32)
  endings.nodes.push(Node { rest: root, label_at: 0, label_size: 0, name_size: 1 })
  endings
}

pub fn Endings.count(self) -> Size { @nodes.size }

// Returns the bytes that the ending takes when it's spelled out in full.
pub fn Endings.name_size(self, ending: Ending) -> Size { @nodes[ending].name_size }

pub fn Endings.without_first_label(self, ending: Ending) -> Ending { @nodes[ending].rest }

fn Endings.label(self, ending: Ending) -> [u8] {
  node = @nodes[ending]
  start: Int = node.label_at
  @labels[start..start + node.label_size]
}

pub fn Endings.add(edit self, name: Name) -> Ending {
  @add_labels(name.wire[..name.wire.size - 1], root)
}

// Returns the ending that has these labels, which the caller has checked, and then `rest`.
pub fn Endings.add_labels(edit self, labels: [u8], rest: Ending) -> Ending {
  require labels.size + @name_size(rest) <= max_name_size

  var starts = [u8(0); 128], count = 0, at = 0
  while at < labels.size {
    starts[count] = u8(at)
    count += 1
    at += 1 + Int(labels[at])
  }

  var ending = rest
  for start in reverse starts[..count] {
    ending = @add_label(labels[start..at], ending)
    at = start
  }

  ending
}

fn Endings.add_label(edit self, label: [u8], rest: Ending) -> Ending {
  var current = root, depth = 0, path = u64(0)
  loop {
    // A path that runs out is hashed afresh, so names that were chosen to collide soon part ways.
    if depth % 32 == 0 { path = hash(label, rest, depth) }
    branch = path >> 62
    next = @nodes[current].branches[branch]
    if next == root {
      added = @push_node(label, rest)
      @nodes[current].branches[branch] = added
      return added
    }

    if @nodes[next].rest == rest and @label(next) == label { return next }
    (current, depth, path) = (next, depth + 1, path <<% 2)
  }
}

fn Endings.push_node(edit self, label: [u8], rest: Ending) -> Ending {
  name_size = u8(label.size + @name_size(rest))
  @nodes.push(Node { rest, label_at: u32(@labels.size), label_size: u8(label.size), name_size })
  @labels.extend(label)
  Ending(@nodes.size - 1)
}

fn hash(label: [u8], rest: Ending, salt: Int) -> u64 {
  var state = mix(u64(rest) | (u64(salt) <<% 32)), at = 0
  while at + 8 < label.size {
    state = mix(state ^ label.load_le64(at))
    at += 8
  }

  mix(state ^ label[at..].load_le64_padded())
}

fn mix(word: u64) -> u64 {
  product = word *% 0x9e37_79b9_7f4a_7c15
  product ^ (product >> 32)
}

// Each ending is converted only once, however many names share it.
pub fn Endings.lower_case(edit self, ending: Ending) -> Ending {
  if ending == root or @nodes[ending].in_lower_case != root { return @nodes[ending].in_lower_case }

  // allow(may-not-terminate): each call takes a label off a name, which has at most 127.
  rest = @lower_case(@nodes[ending].rest)
  is_lower = rest == @nodes[ending].rest and not @label(ending).any(byte => byte is 'A'..='Z')
  lower = if is_lower { ending } else { @add_label(@label(ending).lower_ascii(), rest) }
  @nodes[ending].in_lower_case = lower
  lower
}

// Whether the name is `ending` or ends with it, in the same case.
pub fn Endings.is_within(self, name: Ending, ending: Ending) -> Bool {
  var current = name
  while current != ending and current != root { current = @nodes[current].rest }
  current == ending
}

// Appends the ending in full, with no pointer.
pub fn Endings.spell(self, ending: Ending, edit output: List<u8>) {
  var current = ending
  while current != root {
    output.extend(@label(current))
    current = @nodes[current].rest
  }

  output.push(0)
}

pub fn Endings.name(self, ending: Ending) -> Name {
  var wire = List<u8>()
  wire.reserve(@name_size(ending))
  @spell(ending, edit wire)
  Name.from_wire(wire) catch _ { panic("an ending is made from a sound name") }
}

// Forgets the endings that are spelled out from `offset` on, before the names there are placed
// again.
pub fn Endings.forget_from(edit self, offset: Size) {
  while @spelled.last() is some(last) and @nodes[last].spelled_at is some(at) and at >= offset {
    @nodes[last].spelled_at = none
    @spelled.pop()
  }
}

// Notes that a name will stand at `start`, after all those placed so far, and returns where it will
// end. It spells out labels until it comes to an ending that it can point to.
pub fn Endings.place(edit self, ending: Ending, start: Size) -> Size {
  var current = ending, at = start
  while current != root {
    edit node = @nodes[current]
    if node.spelled_at is not none { return at + 2 }
    if at <= max_target {
      node.spelled_at = Target(at)
      @spelled.push(current)
    }

    at += node.label_size
    current = node.rest
  }

  at + 1
}

// Writes a name where it was placed, and returns where it ends.
pub fn Endings.write(self, ending: Ending, edit bytes: [u8], start: Size) -> Size {
  var current = ending, at = start
  while current != root {
    if @earlier_spelling(current, start) is some(target) {
      bytes.store_be16(at, pointer_bits | target)
      return at + 2
    }

    label = @label(current)
    bytes[at..at + label.size].copy_from(label)
    at += label.size
    current = @nodes[current].rest
  }

  bytes[at] = 0
  at + 1
}

// Returns where the name at `start` can point for this ending, if anywhere.
fn Endings.earlier_spelling(self, ending: Ending, start: Size) -> Target? {
  claim if result is some(target) { target < start and target < 16_384 }

  target = try @nodes[ending].spelled_at
  if target < start { target } else { none }
}
