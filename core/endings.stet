// The endings of a message's names, each stored once, and where the message spells each one out.
//
// An ending is a label and a shorter ending, so a whole name is one number, and edits never compare
// or hash the names that they move. To hand an ending to its next user, an edit forgets where it
// was spelled out, and the next name that's placed with it spells it out instead.

import ../specs/labels {
  after_label, are_labels, first_label, has_label, is_label, is_wire, wire_is_labels,
}
import ../specs/plan { Plan, Spot, name_bytes, name_spots, offset_of, word_bytes }
import ./name { Name, max_name_size }

// A pointer is two bytes: two set bits, and then 14 bits of offset.
pub const pointer_bits: u16 = 0xc000

// A pointer can only lead to one of a message's first 16,384 bytes.
pub const pointer_reach = 1 << 14

type Target = u16 where it < pointer_reach

// A position in `Endings.nodes`.
pub type Ending = u32

pub const root: Ending = 0

type Node {
  rest: Ending,  // This is the ending after the label.
  label_at: u32,
  label_size: u8,  // This counts the label's size byte.
  name_size: u8,
  in_lower_case: Ending = root,  // This is `root` until it's first asked for.
  spelled_at: Target? = none,

  // The nodes also form a search tree, in which two bits of a hash choose each branch. It costs
  // nothing to set up, and never needs rehashing. A branch that's `root` is empty.
  branches: [Ending; 4] = [0; 4],
}

pub type Endings {
  nodes: List<Node>,
  labels: List<u8>,
  spelled: List<Ending>,  // These are the nodes that have a `spelled_at`, in its order.

  // Each node's ending in full, and the nodes that a search passes on its way there.
  pub readonly wires: ProofOnly<List<List<u8>>> = proof_only([[0]]),
  trails: ProofOnly<List<List<Ending>>> = proof_only([[root]]),

  // This is `spelled`, as the plain writer has it.
  pub readonly spots: ProofOnly<List<Spot>> = proof_only([]),
}
  claim 1 <= @nodes.size <= 1 << 32 and @wires.size == @nodes.size and @trails.size == @nodes.size
  claim @wires[root] == [0] and @nodes[root].rest == root
  claim every i, node in @nodes { is_wire(@wires[i]) and node.name_size == @wires[i].size }
  claim every i in 1..@nodes.size { stands_for(@nodes[i], i, @labels, @wires) }
  claim every i, node in @nodes {
    node.in_lower_case < @nodes.size
      and (node.in_lower_case == root or @wires[node.in_lower_case].size == @wires[i].size)
  }
  claim 2 * (@nodes.size - 1) <= @labels.size
  // Branches lead to later nodes, so a search ends.
  claim every i, node in @nodes {
    every next in node.branches { next == root or i < next < @nodes.size }
  }
  // A search for an ending finds its node, and so no ending is stored twice.
  claim every i in 1..@nodes.size { leads_to(@trails[i], i, @nodes, @wires[i]) }
  claim every j in 0..@nodes.size {
    every i in 0..j { @wires[i] != @wires[j] }
  }
  claim are_spots(@spots, @spelled, @nodes, @wires)

spec fn are_spots(spots: [Spot], spelled: [Ending], nodes: [Node], wires: [[u8]]) -> Bool {
  spots.size == spelled.size
    and wires.size == nodes.size
    and (every i, ending in spelled {
      root < ending < nodes.size
        and spots[i].wire == wires[ending]
        and nodes[ending].spelled_at is some(at)
        and at == spots[i].at
    })
    and (every j in 0..spelled.size {
      every i in 0..j { spelled[i] != spelled[j] }
    })
    and every ending, node in nodes {
      node.spelled_at is none or any i in 0..spelled.size { spelled[i] == ending }
    }
}

// Whether the nodes differ only in where they're spelled out.
spec fn are_alike(nodes: [Node], earlier: [Node]) -> Bool {
  nodes.size == earlier.size
    and every i, node in nodes { node == Node { ..earlier[i], spelled_at: node.spelled_at } }
}

spec fn stands_for(node: Node, ending: Int, labels: [u8], wires: [[u8]]) -> Bool {
  end = Int(node.label_at) + Int(node.label_size)
  node.rest < ending < wires.size
    and end <= labels.size
    and has_label(wires[ending])
    and first_label(wires[ending]) == labels[node.label_at..end]
    and after_label(wires[ending]) == wires[node.rest]
}

spec fn leads_to(trail: [Ending], ending: Int, nodes: [Node], wire: [u8]) -> Bool {
  0 <= ending < nodes.size
    and trail.size >= 2
    and trail[trail.size - 1] == ending
    and is_trail(trail, nodes, first_label(wire), nodes[ending].rest)
}

spec fn is_trail(trail: [Ending], nodes: [Node], label: [u8], rest: Ending) -> Bool {
  trail.size >= 1 and trail[0] == root and every depth in 0..trail.size - 1 {
    trail[depth] < nodes.size
      and trail[depth + 1] != root
      and nodes[trail[depth]].branches[path_at(label, rest, depth) >> 62] == trail[depth + 1]
  }
}

spec fn path_at(label: [u8], rest: Ending, depth: Int) -> u64 {
  opaque

  decreases depth

  if label.size > 64 or not 0 <= depth <= 1 << 32 { return 0 }
  if depth % 32 == 0 { hash(label, rest, depth) } else { path_at(label, rest, depth - 1) <<% 2 }
}

pub fn Endings.new() -> Endings {
  claim result.wires.size == 1 and result.spots == [] and result.used() == 0

  // A typical message then needs no more allocations.
  var nodes = List<Node>(), labels = List<u8>(), spelled = List<Ending>()
  nodes.reserve(32)
  labels.reserve(256)
  spelled.reserve(32)
  nodes.push(Node { rest: root, label_at: 0, label_size: 0, name_size: 1 })
  Endings { nodes, labels, spelled }
}

pub fn Endings.count(self) -> Size { @nodes.size }

pub spec fn Endings.used(self) -> Int { @labels.size }

// Whether this many more names can be added. Labels are found by offsets of 32 bits.
pub fn Endings.has_room_for(self, names: u8) -> Bool {
  @labels.size + Int(names) * max_name_size < 1 << 32
}

// Whether this number stands for this ending.
pub spec fn Endings.holds(self, ending: Ending, wire: [u8]) -> Bool {
  ending < @wires.size and @wires[ending] == wire
}

pub spec fn Endings.wires_of(self, endings: [Ending]) -> [[u8]] {
  endings.map(ending => @wires.get(ending) else [])
}

// Whether the only change since `earlier` is that some endings were added.
pub spec fn Endings.grew_from(self, earlier: Endings) -> Bool {
  @spots == earlier.spots
    and earlier.wires.size <= @wires.size
    and every i in 0..earlier.wires.size { @wires[i] == earlier.wires[i] }
}

// Returns the bytes that the ending takes when it's spelled out in full.
pub fn Endings.name_size(self, ending: Ending) -> Size { @nodes[ending].name_size }

pub fn Endings.without_first_label(self, ending: Ending) -> Ending { @nodes[ending].rest }

fn Endings.label(self, ending: Ending) -> [u8] {
  claim if ending != root { result == first_label(@wires[ending]) }

  node = @nodes[ending]
  start: Int = node.label_at
  @labels[start..start + node.label_size]
}

pub fn Endings.add(edit self, name: Name) -> Ending {
  proved require @has_room_for(1)
  claim @grew_from(old self) and @holds(result, name.wire)
  claim @used() <= (old self).used() + max_name_size

  proof wire_is_labels(name.wire)
  @add_labels(name.wire[..name.wire.size - 1], root)
}

// Returns the ending that has these labels, which the caller has checked, and then `rest`.
pub fn Endings.add_labels(edit self, labels: [u8], rest: Ending) -> Ending {
  require labels.size + @name_size(rest) <= max_name_size
  proved require are_labels(labels) and @has_room_for(1)
  claim @used() <= (old self).used() + labels.size
  claim @grew_from(old self) and @holds(result, labels + (old @wires)[rest])

  var starts = [u8(0); 128], count = 0, at = 0
  while at < labels.size {
    invariant 0 <= 2 * count <= at <= labels.size and are_labels(labels[at..])
    invariant are_starts(labels, starts, count, at)

    starts[count] = u8(at)
    count += 1
    at += 1 + Int(labels[at])
  }

  var ending = rest
  for i in reverse 0..count {
    invariant at <= labels.size and are_starts(labels, starts, i, at)
    invariant @used() <= (old self).used() + labels.size - at
    invariant @grew_from(old self) and @holds(ending, labels[at..] + (old @wires)[rest])

    start = starts[i]
    ending = @add_label(labels[start..at], ending)
    at = start
  }

  ending
}

// Whether the first few starts are those of the labels before `end`.
spec fn are_starts(labels: [u8], starts: [u8; 128], count: Int, end: Int) -> Bool {
  0 <= count <= 128
    and (if count == 0 { end == 0 } else { starts[0] == 0 })
    and every i in 0..count {
      next = if i + 1 < count { Int(starts[i + 1]) } else { end }
      starts[i] < next <= labels.size
        and 1 <= labels[starts[i]] <= 63
        and next == 1 + Int(starts[i]) + Int(labels[starts[i]])
    }
}

fn Endings.add_label(edit self, label: [u8], rest: Ending) -> Ending {
  spec wire = label + (old @wires)[rest]

  proved require is_label(label) and rest < @wires.size
  proved require label.size + @wires[rest].size <= max_name_size and @used() + label.size < 1 << 32
  claim @grew_from(old self) and @holds(result, wire) and @used() <= (old self).used() + label.size

  prove has_label(wire) and first_label(wire) == label and after_label(wire) == @wires[rest]

  var current = root, depth = 0, path = u64(0)
  spec var trail: [Ending] = [root]
  loop {
    invariant 0 <= depth <= current < @nodes.size
    invariant depth % 32 == 0 or path == path_at(label, rest, depth)
    invariant trail.size == depth + 1 and trail[depth] == current

    // A node that has this ending was reached by this same trail, so the search can't miss it.
    invariant is_trail(trail, @nodes, label, rest)
    invariant every i in 1..@nodes.size {
      if @wires[i] == wire { depth + 1 < @trails[i].size and @trails[i][depth] == current }
    }

    decreases @nodes.size - current

    // A path that runs out is hashed afresh, so names that were chosen to collide soon part ways.
    if depth % 32 == 0 { path = hash(label, rest, depth) }
    prove path == path_at(label, rest, depth)
    branch = path >> 62
    next = @nodes[current].branches[branch]
    prove every i in 1..@nodes.size {
      if @wires[i] == wire { @trails[i][depth + 1] == next and next != root }
    }

    if next == root {
      return @push_node(label, rest, current, branch, proof_only(trail))
    }

    if @nodes[next].rest == rest and @label(next) == label { return next }

    spec trail = trail + [next]
    (current, depth, path) = (next, depth + 1, path <<% 2)
  }
}

// Adds a node on the empty branch at which the search for it ended.
inline fn Endings.push_node(
  edit self,
  label: [u8],
  rest: Ending,
  parent: Ending,
  branch: u64,
  trail: ProofOnly<List<Ending>>,
) -> Ending {
  spec wire = label + (old @wires)[rest]

  proved require is_label(label) and rest < @wires.size and every other in @wires { other != wire }
  proved require label.size + @wires[rest].size <= max_name_size and @used() + label.size < 1 << 32
  proved require is_trail(trail, @nodes, label, rest) and trail[trail.size - 1] == parent
  proved require parent < @nodes.size and branch == path_at(label, rest, trail.size - 1) >> 62
  proved require @nodes[parent].branches[branch] == root
  claim @wires == old @wires + [wire] and result == old @wires.size and @spots == old @spots
  claim @used() == (old self).used() + label.size

  prove has_label(wire) and first_label(wire) == label and after_label(wire) == @wires[rest]
  added = Ending(@nodes.size)
  name_size = u8(label.size + @name_size(rest))
  @nodes.push(Node { rest, label_at: u32(@labels.size), label_size: u8(label.size), name_size })
  @nodes[parent].branches[branch] = added
  @labels.extend(label)
  @wires = proof_only(@wires + [wire])
  @trails = proof_only(@trails + [trail + [added]])
  added
}

fn hash(label: [u8], rest: Ending, salt: Int) -> u64 {
  require salt >= 0
  claim never panics
  claim terminates

  var state = mix(u64(rest) | (u64(salt) <<% 32)), at = 0
  while at + 8 < label.size {
    state = mix(state ^ label.load_le64(at))
    at += 8
  }

  mix(state ^ label[at..].load_le64_padded())
}

fn mix(word: u64) -> u64 {
  product = word *% 0x9e37_79b9_7f4a_7c15
  product ^ (product >> 32)
}

// Each ending is converted only once, however many names share it.
pub fn Endings.lower_case(edit self, ending: Ending) -> Ending {
  proved require ending < @wires.size and @has_room_for(1)
  claim @grew_from(old self)
    and result < @wires.size
    and @used() <= (old self).used() + max_name_size

  if ending == root or @nodes[ending].in_lower_case != root { return @nodes[ending].in_lower_case }

  spec wires = @wires
  var pending = [root; 128], count = 0, current = ending
  while current != root and @nodes[current].in_lower_case == root {
    invariant current < wires.size and 0 <= 2 * count <= wires[ending].size - wires[current].size
    decreases current

    pending[count] = current
    count += 1
    current = @nodes[current].rest
  }

  var lower = @nodes[current].in_lower_case
  spec nodes = @nodes
  for i in reverse 0..count {
    invariant @grew_from(old self) and lower < @wires.size
    invariant current < wires.size and @wires[lower].size == wires[current].size
    invariant is_chain(pending[..i], current, nodes)
    invariant @used() <= (old self).used() + wires[current].size

    next = pending[i]
    prove wires[next].size == first_label(wires[next]).size + wires[current].size
    is_lower = lower == current and not @label(next).any(byte => byte is 'A'..='Z')
    lower = if is_lower { next } else { @add_label(@label(next).lower_ascii(), lower) }
    @nodes[next].in_lower_case = lower
    current = next
  }

  lower
}

// Whether taking a label off each of these endings gives the next, or for the last one, `rest`.
spec fn is_chain(endings: [Ending], rest: Ending, nodes: [Node]) -> Bool {
  every i, ending in endings {
    root < ending < nodes.size and nodes[ending].rest == (endings.get(i + 1) else rest)
  }
}

// Whether the name is `ending` or ends with it, in the same case.
pub fn Endings.is_within(self, name: Ending, ending: Ending) -> Bool {
  require name < @count()

  var current = name
  while current != ending and current != root {
    decreases current

    current = @nodes[current].rest
  }

  current == ending
}

// Appends the ending in full, with no pointer.
pub fn Endings.spell(self, ending: Ending, edit output: List<u8>) {
  require ending < @count()
  claim output == old output + @wires[ending]

  var current = ending
  while current != root {
    decreases current

    output.extend(@label(current))
    current = @nodes[current].rest
  }

  output.push(0)
}

pub fn Endings.name(self, ending: Ending) -> Name {
  proved require ending < @wires.size
  claim @holds(ending, result.wire)

  var wire = List<u8>()
  wire.reserve(@name_size(ending))
  @spell(ending, edit wire)
  Name.from_wire(wire) catch _ { panic("an ending is made from a sound name") }
}

// Whether the names have been placed by this plan as far as it goes, whatever came after.
pub spec fn Endings.has_placed(self, plan: Plan) -> Bool {
  plan.spots.size <= @spots.size
    and (every i, spot in plan.spots { spot.at < plan.end and @spots[i] == spot })
    and every i in plan.spots.size..@spots.size { plan.end <= @spots[i].at }
}

pub spec fn Endings.plan_at(self, start: Int) -> Plan { Plan { end: start, spots: @spots } }

pub spec fn Endings.spots_before(self, start: Int) -> [Spot] {
  @spots.filter(spot => spot.at < start)
}

pub proof fn placed_before(endings: Endings, plan: Plan) {
  require endings.has_placed(plan)
  claim endings.spots_before(plan.end) == plan.spots

  later = endings.spots[plan.spots.size..]
  prove endings.spots == plan.spots + later
}

pub proof fn placed_earlier(endings: Endings, earlier: Plan, later: Plan) {
  require earlier.is_tidy(), later.extends(earlier), endings.has_placed(later)
  claim endings.has_placed(earlier) and endings.spots_before(earlier.end) == earlier.spots

  placed_before(endings, earlier)
}

// Forgets the endings that are spelled out from `offset` on, before the names there are placed
// again.
pub fn Endings.forget_from(edit self, offset: Size) {
  claim @wires == old @wires
  claim @spots.size <= old @spots.size and every i, spot in @spots { spot == (old @spots)[i] }
  claim every i in @spots.size..old @spots.size { offset <= (old @spots)[i].at }
  claim if @spots.last() is some(last) { 0 <= last.at < offset }
  claim every plan: Plan {
    if plan.end == offset and (old self).has_placed(plan) { @spots == plan.spots }
  }

  while @spelled.last() is some(last) and @nodes[last].spelled_at is some(at) and at >= offset {
    invariant are_alike(@nodes, old @nodes) and are_spots(@spots, @spelled, @nodes, @wires)

    @nodes[last].spelled_at = none
    @spelled.pop()
    @spots = proof_only(@spots[..@spots.size - 1])
  }
}

// Notes that a name will stand at `start`, after all those placed so far, and returns where it will
// end. It spells out labels until it comes to an ending that it can point to.
pub fn Endings.place(edit self, ending: Ending, start: Size) -> Size {
  spec known = old @spots
  spec wire = (old @wires)[ending]

  require ending < @count()
  proved require start <= 1 << 55
  claim @wires == old @wires and result <= start + max_name_size
  claim @plan_at(result) == (old self).plan_at(start).after_name(wire)

  var current = ending, at = start
  while current != root {
    invariant are_alike(@nodes, old @nodes) and are_spots(@spots, @spelled, @nodes, @wires)
    invariant current < @nodes.size
    invariant every other in 0..=current {
      @nodes[other].spelled_at == (old @nodes)[other].spelled_at
    }

    invariant @spots + name_spots(known, @wires[current], at)
      == known + name_spots(known, wire, start)
    invariant at + name_bytes(known, @wires[current]).size == start + name_bytes(known, wire).size
    decreases current

    proof spot_is_known(old self, current)
    edit node = @nodes[current]
    if node.spelled_at is not none { return at + 2 }
    if at < pointer_reach {
      node.spelled_at = Target(at)
      @spelled.push(current)
      @spots = proof_only(@spots + [Spot { wire: @wires[current], at }])
    }

    at += node.label_size
    current = node.rest
  }

  at + 1
}

proof fn spot_is_known(endings: Endings, ending: Ending) {
  require ending < endings.nodes.size
  claim (offset_of(endings.spots, endings.wires[ending]) is none)
    == (endings.nodes[ending].spelled_at is none)
}

// Writes a name where it was placed, and returns where it ends.
pub fn Endings.write(self, ending: Ending, edit bytes: [u8], start: Size) -> Size {
  spec known = @spots_before(start)
  spec written = name_bytes(known, @wires[ending])

  require ending < @count()
  proved require start + written.size <= bytes.size
  claim result == start + written.size and result <= bytes.size and bytes[start..result] == written
  claim every i in 0..start { bytes[i] == (old bytes)[i] }

  var current = ending, at = start
  while current != root {
    invariant current < @nodes.size and start <= at
    invariant if at > start { at <= bytes.size }
    invariant (if at > start { bytes[start..at] } else { [] }) + name_bytes(known, @wires[current])
      == written
    invariant every i in 0..min(start, bytes.size) { bytes[i] == (old bytes)[i] }
    decreases current

    if @earlier_spelling(current, start) is some(target) {
      prove pointer_bits | target == 0xc000 + Int(target)
      bytes.store_be16(at, pointer_bits | target)
      prove bytes[at..at + 2] == word_bytes(0xc000 + Int(target))
      return at + 2
    }

    label = @label(current)
    bytes[at..at + label.size].copy_from(label)
    at += label.size
    current = @nodes[current].rest
  }

  bytes[at] = 0
  at + 1
}

// Returns where the name at `start` can point for this ending, if anywhere.
fn Endings.earlier_spelling(self, ending: Ending, start: Size) -> Target? {
  claim if result is some(target) { target < start and target < 16_384 }
  claim if offset_of(@spots_before(start), @wires[ending]) is some(at) {
    result is some(target) and target == at
  } else {
    result is none
  }

  target = try @nodes[ending].spelled_at
  if target < start { target } else { none }
}
