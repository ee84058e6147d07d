// Words for claims about a name's wire form, which is some labels and then a zero.

// Whether the bytes are whole labels, each a size from 1 to 63 and then that many bytes.
pub spec fn are_labels(bytes: [u8]) -> Bool {
  decreases bytes.size

  if bytes.size == 0 { return true }
  1 <= bytes[0] <= 63 and bytes[0] < bytes.size and are_labels(bytes[1 + Int(bytes[0])..])
}

pub spec fn is_label(bytes: [u8]) -> Bool { 2 <= bytes.size <= 64 and bytes[0] == bytes.size - 1 }

// Whether the bytes are one whole name, with no pointer.
pub spec fn is_wire(wire: [u8]) -> Bool {
  decreases wire.size

  if wire.size == 0 { return false }
  if wire[0] == 0 { return wire.size == 1 }
  wire[0] <= 63 and has_label(wire) and is_wire(after_label(wire))
}

// Of whole names, only the root has none.
pub spec fn has_label(wire: [u8]) -> Bool { wire.size > 0 and 1 + Int(wire[0]) < wire.size }

pub spec fn first_label(wire: [u8]) -> [u8] {
  if has_label(wire) { wire[..1 + Int(wire[0])] } else { [] }
}

pub spec fn after_label(wire: [u8]) -> [u8] {
  if has_label(wire) { wire[1 + Int(wire[0])..] } else { wire }
}

pub proof fn one_more_label(labels: [u8], label: [u8]) {
  require are_labels(labels), is_label(label)
  decreases labels.size
  claim are_labels(labels + label)

  if labels.size > 0 { one_more_label(labels[1 + Int(labels[0])..], label) }
}

pub proof fn wire_is_labels(wire: [u8]) {
  require wire.size > 0
  decreases wire.size
  claim is_wire(wire) == (wire[wire.size - 1] == 0 and are_labels(wire[..wire.size - 1]))

  if has_label(wire) {
    rest = after_label(wire)
    wire_is_labels(rest)
  }
}

pub spec fn joined(names: [[u8]]) -> [u8] {
  decreases names.size

  last = names.last() else return []
  joined(names[..names.size - 1]) + last
}

pub proof fn both_appear(bytes: [u8], first: [u8], second: [u8], at: Int) {
  require appears_at(bytes, first + second, at)
  claim appears_at(bytes, first, at) and appears_at(bytes, second, at + first.size)
  claim bytes[at..at + first.size] == first
  claim bytes[at + first.size..at + first.size + second.size] == second
}
