// The names whose standards forbid a pointer, for claims. The package passes their records' data on
// as plain bytes, so a pointer there would lead somewhere else after an edit.

// Returns the offset of the first pointer that a reader of those names would come to.
pub spec fn forbidden_pointer(kind: Int, data: [u8]) -> Int? {
  opaque

  claim if not [38, 45, 55, 260].has(kind) { result is none }

  if data.size < 2 { return none }

  // A6 has a prefix length, the rest of the address's 128 bits, and the prefix's name (RFC 2874).
  if kind == 38 and 1 <= data[0] <= 128 {
    return pointer_in_names(data, 1 + (128 - Int(data[0]) + 7) / 8, false)
  }

  // IPSECKEY has a precedence, the gateway's type, an algorithm and the gateway (RFC 4025).
  if kind == 45 and data[1] == 3 { return pointer_in_names(data, 3, false) }

  // AMTRELAY has a precedence, a flag with the relay's type, and the relay (RFC 8777).
  if kind == 260 and (data[1] == 3 or data[1] == 0x83) { return pointer_in_names(data, 2, false) }

  // HIP has a tag's size, an algorithm, a key's size, the tag, the key and the servers (RFC 8005).
  if kind == 55 and data.size >= 4 {
    return pointer_in_names(data, 4 + Int(data[0]) + 256 * Int(data[2]) + Int(data[3]), true)
  }

  none
}

// Reads one name, or a list that fills the data. A part of an unknown kind ends the reading.
pub spec fn pointer_in_names(data: [u8], at: Int, is_list: Bool) -> Int? {
  decreases data.size - at

  if not 0 <= at < data.size { return none }
  if data[at] >= 0xc0 { return at }
  if data[at] > 63 or (data[at] == 0 and not is_list) { return none }
  pointer_in_names(data, min(at + 1 + Int(data[at]), data.size), is_list)
}
