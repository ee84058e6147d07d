// The names in A6, IPSECKEY, HIP and AMTRELAY data mustn't have pointers.

import backnames { BadRecord, Malformed, Message, Name, Record }
import random { Rng }
import ./samples { address, hex }

const a6: u16 = 38
const ipseckey: u16 = 45
const hip: u16 = 55
const amtrelay: u16 = 260

// Returns a packet that ends with this data. Byte 12 is gw.good.example, and once the first record
// is removed it's gw.other.example.
fn packet_with(kind: u16, data: [u8], class: u16 = 1) -> List<u8> {
  var message = Message(0, 0, 65_535)
  stand_in = Record(Name("h.example"), 65_280, 60, data, class)
  records = [address("gw.good.example"), address("gw.other.example"), stand_in]
  expect message.add(:answer, records, :required) == []
  var packet = copy message.bytes()
  packet.store_be16(packet.size - data.size - 10, kind)
  packet
}

fn expect_refused(kind: u16, data: [u8], pointer_at: Size, class: u16 = 1) {
  packet = packet_with(kind, data, class)
  expect Message.parse(packet) fails Malformed.bad_pointer(packet.size - data.size + pointer_at)
  expect Record(Name("h.example"), kind, 60, data, class) fails BadRecord.bad_data
}

fn expect_kept(kind: u16, data: [u8], class: u16 = 1) {
  var message = Message.parse(packet_with(kind, data, class))
  expect message.remove(:answer, 0) == []
  expect message.bytes().ends_with(data)
  expect message.records(:answer)
    == [address("gw.other.example"), Record(Name("h.example"), kind, 60, data, class)]
}

test "a pointer in a prefix name, a gateway, a relay or a rendezvous server is refused" {
  (kind, data, pointer_at) = each(
    (ipseckey, "0a 03 02 c00c 01020304", 3),
    (a6, "40 0000000000000000 c00c", 9),
    (amtrelay, "0a 83 c00c", 2),
    (hip, "01 02 0001 aa bb 016100 0162c00c", 11),
  )
  expect_refused(kind, hex(data), pointer_at)
}

test "bytes that only look like a pointer pass unchanged" {
  (kind, data) = each(
    (ipseckey, "0a 01 02 c00c0201"),
    (ipseckey, "0a 03 02 016100 c00c"),
    (a6, "00 c0c0c0c0 c0c0c0c0 c0c0c0c0 c0c0c0c0"),
    (amtrelay, "0a 01 c00c0201"),
    (hip, "02 02 0002 c00c c00c 016100 016200 016300"),
    (each(a6, ipseckey, hip, amtrelay), ""),
  )
  expect_kept(kind, hex(data))
}

// Writes a record's data field by field, and notes where it first put a pointer in a name.
type Sender { rng: Rng, data: List<u8> = [], pointer_at: Size? = none }

// Most of these bytes look like parts of a name.
fn Sender.write_bytes(edit self, count: Int) {
  for _ in 0..count {
    @data.push([u8(0), 1, 3, 12, 0x40, 0xc0, 0xc0, 0xff][@rng.below(8)])
  }
}

// The name may be longer than 255 bytes, which doesn't hide a pointer in it or after it.
fn Sender.write_name(edit self) {
  for _ in 0..@rng.below(7) {
    size = [1, 2, 63][@rng.below(3)]
    @data.push(u8(size))
    @write_bytes(size)
  }

  if @rng.below(2) == 0 {
    @data.push(0)
  } else {
    if @pointer_at is none { @pointer_at = @data.size }
    @data.put_be16([u16(0xc00c), 0xc000, 0xffff][@rng.below(3)])
  }
}

fn Sender.write_data(edit self, kind: u16) {
  if kind == hip {
    (tag_size, key_size) = (@rng.below(256), @rng.below(600))
    @data.push(u8(tag_size))
    @write_bytes(1)
    @data.put_be16(u16(key_size))
    @write_bytes(tag_size + key_size)
    for _ in 0..@rng.below(5) { @write_name() }
    return
  }

  if kind == a6 {
    prefix_bits = [0, 1, 128, 129, @rng.below(256)][@rng.below(5)]
    @data.push(u8(prefix_bits))
    @write_bytes(max(16 - prefix_bits / 8, 0))
    if 1 <= prefix_bits <= 128 { @write_name() }
  } else {
    host_kind = [u8(3), 0x83, u8(@rng.below(4)), u8(@rng.below(256))][@rng.below(4)]
    @write_bytes(1)
    @data.push(host_kind)
    if kind == ipseckey { @write_bytes(1) }
    if host_kind == 3 or (kind == amtrelay and host_kind == 0x83) { @write_name() }
  }

  @write_bytes(@rng.below(6))
}

test "data is refused if one of its names has a pointer, and else survives an edit" (seed: u64) {
  var rng = random.new(seed)
  for kind in [a6, ipseckey, hip, amtrelay] {
    for _ in 0..20 {
      var sender = Sender { rng: random.new(u64(rng.below(1 << 48))) }
      sender.write_data(kind)
      if rng.below(3) == 0 { sender.data.truncate(rng.below(sender.data.size + 1)) }
      class = [u16(1), 3, 254][rng.below(3)]
      if sender.pointer_at is some(at) and at < sender.data.size {
        expect_refused(kind, sender.data, at, class)
      } else {
        expect_kept(kind, sender.data, class)
      }
    }
  }
}
