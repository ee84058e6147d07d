// The names in A6, IPSECKEY, HIP and AMTRELAY data mustn't have pointers.

import backnames { BadRecord, Malformed, Message, Name, Record }
import codec
import ./samples { address }

const a6: u16 = 38
const ipseckey: u16 = 45
const hip: u16 = 55
const amtrelay: u16 = 260

fn from_hex(hex: Str) -> List<u8> { codec.from_hex(hex.replace(" ", "")) else panic("not hex") }

// Returns a packet that ends with this data. Byte 12 is gw.good.example, and once the first record
// is removed it's gw.other.example.
fn packet_with(kind: u16, data: [u8], class: u16 = 1) -> List<u8> {
  var message = Message(0, 0, 65_535)
  stand_in = Record(Name("h.example"), 65_280, 60, data, class)
  records = [address("gw.good.example"), address("gw.other.example"), stand_in]
  expect message.add(:answer, records, :required) == []
  var packet = copy message.bytes()
  packet.store_be16(packet.size - data.size - 10, kind)
  packet
}

fn expect_refused(kind: u16, data: [u8], pointer_at: Size, class: u16 = 1) {
  packet = packet_with(kind, data, class)
  expect Message.parse(packet) fails Malformed.bad_pointer(packet.size - data.size + pointer_at)
  expect Record(Name("h.example"), kind, 60, data, class) fails BadRecord.bad_data
}

fn expect_kept(kind: u16, data: [u8], class: u16 = 1) {
  var message = Message.parse(packet_with(kind, data, class))
  expect message.remove(:answer, 0) == []
  expect message.bytes().ends_with(data)
  expect message.records(:answer)
    == [address("gw.other.example"), Record(Name("h.example"), kind, 60, data, class)]
}

test "a pointer in a prefix name, a gateway, a relay or a rendezvous server is refused" {
  (kind, hex, pointer_at) = each(
    (ipseckey, "0a 03 02 c00c 01020304", 3),
    (a6, "40 0000000000000000 c00c", 9),
    (amtrelay, "0a 83 c00c", 2),
    (hip, "01 02 0001 aa bb 016100 0162c00c", 11),
  )
  expect_refused(kind, from_hex(hex), pointer_at)
}

test "bytes that only look like a pointer pass unchanged" {
  (kind, hex) = each(
    (ipseckey, "0a 01 02 c00c0201"),
    (ipseckey, "0a 03 02 016100 c00c"),
    (a6, "00 c0c0c0c0 c0c0c0c0 c0c0c0c0 c0c0c0c0"),
    (amtrelay, "0a 01 c00c0201"),
    (hip, "02 02 0002 c00c c00c 016100 016200 016300"),
    (each(a6, ipseckey, hip, amtrelay), ""),
  )
  expect_kept(kind, from_hex(hex))
}
