// Finds the records that sign a whole packet, and so can't go into another.

import ../kinds
import ../specs/replies { is_signed, signs_packet }
import ../specs/rows { rows_of }
import ./buffer { Buffer }
import ./entry { Entry }

// The message has a TSIG or a SIG(0), which no client could verify in a reply.
pub data Signed {}

Signed is Shown {
  fn text(self) -> Text {
    "the message is signed, so check its TSIG or SIG(0) record and remove it before making a reply"
  }
}

pub fn has_signature(buffer: Buffer) -> Bool {
  proved require buffer.is_ready()
  claim result == is_signed(rows_of(buffer.entries))

  buffer.entries.any(entry => is_signature(entry, buffer.bytes))
}

// A SIG record's data begins with the type that it signs, or with 0 for a whole packet (RFC 2931).
fn is_signature(entry: Entry, source: [u8]) -> Bool {
  proved require entry.is_in(source) and entry.item.is_sound() and entry.part == entry.item.part
  claim result == signs_packet(entry.item.content())

  if entry.part != :additional { return false }
  kind = entry.kind(source)
  kind == kinds.tsig or (kind == kinds.sig and entry.plain_data(source).be16(0) == 0)
}
