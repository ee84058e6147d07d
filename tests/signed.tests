// A message with a TSIG or a SIG(0), which signs the packet that it came in and no other.

import backnames { BadQuery, Name, Record, Section, Signed }
import backnames/kinds
import ./samples { address, answer_with, opt, query, received, www }

fn tsig() -> Record {
  Record(Name("key"), kinds.tsig, 0, Name("hmac-sha256").wire + List.filled(16, u8(0)), class: 255)
}

// Its data begins with the type that it signs, which is 0 for a whole packet.
fn sig(signed_kind: u16) -> Record {
  bytes = concat([signed_kind.be_bytes(), [u8(0); 16], Name("k").wire, [u8(1); 4]])
  Record(Name("."), kinds.sig, 0, bytes, class: 255)
}

fn empty_sig() -> Record { Record(Name("."), kinds.sig, 0, []) }

test "a signed message is refused as that, whatever its need, and before lack of room" {
  var mine = answer_with([each(tsig(), sig(0))])
  mine.set_need(:additional, 0, each(:required, :optional(0)))
  expect mine.reply_to(query(), :udp, 1232, each(0, 500), each(false, true)) fails Signed {}
  expect "{Signed {}}".starts_with("the message is signed")
}

test "a bad query is named before a signature" {
  expect answer_with([tsig()])
    .reply_to(query(kind: kinds.aaaa), :udp, 1232) fails BadQuery.other_questions
  expect answer_with([tsig()])
    .reply_to(query([opt(), opt()]), :udp, 1232) fails BadQuery.several_opts
}

test "once its signature is removed, a message has a reply, and that can be signed" {
  var mine = answer_with([tsig()])
  expect mine.remove(:additional, 0) == []

  var reply = mine.reply_to(query(), :udp, 1232, spare: 100).message
  expect reply.bytes().size == 49 and reply.add(:additional, [tsig()], :required) == []
  expect reply.records(:additional) == [tsig()]
}

test "a SIG of some records stays" {
  reply = answer_with([sig(kinds.a)]).reply_to(query(), :udp, 1232).message
  expect reply.records(:additional) == [sig(kinds.a)] and reply.bytes().size == 85
}

test "a signed query gets its reply" {
  reply =
    answer_with([address("a")]).reply_to(answer_with([each(tsig(), sig(0))]), :udp, 1232).message
  expect reply.records(:additional) == [address("a")]
}

test "a TSIG outside the additional section stays, and so does a SIG with no data" {
  (mine, section, record, size) = each(
    (received([address(www), tsig()], [], [], www), Section.answer, tsig(), 93),
    (received([address(www)], [tsig()], [], www), Section.authority, tsig(), 93),
    (answer_with([empty_sig()]), Section.additional, empty_sig(), 60),
  )
  reply = mine.reply_to(query(), :udp, 1232).message
  expect reply.records(section).last() == record and reply.bytes().size == size
}
