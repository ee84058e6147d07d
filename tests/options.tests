// Which of my OPT's options a client gets.

import backnames { Message, NoRoom, Omitted }
import ./samples { address, answer_with, hex, opt, query, www }

fn subnet() -> List<u8> { hex("0008 0007 0001 18 18 c63364") }

fn error() -> List<u8> { hex("000f 0002 0003") }

fn cookie() -> List<u8> { hex("000a 0018" + "aa".repeat(8) + "55".repeat(16)) }

// These two are what the client that the answer was tailored for would send.
fn asked_subnet() -> List<u8> { hex("0008 0007 0001 18 00 c63364") }

fn asked_cookie() -> List<u8> { hex("000a 0008" + "aa".repeat(8)) }

fn tailored() -> Message { answer_with([opt(options: subnet() + error() + cookie())]) }

fn cut_short(bytes: [u8]) -> List<u8> { bytes[..bytes.size - 1] }

test "a client isn't sent another's subnet and cookie, or told, and my message stays as it was" {
  mine = tailored()
  options = each(hex("0008 0007 0001 18 00 cb0071 000a 0008" + "bb".repeat(8)), List<u8>())
  reply = mine.reply_to(query([opt(options: options)]), :udp, 1232, brief: each(false, true))
  expect reply.message.bytes().size == 66 and reply.message.flags() == 0x8180
  expect reply.message.records(:additional) == [opt(options: error())] and reply.left_out == []
  expect mine.bytes().size == 105 and mine.bytes() == tailored().bytes()
}

test "the options that agree with the query's stay, with my bytes and in my order" {
  (asked, kept, size) = each(
    (asked_cookie() + asked_subnet(), subnet() + error() + cookie(), 105),
    (asked_cookie(), error() + cookie(), 94),
    (asked_subnet(), subnet() + error(), 77),
    (cut_short(asked_cookie()), error(), 66),
  )
  reply = tailored().reply_to(query([opt(options: asked)]), :udp, 1232).message
  expect reply.records(:additional) == [opt(options: kept)] and reply.bytes().size == size
}

test "last bytes of my own that aren't a whole option are taken out" {
  mine = answer_with([opt(options: cut_short(subnet() + error() + cookie()))])
  reply = mine.reply_to(query([opt(options: asked_cookie() + asked_subnet())]), :udp, 1232).message
  expect reply.records(:additional) == [opt(options: subnet() + error())]
  expect reply.bytes().size == 77
}

test "the options that are taken out need no room" {
  asked = query([opt(512)])
  whole = tailored().reply_to(asked, :udp, 1232, spare: 446)
  expect whole.message.bytes() == tailored().reply_to(asked, :udp, 1232).message.bytes()
  expect whole.message.bytes().size == 66 and whole.left_out == []

  cut = tailored().reply_to(asked, :udp, 1232, spare: 447)
  expect cut.message.bytes().size == 50 and cut.message.flags() == 0x8380
  expect cut.message.records(:additional) == [opt(options: error())]
  expect cut.left_out == [Omitted { section: :answer, need: :required, records: [address(www)] }]
  expect tailored().reply_to(asked, :udp, 1232, spare: 463) fails NoRoom { needed: 513, limit: 512 }
}

test "nor are they in the report of an optional OPT that had no room" {
  var mine = tailored()
  mine.set_need(:additional, 0, :optional(0))
  expect mine.reply_to(query([opt(512)]), :udp, 1232, spare: 447).left_out
    == [Omitted { section: :additional, need: :optional(0), records: [opt(options: error())] }]
}

test "an option that one reply loses doesn't come back in that reply's own replies" {
  (both, one) =
    (query([opt(options: asked_cookie() + asked_subnet())]), query([opt(options: asked_subnet())]))
  first = tailored().reply_to(both, :udp, 1232)
  expect first.message.bytes().size == 105 and first.left_out == []

  second = first.message.reply_to(one, :udp, 1232)
  third = second.message.reply_to(both, :udp, 1232)
  for reply in [second, third] {
    expect reply.message.records(:additional) == [opt(options: subnet() + error())]
    expect reply.message.bytes().size == 77 and reply.left_out == []
  }
}

test "each option of each of my OPTs is judged alone, and one that's too short never agrees" {
  short = hex("000a 0007" + "aa".repeat(7))
  opts = [opt(1232, 0x8000, cookie() + short + cookie()), opt(4096, 0, subnet() + error())]
  mine = answer_with(opts)
  reply = mine.reply_to(query([opt(options: short + asked_cookie())]), :udp, 1232)
  expect reply.message.bytes().size == 133 and reply.left_out == []
  expect reply.message.records(:additional)
    == [opt(1232, 0x8000, cookie() + cookie()), opt(4096, 0, error())]
}
