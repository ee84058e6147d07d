// Short ways to make records and messages for the other tests.

import backnames { Limit, Message, Name, Question, Record }
import backnames/kinds

pub fn address(owner: Str, host: u8 = 1) -> Record { Record.a(Name(owner), 60, [192, 0, 2, host]) }

pub fn alias(owner: Str, target: Str) -> Record { Record.cname(Name(owner), 60, Name(target)) }

// A record that takes 11 bytes more than `size`, and shares no ending.
pub fn filler(size: Size) -> Record { Record(Name("."), kinds.txt, 0, List.filled(size, u8(0xc0))) }

pub fn asking(name: Str, limit: Limit = 512) -> Message {
  var message = Message(0x1234, 0x8180, limit)
  expect message.add_question(Question { name: Name(name), kind: kinds.a }) == []
  message
}
