// Makes each of the package's calls. release.sh releases it as a user's program.

import backnames { Limit, Message, Name, Question, Record }
import backnames/kinds

fn main() {
  www = Name("www.example.com")
  host = Name.from_wire(Name("host.example.com").wire)
  question = Question { name: Name.root(), kind: kinds.a }
  expect_that(www.matches(www) and host.is_within(Name.root()) and www.text() != host.text())
  expect_that(Record.mx(www, 60, 10, host).data_names() == [host])

  var message = Message(0, 0, Limit.of(512) else panic("512 is a limit"))
  message.set_id(1)
  message.set_flags(0x8180)
  _ = message.add_question(question)
  _ = message.rename_question(0, www)
  _ = message.add(:answer, [Record.a(host, 60, [192, 0, 2, 1])], :required)
  _ = message.insert(:answer, 0, [Record.cname(www, 60, host)], :required)
  _ = message.add_to_group(:answer, 1, Record.aaaa(host, 60, [1; 16]))
  _ = message.remove(:answer, 2)
  _ = message.add(:authority, [Record(www, kinds.txt, 60, [0])], :required)
  _ = message.replace(:authority, 0, Record.ns(www, 60, host))
  _ = message.rename(:authority, 0, Name("example.com"))
  message.set_need(:authority, 0, :optional(1))
  _ = message.remove_group(:authority, 0)
  _ = message.set_limit(100)
  expect_that(message.id() == 1 and message.flags() == 0x8180 and message.limit() == 100)
  expect_that(message.questions().size == 1 and message.count(:answer) == 2)
  expect_that(message.record(:answer, 0) == message.records(:answer)[0])
  expect_that(message.kind(:answer, 1) == kinds.a and message.need(:answer, 1) == :required)

  query = Message.parse(message.bytes())
  whole = message.reply_to(query, :udp, largest: 1232, spare: 100)
  brief = message.reply_to(query, :tcp, 40, brief: true)
  Console.print("{whole.message.bytes().size} {brief.left_out.size}")
}

fn expect_that(holds: Bool) {
  if not holds { panic("a call gave the wrong answer") }
}
