// A message's memory mustn't grow with its edits and replies, or with what it had to leave out.

import backnames {
  Message, Name, Need, NoRoom, Omitted, Question, Record, ending_count, source_size,
}
import tasks
import backnames/kinds
import ../core/buffer { Buffer }
import ../core/group { Group }
import ./samples { address, asking, filler, query_of }

// Offers far too much to each of 60 small messages, and returns how many bytes they have in the
// end.
fn offer_too_much(need: Need, is_in_names: Bool) -> Size {
  records = if is_in_names {
    List.filled_by(3000, i => address("{"a".repeat(63)}.".repeat(3) + "{i}"))
  } else {
    List.filled(50, filler(60_000))
  }

  var messages = List<Message>()
  for _ in 0..60 {
    var message = Message(0, 0, 512)
    _ = message.add(:answer, records, need) catch NoRoom(_) { [] }
    messages.push(message)
  }

  messages.sum(message => message.bytes().size)
}

test "a message doesn't hold on to the memory of an edit that was too large" {
  (need, is_in_names) = (each(Need.required, Need.optional(0)), each(false, true))
  limits = tasks.Limits { memory: 24 << 20 }
  expect tasks.isolated(limits: limits, () => offer_too_much(need, is_in_names)) == 60 * 12
}

// Adds a record to a small message, and replaces that by its truncated reply, over and over.
fn truncate_again(rounds: Size) -> (Size, u16) {
  var message = Message(1, 0x8180, 512)
  question = Question { name: Name("www.example.com"), kind: kinds.txt }
  asked = query_of([question])
  _ = message.add_question(question)
  for round in 0..rounds {
    record = Record(Name("h{round}.example.com"), kinds.txt, 60, List.filled(200, u8(0)))
    _ = message.add(:answer, [record], :required)
    message = message.reply_to(asked, :udp, 512, spare: 400).message
  }

  (message.bytes().size, message.flags())
}

test "nor does one that's replaced by its truncated reply, again and again" {
  set_time_limit(120s)
  limits = tasks.Limits { memory: 1 << 20 }
  expect tasks.isolated(limits: limits, () => truncate_again(200_000)) == (33, 0x8380)
}

// Keeps 200 small replies to one large message, and returns how many bytes they have in all.
fn keep_small_replies(need: Need, brief: Bool) -> Size {
  var message = asking("ex", 65_535), replies = List<Message>()
  _ = message.add(:additional, List.filled(5000, filler(0)), need)
  for _ in 0..200 {
    replies.push(message.reply_to(message, :udp, 512, brief: brief).message)
  }

  replies.sum(reply => reply.bytes().size)
}

test "a small reply doesn't hold on to the memory of the records that it lacks" {
  (need, brief) = (each(Need.required, Need.optional(0)), each(false, true))
  limits = tasks.Limits { memory: 8 << 20 }
  expect tasks.isolated(limits: limits, () => keep_small_replies(need, brief)) == 200 * 20
}

type Step =
  | add
  | add_too_much
  | offer_too_much
  | rename
  | ask
  | reply
  | brief_reply
  | truncated_reply
  | parse

// Each of the edits brings names that the message has never had.
fn take_step(edit message: Message, step: Step, number: Int) {
  name = Name("a.b.c.d.e.f.g.h{number}")
  record = Record.a(name, 60, [0; 4])
  too_large = Record(name, kinds.txt, 60, List.filled(512, u8(0)))
  match step {
    :add => {
      if message.count(:additional) > 0 { expect message.remove(:additional, 0) == [] }
      expect message.add(
        :additional,
        [record],
        if number % 2 == 0 { :required } else { :optional(0) },
      ) == []
    }
    :add_too_much => expect message.add(:answer, [too_large], :required) fails NoRoom { .. }
    :offer_too_much => expect message.add(:answer, [too_large], :optional(0)).size == 1
    :rename => if message.count(:additional) > 0 {
      expect message.rename(:additional, 0, name) == []
    }
    :ask => expect message.rename_question(0, name) == []
    :reply => message = message.reply_to(message, :udp, 512).message
    :brief_reply => message = message.reply_to(message, :udp, 512, brief: true).message
    :truncated_reply => {
      expect message.add(:answer, [Record(name, kinds.txt, 60, List.filled(200, u8(0)))], :required)
        == []
      message = message.reply_to(message, :udp, 512, spare: 400).message
      expect message.count(:answer) == 0
    }
    :parse => {
      message = Message.parse(message.bytes())
      expect message.set_limit(512) == []
    }
  }
}

// One kind of step may clear up after another, so each run repeats just two of them.
test "a message's memory doesn't grow, whichever edits and replies are repeated" {
  round = [each(Step.all), each(Step.all)]
  var message = Message(0, 0, 512)
  expect message.add_question(Question { name: Name.root(), kind: kinds.a }) == []
  for number in 0..600 {
    take_step(edit message, round[number % 2], number / 2)
    expect ending_count(message) < 1200 and source_size(message) <= 512
  }
}

fn numbered_alias(number: Int) -> Record {
  Record.cname(Name("a{number}.ex"), 0, Name("b{number}.ex"))
}

fn put(edit buffer: Buffer, start: Size, end: Size, record: Record) -> List<Omitted> {
  entry = buffer.stage_record(:answer, Group { id: 1, need: :required }, record)
  buffer.splice(start, end, [entry])
}

test "endless edits, even refused ones, use bounded memory and keep the names right" {
  var buffer = Buffer(0, 0, 70)
  expect put(edit buffer, 0, 0, numbered_alias(0)) == []
    and put(edit buffer, 1, 1, numbered_alias(1)) == []
  is_refused = each(true, false)
  for number in 2..3000 {
    if is_refused {
      expect put(edit buffer, 0, 0, numbered_alias(number)) fails NoRoom { .. }
    } else {
      expect put(edit buffer, 1, 2, numbered_alias(number)) == []
    }

    expect buffer.endings.count() < 1100 and buffer.source.size == buffer.bytes.size
    var fresh = Buffer(0, 0, 70)
    expect put(edit fresh, 0, 0, numbered_alias(0)) == []
    expect put(edit fresh, 1, 1, numbered_alias(if is_refused { 1 } else { number })) == []
    expect buffer.bytes == fresh.bytes
    expect buffer.record(0) == numbered_alias(0)
  }
}
