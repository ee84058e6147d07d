// Times the package on a typical message, on the largest ones, and on some made to be slow.

import backnames { Limit, Message, Name, Need, Question, Record }
import backnames/kinds
import extra/timing

data Group { records: List<Record>, need: Need }

fn host(number: Int) -> Name { Name("host{number}.servers.example.com") }

// Each group is one address, and their priorities are mixed.
fn addresses(count: Size) -> List<Group> {
  List.filled_by(count, i => Group {
    records: [Record.a(host(i), 60, [10, 0, 0, 1])],
    need: :optional(i * 7 % 10),
  })
}

fn build(groups: [Group], limit: Limit) -> Message {
  var message = Message(1, 0x8180, limit)
  _ = message.add_question(Question { name: Name("example.com"), kind: kinds.a })
  for group in groups { _ = message.add(:additional, group.records, group.need) }
  message
}

// Thousands of sets that compete for space, followed by as many required records.
fn crowded() -> Message {
  var message = Message(1, 0, 65_535)
  for kind in 1000..3900 {
    _ = message.add(:additional, [Record(Name("."), u16(kind), 0, [])], :required)
  }

  for _ in 0..2900 {
    _ = message.add(:additional, [Record(Name("."), kinds.opt, 0, [])], :required)
  }

  Message.parse(message.bytes())
}

// Thousands of sets that share the longest name, in capitals.
fn deep() -> Message {
  var message = Message(1, 0, 65_535)
  for kind in 1000..6400 {
    _ = message.add(:additional, [Record(Name("A.".repeat(127)), u16(kind), 0, [])], :required)
  }

  Message.parse(message.bytes())
}

// Thousands of sets that compete for space, followed by required names beyond a pointer's reach.
fn crowded_and_deep() -> Message {
  var message = Message(1, 0, 65_535)
  for kind in 1000..3900 {
    _ = message.add(:additional, [Record(Name("."), u16(kind), 0, [])], :required)
  }

  for _ in 0..120 {
    _ = message.add(:additional, [Record(Name("a.".repeat(127)), kinds.opt, 0, [])], :required)
  }

  Message.parse(message.bytes())
}

// Thousands of sets, and then a long name that's spelled out 850 times once the first record goes.
fn swelling() -> Message {
  var message = Message(1, 0, 65_535)
  long = Name("a.".repeat(127))
  _ = message.add(:additional, [Record(long, kinds.opt, 0, [])], :required)
  for kind in 1000..6000 {
    _ = message.add(:additional, [Record(Name("."), u16(kind), 0, [])], :required)
  }

  _ = message.add(:additional, List.filled(850, Record(long, kinds.opt, 0, [])), :required)
  Message.parse(message.bytes())
}

fn time_edits(edit bench: timing.Bench, title: Str, message: Message, limit: Limit) {
  inputs = timing.inputs([message])
  name = "{title}, {message.bytes().size} B"
  owner = Name("other.example.org")
  bench.time("{name}: parse", inputs, input => Message.parse(input.bytes()).bytes().size)
  bench.time_with_setup(
    "{name}: remove first",
    inputs,
    input => copy input,
    (take input) => { input.remove(:additional, 0).size + input.bytes().size },
  )
  bench.time_with_setup(
    "{name}: rename first",
    inputs,
    input => copy input,
    (take input) => {
      input.rename(:additional, 0, owner).size + input.bytes().size
    },
  )
  bench.time_with_setup(
    "{name}: cut to {limit}",
    inputs,
    input => copy input,
    (take input) => { input.set_limit(limit).size },
  )

  var query = Message(9, 0x0100, 512)
  for question in message.questions() { _ = query.add_question(question) }
  _ = query.add(:additional, [Record(Name("."), kinds.opt, 0, [], class: 65_535)], :required)
  for size in [65_535, limit] {
    bench.time(
      "{name}: reply in {size}",
      inputs,
      input => input.reply_to(query, :udp, size).left_out.size,
    )
  }

  bench.time(
    "{name}: brief reply",
    inputs,
    input => input.reply_to(query, :udp, limit, brief: true).left_out.size,
  )
}

fn main() {
  report = timing.run(timing.Options { time_per_case: 200ms, rounds: 10 }, (edit bench) => {
    for (title, count, limit) in [("typical", 20, 400), ("largest", 1680, 32_768)] {
      groups = addresses(count)
      bench.time(
        "{title}: build {count} records",
        timing.inputs([groups]),
        input => build(input, 65_535).bytes().size,
      )
      time_edits(edit bench, title, build(groups, 65_535), limit)
    }

    time_edits(edit bench, "crowded", crowded(), 40_000)
    time_edits(edit bench, "deep", deep(), 32_768)
    time_edits(edit bench, "both", crowded_and_deep(), 50_000)
    time_edits(edit bench, "swelling", swelling(), 50_000)
  })

  Console.print(report.text())
}
