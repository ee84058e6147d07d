// A server builds an answer, and a relay edits it to fit a smaller packet. Each step prints the
// message's bytes, with a label as its text and a pointer as an arrow to an offset.

import backnames { LeftOut, Message, Name, Question, Record, Section }
import backnames/kinds

fn main() {
  packet = serve()

  var message = Message.parse(packet)
  show("The relay receives", message, [])

  // The first answer spells out "internal.example.net", which the later records point to.
  var left_out = message.remove(:answer, 0)
  show("It removes the alias, whose ending goes to its next user", message, left_out)

  left_out = message.rename(:answer, 0, Name("shop.example.com"))
  show("It renames the mail record", message, left_out)

  // A parsed message's extras all have priority 0. This client would rather have IPv6.
  message.set_need(:additional, 2, :optional(1))
  left_out = message.set_limit(120)
  show("It fits the message into 120 bytes", message, left_out)

  left_out = message.set_limit(60) catch refusal {
    Console.print("It can't go down to 60: {refusal}")
    return
  }

  show("It fits the message into 60 bytes", message, left_out)
}

fn serve() -> List<u8> {
  domain = Name("shop.example.com")
  internal = Name("internal.example.net")
  host = Name("mail.internal.example.net")
  var message = Message(id: 0x1234, flags: 0x8180, limit: 512)

  // With only required groups, nothing can be left out. A lack of room would be a failure.
  _ = message.add_question(Question { name: domain, kind: kinds.mx })
  _ = message.add(:answer, [Record.cname(domain, 300, internal)], :required)
  _ = message.add(:answer, [Record.mx(internal, 300, 10, host)], :required)

  ipv4 = [Record.a(host, 300, [192, 0, 2, 1]), Record.a(host, 300, [192, 0, 2, 2])]
  ipv6 = [Record.aaaa(host, 300, [0x20, 1, 0x0d, 0xb8, 0, 0, 0, 0, 0, 0, 0, 0, 0, 0, 0, 1])]
  for addresses in [ipv4[..], ipv6[..]] {
    report(message.add(:additional, addresses, :optional(0)))
  }

  message.bytes()
}

fn report(left_out: [LeftOut]) {
  for group in left_out {
    first = group.records[0]
    count = group.records.size.with_noun("record", "records")
    Console.print("  left out: {count} of type {first.kind} for {first.owner}")
  }
}

fn show(step: Str, message: Message, left_out: [LeftOut]) {
  bytes = message.bytes()
  Console.print("{step} ({bytes.size} bytes):")
  var at = 12
  for _ in message.questions() {
    Console.print("  question    {name_as_written(bytes, edit at)}")
    at += 4
  }

  for section in Section.all {
    for record in message.records(section) {
      var line =
        "  {section.name.pad_end(11)} {name_as_written(bytes, edit at)}  type {record.kind}"
      end = at + 10 + bytes.load_be16(at + 8)
      at += if record.kind == kinds.mx { 12 } else { 10 }
      if not record.data_names().is_empty() { line.add("  {name_as_written(bytes, edit at)}") }
      Console.print(line)
      at = end
    }
  }

  report(left_out)
  Console.print("")
}

// Shows each label after its offset, as in "12:example 20:com".
fn name_as_written(bytes: [u8], edit at: Int) -> Text {
  var parts = List<Text>()
  while 0 < bytes[at] < 0xc0 {
    end = at + 1 + Int(bytes[at])
    parts.push("{at}:{bytes[at + 1..end].utf8_lossy()}")
    at = end
  }

  if bytes[at] == 0 {
    at += 1
  } else {
    parts.push("->{bytes.load_be16(at) & 0x3fff}")
    at += 2
  }

  parts.join(" ")
}
