// Reads a packet from outside into a buffer.
//
// It never follows a pointer. It notes which ending starts at each offset that it has passed, and
// looks a pointer up there, so no packet can make it loop or read a name twice.

import ../specs/labels { are_labels, joined }
import ../specs/meaning { count_before, follow, part_at }
import ../specs/received {
  content_at, first_contents, labels_are_followed, name_at, packet_contents, read_data, read_names,
}
import ../specs/rows { are_orderly, contents_of, rows_of }
import ./buffer { Buffer, NoRoom, count_at, max_message_size }
import ./endings { Ending, pointer_bits, pointer_reach, root }
import ./entry { Entry, Part, header_size, question_head_size, record_head_size }
import ./group { Group, questions }
import ./layout { find_forbidden_pointer, layout_of, spelled_data_is_sound }
import ./name { labels_end, max_name_size }
import ./record_sets

// Each case has the offset of the item that's at fault.
pub type Malformed =
  | truncated(Size)
  | bad_label(Size)
  | bad_pointer(Size)
  | long_name(Size)
  | bad_data(Size)
  | trailing_bytes(Size)

Malformed is Shown {
  fn text(self) -> Text {
    match self {
      :truncated(at) => "the item at byte {at} is cut short"
      :bad_label(at) => "the name part at byte {at} is of an unknown kind"
      :bad_pointer(at) => {
        "the pointer at byte {at} doesn't lead to a part of an earlier name, or isn't allowed there"
      }
      :long_name(at) => "the name at byte {at} takes more than 255 bytes"
      :bad_data(at) => "the data at byte {at} doesn't suit its record's type"
      :trailing_bytes(at) => "there's more after the last record, at byte {at}"
    }
  }
}

// A record has this group until the whole packet has been read.
const ungrouped = Group { id: 0, need: :required }

type Reader {
  buffer: Buffer,
  at: Size = header_size,
  ending_at: List<Ending?>,  // This has an item for each offset within a pointer's reach.
}

spec fn Reader.is_sound(self, packet: [u8]) -> Bool {
  @buffer.bytes.size <= @buffer.source.size
    and @buffer.endings.used() <= @at <= packet.size <= max_message_size
    and @ending_at.size == min(packet.size, pointer_reach)
    and every offset, noted in @ending_at {
      if noted is some(ending) { offset < @at and @has_ending_at(packet, offset, ending) }
    }
}

spec fn Reader.has_ending_at(self, packet: [u8], offset: Int, ending: Ending) -> Bool {
  ending < @buffer.endings.wires.size
    and follow(packet, offset, offset) == @buffer.endings.wires[ending]
}

// Whether the entry is ready for the buffer, apart from its group.
spec fn Reader.has_read(self, entry: Entry) -> Bool {
  @buffer.has_staged(entry) and entry.item.is_sound() and entry.group == ungrouped
}

pub fn read_packet(packet: [u8]) -> Buffer fails Malformed | NoRoom {
  claim if succeeds { result.is_ready() and are_orderly(rows_of(result.entries)) }
  claim if succeeds {
    every entry in result.entries { entry.group.id <= result.entries.size }
  }

  claim if succeeds {
    packet_contents(packet) == contents_of(rows_of(result.entries))
  }

  claim if succeeds {
    result.limit == max_message_size and packet.size >= 4 and result.bytes[..4] == packet[..4]
  }

  if packet.size < header_size { fail Malformed.truncated(0) }
  if packet.size > max_message_size { fail NoRoom { needed: packet.size, limit: max_message_size } }
  flags = packet.load_be16(2)
  var reader = Reader {
    buffer: Buffer(packet.load_be16(0), flags, max_message_size),
    ending_at: List.filled(min(packet.size, pointer_reach), none),
  }

  // The header's counts aren't trusted further than the packet's size can bear them out.
  var entries = List<Entry>()
  count = Part.all.sum(part => Int(packet.load_be16(count_at(part))))
  entries.reserve(min(count, packet.size / record_head_size))
  for done, part in Part.all {
    invariant entries.size <= reader.at
    invariant every entry in entries { reader.has_read(entry) and Int(entry.part) < done }
    invariant are_in_order(entries) and entries.size == count_before(packet, done)
    invariant first_contents(packet, entries.size)
      == (contents_of(rows_of(entries)), Int(reader.at))

    for index in 0..packet.load_be16(count_at(part)) {
      invariant every entry in entries { reader.has_read(entry) and Int(entry.part) <= done }
      invariant are_in_order(entries) and entries.size == count_before(packet, done) + index
      invariant first_contents(packet, entries.size)
        == (contents_of(rows_of(entries)), Int(reader.at))

      prove part_at(packet, entries.size) == part
      entry = if part == :question { reader.question(packet) } else { reader.record(packet, part) }
      prove contents_of(rows_of(entries + [entry]))
        == contents_of(rows_of(entries)) + [entry.item.content()]
      entries.push(entry)
    }
  }

  if reader.at < packet.size { fail Malformed.trailing_bytes(reader.at) }
  spec contents = contents_of(rows_of(entries))
  record_sets.assign_groups(edit entries, edit reader.buffer.endings, reader.buffer.source, flags)
  spec rows = rows_of(entries)
  prove are_orderly(rows) and contents_of(rows) == contents
  reader.buffer.load(entries)
  take reader.buffer
}

spec fn are_in_order(entries: [Entry]) -> Bool {
  every j in 0..entries.size {
    every i in 0..j { Int(entries[i].part) <= Int(entries[j].part) }
  }
}

fn Reader.question(edit self, packet: [u8]) -> Entry fails Malformed {
  proved require @is_sound(packet)
  claim if succeeds {
    @is_sound(packet) and @buffer.only_staged(old @buffer) and @at > old @at
  }

  claim if succeeds { @has_read(result) and result.part == :question }
  claim if succeeds {
    content_at(packet, :question, old @at) == (result.item.content(), Int(@at))
  }

  owner = @name(packet, packet.size)
  head = packet.slice(@at, @at + question_head_size) else fail Malformed.truncated(@at)
  @at += question_head_size
  @buffer.stage(:question, questions, owner, head)
}

fn Reader.record(edit self, packet: [u8], part: Part) -> Entry fails Malformed {
  proved require @is_sound(packet) and part != :question
  claim if succeeds {
    @is_sound(packet) and @buffer.only_staged(old @buffer) and @at > old @at
  }

  claim if succeeds { @has_read(result) and result.part == part }
  claim if succeeds {
    content_at(packet, part, old @at) == (result.item.content(), Int(@at))
  }

  owner = @name(packet, packet.size)
  spec owner_wire = @buffer.endings.wires[owner]
  head_at = @at
  data_at = head_at + record_head_size
  if data_at > packet.size { fail Malformed.truncated(head_at) }
  end = data_at + packet.load_be16(data_at - 2)
  data = packet.slice(data_at, end) else fail Malformed.truncated(data_at)

  (kind, class) = (packet.load_be16(head_at), packet.load_be16(head_at + 2))
  layout = layout_of(kind, class)
  if not layout.has_names(data) {
    if find_forbidden_pointer(kind, data) is some(at) { fail Malformed.bad_pointer(data_at + at) }
    prove read_data(packet, kind, class, data_at, end) == data
    @at = end
    return @buffer.stage(part, ungrouped, owner, packet[head_at..end])
  }

  names_at = data_at + (layout.names_start(data) else fail Malformed.bad_data(data_at))
  @at = names_at
  var names = [root; 2]
  for i in 0..layout.names {
    invariant names_at <= @at <= end and @buffer.endings.holds(owner, owner_wire)
    invariant read_names(packet, names_at, i)
      == (joined(@buffer.endings.wires_of(names[..i])), Int(@at))
    invariant owner < @buffer.endings.wires.size
      and every name in names { name < @buffer.endings.wires.size }

    spec earlier = @buffer.endings.wires_of(names[..i])
    names[i] = @name(packet, end)
    prove @buffer.endings.wires_of(names[..i + 1])[..i] == earlier
  }

  tail = packet[@at..end]
  if not layout.allows_trailing(tail.size) { fail Malformed.bad_data(data_at) }
  @at = end

  var entry = @buffer.stage(part, ungrouped, owner, packet[head_at..names_at])
  prove entry.item.leading == data[..names_at - data_at]
    and entry.item.word(0) == kind
    and entry.item.word(2) == class
  proof spelled_data_is_sound(
    kind,
    class,
    data,
    @buffer.endings.wires_of(names[..layout.names]),
    tail,
  )
  @buffer.stage_names(edit entry, names[..layout.names], tail, layout.is_compressed)
  prove read_data(packet, kind, class, data_at, end) == entry.item.content().data by {
    prove data[..names_at - data_at] == packet[data_at..names_at]
    unfold read_data(packet, kind, class, data_at, end)
  }

  entry
}

// Reads a name that has to end by `end`.
fn Reader.name(edit self, packet: [u8], end: Size) -> Ending fails Malformed {
  proved require @is_sound(packet) and end <= packet.size
  claim if succeeds {
    @is_sound(packet) and @buffer.only_staged(old @buffer) and @at > old @at
  }

  claim if succeeds { result < @buffer.endings.wires.size and @at <= end }
  claim if succeeds {
    name_at(packet, old @at) == (@buffer.endings.wires[result], Int(@at))
  }

  bytes = packet[..end]
  start = @at
  last = labels_end(bytes, start) else fail Malformed.truncated(start)
  var rest = root
  if bytes[last] == 0 {
    @at = last + 1
  } else {
    rest = @pointer_target(bytes, last)
    @at = last + 2
  }

  if last - start + @buffer.endings.name_size(rest) > max_name_size {
    fail Malformed.long_name(start)
  }

  spec after = @buffer.endings.wires[rest]
  proof labels_are_followed(packet, start, start, last, after)
  name = @buffer.endings.add_labels(bytes[start..last], rest)

  // Some senders point at a final zero or at another pointer, so `last` is noted too.
  var ending = name, at = start
  while at <= last and at < @ending_at.size {
    invariant start <= at
      and if at <= last {
        are_labels(packet[at..last]) and @buffer.endings.wires[ending] == packet[at..last] + after
      }

    proof { labels_are_followed(packet, at, at, last, after) }

    @ending_at[at] = ending
    ending = @buffer.endings.without_first_label(ending)
    at += 1 + Int(bytes[at])
  }

  name
}

fn Reader.pointer_target(self, bytes: [u8], at: Size) -> Ending fails Malformed {
  if bytes[at] < pointer_bits >> 8 { fail Malformed.bad_label(at) }
  pointer = bytes.be16(at) else fail Malformed.truncated(at)
  target = pointer - pointer_bits
  if target >= at { fail Malformed.bad_pointer(at) }
  @ending_at[target] else fail Malformed.bad_pointer(at)
}
