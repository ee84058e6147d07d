// What a buffer knows about each of its questions and records, and how one is written and read.
//
//   owner | head | up to two names | tail
//
// The head and the tail are plain bytes, which an edit only moves. The names are written afresh.

import ./endings { Ending, Endings, root }
import ./group { Group }
import ./record { Question, Record }

pub const header_size = 12
pub const question_head_size = 4  // A type and a class.
pub const record_head_size = 10   // Those, a time to live, and the data's size.

// The four parts of a message, in order.
pub type Part = question | answer | authority | additional

pub type Section = answer | authority | additional

pub fn part_of(section: Section) -> Part { Part.all[Int(section) + 1] }

pub fn section_of(part: Part) -> Section { Section.all[Int(part) - 1] }

pub data Entry {
  part: Part,
  group: Group,
  owner: Ending,
  head_at: Size,
  head_size: u32,  // This includes any data that comes before the names.
  names: [Ending; 2] = [root; 2],
  name_count: u8 = 0,
  tail_size: u8 = 0,
  end: Size,
}

pub spec fn groups_of(entries: [Entry]) -> [Group] { entries.map(entry => entry.group) }

// Places the entries one after another from `start`, and returns where the last one will end.
pub fn place_all(entries: [Entry], edit endings: Endings, start: Size) -> Size {
  var at = start
  for entry in entries { at = entry.place(edit endings, at) }
  at
}

pub fn Entry.place(self, edit endings: Endings, start: Size) -> Size {
  var at = endings.place(@owner, start) + @head_size
  for name in @names[..@name_count] { at = endings.place(name, at) }
  at + @tail_size
}

// Writes the entry where it was placed in `bytes`, taking its head and tail from `source`.
pub fn Entry.move_to(edit self, endings: Endings, source: [u8], edit bytes: [u8], start: Size) {
  head_at = endings.write(@owner, edit bytes, start)
  var at = head_at + @head_size
  bytes[head_at..at].copy_from(@head(source))
  for name in @names[..@name_count] { at = endings.write(name, edit bytes, at) }
  end = at + @tail_size
  if end > at { bytes[at..end].copy_from(@tail(source)) }
  if @part != :question {
    data_at = head_at + record_head_size
    bytes.store_be16(data_at - 2, u16(end - data_at))
  }

  @head_at = head_at
  @end = end
}

pub fn Entry.head(self, source: [u8]) -> [u8] { source[@head_at..@head_at + @head_size] }

fn Entry.tail(self, source: [u8]) -> [u8] { source[@end - @tail_size..@end] }

pub fn Entry.kind(self, source: [u8]) -> u16 { source.load_be16(@head_at) }

pub fn Entry.class(self, source: [u8]) -> u16 { source.load_be16(@head_at + 2) }

pub fn Entry.question(self, endings: Endings, source: [u8]) -> Question {
  Question { name: endings.name(@owner), kind: @kind(source), class: @class(source) }
}

pub fn Entry.record(self, endings: Endings, source: [u8]) -> Record {
  head = @head(source)
  var data = copy head[record_head_size..]
  for name in @names[..@name_count] { endings.spell(name, edit data) }
  data.extend(@tail(source))
  Record(endings.name(@owner), @kind(source), head.load_be32(4), data, @class(source)) catch _ {
    panic("an entry is made from a sound record")
  }
}
