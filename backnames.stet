// Builds and edits DNS messages, whose names share their endings through backward pointers.

pub module

import ./core/buffer { Buffer }
import ./core/entry { Entry, Part, part_of }
import ./core/group { Group }
import ./core/name
import ./core/reader
import ./core/record

pub type Name = name.Name
pub type BadName = name.BadName
pub type Question = record.Question
pub type Record = record.Record
pub type BadRecord = record.BadRecord
pub type Section = entry.Section
pub type Need = group.Need
pub type LeftOut = buffer.LeftOut
pub type Limit = buffer.Limit
pub type NoRoom = buffer.NoRoom
pub type Malformed = reader.Malformed

pub data BadIndex { index: Int, count: Size }

BadIndex is Shown {
  fn text(self) -> Text { "there's no index {@index} in a section of {@count}" }
}

// A message that's ready to send after every edit. Each edit returns the optional groups that it
// had to drop, and one that fails changes nothing.
pub type Message { buffer: Buffer, last_group_id: Int = 0 }
  claim every pub method {
    if fails {
      @bytes() == (old self).bytes() and @limit() == (old self).limit()
    }
  }

pub fn Message.new(id: u16, flags: u16, limit: Limit) -> Message {
  Message { buffer: Buffer(id, flags, limit) }
}

// Reads a packet, and compresses its names afresh. The limit starts at 65,535, and nothing is
// dropped. Each set of records becomes a group, and most additional ones are `:optional(0)`.
pub fn Message.parse(packet: [u8]) -> Message fails Malformed | NoRoom {
  buffer = reader.read_packet(packet)
  Message { last_group_id: buffer.entries.size, buffer }
}

pub fn Message.bytes(self) -> [u8] {
  claim result.size <= @limit()

  @buffer.bytes
}

pub fn Message.limit(self) -> Limit { @buffer.limit }

pub fn Message.set_limit(edit self, limit: Limit) -> List<LeftOut> fails NoRoom {
  @buffer.set_limit(limit)
}

pub fn Message.id(self) -> u16 { @buffer.bytes.load_be16(0) }

pub fn Message.set_id(edit self, id: u16) { @buffer.set_id(id) }

// The header's second word, which has the flags, the opcode and the response code.
pub fn Message.flags(self) -> u16 { @buffer.bytes.load_be16(2) }

pub fn Message.set_flags(edit self, flags: u16) { @buffer.set_flags(flags) }

pub fn Message.questions(self) -> List<Question> {
  var questions = List<Question>()
  for position in 0..@buffer.count(:question) { questions.push(@buffer.question(position)) }
  questions
}

pub fn Message.count(self, section: Section) -> Size { @buffer.count(part_of(section)) }

pub fn Message.records(self, section: Section) -> List<Record> {
  first = @buffer.first_of(part_of(section))
  @buffer.records(first, first + @count(section))
}

pub fn Message.record(self, section: Section, index: Int) -> Record? {
  @buffer.record(try @find(part_of(section), index))
}

// Returns a record's type, without the cost of copying the record out.
pub fn Message.kind(self, section: Section, index: Int) -> u16? {
  @buffer.kind(try @find(part_of(section), index))
}

pub fn Message.need(self, section: Section, index: Int) -> Need? {
  @buffer.entries[try @find(part_of(section), index)].group.need
}

// Changes the need of a record's whole group.
pub fn Message.set_need(edit self, section: Section, index: Int, need: Need) fails BadIndex {
  group = @buffer.entries[@position(part_of(section), index)].group
  @buffer.set_need(group, need)
}

pub fn Message.add_question(edit self, question: Question) -> List<LeftOut> fails NoRoom {
  position = @buffer.count(:question)
  entry = @buffer.stage_question(question)
  @buffer.splice(position, position, [entry])
}

pub fn Message.rename_question(edit self, index: Int, name: Name) -> List<LeftOut>
    fails NoRoom | BadIndex {
  @rename_at(@position(:question, index), name)
}

// Adds records to the end of a section, as one new group.
pub fn Message.add(edit self, section: Section, records: [Record], need: Need) -> List<LeftOut>
    fails NoRoom {
  @insert_at(section, @count(section), records, need)
}

// Inserts records as one new group. The first gets this index, which may be the section's count.
pub fn Message.insert(
  edit self,
  section: Section,
  index: Int,
  records: [Record],
  need: Need,
) -> List<LeftOut> fails NoRoom | BadIndex {
  if not 0 <= index <= @count(section) { fail BadIndex { index, count: @count(section) } }
  @insert_at(section, index, records, need)
}

// Inserts a record after the one at this index, and in its group.
pub fn Message.add_to_group(
  edit self,
  section: Section,
  index: Int,
  record: Record,
) -> List<LeftOut> fails NoRoom | BadIndex {
  position = @position(part_of(section), index)
  entry = @buffer.stage_record(part_of(section), @buffer.entries[position].group, record)
  @buffer.splice(position + 1, position + 1, [entry])
}

// Removes one record. Even this can need room, in a message of over 16,384 bytes: an ending whose
// next user is beyond a pointer's reach has to be spelled out by every user.
pub fn Message.remove(edit self, section: Section, index: Int) -> List<LeftOut>
    fails NoRoom | BadIndex {
  position = @position(part_of(section), index)
  @buffer.splice(position, position + 1, [])
}

// Removes a record and the rest of its group.
pub fn Message.remove_group(edit self, section: Section, index: Int) -> List<LeftOut>
    fails NoRoom | BadIndex {
  position = @position(part_of(section), index)
  group = @buffer.entries[position].group
  start = @buffer.entries[..position].find_where(entry => entry.group == group) else position
  others = @buffer.entries[start..].filter(entry => entry.group != group)
  @buffer.splice(start, @buffer.entries.size, others)
}

// Gives one record a new owner. Names that shared the old one's bytes read as they did.
pub fn Message.rename(edit self, section: Section, index: Int, owner: Name) -> List<LeftOut>
    fails NoRoom | BadIndex {
  @rename_at(@position(part_of(section), index), owner)
}

// Puts a record in another's place and group, such as to change a name in its data.
pub fn Message.replace(edit self, section: Section, index: Int, record: Record) -> List<LeftOut>
    fails NoRoom | BadIndex {
  position = @position(part_of(section), index)
  entry = @buffer.stage_record(part_of(section), @buffer.entries[position].group, record)
  @buffer.splice(position, position + 1, [entry])
}

fn Message.insert_at(
  edit self,
  section: Section,
  index: Size,
  records: [Record],
  need: Need,
) -> List<LeftOut> fails NoRoom {
  part = part_of(section)
  position = @buffer.first_of(part) + index
  @last_group_id += 1
  group = Group { id: @last_group_id, need }
  fresh = records.map(record => @buffer.stage_record(part, group, record))
  @buffer.splice(position, position, fresh)
}

fn Message.rename_at(edit self, position: Size, name: Name) -> List<LeftOut> fails NoRoom {
  owner = @buffer.endings.add(name)
  @buffer.splice(position, position + 1, [Entry { ..@buffer.entries[position], owner }])
}

fn Message.position(self, part: Part, index: Int) -> Size fails BadIndex {
  @find(part, index) else fail BadIndex { index, count: @buffer.count(part) }
}

fn Message.find(self, part: Part, index: Int) -> Size? {
  if 0 <= index < @buffer.count(part) { @buffer.first_of(part) + index } else { none }
}
