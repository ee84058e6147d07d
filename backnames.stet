// Builds and edits DNS messages, whose names share their endings through backward pointers.

pub module

import ./core/buffer { Buffer }
import ./core/entry { Entry, Part }
import ./core/name
import ./core/record

pub type Name = name.Name
pub type BadName = name.BadName
pub type Question = record.Question
pub type Record = record.Record
pub type BadRecord = record.BadRecord
pub type Limit = buffer.Limit
pub type NoRoom = buffer.NoRoom

pub data BadIndex { index: Int, count: Size }

BadIndex is Shown {
  fn text(self) -> Text { "there's no index {@index} in a section of {@count}" }
}

pub type Section = answer | authority | additional

table part_of(section: Section) -> Part {
  :answer     => :answer
  :authority  => :authority
  :additional => :additional
}

// A message that's ready to send after every edit. An edit that fails changes nothing.
pub type Message { buffer: Buffer }

pub fn Message.new(id: u16, flags: u16, limit: Limit) -> Message {
  Message { buffer: Buffer(id, flags, limit) }
}

pub fn Message.bytes(self) -> [u8] { @buffer.bytes }

pub fn Message.limit(self) -> Limit { @buffer.limit }

pub fn Message.id(self) -> u16 { @buffer.bytes.load_be16(0) }

pub fn Message.set_id(edit self, id: u16) { @buffer.set_id(id) }

// The header's second word, which has the flags, the opcode and the response code.
pub fn Message.flags(self) -> u16 { @buffer.bytes.load_be16(2) }

pub fn Message.set_flags(edit self, flags: u16) { @buffer.set_flags(flags) }

pub fn Message.questions(self) -> List<Question> {
  @entries(:question).map(entry => entry.question(@buffer.endings, @buffer.bytes))
}

pub fn Message.count(self, section: Section) -> Size { @buffer.count(part_of(section)) }

pub fn Message.records(self, section: Section) -> List<Record> {
  @entries(part_of(section)).map(entry => entry.record(@buffer.endings, @buffer.bytes))
}

pub fn Message.record(self, section: Section, index: Int) -> Record? {
  entry = try @entries(part_of(section)).get(index)
  entry.record(@buffer.endings, @buffer.bytes)
}

// Returns a record's type, without the cost of copying the record out.
pub fn Message.kind(self, section: Section, index: Int) -> u16? {
  entry = try @entries(part_of(section)).get(index)
  entry.kind(@buffer.bytes)
}

pub fn Message.add_question(edit self, question: Question) fails NoRoom {
  position = @buffer.count(:question)
  entry = @buffer.stage_question(question)
  @buffer.splice(position, position, [entry])
}

pub fn Message.rename_question(edit self, index: Int, name: Name) fails NoRoom | BadIndex {
  @rename_at(@position(:question, index), name)
}

// Adds records to the end of a section.
pub fn Message.add(edit self, section: Section, records: [Record]) fails NoRoom {
  @insert_at(section, @count(section), records)
}

// Inserts records so that the first has this index, which may be the section's count.
pub fn Message.insert(edit self, section: Section, index: Int, records: [Record])
    fails NoRoom | BadIndex {
  if not 0 <= index <= @count(section) { fail BadIndex { index, count: @count(section) } }
  @insert_at(section, index, records)
}

// Removes one record. Even this can need room, in a message of over 16,384 bytes: an ending whose
// next user is beyond a pointer's reach has to be spelled out by every user.
pub fn Message.remove(edit self, section: Section, index: Int) fails NoRoom | BadIndex {
  position = @position(part_of(section), index)
  @buffer.splice(position, position + 1, [])
}

// Gives one record a new owner. Names that shared the old one's bytes read as they did.
pub fn Message.rename(edit self, section: Section, index: Int, owner: Name)
    fails NoRoom | BadIndex {
  @rename_at(@position(part_of(section), index), owner)
}

// Puts a record in another's place, such as to change a name in its data.
pub fn Message.replace(edit self, section: Section, index: Int, record: Record)
    fails NoRoom | BadIndex {
  position = @position(part_of(section), index)
  entry = @buffer.stage_record(part_of(section), record)
  @buffer.splice(position, position + 1, [entry])
}

fn Message.insert_at(edit self, section: Section, index: Size, records: [Record]) fails NoRoom {
  part = part_of(section)
  position = @buffer.first_of(part) + index
  fresh = records.map(record => @buffer.stage_record(part, record))
  @buffer.splice(position, position, fresh)
}

fn Message.rename_at(edit self, position: Size, name: Name) fails NoRoom {
  owner = @buffer.endings.add(name.wire)
  @buffer.splice(position, position + 1, [Entry { ..@buffer.entries[position], owner }])
}

fn Message.position(self, part: Part, index: Int) -> Size fails BadIndex {
  count = @buffer.count(part)
  if not 0 <= index < count { fail BadIndex { index, count } }
  @buffer.first_of(part) + index
}

fn Message.entries(self, part: Part) -> [Entry] {
  first = @buffer.first_of(part)
  @buffer.entries[first..first + @buffer.count(part)]
}
