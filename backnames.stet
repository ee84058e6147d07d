// Builds and edits DNS messages, whose names share their endings through backward pointers.

pub module

import ./core/buffer { Buffer }
import ./core/entry { Entry, Part }
import ./core/name
import ./core/record

pub type Name = name.Name
pub type BadName = name.BadName
pub type Question = record.Question
pub type Record = record.Record
pub type BadRecord = record.BadRecord
pub type Limit = buffer.Limit
pub type NoRoom = buffer.NoRoom

pub type Section = answer | authority | additional

table part_of(section: Section) -> Part {
  :answer     => :answer
  :authority  => :authority
  :additional => :additional
}

// A message that's ready to send after every edit. An edit that fails changes nothing.
pub type Message { buffer: Buffer }

pub fn Message.new(id: u16, flags: u16, limit: Limit) -> Message {
  Message { buffer: Buffer(id, flags, limit) }
}

pub fn Message.bytes(self) -> [u8] { @buffer.bytes }

pub fn Message.limit(self) -> Limit { @buffer.limit }

pub fn Message.id(self) -> u16 { @buffer.bytes.load_be16(0) }

pub fn Message.set_id(edit self, id: u16) { @buffer.set_id(id) }

// The header's second word, which has the flags, the opcode and the response code.
pub fn Message.flags(self) -> u16 { @buffer.bytes.load_be16(2) }

pub fn Message.set_flags(edit self, flags: u16) { @buffer.set_flags(flags) }

pub fn Message.questions(self) -> List<Question> {
  @entries(:question).map(entry => entry.question(@buffer.endings, @buffer.bytes))
}

pub fn Message.count(self, section: Section) -> Size { @buffer.count(part_of(section)) }

pub fn Message.records(self, section: Section) -> List<Record> {
  @entries(part_of(section)).map(entry => entry.record(@buffer.endings, @buffer.bytes))
}

pub fn Message.record(self, section: Section, index: Int) -> Record? {
  entry = try @entries(part_of(section)).get(index)
  entry.record(@buffer.endings, @buffer.bytes)
}

// Returns a record's type, without the cost of copying the record out.
pub fn Message.kind(self, section: Section, index: Int) -> u16? {
  entry = try @entries(part_of(section)).get(index)
  entry.kind(@buffer.bytes)
}

pub fn Message.add_question(edit self, question: Question) fails NoRoom {
  position = @buffer.count(:question)
  entry = @buffer.stage_question(question)
  @buffer.splice(position, position, [entry])
}

// Adds records to the end of a section.
pub fn Message.add(edit self, section: Section, records: [Record]) fails NoRoom {
  part = part_of(section)
  position = @buffer.first_of(part) + @buffer.count(part)
  fresh = records.map(record => @buffer.stage_record(part, record))
  @buffer.splice(position, position, fresh)
}

fn Message.entries(self, part: Part) -> [Entry] {
  first = @buffer.first_of(part)
  @buffer.entries[first..first + @buffer.count(part)]
}
