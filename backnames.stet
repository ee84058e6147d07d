// Builds and edits DNS messages, whose names share their endings through backward pointers.

pub module

import ./core/buffer { Buffer, max_edit_size, too_much }
import ./core/entry {
  Entry, Part, are_named_by, items_of, max_record_head, part_of, question_content, record_content,
}
import ./core/group { Group, questions }
import ./core/name
import ./core/opt
import ./core/query
import ./core/reader
import ./core/record
import ./core/reply { make_reply }
import ./core/reports { with_priorities }
import ./core/signatures
import ./proofs/laid_out { end_of, laid_out_around }
import ./proofs/lesser_first { new_group_is_an_offer, offer_keeps_its_betters }
import ./proofs/round_trip { message_reads_back }
import ./specs/meaning { Content, read_message, word_at }
import ./specs/outcome { fitted_is_orderly, is_outcome, is_refusal, reports_the_rest, rows_of_some }
import ./specs/plan { body_of }
import ./specs/received { packet_contents }
import ./specs/replies {
  agreed_size, all_stay_if_they_fit, ask_the_same, comes_from, extras_are_not_missed, falls_back,
  fitted_has_all_required, flags_for, has_no_whole_reply, has_tc, is_extra, is_signed,
  is_whole_reply, kept_rows_were_offered, lacks_required, only_truncating_sets_tc, opt_count,
  tells_of_another, to_fit, truncated, truncated_lacks_required, unsigned_stays_unsigned, wanted_by,
  wanted_rows_are_ours, wanted_tells_of_nobody_else, with_tc, without_extras,
}
import ./specs/rows {
  Row, are_orderly, contents_of, count_of, header_finds_parts, plain_items, position_of,
  rows_give_items, rows_of, size_of, some_are_orderly, splice_is_orderly,
}

pub type Name = name.Name
pub type BadName = name.BadName
pub type Question = record.Question
pub type Record = record.Record
pub type BadRecord = record.BadRecord
pub type Section = entry.Section
pub type Need = group.Need
pub type LeftOut = reports.LeftOut
pub type Limit = buffer.Limit
pub type NoRoom = buffer.NoRoom
pub type Malformed = reader.Malformed
pub type Transport = opt.Transport
pub type BadQuery = query.BadQuery
pub type Signed = signatures.Signed
pub type Omitted = reports.Omitted

// A message for one client, and the groups that it lacks, in the full message's order.
pub data Reply { message: Message, left_out: List<Omitted> }

pub data BadIndex { index: Int, count: Size }

BadIndex is Shown {
  fn text(self) -> Text { "there's no index {@index} in a section of {@count}" }
}

// A message that's ready to send after every edit. Each edit returns the optional groups that it
// had to drop, and one that fails changes nothing.
pub type Message { buffer: Buffer, last_group_id: Int = 0 }
  claim @buffer.is_ready() and are_orderly(rows_of(@buffer.entries))
  claim @last_group_id >= 0 and every entry in @buffer.entries { entry.group.id <= @last_group_id }
  claim every pub method {
    if fails {
      @bytes() == (old self).bytes()
        and @limit() == (old self).limit()
        and @rows() == (old self).rows()
    }
  }
  claim every pub method except [set_limit] { @limit() == (old self).limit() }
  claim every pub method except [set_id] { @id() == (old self).id() }
  claim every pub method except [set_flags] { @flags() == (old self).flags() }

// The claims here speak of a message's rows, which are its questions and records with their groups.
// specs/outcome.stet says what an edit may do when the rows that it wants don't fit.
spec fn Message.rows(self) -> [Row] { rows_of(@buffer.entries) }

spec fn Message.has_index(self, part: Part, index: Int) -> Bool {
  0 <= index < count_of(@rows(), part)
}

spec fn Message.position_of(self, part: Part, index: Int) -> Int {
  position_of(@rows(), part, index)
}

spec fn Message.row(self, part: Part, index: Int) -> Row? {
  if @has_index(part, index) { @rows().get(@position_of(part, index)) } else { none }
}

spec fn Message.next_group_id(self) -> Int { min(@last_group_id + 1, Int.max_value()) }

// Returns the rows that these records would have, as a new group.
spec fn Message.new_rows(self, section: Section, records: [Record], need: Need) -> [Row] {
  group = Group { id: @next_group_id(), need }
  records.map(record => Row { content: record_content(part_of(section), record), group })
}

// Offering an optional group must never cost one of a higher priority.
spec fn Message.keeps_all_above(self, earlier: Message, priority: Int) -> Bool {
  every row in earlier.rows() {
    if row.group.need is :optional(its) and its > priority { @rows().has(row) }
  }
}

pub fn Message.new(id: u16, flags: u16, limit: Limit) -> Message {
  claim never panics
  claim terminates
  claim result.rows() == []
    and result.id() == id
    and result.flags() == flags
    and result.limit() == limit

  Message { buffer: Buffer(id, flags, limit) }
}

// Reads a packet, and compresses its names afresh. The limit starts at 65,535, and nothing is
// dropped. Each set of records becomes a group, and most additional ones are `:optional(0)`. The
// name servers beside an answer are `:optional(1)`.
pub fn Message.parse(packet: [u8]) -> Message fails Malformed | NoRoom {
  claim never panics
  claim terminates

  // What it accepts, it reads as a reader that follows the pointers would.
  claim if succeeds { packet_contents(packet) == contents_of(result.rows()) }
  claim if succeeds {
    result.bytes()[..4] == packet[..4] and result.limit() == 65_535
  }

  buffer = reader.read_packet(packet)
  Message { last_group_id: buffer.entries.size, buffer }
}

pub fn Message.bytes(self) -> [u8] {
  claim never panics
  claim terminates
  claim result.size <= @limit()

  // A reader that checks every pointer finds exactly the message's questions and records.
  claim read_message(result) == contents_of(@rows())

  // They're what a plain writer makes of them, whichever edits led here.
  claim result.size == size_of(@rows()) and result[12..] == body_of(plain_items(@rows()))

  proof {
    rows_give_items(@buffer.entries)
    laid_out_around(@buffer.entries, @buffer.bytes, 0)
    header_finds_parts(@buffer.entries, @buffer.bytes)
    message_reads_back(@buffer.bytes, items_of(@buffer.entries))
  }

  @buffer.bytes
}

pub fn Message.limit(self) -> Limit {
  claim never panics
  claim terminates

  @buffer.limit
}

pub fn Message.set_limit(edit self, limit: Limit) -> List<LeftOut> fails NoRoom {
  claim never panics
  claim terminates
  claim if succeeds { @limit() == limit }
  claim if succeeds { is_outcome((old self).rows(), limit, @rows(), result) }
  claim if fails NoRoom(refusal) { is_refusal((old self).rows(), limit, refusal) }

  report = @buffer.set_limit(limit)
  proof fitted_is_orderly((old self).rows(), limit, rows_of(@buffer.entries))
  prove every i in 0..@buffer.entries.size {
    rows_of(@buffer.entries)[i].group.id <= @last_group_id
  }

  with_priorities(report)
}

pub fn Message.id(self) -> u16 {
  claim never panics
  claim terminates
  claim result == word_at(@bytes(), 0)

  @buffer.bytes.load_be16(0)
}

pub fn Message.set_id(edit self, id: u16) {
  claim never panics
  claim terminates
  claim @id() == id and @rows() == (old self).rows()

  @buffer.set_id(id)
}

// The header's second word, which has the flags, the opcode and the response code.
pub fn Message.flags(self) -> u16 {
  claim never panics
  claim terminates
  claim result == word_at(@bytes(), 2)

  @buffer.bytes.load_be16(2)
}

pub fn Message.set_flags(edit self, flags: u16) {
  claim never panics
  claim terminates
  claim @flags() == flags and @rows() == (old self).rows()

  @buffer.set_flags(flags)
}

pub fn Message.questions(self) -> List<Question> {
  claim never panics
  claim terminates
  claim result.size == count_of(@rows(), :question)
  claim every index, question in result {
    @row(:question, index)?.content == question_content(question)
  }

  (_, end) = @span(:question)
  var found = List<Question>()
  found.reserve(end)
  for position in 0..end { found.push(@buffer.question(position)) }

  found
}

pub fn Message.count(self, section: Section) -> Size {
  claim never panics
  claim terminates
  claim result == count_of(@rows(), part_of(section))

  proof header_finds_parts(@buffer.entries, @buffer.bytes)
  @buffer.count(part_of(section))
}

pub fn Message.records(self, section: Section) -> List<Record> {
  spec part = part_of(section)

  claim never panics
  claim terminates
  claim result.size == count_of(@rows(), part)
  claim every index, found in result { @row(part, index)?.content == record_content(part, found) }

  (start, end) = @span(part_of(section))

  @buffer.records(start, end)
}

pub fn Message.record(self, section: Section, index: Int) -> Record? {
  claim never panics
  claim terminates
  claim if @row(part_of(section), index) is some(row) {
    result is some(found) and record_content(part_of(section), found) == row.content
  } else {
    result is none
  }

  @buffer.record(try @find(part_of(section), index))
}

// Returns a record's type, without the cost of copying the record out.
pub fn Message.kind(self, section: Section, index: Int) -> u16? {
  claim never panics
  claim terminates
  claim if @row(part_of(section), index) is some(row) {
    result is some(kind) and kind == row.content.kind
  } else {
    result is none
  }

  @buffer.kind(try @find(part_of(section), index))
}

pub fn Message.need(self, section: Section, index: Int) -> Need? {
  claim never panics
  claim terminates
  claim result == @row(part_of(section), index)?.group.need

  @buffer.entries[try @find(part_of(section), index)].group.need
}

// Changes the need of a record's whole group.
pub fn Message.set_need(edit self, section: Section, index: Int, need: Need) fails BadIndex {
  spec before = (old self).rows()
  spec at = position_of(before, part_of(section), index)

  claim never panics
  claim terminates
  claim fails == not (old self).has_index(part_of(section), index)
  claim if succeeds {
    group = before[at].group
    @rows() == before.map(row => if row.group == group {
      Row { ..row, group: Group { ..group, need } }
    } else {
      row
    })
  }

  group = @buffer.entries[@position(part_of(section), index)].group
  prove every row in before {
    row.group.id != group.id or (row.group == group and row.content.part != :question)
  }

  @buffer.set_need(group, need)
  prove every i, row in before {
    rows_of(@buffer.entries)[i]
      == if row.group == group { Row { ..row, group: Group { ..group, need } } } else { row }
  }
}

pub fn Message.add_question(edit self, question: Question) -> List<LeftOut> fails NoRoom {
  spec before = (old self).rows()
  spec at = count_of(before, :question)
  spec wanted =
    before[..at] + [Row { content: question_content(question), group: questions }] + before[at..]

  claim never panics except [too_much]
  claim terminates
  claim if succeeds { is_outcome(wanted, @limit(), @rows(), result) }
  claim if fails NoRoom(refusal) { is_refusal(wanted, @limit(), refusal) }

  (_, position) = @span(:question)
  entry = @buffer.stage_question(question)

  @splice(position, position, [entry], proof_only(wanted))
}

pub fn Message.rename_question(edit self, index: Int, name: Name) -> List<LeftOut>
    fails NoRoom | BadIndex {
  spec wanted = renamed((old self).rows(), index, name)

  claim never panics except [too_much]
  claim terminates
  claim (fails BadIndex) == not (old self).has_index(:question, index)
  claim if succeeds { is_outcome(wanted, @limit(), @rows(), result) }
  claim if fails NoRoom(refusal) { is_refusal(wanted, @limit(), refusal) }

  @rename_at(@position(:question, index), name)
}

// Adds records to the end of a section, as one new group.
pub fn Message.add(edit self, section: Section, records: [Record], need: Need) -> List<LeftOut>
    fails NoRoom {
  spec before = (old self).rows()
  spec at = position_of(before, part_of(section), count_of(before, part_of(section)))
  spec wanted = before[..at] + (old self).new_rows(section, records, need) + before[at..]

  claim never panics except [too_much]
  claim terminates
  claim every row in before { row.group.id != (old self).next_group_id() }
  claim if succeeds { is_outcome(wanted, @limit(), @rows(), result) }
  claim if fails NoRoom(refusal) { is_refusal(wanted, @limit(), refusal) }
  claim if need is :optional(priority) { succeeds and @keeps_all_above(old self, priority) }

  @insert_at(section, @count(section), records, need)
}

// Inserts records as one new group. The first gets this index, which may be the section's count.
pub fn Message.insert(
  edit self,
  section: Section,
  index: Int,
  records: [Record],
  need: Need,
) -> List<LeftOut> fails NoRoom | BadIndex {
  spec before = (old self).rows()
  spec at = position_of(before, part_of(section), index)
  spec wanted = before[..at] + (old self).new_rows(section, records, need) + before[at..]

  claim never panics except [too_much]
  claim terminates
  claim if succeeds {
    every row in before { row.group.id != (old self).next_group_id() }
  }

  claim (fails BadIndex) == not 0 <= index <= count_of(before, part_of(section))
  claim if succeeds { is_outcome(wanted, @limit(), @rows(), result) }
  claim if fails NoRoom(refusal) { is_refusal(wanted, @limit(), refusal) }
  claim if need is :optional(priority) {
    not (fails NoRoom) and @keeps_all_above(old self, priority)
  }

  if not 0 <= index <= @count(section) { fail BadIndex { index, count: @count(section) } }
  @insert_at(section, index, records, need)
}

// Inserts a record after the one at this index, and in its group.
pub fn Message.add_to_group(
  edit self,
  section: Section,
  index: Int,
  record: Record,
) -> List<LeftOut> fails NoRoom | BadIndex {
  spec before = (old self).rows()
  spec at = position_of(before, part_of(section), index)
  spec added = Row { content: record_content(part_of(section), record), group: before[at].group }
  spec wanted = before[..at + 1] + [added] + before[at + 1..]

  claim never panics except [too_much]
  claim terminates
  claim (fails BadIndex) == not (old self).has_index(part_of(section), index)
  claim if succeeds { is_outcome(wanted, @limit(), @rows(), result) }
  claim if fails NoRoom(refusal) { is_refusal(wanted, @limit(), refusal) }

  position = @position(part_of(section), index)
  entry = @buffer.stage_record(part_of(section), @buffer.entries[position].group, record)
  proof {
    laid_out_around(@buffer.entries, @buffer.bytes, position + 1)
    splice_is_orderly(before, part_of(section), at + 1, at + 1, [added], added.group)
  }

  @splice(position + 1, position + 1, [entry], proof_only(wanted))
}

// Removes one record. Even this can need room, in a message of over 16,384 bytes: an ending whose
// next user is beyond a pointer's reach has to be spelled out by every user.
pub fn Message.remove(edit self, section: Section, index: Int) -> List<LeftOut>
    fails NoRoom | BadIndex {
  spec before = (old self).rows()
  spec at = position_of(before, part_of(section), index)
  spec wanted = before[..at] + before[at + 1..]

  claim never panics
  claim terminates
  claim (fails BadIndex) == not (old self).has_index(part_of(section), index)
  claim if succeeds { is_outcome(wanted, @limit(), @rows(), result) }
  claim if fails NoRoom(refusal) { is_refusal(wanted, @limit(), refusal) }

  position = @position(part_of(section), index)
  @splice(position, position + 1, [], proof_only(wanted))
}

// Removes a record and the rest of its group.
pub fn Message.remove_group(edit self, section: Section, index: Int) -> List<LeftOut>
    fails NoRoom | BadIndex {
  spec before = (old self).rows()
  spec at = position_of(before, part_of(section), index)
  spec wanted = before.filter(row => row.group != before[at].group)

  claim never panics
  claim terminates
  claim (fails BadIndex) == not (old self).has_index(part_of(section), index)
  claim if succeeds { is_outcome(wanted, @limit(), @rows(), result) }
  claim if fails NoRoom(refusal) { is_refusal(wanted, @limit(), refusal) }

  position = @position(part_of(section), index)
  group = @buffer.entries[position].group
  start = @buffer.entries[..position].find_where(entry => entry.group == group) else position
  others = @buffer.entries[start..].filter(entry => entry.group != group)
  proof {
    laid_out_around(@buffer.entries, @buffer.bytes, start)
    prove every entry in @buffer.entries { entry.head_size <= max_record_head }
    some_are_orderly(before, row => row.group != group)
    rows_of_some(@buffer.entries[start..], other => other != group)
    prove before == before[..start] + rows_of(@buffer.entries[start..])
    filter_join(before[..start], rows_of(@buffer.entries[start..]), row => row.group != group)
    filter_all(before[..start], row => row.group != group)
    filter_same(before, row => row.group != group, row => row.group != before[at].group)
    prove wanted == before[..start] + rows_of(others)
    prove every entry in others { @buffer.entries[start..].has(entry) }
    prove every entry in others { @buffer.can_move(entry, end_of(@buffer.entries[..start])) }
    prove are_named_by(others, @buffer.endings.wires)
  }

  @splice(start, @buffer.entries.size, others, proof_only(wanted))
}

// Gives one record a new owner. Names that shared the old one's bytes read as they did.
pub fn Message.rename(edit self, section: Section, index: Int, owner: Name) -> List<LeftOut>
    fails NoRoom | BadIndex {
  spec wanted = renamed((old self).rows(), (old self).position_of(part_of(section), index), owner)

  claim never panics except [too_much]
  claim terminates
  claim (fails BadIndex) == not (old self).has_index(part_of(section), index)
  claim if succeeds { is_outcome(wanted, @limit(), @rows(), result) }
  claim if fails NoRoom(refusal) { is_refusal(wanted, @limit(), refusal) }

  @rename_at(@position(part_of(section), index), owner)
}

// Puts a record in another's place and group, such as to change a name in its data.
pub fn Message.replace(edit self, section: Section, index: Int, record: Record) -> List<LeftOut>
    fails NoRoom | BadIndex {
  spec before = (old self).rows()
  spec at = position_of(before, part_of(section), index)
  spec added = Row { content: record_content(part_of(section), record), group: before[at].group }
  spec wanted = before[..at] + [added] + before[at + 1..]

  claim never panics except [too_much]
  claim terminates
  claim (fails BadIndex) == not (old self).has_index(part_of(section), index)
  claim if succeeds { is_outcome(wanted, @limit(), @rows(), result) }
  claim if fails NoRoom(refusal) { is_refusal(wanted, @limit(), refusal) }

  position = @position(part_of(section), index)
  entry = @buffer.stage_record(part_of(section), @buffer.entries[position].group, record)
  proof {
    laid_out_around(@buffer.entries, @buffer.bytes, position)
    splice_is_orderly(before, part_of(section), at, at + 1, [added], added.group)
  }

  @splice(position, position + 1, [entry], proof_only(wanted))
}

// Makes the reply to a client's query, in a size that both sides take, with `spare` bytes of that
// left free for a signature. If the required groups don't fit, the reply is truncated and has TC
// set. An OPT record's cookies and subnets stay only if they agree with the query's. A message with
// a TSIG or a SIG(0) is refused, so check that and remove it first.
//
// A brief reply first leaves out the optional groups of the authority and additional sections,
// apart from those that hold an OPT record. If only the full reply has room for the required
// groups, it's given instead.
pub fn Message.reply_to(
  self,
  query: Message,
  transport: Transport,
  largest: Limit,
  spare: u16 = 0,
  brief: Bool = false,
) -> Reply fails BadQuery | Signed | NoRoom {
  spec wanted = wanted_by(query.rows(), @rows())
  spec fitting = to_fit(wanted, brief)
  spec size = agreed_size(query.rows(), transport, largest)
  spec flags = flags_for(query.rows(), @rows(), @flags())
  spec is_ours = ask_the_same(@rows(), query.rows())

  claim never panics except [too_much]
  claim terminates
  claim (fails BadQuery.other_questions) == not is_ours
  claim (fails BadQuery.several_opts) == (is_ours and opt_count(query.rows()) > 1)
  claim (fails Signed) == (is_signed(@rows()) and not (fails BadQuery))
  claim if fails NoRoom(refusal) {
    has_no_whole_reply(wanted, brief, size - spare)
      and refusal.limit == size
      and refusal.needed == size_of(truncated(wanted)) + spare > size
  }

  claim if succeeds {
    result.message.id() == query.id() and result.message.limit() == size
  }

  claim if succeeds {
    reports_the_rest(wanted, result.message.rows(), result.left_out)
  }

  // It's what an edit would leave, or it's truncated because an edit would be refused.
  claim if succeeds {
    kept = result.message.rows()
    (is_whole_reply(wanted, brief, size - spare, kept) and result.message.flags() == flags)
      or (has_no_whole_reply(wanted, brief, size - spare)
        and kept == truncated(wanted)
        and result.message.flags() == with_tc(flags))
  }

  // A client never takes part of an answer for all of it, or is sent to TCP for nothing.
  claim if succeeds {
    has_tc(result.message.flags())
      == (has_tc(@flags()) or lacks_required(wanted, result.message.rows()))
  }

  // It never gets more than it can take, or a record that this message doesn't have.
  claim if succeeds { result.message.bytes().size + spare <= size <= largest }
  claim if succeeds {
    every row in result.message.rows() {
      row.content.part == :question or comes_from(row, @rows(), query.rows())
    }
  }

  // Nor does it get another client's cookie or subnet, or another packet's signature.
  claim if succeeds { not tells_of_another(result.message.rows(), query.rows()) }
  claim if succeeds { not is_signed(result.message.rows()) }

  // A brief reply has no extra unless only the full one fits. It has all the rest if that fits.
  claim if succeeds and brief and not falls_back(wanted, size - spare, result.message.rows()) {
    every row in result.message.rows() { not is_extra(wanted, row.group) }
  }

  claim if brief and size_of(without_extras(wanted)) + spare <= size {
    (fails BadQuery)
      or (fails Signed)
      or (succeeds and result.message.rows() == without_extras(wanted))
  }

  (buffer, left_out) = make_reply(@buffer, query.buffer, transport, largest, spare, brief)
  proof {
    kept = rows_of(buffer.entries)
    rows_give_items(buffer.entries)
    extras_are_not_missed(wanted, brief, kept)
    fitted_has_all_required(fitting, size - spare, kept)
    fitted_has_all_required(wanted, size - spare, kept)
    truncated_lacks_required(wanted, size - spare)
    only_truncating_sets_tc(query.rows(), @rows(), @flags())
    wanted_rows_are_ours(query.rows(), @rows())
    wanted_tells_of_nobody_else(query.rows(), @rows())
    unsigned_stays_unsigned(query.rows(), @rows())
    all_stay_if_they_fit(fitting, size - spare, kept)
    kept_rows_were_offered(wanted, brief, size - spare, kept)
    prove every row in kept { wanted.has(row) }
    prove every row in @rows() { row.group.id <= @last_group_id }
    prove every row in wanted { row.group.id <= @last_group_id }
    prove every i in 0..buffer.entries.size { kept[i].group.id <= @last_group_id }
  }

  Reply { message: Message { buffer, last_group_id: @last_group_id }, left_out }
}

spec fn renamed(rows: [Row], at: Int, owner: Name) -> [Row] {
  row = rows.get(at) else return rows
  rows.with_item_at(at, Row { ..row, content: Content { ..row.content, owner: owner.wire } })
}

// Whether an edit left all but the rows as they were, and those too if it was refused.
spec fn Message.follows(self, earlier: Message, is_refused: Bool) -> Bool {
  @buffer.keeps_id_and_flags(earlier.buffer)
    and @buffer.limit == earlier.buffer.limit
    and if is_refused {
      @buffer.bytes == earlier.buffer.bytes and @rows() == earlier.rows()
    } else {
      true
    }
}

fn Message.insert_at(
  edit self,
  section: Section,
  index: Size,
  records: [Record],
  need: Need,
) -> List<LeftOut> fails NoRoom {
  spec before = (old self).rows()
  spec at = position_of(before, part_of(section), index)
  spec wanted = before[..at] + (old self).new_rows(section, records, need) + before[at..]

  proved require index <= count_of(@rows(), part_of(section))
  claim @follows(old self, fails)
    and @last_group_id == (old self).next_group_id() > old @last_group_id
  claim if succeeds { is_outcome(wanted, @limit(), @rows(), result) }
  claim if fails NoRoom(refusal) { is_refusal(wanted, @limit(), refusal) }
  claim if need is :optional(priority) { succeeds and @keeps_all_above(old self, priority) }

  part = part_of(section)
  position = @span(part).0 + index
  @last_group_id = @last_group_id.checked_add(1) else too_much()
  group = Group { id: @last_group_id, need }
  fresh = @buffer.stage_records(part, group, records)
  proof {
    splice_is_orderly(before, part, at, at, rows_of(fresh), group)
    rows_give_items(@buffer.entries)
    new_group_is_an_offer(before, at, rows_of(fresh), group, @limit())
  }

  report = @splice(position, position, fresh, proof_only(wanted))
  proof offer_keeps_its_betters(wanted, group, @limit(), @rows(), report)
  report
}

fn Message.rename_at(edit self, position: Size, name: Name) -> List<LeftOut> fails NoRoom {
  spec wanted = renamed((old self).rows(), position, name)

  proved require position < @buffer.entries.size
  claim @follows(old self, fails)
  claim if succeeds { is_outcome(wanted, @limit(), @rows(), result) }
  claim if fails NoRoom(refusal) { is_refusal(wanted, @limit(), refusal) }

  entry = @buffer.stage_renamed(position, name)
  @splice(position, position + 1, [entry], proof_only(wanted))
}

// Every edit but `set_limit` ends here.
fn Message.splice(
  edit self,
  start: Size,
  end: Size,
  fresh: [Entry],
  wanted: ProofOnly<List<Row>>,
) -> List<LeftOut> fails NoRoom {
  proved require start <= end <= @buffer.entries.size and are_orderly(wanted)
  proved require wanted == @rows()[..start] + rows_of(fresh) + @rows()[end..]
  proved require are_named_by(fresh, @buffer.endings.wires) and fresh.size <= max_edit_size
  proved require every entry in fresh {
    entry.group.id <= @last_group_id
      and entry.head_size <= max_record_head
      and @buffer.can_move(entry, end_of(@buffer.entries[..start]))
  }

  claim @follows(old self, fails) and @last_group_id == old @last_group_id
  claim if succeeds { is_outcome(wanted, @limit(), @rows(), result) }
  claim if fails NoRoom(refusal) { is_refusal(wanted, @limit(), refusal) }

  prove rows_of(@buffer.entries[..start] + fresh + @buffer.entries[end..]) == wanted
  report = @buffer.splice(start, end, fresh)
  proof fitted_is_orderly(wanted, @buffer.limit, rows_of(@buffer.entries))
  prove every i in 0..@buffer.entries.size {
    rows_of(@buffer.entries)[i].group.id <= @last_group_id
  }

  with_priorities(report)
}

fn Message.position(self, part: Part, index: Int) -> Size fails BadIndex {
  claim succeeds == @has_index(part, index)
  claim if succeeds { @is_at(result, part, index) }

  @find(part, index) else fail BadIndex { index, count: @buffer.count(part) }
}

fn Message.find(self, part: Part, index: Int) -> Size? {
  claim if result is some(position) {
    @is_at(position, part, index)
  } else {
    not @has_index(part, index)
  }

  (start, end) = @span(part)
  if 0 <= index < end - start { start + index } else { none }
}

spec fn Message.is_at(self, position: Int, part: Part, index: Int) -> Bool {
  @has_index(part, index)
    and position == @position_of(part, index)
    and (part != :question or position == index)
    and 0 <= position < @rows().size
    and @rows()[position].content.part == part
}

// Returns where a part's entries begin and end.
fn Message.span(self, part: Part) -> (Size, Size) {
  claim result.0 == @position_of(part, 0) and result.1 == result.0 + count_of(@rows(), part)
  claim result.1 <= @rows().size and (part != :question or result.0 == 0)
  claim every i in result.0..result.1 { @rows()[i].content.part == part }

  proof { header_finds_parts(@buffer.entries, @buffer.bytes) }

  start = @buffer.first_of(part)
  (start, start + @buffer.count(part))
}
