// A message's bytes, and the one edit that changes them, which replaces a run of entries.
//
// An edit first places the names from that point on, which finds the new size without changing a
// byte. Only if that fits does it write them. The bytes before the edit are left alone, so adding
// to the end costs the same however long the message is.

import ./endings { Ending, Endings, root }
import ./entry { Entry, Part, Section, header_size, place_all, section_of }
import ./entry { groups_of, question_head_size, record_head_size }
import ./fitting
import ./group { Group, Need, is_fair_cut, questions }
import ./layout { layout_of }
import ./name { whole_name_end }
import ./plan { Item, empty_plan }
import ./record { Question, Record }

pub const max_message_size = 65_535
const min_sweep_count = 1024

// The most bytes that a message may have, counting its header.
pub type Limit = Int where header_size <= it <= max_message_size

// A group that was dropped for lack of space, with all its records as the edit would have left
// them.
pub data LeftOut { section: Section, priority: Int, records: List<Record> }

// The questions and the required groups alone would have needed this many bytes.
pub data NoRoom { needed: Size, limit: Size }

NoRoom is Shown {
  fn text(self) -> Text {
    "the message needs {@needed} bytes, but its limit is {@limit}"
  }
}

pub type Buffer {
  pub readonly bytes: List<u8>,
  pub readonly limit: Limit,
  pub readonly entries: List<Entry>,
  pub endings: Endings,

  // An edit takes heads and tails from here. Those that are in `bytes` are copied to the same
  // offsets, and those of new entries are staged after them.
  pub readonly source: List<u8>,

  // Removed names leave their endings behind, which are swept out once there are this many in all.
  sweep_at: Size = min_sweep_count,
}
  claim @bytes.size <= @limit

pub fn Buffer.new(id: u16, flags: u16, limit: Limit) -> Buffer {
  var buffer = Buffer {
    bytes: empty_header(limit),
    limit,
    entries: [],
    endings: Endings(),
    source: empty_header(limit),
  }

  buffer.set_id(id)
  buffer.set_flags(flags)
  buffer
}

// There's room for a typical message from the start, and a larger one grows as it needs to.
fn empty_header(limit: Limit) -> List<u8> {
  var bytes = List<u8>()
  bytes.reserve(min(limit, 512))
  bytes.grow_to(header_size, 0)
  bytes
}

pub fn Buffer.set_id(edit self, id: u16) { @bytes.store_be16(0, id) }

pub fn Buffer.set_flags(edit self, flags: u16) { @bytes.store_be16(2, flags) }

// Returns where the header counts a part's entries.
pub fn count_at(part: Part) -> Size { 4 + 2 * Int(part) }

pub fn Buffer.count(self, part: Part) -> Size { @bytes.load_be16(count_at(part)) }

// Returns the position in `entries` at which a part begins.
pub fn Buffer.first_of(self, part: Part) -> Size {
  var position: Size = 0
  for earlier in Part.all[..Int(part)] { position += @count(earlier) }
  position
}

// Reads one of `entries`, as do the next two methods.
pub fn Buffer.record(self, entry: Entry) -> Record { entry.record(@endings, @bytes) }

pub fn Buffer.question(self, entry: Entry) -> Question { entry.question(@endings, @bytes) }

pub fn Buffer.kind(self, entry: Entry) -> u16 { entry.kind(@bytes) }

// Returns an entry for the next splice, as do the other `stage` methods.
pub fn Buffer.stage(edit self, part: Part, group: Group, owner: Ending, head: [u8]) -> Entry {
  head_at = @source.size
  @source.extend(head)
  item: ProofOnly<Item> = proof_only(Item { part, owner: [], fixed: [] })
  Entry { part, group, owner, head_at, head_size: u32(head.size), end: @source.size, item }
}

// Adds bytes to the head of the entry that was staged last.
fn Buffer.stage_more(edit self, edit entry: Entry, bytes: [u8]) {
  @source.extend(bytes)
  entry.end = @source.size
  entry.head_size = u32(entry.end - entry.head_at)
}

// Finishes the entry that was staged last. Names that mustn't have pointers just join its head.
pub fn Buffer.stage_names(
  edit self,
  edit entry: Entry,
  names: [Ending],
  tail: [u8],
  is_compressed: Bool,
) {
  if not is_compressed {
    for name in names { @endings.spell(name, edit @source) }
    @stage_more(edit entry, tail)
    return
  }

  for i, name in names { entry.names[i] = name }
  entry.name_count = u8(names.size)
  @source.extend(tail)
  entry.tail_size = u8(tail.size)
  entry.end = @source.size
}

pub fn Buffer.stage_question(edit self, question: Question) -> Entry {
  var head = [u8(0); question_head_size]
  head.store_be16(0, question.kind)
  head.store_be16(2, question.class)
  owner = @endings.add(question.name)
  @stage(:question, questions, owner, head)
}

pub fn Buffer.stage_record(edit self, part: Part, group: Group, record: Record) -> Entry {
  // The data's size is filled in as the entry is written.
  var head = [u8(0); record_head_size]
  head.store_be16(0, record.kind)
  head.store_be16(2, record.class)
  head.store_be32(4, record.ttl)
  owner = @endings.add(record.owner)
  var entry = @stage(part, group, owner, head)

  data = record.data[..]
  layout = layout_of(record.kind, record.class)
  if not (layout.is_compressed and layout.has_names(data)) {
    @stage_more(edit entry, data)
    return entry
  }

  var names = [root; 2], at: Size = layout.fixed_bytes
  @stage_more(edit entry, data[..at])
  for i in 0..layout.names {
    end = whole_name_end(data, at) else panic("a record's data was checked")
    names[i] = @endings.add_labels(data[at..end - 1], root)
    at = end
  }

  @stage_names(edit entry, names[..layout.names], data[at..], true)
  entry
}

// Gives an empty buffer all these entries, or else fails.
pub fn Buffer.fill(edit self, take entries: List<Entry>) fails NoRoom {
  require @entries.is_empty()

  size = place_all(entries, edit @endings, header_size)
  if size > @limit {
    @abandon_edit()
    fail NoRoom { needed: size, limit: @limit }
  }

  for entry in entries { add_to_count(edit @bytes, entry.part, 1) }
  @entries = entries
  @postpone_sweep()
  @write_from(0, size)
}

// Replaces the entries from `start` up to `end` with `fresh`, and drops optional groups if it has
// to. If the required groups don't fit, it fails and changes nothing.
pub fn Buffer.splice(edit self, start: Size, end: Size, fresh: [Entry]) -> List<LeftOut>
    fails NoRoom {
  require start <= end <= @entries.size
  spec wanted = groups_of((old @entries)[..start] + fresh + (old @entries)[end..])

  claim if succeeds { is_fair_cut(wanted, groups_of(@entries)) }
  claim if succeeds and result.is_empty() { groups_of(@entries) == wanted }
  claim if fails { @bytes == old @bytes }
  claim @limit == old @limit

  offset = @offset_of(start)
  @endings.forget_from(offset)
  size = place_all(@entries[end..], edit @endings, place_all(fresh, edit @endings, offset))
  if size > @limit {
    return @refit(@entries[..start] + fresh + @entries[end..], @limit)
  }

  @replace_entries(start, end, fresh)
  @write_from(start, size)
  []
}

pub fn Buffer.set_limit(edit self, limit: Limit) -> List<LeftOut> fails NoRoom {
  claim if succeeds { is_fair_cut(groups_of(old @entries), groups_of(@entries)) }
  claim if succeeds and result.is_empty() { groups_of(@entries) == groups_of(old @entries) }
  claim if succeeds { @limit == limit } else { @limit == old @limit and @bytes == old @bytes }

  if @bytes.size > limit { return @refit(copy @entries, limit) }
  @limit = limit
  []
}

// Replaces all the entries with as many of `wanted` as fit a new limit.
fn Buffer.refit(edit self, wanted: [Entry], limit: Limit) -> List<LeftOut> fails NoRoom {
  proved require limit <= @limit
  claim if succeeds { is_fair_cut(groups_of(wanted), groups_of(@entries)) }
  claim if succeeds and result.is_empty() { groups_of(@entries) == groups_of(wanted) }
  claim if succeeds { @limit == limit } else { @limit == old @limit and @bytes == old @bytes }

  (kept, left_out) =
    fitting.split(wanted, fitting.choose_groups_to_drop(wanted, edit @endings, limit))
  @endings.forget_from(0)
  size = place_all(kept, edit @endings, header_size)
  if size > limit {
    @abandon_edit()
    fail NoRoom { needed: size, limit }
  }

  @source[..@bytes.size].copy_from(@bytes)
  report = @report(left_out)
  @replace_entries(0, @entries.size, kept)
  @write_from(0, size)
  @limit = limit
  report
}

fn Buffer.report(self, left_out: [Entry]) -> List<LeftOut> {
  claim result.is_empty() == left_out.is_empty()

  left_out.group_by(entry => entry.group).map((group, members) => {
    :optional(priority) = group.need else panic("a required group is never dropped")
    section = section_of(members[0].part)
    LeftOut { section, priority, records: members.map(entry => entry.record(@endings, @source)) }
  })
}

pub fn Buffer.set_need(edit self, group: Group, need: Need) {
  for edit entry in @entries {
    if entry.group == group { entry.group.need = need }
  }
}

fn Buffer.offset_of(self, position: Size) -> Size {
  if position == 0 { header_size } else { @entries[position - 1].end }
}

fn Buffer.replace_entries(edit self, start: Size, end: Size, fresh: [Entry]) {
  claim @entries == (old @entries)[..start] + fresh + (old @entries)[end..]

  for entry in @entries[start..end] { add_to_count(edit @bytes, entry.part, -1) }
  for entry in fresh { add_to_count(edit @bytes, entry.part, 1) }

  later = @entries.size - end
  fresh_end = start + fresh.size
  if fresh_end > end { @entries.extend(fresh[..fresh_end - end]) }
  @entries.copy_items(end, fresh_end, later)
  @entries.truncate(fresh_end + later)
  @entries[start..fresh_end].copy_from(fresh)
}

fn add_to_count(edit header: [u8], part: Part, change: Int) {
  header.store_be16(count_at(part), u16(Int(header.load_be16(count_at(part))) + change))
}

// Writes the entries from `start` on, which have been placed and end at `size`.
fn Buffer.write_from(edit self, start: Size, size: Size) {
  proved require size <= @limit
  claim @bytes.size == size
  claim groups_of(@entries) == groups_of(old @entries)

  var at = @offset_of(start)
  @source[at..@bytes.size].copy_from(@bytes[at..])
  resize(edit @bytes, size)
  for edit entry in @entries[start..] {
    entry.move_to(@endings, @source, edit @bytes, at, proof_only(empty_plan()))
    at = entry.end
  }

  @finish_edit()
}

// Places the names back where the bytes have them.
fn Buffer.abandon_edit(edit self) {
  @place_again()
  @finish_edit()
}

fn Buffer.place_again(edit self) {
  @endings.forget_from(0)
  _ = place_all(@entries, edit @endings, header_size)
}

fn Buffer.finish_edit(edit self) {
  resize(edit @source, @bytes.size)
  if @endings.count() >= @sweep_at { @sweep() }
}

// Keeps only the endings that are in use, so that a message's memory doesn't grow with its edits.
fn Buffer.sweep(edit self) {
  claim groups_of(@entries) == groups_of(old @entries)

  previous = replace(edit @endings, Endings())
  for edit entry in @entries {
    entry.owner = @endings.add(previous.name(entry.owner))
    for edit name in entry.names[..entry.name_count] { name = @endings.add(previous.name(name)) }
  }

  @place_again()
  @postpone_sweep()
}

// A sweep visits every entry, so the next one waits longer if there are many.
fn Buffer.postpone_sweep(edit self) {
  @sweep_at = 2 * @endings.count() + @entries.size + min_sweep_count
}

fn resize(edit bytes: List<u8>, size: Size) {
  bytes.truncate(size)
  bytes.grow_to(size, 0)
}
