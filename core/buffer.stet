// A message's bytes, and the one edit that changes them, which replaces a run of entries.
//
// An edit first places the names from that point on, which finds the new size without changing a
// byte. Only if that fits does it write them. The bytes before the edit are left alone, so adding
// to the end costs the same however long the message is.

part staging, sweeping

import ../proofs/laid_out {
  are_counted, are_laid_out, are_unmoved, count_in, end_of, first_stay_laid_out, header_count,
  laid_out_around, none_are_laid_out, one_more_is_laid_out, unmoved_stay_laid_out,
}
import ../proofs/ranking { good_choice_is_fitted, is_dropped }
import ../specs/labels { joined, wire_is_labels }
import ../specs/meaning { Content, count_before }
import ../specs/outcome {
  cut_is_reported, is_fitted, is_refusal, keeping_all_is_an_outcome, reports_the_rest, rows_of_some,
}
import ../specs/plan { Item, empty_plan, items_in_turn, more_items_extend, plan_of }
import ../specs/rows { Row, are_orderly, rows_give_items, rows_of, size_of, some_are_orderly }
import ./endings { Ending, Endings, root }
import ./entry {
  Entry, Part, are_named_by, header_size, items_of, max_head_size, max_record_head, place_all,
  question_content, question_head_size, record_content, record_head_size, records_of,
}
import ./fitting
import ./group { Group, Need, questions }
import ./layout { is_sound_data, layout_of }
import ./name { Name, max_name_size, whole_name_end }
import ./record { Question, Record }
import ./reports { Omitted, report_on }

pub const max_message_size = 65_535

// Positions in an edit's entries have 32 bits.
pub const max_edit_size = 1 << 31

// The most bytes that a message may have, counting its header.
pub type Limit = Int where header_size <= it <= max_message_size

// The questions and the required groups alone would have needed this many bytes. For a reply, it's
// what a truncated one would have needed, with its spare bytes.
pub data NoRoom { needed: Size, limit: Size }

NoRoom is Shown {
  fn text(self) -> Text {
    "the message needs {@needed} bytes, but its limit is {@limit}"
  }
}

pub type Buffer {
  pub readonly bytes: List<u8>,
  pub readonly limit: Limit,
  pub readonly entries: List<Entry>,
  pub endings: Endings,

  // An edit takes heads and tails from here. Those that are in `bytes` are copied to the same
  // offsets, and those of new entries are staged after them.
  pub readonly source: List<u8>,

  // Unused endings are swept out once there are this many endings in all. See sweeping.stet.
  sweep_at: Size,
}
  claim @bytes.size <= @limit

// Whether the bytes are what the plain writer makes of the entries. This holds even once an edit
// has begun to place names.
pub spec fn Buffer.is_written(self) -> Bool {
  are_named_by(@entries, @endings.wires)
    and are_laid_out(@entries, @bytes)
    and are_counted(items_of(@entries), @bytes)
    and @bytes.size == plan_of(items_of(@entries)).end
}

// This holds between edits.
pub spec fn Buffer.is_ready(self) -> Bool {
  @is_written() and @is_placed() and @bytes.size <= @source.size
}

// Whether it's ready, and has its entries in order and in groups, as a whole message does.
pub spec fn Buffer.is_sound(self) -> Bool { @is_ready() and are_orderly(rows_of(@entries)) }

spec fn Buffer.is_placed(self) -> Bool { @endings.spots == plan_of(items_of(@entries)).spots }

// Whether an edit that begins at `offset` can take the entry's head and tail from where they are.
pub spec fn Buffer.can_move(self, entry: Entry, offset: Int) -> Bool {
  (offset <= entry.head_at and entry.is_in(@bytes))
    or (@bytes.size <= entry.head_at and entry.is_in(@source))
}

// Whether each entry has the same item and group as before.
pub spec fn are_like(entries: [Entry], earlier: [Entry]) -> Bool {
  entries.size == earlier.size and every i, entry in entries {
    entry.item == earlier[i].item and entry.group == earlier[i].group
  }
}

proof fn like_entries_have_same_rows(entries: [Entry], earlier: [Entry]) {
  require are_like(entries, earlier)
  claim rows_of(entries) == rows_of(earlier)
}

pub spec fn Buffer.keeps_id_and_flags(self, earlier: Buffer) -> Bool {
  @bytes.size >= 4 and earlier.bytes.size >= 4 and every i in 0..4 { @bytes[i] == earlier.bytes[i] }
}

pub fn Buffer.new(id: u16, flags: u16, limit: Limit) -> Buffer {
  claim result.endings.used() == 0
  claim result.is_ready() and result.entries == [] and result.limit == limit
  claim result.bytes.load_be16(0) == id and result.bytes.load_be16(2) == flags

  var buffer = Buffer {
    bytes: empty_header(limit),
    limit,
    entries: [],
    endings: Endings(),
    source: empty_header(limit),
    sweep_at: first_sweep_at,
  }

  buffer.set_id(id)
  buffer.set_flags(flags)
  buffer
}

// There's room for a typical message from the start, and a larger one grows as it needs to.
fn empty_header(limit: Limit) -> List<u8> {
  claim result.size == header_size and every byte in result { byte == 0 }

  var bytes = List<u8>()
  bytes.reserve(min(limit, 512))
  bytes.grow_to(header_size, 0)
  bytes
}

pub fn Buffer.set_id(edit self, id: u16) {
  proved require @is_ready()

  @set_word(0, id)
}

pub fn Buffer.set_flags(edit self, flags: u16) {
  proved require @is_ready()

  @set_word(2, flags)
}

fn Buffer.set_word(edit self, at: Size, word: u16) {
  proved require @is_ready() and at <= 2
  claim @is_ready() and @bytes.load_be16(at) == word and @bytes.size == old @bytes.size
  claim every i in 0..@bytes.size { at <= i < at + 2 or @bytes[i] == (old @bytes)[i] }

  @bytes.store_be16(at, word)
  proof { laid_out_around(@entries, old @bytes, @entries.size) }
}

// Returns where the header counts a part's entries.
pub fn count_at(part: Part) -> Size { 4 + 2 * Int(part) }

pub fn Buffer.count(self, part: Part) -> Size { @bytes.load_be16(count_at(part)) }

// Returns the position in `entries` at which a part begins.
pub fn Buffer.first_of(self, part: Part) -> Size {
  proved require @bytes.size >= header_size
  claim result == count_before(@bytes, Int(part))

  var position: Size = 0
  for earlier in Part.all[..Int(part)] { position += @count(earlier) }

  position
}

pub fn Buffer.records(self, start: Size, end: Size) -> List<Record> {
  proved require @is_ready()
  proved require start <= end <= @entries.size
    and every i in start..end { @entries[i].part != :question }
  claim result.size == end - start and end <= @entries.size
  claim every i, entry in @entries[start..end] {
    record_content(entry.part, result[i]) == entry.item.content()
  }

  records_of(@entries[start..end], @endings, @bytes)
}

pub fn Buffer.record(self, position: Size) -> Record {
  proved require @is_ready()
  proved require position < @entries.size and @entries[position].part != :question
  claim record_content(@entries[position].part, result) == @entries[position].item.content()

  @entries[position].record(@endings, @bytes)
}

pub fn Buffer.question(self, position: Size) -> Question {
  proved require @is_ready()
  proved require position < @entries.size
  claim if @entries[position].part == :question {
    question_content(result) == @entries[position].item.content()
  }

  @entries[position].question(@endings, @bytes)
}

pub fn Buffer.kind(self, position: Size) -> u16 {
  proved require @is_ready()
  proved require position < @entries.size
  claim result == @entries[position].item.content().kind

  @entries[position].kind(@bytes)
}

// Places the names as if these were the only entries, and returns the size that they'd need.
pub inline fn Buffer.measure(edit self, entries: [Entry]) -> Size {
  proved require are_named_by(entries, @endings.wires)
  proved require entries.size <= max_edit_size + max_message_size
  claim @endings.wires == old @endings.wires and @has_measured(entries, result)
  claim result <= 1 << 55

  @endings.forget_from(0)
  place_all(entries, edit @endings, header_size)
}

pub spec fn Buffer.has_measured(self, entries: [Entry], size: Int) -> Bool {
  @endings.plan_at(size) == plan_of(items_of(entries))
}

// Gives an empty buffer the entries that it has just measured.
pub fn Buffer.fill(edit self, take entries: List<Entry>, size: Size) {
  require @entries.is_empty()
  proved require @is_written() and @bytes.size <= @source.size
  proved require are_named_by(entries, @endings.wires)
  proved require every entry in entries { @can_move(entry, header_size) }
  proved require @has_measured(entries, size) and size <= @limit
  claim @is_ready() and are_like(@entries, entries) and @bytes.size == size
  claim @limit == old @limit and @keeps_id_and_flags(old self)

  add_to_counts(edit @bytes, entries, 1)
  @entries = entries
  proof none_are_laid_out(@entries[..0], @bytes)
  @write_from(0, size)
}

// Fills a new buffer that has staged nothing but these entries, or fails if they don't fit.
pub fn Buffer.load(edit self, take entries: List<Entry>) fails NoRoom {
  require @entries.is_empty()
  proved require @is_ready() and are_named_by(entries, @endings.wires)
  proved require every entry in entries { @can_move(entry, header_size) }
  proved require entries.size <= max_edit_size
  claim if succeeds { @is_ready() and are_like(@entries, entries) }
  claim if fails NoRoom(refusal) {
    refusal.limit == @limit and refusal.needed == plan_of(items_of(entries)).end > @limit
  }

  claim @limit == old @limit and @keeps_id_and_flags(old self)

  size = @measure(entries)
  if size > @limit { fail NoRoom { needed: size, limit: @limit } }

  // No earlier edit has left endings behind, so there's nothing to sweep yet.
  @sweep_at = next_sweep_at(@endings.count(), 0)
  @fill(entries, size)
}

// Replaces the entries from `start` up to `end` with `fresh`, and drops optional groups if it has
// to. If the required groups don't fit, it fails and changes nothing.
pub fn Buffer.splice(edit self, start: Size, end: Size, fresh: [Entry]) -> List<Omitted>
    fails NoRoom {
  require start <= end <= @entries.size
  spec wanted = (old @entries)[..start] + fresh + (old @entries)[end..]

  proved require @is_ready() and are_named_by(fresh, @endings.wires)
  proved require every entry in fresh { @can_move(entry, end_of(@entries[..start])) }
  proved require are_orderly(rows_of(wanted))
  proved require fresh.size <= max_edit_size
    and every entry in fresh { entry.head_size <= max_record_head }
  claim @is_ready() and @keeps_id_and_flags(old self)
  claim if succeeds {
    is_fitted(rows_of(wanted), @limit, rows_of(@entries))
      and reports_the_rest(rows_of(wanted), rows_of(@entries), result)
  }

  claim if fails NoRoom(refusal) { is_refusal(rows_of(wanted), @limit, refusal) }
  claim if fails { @bytes == old @bytes and are_like(@entries, old @entries) }
  claim @limit == old @limit

  spec earlier = items_of(@entries[..start])
  proof {
    laid_out_around(@entries, @bytes, start)
    more_items_extend(items_of(@entries), start)
    prove items_of(@entries)[..start] == earlier
    prove items_of(wanted) == earlier + items_of(fresh) + items_of(@entries[end..])
    items_in_turn(empty_plan(), earlier + items_of(fresh), items_of(@entries[end..]))
    items_in_turn(empty_plan(), earlier, items_of(fresh))
    prove plan_of(earlier).is_tidy()
  }

  offset = @offset_of(start)
  @endings.forget_from(offset)
  prove @endings.plan_at(offset) == plan_of(earlier)
  size = place_all(@entries[end..], edit @endings, place_all(fresh, edit @endings, offset))
  prove @endings.plan_at(size) == plan_of(items_of(wanted))
  prove every entry in wanted[start..] { @can_move(entry, offset) }
  proof rows_give_items(wanted)
  if size > @limit {
    return @refit(@entries[..start] + fresh + @entries[end..], @limit)
  }

  spec staged = self
  @replace_entries(start, end, fresh)
  proof {
    recounting_moves_nothing(self, staged, wanted[start..], offset)
    first_stay_laid_out(old @entries, old @bytes, start, @bytes)
    prove @entries[..start] == (old @entries)[..start]
    prove every entry in @entries[start..] { @can_move(entry, offset) }
  }

  @write_from(start, size)
  prove rows_of(@entries) == rows_of(wanted)
  proof keeping_all_is_an_outcome(rows_of(wanted), @limit)
  []
}

pub fn Buffer.set_limit(edit self, limit: Limit) -> List<Omitted> fails NoRoom {
  proved require @is_ready() and are_orderly(rows_of(@entries))
  claim @is_ready() and @keeps_id_and_flags(old self)
  claim if succeeds {
    is_fitted(rows_of(old @entries), limit, rows_of(@entries))
      and reports_the_rest(rows_of(old @entries), rows_of(@entries), result)
  }

  claim if fails NoRoom(refusal) { is_refusal(rows_of(old @entries), limit, refusal) }
  claim if succeeds { @limit == limit } else { @limit == old @limit and @bytes == old @bytes }
  claim if fails { are_like(@entries, old @entries) }

  proof rows_give_items(@entries)
  if @bytes.size > limit { return @refit(copy @entries, limit) }
  @limit = limit
  []
}

// Replaces all the entries with as many of `wanted` as fit a new limit.
fn Buffer.refit(edit self, wanted: [Entry], limit: Limit) -> List<Omitted> fails NoRoom {
  proved require limit <= @limit and @is_written() and are_named_by(wanted, @endings.wires)
  proved require every entry in wanted {
    @can_move(entry, header_size) and entry.head_size <= max_record_head
  }

  proved require are_orderly(rows_of(wanted)) and size_of(rows_of(wanted)) > limit
  proved require wanted.size <= max_edit_size + max_message_size and @bytes.size <= @source.size
  claim @is_ready() and @keeps_id_and_flags(old self)
  claim if succeeds {
    is_fitted(rows_of(wanted), limit, rows_of(@entries))
      and reports_the_rest(rows_of(wanted), rows_of(@entries), result)
  }

  claim if fails NoRoom(refusal) { is_refusal(rows_of(wanted), limit, refusal) }
  claim if succeeds { @limit == limit } else { @limit == old @limit and @bytes == old @bytes }
  claim if fails { are_like(@entries, old @entries) }

  dropped = fitting.choose_groups_to_drop(wanted, edit @endings, limit)
  (kept, left_out) = fitting.split(wanted, dropped)
  size = @measure(kept)
  proof {
    rows_of_some(wanted, group => not is_dropped(group, dropped))
    rows_give_items(kept)
    prove size == size_of(rows_of(kept))
  }

  if size > limit {
    @abandon_edit()
    fail NoRoom { needed: size, limit }
  }

  spec placed = self
  @copy_to_source(0)
  proof {
    source_has_all(self, placed, wanted)
    rows_of_some(wanted, group => is_dropped(group, dropped))
    some_are_orderly(rows_of(wanted), row => is_dropped(row.group, dropped))
  }

  report = report_on(left_out, @endings, @source)
  proof {
    good_choice_is_fitted(rows_of(wanted), dropped, limit)
    cut_is_reported(rows_of(wanted), group => is_dropped(group, dropped), report)
  }

  prove is_fitted(rows_of(wanted), limit, rows_of(kept))
    and reports_the_rest(rows_of(wanted), rows_of(kept), report)

  spec staged = self
  @replace_entries(0, @entries.size, kept)
  prove @entries == kept
  proof recounting_moves_nothing(self, staged, kept, header_size)
  proof none_are_laid_out(@entries[..0], @bytes)
  @write_from(0, size)
  proof like_entries_have_same_rows(@entries, kept)
  @limit = limit
  report
}

pub fn Buffer.set_need(edit self, group: Group, need: Need) {
  proved require @is_ready()
  claim @is_ready() and are_unmoved(@entries, old @entries)
  claim every i, entry in old @entries {
    @entries[i].group == if entry.group == group { Group { ..group, need } } else { entry.group }
  }

  for edit entry in @entries {
    if entry.group == group { entry.group.need = need }
  }

  proof unmoved_stay_laid_out(@entries, old @entries, @bytes)
}

fn Buffer.offset_of(self, position: Size) -> Size {
  if position == 0 { header_size } else { @entries[position - 1].end }
}

inline fn Buffer.replace_entries(edit self, start: Size, end: Size, fresh: [Entry]) {
  proved require are_counted(items_of(@entries), @bytes)
  proved require are_named_by(@entries, @endings.wires) and are_named_by(fresh, @endings.wires)
  proved require start <= end <= @entries.size
    and @entries.size - (end - start) + fresh.size <= max_message_size
  claim @entries == (old @entries)[..start] + fresh + (old @entries)[end..]
  claim are_counted(items_of(@entries), @bytes) and differ_only_in_counts(@bytes, old @bytes)

  spec (earlier, removed, following) = (@entries[..start], @entries[start..end], @entries[end..])
  prove items_of(@entries) == items_of(earlier) + items_of(removed) + items_of(following)
  add_to_counts(edit @bytes, @entries[start..end], -1)
  add_to_counts(edit @bytes, fresh, 1)

  later = @entries.size - end
  fresh_end = start + fresh.size
  if fresh_end > end { @entries.extend(fresh[..fresh_end - end]) }
  @entries.copy_items(end, fresh_end, later)
  @entries.truncate(fresh_end + later)
  @entries[start..fresh_end].copy_from(fresh)
  prove items_of(@entries) == items_of(earlier) + items_of(fresh) + items_of(following)
}

spec fn differ_only_in_counts(bytes: [u8], earlier: [u8]) -> Bool {
  bytes.size == earlier.size
    and every i in 0..bytes.size { 4 <= i < header_size or bytes[i] == earlier[i] }
}

proof fn recounting_moves_nothing(buffer: Buffer, earlier: Buffer, entries: [Entry], offset: Int) {
  require differ_only_in_counts(buffer.bytes, earlier.bytes), buffer.source == earlier.source
  require header_size <= offset, every entry in entries { earlier.can_move(entry, offset) }
  claim every entry in entries { buffer.can_move(entry, offset) }
}

inline fn add_to_counts(edit header: [u8], entries: [Entry], change: Int) {
  proved require header.size >= header_size and (change == 1 or change == -1)
  proved require every entry in entries { entry.part == entry.item.part }
  proved require every part: Part {
    0 <= header_count(header, part) + change * count_in(items_of(entries), part) <= 65_535
  }

  claim differ_only_in_counts(header, old header)
  claim every part: Part {
    header_count(header, part)
      == header_count(old header, part) + change * count_in(items_of(entries), part)
  }

  for done, entry in entries {
    invariant differ_only_in_counts(header, old header)
    invariant every part: Part {
      header_count(header, part)
        == header_count(old header, part) + change * count_in(items_of(entries[..done]), part)
    }

    at = count_at(entry.part)
    header.store_be16(at, u16(Int(header.load_be16(at)) + change))
  }
}

// Copies the bytes from `offset` on to where an edit takes them from.
inline fn Buffer.copy_to_source(edit self, offset: Size) {
  proved require offset <= @bytes.size <= @source.size
  claim @source.size == old @source.size and @bytes.size <= @source.size
  claim every i in offset..@source.size {
    @source[i] == if i < @bytes.size { @bytes[i] } else { (old @source)[i] }
  }

  @source[offset..@bytes.size].copy_from(@bytes[offset..])
}

proof fn source_has_all(buffer: Buffer, earlier: Buffer, entries: [Entry]) {
  require buffer.bytes == earlier.bytes,
    buffer.bytes.size <= buffer.source.size == earlier.source.size
  require every i, byte in buffer.source {
    byte == if i < buffer.bytes.size { buffer.bytes[i] } else { earlier.source[i] }
  }

  require every entry in entries { earlier.can_move(entry, header_size) }
  claim every entry in entries {
    entry.is_in(buffer.source) and buffer.can_move(entry, header_size)
  }
}

// Writes the entries from `start` on, which have been placed and end at `size`.
fn Buffer.write_from(edit self, start: Size, size: Size) {
  proved require size <= @limit and start <= @entries.size and @bytes.size <= @source.size
  proved require are_named_by(@entries, @endings.wires) and are_counted(items_of(@entries), @bytes)
  proved require are_laid_out(@entries[..start], @bytes)
  proved require every entry in @entries[start..] { @can_move(entry, end_of(@entries[..start])) }
  proved require @endings.plan_at(size) == plan_of(items_of(@entries))
  claim @bytes.size == size
  claim @is_ready() and are_like(@entries, old @entries) and @keeps_id_and_flags(old self)

  spec items = items_of(@entries)
  proof {
    laid_out_around(@entries[..start], @bytes, start)
    more_items_extend(items, start)
    prove @entries[..start][..start] == @entries[..start]
      and items_of(@entries[..start]) == items[..start]
  }

  var at = @offset_of(start)
  @copy_to_source(at)
  prove every i in start..@entries.size { @entries[i].is_in(@source) }
  resize(edit @bytes, size)
  proof first_stay_laid_out(@entries[..start], old @bytes, start, @bytes)
  for position in start..@entries.size {
    invariant are_like(@entries, old @entries) and are_named_by(@entries, @endings.wires)
    invariant every i in position..@entries.size { @entries[i] == (old @entries)[i] }
    invariant @bytes.size == size and every i in 0..header_size { @bytes[i] == (old @bytes)[i] }
    invariant are_laid_out(@entries[..position], @bytes) and at == plan_of(items[..position]).end

    spec (done, before) = (@entries[..position], @bytes)
    proof {
      more_items_extend(items, position + 1)
      prove items[..position + 1][..position] == items[..position]
        and items_of(done) == items[..position]
      prove plan_of(items[..position + 1]).is_tidy()
      laid_out_around(done, before, position)
    }

    edit entry = @entries[position]
    entry.move_to(@endings, @source, edit @bytes, at, proof_only(plan_of(items[..position])))
    at = entry.end
    proof {
      first_stay_laid_out(done, before, position, @bytes)
      one_more_is_laid_out(done, @entries[position], @bytes)
    }
  }

  prove @entries[..@entries.size] == @entries and items_of(@entries) == items
  @finish_edit()
}

// Places the names back where the bytes have them.
fn Buffer.abandon_edit(edit self) {
  proved require @is_written()
  claim @is_ready() and are_like(@entries, old @entries)

  @place_again()
  @finish_edit()
}

fn Buffer.place_again(edit self) {
  proved require @is_written()
  claim @is_placed() and @endings.wires == old @endings.wires

  @endings.forget_from(0)
  _ = place_all(@entries, edit @endings, header_size)
}

inline fn Buffer.finish_edit(edit self) {
  proved require @is_written() and @is_placed()
  claim @is_ready() and are_like(@entries, old @entries)

  // An edit may stage any amount, and the message shouldn't hold on to that memory.
  was_oversized = @source.size > 2 * @limit
  resize(edit @source, @bytes.size)
  if was_oversized { @source.shrink_to_fit() }
  if @endings.count() >= @sweep_at { @sweep() }
}

fn resize(edit bytes: List<u8>, size: Size) {
  claim bytes.size == size
    and every i in 0..min(size, old bytes.size) { bytes[i] == (old bytes)[i] }

  bytes.truncate(size)
  bytes.grow_to(size, 0)
}
