// Makes the entries that an edit splices in. Their heads and tails wait at the end of `source`.

part of buffer

// Whether the only change since `earlier` is that some entries were staged.
pub spec fn Buffer.only_staged(self, earlier: Buffer) -> Bool {
  @bytes == earlier.bytes
    and @limit == earlier.limit
    and @entries == earlier.entries
    and @endings.grew_from(earlier.endings)
    and earlier.source.size <= @source.size
    and every i in 0..earlier.source.size { @source[i] == earlier.source[i] }
}

pub spec fn Buffer.has_staged(self, entry: Entry) -> Bool {
  entry.is_named_by(@endings.wires) and entry.is_in(@source) and @bytes.size <= entry.head_at
}

// Whether the entry is staged and whole, so that it can be written or reported.
pub spec fn Buffer.is_waiting(self, entry: Entry) -> Bool {
  @has_staged(entry) and entry.item.is_sound() and entry.head_size <= max_record_head
}

// Whether the entry was staged last, and has nothing after its head.
pub spec fn Buffer.is_staging(self, entry: Entry) -> Bool {
  @has_staged(entry)
    and entry.name_count == 0
    and entry.head_at + entry.head_size == entry.end == @source.size
}

// Returns an empty buffer in which all of this one's entries are staged.
pub fn Buffer.restaged(self, id: u16, flags: u16, limit: Limit) -> Buffer {
  proved require @is_ready()
  claim result.is_ready() and result.entries == [] and result.limit == limit
  claim result.bytes.size == header_size
    and result.bytes.load_be16(0) == id
    and result.bytes.load_be16(2) == flags
  claim every entry in @entries { result.is_waiting(entry) }

  var buffer = Buffer {
    bytes: empty_header(limit),
    limit,
    entries: [],
    endings: @endings,
    source: @bytes,

    // It inherits every ending, but may keep few of the entries. So it doesn't inherit `sweep_at`,
    // which would let a small reply hold on to all of a large message's endings.
    sweep_at: first_sweep_at,
  }

  buffer.endings.forget_from(0)
  buffer.set_id(id)
  buffer.set_flags(flags)
  buffer
}

// Returns an entry for the next splice, as do the other `stage` methods.
pub fn Buffer.stage(edit self, part: Part, group: Group, owner: Ending, head: [u8]) -> Entry {
  proved require @bytes.size <= @source.size and owner < @endings.wires.size
  proved require if part == :question {
    head.size == question_head_size
  } else {
    record_head_size <= head.size <= max_head_size
  }

  claim @only_staged(old self) and @is_staging(result) and result.group == group
  claim result.item == item_with_head(part, @endings.wires[owner], head)

  head_at = @source.size
  @source.extend(head)
  item: ProofOnly<Item> = proof_only(item_with_head(part, @endings.wires[owner], head))
  Entry { part, group, owner, head_at, head_size: u32(head.size), end: @source.size, item }
}

pub spec fn item_with_head(part: Part, owner: [u8], head: [u8]) -> Item {
  if head.size < record_head_size { return Item { part, owner, fixed: head } }
  Item { part, owner, fixed: head[..record_head_size - 2], leading: head[record_head_size..] }
}

// Adds bytes to the head of the entry that was staged last.
fn Buffer.stage_more(edit self, edit entry: Entry, bytes: [u8]) {
  proved require @is_staging(entry) and entry.head_size + bytes.size <= max_head_size
  claim @only_staged(old self) and @is_staging(entry) and entry.group == old entry.group
  claim entry.item == Item { ..old entry.item, leading: old entry.item.leading + bytes }

  @source.extend(bytes)
  entry.grow_head(@source.size, proof_only(bytes))
}

// Finishes the entry that was staged last. Names that mustn't have pointers just join its head.
pub fn Buffer.stage_names(
  edit self,
  edit entry: Entry,
  names: [Ending],
  tail: [u8],
  is_compressed: Bool,
) {
  spec wires = (old @endings).wires_of(names)

  proved require @is_staging(entry) and every name in names { name < @endings.wires.size }
  proved require names.size <= 2
    and entry.head_size + 2 * max_name_size + tail.size <= max_head_size
  proved require tail.size <= 255 or not is_compressed
  claim @only_staged(old self) and @has_staged(entry) and entry.group == old entry.group
  claim entry.item
    == if is_compressed {
      Item { ..old entry.item, names: wires, tail }
    } else {
      Item { ..old entry.item, leading: old entry.item.leading + joined(wires) + tail }
    }

  if not is_compressed {
    for done, name in names {
      invariant @source == old @source + joined(wires[..done])

      @endings.spell(name, edit @source)
    }

    entry.grow_head(@source.size, proof_only(joined(wires)))
    @stage_more(edit entry, tail)
    return
  }

  for i, name in names { entry.names[i] = name }
  entry.name_count = u8(names.size)
  @source.extend(tail)
  entry.tail_size = u8(tail.size)
  entry.end = @source.size
  entry.item = proof_only(Item { ..entry.item, names: wires, tail })
}

// Makes sure that there's room for a record's names, of which there are at most three.
fn Buffer.check_room(self) {
  claim @endings.has_room_for(3)

  if not @endings.has_room_for(3) { too_much() }
}

// This is the only panic that an edit can reach. It takes gigabytes of records in one call, since
// endings are swept between edits, or else 2^63 calls.
pub fn too_much() -> never { panic("a message was given more than it can number") }

pub fn Buffer.stage_question(edit self, question: Question) -> Entry {
  proved require @bytes.size <= @source.size
  claim @only_staged(old self) and @has_staged(result) and result.item.is_sound()
  claim result.item.content() == question_content(question) and result.group == questions

  var head = [u8(0); question_head_size]
  head.store_be16(0, question.kind)
  head.store_be16(2, question.class)
  @check_room()
  owner = @endings.add(question.name)
  @stage(:question, questions, owner, head)
}

pub fn Buffer.stage_record(edit self, part: Part, group: Group, record: Record) -> Entry {
  proved require @bytes.size <= @source.size and part != :question
  claim @only_staged(old self) and @has_staged(result) and result.item.is_sound()
  claim result.item.content() == record_content(part, record) and result.group == group
  claim result.head_size <= max_record_head

  // The data's size is filled in as the entry is written.
  var head = [u8(0); record_head_size]
  head.store_be16(0, record.kind)
  head.store_be16(2, record.class)
  head.store_be32(4, record.ttl)
  @check_room()
  owner = @endings.add(record.owner)
  var entry = @stage(part, group, owner, head)
  prove entry.item.word(0) == record.kind and entry.item.word(2) == record.class
  prove 65_536 * entry.item.word(4) + entry.item.word(6) == record.ttl

  proof unfold is_sound_data(record.kind, record.class, record.data)
  data = record.data[..]
  layout = layout_of(record.kind, record.class)
  if not (layout.is_compressed and layout.has_names(data)) {
    @stage_more(edit entry, data)
    return entry
  }

  var names = [root; 2], at: Size = layout.fixed_bytes
  @stage_more(edit entry, data[..at])
  spec staged = self
  for i in 0..layout.names {
    invariant @only_staged(staged) and @is_staging(entry) and layout.fixed_bytes <= at <= data.size
    invariant every name in names { name < @endings.wires.size }
    invariant @endings.used() <= (old @endings).used() + (i + 1) * max_name_size
    invariant layout.has_names_from(data, at, layout.names - i)
    invariant joined(@endings.wires_of(names[..i])) == data[layout.fixed_bytes..at]

    spec earlier = @endings.wires_of(names[..i])
    end = whole_name_end(data, at) else panic("a record's data was checked")
    proof wire_is_labels(data[at..end])
    prove data[at..end][..end - at - 1] == data[at..end - 1]
      and data[at..end] == data[at..end - 1] + [0]
    names[i] = @endings.add_labels(data[at..end - 1], root)
    prove @endings.wires_of(names[..i + 1])[..i] == earlier
    at = end
  }

  @stage_names(edit entry, names[..layout.names], data[at..], true)
  prove data == data[..layout.fixed_bytes] + data[layout.fixed_bytes..at] + data[at..]
  entry
}

pub fn Buffer.stage_records(edit self, part: Part, group: Group, records: [Record]) -> List<Entry> {
  proved require @bytes.size <= @source.size and part != :question
  claim @only_staged(old self)
    and every entry in result { @has_staged(entry) and entry.item.is_sound() }
  claim result.size <= max_edit_size
    and every entry in result { entry.head_size <= max_record_head }
  claim rows_of(result)
    == records.map(record => Row { content: record_content(part, record), group })

  if records.size > max_edit_size { too_much() }
  var entries = List<Entry>()
  entries.reserve(records.size)
  for done, record in records {
    invariant @only_staged(old self) and entries.size == done

    entries.push(@stage_record(part, group, record))
  }

  entries
}

// Returns a copy of one of `entries`, with another owner.
pub fn Buffer.stage_renamed(edit self, position: Size, owner: Name) -> Entry {
  spec earlier = (old @entries)[position]

  require position < @entries.size
  proved require @is_ready()
  claim @only_staged(old self) and result.is_named_by(@endings.wires) and result.item.is_sound()
  claim @can_move(result, end_of(@entries[..position])) and result.group == earlier.group
  claim result.head_size <= max_record_head
  claim result.item.content() == Content { ..earlier.item.content(), owner: owner.wire }

  @check_room()
  ending = @endings.add(owner)
  entry = @entries[position]
  Entry { ..entry, owner: ending, item: proof_only(Item { ..entry.item, owner: owner.wire }) }
}
