// What a buffer knows about each of its questions and records, and how one is written and read.
//
//   owner | head | up to two names | tail
//
// The head and the tail are plain bytes, which an edit only moves. The names are written afresh.

import ../specs/labels { joined }
import ../specs/meaning { Content, names_in }
import ../specs/plan { Item, Plan, more_names_extend, word_bytes }
import ./endings { Ending, Endings, placed_earlier, root }
import ./group { Group }
import ./record { Question, Record }

pub const header_size = 12
pub const question_head_size = 4  // A type and a class.
pub const record_head_size = 10   // Those, a time to live, and the data's size.

// A head that has all of a record's data is at most this large.
pub const max_record_head = record_head_size + 65_535

// Even with its names spelled out, no head is as large as this, and so no entry is twice as large.
pub const max_head_size = 1 << 17

// The four parts of a message, in order.
pub type Part = question | answer | authority | additional

pub type Section = answer | authority | additional

pub fn part_of(section: Section) -> Part {
  claim result == match section {
    :answer => Part.answer
    :authority => Part.authority
    :additional => Part.additional
  }

  Part.all[Int(section) + 1]
}

pub fn section_of(part: Part) -> Section { Section.all[Int(part) - 1] }

pub data Entry {
  part: Part,
  group: Group,
  owner: Ending,
  head_at: Size,
  head_size: u32,  // This includes any data that comes before the names.
  names: [Ending; 2] = [root; 2],
  name_count: u8 = 0,
  tail_size: u8 = 0,
  end: Size,
  item: ProofOnly<Item>,  // This is what the entry stands for.
}

// Whether the entry has its item's sizes, and numbers that stand for its item's names.
pub spec fn Entry.is_named_by(self, wires: [[u8]]) -> Bool {
  @part == @item.part
    and @head_size == @item.head_size()
    and @tail_size == @item.tail.size
    and @owner < wires.size
    and wires[@owner] == @item.owner
    and @name_count == @item.names.size
    and @name_count <= 2
    and @head_size <= max_head_size
    and every i in 0..@name_count {
      @names[i] < wires.size and wires[@names[i]] == @item.names[i]
    }
}

// Whether these bytes have the item's head and tail where the entry says.
pub spec fn Entry.is_in(self, source: [u8]) -> Bool {
  @item.head_size() == @head_size
    and @item.tail.size == @tail_size
    and @head_at + @head_size <= @end - @tail_size
    and @end <= source.size
    and appears_at(source, @item.fixed, @head_at)
    and appears_at(source, @item.leading, @head_at + @head_size - @item.leading.size)
    and appears_at(source, @item.tail, @end - @tail_size)
}

pub spec fn items_of(entries: [Entry]) -> [Item] { entries.map(entry => entry.item) }

pub spec fn are_named_by(entries: [Entry], wires: [[u8]]) -> Bool {
  every entry in entries { entry.item.is_sound() and entry.is_named_by(wires) }
}

// Places the entries one after another from `start`, and returns where the last one will end.
pub inline fn place_all(entries: [Entry], edit endings: Endings, start: Size) -> Size {
  spec before = (old endings).plan_at(start)

  proved require are_named_by(entries, endings.wires)
    and start + 2 * max_head_size * entries.size <= 1 << 55
  claim endings.wires == old endings.wires and result <= start + 2 * max_head_size * entries.size
  claim endings.plan_at(result) == before.after_items(items_of(entries))

  var at = start
  for done, entry in entries {
    invariant endings.plan_at(at) == before.after_items(items_of(entries[..done]))

    prove items_of(entries[..done + 1])[..done] == items_of(entries[..done])
    at = entry.place(edit endings, at)
  }

  at
}

pub fn Entry.place(self, edit endings: Endings, start: Size) -> Size {
  spec before = (old endings).plan_at(start)

  proved require @is_named_by(endings.wires) and start + 2 * max_head_size <= 1 << 55
  claim endings.wires == old endings.wires and result <= start + 2 * max_head_size
  claim endings.plan_at(result) == before.after_item(@item)

  var at = endings.place(@owner, start) + @head_size
  for done, name in @names[..@name_count] {
    invariant endings.plan_at(at) == before.after_head(@item).after_names(@item.names[..done])

    at = endings.place(name, at)
  }

  at + @tail_size
}

// Writes the entry where it was placed in `bytes`, taking its head and tail from `source`.
pub fn Entry.move_to(
  edit self,
  endings: Endings,
  source: [u8],
  edit bytes: [u8],
  start: Size,
  plan: ProofOnly<Plan>,
) {
  proved require @item.is_sound() and @is_named_by(endings.wires) and @is_in(source)
  proved require plan.end == start and plan.is_tidy() and endings.has_placed(plan.after_item(@item))
  proved require plan.after_item(@item).end <= bytes.size <= 65_535
  claim self == Entry { ..old self, head_at: @head_at, end: @end }
  claim @end == plan.after_item(@item).end and start < @head_at and @is_in(bytes)
  claim bytes[start..@end] == plan.item_bytes(@item)
  claim every i in 0..start { bytes[i] == (old bytes)[i] }

  spec item = @item
  spec at_names = plan.after_head(item)
  proof { placed_earlier(endings, plan, plan.after_item(item)) }

  head_at = endings.write(@owner, edit bytes, start)
  names_at = head_at + @head_size
  bytes[head_at..names_at].copy_from(@head(source))
  at = @write_names(endings, edit bytes, names_at, proof_only(at_names))
  end = at + @tail_size
  if end > at { bytes[at..end].copy_from(@tail(source)) }
  if @part != :question {
    data_at = head_at + record_head_size
    bytes.store_be16(data_at - 2, u16(end - data_at))
    prove bytes[data_at - 2..data_at] == word_bytes(end - data_at)
  }

  @head_at = head_at
  @end = end
}

inline fn Entry.write_names(
  self,
  endings: Endings,
  edit bytes: [u8],
  start: Size,
  plan: ProofOnly<Plan>,
) -> Size {
  proved require @is_named_by(endings.wires) and plan.after_names(@item.names).end <= bytes.size
  proved require plan.end == start
    and plan.is_tidy()
    and endings.has_placed(plan.after_names(@item.names))
  claim result == plan.after_names(@item.names).end and result <= bytes.size
  claim bytes[start..result] == plan.names_bytes(@item.names)
  claim every i in 0..start { bytes[i] == (old bytes)[i] }

  var at = start
  for done, name in @names[..@name_count] {
    invariant at == plan.after_names(@item.names[..done]).end and at <= bytes.size

    proof {
      prove @item.names[..done + 1][..done] == @item.names[..done]
      more_names_extend(plan, @item.names, done + 1)
      placed_earlier(endings, plan.after_names(@item.names[..done]), plan.after_names(@item.names))
    }

    at = endings.write(name, edit bytes, at)
  }

  at
}

// Has the head of an entry with no names take in the bytes up to `end`.
pub fn Entry.grow_head(edit self, end: Size, added: ProofOnly<List<u8>>) {
  @end = end
  @head_size = u32(end - @head_at)
  @item = proof_only(Item { ..@item, leading: @item.leading + added })
}

// Gives the entry's names their numbers in a new set of endings.
pub fn Entry.carry_over(edit self, previous: Endings, edit endings: Endings) {
  proved require @is_named_by(previous.wires) and endings.has_room_for(3)
  claim endings.used() <= (old endings).used() + 3 * 255
  claim @is_named_by(endings.wires) and endings.grew_from(old endings)
  claim self == Entry { ..old self, owner: @owner, names: @names }

  @owner = endings.add(previous.name(@owner))
  for i in 0..@name_count {
    invariant endings.grew_from(old endings) and endings.holds(@owner, @item.owner)
    invariant endings.used() <= (old endings).used() + (i + 1) * 255
    invariant every done in 0..i { endings.holds(@names[done], @item.names[done]) }

    @names[i] = endings.add(previous.name(@names[i]))
  }
}

pub fn Entry.head(self, source: [u8]) -> [u8] { source[@head_at..@head_at + @head_size] }

fn Entry.tail(self, source: [u8]) -> [u8] { source[@end - @tail_size..@end] }

pub fn Entry.kind(self, source: [u8]) -> u16 { source.load_be16(@head_at) }

pub fn Entry.class(self, source: [u8]) -> u16 { source.load_be16(@head_at + 2) }

pub fn Entry.ttl(self, source: [u8]) -> u32 { source.load_be32(@head_at + 4) }

// Returns the data of a record whose type is never written with pointers, such as OPT.
pub fn Entry.plain_data(self, source: [u8]) -> [u8] {
  proved require @item.is_sound() and @is_in(source)
  proved require @item.part != :question and names_in(@item.content().kind) == 0
  claim result == @item.content().data

  @head(source)[record_head_size..]
}

pub fn Entry.question(self, endings: Endings, source: [u8]) -> Question {
  proved require @item.is_sound() and @is_named_by(endings.wires) and @is_in(source)
  claim if @part == :question { question_content(result) == @item.content() }

  Question { name: endings.name(@owner), kind: @kind(source), class: @class(source) }
}

pub fn Entry.record(self, endings: Endings, source: [u8]) -> Record {
  proved require @item.is_sound() and @is_named_by(endings.wires) and @is_in(source)
  proved require @part != :question and @head_size <= max_record_head
  claim record_content(@part, result) == @item.content()

  head = @head(source)
  var data = copy head[record_head_size..]
  for done, name in @names[..@name_count] {
    invariant data == @item.leading + joined(@item.names[..done])

    endings.spell(name, edit data)
  }

  data.extend(@tail(source))
  Record(endings.name(@owner), @kind(source), head.load_be32(4), data, @class(source)) catch _ {
    panic("an entry is made from a sound record")
  }
}

pub fn records_of(entries: [Entry], endings: Endings, source: [u8]) -> List<Record> {
  proved require are_named_by(entries, endings.wires)
    and every entry in entries { entry.is_in(source) }
  proved require every entry in entries {
    entry.part != :question and entry.head_size <= max_record_head
  }

  claim result.size == entries.size
  claim every i, entry in entries {
    record_content(entry.part, result[i]) == entry.item.content()
  }

  var records = List<Record>()
  records.reserve(entries.size)
  for entry in entries { records.push(entry.record(endings, source)) }
  records
}

pub spec fn question_content(question: Question) -> Content {
  Content {
    part: :question,
    owner: question.name.wire,
    kind: question.kind,
    class: question.class,
    ttl: 0,
    data: [],
  }
}

pub spec fn record_content(part: Part, record: Record) -> Content {
  Content {
    part,
    owner: record.owner.wire,
    kind: record.kind,
    class: record.class,
    ttl: record.ttl,
    data: record.data,
  }
}
