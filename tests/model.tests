// Makes random edits to a message and to a plain list, and checks every rule after each one.

import backnames {
  LeftOut, Limit, Message, Name, Need, NoRoom, Omitted, Question, Record, Section, Signed,
  Transport,
}
import random { Rng }
import ./plain { Item, Labels }

data Row { item: Item, group: Int, need: Need }

// The low half of each record's time to live is a serial number, and so identifies it.
type Model { rows: List<Row>, limit: Limit, serial: u32 = 0 }

fn pick(edit rng: Rng, low: Int, high: Int) -> Int { low + rng.below(high - low + 1) }

// There are few labels, so endings are often shared.
fn any_name(edit rng: Rng) -> Labels {
  labels: List<Text> = ["a", "a", "b", "B", "ex", "a-label-of-some-length"]
  List.filled_by(rng.below(5), _ => labels[rng.below(labels.size)])
}

// Any bit may be set, as the top one of a class is in multicast DNS.
fn any_word(edit rng: Rng) -> u16 { u16(rng.below(65_536)) }

fn any_need(edit rng: Rng) -> Need {
  if rng.below(4) == 0 { :required } else { :optional(rng.below(3)) }
}

// The bytes around the names look like pointers, which an edit mustn't touch.
fn Model.any_item(edit self, part: Size, edit rng: Rng) -> Item {
  @serial += 1
  ttl = (u32(any_word(edit rng)) << 16) | @serial
  kind = u16(pick(edit rng, 251, 65_535))  // None of these types has a name in its data.
  item = Item { part, owner: any_name(edit rng), kind, class: any_word(edit rng), ttl }
  decoy: List<u8> = [0xc0, 12]
  one_name = [u16(2), 3, 4, 5, 7, 8, 9, 12]
  match rng.below(6) {
    0 => Item { ..item, kind: one_name[rng.below(one_name.size)], names: [any_name(edit rng)] }
    1 => Item { ..item, kind: 15, leading: decoy, names: [any_name(edit rng)] }
    2 => Item { ..item, kind: 33, leading: decoy.repeat(3), names: [any_name(edit rng)] }
    3 => Item {
      ..item,
      kind: 6,
      names: [any_name(edit rng), any_name(edit rng)],
      trailing: decoy.repeat(10),
    }
    4 => Item { ..item, kind: 14, names: [any_name(edit rng), any_name(edit rng)] }
    else => Item { ..item, leading: decoy.repeat(rng.below(8)) }
  }
}

fn to_name(labels: Labels) -> Name { Name.from_wire(plain.spelled(labels)) }

fn to_record(item: Item) -> Record {
  data = item.leading + item.names.flat_map(name => plain.spelled(name)) + item.trailing
  Record(to_name(item.owner), item.kind, item.ttl, data, item.class)
}

fn to_question(item: Item) -> Question {
  Question { name: to_name(item.owner), kind: item.kind, class: item.class }
}

fn any_question_edit(edit model: Model, edit message: Message, edit rng: Rng) -> List<LeftOut> {
  count = model.rows.count(row => row.item.part == 0)
  owner = any_name(edit rng)
  if rng.below(2) == 0 {
    index = rng.below(count)
    model.rows[index].item.owner = owner
    return message.rename_question(index, to_name(owner))
  }

  item = Item { part: 0, owner, kind: any_word(edit rng), class: any_word(edit rng) }
  model.rows.insert(count, Row { item, group: 0, need: :required })
  message.add_question(to_question(item))
}

// Makes one edit to the model, with no regard for space, and then the same one to the message.
fn any_edit(edit model: Model, edit message: Message, base: Int, edit rng: Rng) -> List<LeftOut> {
  part = pick(edit rng, 1, 3)
  section = Section.all[part - 1]
  first = model.rows.count(row => row.item.part < part)
  count = model.rows.count(row => row.item.part == part)
  choice = rng.below(if count == 0 { 7 } else { 15 })
  if choice < 5 {
    index = rng.below(count + 1)
    need = any_need(edit rng)
    items = List.filled_by(pick(edit rng, 1, 3), _ => model.any_item(part, edit rng))
    rows = items.map(item => Row { item, group: model.serial, need })
    model.rows.replace_range(first + index, first + index, rows)
    records = items.map(item => to_record(item))
    if index == count and choice < 3 { return message.add(section, records, need) }
    return message.insert(section, index, records, need)
  }

  if choice == 5 {
    model.limit = base + pick(edit rng, 20, 900)
    return message.set_limit(model.limit)
  }

  if choice == 6 { return any_question_edit(edit model, edit message, edit rng) }

  index = rng.below(count)
  at = first + index
  row = model.rows[at]

  // The filler stays, or the message would leave the end of a pointer's reach behind.
  if row.group == filler_group { return [] }
  match choice {
    7 | 8 => {
      model.rows.remove(at)
      message.remove(section, index)
    }
    9 => {
      model.rows.retain(other => other.group != row.group)
      message.remove_group(section, index)
    }
    10 | 11 => {
      model.rows[at].item.owner = any_name(edit rng)
      message.rename(section, index, to_name(model.rows[at].item.owner))
    }
    12 => {
      item = model.any_item(part, edit rng)
      model.rows[at].item = item
      message.replace(section, index, to_record(item))
    }
    13 => {
      item = model.any_item(part, edit rng)
      model.rows.insert(at + 1, Row { ..row, item })
      message.add_to_group(section, index, to_record(item))
    }
    else => {
      need = any_need(edit rng)
      for edit other in model.rows {
        if other.group == row.group { other.need = need }
      }

      message.set_need(section, index, need)
      []
    }
  }
}

fn size_of(rows: [Row]) -> Size { plain.write(rows.map(row => row.item)).size }

// Whether `row` is in an optional group that's more important than the group of `other`.
fn outranks(rows: [Row], row: Row, other: Row) -> Bool {
  :optional(ours) = row.need else return false
  :optional(theirs) = other.need else return false
  first = rows.first_where(each_row => [row.group, other.group].has(each_row.group))
  ours > theirs or (ours == theirs and first?.group != other.group)
}

// Returns a row of each group that would make room if it were dropped, alone or with all below it.
fn enough_to_drop(rows: [Row], limit: Limit) -> List<Row> {
  leaders = rows.group_by(row => row.group).values().map(members => members[0])
  leaders.filter(leader => {
    if leader.need == :required { return false }
    others = rows.filter(row => row.group != leader.group)
    size_of(others) <= limit
      or size_of(others.filter(row => not outranks(rows, leader, row))) <= limit
  })
}

fn check_refusal(wanted: [Row], limit: Limit, refusal: NoRoom) {
  needed = size_of(wanted.filter(row => row.need == :required))
  expect size_of(wanted) > limit
  expect refusal == NoRoom { needed, limit } and needed > limit
  expect enough_to_drop(wanted, limit).is_empty()
}

// Checks that each group in the report is optional, whole and had to go. Returns the other rows.
fn check_report(wanted: [Row], limit: Limit, report: [LeftOut]) -> List<Row> {
  if size_of(wanted) <= limit { expect report.is_empty() }
  leaders = report.map(left_out => {
    wanted.find_where(row => row.item.ttl == left_out.records[0].ttl) else panic("unknown record")
  })

  expect leaders.is_sorted() and Set.of(leaders).size == leaders.size
  kept = wanted.filter(row => not leaders.any(at => wanted[at].group == row.group))
  enough = if report.is_empty() { List<Row>() } else { enough_to_drop(wanted, limit) }
  for i, left_out in report {
    leader = wanted[leaders[i]]
    members = wanted.filter(row => row.group == leader.group)
    expect leader.need == :optional(left_out.priority)
    expect left_out.section == Section.all[leader.item.part - 1]
    expect left_out.records == members.map(row => to_record(row.item))

    betters = wanted.filter(row => {
      row.group == leader.group
        or row.need == :required
        or (outranks(wanted, row, leader) and kept.has(row))
    })

    expect size_of(betters) > limit
    expect not enough.any(lesser => outranks(wanted, leader, lesser))
  }

  kept
}

fn check_message(message: Message, model: Model) {
  items = model.rows.map(row => row.item)
  expect message.limit() == model.limit and message.bytes().size <= model.limit
  expect plain.read_items(message.bytes()) == items
  expect message.bytes() == plain.write(items)
  expect Message.parse(message.bytes()).bytes() == message.bytes()
  expect message.questions() == items.filter(item => item.part == 0).map(item => to_question(item))
  for section in Section.all {
    rows = model.rows.filter(row => row.item.part == Int(section) + 1)
    expect message.records(section) == rows.map(row => to_record(row.item))
    expect message.count(section) == rows.size
    for index, row in rows {
      expect message.record(section, index) == to_record(row.item)
      expect message.kind(section, index) == row.item.kind
      expect message.need(section, index) == row.need
    }
  }
}

// Offers a group that can't fit. That changes nothing, but leaves so many unused endings behind
// that they're swept out, by a refused edit or by one that drops the group.
fn cause_sweep(edit message: Message, edit rng: Rng) {
  // A truncated reply may have lost the filler, and so have much more room.
  count = 15 + (message.limit() - message.bytes().size) / 1000 * 5
  records = List.filled_by(count, i => Record.a(Name("x.".repeat(120) + "n{i}"), 0, [0; 4]))
  if rng.below(2) == 0 {
    expect message.add(:additional, records, :required) fails NoRoom { .. }
  } else {
    expect message.add(:additional, records, :optional(-1))
      == [LeftOut { section: :additional, priority: -1, records }]
  }
}

const filler_group = -1

// With a `base` above 0, the message has a record of that size, which moves the rest along.
fn start(base: Int) -> (Model, Message) {
  var message = Message(0, 0, base + 500)
  question = Row { item: Item { part: 0, owner: ["ex"], kind: 1 }, group: 0, need: :required }
  var model = Model { rows: [question], limit: base + 500 }
  expect message.add_question(Question { name: Name("ex"), kind: 1 }) == []
  if base > 0 {
    item = Item { part: 1, owner: [], kind: 16, leading: List.filled(base, u8(0xc0)) }
    model.rows.push(Row { item, group: filler_group, need: :required })
    expect message.add(:answer, [to_record(item)], :required) == []
  }

  (model, message)
}

fn check_edits(edit model: Model, edit message: Message, base: Int, steps: Int, edit rng: Rng) {
  for _ in 0..steps {
    before = copy model
    var is_refused = false
    report = any_edit(edit model, edit message, base, edit rng) catch NoRoom(refusal) {
      check_refusal(model.rows, model.limit, refusal)
      is_refused = true
      []
    }

    if is_refused {
      model = before
    } else {
      model.rows = check_report(model.rows, model.limit, report)
    }

    if rng.below(16) == 0 { cause_sweep(edit message, edit rng) }
    check_message(message, model)
  }
}

fn run_edits(seed: u64, base: Int, steps: Int) {
  var rng = random.new(seed)
  var (model, message) = start(base)
  check_edits(edit model, edit message, base, steps, edit rng)
}

test "a small message agrees with a plain list" (seed: u64) { run_edits(seed, 0, 80) }

test "so does one that crosses the end of a pointer's reach" (seed: u64) {
  run_edits(seed, 16_100 + Int(seed % 250), 40)
}

// A few groups stand before the filler, and spell out long names for the groups after it.
fn any_lending_rows(lenders_part: Size, edit rng: Rng) -> List<Row> {
  var rows = List<Row>()
  for group in 0..9 {
    if group == 4 {
      item = Item { part: 2, owner: [], kind: 16, leading: List.filled(16_250, u8(0)) }
      rows.push(Row { item: Item { ..item, ttl: u32(rows.size) }, group, need: :required })
      continue
    }

    owner: Labels = [["a", "b", "c", "d"][rng.below(4)].repeat(40)]
    need = any_need(edit rng)
    for _ in 0..if group < 4 { 1 } else { pick(edit rng, 1, 4) } {
      item = Item {
        part: if group < 4 { lenders_part } else { 3 },
        owner,
        kind: 16,
        ttl: u32(rows.size),
      }

      rows.push(Row { item, group, need })
    }
  }

  rows
}

fn message_of(rows: [Row]) -> Message {
  var message = Message(0, 0, 65_535)
  for _, members in rows.group_by(row => row.group) {
    records = members.map(row => to_record(row.item))
    expect message.add(Section.all[members[0].item.part - 1], records, members[0].need) == []
  }

  message
}

test "a message that's cut down keeps the important groups, whichever lend them names" (seed: u64) {
  var rng = random.new(seed)
  rows = any_lending_rows(1, edit rng)
  whole = message_of(rows)
  for _ in 0..10 {
    var message = copy whole
    limit: Limit = whole.bytes().size - pick(edit rng, 1, 200)
    report = message.set_limit(limit) catch refusal {
      check_refusal(rows, limit, refusal)
      continue
    }

    check_message(message, Model { rows: check_report(rows, limit, report), limit })
  }
}

fn is_opt(row: Row) -> Bool { row.item.part == 3 and row.item.kind == 41 }

// Most of these are cookies and subnets of nearly the same bytes, so they often agree, or only just
// don't. The last may be cut short.
fn any_options(edit rng: Rng) -> List<u8> {
  var bytes = List<u8>()
  for _ in 0..rng.below(5) {
    code = [u16(8), 8, 8, 10, 10, 10, 15, 0x0108, 0x0a00][rng.below(9)]
    var data = List.filled([0, 3, 4, 4, 7, 8, 8, 9][rng.below(8)], u8(0))
    at = rng.below(18)
    if at < data.size { data[at] = 1 }
    bytes.extend(concat([code.be_bytes(), u16(data.size).be_bytes(), data]))
  }

  if rng.below(4) == 0 { bytes.truncate(rng.below(bytes.size + 1)) }
  bytes
}

// Turns a few records of any section into OPT records, some with an extended response code.
fn make_opts(edit model: Model, edit message: Message, edit rng: Rng) {
  expect message.set_limit(65_535) == []
  for at in 0..model.rows.size {
    row = model.rows[at]
    if row.item.part == 0 or row.group == filler_group or rng.below(3) > 0 { continue }
    ttl = row.item.ttl & [u32(0x00ff_ffff), 0xffff_ffff][rng.below(2)]
    item = Item {
      part: row.item.part,
      owner: row.item.owner,
      kind: 41,
      class: row.item.class,
      ttl,
      leading: any_options(edit rng),
    }

    index = model.rows[..at].count(other => other.item.part == item.part)
    expect message.replace(Section.all[item.part - 1], index, to_record(item)) == []
    model.rows[at].item = item
  }

  model.limit = max(model.limit, message.bytes().size)
  expect message.set_limit(model.limit) == []
}

fn is_signature(row: Row) -> Bool {
  row.item.part == 3
    and (row.item.kind == 250 or (row.item.kind == 24 and row.item.leading.be16(0) == 0))
}

// Adds a SIG, RRSIG, TKEY or TSIG record anywhere, whose data may be empty or begin with zeros.
fn add_signature(edit model: Model, edit message: Message, edit rng: Rng) {
  part = [1, 2, 3, 3, 3][rng.below(5)]
  kind = [u16(24), 24, 24, 46, 249, 250][rng.below(6)]
  var leading = List.filled([0, 19, 19, 19][rng.below(4)], u8(0))
  at = rng.below(5)
  if at < leading.size { leading[at] = 1 }
  item = Item { ..model.any_item(part, edit rng), kind, leading, names: [], trailing: [] }
  index = rng.below(model.rows.count(row => row.item.part == part) + 1)
  row = Row { item, group: model.serial, need: any_need(edit rng) }
  model.rows.insert(model.rows.count(other => other.item.part < part) + index, row)
  expect message.set_limit(65_535) == []
  expect message.insert(Section.all[part - 1], index, [to_record(item)], row.need) == []
  model.limit = 65_535
}

// A client, and how the relay calls for its reply.
data Client {
  questions: List<Row>,
  opt: u16?,
  options: List<u8>,
  transport: Transport,
  largest: Limit,
  spare: u16,
  brief: Bool,
}

fn any_client(rows: [Row], base: Int, brief: Bool, edit rng: Rng) -> Client {
  var questions = rows.filter(row => row.item.part == 0)
  for edit row in questions {
    row.item.owner =
      row.item.owner.map(label => [label, label.upper_ascii(), label.lower_ascii()][rng.below(3)])
  }

  Client {
    questions,
    opt: if rng.below(3) == 0 { none } else { u16(base + pick(edit rng, 400, 700)) },
    options: any_options(edit rng) + any_options(edit rng),
    transport: Transport.all[rng.below(2)],
    largest: base + pick(edit rng, 12, 700),
    spare: u16(rng.below([1, 100, 500][rng.below(3)])),
    brief,
  }
}

fn Client.query(self) -> Message {
  var items = @questions.map(row => row.item)
  if @opt is some(class) {
    items.push(Item { part: 3, owner: [], kind: 41, class, leading: @options })
  }

  Message.parse(plain.write(items))
}

// Returns the bytes of each whole option.
fn options_in(bytes: [u8]) -> List<List<u8>> {
  size = bytes.be16(2) else return []
  option = bytes.slice(0, 4 + Int(size)) else return []
  [copy option].list() + options_in(bytes[option.size..])
}

fn Client.may_get(self, option: [u8]) -> Bool {
  code = option.load_be16(0)
  ours = option[4..]
  asked =
    options_in(@options).filter(other => other.load_be16(0) == code).map(other => copy other[4..])
  match code {
    10 => ours.size >= 8 and asked.any(theirs => theirs.starts_with(ours[..8]))
    8 => ours.size >= 4 and asked.any(theirs => {
      theirs.size == ours.size and theirs.starts_with(ours[..3]) and theirs.ends_with(ours[4..])
    })
    else => true
  }
}

fn Client.options_from(self, bytes: [u8]) -> List<u8> {
  options_in(bytes).filter(option => @may_get(option)).flat_map(option => option)
}

// Makes a reply by single edits, as a relay would have to, and returns what the last one drops.
fn fit_by_hand(
  take message: Message,
  client: Client,
  extras: [Row],
  room: Limit,
) -> List<LeftOut>? {
  expect message.set_limit(65_535) == []
  for index, row in client.questions {
    expect message.rename_question(index, to_name(row.item.owner)) == []
  }

  for index in reverse 0..message.count(:additional) {
    record = message.record(:additional, index) else panic("unknown record")
    if record.kind != 41 { continue }
    if client.opt is none {
      expect message.remove(:additional, index) == []
    } else {
      sent = Record(record.owner, 41, record.ttl, client.options_from(record.data), record.class)
      expect message.replace(:additional, index, sent) == []
    }
  }

  for row in extras {
    section = Section.all[row.item.part - 1]
    index = message.records(section).find(to_record(row.item)) else panic("unknown record")
    expect message.remove(section, index) == []
  }

  message.set_limit(room) catch NoRoom(_) { return none }
}

fn omitted(rows: [Row]) -> List<Omitted> {
  rows.group_by(row => row.group).values().map(members => Omitted {
    section: Section.all[members[0].item.part - 1],
    need: members[0].need,
    records: members.map(row => to_record(row.item)),
  })
}

fn check_reply(model: Model, take message: Message, base: Int, brief: Bool, edit rng: Rng) {
  client = any_client(model.rows, base, brief, edit rng)
  if model.rows.any(row => is_signature(row)) {
    expect message.reply_to(
      client.query(),
      client.transport,
      client.largest,
      client.spare,
      brief,
    ) fails Signed {}
    return
  }

  size: Limit = if client.transport == :tcp {
    client.largest
  } else {
    min(client.largest, max(512, Int(client.opt else 0)))
  }

  (opts, others) = (
    model.rows.filter(row => is_opt(row)),
    model.rows.filter(row => client.opt is not none or not is_opt(row)),
  )
  var wanted = client.questions + others.filter(row => row.item.part > 0)
  for edit row in wanted {
    if is_opt(row) { row.item.leading = client.options_from(row.item.leading) }
  }

  var flags = any_word(edit rng)
  message.set_flags(flags)
  if client.opt is none and opts.any(row => row.item.ttl > 0x00ff_ffff) {
    flags = flags / 16 * 16 + 2
  }

  var kept = wanted.filter(row => {
    row.item.part == 0
      or (row.need == :required and wanted.any(other => other.group == row.group and is_opt(other)))
  })

  extras = wanted.filter(row => {
    client.brief
      and row.item.part >= 2
      and row.need != :required
      and not wanted.any(other => other.group == row.group and is_opt(other))
  })

  if Limit.of(size - client.spare) is some(room) {
    if fit_by_hand(message, client, extras, room) is some(report) {
      kept = check_report(wanted.filter(row => not extras.has(row)), room, report)
    } else if fit_by_hand(message, client, [], room) is some(report) {
      kept = check_report(wanted, room, report)
    }
  }

  needed = size_of(kept) + client.spare
  var reply = message.reply_to(
    client.query(),
    client.transport,
    client.largest,
    client.spare,
    client.brief,
  ) catch NoRoom(refusal) {
    expect needed > size and refusal == NoRoom { needed, limit: size }
    return
  }

  left_out = wanted.filter(row => not kept.has(row))
  if left_out.any(row => row.need == :required) { flags |= 0x0200 }
  expect needed <= size and reply.message.flags() == flags and reply.left_out == omitted(left_out)

  // The reply then has to behave like any other message.
  var replied = Model { rows: kept, limit: size, serial: model.serial }
  reply.message.set_flags(0)
  check_message(reply.message, replied)
  check_edits(edit replied, edit reply.message, base, 2, edit rng)
}

test "a reply agrees with a plain list, on either side of a pointer's reach" (seed: u64) {
  base = each(0, 16_100 + Int(seed % 250))
  var rng = random.new(seed)
  var (model, message) = start(base)
  check_edits(edit model, edit message, base, 20, edit rng)
  make_opts(edit model, edit message, edit rng)
  for brief in [false, true] {
    for _ in 0..10 { check_reply(model, message, base, brief, edit rng) }
  }

  check_message(message, model)
  for brief in [false, true] {
    add_signature(edit model, edit message, edit rng)
    check_reply(model, message, base, brief, edit rng)
  }
}

test "so do the options that each client gets" (seed: u64) {
  var rng = random.new(seed)
  for _ in 0..200 {
    client = Client { ..any_client([], 0, false, edit rng), opt: 512 }
    ours = any_options(edit rng)
    message = Message.parse(plain.write([Item { part: 3, owner: [], kind: 41, leading: ours }]))
    reply = message.reply_to(client.query(), :tcp, 512).message
    expect reply.records(:additional).map(record => record.data) == [client.options_from(ours)]
  }
}

test "a brief reply is only truncated if the full one is, whichever extras lend names" (seed: u64) {
  var rng = random.new(seed)
  query = Message(0, 0, 512)
  for _ in 0..10 {
    rows = any_lending_rows(2, edit rng)
    (message, required) = (message_of(rows), rows.filter(row => row.need == :required))
    largest: Limit = size_of(required) - pick(edit rng, -20, 100)
    full = message.reply_to(query, :tcp, largest)
    brief = message.reply_to(query, :tcp, largest, brief: true)
    if size_of(required) <= largest {
      expect brief.message.bytes() == message_of(required).bytes()
    } else {
      expect brief.message.bytes() == full.message.bytes() and brief.left_out == full.left_out
    }
  }
}
