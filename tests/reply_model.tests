// Makes replies for random clients, and works each one out again from a plain list.

import backnames {
  LeftOut, Limit, Message, NoRoom, Omitted, Record, Reply, Section, Signed, Transport,
}
import random { Rng }
import ./edit_model { check_edits }
import ./model {
  Model, Row, any_lending_rows, any_need, any_word, check_message, check_report, filler_group,
  message_of, pick, size_of, start, to_name, to_record,
}
import ./plain { Item }

fn is_opt(row: Row) -> Bool { row.item.part == 3 and row.item.kind == 41 }

// Most of these are cookies and subnets of nearly the same bytes, so they often agree, or only just
// don't. The last may be cut short.
fn any_options(edit rng: Rng) -> List<u8> {
  var bytes = List<u8>()
  for _ in 0..rng.below(5) {
    code = [u16(8), 8, 8, 10, 10, 10, 15, 0x0108, 0x0a00][rng.below(9)]
    var data = List.filled([0, 3, 4, 4, 7, 8, 8, 9][rng.below(8)], u8(0))
    at = rng.below(18)
    if at < data.size { data[at] = 1 }
    bytes.extend(concat([code.be_bytes(), u16(data.size).be_bytes(), data]))
  }

  if rng.below(4) == 0 { bytes.truncate(rng.below(bytes.size + 1)) }
  bytes
}

// Turns a few records of any section into OPT records, some with an extended response code.
fn make_opts(edit model: Model, edit message: Message, edit rng: Rng) {
  expect message.set_limit(65_535) == []
  for at in 0..model.rows.size {
    row = model.rows[at]
    if row.item.part == 0 or row.group == filler_group or rng.below(3) > 0 { continue }
    ttl = row.item.ttl & [u32(0x00ff_ffff), 0xffff_ffff][rng.below(2)]
    item = Item {
      part: row.item.part,
      owner: row.item.owner,
      kind: 41,
      class: row.item.class,
      ttl,
      leading: any_options(edit rng),
    }

    index = model.rows[..at].count(other => other.item.part == item.part)
    expect message.replace(Section.all[item.part - 1], index, to_record(item)) == []
    model.rows[at].item = item
  }

  model.limit = max(model.limit, message.bytes().size)
  expect message.set_limit(model.limit) == []
}

fn is_signature(row: Row) -> Bool {
  row.item.part == 3
    and (row.item.kind == 250 or (row.item.kind == 24 and row.item.leading.be16(0) == 0))
}

// Adds a SIG, RRSIG, TKEY or TSIG record anywhere, whose data may be empty or begin with zeros.
fn add_signature(edit model: Model, edit message: Message, edit rng: Rng) {
  part = [1, 2, 3, 3, 3][rng.below(5)]
  kind = [u16(24), 24, 24, 46, 249, 250][rng.below(6)]
  var leading = List.filled([0, 19, 19, 19][rng.below(4)], u8(0))
  at = rng.below(5)
  if at < leading.size { leading[at] = 1 }
  item = Item { ..model.any_item(part, edit rng), kind, leading, names: [], trailing: [] }
  index = rng.below(model.rows.count(row => row.item.part == part) + 1)
  row = Row { item, group: model.serial, need: any_need(edit rng) }
  model.rows.insert(model.rows.count(other => other.item.part < part) + index, row)
  expect message.set_limit(65_535) == []
  expect message.insert(Section.all[part - 1], index, [to_record(item)], row.need) == []
  model.limit = 65_535
}

// A client, and how the relay calls for its reply.
data Client {
  questions: List<Row>,
  opt: u16?,
  options: List<u8>,
  transport: Transport,
  largest: Limit,
  spare: u16,
  brief: Bool,
}

fn any_client(rows: [Row], base: Int, brief: Bool, edit rng: Rng) -> Client {
  var questions = rows.filter(row => row.item.part == 0)
  for edit row in questions {
    row.item.owner =
      row.item.owner.map(label => [label, label.upper_ascii(), label.lower_ascii()][rng.below(3)])
  }

  Client {
    questions,
    opt: if rng.below(3) == 0 { none } else { u16(base + pick(edit rng, 400, 700)) },
    options: any_options(edit rng) + any_options(edit rng),
    transport: Transport.all[rng.below(2)],
    largest: base + pick(edit rng, 12, 700),
    spare: u16(rng.below([1, 100, 500][rng.below(3)])),
    brief,
  }
}

fn Client.query(self) -> Message {
  var items = @questions.map(row => row.item)
  if @opt is some(class) {
    items.push(Item { part: 3, owner: [], kind: 41, class, leading: @options })
  }

  Message.parse(plain.write(items))
}

fn Client.reply_from(self, message: Message) -> Reply {
  message.reply_to(@query(), @transport, @largest, @spare, @brief)
}

fn Client.size(self) -> Limit {
  if @transport == :tcp { @largest } else { min(@largest, max(512, Int(@opt else 0))) }
}

// Returns the reply's flags, apart from the TC that truncating sets.
fn Client.flags_from(self, rows: [Row], flags: u16) -> u16 {
  has_extended_code = rows.any(row => is_opt(row) and row.item.ttl > 0x00ff_ffff)
  if @opt is none and has_extended_code { flags / 16 * 16 + 2 } else { flags }
}

// Returns the bytes of each whole option.
fn options_in(bytes: [u8]) -> List<List<u8>> {
  size = bytes.be16(2) else return []
  option = bytes.slice(0, 4 + Int(size)) else return []
  [copy option].list() + options_in(bytes[option.size..])
}

fn Client.may_get(self, option: [u8]) -> Bool {
  code = option.load_be16(0)
  ours = option[4..]
  asked =
    options_in(@options).filter(other => other.load_be16(0) == code).map(other => copy other[4..])
  match code {
    10 => ours.size >= 8 and asked.any(theirs => theirs.starts_with(ours[..8]))
    8 => ours.size >= 4 and asked.any(theirs => {
      theirs.size == ours.size and theirs.starts_with(ours[..3]) and theirs.ends_with(ours[4..])
    })
    else => true
  }
}

fn Client.options_from(self, bytes: [u8]) -> List<u8> {
  options_in(bytes).filter(option => @may_get(option)).flat_map(option => option)
}

// Returns the rows that the reply would have if there were no limit.
fn Client.rows_from(self, rows: [Row]) -> List<Row> {
  var records = rows.filter(row => row.item.part > 0 and (@opt is not none or not is_opt(row)))
  for edit row in records {
    if is_opt(row) { row.item.leading = @options_from(row.item.leading) }
  }

  @questions + records
}

fn holds_opt(rows: [Row], group: Int) -> Bool {
  rows.any(row => row.group == group and is_opt(row))
}

fn extras_in(rows: [Row]) -> List<Row> {
  rows.filter(
    row => row.item.part >= 2 and row.need != :required and not holds_opt(rows, row.group)
  )
}

fn truncated(rows: [Row]) -> List<Row> {
  rows.filter(row => row.item.part == 0 or (row.need == :required and holds_opt(rows, row.group)))
}

// Makes a reply by single edits, as a relay would have to, and returns what the last one drops.
fn fit_by_hand(
  take message: Message,
  client: Client,
  extras: [Row],
  room: Limit,
) -> List<LeftOut>? {
  expect message.set_limit(65_535) == []
  for index, row in client.questions {
    expect message.rename_question(index, to_name(row.item.owner)) == []
  }

  for index in reverse 0..message.count(:additional) {
    record = message.record(:additional, index) else panic("unknown record")
    if record.kind != 41 { continue }
    if client.opt is none {
      expect message.remove(:additional, index) == []
    } else {
      sent = Record(record.owner, 41, record.ttl, client.options_from(record.data), record.class)
      expect message.replace(:additional, index, sent) == []
    }
  }

  for row in extras {
    section = Section.all[row.item.part - 1]
    index = message.records(section).find(to_record(row.item)) else panic("unknown record")
    expect message.remove(section, index) == []
  }

  message.set_limit(room) catch NoRoom(_) { return none }
}

// Returns the wanted rows that the reply should keep.
fn rows_to_keep(message: Message, client: Client, wanted: [Row]) -> List<Row> {
  room = Limit.of(client.size() - client.spare) else return truncated(wanted)
  extras = if client.brief { extras_in(wanted) } else { List<Row>() }
  if fit_by_hand(message, client, extras, room) is some(report) {
    check_report(wanted.filter(row => not extras.has(row)), room, report)
  } else if fit_by_hand(message, client, [], room) is some(report) {
    check_report(wanted, room, report)
  } else {
    truncated(wanted)
  }
}

fn omitted(rows: [Row]) -> List<Omitted> {
  rows.group_by(row => row.group).values().map(members => Omitted {
    section: Section.all[members[0].item.part - 1],
    need: members[0].need,
    records: members.map(row => to_record(row.item)),
  })
}

// Checks the reply that a client gets, and returns it with its model, or none if it's refused.
fn check_reply(model: Model, message: Message, client: Client) -> (Model, Message)? {
  if model.rows.any(row => is_signature(row)) {
    expect client.reply_from(message) fails Signed {}
    return none
  }

  wanted = client.rows_from(model.rows)
  kept = rows_to_keep(message, client, wanted)
  (needed, limit) = (size_of(kept) + client.spare, client.size())
  if needed > limit {
    expect client.reply_from(message) fails NoRoom { needed, limit }
    return none
  }

  reply = client.reply_from(message)
  left_out = wanted.filter(row => not kept.has(row))
  tc: u16 = if left_out.any(row => row.need == :required) { 0x0200 } else { 0 }
  expect reply.message.flags() == (client.flags_from(model.rows, message.flags()) | tc)
  expect reply.left_out == omitted(left_out)
  (Model { rows: kept, limit, serial: model.serial }, reply.message)
}

// Draws a client and the message's flags. The reply then has to behave like any other message.
fn check_any_reply(model: Model, take message: Message, base: Int, brief: Bool, edit rng: Rng) {
  client = any_client(model.rows, base, brief, edit rng)
  message.set_flags(any_word(edit rng))
  var (replied, reply) = check_reply(model, message, client) else return
  reply.set_flags(0)
  check_message(reply, replied)
  check_edits(edit replied, edit reply, base, 2, edit rng)
}

test "a reply agrees with a plain list, on either side of a pointer's reach" (seed: u64) {
  base = each(0, 16_100 + Int(seed % 250))
  var rng = random.new(seed)
  var (model, message) = start(base)
  check_edits(edit model, edit message, base, 20, edit rng)
  make_opts(edit model, edit message, edit rng)
  for brief in [false, true] {
    for _ in 0..10 { check_any_reply(model, message, base, brief, edit rng) }
  }

  check_message(message, model)
  for brief in [false, true] {
    add_signature(edit model, edit message, edit rng)
    check_any_reply(model, message, base, brief, edit rng)
  }
}

test "so do the options that each client gets" (seed: u64) {
  var rng = random.new(seed)
  for _ in 0..200 {
    client = Client { ..any_client([], 0, false, edit rng), opt: 512 }
    ours = any_options(edit rng)
    message = Message.parse(plain.write([Item { part: 3, owner: [], kind: 41, leading: ours }]))
    reply = message.reply_to(client.query(), :tcp, 512).message
    expect reply.records(:additional).map(record => record.data) == [client.options_from(ours)]
  }
}

test "a brief reply is only truncated if the full one is, whichever extras lend names" (seed: u64) {
  var rng = random.new(seed)
  query = Message(0, 0, 512)
  for _ in 0..10 {
    rows = any_lending_rows(2, edit rng)
    (message, required) = (message_of(rows), rows.filter(row => row.need == :required))
    largest: Limit = size_of(required) - pick(edit rng, -20, 100)
    full = message.reply_to(query, :tcp, largest)
    brief = message.reply_to(query, :tcp, largest, brief: true)
    if size_of(required) <= largest {
      expect brief.message.bytes() == message_of(required).bytes()
    } else {
      expect brief.message.bytes() == full.message.bytes() and brief.left_out == full.left_out
    }
  }
}
