// Makes the reply that one client can take, from a full answer.
//
// A reply starts as an empty buffer, and gets all its entries in one edit. So it drops what any
// edit would, and nothing is lost to a step on the way.

import ../kinds
import ./buffer { Buffer, Limit, NoRoom, Omitted }
import ./entry { Entry }
import ./group { questions }

// Every client takes this much by UDP (RFC 6891, section 6.2.5).
const min_udp_size = 512

const truncated_flag: u16 = 0x0200
const response_code_bits: u16 = 0x000f
const server_failure: u16 = 2

pub type Transport = udp | tcp

pub type BadQuery = other_questions | several_opts

BadQuery is Shown {
  fn text(self) -> Text {
    match self {
      :other_questions => "the query's questions aren't the message's"
      :several_opts => "the query has more than one OPT record"
    }
  }
}

pub fn make_reply(
  full: Buffer,
  query: Buffer,
  transport: Transport,
  largest: Limit,
  spare: u16,
) -> (Buffer, List<Omitted>) fails BadQuery | NoRoom {
  if not have_same_questions(full, query) { fail BadQuery.other_questions }
  if query.entries.count(entry => is_opt(entry, query.bytes)) > 1 { fail BadQuery.several_opts }

  size = size_for(query, transport, largest)
  if Limit.of(size - spare) is some(room) and Draft(full, query, room).fit(size) is some(reply) {
    return reply
  }

  Draft(full, query, size).truncate(spare)
}

fn have_same_questions(full: Buffer, query: Buffer) -> Bool {
  if full.count(:question) != query.count(:question) { return false }
  for position in 0..full.count(:question) {
    (ours, theirs) = (full.question(position), query.question(position))
    if not ours.name.matches(theirs.name) { return false }
    if ours.kind != theirs.kind or ours.class != theirs.class { return false }
  }

  true
}

fn is_opt(entry: Entry, source: [u8]) -> Bool {
  entry.part == :additional and entry.kind(source) == kinds.opt
}

// An OPT record has its sender's largest size in place of a class.
fn size_for(query: Buffer, transport: Transport, largest: Limit) -> Limit {
  if transport == :tcp { return largest }
  opt = query.entries.first_where(entry => is_opt(entry, query.bytes))
    else return min(largest, min_udp_size)
  min(largest, max(Int(opt.class(query.bytes)), min_udp_size))
}

// An OPT record has a response code's high bits in the top byte of its time to live. Without that
// record, the low bits alone would tell of another outcome.
fn flags_without_opts(full: Buffer) -> u16 {
  flags = full.bytes.load_be16(2)
  has_extended_code =
    full.entries.any(entry => is_opt(entry, full.bytes) and entry.ttl(full.bytes) >> 24 != 0)
  if has_extended_code { (flags & ~response_code_bits) | server_failure } else { flags }
}

// An empty reply, and the entries that it would have if there were room for them all.
type Draft { buffer: Buffer, wanted: List<Entry> }

fn Draft.new(full: Buffer, query: Buffer, limit: Limit) -> Draft {
  // A client that sent no OPT record mustn't get one (RFC 6891, section 7).
  takes_opts = query.entries.any(entry => is_opt(entry, query.bytes))
  flags = if takes_opts { full.bytes.load_be16(2) } else { flags_without_opts(full) }
  var buffer = full.restaged(query.bytes.load_be16(0), flags, limit)
  var asked = List<Entry>()
  for position in 0..query.count(:question) {
    asked.push(buffer.stage_question(query.question(position)))
  }

  records = full.entries[full.count(:question)..].filter(
    entry => takes_opts or not is_opt(entry, full.bytes)
  )
  Draft { buffer, wanted: asked + records }
}

// Keeps what fits the draft's limit, and then raises that to `size`. Returns none if the required
// groups don't fit.
fn Draft.fit(take self, size: Limit) -> (Buffer, List<Omitted>)? {
  report = @buffer.splice(0, 0, @wanted) catch NoRoom(_) { return none }
  _ = @buffer.set_limit(size)
  omitted = report.map(left_out => Omitted {
    section: left_out.section,
    need: :optional(left_out.priority),
    records: left_out.records,
  })

  (take @buffer, omitted)
}

// Keeps just the questions and the required groups that hold an OPT record, and sets TC.
fn Draft.truncate(take self, spare: u16) -> (Buffer, List<Omitted>) fails NoRoom {
  var staying = Set.of([questions.id])
  for entry in @wanted {
    if entry.group.need == :required and is_opt(entry, @buffer.source) {
      staying.add(entry.group.id)
    }
  }

  omitted = @buffer.omissions(@wanted.filter(entry => not staying.has(entry.group.id)))
  @buffer.fill(@wanted.filter(entry => staying.has(entry.group.id)), spare)
  @buffer.set_flags(@buffer.bytes.load_be16(2) | truncated_flag)
  (take @buffer, omitted)
}
