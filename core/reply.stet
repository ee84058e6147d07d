// Makes the reply that one client can take, from a full answer.
//
// A reply starts as an empty buffer, and gets all its entries in one edit. So it drops what any
// edit would, and nothing is lost to a step on the way.

import ../kinds
import ./buffer { Buffer, Limit, NoRoom, Omitted }
import ./entry { Entry }

// Every client takes this much by UDP (RFC 6891, section 6.2.5).
const min_udp_size = 512

const response_code_bits: u16 = 0x000f
const server_failure: u16 = 2

pub type Transport = udp | tcp

pub type BadQuery = other_questions | several_opts

BadQuery is Shown {
  fn text(self) -> Text {
    match self {
      :other_questions => "the query's questions aren't the message's"
      :several_opts => "the query has more than one OPT record"
    }
  }
}

pub fn make_reply(
  full: Buffer,
  query: Buffer,
  transport: Transport,
  largest: Limit,
  spare: u16,
) -> (Buffer, List<Omitted>) fails BadQuery | NoRoom {
  if not have_same_questions(full, query) { fail BadQuery.other_questions }
  if query.entries.count(entry => is_opt(entry, query.bytes)) > 1 { fail BadQuery.several_opts }

  size = size_for(query, transport, largest)
  room = Limit.of(size - spare) else fail NoRoom { needed: full.bytes.size + spare, limit: size }
  Draft(full, query, room).fit(size)
}

fn have_same_questions(full: Buffer, query: Buffer) -> Bool {
  if full.count(:question) != query.count(:question) { return false }
  for position in 0..full.count(:question) {
    (ours, theirs) = (full.question(position), query.question(position))
    if not (ours.name.matches(theirs.name)
        and ours.kind == theirs.kind
        and ours.class == theirs.class) {
      return false
    }
  }

  true
}

fn is_opt(entry: Entry, source: [u8]) -> Bool {
  entry.part == :additional and entry.kind(source) == kinds.opt
}

// An OPT record has its sender's largest size in place of a class.
fn size_for(query: Buffer, transport: Transport, largest: Limit) -> Limit {
  if transport == :tcp { return largest }
  opt = query.entries.first_where(entry => is_opt(entry, query.bytes))
    else return min(largest, min_udp_size)
  min(largest, max(Int(opt.class(query.bytes)), min_udp_size))
}

// An OPT record has a response code's high bits in the top byte of its time to live. Without that
// record, the low bits alone would tell of another outcome.
fn flags_without_opts(full: Buffer) -> u16 {
  flags = full.bytes.load_be16(2)
  has_extended_code =
    full.entries.any(entry => is_opt(entry, full.bytes) and entry.ttl(full.bytes) >> 24 != 0)
  if has_extended_code { (flags & ~response_code_bits) | server_failure } else { flags }
}

// An empty reply, and the entries that it would have if there were room for them all.
type Draft { buffer: Buffer, wanted: List<Entry> }

fn Draft.new(full: Buffer, query: Buffer, limit: Limit) -> Draft {
  // A client that sent no OPT record mustn't get one (RFC 6891, section 7).
  takes_opts = query.entries.any(entry => is_opt(entry, query.bytes))
  flags = if takes_opts { full.bytes.load_be16(2) } else { flags_without_opts(full) }
  var buffer = full.restaged(query.bytes.load_be16(0), flags, limit)
  var questions = List<Entry>()
  for position in 0..query.count(:question) {
    questions.push(buffer.stage_question(query.question(position)))
  }

  records = full.entries[full.count(:question)..].filter(
    entry => takes_opts or not is_opt(entry, full.bytes)
  )
  Draft { buffer, wanted: questions + records }
}

// Keeps what fits the draft's limit, and then raises that to `size`.
fn Draft.fit(take self, size: Limit) -> (Buffer, List<Omitted>) fails NoRoom {
  report = @buffer.splice(0, 0, @wanted)
  _ = @buffer.set_limit(size)
  omitted = report.map(group => Omitted {
    section: group.section,
    need: :optional(group.priority),
    records: group.records,
  })

  (take @buffer, omitted)
}
