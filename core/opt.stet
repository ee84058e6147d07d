// All that OPT records (RFC 6891) mean for a reply. The query's says how much its client can take,
// and which cookies (RFC 7873) and subnets (RFC 7871) are that client's own. Ours are cut to suit.

import ../kinds
import ../proofs/laid_out { laid_out_around }
import ../specs/meaning { word_at }
import ../specs/options { Option, first_option, has_option, may_be_sent, options_for, options_in }
import ../specs/replies {
  agreed_size, as_sent, flags_for, is_opt_row, opt_count, options_asked, opts_count_from_the_first,
}
import ../specs/rows { Row, count_of, header_finds_parts, row_of, rows_of }
import ./buffer { Buffer, Limit }
import ./entry { Entry }
import ./record { Record }

// Every client takes this much by UDP (RFC 6891, section 6.2.5).
const min_udp_size = 512

const response_code_bits: u16 = 0x000f
const server_failure: u16 = 2

const option_head_size = 4  // A code, and the data's size.
const subnet_code = 8
const cookie_code = 10

// The server adds its own bytes to a cookie after these, and fills in a subnet's scope.
const client_cookie_size = 8
const scope_at = 3

pub type Transport = udp | tcp

pub fn is_opt(entry: Entry, source: [u8]) -> Bool {
  proved require entry.is_in(source) and entry.item.is_sound() and entry.part == entry.item.part
  claim result == is_opt_row(row_of(entry))

  entry.part == :additional and entry.kind(source) == kinds.opt
}

// What a query's OPT record says of its sender.
pub type Client { takes_opts: Bool, udp_size: u16, options: [u8] }

pub spec fn Client.sent(self, query: [Row]) -> Bool {
  @takes_opts == (opt_count(query) > 0)
    and @udp_size == (query.first_where(row => is_opt_row(row))?.content.class else 512)
    and options_in(@options) == options_asked(query)
}

// Returns none if the query has several OPT records.
pub fn Client.of(query: Buffer) -> Client? {
  spec rows = rows_of(query.entries)

  proved require query.is_ready()
  claim (result is none) == (opt_count(rows) > 1)
  claim if result is some(client) { client.sent(rows) }

  proof laid_out_around(query.entries, query.bytes, 0)
  at = query.entries.find_where(entry => is_opt(entry, query.bytes))
    else return Client { takes_opts: false, udp_size: min_udp_size, options: [] }
  proof opts_count_from_the_first(rows, at)
  if query.entries[at + 1..].any(entry => is_opt(entry, query.bytes)) { return none }

  // An OPT record has its sender's largest size in place of a class.
  opt = query.entries[at]
  Client {
    takes_opts: true,
    udp_size: opt.class(query.bytes),
    options: opt.plain_data(query.bytes),
  }
}

// Returns the size that both sides take.
pub fn Client.agreed_size(self, transport: Transport, largest: Limit) -> Limit {
  claim every query: [Row] {
    if @sent(query) { result == agreed_size(query, transport, largest) }
  }

  if transport == :tcp { largest } else { min(largest, max(Int(@udp_size), min_udp_size)) }
}

// An OPT record has a response code's high bits in the top byte of its time to live. To a client
// that can't get that record, the low bits alone would tell of another outcome.
pub fn Client.flags_from(self, full: Buffer) -> u16 {
  proved require full.is_ready()
  claim every query: [Row] {
    if @sent(query) {
      result == flags_for(query, rows_of(full.entries), full.bytes.load_be16(2))
    }
  }

  flags = full.bytes.load_be16(2)
  if @takes_opts { return flags }
  has_extended_code =
    full.entries.any(entry => is_opt(entry, full.bytes) and entry.ttl(full.bytes) >> 24 != 0)
  if has_extended_code { (flags & ~response_code_bits) | server_failure } else { flags }
}

// Returns the full message's records as this client may get them. They're already staged in
// `buffer`, and any OPT record that changes is staged again.
pub fn Client.stage_records(self, full: Buffer, edit buffer: Buffer) -> List<Entry> {
  spec rows = rows_of(full.entries)

  proved require full.is_sound() and buffer.is_ready()
  proved require every entry in full.entries { buffer.is_waiting(entry) }
  claim buffer.only_staged(old buffer) and every entry in result { buffer.is_waiting(entry) }
  claim result.size <= 65_535
  claim rows_of(result)
    == rows[count_of(rows, :question)..]
      .filter(row => @takes_opts or not is_opt_row(row))
      .map(row => as_sent(row, options_in(@options)))

  proof header_finds_parts(full.entries, full.bytes)
  ours = full.entries[full.count(:question)..]
  prove rows_of(ours) == rows[count_of(rows, :question)..]

  // A client that sent no OPT record mustn't get one (RFC 6891, section 7).
  if not @takes_opts { return without_opts(ours, full.bytes) }

  var records = copy ours
  @keep_own_options(edit records, edit buffer)
  records
}

fn without_opts(records: [Entry], source: [u8]) -> List<Entry> {
  proved require every entry in records {
    entry.is_in(source) and entry.item.is_sound() and entry.part == entry.item.part
  }

  claim rows_of(result) == rows_of(records).filter(row => not is_opt_row(row))
  claim result.size <= records.size and every entry in result { records.has(entry) }

  var others = List<Entry>()
  others.reserve(records.size)
  for done, entry in records {
    invariant rows_of(others) == rows_of(records)[..done].filter(row => not is_opt_row(row))
    invariant others.size <= done and every other in others { records.has(other) }

    if not is_opt(entry, source) { others.push(entry) }
  }

  others
}

// Replaces each OPT record with one that has just the options that this client may be sent.
fn Client.keep_own_options(self, edit records: List<Entry>, edit buffer: Buffer) {
  spec asked = options_in(@options)

  proved require buffer.is_ready()
  proved require every entry in records { buffer.is_waiting(entry) }
  claim buffer.only_staged(old buffer) and every entry in records { buffer.is_waiting(entry) }
  claim rows_of(records) == rows_of(old records).map(row => as_sent(row, asked))

  own = ClientOptions(@options)
  for position in 0..records.size {
    invariant buffer.only_staged(old buffer) and records.size == old records.size
    invariant every entry in records { buffer.is_waiting(entry) }
    invariant every i in position..records.size { records[i] == (old records)[i] }
    invariant every i in 0..position {
      rows_of(records)[i] == as_sent(rows_of(old records)[i], asked)
    }

    if is_opt(records[position], buffer.source) {
      records[position] = stage_opt(edit buffer, records[position], own, proof_only(asked))
    }
  }
}

fn stage_opt(
  edit buffer: Buffer,
  opt: Entry,
  own: ClientOptions,
  asked: ProofOnly<List<Option>>,
) -> Entry {
  spec row = row_of(opt)

  proved require buffer.bytes.size <= buffer.source.size and own.are(asked)
  proved require buffer.is_waiting(opt) and is_opt_row(row)
  claim buffer.only_staged(old buffer) and buffer.is_waiting(result)
  claim row_of(result) == as_sent(row, asked)

  ours = opt.plain_data(buffer.source)
  kept = own.pick_from(ours, asked)
  if kept == ours { return opt }
  (ttl, class) = (opt.ttl(buffer.source), opt.class(buffer.source))
  record = Record(buffer.endings.name(opt.owner), kinds.opt, ttl, kept, class) catch _ {
    panic("an OPT record's data has no names")
  }

  buffer.stage_record(:additional, opt.group, record)
}

// An option's code, and the part of its data that says whose it is. Two options agree if they have
// the same key. Each OPT record can have thousands, so they're looked up and not compared in pairs.
type OptionKey { code: u16, client_part: List<u8> }

// The cookies and subnets that one client sent.
type ClientOptions { keys: Set<OptionKey> }

spec fn OptionKey.is_of(self, option: Option) -> Bool {
  bytes = option.data
  @code == option.code
    and ((@code == 10 and bytes.size >= 8 and @client_part == bytes[..8])
      or (@code == 8 and bytes.size >= 4 and @client_part == bytes[..3] + bytes[4..]))
}

spec fn ClientOptions.are(self, asked: [Option]) -> Bool {
  every key: OptionKey {
    @keys.has(key) == any option in asked { key.is_of(option) }
  }
}

fn ClientOptions.new(bytes: [u8]) -> ClientOptions {
  claim result.are(options_in(bytes))

  var keys = Set<OptionKey>(), rest = bytes
  spec var seen: [Option] = []
  while option_size(rest) is some(size) {
    invariant seen + options_in(rest) == options_in(bytes)
    invariant every key: OptionKey {
      keys.has(key) == any option in seen { key.is_of(option) }
    }

    decreases rest.size

    if key_of(rest.load_be16(0), rest[option_head_size..size]) is some(key) { keys.add(key) }
    spec seen = seen + [first_option(rest)]
    rest = rest[size..]
  }

  ClientOptions { keys }
}

// Returns the whole options that this client may be sent.
fn ClientOptions.pick_from(self, bytes: [u8], asked: ProofOnly<List<Option>>) -> List<u8> {
  proved require @are(asked)
  claim result == options_for(bytes, asked)

  var kept = List<u8>(), rest = bytes
  while option_size(rest) is some(size) {
    invariant kept + options_for(rest, asked) == options_for(bytes, asked)
    decreases rest.size

    if @may_get(rest.load_be16(0), rest[option_head_size..size], asked) {
      kept.extend(rest[..size])
    }

    rest = rest[size..]
  }

  kept
}

fn ClientOptions.may_get(self, code: u16, bytes: [u8], asked: ProofOnly<List<Option>>) -> Bool {
  proved require @are(asked)
  claim result == may_be_sent(Option { code, data: bytes }, asked)

  if code != subnet_code and code != cookie_code { return true }
  key = key_of(code, bytes) else return false
  @keys.has(key)
}

// Returns the size of the option that the bytes begin with, or none if they don't have all of one.
fn option_size(bytes: [u8]) -> Size? {
  claim if result is some(size) {
    has_option(bytes) and size == 4 + word_at(bytes, 2)
  } else {
    not has_option(bytes)
  }

  size = option_head_size + Int(try bytes.be16(2))
  if size <= bytes.size { size } else { none }
}

// Returns none for other codes, and for data that's too short to agree with any.
fn key_of(code: u16, bytes: [u8]) -> OptionKey? {
  claim every key: OptionKey { key.is_of(Option { code, data: bytes }) == (result == key) }

  if code == cookie_code and bytes.size >= client_cookie_size {
    OptionKey { code, client_part: bytes[..client_cookie_size] }
  } else if code == subnet_code and bytes.size > scope_at {
    OptionKey { code, client_part: bytes[..scope_at] + bytes[scope_at + 1..] }
  } else {
    none
  }
}
