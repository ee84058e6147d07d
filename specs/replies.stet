// What a reply to a client has to be, for claims. `full` has the rows of the whole answer, and
// `query` has the client's.

import ../core/group { Group }
import ../core/opt { Transport }
import ../proofs/lesser_first { reach, required_rows_decide }
import ./meaning { Content }
import ./options { Option, may_be_sent, options_for, options_in, sent_options_read_back }
import ./outcome { has_group, has_no_fit, is_fitted }
import ./rows { Row, are_orderly, count_of, parts_in_order, size_of, some_are_orderly }

// The questions come first in both.
pub spec fn ask_the_same(full: [Row], query: [Row]) -> Bool {
  count = count_of(full, :question)
  count == count_of(query, :question) and every i in 0..count {
    (ours, theirs) = (full[i].content, query[i].content)
    ours.owner.equals_no_case_ascii(theirs.owner)
      and ours.kind == theirs.kind
      and ours.class == theirs.class
  }
}

pub spec fn is_opt_row(row: Row) -> Bool {
  row.content.part == :additional and row.content.kind == 41
}

pub spec fn opt_count(rows: [Row]) -> Int { rows.count(row => is_opt_row(row)) }

// A TSIG signs a whole packet, and so does a SIG whose data begins with the type 0.
pub spec fn signs_packet(content: Content) -> Bool {
  content.part == :additional
    and (content.kind == 250 or (content.kind == 24 and appears_at(content.data, [0, 0], 0)))
}

pub spec fn is_signed(rows: [Row]) -> Bool {
  any row in rows { signs_packet(row.content) }
}

pub spec fn agreed_size(query: [Row], transport: Transport, largest: Int) -> Int {
  offered = query.first_where(row => is_opt_row(row))?.content.class else 512
  if transport == :tcp { largest } else { min(largest, max(offered, 512)) }
}

pub spec fn options_asked(query: [Row]) -> [Option] {
  if query.first_where(row => is_opt_row(row)) is some(opt) {
    options_in(opt.content.data)
  } else {
    []
  }
}

// Returns a row as it goes to a client that sent these options.
pub spec fn as_sent(row: Row, asked: [Option]) -> Row {
  if not is_opt_row(row) { return row }
  Row { ..row, content: Content { ..row.content, data: options_for(row.content.data, asked) } }
}

pub spec fn comes_from(row: Row, full: [Row], query: [Row]) -> Bool {
  any ours in full { row == as_sent(ours, options_asked(query)) }
}

// Whether an OPT record among these has a cookie or a subnet that isn't this client's.
pub spec fn tells_of_another(rows: [Row], query: [Row]) -> Bool {
  any row in rows {
    is_opt_row(row) and any option in options_in(row.content.data) {
      not may_be_sent(option, options_asked(query))
    }
  }
}

// Returns the rows that the reply would have if there were no limit.
pub spec fn wanted_by(query: [Row], full: [Row]) -> [Row] {
  records = full[count_of(full, :question)..]
  query[..count_of(query, :question)]
    + records
      .filter(row => opt_count(query) > 0 or not is_opt_row(row))
      .map(row => as_sent(row, options_asked(query)))
}

// Returns the wanted rows that compete for room.
pub spec fn to_fit(wanted: [Row], brief: Bool) -> [Row] {
  if brief { without_extras(wanted) } else { wanted }
}

pub spec fn without_extras(wanted: [Row]) -> [Row] {
  wanted.filter(row => not is_extra(wanted, row.group))
}

// Whether a brief reply leaves this group out, even if it would fit.
pub spec fn is_extra(wanted: [Row], group: Group) -> Bool {
  group.need != :required and every row in wanted {
    if row.group == group {
      row.content.part is :authority | :additional and not is_opt_row(row)
    }
  }
}

// Returns the reply's flags, unless it's truncated. The response code is their low four bits.
pub spec fn flags_for(query: [Row], full: [Row], flags: u16) -> u16 {
  has_extended_code = any row in full { is_opt_row(row) and row.content.ttl >= 0x0100_0000 }
  if opt_count(query) == 0 and has_extended_code { (flags & 0xfff0) | 2 } else { flags }
}

pub spec fn with_tc(flags: u16) -> u16 { flags | 0x0200 }

pub spec fn has_tc(flags: u16) -> Bool { (flags & 0x0200) != 0 }

pub spec fn lacks_required(wanted: [Row], kept: [Row]) -> Bool {
  any row in wanted {
    row.group.need == :required and not has_group(kept, row.group)
  }
}

// Whether a brief reply may have these rows because only the full one fits.
pub spec fn falls_back(wanted: [Row], limit: Int, kept: [Row]) -> Bool {
  has_no_fit(without_extras(wanted), limit) and is_fitted(wanted, limit, kept)
}

// Whether a reply that isn't truncated may have just these rows.
pub spec fn is_whole_reply(wanted: [Row], brief: Bool, limit: Int, kept: [Row]) -> Bool {
  is_fitted(to_fit(wanted, brief), limit, kept) or (brief and falls_back(wanted, limit, kept))
}

// Whether a reply may be truncated. For a brief one, the full one mustn't fit either.
pub spec fn has_no_whole_reply(wanted: [Row], brief: Bool, limit: Int) -> Bool {
  has_no_fit(to_fit(wanted, brief), limit) and has_no_fit(wanted, limit)
}

pub spec fn truncated(wanted: [Row]) -> [Row] { wanted.filter(row => survives(wanted, row.group)) }

// Only the questions stay, and the required groups that hold an OPT record.
pub spec fn survives(wanted: [Row], group: Group) -> Bool {
  group.need == :required and any row in wanted {
    row.group == group and (row.content.part == :question or is_opt_row(row))
  }
}

pub proof fn opts_count_from_the_first(rows: [Row], at: Int) {
  require 0 <= at < rows.size, is_opt_row(rows[at]), every i in 0..at { not is_opt_row(rows[i]) }
  claim opt_count(rows) > 0
  claim (opt_count(rows) > 1) == any i in at + 1..rows.size { is_opt_row(rows[i]) }

  prove rows == rows[..at] + [rows[at]] + rows[at + 1..]
  prove opt_count(rows[..at]) == 0 and opt_count(rows) == 1 + opt_count(rows[at + 1..])
}

pub proof fn fitted_has_all_required(wanted: [Row], limit: Int, kept: [Row]) {
  claim not (is_fitted(wanted, limit, kept) and lacks_required(wanted, kept))
}

pub proof fn whole_reply_has_questions(wanted: [Row], brief: Bool, limit: Int, kept: [Row]) {
  require are_orderly(wanted), is_whole_reply(wanted, brief, limit, kept)
  claim every row in wanted { row.content.part != :question or has_group(kept, row.group) }
}

pub proof fn all_stay_if_they_fit(wanted: [Row], limit: Int, kept: [Row]) {
  claim if size_of(wanted) <= limit {
    not has_no_fit(wanted, limit) and (kept == wanted or not is_fitted(wanted, limit, kept))
  }
}

pub proof fn kept_rows_were_offered(wanted: [Row], brief: Bool, limit: Int, kept: [Row]) {
  require is_whole_reply(wanted, brief, limit, kept) or kept == truncated(wanted)
  claim every row in kept { wanted.has(row) }
  claim if brief and not falls_back(wanted, limit, kept) {
    every row in kept { not is_extra(wanted, row.group) }
  }
}

// If the truncated rows fit and the required ones don't, they can't be the same rows.
pub proof fn truncated_lacks_required(wanted: [Row], limit: Int) {
  claim if has_no_fit(wanted, limit) and size_of(truncated(wanted)) <= limit {
    lacks_required(wanted, truncated(wanted))
  }

  if not lacks_required(wanted, truncated(wanted)) {
    filter_same(wanted, row => survives(wanted, row.group), row => row.group.need == :required)
  }
}

// No extra is required, so a reply lacks the same required groups with or without them.
pub proof fn extras_are_not_missed(wanted: [Row], brief: Bool, kept: [Row]) {
  spec rest = to_fit(wanted, brief)

  claim truncated(rest) == truncated(wanted)
  claim lacks_required(rest, kept) == lacks_required(wanted, kept)

  if brief {
    prove every row in rest { survives(rest, row.group) == survives(wanted, row.group) }
    narrower_filter_decides(
      wanted,
      group => not is_extra(wanted, group),
      group => survives(wanted, group),
    )
  }
}

pub proof fn extras_make_no_room_within_reach(wanted: [Row], limit: Int) {
  claim if limit <= reach and has_no_fit(without_extras(wanted), limit) {
    has_no_fit(wanted, limit)
  }

  if limit <= reach and has_no_fit(without_extras(wanted), limit) {
    narrower_filter_decides(
      wanted,
      group => not is_extra(wanted, group),
      group => group.need == :required,
    )
    required_rows_decide(wanted, limit)
  }
}

proof fn narrower_filter_decides(rows: [Row], wide: fn(Group) -> Bool, narrow: fn(Group) -> Bool) {
  require every row in rows { wide(row.group) or not narrow(row.group) }
  claim rows.filter(row => wide(row.group)).filter(row => narrow(row.group))
    == rows.filter(row => narrow(row.group))
}

pub proof fn wanted_rows_are_ours(query: [Row], full: [Row]) {
  require are_orderly(query), are_orderly(full)
  claim every row in wanted_by(query, full) {
    if row.content.part == :question { row.group.id == 0 } else { comes_from(row, full, query) }
  }
}

pub proof fn wanted_tells_of_nobody_else(query: [Row], full: [Row]) {
  require are_orderly(query), are_orderly(full)
  claim not tells_of_another(wanted_by(query, full), query)

  wanted_rows_are_ours(query, full)
  prove every row in full {
    not is_opt_row(row)
      or every option in options_in(options_for(row.content.data, options_asked(query))) {
        may_be_sent(option, options_asked(query))
      }
  } by {
    sent_options_read_back(row.content.data, options_asked(query))
  }
}

pub proof fn unsigned_stays_unsigned(query: [Row], full: [Row]) {
  require are_orderly(query), are_orderly(full)
  claim is_signed(full) or not is_signed(wanted_by(query, full))

  wanted_rows_are_ours(query, full)
}

pub proof fn wanted_is_orderly(query: [Row], full: [Row]) {
  require are_orderly(query), are_orderly(full)
  claim are_orderly(wanted_by(query, full))

  parts_in_order(query, 1)
  records = full[count_of(full, :question)..]
  some_are_orderly(records, row => opt_count(query) > 0 or not is_opt_row(row))
}

pub proof fn nothing_fits_below_a_header(wanted: [Row], limit: Int) {
  claim limit >= 12 or has_no_fit(wanted, limit)
}

pub proof fn only_truncating_sets_tc(query: [Row], full: [Row], flags: u16) {
  spec untruncated = flags_for(query, full, flags)

  claim has_tc(untruncated) == has_tc(flags) and has_tc(with_tc(untruncated))
}
