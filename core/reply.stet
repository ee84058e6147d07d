// Makes the reply that one client can take, from a full answer.
//
// A reply starts as an empty buffer, and gets all its entries in one edit. So it drops what any
// edit would, and nothing is lost to a step on the way.

import ../specs/outcome { fitted_is_orderly, has_group, is_fitted, reports_the_rest, rows_of_some }
import ../specs/replies {
  agreed_size, ask_the_same, brief_fit_is_a_cut, extras_make_no_room_within_reach,
  fitted_has_all_required, flags_for, has_no_fit, has_no_whole_reply, is_extra, is_opt_row,
  is_signed, is_whole_reply, lacks_required, lost_by_truncating, nothing_fits_below_a_header,
  opt_count, survives, truncated, truncating_is_a_cut, wanted_by, wanted_is_orderly, with_tc,
  without_extras,
}
import ../specs/rows {
  Row, are_orderly, count_of, header_finds_parts, rows_give_items, rows_of, size_of,
  some_are_orderly,
}
import ./buffer { Buffer, Limit, NoRoom, max_edit_size }
import ./endings { max_target }
import ./entry { Entry, header_size }
import ./group { questions }
import ./opt { Client, Transport, is_opt }
import ./query { BadQuery, accept_query }
import ./reports { Omitted, report_on }
import ./signatures { Signed, has_signature }

const truncated_flag: u16 = 0x0200

pub fn make_reply(
  full: Buffer,
  query: Buffer,
  transport: Transport,
  largest: Limit,
  spare: u16,
  brief: Bool,
) -> (Buffer, List<Omitted>) fails BadQuery | Signed | NoRoom {
  spec ours = rows_of(full.entries)
  spec theirs = rows_of(query.entries)
  spec wanted = wanted_by(theirs, ours)
  spec limit = agreed_size(theirs, transport, largest)
  spec flags = flags_for(theirs, ours, full.bytes.load_be16(2))

  proved require full.is_sound() and query.is_sound()
  claim (fails BadQuery.other_questions) == not ask_the_same(ours, theirs)
  claim (fails BadQuery.several_opts) == (ask_the_same(ours, theirs) and opt_count(theirs) > 1)
  claim (fails Signed) == (is_signed(ours) and not (fails BadQuery))
  claim if fails NoRoom(refusal) {
    has_no_whole_reply(wanted, brief, limit - spare)
      and refusal.limit == limit
      and refusal.needed == size_of(truncated(wanted)) + spare > limit
  }

  claim if succeeds {
    is_cut_from(result.0, result.1, wanted)
      and result.0.limit == limit
      and result.0.bytes.size + spare <= limit
  }

  claim if succeeds { result.0.bytes.load_be16(0) == query.bytes.load_be16(0) }
  claim if succeeds {
    kept = rows_of(result.0.entries)
    (is_whole_reply(wanted, brief, limit - spare, kept) and result.0.bytes.load_be16(2) == flags)
      or (has_no_whole_reply(wanted, brief, limit - spare)
        and kept == truncated(wanted)
        and result.0.bytes.load_be16(2) == with_tc(flags))
  }

  client = accept_query(full, query)
  if has_signature(full) { fail Signed {} }

  size = client.agreed_size(transport, largest)
  proof nothing_fits_below_a_header(wanted, size - spare)
  if Limit.of(size - spare) is some(room) {
    draft = Draft(full, query, client, room)
    fitted = if brief { draft.fit_briefly(size) } else { draft.fit(size) }
    if take fitted is some(reply) { return reply }

    // Beyond a pointer's reach, the required groups may only fit if an extra lends them a name.
    proof extras_make_no_room_within_reach(wanted, room)
    if brief
        and room > max_target + 1
        and Draft(full, query, client, room).fit(size) is some(reply) {
      return reply
    }
  }

  // Truncating leaves out every optional group, so it's the same for a brief reply.
  Draft(full, query, client, size).truncate(spare)
}

// Whether the reply has whole groups of the wanted rows, and the report has the others.
spec fn is_cut_from(reply: Buffer, omitted: [Omitted], wanted: [Row]) -> Bool {
  kept = rows_of(reply.entries)
  reply.is_sound()
    and kept == wanted.filter(row => has_group(kept, row.group))
    and reports_the_rest(wanted, kept, omitted)
}

// An empty reply, and the entries that it would have if there were room for them all.
type Draft { buffer: Buffer, wanted: List<Entry> }

spec fn Draft.is_sound(self) -> Bool {
  @buffer.is_ready()
    and @buffer.entries == []
    and @buffer.bytes.size == header_size
    and are_orderly(rows_of(@wanted))
    and @wanted.size <= max_edit_size
    and every entry in @wanted { @buffer.is_waiting(entry) }
}

fn Draft.new(full: Buffer, query: Buffer, client: Client, limit: Limit) -> Draft {
  spec ours = rows_of(full.entries)
  spec theirs = rows_of(query.entries)

  proved require full.is_sound() and query.is_sound() and client.sent(theirs)
  claim result.is_sound() and rows_of(result.wanted) == wanted_by(theirs, ours)
  claim result.buffer.limit == limit
    and result.buffer.bytes.load_be16(0) == query.bytes.load_be16(0)
  claim result.buffer.bytes.load_be16(2) == flags_for(theirs, ours, full.bytes.load_be16(2))

  var buffer = full.restaged(query.bytes.load_be16(0), client.flags_from(full), limit)
  asked = stage_questions(edit buffer, query)
  records = client.stage_records(full, edit buffer)
  proof {
    wanted_is_orderly(theirs, ours)
    prove rows_of(asked + records) == wanted_by(theirs, ours)
  }

  Draft { buffer, wanted: asked + records }
}

fn stage_questions(edit buffer: Buffer, query: Buffer) -> List<Entry> {
  spec rows = rows_of(query.entries)

  proved require buffer.is_ready() and query.is_sound()
  claim buffer.only_staged(old buffer) and result.size <= 65_535
  claim rows_of(result) == rows[..count_of(rows, :question)]
  claim every entry in result { buffer.is_waiting(entry) }

  proof header_finds_parts(query.entries, query.bytes)
  var staged = List<Entry>()
  for position in 0..query.count(:question) {
    invariant buffer.only_staged(old buffer) and staged.size == position
    invariant every i, entry in staged {
      buffer.is_waiting(entry) and rows_of(staged)[i] == rows[i]
    }

    staged.push(buffer.stage_question(query.question(position)))
  }

  staged
}

// Keeps what fits the draft's limit, and then raises that to `size`. Returns none if the required
// groups don't fit.
fn Draft.fit(take self, size: Limit) -> (Buffer, List<Omitted>)? {
  spec wanted = rows_of((old self).wanted)
  spec room = (old self).buffer.limit

  proved require @is_sound() and @buffer.limit <= size
  claim if result is none { has_no_fit(wanted, room) }
  claim if result is some((reply, omitted)) {
    is_cut_from(reply, omitted, wanted)
      and is_fitted(wanted, room, rows_of(reply.entries))
      and reply.bytes.size <= room
      and reply.limit == size
      and reply.keeps_id_and_flags((old self).buffer)
  }

  report = @buffer.splice(0, 0, @wanted) catch NoRoom(_) { return none }

  // Without this step the proof is so long that it can fail in a user's release.
  proof fitted_is_orderly(wanted, room, rows_of(@buffer.entries))
  @buffer.raise_limit(size)
  (take @buffer, report)
}

// Fits all but the extras. The report is made afresh, since a group that had no room may stand
// between two of them.
fn Draft.fit_briefly(self, size: Limit) -> (Buffer, List<Omitted>)? {
  spec wanted = rows_of(@wanted)

  proved require @is_sound() and @buffer.limit <= size
  claim if result is none { has_no_fit(without_extras(wanted), @buffer.limit) }
  claim if result is some((reply, omitted)) {
    is_cut_from(reply, omitted, wanted)
      and is_fitted(without_extras(wanted), @buffer.limit, rows_of(reply.entries))
      and reply.bytes.size <= @buffer.limit
      and reply.limit == size
      and reply.keeps_id_and_flags(@buffer)
  }

  proof some_are_orderly(wanted, row => not is_extra(wanted, row.group))
  (reply, _) = try Draft { buffer: @buffer, wanted: @without_extras() }.fit(size)
  proof {
    brief_fit_is_a_cut(wanted, rows_of(reply.entries))
    fitted_has_all_required(without_extras(wanted), @buffer.limit, rows_of(reply.entries))
  }

  omitted = @report_all_but(reply.entries)
  (reply, omitted)
}

fn Draft.report_all_but(self, kept: [Entry]) -> List<Omitted> {
  spec wanted = rows_of(@wanted)
  spec rows = rows_of(kept)

  proved require @is_sound() and not lacks_required(wanted, rows)
  proved require every row in rows { wanted.has(row) }
  claim reports_the_rest(wanted.filter(row => not has_group(rows, row.group)), [], result)

  var ids = Set<Int>()
  for done, entry in kept {
    invariant every id: Int {
      ids.has(id) == any row in rows[..done] { row.group.id == id }
    }

    ids.add(entry.group.id)
  }

  prove every row in wanted { ids.has(row.group.id) == has_group(rows, row.group) }
  proof {
    some_are_orderly(wanted, row => not has_group(rows, row.group))
    rows_of_some(@wanted, group => not ids.has(group.id))
    filter_same(wanted, row => not ids.has(row.group.id), row => not has_group(rows, row.group))
  }

  report_on(@wanted.filter(entry => not ids.has(entry.group.id)), @buffer.endings, @buffer.source)
}

fn Draft.without_extras(self) -> List<Entry> {
  spec wanted = rows_of(@wanted)

  proved require @is_sound()
  claim rows_of(result) == without_extras(wanted)
  claim result.size <= @wanted.size and every entry in result { @buffer.is_waiting(entry) }

  var staying = Set<Int>()
  for done, entry in @wanted {
    invariant every id: Int {
      staying.has(id) == any row in wanted[..done] {
        row.group.id == id and (row.content.part == :answer or is_opt_row(row))
      }
    }

    if entry.part == :answer or is_opt(entry, @buffer.source) { staying.add(entry.group.id) }
  }

  proof {
    rows_of_some(@wanted, group => group.need == :required or staying.has(group.id))
    filter_same(
      wanted,
      row => row.group.need == :required or staying.has(row.group.id),
      row => not is_extra(wanted, row.group),
    )
  }

  @wanted.filter(entry => entry.group.need == :required or staying.has(entry.group.id))
}

// Keeps just the questions and the required groups that hold an OPT record, and sets TC.
fn Draft.truncate(take self, spare: u16) -> (Buffer, List<Omitted>) fails NoRoom {
  spec wanted = rows_of((old self).wanted)
  spec empty = (old self).buffer

  proved require @is_sound()
  claim if fails NoRoom(refusal) {
    refusal.limit == empty.limit
      and refusal.needed == size_of(truncated(wanted)) + spare > empty.limit
  }

  claim if succeeds {
    is_cut_from(result.0, result.1, wanted) and rows_of(result.0.entries) == truncated(wanted)
  }

  claim if succeeds {
    result.0.limit == empty.limit and result.0.bytes.size + spare <= empty.limit
  }

  claim if succeeds {
    result.0.bytes.load_be16(0) == empty.bytes.load_be16(0)
      and result.0.bytes.load_be16(2) == with_tc(empty.bytes.load_be16(2))
  }

  (kept, left_out) = @split_for_truncation()
  proof truncating_is_a_cut(wanted)
  omitted = report_on(left_out, @buffer.endings, @buffer.source)
  proof rows_give_items(kept)
  @buffer.fill(kept, spare)
  prove rows_of(@buffer.entries) == truncated(wanted)
  @buffer.set_flags(@buffer.bytes.load_be16(2) | truncated_flag)
  (take @buffer, omitted)
}

// Returns the entries that stay, and those that go.
fn Draft.split_for_truncation(self) -> (List<Entry>, List<Entry>) {
  spec wanted = rows_of(@wanted)

  proved require @is_sound()
  claim rows_of(result.0) == truncated(wanted) and rows_of(result.1) == lost_by_truncating(wanted)
  claim result.0.size <= @wanted.size and every entry in result.0 { @buffer.is_waiting(entry) }
  claim every entry in result.1 { @buffer.is_waiting(entry) and entry.part != :question }

  var staying = Set.of([questions.id])
  for done, entry in @wanted {
    invariant every id: Int {
      staying.has(id)
        == (id == 0 or any row in wanted[..done] {
          row.group.id == id and row.group.need == :required and is_opt_row(row)
        })
    }

    if entry.group.need == :required and is_opt(entry, @buffer.source) {
      staying.add(entry.group.id)
    }
  }

  prove every row in wanted { staying.has(row.group.id) == survives(wanted, row.group) }
  proof {
    rows_of_some(@wanted, group => staying.has(group.id))
    rows_of_some(@wanted, group => not staying.has(group.id))
    filter_same(wanted, row => staying.has(row.group.id), row => survives(wanted, row.group))
    filter_same(
      wanted,
      row => not staying.has(row.group.id),
      row => not survives(wanted, row.group),
    )
  }

  (
    @wanted.filter(entry => staying.has(entry.group.id)),
    @wanted.filter(entry => not staying.has(entry.group.id)),
  )
}
