// Makes the reply that one client can take, from a full answer. It tries the forms in turn: the
// brief one if that's asked for, then the full one, and last the truncated one.

import ../specs/outcome { has_group }
import ../specs/replies {
  agreed_size, ask_the_same, extras_make_no_room_within_reach, flags_for, has_no_whole_reply,
  is_signed, is_whole_reply, nothing_fits_below_a_header, opt_count, truncated, wanted_by,
  whole_reply_has_questions, with_tc, without_extras,
}
import ../specs/rows { rows_of, size_of }
import ./buffer { Buffer, Limit, NoRoom }
import ./draft { Draft, is_cut_from }
import ./endings { pointer_reach }
import ./forms { Form }
import ./opt { Transport }
import ./query { BadQuery, accept_query }
import ./reports { Omitted }
import ./signatures { Signed, has_signature }

const truncated_flag: u16 = 0x0200

pub fn make_reply(
  full: Buffer,
  query: Buffer,
  transport: Transport,
  largest: Limit,
  spare: u16,
  brief: Bool,
) -> (Buffer, List<Omitted>) fails BadQuery | Signed | NoRoom {
  spec ours = rows_of(full.entries)
  spec theirs = rows_of(query.entries)
  spec wanted = wanted_by(theirs, ours)
  spec limit = agreed_size(theirs, transport, largest)
  spec flags = flags_for(theirs, ours, full.bytes.load_be16(2))

  proved require full.is_sound() and query.is_sound()
  claim (fails BadQuery.other_questions) == not ask_the_same(ours, theirs)
  claim (fails BadQuery.several_opts) == (ask_the_same(ours, theirs) and opt_count(theirs) > 1)
  claim (fails Signed) == (is_signed(ours) and not (fails BadQuery))
  claim if fails NoRoom(refusal) {
    has_no_whole_reply(wanted, brief, limit - spare)
      and refusal.limit == limit
      and refusal.needed == size_of(truncated(wanted)) + spare > limit
  }

  claim if succeeds {
    is_cut_from(result.0, result.1, wanted)
      and result.0.limit == limit
      and result.0.bytes.size + spare <= limit
  }

  claim if succeeds { result.0.bytes.load_be16(0) == query.bytes.load_be16(0) }
  claim if succeeds {
    kept = rows_of(result.0.entries)
    (is_whole_reply(wanted, brief, limit - spare, kept) and result.0.bytes.load_be16(2) == flags)
      or (has_no_whole_reply(wanted, brief, limit - spare)
        and kept == truncated(wanted)
        and result.0.bytes.load_be16(2) == with_tc(flags))
  }

  client = accept_query(full, query)
  if has_signature(full) { fail Signed {} }

  size = client.agreed_size(transport, largest)
  var draft = Draft(full, query, client, size)
  proof nothing_fits_below_a_header(wanted, size - spare)
  if Limit.of(size - spare) is some(room) and choose_whole(edit draft, room, brief) {
    proof whole_reply_has_questions(wanted, brief, room, rows_of(draft.kept))
    return draft.finish()
  }

  truncate(draft, spare)
}

// Chooses a reply that has all the required groups, or returns false if there's no room for one.
fn choose_whole(edit draft: Draft, room: Limit, brief: Bool) -> Bool {
  spec wanted = rows_of((old draft).wanted)

  proved require draft.is_sound()
  claim draft.only_chose(old draft) and draft.has_choice()
  claim if result {
    is_whole_reply(wanted, brief, room, rows_of(draft.kept)) and draft.size <= room
  } else {
    has_no_whole_reply(wanted, brief, room)
  }

  // These steps, and those in `truncate`, spare a user's release a long search.
  proof {
    filter_all(wanted, row => Form.full.has(wanted, row.group))
    prove wanted.filter(row => Form.brief.has(wanted, row.group)) == without_extras(wanted)
  }

  if brief {
    if draft.fit(:brief, room) { return true }

    // The full reply can only do better if an extra lends a name beyond a pointer's reach.
    proof extras_make_no_room_within_reach(wanted, room)
    if room <= pointer_reach { return false }
  }

  draft.fit(:full, room)
}

// Keeps just the questions and the required groups that hold an OPT record, and sets TC.
fn truncate(take draft: Draft, spare: u16) -> (Buffer, List<Omitted>) fails NoRoom {
  spec wanted = rows_of((old draft).wanted)
  spec empty = (old draft).buffer

  proved require draft.is_sound()
  claim if fails NoRoom(refusal) {
    refusal.limit == empty.limit
      and refusal.needed == size_of(truncated(wanted)) + spare > empty.limit
  }

  claim if succeeds {
    is_cut_from(result.0, result.1, wanted) and rows_of(result.0.entries) == truncated(wanted)
  }

  claim if succeeds {
    result.0.limit == empty.limit and result.0.bytes.size + spare <= empty.limit
  }

  claim if succeeds {
    result.0.bytes.load_be16(0) == empty.bytes.load_be16(0)
      and result.0.bytes.load_be16(2) == with_tc(empty.bytes.load_be16(2))
  }

  draft.choose(:truncated)
  prove rows_of(draft.kept) == truncated(wanted)
  prove every row in wanted {
    row.content.part != :question or has_group(truncated(wanted), row.group)
  }

  (needed, limit) = (draft.size + spare, draft.buffer.limit)
  if needed > limit { fail NoRoom { needed, limit } }

  var (reply, omitted) = draft.finish()
  reply.set_flags(reply.bytes.load_be16(2) | truncated_flag)
  (reply, omitted)
}
