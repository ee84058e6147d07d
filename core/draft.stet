// A reply whose groups are still being chosen.
//
// Its entries are staged once, in an empty buffer. A choice of them is only measured, so any number
// can be tried, and nothing is lost to one that doesn't fit. The last one is written and reported.

import ../proofs/ranking { good_choice_is_fitted, is_dropped }
import ../specs/outcome {
  cut_is_reported, groups_stay_whole, has_group, has_no_fit, is_fitted, keeping_all_is_an_outcome,
  leaving_out_twice, reports_the_rest, rows_of_some,
}
import ../specs/replies { flags_for, wanted_by, wanted_is_orderly }
import ../specs/rows {
  Row, are_orderly, count_of, header_finds_parts, rows_give_items, rows_of, size_of,
  some_are_orderly,
}
import ./buffer { Buffer, Limit, max_edit_size }
import ./entry { Entry, header_size }
import ./fitting
import ./group { Group }
import ./opt { Client }
import ./reports { Omitted, report_on }

pub type Draft {
  pub readonly buffer: Buffer,
  pub readonly wanted: List<Entry>,  // The reply would have these if there were room for them all.

  // The last choice, and the size that it gives the reply.
  pub readonly kept: List<Entry> = [],
  left_out: List<Entry> = [],
  pub readonly size: Size = header_size,
}

pub spec fn Draft.is_sound(self) -> Bool {
  @buffer.is_written()
    and @buffer.entries == []
    and @buffer.bytes.size == header_size <= @buffer.source.size
    and are_orderly(rows_of(@wanted))
    and @wanted.size <= max_edit_size
    and every entry in @wanted { @buffer.is_waiting(entry) }
}

// Whether it's sound, and the only change since `earlier` is that a choice was made.
pub spec fn Draft.only_chose(self, earlier: Draft) -> Bool {
  @is_sound()
    and @wanted == earlier.wanted
    and @buffer.bytes == earlier.buffer.bytes
    and @buffer.limit == earlier.buffer.limit
}

// Whether the last choice is of whole groups, and has been measured.
pub spec fn Draft.has_choice(self) -> Bool {
  is_split(rows_of(@wanted), rows_of(@kept), rows_of(@left_out))
    and (every entry in @kept { @buffer.is_waiting(entry) })
    and (every entry in @left_out { @buffer.is_waiting(entry) })
    and @buffer.has_measured(@kept, @size)
    and @size == size_of(rows_of(@kept)) <= 1 << 55
}

spec fn is_split(wanted: [Row], kept: [Row], left_out: [Row]) -> Bool {
  opaque

  kept == wanted.filter(row => has_group(kept, row.group))
    and left_out == wanted.filter(row => not has_group(kept, row.group))
}

proof fn whole_groups_are_split(wanted: [Entry], goes: fn(Group) -> Bool) {
  spec rows = rows_of(wanted)
  spec kept = rows_of(wanted.filter(entry => not goes(entry.group)))
  spec left_out = rows_of(wanted.filter(entry => goes(entry.group)))

  claim kept == rows.filter(row => not goes(row.group)) and is_split(rows, kept, left_out)

  prove kept == rows.filter(row => not goes(row.group)) by {
    rows_of_some(wanted, group => not goes(group))
  }

  prove left_out == rows.filter(row => goes(row.group)) by { rows_of_some(wanted, goes) }
  groups_stay_whole(rows, goes, kept)
  unfold is_split(rows, kept, left_out)
}

pub fn Draft.new(full: Buffer, query: Buffer, client: Client, limit: Limit) -> Draft {
  spec ours = rows_of(full.entries)
  spec theirs = rows_of(query.entries)

  proved require full.is_sound() and query.is_sound() and client.sent(theirs)
  claim result.is_sound() and rows_of(result.wanted) == wanted_by(theirs, ours)
  claim result.buffer.limit == limit
    and result.buffer.bytes.load_be16(0) == query.bytes.load_be16(0)
  claim result.buffer.bytes.load_be16(2) == flags_for(theirs, ours, full.bytes.load_be16(2))

  var buffer = full.restaged(query.bytes.load_be16(0), client.flags_from(full), limit)
  asked = stage_questions(edit buffer, query)
  records = client.stage_records(full, edit buffer)
  proof {
    wanted_is_orderly(theirs, ours)
    prove rows_of(asked + records) == wanted_by(theirs, ours)
  }

  Draft { buffer, wanted: asked + records }
}

fn stage_questions(edit buffer: Buffer, query: Buffer) -> List<Entry> {
  spec rows = rows_of(query.entries)

  proved require buffer.is_ready() and query.is_sound()
  claim buffer.only_staged(old buffer) and result.size <= 65_535
  claim rows_of(result) == rows[..count_of(rows, :question)]
  claim every entry in result { buffer.is_waiting(entry) }

  proof header_finds_parts(query.entries, query.bytes)
  var staged = List<Entry>()
  for position in 0..query.count(:question) {
    invariant buffer.only_staged(old buffer) and staged.size == position
    invariant every i, entry in staged {
      buffer.is_waiting(entry) and rows_of(staged)[i] == rows[i]
    }

    staged.push(buffer.stage_question(query.question(position)))
  }

  staged
}

// Returns the ids of the groups that have an entry which passes a test, given it and its source.
pub fn Draft.ids_where(self, test: pure fn(Entry, [u8]) -> Bool) -> Set<Int> {
  proved require @is_sound()
  claim every id: Int {
    result.has(id) == any entry in @wanted { entry.group.id == id and test(entry, @buffer.source) }
  }

  var ids = Set<Int>()
  for done, entry in @wanted {
    invariant every id: Int {
      ids.has(id) == any earlier in @wanted[..done] {
        earlier.group.id == id and test(earlier, @buffer.source)
      }
    }

    if test(entry, @buffer.source) { ids.add(entry.group.id) }
  }

  ids
}

// Chooses all but some groups, whether or not they fit.
pub fn Draft.leave_out(edit self, goes: pure fn(Group) -> Bool) {
  spec wanted = rows_of((old self).wanted)

  proved require @is_sound()
  claim @only_chose(old self) and @has_choice()
  claim rows_of(@kept) == wanted.filter(row => not goes(row.group))

  (kept, left_out) = fitting.split(@wanted, goes)
  proof {
    whole_groups_are_split(@wanted, goes)
    prove is_split(wanted, rows_of(kept), rows_of(left_out))
    prove rows_of(kept) == wanted.filter(row => not goes(row.group))
    rows_give_items(kept)
  }

  @size = @buffer.measure(kept)
  @kept = kept
  @left_out = left_out
}

// Leaves out some groups, and then any that an edit would drop if its limit were `room`. Returns
// false if that edit would be refused.
pub fn Draft.fit(edit self, room: Limit, goes_first: pure fn(Group) -> Bool) -> Bool {
  spec offered = rows_of((old self).wanted).filter(row => not goes_first(row.group))

  proved require @is_sound()
  claim @only_chose(old self) and @has_choice()
  claim if result {
    is_fitted(offered, room, rows_of(@kept)) and @size <= room
  } else {
    has_no_fit(offered, room)
  }

  @leave_out(goes_first)
  proof keeping_all_is_an_outcome(offered, room)
  if @size <= room { return true }

  proof some_are_orderly(rows_of(@wanted), row => not goes_first(row.group))
  dropped = fitting.choose_groups_to_drop(@kept, edit @buffer.endings, room)
  proof good_choice_is_fitted(offered, dropped, room)
  @leave_out(group => goes_first(group) or fitting.must_go(group, dropped))
  prove rows_of(@kept) == offered.filter(row => not is_dropped(row.group, dropped)) by {
    leaving_out_twice(rows_of(@wanted), goes_first, group => is_dropped(group, dropped))
  }

  @size <= room
}

// Whether the reply has whole groups of the wanted rows, and the report has the others.
pub spec fn is_cut_from(reply: Buffer, omitted: [Omitted], wanted: [Row]) -> Bool {
  kept = rows_of(reply.entries)
  reply.is_sound()
    and kept == wanted.filter(row => has_group(kept, row.group))
    and reports_the_rest(wanted, kept, omitted)
}

// Returns the reply that has the last choice, and a report of the other groups.
pub fn Draft.finish(take self) -> (Buffer, List<Omitted>) {
  spec draft = old self

  proved require @is_sound() and @has_choice() and @size <= @buffer.limit
  proved require every row in rows_of(@wanted) {
    row.content.part != :question or has_group(rows_of(@kept), row.group)
  }

  claim is_cut_from(result.0, result.1, rows_of(draft.wanted))
  claim rows_of(result.0.entries) == rows_of(draft.kept) and result.0.bytes.size == draft.size
  claim result.0.limit == draft.buffer.limit and result.0.keeps_id_and_flags(draft.buffer)

  // Writing the reply discards what's staged, so the report comes first.
  spec (wanted, kept) = (rows_of(@wanted), rows_of(@kept))
  proof {
    unfold is_split(wanted, kept, rows_of(@left_out))
    some_are_orderly(wanted, row => has_group(kept, row.group))
    some_are_orderly(wanted, row => not has_group(kept, row.group))
    prove every i, entry in @left_out { rows_of(@left_out)[i].content.part != :question }
  }

  omitted = report_on(@left_out, @buffer.endings, @buffer.source)
  proof cut_is_reported(wanted, group => not has_group(kept, group), omitted)
  var reply = take @buffer
  reply.fill(take @kept, @size)
  prove rows_of(reply.entries) == kept
  (reply, omitted)
}
