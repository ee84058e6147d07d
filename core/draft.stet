// A reply whose groups are still being chosen.
//
// Its entries are staged once, in an empty buffer. A choice of them is only measured, so any number
// can be tried, and nothing is lost to one that doesn't fit. The last one is written and reported.

import ../proofs/ranking { good_choice_is_fitted, is_dropped, undropped }
import ../specs/outcome {
  cut_is_reported, groups_stay_whole, has_group, has_no_fit, is_fitted, keeping_all_is_an_outcome,
  leaving_out_twice, reports_the_rest, rows_of_some,
}
import ../specs/replies { flags_for, wanted_by, wanted_is_orderly }
import ../specs/rows {
  Row, are_orderly, count_of, header_finds_parts, rows_give_items, rows_of, size_of,
  some_are_orderly,
}
import ./buffer { Buffer, Limit, max_edit_size }
import ./entry { Entry, header_size }
import ./fitting
import ./forms { Form, Selection }
import ./group { Group }
import ./opt { Client }
import ./reports { Omitted, report_on }

pub type Draft {
  pub readonly buffer: Buffer,
  pub readonly wanted: List<Entry>,  // The reply would have these if there were room for them all.

  // The last choice, and the size that it gives the reply.
  pub readonly kept: List<Entry> = [],
  left_out: List<Entry> = [],
  pub readonly size: Size = header_size,
}

pub spec fn Draft.is_sound(self) -> Bool {
  @buffer.is_written()
    and @buffer.entries == []
    and @buffer.bytes.size == header_size <= @buffer.source.size
    and are_orderly(rows_of(@wanted))
    and @wanted.size <= max_edit_size
    and every entry in @wanted { @buffer.is_waiting(entry) }
}

// Whether it's sound, and the only change since `earlier` is that a choice was made.
pub spec fn Draft.only_chose(self, earlier: Draft) -> Bool {
  @is_sound()
    and @wanted == earlier.wanted
    and @buffer.bytes == earlier.buffer.bytes
    and @buffer.limit == earlier.buffer.limit
}

// Whether the last choice is of whole groups, and has been measured.
pub spec fn Draft.has_choice(self) -> Bool {
  is_split(rows_of(@wanted), rows_of(@kept), rows_of(@left_out))
    and (every entry in @kept { @buffer.is_waiting(entry) })
    and (every entry in @left_out { @buffer.is_waiting(entry) })
    and @buffer.has_measured(@kept, @size)
    and @size == size_of(rows_of(@kept)) <= 1 << 55
}

spec fn is_split(wanted: [Row], kept: [Row], left_out: [Row]) -> Bool {
  opaque

  kept == wanted.filter(row => has_group(kept, row.group))
    and left_out == wanted.filter(row => not has_group(kept, row.group))
}

pub fn Draft.new(full: Buffer, query: Buffer, client: Client, limit: Limit) -> Draft {
  spec ours = rows_of(full.entries)
  spec theirs = rows_of(query.entries)

  proved require full.is_sound() and query.is_sound() and client.sent(theirs)
  claim result.is_sound() and rows_of(result.wanted) == wanted_by(theirs, ours)
  claim result.buffer.limit == limit
    and result.buffer.bytes.load_be16(0) == query.bytes.load_be16(0)
  claim result.buffer.bytes.load_be16(2) == flags_for(theirs, ours, full.bytes.load_be16(2))

  var buffer = full.restaged(query.bytes.load_be16(0), client.flags_from(full), limit)
  asked = stage_questions(edit buffer, query)
  records = client.stage_records(full, edit buffer)
  proof {
    wanted_is_orderly(theirs, ours)
    prove rows_of(asked + records) == wanted_by(theirs, ours)
  }

  Draft { buffer, wanted: asked + records }
}

fn stage_questions(edit buffer: Buffer, query: Buffer) -> List<Entry> {
  spec rows = rows_of(query.entries)

  proved require buffer.is_ready() and query.is_sound()
  claim buffer.only_staged(old buffer) and result.size <= 65_535
  claim rows_of(result) == rows[..count_of(rows, :question)]
  claim every entry in result { buffer.is_waiting(entry) }

  proof header_finds_parts(query.entries, query.bytes)
  var staged = List<Entry>()
  for position in 0..query.count(:question) {
    invariant buffer.only_staged(old buffer) and staged.size == position
    invariant every i, entry in staged {
      buffer.is_waiting(entry) and rows_of(staged)[i] == rows[i]
    }

    staged.push(buffer.stage_question(query.question(position)))
  }

  staged
}

// Chooses all the groups that a form has, whether or not they fit.
pub fn Draft.choose(edit self, form: Form) {
  spec wanted = rows_of((old self).wanted)

  proved require @is_sound()
  claim @only_chose(old self) and @has_choice()
  claim rows_of(@kept) == wanted.filter(row => form.has(wanted, row.group))

  @keep(Selection(form, @wanted, @buffer.source), Set())
}

// Chooses those of a form's groups that an edit would keep if its limit were `room`. Returns false
// if that edit would be refused.
pub fn Draft.fit(edit self, form: Form, room: Limit) -> Bool {
  spec wanted = rows_of((old self).wanted)
  spec offered = wanted.filter(row => form.has(wanted, row.group))

  proved require @is_sound()
  claim @only_chose(old self) and @has_choice()
  claim if result {
    is_fitted(offered, room, rows_of(@kept)) and @size <= room
  } else {
    has_no_fit(offered, room)
  }

  selection = Selection(form, @wanted, @buffer.source)
  @keep(selection, Set())
  prove rows_of(@kept) == offered
  proof keeping_all_is_an_outcome(offered, room)
  if @size <= room { return true }

  proof some_are_orderly(wanted, row => form.has(wanted, row.group))
  dropped = fitting.choose_groups_to_drop(@kept, edit @buffer.endings, room)
  proof good_choice_is_fitted(offered, dropped, room)
  @keep(selection, dropped)
  @size <= room
}

// Keeps the selected groups that aren't dropped, and measures them.
fn Draft.keep(edit self, selection: Selection, dropped: Set<Int>) {
  spec wanted = rows_of((old self).wanted)
  spec offered = wanted.filter(row => selection.form.has(wanted, row.group))

  proved require @is_sound() and selection.is_for(wanted)
  claim @only_chose(old self) and @has_choice()
  claim rows_of(@kept) == undropped(offered, dropped)
  claim dropped.size > 0 or rows_of(@kept) == offered

  (kept, left_out) = split(@wanted, selection, dropped)
  proof {
    rows_give_items(kept)
    if dropped.size == 0 {
      filter_all(offered, row => not is_dropped(row.group, dropped))
    }
  }

  @size = @buffer.measure(kept)
  @kept = kept
  @left_out = left_out
}

// Returns the entries that stay, and those that go.
fn split(entries: [Entry], selection: Selection, dropped: Set<Int>) -> (List<Entry>, List<Entry>) {
  spec rows = rows_of(entries)
  spec form = selection.form

  proved require selection.is_for(rows) and every entry in entries { entry.part == entry.item.part }
  claim rows_of(result.0) == undropped(rows.filter(row => form.has(rows, row.group)), dropped)
  claim is_split(rows, rows_of(result.0), rows_of(result.1)) and result.0.size <= entries.size
  claim every entry in result.0 { entries.has(entry) }
  claim every entry in result.1 { entries.has(entry) }

  proof {
    whole_groups_are_split(entries, group => goes(rows, form, dropped, group))
    leaving_out_twice(rows, group => not form.has(rows, group), group => is_dropped(group, dropped))
  }

  // Most replies have everything, and one copy is faster than the loop.
  if selection.form == :full and dropped.is_empty() {
    proof {
      filter_all(entries, entry => not goes(rows, form, dropped, entry.group))
      filter_none(entries, entry => goes(rows, form, dropped, entry.group))
    }

    return (copy entries, [])
  }

  var kept = List<Entry>(), left_out = List<Entry>()
  kept.reserve(entries.size)
  for done, entry in entries {
    invariant kept == entries[..done].filter(other => not goes(rows, form, dropped, other.group))
    invariant left_out == entries[..done].filter(other => goes(rows, form, dropped, other.group))

    prove selection.includes(entry.part, entry.group) == form.has(rows, rows[done].group)
    stays =
      selection.includes(entry.part, entry.group) and not fitting.must_go(entry.group, dropped)
    if stays { kept.push(entry) } else { left_out.push(entry) }
  }

  // The reply takes this list over, and may be kept for a long time.
  if 2 * kept.size < entries.size { kept.shrink_to_fit() }
  prove entries[..entries.size] == entries
  (kept, left_out)
}

spec fn goes(wanted: [Row], form: Form, dropped: Set<Int>, group: Group) -> Bool {
  not form.has(wanted, group) or is_dropped(group, dropped)
}

proof fn whole_groups_are_split(wanted: [Entry], leaves: fn(Group) -> Bool) {
  spec rows = rows_of(wanted)
  spec kept = rows_of(wanted.filter(entry => not leaves(entry.group)))
  spec left_out = rows_of(wanted.filter(entry => leaves(entry.group)))

  claim kept == rows.filter(row => not leaves(row.group)) and is_split(rows, kept, left_out)

  prove kept == rows.filter(row => not leaves(row.group)) by {
    rows_of_some(wanted, group => not leaves(group))
  }

  prove left_out == rows.filter(row => leaves(row.group)) by { rows_of_some(wanted, leaves) }
  groups_stay_whole(rows, leaves, kept)
  unfold is_split(rows, kept, left_out)
}

// Whether the reply has whole groups of the wanted rows, and the report has the others.
pub spec fn is_cut_from(reply: Buffer, omitted: [Omitted], wanted: [Row]) -> Bool {
  kept = rows_of(reply.entries)
  reply.is_sound()
    and kept == wanted.filter(row => has_group(kept, row.group))
    and reports_the_rest(wanted, kept, omitted)
}

// Returns the reply that has the last choice, and a report of the other groups.
pub fn Draft.finish(take self) -> (Buffer, List<Omitted>) {
  spec draft = old self

  proved require @is_sound() and @has_choice() and @size <= @buffer.limit
  proved require every row in rows_of(@wanted) {
    row.content.part != :question or has_group(rows_of(@kept), row.group)
  }

  claim is_cut_from(result.0, result.1, rows_of(draft.wanted))
  claim rows_of(result.0.entries) == rows_of(draft.kept) and result.0.bytes.size == draft.size
  claim result.0.limit == draft.buffer.limit and result.0.keeps_id_and_flags(draft.buffer)

  spec (wanted, kept) = (rows_of(@wanted), rows_of(@kept))
  proof {
    unfold is_split(wanted, kept, rows_of(@left_out))
    some_are_orderly(wanted, row => has_group(kept, row.group))
    some_are_orderly(wanted, row => not has_group(kept, row.group))
    prove every i, entry in @left_out { rows_of(@left_out)[i].content.part != :question }
  }

  // Writing the reply discards what's staged, so the report comes first.
  omitted = report_on(@left_out, @buffer.endings, @buffer.source)
  proof cut_is_reported(wanted, group => not has_group(kept, group), omitted)
  var reply = take @buffer
  reply.fill(take @kept, @size)
  prove rows_of(reply.entries) == kept
  (reply, omitted)
}
