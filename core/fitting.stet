// Chooses which groups to drop from a message that's too large.
//
// Shared endings make a group's size depend on what else is kept, so each choice is measured.

import ../proofs/any_order { order_is_ignored }
import ../proofs/lesser_first {
  cut_is_measured, drops_just, good_above_cut, good_within_reach, makes_room, next_is_measured,
  same_rows,
}
import ../proofs/ranking {
  Progress, agree_on, are_positions, are_ranked, are_rising, chosen, dropping_is_fair,
  fair_follows_priority, group_can_come_last, is_chosen, is_dropped, is_good_choice, items_at,
  keeping_is_fair, positions_pick_rows, undropped,
}
import ../specs/outcome { fits_above, fits_without, follows_priority, start_of }
import ../specs/plan { Item, Plan, item_of, more_items_extend, plan_of }
import ../specs/rows { Row, are_orderly, plain_items, rows_give_items, rows_of, size_of }
import ./buffer { max_message_size }
import ./endings { Endings, pointer_reach }
import ./entry { Entry, are_named_by, header_size }
import ./group { Group }

type Candidate { id: Int, priority: Int, positions: List<u32> }

spec fn Candidate.group(self) -> Group { Group { id: @id, need: :optional(@priority) } }

spec fn Candidate.is_in(self, rows: [Row]) -> Bool {
  @positions.size > 0 and are_positions(@positions, rows, group => group == @group())
}

spec fn groups_in(candidates: [Candidate]) -> [Group] {
  candidates.map(candidate => candidate.group())
}

// Whether these have the positions of all the rows, with the candidates in the order to try them.
spec fn are_sorted_out(rows: [Row], required: [u32], candidates: [Candidate]) -> Bool {
  are_positions(required, rows, group => is_chosen(group, [])) and are_candidates(rows, candidates)
}

spec fn are_candidates(rows: [Row], candidates: [Candidate]) -> Bool {
  (every candidate in candidates { candidate.is_in(rows) })
    and are_ranked(rows, groups_in(candidates))
}

// Whether placing an entry does what the plain writer would do for its row.
spec fn can_place(entries: [Entry], wires: [[u8]]) -> Bool {
  every i, entry in entries {
    entry.is_named_by(wires) and entry.item == item_of(rows_of(entries)[i].content)
  }
}

// Ranks the optional groups by priority, and then in the message's order, and returns the ids of
// those that have to go. It leaves the names placed in no useful way.
pub fn choose_groups_to_drop(entries: [Entry], edit endings: Endings, limit: Size) -> Set<Int> {
  proved require are_named_by(entries, endings.wires) and are_orderly(rows_of(entries))
  proved require entries.size < 1 << 32 and header_size <= limit <= 65_535
  claim endings.wires == old endings.wires
  claim is_good_choice(rows_of(entries), result, limit)

  proof rows_give_items(entries)
  (required, candidates) = sort_out(entries)
  if limit <= pointer_reach {
    choose_within_reach(required, candidates, entries, edit endings, limit)
  } else {
    choose_beyond_reach(candidates, entries, edit endings, limit)
  }
}

// Returns the positions of the required entries, and the optional groups in the order to try them.
fn sort_out(entries: [Entry]) -> (List<u32>, List<Candidate>) {
  spec rows = rows_of(entries)

  proved require are_orderly(rows)
  proved require entries.size < 1 << 32
  claim are_sorted_out(rows, result.0, result.1)

  // `slots` says where each group is among the candidates.
  var required = List<u32>(), candidates = List<Candidate>(), slots = Map<Int, Size>()
  required.reserve(entries.size)
  candidates.reserve(entries.size)
  slots.reserve(entries.size)
  for position, entry in entries {
    invariant are_positions(required, rows[..position], group => is_chosen(group, []))
    invariant every candidate in candidates { candidate.is_in(rows[..position]) }
    invariant every id, slot in slots { slot < candidates.size and candidates[slot].id == id }
    invariant every slot, candidate in candidates { slots.get(candidate.id) == slot }
    invariant every i in 0..position {
      rows[i].group.need == :required or slots.has(rows[i].group.id)
    }

    invariant every j in 0..candidates.size {
      every i in 0..j { candidates[i].positions[0] < candidates[j].positions[0] }
    }

    prove every candidate in candidates {
      candidate.id != entry.group.id or candidate.group() == entry.group
    } by {
      prove rows[candidate.positions[0]].may_precede(rows[position])
    }

    match entry.group.need {
      :required => required.push(u32(position))
      :optional(priority) => {
        slot = slots.get_or_insert(entry.group.id, candidates.size)
        if slot == candidates.size {
          candidates.push(Candidate { id: entry.group.id, priority, positions: [] })
        }

        candidates[slot].positions.push(u32(position))
      }
    }
  }

  prove rows[..entries.size] == rows
  prove every candidate in candidates {
    start_of(rows, candidate.group()) == candidate.positions[0]
  }

  prove every row in rows {
    row.group.need == :required or any candidate in candidates { candidate.group() == row.group }
  }

  candidates.sort_with((a, b) => a.priority > b.priority)
  prove every candidate in candidates {
    candidate.is_in(rows) and start_of(rows, candidate.group()) == candidate.positions[0]
  }

  prove every j in 0..candidates.size {
    every i in 0..j { candidates[i].id != candidates[j].id }
  }

  prove every j in 0..candidates.size {
    every i in 0..j {
      candidates[i].priority > candidates[j].priority
        or (candidates[i].priority == candidates[j].priority
          and candidates[i].positions[0] < candidates[j].positions[0])
    }
  }

  (required, candidates)
}

// Where a pointer can reach every byte, each ending is spelled out once, and the order of the
// records doesn't change their total size. So each group is measured once, as if it came last.
fn choose_within_reach(
  required: [u32],
  candidates: [Candidate],
  entries: [Entry],
  edit endings: Endings,
  limit: Size,
) -> Set<Int> {
  spec rows = rows_of(entries)

  proved require can_place(entries, endings.wires) and are_sorted_out(rows, required, candidates)
  proved require limit <= pointer_reach
  claim endings.wires == old endings.wires and is_good_choice(rows, result, limit)

  spec ranked = groups_in(candidates)
  spec var kept: [Group] = []
  spec var placed = items_at(rows, required)
  proof positions_pick_rows(required, rows, group => is_chosen(group, []))
  endings.forget_from(0)
  var dropped = Set<Int>()
  var size = place_up_to(limit, required, entries, edit endings, header_size, proof_only([]))
  for tried, candidate in candidates {
    invariant Progress { tried, kept }.is_fair(rows, ranked, dropped, limit)
    invariant every i in tried..ranked.size { not dropped.has(ranked[i].id) }
    invariant kept.size == 0 or size_of(chosen(rows, kept)) <= limit

    // The groups kept so far were placed out of order, which doesn't change whether they fit.
    invariant is_permutation(placed, plain_items(chosen(rows, kept)))
    invariant is_measured(placed, endings, size, limit)

    spec (group, before) = (candidate.group(), dropped)
    spec members = items_at(rows, candidate.positions)
    proof {
      positions_pick_rows(candidate.positions, rows, other => other == group)
      group_can_come_last(rows, kept, group, placed)
      order_is_ignored(placed + members, plain_items(chosen(rows, kept + [group])), limit)
      prove (placed + members)[..placed.size] == placed and ranked[tried..tried + 1] == [group]
    }

    end = place_up_to(limit, candidate.positions, entries, edit endings, size, proof_only(placed))
    if end <= limit {
      size = end
      proof keeping_is_fair(Progress { tried, kept }, rows, ranked, dropped, limit, dropped)
      spec kept = kept + [group]
      spec placed = placed + members
    } else {
      prove size > limit or endings.has_placed(plan_of(placed))
      endings.forget_from(size)
      dropped.add(candidate.id)
      proof dropping_is_fair(Progress { tried, kept }, rows, ranked, before, limit, dropped)
    }
  }

  proof {
    fair_follows_priority(Progress { tried: candidates.size, kept }, rows, ranked, dropped, limit)
    good_within_reach(rows, dropped, limit)
  }

  dropped
}

// Whether the items are placed and end at `end`, unless both that and they are past the limit.
spec fn is_measured(items: [Item], endings: Endings, end: Int, limit: Int) -> Bool {
  if end <= limit { endings.plan_at(end) == plan_of(items) } else { plan_of(items).end > limit }
}

// Places some entries after those that end at `start`, but stops once they pass the limit.
inline fn place_up_to(
  limit: Size,
  positions: [u32],
  entries: [Entry],
  edit endings: Endings,
  start: Size,
  placed: ProofOnly<List<Item>>,
) -> Size {
  spec items = placed + items_at(rows_of(entries), positions)

  proved require can_place(entries, endings.wires) and is_measured(placed, endings, start, limit)
  proved require limit <= 65_535 and every position in positions { position < entries.size }
  claim endings.wires == old endings.wires and is_measured(items, endings, result, limit)
  claim endings.plan_at(result).extends((old endings).plan_at(start))

  var end = start
  for done, position in positions {
    invariant is_measured(items[..placed.size + done], endings, end, limit)

    if end <= limit { end = entries[position].place(edit endings, end) }
  }

  end
}

// Here a group can push an ending out of reach, or lend one to groups that are beyond it, which may
// then fit with it and not without. So this first looks for room from the least important group up,
// and only then tries the groups that were dropped, from the top down.
fn choose_beyond_reach(
  candidates: [Candidate],
  entries: [Entry],
  edit endings: Endings,
  limit: Size,
) -> Set<Int> {
  spec rows = rows_of(entries)
  spec ranked = groups_in(candidates)

  proved require can_choose(candidates, entries, endings.wires, limit)
  claim endings.wires == old endings.wires and is_good_choice(rows, result, limit)

  var cut = Cut { rank: 0, dropped: Set.of(candidates.map(candidate => candidate.id)) }

  // A later way wins a tie, since it drops fewer.
  cut.raise(:with_all_below, candidates, entries, edit endings, limit)
  cut.raise(:sparing_lenders, candidates, entries, edit endings, limit)
  cut.raise(:alone, candidates, entries, edit endings, limit)
  dropped = refill(cut, candidates, entries, edit endings, limit)
  proof good_above_cut(rows, ranked, cut.rank, dropped, limit)
  dropped
}

spec fn can_choose(candidates: [Candidate], entries: [Entry], wires: [[u8]], limit: Int) -> Bool {
  can_place(entries, wires)
    and entries.size < 1 << 32
    and are_candidates(rows_of(entries), candidates)
    and header_size <= limit <= max_message_size
}

// Some groups to drop, none of which is among the first `rank` candidates. Until a cut is found
// that makes room, they're all of them.
type Cut { rank: Size, dropped: Set<Int> }

spec fn Cut.is_sound(self, rows: [Row], ranked: [Group], limit: Int) -> Bool {
  @rank <= ranked.size
    and (every i in 0..@rank { not @dropped.has(ranked[i].id) })
    and (makes_room(rows, @dropped, limit) or every group in ranked { @dropped.has(group.id) })
}

// Trying every set of groups would take too long, so these say which lesser groups go with each
// one. A lender is a group that the message would be larger without.
type Way = with_all_below | sparing_lenders | alone

spec fn Way.must_find(self, rows: [Row], group: Group, limit: Int) -> Bool {
  (self == :with_all_below and fits_above(rows, group, limit))
    or (self == :alone and fits_without(rows, group, limit))
}

// Measuring stops here, so that one huge group doesn't make every other slow to measure.
const max_compared_size = 2 * max_message_size

// Takes the cut that this way finds, if it makes room and keeps at least as many leading groups.
fn Cut.raise(
  edit self,
  way: Way,
  candidates: [Candidate],
  entries: [Entry],
  edit endings: Endings,
  limit: Size,
) {
  spec rows = rows_of(entries)
  spec ranked = groups_in(candidates)

  proved require can_choose(candidates, entries, endings.wires, limit)
  proved require @is_sound(rows, ranked, limit)
  claim endings.wires == old endings.wires and @is_sound(rows, ranked, limit)
  claim @rank >= old @rank
    and (makes_room(rows, @dropped, limit) or not makes_room(rows, old @dropped, limit))
  claim every i, group in ranked {
    if way.must_find(rows, group, limit) { i <= @rank and makes_room(rows, @dropped, limit) }
  }

  var trial = Trial(entries, Set(), edit endings)
  bound: Size = if way == :sparing_lenders { max_compared_size } else { limit }
  var size = trial.size_up_to(bound, entries, edit endings)
  for rank in reverse @rank..candidates.size {
    invariant endings.wires == old endings.wires and trial.is_sound(rows, endings)
    invariant every i in 0..rank { not trial.dropped.has(ranked[i].id) }
    invariant way != :alone or drops_just(ranked, 0, 0, trial.dropped)
    invariant way != :with_all_below or drops_just(ranked, rank, ranked.size, trial.dropped)
    invariant every i in rank..ranked.size { not way.must_find(rows, ranked[i], limit) }

    trial.drop(candidates[rank], proof_only(rows), proof_only(endings))
    without = trial.size_up_to(bound, entries, edit endings)
    proof cut_is_measured(rows, ranked, rank, trial.dropped, limit)
    if without <= limit {
      self = Cut { rank, dropped: take trial.dropped }
      return
    }

    if way == :alone or (way == :sparing_lenders and without > size) {
      trial.restore(candidates[rank], proof_only(rows), proof_only(endings))
    } else {
      size = without
    }
  }
}

// Tries the groups that a cut dropped, from the most important down, and keeps each one that fits.
fn refill(
  cut: Cut,
  candidates: [Candidate],
  entries: [Entry],
  edit endings: Endings,
  limit: Size,
) -> Set<Int> {
  spec rows = rows_of(entries)
  spec ranked = groups_in(candidates)

  proved require can_choose(candidates, entries, endings.wires, limit)
  proved require cut.is_sound(rows, ranked, limit)
  claim endings.wires == old endings.wires
  claim follows_priority(rows, undropped(rows, result), limit)
  claim every i in 0..cut.rank { not result.has(ranked[i].id) }
  claim makes_room(rows, result, limit) or agree_on(ranked, ranked.size, cut.dropped, result)
  claim makes_room(rows, result, limit) or not makes_room(rows, cut.dropped, limit)

  var spared = List<Size>()
  for rank, candidate in candidates {
    invariant every other: Size {
      spared.has(other) == (other < rank and not cut.dropped.has(ranked[other].id))
    }

    if not cut.dropped.has(candidate.id) { spared.push(rank) }
  }

  spec var kept: [Group] = []
  var trial = Trial(entries, cut.dropped, edit endings)
  for tried, candidate in candidates {
    invariant Progress { tried, kept }.is_fair(rows, ranked, trial.dropped, limit)
    invariant are_spared(spared, tried, ranked, trial.dropped)

    // The cut only changes for a set of groups that fits.
    invariant makes_room(rows, trial.dropped, limit)
      or agree_on(ranked, ranked.size, cut.dropped, trial.dropped)

    spec (progress, before) = (Progress { tried, kept }, trial.dropped)
    if trial.dropped.has(candidate.id) {
      trial.offer(tried, edit spared, candidates, entries, edit endings, limit, proof_only(kept))
    }

    proof {
      same_rows(rows, ranked, before, trial.dropped)
      if trial.dropped.has(candidate.id) {
        dropping_is_fair(progress, rows, ranked, before, limit, trial.dropped)
      } else {
        keeping_is_fair(progress, rows, ranked, before, limit, trial.dropped)
      }
    }

    spec kept = if trial.dropped.has(candidate.id) { kept } else { kept + [candidate.group()] }
  }

  proof {
    fair_follows_priority(Progress { tried: ranked.size, kept }, rows, ranked, trial.dropped, limit)
  }

  take trial.dropped
}

// Whether, from `start` on, these are the ranks of just the groups that aren't dropped.
spec fn are_spared(ranks: [Size], start: Int, ranked: [Group], dropped: Set<Int>) -> Bool {
  (every rank in ranks {
    rank < ranked.size and (rank < start or not dropped.has(ranked[rank].id))
  })
    and every i in max(start, 0)..ranked.size {
      dropped.has(ranked[i].id) or any rank in ranks { rank == i }
    }
}

// The groups that are dropped so far, the positions of the other entries in order, and where the
// first few of those end. Only the rest have to be placed again to measure them all.
type Trial { dropped: Set<Int>, kept: List<u32>, ends: List<Size> }

spec fn Trial.is_sound(self, rows: [Row], endings: Endings) -> Bool {
  are_positions(@kept, rows, group => not is_dropped(group, @dropped))
    and @is_measured(rows, endings)
}

fn Trial.new(entries: [Entry], take dropped: Set<Int>, edit endings: Endings) -> Trial {
  spec rows = rows_of(entries)

  proved require entries.size < 1 << 32
  claim endings.wires == old endings.wires and result.is_sound(rows, endings)
  claim identical(result.dropped, dropped)

  var kept = List<u32>()
  kept.reserve(entries.size)
  for position, entry in entries {
    if entry.group.need == :required or not dropped.has(entry.group.id) { kept.push(u32(position)) }
  }

  endings.forget_from(0)
  Trial { dropped, kept, ends: [] }
}

// Keeps a dropped group if it fits beside the lesser groups that were spared, or in their place.
fn Trial.offer(
  edit self,
  rank: Size,
  edit spared: List<Size>,
  candidates: [Candidate],
  entries: [Entry],
  edit endings: Endings,
  limit: Size,
  kept: ProofOnly<List<Group>>,
) {
  spec rows = rows_of(entries)
  spec ranked = groups_in(candidates)

  proved require can_choose(candidates, entries, endings.wires, limit) and @is_sound(rows, endings)
  proved require rank < ranked.size and @dropped.has(ranked[rank].id)
  proved require are_spared(spared, rank, ranked, @dropped)
  proved require Progress { tried: rank, kept }.is_fair(rows, ranked, @dropped, limit)
  claim endings.wires == old endings.wires and @is_sound(rows, endings)
  claim are_spared(spared, rank + 1, ranked, @dropped)
  claim if @dropped.has(ranked[rank].id) {
    agree_on(ranked, ranked.size, old @dropped, @dropped)
      and size_of(chosen(rows, kept + [ranked[rank]])) > limit
  } else {
    agree_on(ranked, rank, old @dropped, @dropped) and makes_room(rows, @dropped, limit)
  }

  @restore(candidates[rank], proof_only(rows), proof_only(endings))
  if @size_up_to(limit, entries, edit endings) <= limit { return }
  spared.retain(other => other > rank)
  spec with_spared = @dropped
  for done, other in spared {
    invariant every i, group in ranked {
      @dropped.has(group.id) == (with_spared.has(group.id) or any j in 0..done { spared[j] == i })
    }

    @drop(candidates[other], proof_only(rows), proof_only(endings))
  }

  proof next_is_measured(
    Progress { tried: rank, kept },
    rows,
    ranked,
    old @dropped,
    limit,
    @dropped,
  )
  if @size_up_to(limit, entries, edit endings) <= limit {
    spared.clear()
    return
  }

  spec without_spared = @dropped
  for done, other in spared {
    invariant every i, group in ranked {
      @dropped.has(group.id)
        == (without_spared.has(group.id) and not any j in 0..done { spared[j] == i })
    }

    @restore(candidates[other], proof_only(rows), proof_only(endings))
  }

  @drop(candidates[rank], proof_only(rows), proof_only(endings))
}

fn Trial.drop(
  edit self,
  candidate: Candidate,
  rows: ProofOnly<List<Row>>,
  endings: ProofOnly<Endings>,
) {
  proved require @is_sound(rows, endings) and candidate.owns_id(rows)
  claim @is_sound(rows, endings)
  claim every id: Int {
    @dropped.has(id) == ((old @dropped).has(id) or id == candidate.id)
  }

  if @dropped.add(candidate.id) { @remove(candidate.positions) }
  proof cut_back_is_measured(self, old self, rows, endings)
}

fn Trial.restore(
  edit self,
  candidate: Candidate,
  rows: ProofOnly<List<Row>>,
  endings: ProofOnly<Endings>,
) {
  proved require @is_sound(rows, endings) and candidate.owns_id(rows)
  claim @is_sound(rows, endings)
  claim every id: Int {
    @dropped.has(id) == ((old @dropped).has(id) and id != candidate.id)
  }

  if @dropped.swap_remove(candidate.id) { @add(candidate.positions) }
  proof cut_back_is_measured(self, old self, rows, endings)
}

spec fn Candidate.owns_id(self, rows: [Row]) -> Bool {
  @is_in(rows) and every row in rows {
    row.group.need == :required or row.group.id != @id or row.group == @group()
  }
}

spec fn Trial.plan_after(self, rows: [Row], count: Int) -> Plan {
  plan_of(items_at(rows, @kept[..count.clamp(0, @kept.size)]))
}

spec fn Trial.is_measured(self, rows: [Row], endings: Endings) -> Bool {
  @ends.size <= @kept.size
    and endings.has_placed(@plan_after(rows, @ends.size))
    and every i, end in @ends { end == @plan_after(rows, i + 1).end }
}

// Whether each end that's left is as it was, along with the position that it's for.
spec fn Trial.is_cut_back_from(self, earlier: Trial) -> Bool {
  @ends.size <= min(@kept.size, earlier.ends.size)
    and @ends.size <= earlier.kept.size
    and every i, end in @ends { end == earlier.ends[i] and @kept[i] == earlier.kept[i] }
}

proof fn cut_back_is_measured(trial: Trial, earlier: Trial, rows: [Row], endings: Endings) {
  require earlier.is_measured(rows, endings), trial.is_cut_back_from(earlier)
  claim trial.is_measured(rows, endings)

  count = trial.ends.size
  items = items_at(rows, earlier.kept[..earlier.ends.size])
  more_items_extend(items, count)
}

inline fn Trial.add(edit self, positions: [u32]) {
  proved require are_rising(@kept) and are_rising(positions) and @is_cut_back_from(self)
  proved require every position in positions { not @kept.has(position) }
  claim are_rising(@kept) and @is_cut_back_from(old self)
  claim every position: u32 {
    @kept.has(position) == ((old @kept).has(position) or positions.has(position))
  }

  for done, position in positions {
    invariant are_rising(@kept) and @is_cut_back_from(old self)
    invariant every other: u32 {
      @kept.has(other) == ((old @kept).has(other) or positions[..done].has(other))
    }

    @kept.insert(@prepare_change(position), position)
  }
}

inline fn Trial.remove(edit self, positions: [u32]) {
  proved require are_rising(@kept) and are_rising(positions) and @is_cut_back_from(self)
  proved require every position in positions { @kept.has(position) }
  claim are_rising(@kept) and @is_cut_back_from(old self)
  claim every position: u32 {
    @kept.has(position) == ((old @kept).has(position) and not positions.has(position))
  }

  for position in reverse positions { @kept.remove(@prepare_change(position)) }
}

// Returns where a position belongs in `kept`, and discards the ends that a change there would move.
fn Trial.prepare_change(edit self, position: u32) -> Size {
  proved require are_rising(@kept)
  claim result <= @kept.size and every i, other in @kept { (i < result) == (other < position) }
  claim @ends == (old @ends)[..min(result, old @ends.size)]

  index = @kept.partition_point(other => other < position)
  @ends.truncate(index)
  index
}

// Returns the message's size, or one more than `bound` if it's larger.
fn Trial.size_up_to(edit self, bound: Size, entries: [Entry], edit endings: Endings) -> Size {
  spec rows = rows_of(entries)

  proved require can_place(entries, endings.wires) and @is_sound(rows, endings)
  proved require bound <= max_compared_size
  claim endings.wires == old endings.wires and @is_sound(rows, endings)
  claim result == min(size_of(undropped(rows, @dropped)), bound + 1)

  spec items = items_at(rows, @kept)
  var at: Size = @ends.last() else header_size
  endings.forget_from(at)
  while at <= bound and @ends.size < @kept.size {
    invariant endings.wires == old endings.wires and @ends.size <= @kept.size
    invariant endings.plan_at(at) == @plan_after(rows, @ends.size)
    invariant every i, end in @ends { end == @plan_after(rows, i + 1).end }
    decreases @kept.size - @ends.size

    index = @ends.size
    proof {
      prove items[..index + 1] == items_at(rows, @kept[..index + 1])
      prove items[..index + 1][..index] == items_at(rows, @kept[..index])
    }

    at = entries[@kept[index]].place(edit endings, at)
    @ends.push(at)
  }

  proof {
    positions_pick_rows(@kept, rows, group => not is_dropped(group, @dropped))
    prove items[..@ends.size] == items_at(rows, @kept[..@ends.size])
    more_items_extend(items, @ends.size)
    prove @kept[..@kept.size] == @kept
  }

  min(at, bound + 1)
}

// Whether a group is among those that `choose_groups_to_drop` returned.
pub inline fn must_go(group: Group, dropped: Set<Int>) -> Bool {
  claim result == is_dropped(group, dropped)

  group.need != :required and dropped.has(group.id)
}

// Splits the entries into those that stay and those that go.
pub fn split(entries: [Entry], dropped: Set<Int>) -> (List<Entry>, List<Entry>) {
  claim result.0 == entries.filter(entry => not is_dropped(entry.group, dropped))
  claim result.1 == entries.filter(entry => is_dropped(entry.group, dropped))

  var kept = List<Entry>(), left_out = List<Entry>()
  kept.reserve(entries.size)
  for done, entry in entries {
    invariant kept == entries[..done].filter(other => not is_dropped(other.group, dropped))
    invariant left_out == entries[..done].filter(other => is_dropped(other.group, dropped))

    if must_go(entry.group, dropped) { left_out.push(entry) } else { kept.push(entry) }
  }

  (kept, left_out)
}
