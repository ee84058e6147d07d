// Chooses which groups to drop from a message that's too large.
//
// Shared endings make a group's size depend on what else is kept, so each choice is measured.

import ./endings { Endings, max_target }
import ./entry { Entry, are_named_by, groups_of, header_size }
import ./group { Group, is_fair_cut, size_in }

type Candidate { id: Int, priority: Int, positions: List<u32> }

// Takes the optional groups by priority, and then in the message's order, and keeps each one that
// fits beside the required groups and those kept so far. Returns the others' ids. It leaves the
// names placed in no useful way.
pub fn choose_groups_to_drop(entries: [Entry], edit endings: Endings, limit: Size) -> Set<Int> {
  proved require are_named_by(entries, endings.wires)
  claim endings.wires == old endings.wires

  var required = List<u32>(), by_group = Map<Int, Candidate>()
  required.reserve(entries.size)
  by_group.reserve(entries.size)
  for position, entry in entries {
    match entry.group.need {
      :required => required.push(u32(position))
      :optional(priority) => {
        edit candidate = by_group.get_or_insert(entry.group.id, Candidate {
          id: entry.group.id,
          priority,
          positions: [],
        })

        candidate.positions.push(u32(position))
      }
    }
  }

  var candidates = List<Candidate>()
  candidates.reserve(by_group.size)
  for (_, candidate) in take by_group.into_list() { candidates.push(candidate) }
  candidates.sort_with((a, b) => a.priority > b.priority)
  if limit <= max_target + 1 {
    choose_within_reach(required, candidates, entries, edit endings, limit)
  } else {
    choose_beyond_reach(required, candidates, entries, edit endings, limit)
  }
}

// Where a pointer can reach every byte, each ending is spelled out once, and the order of the
// records doesn't change their total size. So each group is measured once, as if it came last.
fn choose_within_reach(
  required: [u32],
  candidates: [Candidate],
  entries: [Entry],
  edit endings: Endings,
  limit: Size,
) -> Set<Int> {
  proved require are_named_by(entries, endings.wires)
  claim endings.wires == old endings.wires

  endings.forget_from(0)
  var dropped = Set<Int>(), size: Size = header_size
  for position in required { size = entries[position].place(edit endings, size) }
  for candidate in candidates {
    var end = size
    for position in candidate.positions {
      if end <= limit { end = entries[position].place(edit endings, end) }
    }

    if end <= limit {
      size = end
    } else {
      endings.forget_from(size)
      dropped.add(candidate.id)
    }
  }

  dropped
}

// Here a group can push an ending out of reach, so all that follows it has to be measured again.
fn choose_beyond_reach(
  take required: List<u32>,
  candidates: [Candidate],
  entries: [Entry],
  edit endings: Endings,
  limit: Size,
) -> Set<Int> {
  proved require are_named_by(entries, endings.wires)
  claim endings.wires == old endings.wires

  var trial = Trial { kept: required, ends: [] }

  // Groups are tried in batches that double while they fit, so a message that's only a little too
  // large is measured a few times. A group is only dropped after it's been tried alone.
  var dropped = Set<Int>(), next = 0, batch_size = 1
  while next < candidates.size {
    batch = candidates[next..min(next + batch_size, candidates.size)]
    if trial.keep_if_room(batch, entries, edit endings, limit) {
      next += batch.size
      batch_size *= 2
    } else if batch.size > 1 {
      batch_size = batch.size / 2
    } else {
      dropped.add(batch[0].id)
      next += 1
    }
  }

  dropped
}

// The positions of the entries that are kept so far, in order, and where the first few of them end.
// Only the rest have to be placed again to measure them all.
type Trial { kept: List<u32>, ends: List<Size> }

fn Trial.keep_if_room(
  edit self,
  batch: [Candidate],
  entries: [Entry],
  edit endings: Endings,
  limit: Size,
) -> Bool {
  proved require are_named_by(entries, endings.wires)
  claim endings.wires == old endings.wires

  for candidate in batch {
    for position in candidate.positions { @kept.insert(@prepare_change(position), position) }
  }

  if @fits(entries, edit endings, limit) { return true }
  for candidate in reverse batch {
    for position in reverse candidate.positions { @kept.remove(@prepare_change(position)) }
  }

  false
}

// Returns where a position belongs in `kept`, and discards the ends that a change there would move.
fn Trial.prepare_change(edit self, position: u32) -> Size {
  index = @kept.partition_point(other => other < position)
  @ends.truncate(index)
  index
}

fn Trial.fits(edit self, entries: [Entry], edit endings: Endings, limit: Size) -> Bool {
  proved require are_named_by(entries, endings.wires)
  claim endings.wires == old endings.wires

  var at: Size = @ends.last() else header_size
  endings.forget_from(at)
  for position in @kept[@ends.size..] {
    at = entries[position].place(edit endings, at)
    if at > limit { return false }
    @ends.push(at)
  }

  true
}

pub spec fn is_dropped(group: Group, dropped: Set<Int>) -> Bool {
  group.need != :required and dropped.has(group.id)
}

// Splits the entries into those that stay and those that go.
pub fn split(entries: [Entry], dropped: Set<Int>) -> (List<Entry>, List<Entry>) {
  // These hold whichever groups were chosen.
  claim is_fair_cut(groups_of(entries), groups_of(result.0))
  claim if result.1.is_empty() { result.0 == entries }
  claim result.0 == entries.filter(entry => not is_dropped(entry.group, dropped))
  claim result.1 == entries.filter(entry => is_dropped(entry.group, dropped))

  var kept = List<Entry>(), left_out = List<Entry>()
  kept.reserve(entries.size)
  for done, entry in entries {
    invariant kept == entries[..done].filter(other => not is_dropped(other.group, dropped))
    invariant left_out == entries[..done].filter(other => is_dropped(other.group, dropped))
    invariant every group: Group {
      size_in(groups_of(kept), group)
        == if group.need != :required and dropped.has(group.id) {
          0
        } else {
          size_in(groups_of(entries[..done]), group)
        }
    }

    goes = entry.group.need != :required and dropped.has(entry.group.id)
    if goes { left_out.push(entry) } else { kept.push(entry) }
  }

  (kept, left_out)
}
