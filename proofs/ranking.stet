// Proves that trying the optional groups in order of rank, and keeping each that fits, follows
// their priorities. core/fitting.stet has two ways of doing that, which share these lemmas.

import ../core/group { Group }
import ../specs/outcome {
  groups_stay_whole, has_no_fit, keeps_whole_groups, drops_lesser_first, follows_priority,
  has_group, has_no_room, is_enough_to_drop, is_fitted, is_rival, outranks, required_rows,
}
import ../specs/plan { Item, item_of }
import ../specs/rows { Row, plain_items, size_of }

pub spec fn is_dropped(group: Group, dropped: Set<Int>) -> Bool {
  group.need != :required and dropped.has(group.id)
}

pub spec fn undropped(rows: [Row], dropped: Set<Int>) -> [Row] {
  rows.filter(row => not is_dropped(row.group, dropped))
}

// Whether dropping the groups with these ids follows the priorities, and either makes room or shows
// that the edit may be refused.
pub spec fn is_good_choice(rows: [Row], dropped: Set<Int>, limit: Int) -> Bool {
  kept = undropped(rows, dropped)
  follows_priority(rows, kept, limit)
    and drops_lesser_first(rows, kept, limit)
    and (size_of(kept) <= limit
      or (kept == required_rows(rows)
        and every row in rows { not is_enough_to_drop(rows, row.group, limit) }))
}

pub proof fn good_choice_is_fitted(rows: [Row], dropped: Set<Int>, limit: Int) {
  spec kept = undropped(rows, dropped)

  require is_good_choice(rows, dropped, limit), size_of(rows) > limit

  claim if size_of(kept) <= limit { is_fitted(rows, limit, kept) } else { has_no_fit(rows, limit) }

  groups_stay_whole(rows, group => is_dropped(group, dropped), kept)
  prove keeps_whole_groups(rows, kept)
}

// Whether these are the rows' optional groups, from the most important down.
pub spec fn are_ranked(rows: [Row], groups: [Group]) -> Bool {
  (every row in rows { row.group.need == :required or groups.has(row.group) })
    and (every group in groups { group.need != :required })
    and every j in 0..groups.size {
      every i in 0..j {
        groups[i].id != groups[j].id and outranks(rows, groups[i], groups[j])
      }
    }
}

pub spec fn is_chosen(group: Group, kept: [Group]) -> Bool {
  group.need == :required or kept.has(group)
}

// Returns the rows that are required or in one of these groups.
pub spec fn chosen(rows: [Row], kept: [Group]) -> [Row] {
  rows.filter(row => is_chosen(row.group, kept))
}

// The first few of the ranked groups have been tried.
pub spec data Progress { tried: Int, kept: [Group] }

pub spec fn Progress.is_fair(
  self,
  rows: [Row],
  ranked: [Group],
  dropped: Set<Int>,
  limit: Int,
) -> Bool {
  0 <= @tried <= ranked.size
    and (every group in @kept {
      any i in 0..@tried { ranked[i] == group }
    })
    and (every i in 0..@tried { dropped.has(ranked[i].id) == not @kept.has(ranked[i]) })
    and every i in 0..@tried {
      @kept.has(ranked[i]) or has_no_room(rows, @kept, ranked[i], limit)
    }
}

// Whether two sets drop the same ones of these groups.
pub spec fn agree_on(groups: [Group], count: Int, dropped: Set<Int>, others: Set<Int>) -> Bool {
  count <= groups.size
    and every i in 0..count { dropped.has(groups[i].id) == others.has(groups[i].id) }
}

pub proof fn keeping_is_fair(
  progress: Progress,
  rows: [Row],
  ranked: [Group],
  dropped: Set<Int>,
  limit: Int,
  later: Set<Int>,
) {
  spec group = ranked[progress.tried]
  spec kept = progress.kept + [group]

  require are_ranked(rows, ranked), progress.is_fair(rows, ranked, dropped, limit)
  require progress.tried < ranked.size, agree_on(ranked, progress.tried, dropped, later)
  require not later.has(group.id)

  claim Progress { tried: progress.tried + 1, kept }.is_fair(rows, ranked, later, limit)

  prove every i in 0..progress.tried {
    progress.kept.has(ranked[i]) or has_no_room(rows, kept, ranked[i], limit)
  } by {
    same_rivals(rows, progress.kept, kept, ranked[i], limit)
  }
}

pub proof fn dropping_is_fair(
  progress: Progress,
  rows: [Row],
  ranked: [Group],
  dropped: Set<Int>,
  limit: Int,
  later: Set<Int>,
) {
  spec group = ranked[progress.tried]

  require are_ranked(rows, ranked),
    progress.is_fair(rows, ranked, dropped, limit),
    progress.tried < ranked.size
  require size_of(chosen(rows, progress.kept + [group])) > limit
  require agree_on(ranked, progress.tried, dropped, later), later.has(group.id)

  claim Progress { tried: progress.tried + 1, kept: progress.kept }.is_fair(
    rows, ranked, later, limit,
  )

  filter_same(
    rows,
    row => is_chosen(row.group, progress.kept + [group]),
    row => is_rival(rows, progress.kept, row.group, group),
  )
}

pub proof fn fair_follows_priority(
  progress: Progress,
  rows: [Row],
  ranked: [Group],
  dropped: Set<Int>,
  limit: Int,
) {
  require are_ranked(rows, ranked),
    progress.is_fair(rows, ranked, dropped, limit),
    progress.tried == ranked.size
  claim follows_priority(rows, undropped(rows, dropped), limit)
  claim undropped(rows, dropped) == chosen(rows, progress.kept)
  claim progress.kept.size > 0 or undropped(rows, dropped) == required_rows(rows)

  kept = undropped(rows, dropped)
  groups = kept.map(row => row.group)
  prove every row in rows {
    is_chosen(row.group, progress.kept) == not is_dropped(row.group, dropped)
  }

  prove every row in rows {
    has_group(kept, row.group) or has_no_room(rows, groups, row.group, limit)
  } by {
    same_rivals(rows, progress.kept, groups, row.group, limit)
  }

  if progress.kept.size == 0 {
    filter_same(
      rows,
      row => is_chosen(row.group, progress.kept),
      row => row.group.need == :required,
    )
  }
}

proof fn same_rivals(rows: [Row], kept: [Group], others: [Group], group: Group, limit: Int) {
  require every row in rows {
    is_rival(rows, kept, row.group, group) == is_rival(rows, others, row.group, group)
  }

  claim has_no_room(rows, kept, group, limit) == has_no_room(rows, others, group, limit)

  filter_same(
    rows,
    row => is_rival(rows, kept, row.group, group),
    row => is_rival(rows, others, row.group, group),
  )
}

// Whether these are the positions of the rows that pass a test, in order.
pub spec fn are_positions(positions: [u32], rows: [Row], test: fn(Group) -> Bool) -> Bool {
  are_rising(positions)
    and (every position in positions { position < rows.size and test(rows[position].group) })
    and every i, row in rows {
      not test(row.group) or any position in positions { position == i }
    }
}

pub spec fn are_rising(positions: [u32]) -> Bool {
  every j in 0..positions.size {
    every i in 0..j { positions[i] < positions[j] }
  }
}

pub spec fn items_at(rows: [Row], positions: [u32]) -> [Item] {
  positions.map(position => if position < rows.size {
    item_of(rows[position].content)
  } else {
    Item { part: :question, owner: [], fixed: [] }
  })
}

pub proof fn positions_pick_rows(positions: [u32], rows: [Row], test: fn(Group) -> Bool) {
  require are_positions(positions, rows, test)
  decreases rows.size
  claim items_at(rows, positions) == plain_items(rows.filter(row => test(row.group)))

  if rows.last() is some(last) {
    earlier = rows[..rows.size - 1]
    if test(last.group) {
      others = positions[..positions.size - 1]
      positions_pick_rows(others, earlier, test)
    } else {
      positions_pick_rows(positions, earlier, test)
    }
  }
}

// Putting one more group after those that were chosen only reorders their rows.
pub proof fn group_can_come_last(rows: [Row], kept: [Group], group: Group, placed: [Item]) {
  spec members = rows.filter(row => row.group == group)

  require not is_chosen(group, kept), is_permutation(placed, plain_items(chosen(rows, kept)))

  claim is_permutation(placed + plain_items(members), plain_items(chosen(rows, kept + [group])))

  members_add_up(rows, kept, group)
}

proof fn members_add_up(rows: [Row], kept: [Group], group: Group) {
  spec members = rows.filter(row => row.group == group)

  require not is_chosen(group, kept)

  claim is_permutation(
    plain_items(chosen(rows, kept)) + plain_items(members),
    plain_items(chosen(rows, kept + [group])),
  )

  all = chosen(rows, kept + [group])
  permutation_partition(all, row => row.group != group, row => row.group == group)
  prove all.filter(row => row.group != group) == chosen(rows, kept) by {
    two_filters(rows, kept, group)
  }

  prove plain_items(chosen(rows, kept) + members)
    == plain_items(chosen(rows, kept)) + plain_items(members)
}

proof fn two_filters(rows: [Row], kept: [Group], group: Group) {
  require not is_chosen(group, kept)
  claim chosen(rows, kept + [group]).filter(row => row.group != group) == chosen(rows, kept)
  claim chosen(rows, kept + [group]).filter(row => row.group == group)
    == rows.filter(row => row.group == group)
}
