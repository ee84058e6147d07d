// Proves that neither of core/fitting.stet's choices drops a group if a lesser one would be enough.

import ../core/buffer { NoRoom }
import ../core/group { Group }
import ../core/reports { LeftOut }
import ../specs/outcome {
  drops_lesser_first, fits_above, fits_without, follows_priority, has_group, has_no_room,
  is_enough_to_drop, is_outcome, is_refusal, is_rival, outranks, required_rows,
}
import ../specs/plan { more_items_extend }
import ../specs/rows { Row, plain_items, size_of }
import ./any_order { order_is_ignored }
import ./ranking {
  Progress, agree_on, are_ranked, chosen, is_chosen, is_dropped, is_good_choice, undropped,
}

pub const reach = 16_384

// Whether `wanted` has rows that fit, and otherwise just this optional group.
pub spec fn is_offer(wanted: [Row], group: Group, limit: Int) -> Bool {
  group.need != :required
    and fits_without(wanted, group, limit)
    and (size_of(wanted) <= limit or has_group(wanted, group))
}

pub proof fn new_group_is_an_offer(rows: [Row], at: Int, fresh: [Row], group: Group, limit: Int) {
  spec wanted = rows[..at] + fresh + rows[at..]

  require 0 <= at <= rows.size, size_of(rows) <= limit
  require every row in rows { row.group != group }
  require every row in fresh { row.group == group }

  claim group.need == :required or is_offer(wanted, group, limit)
  claim group.need == :required or every refusal: NoRoom { not is_refusal(wanted, limit, refusal) }

  filter_join(rows[..at] + fresh, rows[at..], row => row.group != group)
}

pub proof fn offer_keeps_its_betters(
  wanted: [Row],
  group: Group,
  limit: Int,
  kept: [Row],
  report: [LeftOut],
) {
  require is_outcome(wanted, limit, kept, report)
  claim not is_offer(wanted, group, limit)
    or every row in wanted { kept.has(row) or not outranks(wanted, row.group, group) }
}

// Within a pointer's reach, leaving rows out never makes a message too large.
proof fn fewer_rows_fit(rows: [Row], fewer: fn(Row) -> Bool, more: fn(Row) -> Bool, limit: Int) {
  require limit <= reach, every row in rows { more(row) or not fewer(row) }
  claim size_of(rows.filter(more)) > limit or size_of(rows.filter(fewer)) <= limit

  all = rows.filter(more)
  (first, rest) = (all.filter(fewer), all.filter(row => not fewer(row)))
  permutation_partition(all, fewer, row => not fewer(row))
  filter_twice(rows, fewer, more)
  order_is_ignored(plain_items(first + rest), plain_items(all), limit)
  prove plain_items(first + rest)[..first.size] == plain_items(first)
  more_items_extend(plain_items(first + rest), first.size)
}

proof fn filter_twice(rows: [Row], fewer: fn(Row) -> Bool, more: fn(Row) -> Bool) {
  require every row in rows { more(row) or not fewer(row) }
  claim rows.filter(more).filter(fewer) == rows.filter(fewer)
}

// So there, whatever is required or outranks a group that's enough to drop will fit.
proof fn betters_fit(rows: [Row], lesser: Group, test: fn(Row) -> Bool, limit: Int) {
  require limit <= reach
  require every row in rows {
    not test(row) or row.group.need == :required or outranks(rows, row.group, lesser)
  }

  claim not is_enough_to_drop(rows, lesser, limit) or size_of(rows.filter(test)) <= limit

  if lesser.need != :required {
    fewer_rows_fit(rows, test, row => row.group != lesser, limit)
    fewer_rows_fit(
      rows,
      test,
      row => row.group != lesser and not outranks(rows, lesser, row.group),
      limit,
    )
  }
}

pub proof fn required_rows_decide(rows: [Row], limit: Int) {
  require limit <= reach, size_of(required_rows(rows)) > limit
  claim size_of(rows) > limit
    and every row in rows { not is_enough_to_drop(rows, row.group, limit) }

  fewer_rows_fit(rows, row => row.group.need == :required, _ => true, limit)
  prove every row in rows { not is_enough_to_drop(rows, row.group, limit) } by {
    betters_fit(rows, row.group, other => other.group.need == :required, limit)
  }
}

proof fn better_has_room(rows: [Row], kept: [Group], group: Group, lesser: Group, limit: Int) {
  require limit <= reach
  claim not (outranks(rows, group, lesser)
    and is_enough_to_drop(rows, lesser, limit)
    and has_no_room(rows, kept, group, limit))

  if outranks(rows, group, lesser) {
    betters_fit(rows, lesser, row => is_rival(rows, kept, row.group, group), limit)
  }
}

proof fn kept_within_reach(rows: [Row], kept: [Group], group: Group, limit: Int) {
  require limit <= reach
  claim not has_no_room(rows, kept, group, limit) or every lesser in rows {
    not (outranks(rows, group, lesser.group) and is_enough_to_drop(rows, lesser.group, limit))
  }

  prove every lesser in rows {
    not (outranks(rows, group, lesser.group)
      and is_enough_to_drop(rows, lesser.group, limit)
      and has_no_room(rows, kept, group, limit))
  } by {
    better_has_room(rows, kept, group, lesser.group, limit)
  }
}

pub proof fn good_within_reach(rows: [Row], dropped: Set<Int>, limit: Int) {
  spec kept = undropped(rows, dropped)

  require limit <= reach, follows_priority(rows, kept, limit)
  require size_of(kept) <= limit or kept == required_rows(rows)

  claim is_good_choice(rows, dropped, limit)

  prove every row in rows {
    has_group(kept, row.group) or every lesser in rows {
      not (outranks(rows, row.group, lesser.group) and is_enough_to_drop(rows, lesser.group, limit))
    }
  } by {
    kept_within_reach(rows, kept.map(other => other.group), row.group, limit)
  }

  prove every row in rows {
    not is_enough_to_drop(rows, row.group, limit) or size_of(required_rows(rows)) <= limit
  } by {
    betters_fit(rows, row.group, other => other.group.need == :required, limit)
  }
}

// The rest is for a larger limit, where each set of groups has to be measured.
pub spec fn makes_room(rows: [Row], dropped: Set<Int>, limit: Int) -> Bool {
  size_of(undropped(rows, dropped)) <= limit
}

// Whether the groups that are dropped are just those from `start` up to `end`.
pub spec fn drops_just(ranked: [Group], start: Int, end: Int, dropped: Set<Int>) -> Bool {
  every i, group in ranked { dropped.has(group.id) == (start <= i < end) }
}

pub proof fn same_rows(rows: [Row], ranked: [Group], dropped: Set<Int>, others: Set<Int>) {
  require are_ranked(rows, ranked)
  claim not agree_on(ranked, ranked.size, dropped, others)
    or undropped(rows, dropped) == undropped(rows, others)

  if agree_on(ranked, ranked.size, dropped, others) {
    filter_same(
      rows,
      row => not is_dropped(row.group, dropped),
      row => not is_dropped(row.group, others),
    )
  }
}

// Ties the sets that a search measures to the words of `is_enough_to_drop`.
pub proof fn cut_is_measured(
  rows: [Row],
  ranked: [Group],
  rank: Int,
  dropped: Set<Int>,
  limit: Int,
) {
  spec group = ranked[rank]

  require are_ranked(rows, ranked), 0 <= rank < ranked.size

  claim if drops_just(ranked, rank, rank + 1, dropped) {
    makes_room(rows, dropped, limit) == fits_without(rows, group, limit)
  }

  claim if drops_just(ranked, rank, ranked.size, dropped) {
    makes_room(rows, dropped, limit) == fits_above(rows, group, limit)
  }

  if drops_just(ranked, rank, rank + 1, dropped) {
    filter_same(rows, row => not is_dropped(row.group, dropped), row => row.group != group)
  }

  if drops_just(ranked, rank, ranked.size, dropped) {
    filter_same(
      rows,
      row => not is_dropped(row.group, dropped),
      row => row.group != group and not outranks(rows, group, row.group),
    )
  }
}

// With all the untried groups dropped but the next, that one stands beside just its rivals.
pub proof fn next_is_measured(
  progress: Progress,
  rows: [Row],
  ranked: [Group],
  dropped: Set<Int>,
  limit: Int,
  measured: Set<Int>,
) {
  spec rivals = progress.kept + [ranked[progress.tried]]

  require are_ranked(rows, ranked), progress.is_fair(rows, ranked, dropped, limit)
  require progress.tried < ranked.size, agree_on(ranked, progress.tried, dropped, measured)
  require every i in progress.tried..ranked.size {
    measured.has(ranked[i].id) == (i > progress.tried)
  }

  claim undropped(rows, measured) == chosen(rows, rivals)

  filter_same(rows, row => not is_dropped(row.group, measured), row => is_chosen(row.group, rivals))
}

// It's enough to keep the groups above the last one that's enough to drop.
pub proof fn good_above_cut(
  rows: [Row],
  ranked: [Group],
  rank: Int,
  dropped: Set<Int>,
  limit: Int,
) {
  spec kept = undropped(rows, dropped)

  require are_ranked(rows, ranked), 0 <= rank <= ranked.size, follows_priority(rows, kept, limit)
  require every i in 0..rank { not dropped.has(ranked[i].id) }
  require every i, group in ranked {
    not is_enough_to_drop(rows, group, limit) or (i <= rank and makes_room(rows, dropped, limit))
  }

  require makes_room(rows, dropped, limit) or every group in ranked { dropped.has(group.id) }

  claim is_good_choice(rows, dropped, limit)

  prove every row in rows { is_dropped(row.group, dropped) or has_group(kept, row.group) }
  unfold drops_lesser_first(rows, kept, limit)

  // If nothing made room, just the required rows are left.
  if not makes_room(rows, dropped, limit) {
    filter_same(rows, row => not is_dropped(row.group, dropped), row => row.group.need == :required)
  }
}
