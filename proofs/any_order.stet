// Proves that while a pointer can reach every byte, the order of the items doesn't change their
// total size. That's then a fixed amount for each item, and an amount for each different ending.

import ../specs/labels { after_label, first_label, has_label }
import ../specs/plan { Item, Plan, Spot, name_bytes, name_spots, offset_of, plan_of }

const reach = 16_384

pub proof fn order_is_ignored(items: [Item], others: [Item], limit: Int) {
  require is_permutation(items, others), limit <= reach
  claim (plan_of(items).end <= limit) == (plan_of(others).end <= limit)

  items_are_tallied(items)
  items_are_tallied(others)
  fewer_cost_less(endings_of_items(items), endings_of_items(others))
  fewer_cost_less(endings_of_items(others), endings_of_items(items))
}

// A name is charged for a pointer. An ending that has a zero after it gives a byte of that back.
spec fn name_cost(wire: [u8]) -> Int {
  if has_label(wire) { 2 } else { 1 }
}

spec fn ending_cost(wire: [u8]) -> Int {
  claim result >= 0

  if has_label(wire) { first_label(wire).size + name_cost(after_label(wire)) - 2 } else { 0 }
}

spec fn item_cost(item: Item) -> Int {
  name_cost(item.owner)
    + item.head_size()
    + item.names.sum(name => name_cost(name))
    + item.tail.size
}

// Each ending is paid for once, however often it's listed.
spec fn cost_of(endings: [[u8]]) -> Int {
  decreases endings.size
  claim result >= 0

  last = endings.last() else return 0
  earlier = endings[..endings.size - 1]
  cost_of(earlier) + if earlier.has(last) { 0 } else { ending_cost(last) }
}

spec fn endings_of(wire: [u8]) -> [[u8]] {
  decreases wire.size
  claim every ending in result { has_label(ending) and ending.size <= wire.size }

  if has_label(wire) { endings_of(after_label(wire)) + [wire] } else { [] }
}

spec fn endings_of_names(names: [[u8]]) -> [[u8]] {
  decreases names.size

  last = names.last() else return []
  endings_of_names(names[..names.size - 1]) + endings_of(last)
}

spec fn endings_of_item(item: Item) -> [[u8]] {
  endings_of(item.owner) + endings_of_names(item.names)
}

spec fn endings_of_items(items: [Item]) -> [[u8]] {
  decreases items.size
  claim every ending in result {
    any item in items { endings_of_item(item).has(ending) }
  }

  claim every item in items {
    every ending in endings_of_item(item) { result.has(ending) }
  }

  last = items.last() else return []
  endings_of_items(items[..items.size - 1]) + endings_of_item(last)
}

proof fn cost_without(endings: [[u8]], wire: [u8]) {
  decreases endings.size
  claim cost_of(endings)
    == cost_of(endings.filter(other => other != wire))
      + if endings.has(wire) { ending_cost(wire) } else { 0 }

  if endings.last() is some(last) {
    earlier = endings[..endings.size - 1]
    cost_without(earlier, wire)
    others = earlier.filter(other => other != wire)
    prove last == wire or others.has(last) == earlier.has(last)
  }
}

proof fn fewer_cost_less(endings: [[u8]], more: [[u8]]) {
  require every ending in endings { more.has(ending) }
  decreases endings.size
  claim cost_of(endings) <= cost_of(more)

  if endings.last() is some(last) {
    earlier = endings[..endings.size - 1]
    if earlier.has(last) {
      fewer_cost_less(earlier, more)
    } else {
      cost_without(more, last)
      fewer_cost_less(earlier, more.filter(other => other != last))
    }
  }
}

spec fn are_closed(endings: [[u8]]) -> Bool {
  every ending in endings {
    every shorter in endings_of(ending) { endings.has(shorter) }
  }
}

proof fn endings_are_closed(wire: [u8]) {
  decreases wire.size
  claim are_closed(endings_of(wire))

  if has_label(wire) { endings_are_closed(after_label(wire)) }
}

spec fn are_spots_of(spots: [Spot], endings: [[u8]]) -> Bool {
  (every spot in spots { endings.has(spot.wire) }) and every ending in endings {
    any spot in spots { spot.wire == ending }
  }
}

// Whether the plan has the size that the costs give, or else both have passed a pointer's reach.
spec fn is_tallied(plan: Plan, fixed: Int, endings: [[u8]]) -> Bool {
  opaque

  size = fixed + cost_of(endings)
  are_closed(endings)
    and (min(plan.end, size) > reach or (plan.end == size and are_spots_of(plan.spots, endings)))
}

proof fn name_costs(spots: [Spot], endings: [[u8]], wire: [u8], at: Int) {
  spec all = endings + endings_of(wire)
  spec size = name_bytes(spots, wire).size

  require are_closed(endings), are_spots_of(spots, endings)
  decreases wire.size

  claim size == name_cost(wire) + cost_of(all) - cost_of(endings)
  claim if at + size <= reach { are_spots_of(spots + name_spots(spots, wire, at), all) }

  if not has_label(wire) {
    prove all == endings
  } else if endings.has(wire) {
    prove offset_of(spots, wire) is not none
    fewer_cost_less(all, endings)
    fewer_cost_less(endings, all)
  } else {
    prove offset_of(spots, wire) is none
    shorter = endings + endings_of(after_label(wire))
    name_costs(spots, endings, after_label(wire), at + first_label(wire).size)
    prove all == shorter + [wire] and all[..all.size - 1] == shorter and not shorter.has(wire)
  }
}

proof fn name_is_tallied(plan: Plan, fixed: Int, endings: [[u8]], wire: [u8]) {
  require is_tallied(plan, fixed, endings)
  claim is_tallied(plan.after_name(wire), fixed + name_cost(wire), endings + endings_of(wire))

  unfold is_tallied(plan, fixed, endings)
  endings_are_closed(wire)
  prove are_closed(endings + endings_of(wire))
  fewer_cost_less(endings, endings + endings_of(wire))
  if plan.end <= reach { name_costs(plan.spots, endings, wire, plan.end) }
  unfold is_tallied(plan.after_name(wire), fixed + name_cost(wire), endings + endings_of(wire))
}

proof fn names_are_tallied(plan: Plan, fixed: Int, endings: [[u8]], names: [[u8]]) {
  require is_tallied(plan, fixed, endings)
  decreases names.size
  claim is_tallied(
    plan.after_names(names),
    fixed + names.sum(name => name_cost(name)),
    endings + endings_of_names(names),
  )

  if names.last() is some(last) {
    earlier = names[..names.size - 1]
    seen = endings + endings_of_names(earlier)
    names_are_tallied(plan, fixed, endings, earlier)
    name_is_tallied(
      plan.after_names(earlier),
      fixed + earlier.sum(name => name_cost(name)),
      seen,
      last,
    )
  }
}

proof fn items_are_tallied(items: [Item]) {
  decreases items.size
  claim is_tallied(plan_of(items), 12 + items.sum(item => item_cost(item)), endings_of_items(items))

  if items.last() is some(last) {
    earlier = items[..items.size - 1]
    plan = plan_of(earlier)
    fixed = 12 + earlier.sum(item => item_cost(item))
    items_are_tallied(earlier)
    name_is_tallied(plan, fixed, endings_of_items(earlier), last.owner)
    seen = endings_of_items(earlier) + endings_of(last.owner)
    names_are_tallied(
      plan.after_head(last),
      fixed + name_cost(last.owner) + last.head_size(),
      seen,
      last.names,
    )
  }
}
