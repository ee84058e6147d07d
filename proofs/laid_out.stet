// Words and lemmas for claims that some entries agree with a message's bytes.

import ../core/entry { Entry, Part, header_size, items_of }
import ../specs/meaning { word_at }
import ../specs/plan { Item, body_of, more_items_extend, plan_of }

// Whether the plain writer's bytes for the entries follow the header, and each entry knows where
// its own are.
pub spec fn are_laid_out(entries: [Entry], bytes: [u8]) -> Bool {
  opaque

  items = items_of(entries)
  appears_at(bytes, body_of(items), header_size)
    and (every i, entry in entries {
      header_size <= entry.head_at
        and entry.is_in(bytes)
        and entry.end == plan_of(items[..i + 1]).end
    })
    and every j in 0..entries.size {
      every i in 0..j { entries[i].end <= entries[j].head_at }
    }
}

pub spec fn end_of(entries: [Entry]) -> Int {
  if entries.last() is some(last) { last.end } else { header_size }
}

pub proof fn none_are_laid_out(entries: [Entry], bytes: [u8]) {
  require entries.size == 0, bytes.size >= header_size
  claim are_laid_out(entries, bytes)
}

// Says where the entries are, on either side of a position.
pub proof fn laid_out_around(entries: [Entry], bytes: [u8], count: Int) {
  spec offset = end_of(entries[..count])

  require are_laid_out(entries, bytes), 0 <= count <= entries.size

  claim offset == plan_of(items_of(entries[..count])).end and header_size <= offset <= bytes.size
  claim appears_at(bytes, body_of(items_of(entries)), header_size)
  claim every i, entry in entries {
    entry.is_in(bytes)
      and if i < count {
        header_size <= entry.head_at and entry.end <= offset
      } else {
        offset <= entry.head_at
      }
  }
}

// The first entries stay laid out, whatever happens to the header and to the bytes after them.
pub proof fn first_stay_laid_out(entries: [Entry], bytes: [u8], count: Int, later: [u8]) {
  require are_laid_out(entries, bytes), 0 <= count <= entries.size
  require end_of(entries[..count]) <= min(bytes.size, later.size)
  require every i in header_size..end_of(entries[..count]) { later[i] == bytes[i] }
  claim are_laid_out(entries[..count], later)

  more_items_extend(items_of(entries), count)
}

pub proof fn one_more_is_laid_out(entries: [Entry], entry: Entry, bytes: [u8]) {
  spec plan = plan_of(items_of(entries))

  require are_laid_out(entries, bytes), entry.is_in(bytes), plan.end < entry.head_at
  require entry.end == plan.after_item(entry.item).end,
    bytes[plan.end..entry.end] == plan.item_bytes(entry.item)

  claim are_laid_out(entries + [entry], bytes)

  items = items_of(entries + [entry])
  prove entries[..entries.size] == entries and items[..entries.size] == items_of(entries)
}

// Whether each entry has the same item and the same place in the bytes as before.
pub spec fn are_unmoved(entries: [Entry], earlier: [Entry]) -> Bool {
  entries.size == earlier.size and every i, entry in entries {
    entry == Entry { ..earlier[i], group: entry.group, owner: entry.owner, names: entry.names }
  }
}

pub proof fn unmoved_stay_laid_out(entries: [Entry], earlier: [Entry], bytes: [u8]) {
  require are_unmoved(entries, earlier), are_laid_out(earlier, bytes)
  claim are_laid_out(entries, bytes) and items_of(entries) == items_of(earlier)
}

pub spec fn count_in(items: [Item], part: Part) -> Int { items.count(item => item.part == part) }

pub spec fn header_count(header: [u8], part: Part) -> Int {
  if header.size < header_size { 0 } else { word_at(header, 4 + 2 * Int(part)) }
}

pub spec fn are_counted(items: [Item], header: [u8]) -> Bool {
  header.size >= header_size
    and header_count(header, :question) == count_in(items, :question)
    and header_count(header, :answer) == count_in(items, :answer)
    and header_count(header, :authority) == count_in(items, :authority)
    and header_count(header, :additional) == count_in(items, :additional)
}
