// Makes random edits to a message and to a plain list, and checks every rule after each one.

import backnames { LeftOut, Limit, Message, Name, NoRoom, Record, Section }
import random { Rng }
import ./model {
  Model, Row, any_lending_rows, any_name, any_need, any_word, check_message, check_refusal,
  check_report, filler_group, message_of, pick, start, to_name, to_question, to_record,
}
import ./plain { Item }

fn any_question_edit(edit model: Model, edit message: Message, edit rng: Rng) -> List<LeftOut> {
  count = model.rows.count(row => row.item.part == 0)
  owner = any_name(edit rng)
  if rng.below(2) == 0 {
    index = rng.below(count)
    model.rows[index].item.owner = owner
    return message.rename_question(index, to_name(owner))
  }

  item = Item { part: 0, owner, kind: any_word(edit rng), class: any_word(edit rng) }
  model.rows.insert(count, Row { item, group: 0, need: :required })
  message.add_question(to_question(item))
}

// Makes one edit to the model, with no regard for space, and then the same one to the message.
fn any_edit(edit model: Model, edit message: Message, base: Int, edit rng: Rng) -> List<LeftOut> {
  part = pick(edit rng, 1, 3)
  section = Section.all[part - 1]
  first = model.rows.count(row => row.item.part < part)
  count = model.rows.count(row => row.item.part == part)
  choice = rng.below(if count == 0 { 7 } else { 15 })
  if choice < 5 {
    index = rng.below(count + 1)
    need = any_need(edit rng)
    items = List.filled_by(pick(edit rng, 1, 3), _ => model.any_item(part, edit rng))
    rows = items.map(item => Row { item, group: model.serial, need })
    model.rows.replace_range(first + index, first + index, rows)
    records = items.map(item => to_record(item))
    if index == count and choice < 3 { return message.add(section, records, need) }
    return message.insert(section, index, records, need)
  }

  if choice == 5 {
    model.limit = base + pick(edit rng, 20, 900)
    return message.set_limit(model.limit)
  }

  if choice == 6 { return any_question_edit(edit model, edit message, edit rng) }

  index = rng.below(count)
  at = first + index
  row = model.rows[at]

  // The filler stays, or the message would leave the end of a pointer's reach behind.
  if row.group == filler_group { return [] }
  match choice {
    7 | 8 => {
      model.rows.remove(at)
      message.remove(section, index)
    }
    9 => {
      model.rows.retain(other => other.group != row.group)
      message.remove_group(section, index)
    }
    10 | 11 => {
      model.rows[at].item.owner = any_name(edit rng)
      message.rename(section, index, to_name(model.rows[at].item.owner))
    }
    12 => {
      item = model.any_item(part, edit rng)
      model.rows[at].item = item
      message.replace(section, index, to_record(item))
    }
    13 => {
      item = model.any_item(part, edit rng)
      model.rows.insert(at + 1, Row { ..row, item })
      message.add_to_group(section, index, to_record(item))
    }
    else => {
      need = any_need(edit rng)
      for edit other in model.rows {
        if other.group == row.group { other.need = need }
      }

      message.set_need(section, index, need)
      []
    }
  }
}

// Offers a group that can't fit. That changes nothing, but leaves so many unused endings behind
// that they're swept out, by a refused edit or by one that drops the group.
fn cause_sweep(edit message: Message, edit rng: Rng) {
  // A truncated reply may have lost the filler, and so have much more room.
  count = 15 + (message.limit() - message.bytes().size) / 1000 * 5
  records = List.filled_by(count, i => Record.a(Name("x.".repeat(120) + "n{i}"), 0, [0; 4]))
  if rng.below(2) == 0 {
    expect message.add(:additional, records, :required) fails NoRoom { .. }
  } else {
    expect message.add(:additional, records, :optional(-1))
      == [LeftOut { section: :additional, priority: -1, records }]
  }
}

pub fn check_edits(edit model: Model, edit message: Message, base: Int, steps: Int, edit rng: Rng) {
  for _ in 0..steps {
    before = copy model
    var is_refused = false
    report = any_edit(edit model, edit message, base, edit rng) catch NoRoom(refusal) {
      check_refusal(model.rows, model.limit, refusal)
      is_refused = true
      []
    }

    if is_refused {
      model = before
    } else {
      model.rows = check_report(model.rows, model.limit, report)
    }

    if rng.below(16) == 0 { cause_sweep(edit message, edit rng) }
    check_message(message, model)
  }
}

fn run_edits(seed: u64, base: Int, steps: Int) {
  var rng = random.new(seed)
  var (model, message) = start(base)
  check_edits(edit model, edit message, base, steps, edit rng)
}

test "a small message agrees with a plain list" (seed: u64) { run_edits(seed, 0, 80) }

test "so does one that crosses the end of a pointer's reach" (seed: u64) {
  run_edits(seed, 16_100 + Int(seed % 250), 40)
}

test "a message that's cut down keeps the important groups, whichever lend them names" (seed: u64) {
  var rng = random.new(seed)
  rows = any_lending_rows(1, edit rng)
  whole = message_of(rows)
  for _ in 0..10 {
    var message = copy whole
    limit: Limit = whole.bytes().size - pick(edit rng, 1, 200)
    report = message.set_limit(limit) catch refusal {
      check_refusal(rows, limit, refusal)
      continue
    }

    check_message(message, Model { rows: check_report(rows, limit, report), limit })
  }
}
