// Makes random edits to a message and to a plain list, and checks every rule after each one.

import backnames { LeftOut, Limit, Message, Name, NoRoom, Record, Section }
import random { Rng }
import ./model {
  Model, Row, any_lending_rows, any_name, any_need, any_word, check_message, check_refusal,
  check_report, filler_group, message_of, pick, start, to_name, to_question, to_record,
}
import ./plain { Item }

type Edit = add_or_insert | insert | set_limit | of_question | of_record(RecordEdit)
type RecordEdit = remove | remove_group | rename | replace | add_to_group | set_need

// An edit that's listed more than once is drawn more often.
const edits: List<Edit> = [
  :add_or_insert,
  :add_or_insert,
  :add_or_insert,
  :insert,
  :insert,
  :set_limit,
  :of_question,
  :of_record(:remove),
  :of_record(:remove),
  :of_record(:remove_group),
  :of_record(:rename),
  :of_record(:rename),
  :of_record(:replace),
  :of_record(:add_to_group),
  :of_record(:set_need),
]

fn any_question_edit(edit model: Model, edit message: Message, edit rng: Rng) -> List<LeftOut> {
  count = model.rows.count(row => row.item.part == 0)
  owner = any_name(edit rng)
  if rng.below(2) == 0 {
    index = rng.below(count)
    model.rows[index].item.owner = owner
    return message.rename_question(index, to_name(owner))
  }

  item = Item { part: 0, owner, kind: any_word(edit rng), class: any_word(edit rng) }
  model.rows.insert(count, Row { item, group: 0, need: :required })
  message.add_question(to_question(item))
}

// Inserts a new group anywhere in a part. At the end, it calls `add` if that's allowed.
fn any_new_group(
  edit model: Model,
  edit message: Message,
  part: Size,
  edit rng: Rng,
  may_add: Bool,
) -> List<LeftOut> {
  (first, count) = model.span(part)
  index = rng.below(count + 1)
  need = any_need(edit rng)
  items = List.filled_by(pick(edit rng, 1, 3), _ => model.any_item(part, edit rng))
  rows = items.map(item => Row { item, group: model.serial, need })
  model.rows.replace_range(first + index, first + index, rows)
  (section, records) = (Section.all[part - 1], items.map(item => to_record(item)))
  if may_add and index == count { return message.add(section, records, need) }
  message.insert(section, index, records, need)
}

fn any_record_edit(
  edit model: Model,
  edit message: Message,
  part: Size,
  choice: RecordEdit,
  edit rng: Rng,
) -> List<LeftOut> {
  section = Section.all[part - 1]
  (first, count) = model.span(part)
  index = rng.below(count)
  at = first + index
  row = model.rows[at]

  // The filler stays, or the message would leave the end of a pointer's reach behind.
  if row.group == filler_group { return [] }
  match choice {
    :remove => {
      model.rows.remove(at)
      message.remove(section, index)
    }
    :remove_group => {
      model.rows.retain(other => other.group != row.group)
      message.remove_group(section, index)
    }
    :rename => {
      model.rows[at].item.owner = any_name(edit rng)
      message.rename(section, index, to_name(model.rows[at].item.owner))
    }
    :replace => {
      item = model.any_item(part, edit rng)
      model.rows[at].item = item
      message.replace(section, index, to_record(item))
    }
    :add_to_group => {
      item = model.any_item(part, edit rng)
      model.rows.insert(at + 1, Row { ..row, item })
      message.add_to_group(section, index, to_record(item))
    }
    :set_need => {
      need = any_need(edit rng)
      for edit other in model.rows {
        if other.group == row.group { other.need = need }
      }

      message.set_need(section, index, need)
      []
    }
  }
}

// Makes one edit to the model, with no regard for space, and then the same one to the message.
fn any_edit(edit model: Model, edit message: Message, base: Int, edit rng: Rng) -> List<LeftOut> {
  part = pick(edit rng, 1, 3)
  (_, count) = model.span(part)
  choices = edits.filter(choice => count > 0 or choice is not :of_record(_))
  match choices[rng.below(choices.size)] {
    :add_or_insert => any_new_group(edit model, edit message, part, edit rng, may_add: true)
    :insert => any_new_group(edit model, edit message, part, edit rng, may_add: false)
    :set_limit => {
      model.limit = base + pick(edit rng, 20, 900)
      message.set_limit(model.limit)
    }
    :of_question => any_question_edit(edit model, edit message, edit rng)
    :of_record(choice) => any_record_edit(edit model, edit message, part, choice, edit rng)
  }
}

// Offers a group that can't fit. That changes nothing, but leaves so many unused endings behind
// that they're swept out, by a refused edit or by one that drops the group.
fn cause_sweep(edit message: Message, edit rng: Rng) {
  // A truncated reply may have lost the filler, and so have much more room.
  count = 15 + (message.limit() - message.bytes().size) / 1000 * 5
  records = List.filled_by(count, i => Record.a(Name("x.".repeat(120) + "n{i}"), 0, [0; 4]))
  if rng.below(2) == 0 {
    expect message.add(:additional, records, :required) fails NoRoom { .. }
  } else {
    expect message.add(:additional, records, :optional(-1))
      == [LeftOut { section: :additional, priority: -1, records }]
  }
}

pub fn check_edits(edit model: Model, edit message: Message, base: Int, steps: Int, edit rng: Rng) {
  for _ in 0..steps {
    before = copy model
    var is_refused = false
    report = any_edit(edit model, edit message, base, edit rng) catch NoRoom(refusal) {
      check_refusal(model.rows, model.limit, refusal)
      is_refused = true
      []
    }

    if is_refused {
      model = before
    } else {
      model.rows = check_report(model.rows, model.limit, report)
    }

    if rng.below(16) == 0 { cause_sweep(edit message, edit rng) }
    check_message(message, model)
  }
}

fn run_edits(seed: u64, base: Int, steps: Int) {
  var rng = random.new(seed)
  var (model, message) = start(base)
  check_edits(edit model, edit message, base, steps, edit rng)
}

test "a small message agrees with a plain list" (seed: u64) { run_edits(seed, 0, 80) }

test "so does one that crosses the end of a pointer's reach" (seed: u64) {
  run_edits(seed, 16_100 + Int(seed % 250), 40)
}

test "a message that's cut down keeps the important groups, whichever lend them names" (seed: u64) {
  var rng = random.new(seed)
  rows = any_lending_rows(1, edit rng)
  whole = message_of(rows)
  for _ in 0..10 {
    var message = copy whole
    limit: Limit = whole.bytes().size - pick(edit rng, 1, 200)
    report = message.set_limit(limit) catch refusal {
      check_refusal(rows, limit, refusal)
      continue
    }

    check_message(message, Model { rows: check_report(rows, limit, report), limit })
  }
}
