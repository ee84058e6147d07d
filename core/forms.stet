// The three forms of a reply, and which groups each one has before any is dropped for lack of room.

import ../specs/replies { is_extra, is_opt_row, survives }
import ../specs/rows { Row, are_orderly, rows_of }
import ./entry { Entry, Part }
import ./group { Group }
import ./opt { is_opt }

pub type Form = full | brief | truncated

pub spec fn Form.has(self, wanted: [Row], group: Group) -> Bool {
  match self {
    :full => true
    :brief => not is_extra(wanted, group)
    :truncated => survives(wanted, group)
  }
}

// Says whether a form has an entry, which may depend on the rest of that entry's group.
pub type Selection { pub readonly form: Form, opt_groups: Set<Int> }

pub spec fn Selection.is_for(self, wanted: [Row]) -> Bool {
  every row in wanted {
    @includes(row.content.part, row.group) == @form.has(wanted, row.group)
  }
}

pub fn Selection.new(form: Form, wanted: [Entry], source: [u8]) -> Selection {
  spec rows = rows_of(wanted)

  proved require are_orderly(rows) and every entry in wanted {
    entry.is_in(source) and entry.item.is_sound() and entry.part == entry.item.part
  }

  claim result.form == form and result.is_for(rows)

  var opt_groups = Set<Int>()
  if form == :full { return Selection { form, opt_groups } }
  for done, entry in wanted {
    invariant every id: Int {
      opt_groups.has(id) == any row in rows[..done] { row.group.id == id and is_opt_row(row) }
    }

    if is_opt(entry, source) { opt_groups.add(entry.group.id) }
  }

  prove every row in rows {
    opt_groups.has(row.group.id)
      == any other in rows { other.group == row.group and is_opt_row(other) }
  }

  Selection { form, opt_groups }
}

pub inline fn Selection.includes(self, part: Part, group: Group) -> Bool {
  match @form {
    :full => true
    :brief => group.need == :required or part == :answer or @opt_groups.has(group.id)
    :truncated => part == :question or (group.need == :required and @opt_groups.has(group.id))
  }
}
