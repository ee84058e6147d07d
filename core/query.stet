// Judges whether a query is one that a message can answer.

import ../specs/replies { ask_the_same, opt_count }
import ../specs/rows { header_finds_parts, rows_of }
import ./buffer { Buffer }
import ./opt { Client }

pub type BadQuery = other_questions | several_opts

BadQuery is Shown {
  fn text(self) -> Text {
    match self {
      :other_questions => "the query's questions aren't the message's"
      :several_opts => "the query has more than one OPT record"
    }
  }
}

// Returns the query's sender, if the full message can answer it.
pub fn accept_query(full: Buffer, query: Buffer) -> Client fails BadQuery {
  spec ours = rows_of(full.entries)
  spec theirs = rows_of(query.entries)

  proved require full.is_sound() and query.is_sound()
  claim (fails BadQuery.other_questions) == not ask_the_same(ours, theirs)
  claim (fails BadQuery.several_opts) == (ask_the_same(ours, theirs) and opt_count(theirs) > 1)
  claim if succeeds { result.sent(theirs) }

  if not have_same_questions(full, query) { fail BadQuery.other_questions }
  Client.of(query) else fail BadQuery.several_opts
}

fn have_same_questions(full: Buffer, query: Buffer) -> Bool {
  proved require full.is_sound() and query.is_sound()
  claim result == ask_the_same(rows_of(full.entries), rows_of(query.entries))

  proof {
    header_finds_parts(full.entries, full.bytes)
    header_finds_parts(query.entries, query.bytes)
  }

  if full.count(:question) != query.count(:question) { return false }
  for position in 0..full.count(:question) {
    (ours, theirs) = (full.question(position), query.question(position))
    if not ours.name.matches(theirs.name) { return false }
    if ours.kind != theirs.kind or ours.class != theirs.class { return false }
  }

  true
}
