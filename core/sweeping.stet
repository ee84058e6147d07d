// Sweeps out the endings that no name uses, so that a message's memory doesn't grow with its edits.
//
// A name that's removed, dropped or refused leaves its endings behind. So each edit ends with a
// sweep if the endings have reached `sweep_at`. Every new buffer, even a reply's, starts that at
// `first_sweep_at`. It's only moved when no endings are left over from earlier edits, which is
// after a sweep and in `Buffer.load`. If it were put off at any other time, they might never be
// swept.

part of buffer

const first_sweep_at = 1024

// A sweep visits every entry and every ending in use, so the next waits longer if there are many.
fn next_sweep_at(endings_in_use: Size, entries: Size) -> Size {
  2 * endings_in_use + entries + first_sweep_at
}

// Keeps only the endings that are in use.
fn Buffer.sweep(edit self) {
  proved require @is_written() and @bytes.size <= @source.size
  claim @is_ready() and are_like(@entries, old @entries)

  previous = replace(edit @endings, Endings())
  for position in 0..@entries.size {
    invariant every i in 0..position { @entries[i].is_named_by(@endings.wires) }
    invariant @endings.used() <= position * 3 * max_name_size

    @entries[position].carry_over(previous, edit @endings)
  }

  proof unmoved_stay_laid_out(@entries, old @entries, @bytes)
  @place_again()
  @sweep_at = next_sweep_at(@endings.count(), @entries.size)
}
