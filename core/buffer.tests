import ./name { Name }

fn alias(number: Int) -> Record { Record.cname(Name("a{number}.ex"), 0, Name("b{number}.ex")) }

fn put(edit buffer: Buffer, start: Size, end: Size, record: Record) -> List<Omitted> {
  entry = buffer.stage_record(:answer, Group { id: 1, need: :required }, record)
  buffer.splice(start, end, [entry])
}

test "endless edits, even refused ones, use bounded memory and keep the names right" {
  var buffer = Buffer(0, 0, 70)
  expect put(edit buffer, 0, 0, alias(0)) == [] and put(edit buffer, 1, 1, alias(1)) == []
  is_refused = each(true, false)
  for number in 2..3000 {
    if is_refused {
      expect put(edit buffer, 0, 0, alias(number)) fails NoRoom { .. }
    } else {
      expect put(edit buffer, 1, 2, alias(number)) == []
    }

    expect buffer.endings.count() < 1100 and buffer.source.size == buffer.bytes.size
    var fresh = Buffer(0, 0, 70)
    expect put(edit fresh, 0, 0, alias(0)) == []
    expect put(edit fresh, 1, 1, alias(if is_refused { 1 } else { number })) == []
    expect buffer.bytes == fresh.bytes
    expect buffer.record(0) == alias(0)
  }
}
