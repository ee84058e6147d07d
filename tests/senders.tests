// Other senders share endings in their own ways, and `parse` has to accept them all.

import backnames { Message }
import random { Rng }
import ./plain { Item, Labels }

// `offsets` has every place within reach where an ending was written, even as a zero or a pointer.
type Sender { rng: Rng, packet: List<u8>, offsets: Map<Labels, List<Size>> = Map() }

// There are few labels, so endings are often shared. The longest name has 255 bytes.
fn any_name(edit rng: Rng) -> Labels {
  if rng.below(10) == 0 { return List.filled(127, "a") }
  labels: List<Text> = ["a", "a", "A", "b".repeat(63)]
  List.filled_by(rng.below(4), _ => labels[rng.below(labels.size)])
}

fn any_item(part: Size, edit rng: Rng) -> Item {
  item = Item { part, owner: any_name(edit rng), kind: 16 }
  if part == 0 { return item }
  match rng.below(4) {
    0 => Item { ..item, kind: 5, names: [any_name(edit rng)] }
    1 => Item { ..item, kind: 14, names: [any_name(edit rng), any_name(edit rng)] }
    2 => Item { ..item, kind: 33, leading: [0, 1, 0, 2, 0, 3], names: [any_name(edit rng)] }
    else => item
  }
}

// At each label, and at the end, this may point to any earlier copy of what's left.
fn Sender.write_name(edit self, name: Labels) {
  for i in 0..=name.size {
    edit offsets = @offsets.get_or_insert(name[i..], [])
    target = if @rng.below(2) == 0 { @rng.choice(offsets).map(offset => Int(offset)) } else { none }
    if @packet.size < 16_384 { offsets.push(@packet.size) }
    if target is some(offset) {
      @packet.put_be16(u16(0xc000 + offset))
      return
    }

    @packet.extend(
      if i < name.size { concat([[u8(name[i].size)], name[i]]) } else { [u8(0)].list() }
    )
  }
}

fn Sender.write(edit self, item: Item) {
  @write_name(item.owner)
  @packet.put_be16(item.kind)
  @packet.put_be16(item.class)
  if item.part == 0 { return }
  @packet.put_be32(item.ttl)
  @packet.put_be16(0)
  data_at = @packet.size
  @packet.extend(item.leading)
  for name in item.names { @write_name(name) }
  @packet.store_be16(data_at - 2, u16(@packet.size - data_at))
}

test "a packet is accepted however its sender shared endings, and not if it's cut" (seed: u64) {
  var rng = random.new(seed), items = List<Item>()
  for part in 0..4 {
    for _ in 0..rng.below(6) { items.push(any_item(part, edit rng)) }
    if part == 1 and rng.below(2) == 0 {
      leading = List.filled(15_500 + rng.below(800), u8(0xc0))
      items.push(Item { part, owner: [], kind: 16, leading })
    }
  }

  expected = plain.write(items)
  var sender = Sender { rng, packet: expected[..12] }
  for item in items { sender.write(item) }
  expect Message.parse(sender.packet).bytes() == expected
  expect Message.parse(sender.packet[..sender.rng.below(sender.packet.size)]) fails _
}
