import backnames { Message, Name, Need, NoRoom, Question, Record, Section }
import random { Rng }
import backnames/kinds
import ./samples { address, alias, asking, full, received }

fn needs(message: Message, section: Section) -> List<Need?> {
  List.filled_by(message.count(section), index => message.need(section, index))
}

fn signature(owner: Str, signed: u16) -> Record {
  Record(Name(owner), kinds.rrsig, 60, concat([signed.be_bytes(), [u8(0); 16], Name("ex").wire]))
}

test "a group is the records with one section, name, type and class, and their signatures" {
  set = [address("n.ex", 1), address("N.eX", 2), signature("n.ex", kinds.a)]
  others = [
    Record.aaaa(Name("n.ex"), 60, [1; 16]),
    address("m.ex"),
    signature("n.ex", kinds.aaaa),
    Record(Name("n.ex"), kinds.a, 60, [1, 2, 3, 4], class: 4),
  ]
  var message =
    received([address("n.ex")], [], [set[0], others[0], set[1]] + others[1..] + [set[2]])
  var smaller = copy message
  expect message.remove_group(:additional, 0) == []
  expect message.records(:additional) == others and message.count(:answer) == 1

  groups = smaller.set_limit(22 + 18).map(left_out => left_out.records)
  expect groups == [set, [others[0], others[2]], [others[1]], [others[3]]]
}

test "answers and records about the message itself are required" {
  about = [kinds.opt, kinds.sig, kinds.tkey, kinds.tsig].map(kind => Record(Name("."), kind, 0, []))
  server = Record.ns(Name("ex"), 60, Name("n.ex"))
  message = received([address("w.ex")], [server], [address("n.ex")] + about)
  expect needs(message, :answer) == [:required] and needs(message, :authority) == [:optional(1)]
  expect needs(message, :additional) == [:optional(0), :required, :required, :required, :required]
}

test "a real OPT, TKEY, TSIG or SIG(0) record isn't dropped to make room" {
  key = Name("k").wire
  (kind, data, needed) = each(
    (41, List<u8>(), 40),
    (each(249, 250), concat([key, [u8(0); 16]]), 59),
    (24, concat([[u8(0); 18], key, [u8(1), 2, 3, 4]]), 65),
  )
  var sent = asking("example.com")
  expect sent.add(:additional, [Record(Name("."), u16(kind), 0, data)], :optional(0)) == []

  var message = Message.parse(sent.bytes())
  expect needs(message, :additional) == [:required]
  expect message.set_limit(29) fails NoRoom { needed, limit: 29 }
}

test "a referral requires the addresses of servers inside its zone" {
  servers = ["n.ex", "n.other"].map(server => Record.ns(Name("Ex"), 60, Name(server)))
  glue = [address("n.EX"), Record.aaaa(Name("ex"), 60, [1; 16])]
  others = [address("n.other"), Record(Name("n.ex"), kinds.txt, 60, [0])]
  message = received([], servers, glue[..] + others)
  expect needs(message, :additional) == [:required, :required, :optional(0), :optional(0)]
}

test "a referral's zone comes from its authority section, and not from a question of type NS" {
  server = Record.ns(Name("shop.example.com"), 60, Name("ns1.shop.example.com"))
  glue = address("ns1.shop.example.com")
  message = received([], [server], [glue], asked: "a.shop.example.com", kind: kinds.ns)
  expect needs(message, :additional) == [:required]
}

// A reply that names eight servers for `zone`, and has two addresses for each.
fn shop_reply(answer: [Record], zone: Str) -> Message {
  hosts = List.filled_by(8, i => Name("ns{i + 1}.shop.example.com"))
  servers = hosts.map(host => Record.ns(Name(zone), 60, host))
  glue = hosts.map(host => Record.a(host, 60, [192, 0, 2, 1]))
    + hosts.map(host => Record.aaaa(host, 60, [1; 16]))
  received(answer, servers, glue, asked: "www.example.com")
}

test "a referral after a CNAME is refused a limit that would cost its glue" {
  var message = shop_reply([alias("www.example.com", "www.shop.example.com")], "shop.example.com")
  before = copy message.bytes()
  expect before.size == 552
  expect message.set_limit(512) fails NoRoom { needed: 552, limit: 512 }
  expect message.bytes() == before and message.limit() == 65_535
  expect needs(message, :additional) == List.filled(16, :required)
}

test "a reply is no referral if its alias starts inside the zone, ends outside it or is answered" {
  into_shop = alias("www.example.com", "www.shop.example.com")
  message = each(
    shop_reply([into_shop], "example.com"),
    shop_reply([alias("www.example.com", "cdn.example.net")], "shop.example.com"),
    shop_reply([into_shop, address("www.shop.example.com")], "shop.example.com"),
  )
  expect needs(message, :additional) == List.filled(16, :optional(0))
}

test "an alias outside the answer doesn't make a referral" {
  (away, into) = (alias("w.ex", "w.other"), alias("w.other", "w.shop.ex"))
  server = Record.ns(Name("shop.ex"), 60, Name("n.shop.ex"))
  message = received([away], [server, into], [address("n.shop.ex"), into])
  expect needs(message, :additional) == [:optional(0), :optional(0)]
}

test "a referral may follow a signed DNAME, in any case" {
  answer = [
    Record(Name("old.example"), 39, 60, Name("SHOP.example.com").wire),
    signature("old.example", 39),
    alias("www.old.example", "www.SHOP.example.com"),
  ]
  hosts = ["ns1.shop.example.com", "ns.example.net"]
  servers = hosts.map(host => Record.ns(Name("shop.example.com"), 60, Name(host)))
  message = received(answer, servers, hosts.map(host => address(host)), asked: "www.old.example")
  expect needs(message, :additional) == [:required, :optional(0)]
}

test "the name servers beside an answer go to make room" {
  var message = full()
  expect message.bytes().size == 796
  expect message.set_limit(512).map(left_out => left_out.priority) == [1, 0, 0, 0, 0, 0, 0]
  expect message.bytes().size == 506 and message.flags() == 0x8180
}

test "they stay if the type asked for isn't answered, or in an update or a query" {
  var message = each(full(kind: kinds.aaaa), full(flags: 0xa800), full(flags: 0x0100))
  expect message.set_limit(512) fails NoRoom { needed: 588, limit: 512 }
}

test "of the flags, only QR and the opcode matter to the name servers" {
  bit = each(0..16)
  message = full(flags: 0x8000 ^ (u16(1) << bit))
  expect message.need(:authority, 0) == if bit >= 11 { :required } else { :optional(1) }
}

test "the name servers stay unless there's exactly one question" {
  var sent = Message(1, 0x8180, 512)
  count = each(0..3)
  for _ in 0..count {
    expect sent.add_question(Question { name: Name("w.ex"), kind: kinds.a }) == []
  }

  expect sent.add(:answer, [address("w.ex")], :required) == []
  expect sent.add(:authority, [Record.ns(Name("ex"), 60, Name("n.ex"))], :required) == []
  expect Message.parse(sent.bytes()).need(:authority, 0)
    == if count == 1 { :optional(1) } else { :required }
}

test "name servers take their signatures with them, and the rest of the authority is required" {
  set = [signature("EX", kinds.ns), Record.ns(Name("ex"), 60, Name("n.ex"))]
  others = [signature("other", kinds.ns), address("ex"), signature("ex", kinds.a)]
  var message = received([address("w.ex"), set[1]], set[..] + others, [set[1]])
  expect needs(message, :answer) == [:required, :required]
  expect needs(message, :authority) == [:optional(1), :optional(1), :required, :required, :required]
  expect needs(message, :additional) == [:optional(0)]
  expect message.remove_group(:authority, 0) == [] and message.records(:authority) == others
}

test "a signature only answers a question for signatures" {
  server = Record.ns(Name("ex"), 60, Name("n.ex"))
  (kind, need) = each((kinds.a, Need.required), (kinds.rrsig, Need.optional(1)))
  message = received([signature("w.ex", kinds.a)], [server], [], kind: kind)
  expect needs(message, :authority) == [need]
}

test "a question of type ANY is like any other, so only a record of that type answers it" {
  server = Record.ns(Name("ex"), 60, Name("n.ex"))
  (kind, need) = each((kinds.a, Need.required), (u16(255), Need.optional(1)))
  message = received([Record(Name("w.ex"), kind, 60, [1; 4])], [server], [], kind: 255)
  expect needs(message, :authority) == [need]
}

test "a referral keeps its name servers, even if its alias is of the type asked for" {
  server = Record.ns(Name("shop.ex"), 60, Name("n.shop.ex"))
  (target, need) = each(("w.shop.ex", Need.required), ("w.other", Need.optional(1)))
  message = received([alias("w.ex", target)], [server], [], kind: kinds.cname)
  expect needs(message, :authority) == [need]
}

test "a group that's added after parsing is a new one" {
  var message = received([], [], [address("a"), address("b")])
  for host in 0..4 {
    expect message.add(:additional, [address("c", u8(host))], :optional(0)) == []
  }

  for count in reverse 0..6 {
    expect message.remove_group(:additional, 0) == [] and message.count(:additional) == count
  }
}

// There are few names and types, so sets often have several records.
fn any_name(edit rng: Rng) -> Text {
  names: List<Text> = ["ex", "EX", "n.ex", "N.ex", "nex", "n.other", "."]
  names[rng.below(names.size)]
}

fn any_kind(edit rng: Rng) -> u16 {
  [kinds.a, kinds.aaaa, kinds.ns, kinds.txt, kinds.opt][rng.below(5)]
}

fn any_record(edit rng: Rng) -> Record {
  (owner, kind) = (any_name(edit rng), any_kind(edit rng))
  if rng.below(5) == 0 { return signature(owner, kind) }
  Record(Name(owner), kind, u32(rng.below(100)), [], class: [u16(1), 1, 4][rng.below(3)])
}

// Returns an alias or a signature of one, or now and then a record that only looks like those.
fn any_alias(edit rng: Rng) -> Record {
  (owner, target) = (any_name(edit rng), Name(any_name(edit rng)).wire)
  match rng.below(12) {
    0 | 1 => Record(Name(owner), 39, 60, target)
    2 | 3 => signature(owner, [kinds.cname, 39][rng.below(2)])
    4 => Record(Name(owner), [kinds.cname, kinds.rrsig][rng.below(2)], 60, [])
    5 => Record(Name(owner), kinds.sig, 60, signature(owner, kinds.cname).data)
    6 => any_record(edit rng)
    else => Record(Name(owner), kinds.cname, 60, target)
  }
}

fn set_kind(record: Record) -> u16 {
  if record.kind == kinds.rrsig and record.data.be16(0) is some(signed) {
    signed
  } else {
    record.kind
  }
}

fn are_in_one_set(one: Record, other: Record) -> Bool {
  one.owner.matches(other.owner) and set_kind(one) == set_kind(other) and one.class == other.class
}

fn referral_zone(answer: [Record], authority: [Record]) -> Name? {
  zone = (try authority.first_where(record => record.kind == kinds.ns)).owner
  has_only_aliases = answer.all(record => set_kind(record) is 5 | 39)
  leads_in = answer.any(record => {
    record.kind == kinds.cname
      and record.data_names().any(target => target.is_within(zone))
      and not record.owner.is_within(zone)
  })

  if answer.is_empty() or (has_only_aliases and leads_in) { zone } else { none }
}

test "random records get the groups and needs that the README gives" (seed: u64) {
  var rng = random.new(seed)
  for _ in 0..20 { check_any_message(edit rng) }
}

fn check_any_message(edit rng: Rng) {
  answer = if rng.below(3) == 0 {
    List.filled_by(rng.below(2), _ => any_record(edit rng))
  } else {
    List.filled_by(1 + rng.below(3), _ => any_alias(edit rng))
  }

  authority = List.filled_by(rng.below(4), _ => any_record(edit rng))
  additional = List.filled_by(8, _ => any_record(edit rng))
  asked = [any_kind(edit rng), kinds.cname][rng.below(2)]
  message = received(answer, authority, additional, any_name(edit rng), asked)
  zone = referral_zone(answer, authority)

  expect needs(message, :answer).all(need => need == :required)
  is_answered = zone is none and answer.any(record => record.kind == asked)
  for index, record in authority {
    has_server = authority.any(other => other.kind == kinds.ns and are_in_one_set(other, record))
    expect message.need(:authority, index)
      == if is_answered and has_server { :optional(1) } else { :required }
  }

  for index, record in additional {
    kind = set_kind(record)
    is_glue = (kind == kinds.a or kind == kinds.aaaa)
      and zone is some(name)
      and record.owner.is_within(name)
    expect message.need(:additional, index)
      == if is_glue or kind == kinds.opt { :required } else { :optional(0) }

    var rest = copy message
    expect rest.remove_group(:additional, index) == []
    expect rest.records(:answer) == answer and rest.records(:authority) == authority
    expect rest.records(:additional)
      == additional.filter(other => not are_in_one_set(other, record))
  }
}

fn in_any_case(name: Str, edit rng: Rng) -> Text {
  name.split('.')
    .map(label => if rng.below(3) == 0 { label.upper_ascii() } else { label })
    .join(".")
}

// Returns what a server answers as it follows up to three aliases, the last of them into shop.ex.
fn any_way_into_shop(edit rng: Rng) -> List<Record> {
  var answer = List<Record>()
  steps = rng.below(4)
  for step in 0..steps {
    from = in_any_case("z{step}.ex", edit rng)
    to = in_any_case(if step + 1 < steps { "z{step + 1}.ex" } else { "shop.ex" }, edit rng)
    if rng.below(2) == 0 { answer.push(Record(Name(from), 39, 60, Name(to).wire)) }
    answer.push(alias("w.{from}", "w.{to}"))
  }

  if rng.below(2) == 0 {
    answer += answer.map(record => signature(record.owner.text(), record.kind))
  }

  rng.shuffle(edit answer)
  answer
}

test "no limit costs a referral its glue, however the server came to the zone" (seed: u64) {
  var rng = random.new(seed), servers = List<Record>(), glue = List<Record>()
  for i in 0..1 + rng.below(4) {
    host = in_any_case(if i == 3 { "shop.ex" } else { "n{i}.shop.ex" }, edit rng)
    servers.push(Record.ns(Name(in_any_case("shop.ex", edit rng)), 60, Name(host)))
    glue += [address(host), Record.aaaa(Name(host), 60, [1; 16])]
  }

  servers.push(Record.ns(Name("shop.ex"), 60, Name("n.other")))
  whole = received(any_way_into_shop(edit rng), servers, [address("n.other")] + glue)

  // Only the outside server's address can go, which saves 16 bytes.
  needed = whole.bytes().size - 16
  for limit in 12..whole.bytes().size {
    var message = copy whole
    if limit < needed {
      expect message.set_limit(limit) fails NoRoom { needed, limit }
    } else {
      expect message.set_limit(limit).size == 1 and message.records(:additional) == glue
    }
  }
}
