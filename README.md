# backnames
This package builds, parses and edits DNS messages (RFC 1035) inside a size limit. It's for relays, caches and servers that have to change an answer and then fit it to each client.

A name in a DNS message can finish with a pointer to an earlier ending, so removing one record can destroy bytes that others rely on. The package hands such an ending to its next user, and keeps the message ready to send after every edit. When space runs short, it drops optional groups of records by priority, and tells you which.

Add it to a program with `stet add PATH/TO/THIS/FOLDER dns/backnames`.

## A relay from start to end
This program parses a server's answer, hides the alias in it, and replies to a client. Its last two functions stand in for the network, and show how to build a message.

```stet
import dns/backnames { Message, Name, Question, Record }
import dns/backnames/kinds

fn main() {
  var answer = Message.parse(packet_from_server())

  // Remove the alias, and give the address the name that was asked for. Later names pointed into
  // the alias, and they still read the same. Every edit returns the groups that it had to drop.
  var dropped = answer.remove(:answer, 0)
  dropped += answer.rename(:answer, 0, Name("www.example.com"))
  Console.print("the edits dropped {dropped.size} groups")

  // This client didn't say that it takes more than 512 bytes, so the long text has no room.
  query = Message.parse(packet_from_client())
  reply = answer.reply_to(query, :udp, largest: 1232)
  for group in reply.left_out { Console.print("left out {group.records[0].owner}") }

  packet = reply.message.bytes()
  Console.print("{packet.size} bytes to send, with the id {reply.message.id()}")
}

fn packet_from_server() -> List<u8> {
  www = Name("www.example.com")
  host = Name("host.example.net")
  server = Record.ns(Name("example.net"), 300, Name("ns.example.net"))
  long_text = Record(Name("info.example.net"), kinds.txt, 300, List.filled(500, u8(0)))

  // Nothing here is optional, so nothing can be dropped.
  var message = Message(id: 1, flags: 0x8180, limit: 1232)
  _ = message.add_question(Question { name: www, kind: kinds.a })
  _ = message.add(:answer, [Record.cname(www, 300, host)], :required)
  _ = message.add(:answer, [Record.a(host, 300, [192, 0, 2, 1])], :required)
  _ = message.add(:authority, [server], :required)
  _ = message.add(:additional, [long_text], :required)
  message.bytes()
}

fn packet_from_client() -> List<u8> {
  var query = Message(id: 9, flags: 0x0100, limit: 512)
  _ = query.add_question(Question { name: Name("www.example.com"), kind: kinds.a })
  query.bytes()
}
```
It prints these lines:
```text
the edits dropped 0 groups
left out info.example.net
77 bytes to send, with the id 9
```
This program ends if a call fails. A real relay catches the failure, since a packet may be malformed, or a query may be for something else. To watch the pointers change after each edit, run the demo with `stet build demo/main.stet -o tmp/demo && tmp/demo`.

## Groups, and what happens when space runs short
Records are kept or dropped in groups. The records that you add in one call are a group, and so is each set of records in a parsed message. A group's need is either `:required` or `:optional(priority)`, and a higher priority is more important.

**When an edit doesn't fit,** the required groups stay. Then each optional group is kept if it still fits, from the highest priority down, and in the message's order within a priority. So a small group can stay when a more important one is too large. The edit returns a `LeftOut` for each of the others, with its records, in the message's order. That may include the group that was just added. If the required groups don't fit, the edit fails with `NoRoom` and changes nothing.

**A packet doesn't mark groups or needs, so `parse` chooses them.** A group is the records with one section, name, type and class, with their RRSIG signatures. You can change any group's need with `set_need`.
- A group in the additional section is `:optional(0)`, except for OPT, SIG, TKEY and TSIG records and the addresses inside a referral's zone.
- A set of NS records in the authority section is `:optional(1)` if the packet is a standard response to one question, has an answer of the type asked for, and isn't a referral.
- All the other groups are required.

A referral has NS records in its authority section. It has either no answer, or only aliases and their signatures, with a CNAME that leads into the zone from outside. NOTES.md has the exact rule.

## Calls
A record is named by its section (`:answer`, `:authority` or `:additional`) and its index there. Indexes shift when an earlier record is inserted, removed or dropped. An edit with an index outside its section fails with `BadIndex`.

| Call on a Message | What it does |
|-|-|
| `Message(id, flags, limit)` | Makes an empty one. The limit is from 12 to 65,535 bytes, and `Limit.of(n)` checks one that came from outside. |
| `Message.parse(packet)` | Reads one, with a limit of 65,535, or fails with `Malformed` or `NoRoom`. |
| `add(section, records, need)`, `insert(section, index, records, need)` | Adds records as one group, whose need is `:required` or `:optional(priority)`. |
| `add_to_group(section, index, record)` | Adds a record after another, in its group. |
| `remove(section, index)`, `remove_group(section, index)` | Removes one record, or its whole group. |
| `rename(section, index, owner)`, `replace(section, index, record)` | Changes one record's owner, or all of it. It stays in its group. |
| `add_question(question)`, `rename_question(index, name)` | Questions are always required. |
| `set_limit(limit)` | Changes the limit. |
| `reply_to(query, transport, largest, spare, brief)` | Returns a new message for one client, and the groups that it lacks. |
| `set_need(section, index, need)`, `set_id(id)`, `set_flags(flags)` | These take no space, so they return nothing. |
| `bytes()`, `limit()`, `id()`, `flags()`, `questions()`, `count(section)`, `records(section)` | Read the message. |
| `record(section, index)`, `kind(section, index)`, `need(section, index)` | Read one record, or return none. |

`Record(owner, kind, ttl, data)` makes a record of any type from its wire data, with names spelled out, as in `Name("a.b").wire`. `Record.a`, `aaaa`, `ns`, `cname` and `mx` are short forms, and `data_names()` returns the names in a record's data.

## A reply for one client
`answer.reply_to(query, transport, largest)` returns a new message, which has the query's id and questions, with the client's capital letters. It can be edited like any other message. `answer` stays as it was, and its own limit plays no part.
- **The reply's limit is the size that both sides take.** By `:tcp` that's `largest`. By `:udp` it's the smaller of that and the size that the query's OPT record gives as its class, which counts as 512 if it's less or there's no OPT. Pass `spare` to leave that many bytes free for a signature.
- **Optional groups are left out as an edit would drop them,** with a limit of the size less the spare bytes.
- **Where that edit would be refused, the reply is truncated.** It has the TC flag set, and only the questions and any required group that holds an OPT. If even that is too large, the call fails with `NoRoom`, whose `needed` counts the spare bytes. Nothing else in the package sets TC, and one that `answer` has stays set.
- **`left_out` has an `Omitted` for each group that's missing,** with its section, its need and its records, in the message's order.
- **A bad query fails with `BadQuery`.** That's `other_questions` unless it has the answer's questions, in order and ignoring case, and otherwise `several_opts` if it has more than one OPT.

### Brief replies
With `brief: true`, the extras are left out first, by UDP or TCP and even if they'd fit. An extra is an optional group in the authority or additional section, such as the name servers beside an answer and their addresses. A group that still holds an OPT is treated as in any reply. What's left is fitted, truncated or refused as above. The extras are reported like any other missing group, and leaving them out doesn't itself set TC.

### OPT records
Only an OPT in the additional section counts, in either message, and none is ever added.
- **A client that sent no OPT gets none,** and that isn't reported. If one that's taken out had an extended response code, the reply is SERVFAIL.
- **A client gets only its own cookie and subnet.** Those options of your OPT stay only if the query's OPT has one with the same code that agrees. Two cookies (code 10) agree if both have at least 8 bytes of data, and the first 8 are equal. Two client subnets (code 8) agree if both have at least 4, and they're equal apart from the fourth, the scope. The others with those codes are taken out before anything is fitted or reported, and so are any last bytes that aren't a whole option, which in the query are ignored. That isn't reported and doesn't set TC. The rest of the OPT keeps its bytes and order.
- **An optional OPT can be left out for lack of room.** Its extended response code is then lost. The report tells you, and the reply isn't SERVFAIL.

## Rarer cases
### Signed messages
Parsing and editing compress the names afresh, so check a TSIG or SIG(0) signature on the original packet, and sign last.

`reply_to` fails with `Signed` if the message's additional section has a TSIG, or a SIG whose data begins with two zero bytes, whatever its need. That record signs another packet, so check it and remove it first. A bad query is named before this, and lack of room after it. You can still sign the finished reply.

### Messages of over 16,384 bytes
A pointer only reaches the first 16,384 bytes. A group that stands there can lend a name to many records beyond it, and the message is then larger without that group.

So with a limit over 16,384, an edit first looks for room from the least important group up, and a lesser group may stay because it lends a name. Trying every set of groups would take too long, so it tries three for each group, and can miss a set that fits.

A brief reply can also need more room because an extra lent it a name. Where a brief reply would be truncated or refused for lack of room, and one that isn't brief would be neither, you get the latter, with its report.

### Questions of type ANY
A question of type ANY gets no special treatment. So `parse` makes the name servers beside its answer required, unless a record in that answer has the type 255.

### Data that's passed on as plain bytes
The data of a type that the package doesn't know is plain bytes, and `data_names()` finds no names in it. A pointer in such data can't be kept right. It isn't noticed, and may lead somewhere else once the message is parsed or edited.

The data of A6, IPSECKEY, HIP and AMTRELAY records is plain bytes too, but their standards forbid a pointer in their names. `parse` refuses one there as `bad_pointer`, and `Record(…)` refuses it as `bad_data`.

## What's proved
These hold for every message, whether it was built, parsed or made as a reply, after any edits. Most of the claims are on the calls in backnames.stet, and the words that they use are defined in specs/.

### Names
- **Names read back.** A separate, slow reader finds exactly the message's questions and records in `bytes()`: each name down to its capital letters, and each type, class, time to live and byte of data. `questions()`, `records()`, `id()`, `flags()` and the other calls that read a message agree with it.
- **Every pointer leads backward,** to the start of a part of an earlier name.
- **`parse` reads a packet as its pointers say.** If it accepts one, the message has the packet's id, flags, questions and records.
- **No A6, IPSECKEY, HIP or AMTRELAY record has a pointer in one of its names,** whether it came from `parse` or from `Record(…)`.

These don't cover a name or a pointer in the data of a type that the package doesn't know. That data is only proved to keep its bytes.

### Edits
One optional group is more important than another if it has a higher priority, or has the same one and begins earlier.
- **Each edit makes just the change that it's asked for,** apart from the groups that it drops. After the header, the bytes depend only on the questions and records, and not on the edits that led to them.
- **A message is never larger than its limit.**
- **An edit keeps or drops groups whole, and never drops a required one.** It returns each dropped group once, with its section, its priority and all its records, and returns no other.
- **Nothing is dropped if everything fits.** A group is dropped only if it doesn't fit beside the required groups and the more important ones that are kept.
- **Lesser groups go first.** If dropping one optional group would make room, alone or with all the less important ones, then the edit isn't refused and drops nothing more important than that group.
- **Adding an optional group is never refused for lack of room,** and never drops a group of a higher priority.
- **An edit is refused only for a bad index, or if the required groups alone don't fit.** It then leaves the bytes, the limit, the groups and their needs as they were.

With a limit over 16,384, these rules can miss room. An edit or a reply may drop even its most important optional group, or lack room altogether, where keeping a lesser group that lends a name would have made it fit.

### Replies
An OPT that's taken out for a client that sent none doesn't count as missing here. One that stays is measured and reported with just the options that the client may get.
- **A reply and its spare bytes never exceed the size that both sides take,** which is its limit.
- **It has the query's id and questions.** Each of its records is the message's, with the same group and need, apart from an OPT's options.
- **Its OPT has no cookie or subnet that doesn't agree with one of the query's.** It has all the other whole options, with their bytes and in their order, and nothing else.
- **It keeps groups by the rules for an edit, or else is truncated.** It's truncated only if the required groups don't fit, and refused for lack of room only if the truncated reply doesn't either.
- **It has TC set exactly if a required group is missing, or the message had TC set.** The other flags are the message's, apart from SERVFAIL as above.
- **Each missing group is reported once,** with its section, its need and its records, and no other is.
- **A brief reply has no extra, apart from a group that holds an OPT.** The rest is fitted as if the extras had never been there, so the reply has all of it if it fits on its own. The one exception is where the required groups don't fit on their own. It may then keep groups by the rules for a reply that isn't brief.
- **A brief reply is truncated or refused only where the rules for one that isn't brief allow that too.** So it has every required group if all the groups would fit, or if it would make room to drop one optional group, alone or with all the less important ones.
- **A query fails with `BadQuery` exactly if it has other questions or several OPTs.** If both are true, the reason is `other_questions`.
- **No reply is made with a TSIG or a SIG(0) in its additional section.** The call fails with `Signed` exactly if the message has one there and the query is good.

### Crashes and hangs
- **No packet can crash `parse` or make it loop forever.**
- **Reading, editing and replying never loop forever, and can crash in only one way.** A reply, or an edit that adds a record or a name, may reach the panic `too_much`, which is described below.
- **No input can crash `Name(text)`, `Name.from_wire`, `Record(…)`, `data_names()`, or comparing and printing names.** That the first three always end is only tested.

The proofs assume that memory doesn't run out, and don't say how long a call takes. They also assume that each argument is in its type's range. Passing a limit or a `largest` outside 12 to 65,535 panics in the caller, so check it with `Limit.of(n)`.

## What's only tested
- **`parse` accepts the right packets,** and gives the right reason for the others. The proofs would allow it to refuse them all.
- **`parse` gives records the right groups and needs,** so that a referral's glue is required and the name servers beside an answer are optional. The proofs take those groups as given.
- **The package knows where the names are in the data of types outside RFC 1035.** The parser and its claim share one table for that, in core/layout.stet. For A6, IPSECKEY, HIP and AMTRELAY, the claim takes the names' places from specs/forbidden.stet.
- **The helpers for names and records give the right answers.** Those are `Name(text)`, a name's text, `matches`, `is_within`, `data_names()`, and `Record.a` and the other short forms. The proofs start from a name's and a record's wire bytes.
- **A group that lends a name stays when several more important ones have to go.**
- **A reply makes the very choice that an edit would,** where the proved rules allow more than one. Likewise, a brief reply that needs an extra is the very reply that you'd get without `brief`, and so is never truncated where that one isn't.
- **Groups are reported in the message's order,** and a `BadIndex` has the right numbers.
- **A message's memory doesn't grow with its edits,** even those that are far too large for it, or when it's replaced by its own reply.
- **Ordinary edits and replies don't reach the panic `too_much`.** It's meant for gigabytes of records in one call, or 2^63 added groups, but the proofs would allow it at any time.
- **A program that adds the package can be released,** and the example above prints what's shown.

The slow reader and writer in the claims never run. So the tests also compare random edits and replies, byte for byte, with another plain writer and reader, both in small messages and across the end of a pointer's reach.

## Speed
An edit rewrites the message only from the record that it changes, unless it has to drop groups. These times are from one core of a development machine: `stet build bench/main.stet -o tmp/bench && tmp/bench`.

| Message | Build | Parse | Remove the first record | Cut by a fifth |
|-|-|-|-|-|
| 20 records, 487 bytes | 2.1 µs | 1.4 µs | 0.3 µs | 1.7 µs |
| 1,680 records, 41 KB | 290 µs | 130 µs | 20 µs | 5 ms |

A reply to those two takes 0.6 µs and 160 µs if everything fits. If not, it takes a little longer than the cut. A brief reply that reports every record takes 3 µs and 200 µs.

With a limit over 16,384, choosing what to drop can take time in proportion to the groups times the records. The slowest of the benchmark's hostile messages takes 0.7 s. With a smaller limit, each record is measured only once while choosing.

## Changing the package
The public calls and their claims are in backnames.stet, and the code behind them is in core/. Edits begin in core/buffer.stet, parsing in core/reader.stet and replies in core/reply.stet. specs/ defines the words that the claims use, proofs/ has the longer proofs, and tests/ has a file for each subject. NOTES.md has the rules that must always hold, and the finer points that this page leaves out.

Run slow/release.sh after a change, since `stet test` doesn't. A user's release proves the claims again, without anything saved in proofs/found/. So no proof here should need a long search, and some keep steps that `stet prove --prune` would remove.
