# Reviews

## 2027-01-09, of 8965ab6
**No bug found.**

### What I tried
All of it went through a separate program that imports the package.
- 20,000 random packets, compressed as another sender might, and a fifth of them over 16,384 bytes. Their needs, and then 350,000 edits and 80,000 replies, agreed byte for byte with a model written from README.md and NOTES.md. That covered brief replies, truncation, OPTs, clients' capitals, tied and extreme priorities, edits of a reply, and the order of each report.
- 100,000 damaged packets. None crashed it, and each that it accepted read the same when it was parsed again.
- 6,000 cuts to a limit over 16,384, against a search of every set of groups. See gap 2.
- Names' text at each limit and with odd escapes, `matches`, `is_within` and `data_names()`.
- Hostile messages of up to 65 KB, 600 lenders below 2,200 other groups, and one group of 100,000 records. The slowest call took 0.3 s.
- README.md's first example, and the demo.

### Gaps for the owner to decide
Each is as README.md or NOTES.md says, so none counts as a bug. I saw each one happen.
1. **A brief reply can be truncated by TCP, where a full one is whole.** This is the first open question in NOTES.md, and a parsed packet is enough to cause it. Take a referral for www.sub.example.com A, with one NS record for sub.example.com, naming ns.sub.example.com. Its additional section has a TXT record for H, 1,030 A records for that server, and 700 A records for H, where H is 60 letters and then .sub.example.com. By TCP with a largest size of 65,535, the reply is whole, in 27,809 bytes. A brief one has only the question, with TC set, and that client has no other way to ask.
2. **Past 16,384 bytes, the most important group can be dropped though there's room for it.** Add these groups of TXT records to the answer, where X and Y are names of 60 letters: X with 100 bytes of data (priority 2), Y with 20 (0), an empty X (2), the root with 16,384 (required), four empty Xs (3), and two empty Ys (1). `set_limit(16_558)` keeps only the empty X and the required record, in 16,479 bytes. Adding the group of priority 3 back then drops nothing, and gives 16,527. In 10 of my 6,000 cuts, more groups would have fitted beside all that were kept. No cut was refused in vain. An earlier ticket accepted this search.
3. **Some referrals lose their glue without TC.** For www.old.example A, let the authority have an NS record for shop.example.com, naming ns.shop.example.com, whose A record is additional. A brief reply leaves that address out, and reports it, in each of these cases:
   - The answer is only a DNAME from old.example to shop.example.com, with no CNAME.
   - The answer is a CNAME to www.shop.example.com, and an NS record for old.example comes first in the authority.
   - The answer is that CNAME and an A record for an unrelated name. Then the NS record goes too.
4. **A brief reply drops addresses that some clients need.** One is a referral's glue from another zone, as for foo.test with the server ns.bar.test. Another is the root servers' addresses, in the answer to a resolver's first question, `. NS`. Both are reported, and TC is clear.
5. **An error can turn into success.** With the flags 0x8180 and an OPT whose time to live is 0x01000000, a message says BADVERS. Make that OPT optional, and reply to OPT 512 with 469 bytes spare: the client gets NOERROR with no answer. The last ticket settled this.
6. **A reply has the message's flags, and not the client's.** A query with opcode 4 and CD set, and RD clear, got the flags 0x81a0: opcode 0, with RD and AD set. A relay that serves several clients from one answer has to call `set_flags` on each reply.
7. **A pointer in an unknown type's data goes stale.** Parse A records for gw.good.example and gw.other.example, and a record of type 65280 with the data `c00c`. After the first is removed, that data leads to gw.other.example. An earlier ticket accepted this.

## 2027-01-09, of 8bb6ee1
**Two bugs found.** The first stops a user from releasing, and the second is minor.

### Bug 1: a program that calls `reply_to` can't be released
Make a program with `stet new DIR tool`, and add this package as README.md says. Delete the starter's src/main.tests, and put this in src/main.stet:
```stet
import dns/backnames { Message }

fn main() {
  query = Message(9, 0x0100, 512)
  reply = Message(1, 0x8180, 512).reply_to(query, :udp, 512)
  Console.print("{reply.message.bytes().size}")
}
```
- **The right answer:** `stet release` builds a program that prints 12. SPEC.md asks for a package that other programs import, and this one only makes documented calls, with no claim or `must` line of its own.
- **What happened:** `release: FAILED: the claim at deps/dns.backnames/core/reply.stet:269 isn't proved.` The search reached its limit on `is_cut_from(reply, omitted, wanted)`, and nothing was built.

It failed in three new projects, one of them built around README.md's example of a reply, with stet 20270105-b000e3838. So did `stet prove --thorough` and `stet release --no-tests`, and copying this package's proofs/found/ into the program didn't help. `stet build` works, and README.md's first example, which makes no reply, is released. The package's own `stet prove --thorough` and `stet release` pass, so the gate doesn't show it.

### Bug 2: a message's memory grows when it's replaced by its truncated reply, again and again
Let `m` and `query` both ask for www.example.com TXT, with a limit of 512 and no records. Repeat this, counting in `i`:
```stet
_ = m.add(:answer, [Record(Name("h{i}.example.com"), 16, 1, List.filled(200, u8(0)))], :required)
m = m.reply_to(query, :udp, 512, spare: 400).message
```
- **The right answer:** each round takes the same memory and time, since `m` has 33 bytes after each. README.md says that a reply can be edited like any other message, and that a message's memory doesn't grow with its edits. With `:optional(0)` in place of `:required`, nothing is truncated, and 200,000 rounds take 0.4 MB and 0.4 s.
- **What happened:** 100,000 rounds took 13 MB and 29 s, and 200,000 took 26 MB and 124 s. The size and the flags were right.

Few users will meet this, since it takes thousands of truncated replies, each made from the one before.

### What else I tried
I looked where the last review didn't, through separate programs that import the package. None of this found a bug.
- **Other people's code.** glibc's resolver compressed 3,000 packets, with the 31 types that have a `Layout` in the Internet class, and read the right names after each of 9,000 removals. Go's dnsmessage read 3,000 edited packets, and wrote the very same bytes.
- **Which packets `parse` accepts.** I cut 12 packets at each length, and set each byte after the flags to each value. All 237,785 had the records, or the error and offset, that a separate reader gave.
- **Long lives.** Three million adds, refused adds or replies to a reply each stayed under 2 MB. Offering 20,000 groups to one message of up to 65,535 bytes took under 6 s.
- **Sharing and hostile clients.** Eight tasks made 20,000 replies from one message, and they matched those made in turn. The slowest of 160 replies that a client's capitals swell took 0.8 s.
- **Other traffic:** an update, a signed wildcard answer, NXDOMAIN after an alias, TSIG, and the cases below.

### More gaps for the owner to decide
I saw each one happen, and none breaks a rule in README.md or NOTES.md.
1. **One client can be sent another's subnet and cookie.** Parse an answer whose OPT has the client subnet 198.51.100.0/24 and a cookie. A query with an OPT and another cookie gets that OPT unchanged. That gives the subnet away, and a client that checks cookies discards the reply (RFC 7873). A relay has to replace the OPT itself.
2. **A parsed TSIG goes into the reply.** It's required, so even a brief reply to an unsigned query has it. Signing in the spare bytes then makes two TSIGs, which RFC 8945 forbids. Adding an OPT to the parsed message also succeeds, and leaves the TSIG no longer last.
3. **A packet that fitted may not fit once it's parsed,** if its sender pointed into a newer type's data. Six SRV records, and six addresses whose owners point at their targets, grew from 460 bytes to 598. A reply in 512 then left out three addresses, and reported them. A zone transfer's message of 65,532 bytes, whose owners point into the NSEC records before them, was refused as needing 68,288. Go reads that packet.
4. **A client can get half of a set.** Parse a packet with an additional A record, and `add` an optional second one for that name. They're two groups, so a tighter limit keeps one and reports the other. It takes `add_to_group` to keep them together.
5. **A client that didn't ask for DNSSEC gets it.** A brief reply to a query with no OPT kept a wildcard answer's NSEC and two RRSIGs, as required records.
6. **Go refuses a name that takes more than ten pointers.** Parse 12 spelled-out A records, for example, a.example, a.a.example and so on. Go reads that packet, but says "too many pointers" of the message's `bytes()`, which are legal.
