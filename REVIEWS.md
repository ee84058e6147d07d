# Reviews

## 2027-01-09, of 8965ab6
**No bug found.**

### What I tried
All of it went through a separate program that imports the package.
- 20,000 random packets, compressed as another sender might, and a fifth of them over 16,384 bytes. Their needs, and then 350,000 edits and 80,000 replies, agreed byte for byte with a model written from README.md and NOTES.md. That covered brief replies, truncation, OPTs, clients' capitals, tied and extreme priorities, edits of a reply, and the order of each report.
- 100,000 damaged packets. None crashed it, and each that it accepted read the same when it was parsed again.
- 6,000 cuts to a limit over 16,384, against a search of every set of groups. See gap 2.
- Names' text at each limit and with odd escapes, `matches`, `is_within` and `data_names()`.
- Hostile messages of up to 65 KB, 600 lenders below 2,200 other groups, and one group of 100,000 records. The slowest call took 0.3 s.
- README.md's first example, and the demo.

### Gaps for the owner to decide
Each is as README.md or NOTES.md says, so none counts as a bug. I saw each one happen.
1. **A brief reply can be truncated by TCP, where a full one is whole.** This is the first open question in NOTES.md, and a parsed packet is enough to cause it. Take a referral for www.sub.example.com A, with one NS record for sub.example.com, naming ns.sub.example.com. Its additional section has a TXT record for H, 1,030 A records for that server, and 700 A records for H, where H is 60 letters and then .sub.example.com. By TCP with a largest size of 65,535, the reply is whole, in 27,809 bytes. A brief one has only the question, with TC set, and that client has no other way to ask.
2. **Past 16,384 bytes, the most important group can be dropped though there's room for it.** Add these groups of TXT records to the answer, where X and Y are names of 60 letters: X with 100 bytes of data (priority 2), Y with 20 (0), an empty X (2), the root with 16,384 (required), four empty Xs (3), and two empty Ys (1). `set_limit(16_558)` keeps only the empty X and the required record, in 16,479 bytes. Adding the group of priority 3 back then drops nothing, and gives 16,527. In 10 of my 6,000 cuts, more groups would have fitted beside all that were kept. No cut was refused in vain. An earlier ticket accepted this search.
3. **Some referrals lose their glue without TC.** For www.old.example A, let the authority have an NS record for shop.example.com, naming ns.shop.example.com, whose A record is additional. A brief reply leaves that address out, and reports it, in each of these cases:
   - The answer is only a DNAME from old.example to shop.example.com, with no CNAME.
   - The answer is a CNAME to www.shop.example.com, and an NS record for old.example comes first in the authority.
   - The answer is that CNAME and an A record for an unrelated name. Then the NS record goes too.
4. **A brief reply drops addresses that some clients need.** One is a referral's glue from another zone, as for foo.test with the server ns.bar.test. Another is the root servers' addresses, in the answer to a resolver's first question, `. NS`. Both are reported, and TC is clear.
5. **An error can turn into success.** With the flags 0x8180 and an OPT whose time to live is 0x01000000, a message says BADVERS. Make that OPT optional, and reply to OPT 512 with 469 bytes spare: the client gets NOERROR with no answer. The last ticket settled this.
6. **A reply has the message's flags, and not the client's.** A query with opcode 4 and CD set, and RD clear, got the flags 0x81a0: opcode 0, with RD and AD set. A relay that serves several clients from one answer has to call `set_flags` on each reply.
7. **A pointer in an unknown type's data goes stale.** Parse A records for gw.good.example and gw.other.example, and a record of type 65280 with the data `c00c`. After the first is removed, that data leads to gw.other.example. An earlier ticket accepted this.
