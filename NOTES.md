# Notes

## Open questions
None.

## Rules that must always hold
1. After any edit, every name that's left reads exactly as I gave it, down to its capital letters, and the rest of each record is unchanged.
2. Every pointer leads backward, to the start of a name part, within its reach.
3. My message is never larger than its limit.
4. When space runs short, a group is kept or dropped whole, and I'm told of each one that's dropped.
5. An edit never drops a required group, and never sets TC. If the group can't fit, the edit is refused and my message is as it was.
6. Apart from a truncated reply and a brief reply's extras, an optional group is dropped only if it doesn't fit beside the required groups and the more important ones that are kept. It's never dropped if it would make room to drop a less important group, alone or with all below it, and nor is the edit refused.
7. No packet that someone sends me can crash or hang my program.
8. The addresses of servers inside a parsed referral's zone are required, whether or not an alias led there.
9. In every type whose names the package knows, a name reads the same after any edit, or else the packet was refused.
10. A reply that lacks a required group always has TC set, and making a reply sets TC for no other reason.
11. A reply and its spare bytes never exceed the size that the client and I both take.
12. Every record in a reply reads exactly as in my message, apart from what's taken out of an OPT's data. My message stays as it was.
13. A reply is brief only if I ask. Any other reply, and its report, treats the extras like all optional groups.
14. The extras that a brief reply leaves out take no room from its answer.
15. I'm told of every extra group that's left out.
16. A program that uses the package as README.md shows can be released.
17. A reply's OPT never has a cookie or subnet that isn't that client's.
18. No reply is made with another packet's TSIG or SIG(0).
19. Asking for a brief reply never truncates one that would otherwise have all its required groups.

## Other rules
- The format is DNS messages (RFC 1035), so a pointer reaches the first 16,384 bytes and a message has at most 65,535.
- A group is the records that a caller adds in one call, or a set of records in a parsed message.
- A caller may remove one record of a group. "Kept or dropped whole" is about what the package does for lack of space.
- A small group is kept when a more important one is too large.
- With a limit over 16,384, the search for room tries three sets for each group, at the cost that README.md gives. So it can drop a group that would have fitted, or refuse an edit that some set of lenders would allow.
- Endings are shared only if their bytes are equal, so `Example.com` doesn't point to `example.com`. Grouping ignores case.
- The bytes depend only on the header and the records, and not on the edits that led to them.
- Only owners, questions and the data of RFC 1035's types are written with pointers, or pointed to. Pointers in and into the data of the other types that have a `Layout` in core/layout.stet are read, and then spelled out.
- The data of any other type is plain bytes. A packet with a pointer into such data is refused, as is one with a pointer forward, into the header or into the middle of a label.
- A pointer in one of these names is refused, in any class and wherever it leads, even if the data ends after its first byte:
  - A6: the name after the address suffix, if the prefix length is from 1 to 128.
  - IPSECKEY and AMTRELAY: the gateway or relay, if its type is 3. AMTRELAY's top bit isn't part of the type.
  - HIP: every rendezvous server after the key.
- All other data of those four types passes byte for byte, even if a name is cut short or too long. After a name part of an unknown kind, nothing counts as a pointer.
- A packet may point to a name's final zero or to another pointer. The package never writes either.
- A packet is refused if it's cut short, even with the TC flag set, or has bytes after its last record. So is one that would pass 65,535 bytes once it's compressed by these rules.
- A referral has an NS record in its authority section, and its zone is the first such record's owner. Its answer is empty, or else has only CNAME and DNAME records and the RRSIG records that sign those types. One of those CNAMEs then has to lead into the zone from outside: its target is at or below the zone, and its owner isn't, ignoring case.
- A parsed set of NS records in the authority section, with its signatures, is `:optional(1)` if the packet is a response with opcode 0 and exactly one question, its answer has a record of the type asked for, and it isn't a referral. That record may have any name and class, and a signature counts only as an RRSIG. Signatures whose NS records aren't there stay required.
- Only an OPT, a TSIG or a SIG(0) in the additional section counts for a reply. One in another section is an ordinary record.
- If the query has no OPT, mine are taken out before anything else, and the rest of their groups stay. A group that loses its OPT is then ranked and reported by the records that are left. It doesn't stay in a truncated reply, and is an extra if it's optional. If any of those OPTs had an extended response code, the reply is SERVFAIL.
- Each of my OPTs and each of their options is judged alone, and may agree with any of the query's options. So two that agree with the same one both stay. One that's too short to agree is taken out even if the query has the same bytes.
- A reply is truncated where an edit would be refused. It keeps the questions and each required group that holds an OPT, whole. An optional OPT is left out and reported.
- An extra is an optional group in the authority or additional section, of any priority. A brief reply leaves out each one that holds no OPT, before anything is fitted. If it would then be truncated or refused for lack of room, and one that isn't brief would be neither, I get the latter, with its report. Required groups, such as a referral's servers and glue or a negative answer's SOA, aren't extras, and nor is any group in the answer.
- Of a query's header, only the id is used. Its flags aren't looked at, and nor are its records, apart from its OPT's class and options.
- The spare bytes are only kept free as the reply is made. A later edit may use them.
- In a message of over 16,384 bytes, even a removal can need room, and so drop groups or be refused.
- An edit's or a reply's time and memory don't grow with the number of edits and replies that led to the message.
- A dropped group doesn't come back when there's room again. The caller can add it from the report.
- Dropped groups are reported in the message's order.
- Removing a required record or group on purpose is allowed, and isn't reported.
- An edit panics if it's given more than 2^31 records, or about 4 GB of different name parts, at once. No packet is that large.
- A name's text is ASCII with zone-file escapes, though only for dots, backslashes, spaces and unprintable bytes. So `;` and `"` are shown as they are. Other characters are stored as their UTF-8 bytes, with no IDNA conversion.
