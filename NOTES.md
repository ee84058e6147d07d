# Notes

## Open questions
None.

## Rules that must always hold
1. After any edit, every name that's left reads exactly as I gave it, down to its capital letters, and the rest of each record is unchanged. That's so in every type whose names the package knows, or else the packet was refused.
2. Every pointer leads backward, to the start of a name part, within its reach.
3. My message is never larger than its limit, and a reply and its spare bytes never exceed the size that the client and I both take.
4. A group is kept or dropped whole, and I'm told of each one that's dropped, whether for lack of space or as a brief reply's extra.
5. A required group is never silently dropped. An edit that has no room for one is refused, and my message is as it was. A reply that lacks one has TC set, and the package sets TC for no other reason.
6. Apart from a truncated reply and a brief reply's extras, an optional group is dropped only if it doesn't fit beside the required groups and the more important ones that are kept. It's never dropped if it would make room to drop a less important group, alone or with all below it, and nor is the edit refused.
7. No packet that someone sends me can crash or hang my program.
8. The addresses of servers inside a parsed referral's zone are required, whether or not an alias led there.
9. Every record in a reply reads exactly as in my message, apart from what's taken out of an OPT's data. My message stays as it was.
10. A reply is brief only if I ask. The extras that it leaves out take no room from its answer, and asking never truncates a reply that would otherwise have all its required groups.
11. A reply never has a cookie or subnet in its OPT that isn't that client's, or another packet's TSIG or SIG(0).
12. A program that uses the package as README.md shows can be released.

## Other rules
### Names and pointers
- Endings are shared only if their bytes are equal, so `Example.com` doesn't point to `example.com`.
- Only owners, questions and the data of RFC 1035's types are written with pointers, or pointed to. Pointers in and into the data of the other types that have a `Layout` in core/layout.stet are read, and then spelled out.
- A name's text is ASCII with zone-file escapes, though only for dots, backslashes, spaces and unprintable bytes. So `;` and `"` are shown as they are. Other characters are stored as their UTF-8 bytes, with no IDNA conversion.

### Parsing
- A packet may point to a name's final zero or to another pointer. The package never writes either.
- A packet is refused if it has a pointer forward, into the header, into the middle of a label or into data that's plain bytes.
- A packet is refused if it's cut short, even with the TC flag set, or has bytes after its last record. So is one that would pass 65,535 bytes once it's compressed by these rules.
- These are the names that may have no pointer, in any class and wherever it leads, even if the data ends after its first byte:
  - A6: the name after the address suffix, if the prefix length is from 1 to 128.
  - IPSECKEY and AMTRELAY: the gateway or relay, if its type is 3. AMTRELAY's top bit isn't part of the type.
  - HIP: every rendezvous server after the key.
- Those four types' data is accepted even if a name in it is cut short or too long. After a name part of an unknown kind, nothing counts as a pointer.
- Records are sorted into groups without regard to the case of their names.
- A referral has an NS record in its authority section, and its zone is the first such record's owner. Its answer is empty, or else has only CNAME and DNAME records and the RRSIG records that sign those types. One of those CNAMEs then has to lead into the zone from outside: its target is at or below the zone, and its owner isn't, ignoring case.
- The answer that makes a set of NS records optional may have any name and class, and a signature counts there only as an RRSIG. Signatures whose NS records aren't there stay required.

### Edits
- A caller may remove any record or group on purpose, even a required one or part of a group, and that isn't reported.
- In a message of over 16,384 bytes, even a removal can need room, and so drop groups or be refused.
- A dropped group doesn't come back when there's room again. The caller can add it from the report.
- An edit's or a reply's time doesn't grow with the number of edits and replies that led to the message.
- An edit panics if it's given more than 2^31 records, or about 4 GB of different name parts, at once. No packet is that large.

### Replies
- Of a query's header, only the id is used. Its flags aren't looked at, and nor are its records, apart from its OPT's class and options.
- If the query has no OPT, mine are taken out before anything else, and the rest of their groups stay. Such a group is then ranked and reported by the records that are left, as if it had never held an OPT.
- Each of my OPTs and each of their options is judged alone, and may agree with any of the query's options. So two that agree with the same one both stay. One that's too short to agree is taken out even if the query has the same bytes.
- The spare bytes are only kept free as the reply is made. A later edit may use them.
