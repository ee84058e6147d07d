# Notes

## Open questions about the spec
- **Which format?** The spec describes DNS without naming it. The package uses DNS messages (RFC 1035), so a pointer reaches the first 16,384 bytes and a message has at most 65,535.
- **What is a group?** The records that a caller adds in one call. In a message that was parsed, it's the records with one section, name, type and class, with their signatures.
- **May a caller remove one record of a group?** Yes, since the spec's relay does. "Kept or dropped whole" is taken to be about what the package does for lack of space.
- **Is a small group kept when a more important one is too large?** Yes. Dropping it too would gain nothing.

## Rules that must always hold
1. After any edit, every name that's left reads exactly as I gave it, down to its capital letters, and the rest of each record is unchanged.
2. Every pointer leads backward, to the start of a name part, within its reach.
3. My message is never larger than its limit.
4. When space runs short, a group is kept or dropped whole, and I'm told of each one that's dropped.
5. A required group is never dropped. If it can't fit, the edit is refused and my message is as it was.
6. An optional group is dropped only if it doesn't fit beside the required groups and the more important ones that are kept.
7. No packet that someone sends me can crash or hang my program.
