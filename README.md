# backnames
Builds and edits DNS messages, whose names share their endings through backward pointers.
