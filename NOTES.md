# Notes

## Open questions about the spec
- The spec doesn't say which tablets are "available" to a ruler. Here they are the palace's, and
  those that foreign envoys bring to the coronation to be read. Envoys never hand theirs over.
- It doesn't say whether the scribe can lose. Here a scribe who runs out of favour is dismissed, and
  the game goes straight on to the historian.

## Rules that must always hold
1. A copy that has left the palace never changes.
2. A ruler uses only the tablets in the palace and those that an envoy has brought, and orders
   revisions only of those in the palace.
3. The historian uses only the tablets that survive. She never knows what really happened.
4. Whenever she rejects a claim, she cites a conflicting text, or an impossibility in its dates or
   numbers. She never drops a claim in silence.
5. She never believes what her own tablets show to be impossible.
6. A tablet says what I chose: each edit changes the one thing that it names.
