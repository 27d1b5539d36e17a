# Notes

## Open questions about the spec
- The spec doesn't say which tablets are "available" to a ruler. Here they are the palace's, and
  those that foreign envoys bring to the coronation to be read. Envoys never hand theirs over.
- It doesn't say whether the scribe can lose. Here a scribe who runs out of favour is dismissed, and
  the game goes straight on to the historian.

## Rules that must always hold
1. A copy that has left the palace never changes.
2. A ruler uses only the tablets in the palace and those that an envoy has brought, and orders
   revisions only of those in the palace.
3. The historian uses only the tablets that survive. She never knows what really happened.
4. Whenever she rejects a claim, she cites a conflicting text, or an impossibility in its dates or
   numbers. She never drops a claim in silence.
5. She never believes what her own tablets show to be impossible.
6. A tablet says what I chose: each edit changes the one thing that it names.

## Other rules
- A game has two events in each reign, drawn from three, and always opens with the parade.
- Favour starts at 6, and can't go above 10. A draft's effect on it is shown before it's carved.
- A number is grand if it's over a tenth of the Great Survey's limit, and impossible if it's over
  the limit.
- Only people who have been born can be named, though for any event. The god has no dates.
- A draft with all four parts omitted makes no tablet. In a revision, it smashes the tablet.
- A clerk's receipt gives the true name and number. A foreign annal gives the true name and the
  mishap, and always calls the event a failure.
- A copy is sent when its tablet is first carved. A revision is never sent abroad.
- Two of the three cities send envoys to each coronation. A king asks at most one question, never
  about an event that you've already answered for, and gives at most two orders.
- A king never orders a change to the tablet on which his own claim rests.
- `obey` carries out the order on the draft as it stands, and carves it. Any wording that meets the
  order will do, unless it newly blames the king. Any other new wording is carved all the same, and
  costs as much as a refusal.
- A recut tablet keeps its first king's closing formula, and shows who had it recut.
- No king reads a receipt or a confession.
- The scribe can read every tablet, wherever it is, unless it's smashed.
- One city is never found, and some tablets, receipts and epitaphs at home are lost by chance. The
  survey and any confessions always survive.
- To the historian, silence contradicts nothing, and a deed is impossible before the age of 12 or
  after the year of death. She knows dates and limits only from the tablets that she has.
- Of two tablets that she trusts alike, she takes the one with the earlier words, so a copy comes
  before its recut original.
- The epithet counts her beliefs about forty facts: 32 or more right, else 16 or more wrong, else 20
  or more missing, else a muddle. A false belief counts even if a foreigner started it.
- The end of the input is the same as `quit`, and exits with 0.
