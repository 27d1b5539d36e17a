# Notes

## Rules that must always hold
1. A tablet outside the palace, such as a copy or a memoir, never changes or moves.
2. A ruler uses only the tablets in the palace and those that an envoy has brought, and orders
   revisions only of those in the palace.
3. The historian uses only the tablets that survive. She never knows what really happened.
4. Whenever she rejects a claim, she cites a conflicting text, or an impossibility in its dates or
   numbers. She never drops a claim in silence.
5. She never believes what her own tablets show to be impossible.
6. She doubts the memoirs exactly when a surviving tablet catches out a surviving memoir, and then
   cites both.
7. Her conclusion never denies what her book says.
8. An inscription or a memoir says what the scribe chose. An edit changes only the part of the draft
   that it names. A strike takes away only that name, leaves the draft alone, and changes nothing if
   it's refused.
9. The tablets shown as never found are exactly those that she didn't have, and nothing gives them
   away before the excavation.
10. Following the hint for a missing part brings that part back.

## Other rules
- A game has two events in each reign, drawn from three, and always opens with the parade.
- Favour starts at 6, and can't go above 10. A draft's effect on it is shown before it's carved.
  A scribe who runs out is dismissed, and the game goes straight on to the historian.
- A number is grand if it's over a tenth of the Great Survey's limit, and impossible if it's over
  the limit.
- `inflate` takes a number with commas only if it's written as the game prints numbers, like 2,500.
- Only people who have been born can be named, though for any event. The god has no dates.
- A draft with all four parts omitted makes no tablet. In a revision, it smashes the tablet.
- Omitting, inflating or reversing a part that's left out is refused with a hint: `truth` if the
  tablet under revision itself lacks the part, and otherwise `undo`.
- A clerk's receipt gives the true name and number. A foreign annal gives the true name and the
  mishap, and always calls the event a failure.
- A copy is sent when its tablet is first carved. A revision is never sent abroad.
- Two of the three cities send envoys to each coronation. A king asks at most one question, never
  about an event that you've already answered for, and gives at most two orders.
- A king never orders a change to the tablet on which his own claim rests.
- `obey` carries out the order on the draft as it stands, and carves it. Any wording that meets the
  order will do, unless it newly blames the king. Any other new wording is carved all the same, and
  costs as much as a refusal.
- A recut tablet keeps its first king's closing formula, and shows who had it recut.
- No king reads a receipt, a confession, an oath or a buried memoir.
- The scribe can read every tablet, wherever it is, unless it's smashed.
- After the excavation, `tablets` shows "never found" for the place of each tablet that she didn't
  find, smashed ones included, and `read` adds "She never found it." to its page.
- One city is never found, and some tablets, receipts and epitaphs at home are lost by chance. The
  survey, confessions, oaths and buried memoirs always survive, and a smuggled memoir is lost only
  with its city. Every tablet but the survey takes its turn at the dice, even one that can't be lost.
- To the historian, silence contradicts nothing, and a deed is impossible before the age of 12 or
  after the year of death. She knows dates and limits only from the tablets that she has.
- Of two tablets that she trusts alike, she takes the one with the earlier words, so a copy comes
  before its recut original. She can't date a recutting against a memoir, so there too she takes the
  one that wasn't recut.
- The epithet counts her beliefs about forty facts: 32 or more right, else 16 or more wrong, else 20
  or more missing, else a muddle. A false belief counts even if a foreigner started it.
- A muddle is called "All true as far as it goes" if no fact is wrong, and else "Partly true and
  partly not". The Great Silence is blamed on the scribe, unless the scribe was dismissed before the
  tenth event reached the desk, and so was "away, counting goats".
- The end of the input is the same as `quit`, and exits with 0.

### Memoirs
- At a new event or a revision, `bury` (3 favour) or `smuggle CITY` (1) cuts the draft on show as the
  next tablet. The draft is then shown again, and is still to be carved.
- A memoir is refused, at no cost, for the first of these that applies: no such city; not at the desk;
  a blank draft; a memoir already made since the last coronation; a price that would leave no favour.
- A smuggled memoir comes with its city's envoys, and a king may base his claim on it. He never
  orders it revised, and it isn't an inscription's copy.
- A memoir that contradicts a palace inscription is the gravest question of all, and he cites the
  lowest-numbered one. `deny` is free, but files an oath in the temple that this memoir is a forgery.
  `plead` always costs 3, and `confess` is as for any question. An oath tells of no event.
- A memoir is caught out by the survey or an epitaph that makes it impossible, by a receipt,
  confession or other memoir that contradicts it, or by an oath that names it. Both have to survive.
- If none is caught out, the historian trusts memoirs just below receipts and confessions. If any is,
  she trusts them all below recut tablets, but above impossible ones. An impossible memoir comes last.
- If she has any memoirs, her book opens by listing them. In doubt, she there cites the
  lowest-numbered memoir that is caught out, and the lowest-numbered tablet that catches it.
- "The memoirs are not to be relied on" is her reason when a doubted memoir loses to a tablet that
  she trusts more. "Nobody lies to a diary" is her reason when a trusted one wins, except over an
  impossible or recut tablet. If several tablets make one rejected claim, her reason is about the one
  that she trusts most.
- When she prefers an impossible memoir, and any tablet in that rejection is recut, her reason is
  "I know a chisel mark when I see one". She gives each reason only once in a chapter.
- Her conclusion counts memoirs as the scribe's work, like inscriptions. A memoir that is caught out
  counts against the scribe there, even if she rejects none of its words.
- She ignores an oath whose memoir is lost, so she may still have "not found a line" of the scribe's.

### Strikes
- At a new event, `strike NAME` takes that name off every inscription in the palace, for 1 favour
  however many there are. The draft is then shown again, unchanged, and is still to be carved. The
  scribe may strike as often as there is favour to pay.
- It never reaches a copy, a memoir or a confession. If the name is only on those, "You find nothing
  to strike."
- A struck tablet reads as if the name had been omitted, and counts as recut under the reigning king.
  Its closing formula stays, even if that names the same person. One with no part left is smashed
  instead, and is listed among those struck. One that's already smashed doesn't count.
- The tablet on which the king's claim rests can be struck like any other.
- A strike is refused, at no cost, for the first of these that applies: not one person's name; not at
  a new event; the reigning king's name; no tablet to strike it from, as with someone not yet born; a
  price that would leave no favour.
