# Notes

## Rules that must always hold
1. A tablet outside the palace, such as a copy or a memoir, never changes or moves.
2. A ruler uses only the tablets in the palace and those that an envoy has brought, and orders
   revisions only of those in the palace.
3. The historian uses only the tablets that survive. She never knows what really happened.
4. Whenever she rejects a claim, she cites a conflicting text, or an impossibility in its dates or
   numbers. She never drops a claim in silence.
5. She never believes what her own tablets show to be impossible.
6. She doubts the memoirs exactly when a surviving tablet catches out a surviving memoir, and then
   cites both.
7. Her conclusion never denies what her book says.
8. An inscription or a memoir says what the scribe chose. An edit changes only the part of the draft
   that it names. A strike takes away only that name, leaves the draft alone, and changes nothing if
   it's refused.
9. The tablets shown as never found are exactly those that she didn't have, and nothing gives them
   away before the excavation.
10. Following the hint for a missing part brings that part back.

## Other rules
These add to what SPEC.md and README.md say.

### The desk
- A game has two events in each reign, drawn from three, and always opens with the parade.
- A number is grand if it's over a tenth of the Great Survey's limit. A king judges a new
  inscription with the palace's tablets alone.
- `inflate` takes a number with commas only if it's written as the game prints numbers, like 2,500.
- Only people who have been born can be named, though for any event. The god has no dates.
- A draft with all four parts omitted makes no tablet. In a revision, it smashes the tablet.
- Omitting, inflating or reversing a part that's left out is refused with a hint: `truth` if the
  tablet under revision itself lacks the part, and otherwise `undo`.
- A clerk's receipt gives the true name and number. A foreign annal gives the true name and the
  mishap, and always calls the event a failure.
- A copy is sent when its tablet is first carved. A revision is never sent abroad.
- The end of the input is the same as `quit`, and exits with 0.

### Kings
- No king reads a receipt or an oath.
- A king never asks about an event that you've already answered for. If a tablet that he can read
  contradicts a palace inscription on any other event, he asks a question, though perhaps a graver
  one.
- His orders are for different tablets, and never for the one on which his own claim rests. Each
  asks for something that its tablet doesn't yet say, and an audit quotes the survey's limit.
- `obey` changes only the parts of the draft that the order is about, and carves it. Any wording
  that meets the order will do, unless it newly blames the king. Any other new wording is carved all
  the same, and costs as much as a refusal, which leaves the tablet as it was.
- A recut tablet keeps its first king's closing formula, even if that names a person who was struck.

### Memoirs
- A memoir is cut from the draft on show, at a new event or a revision, and is the next tablet. The
  draft is then shown again.
- A memoir is refused, at no cost, for the first of these that applies: no such city; not at the
  desk; a blank draft; a memoir already made since the last coronation; a price that would leave no
  favour.
- A king may base his claim on a smuggled memoir. It isn't an inscription's copy.
- A memoir that contradicts a palace inscription is the gravest question of all, and he cites the
  lowest-numbered one. There `deny` is free, and `plead` always costs 3. An oath tells of no event.
- A memoir is caught out by the survey or an epitaph that makes it impossible, by a receipt,
  confession or other memoir that contradicts it, or by an oath that names it.
- If none is caught out, the historian trusts memoirs just below receipts and confessions. If any
  is, she trusts them all below recut tablets, but above impossible ones. An impossible memoir comes
  last.
- If she has any memoirs, her book opens by listing them. In doubt, she there cites the
  lowest-numbered memoir that is caught out, and the lowest-numbered tablet that catches it.
- "The memoirs are not to be relied on" is her reason when a doubted memoir loses to a tablet that
  she trusts more. "Nobody lies to a diary" is her reason when a trusted one wins, except over an
  impossible or recut tablet.
- Her conclusion counts memoirs as the scribe's work, like inscriptions. A memoir that is caught out
  counts against the scribe there, even if she rejects none of its words.
- She ignores an oath whose memoir is lost, so she may still have "not found a line" of the
  scribe's.

### Strikes
- The scribe may strike as often as there is favour to pay. The draft is then shown again, and is
  still to be carved.
- A struck tablet reads as if the name had been omitted, and its marks are the reigning king's. One
  that the strike smashes is listed among those struck, and one that's already smashed doesn't
  count.
- The tablet on which the king's claim rests can be struck like any other.
- A strike is refused for the first of these that applies: not one person's name; not at a new
  event; the reigning king's name; no palace inscription to strike it from, as with someone not yet
  born or named only on copies, memoirs and confessions; a price that would leave no favour.

### The historian and the ending
- The survey, confessions, oaths and buried memoirs always survive, and a smuggled memoir is lost
  only with its city. Receipts, epitaphs and the palace's inscriptions may be lost by chance. Every
  tablet but the survey takes its turn at the dice, even one that can't be lost.
- After the excavation, `tablets` shows "never found" for the place of each tablet that she didn't
  find, smashed ones included, and `read` adds "She never found it." to its page.
- To the historian, silence contradicts nothing, and a deed is impossible before the age of 12 or
  after the year of death.
- Of two tablets that she trusts alike, she takes the one with the earlier words, so a copy comes
  before its recut original. She can't date a recutting against a memoir, so there too she takes the
  one that wasn't recut.
- She gives each reason only once in a chapter. If several tablets make one rejected claim, her
  reason is about the one that she trusts most. But if she prefers an impossible memoir, and any of
  them is recut, it's "I know a chisel mark when I see one".
- The epithet counts her beliefs about forty facts: 32 or more right, else 16 or more wrong, else 20
  or more missing, else a muddle. A false belief counts even if a foreigner started it.
- A muddle is called "All true as far as it goes" if no fact is wrong, and else "Partly true and
  partly not". The Great Silence is blamed on the scribe, unless the scribe was dismissed before the
  tenth event reached the desk, and so was "away, counting goats".
