# Scribe to Five Kings

You are the only person in Ummara who can spell, and the great victory parade was really a retreat.
For each of ten embarrassing events, choose what to omit, inflate, reverse or credit to someone
else, and the game composes the inscription. Each new king bases a claim on the old tablets, asks
you about one of them, and orders revisions, while the copies abroad stay as they were. At last a
historian compares what survives, and you see how near she came.

## Playing

    stet build
    tmp/main              # a new game
    tmp/main --seed 1     # game 1, which has the same events every time

The game reads and prints whole lines, and `help` lists its commands. It isn't saved. In game 1,
type `reverse`, `inflate 100` and `omit mishap`, each on its own line, and the retreat becomes:

      | In the year 103 of the City, Ashmu the Immense, Bull of Both Rivers,
      | went out to the Reed Ford against four thousand seven hundred spearmen,
      | and scattered them like chaff, and came home in a great parade. Thus
      | says King Ashmu. Whoever alters these words, may his beer be warm for
      | ever.

Then `carve` it. Flattery earns favour, and with none left you are sent to count goats. Spend what
you can spare on getting the truth to the historian, on lies that she will swallow, or on silence.

Once in each reign you can go behind the king's back, and keep the draft as a secret memoir. `bury`
costs 3 favour, and no king will find it. `smuggle CITY` costs 1, but that city's envoys may bring
it to a coronation. The historian believes a memoir over any inscription, true or not, unless she
catches one of them out. Then she doubts them all.

A name that suits one king can ruin you under the next. At a new event, `strike NAME` chisels it off
all your inscriptions in the palace, for 1 favour. They then count as recut, and one that had only
the name is smashed. Copies, memoirs and confessions keep the name.

Once her book is out, `read N` checks her sources, and `tablets` shows which ones she never found.

## What's proved

These are about the tablets and findings that the game holds, and stop short of the words on the
screen. The rules for a command say what it does once the game takes it up. That the game takes it
up at the right prompts is only tested.

**Tablets**
- A tablet that is outside the palace never changes, whatever is typed.
- Omitting, inflating, reversing or crediting changes that one part of a draft, and no other.
  `obey` changes only the parts that the order is about.
- A new tablet, and its copy if one is due, say what the draft said when you carved it.
- A recut tablet says what you chose, keeps its first king, and records who had it recut. `refuse`
  leaves it as it was, and a revision changes no other tablet, and makes none but a memoir.
- A confession swears to what really happened in the event that you were asked about.
- A memoir says what the draft on show said, goes where you sent it, and never changes or moves.
  It costs 3 favour to bury and 1 to smuggle. At a new event or a revision, it's refused exactly
  when the draft is blank, you've made one since the last coronation, or it would leave you no
  favour. A refusal costs nothing.
- Denying a memoir files an oath in the temple that names it.
- A strike takes the name off every inscription in the palace that has it, and changes no other
  part and no other tablet. Each keeps its first king and counts as recut under the reigning one, or
  is smashed if the name was all that it had.
- A strike costs 1 favour. At a new event, it's refused exactly when the name is the reigning
  king's, no inscription in the palace has it, or it would leave you no favour, and for the first of
  those reasons. A refused strike costs nothing and changes no tablet.
- Working on a draft changes no older tablet, unless you try a strike at a new event. If you do,
  it's only tested that nothing but the strike changes the palace's tablets.

**Kings**
- A new king decides his claim, question and orders knowing only the tablets in the palace, those
  that his coronation's envoys bring, and which matters you have already answered for. He judges a
  new inscription with the palace's tablets alone.
- The words that he acts on are those tablets' words, and they bear out his pretext or his charge.
  A discrepancy that he raises is real: both tablets tell of one event, and differ on that part.
- He never asks about a matter that you have answered for. If a tablet that he can read contradicts
  a palace inscription on any other matter, he does ask a question, though perhaps a graver one.
- If a memoir that he can read contradicts a palace inscription on such a matter, his question is
  about a memoir, and cites the lowest-numbered one that contradicts the inscription in question.
- Unless you're dismissed or quit first, each successor is crowned, and you face his question and
  each of his orders, just as he decided them.
- He gives at most two orders, for different palace tablets, and never for the tablet on which his
  claim rests. Each asks for something that its tablet doesn't yet say, and an audit quotes the
  survey's limit.

**The historian**
- Her findings come only from tablets that were not smashed, lost in this game's excavation, or in
  the lost city. The survey and every confession, oath and buried memoir survive, and so does a
  smuggled memoir whose city is found.
- She doubts the memoirs exactly when a surviving tablet catches out a surviving memoir. She then
  cites the lowest-numbered memoir that is caught out, and the lowest-numbered tablet that catches
  it.
- For every claim that she rejects, she cites a surviving tablet that tells the same event
  differently, an epitaph whose dates rule the person out, or the survey that rules the number out.
- When she cites a conflicting tablet, she believes it on that point, and it ranks at least as high
  as the rejected one in the order that `help` gives. A recut tablet never wins a tie with one that
  wasn't recut.
- She either believes or openly rejects every claim on a surviving account. She believes nothing
  that no tablet says, and nothing that her epitaphs or survey rule out.
- A chapter is written for each of her findings and no other, from what she believes of that event.
  A section on the memoirs is written exactly when some survive, from all of them and from the doubt
  that she cites, if any.
- The game's list of tablets that were never found is empty for as long as you serve. After the
  excavation, it has just those that she didn't have. How they're shown is only tested.

The compiler also checks that neither her findings, her book nor a king's decisions at his
coronation can look up anyone's real dates.

## What's only tested

Whole games are played through the real program by a player who keeps a separate ledger of the
tablets (src/player.tests), and a reviewer checks each printed book against the survivors
(src/reviewer.tests). Those and smaller tests cover:

- The words on the screen: that a tablet's page says what is on it, that kings quote it rightly, and
  that the printed book gives her beliefs and the evidence for each rejection and doubt.
- Reading commands, which reason is given for refusing a memoir, what a command out of its place is
  told, and that the draft on show is the result of the edits that were typed, whatever is struck.
- That following the hint for a missing part brings it back.
- That each event comes in its own king's reign. The proofs take that king to be the reigning one.
- What witnesses and epitaphs say, and how often tablets are lost.
- Which tablets a king picks out, that he gives any orders at all, and that the other tablet in a
  discrepancy is an envoy's.
- How she breaks any other tie, her stated reasons, and her conclusion.
- Other changes of favour, the kings' reactions to new inscriptions, revisions and answers, the
  final score and the closing words.
- Which of the survey's limits goes with which story, and whom each king reveres or resents. The
  proofs share those tables with the game, and the kings' feelings are tested only in part.

The game isn't proved never to crash. It checks a few of its own assumptions at run time, such as
that every tablet's story is one of this game's events, and stops if one is false.
