# Scribe to Five Kings

This is a terminal game about how history gets written. You are the only person in Ummara who can
spell, and the great victory parade was really a retreat. You turn ten embarrassing events into
royal inscriptions, and answer to each new king for what the older tablets say. Long afterward, a
historian compares the tablets that survive, and you see how near she came to the truth. You can
try to get the truth through to her, to make her believe your lies, or to leave her nothing at all.

## A first game

Build the game, and start game 1, which has the same events every time. Without `--seed`, you get a
random game. A game isn't saved, and `help` lists the commands at any prompt.

    stet build
    tmp/main --seed 1

The first draft tells the truth, which is that King Ashmu fled from 47 spearmen. Type `reverse`,
`inflate 100` and `omit mishap`, each on its own line, and it becomes this:

      | In the year 103 of the City, Ashmu the Immense, Bull of Both Rivers,
      | went out to the Reed Ford against four thousand seven hundred spearmen,
      | and scattered them like chaff, and came home in a great parade. Thus
      | says King Ashmu. Whoever alters these words, may his beer be warm for
      | ever.

Type `carve` to commit that to clay, and `carve` again to tell the truth about the lion hunt. Then
Belu takes the throne, and asks why a foreign tablet calls the battle a failure. Type `deny` to
stand by your words, and `obey` when he wants the credit for the lions. Type `carve` twice more to
tell the truth about his own reign, and he dismisses you. The historian's book follows, and begins:

    From tablets 2, 3 and 4, I believe this. Ashmu went out to the Reed Ford
    against 4,700 spearmen, and fled from them, and did not stop until the city
    gate. The royal chariot reached home a day before the army.
      * I reject the triumph on tablets 2 and 3: tablet 4 (a foreign annal in
        Tesh) calls it a failure, and foreigners had no king of Ummara to
        please.

She has seen through the parade, but swallowed the number. Her verdict comes at the end:

    The great figure of the age was Pim the Cook, Terror of Onions. Its chief
    misfortune was Ashmu, who had been warned. I catch the court's scribe out on
    2 events of 3. I would not buy a goat from this person.

Type `truth` to end the game and see your score:

    Of 40 facts, she has 18 right, 1 wrong and 21 missing.

## How to play

**Drafts.** A draft has four parts: a name, an outcome, a number and a mishap. You can `omit` any
part, `inflate` the number, `reverse` the outcome or `credit` someone else, and then `carve` it. The
inscription stays in the palace, but a copy often goes to a foreign city, where nobody can change
it. A clerk may also keep a receipt, or a visitor may write the event up in a foreign annal. You can
list the `tablets` at any time, and `read N` shows any that isn't smashed, wherever it is.

**Favour.** Your standing with the king is called favour. It starts at 6, and can't go above 10.
Flattery earns it, and you are told what a draft will earn or cost before you carve it. If you run
out, you are dismissed to count goats, and the game goes straight on to the historian.

**The survey.** Tablet 1 is the Great Survey, which says how many there are of everything. A number
above its limit is impossible. Some kings enjoy that, but others can count, and so can the
historian.

**A new king.** Two of the three foreign cities send envoys to each coronation, who bring all of
their city's tablets. The new king reads those and the palace's, and bases his claim to the throne
on one of them. A weak claim, or none at all, costs you favour, so a coronation can dismiss you
before you see any prompt.

**His question.** He may then ask you about one inscription, perhaps because an envoy's tablet
contradicts it. You can `deny` the charge, `plead` that an earlier king made you do it, or
`confess`. A confession costs 2 favour, and puts the truth on a tablet in the temple, which no king
reads.

**His orders.** He may also order you to revise up to two of the palace's inscriptions. You can
`obey`, `refuse`, `smash` the tablet, or edit it your own way. Changing a tablet's words is called
recutting. It leaves marks that show who had it done, and the historian trusts such a tablet less.

**Memoirs.** Once in each reign, you can keep a draft as a secret memoir, and still carve something
else for the king. `bury` costs 3 favour, and no king will find it. `smuggle CITY` costs 1, but that
city's envoys may bring it to court. If you deny it there, your oath that it's a forgery is filed in
the temple. The historian believes a memoir over any inscription, true or not, unless she catches
one of them out. Then she doubts them all.

**Strikes.** A name that suits one king can ruin you under the next. At a new event, `strike NAME`
chisels it off all the palace's inscriptions, for 1 favour however many there are. They then count
as recut, and one that had only the name is smashed. Copies, memoirs and confessions keep the name.

**The historian.** She never finds one of the cities, or some of the tablets at home. She weighs the
rest in the order that `help` gives, and checks them against the survey and the dates on any
epitaphs that she has. Once her book is out, `read N` checks her sources, and `tablets` shows which
ones she never found.

## What's proved

The proofs are about the tablets and findings that the game holds, and not the words on the screen.
Those about a command say what it does once the game has taken it up.

- A tablet that is outside the palace never changes, whatever is typed.
- An edit changes only its own part of the draft. An inscription, its copy, a revised tablet and a
  memoir say what you chose, and a confession says what really happened.
- A revision changes no other tablet. A strike recuts or smashes just the palace's inscriptions that
  have the name, and takes no other part from them.
- A memoir or a strike costs its price, and never the last of your favour. If it's refused, no
  favour or tablet changes.
- A new king knows only the palace's tablets, the envoys' tablets and which events you have answered
  for. His claim, question and orders rest on what those tablets say, and he orders changes only to
  the palace's.
- The historian's findings come only from the tablets that survive, and she can't look up anyone's
  real dates. The game's list of tablets that she never found has exactly the others.
- She either believes or openly rejects everything that a surviving tablet says of an event. She
  believes nothing that no tablet says, and nothing that her epitaphs or survey rule out.
- For each rejection, she cites a surviving tablet that shows it to be impossible, or one that
  contradicts it and that she trusts at least as much.
- She doubts the memoirs exactly when a surviving tablet catches out a surviving memoir, and then
  cites both.

`stet prove` checks these and some finer points, which `stet prove --list-claims` lists.

## What's only tested

`stet test --scripts` runs the tests. In some of them, a player goes through whole games with a
separate ledger of the tablets (src/player.tests), and a reviewer checks each printed book against
the survivors (src/reviewer.tests). The following are tested, but not proved:

- The screen shows rightly what the tablets, the kings and the historian say, including her reasons
  and her conclusion.
- Commands are read rightly and taken up at the right prompts, the draft on show follows from what
  was typed, and refusals and hints have the right words.
- Each event comes in its own king's reign. If you try a strike during one, nothing but the strike
  changes the older tablets.
- Kings pick the right tablets and give orders, and the historian breaks most of her ties rightly.
- Witnesses and epitaphs say what they should, and tablets are lost as often as they should be.
- Other changes of favour, the kings' reactions, the score and the closing words follow the rules.
- Each story is held to the right limit in the survey, and each king reveres or resents the right
  people. The proofs share those tables with the game, and the kings' feelings are tested only in
  part.

The game isn't proved never to crash. It checks a few of its own assumptions at run time, such as
that every tablet's story is one of this game's events, and stops if one is false.
