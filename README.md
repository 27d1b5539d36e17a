# Scribe to Five Kings

You are the only person in Ummara who can spell, and the great victory parade was really a retreat.
For each of ten embarrassing events, choose what to omit, inflate, reverse or credit to someone
else, and the game composes the inscription. Each new king bases a claim on the old tablets, asks
you about one of them, and orders revisions, while the copies abroad stay as they were. At last a
historian compares what survives, and you see how near she came.

## Playing

    stet build
    tmp/main              # a new game
    tmp/main --seed 1     # game 1, which has the same events every time

The game reads and prints whole lines, and `help` lists its commands. It isn't saved. In game 1,
type `reverse`, `inflate 100` and `omit mishap`, each on its own line, and the retreat becomes:

      | In the year 103 of the City, Ashmu the Immense, Bull of Both Rivers,
      | went out to the Reed Ford against four thousand seven hundred spearmen,
      | and scattered them like chaff, and came home in a great parade. Thus
      | says King Ashmu. Whoever alters these words, may his beer be warm for
      | ever.

Then `carve` it. Flattery earns favour, and with none left you are sent to count goats. Spend what
you can spare on getting the truth to the historian, on lies that she will swallow, or on silence.

## What's proved

- A tablet that is outside the palace never changes, whatever is typed.
- A new king's claim, question and orders come only from tablets in the palace or in an envoy's
  hands, and from which matters you have already answered for. Orders name only palace tablets.
- The historian's findings come only from tablets that were not smashed, lost, or in the lost city.
- For every claim that she rejects, she cites a surviving tablet that tells the same event
  differently, an epitaph whose dates rule the person out, or the survey that rules the number out.
- She either believes or openly rejects every claim on a surviving account. She believes nothing
  that no tablet says, and nothing that her epitaphs or survey rule out.
- Omitting, inflating, reversing or crediting changes that one part of a draft, and no other.

## What's only tested

- The words on the screen: that an inscription says what its draft does, and that the printed book
  names the source of each rejection.
- Which of two conflicting tablets she prefers, and which tablets a king picks out.
- Favour, the kings' reactions to new inscriptions and to your answers, reading commands, and the
  final score.
