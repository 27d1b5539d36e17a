# Reviews

## 2027-01-08, at c103478 (after strikes)

**No bug found.**

### What was tried
- 4,000 games (seeds 0 to 3,999) on the built program, by a random player with a ledger of its own.
  They had 17,310 strikes, 14,168 memoirs and 1,435 oaths, and strikes smashed 226 tablets. The
  refusals, favour, tablets' pages and the tablets that kings used all agreed with the ledger. In the
  3,272 games that reached retirement, so did the historian's names, numbers, rejections, citations
  and doubts, and the score.
- The 14 given cases, which match byte for byte.
- Odd input: capitals, tabs, CRLF, NUL, invalid UTF-8, no last newline, the largest number, extreme
  seeds, bad options, a closed input, a folder as input, a full disk for output, and the game piped
  into itself. A line of 300 MB and a million refused strikes each took under a second.

### For the owner to decide
An owner could have wanted each of these, so none is counted as a bug. Type each move on its own line.

1. **She can call the later tablet "the earlier".** `--seed 5`: `reverse; carve; reverse;
   inflate 10000; carve; obey; reverse; carve; carve; plead; reverse; bury; refuse; carve; carve;
   carve`. She rejects tablet 2 for the memoir on tablet 14, since "of two fantasies I take the
   earlier". But tablet 2 was last cut under Belu, and the memoir a reign later. NOTES.md gives her
   choice, and says that she can't date the two. Should her reason still say that she can?
2. **Doing what Korrag says can count as defying him.** `--seed 2`: `reverse; omit mishap; carve;
   credit Oum; reverse; omit mishap; carve; plead; obey; reverse; omit mishap; carve; reverse;
   omit mishap; carve; reverse; blame Pim; carve`. He says "Belu never did anything of the kind. Make
   it a failure." A failure that isn't Belu's costs 2 favour, as does a nameless one: the name has
   to stay, which he doesn't say. The cost is shown before carving.
3. **"You find nothing to strike" doesn't mean that the name is gone.** `--seed 35`: `reverse;
   omit mishap; carve; reverse; omit mishap; carve; obey; strike Ashmu; strike Ashmu; read 3`. The
   copy in Qarn still names Ashmu, and envoys can bring it to a coronation. This is the open question
   in NOTES.md. SPEC.md requires it of copies, and `help` says so.
4. **A king doesn't notice a strike on his own claim.** In that same game, Belu has just claimed the
   throne by Ashmu's name on tablet 4. Striking it costs the usual 1 favour, and he says nothing.
5. **She asks "Why would anyone make it up?" of a memoir that's sworn to be a forgery.** `--seed 6`:
   `reverse; carve; smuggle tesh; reverse; carve; deny; smash; carve`. Her book doubts tablet 4 for
   the oath, and then says this of the lion hunt, for which tablet 4 is her only source.

### What's called proved
README.md said more than the claims do. In a scratch copy, each of these slips left the claims of
the changed functions proved. The program has none of them.
- Ignoring `strike Pim` at a new event, or `bury` at a revision. README.md said that each is refused
  "just if" one of three reasons applies. That holds only once the command has been taken up, and
  the game rightly refuses both out of their place.
- Having each successful strike also smash tablet 2. The strike itself is proved to change only the
  name, but once one is tried, nothing limits what else that scene does to the palace's tablets.
- Playing events in the wrong reigns, so that a strike's "reigning king" is the wrong one.
- Having Nintu resent Pim in place of Korrag. The claim on pretexts shares that table with the code.

## 2027-01-08, at 60cdf9a (a second look)

**No bug found.**

### What was tried
- 3,000 new games (seeds 4,000 to 6,999) on the built program, by a random player that knows only
  what the screen shows. It checked what the review above doesn't list, and found nothing wrong in:
  - the tablet and pretext of 8,355 claims to the throne, and the choice of 6,408 questions and the
    price of their answers;
  - the chamberlain's 21,891 forecasts, each against the favour then given;
  - 179,838 stately drafts, read back into their parts, with the numbers in words;
  - the historian's citations, reasons and conclusion, including the books of 1,326 dismissed scribes;
  - the width of the lines. All four epithets came up, too.
- The rules that older games go as before, against builds of the older commits. 2,000 games with no
  strike match af723ba byte for byte. 1,000 with no memoir either match b54dc16, apart from the
  opening and the prompts.
- A terminal: Ctrl-D at a prompt and in mid-line, an interrupt, stopping and resuming in mid-line, a
  resize, an arrow key, non-blocking input, and 70 seconds of waiting. Fifty games with no seed each
  played the same again from the number that they printed.

### For the owner to decide
An owner could have wanted each of these, so none is counted as a bug. Type each move on its own line.

1. **A coronation can dismiss you with no warning and no way out.** `--seed 4051`: `inflate 986;
   omit mishap; carve; omit mishap; carve`. The last draft leaves 1 favour, so it gets no "That would
   be the end of you". Belu's claim then costs 1, before any prompt. `--seed 4045`: `omit mishap;
   carve; inflate 100000; carve` leads to a question at which all three answers dismiss you, and
   none is flagged. Neither `help` nor README.md says that a king's claim can cost favour.
2. **You can't see which tablets she found, so her book can look wrong.** `--seed 16`: `credit Belu;
   carve; carve; tablets; read 16`. She believes that Belu led the army in 103, while his epitaph,
   which makes him 7, is still listed "on a tomb". She never found it, but the game says only that
   she found 14 of 21. This came up 125 times in the 3,000 books.
3. **"Half true and half not" is said of a book with nothing false in it.** `--seed 4290`: `carve;
   carve; truth`. The line before it says "21 right, 0 wrong and 19 missing". The epithet is the one
   that NOTES.md gives.
4. **At a revision, the hint for a missing part doesn't help.** `--seed 1`: `reverse; omit mishap;
   carve; omit number; carve; deny; inflate; undo; inflate`. Both times the game says "That part is
   already left out. `undo` starts again." It's `truth` that brings the number back, and the prompt
   doesn't list it.
5. **`inflate 2,5` multiplies by 25,** though `inflate 2.5` is refused. The draft shows the result
   before it's carved.
