# Reviews

## 2027-01-08, at c103478 (after strikes)

**No bug found.**

### What was tried
- 4,000 games (seeds 0 to 3,999) on the built program, by a random player with a ledger of its own.
  They had 17,310 strikes, 14,168 memoirs and 1,435 oaths, and strikes smashed 226 tablets. The
  refusals, favour, tablets' pages and the tablets that kings used all agreed with the ledger. In the
  3,272 games that reached retirement, so did the historian's names, numbers, rejections, citations
  and doubts, and the score.
- The 14 given cases, which match byte for byte.
- Odd input: capitals, tabs, CRLF, NUL, invalid UTF-8, no last newline, the largest number, extreme
  seeds, bad options, a closed input, a folder as input, a full disk for output, and the game piped
  into itself. A line of 300 MB and a million refused strikes each took under a second.

### For the owner to decide
An owner could have wanted each of these, so none is counted as a bug. Type each move on its own line.

1. **She can call the later tablet "the earlier".** `--seed 5`: `reverse; carve; reverse;
   inflate 10000; carve; obey; reverse; carve; carve; plead; reverse; bury; refuse; carve; carve;
   carve`. She rejects tablet 2 for the memoir on tablet 14, since "of two fantasies I take the
   earlier". But tablet 2 was last cut under Belu, and the memoir a reign later. NOTES.md gives her
   choice, and says that she can't date the two. Should her reason still say that she can?
2. **Doing what Korrag says can count as defying him.** `--seed 2`: `reverse; omit mishap; carve;
   credit Oum; reverse; omit mishap; carve; plead; obey; reverse; omit mishap; carve; reverse;
   omit mishap; carve; reverse; blame Pim; carve`. He says "Belu never did anything of the kind. Make
   it a failure." A failure that isn't Belu's costs 2 favour, as does a nameless one: the name has
   to stay, which he doesn't say. The cost is shown before carving.
3. **"You find nothing to strike" doesn't mean that the name is gone.** `--seed 35`: `reverse;
   omit mishap; carve; reverse; omit mishap; carve; obey; strike Ashmu; strike Ashmu; read 3`. The
   copy in Qarn still names Ashmu, and envoys can bring it to a coronation. This is the open question
   in NOTES.md. SPEC.md requires it of copies, and `help` says so.
4. **A king doesn't notice a strike on his own claim.** In that same game, Belu has just claimed the
   throne by Ashmu's name on tablet 4. Striking it costs the usual 1 favour, and he says nothing.
5. **She asks "Why would anyone make it up?" of a memoir that's sworn to be a forgery.** `--seed 6`:
   `reverse; carve; smuggle tesh; reverse; carve; deny; smash; carve`. Her book doubts tablet 4 for
   the oath, and then says this of the lion hunt, for which tablet 4 is her only source.

### What's called proved
README.md said more than the claims do. In a scratch copy, each of these slips left the claims of
the changed functions proved. The program has none of them.
- Ignoring `strike Pim` at a new event, or `bury` at a revision. README.md said that each is refused
  "just if" one of three reasons applies. That holds only once the command has been taken up, and
  the game rightly refuses both out of their place.
- Having each successful strike also smash tablet 2. The strike itself is proved to change only the
  name, but once one is tried, nothing limits what else that scene does to the palace's tablets.
- Playing events in the wrong reigns, so that a strike's "reigning king" is the wrong one.
- Having Nintu resent Pim in place of Korrag. The claim on pretexts shares that table with the code.
