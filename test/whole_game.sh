#!/bin/sh
# Plays the built program, $PROGRAM, through all five reigns, and then with outsized input.
set -eu

expect_text() {
  tr '\n' ' ' < out | tr -s ' |' ' ' | grep -qF -- "$1" || { echo "expected '$1'"; cat out; exit 1; }
}

# One line for each reign.
tr ';' '\n' > moves <<'END'
reverse;inflate 1000;carve;credit ashmu;inflate 10000;carve
deny;obey;reverse;inflate;carve;reverse;inflate 1000;carve
obey;obey;reverse;inflate;carve;reverse;inflate 1000;carve
plead;obey;obey;credit nintu;inflate;carve;reverse;inflate;carve
plead;obey;obey;reverse;inflate 100;carve;credit ezzo;inflate 1000;carve
truth
END

"$PROGRAM" --seed 1 < moves > out
expect_text 'You retire with both hands.'
expect_text "I reject the name of Ashmu on tablet"
expect_text "(Ashmu's epitaph) puts the death in 112"
expect_text 'You were Scribe to Five Kings'

# The same game and the same moves give the same history.
"$PROGRAM" --seed 1 < moves | cmp - out

# A line of ten megabytes is only a mistake, and a hundred thousand edits are only a long day.
{ head -c 10000000 /dev/zero | tr '\0' x; echo; cat moves; } | "$PROGRAM" --seed 1 > out
expect_text 'not a thing that scribes do'
expect_text 'You were Scribe to Five Kings'
{ yes reverse | head -n 100000; cat moves; } | "$PROGRAM" --seed 1 | tail -n 5 > out
expect_text 'You were Scribe to Five Kings'

# Of a hundred thousand tries at a memoir, only the first is made or paid for.
{ yes 'smuggle qarn' | head -n 100000; cat moves; } | "$PROGRAM" --seed 1 | grep -v '^\[\|^One memoir\|^$' > out
[ "$(grep -c 'inside a cheese' out)" = 1 ]
expect_text 'Favour -1: [#####.....] 5 of 10'
expect_text 'The scribe speaks in private on tablet 2.'

# Of a hundred thousand tries at a strike, only the first finds the name or is paid for.
{ head -n 8 moves; yes 'strike ashmu' | head -n 100000; echo 'read 3'; } | "$PROGRAM" --seed 1 > out
[ "$(grep -c '^You chisel the name of Ashmu' out)" = 1 ]
[ "$(grep -c '^You find nothing to strike' out)" = 99999 ]
expect_text 'a copy: In the year 103 of the City, Ashmu the Immense'

# A number of ten megabytes is refused, however well its commas are placed.
{ printf 'inflate 1'; yes ,000 | head -n 2500000 | tr -d '\n'; echo; } | "$PROGRAM" --seed 1 > out
expect_text 'Inflate by a whole number'

# A hundred thousand readings of a tablet that she never found all say so.
{ printf 'credit Belu\ncarve\ncarve\n'; yes 'read 16' | head -n 100000; } | "$PROGRAM" --seed 16 > out
[ "$(grep -c '^She never found it' out)" = 100000 ]
