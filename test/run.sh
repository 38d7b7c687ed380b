#!/bin/sh
# Tries each command of the built program, $PROGRAM. It runs in an empty folder.
set -eu

printf 'ask 3 Two and two?\npause 4\nreply B 1 Yes.\n' > unfinished
{ cat unfinished; echo 'reply ACD 2 No.'; } > quiz

"$PROGRAM" cues quiz > out
grep -qxF '  0:07.305  0:08.305  reply Yes.' out

"$PROGRAM" map quiz > out
grep -qxF 'Question 1, 0:00.000 to 0:09.305' out

printf 'pupil Amina\npress B 1 after lamp 1\n' > pupils
"$PROGRAM" play quiz pupils > out
grep -qxF '  0:07.305  [B] reply Yes.' out

code=0
"$PROGRAM" cues unfinished > out 2> err || code=$?
test "$code" = 1
test ! -s out
grep -qF 'unfinished:2: button A needs a reply' err
