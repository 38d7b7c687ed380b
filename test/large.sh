#!/bin/sh
# Runs 100,000 questions, far more than a cassette holds, through each command of $PROGRAM.
set -eu

awk -f "$(dirname "$0")/questions.awk"
{ echo 'fastest 100%'; cat questions; } > quiz

"$PROGRAM" cues quiz > out
tail -n 1 out | grep -qxF 'The tape plays for 23500:00.000, and is 67151.25 m long.'
test "$(grep -cxF '23499:48.900 23499:52.900  (answer pause, lamp 100000)' out)" = 4

"$PROGRAM" map quiz > out
grep -qxF 'Question 100000, 23499:45.900 to 23500:00.000' out

"$PROGRAM" play quiz pupils > out
test "$(grep -c 'reply Right\.$' out)" = 25000
test "$(grep -c 'reply Wrong\.$' out)" = 75000

# A pupil leaves the track and comes straight back 100,000 times, and so misses nothing.
printf 'switch 0\nask 101 A long one?\npause 4\nreply ABCD 1 No.\n' > quiz
awk 'BEGIN {
  print "pupil Amina"
  for (n = 1; n <= 100000; n++) printf "press B at %.3f\npress A at %.3f\n", n / 1000, n / 1000
}' > pupils
"$PROGRAM" play quiz pupils > out
test "$(grep -F 'A long one?' out)" = '  0:00.000  [A] ask   A long one?'
test "$(grep -c ' presses [AB]$' out)" = 200000
