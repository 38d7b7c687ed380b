#!/bin/sh
# Runs each command of $PROGRAM on 100,000 questions, over two cassettes, thousands, and one each.
set -eu

awk -f "$(dirname "$0")/questions.awk"

# Each question takes 14.1 seconds. The arguments are the lengths of a cassette and of its closing,
# how many cassettes that takes, what is on the last, and any leader.
check() {
  printf 'fastest 100%%\ncassette %s\nopening 2 Karibu!\nclosing %s Swap me.\n' "$1" "$2" > quiz
  echo "leader ${5:-0}" >> quiz
  cat questions >> quiz

  "$PROGRAM" cues quiz > out
  grep -qxF "Cassette $3 of $3, $4" out
  test "$(grep -c '(answer pause, lamp 100000)$' out)" = 4

  "$PROGRAM" map quiz > out
  grep -qxF "Cassette $3 of $3, $4" out
  test "$(grep -c '^Question ' out)" = 100000

  "$PROGRAM" play quiz pupils > out
  test "$(grep -c ' cassette [0-9]* starts$' out)" = $(($3 - 1))
  test "$(grep -c 'reply Right\.$' out)" = 25000
  test "$(grep -c 'reply Wrong\.$' out)" = 75000
}

check 20000:00 3 2 'questions 50001 to 100000'
check 5:00 3 5000 'questions 99981 to 100000'
check 20 3 100000 'question 100000'

# These leaders leave room for 19 questions, and not 20.
check 5:00 3 5264 'questions 99998 to 100000' 16

# Only the very last question is too long, so all the others have to be cleared of blame first.
printf 'fastest 100%%\ncassette 20\nopening 2 Karibu!\nclosing 3 Swap me.\n' > quiz
cat questions >> quiz
printf 'ask 30 Why?\npause 4\nreply ABCD 1 No.\n' >> quiz
code=0
"$PROGRAM" cues quiz > out 2> err || code=$?
test "$code" = 1
grep -qF 'quiz:600005: this question needs a cassette of 0:37.100,' err
