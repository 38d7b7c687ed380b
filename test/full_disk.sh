#!/bin/sh
# Checks that $PROGRAM says so, and exits with 2, if it can't write its output, whatever that is.
set -eu

if [ ! -c /dev/full ]; then
  echo "there's no /dev/full" > "$SKIP_FILE"
  exit 0
fi

check() {
  code=0
  "$PROGRAM" "$@" > /dev/full 2> err || code=$?
  if [ "$code" != 2 ] || [ "$(cat err)" != 'quiztape: "standard output": the disk is full' ]; then
    echo "quiztape $*: exited with $code, and said: $(cat err)"
    exit 1
  fi
}

printf 'ask 3 Two and two?\npause 4\nreply ABCD 1 Four.\n' > quiz
echo 'pupil Amina' > pupils
check cues quiz
check map quiz
check play quiz pupils

# The commands come from the help itself, so that a new one is tried too.
commands=$("$PROGRAM" --help | sed -n 's/^  \([a-z][a-z]*\) .*/\1/p')
test -n "$commands"
for command in '' $commands; do
  check $command --help
  check $command -h
  check help $command
done
