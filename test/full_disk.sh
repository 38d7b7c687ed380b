#!/bin/sh
# Checks that $PROGRAM says so, and exits with 2, if it can't write its output.
set -eu

if [ ! -c /dev/full ]; then
  echo "there's no /dev/full" > "$SKIP_FILE"
  exit 0
fi

check() {
  code=0
  "$PROGRAM" "$@" > /dev/full 2> err || code=$?
  if [ "$code" != 2 ] || [ "$(cat err)" != 'quiztape: "standard output": the disk is full' ]; then
    echo "quiztape $*: exited with $code, and said: $(cat err)"
    exit 1
  fi
}

check --help
