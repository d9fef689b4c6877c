#!/bin/sh
# An answer that can't be written exits with 3, and says so.
set -eu

if [ ! -c /dev/full ]; then
  echo "this machine has no /dev/full" > "$SKIP_FILE"
  exit 0
fi

loses_output() {
  code=0
  "$PROGRAM" "$@" > /dev/full 2> complaint || code=$?
  test "$code" -eq 3 || { echo "$* exited with $code" >&2; exit 1; }
  grep -q 'the output is incomplete' complaint
}

pond="$(dirname "$0")/pond.json"
loses_output "$pond"
loses_output "$pond" --follow 1
loses_output --help
loses_output "$pond" -h
