#!/bin/sh
# Checks that each pause of a small historian's month has the same survivors with sweeping as
# without, with the built program, $PROGRAM.
set -eu

"$PROGRAM" historian --tags 300 --hours 720 > mine.txt
survivors() {
  "$PROGRAM" run mine.txt --cache-pages 32 --survivors "$@" | awk '/^  survivor/ { print $1, $2 }'
}

survivors > unswept
survivors --sweep > swept
test "$(grep -c '^survivors' swept)" = 30
cmp unswept swept
