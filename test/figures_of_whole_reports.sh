#!/bin/sh
# Checks that the built program, $PROGRAM, still gives the reports that people have compared. They
# depend on which pages are evicted, on each estimate, and on the order in which delays are drawn.
set -eu

"$PROGRAM" historian > mine.txt

# Takes the checksum and the size of the reports, and then the options.
check() {
  expected=$1
  shift
  found=$("$PROGRAM" run mine.txt --pages "$@" | cksum)
  test "$found" = "$expected" || { echo "the reports have changed with $*"; exit 1; }
}

check '1891756043 47325' --max-delay 255
check '706164609 47339' --servers 64 --max-delay 16 --seed 1
check '3677564373 47348' --servers 64 --max-delay 255 --seed -5 --min-batch 8
check '964473294 47362' --servers 65535 --stripe-pages 1 --max-delay 40 --seed 2
check '2928058056 48777' --servers 1000 --page-bytes 256 --max-delay 3 --min-batch 2 --sweep
check '2654666777 945798' --page-bytes 16 --cache-pages 5000
check '3162458017 3104' --page-bytes 65536 --cache-pages 8 --sweep
check '1289730630 43260' --page-bytes 65536 --stripe-pages 2
check '3975497576 2040' --page-bytes 2097152 --stripe-pages 1 --cache-pages 4
check '3448834384 3706' --page-bytes 2097152 --sweep
