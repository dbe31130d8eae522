#!/bin/sh
# Checks README.md's figures for what --min-batch saves, with the built program, $PROGRAM.
set -eu

"$PROGRAM" historian > mine.txt
"$PROGRAM" run mine.txt --survivors | grep '^  survivor' > expected

# Takes the servers, the minimum, and the bytes and rounds that the third pause should report, and
# then any other --stripe-pages.
check() {
  "$PROGRAM" run mine.txt --servers "$1" --min-batch "$2" --stripe-pages "${4:-16}" \
    --survivors > out
  grep '^  survivor' out | cmp - expected
  found=$(awk '$1 == "traffic" { bytes = $2 } $1 == "marking" { rounds = $(NF - 1) }
    END { print bytes, rounds }' out)
  test "$found" = "$3" || { echo "--servers $1 --min-batch $2: $found, not $3"; exit 1; }
}

check 4 1 '25,182 11'
check 4 8 '25,040 28'
check 4 32 '24,425 28'
check 16 1 '236,596 58'
check 16 8 '184,300 94'
check 16 32 '165,389 181'
check 64 1 '464,244 58'
check 64 8 '204,704 482'
check 64 32 '206,759 498'
check 65535 1 '3,271,134 62' 1
check 65535 8 '4,001,313 463' 1
