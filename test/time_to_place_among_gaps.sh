#!/bin/sh
# Runs the built program, $PROGRAM, on a heap with 500,000 free pages, no two of them in a row, and
# then places 500,000 objects of two pages. Looking at each gap for each object would take minutes.
set -eu

awk 'BEGIN {
  for (i = 0; i < 500000; i++) print "new gap" i " 1 0\nnew kept" i " 1 0\nroot kept" i
  print "pause"
  for (i = 0; i < 500000; i++) print "new wide" i " 2 0"
  print "new narrow 1 0\nroot narrow\nroot wide499999"
}' > gaps.txt

timeout 60 "$PROGRAM" run gaps.txt --sweep --page-bytes 16 --survivors > out
grep -F 'sweep             500,000 pages freed, 500,000 of 1,000,000 in use' out
grep -F 'sweep             999,998 pages freed, 500,003 of 2,000,000 in use' out
grep -Fx '  survivor wide499999 on page 1999998' out
grep -Fx '  survivor narrow on page 0' out
