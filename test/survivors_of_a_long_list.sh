#!/bin/sh
# Runs the built program, $PROGRAM, on a list of a million objects. The smallest pages put each on a
# different server from the last, so marking takes a million rounds.
set -eu

awk 'BEGIN {
  print "new n0 1 0\nroot n0"
  for (i = 1; i < 1000000; i++) print "new n" i " 1 0\nlink n" i - 1 " 0 n" i
  print "pause\nunlink n499999 0"
}' > list.txt

"$PROGRAM" run list.txt --page-bytes 16 --stripe-pages 1 --servers 1000 > out
grep -F 'survivors         1,000,000 of 1,000,000 objects' out
grep -F 'survivors         500,000 of 1,000,000 objects' out

# No batch ever fills, so each link has to leave when its server's wait is over.
"$PROGRAM" run list.txt --page-bytes 16 --stripe-pages 1 --servers 1000 \
  --min-batch 9223372036854775807 > out
grep -F 'survivors         1,000,000 of 1,000,000 objects' out
grep -F 'survivors         500,000 of 1,000,000 objects' out
