#!/bin/sh
# Checks that the built program, $PROGRAM, is about as quick with huge pages as with the default.
set -eu
. "$(dirname "$0")/timing"

huge='--page-bytes 2097152'

# The log is twice as large as the cache, so each read misses on every page. It has 500 times as
# many small pages, so a run with those would be no measure.
{
  printf '%s\n' 'new head 1 0' 'new log 0 67108000' 'new junk 0 8' 'link head 0 log' 'root head'
  yes 'read log' | head -n 3000
} > log.txt
measure 5 log.txt $huge --cache-pages 16 > cost ||
  { echo 'reading the log failed, or took 5 s'; exit 1; }
diff - out <<'END'
pause 1, at the end
  survivors         2 of 3 objects
  modified pages    0 traced here, 0 sent back
  marking           3 links in 6 messages, over 12 rounds
  traffic           417 bytes
    links           9
    modified pages  0
    overhead        408
  fetch everything  36,208,640 bytes, for 17 pages
  comparison        marking sent 0.00% as much
END

# Most steps evict a modified page.
"$PROGRAM" historian > mine.txt
about_as_quick 'mine.txt --cache-pages 1' "$huge"

# Nor are the default pages slow, when the cache is full of dead objects at each of many pauses.
awk 'BEGIN { for (i = 0; i < 50000; i++) print "new o" i " 1 8\npause" }' > dead.txt
measure 5 dead.txt > cost || { echo 'pausing among dead objects failed, or took 5 s'; exit 1; }

# The one survivor is at the far end of a cache of 500 MB, at each of many pauses.
{
  printf '%s\n' 'new dead 0 500000000' 'new last 0 8' 'root last'
  yes pause | head -n 20000
} > far.txt
about_as_quick far.txt "$huge"

# A scattered list of 1 GB, half of which fits in the cache.
awk 'BEGIN {
  n = 1000000
  for (i = 0; i < n; i++) print "new o" i " 1 1000"
  for (i = 1; i < n; i++) print "link o" (i - 1) * 10007 % n " 0 o" i * 10007 % n
  print "root o0"
}' > big.txt
about_as_quick big.txt "$huge"
grep -F 'survivors         1,000,000 of 1,000,000 objects' out
