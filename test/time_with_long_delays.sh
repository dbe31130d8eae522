#!/bin/sh
# Checks that long delays cost the built program, $PROGRAM, only the messages that they add.
set -eu
. "$(dirname "$0")/timing"

small='--page-bytes 16 --stripe-pages 1 --cache-pages 1'

# In each of eight pauses, 65,535 servers wait for 2,040 rounds with nothing to do.
printf '%s\n' 'new old 0 524280' 'new kept 1 0' 'new leaf 0 8' 'link kept 0 leaf' 'root kept' \
  pause pause pause pause pause pause pause pause > idle.txt
about_as_quick "idle.txt --servers 65535 $small" '--max-delay 255'
cat > expected <<'END'
pause 1, at line 6
  survivors         2 of 3 objects
  modified pages    1 traced here, 0 sent back
  marking           1 link in 131,070 messages, over 2,549 rounds
  traffic           9,043,832 bytes
    links           131,071
    modified pages  1
    overhead        8,912,760
  fetch everything  1,064,960 bytes, for 65,536 pages
  comparison        marking sent 849.22% as much
END
for pause in 2 3 4 5 6 7 8; do
  cat >> expected <<END
pause $pause, at line $((pause + 5))
  survivors         2 of 2 objects
  modified pages    1 traced here, 0 sent back
  marking           1 link in 131,070 messages, over 2,549 rounds
  traffic           9,043,832 bytes
    links           131,071
    modified pages  1
    overhead        8,912,760
  fetch everything  80 bytes, for 1 page
  comparison        marking sent 11304790.00% as much
END
done
diff expected out

# Each of 500,000 links is held back for 2,040 rounds, in which nothing else happens.
printf '%s\n' 'new long 0 4000000' 'new junk 0 8' 'root long' > long.txt
about_as_quick "long.txt $small --min-batch 8" '--max-delay 255'
diff - out <<'END'
pause 1, at the end
  survivors         1 of 2 objects
  modified pages    1 traced here, 0 sent back
  marking           500,000 links in 500,007 messages, over 1,083,981,862 rounds
  traffic           35,934,694 bytes
    links           1,934,215
    modified pages  3
    overhead        34,000,476
  fetch everything  8,125,056 bytes, for 500,000 pages
  comparison        marking sent 442.27% as much
END
