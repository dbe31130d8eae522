#!/bin/sh
# Checks README.md's figures for ninety days of a swept historian, with the built program, $PROGRAM.
set -eu

"$PROGRAM" historian --hours 2160 | "$PROGRAM" run --sweep | sed -n '/^pause 90,/,$p' > out
cat > expected <<'END'
pause 90, at line 17446729
  survivors         101,234 of 149,752 objects
  modified pages    234 traced here, 22 sent back
  marking           78,618 links in 678 messages, over 47 rounds
  sweep             3,039 pages freed, 7,364 of 10,436 in use, 25,163,680 bytes alive
  traffic           160,894 bytes
    links           113,051
    modified pages  364
    overhead        45,627
    sweep           1,852
  fetch everything  42,211,520 bytes, for 10,147 pages
  comparison        marking and sweeping sent 0.38% as much
END
diff expected out
