#!/bin/sh
# Runs the built program, $PROGRAM, on a historian with a heap of about 370 MB.
set -eu

"$PROGRAM" historian --tags 20000 > mine.txt
"$PROGRAM" run mine.txt --servers 8 --cache-pages 4096 --max-delay 3 --survivors > out

# An ordinary trace of the whole workload has to find the same survivors as the last pause.
awk '
  $1 == "new" { slots[$2] = $3 }
  $1 == "link" { target[$2, $3] = $4 }
  $1 == "unlink" { delete target[$2, $3] }
  END {
    stack[++top] = "plant"
    while (top > 0) {
      name = stack[top--]
      if (name in seen) continue
      seen[name] = 1
      print name
      for (slot = 0; slot < slots[name]; slot++)
        if ((name, slot) in target) stack[++top] = target[name, slot]
    }
  }' mine.txt | LC_ALL=C sort > expected
sed -n '/^pause 3,/,$s/^  survivor //p' out | LC_ALL=C sort > found
cmp expected found

# Each of the three pauses sends under 1% of what fetching everything would.
test "$(grep -c 'marking sent 0\.[0-9][0-9]% as much' out)" = 3
