#!/bin/sh
# Checks README.md's table of what marking sends on a historian, with the built program, $PROGRAM.
set -eu

# Takes the tags, the servers, and the percentage that each pause should report.
check() {
  found=$("$PROGRAM" historian --tags "$1" | "$PROGRAM" run --servers "$2" |
    sed -n 's/^  comparison  *//p' | sed 's/marking sent \(.*\) as much/\1/; s/there was .*/-/' |
    paste -sd ' ' -)
  test "$found" = "$3" || { echo "$1 tags on $2 servers: $found, not $3"; exit 1; }
}

check 2000 4 '0.11% 0.09% 0.07%'
check 2000 1 '0.04% 0.02% 0.02%'
check 2000 16 '0.83% 0.88% 0.64%'
check 2000 64 '1.55% 1.74% 1.26%'
check 2000 1000 '2.17% 3.41% 2.46%'
check 1500 4 '0.55% 0.58% 0.45%'
check 200 4 '0.81% 1.08% 0.63%'
check 100 4 '- 0.71% 0.71%'
