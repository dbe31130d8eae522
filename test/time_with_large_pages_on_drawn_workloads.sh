#!/bin/sh
# Draws workloads and options, and checks that the built program, $PROGRAM, is about as quick with
# large pages as with the default ones.
set -eu
. "$(dirname "$0")/timing"

# Writes a workload to drawn.txt, and prints some options. Each new object replaces one that a table
# links to, so few are alive however full the pages get. Pauses may be rare or come all the time.
draw_workload() {
  draw "$1" '
    kept = pick("1 10 100")
    links = pick("1 4 40")
    bytes = pick("8 8 200 1000")
    between_pauses = pick("2 10 100 50000")
    step("new table " kept " 0\nroot table")
    for (i = 0; i < 50000; i++) {
      at = i < kept ? i : below(kept)
      name[at] = "o" i
      step("new o" i " " links " " bytes "\nlink table " at " o" i)
      other = name[below(i < kept ? i + 1 : kept)]
      step("link " other " " below(links) " " (rand() < 0.5 ? other : "table"))
      step(rand() < 0.5 ? "read " other : "write " other " " below(bytes) " 1")
      if ((i + 1) % between_pauses == 0) step("pause")
    }

    print "--cache-pages", pick("1 2 16"), "--servers", pick("1 4"), rand() < 0.5 ? "--sweep" : ""'
}

status=0
for seed in $(seq 24); do
  options=$(draw_workload "$seed")
  page_bytes=$((seed % 4 ? 2097152 : 131072))
  (about_as_quick "drawn.txt $options" "--page-bytes $page_bytes") || status=1
done
exit $status
