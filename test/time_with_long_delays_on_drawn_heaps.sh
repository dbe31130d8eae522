#!/bin/sh
# Draws heaps and options, and checks that for the messages that it sends, the built program,
# $PROGRAM, is about as quick with a long delay as with none.
set -eu
. "$(dirname "$0")/timing"

# Writes a heap to drawn.txt, and prints some options. With one link to an object the heap is a
# list, and there are many rounds. With more, there are many messages on their way at once.
draw_heap() {
  draw "$1" '
    n = 100000
    links = pick("1 1 1 2 4")
    for (i = 0; i < n; i++) step("new o" i " " links " " (56 - 8 * links))
    for (i = 1; i < n; i++) {
      from = "link o" (i - 1) * 10007 % n
      step(from " 0 o" i * 10007 % n)
      for (slot = 1; slot < links; slot++) step(from " " slot " o" below(n))
    }

    for (i = pick("1 1 10 1000"); i > 0; i--) step("root o" (i - 1) * 97)
    print "--page-bytes 64 --stripe-pages 1 --servers", pick("2 5 100 3000 65535"),
      "--min-batch", pick("1 2 8 1000000"), "--cache-pages", pick("1 30000"), "--seed", seed'
}

status=0
for seed in $(seq 24); do
  options=$(draw_heap "$seed")
  delay=$((seed % 4 ? 255 : 30))
  (about_as_quick "drawn.txt $options" "--max-delay $delay") || status=1
done
exit $status
