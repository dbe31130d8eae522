# Helpers for the scripts that compare the running times of the built program, $PROGRAM. They use
# processor time, so that it matters little how fast or busy the machine is.

# Takes a seed, and awk statements that draw a workload with these functions. Its steps go to
# drawn.txt.
draw() {
  awk -v seed="$1" '
    function pick(choices, parts) { return parts[1 + int(rand() * split(choices, parts))] }
    function below(n) { return int(rand() * n) }
    function step(text) { print text > "drawn.txt" }
    BEGIN { srand(seed); '"$2"' }'
}

# Takes a limit in seconds, and then a run's arguments. Leaves its reports in `out`, and prints the
# seconds that it took.
measure() (
  ulimit -t "$1"
  shift
  "$PROGRAM" run "$@" > out || exit 1
  times > used
  awk 'NR == 2 { split($1 $2, t, /[ms]/); print 60 * (t[1] + t[3]) + t[2] + t[4] }' used
)

# Prints how many messages the reports in `out` count.
messages_sent() {
  awk '$1 == "marking" { gsub(",", ""); sent += $5 } END { print sent + 0 }' out
}

# Takes a run's arguments, and some more options. With those, it may take three times as long and
# half a second, and more only in proportion to any further messages. Its reports are left in `out`.
about_as_quick() {
  plain_seconds=$(measure 60 $1) || { echo "run $1: failed, or took 60 s"; exit 1; }
  plain_messages=$(messages_sent)
  limit=$((10 + $(awk "BEGIN { print int(4 * $plain_seconds) }")))  # This only saves waiting.
  seconds=$(measure $limit $1 $2) || { echo "run $1: failed, or took $limit s, with $2"; exit 1; }
  awk -v plain_seconds="$plain_seconds" -v plain_messages="$plain_messages" \
    -v seconds="$seconds" -v messages="$(messages_sent)" '
    BEGIN {
      growth = messages > plain_messages ? messages / plain_messages : 1
      exit (seconds > 3 * plain_seconds * growth + 0.5)
    }' || { echo "run $1: $2 takes it from $plain_seconds to $seconds s"; exit 1; }
}
