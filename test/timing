# Helpers for the scripts that compare the running times of the built program, $PROGRAM. They use
# processor time, so that it matters little how fast or busy the machine is.

# Takes a limit in seconds, and then a run's arguments. Leaves its reports in `out`, and prints the
# seconds that it took and the messages that it sent.
measure() (
  ulimit -t "$1"
  shift
  "$PROGRAM" run "$@" > out || exit 1
  times > used
  awk 'NR == 2 { split($1 $2, t, /[ms]/); print 60 * (t[1] + t[3]) + t[2] + t[4] }' used
  awk '$1 == "marking" { gsub(",", ""); sent += $5 } END { print sent + 0 }' out
)

# Takes a run's arguments, and some more options. With those, it may take three times as long and
# half a second, and more only in proportion to any further messages. Its reports are left in `out`.
about_as_quick() {
  plain=$(measure 60 $1)
  limit=$(echo $plain | awk '{ print 10 + int(4 * $1) }')  # This only saves waiting for a failure.
  varied=$(measure $limit $1 $2) || { echo "run $1: failed, or took $limit s, with $2"; exit 1; }
  echo $plain $varied | awk -v what="run $1: $2" '
    $3 > 3 * $1 * ($4 > $2 ? $4 / $2 : 1) + 0.5 {
      print what " takes it from " $1 " to " $3 " s"
      exit 1
    }'
}
