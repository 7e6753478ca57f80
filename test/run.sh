#!/bin/sh
# Tests the output and exit codes of the built program, $PROGRAM. It runs in an empty folder.
set -eu

# Runs a command, saves what it prints in the files out and err, and checks its exit code.
expect_exit() {
  expected_code=$1
  shift
  code=0
  "$@" > out 2> err || code=$?
  if [ "$code" != "$expected_code" ]; then
    echo "$*: expected exit code $expected_code, but got $code: $(cat err)"
    exit 1
  fi
}

expect_text() {
  grep -qF -- "$2" "$1" || { echo "expected '$2' in $1, but got: $(cat "$1")"; exit 1; }
}

expect_exit 0 "$PROGRAM"
expect_text out 'Order complete: 200 of 200 bags of 50.0 g'

# A second run repeats the first.
mv out first
expect_exit 0 "$PROGRAM"
diff first out

expect_exit 2 "$PROGRAM" --hoppers 3
expect_text err --hoppers

expect_exit 0 "$PROGRAM" --help
expect_text out usage
expect_text out '--max-over GRAMS'
expect_text out --send-back

# A signal stops a line that's running flat out, and there's still a report.
expect_exit 143 timeout --preserve-status 2 "$PROGRAM" --bags 1000000000
expect_text out 'Order interrupted'

# So does a reader that goes away, with no report and no complaint.
"$PROGRAM" --bags 1000000000 --trace 2> err | head -n 1 > out
expect_text out 'is filled with'
diff /dev/null err

# Runs the program with each way of losing its output. The first argument names what's lost first,
# and the rest are the options.
expect_lost() {
  what=$1
  shift
  command="\"\$PROGRAM\" $*"

  expect_exit 141 sh -c "exec 3<> pipe > pipe 3<&-; $command"  # The reader has left.
  diff /dev/null err

  expect_exit 3 sh -c "$command > /dev/full"
  expect_text err "the $what was lost"
  expect_text err 'the disk is full'

  expect_exit 3 sh -c "$command >&-"
  expect_text err "the $what was lost"
}

mkfifo pipe
expect_lost report
expect_lost report --hoppers 8 --max-wait 100ms  # The line gives up.
expect_lost trace --bags 1 --trace
expect_lost trace --bags 2000 --trace
expect_lost trace --bags 1000000000 --trace  # The line stops, however much of the order is left.

# A signal still counts if it comes while the trace is stuck in a full pipe, whose reader then goes.
"$PROGRAM" --bags 1000000000 --trace > pipe 2> err &
program=$!
{ read -r _; sleep 1; kill "$program"; } < pipe
code=0
wait "$program" || code=$?
[ "$code" = 143 ] || { echo "expected an end by SIGTERM, but got exit code $code"; exit 1; }
diff /dev/null err

# The most hoppers and the finest weights make for the longest search.
expect_exit 0 "$PROGRAM" --bags 1000 --hoppers 32 --label 100000
expect_text out 'Order complete: 1,000 of 1,000 bags'

# It's longer still when hardly anything fits, and each aging load has to be tried.
expect_exit 0 "$PROGRAM" --bags 50 --hoppers 32 --label 100000 --max-over 0 --max-wait 6s
expect_text out 'Order complete: 50 of 50 bags'
expect_text out 'Bag weights: 100,000.0 g to 100,000.0 g'

# With a fit this tight, nearly every load is sent back, and goes stale on the belt.
expect_exit 0 "$PROGRAM" --bags 20000 --hoppers 8 --label 500 --max-over 0 --send-back
expect_text out 'Order complete: 20,000 of 20,000 bags'
