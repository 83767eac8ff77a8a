#!/bin/sh
# Tests the output and exit codes of the built program, $PROGRAM. It runs in an empty folder.
set -eu

# Runs a command, saves what it prints in the files out and err, and checks its exit code.
expect_exit() {
  expected_code=$1
  shift
  code=0
  "$@" > out 2> err || code=$?
  if [ "$code" != "$expected_code" ]; then
    echo "$*: expected exit code $expected_code, but got $code: $(cat err)"
    exit 1
  fi
}

expect_text() {
  grep -qF -- "$2" "$1" || { echo "expected '$2' in $1, but got: $(cat "$1")"; exit 1; }
}

examples=$(dirname "$0")/../examples

expect_exit 0 "$PROGRAM" list "$examples/checkout.routines"
expect_text out 'discount: line 6 -> line 20'

expect_exit 1 "$PROGRAM" cover "$examples/checkout.routines" "$examples/checkout.cases"
expect_text out 'missing discount: line 6 -> line 20'
expect_text out '12 of 13 pairs covered'

# README.md's way from a draft to exit 0.
cover_fees() { "$PROGRAM" cover "$examples/fees.routines" "$examples/fees.cases" "$@"; }
expect_exit 1 cover_fees --draft
head -n 4 out > drafted
expect_exit 2 cover_fees --excuses drafted
expect_text err 'drafted:2: an excuse needs a reason'
sed "s/\"\"/\"express can't be both 0 and not 0\"/" drafted > fees.excuses
tail -n 3 fees.excuses | cmp - "$examples/fees.excuses"
expect_exit 0 cover_fees --excuses fees.excuses
expect_text out "excused fee: line 2 -> line 8: express can't be both 0 and not 0"
expect_text out '1 of 1 test passed, 7 of 8 pairs covered, 1 excused'

# Every pair is covered here, so only the note shows that two lines never run.
printf 'entry f(x)\nreturn x\nx = 1\nreturn x\nend\n' > dead
printf 'test "a"\nf(1) == 1\n' > passing
for command in 'list dead' 'cover dead passing'; do
  expect_exit 0 "$PROGRAM" $command
  expect_text out 'left out, since no test can get there: lines 3, 4'
done

expect_exit 2 "$PROGRAM" list missing
expect_text err 'no such file or folder'

# Lost output mustn't look like full coverage.
if [ -w /dev/full ]; then
  expect_exit 2 sh -c '"$PROGRAM" cover dead passing > /dev/full'
  expect_text err 'standard output'

  printf 'test "a"\nf(1) == 2\n' > failing
  expect_exit 2 sh -c '"$PROGRAM" cover dead failing > /dev/full'
  expect_text err 'standard output'
fi

# A failure is written at once, so it isn't lost if a later test has to be interrupted.
printf 'entry f(x)\nagain:\nif x < 0 goto again\nend\n' > loops
printf 'test "wrong"\nf(1) == 1\ntest "endless"\nf(-1)\n' > stuck
: > out
timeout 20 "$PROGRAM" cover loops stuck > out &
running=$!
while [ ! -s out ] && kill -0 "$running" 2> /dev/null; do sleep 0.1; done
expect_text out 'failed "wrong" at stuck:2'
kill "$running"
wait "$running" 2> /dev/null || :

expect_exit 0 "$PROGRAM" --help
expect_text out usage
