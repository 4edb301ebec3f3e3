#!/bin/sh
# Tests the output and exit codes of the built program, $PROGRAM. It runs in an empty folder.
set -eu

# Runs a command, saves what it prints in the files out and err, and checks its exit code.
expect_exit() {
  expected_code=$1
  shift
  code=0
  "$@" > out 2> err || code=$?
  if [ "$code" != "$expected_code" ]; then
    echo "$*: expected exit code $expected_code, but got $code: $(cat err)"
    exit 1
  fi
}

expect_text() {
  grep -qF -- "$2" "$1" || { echo "expected '$2' in $1, but got: $(cat "$1")"; exit 1; }
}

printf '1-3140 pass 20ms\n3141-5000 fail 20ms\n' > series
expect_exit 0 "$PROGRAM" series
expect_text out 'Culprit: build 3141 failed, and build 3140 passed.'

# If the third trial weren't canceled, this would take an hour.
printf '1 pass 50ms\n2 fail 100ms\n3 fail 1h\n' > series
expect_exit 0 timeout 30 "$PROGRAM" --timeline series
expect_text out ' 3  canceled'

# Many threads race, on trials so short that answers and cancellations cross.
awk 'BEGIN {
  for (n = 1; n <= 5000; n++)
    print n, (n % 7 == 0 ? "unusable" : n < 3141 ? "pass" : "fail"), (1 + n * 37 % 900) "us"
}' > series
for workers in 1 2 3 4 4 4 4 8 8 16 16 64 256; do
  expect_exit 0 timeout 60 "$PROGRAM" --workers "$workers" series
  expect_text out 'Culprit: build 3141 failed, and build 3140 passed.'
done

# They race again, with repeats that overturn answers and bring canceled builds back.
awk 'BEGIN {
  for (n = 1; n <= 5000; n++)
    print n, (n >= 3141 ? "fail" : n % 3 ? "fail,fail,pass" : "pass"), (1 + n * 37 % 900) "us"
}' > series
for workers in 1 2 4 4 4 8 16 64 256; do
  expect_exit 0 timeout 60 "$PROGRAM" --workers "$workers" --confirm 3 series
  expect_text out 'Culprit: build 3141 failed, and build 3140 passed.'
  expect_text out 'Confirmed: build 3141 failed 3 times.'
done

# And from a window that holds the culprit, has it at an edge, or misses it.
for window in '3000 3200' '3140 3200' '3000 3141' '100 200' '4000 4100'; do
  set -- $window
  expect_exit 0 timeout 60 "$PROGRAM" --workers 8 --confirm 3 --good "$1" --bad "$2" series
  expect_text out 'Culprit: build 3141 failed, and build 3140 passed.'
done

printf '1 pass 50ms\n2 fail 50ms\n3-4 pass 50ms\n' > series
expect_exit 4 "$PROGRAM" series
expect_text out 'Contradiction: build 2 failed, but 3, 4 passed.'

# A million builds, each with its own cost and weight.
awk 'BEGIN {
  for (n = 1; n <= 1000000; n++)
    print n, (n < 314159 ? "pass" : "fail"), (30 + n * 7919 % 61) "s", n * 31 % 100
}' > series
expect_exit 0 "$PROGRAM" --instant series
expect_text out 'Culprit: build 314159 failed, and build 314158 passed.'

# Standard input gives the same report, whether it's that file or a pipe.
mv out expected
expect_exit 0 "$PROGRAM" --instant < series
cmp out expected
cat series | expect_exit 0 "$PROGRAM" --instant
cmp out expected

# So does one that begins with a byte-order mark.
{ printf '\357\273\277'; cat series; } > marked
expect_exit 0 "$PROGRAM" --instant marked
cmp out expected
cat marked | expect_exit 0 "$PROGRAM" --instant
cmp out expected

# A bad line is refused while its pipe is still open, as standard input or by name.
mkfifo pipe
for file in - pipe; do
  exec 3<> pipe
  printf '1 pass 5m\n2 oops 5m\n' >&3
  expect_exit 2 timeout 20 "$PROGRAM" --instant "$file" < pipe
  expect_text err 'line 2: '
  exec 3>&-
done

# The most trials that a series can need: every build in the range has to be tried.
printf '0 pass 1s\n1-10000 unusable 1s\n10001 fail 1s\n' > series
expect_exit 1 "$PROGRAM" --instant series
expect_text out 'the first bad build is one of 1 to 10001.'
expect_exit 1 "$PROGRAM" --instant --good 2500 --bad 7500 series
expect_text out 'the first bad build is one of 1 to 10001.'

# A long walk out from an unusable edge, while the trial of a nearer build goes on and on.
printf '0 fail 1s\n1-9 pass 1s\n10-99998 unusable 1s\n99999 unusable 99h\n100000 unusable 1s\n' > series
printf '100001 fail 1s\n' >> series
expect_exit 1 timeout 30 "$PROGRAM" --instant --good 100000 series
expect_text out 'the first bad build is one of 10 to 100001.'

# Every build that's doubted is overturned.
printf '1-100000 fail,pass 1s\n' > series
expect_exit 1 timeout 30 "$PROGRAM" --instant --confirm 2 series
expect_text out 'no failure held up, and the last build, 100000, passed.'
printf '0 pass 1s\n1-100000 pass,pass,fail 1s\n' > series
expect_exit 0 timeout 30 "$PROGRAM" --instant --confirm 100 --trust fail series
expect_text out 'Confirmed: build 0 passed 100 times.'

expect_exit 2 "$PROGRAM" missing
expect_text err 'no such file or folder'

expect_exit 0 "$PROGRAM" --help
expect_text out usage
expect_text out '--good B'
expect_text out '--bad B'
