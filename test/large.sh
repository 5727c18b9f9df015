#!/bin/sh
# Runs the built program, $PROGRAM, on a terminal that's larger than any real one, and on a pipe of
# great length. It starts in an empty folder.
set -eu

expect_exit() {
  expected=$1
  shift
  code=0
  "$PROGRAM" "$@" > out 2> err || code=$?
  [ "$code" = "$expected" ] || { echo "$*: exit code $code, not $expected: $(head err)"; exit 1; }
}

expect_line() {
  grep -qxF -- "$1" out || { echo "expected '$1', but the review begins: $(head out)"; exit 1; }
}

# 500 tanks, each with a valve to one header, which a pump empties to the jetty.
awk 'BEGIN {
  print "               P1      OUT"
  print "            +--(>)->---X--[JETTY]"
  for (n = 1; n <= 500; n++) {
    printf "       V%03d |\n", n
    printf "[T%03d]--X---+\n", n
  }
}' > site

# Each tank is loaded in turn, in 2,000 steps.
awk 'BEGIN {
  print "initially closed *"
  print "initially open OUT"
  for (n = 1; n <= 500; n++) printf "allow T%03d -> JETTY\n", n
  for (n = 1; n <= 500; n++) printf "open V%03d\nstart P1\nstop P1\nclose V%03d\n", n, n
}' > plan

expect_exit 0 site plan
expect_line "No problems found."
expect_line "STEP 2000: close V500"

# One valve is left open, near the end.
grep -vx "close V499" plan > careless
expect_exit 1 --brief site careless
expect_line "2 PROBLEMS FOUND"
expect_line "  T499 can reach T500: steps 1996-1998"

# The same loading as 500 transfers, in 3,000 steps.
awk 'BEGIN {
  print "initially closed *"
  print "initially open OUT"
  for (n = 1; n <= 500; n++) {
    printf "begin T%03d -> JETTY by P1\nopen V%03d\nstart P1\n", n, n
    printf "stop P1\nclose V%03d\nend T%03d -> JETTY\n", n, n
  }
}' > transfers

expect_exit 0 --brief site transfers
expect_line "Transfer: T500 -> JETTY by P1, lined up at step 2997"

# The last tank's valve is never opened.
grep -vx "open V500" transfers > forgetful
expect_exit 1 --brief site forgetful
expect_line "2 PROBLEMS FOUND"
expect_line "  P1 is running with no open inlet: step 2996"
expect_line "  T500 -> JETTY by P1 was never lined up: step 2999"

# The pump is changed over from each tank to the next, and no one-way valve keeps the two apart.
awk 'BEGIN {
  print "initially closed *"
  print "initially open OUT V001"
  print "initially running P1"
  for (n = 1; n <= 500; n++) printf "allow T%03d -> JETTY\n", n
  for (n = 1; n < 500; n++) printf "switch V%03d to V%03d\n", n, n + 1
}' > switches

expect_exit 1 site switches
expect_line "998 PROBLEMS FOUND"
expect_line "STEP 499: switch V499 to V500"
expect_line "  PROBLEM  T499 can reach T500 through V499, V500 during the switch"

# With no positions known, every tank might reach every other, and the jetty.
: > empty
expect_exit 1 --brief site empty
expect_line "250,000 PROBLEMS FOUND"

awk 'BEGIN { printf "[A]"; for (n = 0; n < 200000; n++) printf "--->-"; print "[B]" }' > long
expect_exit 1 long empty
expect_line "1 PROBLEM FOUND"
