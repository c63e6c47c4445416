#!/bin/bash
# Times a tester's round of commands, and prints a checksum of each one's output.
# Run it as `round.sh PROGRAM`, in a folder where `python3 campaign.py 2` has made the files.
program=$1

step() {
  TIMEFORMAT="%3R s  $1"
  shift
  time "$program" "$@" > output 2>&1
  echo "         exit code $?, checksum $(cksum < output)"
}

step 'count' count camera log -k 4
step 'count, with an early setting' count camera log -k 4 --with iso0
step 'count, with a late setting' count camera log -k 4 --with aspect7
step 'list' list camera log -k 4 --page 2000000
step 'try' try camera log -k 4 $(cat proposed)
step 'fill 100 tests' fill camera log -k 4 --tests 100
step 'fill at strength 3' fill camera log
