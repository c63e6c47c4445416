#!/bin/sh
# Runs the built program, $PROGRAM, on a large campaign. It runs in an empty folder.
set -eu

oracle=$(dirname "$0")/oracle.py

expect_equal() {
  [ "$1" = "$2" ] || { echo "expected '$2', but got '$1'"; exit 1; }
}

# 60 settings of 4 values make C(60, 4) * 4^4 = 124,834,560 combinations of four.
awk 'BEGIN { for (s = 0; s < 60; s++) print "s" s ": a b c d" }' > camera
echo 'forbid s3=a s40=b' >> camera

# These four tests share nothing, and each is logged 500 times.
awk 'BEGIN {
  for (t = 0; t < 2000; t++) {
    for (s = 0; s < 60; s++) printf "s%d=%s ", s, substr("abcd", t % 4 + 1, 1)
    print ""
  }
}' > log

forbidden=$((58 * 57 / 2 * 16))
gaps=$((487635 * 252 - forbidden))
expect_equal "$("$PROGRAM" count camera log -k 4 | awk '/^gaps/ { print $2 }' | tr -d ,)" $gaps
expect_equal "$("$PROGRAM" count camera log -k 4 -w s3)" $((32509 * 252 - forbidden))
expect_equal "$("$PROGRAM" count camera log -k 4 -w s3=a -w s40=b)" 0

# The very last combination is all d's, and was tried.
expect_equal "$("$PROGRAM" list camera log -k 4 -n 1 -p $gaps)" '124834558 s56=c s57=d s58=d s59=d'

# One changed value meets every three of the other settings for the first time.
changed=$(head -n 1 log | sed 's/s30=a/s30=b/')
expect_equal "$("$PROGRAM" try camera log -k 4 $changed)" 32509

# A long log is read in pieces, and its first mistake is still the one that's reported.
{ cat log; echo 's40=b s3=a'; cat log; echo 'zoom=2'; } > damaged
expect_equal "$("$PROGRAM" count camera damaged 2>&1)" 'met: damaged:2001: s3=a s40=b is a forbidden pair'
expect_equal "$(cat damaged | "$PROGRAM" count camera - 2>&1)" 'met: -:2001: s3=a s40=b is a forbidden pair'

# A plan for the combinations of three leaves no gaps.
"$PROGRAM" fill camera log > plan
expect_equal "$(cat log plan | "$PROGRAM" count camera - | awk '/^gaps/ { print $2 }')" 0

# An uneven campaign of 133 million combinations, which is large enough for all the tuned code.
awk 'BEGIN {
  for (s = 0; s < 56; s++) {
    size[s] = s % 9 == 4 ? 12 : 2 + s * 7 % 4
    printf "s%d:", s > "uneven"
    for (v = 0; v < size[s]; v++) printf " v%d", v > "uneven"
    print "" > "uneven"
    if (s >= 3) printf "forbid s%d=v1 s%d=v1\n", s - 3, s > "uneven"
  }

  for (t = 0; t < 6000; t++) {
    for (s = 0; s < 56; s++) {
      seed = (seed * 16807 + 1) % 2147483647
      value[s] = seed % 2 ? 0 : int(seed / 2) % size[s]
      if (value[s] != 1 || value[s - 3] != 1) printf "s%d=v%d ", s, value[s]
    }

    print ""
  }
}' > uneven_log

python3 "$oracle" uneven uneven_log 4 50
python3 "$oracle" uneven uneven_log 3

# The oracle says that the answers are right. These checksums say that they haven't changed, so
# replace them if a plan or a layout changes on purpose.
for cores in 1 3; do
  expect_equal "$(STET_CORES=$cores "$PROGRAM" count uneven uneven_log -k 4 | cksum)" '3688986790 1296'
  expect_equal "$(STET_CORES=$cores "$PROGRAM" list uneven uneven_log -k 4 -p 900000 | cksum)" '3924695827 702'
  expect_equal "$(STET_CORES=$cores "$PROGRAM" fill uneven uneven_log -k 4 -n 50 | cksum)" '3673991223 19948'
  expect_equal "$(STET_CORES=$cores "$PROGRAM" fill uneven uneven_log | cksum)" '1696026997 742194'
done

# The same campaign, where two settings in three have the default v0, and the log leaves that out.
{ awk 'BEGIN { for (s = 0; s < 56; s++) if (s % 3) print "default s" s "=v0" }'; cat uneven; } > reset
awk '{
  for (i = 1; i <= NF; i++) if ($i !~ /=v0$/ || substr($i, 2) % 3 == 0) printf "%s ", $i
  print ""
}' uneven_log > short_log
python3 "$oracle" reset short_log 3 50

# A strength as high as the number of settings mustn't visit every subset of them.
awk 'BEGIN { for (s = 0; s < 26; s++) print "s" s ": a b" }' > switches
expect_equal "$("$PROGRAM" count switches - -k 26 -w s12 < /dev/null)" $((1 << 26))
expect_equal "$("$PROGRAM" fill switches - -k 26 -n 20 < /dev/null | grep -c 'closes 1$')" 20
