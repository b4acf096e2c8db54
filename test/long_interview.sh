#!/bin/sh
# Runs the built program, $PROGRAM, on a million words, which is 111 hours of talk.
set -eu

# The words are listed backward. Ann and Bob change places every ten words.
awk 'BEGIN {
  print "start,end,word"
  for (i = 999999; i >= 0; i--) printf "%.1f,%.1f,w%d\n", i * 0.4, (i + 1) * 0.4, i
}' > words.csv
awk 'BEGIN {
  print "start,end,speaker"
  for (i = 0; i < 100000; i++) printf "%d,%d,%s\n", i * 4, (i + 1) * 4, i % 2 ? "Ann" : "Bob"
}' > speakers.csv

# Each passage clips the last of every 10,000 words, and the one before it.
awk 'BEGIN {
  print "start,end,until"
  for (i = 1; i <= 100; i++) printf "%.3f,%.3f,9999-12-31\n", i * 4000 - 0.401, i * 4000 - 0.399
}' > closed.csv

"$PROGRAM" words.csv speakers.csv closed.csv --out out > summary
grep -q '^1,000,000 words: 0 uncertain, 200 closed' summary

awk 'BEGIN { for (i = 0; i < 1000000; i++) print "w" i }' > all
awk '(NR - 1) % 10000 < 9998' all > open
tr ' {}' '\n\n\n' < out/archival.txt | grep '^w' | cmp - all
tr ' ' '\n' < out/public.txt | grep '^w' | cmp - open
test "$(grep -c '^\[Passage from' out/public.txt)" = 100
test "$(grep -c '^\[[0-9]' out/archival.txt)" = 100000
