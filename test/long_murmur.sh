#!/bin/sh
# Runs the built program, $PROGRAM, on one story with 200,000 murmurs in the middle of it.
set -eu

awk 'BEGIN {
  print "start,end,word"
  print "0,1,We"
  for (i = 1; i <= 200000; i++) printf "%d,%d,mm\n", i, i + 1
  print "200001,200002,left."
}' > words.csv

# Every other murmur is Bob's, and the rest are a tie among three listeners.
awk 'BEGIN {
  print "start,end,speaker"
  print "0,1,Ann"
  print "1,200001,Bob"
  for (i = 2; i <= 200000; i += 2) printf "%d,%d,Dee\n%d,%d,Cy\n", i, i + 1, i, i + 1
  print "200001,200002,Ann"
}' > speakers.csv
echo start,end,until > closed.csv

"$PROGRAM" words.csv speakers.csv closed.csv --out out > summary
grep -q '^200,002 words: 100,000 uncertain, 0 closed' summary

awk 'BEGIN {
  printf "\n[00:00:00] Ann: We"
  for (i = 0; i < 100000; i++) printf " [Bob: mm] [Uncertain (Bob or Cy or Dee): mm]"
  print " left."
}' > story
tail -n +2 out/archival.txt | cmp - story
tail -n +2 out/public.txt | cmp - story
test "$(grep -c ',mm,tie,Bob or Cy or Dee,$' out/uncertain.csv)" = 100000
