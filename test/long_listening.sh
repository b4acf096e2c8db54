#!/bin/sh
# Runs the built program, $PROGRAM, through a round of listening to a million uncertain words.
set -eu

awk 'BEGIN {
  print "start,end,word"
  for (i = 0; i < 1000000; i++) printf "%.1f,%.1f,w%d\n", i * 0.4, (i + 1) * 0.4, i
}' > words.csv
printf 'start,end,speaker\n0,400000,Ann\n0,400000,Bob\n' > speakers.csv
echo start,end,until > closed.csv
transcribe() { "$PROGRAM" words.csv speakers.csv closed.csv --as-of 2020-01-01 "$@" > summary; }

transcribe --out out
grep -q '^1,000,000 words: 1,000,000 uncertain, 0 closed' summary

# Of every ten words, staff give six to Ann and three to Bob, and can't tell the last.
awk 'NR == 1 { print; next } {
  n = (NR - 2) % 10
  print $0 (n < 6 ? "Ann" : n < 9 ? "Bob" : "?")
}' out/uncertain.csv > decisions.csv
transcribe --out out --decisions decisions.csv
grep -q '^1,000,000 words: 100,000 uncertain, 900,000 decided, 0 closed' summary
tr -d '"' < out/uncertain.csv | cmp - decisions.csv
test "$(grep -c '\] Bob: w[0-9]*6 w[0-9]*7 w[0-9]*8$' out/public.txt)" = 100000

# A copy that has lost its last row is refused.
sed '$d' decisions.csv > short.csv
code=0
transcribe --out out --decisions short.csv 2> err || code=$?
test "$code" = 2
grep -q '^turns: out/uncertain.csv, line 1000001: this decision would be lost' err
tr -d '"' < out/uncertain.csv | cmp - decisions.csv

# The speakers then swap names. The decisions keep their people, and the new list reads back.
transcribe --out named --decisions decisions.csv --name Ann=Bob --name Bob=Ann
grep -q '^1,000,000 words: 100,000 uncertain, 900,000 decided, 0 closed' summary
sed 's/] Ann:/] was Ann:/; s/] Bob:/] Ann:/; s/] was Ann:/] Bob:/' out/public.txt |
  cmp - named/public.txt
transcribe --out again --decisions named/uncertain.csv --name Ann=Bob --name Bob=Ann
diff -r named again
