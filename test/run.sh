#!/bin/sh
# Tests the output and exit codes of the built program, $PROGRAM. It runs in an empty folder.
set -eu

# Runs a command, saves what it prints in the files out and err, and checks its exit code.
expect_exit() {
  expected_code=$1
  shift
  code=0
  "$@" > out 2> err || code=$?
  if [ "$code" != "$expected_code" ]; then
    echo "$*: expected exit code $expected_code, but got $code: $(cat err)"
    exit 1
  fi
}

expect_text() {
  grep -qF -- "$2" "$1" || { echo "expected '$2' in $1, but got: $(cat "$1")"; exit 1; }
}

printf 'start,end,word\n0,1,open\n1,2,secret\n' > words.csv
printf 'start,end,speaker\n0,2,Ann\n' > speakers.csv
printf 'start,end,until\n1.9,3,9999-12-31\n' > closed.csv

umask 022
expect_exit 0 "$PROGRAM" words.csv speakers.csv closed.csv --out new/folder
expect_text out '2 words: 0 uncertain, 1 closed'
expect_text new/folder/archival.txt 'Ann: open {secret}'
expect_text new/folder/public.txt 'Ann: open'
test "$(grep -l secret new/folder/*)" = new/folder/archival.txt

# Only the public transcript can be read by other users.
test "$(find new/folder -type f -perm -004)" = new/folder/public.txt

# A file that's replaced keeps the permissions that its owner gave it.
chmod 640 new/folder/archival.txt new/folder/public.txt
expect_exit 0 "$PROGRAM" words.csv speakers.csv closed.csv --out new/folder
test "$(find new/folder -type f -perm 640 | wc -l)" -eq 2

# A link doesn't lead the archival transcript into the public one.
mkdir linked
ln -s public.txt linked/archival.txt
expect_exit 3 "$PROGRAM" words.csv speakers.csv closed.csv --out linked
test "$(grep -c secret linked/public.txt)" = 0

# A summary that can't be printed is a failed write like any other, but the files are whole.
if [ -w /dev/full ]; then
  expect_exit 3 sh -c '"$0" words.csv speakers.csv closed.csv --out logged > /dev/full' "$PROGRAM"
  expect_text err 'turns: the files were written'
  cmp logged/public.txt new/folder/public.txt

  # A passage doesn't open if its warning can't be printed.
  printf 'start,end,until\n1.9,3,1945-12-31\n' > opened.csv
  expect_exit 3 sh -c '"$0" words.csv speakers.csv opened.csv --out logged 2> /dev/full' "$PROGRAM"
  cmp logged/public.txt new/folder/public.txt
fi

expect_exit 2 "$PROGRAM" words.csv speakers.csv missing.csv --out new/folder
expect_text err 'no such file or folder'
expect_text err 'turns: new/folder/public.txt is from an earlier run'

# Looking for an old public transcript makes no folder, and finds one that's a link to elsewhere.
expect_exit 2 "$PROGRAM" words.csv speakers.csv missing.csv --out site
test ! -e site
test "$(wc -l < err)" -eq 1
mkdir site
ln -s ../new/folder/public.txt site/public.txt
expect_exit 2 "$PROGRAM" words.csv speakers.csv missing.csv --out site/
expect_text err 'turns: site/public.txt is from an earlier run'

expect_exit 0 "$PROGRAM" --help
expect_text out usage
