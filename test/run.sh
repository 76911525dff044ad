#!/bin/sh
# Tests the output and exit codes of the built program, $PROGRAM. It runs in an empty folder.
set -eu

# Runs a command, saves what it prints in the files out and err, and checks its exit code.
expect_exit() {
  expected_code=$1
  shift
  code=0
  "$@" > out 2> err || code=$?
  if [ "$code" != "$expected_code" ]; then
    echo "$*: expected exit code $expected_code, but got $code: $(cat err)"
    exit 1
  fi
}

expect_text() {
  grep -qF -- "$2" "$1" || { echo "expected '$2' in $1, but got: $(cat "$1")"; exit 1; }
}

printf 'material,old,new\na,1,2\n' > in
expect_exit 3 "$PROGRAM" in --level 1:1
expect_text out '1 pair from 1 material'

expect_exit 2 "$PROGRAM" missing --level 1:1
expect_text err 'no such file or folder'

expect_exit 0 "$PROGRAM" --help
expect_text out usage

# A large study: 1,000 materials in duplicate, which the new analyzer reads 3 units higher.
awk 'BEGIN {
  print "material,old,new"
  for (i = 0; i < 2000; i++) print int(i / 2) "," 20 + i "," 23 + i + (i * 7 % 5 - 2)
}' > large
expect_exit 0 "$PROGRAM" large --level 100:4
expect_text out '1,000 pairs from 1,000 materials'
expect_exit 1 "$PROGRAM" large --level 100:2

# The same study, with 100,000 more rows of 51 materials set aside.
awk 'NR == 1 { print $0 ",set aside"; next } { print $0 "," }
  END { for (i = 0; i < 100000; i++) print i % 51 ",30,300,clot" }' large > aside
expect_exit 3 "$PROGRAM" aside --level 100:4
expect_text out 'Line 102001, material 39 (old 30, new 300): clot'
expect_text out 'Materials with a reading set aside: 51, where agreement allows 50'
expect_text out 'At 100, too many materials were set aside to show agreement.'

# Far more materials than could be fitted, of which the range keeps 200.
awk 'BEGIN {
  print "material,old,new"
  for (i = 1; i <= 100000; i++) print i "," i "," 3 + i + (i * 7 % 5 - 2)
}' > wide
expect_exit 0 "$PROGRAM" wide --level 100:6 --range -5:200
expect_text out 'Range asked for: -5 to 200, with 99,800 materials outside it'

# A report that's lost isn't a success.
if [ -w /dev/full ]; then
  expect_exit 2 sh -c '"$PROGRAM" in --level 1:1 > /dev/full'
  expect_text err 'the report is incomplete'
fi
