#!/bin/sh
# Tests the output and exit codes of the built program, $PROGRAM. It runs in an empty folder.
set -eu

# Runs a command, saves what it prints in the files out and err, and checks its exit code.
expect_exit() {
  expected_code=$1
  shift
  code=0
  "$@" > out 2> err || code=$?
  if [ "$code" != "$expected_code" ]; then
    echo "$*: expected exit code $expected_code, but got $code: $(cat err)"
    exit 1
  fi
}

expect_text() {
  grep -qF -- "$2" "$1" || { echo "expected '$2' in $1, but got: $(cat "$1")"; exit 1; }
}

printf 'sheet 2 x 1\nfold left under right\nspine left\n' > folio.fold
expect_exit 0 "$PROGRAM" folio.fold
expect_text out '│ 4 ↑ ║ 1 ↑ │'

expect_exit 2 "$PROGRAM" missing
expect_text err 'no such file or folder'

expect_exit 0 "$PROGRAM" --help
expect_text out usage

expect_exit 2 "$PROGRAM" --no-such-option

# A refused script prints nothing that could be sent to the press.
printf 'sheet 2 x 1\nfold left under right\nspine right\n' > loose.fold
expect_exit 1 "$PROGRAM" loose.fold
expect_text err 'loose.fold:3: error: the bundle has no fold at its right edge'
[ ! -s out ]

if [ -e /dev/full ]; then
  expect_exit 3 sh -c '"$0" folio.fold > /dev/full' "$PROGRAM"
fi

# A sheet of 512 x 512 leaves has each of its pages once.
{
  echo 'sheet 512 x 512'
  for _ in 1 2 3 4 5 6 7 8 9; do printf 'fold top over bottom\nfold left under right\n'; done
  echo 'spine left'
} > large.fold
expect_exit 0 "$PROGRAM" large.fold
grep '^│' out | LC_ALL=C tr -cs '0-9' '\n' | grep . | sort -n > pages
seq 524288 | cmp - pages

# Sequences can nest far deeper than a stack would allow.
awk 'BEGIN {
  print "define s0\nfold left over right\nend"
  for (i = 1; i <= 200000; i++) print "define s" i "\ndo s" (i - 1) "\nend"
  print "sheet 2 x 1\ndo s200000\nspine left"
}' > deep.fold
expect_exit 0 "$PROGRAM" deep.fold
expect_text out 'pages 1-4'

# A fold that's flagged at the bottom of them is traced through every use.
awk '/^sheet/ { $0 = "sheet 3 x 1\nfold right 1 over left" } { print }' deep.fold > deep-loose.fold
expect_exit 1 "$PROGRAM" deep-loose.fold
expect_text err 'deep-loose.fold:2: error: this fold prevents binding: 1 leaf would be loose'
[ "$(grep -c 'which is used here' err)" = 200001 ]

# A book of 20,000 sheets has each of its pages once.
awk 'BEGIN {
  print "define quarto\nfold top under bottom\nfold left under right\nend"
  for (i = 0; i < 20000; i++) print "sheet 2 x 2\ndo quarto\nspine left"
}' > long.fold
expect_exit 0 "$PROGRAM" long.fold
grep '^│' out | LC_ALL=C tr -cs '0-9' '\n' | grep . | sort -n > pages
seq 160000 | cmp - pages

# So does one whose sheets are each tucked into the one before.
awk '/^sheet/ && sheets++ { $0 = $0 " inside" } { print }' long.fold > tucked.fold
expect_exit 0 "$PROGRAM" tucked.fold
grep '^│' out | LC_ALL=C tr -cs '0-9' '\n' | grep . | sort -n > pages
seq 160000 | cmp - pages
expect_text out 'Section: sheets 1-20000, pages 1-160000. Sew through spread 80000-80001.'

# If none of them opens, each is flagged.
sed 's/^spine left/spine top/' tucked.fold > shut.fold
expect_exit 1 "$PROGRAM" shut.fold
[ "$(grep -c '^shut.fold:2: error: this fold keeps the sheet from opening' err)" = 20000 ]
[ ! -s out ]

# The sheet of 512 x 512 opens at its center.
printf 'sheet 2 x 1 inside\nfold left under right\nspine left\n' | cat large.fold - > holder.fold
expect_exit 0 "$PROGRAM" holder.fold
expect_text out 'Section: sheets 1-2, pages 1-524292. Sew through spread 262146-262147.'
mv out holder.out

# By itself, each of those two sheets is its part of that output.
expect_exit 0 "$PROGRAM" --sheet 1 holder.fold
sed '/^Sheet 2:/,/^Each arrow/{/^Each arrow/!d;}' holder.out | cmp - out
expect_exit 0 "$PROGRAM" --sheet 2 holder.fold
sed -n '/^Sheet 2:/,$p' holder.out | cmp - out

# Two spines would hold the large sheet's leaves, but it opens at only one.
awk '/^spine/ && !spines++ { $0 = "spine right" } { print }' holder.fold > loose-holder.fold
expect_exit 1 "$PROGRAM" loose-holder.fold
expect_text err 'With these folds, `spine left` would hold every leaf.'

# The innermost of 20,000 sheets knows its section, though the sheet after it can't be folded.
printf 'sheet 3 x 1\nspine left\n' | cat tucked.fold - > unfinished.fold
expect_exit 0 "$PROGRAM" --sheet 20000 < unfinished.fold
expect_text out 'Sheet 20000: 2 x 2 leaves, pages 79997-80004, inside sheet 19999'
expect_text out 'Section: sheets 1-20000, pages 1-160000. Sew through spread 80000-80001.'
[ ! -s err ]

expect_exit 1 "$PROGRAM" --sheet 20001 unfinished.fold
expect_text err 'the bundle is still 3 x 1 leaves'
[ ! -s out ]

expect_exit 2 "$PROGRAM" --sheet 20002 unfinished.fold
expect_text err 'the script has 20001 sheets'
[ ! -s out ]

# Each of 20,000 odd sheets is flagged, for the good one that follows them.
sed 's/^sheet 2 x 2/sheet 3 x 3/' long.fold | cat - folio.fold > odd.fold
expect_exit 1 "$PROGRAM" --sheet 20001 odd.fold
[ "$(grep -c 'error: no folding can bind an odd number of leaves' err)" = 20000 ]
[ ! -s out ]
