#!/bin/sh
# Runs the built program, $PROGRAM, on real files. It starts in an empty folder.
set -eu

printf 'style: macron\n[words]\nngā\nMāori\n' > list
printf 'Nga Mäori\n' > text
"$PROGRAM" text --words list --review sheet --out revised
test "$(cat revised)" = 'Ngā Māori'

# An input isn't overwritten through a link either.
ln text hard
ln -s text soft
for link in hard soft; do
  status=0
  "$PROGRAM" text --words list --review sheet --out $link 2> message || status=$?
  test $status = 2
  grep -q "writing $link would overwrite text" message
done
test "$(cat text)" = 'Nga Mäori'

# Nor is a new sheet, through a link that led nowhere when the run began.
ln -s new-sheet dangling
status=0
"$PROGRAM" text --words list --review new-sheet --out dangling || status=$?
test $status = 2
test "$(head -n 1 new-sheet)" = '# Macron review'
