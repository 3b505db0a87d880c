#!/bin/sh
# Runs the built program, $PROGRAM, on real files. It starts in an empty folder.
set -eu

printf 'style: macron\n[words]\nngā\nMāori\n' > list
printf 'Nga Mäori\n' > text
"$PROGRAM" text --words list --review sheet --out revised
test "$(cat revised)" = 'Ngā Māori'

# An input isn't overwritten through a link either.
ln text hard
ln -s text soft
for link in hard soft; do
  status=0
  "$PROGRAM" text --words list --review sheet --out $link 2> message || status=$?
  test $status = 2
  grep -q "writing $link would overwrite text" message
done
test "$(cat text)" = 'Nga Mäori'

# Nor is the sheet, by whichever names the two outputs reach it, and even if this run makes it.
ln -s . here
ln -s both link
ln -s here/link chain
for is_new in true false; do
  for review in both here/both link chain; do
    for out in both here/both link chain; do
      if $is_new; then rm -f both; else cp sheet both; fi
      status=0
      "$PROGRAM" text --words list --review $review --out $out 2> message || status=$?
      if [ $status != 2 ] || ! grep -q 'would overwrite' message || grep -qs Māori both; then
        echo "--review $review --out $out wasn't refused" >&2
        exit 1
      fi
    done
  done
done

# Another text's sheet isn't overwritten under any of its names, and no new sheet is made.
cp sheet other
ln other hard_other
ln -s other soft_other
for out in other here/other hard_other soft_other; do
  status=0
  "$PROGRAM" text --words list --review new --out $out 2> message || status=$?
  test $status = 2
  grep -q "$out is a review sheet" message
  cmp sheet $out
  test ! -e new
done

# A pipe or a stream is written without being read first.
mkfifo pipe
timeout 60 cat pipe > piped &
timeout 60 "$PROGRAM" text --words list --review sheet --out pipe
wait
cmp piped revised
"$PROGRAM" text --words list --review sheet --out /dev/stdout | cmp - revised
"$PROGRAM" text --words list --review sheet --out /dev/stdout > printed
cmp printed revised
"$PROGRAM" text --words list --review sheet --out /dev/fd/3 3> printed
cmp printed revised
"$PROGRAM" text --words list --review sheet --out /dev/null
