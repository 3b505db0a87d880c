#!/bin/sh
# Runs the built program, $PROGRAM, on real files. It starts in an empty folder.
set -eu

printf 'style: macron\n[words]\nngā\nMāori\n' > list
printf 'Nga Mäori\n' > text
"$PROGRAM" text --words list --review sheet --out revised
test "$(cat revised)" = 'Ngā Māori'
