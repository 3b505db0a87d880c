#!/bin/sh
# Revises a newspaper of a million words, with 50,000 each of its spaced quotations, broken names,
# web addresses and cut vowels. Then it answers "keep", and saves the text over the first result.
set -eu

printf 'style: macron\n[words]\nka\nngā\nkōrero\nMāori\nNgāti\ntangata *\ntāngata\n' > list
printf '[phrases]\ntāngata Māori\n[protected]\nNgāti Raukawa\n' >> list

python3 - <<'PYTHON'
kept = ':—" Nga korero ", Ngati Rau-\n\n[12]\n\nkawa www.maori.nz/nga “Ka " nga\n\nkorero " nga.” '
for name, first, last in [("text", "Ka korero", "nga tangata"), ("expected", "Ka kōrero", "ngā tāngata")]:
    with open(name, "w", encoding="utf-8") as file:
        file.write(f"{first}{kept}ka ka ka {last} Ma-\naori.\n\n" * 50_000)
        file.write("www." + "nga/" * 100_000 + " Ngati Rau-" + "\n1" * 100_000 + "\nkawa\n")
PYTHON

"$PROGRAM" text --words list --review sheet --out revised 2> warnings
cmp revised expected
test "$(grep -c '^answer .*:$' sheet)" = 50000

sed 's/^all:$/all: keep/' sheet > answered
"$PROGRAM" text --words list --review answered --out revised 2> warnings
cmp revised expected
grep -q ' 0 left for a speaker' warnings
