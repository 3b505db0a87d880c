#!/bin/sh
# Revises a text in which 300,000 words are divided, and one word has 100,000 hyphens. Then it
# answers the compounds, which have 729 readings each.
set -eu

python3 - <<'PYTHON'
import itertools, random

random.seed(1)
syllables = [c + v for c in ["h", "k", "m", "n", "p", "r", "t", "w", "ng", "wh"] for v in "aeiou"]
stems = random.sample(list(itertools.product(syllables, repeat=3)), 30_000)
long = dict(zip("aeiou", "āēīōū"))

def lengthen(stem):
    return (stem[0][:-1] + long[stem[0][-1]], *stem[1:])

lines = ["style: macron", "[words]", "a", "keke", "kekē", "kēkē"]
lines += ["".join(lengthen(stem)) for stem in stems]
open("list", "w", encoding="utf-8").write("\n".join(lines))

with open("text", "w", encoding="utf-8") as text, open("expected", "w", encoding="utf-8") as expected:
    for count in range(300_000):
        stem, hyphen = random.choice(stems), random.choice(["-", "-\n", "\xad"])
        after = " keke-keke-keke-keke-keke-keke\n" if count % 1000 == 0 else " "
        text.write(hyphen.join(stem) + after)
        expected.write(hyphen.join(lengthen(stem)) + after)

    for file in [text, expected]:
        file.write("a-\n" * 100_000 + "a\n")
PYTHON

"$PROGRAM" text --words list --review sheet --out revised
cmp revised expected
test "$(grep -c '^answer .*:$' sheet)" = 301

sed 's/^all:$/all: kēkē-keke-keke-keke-keke-kekē/' sheet > answered
"$PROGRAM" revised --words list --review answered --out settled
sed 's/keke-keke-keke-keke-keke-keke/kēkē-keke-keke-keke-keke-kekē/' expected | cmp - settled
