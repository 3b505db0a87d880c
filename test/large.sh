#!/bin/sh
# Revises a text of a million words with a list of 30,000 words and 5,000 names, and then revises
# the result.
set -eu

python3 - <<'PYTHON'
import itertools, random

random.seed(1)
syllables = [c + v for c in ["h", "k", "m", "n", "p", "r", "t", "w", "ng", "wh"] for v in "aeiou"]
stems = random.sample(list(itertools.product(syllables, repeat=3)), 30_000)
long = dict(zip("aeiou", "āēīōū"))

def spell(stem, vowel):
    return stem[0][:-1] + vowel + stem[1] + stem[2]

approved = [spell(stem, long[stem[0][-1]]) for stem in stems]
lines = ["style: macron", "[words]", "te", "keke", "kēkē", *approved, "[phrases]"]
lines += [f"te {word}" for word in approved[:5000]] + ["te kēkē", "[protected]", "Te Maaka"]
lines += [f"Te {word} Keke" for word in approved[:5000]]
open("list", "w", encoding="utf-8").write("\n".join(lines))

with open("text", "w", encoding="utf-8") as text, open("expected", "w", encoding="utf-8") as expected:
    for _ in range(50_000):
        picks = random.choices(range(len(stems)), k=13)
        old = [spell(stems[n], stems[n][0][-1] * random.choice([1, 2])) for n in picks]
        first, second, third = map(str.title, stems[picks[0] % 5000])
        name = f"Te-{first}-\n[{second}]{third} Keke1"
        text.write(f"te {' '.join(old)}, te keke, keke, Te Maaka, {name} “{old[0]}”\n")
        expected.write(f"te {' '.join(approved[n] for n in picks)}, te kēkē, keke, Te Maaka, {name} “{old[0]}”\n")
PYTHON

"$PROGRAM" text --words list --review sheet --out revised
cmp revised expected
test "$(grep -c '^answer .*:$' sheet)" = 50000

sed 's/^all:$/all: kēkē/' sheet > answered
"$PROGRAM" revised --words list --review answered --out settled
sed 's/, keke,/, kēkē,/' expected | cmp - settled

# A star takes all of those questions off the sheet, and changes nothing in the text.
sed 's/^keke$/keke */' list > starred
"$PROGRAM" text --words starred --review sheet --out revised
cmp revised expected
test "$(grep -c '^answer ' sheet)" = 0
