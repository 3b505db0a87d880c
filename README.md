# Macron review for Māori texts

`macrons` restores the long vowels of an older Māori text from a tribe's own word list. It reads macrons (Māori), doubled letters (Maaori), two dots (Mäori) and no mark at all, and converts the clear cases to the house style. The rest go on a review sheet for a speaker, grouped by word and with their context.

## Running it
Build it with `stet build`, which needs Python 3.11 or later and a C compiler. Keep tmp/main.foreign beside the program, since it has the Python that separates letters from marks.

    tmp/main example/letter.txt --words example/words.txt --review tmp/sheet.txt

prints

    Ka tae mai ngā tāngata Māori.
    Ka kōrero a Maaka mō ngā whakaaro: “Nga mihi ki a koutou.”
    Ka whakaāhua te tangata i te keke.

`--out FILE` saves the text instead, and `--style macron` or `--style double` overrides the house style. All files are plain UTF-8 text. It exits with 0 even if questions remain, with 2 for a mistake in its input, and with 3 if it can't write.

## The review sheet
Keep one sheet for each text. The run above puts this in tmp/sheet.txt, among its questions:

    == keke (1 place)
    # It has several approved readings.
    # Choices: keke (cake), kekē (to creak), kēkē (armpit), keep

    # Line 3: … whakaāhua te tangata i te [keke].
    answer 88ff304542936bc8:

A speaker writes a choice after `answer …:`, or after a group's `all:` to fill each of its blanks. Run the same command again, on the original or the revised text, and the answers are applied and kept on the sheet. To respell a word that isn't listed, add it to the word list.

## The word list
    style: macron

    [words]
    ngā
    tangata = person
    tāngata = people
    whaka+aro

    [phrases]
    ngā tāngata

    [protected]
    Maaka

- `style` is the house style, `macron` or `double`, and is also how the list itself shows long vowels.
- `[words]` has one reading on each line, with any meaning after `=`. A `+` shows where word parts join, so that whakaaro never becomes whakāro. A list in the `double` style has to have it wherever the same vowel is on both sides of a join.
- `[phrases]` settle words that have several readings. Their words have to be in `[words]`.
- `[protected]` has one name or passage on each line. Anything in quotation marks is protected too.
- `#` begins a comment.

## Protected names
A listed name or passage stays exactly as written, and raises no question, in any of these cases or several together:
- A word has a hyphen in it, with or without a line's end after it: Ngati Rau-kawa.
- A word has an editor's square brackets in it: Ngati [Rau]kawa.
- Hyphens and spaces stand for each other between its words: Te Whanau a-Apanui.
- Digits are attached to a word, or letters are joined to either end by an apostrophe, hyphen, dot or square bracket: Ngati Toa1, Ngati Toa's. The whole joined word stays as written.

The name has to be there in whole words, so Ngati Toa doesn't protect "Ngati Toanga", and Ngati Raukawa doesn't protect "Ngati Rau kawa".

## English in a text
Nothing guesses at a word's language. If tō is the only approved reading of "to", an English "to" becomes "tō" too, with no question. An office with bilingual texts can list "to" as a second reading, so that a speaker or a phrase decides, or put the English passage under `[protected]`. English in quotation marks is left alone already.

NOTES.md has the finer rules.

## What's proved, checked and tested
**Proved**, of the step that revises the words:
- A word that was found to be protected stays exactly as written.
- A word that fits several approved readings doesn't change unless it has a speaker's answer, or the phrases that were found around it agree on one reading.
- A word that's put to a speaker doesn't change meanwhile. No word is added or dropped, and nothing between the words changes.

It's also proved that written vowels never fit a reading that's shorter than they show, or that has more vowels than they have letters, and that a reading's vowels are spelled at their full length in either style.

**Checked on every run:** a second run on the revised text and the new sheet would change neither. If it would, the program stops before it writes anything. The letters that Python returns are checked to make up the word.

**Only tested:** splitting the text and joining it again, finding names, quotations and phrases, looking up readings, converting clear cases, capitals, and reading and writing the list and the sheet. Whole runs are compared with a separate model, generated names are tried with breaks and attachments, and saving the sheet is tried under crashes and beside another run. A text of a million words takes about 7 seconds and 800 MB.
