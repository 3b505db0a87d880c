# Macron review for Māori texts

`macrons` restores the long vowels of an older Māori text from a tribe's own word list. It reads macrons (Māori), doubled letters (Maaori), two dots (Mäori) and no mark at all, and converts the clear cases to the house style. The rest go on a review sheet for a speaker, grouped by word and with their context.

## Running it
Build it with `stet build`, which needs Python 3.11 or later and a C compiler. Keep tmp/main.foreign beside the program, since it has the Python that separates letters from marks.

    tmp/main example/letter.txt --words example/words.txt --review tmp/sheet.txt

prints

    Ka tae mai ngā tāngata Māori.
    Ka kōrero a Maaka mō ngā whakaaro: “Nga mihi ki a koutou.”
    Ka whakaāhua te tangata i te keke.

`--out FILE` saves the text instead, and `--style macron` or `--style double` overrides the house style. All files are plain UTF-8 text. It exits with 0 even if questions remain, with 2 for a mistake in its input, and with 3 if it can't write. If `--out` names a review sheet, which begins with the line `# Macron review`, it exits with 2 and writes nothing.

## The review sheet
Keep one sheet for each text. The run above puts this in tmp/sheet.txt, among its questions:

    == keke (1 place)
    # It has several approved readings.
    # Choices: keke (cake), kekē (to creak), kēkē (armpit), keep

    # Line 3: … whakaāhua te tangata i te [keke].
    answer 88ff304542936bc8:

A speaker writes a choice after `answer …:`, or after a group's `all:` to fill each of its blanks. Run the same command again, on the original or the revised text, and the answers are applied and kept on the sheet. To respell a word that isn't listed, add it to the word list.

A speaker is also asked before the program respells what may be a piece of a word, as in ta-[ko]to and nga-[korero], or the Roman numeral II or ii.

## Hyphenated and broken words
A word with hyphens in it is revised as it would be if printed whole, and every hyphen, space and line's end stays where it was. So `Kawa-⏎natanga` (⏎ is a line's end) becomes `Kāwa-⏎natanga`, and `whai-korero` becomes `whai-kōrero`. These go to a speaker instead:
- **A compound of listed words,** such as `korero-a-iwi`, unless it's spelled right in every reading that fits. Answer with hyphens between its words, as in `kōrero-ā-iwi`. A single word is asked about too if it could be a compound that's spelled differently, as `a-ra` could be arā or ā-rā.
- **A long vowel on both sides of a hyphen,** as in `Ma-⏎aori`. That reading can't be chosen, so answer "keep" or mend the break in a copy of the text. If "keep" is the only choice, the word still counts in its phrases.

**On a sheet that was saved before these words were revised,** "keep" was the only choice for them, and it still keeps the word. Clear each "keep" that you gave for want of a choice, after `answer …:` or `all:`, and run the command again. The word is then revised, or asked about with its choices.

## The word list
    style: macron

    [words]
    ki * = towards
    kī = to say
    ngā
    tangata = person
    tāngata = people
    whaka+aro

    [phrases]
    ngā tāngata

    [protected]
    Maaka

- `style` is the house style, `macron` or `double`, and is also how the list itself shows long vowels.
- `[words]` has one reading on each line, with any meaning after `=`. A `+` shows where word parts join, so that whakaaro never becomes whakāro. A list in the `double` style has to have it wherever the same vowel is on both sides of a join.
- One `*` after a spelling in `[words]` marks that word's usual reading. After `=`, it's part of the meaning. Starring two readings of one word is a mistake.
- `[phrases]` settle words that have several readings. Their words have to be in `[words]`. Where two phrases in the text read a word differently, neither settles any of its words.
- `[protected]` has one name or passage on each line. Anything in quotation marks is protected too, and so are web addresses.
- `#` begins a comment.

## Usual readings
With `ki *` in the list, "ki" is taken to be ki, and is neither on the sheet nor counted as left for a speaker. That holds in either style, and for hyphenated and broken words, wherever the sheet would say only "It has several approved readings". An answer, an approved phrase (even a disputed one) and the writer's own marks each outrank the star, and other kinds of question are still asked. Saved sheets keep their answers when stars are added.

**A starred word's rarer readings can pass unnoticed, unless phrases catch them.** An unmarked "ki" that means kī stays as it is, and nobody is asked. So when you add a star, list the phrases that the rarer readings come in, such as `i kī`.

**A star never respells a word.** Only a phrase or a speaker may change one that has several readings. So with `tāngata *`, an unmarked "tangata" is still asked about.

## Protected names
A listed name or passage stays exactly as written, and raises no question, in any of these cases or several together:
- A word has a hyphen in it, with or without a line's end after it: Ngati Rau-kawa.
- A word is broken by a hyphen or a scan's ¬, with any spaces, line ends, digits and square brackets after it, as at a page's end: `Ngati Rau-⏎⏎[12]⏎kawa`, `Ngati Rau- kawa`.
- A word has an editor's square brackets in it: Ngati [Rau]kawa.
- A vowel has any accent on it, or a loose ¨ or ¯ beside it: Ngati Mâhanga, Ngati Ma¨hanga.
- Hyphens and spaces stand for each other between its words: Te Whanau a-Apanui.
- Digits are attached to a word, or letters are joined to either end by an apostrophe, hyphen, dot or square bracket: Ngati Toa1, Ngati Toa's. The whole joined word stays as written.

The name has to be there in whole words, so Ngati Toa doesn't protect "Ngati Toanga", and Ngati Raukawa doesn't protect "Ngati Rau kawa".

**Anything else at a page's end interrupts the name,** and its other words may then be revised, with no warning. That goes for letters, as in a page's heading, `[p. 12]` or `xii`, for other punctuation, as in `12.` or `(12)`, and for a break that's printed as a dash or has a space before its hyphen. A heading between two of the name's words does the same. In a copy of the text, move the heading to after the name. Or list the name with its interruption, as in `Ngati Rau TE MAORI kawa`, which protects the heading there too.

## Web addresses
An address runs from `http://`, `https://` or `www.`, in capitals or not, to the next space or line's end. Every word that's wholly or partly in it stays as written, and raises no question.

- **Nothing else is taken for an address.** So the words after the slash in `nga/korero`, `maori.nz/korero`, `ftp://maori.nz/korero` and `C:\maori\korero` are revised, with no warning. Put such an address under `[protected]`, or write `https://` before it.
- **A line's end or a space ends it,** so the rest of a broken address is revised, with no warning, as in `www.maori.nz/⏎korero`. Only a word that's hyphenated there stays whole. Join the lines in a copy of the text, or put the address under `[protected]`. A line of the list ends at `#` or `=`, so write a space for each of those.
- **Punctuation doesn't end it,** so the last word of `www.maori.nz—korero` is neither revised nor asked about. Put a space after the address.

## Limits in finding quotations
Quotations are found by their marks alone. In any of the cases below, an office can keep a passage as written by putting it under `[protected]`, or mend the marks in a copy of the text.

- **Straight marks with a space on each side don't nest.** `" a " b " c "` is two quotations, so b is revised, with no warning. For one inside another, write `“ a “ b ” c ”`.
- **A straight mark with a space on one side and punctuation on the other** is paired like one with a space on each side, so it doesn't nest in such a quotation either. That goes for a colon, a dash (—, – or -), ( or [ before the mark, as in `:—" Nga`, and for a comma, semicolon, colon, !, ?, ), ] or a full stop after it, as in `korero ", mo`. A line's end counts as a space. Curly marks avoid all of the following.
  - With any other punctuation, the mark faces away from its space. So the first mark of `mea," nga korero "` closes, and those two words are revised, with warnings. A mark before an ellipsis opens.
  - A mark of the first sort that finds no partner leaves its whole paragraph as written, with a warning. Add the missing mark to have the other words revised.
  - Two marks that have each lost their partner pair with each other. In `Nga korero—" ka tae—" mo`, "Nga korero" is revised, with no warning.
  - A mark that begins a line never closes a quotation, since old printers repeated the opening mark there. Move it to the end of the line before.
  - After a quotation that repeats its mark on each line, the rest of the paragraph may be left as written, with a warning. If another quotation begins in that paragraph and runs past it, that one may be revised. Take out the repeated marks.
- **A quotation with spaced marks inside another can't have a blank line in it, unless the outer marks are curly.** `“a " b⏎⏎c " d”` stays as written, with a warning. But `"a " b⏎⏎c " d"` is two quotations, so b and c are revised, with no warning. They may be too if the outer quotation has other curly marks of its kind inside it. Make the inner marks curly.
- **An ordinary apostrophe can't begin a word.** `'ou` is read as the word "ou", perhaps after an opening mark, and can't be listed. Use ʼ (U+02BC) or ʻ (U+02BB), in the text and in the list.
- **A single closing mark with no opening one** leaves its paragraph as written up to the mark, with a warning. If that paragraph has an earlier quotation in single marks, that one runs on to the mark instead, with no warning.
  - The apostrophe of `chiefs’` does this too, and the words before it are then neither revised nor asked about. Write it as ʼ (U+02BC) to have them revised. `Toa’s`, `1840's` and `’45` need no change.
  - A quotation's earlier paragraphs are still revised, as are those after a `chiefs’` that seemed to close it. So at each warning, look for where the quotation begins, and put ‘ there with a space before it.
  - The closing mark has to be recognized. `’nga korero` has none, and in `mea,' nga korero ' …` the last mark is taken to open a quotation. Both are revised, unless they're closed with ’.
- **A ”, » or › that's printed backwards** protects the words up to the next mark of its kind in that paragraph, as in `»nga korero«`.
  - It has to follow a space or begin a line, and have a letter straight after it. So `» nga «` and `(»nga«)` are revised. So is such a quotation of several paragraphs, and what follows the apostrophe in `›nga chiefs’ korero‹`.
  - The marks are also still paired the usual way round. That leaves the words outside the quotation as written, and brings warnings about missing marks. Turn the marks around to have those words revised.

## English in a text
Nothing guesses at a word's language. If tō is the only approved reading of "to", an English "to" becomes "tō" too, with no question. An office with bilingual texts can list "to" as a second reading, so that a speaker or a phrase decides, or put the English passage under `[protected]`. English in quotation marks is left alone already.

NOTES.md has the finer rules.

## What's proved, checked and tested
**Proved**, of the revised text and the new sheet (`review` in src/review.stet). The proofs start from the word list once it has been read, and from the letters that Python finds in a word.

Most of the rules below depend on two jobs that are only tested: finding where words begin and end, and finding which of the list's readings a word may have. So a rule about a word's readings covers those that were found. REVIEWS.md has the known faults in what isn't proved.

| What's proved | Where it stops, and tests take over |
|-|-|
| Only the marking of long vowels changes. Each run of a vowel stays a run of that vowel and begins in the same case, and the rest of the text, with every hyphen, space and line's end, is the same byte for byte. | The case of a run's later letters. |
| A word that changes shows an approved reading, in the chosen style. Unless a speaker chose that reading, it has just the vowels of a single listed word and the writer's marks allow it, so no marked vowel is shortened. With macrons, two vowels that the reading has at a join stay two letters. | Which words are pieces of a split word. On which side of a hyphen each vowel falls. |
| A word that fits several approved readings changes only if a speaker, or an approved phrase that no other disputes, settles it. Readings that differ only in their hyphens count as one. No phrase is made up, and none is missed unless an answer rules it out, as "keep" on any of its words does if a reading that fits that word could have been chosen. | What interrupts a phrase, such as punctuation, a number or a split word. |
| Such a word is put to a speaker unless it's settled in that way, found to be protected, spelled right in every reading that fits, or spared by a star. A star spares it only if it's in no phrase and is already spelled as the starred reading, and it then stays as written. | Reading the stars from the list. That stars make no difference to the revised text. |
| The whole word II or ii changes only if it has a speaker's answer. | Only finding the word, as above. |
| A listed name stays as written where the text has it word for word, with one of its capitals if it has any. So does one with an accent on or after a vowel, or with an allowed character, such as a hyphen, inside or between its words. | Which characters are allowed there. A loose mark before a vowel, an accent that only the list has, and the protection of words that are joined to a name. |
| Quoted words stay as written inside `“…”` or `«…»`. So they do inside `‘…’`, `"…"` or `'…'`, if the opening mark touches the first word, the closing one has no space before it, and both have a space on the outside. There must be no other mark of the same kind between the two, even an apostrophe, and no blank line if a straight closing mark follows (, [ or a colon with any dashes after it. | Which characters are quotation marks, and every other way of setting them, such as spaced, nested, missing, low and backward marks. |
| A word that's wholly or partly in a web address stays as written, and raises no question. | The protection of words that are joined to it. |
| Outside what was found to be protected, every clear case in a whole word other than II or ii is converted, every answer is followed, and every uncertain word is left as written and gets a blank on the sheet. A star spares no piece, possible compound or cut long vowel its question. A word is always whole if the gap on each side has a space, or the text's start or end, and neither has a hyphen or ¬. | That nothing else is taken to be protected. Which other words are whole, as in nga—korero. The context, the choices and the grouping on the sheet. |
| Each answer on the sheet, including one that `all:` fills in, goes to a word with its label (the code after `answer`) and is kept on the new sheet, or else the run stops. No word gets any other answer. | Where a line ends and what kind it is, which reading an answer spells, that two answers for one passage agree, and that labels tell passages apart. |

It's also proved that the program writes no file but the sheet and the revised text, the sheet first, and each only after it has found that the file isn't an input, and that `--out` isn't a review sheet. Telling a sheet by its title and passing the results of `review` to those files are tested, and so is that the text never replaces a new sheet through a link. Nothing checks where a shell sends standard output.

**A second run** with the same list and style is proved to change no word and to ask about the same ones (src/second_run.stet). The proof assumes that it finds the words that the first run wrote, with the same protection and answers. That assumption is only tested, so every run also makes the first check below.

**Checked on every run:**
- A second run on the revised text and the new sheet would change neither. If it would, which no test has seen, the program stops before it writes anything. It names any line of the text that would change, so that the passage can be protected meanwhile.
- The letters that Python returns make up the word, and each one that it calls a vowel is a form of that vowel.

**How the rest is tested.** Whole runs, with names, capitals, phrases, answers and words of several syllables, are compared with a separate model, and those with hyphens anywhere in their words with another, both with stars and without. Untidy texts go through several rounds of answers, generated names are tried with breaks, page ends, attachments, spoiled marks and invisible characters, generated quotations are nested with their marks set in many ways, addresses are drawn among things that look like them, listed and unlisted words are split at random, and saving the sheet is tried under crashes and beside another run. A text of a million words takes about 7 seconds and 900 MB, or 12 seconds and 1.2 GB if three quarters of them are divided.
