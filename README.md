# Macron review for Māori texts

`macrons` restores the long vowels of an older Māori text from a tribe's own word list. It reads macrons (Māori), doubled letters (Maaori), two dots (Mäori) and no mark at all, and converts the clear cases to the house style. It puts the rest on a review sheet for a speaker, grouped by word and with their context. Protected names, quotations and web addresses stay as written.

## Revising a text
Build the program in this folder. That needs Stet, Python 3.11 or later and a C compiler.

    stet build

The program is tmp/main. If you move it, keep tmp/main.foreign beside it, since that has the Python that separates letters from marks.

**1. Run it on the text.** The file example/letter.txt has these lines:

    Ka tae mai nga tangata Maaori.
    Ka körero a Maaka mo nga whakaaro: “Nga mihi ki a koutou.”
    Ka whakaahua te tangata i te keke.

Give the program the text, the word list and a name for the review sheet. Keep one sheet for each text. All of the files are plain UTF-8 text.

    tmp/main example/letter.txt --words example/words.txt --review tmp/sheet.txt

It prints the text with the clear cases converted, and then a count:

    Ka tae mai ngā tāngata Māori.
    Ka kōrero a Maaka mō ngā whakaaro: “Nga mihi ki a koutou.”
    Ka whakaāhua te tangata i te keke.
    macrons: 7 words changed, 2 left for a speaker

**2. Have a speaker answer the sheet.** The file tmp/sheet.txt now has these questions:

    == a (1 place)
    # It has several approved readings.
    # Choices: ā, a, keep

    # Line 2: … ngā tāngata Māori. Ka kōrero [a] Maaka mō ngā whakaaro: “Nga …
    answer 3406aed768ff81f2:

    == keke (1 place)
    # It has several approved readings.
    # Choices: keke (cake), kekē (to creak), kēkē (armpit), keep

    # Line 3: … whakaāhua te tangata i te [keke].
    answer 88ff304542936bc8:

The speaker opens it in a text editor, and writes one of the spellings after each colon, or "keep" to leave the word as it's written. A word with several places also has a line `all:`, whose answer fills each of its blanks. Here the speaker chooses a and kēkē, so the last line becomes `answer 88ff304542936bc8: kēkē`. This command makes the same edits:

    sed -i.bak -e 's/3406aed768ff81f2:$/& a/' -e 's/88ff304542936bc8:$/& kēkē/' tmp/sheet.txt

**3. Run it again, and save the finished text.**

    tmp/main example/letter.txt --words example/words.txt --review tmp/sheet.txt --out tmp/letter.txt

It reports `macrons: 8 words changed, 0 left for a speaker`, and tmp/letter.txt has the finished text:

    Ka tae mai ngā tāngata Māori.
    Ka kōrero a Maaka mō ngā whakaaro: “Nga mihi ki a koutou.”
    Ka whakaāhua te tangata i te kēkē.

The answers stay on the sheet, so a speaker can give a few at a time. The sheet works with the revised text as well as the original. Add `--style macron` or `--style double` to override the house style.

The program exits with 0 even if questions remain, with 2 for a mistake in its input, and with 3 if it can't write. It exits with 2 and writes nothing if `--out` names a review sheet, or a regular file that can't be read and so may be one.

## Writing the word list
    style: macron

    [words]
    ki * = towards
    kī = to say
    ngā
    tangata = person
    tāngata = people
    whaka+aro

    [phrases]
    ngā tāngata

    [protected]
    Maaka

- `style` is the house style, `macron` or `double`, and is also how the list itself shows long vowels.
- `[words]` has one reading on each line, with any meaning after `=`. A `+` shows where word parts join, so that whakaaro never becomes whakāro. A list in the `double` style has to have it wherever the same vowel is on both sides of a join.
- One `*` after a spelling in `[words]` marks that word's usual reading. After `=`, it's part of the meaning. Starring two readings of one word is a mistake.
- `[phrases]` settle words that have several readings. Their words have to be in `[words]`. Where two phrases in the text read a word differently, neither settles any of its words.
- `[protected]` has one name or passage on each line. Quotations and web addresses are protected without being listed.
- `#` begins a comment.

A star saves a speaker from being asked about a common word. With `ki *` in the list, "ki" is taken to be ki, and is neither on the sheet nor counted as left for a speaker. That holds in either style, and for words with hyphens, wherever the sheet would say only "It has several approved readings". An answer, an approved phrase (even a disputed one) and the writer's own marks each outrank the star. Saved sheets keep their answers when stars are added.

A star never respells a word. So with `tāngata *`, an unmarked "tangata" is still asked about.

## What is proved, checked and tested
### What is proved
The proofs start from the word list once it has been read, and from the letters that Python finds in a word. Most of them depend on two jobs that are only tested: finding where words begin and end, and finding which of the list's readings a word may have. So a rule about a word's readings covers the readings that were found. The claims are on `review` in src/review.stet, in src/second_run.stet and on `run` in src/main.stet.

1. **Only the marking of long vowels changes.** Each run of a vowel stays a run of that vowel and begins in the same case. The rest of the text, with every hyphen, space and line's end, is the same byte for byte.
2. **A word that changes shows an approved reading,** in the chosen style. Unless a speaker chose that reading, it has just the vowels of a single listed word and the writer's marks allow it, so no marked vowel is shortened. With macrons, two vowels that the reading has at a join stay two letters.
3. **A word that fits several approved readings changes only if it's settled,** by a speaker or by an approved phrase that no other disputes. Readings that differ only in their hyphens count as one. No phrase is made up, and none is missed unless an answer rules it out. "Keep" on any of its words does that, if a reading that fits the word could have been chosen.
4. **A word with several readings is otherwise put to a speaker,** unless it's found to be protected, is spelled right in every reading that fits, or is spared by a star. A star spares it only if it's in no phrase and is already spelled as the starred reading, and it then stays as written.
5. **The whole word II or ii changes only by a speaker's answer,** since it may be a Roman numeral.
6. **A listed name stays as written** where the text has it word for word, with one of its capitals if it has any. So does a name with an accent on or after a vowel, or with an allowed character, such as a hyphen, inside or between its words.
7. **Quoted words stay as written** inside `“…”` or `«…»`. They also do inside `‘…’`, `"…"` or `'…'`, if the opening mark touches the first word, the closing one has no space before it, and both have a space on the outside. There must be no other mark of the same kind between the two, even an apostrophe. There must also be no blank line between them if a straight closing mark follows (, [ or a colon with any dashes after it.
8. **A word that's wholly or partly in a web address stays as written,** and raises no question.
9. **Every clear case is converted, and every uncertain word is asked about,** outside what was found to be protected. A clear case has to be a whole word other than II or ii. An uncertain word is left as written and gets a blank on the sheet, and every answer is followed. A star spares no piece of a word, possible compound or cut long vowel its question. A word is always whole if the gap on each side has a space, or the text's start or end, and neither has a hyphen or ¬.
10. **Each answer that's read from the sheet goes to a word with its label,** which is the code after `answer`, and is kept on the new sheet. Otherwise the run stops. That includes the answers that `all:` fills in, and no word gets any other answer.
11. **A second run changes no word, and asks about the same ones,** if it has the same list and style. The proof assumes that it finds the words that the first run wrote, with the same protection and answers.
12. **The program writes no file but the sheet and the revised text,** and it writes the sheet first. It writes each only after it has found that the file isn't an input, and that `--out` isn't a review sheet. Nothing checks where a shell sends standard output.

### What is checked on every run
- The program tries a second run on the revised text and the new sheet, because the assumption in 11 isn't proved. If that would change either one, which no test has seen, it stops before it writes anything. It names any line of the text that would change, so that the passage can be protected meanwhile.
- It checks that the letters that Python returns make up the word, and that each one that Python calls a vowel is a form of that vowel.

### What is only tested
Tests take over where the proofs stop.

- **For the list,** they cover reading it, stars included, and that stars make no difference to the revised text.
- **For words,** they cover which ones are pieces of a split word and which are whole, as in nga—korero. They also cover on which side of a hyphen each vowel falls, and the case of a run's later letters.
- **For phrases,** they cover what interrupts one, such as punctuation, a number or a split word.
- **For names,** they cover which characters may lie inside one, a loose mark before a vowel, and an accent that only the list has.
- **For quotations,** they cover which characters are marks, and every other way of setting them, such as spaced, nested, missing, low and backward marks.
- **For all protection,** they cover the words that are joined to a name or an address, and that nothing else is taken to be protected.
- **For the sheet,** they cover its context, choices and grouping, where a line ends and what kind it is, and which reading an answer spells. They also check that two answers for one passage agree, and that labels tell passages apart.
- **For the files,** they cover telling a sheet by its title, passing the results to the two files, and that the text never replaces a new sheet through a link.

Whole runs are compared with two separate models, both with stars and without. One has names, capitals, phrases and answers, and the other has hyphens anywhere in its words. Untidy texts go through several rounds of answers. Names, quotations, addresses and split words are generated in many printings. Saving the sheet is tried under crashes and beside another run.

The tests are filed by subject in src/, and share src/helpers.tests. The scripts in test/ try the built program. To run everything, use `stet prove --thorough` and then `stet test --thorough --scripts`.

## How old printing is handled
Here and below, ⏎ is a line's end. NOTES.md has the finer rules.

### Words with hyphens
A word with hyphens in it is revised as it would be if printed whole. So `Kawa-⏎natanga` becomes `Kāwa-⏎natanga`, and `whai-korero` becomes `whai-kōrero`. Three kinds of word go to a speaker instead.
- **A compound of listed words,** such as `korero-a-iwi`, is asked about unless it's spelled right in every reading that fits. Answer with hyphens between its words, as in `kōrero-ā-iwi`. A single word is asked about too if it could be a compound that's spelled differently, as `a-ra` could be arā or ā-rā.
- **A long vowel that a hyphen cuts,** as in `Ma-⏎aori`, can't be respelled, and that reading can't be chosen.
- **What may be a piece of a word,** as in ta-[ko]to and nga-[korero], is asked about before it's respelled.

### Protected names
A listed name or passage stays exactly as written, and raises no question, in any of these cases or several together.
- A word has a hyphen or a scan's ¬ in it, with any spaces, line ends, digits and square brackets after that, as in `Ngati Rau-kawa`, `Ngati Rau- kawa` or `Ngati Rau-⏎⏎[12]⏎kawa`.
- A word has an editor's square brackets in it, as in Ngati [Rau]kawa.
- A vowel has any accent on it, or a loose ¨ or ¯ beside it, as in Ngati Mâhanga or Ngati Ma¨hanga.
- Hyphens and spaces stand for each other between its words, as in Te Whanau a-Apanui.
- Digits are attached to a word, or letters are joined to either end by an apostrophe, hyphen, dot or square bracket, as in Ngati Toa1 or Ngati Toa's. The whole joined word stays as written.

The name has to be there in whole words, so Ngati Toa doesn't protect "Ngati Toanga", and Ngati Raukawa doesn't protect "Ngati Rau kawa".

### Quotations and web addresses
Quotations are found by their marks alone. Where the marks are unclear, the program leans toward protecting too much. It prints its warnings, and also puts them at the top of the sheet.

An address runs from `http://`, `https://` or `www.`, in capitals or not, to the next space or line's end.

## Limits
The limits that an office is likeliest to meet come first. The program gives no warning of one unless this says so. Make any repair to a text in a copy of it.

### Words in everyday texts
- **English and initials are revised like any other words.** If tō and ā are the only readings of "to" and "a", then "to A. Smith" becomes "tō Ā. Smith". List the unmarked spelling as a second reading, so that a speaker or a phrase decides, or put the passage under `[protected]`.
- **A starred word's rarer readings pass unnoticed, unless phrases catch them.** An unmarked "ki" that means kī stays as it is. So when you add a star, list phrases such as `i kī`. Brackets or a number interrupt a phrase, as in `i [ki]`, `i¹ ki` and `i⏎12⏎ki`, so have a speaker read those places, or leave the star off for such a text.
- **A speaker can't respell a word that isn't listed.** Add it to the word list.
- **A long vowel that a hyphen cuts stays as written.** For `Ma-⏎aori`, answer "keep", or move the hyphen.
- **A page's heading interrupts a name or a word,** and the rest may then be revised. So do other letters, as in `[p. 12]` or `xii`, other punctuation, as in `12.`, and a hyphen that's printed as a dash or has a space before it. A name is interrupted by `(12)` too. With tō listed, the end of takoto becomes tō in `tako-⏎[p. 12]⏎to`, `tako–⏎to` and `ta[..]to`. Move the heading, or protect the passage with its interruption, as in `Ngati Rau TE MAORI kawa`, which protects the heading there too.

### Answers that are dropped, move or change their meaning
- **An answer on a comment's line is dropped from the sheet.** That happens if an editor joins `answer …: kēkē` to the `# Line` above it, as rewrapping may. Turn rewrapping off, and keep a copy of an answered sheet.
- **An answer in doubled letters can come to mean another word when the list is edited.** In a macron list, the answer `mataa` means matā until `mata+a` is added, and then it means that word, even in a text that's revised already. The same happens if a `double` list with both words is rewritten in macrons. Write answers with macrons and with `+` at a join, as in `matā` or `mata+a`.
- **An answer can move to another copy of its passage.** If you delete the first of two copies and add one at the end, each answer goes to the next copy. Finish editing a text before it's reviewed, or clear the answers of a repeated passage when you move it.
- **A revised text can keep a change that an answer has since ruled out.** If a phrase changed one word, and an answer to its neighbor then rules the phrase out, only the original text gets a question about that word. Make the finished text from the original.
- **An old sheet's "keep" still keeps a word with hyphens.** On a sheet that was saved before those words were revised, it was the only choice. Clear each "keep" that you gave for want of a choice, after `answer …:` or `all:`, and run the command again.

### Words that are taken for a quotation
These words are neither revised nor asked about.
- **A missing mark leaves more of its paragraph as written,** with a warning. Add the mark.
- **The apostrophe of `chiefs’` is taken for a closing mark.** It protects its paragraph up to there, with a warning. If the paragraph has an earlier quotation in single marks, that one runs on to it instead, with no warning, as it does to any single closing mark with no opening one. Write the apostrophe as ʼ (U+02BC). `Toa’s`, `1840's` and `’45` need no change.
- **Ditto and inch marks are taken for quotation marks.** The `"` on each row of a table pairs with the next. An inch mark can close an earlier paragraph's quotation, as in `“Nga.⏎⏎“Mo.”⏎⏎Ka korero 6"`, and the only warning is that a quotation runs past its paragraph. Write 〃 (U+3003) or ″ (U+2033) instead.
- **A quotation that repeats its mark on each line** may leave the rest of its paragraph as written, with a warning. So may one of several paragraphs in spaced straight marks. Take out the repeated marks, and make the others curly.
- **A quotation that's never closed can run on to a later `mea—" nga "`,** with a warning. Close it.

### Quoted words that are revised
In each of these cases, you can put the passage under `[protected]`, or set it in one pair of curly marks, with curly marks for any quotation inside it.
- **Repeated opening marks can leave a hole in a quotation.** Take them out.
  - A paragraph that lacks the mark is revised, with a warning, as after the page number in `“Nga⏎⏎12⏎⏎korero.⏎⏎“Mo.”`.
  - Numbered lines hide the repeats, so korero is revised in `1 " nga⏎2 " korero⏎3 " mo."`. An apostrophe does the same in `‘te chiefs’ korero⏎‘mo te Maori’`.
  - A later quotation that begins in the same paragraph and runs past it may be revised, with a warning.
  - A quotation in straight marks that has a blank line in it may be partly revised if the next one repeats its opening mark. In `"a⏎⏎b " c " d⏎" e."`, the quoted b and d are revised, with a warning.
- **A quotation that has lost a mark is protected in only one paragraph.** Its other paragraphs are revised, as are those after a `chiefs’` that seemed to close it. At each warning, look for where the quotation begins and ends. Two marks that have each lost their partner pair with each other and bring no warning, so "Nga korero" is revised in `Nga korero—" ka tae—" mo`.
- **Straight marks that could face either way don't nest.** `" a " b " c "` is two quotations, so b is revised. That goes for marks with a space on each side, and for the likes of `:—" Nga` and `korero ", mo`.
- **A quotation with spaced marks inside another can't have a blank line in it, unless the outer marks are curly.** `“a " b⏎⏎c " d”` stays as written, with a warning. But `"a " b⏎⏎c " d"` is two quotations, so b and c are revised. They may be too if a curly outer quotation has other curly marks of its kind inside it.
- **A mark can be taken to face the wrong way,** which brings warnings about missing marks. The first mark of `mea," nga korero "` or `mea,' nga korero ' nga` is taken to close. The last one of `„nga⏎⏎korero“` is taken to open, and so is a straight mark that begins a line, as in `"nga⏎⏎korero⏎"`. In `’nga korero`, the mark is taken for an apostrophe, with no warning.
- **Backward marks are only partly understood.** `»nga korero«` stays as written, though so do the words outside it, with warnings. But `» nga «` and `(»nga«)` are revised. So is such a quotation of several paragraphs, and what follows the apostrophe in `›nga chiefs’ korero‹`. Turn the marks around.

### Web addresses
- **An address needs one of its three beginnings.** The words after the slash in `nga/korero`, `maori.nz/korero`, `ftp://maori.nz/korero` and `C:\maori\korero` are revised. Put such an address under `[protected]`, or write `https://` before it.
- **A line's end or a space ends an address,** so the rest of `www.maori.nz/⏎korero` is revised. Only a word that's hyphenated there stays whole. Join the lines, or protect the address.
- **Punctuation doesn't end an address,** so the last word of `www.maori.nz—korero` is neither revised nor asked about. Put a space after the address.

### Slips in the word list
- **A protected passage ends at `#` or `=`,** so listing `Te Ture #3 mo nga Maori` protects only "Te Ture". Write a space for each of those in the list.
- **A phrase can't have a meaning after `=`.** If the meaning is in listed words, as in `i kī = i kōrero`, it becomes part of the phrase. Put it after `#`.
- **A heading with anything after it isn't a heading.** Below `[protected]`, the line `[words] 2027` is taken for a name, and so is each word after it. Put a note after `#`.
- **A short name protects a longer word that has a hyphen just after it.** With Kawa protected, `Kawa-⏎natanga` is neither revised nor asked about. A soft hyphen (U+00AD) does the same, though it can't be seen. Take the hyphen out of the text.

### Rare characters and very large texts
- **An ordinary apostrophe can't begin a word.** `'ou` is read as the word "ou", perhaps after an opening mark, and can't be listed. Use ʼ (U+02BC) or ʻ (U+02BB), in the text and in the list.
- **Doubling can put a small letter among capitals.** `TE WHANAU-a-APANUI` becomes `TE WHAaNAU-aa-APANUI`, and with only ā listed, `A, KA KORERO` becomes `Aa, KA KOORERO`. Correct such headings in the finished text.
- **A badly converted text isn't refused.** Windows quotation marks that were read as Latin-1 (U+0093 and U+0094) protect nothing. A loose accent other than ¨ or ¯ hides a name, as in `Ngati Ma´hanga`. Convert the text again, or replace those characters.
- **A zero-width space in the list can hide a word's other readings.** With `tangata` and `tā<U+200B>ngata` listed, `ta<U+200B>ngata` gets its macron with no question. Type a word into the list, and don't paste it from a text.
- **A large text needs time and memory.** A million words take about 7 seconds and 900 MB, or 12 seconds and 1.2 GB if three quarters of them have hyphens. A phrase that's listed hundreds of times slows a run too, as do tens of thousands of quotation marks with no space among them. Split a very large text, and list each phrase once.
