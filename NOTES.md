# Notes

## Rules that must always hold
README.md's limits give the known cases where the program falls short of these.

1. A word with several approved readings changes only when a speaker, or an approved phrase that nothing disputes, settles it.
2. Protected names, quotations and web addresses stay exactly as written. A name or passage does so wherever the printer broke its lines, and whatever is attached to it in the ways that README.md lists.
3. Running the command on its own output, with the same word list, style and review sheet, changes nothing.
4. Only the marking of long vowels changes, so every hyphen, space and line's end stays where it was. A word changes only to a spelling that the office has approved, and without a speaker only to that of a single listed word.
5. Two vowels that meet where word parts join never become one long vowel, and a long vowel that the writer marked is never shortened, unless a speaker says so.
6. Every uncertain word is put to a speaker, with its context.
7. A speaker's answer is never lost, or applied to another passage. No input is overwritten, and the revised text never replaces a review sheet that `--out` names.
8. A speaker's answer, an approved phrase and the writer's own marks each outrank a usual reading. No reading is usual unless the list stars it, and a star never respells a word.

## Other rules
### Readings and spelling
- A writer's own marks narrow a word's readings. With keke, kekē and kēkē approved, "keekee" can only be kēkē. But a missing mark proves nothing, so "kekee" goes to a speaker.
- Outside a name's vowels, a letter with any other mark, such as ḵ or á, is a different letter, and has to be listed that way.
- A vowel isn't doubled without a speaker if the result could be read as another approved word, as matā could be read as mata+a, or as a compound that would be spelled differently. Doubled letters get no hyphen at a join, so whakaāhua becomes whakaaahua.
- A revised word keeps its capitals, each with its own vowel, so NgaaAriki becomes NgāAriki. A doubled vowel that becomes one letter has the case of its first. Macrons are precomposed.
- II or ii is asked about wherever it would otherwise have changed. Ii and I-I are words like any other.
- A star spares a word only if it's spelled as its usual reading in the style of the run. With `kekē *` and kēkē listed, "kekē" passes in macrons and "kekee" in doubled letters. The star may be on any line that lists the reading, and one on a second reading is reported at the later line. Spellings with different hyphens may each have a star. A divided word goes by any of those, and has to be spelled right in each starred reading that fits its marks.

### Lines, hyphens and pieces
- A line ends with LF, CR LF or CR. In the word list, in the sheet and inside a name, so does one with a form feed, a vertical tab, U+0085, U+2028 or U+2029.
- Invisible characters, such as a zero-width space or a soft hyphen, may lie anywhere in a name or in the word list, and a soft hyphen in the list hides none of a word's other readings. Any other word of the text that has one inside it, other than a soft hyphen, is reported as unlisted, unless it's listed with it.
- The hyphens are -, U+2010, U+2011 and the soft hyphen. Inside a word, one line's end may follow a hyphen, with spaces around it. A blank line, or a space with no line's end, ends the word. A *break* is a soft hyphen, or a hyphen with a line's end after it.
- Outside a protected name, a word that's joined by hyphens, apostrophes, dots or square brackets is looked up whole, as long as a letter follows each of them. If it has hyphens, it's a *divided word*, and counts as one word, in phrases too.
- Each break may be the printer's or the word's own hyphen. If that finds any listed word, whatever the lengths of its vowels, only such words count, and so it is for a word that's listed as it's printed. Otherwise any hyphen may be one that the list leaves out, though a hyphen that the list has must be in the text.
- In that last case, a word with at most five hyphens, breaks included, may also be a compound: several listed words, cut at any of the hyphens, in any combination of their readings. Such a reading counts in no phrase, and only a speaker may choose it. If it fits the writer's marks, it's a rival to a single word that would be spelled differently, and an undisputed phrase settles that as it does any rivals.
- A hyphen may lie at a join. A reading whose long vowel it cuts is never spelled right, but is still a rival to others, and counts in a phrase. With "tāngata Māori" approved, "tangata Ma-aori" changes tangata and asks about Ma-aori.
- Other marks may split any word into pieces, as in ta-[ko]to, ta(n)gata and "tika- nga" with any of the hyphens, whatever the pieces spell together. So does all that joins a word to a name. A piece is in no phrase, and is looked up as it's printed, even if it has hyphens. One that's rightly spelled as a word of its own raises no question.

### Phrases
- A phrase counts where every word's marks or answer allow it, even if the word is protected, and the text has punctuation or a blank line just where the phrase has punctuation. Any punctuation stands for any other, and so does a number, but an invisible character doesn't.
- A longer phrase doesn't win a dispute. An undisputed phrase may still settle a word of a disputed one, and a clear word is still converted. Whaikōrero and whai-kōrero aren't rivals, but two phrases that each have one of them dispute the word.
- An answer rules out each phrase that reads its word otherwise, and "keep" rules out all of that word's phrases unless it was the only choice. That may end a dispute. A phrase doesn't wait for a word that's a question for any other reason, so with "ī kēkē" approved, "II keke" asks about II and changes keke.

### Names and addresses
- A name matches however its vowels are marked, with any accent or a loose ¨ or ¯ on either side, in the text or in the list. Letters of their own, such as ø and ı, aren't vowels with accents.
- A name that's listed with capitals needs one of them, so Tane doesn't protect "tane", and one in lower case matches any case. Only the first letter of each word counts, and a name whose only capitals follow hyphens matches any case where the text has those hyphens.
- Anything may lie between a name's words, except an @, _ or + with a letter on each side. Digits may lie inside a word, as in Rau[12]kawa, and they end a word too. The digits, dots, brackets and apostrophes inside a listed name's words have to be in the text. Those outside its words don't, so Ropu 28 protects every "Ropu".
- Ways of joining a word to a name may be combined, as in [Ngati Toa].Ka, and may have a stray accent among them. A dash of two hyphens or an ellipsis joins nothing, and nor does a page's end that may lie inside a name's word. But a lone vowel across one that repeats the name's first or last letter, as in "Raukawa- a", is taken for half of a doubled vowel in the name.
- A web address may begin in the middle of a word, and a word that's joined to one is protected with it, as with a name.

### Quotations
- The quotation marks are the straight, curly, low, reversed and angled ones, and a backtick. They're of three kinds: single (with ‹ and ›), double, and « with ». A verse's or a footnote's number may touch them.
- A straight mark, single or double, *faces either way* if it has a space on each side. It also does if it has a space after it and a colon, a dash (—, – or -), ( or [ before it. And it does if it has a space before it, and after it a comma, semicolon, colon, !, ?, ), ] or a full stop that doesn't begin an ellipsis. With any other punctuation, it faces away from its space. A line's end or the text's start or end counts as a space, and an ellipsis is two full stops in a row, or three with a space between each two.
- A mark that faces either way closes a quotation that was opened in its paragraph, and otherwise opens one. At the start of a line it never closes one, since old printers repeated the opening mark there. More is protected, and reported, in these cases:
  - If it could instead end an earlier paragraph's unclosed quotation, or begin one inside a quotation that was plainly opened, those words are protected too.
  - If it's the next mark after a plain opening one, and follows a dash with no colon before it, the words between the two are protected even if it also pairs with a later mark. That's speech that breaks off, and it's reported if it has several paragraphs.
  - If it closes a quotation whose opening mark was repeated on a later line, and its paragraph has more marks of that kind, the rest of the paragraph is protected.
- A quotation that's never closed is protected to the end of its paragraph, and one that's never opened from the start of its paragraph. A straight mark with no partner protects its whole paragraph if it has a space after it and a colon, a dash, ( or [ before it. It has none if its quotation's later lines each begin with a mark, since the last of those is the one that's closed. All of these are reported, as is a quotation that spans paragraphs.
- A curly or low opening mark and the next curly closing one protect all that's between them, over any paragraphs, if the marks of their kind in between are two or more straight ones, of which the first may open and the last may close. That's reported unless it's how they were paired anyway.
- A ”, » or › may be printed backwards if it follows a space or begins a line, and has a letter straight after it. It protects the words up to the next mark of its kind in that paragraph, and is also still paired the usual way round.
- Where a mark lies between a number and an accent that's stored apart from its letter, it's read both as a plain quotation mark and as one that may be an apostrophe or face either way. What either reading protects stays as written, and so does the accent's word.

### The sheet
- A word that its breaks alone find shares its group with the same word printed whole, if their question and choices are the same. Other divided words are grouped as they're printed.
- An answer outranks phrases and the writer's marks, but not protection, even if it was saved before the word was protected. It has to be "keep", an approved reading of the same word, or a compound's reading, in either style. Without the sheet, a word that a speaker settled may be asked about again, or settled by a phrase.
- An answer belongs to its word and the five words on each side. If those are edited in more than their case or the length of their vowels, or the text has a different number of copies of the passage, the run stops and names the answer's line. So does any answer or line that can't be understood, and an answer after "all" that has no question below it.
- A file is a sheet just if its first line is `# Macron review`, apart from a byte-order mark and spaces around it. The run stops if `--review` names any other file that isn't empty.
