# Notes

## Open questions
- Should a mark after a dash alone end an earlier paragraph's quotation, even if it has a partner later on? The ticket on old newspapers pairs it like a spaced mark, which would leave the quoted b to be revised in `"a⏎⏎b—" c " d⏎" e."`. Rule 2 comes first, so b stays as written, with a warning. The cost is that a quotation that was never closed can run on to a later `mea—" nga "`.

## Rules that must always hold
1. A word with several approved readings changes only when a speaker, or an approved phrase that nothing disputes, settles it.
2. Protected names, quotations and web addresses stay exactly as written. A name or passage does so wherever the printer broke its lines, and whatever is attached to it in the ways that README.md lists.
3. Running the command on its own output changes nothing.
4. Only the marking of long vowels changes, and only to a spelling that the office has approved.
5. Two vowels that meet where word parts join never become one long vowel, and a long vowel that the writer marked is never shortened, unless a speaker says so.
6. Every uncertain word is put to a speaker, with its context.
7. A speaker's answer is never lost, or applied to another passage, and the original text is never overwritten. The revised text never replaces a review sheet that `--out` names.
8. Every hyphen, space and line's end stays where it was, and without a speaker a divided word changes only to the spelling of a single listed word.
9. A speaker's answer, an approved phrase and the writer's own marks each outrank a usual reading. No reading is usual unless the list stars it, and a star never respells a word.

## Other rules
- Rule 3 holds for the same word list, style and review sheet. Without the sheet, a word that a speaker settled may be asked about again, or settled by a phrase.
- A writer's own marks narrow a word's readings. With keke, kekē and kēkē approved, "keekee" can only be kēkē. But a missing mark proves nothing, so "kekee" goes to a speaker.
- One * after a spelling in [words] marks the word's *usual* reading, on any of the lines that list that reading. A star on a second reading of the word is a mistake, at the later line. Spellings with different hyphens are different words, and each may have a star.
- A word raises no question if it's already spelled as its usual reading, in the style of the run, and the sheet would say only that it has several approved readings. That doesn't go for a word in an approved phrase, even a disputed one. With `kekē *` and kēkē listed, "kekē" passes in macrons and "kekee" in doubled letters, and each is asked about in the other style.
- A divided word that may be several listed words goes by a star on any of them. If several starred readings fit its marks, it has to be spelled right in each.
- Outside a protected name, a word that's joined by hyphens, apostrophes, dots or square brackets is looked up whole, as long as a letter follows each of them. If it has hyphens, it's a *divided word*, and counts as one word. A *break* is a soft hyphen, or a hyphen with a line's end after it.
- Each break may be the printer's or the word's own hyphen. If that finds any listed word, whatever the lengths of its vowels, only such words count, and so it is for a word that's listed as it's printed. Otherwise any hyphen may be one that the list leaves out, though a hyphen that the list has must be in the text.
- A word that's found in either way is revised as if printed whole, and counts in phrases. A soft hyphen in the list hides none of a word's other readings.
- Listed words that differ only in their hyphens, as whaikōrero and whai-kōrero do, aren't rivals. But two phrases that each have one of them dispute the word.
- Unless its breaks alone find it or it's listed as printed, a word with at most five hyphens, breaks included, may also be a compound: several listed words, cut at any of the hyphens, in any combination of their readings. Such a reading counts in no phrase, and only a speaker may choose it.
- A compound's reading that fits the writer's marks is a rival to a single word that would be spelled differently, and an undisputed phrase settles that as it does any rivals. A word that's spelled right in every reading that fits raises no question.
- A hyphen may lie at a join, but one long vowel can't lie on both sides of it, as in Ma-aori. Nobody can choose such a reading, and it's never spelled right, but it's still a rival to others, and counts in a phrase. With "tāngata Māori" approved, "tangata Ma-aori" changes tangata and asks about Ma-aori.
- A word that its breaks alone find shares its group on the sheet with the same word printed whole, if their question and choices are the same. Other divided words are grouped as they're printed.
- Other marks may split any word into pieces, as in ta-[ko]to, ta(n)gata, "tika- nga" and nga-[korero], whatever the pieces spell together. So does all that joins a word to a name. No piece is part of a phrase or is respelled without a speaker. One that's rightly spelled as a word of its own raises no question. A piece is looked up as it's printed, even if it has hyphens.
- A letter with any other mark, such as ḵ or á, is a different letter, and has to be listed that way. Only a protected name's vowels are excepted.
- A phrase counts where every word's marks or answer allow it, and the text has punctuation or a blank line just where the phrase has punctuation.
- Where two phrases in the text read a word differently, neither settles any of its words, however long it is. An undisputed phrase may still settle one, and a clear word is still converted. An answer rules out each phrase that reads its word otherwise, and "keep" rules out all of that word's phrases, which may end the dispute. But "keep" rules out none if it's the word's only choice, as it is where each reading that fits has a long vowel on both sides of a hyphen.
- A phrase doesn't wait for a word that's a question for some reason other than a dispute. With "ī kēkē" approved, "II keke" asks about II and changes keke.
- Inside a phrase, any punctuation stands for any other, and so does a number.
- A vowel isn't doubled without a speaker if the result could be read as another approved word, as matā could be read as mata+a, or as a compound that would be spelled differently.
- The whole word II or ii changes only by a speaker's answer, and is asked about wherever it would otherwise have changed. Ii, I-I and initials are words like any other.
- Doubled letters get no hyphen at a join, so whakaāhua becomes whakaaahua.
- A revised word keeps its capitals, each with its own vowel, so NgaaAriki becomes NgāAriki. A doubled vowel that becomes one letter has the case of its first. Macrons are precomposed.
- A protected name matches however its vowels are marked, and whatever lies between its words, except an @, _ or + with a letter on each side. If it's listed with capitals, the text has to have at least one of them, so Tane doesn't protect "tane". One in lower case matches any case. Only the first letter of a name's word counts, and a name whose only capitals follow hyphens matches any case where the text has those hyphens.
- A name's vowel may have any accent on it, or a loose ¨ or ¯ on either side, in the text or in the list. Letters of their own, such as ø and ı, aren't vowels with accents.
- The hyphens are -, U+2010, U+2011 and the soft hyphen. One line's end may follow, with spaces around it. A blank line, or a space with no line's end, ends the word.
- Inside a word of a protected name or passage, a hyphen or ¬ may be followed by any spaces, line ends, digits and square brackets. That joins no other word to the name. But a lone vowel there that repeats the name's first or last letter, as in "Raukawa- a", is taken for half of a doubled vowel in the name.
- A line ends with LF, CR LF or CR. In the word list, in the sheet and inside a name, so does one with a form feed, a vertical tab, U+0085, U+2028 or U+2029.
- Invisible characters, such as a zero-width space or a soft hyphen, may lie anywhere in a name or in the word list, and aren't a phrase's punctuation, though a soft hyphen before a space splits a word as any hyphen does. Any other word that has one inside it in the text, other than a soft hyphen, is reported as unlisted, unless it's listed with it.
- Digits may lie inside a name's word, as a page number does in Rau[12]kawa, and they end a word too. The digits, dots, brackets and apostrophes inside a listed name's words have to be in the text. Those outside its words don't, so Ropu 28 protects every "Ropu". Anything after = is a note.
- Ways of joining a word to a name may be combined, as in [Ngati Toa].Ka, and may have a stray accent among them. A dash of two hyphens or an ellipsis joins nothing.
- A web address may begin in the middle of a word, and a word that's joined to one is protected with it, as with a name. Its words still count in phrases, as a name's do.
- The quotation marks are the straight, curly, low, reversed and angled ones, and a backtick. They're of three kinds: single (with ‹ and ›), double, and « with ». A verse's or a footnote's number may touch them, but 1840's and ’45 have apostrophes.
- Where a mark lies between a number and an accent that's stored apart from its letter, it's read both as a plain quotation mark and as one that may be an apostrophe or face either way. What either reading protects stays as written, and so does the accent's word.
- A quotation that's never closed is protected to the end of its paragraph, and one that's never opened from the start of its paragraph. Both are reported, as is one that spans paragraphs.
- A straight mark that could face either way, as one with a space on each side can, closes a quotation that was opened in its paragraph, and otherwise opens one. Where it could instead end an earlier paragraph's unclosed quotation, or begin one inside a quotation that was plainly opened, those words are protected too, and that's reported.
- A straight mark, single or double, also faces either way if it has a colon, a dash (—, – or -), ( or [ before it and a space after it. If such a mark finds no partner, its whole paragraph is protected, and that's reported. One has none if its quotation's later lines each begin with a mark, since the last of those is the one that's closed.
- It faces either way too if it has a space before it, and after it a comma, semicolon, colon, !, ?, ), ] or a full stop that doesn't begin an ellipsis. An ellipsis is two full stops in a row, or three with a space between each two. In both rules, a line's end or the text's start or end counts as a space.
- Where the next mark after a plain opening one follows a dash with no colon before it, as in speech that breaks off, the words between the two are protected even if that mark also pairs with a later one.
- A curly or low opening mark and the next curly closing one protect all that's between them, over any paragraphs, if the marks of their kind in between are two or more straight ones, of which the first may open and the last may close. That's reported unless it's how they were paired anyway.
- If a mark that could face either way closes a quotation whose opening mark was repeated on a later line, and its paragraph has more marks of that kind, the rest of the paragraph is protected, and that's reported.
- An answer outranks phrases and the writer's marks, but not protection, even if it was saved before the word was protected. It has to be "keep", an approved reading of the same word, or a compound's reading with hyphens between its words, in either style.
- An answer belongs to its word and the five words on each side. If those are edited in more than their case or the length of their vowels, or the text has a different number of copies of the passage, the run stops and names the answer's line. So does any answer or line that can't be understood, and an answer after "all" that has no question below it.
- The sheet is saved before the revised text. Neither may replace an input, and a file that isn't a sheet is never taken for one.
- A file is a sheet if its first line is the title, apart from a byte-order mark and spaces around it. If `--out` names a regular file that can't be read, the run stops with 2, since it may be a sheet.
