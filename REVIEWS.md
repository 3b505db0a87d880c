# Reviews
Each review is as it was written. Since then, these have been mended or decided, and the rest stand:
- **The first review:** bugs 1, 2 and 3, though `C:\maori\korero` is not taken for an address. A name is protected across a page break or a ¬, and a star never respells a word.
- **The second:** bugs 1 and 3. `--out` no longer replaces a review sheet.

## 2027-01-08, of commit 6e41a91
Everything below was seen in the built program. ⏎ is a line's end, and the list is example/words.txt unless another is given.

**Tried, with no fault but those below:**
- Quotation marks as old printers set them, names and words at page breaks, web addresses, capitals, and stars with phrases, answers and divided words.
- 2,000 generated lists and untidy texts, with stars and without, each through two rounds of answers on both the original and the revised text. None panicked, refused a choice that its sheet offered, or had its text changed by a star.
- Every character up to U+1FFFF, byte-order marks, each usual line ending, and a sheet that was doubled, cut short or given as the text.
- Outputs that are links to inputs, a full disk, two runs at once, and answers saved during a run. Nothing was lost.
- A million words took 6 seconds, or 10 when nearly all were unlisted. Applying a million answers took 8 seconds and 1.5 GB.

### Bugs, worst first
1. **A quotation is revised when its straight opening mark has punctuation before it and a space after it,** as in the `:—" ` of old newspapers. SPEC.md says that quotations stay exactly as written, so no quoted word below should change. README.md's limits give a case like this only for single marks.

   | Input | What the program wrote | Warning |
   |-|-|-|
   | `Ka korero:—" Nga korero mo te Maori ? "` | `Ka korero:—" Ngā kōrero mō te Māori ? "` | "never opened" and "never closed" |
   | `Ka korero:—" Nga korero⏎" mo te Maori."` | `Ka korero:—" Ngā kōrero⏎" mo te Maori."` | "never opened" |
   | `nga (" nga korero ") nga` | `nga (" ngā kōrero ") nga` | both |
   | `"nga (" korero ") mo"` | `"nga (" kōrero ") mo"` | none |

   The warnings speak only of what was left as written, and that's the words outside the quotation, which should have been revised.

2. **Giving the only answer that's offered undoes an approved phrase, and a star then hides that.** List `tangata *`, `tāngata` and `Māori`, and the phrase `tāngata Māori`. The text `tangata Ma-⏎aori` rightly gives `tāngata Ma-⏎aori`, with one question whose only choice is "keep". Answer it, and run the same command again.
   - The right answer is tāngata, or at least a question about it. A phrase outranks a star (rule 9), and the speaker has said nothing against the phrase.
   - The program writes `tangata Ma-⏎aori`, with "0 left for a speaker". On the revised text, the same sheet gives tāngata. NOTES.md does say that "keep" rules out a word's phrases, but without the star that brings a question, and not a wrong word in a finished text.

3. **A web address is respelled.** `https://example.org/maori/korero` becomes `https://example.org/māori/kōrero`, and neither word is on the sheet. It should stay as written, as `korero@maori.nz` does, since a cited source now has the wrong address. So should `C:\maori\korero`.

4. **A word with two approved readings changes with no phrase or speaker, if it has a zero-width space where the list has one.** List `tangata` and `tā<U+200B>ngata`, as an office might by pasting from its text. The text `ta<U+200B>ngata` should stay and be asked about, by SPEC.md and rule 1, as a plain `tangata` is with that list. It becomes `tā<U+200B>ngata`, with no question.

5. **Doubling puts a small letter among capitals.** List `te` and `Whānau-ā-Apanui`, and use `--style double`. The heading `TE WHANAU-a-APANUI` should have WHAANAU, since a revised word keeps its capitals. It becomes `TE WHAaNAU-aa-APANUI`. With ā, ka and kōrero listed, `A, KA KORERO` likewise becomes `Aa, KA KOORERO`.

### Gaps for the owner to decide
README.md or NOTES.md names or implies most of these, and some are deliberate, but each could hurt a user.
- **Should a name be protected across a page break, or a scan's ¬?** With ngāti listed and Ngāti Raukawa protected, Ngati becomes Ngāti in `Ngati Rau-⏎12⏎kawa`, `Ngati Rau-⏎⏎kawa`, `Ngati Rau¬⏎kawa` and `Ngati Rau- kawa`. That follows NOTES.md's rule on hyphens, but rule 2 says "wherever the printer broke its lines".
- **Should more split words go to a speaker?** With tō listed, the end of takoto becomes tō, unasked, in `tako-⏎[p. 12]⏎to`, across a page's heading, in `tako–⏎to` (an en dash) and in `ta[..]to`.
- **Should these quoted words be protected?** Each korero is revised.
  - With no warning: `‘te chiefs’ korero⏎‘mo te Maori’`, `" nga " korero " nga "` and `’nga korero`. For `chiefs’`, README.md's advice depends on there being a warning.
  - With a warning about missing marks: `mea,' nga korero ' nga`, `„nga⏎⏎korero“` and `"nga⏎⏎korero⏎"`. So is the word in `» nga «`.
- **Should an office be told to answer against the original text?** README.md offers either text. But if an answer rules out a phrase that has already changed a neighbouring word, the revised text can keep that change with no question.
- **May an answer move to another copy of its passage?** Answer two copies of an eleven-word passage differently, delete the first, and add a new one at the end. Each answer goes to the next copy, with no warning, though rule 7 says that none is applied to another passage.
- **Should English and initials be left alone?** With only hē, tō and ā listed, `He went to a town. A. Smith` becomes `Hē went tō ā town. Ā. Smith`.
- **Stars.** With `ki *` and the phrase `i kī`, the ki of `i [ki]`, `i¹ ki` and `i⏎12⏎ki` passes unasked, since the phrase is interrupted. And `tāngata *` doesn't spare "tangata" its question, which is the open question in NOTES.md.

## 2027-01-08, a second review, of commit 6bdc227
The code is the same as above, so those findings stand. Everything below was seen in the built program, and the same notation and list apply.

**Tried, with no fault but those below:**
- Closing quotation marks, one quotation inside another, ditto and inch marks, and names that begin longer words.
- Saved answers after the word list or the style changes, answers typed in odd ways, and slips in editing the list or the sheet.
- 1,500 generated lists with up to three of one vowel at a join, and texts with hyphens anywhere. Each was answered, and then run in the other style on both texts. None panicked or refused a choice that its sheet offered.
- Piping the program into itself with one sheet, file permissions, odd paths for `--out`, an empty text and wrong encodings.
- A list of nearly 100,000 words, 50,000 phrases and 30,000 names took 12 seconds on 200,000 words. Long protected passages, chants, a word of 50,000 hyphens and 200,000 unclosed quotations each took at most 2. Only contrived input was slow: 17 seconds for a phrase that's listed 500 times and used 50,000 times, and 14 for `nga<U+0304>"1,` repeated 50,000 times with no space.

### Bugs, worst first
1. **A quotation inside another is revised, with no warning, when its straight marks have spaces inside them.** `“Ka tae " nga korero " mo te Maori.”` rightly stays as written, with a warning. So should each of these, by SPEC.md and by NOTES.md's rule on a mark "inside a quotation that was plainly opened". README.md's limit on nesting shows only outer marks that are spaced too.

   | Input | What the program wrote |
   |-|-|
   | `“Ka tae " nga korero ", mo te Maori.”` | `“Ka tae " ngā kōrero ", mo te Maori.”` |
   | `‘Ka tae ' nga korero ', mo te Maori.’` | `‘Ka tae ' ngā kōrero ', mo te Maori.’` |
   | `“Ka tae " nga korero⏎" mo te Maori.”` | `“Ka tae " ngā kōrero⏎" mo te Maori.”` |
   | `“Ka tae " nga⏎⏎korero " mo te Maori.”` | `“Ka tae " ngā⏎⏎kōrero " mo te Maori.”` |

2. **A saved answer silently becomes a different word when the list is edited.** In a macron list of `te`, `mata` and `matā`, run `te mata` and answer `mataa`, since NOTES.md allows either style. That gives `te matā`. Now add `mata+a` to the list, and run it again.
   - The speaker chose matā, which is still approved. By rule 7 it should stay, or else the run should stop or ask again.
   - The program writes `te mataa`, with "0 left for a speaker" and no warning. It does so on the revised text too, taking off the speaker's macron.
   - An answer that's copied from the sheet's choices can go the same way. Answer `mataa` under a `double` list of `te`, `mata`, `mataa` and `mata+a`, and `--style macron` gives `te matā`. Rewrite that same list in macrons, and the result is `te mataa`.

3. **A straight closing mark with a space before it and punctuation after it doesn't close its quotation.**
   - In `" Nga ", ka korero te keke, " mo "`, korero should be revised and keke asked about (rule 6), as they are without the first comma. The program reports "0 words changed, 0 left for a speaker", with no warning, so the text looks finished. A full stop does the same.
   - In `Ka tae " nga⏎⏎korero mo te Maori ". Ka korero`, only the last word should change. The program leaves that, and revises the quoted words to `kōrero mō te Māori`, with two warnings of "never closed".

4. **A soft hyphen makes an ordinary word pass for a protected name.** List `te` and `Kāwanatanga`, and protect `Kawa`. The text `te Kawa<U+00AD>natanga` reads as "te Kawanatanga", and should get its macron, since README.md says that a name has to be there in whole words. It stays as written, with no question. With the soft hyphen after "Kawana", or with none, it's revised.

### Gaps for the owner to decide
- **Should a name protect a longer word that's broken just after it?** With bug 4's list, `Kawa-⏎natanga` is neither revised nor asked about. README.md protects letters that a hyphen joins to a name, but also gives this very word as one that's revised.
- **Should `--out` replace a review sheet?** If the two names are swapped, as in `--review revised.txt --out sheet.txt`, and revised.txt doesn't exist yet, every answer in sheet.txt is lost and the run exits with 0.
- **Should an answer on a comment's line stop the run?** If an editor joins `answer …: kēkē` to the `# Line` above it, as rewrapping may, the answer is dropped from the sheet with no warning.
- **Should these lines of a word list be reported?** None is.
  - `[words] 2027` below `[protected]` is taken for a name, and so is each word after it. Those words are then neither revised nor asked about.
  - A protected passage ends at `#` or `=`, so `Te Ture #3 mo nga Maori` becomes `Te Ture #3 mō ngā Māori` though it's listed.
  - A phrase's gloss in listed words, as in `i kī = i kōrero`, becomes part of the phrase. With `ki *`, "i ki" then passes unasked.
- **Should a quotation that repeats its opening mark on each paragraph or line count as one?**
  - At a page break, `“Nga⏎⏎12⏎⏎korero.⏎⏎“Mo.”` has korero revised, with a warning of "never closed". With numbered lines, so does `1 " nga⏎2 " korero⏎3 " mo."`, with none.
  - A later inch mark hides all that's between. In `“Nga.⏎⏎“Mo.”⏎⏎Ka korero te keke 6"` nothing is revised or asked about. The one warning says that line 1's quotation runs past its paragraph, which a reader would find true and dismiss.
- **Should ditto marks pair up?** In a table with one `"` on each row, the words between each two are neither revised nor asked about, with no warning.
- **Should a badly converted text be refused?** Windows quotation marks that were read as Latin-1 (U+0093 and U+0094) protect nothing. Other stray accents than ¨ and ¯ hide a name, so a protected `Ngati Ma´hanga` becomes `Ngāti Mā´hanga` if ngāti and mā are listed.
