# Reviews

## 2027-01-08, of commit 6e41a91
Everything below was seen in the built program. ⏎ is a line's end, and the list is example/words.txt unless another is given.

**Tried, with no fault but those below:**
- Quotation marks as old printers set them, names and words at page breaks, web addresses, capitals, and stars with phrases, answers and divided words.
- 2,000 generated lists and untidy texts, with stars and without, each through two rounds of answers on both the original and the revised text. None panicked, refused a choice that its sheet offered, or had its text changed by a star.
- Every character up to U+1FFFF, byte-order marks, each usual line ending, and a sheet that was doubled, cut short or given as the text.
- Outputs that are links to inputs, a full disk, two runs at once, and answers saved during a run. Nothing was lost.
- A million words took 6 seconds, or 10 when nearly all were unlisted. Applying a million answers took 8 seconds and 1.5 GB.

### Bugs, worst first
1. **A quotation is revised when its straight opening mark has punctuation before it and a space after it,** as in the `:—" ` of old newspapers. SPEC.md says that quotations stay exactly as written, so no quoted word below should change. README.md's limits give a case like this only for single marks.

   | Input | What the program wrote | Warning |
   |-|-|-|
   | `Ka korero:—" Nga korero mo te Maori ? "` | `Ka korero:—" Ngā kōrero mō te Māori ? "` | "never opened" and "never closed" |
   | `Ka korero:—" Nga korero⏎" mo te Maori."` | `Ka korero:—" Ngā kōrero⏎" mo te Maori."` | "never opened" |
   | `nga (" nga korero ") nga` | `nga (" ngā kōrero ") nga` | both |
   | `"nga (" korero ") mo"` | `"nga (" kōrero ") mo"` | none |

   The warnings speak only of what was left as written, and that's the words outside the quotation, which should have been revised.

2. **Giving the only answer that's offered undoes an approved phrase, and a star then hides that.** List `tangata *`, `tāngata` and `Māori`, and the phrase `tāngata Māori`. The text `tangata Ma-⏎aori` rightly gives `tāngata Ma-⏎aori`, with one question whose only choice is "keep". Answer it, and run the same command again.
   - The right answer is tāngata, or at least a question about it. A phrase outranks a star (rule 9), and the speaker has said nothing against the phrase.
   - The program writes `tangata Ma-⏎aori`, with "0 left for a speaker". On the revised text, the same sheet gives tāngata. NOTES.md does say that "keep" rules out a word's phrases, but without the star that brings a question, and not a wrong word in a finished text.

3. **A web address is respelled.** `https://example.org/maori/korero` becomes `https://example.org/māori/kōrero`, and neither word is on the sheet. It should stay as written, as `korero@maori.nz` does, since a cited source now has the wrong address. So should `C:\maori\korero`.

4. **A word with two approved readings changes with no phrase or speaker, if it has a zero-width space where the list has one.** List `tangata` and `tā<U+200B>ngata`, as an office might by pasting from its text. The text `ta<U+200B>ngata` should stay and be asked about, by SPEC.md and rule 1, as a plain `tangata` is with that list. It becomes `tā<U+200B>ngata`, with no question.

5. **Doubling puts a small letter among capitals.** List `te` and `Whānau-ā-Apanui`, and use `--style double`. The heading `TE WHANAU-a-APANUI` should have WHAANAU, since a revised word keeps its capitals. It becomes `TE WHAaNAU-aa-APANUI`. With ā, ka and kōrero listed, `A, KA KORERO` likewise becomes `Aa, KA KOORERO`.

### Gaps for the owner to decide
README.md or NOTES.md names or implies most of these, and some are deliberate, but each could hurt a user.
- **Should a name be protected across a page break, or a scan's ¬?** With ngāti listed and Ngāti Raukawa protected, Ngati becomes Ngāti in `Ngati Rau-⏎12⏎kawa`, `Ngati Rau-⏎⏎kawa`, `Ngati Rau¬⏎kawa` and `Ngati Rau- kawa`. That follows NOTES.md's rule on hyphens, but rule 2 says "wherever the printer broke its lines".
- **Should more split words go to a speaker?** With tō listed, the end of takoto becomes tō, unasked, in `tako-⏎[p. 12]⏎to`, across a page's heading, in `tako–⏎to` (an en dash) and in `ta[..]to`.
- **Should these quoted words be protected?** Each korero is revised.
  - With no warning: `‘te chiefs’ korero⏎‘mo te Maori’`, `" nga " korero " nga "` and `’nga korero`. For `chiefs’`, README.md's advice depends on there being a warning.
  - With a warning about missing marks: `mea,' nga korero ' nga`, `„nga⏎⏎korero“` and `"nga⏎⏎korero⏎"`. So is the word in `» nga «`.
- **Should an office be told to answer against the original text?** README.md offers either text. But if an answer rules out a phrase that has already changed a neighbouring word, the revised text can keep that change with no question.
- **May an answer move to another copy of its passage?** Answer two copies of an eleven-word passage differently, delete the first, and add a new one at the end. Each answer goes to the next copy, with no warning, though rule 7 says that none is applied to another passage.
- **Should English and initials be left alone?** With only hē, tō and ā listed, `He went to a town. A. Smith` becomes `Hē went tō ā town. Ā. Smith`.
- **Stars.** With `ki *` and the phrase `i kī`, the ki of `i [ki]`, `i¹ ki` and `i⏎12⏎ki` passes unasked, since the phrase is interrupted. And `tāngata *` doesn't spare "tangata" its question, which is the open question in NOTES.md.
