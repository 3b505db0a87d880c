# Notes

## Open questions
- **Do a writer's own marks narrow a word's readings?** We take it that they do. With keke, kekē and kēkē approved, "keekee" can only be kēkē, so it's a clear case. But a missing mark proves nothing in these texts, so "kekee" could be kekē or kēkē, and goes to a speaker.
- **Is every quotation protected, or only those that the office lists?** We protect both: whatever is in quotation marks, and any listed passage.
- **What about English in a text?** The spec speaks only of Māori texts, so nothing guesses at a language. If tō is the only approved reading of "to", an English "to" becomes "tō" too. An office with bilingual texts should list "to" as a second reading, or protect the passage.

## Rules that must always hold
1. A word with several approved readings changes only when an approved phrase or a speaker settles it.
2. Protected names and quotations stay exactly as written.
3. Running the command on its own output changes nothing.
4. Only the marking of long vowels changes, and only to a spelling that the office has approved.
5. Two vowels that meet where word parts join never become one long vowel, and a long vowel that the writer marked is never shortened, unless a speaker says so.
6. Every uncertain word is put to a speaker, with its context.
7. A speaker's answer is never lost, or applied to another passage, and the original text is never overwritten.
