// Looks up a word that has hyphens in it, as in Kawa-natanga.
import ./entries { Entry }
import ./layouts { Optional, Part, lay_out, parts_of }
import ./word_list { WordList }
import ./words { Word }

// Returns the listed words that the parts spell, laid out for the bare word.
fn listed_words(bare: Str, parts: [Part], optional: Optional, list: WordList) -> List<Entry> {
  var found = List<Entry>()
  for listed in list.bare_words_with(words.outline_of(bare)) {
    for entry in list.listed_as(listed) {
      layouts = lay_out(entry.reading, bare, parts, optional) else continue
      found.push(Entry { ..entry, layouts })
    }
  }

  found
}

// Returns nothing if the word is to be looked up as it's printed.
pub fn find(word: Word, list: WordList) -> List<Entry> {
  // Whoever pasted a soft hyphen into the list didn't mean it to hide the word's other readings.
  is_listed = not list.listed_as(word.bare).is_empty()
  if is_listed and not word.bare.contains("\u{ad}") { return [] }

  parts = parts_of(word)
  broken = listed_words(word.bare, parts, :breaks, list)
  if is_listed or not broken.is_empty() { return broken }

  listed_words(word.bare, parts, :any_hyphen, list)
}
