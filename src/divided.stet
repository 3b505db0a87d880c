// Looks up a word that has hyphens in it, as in Kawa-natanga.
import ./entries { Entry, Kind }
import ./layouts { Layouts, Optional, Part, lay_out, parts_of }
import ./word_list { WordList }
import ./words { Reading, Word }

const max_compound_hyphens = 5

// Returns the listed words that the parts spell, laid out for the bare word.
fn listed_words(bare: Str, parts: [Part], optional: Optional, list: WordList) -> List<Entry> {
  kind = if optional is :breaks { Kind.whole } else { Kind.hyphenated }
  var found = List<Entry>()
  for listed in list.bare_words_with(words.outline_of(bare)) {
    for entry in list.listed_as(listed) {
      layouts = lay_out(entry.reading, bare, parts, optional) else continue
      found.push(Entry { ..entry, layouts, kind })
    }
  }

  found
}

// The result is still to be laid out.
fn hyphenated(first: Entry, second: Entry) -> Entry {
  Entry {
    reading: Reading(
      "{first.reading.bare}-{second.reading.bare}",
      first.reading.runs + second.reading.runs,
    ),
    spelling: "{first.spelling}-{second.spelling}",
    meanings: first.meanings + second.meanings,
    layouts: Layouts { usable: [] },
    kind: :compound,
  }
}

// Returns each way to read the parts as one listed word or more.
fn sequences(parts: [Part], list: WordList) -> List<Entry> {
  var found = List<Entry>()
  for end in reverse 1..=parts.size {
    bare = parts[..end].map(part => part.bare).join("-")
    firsts = listed_words(bare, parts[..end], :any_hyphen, list)
    if end == parts.size {
      found.append(firsts)
    } else if not firsts.is_empty() {
      rests = sequences(parts[end..], list)
      found.append(firsts.flat_map(first => rests.map(rest => hyphenated(first, rest))))
    }
  }

  found
}

// Returns nothing if the word is to be looked up as it's printed.
pub fn find(word: Word, list: WordList) -> List<Entry> {
  // Whoever pasted a soft hyphen into the list didn't mean it to hide the word's other readings.
  is_listed = not list.listed_as(word.bare).is_empty()
  if is_listed and not word.bare.contains("\u{ad}") { return [] }

  parts = parts_of(word)
  broken = listed_words(word.bare, parts, :breaks, list)
  if is_listed or not broken.is_empty() { return broken }

  var found = listed_words(word.bare, parts, :any_hyphen, list)
  if parts.size - 1 > max_compound_hyphens { return found }

  // A listed word may have hyphens of its own, so several cuts can give the same reading.
  var seen = Set.of(found.map(entry => entry.reading))
  for entry in sequences(parts, list) {
    if not seen.add(entry.reading) { continue }
    layouts = lay_out(entry.reading, word.bare, parts, :any_hyphen)
      else panic("a compound is made of the word's own parts")
    found.push(Entry { ..entry, layouts })
  }

  found
}
