// Looks up a word that has hyphens in it, as in Kawa-natanga.
import ./entries { Entry, Kind, has_no_repeats }
import ./layouts { Layouts, Optional, Part, lay_out, parts_of }
import ./word_list { WordList }
import ./words { Reading, outline_of }

const max_compound_hyphens = 5

// It's a compound or one listed word with these letters, and no vowel is changed by its layouts.
// A listed word gains no star.
pub spec fn is_sound(entry: Entry, bare: Str, list: WordList) -> Bool {
  entry.layouts.are_of(entry.reading, bare)
    and (entry.kind is :compound
      or (list.has(entry.reading)
        and outline_of(entry.reading.bare) == outline_of(bare)
        and (list.stars(entry.reading) or not entry.is_usual)))
}

// Returns the listed words that the parts spell, laid out for the bare word.
fn listed_words(bare: Str, parts: [Part], optional: Optional, list: WordList) -> List<Entry> {
  claim has_no_repeats(result) and every entry in result { is_sound(entry, bare, list) }

  kind = if optional is :breaks { Kind.whole } else { Kind.hyphenated }
  var found = List<Entry>()
  candidates = list.bare_words_with(outline_of(bare))
  for at, listed in candidates {
    invariant has_no_repeats(found) and every entry in found { is_sound(entry, bare, list) }
    invariant every entry in found { candidates[..at].has(entry.reading.bare) }

    alike = list.listed_as(listed)
    for index, entry in alike {
      invariant has_no_repeats(found) and every each in found { is_sound(each, bare, list) }
      invariant every each in found {
        candidates[..at].has(each.reading.bare)
          or any done in 0..index { alike[done].reading == each.reading }
      }

      layouts = lay_out(entry.reading, bare, parts, optional) else continue
      found.push(Entry { ..entry, layouts, kind })
    }
  }

  found
}

// The result is still to be laid out.
fn hyphenated(first: Entry, second: Entry) -> Entry {
  Entry {
    reading: Reading(
      "{first.reading.bare}-{second.reading.bare}",
      first.reading.runs + second.reading.runs,
    ),
    spelling: "{first.spelling}-{second.spelling}",
    meanings: first.meanings + second.meanings,
    layouts: Layouts { usable: [] },
  }
}

// Returns each way to read the parts as one listed word or more.
fn sequences(parts: [Part], list: WordList) -> List<Entry> {
  var found = List<Entry>()
  for end in reverse 1..=parts.size {
    bare = parts[..end].map(part => part.bare).join("-")
    firsts = listed_words(bare, parts[..end], :any_hyphen, list)
    if end == parts.size {
      found.append(firsts)
    } else if not firsts.is_empty() {
      rests = sequences(parts[end..], list)
      found.append(firsts.flat_map(first => rests.map(rest => hyphenated(first, rest))))
    }
  }

  found
}

// Returns true if the word has no hyphen, or is listed with just the ones that it has. A soft one
// doesn't count, since whoever pasted it into the list didn't mean to hide the word's other
// readings.
pub fn is_taken_as_printed(bare: Str, list: WordList) -> Bool {
  not bare.contains("\u{ad}") and (not bare.contains("-") or not list.listed_as(bare).is_empty())
}

// Returns what a word may be that isn't taken as it's printed.
pub fn find(bare: Str, list: WordList) -> List<Entry> {
  claim has_no_repeats(result) and every entry in result { is_sound(entry, bare, list) }

  parts = parts_of(bare)
  broken = listed_words(bare, parts, :breaks, list)
  if not broken.is_empty() or not list.listed_as(bare).is_empty() { return broken }

  var found = listed_words(bare, parts, :any_hyphen, list)
  if parts.size - 1 > max_compound_hyphens { return found }

  // A listed word may have hyphens of its own, so several cuts can give the same reading.
  var seen = Set.of(found.map(entry => entry.reading))
  for entry in sequences(parts, list) {
    if not seen.add(entry.reading) { continue }
    layouts = lay_out(entry.reading, bare, parts, :any_hyphen)
      else panic("a compound is made of the word's own parts")
    found.push(Entry { ..entry, layouts, kind: :compound })
  }

  found
}
