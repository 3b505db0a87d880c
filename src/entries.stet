// The approved words that a word of the text may be, and how each would be spelled there.
import ./layouts { Layouts }
import ./vowels { Style }
import ./words { Reading, Word }

// How a word of the text comes to be an entry.
pub type Kind =
  | whole       // It's printed as it's listed, but for any breaks.
  | hyphenated  // It has other hyphens that the list leaves out.
  | compound    // It's several listed words, with hyphens between them.

pub data Entry {
  reading: Reading,
  spelling: Text,
  meanings: List<Text> = [],
  layouts: Layouts,  // For a word that's printed as it's listed, this is just the reading.
  kind: Kind = :whole,
  is_usual: Bool = false,  // The list has a star on it.
}

// It's the list's own entry, for a word that's printed just so.
pub spec fn Entry.is_listed_under(self, bare: [u8]) -> Bool {
  @reading.bare == bare
    and @kind is :whole
    and @layouts.usable == [@reading]
    and @layouts.cut.size == 0
}

pub spec fn has_no_repeats(entries: [Entry]) -> Bool {
  every at, entry in entries {
    every earlier in 0..at { entries[earlier].reading != entry.reading }
  }
}

// The writer could have meant it, given the marks that the word has.
pub spec fn Entry.fits(self, word: Word) -> Bool {
  (any layout in @layouts.usable { word.means(layout) })
    or any layout in @layouts.cut { word.means(layout) }
}

pub fn Entry.can_be(self, word: Word) -> Bool {
  claim result == @fits(word)

  @layouts.usable.any(layout => word.can_mean(layout)) or @is_cut_by(word)
}

fn Entry.is_cut_by(self, word: Word) -> Bool { @layouts.cut.any(layout => word.can_mean(layout)) }

// It would fit the word, once that was spelled as this layout.
pub spec fn Entry.fits_spelling(self, layout: Reading, style: Style) -> Bool {
  (any other in @layouts.usable { layout.looks_like(other, style) })
    or any other in @layouts.cut { layout.looks_like(other, style) }
}

pub spec fn Entry.is_shown_by(self, word: Word, style: Style) -> Bool {
  any layout in @layouts.usable { word.shows(layout, style) }
}

pub fn Entry.is_spelled_by(self, word: Word, style: Style) -> Bool {
  claim result == @is_shown_by(word, style)

  @layouts.usable.any(layout => word.is_spelled_as(layout, style))
}

// It's a compound that would be spelled just as this layout is.
pub spec fn Entry.spells_out(self, layout: Reading, style: Style) -> Bool {
  @kind is :compound and any other in @layouts.usable { layout.is_spelled_like(other, style) }
}

pub spec fn Entry.layout_in(self, word: Word, style: Style) -> Reading? {
  claim if result is some(found) { @layouts.usable.has(found) and word.means(found) } by {
    prove every layout in @layouts.usable {
      if word.shows(layout, style) { word.means(layout) }
    } by {
      words.what_a_spelling_means(word, layout, style)
    }
  }

  claim if @is_shown_by(word, style) { result is some(found) and word.shows(found, style) }

  @layouts.usable.first_where(layout => word.shows(layout, style))
    else @layouts.usable.first_where(layout => word.means(layout))
}

// Returns none if it doesn't fit the word, or only with a long vowel on both sides of a hyphen.
pub fn Entry.layout_for(self, word: Word, style: Style) -> read Reading? {
  from self
  claim result == @layout_in(word, style)

  @layouts.usable.first_where(layout => word.is_spelled_as(layout, style))
    else @layouts.usable.first_where(layout => word.can_mean(layout))
}

// Returns the layout that the word gets if a speaker chooses this entry, or none if nobody may. A
// speaker may overrule the writer's marks, but not choose a long vowel that a hyphen cuts.
pub fn Entry.layout_if_chosen(self, word: Word) -> read Reading? {
  from self

  @layouts.usable.first_where(layout => word.can_mean(layout))
    else if @is_cut_by(word) { none } else { @layouts.usable.first() }
}

pub proof fn alike_words_fit_the_same(word: Word, other: Word, entry: Entry, style: Style) {
  require word.reads_like(other)
  claim entry.fits(word) == entry.fits(other)
  claim entry.is_shown_by(word, style) == entry.is_shown_by(other, style)
  claim entry.layout_in(word, style) == entry.layout_in(other, style)

  words.alike_words_mean_the_same(word, other, style)
}
