// The office's house style, approved words and phrases, and protected names.
import unicode
import ./divided
import ./document { Document, Token, is_hyphen }
import ./entries { Entry, has_no_repeats }
import ./layouts { Layouts }
import ./names { Names }
import ./phrases { Phrase, PhraseWord, Phrases }
import ./vowels { Style }
import ./words { Reading, Word }

// By bare word.
type Entries = Map<Text, List<Entry>>

spec fn has_reading(listed: Entries, reading: Reading) -> Bool {
  listed.get(reading.bare) is some(alike) and any entry in alike { entry.reading == reading }
}

pub type WordList {
  pub readonly style: Style,
  entries: Entries = Map(),
  by_outline: Map<Text, List<Text>> = Map(),  // The keys of `entries`.
  divided: Entries = Map(),                   // What `for_text` has found.
  pub readonly phrases: Phrases = Phrases.new(),
  pub readonly names: Names = Names.new(),
}
  claim every bare, alike in @entries {
    has_no_repeats(alike) and every entry in alike { entry.is_listed_under(bare) }
  }

  claim every bare, alike in @divided {
    has_no_repeats(alike) and every entry in alike {
      entry.layouts.are_of(entry.reading, bare)
        and (entry.kind is :compound or has_reading(@entries, entry.reading))
    }
  }

  claim every outline, bares in @by_outline {
    every at, bare in bares {
      words.outline_of(bare) == outline and not bares[..at].has(bare)
    }
  }

  // A phrase has only approved words.
  claim every phrase in @phrases.all {
    every part in phrase.words { has_reading(@entries, part.reading) }
  }

pub table Problem | message: Str {
  no_style        | "the list has to begin with \"style: macron\" or \"style: double\""
  no_section      | "expected [words], [phrases] or [protected]"
  not_one_word    | "expected one word, and then any meaning after ="
  unclear_vowels  | "it isn't clear which vowels are long, so put one + where the word's parts join"
  second_star     | "another reading of this word has a * already, and only one can be the usual one"
  short_phrase    | "a phrase needs at least two words"
  unapproved_word | "each word of a phrase has to be in [words], with the same long vowels"
  no_name         | "expected a name or a passage"
}

pub data Mistake { line: Int, problem: Problem }

type Section = words | phrases | protected

// `seen` is the line without its invisible characters.
data Line { number: Int, written: Text, seen: Text }

fn parse_style(line: Str) -> Style? {
  Style.from_name(unicode.trim(try line.strip_prefix("style:")))
}

pub fn WordList.parse(text: Str) -> WordList {
  var lines = List<Line>()
  for index, untrimmed in document.lines_of(text) {
    written = unicode.trim(untrimmed.cut('#').0)
    seen = document.as_seen(written)
    if not seen.is_blank() {
      lines.push(Line { number: index + 1, written, seen: unicode.trim(seen) })
    }
  }

  first = lines.first() else fail Mistake { line: 1, problem: :no_style }
  style = parse_style(first.seen) else fail Mistake { line: first.number, problem: :no_style }

  var section: Section? = none, items = List<(Section, Line)>()
  for line in lines[1..] {
    no_section = Mistake { line: line.number, problem: :no_section }
    if line.seen.strip_prefix("[")?.strip_suffix("]") is some(name) {
      section = Section.from_name(name) else fail no_section
    } else {
      items.push((section else fail no_section, line))
    }
  }

  // Words go first, since phrases are checked against them.
  items.sort_by(item => item.0 != :words)
  var list = WordList { style }
  for (kind, line) in items {
    list.add(kind, line.seen) catch problem { fail Mistake { line: line.number, problem } }

    // A word may have been copied from a text, invisible characters and all. If they spoil the
    // line, it has been added without them.
    if line.written != line.seen {
      list.add(kind, line.written) catch _ {}
    }
  }

  list
}

fn WordList.add(edit self, section: Section, line: Str) {
  match section {
    :words => @add_word(line)
    :phrases => @add_phrase(line)
    :protected => @add_name(line)
  }
}

fn WordList.add_word(edit self, line: Str) {
  (before, meaning) = line.cut('=')
  listed = unicode.trim(before)
  spelling = unicode.trim(listed.strip_suffix("*") else listed)
  if Document(spelling).tokens.first()?.word.written != spelling { fail Problem.not_one_word }

  reading = Reading.shown_by(spelling, @style) else fail Problem.unclear_vowels
  @by_outline.get_or_insert(words.outline_of(reading.bare), []).push_unique(reading.bare)
  edit alike = @entries.get_or_insert(reading.bare, [])
  at = alike.find_where(entry => entry.reading == reading) else alike.size
  if at == alike.size {
    alike.push(Entry { reading, spelling, layouts: Layouts { usable: [reading] } })
  }

  if listed.ends_with("*") and not alike[at].is_usual {
    if alike.any(entry => entry.is_usual) { fail Problem.second_star }
    alike[at].is_usual = true
  }

  if meaning is some(given) and not given.is_blank() {
    alike[at].meanings.push_unique(unicode.trim(given))
  }
}

fn WordList.add_phrase(edit self, line: Str) {
  tokens = Document(line).tokens
  if tokens.size < 2 { fail Problem.short_phrase }

  var phrase = Phrase { words: [] }
  for token in tokens {
    reading = Reading.shown_by(token.word.written, @style) else fail Problem.unclear_vowels
    if not @approves(reading) { fail Problem.unapproved_word }
    phrase.words.push(PhraseWord(reading, token.runs_on()))
  }

  @phrases.add(phrase)
}

// The search passes over the text's accents, but not the list's, so a name is added without them
// too.
fn WordList.add_name(edit self, line: Str) {
  name = line.cut('=').0.replace(words.join_sign, "")
  for form in Set.of([name, names.with_plain_vowels(name)]) { @add_spellings(form) }
}

// A listed hyphen divides words, as a space does. The spellings that keep some hyphens are added
// too, since one whose only capitals come after them, as in a-Tara, matches in any case.
fn WordList.add_spellings(edit self, name: Str) {
  spaced = Text.from_chars(name.char_list().map(c => if is_hyphen(c) { ' ' } else { c }))
  for spelling in Set.of([name, name.replace("-", " "), spaced]) {
    tokens = Document(spelling).tokens
    if tokens.is_empty() { fail Problem.no_name }
    @names.add(tokens)
  }
}

// A word that has no hyphen, or is listed as it's printed, still has just its listed readings.
pub spec fn WordList.adds_only_divided_words_to(self, list: WordList) -> Bool {
  identical(self, WordList { ..list, divided: @divided }) and every bare, alike in @divided {
    (bare.contains("\u{ad}") or (bare.contains("-") and list.listed_as(bare).is_empty()))
      and every entry in alike { divided.is_sound(entry, bare, list) }
  }
}

// Returns the list, with the text's divided words looked up once for all of their places.
pub fn WordList.for_text(self, tokens: [Token]) -> WordList {
  claim result.adds_only_divided_words_to(self)

  @for_bare_words(tokens.map(token => token.word.bare[..]))
}

// This sees nothing that a revision changes, so a second run finds what the first did.
fn WordList.for_bare_words(self, bares: [Str]) -> WordList {
  claim result.adds_only_divided_words_to(self)

  var found = Entries(), tried = Set<Text>()
  for bare in bares {
    if divided.is_taken_as_printed(bare, self) or not tried.add(bare) { continue }
    alike = divided.find(bare, self)
    if not alike.is_empty() { found[bare] = alike }
  }

  WordList { ..self, divided: found }
}

pub fn WordList.bare_words_with(self, outline: Str) -> [Text] { @by_outline.get(outline) else [] }

// Returns the approved words that differ from this one only in the length of their vowels.
pub fn WordList.listed_as(self, bare: Str) -> [Entry] { @entries.get(bare) else [] }

// Returns all that a word of the text may be, whatever the lengths of its vowels. A piece of a word
// that was split in some other way isn't a divided word, even if it has hyphens.
pub fn WordList.entries_for(self, bare: Str, is_piece: Bool = false) -> [Entry] {
  claim has_no_repeats(result) and every entry in result {
    entry.layouts.are_of(entry.reading, bare) and (entry.kind is :compound or @has(entry.reading))
  }

  if not is_piece and @divided.get(bare) is some(found) { found } else { @listed_as(bare) }
}

pub spec fn WordList.has(self, reading: Reading) -> Bool { has_reading(@entries, reading) }

pub spec fn WordList.stars(self, reading: Reading) -> Bool {
  any entry in @listed_as(reading.bare) { entry.reading == reading and entry.is_usual }
}

// The reading is approved, and the word may have it, given the marks that it has already.
pub spec fn WordList.offers(self, word: Word, reading: Reading) -> Bool {
  any entry in @entries_for(word.bare) {
    entry.reading == reading and entry.kind is not :compound and entry.fits(word)
  }
}

pub fn WordList.can_read(self, word: Word, reading: Reading) -> Bool {
  claim result == @offers(word, reading)

  @entries_for(word.bare)
    .any(entry => entry.reading == reading and entry.kind is not :compound and entry.can_be(word))
}

// Some reading that fits the word can be chosen, so a question about it offers more than "keep".
pub spec fn WordList.offers_choice(self, word: Word) -> Bool {
  any entry in @entries_for(word.bare) {
    any layout in entry.layouts.usable { word.means(layout) }
  }
}

pub fn WordList.has_choice_for(self, word: Word) -> Bool {
  claim result == @offers_choice(word)

  @entries_for(word.bare).any(entry => entry.layouts.usable.any(layout => word.can_mean(layout)))
}

pub fn WordList.approves(self, reading: Reading) -> Bool {
  claim result == @has(reading)

  @listed_as(reading.bare).any(entry => entry.reading == reading)
}
