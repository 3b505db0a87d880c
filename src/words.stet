// Words as they're written, and the readings that they may have.
import unicode
import ./document { is_hyphen }
import ./marks { Letter }
import ./vowels { Length, Sign, Style }

// A macron and two dots.
const length_marks: List<Text> = ["\u{304}", "\u{308}"]

// In a word list, this shows where word parts join, as in whaka+aro.
pub const join_sign = "+"

table Vowel | capital: Str | long: Str | long_capital: Str | dotted: Str | dotted_capital: Str {
  a         | "A"          | "ā"       | "Ā"               | "ä"         | "Ä"
  e         | "E"          | "ē"       | "Ē"               | "ë"         | "Ë"
  i         | "I"          | "ī"       | "Ī"               | "ï"         | "Ï"
  o         | "O"          | "ō"       | "Ō"               | "ö"         | "Ö"
  u         | "U"          | "ū"       | "Ū"               | "ü"         | "Ü"
}

table letter_for(vowel: Vowel, sign: Sign, is_capital: Bool) -> Str {
  _ | :plain  | false => vowel.name
  _ | :plain  | true  => vowel.capital
  _ | :marked | false => vowel.long
  _ | :marked | true  => vowel.long_capital
}

// `written` is that letter, with its mark in any form that a text may use.
spec fn stands_for(written: [u8], vowel: Vowel, sign: Sign, is_capital: Bool) -> Bool {
  opaque

  plain = letter_for(vowel, :plain, is_capital).bytes
  if sign is :plain { return written == plain }
  written == letter_for(vowel, :marked, is_capital)
    or written == (if is_capital { vowel.dotted_capital } else { vowel.dotted })
    or written == plain + "\u{304}"
    or written == plain + "\u{308}"
}

fn is_form_of(written: Str, vowel: Vowel, sign: Sign, is_capital: Bool) -> Bool {
  claim if result { stands_for(written, vowel, sign, is_capital) }

  if written == letter_for(vowel, sign, is_capital) { return true }
  if sign is :plain { return false }
  if written == if is_capital { vowel.dotted_capital } else { vowel.dotted } { return true }
  written.strip_prefix(letter_for(vowel, :plain, is_capital)) is some("\u{304}" | "\u{308}")
}

// A vowel with any other mark, such as á, counts as a different letter.
fn vowel_of(letter: Letter) -> Vowel? {
  if letter.marks.is_empty() or length_marks.has(letter.marks) {
    Vowel.from_name(letter.base)
  } else {
    none
  }
}

// Typists and word processors use these apostrophes and hyphens for one another.
fn lookup_form(letter: Letter) -> Text {
  match letter.base {
    "’" | "‘" | "ʼ" | "ʻ" => "'"
    "\u{2010}" | "\u{2011}" => "-"
    else => "{letter.base}{letter.marks}"
  }
}

data Run {
  before: Text,  // What's written between the previous run and this one.
  vowel: Vowel,
  signs: List<Sign> = [],
  capitals: List<Bool> = [],  // One for each sign.
  is_standard: Bool = true,   // It has no dots, and no macron that's a character of its own.
  letters: ProofOnly<List<Text>> = proof_only([]),
}

spec fn Run.text(self) -> [u8] { @before.bytes + @letters.flat_map(letter => letter.bytes) }

// Its letters are all its own vowel, with the marks and the case that it records.
spec fn Run.is_valid(self) -> Bool {
  0 < @letters.size
    and @signs.size == @letters.size
    and @capitals.size == @letters.size
    and every at, letter in @letters {
      stands_for(letter, @vowel, @signs[at], @capitals[at])
        and (not @is_standard or letter == letter_for(@vowel, @signs[at], @capitals[at]))
    }
}

spec fn text_of(runs: [Run]) -> [u8] { runs.flat_map(run => run.text()) }

fn Run.add(edit self, letter: Letter) {
  proved require @is_valid() or (@letters.size == 0 and @signs.size == 0 and @capitals.size == 0)
  claim @is_valid() and @text() == (old self).text() + letter.written.bytes

  // A run's letters are the only ones that get replaced, so Python's word isn't taken for them.
  sign = if letter.marks.is_empty() { Sign.plain } else { Sign.marked }
  if not is_form_of(letter.written, @vowel, sign, letter.is_capital) {
    panic("marks.py took another letter for a vowel")
  }

  if letter.written != letter_for(@vowel, sign, letter.is_capital) { @is_standard = false }
  @signs.push(sign)
  @capitals.push(letter.is_capital)
  @letters = proof_only(@letters + [letter.written])
}

// One character of a bare word. A vowel stands for its run, and has the case of its first letter.
pub data BareChar { char: Char, is_capital: Bool = false }

// `chars` are those of a bare word. A vowel that still has a mark there is a different letter.
pub fn is_run_at(chars: [Char], at: Size) -> Bool {
  chars[at] is 'a' | 'e' | 'i' | 'o' | 'u'
    and not (chars.get(at + 1) is some(next) and document.is_combining(next))
}

// A bare word without its hyphens, and with no letter twice in a row. Dividing a word never changes
// this, so it's where the search for a divided word begins.
pub fn outline_of(bare: Str) -> Text {
  var letters = bare.char_list().filter(c => not is_hyphen(c) and not c.is_space())
  letters.dedup()
  Text.from_chars(letters)
}

pub type Word {
  pub readonly written: Text,
  // The word in lower case, with each run as one plain letter. Māori, MAAORI and Mäori are all
  // "maori". Revising a word never changes this.
  pub readonly bare: Text,
  pub readonly outline: Text,
  pub readonly bare_chars: Frozen<List<BareChar>>,
  pub readonly starts_with_capital: Bool,
  pub readonly is_in_capitals: Bool,  // It has several letters, and none is in lower case.
  runs: List<Run>,
  ending: Text,  // What's written after the last run.
}
  claim @written == text_of(@runs) + @ending.bytes
  claim every run in @runs { run.is_valid() }
  claim @outline == outline_of(@bare)

pub fn Word.new(written: Str) -> Word {
  claim result.written == written

  letters = marks.letters_of(written)
  var bare_chars = List<BareChar>(), runs = List<Run>(), between = ""
  for done, letter in letters {
    invariant text_of(runs) + between.bytes == marks.text_of(letters[..done])
    invariant every run in runs { run.is_valid() }

    vowel = vowel_of(letter) else {
      for char in lookup_form(letter).chars {
        bare_chars.push(BareChar { char, is_capital: letter.is_capital })
      }

      between.add(letter.written)
      continue
    }

    if not between.is_empty() or runs.last()?.vowel != vowel {
      char = Char(vowel.name[0])
      bare_chars.push(BareChar { char, is_capital: letter.is_capital })
      runs.push(Run { before: replace(edit between, ""), vowel })
    }

    runs[runs.size - 1].add(letter)
  }

  bare = Text.from_chars(bare_chars.map(each => each.char))
  Word {
    written,
    bare,
    outline: outline_of(bare),
    bare_chars: Frozen.of(bare_chars),
    starts_with_capital: letters.first()?.is_capital else false,
    is_in_capitals: letters.size > 1 and not written.chars.any(c => unicode.is_lower(c)),
    runs,
    ending: between,
  }
}

pub fn Word.may_be_numeral(self) -> Bool { @written is "II" | "ii" }

// One way to say a word: the spoken vowels of each of its runs.
pub type Reading { pub readonly bare: Text, pub readonly runs: List<List<Length>> }
  claim every lengths in @runs { lengths.size > 0 }

pub fn Reading.new(bare: Str, take runs: List<List<Length>>) -> Reading {
  require every lengths in runs { lengths.size > 0 }

  Reading { bare, runs }
}

pub spec fn in_order(runs: [List<Length>]) -> [Length] { runs.flat_map(lengths => lengths) }

pub spec fn are_distinct(readings: [Reading]) -> Bool {
  every at, reading in readings {
    every earlier in 0..at { readings[earlier] != reading }
  }
}

// Reads a spelling that shows every long vowel in the given style, and may have join signs. Returns
// none if it doesn't settle every vowel.
pub fn Reading.shown_by(spelling: Str, style: Style) -> Reading? {
  parts = Word(spelling)
  var runs = List<List<Length>>()
  for at, run in parts.runs {
    lengths = try vowels.lengths_shown(run.signs, style)
    if at > 0 and run.before == join_sign and parts.runs[at - 1].vowel == run.vowel {
      runs[runs.size - 1].extend(lengths)
    } else {
      runs.push(lengths)
    }
  }

  joined = Word(spelling.replace(join_sign, ""))
  if joined.runs.size == runs.size { Reading { bare: joined.bare, runs } } else { none }
}

// The writer could have meant this reading, given the marks that the word has.
pub spec fn Word.means(self, reading: Reading) -> Bool {
  @bare == reading.bare
    and @runs.size == reading.runs.size
    and every at, run in @runs { vowels.means(run.signs, reading.runs[at]) }
}

pub fn Word.can_mean(self, reading: Reading) -> Bool {
  claim result == @means(reading)

  @bare == reading.bare
    and @runs.size == reading.runs.size
    and every at, run in @runs { vowels.can_mean(run.signs, reading.runs[at]) }
}

// Returns the case of each letter, once the run is spelled as these vowels. It goes a vowel at a
// time, so that the capital of NgāAriki stays where it is when the vowel before it is doubled.
fn Run.capitals_as(self, lengths: [Length], style: Style, in_capitals: Bool) -> List<Bool> {
  claim result.size == vowels.spelling(lengths, style).size
  claim if lengths.size > 0 and @capitals.size > 0 { result[0] == @capitals[0] }

  var capitals = List<Bool>(), at = 0
  for done, length in lengths {
    was_doubled = length is :long
      and @signs.size - at > lengths.size - done
      and @signs[at..at + 2] is [:plain, :plain]
      and (@capitals[at] or not @capitals[at + 1])
    capitals.push(@capitals.get(at) else in_capitals)
    if length is :long and style is :double {
      capitals.push(if was_doubled { @capitals[at + 1] } else { in_capitals })
    }

    at += if was_doubled { 2 } else { 1 }
  }

  capitals
}

fn Run.respelled(
  self,
  lengths: [Length],
  style: Style,
  in_capitals: Bool,
  edit written: Text,
) -> Run {
  proved require @is_valid() and lengths.size > 0
  claim written == (old written).bytes + result.text()
  claim result.is_valid() and result.is_standard and result.signs == vowels.spelling(lengths, style)
  claim result.before == @before and result.vowel == @vowel and result.capitals[0] == @capitals[0]

  signs = vowels.spell(lengths, style)
  capitals = if signs == @signs {
    copy @capitals
  } else {
    @capitals_as(lengths, style, in_capitals)
  }

  var letters: ProofOnly<List<Text>> = proof_only([])
  written.add(@before)
  for at, sign in signs {
    invariant letters.size == at

    letter = letter_for(@vowel, sign, capitals[at])
    written.add(letter)
    letters = proof_only(letters + [letter])
  }

  Run { before: @before, vowel: @vowel, signs, capitals, letters }
}

// The two are the same text, but for how many letters each run of a vowel has, and their marks.
// Each run begins in the same case.
pub spec fn Word.differs_only_in_length(self, other: Word) -> Bool {
  @bare == other.bare
    and @ending == other.ending
    and @runs.size == other.runs.size
    and every at, run in @runs {
      run.before == other.runs[at].before
        and run.vowel == other.runs[at].vowel
        and run.capitals.first() == other.runs[at].capitals.first()
    }
}

// The word shows exactly this reading's vowels, in this style.
pub spec fn Word.shows(self, reading: Reading, style: Style) -> Bool {
  @bare == reading.bare and @runs.size == reading.runs.size and every at, run in @runs {
    run.is_standard and run.signs == vowels.spelling(reading.runs[at], style)
  }
}

// Spelled in this style, it could be read as the other.
pub spec fn Reading.looks_like(self, other: Reading, style: Style) -> Bool {
  @bare == other.bare and @runs.size == other.runs.size and every at, lengths in @runs {
    vowels.means(vowels.spelling(lengths, style), other.runs[at])
  }
}

pub spec fn Reading.is_spelled_like(self, other: Reading, style: Style) -> Bool {
  @bare == other.bare and @runs.size == other.runs.size and every at, lengths in @runs {
    vowels.spelling(lengths, style) == vowels.spelling(other.runs[at], style)
  }
}

pub proof fn what_a_spelling_means(word: Word, reading: Reading, style: Style) {
  require word.shows(reading, style)
  claim word.means(reading)
  claim every other: Reading { word.means(other) == reading.looks_like(other, style) }
  claim every other: Reading {
    word.shows(other, style) == reading.is_spelled_like(other, style)
  }

  prove every lengths in reading.runs {
    vowels.means(vowels.spelling(lengths, style), lengths)
  } by {
    vowels.spelling_reads_back(lengths, style)
  }
}

// Returns true if the two are alike in all that a verdict on them depends on.
pub fn Word.reads_like(self, other: Word) -> Bool {
  if @may_be_numeral() != other.may_be_numeral() { return false }

  @bare == other.bare and @runs.size == other.runs.size and every at, run in @runs {
    run.signs == other.runs[at].signs and run.is_standard == other.runs[at].is_standard
  }
}

pub proof fn alike_words_mean_the_same(word: Word, other: Word, style: Style) {
  require word.reads_like(other)
  claim every reading: Reading { word.means(reading) == other.means(reading) }
  claim every reading: Reading { word.shows(reading, style) == other.shows(reading, style) }
}

pub fn Word.is_spelled_as(self, reading: Reading, style: Style) -> Bool {
  claim result == @shows(reading, style)

  @bare == reading.bare and @runs.size == reading.runs.size and every at, run in @runs {
    run.is_standard and run.signs == vowels.spell(reading.runs[at], style)
  }
}

// Returns the word with the reading's vowels. Each letter keeps its case, and one that's added is a
// capital if `in_capitals` is set.
pub fn Word.respelled(self, reading: Reading, style: Style, in_capitals: Bool) -> Word {
  require reading.bare == @bare and reading.runs.size == @runs.size
  claim result.differs_only_in_length(self) and result.shows(reading, style)

  var written = "", runs = List<Run>()
  for at, run in @runs {
    runs.push(run.respelled(reading.runs[at], style, in_capitals, edit written))
  }

  Word { ..self, written: written + @ending, runs }
}
