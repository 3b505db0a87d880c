// Words as they're written, and the readings that they may have.
import unicode
import ./marks { Letter }
import ./vowels { Length, Sign, Style }

// A macron and two dots.
const length_marks: List<Text> = ["\u{304}", "\u{308}"]

// In a word list, this shows where word parts join, as in whaka+aro.
pub const join_sign = "+"

table Vowel | capital: Str | long: Str | long_capital: Str {
  a         | "A"          | "ā"       | "Ā"
  e         | "E"          | "ē"       | "Ē"
  i         | "I"          | "ī"       | "Ī"
  o         | "O"          | "ō"       | "Ō"
  u         | "U"          | "ū"       | "Ū"
}

table letter_for(vowel: Vowel, sign: Sign, is_capital: Bool) -> Str {
  _ | :plain  | false => vowel.name
  _ | :plain  | true  => vowel.capital
  _ | :marked | false => vowel.long
  _ | :marked | true  => vowel.long_capital
}

// A vowel with any other mark, such as á, counts as a different letter.
fn vowel_of(letter: Letter) -> Vowel? {
  if letter.marks.is_empty() or length_marks.has(letter.marks) {
    Vowel.from_name(letter.base)
  } else {
    none
  }
}

// Typists and word processors use these apostrophes and hyphens for one another.
fn lookup_form(letter: Letter) -> Text {
  match letter.base {
    "’" | "‘" | "ʼ" | "ʻ" => "'"
    "\u{2010}" | "\u{2011}" => "-"
    else => "{letter.base}{letter.marks}"
  }
}

data Run {
  before: Text,  // What's written between the previous run and this one.
  vowel: Vowel,
  signs: List<Sign> = [],
  capitals: List<Bool> = [],  // One for each sign.
}

// One character of a bare word. A vowel stands for its run, and has the case of its first letter.
pub data BareChar { char: Char, is_capital: Bool = false, is_vowel: Bool = false }

pub type Word {
  pub readonly written: Text,
  // The word in lower case, with each run as one plain letter. Māori, MAAORI and Mäori are all
  // "maori". Revising a word never changes this.
  pub readonly bare: Text,
  pub readonly bare_chars: Frozen<List<BareChar>>,
  pub readonly starts_with_capital: Bool,
  pub readonly is_in_capitals: Bool,  // It has several letters, and none is in lower case.
  runs: List<Run>,
  ending: Text,  // What's written after the last run.
}

pub fn Word.new(written: Str) -> Word {
  letters = marks.letters_of(written)
  var bare_chars = List<BareChar>(), runs = List<Run>(), between = ""
  for letter in letters {
    vowel = vowel_of(letter) else {
      for char in lookup_form(letter).chars {
        bare_chars.push(BareChar { char, is_capital: letter.is_capital })
      }

      between.add(letter.written)
      continue
    }

    if not between.is_empty() or runs.last()?.vowel != vowel {
      char = Char(vowel.name[0])
      bare_chars.push(BareChar { char, is_capital: letter.is_capital, is_vowel: true })
      runs.push(Run { before: replace(edit between, ""), vowel })
    }

    edit run = runs[runs.size - 1]
    run.signs.push(if letter.marks.is_empty() { :plain } else { :marked })
    run.capitals.push(letter.is_capital)
  }

  Word {
    written,
    bare: Text.from_chars(bare_chars.map(each => each.char)),
    bare_chars: Frozen.of(bare_chars),
    starts_with_capital: letters.first()?.is_capital else false,
    is_in_capitals: letters.size > 1 and not written.chars.any(c => unicode.is_lower(c)),
    runs,
    ending: between,
  }
}

// One way to say a word: the spoken vowels of each of its runs.
pub data Reading { bare: Text, runs: List<List<Length>> }

// Reads a spelling that shows every long vowel in the given style, and may have join signs. Returns
// none if it doesn't settle every vowel.
pub fn Reading.shown_by(spelling: Str, style: Style) -> Reading? {
  parts = Word(spelling)
  var runs = List<List<Length>>()
  for at, run in parts.runs {
    lengths = try vowels.lengths_shown(run.signs, style)
    if at > 0 and run.before == join_sign and parts.runs[at - 1].vowel == run.vowel {
      runs[runs.size - 1].extend(lengths)
    } else {
      runs.push(lengths)
    }
  }

  joined = Word(spelling.replace(join_sign, ""))
  if joined.runs.size == runs.size { Reading { bare: joined.bare, runs } } else { none }
}

pub fn Word.can_mean(self, reading: Reading) -> Bool {
  @bare == reading.bare
    and @runs.size == reading.runs.size
    and every at, run in @runs { vowels.can_mean(run.signs, reading.runs[at]) }
}

// Returns the case of each letter, once the run is spelled as these vowels. It goes a vowel at a
// time, so that the capital of NgāAriki stays where it is when the vowel before it is doubled.
fn Run.capitals_as(self, lengths: [Length], style: Style, in_capitals: Bool) -> List<Bool> {
  var capitals = List<Bool>(), at = 0
  for done, length in lengths {
    was_doubled = length is :long
      and @signs.size - at > lengths.size - done
      and @signs[at..at + 2] is [:plain, :plain]
      and (@capitals[at] or not @capitals[at + 1])
    capitals.push(@capitals.get(at) else in_capitals)
    if length is :long and style is :double {
      capitals.push(if was_doubled { @capitals[at + 1] } else { in_capitals })
    }

    at += if was_doubled { 2 } else { 1 }
  }

  capitals
}

// Returns the word with the reading's vowels. Each letter keeps its case, and one that's added is a
// capital if `in_capitals` is set.
pub fn Word.respelled(self, reading: Reading, style: Style, in_capitals: Bool) -> Word {
  require reading.bare == @bare and reading.runs.size == @runs.size

  var written = "", runs = List<Run>()
  for at, run in @runs {
    signs = vowels.spell(reading.runs[at], style)
    capitals = if signs == run.signs {
      copy run.capitals
    } else {
      run.capitals_as(reading.runs[at], style, in_capitals)
    }

    written.add(run.before)
    for index, sign in signs { written.add(letter_for(run.vowel, sign, capitals[index])) }
    runs.push(Run { ..run, signs, capitals })
  }

  Word { ..self, written: written + @ending, runs }
}
