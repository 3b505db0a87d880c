// A text, split into its words and what lies between them.
import unicode
import ./words { Word }

pub const soft_hyphen: Char = '\u{ad}'

pub data Token {
  before: Text,  // The spaces, punctuation and numbers since the previous word.
  word: Frozen<Word>,
  start: Size,  // Counted in characters.
  line: Int,
}

pub data Document { tokens: List<Token>, ending: Text }

pub spec fn text_of(tokens: [Token]) -> [u8] {
  tokens.flat_map(token => token.before.bytes + token.word.written.bytes)
}

// The text is this document's words, and what lies between them, in order.
pub spec fn Document.spells(self, text: [u8]) -> Bool { text == text_of(@tokens) + @ending.bytes }

// How many characters come before the word at `at`.
pub spec fn position_of(tokens: [Token], at: Int) -> Int {
  require 0 <= at < tokens.size

  utf8_chars(text_of(tokens[..at]) + tokens[at].before.bytes).size
}

pub spec fn have_true_starts(tokens: [Token]) -> Bool {
  every at, token in tokens { token.start == position_of(tokens, at) }
}

pub spec fn are_apart(tokens: [Token]) -> Bool {
  every at in 1..tokens.size { tokens[at].before.size > 0 }
}

// An accent that's a character of its own, and belongs to the letter before it.
pub fn is_combining(c: Char) -> Bool {
  unicode.category(c) is :nonspacing_mark | :spacing_mark | :enclosing_mark
}

// Two dots or a macron that a scan has put beside its vowel.
pub fn is_loose_mark(c: Char) -> Bool { c is '¨' | '¯' }

pub fn is_accent(c: Char) -> Bool { is_loose_mark(c) or is_combining(c) }

// Besides letters and digits, this takes in what bad scans and old fonts leave in place of a marked
// vowel. Otherwise the halves of "Ma¨ori" would each be revised as a word.
pub fn is_word_char(c: Char) -> Bool {
  unicode.is_letter(c)
    or is_accent(c)
    or c == '\u{fffd}'
    or unicode.category(c) is :decimal_number | :private_use
}

pub fn is_hyphen(c: Char) -> Bool { c is '-' | '\u{2010}' | '\u{2011}' | '\u{ad}' }

pub fn is_apostrophe(c: Char) -> Bool { c is '\'' | '’' | '‘' }

pub fn is_bracket(c: Char) -> Bool { c is '[' | ']' }

// A zero-width space, a soft hyphen, a byte-order mark and the like.
pub fn is_invisible(c: Char) -> Bool { unicode.category(c) is :format }

pub fn as_seen(text: Str) -> Text {
  Text.from_chars(text.char_list().filter(c => not is_invisible(c)))
}

// Before a letter, these don't end a word, so w'are, ta[n]gata and maori.nz are one word each.
fn is_connector(c: Char) -> Bool {
  is_hyphen(c) or is_apostrophe(c) or is_bracket(c) or c is '.' | '@' | '_' | '+' or is_invisible(c)
}

// A line may end with LF, CR LF or CR.
pub fn ends_line(chars: [Char], at: Size) -> Bool {
  chars[at] == '\n' or (chars[at] == '\r' and chars.get(at + 1) != '\n')
}

pub fn count_line_ends(chars: [Char]) -> Int {
  var count = 0
  for at in 0..chars.size {
    if ends_line(chars, at) { count += 1 }
  }

  count
}

// A page's end, or what a word processor puts at a line's end. These don't affect where a text's
// words end, since the labels on saved sheets depend on that.
pub fn is_other_line_end(c: Char) -> Bool {
  c is '\u{b}' | '\u{c}' | '\u{85}' | '\u{2028}' | '\u{2029}'
}

// Splits at every kind of line end, and drops a byte-order mark.
pub fn lines_of(text: Str) -> List<Text> {
  chars = text.replace("\r\n", "\n").char_list()
  plain = Text.from_chars(chars.map(c => if c == '\r' or is_other_line_end(c) { '\n' } else { c }))
  plain.lines().map(line => "{line}")
}

// Returns where a word would go on after the hyphen at `at`, which may be on the next line.
pub fn after_hyphen(chars: [Char], at: Size) -> Size? {
  claim if result is some(next) { next > at }

  var next = at + 1
  while next < chars.size and chars[next].is_space() { next += 1 }
  if next == at + 1 or count_line_ends(chars[at..next]) == 1 { next } else { none }
}

// If the character at `at` connects a word to more letters, returns where they start.
fn continuation(chars: [Char], at: Size) -> Size? {
  if not is_connector(chars[at]) { return none }

  next = if is_hyphen(chars[at]) { try after_hyphen(chars, at) } else { at + 1 }
  if unicode.is_letter(try chars.get(next)) { next } else { none }
}

fn end_of_word(chars: [Char], start: Size) -> Size {
  claim if start <= chars.size { start <= result <= chars.size }
  claim if result < chars.size { not is_word_char(chars[result]) }

  var end = start
  while end < chars.size {
    end = if is_word_char(chars[end]) { end + 1 } else { continuation(chars, end) else break }
  }

  end
}

spec fn encodes(text: [u8], chars: [Char]) -> Bool {
  opaque

  is_utf8(text) and utf8_chars(text) == chars.map(c => Int(u32(c)))
}

proof fn encodes_more(text: [u8], more: [u8], chars: [Char], start: Int, end: Int) {
  require 0 <= start <= end <= chars.size
  require encodes(text, chars[..start]), encodes(more, chars[start..end])
  claim encodes(text + more, chars[..end])
}

pub fn Document.new(text: Str) -> Document {
  claim result.spells(text)
  claim are_apart(result.tokens)
  claim have_true_starts(result.tokens)

  chars = text.char_list()
  var tokens = List<Token>(), line = 1, at = 0, previous_end = 0
  var seen = Map<Text, Frozen<Word>>()  // Python is asked about each spelling only once.
  while at < chars.size {
    invariant encodes(text_of(tokens), chars[..previous_end])
    invariant tokens.is_empty()
      or previous_end == chars.size
      or not is_word_char(chars[previous_end])
    invariant every written, word in seen { word.written == written }

    if not is_word_char(chars[at]) {
      at += 1
      continue
    }

    start = at
    at = end_of_word(chars, start)
    if not chars[start..at].any(c => unicode.is_letter(c)) { continue }

    written = Text.from_chars(chars[start..at])
    word = seen.get_or_insert_by(written, () => Frozen.of(Word(written)))
    line += count_line_ends(chars[previous_end..start])
    before = Text.from_chars(chars[previous_end..start])
    proof encodes_more(text_of(tokens) + before.bytes, written, chars, start, at)
    tokens.push(Token { before, word, start, line })
    line += count_line_ends(chars[start..at])
    previous_end = at
  }

  ending = Text.from_chars(chars[previous_end..])
  proof utf8_back(text_of(tokens) + ending.bytes, text)
  Document { tokens, ending }
}

pub fn Document.text(self) -> Text {
  claim @spells(result)

  var text = ""
  for token in @tokens {
    text.add(token.before)
    text.add(token.word.written)
  }

  text + @ending
}

// Returns true if it has only spaces, and no blank line.
pub fn is_only_space(gap: Str) -> Bool {
  gap.chars.all(c => c.is_space() or is_invisible(c)) and count_line_ends(gap.char_list()) <= 1
}

pub fn Token.runs_on(self) -> Bool { is_only_space(@before) }
