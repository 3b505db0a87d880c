// The words around a word: shown to a speaker, and used to label the question.
import codec
import sha256
import ./document { Document, Token }

const words_on_each_side = 5

fn bounds(tokens: [Token], at: Size) -> (Size, Size) {
  (max(at - words_on_each_side, 0), min(at + words_on_each_side + 1, tokens.size))
}

// Returns the passage on one line, with the word in brackets.
pub fn excerpt(text: Document, at: Size) -> Text {
  (start, end) = bounds(text.tokens, at)
  var passage: Text = if start == 0 { text.tokens[0].before } else { "… " }
  for index in start..end {
    token = text.tokens[index]
    if index > start { passage.add(token.before) }
    passage.add(if index == at { "[{token.word.written}]" } else { token.word.written })
  }

  passage.add(if end == text.tokens.size { text.ending } else { " …" })
  on_one_line(passage)
}

pub fn on_one_line(text: Str) -> Text {
  var line = "", needs_space = false
  for c in text.chars {
    if c.is_space() or c.is_unsafe_to_print() or c == '\u{feff}' {
      needs_space = not line.is_empty()
    } else {
      if replace(edit needs_space, false) { line.push(' ') }
      line.push_char(c)
    }
  }

  line
}

// Saved sheets depend on this, so changing it would strand their answers.
fn fingerprint(tokens: [Token], at: Size) -> Text {
  (start, end) = bounds(tokens, at)
  var hash = sha256.Sha256.new()
  for index in start..end {
    hash.add(if index == at { "\u{1}" } else { "\u{0}" })
    hash.add(tokens[index].word.bare)
  }

  codec.hex(hash.digest()[..8])
}

// Returns a different label for each token. A label depends only on the bare words of the passage,
// so it survives both revision and edits elsewhere in the text. Copies of a passage are numbered,
// as in "-2of3", so that none inherits another's label when one is added or removed.
pub fn labels(tokens: [Token]) -> List<Text> {
  var found = List.filled_by(tokens.size, at => fingerprint(tokens, at))
  var copies = Map<Text, Int>(), numbered = Map<Text, Int>()
  for label in found { copies.increment(label) }
  for edit label in found {
    total = copies.get(label) else panic("every fingerprint was counted")
    if total == 1 { continue }
    edit number = numbered.get_or_insert(label, 0)
    number += 1
    label.add("-{number}of{total}")
  }

  found
}
