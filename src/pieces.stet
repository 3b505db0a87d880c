// Finds approved words that a printer or an editor has split into several tokens, as in ta-[nga]ta.
import unicode
import ./document { Token, is_apostrophe, is_bracket, is_hyphen, is_invisible, is_word_char }
import ./word_list { WordList }
import ./words { Word }

// This takes in more than `is_joined` does, such as a hyphen before a page's number, since the
// pieces have to spell an approved word too. A scan may have ¬ for a hyphen.
fn may_continue(token: Token) -> Bool {
  if token.before.chars.all(c => c.is_space()) { return false }

  marks = token.before.char_list().filter(c => {
    not (is_bracket(c)
      or c is '(' | ')'
      or unicode.is_digit(c)
      or (is_invisible(c) and not is_hyphen(c)))
  })

  first = marks.first() else return true
  token.is_joined() or ((is_hyphen(first) or first == '¬') and marks[1..].all(c => c.is_space()))
}

fn put_together(tokens: [Token]) -> Word {
  var written = copy tokens[0].word.written
  for token in tokens[1..] { written.add(token.before + token.word.written) }
  letters = written.char_list()
    .filter(c => is_apostrophe(c) or (is_word_char(c) and not unicode.is_digit(c)))
  Word(Text.from_chars(letters))
}

// Returns, for each token, whether it's one of several that spell an approved word.
pub fn find_pieces(tokens: [Token], list: WordList) -> List<Bool> {
  claim result.size == tokens.size

  var is_piece = List.filled(tokens.size, false), start = 0
  for end in 1..=tokens.size {
    if tokens.get(end) is some(next) and may_continue(next) { continue }
    if end - start > 1 and not list.entries_for(put_together(tokens[start..end]).bare).is_empty() {
      for at in start..end { is_piece[at] = true }
    }

    start = end
  }

  is_piece
}
