// Finds words that a printer or an editor may have split into several tokens, as in ta-[nga]ta.
import unicode
import ./document { Token, is_bracket, is_hyphen, is_invisible }

// This takes in more than `is_joined` does, such as a hyphen before a page's number, since a
// speaker can still have a piece respelled. A scan may have ¬ for a hyphen.
fn may_continue(token: Token) -> Bool {
  if token.before.chars.all(c => c.is_space()) { return false }

  marks = token.before.char_list().filter(c => {
    not (is_bracket(c)
      or c is '(' | ')'
      or unicode.is_digit(c)
      or (is_invisible(c) and not is_hyphen(c)))
  })

  first = marks.first() else return true
  token.is_joined() or ((is_hyphen(first) or first == '¬') and marks[1..].all(c => c.is_space()))
}

// Returns, for each token, whether it may be only a piece of a word.
pub fn find_pieces(tokens: [Token]) -> List<Bool> {
  claim result.size == tokens.size

  continues = tokens.map(token => may_continue(token))
  List.filled_by(tokens.size, at => (at > 0 and continues[at]) or continues.get(at + 1) == true)
}
