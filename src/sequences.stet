// Looks up phrases by their bare words, so that a search costs no more when thousands of them begin
// with "te".
import ./document { Token }

// Each beginning of a sequence is a key too, which tells a search whether to read on.
pub type Sequences<T> { by_words: Map<Text, List<T>> = Map() }

pub fn Sequences.new() -> Sequences<T> { Sequences {} }

pub fn Sequences.add(edit self, bare_words: [Text], take value: T) {
  var key = ""
  for bare in bare_words {
    key.add("{bare} ")
    _ = @by_words.get_or_insert(key, [])
  }

  @by_words.get_or_insert(key, []).push(value)
}

// Calls `visit` for each sequence in the text, with the positions of its first word and of the word
// after its last.
pub fn Sequences.each_match(self, tokens: [Token], visit: fn(T, Size, Size)) {
  var key = ""
  for start in 0..tokens.size {
    key.clear()
    for last in start..tokens.size {
      key.add(tokens[last].word.bare)
      key.push(' ')
      values = @by_words.get(key) else break
      for value in values { visit(value, start, last + 1) }
    }
  }
}
