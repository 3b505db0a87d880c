// Finds protected names and passages. A name's words needn't be the text's tokens: Ngati-Toa's is
// one token, and Rau-[kawa] is two. So the search reads a character at a time.
import unicode
import ./document { Document, Token, is_apostrophe, is_bracket, is_hyphen }
import ./words { BareChar }

// A name is a path of these, through its bare words. Only a word's first letter can be `capital`.
type Step = plain(Char) | capital(Char) | word_end

// The beginning of one or more names.
data Node {
  last: Char? = none,  // This is none between words.
  has_capital: Bool = false,
  is_name: Bool = false,
}

const root: Size = 0

// Names share their beginnings, so a search costs no more when thousands of them begin with "te".
pub type Names { nodes: List<Node> = [Node {}], edges: Map<(Size, Step), Size> = Map() }

pub fn Names.new() -> Names { Names {} }

fn usual_form(c: Char) -> Char {
  if is_hyphen(c) { '-' } else if is_apostrophe(c) { '\'' } else { c }
}

pub fn Names.add(edit self, tokens: [Token]) {
  var node = root
  for token in tokens {
    for at, letter in token.word.bare_chars {
      c = usual_form(letter.char)
      node = @extend(node, if at == 0 and letter.is_capital { :capital(c) } else { :plain(c) })
    }

    node = @extend(node, :word_end)
  }

  @nodes[node].is_name = true
}

// Returns the node that the step leads to, adding it if it's new.
fn Names.extend(edit self, from: Size, step: Step) -> Size {
  if @edges.get((from, step)) is some(known) { return known }

  has_capital = @nodes[from].has_capital
  @edges[(from, step)] = @nodes.size
  @nodes.push(match step {
    :plain(c) => Node { last: c, has_capital }
    :capital(c) => Node { last: c, has_capital: true }
    :word_end => Node { has_capital }
  })

  @nodes.size - 1
}

// What a character of the text may do, besides matching the same character of a name.
type Role =
  | nothing
  | divides                // It may lie between a name's words, or at either end.
  | divides_or_interrupts  // It may also lie inside a word.

fn role_in_word(c: Char) -> Role {
  // The only spaces in a word are where it's broken over a line's end.
  if is_hyphen(c) or c.is_space() or is_bracket(c) or unicode.is_digit(c) {
    :divides_or_interrupts
  } else if is_apostrophe(c) or c == '.' {
    :divides
  } else {
    :nothing
  }
}

fn role_between_words(c: Char, is_joined: Bool) -> Role {
  may_interrupt =
    is_bracket(c) or unicode.is_digit(c) or (is_joined and (is_hyphen(c) or c.is_space()))
  if may_interrupt { :divides_or_interrupts } else { :divides }
}

// One way to read the latest characters as the beginning of a name.
data Attempt { node: Size, kept_capital: Bool }

// A hyphen can be read in three ways, so the search follows all attempts at once.
type Search {
  // Each has the token where it began. They're in that order, so where two become the same, the
  // one that's kept covers the other.
  attempts: Map<Attempt, Size> = Map(),
  spare: Map<Attempt, Size> = Map(),
  may_begin: Bool = true,
  covered: List<Bool>,  // One for each token.
}

// A name that begins at this character begins in token `first`. One that ends here ends before
// token `end`.
fn Search.read(edit self, names: Names, letter: BareChar, role: Role, first: Size, end: Size) {
  if replace(edit @may_begin, role is not :nothing) {
    @attempts[Attempt { node: root, kept_capital: false }] = first
  }

  if @attempts.is_empty() { return }

  c = usual_form(letter.char)
  edit next = @spare
  for attempt, start in @attempts {
    if names.edges.get((attempt.node, :plain(c))) is some(node) {
      _ = next.get_or_insert(Attempt { ..attempt, node }, start)
    }

    last = names.nodes[attempt.node].last else {
      if names.edges.get((attempt.node, :capital(c))) is some(node) {
        kept_capital = attempt.kept_capital or letter.is_capital
        _ = next.get_or_insert(Attempt { node, kept_capital }, start)
      }

      if role is not :nothing and attempt.node != root { _ = next.get_or_insert(attempt, start) }
      continue
    }

    // A vowel only comes twice where its run was interrupted, as in Ma-ahanga.
    if role is :divides_or_interrupts or (letter.is_vowel and c == last) {
      _ = next.get_or_insert(attempt, start)
    }

    if role is not :nothing and names.edges.get((attempt.node, :word_end)) is some(node) {
      _ = next.get_or_insert(Attempt { ..attempt, node }, start)

      // A name that's listed with capitals has to keep one, so that Tane isn't taken for tane.
      if names.nodes[node].is_name and (attempt.kept_capital or not names.nodes[node].has_capital) {
        for at in start..end { @covered[at] = true }
      }
    }
  }

  swap(edit @attempts, edit @spare)
  @spare.clear()
}

// Reads what lies before the token at `at`, or after the last one.
fn Search.read_between(edit self, names: Names, text: Str, at: Size, is_joined: Bool) {
  for char in text.chars {
    @read(names, BareChar { char }, role_between_words(char, is_joined), at, at)
  }
}

// Returns, for each token, whether it has part of a name in it or is joined to one that does.
pub fn Names.cover(self, text: Document) -> List<Bool> {
  claim result.size == text.tokens.size

  tokens = text.tokens
  is_joined = tokens.map(token => token.is_joined())
  var search = Search { covered: List.filled(tokens.size, false) }
  for at, token in tokens {
    search.read_between(self, token.before, at, is_joined[at])
    for letter in token.word.bare_chars {
      search.read(self, letter, role_in_word(letter.char), at, at + 1)
    }
  }

  // The space ends a name that's last in the text.
  search.read_between(self, "{text.ending} ", tokens.size, false)

  var covered = take search.covered
  for at in 1..tokens.size {
    if is_joined[at] and covered[at - 1] { covered[at] = true }
  }

  for at in reverse 1..tokens.size {
    if is_joined[at] and covered[at] { covered[at - 1] = true }
  }

  covered
}
