// Finds protected names and passages. A name's words needn't be the text's tokens: Ngati-Toa's is
// one token, and Rau-[kawa] is two. So the search reads a character at a time.
part proofs/names, proofs/whole_names

import unicode
import ./document {
  Document, Token, is_accent, is_apostrophe, is_bracket, is_hyphen, is_invisible, is_loose_mark,
}
import ./gaps { may_be_hyphen, may_interrupt_name }
import ./marks
import ./words { BareChar, Word }

// A name is a path of these, through its bare words. Only a word's first letter can be `capital`.
type Step = plain(Char) | capital(Char) | word_end

// The beginning of one or more names.
data Node {
  last: Char? = none,  // This is none between words.
  has_capital: Bool = false,
  is_name: Bool = false,
}

const root: Size = 0

type Edges = Map<(Size, Step), Size>

// A name as it's listed, and the nodes that its steps lead through.
pub spec data Name { words: List<Token>, path: List<Size> }

spec fn letter_steps(letters: [BareChar]) -> [Step] {
  range_list(0, letters.size).map(at => step_for(letters[at], at == 0))
}

spec fn steps_of(name: [Token]) -> [Step] {
  name.flat_map(token => letter_steps(token.word.bare_chars) + [Step.word_end])
}

// Names share their beginnings, so a search costs no more when thousands of them begin with "te".
pub type Names {
  nodes: List<Node> = [Node {}],
  edges: Edges = Map(),
  pub readonly listed: ProofOnly<List<Name>> = proof_only([]),
}
  claim is_trie(@nodes, @edges)
  claim every name in @listed { leads_to_name(@nodes, @edges, name) }

pub fn Names.new() -> Names { Names {} }

fn usual_form(c: Char) -> Char {
  if is_hyphen(c) { '-' } else if is_apostrophe(c) { '\'' } else { c }
}

fn is_vowel(c: Char) -> Bool { c is 'a' | 'e' | 'i' | 'o' | 'u' }

// Drops each accent that's on a vowel, and each loose mark that's beside one.
pub fn with_plain_vowels(name: Str) -> Text {
  letters = marks.letters_of(name)
  are_vowels = letters.map(letter => letter.base.chars.any(c => is_vowel(c)))
  var plain = ""
  for at, letter in letters {
    is_beside_vowel = are_vowels.get(at - 1) == true or are_vowels.get(at + 1) == true
    if are_vowels[at] {
      plain.add(if letter.is_capital { letter.base.upper_ascii() } else { letter.base })
    } else if not (is_beside_vowel and letter.written.chars.all(c => is_loose_mark(c))) {
      plain.add(letter.written)
    }
  }

  plain
}

// A vowel only comes twice where its run was interrupted, as in Ma-ahanga or Mâahanga.
fn belongs_to_vowel(last: Char, c: Char) -> Bool { is_vowel(last) and (c == last or is_accent(c)) }

fn step_for(letter: BareChar, is_first: Bool) -> Step {
  c = usual_form(letter.char)
  if is_first and letter.is_capital { :capital(c) } else { :plain(c) }
}

pub fn Names.add(edit self, tokens: [Token]) {
  claim @listed.map(name => name.words) == (old @listed).map(name => name.words) + [tokens]

  var steps = List<Step>()
  for done, token in tokens {
    invariant steps == steps_of(tokens[..done])

    letters = token.word.bare_chars
    word = List.filled_by(letters.size, at => step_for(letters[at], at == 0))
    prove word == letter_steps(letters)
    steps.extend(word)
    steps.push(:word_end)
  }

  var node = root
  spec var path: List<Size> = [root]
  for done, step in steps {
    invariant is_path(@edges, steps[..done], path) and path[done] == node and @listed == old @listed

    node = @extend(node, step)
    spec path += [node]
  }

  @nodes[node].is_name = true
  @listed = proof_only(@listed + [Name { words: tokens, path }])
}

// Returns the node that the step leads to, adding it if it's new.
fn Names.extend(edit self, from: Size, step: Step) -> Size {
  claim @edges.get((from, step)) == result and @listed == old @listed
  claim every edge, to in old @edges { @edges.get(edge) == to }

  if @edges.get((from, step)) is some(known) { return known }

  has_capital = @nodes[from].has_capital
  @edges[(from, step)] = @nodes.size
  @nodes.push(match step {
    :plain(c) => Node { last: c, has_capital }
    :capital(c) => Node { last: c, has_capital: true }
    :word_end => Node { has_capital }
  })

  @nodes.size - 1
}

// What a character of the text may do, besides matching the same character of a name.
type Role =
  | nothing
  | divides                // It may lie between a name's words, or at either end.
  | divides_or_interrupts  // It may also lie inside a word.

fn may_lie_anywhere(c: Char) -> Bool { is_bracket(c) or unicode.is_digit(c) or is_invisible(c) }

fn role_in_word(c: Char) -> Role {
  // The only spaces in a word are where it's broken over a line's end.
  if is_hyphen(c) or c.is_space() or may_lie_anywhere(c) {
    :divides_or_interrupts
  } else if is_apostrophe(c) or c == '.' {
    :divides
  } else {
    :nothing
  }
}

// A hyphen or a space can't be judged alone, so the caller asks `may_interrupt_name` of its gap.
fn role_between_words(c: Char, gap_may_interrupt: Bool) -> Role {
  may_interrupt = may_lie_anywhere(c) or (gap_may_interrupt and (may_be_hyphen(c) or c.is_space()))
  if may_interrupt { :divides_or_interrupts } else { :divides }
}

// A character of the text. A name that begins at it begins in token `first`, and one that ends at
// it ends before token `end`.
data Symbol { letter: BareChar, role: Role, first: Size, end: Size }

fn in_word(letter: BareChar, at: Size, end: Size) -> Symbol {
  Symbol { letter, role: role_in_word(letter.char), first: at, end }
}

// A name that ends at a page's number, as in Toa- 12nga, has no part in the word after that.
fn first_letter_of(letters: [BareChar]) -> Size {
  letters.find_where(letter => role_in_word(letter.char) is :nothing) else 0
}

// It lies before the token at `at`, or after the last one.
fn between_words(char: Char, at: Size, gap_may_interrupt: Bool) -> Symbol {
  Symbol {
    letter: BareChar { char },
    role: role_between_words(char, gap_may_interrupt),
    first: at,
    end: at,
  }
}

spec fn gap_symbols(gap: Str, at: Size, gap_may_interrupt: Bool) -> [Symbol] {
  gap.chars.remaining().map(char => between_words(char, at, gap_may_interrupt))
}

spec fn word_symbols(word: Word, at: Size) -> [Symbol] {
  require at < Size.max_items()

  range_list(0, word.bare_chars.size).map(index => {
    in_word(
      word.bare_chars[index],
      at,
      if index < first_letter_of(word.bare_chars) { at } else { at + 1 },
    )
  })
}

// The text up to the end of its first `count` words.
spec fn symbols_up_to(text: Document, count: Size) -> [Symbol] {
  require count <= text.tokens.size

  if count == 0 { return [] }
  token = text.tokens[count - 1]
  symbols_up_to(text, count - 1)
    + gap_symbols(token.before, count - 1, may_interrupt_name(token.before))
    + word_symbols(token.word, count - 1)
}

spec fn symbols_of(text: Document) -> [Symbol] {
  count = text.tokens.size
  symbols_up_to(text, count)
    + gap_symbols(text.ending, count, false)
    + [between_words(' ', count, false)]
}

// This is none between words.
spec fn last_letter(steps: [Step]) -> Char? {
  if steps.last() is some(:plain(c) | :capital(c)) { c } else { none }
}

spec fn can_take(last: Char?, step: Step, symbol: Symbol) -> Bool {
  match step {
    :plain(c) => usual_form(symbol.letter.char) == c
    :capital(c) => usual_form(symbol.letter.char) == c and last is none
    :word_end => symbol.role is not :nothing and last is not none
  }
}

spec fn can_skip(last: Char?, symbol: Symbol) -> Bool {
  letter = last else return symbol.role is not :nothing
  c = usual_form(symbol.letter.char)
  symbol.role is :divides_or_interrupts
    or (letter is 'a' | 'e' | 'i' | 'o' | 'u' and (c == letter or is_accent(c)))
}

spec fn keeps_capital(step: Step, symbol: Symbol) -> Bool {
  step is :capital(_) and symbol.letter.is_capital
}

// The symbols are these steps in order, with only what may be skipped after each.
spec fn is_printing(steps: [Step], symbols: [Symbol], needs_capital: Bool) -> Bool {
  decreases symbols.size

  symbol = symbols.last() else return steps.size == 0 and not needs_capital
  step = steps.last() else return false
  earlier = symbols[..symbols.size - 1]
  earlier_steps = steps[..steps.size - 1]
  (can_skip(last_letter(steps), symbol) and is_printing(steps, earlier, needs_capital))
    or (can_take(last_letter(earlier_steps), step, symbol)
      and is_printing(earlier_steps, earlier, needs_capital and not keeps_capital(step, symbol)))
}

spec fn may_begin_at(symbols: [Symbol], at: Int) -> Bool {
  at == 0 or (symbols.get(at - 1) is some(previous) and previous.role is not :nothing)
}

spec fn has_capital_step(steps: [Step]) -> Bool {
  any step in steps { step is :capital(_) }
}

// The name begins at `from`, and `to` is what ends its last word.
spec fn is_printed_at(steps: [Step], symbols: [Symbol], from: Int, to: Int) -> Bool {
  0 <= from <= to < symbols.size
    and steps.last() is some(:word_end)
    and may_begin_at(symbols, from)
    and is_printing(steps[..steps.size - 1], symbols[from..to], has_capital_step(steps))
    and can_take(last_letter(steps[..steps.size - 1]), :word_end, symbols[to])
}

// The token at `at` has part of a listed name in it, however that's interrupted or joined.
pub spec fn Names.reach(self, text: Document, at: Int) -> Bool {
  opaque

  symbols = symbols_of(text)
  any name in @listed {
    any to in 0..symbols.size {
      any from in 0..=to {
        is_printed_at(steps_of(name.words), symbols, from, to)
          and symbols[from].first <= at < symbols[to].end
      }
    }
  }
}

spec fn is_same_word(listed: Token, written: Token) -> Bool {
  letters = listed.word.bare_chars
  0 < letters.size
    and letters.size == written.word.bare_chars.size
    and every at, letter in letters {
      usual_form(letter.char) == usual_form(written.word.bare_chars[at].char)
    }
}

spec fn is_capitalized(token: Token) -> Bool {
  token.word.bare_chars.first() is some(letter) and letter.is_capital
}

// The text has the name word for word from `start` on, with one of its capitals if it has any. This
// says nothing of steps or roles, so it doesn't share a mistake in those.
pub spec fn stands_whole_at(name: [Token], tokens: [Token], start: Int) -> Bool {
  0 <= start <= tokens.size - name.size
    and (every at, word in name { is_same_word(word, tokens[start + at]) })
    and ((every word in name { not is_capitalized(word) })
      or any at, word in name { is_capitalized(word) and is_capitalized(tokens[start + at]) })
}

pub spec fn Names.have_whole_word(self, tokens: [Token], at: Int) -> Bool {
  any name in @listed {
    any start in 0..=at {
      stands_whole_at(name.words, tokens, start) and at < start + name.words.size
    }
  }
}

// One way to read the latest characters as the beginning of a name.
data Attempt {
  node: Size,
  kept_capital: Bool,
  needs_vowel: Bool = false,  // It has passed a loose mark, and taken it for the next letter's.
}

// Each has the token where it began.
type Attempts = Map<Attempt, Size>

// Where two attempts become the same, the one that began first covers the other.
fn keep(edit attempts: Attempts, attempt: Attempt, start: Size) {
  claim holds(attempts, attempt, start) and holds_all(attempts, old attempts)

  edit earliest = attempts.get_or_insert(attempt, start)
  earliest = min(earliest, start)
}

// Adds to `next` each way that the attempt can go on, and covers any name that it completes.
fn Names.advance(
  self,
  attempt: Attempt,
  start: Size,
  symbol: Symbol,
  edit next: Attempts,
  edit covered: [Bool],
) {
  claim has_advanced(self, attempt, start, symbol, next, covered)
  claim holds_all(next, old next) and covers_all(covered, old covered)

  Symbol { letter, role, end, .. } = symbol
  c = usual_form(letter.char)
  if is_loose_mark(c) or (attempt.needs_vowel and role is :divides_or_interrupts) {
    keep(edit next, Attempt { ..attempt, needs_vowel: true }, start)
  }

  if attempt.needs_vowel and not is_vowel(c) { return }

  if @edges.get((attempt.node, :plain(c))) is some(node) {
    keep(edit next, Attempt { node, kept_capital: attempt.kept_capital }, start)
  }

  last = @nodes[attempt.node].last else {
    if @edges.get((attempt.node, :capital(c))) is some(node) {
      kept_capital = attempt.kept_capital or letter.is_capital
      keep(edit next, Attempt { node, kept_capital }, start)
    }

    if role is not :nothing and attempt.node != root { keep(edit next, attempt, start) }
    return
  }

  if role is :divides_or_interrupts or belongs_to_vowel(last, c) { keep(edit next, attempt, start) }

  if role is not :nothing and @edges.get((attempt.node, :word_end)) is some(node) {
    keep(edit next, Attempt { ..attempt, node }, start)

    // A name that's listed with capitals has to keep one, so that Tane isn't taken for tane.
    if @nodes[node].is_name and (attempt.kept_capital or not @nodes[node].has_capital) {
      for at in start..end { covered[at] = true }
    }
  }
}

// A hyphen can be read in three ways, so the search follows all attempts at once.
type Search {
  attempts: Attempts = Map(),
  spare: Attempts = Map(),
  may_begin: Bool = true,
  covered: List<Bool>,  // One for each token.
  seen: ProofOnly<List<Symbol>> = proof_only([]),
}

fn Search.read(edit self, names: Names, symbol: Symbol) {
  proved require @misses_nothing(names)
  claim @misses_nothing(names)
    and @seen == old @seen + [symbol]
    and @covered.size == old @covered.size

  spec earlier = self
  @seen = proof_only(@seen + [symbol])
  if replace(edit @may_begin, symbol.role is not :nothing) {
    keep(edit @attempts, Attempt { node: root, kept_capital: false }, symbol.first)
  }

  spec begun = @attempts
  if not @attempts.is_empty() {
    for attempt, start in @attempts {
      invariant covers_all(@covered, earlier.covered)
      invariant every done, from in @attempts {
        _rest.has(done) or has_advanced(names, done, from, symbol, @spare, @covered)
      }

      names.advance(attempt, start, symbol, edit @spare, edit @covered)
    }

    swap(edit @attempts, edit @spare)
    @spare.clear()
  }

  proof one_more_symbol(names, earlier, begun, symbol, self)
}

fn Search.read_between(edit self, names: Names, gap: Str, at: Size, gap_may_interrupt: Bool) {
  proved require @misses_nothing(names)
  claim @misses_nothing(names)
    and @seen == old @seen + gap_symbols(gap, at, gap_may_interrupt)
    and @covered.size == old @covered.size

  for char in gap.chars {
    invariant @seen + gap_symbols(_rest, at, gap_may_interrupt)
      == old @seen + gap_symbols(gap, at, gap_may_interrupt)

    @read(names, between_words(char, at, gap_may_interrupt))
  }
}

fn Search.read_word(edit self, names: Names, word: Word, at: Size) {
  proved require @misses_nothing(names), at < Size.max_items()
  claim @misses_nothing(names)
    and @seen == old @seen + word_symbols(word, at)
    and @covered.size == old @covered.size

  first = first_letter_of(word.bare_chars)
  for index, letter in word.bare_chars {
    @read(names, in_word(letter, at, if index < first { at } else { at + 1 }))
  }
}

// Returns, for each token, whether it has part of a name in it.
pub fn Names.cover(self, text: Document) -> List<Bool> {
  claim result.size == text.tokens.size

  // **No listed name is missed.**
  claim every at, is_covered in result {
    if @reach(text, at) { is_covered }
  }

  claim every at, is_covered in result {
    if document.are_apart(text.tokens) and @have_whole_word(text.tokens, at) { is_covered }
  } by {
    whole_words_are_reached(self, text, at)
  }

  tokens = text.tokens
  var search = Search { covered: List.filled(tokens.size, false) }
  for at, token in tokens {
    invariant search.misses_nothing(self) and search.seen == symbols_up_to(text, at)

    search.read_between(self, token.before, at, may_interrupt_name(token.before))
    search.read_word(self, token.word, at)
  }

  // The space ends a name that's last in the text.
  search.read_between(self, text.ending, tokens.size, false)
  search.read(self, between_words(' ', tokens.size, false))

  search.covered
}
