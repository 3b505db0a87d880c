// A name that the text has word for word is one of the printings that the search finds.
part of names

proof fn prints_word(
  steps: [Step],
  symbols: [Symbol],
  word: [Step],
  letters: [Symbol],
  needs_capital: Bool,
) {
  require 0 < word.size and word.size == letters.size
  require can_take(last_letter(steps), word[0], letters[0])
  require every at in 1..word.size { word[at] == :plain(usual_form(letters[at].letter.char)) }
  require is_printing(steps, symbols, needs_capital and not keeps_capital(word[0], letters[0]))
  decreases word.size
  claim is_printing(steps + word, symbols + letters, needs_capital)

  last = word.size - 1
  if last > 0 {
    prints_word(steps, symbols, word[..last], letters[..last], needs_capital)
  }
}

proof fn prints_gap(steps: [Step], symbols: [Symbol], gap: [Symbol], needs_capital: Bool) {
  require is_printing(steps, symbols, needs_capital), last_letter(steps) is not none
  require gap.size > 0, every symbol in gap { symbol.role is not :nothing }
  decreases gap.size
  claim is_printing(steps + [Step.word_end], symbols + gap, needs_capital)

  last = gap.size - 1
  if last > 0 { prints_gap(steps, symbols, gap[..last], needs_capital) }
}

spec fn gap_before(text: Document, at: Size) -> [Symbol] {
  require at < text.tokens.size

  gap_symbols(text.tokens[at].before, at, may_interrupt_name(text.tokens[at].before))
}

spec fn word_start(text: Document, at: Size) -> Int {
  require at < text.tokens.size

  symbols_up_to(text, at).size + gap_before(text, at).size
}

proof fn gap_divides(text: Document, at: Size) {
  require document.are_apart(text.tokens), at < text.tokens.size
  claim at == 0 or gap_before(text, at).size > 0
  claim every symbol in gap_before(text, at) { symbol.role is not :nothing and symbol.end == at }
}

// The steps up to the last letter of the name's word at `last`.
spec fn steps_through(name: [Token], last: Int) -> [Step] {
  require 0 <= last < name.size

  steps_of(name[..last]) + letter_steps(name[last].word.bare_chars)
}

proof fn word_is_ended(name: [Token], last: Int) {
  require 0 <= last < name.size, name[last].word.bare_chars.size > 0
  claim steps_of(name[..last + 1]) == steps_through(name, last) + [Step.word_end]
  claim last_letter(steps_through(name, last)) is not none
}

proof fn prints_words(name: [Token], text: Document, start: Size, last: Size, needs_capital: Bool) {
  require document.are_apart(text.tokens),
    stands_whole_at(name, text.tokens, start),
    last < name.size
  require not needs_capital or any at in 0..=last {
    is_capitalized(name[at]) and is_capitalized(text.tokens[start + at])
  }

  decreases last
  claim word_start(text, start) <= symbols_up_to(text, start + last + 1).size
    and is_printing(
      steps_through(name, last),
      symbols_up_to(text, start + last + 1)[word_start(text, start)..],
      needs_capital,
    )

  from = word_start(text, start)
  at = start + last
  word = letter_steps(name[last].word.bare_chars)
  letters = word_symbols(text.tokens[at].word, at)
  if last == 0 {
    prints_word([], [], word, letters, needs_capital)
  } else {
    needs_earlier = needs_capital and not keeps_capital(word[0], letters[0])
    prints_words(name, text, start, last - 1, needs_earlier)
    word_is_ended(name, last - 1)
    gap_divides(text, at)
    printed = symbols_up_to(text, at)[from..]
    prints_gap(steps_through(name, last - 1), printed, gap_before(text, at), needs_earlier)
    prints_word(
      steps_of(name[..last]),
      printed + gap_before(text, at),
      word,
      letters,
      needs_capital,
    )
  }
}

proof fn begins_the_text(text: Document, count: Size) {
  require count <= text.tokens.size
  decreases text.tokens.size - count
  claim symbols_up_to(text, count).is_prefix_of(symbols_of(text))

  if count < text.tokens.size { begins_the_text(text, count + 1) }
}

proof fn word_begins(text: Document, at: Size) {
  require document.are_apart(text.tokens),
    at < text.tokens.size,
    text.tokens[at].word.bare_chars.size > 0
  claim may_begin_at(symbols_of(text), word_start(text, at))
  claim symbols_of(text).get(word_start(text, at)) is some(symbol) and symbol.first == at

  begins_the_text(text, at + 1)
  gap_divides(text, at)
}

proof fn word_ends(text: Document, count: Size) {
  require document.are_apart(text.tokens), 0 < count <= text.tokens.size
  claim symbols_of(text).get(symbols_up_to(text, count).size) is some(symbol)
    and symbol.end == count
    and symbol.role is not :nothing

  if count < text.tokens.size {
    begins_the_text(text, count + 1)
    gap_divides(text, count)
  }
}

proof fn whole_name_is_reached(names: Names, text: Document, name: Name, start: Size, at: Int) {
  require document.are_apart(text.tokens), names.listed.has(name)
  require stands_whole_at(name.words, text.tokens, start), start <= at < start + name.words.size
  claim names.reach(text, at)

  steps = steps_of(name.words)
  last = name.words.size - 1
  end = start + last + 1
  prints_words(name.words, text, start, last, has_capital_step(steps))
  word_is_ended(name.words, last)
  begins_the_text(text, end)
  word_begins(text, start)
  word_ends(text, end)

  (from, to) = (word_start(text, start), symbols_up_to(text, end).size)
  prove is_printed_at(steps, symbols_of(text), from, to)
}

proof fn whole_words_are_reached(names: Names, text: Document, at: Int) {
  claim if document.are_apart(text.tokens) and names.have_whole_word(text.tokens, at) {
    names.reach(text, at)
  }

  prove every name in names.listed {
    every start in 0..=at {
      if document.are_apart(text.tokens)
          and stands_whole_at(name.words, text.tokens, start)
          and at < start + name.words.size {
        names.reach(text, at)
      }
    }
  } by {
    whole_name_is_reached(names, text, name, start, at)
  }
}
