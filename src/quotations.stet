// Finds what a text has in quotation marks. Old texts often leave a mark out, and then this errs
// toward protecting too much, and says so.
part quotations/scanning, quotations/pairing, proofs/quotations

import unicode
import ./document { Token, ends_line, is_combining, is_word_char }

// The characters from `start` up to `end`.
data Span { start: Size, end: Size } where start <= end

pub table Oddity | message: Str {
  unclosed       | "a quotation is never closed, so the rest of its paragraph is left as written"
  unopened       | "a quotation is never opened, so its paragraph is left as written up to here"
  unpaired       | "a quotation is never opened or never closed, so its whole paragraph is left as written"
  long           | "a quotation runs on past its paragraph, and all of it is left as written"
  unclear        | "a quotation mark could face either way, so the words on both sides are left as written"
}

pub data Warning { line: Int, oddity: Oddity }

pub type Quotations { spans: List<Span>, pub readonly warnings: List<Warning> }
  claim are_in_order(@spans)

spec fn are_in_order(spans: [Span]) -> Bool {
  every at, span in spans {
    every earlier in 0..at { spans[earlier].end < span.start }
  }
}

spec fn is_inside(spans: [Span], at: Int) -> Bool {
  any span in spans { span.start <= at < span.end }
}

pub spec fn Quotations.include(self, at: Int) -> Bool { is_inside(@spans, at) }

spec fn plainly_opens(chars: [Char], at: Int) -> Bool {
  mark = chars.get(at) else return false
  (previous, next) = (chars.get(at - 1) else '\n', chars.get(at + 1) else '\n')
  mark is '“' | '«'
    or (mark is '‘' | '"' | '\'' and not is_word_char(previous) and is_word_char(next))
}

spec fn plainly_closes(chars: [Char], at: Int) -> Bool {
  mark = chars.get(at) else return false
  (previous, next) = (chars.get(at - 1) else '\n', chars.get(at + 1) else '\n')
  ends_words = not previous.is_space()
    and not is_word_char(next)
    and (is_word_char(previous) or next.is_space())
  mark is '”' | '»' or (mark is '’' | '"' | '\'' and ends_words)
}

// A straight mark here, as in :—" Nga or (" nga, may well open a quotation.
spec fn may_introduce(chars: [Char], at: Int) -> Bool {
  chars.get(at) is some('"' | '\'')
    and (chars.get(at - 1) is some('(' | '[') or any colon in 0..at {
      chars.get(colon) == ':'
        and every between in colon + 1..at { chars.get(between) is some('—' | '–' | '-') }
    })
}

spec fn ends_line_at(chars: [Char], at: Int) -> Bool {
  chars.get(at) == '\n' or (chars.get(at) == '\r' and chars.get(at + 1) != '\n')
}

// A line has ended since `from`, and there have been only spaces since then.
spec fn is_blank_up_to(chars: [Char], from: Int, to: Int) -> Bool {
  any end in from..to {
    ends_line_at(chars, end) and every at in end..to { chars.get(at) is some(c) and c.is_space() }
  }
}

spec fn has_blank_line(chars: [Char], from: Int, to: Int) -> Bool {
  any end in from..to {
    ends_line_at(chars, end) and is_blank_up_to(chars, from, end)
  }
}

// Two marks of one kind, with no other of that kind between them.
spec fn is_plain_pair(chars: [Char], open: Int, close: Int) -> Bool {
  0 <= open < close < chars.size
    and plainly_opens(chars, open)
    and plainly_closes(chars, close)
    and not (may_introduce(chars, close) and has_blank_line(chars, open, close))
    and kind_of(chars[open]) == kind_of(chars[close])
    and every at in open + 1..close { kind_of(chars[at]) != kind_of(chars[open]) }
}

pub spec fn is_plainly_quoted(text: Str, at: Int) -> Bool {
  chars = text.chars.remaining()
  any open in 0..=at {
    any close in at + 1..chars.size { is_plain_pair(chars, open, close) }
  }
}

// What's to be protected and reported. These are in no order, and may overlap or repeat.
data Findings { spans: List<Span> = [], warnings: List<Warning> = [] }

fn Findings.protect(edit self, start: Size, end: Size) { @spans.push(Span { start, end }) }

fn Findings.warn(edit self, mark: Mark, oddity: Oddity) {
  @warnings.push(Warning { line: mark.line, oddity })
}

fn Findings.enclose(edit self, opening: Mark, closing: Mark) {
  @protect(opening.at, closing.at)
  if opening.paragraph != closing.paragraph { @warn(opening, :long) }
}

fn merged(spans: [Span]) -> List<Span> {
  claim are_in_order(result)
  claim every span in spans { has_all_of(result, span.start, span.end) }

  by_start = spans.sorted_by(span => span.start)
  var apart = List<Span>()
  for index, span in by_start {
    invariant every done in by_start[..index] { has_all_of(apart, done.start, done.end) }
    invariant every kept in apart {
      every later in by_start[index..] { kept.start <= later.start }
    }

    if edit apart.last() is some(last) and span.start <= last.end {
      last.end = max(last.end, span.end)
    } else {
      apart.push(span)
    }
  }

  apart
}

fn Findings.search(edit self, chars: [Char]) {
  claim every kind: Kind { has_plain_pairs(@spans, chars, kind) }

  (marks, paragraphs) = scan(chars)
  for done, kind in Kind.all {
    invariant every paired: Kind {
      if Int(paired) < done { has_plain_pairs(@spans, chars, paired) }
    }

    alike = marks.filter(mark => mark.kind == kind)
    @add_quotations(alike, paragraphs)
    proof plain_pairs_are_paired(chars, marks, kind, alike, @spans)
  }
}

// Before a number, a mark is judged differently after a combining accent than after a letter. So
// such a text is also read as if those accents were composed with their letters. The word itself is
// protected, since revising it would leave a second run with only one of the two readings.
fn Findings.search_as_composed(edit self, chars: [Char]) {
  var accents = List<Size>()
  for at, c in chars {
    if (c == '"' or may_be_apostrophe(c))
        and at > 0
        and is_combining(chars[at - 1])
        and unicode.is_digit(chars.get(at + 1) else '\n') {
      accents.push(at - 1)
    }
  }

  if accents.is_empty() { return }

  var composed = copy chars
  for at in accents {
    composed[at] = 'a'  // Any letter will do.
    @protect(chars[..at].find_last_where(c => c.is_space()) else 0, at)
  }

  @search(composed)
}

pub fn Quotations.new(text: Str) -> Quotations {
  claim every at: Size {
    if is_plainly_quoted(text, at) { result.include(at) }
  }

  chars = text.char_list()
  var found = Findings {}
  found.search_as_composed(chars)
  found.search(chars)

  apart = merged(found.spans)
  prove every kind: Kind { has_plain_pairs(apart, chars, kind) }
  var warnings = found.warnings.sorted_by(warning => (warning.line, Int(warning.oddity)))
  warnings.dedup()
  Quotations { spans: apart, warnings }
}

// `at` is counted in characters.
pub fn Quotations.has_char(self, at: Size) -> Bool {
  claim result == @include(at)

  @spans.get(@spans.partition_point(span => span.end <= at)) is some(span) and span.start <= at
}

// Returns, for each of the text's tokens, whether it begins in a quotation.
pub fn Quotations.cover(self, tokens: [Token]) -> List<Bool> {
  tokens.map(token => @has_char(token.start))
}
