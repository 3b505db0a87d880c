// Finds what a text has in quotation marks. Old texts often leave a mark out, and then this errs
// toward protecting too much, and says so.
part quotations/scanning, proofs/quotations

import unicode
import ./document { ends_line, is_combining, is_word_char }

// The characters from `start` up to `end`.
data Span { start: Size, end: Size } where start <= end

pub table Oddity | message: Str {
  unclosed       | "a quotation is never closed, so the rest of its paragraph is left as written"
  unopened       | "a quotation is never opened, so its paragraph is left as written up to here"
  unpaired       | "a quotation is never opened or never closed, so its whole paragraph is left as written"
  long           | "a quotation runs on past its paragraph, and all of it is left as written"
  unclear        | "a quotation mark could face either way, so the words on both sides are left as written"
}

pub data Warning { line: Int, oddity: Oddity }

pub type Quotations { spans: List<Span>, pub readonly warnings: List<Warning> }
  claim are_in_order(@spans)

spec fn are_in_order(spans: [Span]) -> Bool {
  every at, span in spans {
    every earlier in 0..at { spans[earlier].end < span.start }
  }
}

spec fn is_inside(spans: [Span], at: Int) -> Bool {
  any span in spans { span.start <= at < span.end }
}

pub spec fn Quotations.include(self, at: Int) -> Bool { is_inside(@spans, at) }

spec fn plainly_opens(chars: [Char], at: Int) -> Bool {
  mark = chars.get(at) else return false
  (previous, next) = (chars.get(at - 1) else '\n', chars.get(at + 1) else '\n')
  mark is '“' | '«'
    or (mark is '‘' | '"' | '\'' and not is_word_char(previous) and is_word_char(next))
}

spec fn plainly_closes(chars: [Char], at: Int) -> Bool {
  mark = chars.get(at) else return false
  (previous, next) = (chars.get(at - 1) else '\n', chars.get(at + 1) else '\n')
  ends_words = not previous.is_space()
    and not is_word_char(next)
    and (is_word_char(previous) or next.is_space())
  mark is '”' | '»' or (mark is '’' | '"' | '\'' and ends_words)
}

// A straight mark here, as in :—" Nga or (" nga, may well open a quotation.
spec fn may_introduce(chars: [Char], at: Int) -> Bool {
  chars.get(at) is some('"' | '\'')
    and (chars.get(at - 1) is some('(' | '[') or any colon in 0..at {
      chars.get(colon) == ':'
        and every between in colon + 1..at { chars.get(between) is some('—' | '–' | '-') }
    })
}

spec fn ends_line_at(chars: [Char], at: Int) -> Bool {
  chars.get(at) == '\n' or (chars.get(at) == '\r' and chars.get(at + 1) != '\n')
}

// A line has ended since `from`, and there have been only spaces since then.
spec fn is_blank_up_to(chars: [Char], from: Int, to: Int) -> Bool {
  any end in from..to {
    ends_line_at(chars, end) and every at in end..to { chars.get(at) is some(c) and c.is_space() }
  }
}

spec fn has_blank_line(chars: [Char], from: Int, to: Int) -> Bool {
  any end in from..to {
    ends_line_at(chars, end) and is_blank_up_to(chars, from, end)
  }
}

// Two marks of one kind, with no other of that kind between them.
spec fn is_plain_pair(chars: [Char], open: Int, close: Int) -> Bool {
  0 <= open < close < chars.size
    and plainly_opens(chars, open)
    and plainly_closes(chars, close)
    and not (may_introduce(chars, close) and has_blank_line(chars, open, close))
    and kind_of(chars[open]) == kind_of(chars[close])
    and every at in open + 1..close { kind_of(chars[at]) != kind_of(chars[open]) }
}

pub spec fn is_plainly_quoted(text: Str, at: Int) -> Bool {
  chars = text.chars.remaining()
  any open in 0..=at {
    any close in at + 1..chars.size { is_plain_pair(chars, open, close) }
  }
}

// A quotation that's waiting for its closing mark.
data Opened {
  mark: Mark,
  is_repeated: Bool = false,  // A later line of it begins with a mark too.
  is_reopened: Bool = false,  // It seemed to have ended, until the next mark had no partner.
}

fn enclose(opening: Mark, closing: Mark, edit spans: List<Span>, edit warnings: List<Warning>) {
  spans.push(Span { start: opening.at, end: closing.at })
  if opening.paragraph != closing.paragraph {
    warnings.push(Warning { line: opening.line, oddity: :long })
  }
}

// Speech may break off with a dash, but a colon or a bracket is likelier to lead to a new quotation
// than to end an earlier paragraph's.
fn may_be_pair(first: Mark, second: Mark) -> Bool {
  first.facing.side is :opening and match second.facing {
    :after_dash => true
    :after_colon_or_bracket => first.paragraph == second.paragraph
    else => second.facing.side is :closing
  }
}

// The first and last marks may be a pair, and all the others be inside it.
fn may_nest(marks: [Mark]) -> Bool {
  [first, second, .., next_to_last, last] = marks else return false
  first.facing.side is :opening
    and second.facing.side is not :closing
    and (next_to_last.facing.side is not :opening or next_to_last.facing.may_close)
    and last.facing.side is :closing
}

// Pairs the marks of one kind.
fn pair(marks: [Mark], paragraphs: [Span], edit spans: List<Span>, edit warnings: List<Warning>) {
  claim are_paired(marks, spans)
  claim (old spans).is_prefix_of(spans)

  var open = List<Opened>(), last_closed: Mark? = none
  var closed_by_guess: Opened? = none  // What the previous mark closed, if it may not have.
  var last_curly: Size? = none         // Only straight marks have come since this one.
  for done, mark in marks {
    // Whatever is guessed below, these two may be a pair.
    if done > 0 and may_be_pair(marks[done - 1], mark) {
      enclose(marks[done - 1], mark, edit spans, edit warnings)
    }

    if mark.facing is :closing_or_backward
        and marks.get(done + 1) is some(next)
        and next.paragraph == mark.paragraph {
      spans.push(Span { start: mark.at, end: next.at })
    }

    // The straight marks of “a " b " c” can be paired wrongly if they're in different paragraphs.
    if not mark.is_straight
        and replace(edit last_curly, done) is some(first)
        and may_nest(marks[first..=done])
        and open.last()?.mark.at != marks[first].at {
      spans.push(Span { start: marks[first].at, end: mark.at })
      warnings.push(Warning { line: marks[first + 1].line, oddity: :unclear })
    }

    closes = mark.facing.side is :closing
      or (mark.facing.may_close and open.last()?.mark.paragraph == mark.paragraph)
    is_spare = if closes {
      open.is_empty()
    } else {
      mark.facing.may_close or mark.facing.side is :either
    }

    if closed_by_guess.take() is some(outer)
        and is_spare
        and outer.mark.paragraph == mark.paragraph {
      // The last two marks may be a quotation inside that one, as in “a " b " c”.
      open.push(Opened { ..outer, is_reopened: true })
      warnings.push(Warning { line: marks[done - 1].line, oddity: :unclear })
    } else if not closes {
      if mark.starts_line and edit open.last() is some(earlier) { earlier.is_repeated = true }
      open.push(Opened { mark })
    } else if open.pop() is some(opening) {
      if mark.facing.may_close
          and mark.facing is not :likely_closing
          and opening.mark.facing.side is :opening {
        closed_by_guess = opening
      }

      // A repeated mark's quotation may have ended already, and then the marks from here on face
      // the other way.
      if mark.facing.may_close
          and opening.is_repeated
          and marks.get(done + 1)?.paragraph == mark.paragraph {
        spans.push(Span { start: mark.at, end: paragraphs[mark.paragraph].end })
        warnings.push(Warning { line: mark.line, oddity: :unclear })
      }

      enclose(opening.mark, mark, edit spans, edit warnings)
      last_closed = mark
    } else if mark.kind is :single
        and last_closed is some(earlier)
        and earlier.paragraph == mark.paragraph {
      // The earlier mark may have been an apostrophe, as in ‘the chiefs’ land’.
      spans.push(Span { start: earlier.at, end: mark.at })
    } else {
      spans.push(Span { start: paragraphs[mark.paragraph].start, end: mark.at })
      warnings.push(Warning { line: mark.line, oddity: :unopened })
    }
  }

  for depth, unclosed in open {
    mark = unclosed.mark
    if mark.facing is not :after_colon_or_bracket | :after_dash {
      spans.push(Span { start: mark.at, end: paragraphs[mark.paragraph].end })
      warnings.push(Warning { line: mark.line, oddity: :unclosed })
    } else {
      spans.push(paragraphs[mark.paragraph])
      warnings.push(Warning { line: mark.line, oddity: :unpaired })
    }

    // It may instead be the end of a quotation that's still waiting for one.
    if (mark.facing.may_close or unclosed.is_reopened)
        and open.get(depth - 1) is some(earlier)
        and not earlier.is_repeated {
      enclose(earlier.mark, mark, edit spans, edit warnings)
    }
  }
}

fn merged(spans: [Span]) -> List<Span> {
  claim are_in_order(result)
  claim every span in spans { has_all_of(result, span.start, span.end) }

  by_start = spans.sorted_by(span => span.start)
  var apart = List<Span>()
  for index, span in by_start {
    invariant every done in by_start[..index] { has_all_of(apart, done.start, done.end) }
    invariant every kept in apart {
      every later in by_start[index..] { kept.start <= later.start }
    }

    if edit apart.last() is some(last) and span.start <= last.end {
      last.end = max(last.end, span.end)
    } else {
      apart.push(span)
    }
  }

  apart
}

fn pair_all(chars: [Char], edit spans: List<Span>, edit warnings: List<Warning>) {
  claim every kind: Kind { has_plain_pairs(spans, chars, kind) }

  (marks, paragraphs) = scan(chars)
  for done, kind in Kind.all {
    invariant every paired: Kind {
      if Int(paired) < done { has_plain_pairs(spans, chars, paired) }
    }

    alike = marks.filter(mark => mark.kind == kind)
    pair(alike, paragraphs, edit spans, edit warnings)
    proof plain_pairs_are_paired(chars, marks, kind, alike, spans)
  }
}

// Before a number, a mark is judged differently after a combining accent than after a letter. So
// such a text is also read as if those accents were composed with their letters. The word itself is
// protected, since revising it would leave a second run with only one of the two readings.
fn pair_as_composed(chars: [Char], edit spans: List<Span>, edit warnings: List<Warning>) {
  var accents = List<Size>()
  for at, c in chars {
    if (c == '"' or may_be_apostrophe(c))
        and at > 0
        and is_combining(chars[at - 1])
        and unicode.is_digit(chars.get(at + 1) else '\n') {
      accents.push(at - 1)
    }
  }

  if accents.is_empty() { return }

  var composed = copy chars
  for at in accents {
    composed[at] = 'a'  // Any letter will do.
    spans.push(Span { start: chars[..at].find_last_where(c => c.is_space()) else 0, end: at })
  }

  pair_all(composed, edit spans, edit warnings)
}

pub fn Quotations.new(text: Str) -> Quotations {
  claim every at: Size {
    if is_plainly_quoted(text, at) { result.include(at) }
  }

  chars = text.char_list()
  var spans = List<Span>(), warnings = List<Warning>()
  pair_as_composed(chars, edit spans, edit warnings)
  pair_all(chars, edit spans, edit warnings)

  apart = merged(spans)
  prove every kind: Kind { has_plain_pairs(apart, chars, kind) }
  warnings.sort_by(warning => (warning.line, Int(warning.oddity)))
  warnings.dedup()
  Quotations { spans: apart, warnings }
}

// `at` is counted in characters.
pub fn Quotations.covers(self, at: Size) -> Bool {
  claim result == @include(at)

  @spans.get(@spans.partition_point(span => span.end <= at)) is some(span) and span.start <= at
}
