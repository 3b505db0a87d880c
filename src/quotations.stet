// Finds what a text has in quotation marks. Old texts often leave a mark out, and then this errs
// toward protecting too much, and says so.
part proofs/quotations

import unicode
import ./document { ends_line, is_combining, is_word_char }

type Kind = single | double | angled
type Side = opening | closing | likely_closing | either

// What a straight mark has before it, if it has a space after it.
type Lead = colon_or_bracket | dash

data Mark {
  at: Size,
  line: Int,
  paragraph: Size,
  kind: Kind,
  side: Side,
  is_straight: Bool,
  may_close: Bool,  // It isn't plainly a closing mark, but could be one.
  may_open: Bool,   // It's a closing mark, but could have been printed backwards.
  lead: Lead?,
  starts_line: Bool,
  is_repeated: Bool = false,  // A later line of its quotation begins with a mark too.
}

// The characters from `start` up to `end`.
data Span { start: Size, end: Size } where start <= end

pub table Oddity | message: Str {
  unclosed       | "a quotation is never closed, so the rest of its paragraph is left as written"
  unopened       | "a quotation is never opened, so its paragraph is left as written up to here"
  unpaired       | "a quotation is never opened or never closed, so its whole paragraph is left as written"
  long           | "a quotation runs on past its paragraph, and all of it is left as written"
  unclear        | "a quotation mark could face either way, so the words on both sides are left as written"
}

pub data Warning { line: Int, oddity: Oddity }

pub type Quotations { spans: List<Span>, pub readonly warnings: List<Warning> }
  claim are_in_order(@spans)

spec fn are_in_order(spans: [Span]) -> Bool {
  every at, span in spans {
    every earlier in 0..at { spans[earlier].end < span.start }
  }
}

spec fn is_inside(spans: [Span], at: Int) -> Bool {
  any span in spans { span.start <= at < span.end }
}

pub spec fn Quotations.include(self, at: Int) -> Bool { is_inside(@spans, at) }

spec fn plainly_opens(chars: [Char], at: Int) -> Bool {
  mark = chars.get(at) else return false
  (previous, next) = (chars.get(at - 1) else '\n', chars.get(at + 1) else '\n')
  mark is '“' | '«'
    or (mark is '‘' | '"' | '\'' and not is_word_char(previous) and is_word_char(next))
}

spec fn plainly_closes(chars: [Char], at: Int) -> Bool {
  mark = chars.get(at) else return false
  (previous, next) = (chars.get(at - 1) else '\n', chars.get(at + 1) else '\n')
  ends_words = not previous.is_space()
    and not is_word_char(next)
    and (is_word_char(previous) or next.is_space())
  mark is '”' | '»' or (mark is '’' | '"' | '\'' and ends_words)
}

// A straight mark here, as in :—" Nga or (" nga, may well open a quotation.
spec fn may_introduce(chars: [Char], at: Int) -> Bool {
  chars.get(at) is some('"' | '\'')
    and (chars.get(at - 1) is some('(' | '[') or any colon in 0..at {
      chars.get(colon) == ':'
        and every between in colon + 1..at { chars.get(between) is some('—' | '–' | '-') }
    })
}

spec fn ends_line_at(chars: [Char], at: Int) -> Bool {
  chars.get(at) == '\n' or (chars.get(at) == '\r' and chars.get(at + 1) != '\n')
}

// A line has ended since `from`, and there have been only spaces since then.
spec fn is_blank_up_to(chars: [Char], from: Int, to: Int) -> Bool {
  any end in from..to {
    ends_line_at(chars, end) and every at in end..to { chars.get(at) is some(c) and c.is_space() }
  }
}

spec fn has_blank_line(chars: [Char], from: Int, to: Int) -> Bool {
  any end in from..to {
    ends_line_at(chars, end) and is_blank_up_to(chars, from, end)
  }
}

// Two marks of one kind, with no other of that kind between them.
spec fn is_plain_pair(chars: [Char], open: Int, close: Int) -> Bool {
  0 <= open < close < chars.size
    and plainly_opens(chars, open)
    and plainly_closes(chars, close)
    and not (may_introduce(chars, close) and has_blank_line(chars, open, close))
    and kind_of(chars[open]) == kind_of(chars[close])
    and every at in open + 1..close { kind_of(chars[at]) != kind_of(chars[open]) }
}

pub spec fn is_plainly_quoted(text: Str, at: Int) -> Bool {
  chars = text.chars.remaining()
  any open in 0..=at {
    any close in at + 1..chars.size { is_plain_pair(chars, open, close) }
  }
}

table kind_of(c: Char) -> Kind? {
  '\'' or '‘' or '’' or '‚' or '‛' or '`' or '‹' or '›' => :single
  '"' or '“' or '”' or '„' or '\u{201f}' => :double
  '«' or '»'                             => :angled
  else                                   => none
}

fn may_be_apostrophe(c: Char) -> Bool { c is '’' | '\'' | '‘' | '‛' | '`' }

// A number beside a mark is a verse's or a footnote's, except in the likes of 1840's, ’45 and 5'6.
fn is_apostrophe_at(chars: [Char], at: Size) -> Bool {
  (previous, mark, next) = (chars.get(at - 1) else '\n', chars[at], chars.get(at + 1) else '\n')
  if not may_be_apostrophe(mark) or not is_word_char(next) { return false }
  if mark != '’' and not is_word_char(previous) { return false }
  if unicode.is_digit(next) {
    return not (unicode.is_letter(previous) or is_stop(previous))
  }

  mark == '’'
    or not ends_with_number(chars[..at])
    or (next is 's' | 'S' and not is_word_char(chars.get(at + 2) else '\n'))
}

// The digits of Toa1 are part of a word, and not a number.
fn ends_with_number(chars: [Char]) -> Bool {
  not is_word_char(chars.last_where(c => not unicode.is_digit(c)) else '\n')
    and unicode.is_digit(chars.last() else '\n')
}

fn begins_text(chars: [Char], at: Int) -> Bool {
  at == 0 or (at == 1 and chars.first() == '\u{feff}')
}

fn is_stop(c: Char) -> Bool { c is '.' | ',' | ';' | '!' | '?' | '…' }

fn is_dash(c: Char) -> Bool { c is '—' | '–' | '-' }

// Old printers left a space inside a mark, even if it had punctuation outside it, as in :—" Nga.
fn lead_of(chars: [Char], at: Size) -> Lead? {
  if chars[at] is not '"' | '\'' or not (chars.get(at + 1) else '\n').is_space() { return none }

  if chars[..at].last_where(c => not is_dash(c)) == ':' or chars.get(at - 1) is some('(' | '[') {
    :colon_or_bracket
  } else if is_dash(try chars.get(at - 1)) {
    :dash
  } else {
    none
  }
}

// An ellipsis doesn't count, since a quotation may begin with one.
fn begins_with_punctuation(chars: [Char]) -> Bool {
  match chars {
    ['.', '.', ..] => false
    ['.', gap, '.', next_gap, '.', ..] if gap.is_space() and next_gap.is_space() => false
    else => chars.first() is some(',' | ';' | ':' | '!' | '?' | ')' | ']' | '.')
  }
}

// A straight mark is judged by its neighbors.
fn side_of(previous: Char, mark: Char, rest: [Char]) -> Side {
  next = rest.first() else '\n'
  follows_word = is_word_char(previous)
  leads_word = is_word_char(next) and not (unicode.is_letter(previous) and unicode.is_digit(next))
  if mark is '’' | '”' | '»' | '›' { return :closing }
  if mark is not '"' | '\'' { return :opening }
  if follows_word != leads_word {
    return if leads_word { :opening } else { :closing }
  }

  if is_stop(previous) and (next is ',' | ';' | ')' | ']' or is_dash(next)) {
    return :likely_closing
  }

  if previous.is_space() == next.is_space() { return :either }
  if not previous.is_space() { return :closing }
  if begins_with_punctuation(rest) { :either } else { :opening }
}

// In ,"12 the number may begin a quotation, or be a footnote to one.
fn may_have_footnote(previous: Char, mark: Char, next: Char) -> Bool {
  is_stop(previous) and mark is '"' | '\'' and unicode.is_digit(next)
}

// Some printers set a quotation as »nga korero«.
fn may_be_backward(previous: Char, mark: Char, next: Char) -> Bool {
  previous.is_space() and mark is '”' | '»' | '›' and unicode.is_letter(next)
}

// Returns the quotation marks, and the paragraphs, which blank lines divide.
fn scan(chars: [Char]) -> (List<Mark>, List<Span>) {
  claim are_marks_of(result.0, chars, chars.size)

  var marks = List<Mark>(), paragraphs = List<Span>()
  var line = 1, is_line_blank = true, paragraph_start = 0
  for at, c in chars {
    invariant are_marks_of(marks, chars, at)
    invariant every mark in marks {
      (mark.paragraph == paragraphs.size or has_blank_line(chars, mark.at, at))
        and (not is_line_blank or is_blank_up_to(chars, mark.at, at))
    }

    if ends_line(chars, at) {
      if is_line_blank {
        paragraphs.push(Span { start: paragraph_start, end: at })
        paragraph_start = at
      }

      line += 1
      is_line_blank = true
    }

    if kind_of(c) is some(kind) and not is_apostrophe_at(chars, at) {
      previous = if begins_text(chars, at) { '\n' } else { chars[at - 1] }
      next = chars.get(at + 1) else '\n'
      lead = lead_of(chars, at)
      side = if lead is none { side_of(previous, c, chars[at + 1..]) } else { Side.either }

      // Old printers repeated the opening mark at the start of each line.
      may_close = (side is :either | :likely_closing and not is_line_blank)
        or may_have_footnote(previous, c, next)
      marks.push(Mark {
        at,
        line,
        paragraph: paragraphs.size,
        kind,
        side,
        is_straight: c is '"' | '\'',
        may_close,
        may_open: may_be_backward(previous, c, next),
        lead,
        starts_line: is_line_blank,
      })
    }

    if not c.is_space() { is_line_blank = false }
  }

  paragraphs.push(Span { start: paragraph_start, end: chars.size })
  (marks, paragraphs)
}

fn enclose(opening: Mark, closing: Mark, edit spans: List<Span>, edit warnings: List<Warning>) {
  spans.push(Span { start: opening.at, end: closing.at })
  if opening.paragraph != closing.paragraph {
    warnings.push(Warning { line: opening.line, oddity: :long })
  }
}

// Speech may break off with a dash, but a colon or a bracket is likelier to lead to a new quotation
// than to end an earlier paragraph's.
fn may_be_pair(first: Mark, second: Mark) -> Bool {
  first.side is :opening and match second.lead {
    none => second.side is :closing
    some(:dash) => true
    some(:colon_or_bracket) => first.paragraph == second.paragraph
  }
}

// The first and last marks may be a pair, and all the others be inside it.
fn may_nest(marks: [Mark]) -> Bool {
  [first, second, .., next_to_last, last] = marks else return false
  first.side is :opening
    and second.side is not :closing
    and (next_to_last.side is not :opening or next_to_last.may_close)
    and last.side is :closing
}

// Pairs the marks of one kind.
fn pair(marks: [Mark], paragraphs: [Span], edit spans: List<Span>, edit warnings: List<Warning>) {
  claim are_paired(marks, spans)
  claim (old spans).is_prefix_of(spans)

  var open = List<Mark>(), last_closed: Mark? = none
  var closed_by_guess: Mark? = none  // What the previous mark closed, if it may not have.
  var last_curly: Size? = none       // Only straight marks have come since this one.
  for done, mark in marks {
    // Whatever is guessed below, these two may be a pair.
    if done > 0 and may_be_pair(marks[done - 1], mark) {
      enclose(marks[done - 1], mark, edit spans, edit warnings)
    }

    if mark.may_open and marks.get(done + 1) is some(next) and next.paragraph == mark.paragraph {
      spans.push(Span { start: mark.at, end: next.at })
    }

    // The straight marks of “a " b " c” can be paired wrongly if they're in different paragraphs.
    if not mark.is_straight
        and replace(edit last_curly, done) is some(first)
        and may_nest(marks[first..=done])
        and open.last()?.at != marks[first].at {
      spans.push(Span { start: marks[first].at, end: mark.at })
      warnings.push(Warning { line: marks[first + 1].line, oddity: :unclear })
    }

    closes = mark.side is :closing or (mark.may_close and open.last()?.paragraph == mark.paragraph)
    is_spare = if closes { open.is_empty() } else { mark.may_close or mark.side is :either }
    if closed_by_guess.take() is some(outer) and is_spare and outer.paragraph == mark.paragraph {
      // The last two marks may be a quotation inside that one, as in “a " b " c”.
      open.push(Mark { ..outer, may_close: true })
      warnings.push(Warning { line: marks[done - 1].line, oddity: :unclear })
    } else if not closes {
      if mark.starts_line and edit open.last() is some(earlier) { earlier.is_repeated = true }
      open.push(mark)
    } else if open.pop() is some(opening) {
      if mark.may_close and mark.side is not :likely_closing and opening.side is :opening {
        closed_by_guess = opening
      }

      // A repeated mark's quotation may have ended already, and then the marks from here on face
      // the other way.
      if mark.may_close
          and opening.is_repeated
          and marks.get(done + 1)?.paragraph == mark.paragraph {
        spans.push(Span { start: mark.at, end: paragraphs[mark.paragraph].end })
        warnings.push(Warning { line: mark.line, oddity: :unclear })
      }

      enclose(opening, mark, edit spans, edit warnings)
      last_closed = mark
    } else if mark.kind is :single
        and last_closed is some(earlier)
        and earlier.paragraph == mark.paragraph {
      // The earlier mark may have been an apostrophe, as in ‘the chiefs’ land’.
      spans.push(Span { start: earlier.at, end: mark.at })
    } else {
      spans.push(Span { start: paragraphs[mark.paragraph].start, end: mark.at })
      warnings.push(Warning { line: mark.line, oddity: :unopened })
    }
  }

  for depth, mark in open {
    if mark.lead is none {
      spans.push(Span { start: mark.at, end: paragraphs[mark.paragraph].end })
      warnings.push(Warning { line: mark.line, oddity: :unclosed })
    } else {
      spans.push(paragraphs[mark.paragraph])
      warnings.push(Warning { line: mark.line, oddity: :unpaired })
    }

    // It may instead be the end of a quotation that's still waiting for one.
    if mark.may_close and open.get(depth - 1) is some(earlier) and not earlier.is_repeated {
      enclose(earlier, mark, edit spans, edit warnings)
    }
  }
}

fn merged(spans: [Span]) -> List<Span> {
  claim are_in_order(result)
  claim every span in spans { has_all_of(result, span.start, span.end) }

  by_start = spans.sorted_by(span => span.start)
  var apart = List<Span>()
  for index, span in by_start {
    invariant every done in by_start[..index] { has_all_of(apart, done.start, done.end) }
    invariant every kept in apart {
      every later in by_start[index..] { kept.start <= later.start }
    }

    if edit apart.last() is some(last) and span.start <= last.end {
      last.end = max(last.end, span.end)
    } else {
      apart.push(span)
    }
  }

  apart
}

fn pair_all(chars: [Char], edit spans: List<Span>, edit warnings: List<Warning>) {
  claim every kind: Kind { has_plain_pairs(spans, chars, kind) }

  (marks, paragraphs) = scan(chars)
  for done, kind in Kind.all {
    invariant every paired: Kind {
      if Int(paired) < done { has_plain_pairs(spans, chars, paired) }
    }

    alike = marks.filter(mark => mark.kind == kind)
    pair(alike, paragraphs, edit spans, edit warnings)
    proof plain_pairs_are_paired(chars, marks, kind, alike, spans)
  }
}

// Before a number, a mark is judged differently after a combining accent than after a letter. So
// such a text is also read as if those accents were composed with their letters. The word itself is
// protected, since revising it would leave a second run with only one of the two readings.
fn pair_as_composed(chars: [Char], edit spans: List<Span>, edit warnings: List<Warning>) {
  var accents = List<Size>()
  for at, c in chars {
    if (c == '"' or may_be_apostrophe(c))
        and at > 0
        and is_combining(chars[at - 1])
        and unicode.is_digit(chars.get(at + 1) else '\n') {
      accents.push(at - 1)
    }
  }

  if accents.is_empty() { return }

  var composed = copy chars
  for at in accents {
    composed[at] = 'a'  // Any letter will do.
    spans.push(Span { start: chars[..at].find_last_where(c => c.is_space()) else 0, end: at })
  }

  pair_all(composed, edit spans, edit warnings)
}

pub fn Quotations.new(text: Str) -> Quotations {
  claim every at: Size {
    if is_plainly_quoted(text, at) { result.include(at) }
  }

  chars = text.char_list()
  var spans = List<Span>(), warnings = List<Warning>()
  pair_as_composed(chars, edit spans, edit warnings)
  pair_all(chars, edit spans, edit warnings)

  apart = merged(spans)
  prove every kind: Kind { has_plain_pairs(apart, chars, kind) }
  warnings.sort_by(warning => (warning.line, Int(warning.oddity)))
  warnings.dedup()
  Quotations { spans: apart, warnings }
}

// `at` is counted in characters.
pub fn Quotations.covers(self, at: Size) -> Bool {
  claim result == @include(at)

  @spans.get(@spans.partition_point(span => span.end <= at)) is some(span) and span.start <= at
}
