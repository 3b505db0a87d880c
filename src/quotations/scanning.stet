// Finds the quotation marks, and judges by its shape and its neighbors which way each one faces.
part of quotations

type Kind = single | double | angled
type Side = opening | closing | either

// `side` is how the mark looks. With `may_close`, it isn't plainly a closing mark but could be one.
table Facing             | side: Side | may_close: Bool {
  opening                | :opening   | false  // “nga or "nga
  opening_or_footnoted   | :opening   | true   // ,"12 has a verse's or a footnote's number.
  opening_or_repeated    | :either    | false  // " nga at the start of a line
  either                 | :either    | true   // mea " nga
  after_colon_or_bracket | :either    | true   // mea:—" nga or (" nga
  after_dash             | :either    | true   // mea—" nga
  likely_closing         | :either    | true   // nga!",
  closing_or_backward    | :closing   | false  // mea »nga
  closing                | :closing   | false  // nga” or nga"
}

data Mark {
  at: Size,
  line: Int,
  paragraph: Size,
  kind: Kind,
  facing: Facing,
  is_straight: Bool,
  starts_line: Bool,
}

table kind_of(c: Char) -> Kind? {
  '\'' or '‘' or '’' or '‚' or '‛' or '`' or '‹' or '›' => :single
  '"' or '“' or '”' or '„' or '\u{201f}' => :double
  '«' or '»'                             => :angled
  else                                   => none
}

fn may_be_apostrophe(c: Char) -> Bool { c is '’' | '\'' | '‘' | '‛' | '`' }

// A number beside a mark is a verse's or a footnote's, except in the likes of 1840's, ’45 and 5'6.
fn is_apostrophe_at(chars: [Char], at: Size) -> Bool {
  (previous, mark, next) = (chars.get(at - 1) else '\n', chars[at], chars.get(at + 1) else '\n')
  if not may_be_apostrophe(mark) or not is_word_char(next) { return false }
  if mark != '’' and not is_word_char(previous) { return false }
  if unicode.is_digit(next) {
    return not (unicode.is_letter(previous) or is_stop(previous))
  }

  mark == '’'
    or not ends_with_number(chars[..at])
    or (next is 's' | 'S' and not is_word_char(chars.get(at + 2) else '\n'))
}

// The digits of Toa1 are part of a word, and not a number.
fn ends_with_number(chars: [Char]) -> Bool {
  not is_word_char(chars.last_where(c => not unicode.is_digit(c)) else '\n')
    and unicode.is_digit(chars.last() else '\n')
}

fn begins_text(chars: [Char], at: Int) -> Bool {
  at == 0 or (at == 1 and chars.first() == '\u{feff}')
}

fn is_stop(c: Char) -> Bool { c is '.' | ',' | ';' | '!' | '?' | '…' }

fn is_dash(c: Char) -> Bool { c is '—' | '–' | '-' }

// An ellipsis doesn't count, since a quotation may begin with one.
fn begins_with_punctuation(chars: [Char]) -> Bool {
  match chars {
    ['.', '.', ..] => false
    ['.', gap, '.', next_gap, '.', ..] if gap.is_space() and next_gap.is_space() => false
    else => chars.first() is some(',' | ';' | ':' | '!' | '?' | ')' | ']' | '.')
  }
}

fn facing_at(chars: [Char], at: Size, starts_line: Bool) -> Facing {
  previous = if begins_text(chars, at) { '\n' } else { chars[at - 1] }
  next = chars.get(at + 1) else '\n'
  match chars[at] {
    '"' | '\'' =>
      facing_after_lead(chars, at) else facing_between(previous, chars[at + 1..], starts_line)
    '”' | '»' | '›' if previous.is_space() and unicode.is_letter(next) => :closing_or_backward
    '”' | '»' | '›' | '’' => :closing
    else => :opening
  }
}

// Old printers left a space inside a straight mark, even if punctuation led up to it, as in :—"
// Nga. Returns none unless it's set that way.
fn facing_after_lead(chars: [Char], at: Size) -> Facing? {
  if not (chars.get(at + 1) else '\n').is_space() { return none }

  if chars[..at].last_where(c => not is_dash(c)) == ':' or chars.get(at - 1) is some('(' | '[') {
    :after_colon_or_bracket
  } else if is_dash(try chars.get(at - 1)) {
    :after_dash
  } else {
    none
  }
}

// Any other straight mark faces toward the word that it touches, or else away from its space.
fn facing_between(previous: Char, rest: [Char], starts_line: Bool) -> Facing {
  next = rest.first() else '\n'
  if is_stop(previous) and unicode.is_digit(next) { return :opening_or_footnoted }
  if is_stop(previous) and (next is ',' | ';' | ')' | ']' or is_dash(next)) {
    return :likely_closing
  }

  follows_word = is_word_char(previous)
  leads_word = is_word_char(next) and not (unicode.is_letter(previous) and unicode.is_digit(next))
  if follows_word != leads_word {
    return if leads_word { :opening } else { :closing }
  }

  match (previous.is_space(), next.is_space()) {
    (false, true) => :closing
    (true, false) if not begins_with_punctuation(rest) => :opening
    else => if starts_line { :opening_or_repeated } else { :either }
  }
}

// Returns the quotation marks, and the paragraphs, which blank lines divide.
fn scan(chars: [Char]) -> (List<Mark>, List<Span>) {
  claim are_marks_of(result.0, chars, chars.size)

  var marks = List<Mark>(), paragraphs = List<Span>()
  var line = 1, is_line_blank = true, paragraph_start = 0
  for at, c in chars {
    invariant are_marks_of(marks, chars, at)
    invariant every mark in marks {
      (mark.paragraph == paragraphs.size or has_blank_line(chars, mark.at, at))
        and (not is_line_blank or is_blank_up_to(chars, mark.at, at))
    }

    if ends_line(chars, at) {
      if is_line_blank {
        paragraphs.push(Span { start: paragraph_start, end: at })
        paragraph_start = at
      }

      line += 1
      is_line_blank = true
    }

    if kind_of(c) is some(kind) and not is_apostrophe_at(chars, at) {
      marks.push(Mark {
        at,
        line,
        paragraph: paragraphs.size,
        kind,
        facing: facing_at(chars, at, is_line_blank),
        is_straight: c is '"' | '\'',
        starts_line: is_line_blank,
      })
    }

    if not c.is_space() { is_line_blank = false }
  }

  paragraphs.push(Span { start: paragraph_start, end: chars.size })
  (marks, paragraphs)
}
