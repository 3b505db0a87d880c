// Finds what a text has in quotation marks. Old texts often leave a mark out, and then this errs
// toward protecting too much, and says so.
import ./document { ends_line, is_word_char }

type Kind = single | double | angled
type Side = opening | closing | either

data Mark { at: Size, line: Int, paragraph: Size, kind: Kind, side: Side }

// The characters from `start` up to `end`.
data Span { start: Size, end: Size }

pub table Oddity | message: Str {
  unclosed       | "a quotation is never closed, so the rest of its paragraph is left as written"
  unopened       | "a quotation is never opened, so its paragraph is left as written up to here"
  long           | "a quotation runs on past its paragraph, and all of it is left as written"
}

pub data Warning { line: Int, oddity: Oddity }

pub type Quotations {
  spans: List<Span>,  // In order, and apart from each other.
  pub readonly warnings: List<Warning>,
}

table kind_of(c: Char) -> Kind? {
  '\'' or '‘' or '’' or '‚' or '`' or '‹' or '›' => :single
  '"' or '“' or '”' or '„' => :double
  '«' or '»'               => :angled
  else                     => none
}

// Returns none for an apostrophe. A straight mark is judged by its neighbors.
fn side_of(previous: Char, mark: Char, next: Char, starts_line: Bool) -> Side? {
  follows_word = is_word_char(previous)
  leads_word = is_word_char(next)
  if leads_word and (mark == '’' or (follows_word and mark is '\'' | '‘' | '`')) { return none }
  if mark is '’' | '”' | '»' | '›' { return :closing }

  // Old printers repeated the opening mark at the start of each line.
  if mark is not '"' | '\'' or starts_line { return :opening }
  if follows_word != leads_word {
    return if leads_word { :opening } else { :closing }
  }

  if previous.is_space() == next.is_space() { return :either }
  if previous.is_space() { :opening } else { :closing }
}

// Returns the quotation marks, and the paragraphs, which blank lines divide.
fn scan(chars: [Char]) -> (List<Mark>, List<Span>) {
  var marks = List<Mark>(), paragraphs = List<Span>()
  var line = 1, is_line_blank = true, paragraph_start = 0
  for at, c in chars {
    if ends_line(chars, at) {
      if is_line_blank {
        paragraphs.push(Span { start: paragraph_start, end: at })
        paragraph_start = at
      }

      line += 1
      is_line_blank = true
    }

    if kind_of(c) is some(kind) {
      side = side_of(chars.get(at - 1) else '\n', c, chars.get(at + 1) else '\n', is_line_blank)
      if side is some(known) {
        marks.push(Mark { at, line, paragraph: paragraphs.size, kind, side: known })
      }
    }

    if not c.is_space() { is_line_blank = false }
  }

  paragraphs.push(Span { start: paragraph_start, end: chars.size })
  (marks, paragraphs)
}

// Pairs the marks of one kind.
fn pair(marks: [Mark], paragraphs: [Span], edit spans: List<Span>, edit warnings: List<Warning>) {
  var open = List<Mark>(), last_closed: Mark? = none
  for mark in marks {
    closes = match mark.side {
      :opening => false
      :closing => true
      :either => open.last()?.paragraph == mark.paragraph
    }

    if not closes {
      open.push(mark)
    } else if open.pop() is some(opening) {
      spans.push(Span { start: opening.at, end: mark.at })
      last_closed = mark
      if opening.paragraph != mark.paragraph {
        warnings.push(Warning { line: opening.line, oddity: :long })
      }
    } else if mark.kind is not :single {
      spans.push(Span { start: paragraphs[mark.paragraph].start, end: mark.at })
      warnings.push(Warning { line: mark.line, oddity: :unopened })
    } else if last_closed is some(earlier) and earlier.paragraph == mark.paragraph {
      // The earlier mark may have been an apostrophe, as in ‘the chiefs’ land’.
      spans.push(Span { start: earlier.at, end: mark.at })
    }
  }

  for mark in open {
    spans.push(Span { start: mark.at, end: paragraphs[mark.paragraph].end })
    warnings.push(Warning { line: mark.line, oddity: :unclosed })
  }
}

fn merged(take spans: List<Span>) -> List<Span> {
  spans.sort_by(span => span.start)
  var apart = List<Span>()
  for span in spans {
    if edit apart.last() is some(last) and span.start <= last.end {
      last.end = max(last.end, span.end)
    } else {
      apart.push(span)
    }
  }

  apart
}

pub fn Quotations.new(text: Str) -> Quotations {
  (marks, paragraphs) = scan(text.char_list())
  var spans = List<Span>(), warnings = List<Warning>()
  for kind in Kind.all {
    pair(marks.filter(mark => mark.kind == kind), paragraphs, edit spans, edit warnings)
  }

  warnings.sort_by(warning => warning.line)
  warnings.dedup()
  Quotations { spans: merged(spans), warnings }
}

// `at` is counted in characters.
pub fn Quotations.covers(self, at: Size) -> Bool {
  @spans.get(@spans.partition_point(span => span.end <= at)) is some(span) and span.start <= at
}
