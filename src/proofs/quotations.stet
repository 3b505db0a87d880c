// Why a plain pair of marks makes a quotation: among the marks of their kind, they're neighbors.
part of quotations

spec fn are_rising(marks: [Mark]) -> Bool {
  every index, mark in marks {
    every earlier in 0..index { marks[earlier].at < mark.at }
  }
}

spec fn has_opening(marks: [Mark], at: Int) -> Bool {
  any mark in marks { mark.at == at and mark.facing.side is :opening }
}

spec fn has_closing(marks: [Mark], at: Int) -> Bool {
  any mark in marks {
    mark.at == at
      and (mark.facing.side is :closing or mark.facing is :after_colon_or_bracket | :after_dash)
  }
}

// These were found in the first `count` characters.
spec fn are_marks_of(marks: [Mark], chars: [Char], count: Int) -> Bool {
  are_rising(marks)
    and (every mark in marks {
      if mark.facing is :after_colon_or_bracket { may_introduce(chars, mark.at) }
    })
    and (every mark in marks {
      every earlier in marks {
        if earlier.at < mark.at and earlier.paragraph != mark.paragraph {
          has_blank_line(chars, earlier.at, mark.at)
        }
      }
    })
    and (every mark in marks {
      mark.at < count and chars.get(mark.at) is some(c) and kind_of(c) == mark.kind
    })
    and (every at in 0..count {
      if plainly_opens(chars, at) { has_opening(marks, at) }
    })
    and every at in 0..count {
      if plainly_closes(chars, at) and (at > 1 or chars.first() != '\u{feff}') {
        has_closing(marks, at)
      }
    }
}

spec fn has_all_of(spans: [Span], start: Int, end: Int) -> Bool {
  any span in spans { span.start <= start and end <= span.end }
}

spec fn are_paired(marks: [Mark], spans: [Span]) -> Bool {
  every index in 1..marks.size {
    if may_be_pair(marks[index - 1], marks[index]) {
      has_all_of(spans, marks[index - 1].at, marks[index].at)
    }
  }
}

spec fn has_plain_pairs(spans: [Span], chars: [Char], kind: Kind) -> Bool {
  every close in 0..chars.size {
    every open in 0..close {
      if is_plain_pair(chars, open, close) and kind_of(chars[open]) == kind {
        has_all_of(spans, open, close)
      }
    }
  }
}

proof fn plain_pairs_are_paired(
  chars: [Char],
  marks: [Mark],
  kind: Kind,
  alike: [Mark],
  spans: [Span],
) {
  require are_marks_of(marks, chars, chars.size),
    alike == marks.filter(mark => mark.kind == kind),
    are_paired(alike, spans)
  claim has_plain_pairs(spans, chars, kind)

  prove are_rising(alike)
  prove every close in 0..chars.size {
    every open in 0..close {
      if is_plain_pair(chars, open, close) and kind_of(chars[open]) == kind {
        has_all_of(spans, open, close)
      }
    }
  } by {
    prove every mark in alike { not (open < mark.at < close) }
  }
}
