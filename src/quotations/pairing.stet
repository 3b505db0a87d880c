// Pairs the marks of one kind. The ordinary pairing comes first, and then each guess about marks
// that were printed in some other way. Only the guess about nesting changes which marks are
// partners. The others just protect more, so their order doesn't matter.
part of quotations

// A quotation that's waiting for its closing mark.
data Opened {
  mark: Mark,
  is_repeated: Bool = false,  // A later line of it begins with a mark too.
  is_reopened: Bool = false,
}

type Role =
  | opens
  | closes(Opened)
  | closes_nothing
  | reopens(Opened)  // See `guess_nesting`.

data Pairing {
  roles: List<Role> = [],   // One for each mark so far.
  open: List<Opened> = [],  // The innermost is last.
}

// A closing mark ends the innermost quotation. One that only may close does so within a paragraph.
fn Pairing.ordinary_role(self, mark: Mark) -> Role {
  is_closing = mark.facing.side is :closing
  innermost = @open.last() else return if is_closing { :closes_nothing } else { :opens }
  closes = is_closing or (mark.facing.may_close and innermost.mark.paragraph == mark.paragraph)
  if closes { :closes(innermost) } else { :opens }
}

fn Pairing.add(edit self, mark: Mark, role: Role) {
  match role {
    :opens => {
      if mark.starts_line and edit @open.last() is some(outer) { outer.is_repeated = true }
      @open.push(Opened { mark })
    }
    :closes(_) => _ = @open.pop()
    :closes_nothing => {}
    :reopens(outer) => @open.push(Opened { ..outer, is_reopened: true })
  }

  @roles.push(role)
}

fn pair(marks: [Mark]) -> Pairing {
  var pairing = Pairing {}
  for mark in marks {
    ordinary = pairing.ordinary_role(mark)
    pairing.add(mark, guess_nesting(marks, pairing.roles, ordinary) else ordinary)
  }

  pairing
}

fn Findings.add_quotations(edit self, marks: [Mark], paragraphs: [Span]) {
  claim are_paired(marks, @spans)
  claim (old @spans).is_prefix_of(@spans)

  Pairing { roles, open } = pair(marks)
  for at, role in roles {
    match role {
      :closes(opened) => @enclose(opened.mark, marks[at])
      :reopens(_) => @warn(marks[at - 1], :unclear)
      :opens | :closes_nothing => {}
    }
  }

  @guess_neighbors(marks)
  @guess_curly_pairs(marks, roles)
  @guess_backward(marks)
  @guess_repeated(marks, roles, paragraphs)
  @guess_unopened(marks, roles, paragraphs)
  @guess_unclosed(open, paragraphs)
}

// In “a " b " c”, the second mark seems to close the first, which leaves the third with nothing to
// close. So those two are taken for an inner quotation, and the outer one is opened again.
// `ordinary` is the role that the mark after those with `roles` would otherwise have.
fn guess_nesting(marks: [Mark], roles: [Role], ordinary: Role) -> Role? {
  :closes(outer) = try roles.last() else return none
  (previous, mark) = (marks[roles.size - 1], marks[roles.size])
  may_be_inner = outer.mark.facing.side is :opening
    and previous.facing.may_close
    and previous.facing is not :likely_closing
  is_spare = ordinary is not :closes(_) and mark.facing is not :opening
  if may_be_inner and is_spare and outer.mark.paragraph == mark.paragraph {
    :reopens(outer)
  } else {
    none
  }
}

// An opening mark and the very next one may be a pair, whichever partners they were given. This is
// the guess that the proof about plain pairs rests on.
fn Findings.guess_neighbors(edit self, marks: [Mark]) {
  for at in 1..marks.size {
    if may_be_pair(marks[at - 1], marks[at]) { @enclose(marks[at - 1], marks[at]) }
  }
}

// Speech may break off with a dash, but a colon or a bracket is likelier to lead to a new quotation
// than to end an earlier paragraph's.
fn may_be_pair(first: Mark, second: Mark) -> Bool {
  first.facing.side is :opening and match second.facing {
    :after_dash => true
    :after_colon_or_bracket => first.paragraph == second.paragraph
    else => second.facing.side is :closing
  }
}

// The straight marks of “a " b " c” can be paired wrongly if they're in different paragraphs. So
// two curly marks with only straight ones between them may be a pair, even if they weren't
// partners.
fn Findings.guess_curly_pairs(edit self, marks: [Mark], roles: [Role]) {
  var last_curly: Size? = none
  for at, mark in marks {
    if mark.is_straight { continue }

    first = replace(edit last_curly, at) else continue
    are_partners = roles[at] is :closes(opened) and opened.mark == marks[first]
    if may_nest(marks[first..=at]) and not are_partners {
      @protect(marks[first].at, mark.at)
      @warn(marks[first + 1], :unclear)
    }
  }
}

// The first and last marks may be a pair, and all the others be inside it.
fn may_nest(marks: [Mark]) -> Bool {
  [first, second, .., next_to_last, last] = marks else return false
  first.facing.side is :opening
    and second.facing.side is not :closing
    and next_to_last.facing is not :opening
    and last.facing.side is :closing
}

// Some printers set a quotation as »nga korero«, so a closing mark that begins a word may open one.
fn Findings.guess_backward(edit self, marks: [Mark]) {
  for at in 1..marks.size {
    (mark, next) = (marks[at - 1], marks[at])
    if mark.facing is :closing_or_backward and next.paragraph == mark.paragraph {
      @protect(mark.at, next.at)
    }
  }
}

// Old printers repeated the opening mark on each line, and only the last of those gets closed. So a
// mark that seems to close an earlier one may really open the next quotation, and then the rest of
// its paragraph's marks face the other way.
fn Findings.guess_repeated(edit self, marks: [Mark], roles: [Role], paragraphs: [Span]) {
  for at, mark in marks {
    is_unsure = mark.facing.may_close and roles[at] is :closes(opened) and opened.is_repeated
    if is_unsure and marks.get(at + 1)?.paragraph == mark.paragraph {
      @protect(mark.at, paragraphs[mark.paragraph].end)
      @warn(mark, :unclear)
    }
  }
}

// A quotation whose opening mark is missing may have begun with its paragraph. But if a single mark
// has closed one there already, that was likelier an apostrophe, as in ‘the chiefs’ land’.
fn Findings.guess_unopened(edit self, marks: [Mark], roles: [Role], paragraphs: [Span]) {
  var last_closing: Mark? = none
  for at, mark in marks {
    if roles[at] is :closes(_) { last_closing = mark }
    if roles[at] is not :closes_nothing { continue }

    if mark.kind is :single
        and last_closing is some(earlier)
        and earlier.paragraph == mark.paragraph {
      @protect(earlier.at, mark.at)
    } else {
      @protect(paragraphs[mark.paragraph].start, mark.at)
      @warn(mark, :unopened)
    }
  }
}

// A quotation whose closing mark is missing may run to the end of its paragraph. After a colon, a
// dash or a bracket, the missing mark could as well be the opening one.
fn Findings.guess_unclosed(edit self, open: [Opened], paragraphs: [Span]) {
  for depth, unclosed in open {
    mark = unclosed.mark
    paragraph = paragraphs[mark.paragraph]
    if mark.facing is :after_colon_or_bracket | :after_dash {
      @protect(paragraph.start, paragraph.end)
      @warn(mark, :unpaired)
    } else {
      @protect(mark.at, paragraph.end)
      @warn(mark, :unclosed)
    }

    // It may instead be the end of a quotation that's still waiting for one.
    may_close = mark.facing.may_close or unclosed.is_reopened
    if may_close and open.get(depth - 1) is some(earlier) and not earlier.is_repeated {
      @enclose(earlier.mark, mark)
    }
  }
}
