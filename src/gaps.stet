// Three questions about whether a word goes on across the gap between two tokens. They differ in
// what follows from a yes, and so in how sure they have to be.
//
// - `joins`: a reader would take the two for one word, so protecting either protects both.
// - `may_split`: the two may be pieces of a word. That only brings a question for a speaker, so it
//   takes in all that `joins` does, and more.
// - `may_interrupt_name`: the gap's hyphens and spaces may lie inside a name's word. That counts
//   only if the letters on each side spell the name, and names.stet judges its other characters.
//
//   gap         joins  may_split  may_interrupt_name
//   -[          yes    yes        yes
//   ].          yes    yes        no
//   (           no     yes        no
//   -⏎⏎[12]⏎    no     yes        yes
//   -⏎12-⏎⏎     no     no         yes
//   -- or ,     no     no         no
import unicode
import ./document { is_accent, is_apostrophe, is_bracket, is_hyphen, is_invisible, soft_hyphen }

// As in Rau-[kawa] or [Toa].Ka. Several dots are an ellipsis.
pub fn joins(gap: Str) -> Bool {
  chars = printed_unless_apart(gap) else return false
  var at = 0, marks = 0
  while at < chars.size {
    if is_hyphen(chars[at]) {
      at = document.after_hyphen(chars, at) else return false
    } else if is_apostrophe(chars[at]) or chars[at] == '.' {
      marks += 1
      at += 1
    } else if unicode.is_digit(chars[at]) or is_accent(chars[at]) {
      at += 1
    } else {
      return false
    }
  }

  marks <= 1
}

// Apart from its brackets and digits, it's empty, or is one hyphen and any spaces. Or else it
// joins.
pub fn may_split(gap: Str) -> Bool {
  if gap.chars.any(c => c.is_space()) and not may_have_hyphen(gap) { return false }

  marks = gap.char_list().filter(c => {
    not (is_bracket(c)
      or c is '(' | ')'
      or unicode.is_digit(c)
      or (is_invisible(c) and not is_hyphen(c)))
  })

  first = marks.first() else return true
  joins(gap) or (may_be_hyphen(first) and marks[1..].all(c => c.is_space()))
}

// It has a hyphen, and spaces only where they follow one, with any page's number among them.
pub fn may_interrupt_name(gap: Str) -> Bool {
  if not may_have_hyphen(gap) { return false }

  chars = printed_unless_apart(gap) else return false
  var follows_hyphen = false
  for c in chars {
    if c.is_space() and not follows_hyphen { return false }
    if not c.is_space() and not unicode.is_digit(c) { follows_hyphen = may_be_hyphen(c) }
  }

  true
}

// A scan may have ¬ for a hyphen.
pub fn may_be_hyphen(c: Char) -> Bool { is_hyphen(c) or c == '¬' }

fn may_have_hyphen(gap: Str) -> Bool { gap.chars.any(c => may_be_hyphen(c)) }

// Returns none if the gap plainly keeps its words apart, by spaces alone or a dash of two hyphens.
fn printed_unless_apart(gap: Str) -> List<Char>? {
  if gap.chars.all(c => c.is_space()) { return none }

  chars = as_printed(gap)
  has_dash = any at in 1..chars.size { is_hyphen(chars[at - 1]) and is_hyphen(chars[at]) }
  if has_dash { none } else { chars }
}

// Leaves out an editor's brackets, and all that's invisible but a soft hyphen that breaks a word.
fn as_printed(gap: Str) -> List<Char> {
  var chars = List<Char>()
  for c in gap.chars {
    if is_hyphen(c) and chars.last() == soft_hyphen { _ = chars.pop() }
    follows_hyphen_or_space = chars.last() is some(last) and (is_hyphen(last) or last.is_space())
    is_hidden = if c == soft_hyphen { follows_hyphen_or_space } else { is_invisible(c) }
    if not is_hidden and not is_bracket(c) { chars.push(c) }
  }

  // A page's end may come with a line's, or in place of it.
  if document.count_line_ends(chars) > 0 { return chars }
  chars.map(c => if document.is_other_line_end(c) { '\n' } else { c })
}
