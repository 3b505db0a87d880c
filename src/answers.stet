// Reads a speaker's answers from a review sheet. A line that can't be understood or placed stops
// the run, since rewriting the sheet would otherwise lose it.
import unicode
import ./document { Token }
import ./vowels { Style }
import ./word_list { WordList }
import ./words { Reading, Word }

pub const title = "# Macron review"

// The layout is the reading itself, unless the word is divided.
pub data Chosen { reading: Reading, layout: Reading }

// Every word's evidence has room for one of these, so it's kept small.
pub type Choice = keep | reading(Frozen<Chosen>)

pub data Answer { written: Text, choice: Choice }

// By the position of the word in the text.
pub type Answers = Map<Size, Answer>

pub table Problem | message: Str {
  not_a_sheet     | "this isn't a review sheet, so it won't be overwritten"
  unreadable      | "expected an answer after the colon of an \"answer\" or \"all\" line"
  stray_all       | "an \"all\" line has to be above the \"answer\" lines that it fills"
  lost_passage    | "the text no longer has this passage, so clear the answer to be asked again"
  not_approved    | "the answer has to be \"keep\", or an approved spelling of this word"
  contradicted    | "this passage has a different answer above"
}

pub data Mistake { line: Int, problem: Problem }
pub data Mistakes { all: List<Mistake> }

pub type Line =
  | comment
  | heading
  | answer(label: Text, written: Text)
  | for_all(written: Text)
  | unreadable

pub fn has_title(text: Str) -> Bool {
  document.lines_of(text.cut('\n').0).first() is some(first) and unicode.trim(first) == title
}

fn read_line(untrimmed: Str) -> Line {
  line = unicode.trim(untrimmed)
  if line.starts_with("==") { return :heading }
  if line.is_empty() or line.starts_with("#") { return :comment }

  (key, some(value)) = line.cut(':') else return :unreadable
  if key.strip_prefix("answer ") is some(label) { return :answer(label, unicode.trim(value)) }
  if key == "all" { :for_all(unicode.trim(value)) } else { :unreadable }
}

pub fn read_lines(sheet: Str) -> List<Line> {
  document.lines_of(sheet).map(line => read_line(line))
}

// What an "all" line gives to a blank that comes after these lines.
spec fn answer_for_all(lines: [Line]) -> [u8] {
  last = lines.last() else return ""
  match last {
    :for_all(written) => written
    :heading => ""
    else => answer_for_all(lines[..lines.size - 1])
  }
}

// What the speaker answered on this line, which is empty if it has no answer.
pub spec fn reply_at(lines: [Line], index: Int) -> [u8] {
  some(:answer(_, written)) = lines.get(index) else return ""
  if written.size > 0 { written } else { answer_for_all(lines[..index]) }
}

pub spec fn is_about(line: Line, labels: [Text], at: Int) -> Bool {
  line is :answer(label, _) and labels.get(at) == label
}

// Each answer on the sheet went to a word with its label, and no word got any other.
pub spec fn are_read_from(answered: Answers, lines: [Line], labels: [Text]) -> Bool {
  (every index, line in lines {
    if reply_at(lines, index).size > 0 {
      any at, _ in answered { is_about(line, labels, at) }
    }
  })
    and every at, answer in answered {
      any index, line in lines {
        is_about(line, labels, at) and reply_at(lines, index) == answer.written
      }
    }
}

pub spec fn is_approved(written: Str, choice: Choice, list: WordList) -> Bool {
  if written.equals_no_case_ascii("keep") { return choice is :keep }
  :reading(chosen) = choice else return false
  (list.has(chosen.reading) and chosen.layout == chosen.reading)
    or any entry in list.entries_for(chosen.layout.bare) {
      entry.reading == chosen.reading and entry.layouts.usable.has(chosen.layout)
    }
}

fn begins_with_question(lines: [Line]) -> Bool {
  lines.first_where(line => line is not :comment | :unreadable) is some(:answer(_, _))
}

data Reply { line: Int, label: Text, written: Text }

spec fn Reply.is_from(self, lines: [Line], index: Int) -> Bool {
  lines.get(index) is some(:answer(label, _))
    and label == @label
    and reply_at(lines, index) == @written
}

spec fn are_replies_in(replies: [Reply], lines: [Line]) -> Bool {
  (every index in 0..lines.size {
    if reply_at(lines, index).size > 0 {
      any reply in replies { reply.is_from(lines, index) }
    }
  })
    and every reply in replies {
      any index in 0..lines.size { reply.is_from(lines, index) }
    }
}

proof fn replies_are_read(answered: Answers, replies: [Reply], lines: [Line], labels: [Text]) {
  require are_replies_in(replies, lines)
  require every reply in replies {
    any at, _ in answered { labels.get(at) == reply.label }
  }

  require every at, answer in answered {
    any reply in replies {
      labels.get(at) == reply.label and answer.written == reply.written
    }
  }

  claim are_read_from(answered, lines, labels)
}

// Returns the answers that are filled in, counting the blanks that an "all" line fills.
fn replies_in(lines: [Line], edit mistakes: List<Mistake>) -> List<Reply> {
  claim are_replies_in(result, lines)

  var replies = List<Reply>(), for_all = "", all_line = 0
  for index, line in lines {
    invariant for_all == answer_for_all(lines[..index])
    invariant every done in 0..index {
      if reply_at(lines, done).size > 0 {
        any reply in replies { reply.is_from(lines, done) }
      }
    }

    invariant every reply in replies {
      any done in 0..index { reply.is_from(lines, done) }
    }

    match line {
      :comment => {}
      :heading => for_all.clear()
      :answer(label, written) => if not written.is_empty() {
        replies.push(Reply { line: index + 1, label, written })
      } else if not for_all.is_empty() {
        replies.push(Reply { line: all_line, label, written: for_all })
      }
      :for_all(written) => {
        for_all = written
        all_line = index + 1
        if not written.is_empty() and not begins_with_question(lines[index + 1..]) {
          mistakes.push(Mistake { line: index + 1, problem: :stray_all })
        }
      }
      :unreadable => mistakes.push(Mistake { line: index + 1, problem: :unreadable })
    }
  }

  replies
}

// A speaker may show long vowels in either style. The list's own comes first, since that's how the
// choices are printed.
fn choice_for(written: Str, word: Word, is_piece: Bool, list: WordList) -> Choice? {
  claim if result is some(choice) { is_approved(written, choice, list) }
  claim if result is some(:reading(chosen)) { chosen.layout.bare == word.bare }

  if written.equals_no_case_ascii("keep") { return :keep }
  for style in [list.style, Style.macron, Style.double] {
    reading = Reading.shown_by(written, style) else continue
    if reading.bare == word.bare and list.approves(reading) {
      return :reading(Frozen.of(Chosen { reading, layout: reading }))
    }

    alike = list.entries_for(word.bare, is_piece)
    entry = alike.first_where(each => each.reading == reading) else continue
    return :reading(Frozen.of(Chosen { reading, layout: try entry.layout_if_chosen(word) }))
  }

  none
}

// `sheet` is empty on a first run, and `pieces` and `labels` have one for each token.
pub fn parse(
  sheet: Str,
  tokens: [Token],
  pieces: [Bool],
  labels: [Text],
  list: WordList,
) -> Answers {
  claim if succeeds { are_read_from(result, read_lines(sheet), labels) }
  claim if succeeds {
    every _, answer in result { is_approved(answer.written, answer.choice, list) }
  }

  if not document.lines_of(sheet).is_empty() and not has_title(sheet) {
    fail Mistakes { all: [Mistake { line: 1, problem: :not_a_sheet }] }
  }

  var mistakes = List<Mistake>(), answers = Answers(), positions = Map<Text, Size>()
  lines = read_lines(sheet)
  replies = replies_in(lines, edit mistakes)
  wanted = Set.of(replies.map(reply => reply.label))
  for at, label in labels {
    invariant every known, position in positions { labels.get(position) == known }

    if wanted.has(label) { positions[label] = at }
  }

  for index, reply in replies {
    invariant every _, answer in answers { is_approved(answer.written, answer.choice, list) }
    invariant every at, answer in answers {
      any given in replies {
        labels.get(at) == given.label and answer.written == given.written
      }
    }

    invariant mistakes.size > 0 or every done in 0..index {
      positions.get(replies[done].label) is some(at) and answers.has(at)
    }

    place(reply, positions, tokens, pieces, list, edit answers) catch problem {
      mistakes.push(Mistake { line: reply.line, problem })
    }
  }

  if mistakes.is_empty() {
    prove every reply in replies {
      any at, _ in answers { labels.get(at) == reply.label }
    }

    proof replies_are_read(answers, replies, lines, labels)
    return answers
  }

  mistakes.sort_by(mistake => mistake.line)
  mistakes.dedup()
  fail Mistakes { all: mistakes }
}

fn place(
  reply: Reply,
  positions: Map<Text, Size>,
  tokens: [Token],
  pieces: [Bool],
  list: WordList,
  edit answers: Answers,
) {
  at = positions.get(reply.label) else fail Problem.lost_passage
  choice =
    choice_for(reply.written, tokens[at].word, pieces[at], list) else fail Problem.not_approved
  if answers.get(at) is some(earlier) and earlier.choice != choice { fail Problem.contradicted }
  answers[at] = Answer { written: reply.written, choice }
}
