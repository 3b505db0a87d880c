// Reads a speaker's answers from a review sheet. A line that can't be understood or placed stops
// the run, since rewriting the sheet would otherwise lose it.
import unicode
import ./document { Token }
import ./vowels { Style }
import ./word_list { WordList }
import ./words { Reading, Word }

pub const title = "# Macron review"

pub type Choice = keep | reading(Reading)
pub data Answer { written: Text, choice: Choice }

// By the position of the word in the text.
pub type Answers = Map<Size, Answer>

pub table Problem | message: Str {
  not_a_sheet     | "this isn't a review sheet, so it won't be overwritten"
  unreadable      | "expected an answer after the colon of an \"answer\" or \"all\" line"
  stray_all       | "an \"all\" line has to be above the \"answer\" lines that it fills"
  lost_passage    | "the text no longer has this passage, so clear the answer to be asked again"
  not_approved    | "the answer has to be \"keep\", or an approved spelling of this word"
  contradicted    | "this passage has a different answer above"
}

pub data Mistake { line: Int, problem: Problem }
pub data Mistakes { all: List<Mistake> }

type Line =
  | comment
  | heading
  | answer(label: Text, written: Text)
  | for_all(written: Text)
  | unreadable

fn read_line(untrimmed: Str) -> Line {
  line = unicode.trim(untrimmed)
  if line.starts_with("==") { return :heading }
  if line.is_empty() or line.starts_with("#") { return :comment }

  (key, some(value)) = line.cut(':') else return :unreadable
  if key.strip_prefix("answer ") is some(label) { return :answer(label, unicode.trim(value)) }
  if key == "all" { :for_all(unicode.trim(value)) } else { :unreadable }
}

fn begins_with_question(lines: [Line]) -> Bool {
  lines.first_where(line => line is not :comment | :unreadable) is some(:answer(_, _))
}

data Reply { line: Int, label: Text, written: Text }

// Returns the answers that are filled in, counting the blanks that an "all" line fills.
fn replies_in(lines: [Line], edit mistakes: List<Mistake>) -> List<Reply> {
  var replies = List<Reply>(), for_all = "", all_line = 0
  for index, line in lines {
    match line {
      :comment => {}
      :heading => for_all.clear()
      :answer(label, written) => if not written.is_empty() {
        replies.push(Reply { line: index + 1, label, written })
      } else if not for_all.is_empty() {
        replies.push(Reply { line: all_line, label, written: for_all })
      }
      :for_all(written) => {
        for_all = written
        all_line = index + 1
        if not written.is_empty() and not begins_with_question(lines[index + 1..]) {
          mistakes.push(Mistake { line: index + 1, problem: :stray_all })
        }
      }
      :unreadable => mistakes.push(Mistake { line: index + 1, problem: :unreadable })
    }
  }

  replies
}

// A speaker may show long vowels in either style. The list's own comes first, since that's how the
// choices are printed.
fn choice_for(written: Str, word: Word, list: WordList) -> Choice? {
  if written.equals_no_case_ascii("keep") { return :keep }
  for style in [list.style, Style.macron, Style.double] {
    reading = Reading.shown_by(written, style) else continue
    if reading.bare == word.bare and list.approves(reading) { return :reading(reading) }
  }

  none
}

// `sheet` is empty on a first run, and `labels` has one for each token.
pub fn parse(sheet: Str, tokens: [Token], labels: [Text], list: WordList) -> Answers {
  lines = sheet.trim_prefix("\u{feff}").lines()
  if lines.first() is some(first) and unicode.trim(first) != title {
    fail Mistakes { all: [Mistake { line: 1, problem: :not_a_sheet }] }
  }

  var mistakes = List<Mistake>(), answers = Answers(), positions = Map<Text, Size>()
  replies = replies_in(lines.map(line => read_line(line)), edit mistakes)
  wanted = Set.of(replies.map(reply => reply.label))
  for at, label in labels {
    if wanted.has(label) { positions[label] = at }
  }

  for reply in replies {
    place(reply, positions, tokens, list, edit answers) catch problem {
      mistakes.push(Mistake { line: reply.line, problem })
    }
  }

  mistakes.sort_by(mistake => mistake.line)
  mistakes.dedup()
  if not mistakes.is_empty() { fail Mistakes { all: mistakes } }
  answers
}

fn place(
  reply: Reply,
  positions: Map<Text, Size>,
  tokens: [Token],
  list: WordList,
  edit answers: Answers,
) {
  at = positions.get(reply.label) else fail Problem.lost_passage
  choice = choice_for(reply.written, tokens[at].word, list) else fail Problem.not_approved
  if answers.get(at) is some(earlier) and earlier.choice != choice { fail Problem.contradicted }
  answers[at] = Answer { written: reply.written, choice }
}
