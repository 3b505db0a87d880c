// What the tests of whole runs share.
import random { Rng }
import ./answers
import ./document { Document }
import ./passages
import ./quotations { Warning }
import ./review { Outcome, review }
import ./revision { Doubt }
import ./vowels { Style }
import ./word_list { WordList }

const office_words =
  "a he Hōri i ī iwi ka keke kēkē ki kōrero Māori mea mō ngā Ngāti nui tā tae tangata tāngata te tō"

// The list for the office's own examples, where a subject's list doesn't have their words.
pub const office_list = """
  style: macron
  [words]
  {office_words.replace(" ", "\n")}
  [phrases]
  ngā tāngata
  tāngata Māori
  tangata kēkē
  kēkē nui
  [protected]
  Ngati Toa
  Ngāti Māhanga
  Ngāti Raukawa
  """

// A short list for the tests of questions and answers.
pub const keke_list = """
  style: macron
  [words]
  te
  ngā
  reka
  keke = cake
  kekē = creak
  kēkē = armpit
  matā
  mata+a
  [phrases]
  keke reka
  ngā kēkē
  """

// `more` is added to the list's words, and may go on to other sections.
pub fn run(
  list: Str,
  text: Str,
  last_sheet: Str = "",
  style: Style = :macron,
  more: Str = "",
) -> Outcome {
  review(text, last_sheet, WordList.parse("{list}\n[words]\n{more}"), style)
}

// Returns the mistakes in the sheet that stop the run, if it has any.
pub fn mistakes(list: Str, text: Str, last_sheet: Str) -> List<answers.Mistake> {
  _ = run(list, text, last_sheet) catch answers.Mistakes(e) { return e.all }
  []
}

// Returns the sheet with its blanks ("all" and "answer") filled in from the top.
pub fn filled(sheet: Str, replies: [Str]) -> Text {
  var answered = "", next = 0
  for line in sheet.lines() {
    answered.add(line)
    if line.ends_with(":") and replies.get(next) is some(reply) {
      answered.add(" {reply}")
      next += 1
    }

    answered.add("\n")
  }

  expect next == replies.size
  answered
}

// Returns a sheet that has only an answer for the word at `at`, whether or not a run would ask.
pub fn sheet_answering(text: Str, reply: Str, at: Size = 0) -> Text {
  "# Macron review\nanswer {passages.labels(Document(text).tokens)[at]}: {reply}\n"
}

// An outcome has no `==`, because of the workings that it keeps for proofs. This is all the rest.
pub fn results(outcome: Outcome) -> (Text, Text, List<Warning>, Int, Int) {
  Outcome { text, sheet, warnings, changed, uncertain, workings: _ } = outcome
  (text, sheet, warnings, changed, uncertain)
}

// The text, how many words were changed, and how many were left for a speaker.
pub fn summary(outcome: Outcome) -> (Text, Int, Int) {
  (outcome.text, outcome.changed, outcome.uncertain)
}

pub fn headings(outcome: Outcome) -> List<Text> {
  outcome.sheet.lines().filter_map(line => line.strip_prefix("== ")).map(line => "{line}")
}

// Returns the reason that the sheet gives for each of its questions, from the top.
pub fn doubts(outcome: Outcome) -> List<Doubt> {
  lines = outcome.sheet.lines()
  var found = List<Doubt>(), doubt: Doubt? = none
  for at, line in lines {
    if line.starts_with("== ") {
      doubt = Doubt.all.first_where(each => lines[at + 1] == "# {each.message}")
    }

    if line.starts_with("answer ") and line.ends_with(":") {
      found.push(doubt else panic("a question has no reason"))
    }
  }

  found
}

pub fn pick<T: Copy>(edit rng: Rng, choices: [T]) -> T { choices[rng.below(choices.size)] }
