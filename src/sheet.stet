// The review sheet, which puts uncertain words to a speaker.
import ./answers { Answer, Answers, title }
import ./entries { Entry }
import ./passages
import ./quotations { Warning }
import ./revision { Doubt, Revision }
import ./word_list { WordList }
import ./words { Reading, Word }

const instructions = """
  # After "answer", write one of the choices, or "keep" to leave the word as it's written. An answer
  # after "all" goes to each blank in its group. Then run the same command again.
  # Write only on those two kinds of line, since the rest is written afresh each time.
  """

// Words are grouped if they raise the same question and allow the same answers.
data Question { doubt: Doubt, bare: Text, choices: List<Reading> }

// A word that's only broken raises the question that it would if it were printed whole.
fn Question.new(doubt: Doubt, word: Word, choices: [Entry]) -> Question {
  bare = if choices.first() is some(entry) and entry.kind is :whole {
    entry.reading.bare
  } else {
    word.bare
  }

  Question { doubt, bare, choices: choices.map(choice => choice.reading) }
}

// Returns the entries that a speaker may choose for the word at `at`. Unless that takes overruling
// the writer, a question offers only those that fit.
fn choices_at(revised: Revision, pieces: [Bool], list: WordList, at: Size) -> List<Entry> {
  word = revised.document.tokens[at].word
  must_fit = revised.verdicts[at] is :ask(doubt) and doubt is not :marks_disagree
  list.entries_for(word.bare, pieces[at]).filter(
    entry => entry.layout_if_chosen(word) is not none and (entry.can_be(word) or not must_fit)
  )
}

fn group_questions(revised: Revision, pieces: [Bool], list: WordList) -> Map<Question, List<Size>> {
  claim every at, verdict in revised.verdicts {
    if verdict is :ask(_) {
      any _, places in result { places.has(at) }
    }
  }

  var groups = Map<Question, List<Size>>()
  for at, verdict in revised.verdicts {
    :ask(doubt) = verdict else continue
    question =
      Question(doubt, revised.document.tokens[at].word, choices_at(revised, pieces, list, at))
    groups.get_or_insert(question, []).push(at)
  }

  groups
}

fn describe(entry: Entry) -> Text {
  if entry.meanings.is_empty() { return entry.spelling }
  "{entry.spelling} ({entry.meanings.join("; ")})"
}

fn choices_line(choices: [Entry]) -> Text {
  passages.on_one_line("# Choices: {(choices.map(entry => describe(entry)) + ["keep"]).join(", ")}")
}

fn passage_line(revised: Revision, at: Size) -> Text {
  "# Line {revised.document.tokens[at].line}: {passages.excerpt(revised.document, at)}"
}

spec fn has(text: [u8], part: [u8]) -> Bool {
  opaque

  text.contains(part)
}

// The sheet shows this word's passage, and under it a blank with the word's label.
pub spec fn asks(sheet: [u8], revised: Revision, labels: [Text], at: Size) -> Bool {
  labels.get(at) is some(label) and has(sheet, "\n{passage_line(revised, at)}\nanswer {label}:\n")
}

pub spec fn records(sheet: [u8], labels: [Text], at: Size, answer: Answer) -> Bool {
  labels.get(at) is some(label) and has(sheet, "\nanswer {label}: {answer.written}\n")
}

proof fn joining_keeps(first: [u8], second: [u8], part: [u8]) {
  about has(first + second, part)
  claim if has(first, part) or has(second, part) or second == part { has(first + second, part) }
}

fn group_heading(question: Question, places: [Size], revised: Revision, choices: [Entry]) -> Text {
  word = passages.on_one_line(revised.document.tokens[places[0]].word.written)
  var text = "\n== {word} ({places.size.with_noun("place", "places")})\n"
  text.add("# {question.doubt.message}\n")
  if question.doubt is not :compound and choices.any(entry => entry.kind is :compound) {
    text.add("# {Doubt.compound.message}\n")
  }

  text.add("{choices_line(choices)}\n")
  if places.size > 1 { text.add("all:\n") }
  text
}

fn blanks(places: [Size], revised: Revision, labels: [Text]) -> Text {
  claim every at in places { asks(result, revised, labels, at) }

  var text = ""
  for at in places {
    text.add("\n{passage_line(revised, at)}\nanswer {labels[at]}:\n")
  }

  text
}

fn questions(revised: Revision, pieces: [Bool], labels: [Text], list: WordList) -> Text {
  claim every at, verdict in revised.verdicts {
    if verdict is :ask(_) { asks(result, revised, labels, at) }
  }

  var groups = group_questions(revised, pieces, list).entry_list(), text = ""
  groups.sort_by(group => (Int(group.key.doubt), group.key.bare[..]))

  for index, group in groups {
    invariant every done in groups[..index] {
      every at in done.value { asks(text, revised, labels, at) }
    }

    choices = choices_at(revised, pieces, list, group.value[0])
    text.add(group_heading(group.key, group.value, revised, choices))
    text.add(blanks(group.value, revised, labels))
  }

  text
}

fn answers_so_far(
  revised: Revision,
  pieces: [Bool],
  labels: [Text],
  answered: Answers,
  list: WordList,
) -> Text {
  claim every at, answer in answered { records(result, labels, at, answer) }

  var text: Text = if answered.is_empty() { "" } else { "\n== Answered\n" }
  places = answered.keys().sorted()
  for index, at in places {
    invariant every done in places[..index] {
      answered.get(done) is some(given) and records(text, labels, done, given)
    }

    choices = choices_at(revised, pieces, list, at)
    answer = answered.get(at) else panic("the key came from this map")
    text.add("\n{passage_line(revised, at)}\n{choices_line(choices)}")
    text.add("\nanswer {labels[at]}: {answer.written}\n")
  }

  text
}

// `pieces` and `labels` have one for each token.
pub fn write(
  revised: Revision,
  pieces: [Bool],
  labels: [Text],
  answered: Answers,
  list: WordList,
  warnings: [Warning],
) -> Text {
  claim every at, verdict in revised.verdicts {
    if verdict is :ask(_) { asks(result, revised, labels, at) }
  }

  claim every at, answer in answered { records(result, labels, at, answer) }

  var sheet = "{title}\n{instructions}\n"
  if not warnings.is_empty() { sheet.add("\n== Quotation marks to check\n") }
  for warning in warnings {
    sheet.add("# Line {warning.line}: {warning.oddity.message}.\n")
  }

  sheet
    + questions(revised, pieces, labels, list)
    + answers_so_far(revised, pieces, labels, answered, list)
}
