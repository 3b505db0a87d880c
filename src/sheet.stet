// The review sheet, which puts uncertain words to a speaker.
import ./answers { Answers, title }
import ./passages
import ./quotations { Warning }
import ./revision { Doubt, Revision }
import ./word_list { Entry, WordList }
import ./words { Reading }

const instructions = """
  # After "answer", write one of the choices, or "keep" to leave the word as it's written. An answer
  # after "all" goes to each blank in its group. Then run the same command again.
  # Write only on those two kinds of line, since the rest is written afresh each time.
  """

// Words are grouped if they raise the same question and allow the same answers.
data Question { doubt: Doubt, bare: Text, choices: List<Reading> }

fn group_questions(revised: Revision, list: WordList) -> Map<Question, List<Size>> {
  var groups = Map<Question, List<Size>>()
  for at, verdict in revised.verdicts {
    :ask(doubt) = verdict else continue
    word = revised.document.tokens[at].word
    choices = if doubt is :marks_disagree {
      list.entries_for(word.bare).map(entry => entry.reading)
    } else {
      list.readings_of(word)
    }

    groups.get_or_insert(Question { doubt, bare: word.bare, choices }, []).push(at)
  }

  groups
}

fn describe(entry: Entry) -> Text {
  if entry.meanings.is_empty() { return entry.spelling }
  "{entry.spelling} ({entry.meanings.join("; ")})"
}

fn choices_line(entries: [Entry]) -> Text {
  passages.on_one_line("# Choices: {(entries.map(entry => describe(entry)) + ["keep"]).join(", ")}")
}

fn passage_line(revised: Revision, at: Size) -> Text {
  "# Line {revised.document.tokens[at].line}: {passages.excerpt(revised.document, at)}"
}

// `labels` has one for each token.
pub fn write(
  revised: Revision,
  labels: [Text],
  answered: Answers,
  list: WordList,
  warnings: [Warning],
) -> Text {
  var sheet = "{title}\n{instructions}\n"
  if not warnings.is_empty() { sheet.add("\n== Quotation marks to check\n") }
  for warning in warnings {
    sheet.add("# Line {warning.line}: {warning.oddity.message}.\n")
  }

  var groups = group_questions(revised, list).entry_list()
  groups.sort_by(group => (Int(group.key.doubt), group.key.bare[..]))
  for group in groups {
    question = group.key
    places = group.value
    word = passages.on_one_line(revised.document.tokens[places[0]].word.written)
    entries = list.entries_for(question.bare).filter(entry => question.choices.has(entry.reading))
    sheet.add("\n== {word} ({places.size.with_noun("place", "places")})\n")
    sheet.add("# {question.doubt.message}\n{choices_line(entries)}\n")
    if places.size > 1 { sheet.add("all:\n") }
    for at in places {
      sheet.add("\n{passage_line(revised, at)}\nanswer {labels[at]}:\n")
    }
  }

  if not answered.is_empty() { sheet.add("\n== Answered\n") }
  for at in answered.keys().sorted() {
    entries = list.entries_for(revised.document.tokens[at].word.bare)
    answer = answered.get(at) else panic("the key came from this map")
    sheet.add("\n{passage_line(revised, at)}\n{choices_line(entries)}\n")
    sheet.add("answer {labels[at]}: {answer.written}\n")
  }

  sheet
}
