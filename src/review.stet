// One whole run of the command, with no files.
import ./answers
import ./document { Document }
import ./evidence
import ./passages
import ./quotations { Quotations, Warning }
import ./revision
import ./sheet
import ./vowels { Style }
import ./word_list { WordList }

pub data Outcome { text: Text, sheet: Text, warnings: List<Warning>, changed: Int, uncertain: Int }

// `last_sheet` has any answers so far, and the new sheet keeps them.
pub fn review(text: Str, last_sheet: Str, list: WordList, style: Style) -> Outcome {
  outcome = one_pass(text, last_sheet, list, style)

  // A second run has to change nothing. That isn't proved, so it's tried before anything is saved.
  again = one_pass(outcome.text, outcome.sheet, list, style) catch _ {
    panic("the new review sheet can't be read back")
  }

  if again.text != outcome.text or again.sheet != outcome.sheet {
    panic("a second run would change the output")
  }

  outcome
}

fn one_pass(text: Str, last_sheet: Str, list: WordList, style: Style) -> Outcome {
  original = Document(text)
  quoted = Quotations(text)
  labels = passages.labels(original.tokens)
  answered = answers.parse(last_sheet, original.tokens, labels, list)
  known = evidence.gather(original, quoted, list, answered)
  revised = revision.revise(original, known, list, style)

  var changed = 0
  for at, token in revised.document.tokens {
    if token.word.written != original.tokens[at].word.written { changed += 1 }
  }

  Outcome {
    text: revised.document.text(),
    sheet: sheet.write(revised, labels, answered, list, quoted.warnings),
    warnings: quoted.warnings,
    changed,
    uncertain: revised.verdicts.count(verdict => verdict is :ask(_)),
  }
}
