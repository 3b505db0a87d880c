// One whole run of the command, with no files.
part proofs/review

import ./addresses
import ./answers { Answers }
import ./document { Document }
import ./evidence { Evidence }
import ./occurrences { Context }
import ./passages
import ./pieces { are_pieces_of, find_pieces, stands_apart }
import ./protection { find_protected }
import ./quotations { Quotations, Warning }
import ./revision { Revision }
import ./sheet
import ./vowels { Style }
import ./word_list { WordList }
import ./words { Reading, Word }

// What a run worked out on its way. The claims on `review` tie it to the texts that go in and out.
pub spec data Workings {
  original: Document,
  list: WordList,  // With the divided words looked up.
  pieces: List<Bool>,
  labels: List<Text>,
  answered: Answers,
  known: List<Evidence>,
  revised: Revision,
}

pub data Outcome {
  text: Text,
  sheet: Text,
  warnings: List<Warning>,
  changed: Int,
  uncertain: Int,
  workings: ProofOnly<Workings>,
}

pub spec fn Workings.context(self, list: WordList) -> Context {
  Context { list, tokens: @original.tokens, pieces: @pieces, answered: @answered }
}

// No word is added or dropped, nothing between words changes, and in a word only vowels' lengths
// do.
pub spec fn Workings.change_only_lengths(self) -> Bool {
  @revised.document.ending == @original.ending
    and @revised.document.tokens.size == @original.tokens.size
    and every at, token in @revised.document.tokens {
      token.before == @original.tokens[at].before
        and token.word.differs_only_in_length(@original.tokens[at].word)
    }
}

spec fn Workings.keep(self, at: Int) -> Bool {
  @revised.document.tokens.get(at)?.word.written == @original.tokens.get(at)?.word.written
}

// The word shows what a speaker chose. Or else it shows the vowels of a single listed word, and
// the writer's marks allow them.
spec fn Workings.show_approved(self, at: Int, word: Word, list: WordList, style: Style) -> Bool {
  token = @revised.document.tokens.get(at) else return false
  if @answered.get(at) is some(answer) {
    return answers.is_approved(answer.written, answer.choice, @list)
      and answer.choice is :reading(chosen)
      and token.word.shows(chosen.layout, style)
  }

  any entry in @list.entries_for(word.bare, @pieces.get(at) == true) {
    list.has(entry.reading) and any layout in entry.layouts.usable {
      words.in_order(layout.runs) == words.in_order(entry.reading.runs)
        and word.means(layout)
        and token.word.shows(layout, style)
    }
  }
}

// The word has an answer, or else it's in an approved phrase that nothing disputes, and all of its
// phrases read it alike.
spec fn Workings.settle(self, at: Int, list: WordList) -> Bool {
  opaque

  if @answered.has(at) { return true }
  if not @context(list).phrase_settles(at) { return false }

  any reading: Reading {
    every other: Reading { @context(list).phrase_reads(at, other) == (other == reading) }
  }
}

// It stays as written and is in no phrase, and it shows a reading that the list has starred.
spec fn Workings.pass_as_usual(self, at: Int, word: Word, list: WordList, style: Style) -> Bool {
  @keep(at)
    and (every reading: Reading { not @context(@list).phrase_reads(at, reading) })
    and any entry in @list.entries_for(word.bare) {
      list.stars(entry.reading) and entry.is_shown_by(word, style)
    }
}

// There's a reason not to ask which reading the word has.
spec fn Workings.excuse(self, at: Int, word: Word, list: WordList, style: Style) -> Bool {
  known = @known.get(at) else return false
  known.is_protected
    or @settle(at, @list)
    or revision.is_right(word, @list.entries_for(word.bare, known.is_piece), style)
    or @pass_as_usual(at, word, list, style)
}

// Unless the word is protected, answered or a numeral, it ends up in any clear reading's spelling.
// This makes no exception for what was taken to be a piece.
spec fn Workings.convert(self, at: Int, word: Word, list: WordList, style: Style) -> Bool {
  known = @known.get(at) else return false
  token = @revised.document.tokens.get(at) else return false
  known.is_protected or @answered.has(at) or word.written is "II" | "ii" or every layout: Reading {
    if revision.has_clear_layout(word, known, list, style, layout) {
      token.word.shows(layout, style)
    }
  }
}

// Just the settled words are respelled, and just the uncertain ones are asked about.
pub spec fn Workings.follow_evidence(self, list: WordList, style: Style) -> Bool {
  are_pieces_of(@pieces, @original.tokens)
    and evidence.is_gathered(@known, @context(list))
    and @revised.document.tokens.size == @original.tokens.size
    and @revised.verdicts.size == @original.tokens.size
    and every at, token in @original.tokens {
      revision.is_revised_to(token.word, @known[at], list, style, @revised.document.tokens[at].word)
        and (@revised.verdicts[at] is :ask(_))
          == revision.is_uncertain(token.word, @known[at], list, style)
    }
}

// `last_sheet` has any answers so far, and the new sheet keeps them.
pub fn review(text: Str, last_sheet: Str, list: WordList, style: Style) -> Outcome {
  spec run = result.workings

  // The words in the claims below are those of the text that's given, and the one that's returned.
  claim if succeeds {
    run.original.spells(text) and run.revised.document.spells(result.text)
  }

  // The list in them is the one that's given, with the text's divided words looked up.
  claim if succeeds { identical(run.list, list.for_text(run.original.tokens)) }
  claim if succeeds { run.list.adds_only_divided_words_to(list) }

  // **A word with several approved readings changes only when a speaker, or a phrase that nothing
  // disputes, settles it.**
  claim if succeeds {
    every at, token in run.original.tokens {
      if revision.is_ambiguous(token.word, run.list) { run.keep(at) or run.settle(at, run.list) }
    }
  }

  // **Nor does it go unasked on a guess.** A star counts only for a word that's spelled that way.
  claim if succeeds {
    every at, token in run.original.tokens {
      if revision.is_ambiguous(token.word, run.list) and run.revised.verdicts[at] is not :ask(_) {
        run.excuse(at, token.word, list, style)
      }
    }
  }

  // **The whole word II or ii changes only by a speaker's answer.**
  claim if succeeds {
    every at, token in run.original.tokens {
      if token.word.written is "II" | "ii" { run.keep(at) or run.answered.has(at) }
    }
  }

  // **Protected names stay exactly as written.**
  claim if succeeds {
    every at in 0..run.original.tokens.size {
      if list.names.have_whole_word(run.original.tokens, at) or list.names.reach(run.original, at) {
        run.keep(at)
      }
    }
  }

  // **So does a word that begins between a plain pair of quotation marks.**
  claim if succeeds {
    every at in 0..run.original.tokens.size {
      if quotations.is_plainly_quoted(text, document.position_of(run.original.tokens, at)) {
        run.keep(at)
      }
    }
  }

  // **So does one that's wholly or partly in a web address,** and it raises no question.
  claim if succeeds {
    every at, verdict in run.revised.verdicts {
      if addresses.touch(text, run.original.tokens, at) { run.keep(at) and verdict is not :ask(_) }
    }
  }

  // **Only the marking of long vowels changes,** and only to an approved reading. Unless a speaker
  // chose it, **it's a single listed word,** and the writer's own marks allow it.
  claim if succeeds { run.change_only_lengths() }
  claim if succeeds {
    every at, token in run.original.tokens {
      run.keep(at) or run.show_approved(at, token.word, list, style)
    }
  }

  // **Every clear case is converted, and every uncertain word is on the sheet.**
  claim if succeeds { run.follow_evidence(run.list, style) }
  claim if succeeds {
    every at, token in run.original.tokens {
      if stands_apart(run.original, at) { run.convert(at, token.word, run.list, style) }
    }
  }

  claim if succeeds {
    every at, verdict in run.revised.verdicts {
      if verdict is :ask(_) { sheet.asks(result.sheet, run.revised, run.labels, at) }
    }
  }

  // **Each answer goes to a word with its label, and is on the new sheet.**
  claim if succeeds {
    answers.are_read_from(run.answered, answers.read_lines(last_sheet), run.labels)
  }

  claim if succeeds {
    every at, answer in run.answered { sheet.records(result.sheet, run.labels, at, answer) }
  }

  outcome = one_pass(text, last_sheet, list, style)
  proof changes_have_grounds(outcome.workings, list, style)
  proof silence_has_grounds(outcome.workings, list, style)

  // A second run has to change nothing. second_run.stet proves that only if the output is read back
  // as it was written, so it's tried before anything is saved.
  again = one_pass(outcome.text, outcome.sheet, list, style) catch _ {
    panic("the new review sheet can't be read back")
  }

  if again.text != outcome.text {
    line = first_line_to_differ(outcome.text, again.text)
    panic("a second run would change line {line}, so protect its passage until that's mended")
  }

  if again.sheet != outcome.sheet { panic("a second run would change the review sheet") }

  outcome
}

fn first_line_to_differ(text: Str, other: Str) -> Int {
  var same = 0
  while same < text.size and other.get(same) == text[same] { same += 1 }
  document.count_line_ends(text.first_bytes(same).char_list()) + 1
}

fn one_pass(text: Str, last_sheet: Str, approved: WordList, style: Style) -> Outcome {
  original = Document(text)
  list = approved.for_text(original.tokens)
  quoted = Quotations(text)
  labels = passages.labels(original.tokens)
  pieces = find_pieces(original)
  answered = answers.parse(last_sheet, original.tokens, pieces, labels, list)
  is_protected = find_protected(text, original, list.names, quoted)
  known = evidence.gather(Context { list, tokens: original.tokens, pieces, answered }, is_protected)
  revised = revision.revise(original, known, list, style)

  var changed = 0
  for at, token in revised.document.tokens {
    if token.word.written != original.tokens[at].word.written { changed += 1 }
  }

  Outcome {
    text: revised.document.text(),
    sheet: sheet.write(revised, pieces, labels, answered, list, quoted.warnings),
    warnings: quoted.warnings,
    changed,
    uncertain: revised.verdicts.count(verdict => verdict is :ask(_)),
    workings: proof_only(Workings { original, list, pieces, labels, answered, known, revised }),
  }
}
