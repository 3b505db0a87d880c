part of review

proof fn changes_have_grounds(run: Workings, list: WordList, style: Style) {
  require run.follow_evidence(run.list, style), run.list.adds_only_divided_words_to(list)
  require every _, answer in run.answered {
    answers.is_approved(answer.written, answer.choice, run.list)
  }

  claim every at, token in run.original.tokens {
    run.keep(at) or run.show_approved(at, token.word, list, style)
  }

  claim every at, token in run.original.tokens {
    if revision.is_ambiguous(token.word, run.list) { run.keep(at) or run.settle(at, run.list) }
  }

  prove every at, token in run.original.tokens {
    every layout: Reading {
      if revision.is_settled_as(token.word, run.known[at], run.list, style, layout) {
        run.show_approved(at, token.word, list, style)
          and (run.settle(at, run.list) or not revision.is_ambiguous(token.word, run.list))
      }
    }
  } by {
    prove run.revised.document.tokens[at].word.shows(layout, style)
    if not run.answered.has(at) {
      if run.known[at].is_in_undisputed_phrase and run.known[at].phrase_readings.size > 0 {
        prove every other: Reading {
          run.context(run.list).phrase_reads(at, other)
            == (other == run.known[at].phrase_readings[0])
        }
      } else {
        prove not revision.is_ambiguous(token.word, run.list)
      }
    }
  }
}

proof fn silence_has_grounds(run: Workings, list: WordList, style: Style) {
  require run.follow_evidence(run.list, style), run.list.adds_only_divided_words_to(list)
  claim every at, token in run.original.tokens {
    if revision.is_ambiguous(token.word, run.list) and run.revised.verdicts[at] is not :ask(_) {
      run.excuse(at, token.word, list, style)
    }
  } by {
    known = run.known[at]
    if revision.stands_as_usual(token.word, known, run.list.entries_for(token.word.bare), style) {
      star_is_from_list(run.list, list, token.word.bare)
      prove every reading: Reading { not known.phrase_readings.has(reading) }
      prove every layout: Reading {
        not revision.is_clear(token.word, known, run.list, style, layout)
      }

      prove run.answered.has(at) or run.pass_as_usual(at, token.word, list, style)
    }

    prove every layout: Reading {
      if revision.is_clear(token.word, known, run.list, style, layout) { run.settle(at, run.list) }
    } by {
      prove known.is_in_undisputed_phrase and known.phrase_readings.size > 0
      prove every other: Reading {
        run.context(run.list).phrase_reads(at, other) == (other == known.phrase_readings[0])
      }
    }
  }
}

proof fn star_is_from_list(found: WordList, list: WordList, bare: Str) {
  require found.adds_only_divided_words_to(list)
  claim every entry in found.entries_for(bare) {
    if entry.is_usual and entry.kind is not :compound { list.stars(entry.reading) }
  }
}
