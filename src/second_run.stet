// Proves that a second run decides as the first did. That it reads back the same words, protection
// and answers depends on Python, so `review` still tries a second run before anything is saved.
import ./entries { alike_words_fit_the_same }
import ./evidence { Evidence }
import ./occurrences { allows }
import ./phrases { Phrase }
import ./pieces { are_pieces_of }
import ./review { Workings }
import ./revision { is_clear, is_revised_to, is_settled_as, is_uncertain }
import ./vowels { Style }
import ./word_list { WordList }
import ./words { Reading, Word }

// The second run read the words that the first wrote, with the same protection and answers.
pub spec fn reads_back(second: Workings, first: Workings) -> Bool {
  second.original.tokens.size == first.revised.document.tokens.size
    and every at, token in second.original.tokens {
      token.before == first.revised.document.tokens[at].before
        and token.word.reads_like(first.revised.document.tokens[at].word)
        and second.known.get(at)?.is_protected == first.known.get(at)?.is_protected
        and second.answered.get(at)?.choice == first.answered.get(at)?.choice
    }
}

pub proof fn changes_nothing(first: Workings, second: Workings, list: WordList, style: Style) {
  // `review` claims these of every run.
  require identical(first.list, list.for_text(first.original.tokens)),
    identical(second.list, list.for_text(second.original.tokens))
  require first.change_only_lengths(),
    first.follow_evidence(first.list, style),
    second.follow_evidence(second.list, style)
  require reads_back(second, first)

  // **A second run changes no word,** and asks about the same ones.
  claim every at, token in second.original.tokens {
    second.revised.document.tokens[at].word == token.word
      and (second.revised.verdicts[at] is :ask(_)) == (first.revised.verdicts[at] is :ask(_))
  }

  same_lookup(first, second, list)
  prove every at, token in second.original.tokens {
    second.revised.document.tokens[at].word == token.word
      and (second.revised.verdicts[at] is :ask(_)) == (first.revised.verdicts[at] is :ask(_))
  } by {
    same_evidence(first, second, first.list, style, at)
    word_stays(
      first.original.tokens[at].word,
      first.revised.document.tokens[at].word,
      token.word,
      first.known[at],
      second.known[at],
      first.list,
      style,
    )
  }
}

// A run changes no bare word, so both find the same readings for the divided ones.
proof fn same_lookup(first: Workings, second: Workings, list: WordList) {
  require identical(first.list, list.for_text(first.original.tokens)),
    identical(second.list, list.for_text(second.original.tokens))
  require first.change_only_lengths(), reads_back(second, first)
  claim identical(second.list, first.list)

  prove second.original.tokens.map(token => token.word.bare[..])
    == first.original.tokens.map(token => token.word.bare[..])
}

spec fn agree(known: Evidence, later: Evidence) -> Bool {
  known.is_protected == later.is_protected
    and known.is_piece == later.is_piece
    and known.answer == later.answer
    and known.is_in_undisputed_phrase == later.is_in_undisputed_phrase
    and every reading: Reading {
      known.phrase_readings.has(reading) == later.phrase_readings.has(reading)
    }
}

// A word is revised, and then read again. It gains no approved reading, and keeps those of its
// phrases.
proof fn readings_narrow(
  word: Word,
  revised: Word,
  again: Word,
  known: Evidence,
  list: WordList,
  style: Style,
  reading: Reading,
) {
  require is_revised_to(word, known, list, style, revised), again.reads_like(revised)
  require known.answer is none
  claim if list.offers(again, reading) { list.offers(word, reading) }
  claim if list.offers(word, reading) and known.phrase_readings.has(reading) {
    list.offers(again, reading)
  }

  prove every settled: Reading {
    if is_settled_as(word, known, list, style, settled) {
      (not list.offers(again, reading) or list.offers(word, reading))
        and (not known.phrase_readings.has(reading) or list.offers(again, reading))
    }
  } by {
    spelling_narrows(word, again, known, list, style, settled, reading)
  }

  prove every entry in list.entries_for(word.bare) { entry.fits(again) == entry.fits(revised) } by {
    alike_words_fit_the_same(again, revised, entry, style)
  }
}

proof fn spelling_narrows(
  word: Word,
  again: Word,
  known: Evidence,
  list: WordList,
  style: Style,
  settled: Reading,
  reading: Reading,
) {
  require is_clear(word, known, list, style, settled), again.shows(settled, style)
  claim if list.offers(again, reading) { list.offers(word, reading) }
  claim if known.phrase_readings.has(reading) { list.offers(again, reading) }

  prove every entry in list.entries_for(word.bare) {
    entry.fits(again) == entry.fits_spelling(settled, style)
      and (entry.fits(again) or not entry.layouts.usable.has(settled))
  }
}

proof fn kept_word_allows_the_same(
  word: Word,
  again: Word,
  list: WordList,
  style: Style,
  reading: Reading,
) {
  require again.reads_like(word)
  claim allows(again, some(:keep), list, reading) == allows(word, some(:keep), list, reading)

  words.alike_words_mean_the_same(again, word, style)
}

spec fn occurs_alike(
  first: Workings,
  second: Workings,
  list: WordList,
  phrase: Phrase,
  start: Int,
) -> Bool {
  second.context(list).occurs(phrase, start) == first.context(list).occurs(phrase, start)
}

// Revising a text neither makes nor breaks a phrase.
proof fn same_phrase(
  first: Workings,
  second: Workings,
  list: WordList,
  style: Style,
  phrase: Phrase,
  start: Int,
) {
  require first.change_only_lengths(), first.follow_evidence(list, style), reads_back(second, first)
  require second.pieces == first.pieces, list.phrases.all.has(phrase)
  claim occurs_alike(first, second, list, phrase, start)

  (tokens, later) = (first.original.tokens, second.original.tokens)

  if 0 <= start <= tokens.size - phrase.words.size {
    occurred = first.context(list).occurs(phrase, start)
    prove every index, part in phrase.words {
      if allows(
        later[start + index].word,
        second.answered.get(start + index)?.choice,
        list,
        part.reading,
      ) {
        allows(
          tokens[start + index].word,
          first.answered.get(start + index)?.choice,
          list,
          part.reading,
        )
      } else {
        not occurred
      }
    } by {
      at = start + index

      // A phrase that was there had its say in the first run, so the word wasn't revised against
      // it.
      prove if occurred { first.context(list).phrase_reads(at, part.reading) }

      if first.known[at].answer is none {
        readings_narrow(
          tokens[at].word,
          first.revised.document.tokens[at].word,
          later[at].word,
          first.known[at],
          list,
          style,
          part.reading,
        )
      } else if first.known[at].answer is some(:keep) {
        kept_word_allows_the_same(tokens[at].word, later[at].word, list, style, part.reading)
      }
    }
  }
}

spec fn have_same_phrases(first: Workings, second: Workings, list: WordList) -> Bool {
  second.original.tokens.size == first.original.tokens.size
    and first.pieces.size == first.original.tokens.size
    and second.pieces == first.pieces
    and every phrase in list.phrases.all {
      every start in 0..first.original.tokens.size {
        occurs_alike(first, second, list, phrase, start)
      }
    }
}

spec fn reads_alike(first: Workings, second: Workings, list: WordList, at: Int) -> Bool {
  every reading: Reading {
    second.context(list).phrase_reads(at, reading) == first.context(list).phrase_reads(at, reading)
  }
}

proof fn same_readings(first: Workings, second: Workings, list: WordList, at: Int) {
  require have_same_phrases(first, second, list), at < first.original.tokens.size
  claim reads_alike(first, second, list, at)
}

proof fn same_disputes(first: Workings, second: Workings, list: WordList, at: Int) {
  require have_same_phrases(first, second, list), at < first.original.tokens.size
  claim second.context(list).phrase_settles(at) == first.context(list).phrase_settles(at)

  prove every word in 0..first.original.tokens.size { reads_alike(first, second, list, word) }

  prove every phrase in list.phrases.all {
    every start in 0..=at {
      second.context(list).occurs_undisputed(phrase, start)
        == first.context(list).occurs_undisputed(phrase, start)
    }
  }
}

// A run changes no gap between words.
proof fn same_pieces(first: Workings, second: Workings) {
  require first.change_only_lengths(), reads_back(second, first)
  require are_pieces_of(first.pieces, first.original.tokens)
  require are_pieces_of(second.pieces, second.original.tokens)
  claim second.pieces == first.pieces
}

proof fn same_evidence(first: Workings, second: Workings, list: WordList, style: Style, at: Int) {
  require first.change_only_lengths(),
    first.follow_evidence(list, style),
    second.follow_evidence(list, style)
  require reads_back(second, first), 0 <= at < second.original.tokens.size
  claim agree(first.known[at], second.known[at])

  same_pieces(first, second)
  prove every phrase in list.phrases.all {
    every start in 0..first.original.tokens.size {
      occurs_alike(first, second, list, phrase, start)
    }
  } by {
    same_phrase(first, second, list, style, phrase, start)
  }

  same_readings(first, second, list, at)
  same_disputes(first, second, list, at)
}

proof fn word_stays(
  word: Word,
  revised: Word,
  again: Word,
  known: Evidence,
  later: Evidence,
  list: WordList,
  style: Style,
) {
  require is_revised_to(word, known, list, style, revised),
    again.reads_like(revised),
    agree(known, later)
  claim every layout: Reading {
    if is_settled_as(again, later, list, style, layout) { again.shows(layout, style) }
  }

  claim is_uncertain(again, later, list, style) == is_uncertain(word, known, list, style)

  words.alike_words_mean_the_same(again, revised, style)
  prove (known.phrase_readings.size > 0) == (later.phrase_readings.size > 0)
  if revised == word {
    prove every entry in list.entries_for(word.bare, known.is_piece) {
      entry.fits(again) == entry.fits(word)
        and entry.is_shown_by(again, style) == entry.is_shown_by(word, style)
        and entry.layout_in(again, style) == entry.layout_in(word, style)
        and revision.is_candidate(entry, again, later) == revision.is_candidate(entry, word, known)
    } by {
      alike_words_fit_the_same(again, word, entry, style)
    }

    prove every layout: Reading {
      is_clear(again, later, list, style, layout) == is_clear(word, known, list, style, layout)
    }
  } else if known.answer is none {
    prove every settled: Reading {
      if is_clear(word, known, list, style, settled) { is_done(again, later, list, style) }
    } by {
      clear_word_is_done(word, again, known, later, list, style, settled)
    }
  }
}

// It's neither respelled nor asked about.
spec fn is_done(word: Word, known: Evidence, list: WordList, style: Style) -> Bool {
  not is_uncertain(word, known, list, style) and every layout: Reading {
    if is_clear(word, known, list, style, layout) { word.shows(layout, style) }
  }
}

proof fn clear_word_is_done(
  word: Word,
  again: Word,
  known: Evidence,
  later: Evidence,
  list: WordList,
  style: Style,
  settled: Reading,
) {
  require is_clear(word, known, list, style, settled),
    again.shows(settled, style),
    agree(known, later)
  claim is_done(again, later, list, style)

  alike = list.entries_for(word.bare)
  prove every entry in alike {
    entry.fits(again) == entry.fits_spelling(settled, style)
      and if entry.layouts.usable.has(settled) or entry.spells_out(settled, style) {
        entry.is_shown_by(again, style) and entry.fits(again)
      } else {
        true
      }
  }

  if known.is_in_undisputed_phrase and known.phrase_readings.size > 0 {
    // The same phrase settles it again.
    prove later.phrase_readings.has(known.phrase_readings[0])
    prove every entry in alike {
      if revision.is_candidate(entry, word, known) and entry.layout_in(word, style) == settled {
        is_done(again, later, list, style)
      }
    } by {
      prove revision.is_candidate(entry, again, later) and entry.is_shown_by(again, style)
      if entry.layout_in(again, style) is some(shown) {
        prove every other in alike { other.fits(again) == other.fits_spelling(shown, style) }
      }
    }
  } else {
    // It had no rival, so it's now spelled right in every entry that fits.
    prove revision.is_right(again, alike, style)
  }
}
