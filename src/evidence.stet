// What each word's surroundings, and any speaker, say about it.
import ./answers { Answers, Choice }
import ./document { Token }
import ./phrases { Phrase }
import ./word_list { WordList }
import ./words { Reading, Word }

pub data Evidence {
  is_protected: Bool,
  is_piece: Bool,  // It and a token beside it may be one word.
  is_among_capitals: Bool,
  answer: Choice?,
  phrase_readings: List<Reading> = [],  // What each approved phrase that it's in reads it as.
  is_in_undisputed_phrase: Bool,
}

// Unless a speaker has answered, phrases only choose among the readings that the word may have.
pub spec fn Evidence.suits(self, word: Word, list: WordList) -> Bool {
  words.are_distinct(@phrase_readings)
    and (@phrase_readings.size > 0 or not @is_in_undisputed_phrase)
    and (@answer is not none or every reading in @phrase_readings { list.offers(word, reading) })
}

// A speaker's answer counts in place of the word's own marks, unless "keep" was the only choice.
pub spec fn allows(word: Word, answer: Choice?, list: WordList, reading: Reading) -> Bool {
  match answer {
    some(:reading(chosen)) => chosen.reading == reading
    some(:keep) => not list.offers_choice(word) and list.offers(word, reading)
    none => list.offers(word, reading)
  }
}

// Every word is whole and allows the phrase, and punctuation falls just where the phrase has some.
pub spec fn occurs(
  phrase: Phrase,
  list: WordList,
  tokens: [Token],
  pieces: [Bool],
  answered: Answers,
  start: Int,
) -> Bool {
  phrase.has_words_at(tokens, start) and every at, part in phrase.words {
    allows(tokens[start + at].word, answered.get(start + at)?.choice, list, part.reading)
      and pieces.get(start + at) != true
      and (at == 0 or document.is_only_space(tokens[start + at].before) == part.runs_on)
  }
}

// The word at `at` is in an approved phrase, which reads it this way.
pub spec fn phrase_reads(
  list: WordList,
  tokens: [Token],
  pieces: [Bool],
  answered: Answers,
  at: Int,
  reading: Reading,
) -> Bool {
  any phrase in list.phrases.all {
    any start in 0..=at {
      occurs(phrase, list, tokens, pieces, answered, start)
        and at - start < phrase.words.size
        and phrase.words[at - start].reading == reading
    }
  }
}

// The phrase occurs, and no phrase in the text reads any of its words differently.
pub spec fn occurs_undisputed(
  phrase: Phrase,
  list: WordList,
  tokens: [Token],
  pieces: [Bool],
  answered: Answers,
  start: Int,
) -> Bool {
  opaque

  occurs(phrase, list, tokens, pieces, answered, start)
    and every at in start..start + phrase.words.size {
      every other: Reading {
        if phrase_reads(list, tokens, pieces, answered, at, other) {
          other == phrase.words[at - start].reading
        }
      }
    }
}

// The word at `at` is in an approved phrase that nothing disputes.
pub spec fn phrase_settles(
  list: WordList,
  tokens: [Token],
  pieces: [Bool],
  answered: Answers,
  at: Int,
) -> Bool {
  opaque

  any phrase in list.phrases.all {
    any start in 0..=at {
      occurs_undisputed(phrase, list, tokens, pieces, answered, start)
        and at - start < phrase.words.size
    }
  }
}

fn is_written_at(
  phrase: Phrase,
  list: WordList,
  tokens: [Token],
  pieces: [Bool],
  answered: Answers,
  start: Size,
) -> Bool {
  claim result == occurs(phrase, list, tokens, pieces, answered, start)

  if phrase.words.size > tokens.size - start { return false }
  for at, part in phrase.words {
    token = tokens[start + at]
    is_allowed = match answered.get(start + at)?.choice {
      some(:reading(chosen)) => chosen.reading == part.reading
      some(:keep) => not list.has_choice_for(token.word) and list.can_read(token.word, part.reading)
      none => list.can_read(token.word, part.reading)
    }

    if token.word.outline != part.outline or pieces.get(start + at) == true { return false }
    if not is_allowed or (at > 0 and token.runs_on() != part.runs_on) { return false }
  }

  true
}

// Returns the positions in `list.phrases.all` of the phrases that occur from this token on.
fn phrases_at(
  list: WordList,
  tokens: [Token],
  pieces: [Bool],
  answered: Answers,
  start: Size,
) -> List<Size> {
  claim every id in result {
    list.phrases.all.get(id) is some(phrase)
      and occurs(phrase, list, tokens, pieces, answered, start)
  }

  claim every id, phrase in list.phrases.all {
    if occurs(phrase, list, tokens, pieces, answered, start) { result.has(id) }
  }

  var ids = List<Size>()
  for id in list.phrases.beginning_at(tokens, start) {
    if is_written_at(list.phrases.all[id], list, tokens, pieces, answered, start) { ids.push(id) }
  }

  ids
}

spec fn is_noted(phrase: Phrase, readings: [List<Reading>], start: Int) -> Bool {
  0 <= start <= readings.size - phrase.words.size and every at in start..start + phrase.words.size {
    readings[at].has(phrase.words[at - start].reading)
  }
}

fn note(phrase: Phrase, edit readings: [List<Reading>], start: Size) {
  require start + phrase.words.size <= readings.size
  claim is_noted(phrase, readings, start)
  claim every at, earlier in old readings {
    every reading in earlier { readings[at].has(reading) }
  }

  claim every at, earlier in old readings {
    if words.are_distinct(earlier) { words.are_distinct(readings[at]) }
  }

  claim every at, noted in readings {
    every reading in noted {
      (old readings)[at].has(reading)
        or (start <= at < start + phrase.words.size and phrase.words[at - start].reading == reading)
    }
  }

  for at, part in phrase.words { readings[start + at].push_unique(part.reading) }
}

// Returns, for each token, what the phrases that it's in read it as.
fn read_phrases(
  list: WordList,
  tokens: [Token],
  pieces: [Bool],
  answered: Answers,
) -> List<List<Reading>> {
  claim result.size == tokens.size
  claim every noted in result { words.are_distinct(noted) }
  claim every at, noted in result {
    every reading in noted { phrase_reads(list, tokens, pieces, answered, at, reading) }
  }

  claim every at, noted in result {
    every reading: Reading {
      if phrase_reads(list, tokens, pieces, answered, at, reading) { noted.has(reading) }
    }
  }

  var readings = List.filled(tokens.size, List<Reading>())
  for start in 0..tokens.size {
    ids = phrases_at(list, tokens, pieces, answered, start)
    for done, id in ids {
      invariant every at, noted in readings {
        every reading in noted { phrase_reads(list, tokens, pieces, answered, at, reading) }
      }

      invariant every phrase in list.phrases.all {
        every earlier in 0..start {
          if occurs(phrase, list, tokens, pieces, answered, earlier) {
            is_noted(phrase, readings, earlier)
          }
        }
      }

      invariant every tried, phrase in list.phrases.all {
        if ids[..done].has(tried) { is_noted(phrase, readings, start) }
      }

      note(list.phrases.all[id], edit readings, start)
    }
  }

  readings
}

spec fn are_phrase_readings(
  readings: [List<Reading>],
  list: WordList,
  tokens: [Token],
  pieces: [Bool],
  answered: Answers,
) -> Bool {
  readings.size == tokens.size and every at, noted in readings {
    every reading: Reading {
      noted.has(reading) == phrase_reads(list, tokens, pieces, answered, at, reading)
    }
  }
}

proof fn settled_word_is_read(
  readings: [List<Reading>],
  list: WordList,
  tokens: [Token],
  pieces: [Bool],
  answered: Answers,
  at: Int,
) {
  require are_phrase_readings(readings, list, tokens, pieces, answered), 0 <= at < tokens.size
  claim if phrase_settles(list, tokens, pieces, answered, at) { readings[at].size > 0 }

  prove every phrase in list.phrases.all {
    every start in 0..=at {
      if occurs_undisputed(phrase, list, tokens, pieces, answered, start)
          and at - start < phrase.words.size {
        readings[at].has(phrase.words[at - start].reading)
      }
    }
  }
}

// Returns how many words the longest undisputed phrase from this token on has, or 0 if there's
// none.
fn longest_undisputed(
  list: WordList,
  tokens: [Token],
  pieces: [Bool],
  answered: Answers,
  readings: [List<Reading>],
  start: Size,
) -> Size {
  proved require are_phrase_readings(readings, list, tokens, pieces, answered)
  claim result == 0 or any phrase in list.phrases.all {
    occurs_undisputed(phrase, list, tokens, pieces, answered, start) and phrase.words.size == result
  }

  claim every phrase in list.phrases.all {
    if occurs_undisputed(phrase, list, tokens, pieces, answered, start) {
      phrase.words.size <= result
    }
  }

  prove every phrase in list.phrases.all {
    if occurs_undisputed(phrase, list, tokens, pieces, answered, start) {
      readings[start].has(phrase.words[0].reading)
    }
  }

  if readings[start].is_empty() { return 0 }

  var longest: Size = 0
  for id in phrases_at(list, tokens, pieces, answered, start) {
    phrase = list.phrases.all[id]
    is_agreed = every at in start..start + phrase.words.size {
      readings[at].all(other => other == phrase.words[at - start].reading)
    }

    prove is_agreed == occurs_undisputed(phrase, list, tokens, pieces, answered, start)
    if is_agreed { longest = max(longest, phrase.words.size) }
  }

  longest
}

// Returns, for each token, whether it's in a phrase that nothing disputes.
fn find_undisputed(
  list: WordList,
  tokens: [Token],
  pieces: [Bool],
  answered: Answers,
  readings: [List<Reading>],
) -> List<Bool> {
  proved require are_phrase_readings(readings, list, tokens, pieces, answered)
  claim result.size == tokens.size
  claim every at, is_settled in result {
    is_settled == phrase_settles(list, tokens, pieces, answered, at)
  }

  claim every at, is_settled in result {
    if is_settled { readings[at].size > 0 }
  } by {
    settled_word_is_read(readings, list, tokens, pieces, answered, at)
  }

  var found = List<Bool>()
  var end = 0  // How far the undisputed phrases that have begun reach.
  for at in 0..tokens.size {
    invariant found.size == at

    invariant end <= at or any phrase in list.phrases.all {
      any start in 0..at {
        occurs_undisputed(phrase, list, tokens, pieces, answered, start)
          and start + phrase.words.size == end
      }
    }

    invariant every phrase in list.phrases.all {
      every start in 0..at {
        if occurs_undisputed(phrase, list, tokens, pieces, answered, start) {
          start + phrase.words.size <= end
        }
      }
    }

    end = max(end, at + longest_undisputed(list, tokens, pieces, answered, readings, at))
    found.push(at < end)
  }

  found
}

// A word of one letter, such as Ā, is in capitals only if the words beside it are.
fn is_among_capitals(tokens: [Token], at: Size) -> Bool {
  word = tokens[at].word
  if word.bare.size > 1 or not word.starts_with_capital { return word.is_in_capitals }

  word.is_in_capitals
    or (at > 0 and tokens[at - 1].word.is_in_capitals and tokens[at].runs_on())
    or (tokens.get(at + 1) is some(next) and next.word.is_in_capitals and next.runs_on())
}

// Each word has its own answer, and the readings of just the approved phrases that it's really in.
pub spec fn is_gathered(
  found: [Evidence],
  tokens: [Token],
  pieces: [Bool],
  list: WordList,
  answered: Answers,
) -> Bool {
  found.size == tokens.size and every at, known in found {
    pieces.get(at) == known.is_piece
      and known.answer == answered.get(at)?.choice
      and known.is_in_undisputed_phrase == phrase_settles(list, tokens, pieces, answered, at)
      and every reading: Reading {
        known.phrase_readings.has(reading)
          == phrase_reads(list, tokens, pieces, answered, at, reading)
      }
  }
}

// Returns the evidence for each token.
pub fn gather(
  tokens: [Token],
  is_protected: [Bool],
  pieces: [Bool],
  list: WordList,
  answered: Answers,
) -> List<Evidence> {
  require pieces.size == tokens.size, is_protected.size == tokens.size
  claim is_gathered(result, tokens, pieces, list, answered)
  claim every at, known in result { known.is_protected == is_protected[at] }
  claim every at, known in result { known.suits(tokens[at].word, list) }

  phrase_readings = read_phrases(list, tokens, pieces, answered)
  is_undisputed = find_undisputed(list, tokens, pieces, answered, phrase_readings)
  List.filled_by(tokens.size, at => Evidence {
    is_protected: is_protected[at],
    is_piece: pieces[at],
    is_among_capitals: is_among_capitals(tokens, at),
    answer: answered.get(at)?.choice,
    phrase_readings: phrase_readings[at],
    is_in_undisputed_phrase: is_undisputed[at],
  })
}
