// Finds where the approved phrases occur in a text, and which of them nothing disputes.
import ./answers { Answers, Choice }
import ./document { Token }
import ./phrases { Phrase }
import ./word_list { WordList }
import ./words { Reading, Word }

// All that decides whether a phrase occurs.
pub data Context {
  list: read WordList,
  tokens: [Token],
  pieces: [Bool],  // One for each token.
  answered: read Answers,
}

// A speaker's answer counts in place of the word's own marks, unless "keep" was the only choice.
pub spec fn allows(word: Word, answer: Choice?, list: WordList, reading: Reading) -> Bool {
  match answer {
    some(:reading(chosen)) => chosen.reading == reading
    some(:keep) => not list.offers_choice(word) and list.offers(word, reading)
    none => list.offers(word, reading)
  }
}

// Every word is whole and allows the phrase, and punctuation falls just where the phrase has some.
pub spec fn Context.occurs(self, phrase: Phrase, start: Int) -> Bool {
  phrase.has_words_at(@tokens, start) and every at, part in phrase.words {
    allows(@tokens[start + at].word, @answered.get(start + at)?.choice, @list, part.reading)
      and @pieces.get(start + at) != true
      and (at == 0 or document.is_only_space(@tokens[start + at].before) == part.runs_on)
  }
}

// The word at `at` is in an approved phrase, which reads it this way.
pub spec fn Context.phrase_reads(self, at: Int, reading: Reading) -> Bool {
  any phrase in @list.phrases.all {
    any start in 0..=at {
      @occurs(phrase, start)
        and at - start < phrase.words.size
        and phrase.words[at - start].reading == reading
    }
  }
}

// The phrase occurs, and no phrase in the text reads any of its words differently.
pub spec fn Context.occurs_undisputed(self, phrase: Phrase, start: Int) -> Bool {
  opaque

  @occurs(phrase, start) and every at in start..start + phrase.words.size {
    every other: Reading {
      if @phrase_reads(at, other) { other == phrase.words[at - start].reading }
    }
  }
}

// The word at `at` is in an approved phrase that nothing disputes.
pub spec fn Context.phrase_settles(self, at: Int) -> Bool {
  opaque

  any phrase in @list.phrases.all {
    any start in 0..=at {
      @occurs_undisputed(phrase, start) and at - start < phrase.words.size
    }
  }
}

fn Context.is_written_at(self, phrase: Phrase, start: Size) -> Bool {
  claim result == @occurs(phrase, start)

  if phrase.words.size > @tokens.size - start { return false }
  for at, part in phrase.words {
    token = @tokens[start + at]
    is_allowed = match @answered.get(start + at)?.choice {
      some(:reading(chosen)) => chosen.reading == part.reading
      some(:keep) =>
        not @list.has_choice_for(token.word) and @list.can_read(token.word, part.reading)
      none => @list.can_read(token.word, part.reading)
    }

    if token.word.outline != part.outline or @pieces.get(start + at) == true { return false }
    if not is_allowed or (at > 0 and token.runs_on() != part.runs_on) { return false }
  }

  true
}

// Returns the positions in `list.phrases.all` of the phrases that occur from this token on.
fn Context.phrases_at(self, start: Size) -> List<Size> {
  claim every id in result {
    @list.phrases.all.get(id) is some(phrase) and @occurs(phrase, start)
  }

  claim every id, phrase in @list.phrases.all {
    if @occurs(phrase, start) { result.has(id) }
  }

  var ids = List<Size>()
  for id in @list.phrases.beginning_at(@tokens, start) {
    if @is_written_at(@list.phrases.all[id], start) { ids.push(id) }
  }

  ids
}

spec fn is_noted(phrase: Phrase, readings: [List<Reading>], start: Int) -> Bool {
  0 <= start <= readings.size - phrase.words.size and every at in start..start + phrase.words.size {
    readings[at].has(phrase.words[at - start].reading)
  }
}

fn note(phrase: Phrase, edit readings: [List<Reading>], start: Size) {
  require start + phrase.words.size <= readings.size
  claim is_noted(phrase, readings, start)
  claim every at, earlier in old readings {
    every reading in earlier { readings[at].has(reading) }
  }

  claim every at, earlier in old readings {
    if words.are_distinct(earlier) { words.are_distinct(readings[at]) }
  }

  claim every at, noted in readings {
    every reading in noted {
      (old readings)[at].has(reading)
        or (start <= at < start + phrase.words.size and phrase.words[at - start].reading == reading)
    }
  }

  for at, part in phrase.words { readings[start + at].push_unique(part.reading) }
}

// Returns, for each token, what the phrases that it's in read it as.
pub fn Context.read_phrases(self) -> List<List<Reading>> {
  claim result.size == @tokens.size
  claim every noted in result { words.are_distinct(noted) }
  claim every at, noted in result {
    every reading in noted { @phrase_reads(at, reading) }
  }

  claim every at, noted in result {
    every reading: Reading {
      if @phrase_reads(at, reading) { noted.has(reading) }
    }
  }

  var readings = List.filled(@tokens.size, List<Reading>())
  for start in 0..@tokens.size {
    ids = @phrases_at(start)
    for done, id in ids {
      invariant every at, noted in readings {
        every reading in noted { @phrase_reads(at, reading) }
      }

      invariant every phrase in @list.phrases.all {
        every earlier in 0..start {
          if @occurs(phrase, earlier) { is_noted(phrase, readings, earlier) }
        }
      }

      invariant every tried, phrase in @list.phrases.all {
        if ids[..done].has(tried) { is_noted(phrase, readings, start) }
      }

      note(@list.phrases.all[id], edit readings, start)
    }
  }

  readings
}

pub spec fn Context.are_phrase_readings(self, readings: [List<Reading>]) -> Bool {
  readings.size == @tokens.size and every at, noted in readings {
    every reading: Reading { noted.has(reading) == @phrase_reads(at, reading) }
  }
}

proof fn settled_word_is_read(context: Context, readings: [List<Reading>], at: Int) {
  require context.are_phrase_readings(readings), 0 <= at < context.tokens.size
  claim if context.phrase_settles(at) { readings[at].size > 0 }

  prove every phrase in context.list.phrases.all {
    every start in 0..=at {
      if context.occurs_undisputed(phrase, start) and at - start < phrase.words.size {
        readings[at].has(phrase.words[at - start].reading)
      }
    }
  }
}

// Returns how many words the longest undisputed phrase from this token on has, or 0 if there's
// none.
fn Context.longest_undisputed(self, readings: [List<Reading>], start: Size) -> Size {
  proved require @are_phrase_readings(readings)
  claim result == 0 or any phrase in @list.phrases.all {
    @occurs_undisputed(phrase, start) and phrase.words.size == result
  }

  claim every phrase in @list.phrases.all {
    if @occurs_undisputed(phrase, start) { phrase.words.size <= result }
  }

  prove every phrase in @list.phrases.all {
    if @occurs_undisputed(phrase, start) { readings[start].has(phrase.words[0].reading) }
  }

  if readings[start].is_empty() { return 0 }

  var longest: Size = 0
  for id in @phrases_at(start) {
    phrase = @list.phrases.all[id]
    is_agreed = every at in start..start + phrase.words.size {
      readings[at].all(other => other == phrase.words[at - start].reading)
    }

    prove is_agreed == @occurs_undisputed(phrase, start)
    if is_agreed { longest = max(longest, phrase.words.size) }
  }

  longest
}

// Returns, for each token, whether it's in a phrase that nothing disputes.
pub fn Context.find_undisputed(self, readings: [List<Reading>]) -> List<Bool> {
  proved require @are_phrase_readings(readings)
  claim result.size == @tokens.size
  claim every at, is_settled in result { is_settled == @phrase_settles(at) }

  claim every at, is_settled in result {
    if is_settled { readings[at].size > 0 }
  } by {
    settled_word_is_read(self, readings, at)
  }

  var found = List<Bool>()
  var end = 0  // How far the undisputed phrases that have begun reach.
  for at in 0..@tokens.size {
    invariant found.size == at

    invariant end <= at or any phrase in @list.phrases.all {
      any start in 0..at {
        @occurs_undisputed(phrase, start) and start + phrase.words.size == end
      }
    }

    invariant every phrase in @list.phrases.all {
      every start in 0..at {
        if @occurs_undisputed(phrase, start) { start + phrase.words.size <= end }
      }
    }

    end = max(end, at + @longest_undisputed(readings, at))
    found.push(at < end)
  }

  found
}
