// What each word's surroundings, and any speaker, say about it.
import ./answers { Answers, Choice }
import ./document { Document, Token }
import ./quotations { Quotations }
import ./word_list { Phrase, WordList }
import ./words { Reading, Word }

pub data Evidence {
  is_protected: Bool,
  is_among_capitals: Bool,
  answer: Choice?,
  phrase_readings: List<Reading> = [],  // What each approved phrase that it's in reads it as.
}

// A speaker's answer counts in place of the word's own marks.
fn allows(word: Word, answer: Choice?, reading: Reading) -> Bool {
  if answer is some(choice) { choice == :reading(reading) } else { word.can_mean(reading) }
}

// Every word has to allow the phrase, and punctuation has to fall where the phrase has some.
fn is_written_as_phrase(phrase: Phrase, tokens: [Token], known: [Evidence]) -> Bool {
  every at, part in phrase.words {
    allows(tokens[at].word, known[at].answer, part.reading)
      and (at == 0 or tokens[at].runs_on() == part.runs_on)
  }
}

// A word of one letter, such as Ā, is in capitals only if the words beside it are.
fn is_among_capitals(tokens: [Token], at: Size) -> Bool {
  word = tokens[at].word
  if word.bare.size > 1 or not word.starts_with_capital { return word.is_in_capitals }

  word.is_in_capitals
    or (at > 0 and tokens[at - 1].word.is_in_capitals and tokens[at].runs_on())
    or (tokens.get(at + 1) is some(next) and next.word.is_in_capitals and next.runs_on())
}

// Returns the evidence for each token.
pub fn gather(
  text: Document,
  quoted: Quotations,
  list: WordList,
  answered: Answers,
) -> List<Evidence> {
  claim result.size == text.tokens.size
  claim every at, token in text.tokens {
    if quoted.covers(token.start) { result[at].is_protected }
  }

  // Each word gets the answer that was given for it, and no other.
  claim every at, known in result { known.answer == answered.get(at)?.choice }

  tokens = text.tokens
  is_in_name = list.names.cover(text)
  var found = List.filled_by(tokens.size, at => Evidence {
    is_protected: is_in_name[at] or quoted.covers(tokens[at].start),
    is_among_capitals: is_among_capitals(tokens, at),
    answer: answered.get(at)?.choice,
  })

  list.phrases.each_match(tokens, (phrase, start, end) => {
    if is_written_as_phrase(phrase, tokens[start..end], found[start..end]) {
      for at, part in phrase.words { found[start + at].phrase_readings.push_unique(part.reading) }
    }
  })

  found
}
