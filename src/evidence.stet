// What each word's surroundings say about it.
import ./document { Token }
import ./quotations { Quotations }
import ./word_list { Name, Phrase, WordList }
import ./words { Reading }

pub data Evidence {
  is_protected: Bool,
  is_among_capitals: Bool,
  phrase_readings: List<Reading> = [],  // What each approved phrase that it's in reads it as.
}

// The marks of every word have to allow the phrase, and punctuation has to fall where it has some.
fn is_written_as_phrase(phrase: Phrase, tokens: [Token]) -> Bool {
  every at, part in phrase.words {
    tokens[at].word.can_mean(part.reading) and (at == 0 or tokens[at].runs_on() == part.runs_on)
  }
}

// A name that's listed with capitals has to keep one of them, so that Tane isn't taken for tane.
fn is_written_as_name(name: Name, tokens: [Token]) -> Bool {
  not name.capitals.has(true)
    or any at, token in tokens { name.capitals[at] and token.word.starts_with_capital }
}

// A word of one letter, such as Ā, is in capitals only if the words beside it are.
fn is_among_capitals(tokens: [Token], at: Size) -> Bool {
  word = tokens[at].word
  if word.bare.size > 1 or not word.starts_with_capital { return word.is_in_capitals }

  word.is_in_capitals
    or (at > 0 and tokens[at - 1].word.is_in_capitals and tokens[at].runs_on())
    or (tokens.get(at + 1) is some(next) and next.word.is_in_capitals and next.runs_on())
}

// Returns the evidence for each token.
pub fn gather(tokens: [Token], quoted: Quotations, list: WordList) -> List<Evidence> {
  var found = List.filled_by(tokens.size, at => Evidence {
    is_protected: quoted.covers(tokens[at].start),
    is_among_capitals: is_among_capitals(tokens, at),
  })

  list.names.each_match(tokens, (name, start, end) => {
    if is_written_as_name(name, tokens[start..end]) {
      for at in start..end { found[at].is_protected = true }
    }
  })

  list.phrases.each_match(tokens, (phrase, start, end) => {
    if is_written_as_phrase(phrase, tokens[start..end]) {
      for at, part in phrase.words { found[start + at].phrase_readings.push_unique(part.reading) }
    }
  })

  found
}
