// What each word's surroundings, and any speaker, say about it.
import ./answers { Choice }
import ./document { Token }
import ./occurrences { Context }
import ./word_list { WordList }
import ./words { Reading, Word }

pub data Evidence {
  is_protected: Bool,
  is_piece: Bool,  // It and a token beside it may be one word.
  is_among_capitals: Bool,
  answer: Choice?,
  phrase_readings: List<Reading> = [],  // What each approved phrase that it's in reads it as.
  is_in_undisputed_phrase: Bool,
}

// Unless a speaker has answered, phrases only choose among the readings that the word may have.
pub spec fn Evidence.suits(self, word: Word, list: WordList) -> Bool {
  words.are_distinct(@phrase_readings)
    and (@phrase_readings.size > 0 or not @is_in_undisputed_phrase)
    and (@answer is not none or every reading in @phrase_readings { list.offers(word, reading) })
}

// A word of one letter, such as Ā, is in capitals only if the words beside it are.
fn is_among_capitals(tokens: [Token], at: Size) -> Bool {
  word = tokens[at].word
  if word.bare.size > 1 or not word.starts_with_capital { return word.is_in_capitals }

  word.is_in_capitals
    or (at > 0 and tokens[at - 1].word.is_in_capitals and tokens[at].runs_on())
    or (tokens.get(at + 1) is some(next) and next.word.is_in_capitals and next.runs_on())
}

// Each word has its own answer, and the readings of just the approved phrases that it's really in.
pub spec fn is_gathered(found: [Evidence], context: Context) -> Bool {
  found.size == context.tokens.size and every at, known in found {
    context.pieces.get(at) == known.is_piece
      and known.answer == context.answered.get(at)?.choice
      and known.is_in_undisputed_phrase == context.phrase_settles(at)
      and every reading: Reading {
        known.phrase_readings.has(reading) == context.phrase_reads(at, reading)
      }
  }
}

// Returns the evidence for each token.
pub fn gather(context: Context, is_protected: [Bool]) -> List<Evidence> {
  require context.pieces.size == context.tokens.size, is_protected.size == context.tokens.size
  claim is_gathered(result, context)
  claim every at, known in result { known.is_protected == is_protected[at] }
  claim every at, known in result { known.suits(context.tokens[at].word, context.list) }

  phrase_readings = context.read_phrases()
  is_undisputed = context.find_undisputed(phrase_readings)
  List.filled_by(context.tokens.size, at => Evidence {
    is_protected: is_protected[at],
    is_piece: context.pieces[at],
    is_among_capitals: is_among_capitals(context.tokens, at),
    answer: context.answered.get(at)?.choice,
    phrase_readings: phrase_readings[at],
    is_in_undisputed_phrase: is_undisputed[at],
  })
}
