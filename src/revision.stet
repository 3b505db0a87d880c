// Decides, for each word of a text, whether to respell it, leave it or ask a speaker.
import ./document { Document }
import ./evidence { Evidence }
import ./vowels { Style }
import ./word_list { WordList }
import ./words { Reading, Word }

pub table Doubt    | message: Str {
  several_readings | "It has several approved readings."
  phrases_disagree | "Approved phrases read it in different ways."
  look_alike       | "In this style it could be mistaken for another approved word."
  marks_disagree   | "Its vowels, as written, fit no approved reading."
  unlisted         | "It isn't in the word list."
}

pub type Verdict = leave | spell_as(Reading) | ask(Doubt)

fn judge(word: Word, known: Evidence, list: WordList, style: Style) -> Verdict {
  if known.is_protected { return :leave }
  if known.answer is some(choice) {
    return match choice {
      :keep => :leave
      :reading(reading) => :spell_as(reading)
    }
  }

  if list.entries_for(word.bare).is_empty() { return :ask(:unlisted) }

  readings = list.readings_of(word)
  if readings.is_empty() { return :ask(:marks_disagree) }

  // In doubled letters, matā and mata+a are both "mataa", and then there's nothing to ask.
  if readings.all(each => word.respelled(each, style, false).written == word.written) {
    return :leave
  }

  // Every phrase has to agree, however long it is. If one could outvote another, the revised text
  // might no longer fit the loser, and a second run could then settle words that the first didn't.
  if known.phrase_readings.size > 1 { return :ask(:phrases_disagree) }
  if known.phrase_readings.is_empty() and readings.size > 1 { return :ask(:several_readings) }
  reading = known.phrase_readings.first() else readings[0]

  // Doubling the vowel of matā would blur it with mata+a, and a later run would read it that way.
  later_readings = list.readings_of(word.respelled(reading, style, false))
  if later_readings.all(each => readings.has(each)) {
    :spell_as(reading)
  } else {
    :ask(:look_alike)
  }
}

pub data Revision {
  document: Document,
  verdicts: List<Verdict>,  // One for each token.
}

pub fn revise(original: Document, known: [Evidence], list: WordList, style: Style) -> Revision {
  require known.size == original.tokens.size

  var revised = Revision { document: original, verdicts: [] }
  for at, token in original.tokens {
    verdict = judge(token.word, known[at], list, style)
    if verdict is :spell_as(reading) {
      word = token.word.respelled(reading, style, known[at].is_among_capitals)
      if word.written != token.word.written { revised.document.tokens[at].word = Frozen.of(word) }
    }

    revised.verdicts.push(verdict)
  }

  revised
}
