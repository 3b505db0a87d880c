// Decides, for each word of a text, whether to respell it, leave it or ask a speaker.
import ./document { Document }
import ./entries { Entry }
import ./evidence { Evidence }
import ./vowels { Style }
import ./word_list { WordList }
import ./words { Reading, Word }

pub table Doubt    | message: Str {
  several_readings | "It has several approved readings."
  phrases_disagree | "Approved phrases read it in different ways."
  piece            | "It may be only a piece of a word that has been split."
  numeral          | "It may be a Roman numeral. If it is, answer \"keep\"."
  compound         | "It may be a compound of approved words."
  cut_vowel        | "A long vowel may lie on both sides of a hyphen, where it can't be respelled."
  look_alike       | "In this style it could be mistaken for another approved word."
  marks_disagree   | "Its vowels, as written, fit no approved reading."
  unlisted         | "It isn't in the word list."
}

// A divided word is spelled as a layout of its reading.
pub type Verdict = leave | spell_as(Reading) | ask(Doubt)

// Two approved words could each be what the writer meant, and they differ in more than hyphens.
pub spec fn is_ambiguous(word: Word, list: WordList) -> Bool {
  any first in list.entries_for(word.bare) {
    any second in list.entries_for(word.bare) {
      first.reading != second.reading
        and first.kind is not :compound
        and second.kind is not :compound
        and first.fits(word)
        and second.fits(word)
        and every layout in first.layouts.usable { not second.layouts.usable.has(layout) }
    }
  }
}

spec fn is_unsettled(known: Evidence) -> Bool {
  known.answer is none and (known.phrase_readings.size != 1 or not known.is_in_undisputed_phrase)
}

// Whichever entry is meant, the word would be spelled as this layout.
pub spec fn is_unrivaled(word: Word, alike: [Entry], style: Style, layout: Reading) -> Bool {
  every other in alike {
    if other.fits(word) {
      other.layout_in(word, style) == layout or other.spells_out(layout, style)
    }
  }
}

// Once it's spelled that way, it can't be taken for anything that it couldn't have been before.
pub spec fn is_unblurred(word: Word, alike: [Entry], style: Style, layout: Reading) -> Bool {
  every other in alike {
    if other.fits_spelling(layout, style) { other.fits(word) or other.spells_out(layout, style) }
  }
}

// It's a single listed word that fits, and the word's phrases agree on it.
pub spec fn is_candidate(entry: Entry, word: Word, known: Evidence) -> Bool {
  entry.kind is not :compound
    and entry.fits(word)
    and every other in known.phrase_readings { other == entry.reading }
}

// It's a candidate's layout, and either one of the word's phrases is undisputed or it has no rival.
pub spec fn has_clear_layout(
  word: Word,
  known: Evidence,
  list: WordList,
  style: Style,
  layout: Reading,
) -> Bool {
  alike = list.entries_for(word.bare, known.is_piece)
  (any entry in alike {
    is_candidate(entry, word, known) and entry.layout_in(word, style) == layout
  })
    and ((known.is_in_undisputed_phrase and known.phrase_readings.size > 0)
      or is_unrivaled(word, alike, style, layout))
    and is_unblurred(word, alike, style, layout)
}

// Neither a piece of a word nor a Roman numeral is respelled without a speaker.
pub spec fn is_clear(
  word: Word,
  known: Evidence,
  list: WordList,
  style: Style,
  layout: Reading,
) -> Bool {
  not known.is_piece
    and (not word.may_be_numeral() or word.shows(layout, style))
    and has_clear_layout(word, known, list, style, layout)
}

pub spec fn is_settled_as(
  word: Word,
  known: Evidence,
  list: WordList,
  style: Style,
  layout: Reading,
) -> Bool {
  if known.is_protected { return false }
  if known.answer is some(choice) {
    choice is :reading(chosen) and chosen.layout == layout
  } else {
    is_clear(word, known, list, style, layout)
  }
}

// It has an approved reading, and whichever one is meant, it's spelled right already.
pub spec fn is_right(word: Word, alike: [Entry], style: Style) -> Bool {
  (any entry in alike { entry.fits(word) }) and every entry in alike {
    if entry.fits(word) { entry.is_shown_by(word, style) }
  }
}

// It's in no phrase and is spelled as its usual reading already, and there's nothing to ask but
// which listed word it is. This only spares a question, since a star never respells a word.
pub spec fn stands_as_usual(word: Word, known: Evidence, alike: [Entry], style: Style) -> Bool {
  not known.is_piece
    and known.phrase_readings.size == 0
    and (any entry in alike { entry.is_usual and entry.fits(word) })
    and every entry in alike {
      if entry.fits(word) {
        entry.kind is not :compound
          and entry.layout_in(word, style) is not none
          and (entry.is_shown_by(word, style) or not entry.is_usual)
      }
    }
}

pub spec fn is_uncertain(word: Word, known: Evidence, list: WordList, style: Style) -> Bool {
  alike = list.entries_for(word.bare, known.is_piece)
  not known.is_protected
    and known.answer is none
    and not is_right(word, alike, style)
    and not stands_as_usual(word, known, alike, style)
    and every layout: Reading { not is_clear(word, known, list, style, layout) }
}

// A settled word ends up in its reading's spelling, and a word changes for no other reason.
pub spec fn is_revised_to(
  word: Word,
  known: Evidence,
  list: WordList,
  style: Style,
  revised: Word,
) -> Bool {
  (every layout: Reading {
    if is_settled_as(word, known, list, style, layout) { revised.shows(layout, style) }
  })
    and (revised == word or any layout: Reading {
      is_settled_as(word, known, list, style, layout) and not word.shows(layout, style)
    })
}

proof fn any_candidate_will_do(
  word: Word,
  known: Evidence,
  list: WordList,
  style: Style,
  entry: Entry,
) {
  require list.entries_for(word.bare, known.is_piece).has(entry), is_candidate(entry, word, known)
  claim every layout: Reading {
    if has_clear_layout(word, known, list, style, layout) { entry.layout_in(word, style) == layout }
  } by {
    if known.phrase_readings.size > 0 {
      prove every other in list.entries_for(word.bare, known.is_piece) {
        if is_candidate(other, word, known) {
          other.reading == known.phrase_readings[0] and other == entry
        }
      }
    }
  }
}

fn judge(word: Word, known: Evidence, list: WordList, style: Style) -> Verdict {
  proved require known.suits(word, list)
  claim if result is :spell_as(layout) { is_settled_as(word, known, list, style, layout) }
  claim every layout: Reading {
    if is_settled_as(word, known, list, style, layout) {
      result == :spell_as(layout) or (result is :leave and word.shows(layout, style))
    }
  }

  claim (result is :ask(_)) == is_uncertain(word, known, list, style)
  claim if known.is_protected { result is :leave }
  claim if is_ambiguous(word, list) and is_unsettled(known) { result is not :spell_as(_) }

  // A reading comes from the speaker if there's an answer, and otherwise from a phrase or the list.
  claim if result is :spell_as(layout) {
    if known.answer is some(choice) {
      choice is :reading(chosen) and chosen.layout == layout
    } else {
      word.means(layout) and any entry in list.entries_for(word.bare, known.is_piece) {
        entry.layouts.usable.has(layout) and list.has(entry.reading)
      }
    }
  }

  // A speaker's answer is followed.
  claim if not known.is_protected and known.answer is some(:reading(chosen)) {
    result == :spell_as(chosen.layout)
  }

  if known.is_protected { return :leave }
  if known.answer is some(choice) {
    return match choice {
      :keep => :leave
      :reading(chosen) => :spell_as(chosen.layout)
    }
  }

  alike = list.entries_for(word.bare, known.is_piece)
  if alike.is_empty() { return :ask(:unlisted) }
  if not alike.any(each => each.can_be(word)) { return :ask(:marks_disagree) }
  if is_spelled_right(word, alike, style) { return :leave }
  if known.is_piece { return :ask(:piece) }
  if is_spared_by_star(word, known, alike, style) { return :leave }

  prove if known.phrase_readings.size > 1 { known.phrase_readings[0] != known.phrase_readings[1] }

  // Every phrase has to agree, however long it is. If one could outvote another, the revised text
  // might no longer fit the loser, and a second run could then settle words that the first didn't.
  if known.phrase_readings.size > 1 { return :ask(:phrases_disagree) }
  entry = alike.first_where(each => {
    each.kind is not :compound
      and known.phrase_readings.all(reading => reading == each.reading)
      and each.can_be(word)
  }) else return :ask(doubt_among(word, alike, style))

  proof any_candidate_will_do(word, known, list, style, entry)
  layout = entry.layout_for(word, style) else return :ask(doubt_among(word, alike, style))
  others = compare_with_others(word, alike, style, layout)
  if others.has_rival and not known.is_in_undisputed_phrase {
    return :ask(doubt_among(word, alike, style))
  }

  if word.may_be_numeral() and not word.is_spelled_as(layout, style) { return :ask(:numeral) }
  if others.has_look_alike { :ask(:look_alike) } else { :spell_as(layout) }
}

// In doubled letters, matā and mata+a are both "mataa", and then there's nothing to ask.
fn is_spelled_right(word: Word, alike: [Entry], style: Style) -> Bool {
  alike.all(each => each.is_spelled_by(word, style) or not each.can_be(word))
}

// A star only says which listed word is usual. So it yields to a phrase, and is no help with a cut
// vowel or a compound.
fn is_spared_by_star(word: Word, known: Evidence, alike: [Entry], style: Style) -> Bool {
  known.phrase_readings.is_empty()
    and is_spelled_as_usual(word, alike, style)
    and not may_have_cut_vowel(word, alike, style)
    and not may_be_compound(word, alike)
}

// What a word's other entries have against one entry's layout.
data Comparison {
  has_rival: Bool = false,  // Another fits the word, and would be spelled differently.

  // Another would only come to fit once the word was respelled, as mata+a does when matā is
  // doubled. A later run could then read it that way.
  has_look_alike: Bool = false,
}

fn compare_with_others(word: Word, alike: [Entry], style: Style, layout: Reading) -> Comparison {
  proved require any entry in alike { entry.layout_in(word, style) == layout }
  claim result.has_rival != is_unrivaled(word, alike, style, layout)
  claim result.has_look_alike != is_unblurred(word, alike, style, layout)

  if alike.size == 1 { return Comparison {} }

  // This is only compared, so the case of its letters doesn't matter.
  later = word.respelled(layout, style, in_capitals: false)
  proof words.what_a_spelling_means(later, layout, style)
  var found = Comparison {}
  for at, other in alike {
    invariant found.has_rival != is_unrivaled(word, alike[..at], style, layout)
    invariant found.has_look_alike != is_unblurred(word, alike[..at], style, layout)

    // whai-kōrero is spelled the same whether it's one word or two.
    if other.kind is :compound and other.is_spelled_by(later, style) { continue }
    if other.can_be(word) {
      if other.layout_for(word, style) != layout { found.has_rival = true }
    } else if other.can_be(later) {
      found.has_look_alike = true
    }
  }

  found
}

// A divided word may be any of several listed words, each with its own star.
fn is_spelled_as_usual(word: Word, alike: [Entry], style: Style) -> Bool {
  alike.any(each => each.is_usual and each.can_be(word))
    and alike.all(
      each => not each.is_usual or each.is_spelled_by(word, style) or not each.can_be(word)
    )
}

// An entry fits the word, but only with a long vowel on both sides of a hyphen.
fn may_have_cut_vowel(word: Word, alike: [Entry], style: Style) -> Bool {
  alike.any(each => each.can_be(word) and each.layout_for(word, style) is none)
}

fn may_be_compound(word: Word, alike: [Entry]) -> Bool {
  alike.any(each => each.kind is :compound and each.can_be(word))
}

// Says why none of the entries that fit the word is clear.
fn doubt_among(word: Word, alike: [Entry], style: Style) -> Doubt {
  if may_have_cut_vowel(word, alike, style) {
    :cut_vowel
  } else if may_be_compound(word, alike) {
    :compound
  } else {
    :several_readings
  }
}

pub data Revision {
  document: Document,
  verdicts: List<Verdict>,  // One for each token.
}

pub fn revise(original: Document, known: [Evidence], list: WordList, style: Style) -> Revision {
  require known.size == original.tokens.size
  proved require every at, token in original.tokens { known[at].suits(token.word, list) }

  // No word is added or dropped, and nothing between the words changes.
  claim result.document.tokens.size == original.tokens.size
    and result.document.ending == original.ending
  claim every at, token in result.document.tokens { token.before == original.tokens[at].before }

  // **Protected words stay exactly as written.**
  claim every at, token in result.document.tokens {
    if known[at].is_protected { token.word.written == original.tokens[at].word.written }
  }

  // **A word with several approved readings changes only when a phrase or a speaker settles it.**
  claim every at, token in result.document.tokens {
    if is_ambiguous(original.tokens[at].word, list) and is_unsettled(known[at]) {
      token.word.written == original.tokens[at].word.written
    }
  }

  // **Only the marking of long vowels changes.**
  claim every at, token in result.document.tokens {
    token.word.differs_only_in_length(original.tokens[at].word)
  }

  // A word that's put to a speaker isn't changed meanwhile.
  claim result.verdicts.size == original.tokens.size
  claim every at, token in result.document.tokens {
    if result.verdicts[at] is :ask(_) { token.word.written == original.tokens[at].word.written }
  }

  // **Every clear case is converted, and a speaker is asked about just the uncertain words.**
  claim every at, token in original.tokens {
    is_revised_to(token.word, known[at], list, style, result.document.tokens[at].word)
  }

  claim every at, token in original.tokens {
    (result.verdicts[at] is :ask(_)) == is_uncertain(token.word, known[at], list, style)
  }

  var revised = Revision { document: original, verdicts: [] }
  for at, token in original.tokens {
    invariant revised.verdicts.size == at and revised.document.tokens.size == original.tokens.size
    invariant every later in at..original.tokens.size {
      revised.document.tokens[later] == original.tokens[later]
    }

    verdict = judge(token.word, known[at], list, style)
    if verdict is :spell_as(layout) and not token.word.is_spelled_as(layout, style) {
      word = token.word.respelled(layout, style, known[at].is_among_capitals)
      revised.document.tokens[at].word = Frozen.of(word)
    }

    revised.verdicts.push(verdict)
  }

  revised
}
