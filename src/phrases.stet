// Looks up phrases by the outlines of their words, so that a search costs no more when thousands of
// them begin with "te".
import ./document { Token }
import ./words { Reading }

pub type PhraseWord {
  pub readonly reading: Reading,
  pub readonly runs_on: Bool,
  pub readonly outline: Text,
}
  claim @outline == words.outline_of(@reading.bare)

pub fn PhraseWord.new(reading: Reading, runs_on: Bool) -> PhraseWord {
  PhraseWord { reading, runs_on, outline: words.outline_of(reading.bare) }
}

pub data Phrase { words: List<PhraseWord> }

// The text has the phrase's words from `start` on, however they're marked or divided.
pub spec fn Phrase.has_words_at(self, tokens: [Token], start: Int) -> Bool {
  0 <= start <= tokens.size - @words.size
    and every at, part in @words { tokens[start + at].word.outline == part.outline }
}

// Positions in the list of phrases. Each beginning of a phrase is a key too, which tells a search
// whether to read on.
type Index = Map<Text, List<Size>>

spec fn key_of(words: [PhraseWord]) -> [u8] { words.flat_map(word => word.outline.bytes + " ") }

spec fn look_up(index: Index, key: [u8]) -> List<Size>? {
  if key.size <= Size.max_items() and is_utf8(key) { index.get(key) } else { none }
}

spec fn leads_to(index: Index, phrase: Phrase, id: Int) -> Bool {
  phrase.words.size > 0
    and (every count in 1..=phrase.words.size {
      look_up(index, key_of(phrase.words[..count])) is not none
    })
    and look_up(index, key_of(phrase.words)) is some(ids)
    and ids.has(id)
}

pub type Phrases { pub readonly all: List<Phrase> = [], by_words: Index = Map() }
  claim every id, phrase in @all { leads_to(@by_words, phrase, id) }

pub fn Phrases.new() -> Phrases { Phrases {} }

pub fn Phrases.add(edit self, take phrase: Phrase) {
  require phrase.words.size > 0
  claim @all == old @all + [phrase]

  var key = ""
  for done, word in phrase.words {
    invariant key == key_of(phrase.words[..done])
    invariant every count in 1..=done {
      look_up(@by_words, key_of(phrase.words[..count])) is not none
    }

    invariant every id, earlier in @all { leads_to(@by_words, earlier, id) }

    key.add(word.outline)
    key.push(' ')
    _ = @by_words.get_or_insert(key, [])
  }

  @by_words.get_or_insert(key, []).push(@all.size)
  @all.push(phrase)
}

// Returns the positions in `all` of the phrases whose outlines begin at this token.
pub fn Phrases.beginning_at(self, tokens: [Token], start: Size) -> List<Size> {
  claim every id, phrase in @all {
    if phrase.has_words_at(tokens, start) { result.has(id) }
  }

  var found = List<Size>(), key = ""
  for last in start..tokens.size {
    invariant every id, phrase in @all {
      if phrase.has_words_at(tokens, start) {
        if phrase.words.size <= last - start {
          found.has(id)
        } else {
          key == key_of(phrase.words[..last - start])
        }
      }
    }

    key.add(tokens[last].word.outline)
    key.push(' ')
    prove every phrase in @all {
      if phrase.has_words_at(tokens, start) and phrase.words.size > last - start {
        key == key_of(phrase.words[..last - start + 1]) and @by_words.has(key)
      }
    }

    found.extend(@by_words.get(key) else break)
  }

  found
}
