// The rules for a run: one vowel, written once or several times in a row. A run may stand for more
// than one spoken vowel where word parts join, so "aa" is either ā, or a and then a.

pub type Style =
  | macron  // Māori
  | double  // Maaori

pub type Length = short | long

// One letter of a run. Its mark is a macron or two dots.
pub type Sign = plain | marked

// How many beats (morae) the writing shows. A long vowel has two.
spec fn written_beats(signs: [Sign]) -> Int {
  signs.sum(sign => if sign is :marked { 2 } else { 1 })
}

spec fn spoken_beats(lengths: [Length]) -> Int {
  lengths.sum(length => if length is :long { 2 } else { 1 })
}

// A writer could have meant these spoken vowels. A short vowel is one plain letter. A long one is a
// marked letter, two plain letters, or one plain letter that nobody marked.
pub spec fn means(signs: [Sign], lengths: [Length]) -> Bool {
  decreases lengths.size

  last = lengths.last() else return signs.size == 0
  earlier = lengths[..lengths.size - 1]
  size = signs.size
  (size >= 1 and (last is :long or signs[size - 1] is :plain) and means(signs[..size - 1], earlier))
    or (size >= 2
      and last is :long
      and signs[size - 2] is :plain
      and signs[size - 1] is :plain
      and means(signs[..size - 2], earlier))
}

pub spec fn spelling(lengths: [Length], style: Style) -> [Sign] {
  claim result.size >= lengths.size

  last = lengths.last() else return []
  earlier = spelling(lengths[..lengths.size - 1], style)
  if last is :short { return earlier + [Sign.plain] }
  if style is :macron { earlier + [Sign.marked] } else { earlier + [Sign.plain, Sign.plain] }
}

pub proof fn spelling_reads_back(lengths: [Length], style: Style) {
  claim means(spelling(lengths, style), lengths)

  if lengths.size > 0 { spelling_reads_back(lengths[..lengths.size - 1], style) }
}

pub fn can_mean(signs: [Sign], lengths: [Length]) -> Bool {
  claim result == means(signs, lengths)

  // No length that the writer showed is lost, and no vowel is made up.
  claim if result {
    written_beats(signs) <= spoken_beats(lengths) and lengths.size <= signs.size
  }

  // `can_end[at]` says whether the first `at` letters can mean the vowels so far.
  var can_end = List.filled_by(signs.size + 1, at => at == 0)
  for done, length in lengths {
    invariant every at in 0..can_end.size { can_end[at] == means(signs[..at], lengths[..done]) }
    invariant every at in 0..can_end.size {
      if can_end[at] {
        written_beats(signs[..at]) <= spoken_beats(lengths[..done]) and done <= at
      }
    }

    can_end = List.filled_by(signs.size + 1, at => {
      as_one_letter = at >= 1 and can_end[at - 1] and (length is :long or signs[at - 1] is :plain)
      as_two_letters = at >= 2
        and can_end[at - 2]
        and length is :long
        and signs[at - 2] is :plain
        and signs[at - 1] is :plain
      as_one_letter or as_two_letters
    })
  }

  can_end[signs.size]
}

pub fn spell(lengths: [Length], style: Style) -> List<Sign> {
  claim result == spelling(lengths, style)

  // Every beat is shown. With macrons each vowel has its own letter, so that two which meet at a
  // join stay two.
  claim written_beats(result) == spoken_beats(lengths)
  claim if style is :macron {
    result.size == lengths.size
      and every at, length in lengths { (result[at] is :marked) == (length is :long) }
  }

  claim if style is :double {
    every sign in result { sign is :plain }
  }

  var signs = List<Sign>()
  for length in lengths {
    match (length, style) {
      (:short, _) => signs.push(:plain)
      (:long, :macron) => signs.push(:marked)
      (:long, :double) => signs.extend([:plain, :plain])
    }
  }

  signs
}

// Reads a run that shows all of its long vowels, as a word list's does. Returns none if doubled
// letters leave that unclear, since "aaa" may be either aā or āa.
pub fn lengths_shown(signs: [Sign], style: Style) -> List<Length>? {
  if style is :double and signs.size > 1 {
    return if signs is [:plain, :plain] { [:long] } else { none }
  }

  signs.map(sign => if sign is :marked { Length.long } else { Length.short })
}
