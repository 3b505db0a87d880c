// The slow model of model.tests, for texts with hyphens anywhere in their words. It works a letter
// at a time, tries every way to keep or drop each hyphen, and shares no code with a run. Its words
// have the letters k, a, ā, o and ō, with ~ for a break and - for any other hyphen.
import random { Rng }
import ./document { Document }
import ./helpers { pick }
import ./passages
import ./review { review }
import ./vowels { Style }
import ./word_list { WordList }

fn plain(text: Str) -> Text { text.replace("ā", "a").replace("ō", "o") }

fn bare(word: Str) -> Text {
  var short = plain(word)
  for _ in 0..word.size { short = short.replace("aa", "a").replace("oo", "o") }
  short
}

// Returns the word with each choice of its hyphens left out. Only those in `optional` may be.
fn closings(word: Str, optional: Str) -> List<Text> {
  var found: List<Text> = [""]
  for c in word.chars {
    kept = found.map(start => "{start}{c}".replace("~", "-"))
    found = if optional.contains("{c}") { kept + found } else { kept }
  }

  found
}

// Returns each way that the word could be a writing of the reading, with macrons in place of the
// writer's marks. A long vowel that lies on both sides of a hyphen is a !.
fn spellings(word: Str, reading: Str, optional: Str) -> List<Text> {
  if word.is_empty() {
    return if reading.is_empty() { [""] } else { [] }
  }

  // Each is what's written, what's read, and what's spelled.
  var steps: List<(Text, Text, Text)> = [("-", "-", "-"), ("~", "-", "~")]
  for c in "kaāoō".chars { steps.push(("{c}", "{c}", "{c}")) }
  for hyphen in optional.chars { steps.push(("{hyphen}", "", "{hyphen}")) }
  for (short, long) in [("a", "ā"), ("o", "ō")] {
    steps.extend([(short, long, long), (short + short, long, long)])
    for hyphen in optional.chars { steps.push(("{short}{hyphen}{short}", long, "!")) }
  }

  steps.flat_map(((written, said, spelled)) => {
    if not word.starts_with(written) or not reading.starts_with(said) { return [] }
    spellings(word[written.size..], reading[said.size..], optional).map(rest => spelled + rest)
  })
}

data Fit { reading: Text, usable: List<Text>, is_compound: Bool }

data Office {
  approved: List<Text>,
  starred: List<Text> = [],
  phrases: List<List<Text>>,
  style: Style,
}

fn Office.styled(self, word: Str) -> Text {
  if @style is :macron { word } else { word.replace("ā", "aa").replace("ō", "oo") }
}

fn Office.found(self, word: Str, optional: Str) -> List<Text> {
  bares = closings(word, optional).map(each => bare(each))
  @approved.filter(reading => bares.has(bare(reading)))
}

fn Office.compounds(self, word: Str) -> List<Text> {
  var found = List<Text>()
  for at, c in word.bytes {
    if c is not '-' | '~' { continue }
    rests = @found(word[at + 1..], "-~") + @compounds(word[at + 1..])
    for first in @found(word[..at], "-~") { found.append(rests.map(rest => "{first}-{rest}")) }
  }

  found
}

// Returns the readings that the writer's marks allow.
fn Office.fits(self, word: Str) -> List<Fit> {
  optional = if @found(word, "~").is_empty() { "-~" } else { "~" }
  var readings = @found(word, optional)
  if optional != "~" and word.count("-") + word.count("~") <= 5 {
    for reading in @compounds(word) { readings.push_unique(reading) }
  }

  readings.filter_map(reading => {
    all = spellings(word, reading, optional)
    if all.is_empty() { return none }
    usable = all.filter(each => not each.contains("!"))
    some(Fit { reading, usable, is_compound: not @approved.has(reading) })
  })
}

data Item { word: Text, fits: List<Fit>, answer: Fit? = none, is_kept: Bool = false }

fn Item.allows(self, reading: Str) -> Bool {
  if @answer is some(fit) { return fit.reading == reading }
  has_choice = @fits.any(fit => not fit.usable.is_empty())
  not (@is_kept and has_choice) and @fits.any(fit => fit.reading == reading)
}

// Returns what each phrase over the word at `at` reads it as, and where that phrase lies.
fn Office.votes(self, items: [Item], at: Int) -> List<(Text, Int, Int)> {
  var found = List<(Text, Int, Int)>()
  for phrase in @phrases {
    for start in max(at + 1 - phrase.size, 0)..=min(at, items.size - phrase.size) {
      if every index, reading in phrase { items[start + index].allows(reading) } {
        found.push((phrase[at - start], start, start + phrase.size))
      }
    }
  }

  found
}

fn Office.is_disputed(self, items: [Item], at: Int) -> Bool {
  Set.of(@votes(items, at).map(vote => vote.0)).size > 1
}

// Returns none if a speaker should be asked.
fn Office.expected(self, items: [Item], at: Size) -> Text? {
  Item { word, fits, answer, is_kept } = items[at]
  if is_kept { return word }
  if answer is some(fit) { return @styled(fit.usable[0]) }
  if not fits.is_empty() and fits.all(fit => fit.usable.any(each => @styled(each) == word)) {
    return word
  }

  if @is_disputed(items, at) { return none }
  votes = @votes(items, at)
  usual = fits.filter(fit => @starred.has(fit.reading))
  if votes.is_empty()
      and fits.all(fit => not fit.is_compound and not fit.usable.is_empty())
      and not usual.is_empty()
      and usual.all(fit => fit.usable.any(each => @styled(each) == word)) {
    return word
  }

  is_settled =
    votes.any(((_, start, end)) => every other in start..end { not @is_disputed(items, other) })
  chosen =
    try fits.first_where(fit => not fit.is_compound and votes.all(vote => vote.0 == fit.reading))
  revised = @styled(try chosen.usable.first())

  for fit in fits + @fits(revised) {
    if fit.is_compound and fit.usable.any(each => @styled(each) == revised) { continue }
    earlier = try fits.first_where(each => each.reading == fit.reading)
    if not is_settled and earlier.usable != chosen.usable { return none }
  }

  revised
}

// Returns the choices that the sheet gives for each blank, by its label.
fn choices_on(sheet: Str) -> Map<Text, List<Text>> {
  var found = Map<Text, List<Text>>(), choices = List<Text>()
  for line in sheet.lines() {
    if line.strip_prefix("# Choices: ") is some(offered) {
      choices = offered.split(',').map(choice => "{choice.trim()}").sorted()
    }

    if line.strip_prefix("answer ")?.strip_suffix(":") is some(label) { found[label] = choices }
  }

  found
}

fn Office.list(self) -> WordList {
  phrases = @phrases.map(phrase => phrase.join(" ")).join("\n")
  words = (@starred.map(reading => "{reading}*") + @approved).join("\n")
  WordList.parse("style: macron\n[words]\n{words}\n[phrases]\n{phrases}")
}

// A speaker who had no choice has said nothing, so the text and the other questions stay as they
// were. This goes by the sheet, and not by the model.
fn keep_where_forced(office: Office, items: [Item], line_end: Str) {
  text = items.map(item => item.word).join(" ").replace("~", line_end)
  first = review(text, "", office.list(), office.style)
  var saved = "# Macron review\n", others = choices_on(first.sheet)
  for label, choices in choices_on(first.sheet) {
    if choices != ["keep"] { continue }
    saved.add("answer {label}: keep\n")
    _ = others.swap_remove(label)
  }

  answered = review(text, saved, office.list(), office.style)
  expect answered.text == first.text and choices_on(answered.sheet) == others
}

fn compare(office: Office, items: [Item], line_end: Str) {
  text = items.map(item => item.word).join(" ").replace("~", line_end)
  labels = passages.labels(Document(text).tokens)
  var saved = "# Macron review\n"
  for at, item in items {
    saved.add(
      "answer {labels[at]}: {item.answer?.reading else if item.is_kept { "keep" } else { "" }}\n"
    )
  }

  outcome = review(text, saved, office.list(), office.style)
  asked = choices_on(outcome.sheet)
  var revised = List<Text>()
  for at, item in items {
    expected = office.expected(items, at)
    revised.push(expected else item.word)
    expect asked.has(labels[at]) == (expected is none)
    if expected is none and not item.fits.is_empty() {
      choices = item.fits.filter(fit => not fit.usable.is_empty()).map(fit => fit.reading)
      expect asked.get(labels[at]) == (choices + ["keep"]).sorted()
    }
  }

  expect outcome.text == revised.join(" ").replace("~", line_end)
    and outcome.uncertain == asked.size
}

fn with_any_lengths(edit rng: Rng, word: Str) -> Text {
  plain(word)
    .char_list()
    .map(c => match c {
      'a' => pick(edit rng, ["a", "ā"])
      'o' => pick(edit rng, ["o", "ō"])
      else => "{c}"
    })
    .join("")
}

const stems = "a o ka ko kaa ako kao koka kaka kaako ka-ko ka-a ka-ako ko-ka a-ko oko koo"

fn draw_office(edit rng: Rng) -> Office {
  var office = Office { approved: [], phrases: [], style: pick(edit rng, Style.all) }
  for _ in 0..8 {
    stem = pick(edit rng, stems.words().list())
    for _ in 0..=rng.below(2) {
      office.approved.push_unique(with_any_lengths(edit rng, stem))
    }
  }

  for _ in 0..rng.below(8) {
    office.phrases.push(List.filled_by(2, _ => pick(edit rng, office.approved)))
  }

  office
}

// Marks each long vowel in any way, and puts hyphens between any of the letters.
fn draw_item(edit rng: Rng, office: Office, reading: Str) -> Item {
  var word = ""
  for sound in reading.chars {
    short = plain("{sound}")
    written = if short == "{sound}" {
      short
    } else {
      pick(edit rng, [short, short + short, "{sound}"])
    }

    for c in written.chars {
      is_inside = not word.is_empty() and not word.ends_with("-") and not word.ends_with("~")
      if c == '-' or (is_inside and rng.below(4) == 0) { word.add(pick(edit rng, ["-", "~"])) }
      if c != '-' { word.push_char(c) }
    }
  }

  var item = Item { word, fits: office.fits(word), is_kept: rng.below(16) == 0 }
  choices = item.fits.filter(fit => fit.usable.size == 1)
  if not item.is_kept and not choices.is_empty() and rng.below(6) == 0 {
    item.answer = pick(edit rng, choices)
  }

  item
}

test "texts with divided words match the model" (seed: u64) {
  var rng = random.new(seed)
  for _ in 0..5 {
    var office = draw_office(edit rng)
    var readings = List<Text>()
    for _ in 0..5 {
      match rng.below(3) {
        0 if not office.phrases.is_empty() => readings.extend(pick(edit rng, office.phrases))
        1 => readings.push(
          List.filled_by(2 + rng.below(2), _ => pick(edit rng, office.approved)).join("-")
        )
        else => readings.push(pick(edit rng, office.approved))
      }
    }

    items = readings.map(reading => draw_item(edit rng, office, reading))
    line_end = pick(edit rng, ["-\n", "\u{2010} \r\n ", "\u{ad}"])
    compare(office, items, line_end)

    for _ in 0..8 {
      reading = pick(edit rng, office.approved)
      if office.starred.all(other => bare(other) != bare(reading)) { office.starred.push(reading) }
    }

    compare(office, items, line_end)
  }
}

test "phrases whose long vowels are cut match the model, and a forced answer changes nothing" (
  seed: u64,
) {
  var rng = random.new(seed), office = draw_office(edit rng), items = List<Item>()
  for phrase in office.phrases {
    for reading in phrase {
      word = if rng.below(2) == 0 {
        plain(reading)
      } else {
        reading.replace("ā", "a~a").replace("ō", "o-o")
      }

      items.push(Item { word, fits: office.fits(word), is_kept: rng.below(3) == 0 })
    }
  }

  compare(office, items, "-\n")
  keep_where_forced(office, items, "-\n")

  for reading in office.approved {
    if office.starred.all(other => bare(other) != bare(reading)) { office.starred.push(reading) }
  }

  compare(office, items, "-\n")
  keep_where_forced(office, items, "-\n")
}
