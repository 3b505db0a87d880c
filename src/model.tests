// Compares whole runs with a slow model, which works on strings and shares no code with them. The
// words are few and alike, so that readings, phrases and answers keep running into each other.
import random { Rng }
import ./document { Document }
import ./helpers { pick }
import ./passages
import ./review { review }
import ./vowels { Style }
import ./word_list { WordList }

// A syllable's reading, its spelling in each style, and every way that a writer might put it.
table Said | listed: Str | macron: Str | double: Str | writings: Str {
  ka       | "ka"        | "ka"        | "ka"        | "ka"
  long_ka  | "kā"        | "kā"        | "kaa"       | "ka kā kä ka\u{304} kaa"
  ka_a     | "ka+a"      | "kaa"       | "kaa"       | "kaa"
  ka_long  | "ka+ā"      | "kaā"       | "kaaa"      | "kaa kaā kaaa"
  te       | "te"        | "te"        | "te"        | "te"
  long_te  | "tē"        | "tē"        | "tee"       | "te tē tee"
  o        | "o"         | "o"         | "o"         | "o"
  long_o   | "ō"         | "ō"         | "oo"        | "o ō o\u{308} oo"
}

table Written | text: Str {
  ka          | "ka"
  ka_macron   | "kā"
  ka_dots     | "kä"
  kaa         | "kaa"
  kaa_macron  | "kaā"
  kaaa        | "kaaa"
  te          | "te"
  te_macron   | "tē"
  tee         | "tee"
}

// A word's reading has one for each syllable.
type Reading = List<Said>

type Case = lower | title | upper
type Setting = plain | spaced | after_comma | quoted | kept | answered(Reading)
data Item { syllables: List<Text>, case: Case = :lower, setting: Setting = :plain }
data NameWord { reading: Reading, is_capital: Bool }

data Office {
  approved: List<Reading>,
  starred: List<Reading> = [],
  phrases: List<List<Reading>>,
  names: List<List<NameWord>> = [],
  style: Style,
}

fn in_capitals(word: Str) -> Text {
  word.upper_ascii().replace("ā", "Ā").replace("ä", "Ä").replace("ē", "Ē").replace("ō", "Ō")
}

fn in_case(word: Str, case: Case) -> Text {
  first = word.char_list()[0].utf8_size()
  match case {
    :lower => word
    :title => in_capitals(word[..first]) + word[first..]
    :upper => in_capitals(word)
  }
}

fn listed(reading: [Said]) -> Text { reading.map(said => said.listed).join("") }

fn stem(syllable: Str) -> Str {
  if syllable[0] is 'k' | 't' { syllable[..1] } else { "o" }
}

fn Item.is_same_word(self, reading: [Said]) -> Bool {
  @syllables.map(syllable => stem(syllable)) == reading.map(said => stem(said.listed))
}

fn Item.is_one_letter(self) -> Bool { @syllables.join("") is "o" | "ō" | "o\u{308}" }

// Returns true if there's only space between this word and the one before it.
fn runs_on(items: [Item], at: Size) -> Bool {
  items[at].setting is not :quoted | :after_comma and items[at - 1].setting is not :quoted
}

// One capital letter is a word in capitals only beside a longer one.
fn case_at(items: [Item], at: Size) -> Case {
  if items[at].case is :lower or not items[at].is_one_letter() { return items[at].case }
  for beside in [at - 1, at + 1] {
    other = items.get(beside) else continue
    if other.case is :upper and not other.is_one_letter() and runs_on(items, max(at, beside)) {
      return :upper
    }
  }

  :title
}

fn Office.spelling(self, reading: [Said]) -> List<Text> {
  reading.map(said => if @style is :macron { "{said.macron}" } else { "{said.double}" })
}

fn Office.readings(self, syllables: [Text]) -> List<Reading> {
  @approved.filter(reading => {
    reading.size == syllables.size
      and every at, said in reading { said.writings.words().has(syllables[at]) }
  })
}

// Only an approved reading of the same word can be given as an answer.
fn Office.answer(self, item: Item) -> Reading? {
  :answered(reading) = item.setting else return none
  if @approved.has(reading) and item.is_same_word(reading) { reading } else { none }
}

fn Office.phrase_fits(self, phrase: [Reading], items: [Item]) -> Bool {
  every at, item in items {
    item.setting is not :kept
      and (at == 0 or runs_on(items, at))
      and if @answer(item) is some(reading) {
        reading == phrase[at]
      } else {
        @readings(item.syllables).has(phrase[at])
      }
  }
}

data Place { phrase: List<Reading>, start: Int }

// Returns the phrases that the word at `at` is in.
fn Office.places_over(self, items: [Item], at: Int) -> List<Place> {
  var places = List<Place>()
  for phrase in @phrases {
    for start in max(at + 1 - phrase.size, 0)..=min(at, items.size - phrase.size) {
      if @phrase_fits(phrase, items[start..start + phrase.size]) {
        places.push(Place { phrase, start })
      }
    }
  }

  places
}

fn Office.is_disputed(self, items: [Item], place: Place) -> Bool {
  any index, reading in place.phrase {
    at = place.start + index
    @places_over(items, at).any(other => other.phrase[at - other.start] != reading)
  }
}

fn name_fits(name: [NameWord], items: [Item]) -> Bool {
  keeps_capital = any at, word in name { word.is_capital and items[at].case is not :lower }
  (keeps_capital or name.all(word => not word.is_capital))
    and every at, word in name { items[at].is_same_word(word.reading) }
}

fn Office.is_in_name(self, items: [Item], at: Size) -> Bool {
  for name in @names {
    for start in max(at + 1 - name.size, 0)..=min(at, items.size - name.size) {
      if name_fits(name, items[start..start + name.size]) { return true }
    }
  }

  false
}

// Returns the syllables that the word should have, and whether a speaker should be asked about it.
fn Office.expected(self, items: [Item], at: Size) -> (List<Text>, Bool) {
  written = items[at].syllables
  if items[at].setting is :quoted | :kept or @is_in_name(items, at) { return (written, false) }
  if @answer(items[at]) is some(reading) { return (@spelling(reading), false) }

  readings = @readings(written)
  if not readings.is_empty() and readings.all(reading => @spelling(reading) == written) {
    return (written, false)
  }

  if @places_over(items, at).is_empty() and @starred.any(reading => @spelling(reading) == written) {
    return (written, false)
  }

  // A phrase counts only if no other reads any of its words differently.
  votes = @places_over(items, at)
    .filter(place => not @is_disputed(items, place))
    .map(place => place.phrase[at - place.start])
  candidates = if votes.is_empty() { readings[..] } else { votes[..1] }
  [only] = candidates else return (written, true)
  is_blurred = @readings(@spelling(only)).any(reading => not readings.has(reading))
  if is_blurred { (written, true) } else { (@spelling(only), false) }
}

fn NameWord.text(self) -> Text {
  in_case(listed(@reading), if @is_capital { :title } else { :lower })
}

// Does nothing if the word has a star already.
fn Office.star(edit self, reading: Reading) {
  word = Item { syllables: @spelling(reading) }
  if not @starred.any(other => word.is_same_word(other)) { @starred.push(reading) }
}

fn Office.list_text(self) -> Text {
  words = (
    @approved.map(reading => listed(reading)) + @starred.map(reading => "{listed(reading)} *")
  ).join("\n")
  phrases = @phrases.map(phrase => phrase.map(reading => listed(reading)).join(" ")).join("\n")
  names = @names.map(name => name.map(word => word.text()).join(" ")).join("\n")
  "style: macron\n[words]\n{words}\n[phrases]\n{phrases}\n[protected]\n{names}"
}

fn laid_out(syllables: [Text], case: Case, setting: Setting) -> Text {
  word = in_case(syllables.join(""), case)
  match setting {
    :spaced => "\n  {word}"
    :after_comma => ", {word}"
    :quoted => " “{word}”"
    :plain | :kept | :answered(_) => " {word}"
  }
}

fn compare(office: Office, items: [Item]) {
  text = items.map(item => laid_out(item.syllables, item.case, item.setting)).join("")
  var expected = "", questions = List<Text>(), replies = List<Text>()
  for at, label in passages.labels(Document(text).tokens) {
    (syllables, is_asked) = office.expected(items, at)
    expected.add(laid_out(syllables, case_at(items, at), items[at].setting))
    if is_asked { questions.push("answer {label}:") }
    if items[at].setting is :kept { replies.push("answer {label}: keep") }
    if office.answer(items[at]) is some(reading) {
      replies.push("answer {label}: {listed(reading)}")
    }
  }

  list = WordList.parse(office.list_text())
  first = review(text, "# Macron review\n{replies.join("\n")}", list, office.style)
  expect first.text == expected and first.uncertain == questions.size

  on_sheet = first.sheet.lines().filter(line => line.starts_with("answer ")).map(line => "{line}")
  expect on_sheet.sorted() == (questions + replies).sorted()

  second = review(first.text, first.sheet, list, office.style)
  expect second.text == first.text and second.sheet == first.sheet and second.changed == 0
}

type Items = List<(Written, Setting)> where it.size <= 8
type Phrases = List<(Said, Said, Said?)> where it.size <= 12

test "a run matches the model, and a second run changes nothing" (
  drawn_items: Items,
  is_approved: [Bool; 8],
  drawn: Phrases,
  stars: List<Said>,
  style: Style,
) {
  var approved = List<Reading>(), phrases = List<List<Reading>>(), items = List<Item>()
  for said in Said.all {
    if is_approved[Int(said)] { approved.push([said]) }
  }

  for (first, second, third) in drawn {
    var phrase: List<Reading> = [[first], [second]]
    if third is some(said) { phrase.push([said]) }
    if phrase.all(reading => approved.has(reading)) { phrases.push(phrase) }
  }

  for (written, setting) in drawn_items {
    var item = Item { syllables: [written.text], setting }
    if edit item.setting is :answered(reading) { reading.truncate(1) }
    items.push(item)
  }

  var office = Office { approved, phrases, style }
  compare(office, items)

  for said in stars {
    if is_approved[Int(said)] { office.star([said]) }
  }

  compare(office, items)
}

test "every text of three words matches the model, under phrases that overlap" {
  phrases: List<List<Reading>> = [
    [[:long_te], [:long_ka]],
    [[:ka_a], [:long_te]],
    [[:ka], [:te]],
    [[:te], [:ka_long], [:long_te]],
  ]
  approved = Said.all.map(said => List.filled(1, said))
  office = Office { approved, phrases, style: each(Style.all) }
  for a in Written.all {
    for b in Written.all {
      for c in Written.all {
        compare(office, [a, b, c].map(written => Item { syllables: [written.text] }))
      }
    }
  }
}

// Longer words would seldom meet by chance. So the test below draws a few words, gives each several
// readings, and makes the phrases, the names and the text out of those.

fn draw_word(edit rng: Rng) -> Reading {
  var word: Reading = [pick(edit rng, Said.all)]
  for _ in 0..rng.below(3) {
    next = pick(edit rng, Said.all)

    // Two of these in a row would be one run of vowels, and not two syllables.
    if next is not :o | :long_o or word[word.size - 1] is not :o | :long_o { word.push(next) }
  }

  word
}

fn draw_reading(edit rng: Rng, word: [Said]) -> Reading {
  word.map(
    said => pick(edit rng, Said.all.filter(other => stem(other.listed) == stem(said.listed)))
  )
}

fn draw_office(edit rng: Rng) -> Office {
  var office = Office { approved: [], phrases: [], style: pick(edit rng, Style.all) }
  for _ in 0..3 {
    word = draw_word(edit rng)
    for _ in 0..=rng.below(3) { office.approved.push_unique(draw_reading(edit rng, word)) }
  }

  for _ in 0..rng.below(6) {
    office.phrases.push(List.filled_by(2 + rng.below(2), _ => pick(edit rng, office.approved)))
  }

  for _ in 0..rng.below(3) {
    office.names.push(List.filled_by(1 + rng.below(3), _ => NameWord {
      reading: pick(edit rng, office.approved),
      is_capital: rng.below(3) > 0,
    }))
  }

  office
}

fn draw_item(edit rng: Rng, reading: [Said]) -> Item {
  Item {
    syllables: reading.map(said => pick(edit rng, said.writings.words().map(each => "{each}"))),
    case: pick(edit rng, Case.all),
    setting: match rng.below(16) {
      0 => :spaced
      1 => :after_comma
      2 => :quoted
      3 => :kept
      4..=6 => :answered(draw_reading(edit rng, reading))
      else => :plain
    },
  }
}

fn draw_text(edit rng: Rng, office: Office) -> List<Item> {
  var readings = List<Reading>()
  for _ in 0..6 {
    match rng.below(6) {
      0 | 1 if not office.phrases.is_empty() => readings.extend(pick(edit rng, office.phrases))
      2 if not office.names.is_empty() =>
        readings.extend(pick(edit rng, office.names).map(word => word.reading))
      3 => readings.push(draw_word(edit rng))
      else => readings.push(pick(edit rng, office.approved))
    }
  }

  readings.map(reading => draw_item(edit rng, reading))
}

test "texts with names, capitals and words of several syllables match the model" (seed: u64) {
  var rng = random.new(seed)
  for _ in 0..10 {
    var office = draw_office(edit rng)
    items = draw_text(edit rng, office)
    compare(office, items)

    for _ in 0..4 { office.star(pick(edit rng, office.approved)) }
    compare(office, items)
  }
}
