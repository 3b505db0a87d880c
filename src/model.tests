// Compares whole runs with a slow model, which works on strings and shares no code with them. The
// words are few and alike, so that readings, phrases and answers keep running into each other.
import ./document { Document }
import ./passages
import ./review { review }
import ./vowels { Style }
import ./word_list { WordList }

// A reading, its spelling in each style, and every way that a writer might put it.
table Said | listed: Str | macron: Str | double: Str | writings: Str {
  ka       | "ka"        | "ka"        | "ka"        | "ka"
  long_ka  | "kā"        | "kā"        | "kaa"       | "ka kā kä kaa"
  ka_a     | "ka+a"      | "kaa"       | "kaa"       | "kaa"
  ka_long  | "ka+ā"      | "kaā"       | "kaaa"      | "kaa kaā kaaa"
  te       | "te"        | "te"        | "te"        | "te"
  long_te  | "tē"        | "tē"        | "tee"       | "te tē tee"
}

table Written | text: Str {
  ka          | "ka"
  ka_macron   | "kā"
  ka_dots     | "kä"
  kaa         | "kaa"
  kaa_macron  | "kaā"
  kaaa        | "kaaa"
  te          | "te"
  te_macron   | "tē"
  tee         | "tee"
}

type Setting = plain | spaced | after_comma | quoted | kept | answered(Said)
data Item { written: Written, setting: Setting }
type Items = List<Item> where it.size <= 8
type Phrases = List<(Said, Said, Said?)> where it.size <= 8

data Office { approved: List<Said>, phrases: List<List<Said>>, style: Style }

fn Office.spelling(self, said: Said) -> Str {
  if @style is :macron { said.macron } else { said.double }
}

fn Office.readings(self, written: Str) -> List<Said> {
  @approved.filter(said => said.writings.words().has(written))
}

// Only an approved reading of the same word can be given as an answer.
fn Office.answer(self, item: Item) -> Said? {
  :answered(said) = item.setting else return none
  if @approved.has(said) and said.listed[0] == item.written.text[0] { said } else { none }
}

fn Office.phrase_fits(self, phrase: [Said], items: [Item]) -> Bool {
  every at, item in items {
    item.setting is not :quoted | :kept
      and (at == 0 or item.setting is not :after_comma)
      and if @answer(item) is some(said) {
        said == phrase[at]
      } else {
        @readings(item.written.text).has(phrase[at])
      }
  }
}

// Returns the word as it should be written, and whether a speaker should be asked about it.
fn Office.expected(self, items: [Item], at: Size) -> (Str, Bool) {
  written = items[at].written.text
  if items[at].setting is :quoted | :kept { return (written, false) }
  if @answer(items[at]) is some(said) { return (@spelling(said), false) }

  readings = @readings(written)
  if not readings.is_empty() and readings.all(said => @spelling(said) == written) {
    return (written, false)
  }

  var votes = List<Said>()
  for phrase in @phrases {
    for start in max(at + 1 - phrase.size, 0)..=min(at, items.size - phrase.size) {
      if @phrase_fits(phrase, items[start..start + phrase.size]) {
        votes.push_unique(phrase[at - start])
      }
    }
  }

  candidates = if votes.is_empty() { readings } else { votes }
  [only] = candidates else return (written, true)
  is_blurred = @readings(@spelling(only)).any(said => not readings.has(said))
  if is_blurred { (written, true) } else { (@spelling(only), false) }
}

fn Office.list_text(self) -> Text {
  phrases = @phrases.map(phrase => phrase.map(said => said.listed).join(" "))
  "style: macron\n[words]\n{@approved.map(said => said.listed).join("\n")}\n[phrases]\n{phrases.join("\n")}"
}

fn laid_out(word: Str, setting: Setting) -> Text {
  match setting {
    :spaced => "\n  {word}"
    :after_comma => ", {word}"
    :quoted => " “{word}”"
    :plain | :kept | :answered(_) => " {word}"
  }
}

fn Office.sheet(self, items: [Item], text: Str) -> Text {
  var sheet = "# Macron review\n"
  for at, label in passages.labels(Document(text).tokens) {
    if items[at].setting is :kept { sheet.add("answer {label}: keep\n") }
    if @answer(items[at]) is some(said) { sheet.add("answer {label}: {said.listed}\n") }
  }

  sheet
}

fn compare(office: Office, items: [Item]) {
  text = items.map(item => laid_out(item.written.text, item.setting)).join("")
  list = WordList.parse(office.list_text())
  first = review(text, office.sheet(items, text), list, office.style)

  var expected = "", uncertain = 0
  for at, item in items {
    (word, is_asked) = office.expected(items, at)
    expected.add(laid_out(word, item.setting))
    if is_asked { uncertain += 1 }
  }

  expect first.text == expected and first.uncertain == uncertain
  expect first.sheet.lines().count(line => line.starts_with("answer ") and line.ends_with(":"))
    == uncertain

  second = review(first.text, first.sheet, list, office.style)
  expect second.text == first.text and second.sheet == first.sheet and second.changed == 0
}

test "a run matches the model, and a second run changes nothing" (
  items: Items,
  is_approved: [Bool; 6],
  drawn: Phrases,
  style: Style,
) {
  approved = Said.all.filter(said => is_approved[Int(said)])
  var phrases = List<List<Said>>()
  for (first, second, third) in drawn {
    var phrase: List<Said> = [first, second]
    if third is some(said) { phrase.push(said) }
    if phrase.all(said => approved.has(said)) { phrases.push(phrase) }
  }

  compare(Office { approved, phrases, style }, items)
}

test "so does every text of three words, under phrases that overlap" {
  phrases: List<List<Said>> = [
    [:long_te, :long_ka],
    [:ka_a, :long_te],
    [:ka, :te],
    [:te, :ka_long, :long_te],
  ]
  office = Office { approved: copy Said.all, phrases, style: each(Style.all) }
  for a in Written.all {
    for b in Written.all {
      for c in Written.all {
        compare(office, [a, b, c].map(written => Item { written, setting: :plain }))
      }
    }
  }
}
