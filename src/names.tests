// Whole runs on texts that have protected names in them.
import unicode
import ./document { Document }
import ./helpers { doubts, filled, office_list, results, run, summary }
import ./quotations { Quotations }
import ./vowels { Style }

const approved = """
  style: macron
  [words]
  a
  he
  i
  iwi
  ka
  kai
  ki
  ko
  mai
  tae
  te
  ngā
  Ngāti
  kōrero
  rangatira
  whānau
  keke
  kēkē
  """

const office_names = """
  Ngati Raukawa
  Ngati Toa
  Ngāti Māhanga
  Te Whanau-a-Apanui
  Ko te kai a te rangatira he korero
  """

fn protecting(names: Str) -> Text { "{approved}\n[protected]\n{names}" }

const list_text = protecting(office_names)

fn expect_settled(text: Str, expected: Str, names: Str = office_names, style: Style = :macron) {
  outcome = run(protecting(names), text, "", style)
  expect outcome.text == expected and outcome.uncertain == 0
}

const tane_list = protecting("""
  Tane  # a comment
  Te Maaka-Korero = a note
  nga maori katoa
  [words]
  tāne
  māka
  Māori
  """)

test "protected names and passages stay as written, however their vowels are marked" {
  text = each("Tane", "Taane", "TÄNE", "te Maka\nKorero", "Nga Maaori katoa")
  expect run(tane_list, text, style: each(Style.all)).text == text
    and doubts(run(tane_list, text)).is_empty()
}

test "a name doesn't protect the common word" {
  expect run(tane_list, "tane, te maaka korero, Maaka").text == "tāne, te māka kōrero, Māka"
}

test "a name is protected where a word is broken" {
  expect_settled(
    "Ka tae mai a Ngati Rau-\nkawa ki te korero.\n",
    "Ka tae mai a Ngati Rau-\nkawa ki te kōrero.\n",
  )

  expect_settled(
    "Ko te kai a te ranga-\r\n  tira he korero. Ka korero nga iwi.\r\n",
    "Ko te kai a te ranga-\r\n  tira he korero. Ka kōrero ngā iwi.\r\n",
  )

  names = "Ngati [Rau]kawa, Ngati Rau\u{ad}kawa, NGATI RAU-KAWA, Ngäti Ma-\nahanga"
  expect_settled("{names}, nga iwi.\n", "{names}, ngaa iwi.\n", style: :double)
}

test "a name is protected where something is attached to it" {
  rest = "Ka tae mai a Ngati Toa1 ki a Ngati Toa-rangatira.\nKo Ngati Toa.Ka"
  expect_settled(
    "Ngati Toa's korero, Ngati Toa’s whanau.\n{rest} korero.\n",
    "Ngati Toa's kōrero, Ngati Toa’s whānau.\n{rest} kōrero.\n",
  )
}

test "hyphens and spaces stand for each other between a name's words" {
  names = "Te Whanau a-Apanui, Te Whanau a Apa-\nnui, Te-Whanau a Apanui, Ngati-Toa"
  expect_settled("{names}, nga whanau.\n", "{names}, ngā whānau.\n")
}

test "a name has to be there in whole words, with one of its capitals" {
  outcome = run(
    list_text,
    "Ngati Toanga, Ngati Rau-\nmati, Ngati Rau kawa, ngati rau-\nkawa, nga ko-\nrero.\n",
  )
  expect outcome.text
    == "Ngāti Toanga, Ngāti Rau-\nmati, Ngāti Rau kawa, ngāti rau-\nkawa, ngā kō-\nrero.\n"
  expect outcome.uncertain == 5
}

test "a name is protected where brackets, digits and breaks come together" {
  text = each(
    "Ngati Rau-\n[kawa]",
    "Ngati [Rau-]\nkawa",
    "Ngati Rau[12]kawa",
    "Ngati1 Ma[a]hanga2",
    "nga-[Ngati Toa]-whanau",
    "[Ngati Toa].Korero",
    "nga-Ngati toa",
    "Ngati.Toa",
    "Ngati Toaʼs",
    "Ngati Maaha]-[\u{304}]-[\u{323}nga",
    "Ngati Ma[¨]-\nhanga",
  )

  expect_settled("{text} nga", "{text} ngā")
  expect_settled("1W]-\n[’]-\n[atua1840", "1W]-\n[’]-\n[atua1840", "W'atua")
  expect_settled("1840whäna]¨]\u{2010}\r]u", "1840whäna]¨]\u{2010}\r]u", "whanau")
}

test "a dash, an ellipsis, a space or a blank line joins nothing to a name" {
  gap = each("--", "--\n", "—", "...", ". ", ".\n", " -\n", "[1] ", "/")
  expect_settled("nga{gap}Ngati Toa{gap}korero", "ngā{gap}Ngati Toa{gap}kōrero")
  expect run(list_text, "Ngati Rau{gap}kawa").text == "Ngāti Rau{gap}kawa"
}

test "a hyphen before a space or a page's number joins nothing to a name, but raises a question" {
  gap = each("- ", "-\n\n", "-1\n")
  outcome = run(list_text, "nga{gap}Ngati Toa{gap}korero")
  expect outcome.text == "nga{gap}Ngati Toa{gap}korero" and outcome.uncertain == 2
  expect_settled("Ngati Rau{gap}kawa", "Ngati Rau{gap}kawa")
}

test "only the first letter of a name's word counts as its capital" {
  text = each("Nga-ngati toa", "ngati rau-Kawa", "ngati toa.Ka", "ngati [r]Aukawa")
  expect results(run(list_text, text)) == results(run(approved, text))
}

test "a listed name's own digits, dots, apostrophes and marks have to be there" {
  (name, printed, other) = each(
    ("Ngati Okahu2", "Ngati O-kahu[2]", "Ngati Okahu"),
    ("Ngati H.M", "Ngati H.[M]", "Ngati HM"),
    ("Ngati W'atua", "Ngati W’-\natua", "Ngati W atua"),
    ("Ngati Ḵáta", "Ngati Ḵ-áta", "Ngati Káta"),
  )

  expect_settled(printed, printed, name)
  expect results(run(protecting(name), other)) == results(run(approved, other))
}

test "the accents on a listed name's vowels don't have to be in the text" {
  text = each("Ngati M-áta", "Ngati Ma-áta", "Ngati Mata")
  expect_settled(text, text, "Ngati Máta")
}

test "names that overlap are all protected, and a false start hides none" {
  names = "Ngati Toa\nToa Whanau\nnga nga korero"
  expect_settled("Ngati Ngati-\nToa Whanau", "Ngāti Ngati-\nToa Whanau", names)
  expect_settled("nga nga n-ga korero", "ngā nga n-ga korero", names)
}

test "a character that can't be seen doesn't hide a name, in the text or in the list" {
  text = "Ngati Rau{each("\u{200b}", "\u{ad}-\n", "-\n\u{feff}")}kawa"
  expect_settled(text, text)
  expect_settled("Ngati Raukawa", "Ngati Raukawa", "Ngati Rau{each("\u{ad}", "\u{200b}")}kawa")
}

test "a name may be broken over a page's end, or a word processor's line end" {
  text = "Ngati Rau-{each("\u{c}", "\u{2028}")}kawa"
  expect_settled(text, text)
}

test "names that were pasted into the list with other line ends are each protected" {
  expect_settled("Ngati Toa", "Ngati Toa", "Ngati Raukawa\rNgati Toa")
}

test "a name with a spoiled mark stays as written, and other such words are still unlisted" {
  names = "Ngati Ma¨hanga, Ngati Mâhanga, Ngati Ma¯hanga."
  outcome = run(office_list, "{names} Ngati Mâori kôrero.\n")
  expect outcome.text == "{names} Ngāti Mâori kôrero.\n" and outcome.uncertain == 2
}

test "a name stays as written where a page's end interrupts one of its words" {
  names = "Ngati Rau-\n\nkawa, Ngati Rau-\n12\nkawa, Ngati Rau-\r\n\r\n[12]\r\n\r\nkawa, Ngati Rau- kawa, Ngati Rau¬\nkawa, Nga-\n\n13\n\nti Ma¬\nahanga."
  expect summary(run(office_list, "{names} Ka korero.\n")) == ("{names} Ka kōrero.\n", 1, 0)
}

test "letters at a page's end hide a name, and no other word is put together across one" {
  outcome = run(
    office_list,
    "Ngati Rau kawa. Ngati Rau-\nTE MAORI\nkawa. Ngati Rau-\n\nmati. Ka ko-\n\nrero nga/korero.\n",
  )
  expect summary(outcome)
    == (
      "Ngāti Rau kawa. Ngāti Rau-\nTE MĀORI\nkawa. Ngāti Rau-\n\nmati. Ka ko-\n\nrero ngā/kōrero.\n",
      6,
      8,
    )
}

// The tests below draw a name, and then print it in any of the ways that it may be found in a text.

table NameWord | listed: Str | written: Str {
  ngati        | "Ngāti"     | "Ngati"
  mahanga      | "Māhanga"   | "Maahanga"
  whanau       | "whanau"    | "whänau"
  korero       | "korero"    | "KOORERO"
  a            | "a"         | "a"
  apanui       | "Apanui"    | "Apanui"
  watua        | "W'atua"    | "W’atua"
}

table Hyphen   | text: Str {
  plain        | "-"
  typeset      | "\u{2010}"
  non_breaking | "\u{2011}"
  soft         | "\u{ad}"
}

table LineEnd | text: Str {
  same_line   | ""
  unix        | "\n"
  windows     | " \r\n  "
  old_mac     | "\r"
}

table Bracket | text: Str {
  absent      | ""
  opening     | "["
  closing     | "]"
}

table Digits | text: Str {
  absent     | ""
  footnote   | "1"
  year       | "1840"
}

table Filler     | text: Str {
  space          | " "
  tab            | "\t"
  no_break_space | "\u{a0}"
  unix           | "\n"
  windows        | "\r\n"
  page_end       | "\u{c}"
  number         | "12"
  opening        | "["
  closing        | "]"
}

type Fillers = List<Filler> where it.size <= 6

// It has a scan's ¬ if it has no hyphen.
data PageEnd { hyphen: Hyphen?, fillers: Fillers }

type Link = direct | hyphen(Hyphen, LineEnd) | page_end(PageEnd)

// What lies between two letters of a word.
data Interruption { before: Bracket, link: Link, after: Bracket }

type Joiner = apostrophe | curly_apostrophe | dot | bracket | hyphen(Hyphen, LineEnd)
data Attachment { before: Bracket, joiner: Joiner, after: Bracket }

type Separator = space | hyphen(Hyphen, LineEnd)

data PrintedWord {
  word: NameWord,
  listed_after: Hyphen?,  // The list has a space before the word if this is none.
  printed_after: Separator,
  digits: (Digits, Digits),
  interruptions: [Interruption?; 7],  // One for each letter after the first.
}

type PrintedWords = List<PrintedWord> where 1 <= it.size <= 4
type Attachments = List<Attachment> where it.size <= 2
data Printing { prefixes: Attachments, words: PrintedWords, suffixes: Attachments }

fn PageEnd.text(self) -> Text {
  (@hyphen?.text else "¬") + @fillers.map(filler => filler.text).join("")
}

fn Interruption.text(self) -> Text {
  link: Text = match @link {
    :direct => ""
    :hyphen(hyphen, end) => hyphen.text + end.text
    :page_end(page_end) => page_end.text()
  }

  "{@before.text}{link}{@after.text}"
}

fn Attachment.text(self) -> Text {
  joiner: Text = match @joiner {
    :apostrophe => "'"
    :curly_apostrophe => "’"
    :dot => "."
    :bracket => "["
    :hyphen(hyphen, end) => hyphen.text + end.text
  }

  "{@before.text}{joiner}{@after.text}"
}

fn Printing.listed(self) -> Text {
  var name = ""
  for at, part in @words {
    if at > 0 { name.add(part.listed_after?.text else " ") }
    name.add(part.word.listed)
  }

  name
}

fn has_letter(chars: [Char]) -> Bool { chars.any(c => unicode.is_letter(c)) }

// `spellings` has one for each word.
fn Printing.text(self, spellings: [Text]) -> Text {
  var text = @prefixes.map(prefix => "nga{prefix.text()}").join("")
  for at, part in @words {
    if at > 0 {
      text.add(
        if part.printed_after is :hyphen(hyphen, end) { hyphen.text + end.text } else { " " }
      )
    }

    text.add(part.digits.0.text)
    chars = spellings[at].char_list()
    for index, letter in chars {
      if part.interruptions.get(index - 1) is some(some(inside)) {
        // A page's end is only inside the word if it has a letter on each side, and not just an
        // accent.
        is_inside = has_letter(chars[..index]) and has_letter(chars[index..])
        if is_inside or inside.link is not :page_end(_) { text.add(inside.text()) }
      }

      text.push_char(letter)
    }

    text.add(part.digits.1.text)
  }

  text + @suffixes.map(suffix => "{suffix.text()}keke").join("")
}

fn Printing.spellings(self) -> List<Text> { @words.map(part => "{part.word.written}") }

test "however a name is printed, it stays as written and the words around it are revised" (
  printing: Printing,
  style: Style,
) {
  name = printing.text(printing.spellings())
  revised = if style is :macron { "ngā" } else { "ngaa" }

  // Beside a bracket or a hyphen, an apostrophe can open a quotation, which lasts until the blank
  // line, or close one, which then began with the paragraph.
  text = "nga {name}\n\nnga"
  first = if Quotations(text).has_char(0) { "nga" } else { revised }
  expect_settled(text, "{first} {name}\n\n{revised}", printing.listed(), style)
}

test "a page's end joins no other word to a name" (before: PageEnd, after: PageEnd) {
  // These would be joined to it by a single line's end.
  (first, last) = ("nga{before.text()}\n\n", "{after.text()}\n\n{each("", "12", "[12]")}korero")
  (outcome, unprotected) =
    (run(list_text, "{first}Ngati Toa{last}"), run(list_text, "{first}ka ka{last}"))
  expect outcome.text == unprotected.text.replace("ka ka", "Ngati Toa")
  expect outcome.uncertain == unprotected.uncertain
}

test "a ¬ between a name's last letter and a stray accent joins no other word to the name" {
  accent = each("¨", "\u{302}")
  expect_settled("Ngati Toa¬{accent}[.]korero", "Ngati Toa¬{accent}[.]kōrero")
}

table Unseen       | char: Char {
  zero_width_space | '\u{200b}'
  non_joiner       | '\u{200c}'
  direction_mark   | '\u{200e}'
  word_joiner      | '\u{2060}'
  byte_order_mark  | '\u{feff}'
  soft_hyphen      | '\u{ad}'
}

// Puts each character before the one at its position, but not inside a CR LF.
fn sprinkled(text: Str, unseen: [(Size, Unseen)]) -> Text {
  var chars = text.char_list()
  for (position, each) in unseen {
    at = position % chars.size
    if chars.get(at - 1) != '\r' or chars[at] != '\n' { chars.insert(at, each.char) }
  }

  Text.from_chars(chars)
}

test "a name stays as written, whatever can't be seen in the text or the list" (
  printing: Printing,
  in_text: List<(Size, Unseen)>,
  in_list: List<(Size, Unseen)>,
) {
  text = sprinkled(printing.text(printing.spellings()), in_text)
  listed = printing.listed().replace("\u{ad}", "-")  // What divides its words can be seen.
  expect_settled(text, text, sprinkled(listed, in_list))
}

test "what can't be seen neither hides a reading, nor makes or breaks a phrase" (
  unseen: List<(Size, Unseen)>,
) {
  (gap, expected) = each(("  ", "kēkē"), (" , ", "kekē"))
  phrases = "kekē\n[phrases]\nte kēkē\nte, kekē"
  text = "te{sprinkled(gap, unseen)}"

  // A soft hyphen before spaces splits a word, as any hyphen does.
  is_split = text.char_list().filter(c => c is ' ' | ',' | '\u{ad}') == ['\u{ad}', ' ', ' ']
  expect run(approved, "{text}keke", more: phrases).text
    == text + if is_split { "keke" } else { expected }

  list = "style: macron\n[words]\nkēkē\n{sprinkled("keke = cake", unseen)}"
  expect run(list, "keke").text == "keke"
}

table Spoil     | before: Str | after: Str {
  circumflex    | ""          | "\u{302}"
  acute         | ""          | "\u{301}"
  grave         | ""          | "\u{300}"
  tilde         | ""          | "\u{303}"
  overline      | ""          | "\u{305}"
  two_accents   | ""          | "\u{304}\u{323}"
  dots_after    | ""          | "¨"
  macron_after  | ""          | "¯"
  dots_before   | "¨"         | ""
  macron_before | "¯"         | ""
  all_at_once   | "¯"         | "\u{302}¨"
}

// One for each letter of a word. Only a vowel's is used.
type Spoils = [Spoil?; 8]

fn spoiled(word: Str, spoils: Spoils) -> Text {
  var text = ""
  for at, c in word.char_list() {
    spoil = if "aeiouāäAEO".char_list().has(c) { spoils[at % spoils.size] } else { none }
    text.add("{spoil?.before else ""}{c}{spoil?.after else ""}")
  }

  text
}

test "a name stays as written, whatever is on or beside its vowels in the text or the list" (
  printing: Printing,
  in_text: Spoils,
  in_list: Spoils,
  is_composed: Bool,
) {
  name = printing.text(printing.spellings().map(word => spoiled(word, in_text)))
  text = if is_composed { unicode.nfc(name) } else { name }
  expect_settled("{text}\n\nnga", "{text}\n\nngā", spoiled(printing.listed(), in_list))
}

test "a mark that's on no vowel makes another word, and a loose mark divides none" {
  other = each("¨Mahanga", "Mahan¯ga", "Mahañga", "M¨hanga", "Toa¨nga", "Toânga", "x¨Toa", "Tö")
  expect run(list_text, "Ngati {other}").text == "Ngāti {other}"
  expect run(protecting("Ngati {other}"), "Ngati Mahanga, Ngati Toa").text
    == "Ngāti Mahanga, Ngāti Toa"
}

type Flaw = letter_before | letter_after | letter_inside | space_inside | no_capitals

test "however it's printed, what isn't the name is treated as if no name were listed" (
  drawn: Printing,
  flaw: Flaw,
  pick: Size,
) {
  var printing = drawn, spellings = drawn.spellings()
  at = pick % spellings.size
  word = spellings[at]
  match flaw {
    :letter_before => spellings[at] = "X{word}"
    :letter_after => spellings[at] = "{word}x"
    :letter_inside => spellings[at] = "{word[..1]}x{word[1..]}"
    :space_inside => spellings[at] = "{word[..1]} {word[1..]}"
    :no_capitals => spellings = spellings.map(spelling => spelling.lower_ascii())
  }

  // An interruption beside the flaw would make it an attachment, or the indent of the next line.
  beside = if flaw is :letter_after { word.char_count() - 1 } else { 0 }
  if edit printing.words[at].interruptions.get(beside) is some(inside) { inside = none }

  // Another word's last vowel could stand in for "a", and a name in lower case matches any case.
  if printing.words[at].word is :a and flaw is not :no_capitals { return }
  if flaw is :no_capitals and printing.listed().words().all(each => each[0] is 'a'..='z') { return }

  text = printing.text(spellings)
  expect results(run(protecting(printing.listed()), text)) == results(run(approved, text))
}

test "any name is protected as it's listed, and in any case if no word begins with a capital" (
  picks: List<u8>,
) {
  pieces: List<Text> = [
    "nga",
    "Nga",
    "a",
    "ā",
    "á",
    "2",
    " ",
    ", ",
    "-",
    "\u{2010}",
    "\u{ad}",
    "'",
    "ʻ",
    ".",
    "[",
    "]",
    "@",
    "¨",
  ]
  name = "nga" + picks.map(pick => pieces[Int(pick) % pieces.size]).join("")
  for listed in [name, name.replace("-", " ")] {
    has_capital = Document(listed).tokens.any(token => token.word.starts_with_capital)
    text: Text = if has_capital { listed } else { listed.lower_ascii() }
    expect_settled(text, text, name)
  }
}

test "a name is protected in capitals, and the words beside it keep theirs" {
  list = "style: macron\n[words]\nko\nhe\ntāne\nngā\nMāori\nkatoa\nngā+ariki\n[protected]\nTāne = a note\nnga maori katoa\n"
  outcome = run(list, "Ko Tane, ko TAANE, he tane. NGA MAORI KATOA. Ko NgaaAriki.\n")
  expect outcome.text == "Ko Tane, ko TAANE, he tāne. NGA MAORI KATOA. Ko NgāAriki.\n"
  expect outcome.changed == 2 and outcome.uncertain == 0
}
