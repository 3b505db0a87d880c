// Whole runs on texts in which a printer or an editor has split a word.
import ./helpers { filled, office_list, run }

const list_text = """
  style: macron
  [words]
  tā
  ngā
  tika
  tikanga
  tangata
  tāngata
  [phrases]
  ngā tāngata
  tangata tika
  """

test "a piece of an approved word isn't respelled as a word of its own" {
  text = each("ta-[nga]ta", "[ta]-\nngata", "tika- nga", "tika-\n\n[12]\n\nnga")
  expect run(list_text, text).text == text
}

test "a piece of an approved word makes no phrase" {
  expect run(list_text, "tika-[nga tangata]").text.ends_with(" tangata]")
}

test "a piece that would have changed is put to a speaker" {
  sheet = run(list_text, "tika- nga").sheet
  expect sheet.contains("== nga (1 place)\n# It may be only a piece")
  expect run(list_text, "tika- nga", filled(sheet, ["ngā"])).text == "tika- ngā"
}

test "a piece of an unlisted word isn't respelled as a word of its own" {
  rest = "iwi. Ka [ta]-\nkoto, ka ta(ko)to, ka ta- koto, ka ta¬\nkoto.\n"
  outcome = run(office_list, "Ka ta-[ko]to nga {rest}", more: "ko")
  expect outcome.text == "Ka ta-[ko]to ngā {rest}" and outcome.changed == 1
}

test "two words that may be one go to a speaker, and two that are apart don't" {
  outcome = run(
    office_list,
    "nga korero, nga-[korero], nga (korero), nga—korero, nga--korero, [nga] korero[1]\n",
  )
  expect outcome.text
    == "ngā kōrero, nga-[korero], ngā (kōrero), ngā—kōrero, ngā--kōrero, [ngā] kōrero[1]\n"
  expect outcome.uncertain == 2
}

const splits = "-|-\n|[|]|-[|]-|]-\n[|[12]|(|)|- |-\n\n|-\n12\n|-\n\n[12]\n\n|-\u{c}|¬\n|\u{ad}-\n|\u{200b}\u{200b}"

test "wherever an approved word is split, and by whatever, neither it nor a neighbor changes" (
  picks: [u8?; 6],
) {
  (word, marks) = (each("tangata", "tikanga"), splits.split('|').list())
  var text = "tangata "
  for at, letter in word.char_list() {
    if picks.get(at - 1) is some(some(pick)) { text.add(marks[Int(pick) % marks.size]) }
    text.push_char(letter)
  }

  text.add(" tangata")
  expect run(list_text, text).text == text
}

type Syllable = ta | nga | tika | koto
type Syllables = List<(u8, Syllable)> where it.size <= 4

test "whatever a word's pieces spell, they stay, make no phrase, and are asked about unless right" (
  first: Syllable,
  rest: Syllables,
) {
  marks = "{splits}|].|]’".split('|').map(mark => "{mark}")
  word = rest.map(((pick, piece)) => marks[Int(pick) % marks.size] + piece.name).join("")

  text = "tangata {first.name}{word}-[{first.name} tangata"
  outcome = run(list_text, "{text}, nga")
  expect outcome.text == "{text}, ngā"
  expect outcome.uncertain == Document(text).tokens.count(token => token.word.written != "tika")
}

test "words that are apart are each revised" {
  text = each("tika nga", "tika, nga", "tika—nga", "tika--nga", "tika - nga")
  expect run(list_text, text).text == text.replace("nga", "ngā").replace("ta", "tā")
}

test "a mark splits a word only if there's a piece on each side of it" {
  text = each("nga-[ta]", "nga- ta")
  expect run(list_text, text).text == text and run(list_text, text).uncertain == 2
  expect run(list_text, "-[nga ta]-").text == "-[ngā tā]-"
}
