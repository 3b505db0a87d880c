// Whole runs on texts in which a printer or an editor has split a word.
import ./review { Outcome, review }
import ./word_list { WordList }

const list_text = """
  style: macron
  [words]
  tā
  ngā
  tika
  tikanga
  tangata
  tāngata
  [phrases]
  ngā tāngata
  tangata tika
  """

fn run(text: Str, last_sheet: Str = "") -> Outcome {
  review(text, last_sheet, WordList.parse(list_text), :macron)
}

test "a piece of an approved word isn't respelled as a word of its own" {
  text = each("ta-[nga]ta", "[ta]-\nngata", "tika- nga", "tika-\n\n[12]\n\nnga")
  expect run(text).text == text
}

test "a piece of an approved word makes no phrase" {
  expect run("tika-[nga tangata]").text.ends_with(" tangata]")
}

test "a piece that would have changed is put to a speaker" {
  sheet = run("tika- nga").sheet
  expect sheet.contains("== nga (1 place)\n# It may be only a piece")
  expect run("tika- nga", "{sheet.trim_end()} ngā").text == "tika- ngā"
}

const splits = "-|-\n|[|]|-[|]-|]-\n[|[12]|(|)|- |-\n\n|-\n12\n|-\n\n[12]\n\n|-\u{c}|¬\n|\u{ad}-\n|\u{200b}\u{200b}"

test "wherever an approved word is split, and by whatever, neither it nor a neighbor changes" (
  picks: [u8?; 6],
) {
  (word, marks) = (each("tangata", "tikanga"), splits.split('|').list())
  var text = "tangata "
  for at, letter in word.char_list() {
    if picks.get(at - 1) is some(some(pick)) { text.add(marks[Int(pick) % marks.size]) }
    text.push_char(letter)
  }

  text.add(" tangata")
  expect run(text).text == text
}

type Syllable = ta | nga | tika | koto
type Syllables = List<(u8, Syllable)> where it.size <= 4

test "whatever its pieces spell, they all stay, make no phrase, and are asked about unless right" (
  first: Syllable,
  rest: Syllables,
) {
  marks = "{splits}|].|]’".split('|').map(mark => "{mark}")
  word = rest.map(((pick, piece)) => marks[Int(pick) % marks.size] + piece.name).join("")

  text = "tangata {first.name}{word}-[{first.name} tangata"
  outcome = run("{text}, nga")
  expect outcome.text == "{text}, ngā"
  expect outcome.uncertain == Document(text).tokens.count(token => token.word.written != "tika")
}

test "words that are apart are each revised" {
  text = each("tika nga", "tika, nga", "tika—nga", "tika--nga", "tika - nga")
  expect run(text).text == text.replace("nga", "ngā").replace("ta", "tā")
}

test "a mark splits a word only if there's a piece on each side of it" {
  text = each("nga-[ta]", "nga- ta")
  expect run(text).text == text and run(text).uncertain == 2
  expect run("-[nga ta]-").text == "-[ngā tā]-"
}
