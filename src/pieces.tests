// Whole runs on texts in which a printer or an editor has split a word.
import ./review { Outcome, review }
import ./word_list { WordList }

const list_text = """
  style: macron
  [words]
  tā
  ngā
  tika
  tikanga
  tangata
  tāngata
  [phrases]
  ngā tāngata
  tangata tika
  """

fn run(text: Str, last_sheet: Str = "") -> Outcome {
  review(text, last_sheet, WordList.parse(list_text), :macron)
}

test "a piece of an approved word isn't respelled as a word of its own" {
  text = each("ta-[nga]ta", "[ta]-\nngata", "tika- nga", "tika-\n\n[12]\n\nnga")
  expect run(text).text == text
}

test "a piece of an approved word makes no phrase" {
  expect run("tika-[nga tangata]").text.ends_with(" tangata]")
}
