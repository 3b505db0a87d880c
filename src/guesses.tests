// Whole runs on the office's own examples of texts where a change would be a guess.
import ./document { Document }
import ./passages
import ./quotations { Warning }
import ./review { Outcome, review }
import ./vowels { Style }
import ./word_list { WordList }

const list_text = """
  style: macron
  [words]
  he
  i
  ī
  iwi
  ka
  ko
  mea
  tā
  tō
  ngā
  Ngāti
  kōrero
  Hōri
  Māori
  tangata
  tāngata
  keke
  kēkē
  nui
  [phrases]
  ngā tāngata
  tangata kēkē
  kēkē nui
  [protected]
  Ngati Toa
  Ngāti Māhanga
  """

fn run(text: Str, last_sheet: Str = "", style: Style = :macron) -> Outcome {
  review(text, last_sheet, WordList.parse(list_text), style)
}

test "a quotation whose single opening mark isn't recognized stays as written, with a warning" {
  outcome = run("Nga iwi: ’nga korero’ nga\n\nKa mea,' nga korero' nga\n\nKa mea‘nga korero’ nga\n")
  expect outcome.text
    == "Nga iwi: ’nga korero’ ngā\n\nKa mea,' nga korero' ngā\n\nKa mea‘nga korero’ ngā\n"
  expect outcome.warnings == [1, 3, 5].map(line => Warning { line, oddity: :unopened })
}

test "an apostrophe is taken for a closing mark only at a word's end" {
  outcome = run(
    "Nga korero 1840's, nga korero ’45, nga Ngati Toa’s korero.\n\nNga chiefs’ korero.\n\nNga ‘chiefs’ korero’ nga.\n"
  )
  expect outcome.text
    == "Ngā kōrero 1840's, ngā kōrero ’45, ngā Ngati Toa’s kōrero.\n\nNga chiefs’ kōrero.\n\nNgā ‘chiefs’ korero’ ngā.\n"
  expect outcome.warnings == [Warning { line: 3, oddity: :unopened }]
}

test "a closing mark is found between a decomposed macron and a footnote's number" {
  expect run("’korero nga\u{304}’1 korero").text == "’korero nga\u{304}’1 kōrero"
  expect run("korero nga\u{304}\"1").text == "korero nga\u{304}\"1"
}

test "so is an opening mark, and a second run finds the same quotation" {
  text = each("nga\u{304}‘1 korero\n\nkorero’", "nga\u{304}‘1 korero ' korero")
  expect run(text).text == text
}

test "a quotation whose marks are printed backwards stays as written" {
  outcome = run("»nga korero«\n\n”nga korero“\n\nnga korero\n")
  expect outcome.text == "»nga korero«\n\n”nga korero“\n\nngā kōrero\n" and outcome.changed == 2
}

test "a name with a spoiled mark stays as written, and other such words are still unlisted" {
  names = "Ngati Ma¨hanga, Ngati Mâhanga, Ngati Ma¯hanga."
  outcome = run("{names} Ngati Mâori kôrero.\n")
  expect outcome.text == "{names} Ngāti Mâori kôrero.\n" and outcome.uncertain == 2
}

test "a piece of an unlisted word isn't respelled as a word of its own" {
  rest = "iwi. Ka [ta]-\nkoto, ka ta(ko)to, ka ta- koto, ka ta¬\nkoto.\n"
  outcome = run("Ka ta-[ko]to nga {rest}")
  expect outcome.text == "Ka ta-[ko]to ngā {rest}" and outcome.changed == 1
}

test "two words that may be one go to a speaker, and two that are apart don't" {
  outcome =
    run("nga korero, nga-[korero], nga (korero), nga—korero, nga--korero, [nga] korero[1]\n")
  expect outcome.text
    == "ngā kōrero, nga-[korero], ngā (kōrero), ngā—kōrero, ngā--kōrero, [ngā] kōrero[1]\n"
  expect outcome.uncertain == 2
}

test "a phrase in dispute settles none of its words" {
  outcome = run("nga tangata keke.\nHe tangata keke.\nNga tangata.\nnga tangata keke nui.\n")
  expect outcome.text
    == "ngā tangata keke.\nHe tangata kēkē.\nNgā tāngata.\nngā tangata kēkē nui.\n"
  expect outcome.uncertain == 3
}

// Returns the outcome's sheet, with the blank of the word at `at` filled in.
fn answered(outcome: Outcome, at: Size, reply: Str) -> Text {
  blank = "answer {passages.labels(Document(outcome.text).tokens)[at]}:"
  expect outcome.sheet.contains("{blank}\n")
  outcome.sheet.replace(blank, "{blank} {reply}")
}

test "an answer to a dispute does the same to the original and to the revised text" {
  (reply, expected, uncertain) = each(
    ("tangata", "ngā tangata kēkē", 0),
    ("tāngata", "ngā tāngata keke", 1),
    ("keep", "ngā tangata keke", 1),
  )

  first = run("nga tangata keke")
  expect first.text == "ngā tangata keke" and first.uncertain == 2

  sheet = answered(first, 1, reply)
  (on_original, on_revised) = (run("nga tangata keke", sheet), run(first.text, sheet))
  expect on_original.text == expected and on_original.uncertain == uncertain
  expect on_revised.text == expected and on_revised.sheet == on_original.sheet
}

test "a Roman numeral goes to a speaker, and an initial doesn't" {
  outcome = run("Ko Hori II.\nii. Nga korero.\nIi, ka korero.\n")
  expect outcome.text == "Ko Hōri II.\nii. Ngā kōrero.\nĪ, ka kōrero.\n" and outcome.uncertain == 2
  expect run("Ï. Hori").text == "Ī. Hōri"
}

test "a speaker can say that it's a word after all" {
  first = run("Hori II")
  expect first.sheet.contains("== II (1 place)\n# It may be a Roman numeral")
  expect run(first.text, answered(first, 1, "ī")).text == "Hōri Ī"

  kept = run(first.text, answered(first, 1, "keep"))
  expect kept.text == "Hōri II" and kept.uncertain == 0
}
