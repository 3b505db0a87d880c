// Whole runs on the office's own examples of texts where a change would be a guess.
import ./helpers { filled, run }
import ./quotations { Warning }

const list_text = """
  style: macron
  [words]
  he
  i
  ī
  iwi
  ka
  ko
  mea
  tā
  tō
  ngā
  Ngāti
  kōrero
  Hōri
  Māori
  tangata
  tāngata
  keke
  kēkē
  nui
  [phrases]
  ngā tāngata
  tangata kēkē
  kēkē nui
  [protected]
  Ngati Toa
  Ngāti Māhanga
  """

test "a quotation whose single opening mark isn't recognized stays as written, with a warning" {
  outcome = run(
    list_text,
    "Nga iwi: ’nga korero’ nga\n\nKa mea,' nga korero' nga\n\nKa mea‘nga korero’ nga\n",
  )
  expect outcome.text
    == "Nga iwi: ’nga korero’ ngā\n\nKa mea,' nga korero' ngā\n\nKa mea‘nga korero’ ngā\n"
  expect outcome.warnings == [1, 3, 5].map(line => Warning { line, oddity: :unopened })
}

test "an apostrophe is taken for a closing mark only at a word's end" {
  outcome = run(
    list_text,
    "Nga korero 1840's, nga korero ’45, nga Ngati Toa’s korero.\n\nNga chiefs’ korero.\n\nNga ‘chiefs’ korero’ nga.\n",
  )
  expect outcome.text
    == "Ngā kōrero 1840's, ngā kōrero ’45, ngā Ngati Toa’s kōrero.\n\nNga chiefs’ kōrero.\n\nNgā ‘chiefs’ korero’ ngā.\n"
  expect outcome.warnings == [Warning { line: 3, oddity: :unopened }]
}

test "a closing mark is found between a decomposed macron and a footnote's number" {
  expect run(list_text, "’korero nga\u{304}’1 korero").text == "’korero nga\u{304}’1 kōrero"
  expect run(list_text, "korero nga\u{304}\"1").text == "korero nga\u{304}\"1"
}

test "so is an opening mark, and a second run finds the same quotation" {
  text = each("nga\u{304}‘1 korero\n\nkorero’", "nga\u{304}‘1 korero ' korero")
  expect run(list_text, text).text == text
}

test "a quotation whose marks are printed backwards stays as written" {
  outcome = run(list_text, "»nga korero«\n\n”nga korero“\n\nnga korero\n")
  expect outcome.text == "»nga korero«\n\n”nga korero“\n\nngā kōrero\n" and outcome.changed == 2
}

test "a name with a spoiled mark stays as written, and other such words are still unlisted" {
  names = "Ngati Ma¨hanga, Ngati Mâhanga, Ngati Ma¯hanga."
  outcome = run(list_text, "{names} Ngati Mâori kôrero.\n")
  expect outcome.text == "{names} Ngāti Mâori kôrero.\n" and outcome.uncertain == 2
}

test "a piece of an unlisted word isn't respelled as a word of its own" {
  rest = "iwi. Ka [ta]-\nkoto, ka ta(ko)to, ka ta- koto, ka ta¬\nkoto.\n"
  outcome = run(list_text, "Ka ta-[ko]to nga {rest}")
  expect outcome.text == "Ka ta-[ko]to ngā {rest}" and outcome.changed == 1
}

test "two words that may be one go to a speaker, and two that are apart don't" {
  outcome = run(
    list_text,
    "nga korero, nga-[korero], nga (korero), nga—korero, nga--korero, [nga] korero[1]\n",
  )
  expect outcome.text
    == "ngā kōrero, nga-[korero], ngā (kōrero), ngā—kōrero, ngā--kōrero, [ngā] kōrero[1]\n"
  expect outcome.uncertain == 2
}

test "a phrase in dispute settles none of its words" {
  outcome =
    run(list_text, "nga tangata keke.\nHe tangata keke.\nNga tangata.\nnga tangata keke nui.\n")
  expect outcome.text
    == "ngā tangata keke.\nHe tangata kēkē.\nNgā tāngata.\nngā tangata kēkē nui.\n"
  expect outcome.uncertain == 3
}

test "an answer to a dispute does the same to the original and to the revised text" {
  (reply, expected, uncertain) = each(
    ("tangata", "ngā tangata kēkē", 0),
    ("tāngata", "ngā tāngata keke", 1),
    ("keep", "ngā tangata keke", 1),
  )

  first = run(list_text, "nga tangata keke")
  expect first.text == "ngā tangata keke" and first.uncertain == 2

  sheet = filled(first.sheet, ["", reply])
  (on_original, on_revised) =
    (run(list_text, "nga tangata keke", sheet), run(list_text, first.text, sheet))
  expect on_original.text == expected and on_original.uncertain == uncertain
  expect on_revised.text == expected and on_revised.sheet == on_original.sheet
}

test "a Roman numeral goes to a speaker, and an initial doesn't" {
  outcome = run(list_text, "Ko Hori II.\nii. Nga korero.\nIi, ka korero.\n")
  expect outcome.text == "Ko Hōri II.\nii. Ngā kōrero.\nĪ, ka kōrero.\n" and outcome.uncertain == 2
  expect run(list_text, "Ï. Hori").text == "Ī. Hōri"
}

test "a speaker can say that it's a word after all" {
  first = run(list_text, "Hori II")
  expect first.sheet.contains("== II (1 place)\n# It may be a Roman numeral")
  expect run(list_text, first.text, filled(first.sheet, ["ī"])).text == "Hōri Ī"

  kept = run(list_text, first.text, filled(first.sheet, ["keep"]))
  expect kept.text == "Hōri II" and kept.uncertain == 0
}

test "a sheet that was saved under the earlier rules still works, and keeps every answer" {
  saved = """
    # Macron review
    # After "answer", write one of the choices, or "keep" to leave the word as it's written. An answer
    # after "all" goes to each blank in its group. Then run the same command again.
    # Write only on those two kinds of line, since the rest is written afresh each time.

    == keke (3 places)
    # It has several approved readings.
    # Choices: keke, kēkē, keep
    all: kēkē

    # Line 1: Ngā tangata kēkē, [keke]-[tā], Ngāti Mâhanga, Hōri Ī …
    answer 3532dedda68b453d:

    # Line 3: … tā], Ngāti Mâhanga, Hōri Ī. [Keke] chiefs’ keke.
    answer 3ef4d61438eb0f86:

    # Line 3: … Mâhanga, Hōri Ī. Keke chiefs’ [keke].
    answer c827b4145b89f863:

    == tangata (1 place)
    # Approved phrases read it in different ways.
    # Choices: tangata, tāngata, keep

    # Line 1: Ngā [tangata] kēkē, keke-[tā], Ngāti Mâhanga …
    answer 335c8e51d0190f81: tangata

    == chiefs (1 place)
    # It isn't in the word list.
    # Choices: keep

    # Line 3: … Ngāti Mâhanga, Hōri Ī. Keke [chiefs]’ keke.
    answer 7e99fdb925e01d55: keep

    == Mâhanga (1 place)
    # It isn't in the word list.
    # Choices: keep

    # Line 1: … tangata kēkē, keke-[tā], Ngāti [Mâhanga], Hōri Ī. Keke chiefs’ keke.
    answer 3ac06f7469dad873: keep
    """

  outcome = run(
    list_text,
    "Nga tangata keke, keke-[ta], Ngati Mâhanga, Hori II.\n\nKeke chiefs’ keke.",
    saved,
  )

  // The Keke before chiefs’ is protected, and that outranks its answer.
  expect outcome.text
    == "Ngā tangata kēkē, kēkē-[ta], Ngati Mâhanga, Hōri II.\n\nKeke chiefs’ kēkē."
  expect outcome.uncertain == 2
  for line in saved.lines().filter(line => line.starts_with("answer ")) {
    expect outcome.sheet.contains(if line.ends_with(":") { "{line} kēkē\n" } else { "{line}\n" })
  }
}
