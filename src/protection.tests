// Whole runs on texts that have protected names in them.
import ./review { Outcome, review }
import ./vowels { Style }
import ./word_list { WordList }

const approved = """
  style: macron
  [words]
  a
  he
  i
  iwi
  ka
  kai
  ki
  ko
  mai
  tae
  te
  ngā
  Ngāti
  kōrero
  rangatira
  whānau
  keke
  kēkē
  """

const office_names = """
  Ngati Raukawa
  Ngati Toa
  Ngāti Māhanga
  Te Whanau-a-Apanui
  Ko te kai a te rangatira he korero
  """

fn run(
  text: Str,
  names: Str = office_names,
  last_sheet: Str = "",
  style: Style = :macron,
) -> Outcome {
  review(text, last_sheet, WordList.parse("{approved}\n[protected]\n{names}"), style)
}

fn expect_settled(text: Str, expected: Str, names: Str = office_names, style: Style = :macron) {
  outcome = run(text, names, "", style)
  expect outcome.text == expected and outcome.uncertain == 0
}

test "a name is protected where a word is broken" {
  expect_settled(
    "Ka tae mai a Ngati Rau-\nkawa ki te korero.\n",
    "Ka tae mai a Ngati Rau-\nkawa ki te kōrero.\n",
  )

  expect_settled(
    "Ko te kai a te ranga-\r\n  tira he korero. Ka korero nga iwi.\r\n",
    "Ko te kai a te ranga-\r\n  tira he korero. Ka kōrero ngā iwi.\r\n",
  )

  names = "Ngati [Rau]kawa, Ngati Rau\u{ad}kawa, NGATI RAU-KAWA, Ngäti Ma-\nahanga"
  expect_settled("{names}, nga iwi.\n", "{names}, ngaa iwi.\n", style: :double)
}

test "a name is protected where something is attached to it" {
  rest = "Ka tae mai a Ngati Toa1 ki a Ngati Toa-rangatira.\nKo Ngati Toa.Ka"
  expect_settled(
    "Ngati Toa's korero, Ngati Toa’s whanau.\n{rest} korero.\n",
    "Ngati Toa's kōrero, Ngati Toa’s whānau.\n{rest} kōrero.\n",
  )
}

test "hyphens and spaces stand for each other between a name's words" {
  names = "Te Whanau a-Apanui, Te Whanau a Apa-\nnui, Te-Whanau a Apanui, Ngati-Toa"
  expect_settled("{names}, nga whanau.\n", "{names}, ngā whānau.\n")
}

test "a name has to be there in whole words, with one of its capitals" {
  outcome =
    run("Ngati Toanga, Ngati Rau-\nmati, Ngati Rau kawa, ngati rau-\nkawa, nga ko-\nrero.\n")
  expect outcome.text
    == "Ngāti Toanga, Ngāti Rau-\nmati, Ngāti Rau kawa, ngāti rau-\nkawa, ngā ko-\nrero.\n"
  expect outcome.uncertain == 6
}

test "a sheet that asked about part of a name still works, and keeps its answers" {
  saved = """
    # Macron review
    # After "answer", write one of the choices, or "keep" to leave the word as it's written. An answer
    # after "all" goes to each blank in its group. Then run the same command again.
    # Write only on those two kinds of line, since the rest is written afresh each time.

    == keke (1 place)
    # It has several approved readings.
    # Choices: keke, kēkē, keep

    # Line 2: … a Ngāti Rau- kawa ki te [keke].
    answer b61f353764ee909f: kēkē

    == Rau- kawa (1 place)
    # It isn't in the word list.
    # Choices: keep

    # Line 1: Ka tae mai a Ngāti [Rau- kawa] ki te keke.
    answer 5d72077dd244f770: keep
    """

  outcome = run("Ka tae mai a Ngati Rau-\nkawa ki te keke.\n", last_sheet: saved)
  expect outcome.text == "Ka tae mai a Ngati Rau-\nkawa ki te kēkē.\n" and outcome.uncertain == 0
  expect outcome.sheet.contains("answer b61f353764ee909f: kēkē\n")
  expect outcome.sheet.contains("answer 5d72077dd244f770: keep\n")
}
