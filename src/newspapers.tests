// Whole runs on the office's own examples of how old newspapers and their citations are printed.
import ./helpers { filled, run, summary }

const list_text = """
  style: macron
  [words]
  a
  ka
  keke
  kēkē
  ki
  kōrero
  Māori
  mō
  ngā
  Ngāti
  tae
  tangata *
  tāngata
  te
  [phrases]
  tāngata Māori
  [protected]
  Ngāti Raukawa
  Ngāti Māhanga
  """

test "a straight mark may have punctuation on one side and a space on the other" {
  outcome = run(
    list_text,
    "Ka korero:—\" Nga korero mo te Maori ? \"\n\nNga (\" nga korero \") nga (' nga korero ') nga.\n\n\" Nga \", ka korero te keke, \" mo \". Ka korero.\n\n\"Nga korero—\" ka korero \"...mo te Maori\" nga.\n",
  )
  expect summary(outcome)
    == (
      "Ka kōrero:—\" Nga korero mo te Maori ? \"\n\nNgā (\" nga korero \") ngā (' nga korero ') ngā.\n\n\" Nga \", ka kōrero te keke, \" mo \". Ka kōrero.\n\n\"Nga korero—\" ka kōrero \"...mo te Maori\" ngā.\n",
      8,
      1,
    )
  expect outcome.warnings.is_empty()
}

test "a quotation that's set that way inside another stays as written, with a warning" {
  text = each(
    "“Ka tae \" nga korero \", mo te Maori.”",
    "‘Ka tae ' nga korero ', mo te Maori.’",
    "\"Nga (\" korero \") mo.\"",
  )

  expect summary(run(list_text, text)) == (text, 0, 0) and run(list_text, text).warnings.size == 1
}

test "a mark after a dash that finds no partner leaves its whole paragraph, with a warning" {
  outcome = run(list_text, "Nga.\n\nNga korero—\" ka korero.\n\nKa korero.\n")
  expect summary(outcome) == ("Ngā.\n\nNga korero—\" ka korero.\n\nKa kōrero.\n", 2, 0)
  expect outcome.warnings.map(warning => warning.line) == [3]
}

test "a quotation inside another stays as written over a line's end or a blank line, with a warning" {
  text =
    each("“Ka tae \" nga korero\n\" mo te Maori.”", "“Ka tae \" nga\n\nkorero \" mo te Maori.”")

  outcome = run(list_text, "{text} Nga.")
  expect summary(outcome) == ("{text} Ngā.", 1, 0) and not outcome.warnings.is_empty()
}

test "a name stays as written where a page's end breaks one of its words" {
  names = "Ngati Rau-\n\nkawa, Ngati Rau-\n12\nkawa, Ngati Rau-\r\n\r\n[12]\r\n\r\nkawa, Ngati Rau- kawa, Ngati Rau¬\nkawa, Nga-\n\n13\n\nti Ma¬\nahanga."
  expect summary(run(list_text, "{names} Ka korero.\n")) == ("{names} Ka kōrero.\n", 1, 0)
}

test "letters there still interrupt it, and other words aren't put together" {
  outcome = run(
    list_text,
    "Ngati Rau kawa. Ngati Rau-\nTE MAORI\nkawa. Ngati Rau-\n\nmati. Ka ko-\n\nrero nga/korero.\n",
  )
  expect summary(outcome)
    == (
      "Ngāti Rau kawa. Ngāti Rau-\nTE MĀORI\nkawa. Ngāti Rau-\n\nmati. Ka ko-\n\nrero ngā/kōrero.\n",
      6,
      8,
    )
}

test "a web address stays as written, and raises no question" {
  (first, rest) = (
    "https://example.org/maori/korero?nga=keke",
    "(WWW.MAORI.NZ/NGA), http://example.org/ko-\nrero",
  )

  outcome = run(list_text, "Nga korero:{first} mo te Maori {rest}\nnga korero.\n", style: :double)
  expect summary(outcome) == ("Ngaa koorero:{first} moo te Maaori {rest}\nngaa koorero.\n", 6, 0)
}

test "the only answer on offer doesn't undo a phrase" {
  text = "tangata Ma-\naori"
  first = run(list_text, text)
  expect summary(first) == ("tāngata Ma-\naori", 1, 1) and first.sheet.contains("# Choices: keep\n")
  expect summary(run(list_text, text, filled(first.sheet, ["keep"]))) == (first.text, 1, 0)
}

test "a sheet that was saved before these words were protected keeps every answer" {
  saved = """
    # Macron review

    # Line 4: … ki www.maori.nz/kōrero ki te [keke].
    answer 635a7c910e8b02a7: kēkē

    # Line 1: Ka tae tāngata [Ma- aori] ki a Ngāti Rau- kawa …
    answer 61fd7de2473aaf58: keep

    # Line 4: … Ma- aori ki a Ngāti Rau- [kawa] ki www.maori.nz/kōrero ki te …
    answer f237344be75c5ad1: keep

    # Line 2: … tāngata Ma- aori ki a Ngāti [Rau]- kawa ki www.maori.nz/kōrero ki …
    answer b0f0bae2337bb5d7: keep

    # Line 4: … a Ngāti Rau- kawa ki [www.maori.nz]/kōrero ki te keke.
    answer 0cfaf904bce0d92e: keep
    """

  middle = "Ma-\naori ki a Ngati Rau-\n\nkawa ki www.maori.nz/korero ki te"
  outcome = run(list_text, "Ka tae tangata {middle} keke.\n", saved)
  expect summary(outcome) == ("Ka tae tāngata {middle} kēkē.\n", 2, 0)
  for line in saved.lines().filter(line => line.starts_with("answer ")) {
    expect outcome.sheet.contains("{line}\n")
  }
}

test "a quotation stays as written after one that repeats its opening mark on each line" {
  text = each(
    "\" Nga\n\" korero \", ka korero, \" mo \"",
    "Ka korero:—\" Nga\n\" korero.\" Ka korero:—\" mo\n\" te Maori.\"",
  )

  expect run(list_text, text).text.contains("\" mo")
    and not run(list_text, text).warnings.is_empty()
}
