import ./helpers { keke_list, run }

// Returns the sheet's lines after its instructions, without the labels.
fn body(sheet_text: Str) -> Text {
  lines = sheet_text.lines()[5..].map(line => {
    if line.starts_with("answer ") { "answer:{line.cut(':').1 else ""}" } else { "{line}" }
  })

  lines.join("\n")
}

test "uncertain words are grouped, each with its revised context" {
  outcome = run(keke_list, "Kuri, keke.\nNga te Keke\nkekee rëka “te")
  expect outcome.changed == 1 and outcome.uncertain == 5
  expect body(outcome.sheet) == """
    == Quotation marks to check
    # Line 3: a quotation is never closed, so the rest of its paragraph is left as written.

    == keke (2 places)
    # It has several approved readings.
    # Choices: keke (cake), kekē (creak), kēkē (armpit), keep
    all:

    # Line 1: Kuri, [keke]. Ngā te Keke kekee rëka …
    answer:

    # Line 2: Kuri, keke. Ngā te [Keke] kekee rëka “te
    answer:

    == kekee (1 place)
    # It has several approved readings.
    # Choices: kekē (creak), kēkē (armpit), keep

    # Line 3: Kuri, keke. Ngā te Keke [kekee] rëka “te
    answer:

    == rëka (1 place)
    # Its vowels, as written, fit no approved reading.
    # Choices: reka, keep

    # Line 3: … keke. Ngā te Keke kekee [rëka] “te
    answer:

    == Kuri (1 place)
    # It isn't in the word list.
    # Choices: keep

    # Line 1: [Kuri], keke. Ngā te Keke kekee …
    answer:
    """
}

test "a text with nothing uncertain gets a sheet with no questions" {
  outcome = run(keke_list, each("", "1840.", "nga keke"))
  expect outcome.uncertain == 0 and outcome.sheet.lines().all(line => line.starts_with("#"))
}
