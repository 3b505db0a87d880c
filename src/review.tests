import random { Rng }
import ./helpers { filled, mistakes, pick, results, run }

const list_text = """
  style: macron
  [words]
  te
  ngā
  reka
  keke = cake
  kekē = creak
  kēkē = armpit
  matā
  mata+a
  [phrases]
  keke reka
  ngā kēkē
  """

fn first_sheet(text: Str) -> Text { run(list_text, text).sheet }

fn problems(text: Str, last_sheet: Str) -> List<answers.Problem> {
  mistakes(list_text, text, last_sheet).map(mistake => mistake.problem)
}

// Returns the sheet's lines after its instructions, without the labels.
fn body(sheet_text: Str) -> Text {
  lines = sheet_text.lines()[5..].map(line => {
    if line.starts_with("answer ") { "answer:{line.cut(':').1 else ""}" } else { "{line}" }
  })

  lines.join("\n")
}

test "uncertain words are grouped, each with its revised context" {
  outcome = run(list_text, "Kuri, keke.\nNga te Keke\nkekee rëka “te")
  expect outcome.changed == 1 and outcome.uncertain == 5
  expect body(outcome.sheet) == """
    == Quotation marks to check
    # Line 3: a quotation is never closed, so the rest of its paragraph is left as written.

    == keke (2 places)
    # It has several approved readings.
    # Choices: keke (cake), kekē (creak), kēkē (armpit), keep
    all:

    # Line 1: Kuri, [keke]. Ngā te Keke kekee rëka …
    answer:

    # Line 2: Kuri, keke. Ngā te [Keke] kekee rëka “te
    answer:

    == kekee (1 place)
    # It has several approved readings.
    # Choices: kekē (creak), kēkē (armpit), keep

    # Line 3: Kuri, keke. Ngā te Keke [kekee] rëka “te
    answer:

    == rëka (1 place)
    # Its vowels, as written, fit no approved reading.
    # Choices: reka, keep

    # Line 3: … keke. Ngā te Keke kekee [rëka] “te
    answer:

    == Kuri (1 place)
    # It isn't in the word list.
    # Choices: keep

    # Line 1: [Kuri], keke. Ngā te Keke kekee …
    answer:
    """
}

test "a text with nothing uncertain gets a sheet with no questions" {
  outcome = run(list_text, each("", "1840.", "nga keke"))
  expect outcome.uncertain == 0 and outcome.sheet.lines().all(line => line.starts_with("#"))
}

test "an answer settles only its own place, and stays on the sheet" {
  text = "Keke, keke"
  outcome = run(list_text, text, filled(first_sheet(text), ["", each("kēkē", "keekee", "KËKË")]))
  expect outcome.text == "Kēkē, keke" and outcome.uncertain == 1
  expect outcome.sheet.contains("== Answered\n\n# Line 1: [Kēkē], keke\n")
  expect results(run(list_text, text, outcome.sheet)) == results(outcome)
  expect run(list_text, text, outcome.sheet, :double).text == "Keekee, keke"
}

test "an answer for all fills the blanks of its own group" {
  text = "keke, keke, keke reka, keke, mataa"
  outcome = run(list_text, text, filled(first_sheet(text), ["kekē", "", "keep"]))
  expect outcome.text == "kekē, keke, keke reka, kekē, mataa" and outcome.uncertain == 1
}

test "an answer for all that has no question below it stops the run" {
  blank = first_sheet("keke")
  expect problems("keke", "{blank}all: kēkē\n{each("", blank)}") == [:stray_all]
  expect problems("keke", blank.replace("\nanswer ", "\nall: kēkē\nall:\nanswer ")) == [:stray_all]
  expect problems("keke", "{blank}all:\n").is_empty()
}

test "an answer for all may be overruled in every place" {
  expect run(list_text, "keke, keke", filled(first_sheet("keke, keke"), [
    "kēkē", "kekē", "keep",
  ])).text == "kekē, keke"
}

test "a speaker can tell a join from a long vowel, and overrule a writer's mark" {
  expect run(list_text, "mataa", filled(first_sheet("mataa"), ["matā"])).text == "matā"
  expect run(list_text, "mataa", filled(first_sheet("mataa"), [each("mata+a", "mataa")])).text
    == "mataa"
  expect run(list_text, "rëka", filled(first_sheet("rëka"), ["reka"])).text == "reka"
}

test "an answer is read in the word list's own style first" {
  list = "style: double\n[words]\nmataa\nmata+a"
  (reply, expected) = each(("mataa", "matā"), ("mata+a", "mataa"))
  expect run(list, "mataa", filled(first_sheet("mataa"), [reply])).text == expected
}

test "a speaker settles what phrases disagree on" {
  expect run(list_text, "nga keke reka", filled(first_sheet("nga keke reka"), ["kekē"])).text
    == "ngā kekē reka"
}

test "an answer follows its passage when lines are added elsewhere" {
  text = "te te te te te keke"
  expect run(list_text, "Te\n\n{text}", filled(first_sheet(text), ["kekē"])).text
    == "Te\n\nte te te te te kekē"
}

test "an answer doesn't change a word that has since been put in quotation marks" {
  outcome = run(list_text, "“keke”", filled(first_sheet("keke"), ["kekē"]))
  expect outcome.text == "“keke”" and outcome.sheet.ends_with(": kekē\n")
}

test "a sheet may be saved by a Windows editor" {
  expect run(
    list_text,
    "keke",
    "\u{feff}" + filled(first_sheet("keke"), ["kekē"]).replace("\n", "\r\n"),
  ).text == "kekē"
}

test "an answer isn't taken for part of a comment that ends in a bare CR" {
  expect run(
    list_text,
    "keke",
    filled(first_sheet("keke"), ["kekē"]).replace("\nanswer", "\ranswer"),
  ).text == "kekē"
}

// Gives each line any of the ends that Unicode has.
fn with_any_line_ends(edit rng: Rng, text: Str) -> Text {
  ends = "\n|\r\n|\r|\u{b}|\u{c}|\n\u{c}|\u{85}|\u{2028}|\u{2029}".split('|').list()
  text.lines().map(line => line + pick(edit rng, ends)).join("")
}

test "no name, word or answer is lost, however the lines of the three files end" (seed: u64) {
  var rng = random.new(seed)
  names = "[protected]\nNga Reka # a comment\nMata Reka"
  list = WordList.parse(with_any_line_ends(edit rng, "{list_text}\n{names}"))
  text = with_any_line_ends(edit rng, "Nga Re-\nka, Mata Re- \n [ka], nga,\nkeke")
  outcome = review(text, "", list, :macron)
  expect outcome.text == text.replace("nga", "ngā") and outcome.uncertain == 1

  answered = with_any_line_ends(edit rng, filled(outcome.sheet, ["kekē"]))
  expect review(text, answered, list, :macron).text == outcome.text.replace("keke", "kekē")
}

test "an answer that can't be used stops the run" {
  expect problems("keke", filled(first_sheet("keke"), [each("kēke", "reka", "2", "kekē?")]))
    == [:not_approved]
  expect problems("te keke", filled(first_sheet("keke"), ["kekē"])) == [:lost_passage]
  expect problems("keke", first_sheet("keke") + "kekē") == [:unreadable]
  expect problems(
    "keke",
    filled(first_sheet("keke"), ["kekē"]) + filled(first_sheet("keke"), ["kēkē"]),
  ) == [:contradicted]
  expect problems("keke", "# My notes") == [:not_a_sheet]
}

test "no line in a sheet makes the reader panic" (line: Text, reply: Text) {
  _ = problems("keke", filled(first_sheet("keke"), [reply]) + line)
}

test "any text can be reviewed, and its output is stable" (
  pieces: List<(Text, Size)>,
  style: Style,
) {
  spellings: List<Text> = ["nga", "Keke", "reka", "MATA", "nga\u{308}", " ", "\"", "-\n"]
  text = pieces.map(((junk, index)) => junk + spellings[index % spellings.size]).join("")
  first = run(list_text, text, "", style)
  expect run(list_text, first.text, first.sheet, style).text == first.text
}

test first_line_to_differ {
  "nga", "ngā"                           => 1
  "te\r\nte\rkā\nte", "te\r\nte\rkē\nka" => 3
  "te\nngaa", "te\nnga"                  => 2
}

// Drops the marks of length, and writes each run of a vowel as its first letter.
fn without_lengths(text: Str) -> Text {
  var plain = text.replace("\u{304}", "").replace("\u{308}", "")
  for at, marked in "āēīōūĀĒĪŌŪäëïöüÄËÏÖÜ".char_list() {
    plain = plain.replace("{marked}", "{Char("aeiouAEIOU"[at % 10])}")
  }

  var kept = List<Char>()
  for c in plain.chars {
    lower = c.lower_ascii()
    if lower is not 'a' | 'e' | 'i' | 'o' | 'u' or kept.last()?.lower_ascii() != lower {
      kept.push(c)
    }
  }

  Text.from_chars(kept)
}

const untidy_words = "nga Nga NGAA nga\u{304} keke Keke kekee KËKË reka rëka mata Mataa matā te Te ka re á II ii Rêka Re¨ka ke-ke ke\u{ad}kë mata-a MA-TA nga-a re-ka-nga"

const untidy_gaps = " | | | | | ||, |.|-|-\n|\u{ad}|\r|\r\n|\n\n|[|]|1|'|’| ‘|\"| “|” |\u{304}|\u{feff}|\u{2028}|\nanswer x: |\nall: |\n== | »|« | ›|’1|‘1|\"1|- |(|¬\n|:—\" |—' | \", | '.|\n\" |-\n\n12\n| www.|http://|/"

fn untidy_text(edit rng: Rng) -> Text {
  (spellings, gaps) = (untidy_words.words().list(), untidy_gaps.split('|').list())
  List.filled_by(rng.below(20), _ => pick(edit rng, gaps) + pick(edit rng, spellings)).join("")
}

// Answers about half of the questions, each with one of the choices that the sheet offers.
fn partly_answered(edit rng: Rng, blank: Str) -> Text {
  var lines = List<Text>(), choices = List<Text>()
  for line in blank.lines() {
    if line.strip_prefix("# Choices: ") is some(offered) {
      choices = offered.split(',').map(choice => "{choice.trim().cut(' ').0}")
    }

    is_answered = line.starts_with("answer ") and line.ends_with(":") and rng.below(2) == 0
    lines.push(if is_answered { "{line} {pick(edit rng, choices)}" } else { line })
  }

  lines.join("\n")
}

fn answers_on(sheet_text: Str) -> List<Str> {
  sheet_text.lines()
    .filter(line => line.starts_with("answer ") and not line.ends_with(":"))
    .sorted()
}

test "an untidy text and its sheet are read back as written, through rounds of answers" (
  seed: u64,
  style: Style,
) {
  list = "{list_text}\n[words]\nī\n[protected]\nTe Reka\nMata-nga\nkeke te"
  var rng = random.new(seed)
  original = untidy_text(edit rng)
  var outcome = run(list, original, "", style)
  for _ in 0..3 {
    answered = partly_answered(edit rng, outcome.sheet)
    outcome = run(list, outcome.text, answered, style)
    expect without_lengths(outcome.text) == without_lengths(original)
    expect answers_on(outcome.sheet) == answers_on(answered)
    expect outcome.sheet.count("\nanswer ") == outcome.uncertain + answers_on(answered).size

    again = run(list, outcome.text, outcome.sheet, style)
    expect results(again) == results(Outcome { ..outcome, changed: 0 })
  }
}

test "stars change no text and lose no answer, and only take questions off a saved sheet" (
  seed: u64,
  style: Style,
) {
  var rng = random.new(seed)
  stars = "{pick(edit rng, ["keke", "kekē", "kēkē"])} *\n{pick(edit rng, ["matā", "mata+a"])} *"
  text = untidy_text(edit rng)
  saved = partly_answered(edit rng, run(list_text, text, "", style).sheet)
  plain = run(list_text, text, saved, style)
  starred = run(list_text, text, saved, style, more: stars)
  expect starred.text == plain.text and answers_on(starred.sheet) == answers_on(saved)
  for line in starred.sheet.lines().filter(line => line.starts_with("answer ")) {
    expect plain.sheet.lines().has(line)
  }
}
