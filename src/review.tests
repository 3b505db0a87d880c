import random { Rng }
import ./helpers { pick, results }

const list_text = """
  style: macron
  [words]
  te
  ngā
  reka
  keke = cake
  kekē = creak
  kēkē = armpit
  matā
  mata+a
  [phrases]
  keke reka
  ngā kēkē
  """

fn run(text: Str, last_sheet: Str = "", style: Style = :macron) -> Outcome {
  review(text, last_sheet, WordList.parse(list_text), style)
}

// Returns the text's first sheet, with its blanks ("all" and "answer") filled in from the top.
fn filled(text: Str, replies: [Str]) -> Text {
  var sheet_text = "", next = 0
  for line in run(text).sheet.lines() {
    sheet_text.add(line)
    if line.ends_with(":") and replies.get(next) is some(reply) {
      sheet_text.add(" {reply}")
      next += 1
    }

    sheet_text.add("\n")
  }

  sheet_text
}

fn problems(text: Str, last_sheet: Str) -> List<answers.Problem> {
  _ = run(text, last_sheet) catch answers.Mistakes(e) {
    return e.all.map(mistake => mistake.problem)
  }

  []
}

// Returns the sheet's lines after its instructions, without the labels.
fn body(sheet_text: Str) -> Text {
  lines = sheet_text.lines()[5..].map(line => {
    if line.starts_with("answer ") { "answer:{line.cut(':').1 else ""}" } else { "{line}" }
  })

  lines.join("\n")
}

test "uncertain words are grouped, each with its revised context" {
  outcome = run("Kuri, keke.\nNga te Keke\nkekee rëka “te")
  expect outcome.changed == 1 and outcome.uncertain == 5
  expect body(outcome.sheet) == """
    == Quotation marks to check
    # Line 3: a quotation is never closed, so the rest of its paragraph is left as written.

    == keke (2 places)
    # It has several approved readings.
    # Choices: keke (cake), kekē (creak), kēkē (armpit), keep
    all:

    # Line 1: Kuri, [keke]. Ngā te Keke kekee rëka …
    answer:

    # Line 2: Kuri, keke. Ngā te [Keke] kekee rëka “te
    answer:

    == kekee (1 place)
    # It has several approved readings.
    # Choices: kekē (creak), kēkē (armpit), keep

    # Line 3: Kuri, keke. Ngā te Keke [kekee] rëka “te
    answer:

    == rëka (1 place)
    # Its vowels, as written, fit no approved reading.
    # Choices: reka, keep

    # Line 3: … keke. Ngā te Keke kekee [rëka] “te
    answer:

    == Kuri (1 place)
    # It isn't in the word list.
    # Choices: keep

    # Line 1: [Kuri], keke. Ngā te Keke kekee …
    answer:
    """
}

test "a text with nothing uncertain gets a sheet with no questions" {
  outcome = run(each("", "1840.", "nga keke"))
  expect outcome.uncertain == 0 and outcome.sheet.lines().all(line => line.starts_with("#"))
}

test "an answer settles only its own place, and stays on the sheet" {
  text = "Keke, keke"
  outcome = run(text, filled(text, ["", each("kēkē", "keekee", "KËKË")]))
  expect outcome.text == "Kēkē, keke" and outcome.uncertain == 1
  expect outcome.sheet.contains("== Answered\n\n# Line 1: [Kēkē], keke\n")
  expect results(run(text, outcome.sheet)) == results(outcome)
  expect run(text, outcome.sheet, :double).text == "Keekee, keke"
}

test "an answer for all fills the blanks of its own group" {
  text = "keke, keke, keke reka, keke, mataa"
  outcome = run(text, filled(text, ["kekē", "", "keep"]))
  expect outcome.text == "kekē, keke, keke reka, kekē, mataa" and outcome.uncertain == 1
}

test "an answer for all that has no question below it stops the run" {
  blank = filled("keke", [])
  expect problems("keke", "{blank}all: kēkē\n{each("", blank)}") == [:stray_all]
  expect problems("keke", blank.replace("\nanswer ", "\nall: kēkē\nall:\nanswer ")) == [:stray_all]
  expect problems("keke", "{blank}all:\n").is_empty()
}

test "an answer for all may be overruled in every place" {
  expect run("keke, keke", filled("keke, keke", ["kēkē", "kekē", "keep"])).text == "kekē, keke"
}

test "a speaker can tell a join from a long vowel, and overrule a writer's mark" {
  expect run("mataa", filled("mataa", ["matā"])).text == "matā"
  expect run("mataa", filled("mataa", [each("mata+a", "mataa")])).text == "mataa"
  expect run("rëka", filled("rëka", ["reka"])).text == "reka"
}

test "an answer is read in the word list's own style first" {
  list = WordList.parse("style: double\n[words]\nmataa\nmata+a")
  (reply, expected) = each(("mataa", "matā"), ("mata+a", "mataa"))
  expect review("mataa", filled("mataa", [reply]), list, :macron).text == expected
}

test "a speaker settles what phrases disagree on" {
  expect run("nga keke reka", filled("nga keke reka", ["kekē"])).text == "ngā kekē reka"
}

test "under any list and style, II is asked about just where Ii would change or be asked about" {
  readings = "{each("", "i")} {each("", "ī")} {each("", "i+i")}".words().map(word => "{word}")
  (numeral, style) = (each("II", "ii"), each(Style.all))
  for phrase in readings.map(reading => "te {reading}") + [""] {
    list = WordList.parse("style: macron\n[words]\nte\n{readings.join("\n")}\n[phrases]\n{phrase}")
    (outcome, word) = (review("te {numeral}", "", list, style), review("te Ii", "", list, style))
    expect outcome.text == "te {numeral}" and outcome.uncertain == word.changed + word.uncertain
  }
}

test "a vowel that was doubled to ii raises no question" {
  outcome = review("TE Ī, te i", "", WordList.parse("style: macron\n[words]\nte\nī"), :double)
  expect outcome.text == "TE II, te ii" and outcome.uncertain == 0
}

test "an answer follows its passage when lines are added elsewhere" {
  text = "te te te te te keke"
  expect run("Te\n\n{text}", filled(text, ["kekē"])).text == "Te\n\nte te te te te kekē"
}

test "an answer doesn't change a word that has since been put in quotation marks" {
  outcome = run("“keke”", filled("keke", ["kekē"]))
  expect outcome.text == "“keke”" and outcome.sheet.ends_with(": kekē\n")
}

test "a sheet may be saved by a Windows editor" {
  expect run("keke", "\u{feff}" + filled("keke", ["kekē"]).replace("\n", "\r\n")).text == "kekē"
}

test "an answer isn't taken for part of a comment that ends in a bare CR" {
  expect run("keke", filled("keke", ["kekē"]).replace("\nanswer", "\ranswer")).text == "kekē"
}

// Gives each line any of the ends that Unicode has.
fn with_any_line_ends(edit rng: Rng, text: Str) -> Text {
  ends = "\n|\r\n|\r|\u{b}|\u{c}|\n\u{c}|\u{85}|\u{2028}|\u{2029}".split('|').list()
  text.lines().map(line => line + pick(edit rng, ends)).join("")
}

test "no name, word or answer is lost, however the lines of the three files end" (seed: u64) {
  var rng = random.new(seed)
  names = "[protected]\nNga Reka # a comment\nMata Reka"
  list = WordList.parse(with_any_line_ends(edit rng, "{list_text}\n{names}"))
  text = with_any_line_ends(edit rng, "Nga Re-\nka, Mata Re- \n [ka], nga,\nkeke")
  outcome = review(text, "", list, :macron)
  expect outcome.text == text.replace("nga", "ngā") and outcome.uncertain == 1

  answered = with_any_line_ends(edit rng, "{outcome.sheet.trim_end()} kekē")
  expect review(text, answered, list, :macron).text == outcome.text.replace("keke", "kekē")
}

test "an answer that can't be used stops the run" {
  expect problems("keke", filled("keke", [each("kēke", "reka", "2", "kekē?")])) == [:not_approved]
  expect problems("te keke", filled("keke", ["kekē"])) == [:lost_passage]
  expect problems("keke", filled("keke", []) + "kekē") == [:unreadable]
  expect problems("keke", filled("keke", ["kekē"]) + filled("keke", ["kēkē"])) == [:contradicted]
  expect problems("keke", "# My notes") == [:not_a_sheet]
}

test "no line in a sheet makes the reader panic" (line: Text, reply: Text) {
  _ = problems("keke", filled("keke", [reply]) + line)
}

test "any text can be reviewed, and its output is stable" (
  pieces: List<(Text, Size)>,
  style: Style,
) {
  spellings: List<Text> = ["nga", "Keke", "reka", "MATA", "nga\u{308}", " ", "\"", "-\n"]
  text = pieces.map(((junk, index)) => junk + spellings[index % spellings.size]).join("")
  first = run(text, "", style)
  expect run(first.text, first.sheet, style).text == first.text
}

test first_line_to_differ {
  "nga", "ngā"                           => 1
  "te\r\nte\rkā\nte", "te\r\nte\rkē\nka" => 3
  "te\nngaa", "te\nnga"                  => 2
}

// Drops the marks of length, and writes each run of a vowel as its first letter.
fn without_lengths(text: Str) -> Text {
  var plain = text.replace("\u{304}", "").replace("\u{308}", "")
  for at, marked in "āēīōūĀĒĪŌŪäëïöüÄËÏÖÜ".char_list() {
    plain = plain.replace("{marked}", "{Char("aeiouAEIOU"[at % 10])}")
  }

  var kept = List<Char>()
  for c in plain.chars {
    lower = c.lower_ascii()
    if lower is not 'a' | 'e' | 'i' | 'o' | 'u' or kept.last()?.lower_ascii() != lower {
      kept.push(c)
    }
  }

  Text.from_chars(kept)
}

const untidy_words = "nga Nga NGAA nga\u{304} keke Keke kekee KËKË reka rëka mata Mataa matā te Te ka re á II ii Rêka Re¨ka ke-ke ke\u{ad}kë mata-a MA-TA nga-a re-ka-nga"

const untidy_gaps = " | | | | | ||, |.|-|-\n|\u{ad}|\r|\r\n|\n\n|[|]|1|'|’| ‘|\"| “|” |\u{304}|\u{feff}|\u{2028}|\nanswer x: |\nall: |\n== | »|« | ›|’1|‘1|\"1|- |(|¬\n|:—\" |—' | \", | '.|\n\" |-\n\n12\n| www.|http://|/"

fn untidy_text(edit rng: Rng) -> Text {
  (spellings, gaps) = (untidy_words.words().list(), untidy_gaps.split('|').list())
  List.filled_by(rng.below(20), _ => pick(edit rng, gaps) + pick(edit rng, spellings)).join("")
}

// Answers about half of the questions, each with one of the choices that the sheet offers.
fn partly_answered(edit rng: Rng, blank: Str) -> Text {
  var lines = List<Text>(), choices = List<Text>()
  for line in blank.lines() {
    if line.strip_prefix("# Choices: ") is some(offered) {
      choices = offered.split(',').map(choice => "{choice.trim().cut(' ').0}")
    }

    is_answered = line.starts_with("answer ") and line.ends_with(":") and rng.below(2) == 0
    lines.push(if is_answered { "{line} {pick(edit rng, choices)}" } else { line })
  }

  lines.join("\n")
}

fn answers_on(sheet_text: Str) -> List<Str> {
  sheet_text.lines()
    .filter(line => line.starts_with("answer ") and not line.ends_with(":"))
    .sorted()
}

test "an untidy text and its sheet are read back as written, through rounds of answers" (
  seed: u64,
  style: Style,
) {
  list = WordList.parse("{list_text}\n[words]\nī\n[protected]\nTe Reka\nMata-nga\nkeke te")
  var rng = random.new(seed)
  original = untidy_text(edit rng)
  var outcome = review(original, "", list, style)
  for _ in 0..3 {
    answered = partly_answered(edit rng, outcome.sheet)
    outcome = review(outcome.text, answered, list, style)
    expect without_lengths(outcome.text) == without_lengths(original)
    expect answers_on(outcome.sheet) == answers_on(answered)
    expect outcome.sheet.count("\nanswer ") == outcome.uncertain + answers_on(answered).size

    again = review(outcome.text, outcome.sheet, list, style)
    expect results(again) == results(Outcome { ..outcome, changed: 0 })
  }
}

test "stars change no text and lose no answer, and only take questions off a saved sheet" (
  seed: u64,
  style: Style,
) {
  var rng = random.new(seed)
  stars = "{pick(edit rng, ["keke", "kekē", "kēkē"])} *\n{pick(edit rng, ["matā", "mata+a"])} *"
  text = untidy_text(edit rng)
  saved = partly_answered(edit rng, run(text, "", style).sheet)
  plain = run(text, saved, style)
  starred = review(text, saved, WordList.parse("{list_text}\n[words]\n{stars}"), style)
  expect starred.text == plain.text and answers_on(starred.sheet) == answers_on(saved)
  for line in starred.sheet.lines().filter(line => line.starts_with("answer ")) {
    expect plain.sheet.lines().has(line)
  }
}
