// What holds of a whole run, however untidy its input is.
import random { Rng }
import ./helpers { filled, keke_list, pick, results, run }

// Gives each line any of the ends that Unicode has.
fn with_any_line_ends(edit rng: Rng, text: Str) -> Text {
  ends = "\n|\r\n|\r|\u{b}|\u{c}|\n\u{c}|\u{85}|\u{2028}|\u{2029}".split('|').list()
  text.lines().map(line => line + pick(edit rng, ends)).join("")
}

test "no name, word or answer is lost, however the lines of the three files end" (seed: u64) {
  var rng = random.new(seed)
  names = "[protected]\nNga Reka # a comment\nMata Reka"
  list = WordList.parse(with_any_line_ends(edit rng, "{keke_list}\n{names}"))
  text = with_any_line_ends(edit rng, "Nga Re-\nka, Mata Re- \n [ka], nga,\nkeke")
  outcome = review(text, "", list, :macron)
  expect outcome.text == text.replace("nga", "ngā") and outcome.uncertain == 1

  answered = with_any_line_ends(edit rng, filled(outcome.sheet, ["kekē"]))
  expect review(text, answered, list, :macron).text == outcome.text.replace("keke", "kekē")
}

test "any text can be reviewed, and its output is stable" (
  pieces: List<(Text, Size)>,
  style: Style,
) {
  spellings: List<Text> = ["nga", "Keke", "reka", "MATA", "nga\u{308}", " ", "\"", "-\n"]
  text = pieces.map(((junk, index)) => junk + spellings[index % spellings.size]).join("")
  first = run(keke_list, text, "", style)
  expect run(keke_list, first.text, first.sheet, style).text == first.text
}

test first_line_to_differ {
  "nga", "ngā"                           => 1
  "te\r\nte\rkā\nte", "te\r\nte\rkē\nka" => 3
  "te\nngaa", "te\nnga"                  => 2
}

// Drops the marks of length, and writes each run of a vowel as its first letter.
fn without_lengths(text: Str) -> Text {
  var plain = text.replace("\u{304}", "").replace("\u{308}", "")
  for at, marked in "āēīōūĀĒĪŌŪäëïöüÄËÏÖÜ".char_list() {
    plain = plain.replace("{marked}", "{Char("aeiouAEIOU"[at % 10])}")
  }

  var kept = List<Char>()
  for c in plain.chars {
    lower = c.lower_ascii()
    if lower is not 'a' | 'e' | 'i' | 'o' | 'u' or kept.last()?.lower_ascii() != lower {
      kept.push(c)
    }
  }

  Text.from_chars(kept)
}

const untidy_words = "nga Nga NGAA nga\u{304} keke Keke kekee KËKË reka rëka mata Mataa matā te Te ka re á II ii Rêka Re¨ka ke-ke ke\u{ad}kë mata-a MA-TA nga-a re-ka-nga"

const untidy_gaps = " | | | | | ||, |.|-|-\n|\u{ad}|\r|\r\n|\n\n|[|]|1|'|’| ‘|\"| “|” |\u{304}|\u{feff}|\u{2028}|\nanswer x: |\nall: |\n== | »|« | ›|’1|‘1|\"1|- |(|¬\n|:—\" |—' | \", | '.|\n\" |-\n\n12\n| www.|http://|/"

fn untidy_text(edit rng: Rng) -> Text {
  (spellings, gaps) = (untidy_words.words().list(), untidy_gaps.split('|').list())
  List.filled_by(rng.below(20), _ => pick(edit rng, gaps) + pick(edit rng, spellings)).join("")
}

// Answers about half of the questions, each with one of the choices that the sheet offers.
fn partly_answered(edit rng: Rng, blank: Str) -> Text {
  var lines = List<Text>(), choices = List<Text>()
  for line in blank.lines() {
    if line.strip_prefix("# Choices: ") is some(offered) {
      choices = offered.split(',').map(choice => "{choice.trim().cut(' ').0}")
    }

    is_answered = line.starts_with("answer ") and line.ends_with(":") and rng.below(2) == 0
    lines.push(if is_answered { "{line} {pick(edit rng, choices)}" } else { line })
  }

  lines.join("\n")
}

fn answers_on(sheet_text: Str) -> List<Str> {
  sheet_text.lines()
    .filter(line => line.starts_with("answer ") and not line.ends_with(":"))
    .sorted()
}

test "an untidy text and its sheet are read back as written, through rounds of answers" (
  seed: u64,
  style: Style,
) {
  list = "{keke_list}\n[words]\nī\n[protected]\nTe Reka\nMata-nga\nkeke te"
  var rng = random.new(seed)
  original = untidy_text(edit rng)
  var outcome = run(list, original, "", style)
  for _ in 0..3 {
    answered = partly_answered(edit rng, outcome.sheet)
    outcome = run(list, outcome.text, answered, style)
    expect without_lengths(outcome.text) == without_lengths(original)
    expect answers_on(outcome.sheet) == answers_on(answered)
    expect outcome.sheet.count("\nanswer ") == outcome.uncertain + answers_on(answered).size

    again = run(list, outcome.text, outcome.sheet, style)
    expect results(again) == results(Outcome { ..outcome, changed: 0 })
  }
}

test "stars change no text and lose no answer, and only take questions off a saved sheet" (
  seed: u64,
  style: Style,
) {
  var rng = random.new(seed)
  stars = "{pick(edit rng, ["keke", "kekē", "kēkē"])} *\n{pick(edit rng, ["matā", "mata+a"])} *"
  text = untidy_text(edit rng)
  saved = partly_answered(edit rng, run(keke_list, text, "", style).sheet)
  plain = run(keke_list, text, saved, style)
  starred = run(keke_list, text, saved, style, more: stars)
  expect starred.text == plain.text and answers_on(starred.sheet) == answers_on(saved)
  for line in starred.sheet.lines().filter(line => line.starts_with("answer ")) {
    expect plain.sheet.lines().has(line)
  }
}
