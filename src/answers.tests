// Whole runs with a speaker's answers on the sheet.
import ./helpers { filled, keke_list, mistakes, results, run }

fn first_sheet(text: Str) -> Text { run(keke_list, text).sheet }

fn problems(text: Str, last_sheet: Str) -> List<Problem> {
  mistakes(keke_list, text, last_sheet).map(mistake => mistake.problem)
}

test "an answer settles only its own place, and stays on the sheet" {
  text = "Keke, keke"
  outcome = run(keke_list, text, filled(first_sheet(text), ["", each("kēkē", "keekee", "KËKË")]))
  expect outcome.text == "Kēkē, keke" and outcome.uncertain == 1
  expect outcome.sheet.contains("== Answered\n\n# Line 1: [Kēkē], keke\n")
  expect results(run(keke_list, text, outcome.sheet)) == results(outcome)
  expect run(keke_list, text, outcome.sheet, :double).text == "Keekee, keke"
}

test "an answer for all fills the blanks of its own group" {
  text = "keke, keke, keke reka, keke, mataa"
  outcome = run(keke_list, text, filled(first_sheet(text), ["kekē", "", "keep"]))
  expect outcome.text == "kekē, keke, keke reka, kekē, mataa" and outcome.uncertain == 1
}

test "an answer for all that has no question below it stops the run" {
  blank = first_sheet("keke")
  expect problems("keke", "{blank}all: kēkē\n{each("", blank)}") == [:stray_all]
  expect problems("keke", blank.replace("\nanswer ", "\nall: kēkē\nall:\nanswer ")) == [:stray_all]
  expect problems("keke", "{blank}all:\n").is_empty()
}

test "an answer for all may be overruled in every place" {
  expect run(keke_list, "keke, keke", filled(first_sheet("keke, keke"), [
    "kēkē", "kekē", "keep",
  ])).text == "kekē, keke"
}

test "a speaker can tell a join from a long vowel, and overrule a writer's mark" {
  expect run(keke_list, "mataa", filled(first_sheet("mataa"), ["matā"])).text == "matā"
  expect run(keke_list, "mataa", filled(first_sheet("mataa"), [each("mata+a", "mataa")])).text
    == "mataa"
  expect run(keke_list, "rëka", filled(first_sheet("rëka"), ["reka"])).text == "reka"
}

test "an answer is read in the word list's own style first" {
  list = "style: double\n[words]\nmataa\nmata+a"
  (reply, expected) = each(("mataa", "matā"), ("mata+a", "mataa"))
  expect run(list, "mataa", filled(first_sheet("mataa"), [reply])).text == expected
}

test "an answer follows its passage when lines are added elsewhere" {
  text = "te te te te te keke"
  expect run(keke_list, "Te\n\n{text}", filled(first_sheet(text), ["kekē"])).text
    == "Te\n\nte te te te te kekē"
}

test "a sheet may be saved by a Windows editor" {
  expect run(
    keke_list,
    "keke",
    "\u{feff}" + filled(first_sheet("keke"), ["kekē"]).replace("\n", "\r\n"),
  ).text == "kekē"
}

test "an answer isn't taken for part of a comment that ends in a bare CR" {
  expect run(
    keke_list,
    "keke",
    filled(first_sheet("keke"), ["kekē"]).replace("\nanswer", "\ranswer"),
  ).text == "kekē"
}

test "an answer that can't be used stops the run" {
  expect problems("keke", filled(first_sheet("keke"), [each("kēke", "reka", "2", "kekē?")]))
    == [:not_approved]
  expect problems("te keke", filled(first_sheet("keke"), ["kekē"])) == [:lost_passage]
  expect problems("keke", first_sheet("keke") + "kekē") == [:unreadable]
  expect problems(
    "keke",
    filled(first_sheet("keke"), ["kekē"]) + filled(first_sheet("keke"), ["kēkē"]),
  ) == [:contradicted]
  expect problems("keke", "# My notes") == [:not_a_sheet]
}

test "no line in a sheet makes the reader panic" (line: Text, reply: Text) {
  _ = problems("keke", filled(first_sheet("keke"), [reply]) + line)
}
