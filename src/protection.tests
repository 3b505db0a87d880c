// What holds of each kind of protection. Finding each kind is tested beside its own module.
import ./helpers { filled, keke_list, run, sheet_answering }

test "an answer doesn't change a word of a broken name, and stays on the sheet" {
  text = "Keke Rau-\nkawa"
  saved = filled(run(keke_list, text).sheet, ["kēkē"])
  expect run(keke_list, text, saved).text == "Kēkē Rau-\nkawa"

  outcome = run(keke_list, text, saved, more: "[protected]\nKeke Raukawa")
  expect outcome.text == text and outcome.sheet.ends_with(": kēkē\n")
}

test "an answer doesn't change a word of an address, and stays on the sheet" {
  saved = sheet_answering("www.x/keke", "kēkē", at: 1)
  outcome = run(keke_list, "www.x/keke", saved)
  expect outcome.text == "www.x/keke" and outcome.sheet.ends_with("{saved.lines()[1]}\n")
}

test "an answer doesn't change a word that has since been put in quotation marks" {
  outcome = run(keke_list, "“keke”", filled(run(keke_list, "keke").sheet, ["kekē"]))
  expect outcome.text == "“keke”" and outcome.sheet.ends_with(": kekē\n")
}
