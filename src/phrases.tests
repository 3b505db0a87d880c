// Approved phrases, and the words that they settle.
import ./helpers { filled, keke_list, office_list, run, summary }

test "a phrase in dispute settles none of its words" {
  outcome =
    run(office_list, "nga tangata keke.\nHe tangata keke.\nNga tangata.\nnga tangata keke nui.\n")
  expect outcome.text
    == "ngā tangata keke.\nHe tangata kēkē.\nNgā tāngata.\nngā tangata kēkē nui.\n"
  expect outcome.uncertain == 3
}

test "an answer to a dispute does the same to the original and to the revised text" {
  (reply, expected, uncertain) = each(
    ("tangata", "ngā tangata kēkē", 0),
    ("tāngata", "ngā tāngata keke", 1),
    ("keep", "ngā tangata keke", 1),
  )

  first = run(office_list, "nga tangata keke")
  expect first.text == "ngā tangata keke" and first.uncertain == 2

  sheet = filled(first.sheet, ["", reply])
  (on_original, on_revised) =
    (run(office_list, "nga tangata keke", sheet), run(office_list, first.text, sheet))
  expect on_original.text == expected and on_original.uncertain == uncertain
  expect on_revised.text == expected and on_revised.sheet == on_original.sheet
}

test "the only answer on offer doesn't undo a phrase" {
  (text, star) = ("tangata Ma-\naori", "tangata *")
  first = run(office_list, text, more: star)
  expect summary(first) == ("tāngata Ma-\naori", 1, 1) and first.sheet.contains("# Choices: keep\n")
  expect summary(run(office_list, text, filled(first.sheet, ["keep"]), more: star))
    == (first.text, 1, 0)
}

test "a speaker settles what phrases disagree on" {
  text = "nga keke reka"
  answered = filled(run(keke_list, text).sheet, ["kekē"])
  expect run(keke_list, text, answered).text == "ngā kekē reka"
}
