// Approved phrases, and the words that they settle.
import ./document { Document }
import ./helpers { doubts, filled, keke_list, office_list, run, summary }
import ./word_list { WordList }

const list_text = """
  style: macron
  [words]
  ngā
  kōrero
  tāne
  tangata
  tāngata
  keke
  kekē
  kēkē
  whaka+aro
  [phrases]
  ngā tāngata
  tangata whaka+aro
  kōrero, kēkē
  tāne kekē
  keke tangata
  [protected]
  Tane
  """

test "an approved phrase settles a word" {
  expect run(list_text, "Nga\nTangata").text == "Ngā\nTāngata"
  expect run(list_text, "nga tangata", style: :double).text == "ngaa taangata"
  expect run(list_text, "korero, keke").text == "kōrero, kēkē"
  expect run(list_text, "Tane keke").text == "Tane kekē"
  expect doubts(run(list_text, "tangata whakaaro")).is_empty()
}

test "a phrase doesn't reach across punctuation or paragraphs that it doesn't have" {
  text = each("ngā. Tangata", "ngā\n\ntangata", "“ngā” tangata", "ngā 2 tangata", "kōrero keke")
  expect run(list_text, text).text == text and doubts(run(list_text, text)) == [:several_readings]
}

test "a character that can't be seen isn't a phrase's punctuation" {
  expect run(list_text, "korero \u{200b}keke").text == "kōrero \u{200b}keke"
  expect run(list_text, "nga\u{200e} tangata").text == "ngā\u{200e} tāngata"
}

test "a phrase doesn't overrule a writer's marks" {
  expect run(list_text, "taangata whakaaro").text == "tāngata whakaaro"
  expect doubts(run(list_text, "kēkē tangata")) == [:several_readings]
}

test "where phrases disagree, a speaker is asked" {
  expect run(list_text, "nga tangata whakaaro").text == "ngā tangata whakaaro"
  expect doubts(run(list_text, "nga tangata whakaaro")) == [:phrases_disagree]
}

test "a phrase in dispute settles none of its words" {
  outcome =
    run(office_list, "nga tangata keke.\nHe tangata keke.\nNga tangata.\nnga tangata keke nui.\n")
  expect outcome.text
    == "ngā tangata keke.\nHe tangata kēkē.\nNgā tāngata.\nngā tangata kēkē nui.\n"
  expect outcome.uncertain == 3
}

test "an answer to a dispute does the same to the original and to the revised text" {
  (reply, expected, uncertain) = each(
    ("tangata", "ngā tangata kēkē", 0),
    ("tāngata", "ngā tāngata keke", 1),
    ("keep", "ngā tangata keke", 1),
  )

  first = run(office_list, "nga tangata keke")
  expect first.text == "ngā tangata keke" and first.uncertain == 2

  sheet = filled(first.sheet, ["", reply])
  (on_original, on_revised) =
    (run(office_list, "nga tangata keke", sheet), run(office_list, first.text, sheet))
  expect on_original.text == expected and on_original.uncertain == uncertain
  expect on_revised.text == expected and on_revised.sheet == on_original.sheet
}

test "the only answer on offer doesn't undo a phrase" {
  (text, star) = ("tangata Ma-\naori", "tangata *")
  first = run(office_list, text, more: star)
  expect summary(first) == ("tāngata Ma-\naori", 1, 1) and first.sheet.contains("# Choices: keep\n")
  expect summary(run(office_list, text, filled(first.sheet, ["keep"]), more: star))
    == (first.text, 1, 0)
}

test "a speaker settles what phrases disagree on" {
  text = "nga keke reka"
  answered = filled(run(keke_list, text).sheet, ["kekē"])
  expect run(keke_list, text, answered).text == "ngā kekē reka"
}

test "phrases are found by their bare words, even where they overlap" {
  list = WordList.parse("style: macron\n[words]\nte\nrā\nnei\n[phrases]\nte rā\nte rā nei\nrā nei")
  var found = List<(Int, Int)>()
  tokens = Document("te TE Raa nei te").tokens
  for start in 0..tokens.size {
    for id in list.phrases.beginning_at(tokens, start) {
      found.push((start, start + list.phrases.all[id].words.size))
    }
  }

  expect found == [(1, 3), (1, 4), (2, 4)]
}

test "a phrase runs over a line's end, and any punctuation stands for its own" {
  list = "style: macron\n[words]\nngā\ntangata\ntāngata\nkōrero\nkeke\nkēkē\n[phrases]\nngā tāngata\nkōrero, kēkē\n"
  outcome = run(
    list,
    "Nga\ntangata. Nga, tangata. Nga 2 tangata. Nga\n\ntangata. Korero; keke. Korero keke.\n",
  )
  expect outcome.text
    == "Ngā\ntāngata. Ngā, tangata. Ngā 2 tangata. Ngā\n\ntangata. Kōrero; kēkē. Kōrero keke.\n"
  expect outcome.changed == 8 and outcome.uncertain == 4
}
