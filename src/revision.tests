import ./pieces { find_pieces }
import ./quotations { Quotations }
import ./addresses
import ./helpers { filled, office_list, run }

const list_text = """
  style: macron
  [words]
  te
  ngā
  ā
  Māori
  kōrero
  tāne
  māka
  tangata
  tāngata
  keke
  kekē
  kēkē
  whaka+aro
  whaka+āhua
  matā
  mata+a
  [phrases]
  ngā tāngata
  tangata whaka+aro
  kōrero, kēkē
  tāne kekē
  keke tangata
  [protected]
  Tane  # a comment
  Te Maaka-Korero = a note
  nga maori katoa
  """

fn revision_of(text: Str, style: Style) -> Revision {
  original = Document(text)
  list = WordList.parse(list_text).for_text(original.tokens)
  pieces = find_pieces(original)
  is_in_address = addresses.cover(text, original.tokens)
  known = evidence.gather(original, Quotations(text), is_in_address, pieces, list, Map())
  revise(original, known, list, style)
}

fn revised(text: Str, style: Style = :macron) -> Text { revision_of(text, style).document.text() }

fn doubts(text: Str, style: Style = :macron) -> List<Doubt> {
  revision_of(text, style).verdicts.filter_map(verdict => {
    if verdict is :ask(doubt) { some(doubt) } else { none }
  })
}

test "clear cases are converted, and the layout is kept" {
  text = "\u{feff}Ngaa  körero\r\n\tMaori, whakaaro; whakaahua.\n"
  expect revised(text) == "\u{feff}Ngā  kōrero\r\n\tMāori, whakaaro; whakaāhua.\n"
  expect revised(text, :double) == "\u{feff}Ngaa  koorero\r\n\tMaaori, whakaaro; whakaaahua.\n"
  expect doubts(text, each(Style.all)).is_empty()
}

test "an uncertain word is left as written" {
  (text, doubt) = each(
    ("tangata", Doubt.several_readings),
    ("kekee", Doubt.several_readings),
    ("mataa", Doubt.several_readings),
    ("whakāro", Doubt.marks_disagree),
    ("kōrerō", Doubt.marks_disagree),
    ("tuupuna", Doubt.unlisted),
    ("nga-\nmaori", Doubt.compound),
    ("tuu-\npuna", Doubt.unlisted),
  )

  expect revised(text) == text and doubts(text) == [doubt]
}

test "a writer's marks can make a word clear" {
  expect revised("taangata keekee") == "tāngata kēkē"
}

test "a vowel isn't doubled if that would spell another word" {
  expect revised("mata") == "matā"
  expect revised("matā", :double) == "matā" and doubts("matā", :double) == [:look_alike]
  expect doubts("mataa", :double).is_empty()
}

test "protected names and passages stay as written, however their vowels are marked" {
  text = each("Tane", "Taane", "TÄNE", "te Maka\nKorero", "Nga Maaori katoa")
  expect revised(text, each(Style.all)) == text and doubts(text).is_empty()
}

test "a name doesn't protect the common word" {
  expect revised("tane, te maaka korero, Maaka") == "tāne, te māka kōrero, Māka"
}

test "quotations stay as written, and raise no questions" {
  text = "nga “nga tangata xyz” nga"
  expect revised(text) == "ngā “nga tangata xyz” ngā" and doubts(text).is_empty()
}

test "a lone vowel is doubled in capitals only among capitals" {
  expect revised("NGA KORERO Ā\nĀ TE. Ā, te", :double) == "NGAA KOORERO AA\nAA TE. Aa, te"
  expect revised("TE, Ā, TE", :double) == "TE, Aa, TE"
}

test "an approved phrase settles a word" {
  expect revised("Nga\nTangata") == "Ngā\nTāngata"
  expect revised("nga tangata", :double) == "ngaa taangata"
  expect revised("korero, keke") == "kōrero, kēkē"
  expect revised("Tane keke") == "Tane kekē"
  expect doubts("tangata whakaaro").is_empty()
}

test "a phrase doesn't reach across punctuation or paragraphs that it doesn't have" {
  text = each("ngā. Tangata", "ngā\n\ntangata", "“ngā” tangata", "ngā 2 tangata", "kōrero keke")
  expect revised(text) == text and doubts(text) == [:several_readings]
}

test "a character that can't be seen isn't a phrase's punctuation" {
  expect revised("korero \u{200b}keke") == "kōrero \u{200b}keke"
  expect revised("nga\u{200e} tangata") == "ngā\u{200e} tāngata"
}

test "a phrase doesn't overrule a writer's marks" {
  expect revised("taangata whakaaro") == "tāngata whakaaro"
  expect doubts("kēkē tangata") == [:several_readings]
}

test "where phrases disagree, a speaker is asked" {
  expect revised("nga tangata whakaaro") == "ngā tangata whakaaro"
  expect doubts("nga tangata whakaaro") == [:phrases_disagree]
}

test "a Roman numeral goes to a speaker, and an initial doesn't" {
  outcome = run(office_list, "Ko Hori II.\nii. Nga korero.\nIi, ka korero.\n", more: "ko")
  expect outcome.text == "Ko Hōri II.\nii. Ngā kōrero.\nĪ, ka kōrero.\n" and outcome.uncertain == 2
  expect run(office_list, "Ï. Hori").text == "Ī. Hōri"
}

test "a speaker can say that it's a word after all" {
  first = run(office_list, "Hori II")
  expect first.sheet.contains("== II (1 place)\n# It may be a Roman numeral")
  expect run(office_list, first.text, filled(first.sheet, ["ī"])).text == "Hōri Ī"

  kept = run(office_list, first.text, filled(first.sheet, ["keep"]))
  expect kept.text == "Hōri II" and kept.uncertain == 0
}

test "under any list and style, II is asked about just where Ii would change or be asked about" {
  readings = "{each("", "i")} {each("", "ī")} {each("", "i+i")}".words().map(word => "{word}")
  (numeral, style) = (each("II", "ii"), each(Style.all))
  for phrase in readings.map(reading => "te {reading}") + [""] {
    list = "style: macron\n[words]\nte\n{readings.join("\n")}\n[phrases]\n{phrase}"
    (outcome, word) = (run(list, "te {numeral}", "", style), run(list, "te Ii", "", style))
    expect outcome.text == "te {numeral}" and outcome.uncertain == word.changed + word.uncertain
  }
}

test "a vowel that was doubled to ii raises no question" {
  outcome = run("style: macron\n[words]\nte\nī", "TE Ī, te i", style: :double)
  expect outcome.text == "TE II, te ii" and outcome.uncertain == 0
}
