import ./helpers { doubts, filled, office_list, run }

const list_text = """
  style: macron
  [words]
  te
  ngā
  ā
  Māori
  kōrero
  tangata
  tāngata
  keke
  kekē
  kēkē
  whaka+aro
  whaka+āhua
  matā
  mata+a
  """

test "clear cases are converted, and all that lies between words is kept" {
  text = "\u{feff}Ngaa  körero\r\n\tMaori, whakaaro; whakaahua.\n"
  expect run(list_text, text).text == "\u{feff}Ngā  kōrero\r\n\tMāori, whakaaro; whakaāhua.\n"
  expect run(list_text, text, style: :double).text
    == "\u{feff}Ngaa  koorero\r\n\tMaaori, whakaaro; whakaaahua.\n"
  expect doubts(run(list_text, text, style: each(Style.all))).is_empty()
}

test "an uncertain word is left as written" {
  (text, doubt) = each(
    ("tangata", Doubt.several_readings),
    ("kekee", Doubt.several_readings),
    ("mataa", Doubt.several_readings),
    ("whakāro", Doubt.marks_disagree),
    ("kōrerō", Doubt.marks_disagree),
    ("tuupuna", Doubt.unlisted),
    ("nga-\nmaori", Doubt.compound),
    ("tuu-\npuna", Doubt.unlisted),
  )

  expect run(list_text, text).text == text and doubts(run(list_text, text)) == [doubt]
}

test "a writer's marks can make a word clear" {
  expect run(list_text, "taangata keekee").text == "tāngata kēkē"
}

test "a vowel isn't doubled if that would spell another word" {
  expect run(list_text, "mata").text == "matā"
  expect run(list_text, "matā", style: :double).text == "matā"
    and doubts(run(list_text, "matā", style: :double)) == [:look_alike]
  expect doubts(run(list_text, "mataa", style: :double)).is_empty()
}

test "a lone vowel is doubled in capitals only among capitals" {
  expect run(list_text, "NGA KORERO Ā\nĀ TE. Ā, te", style: :double).text
    == "NGAA KOORERO AA\nAA TE. Aa, te"
  expect run(list_text, "TE, Ā, TE", style: :double).text == "TE, Aa, TE"
}

test "a Roman numeral goes to a speaker, and an initial doesn't" {
  outcome = run(office_list, "Ko Hori II.\nii. Nga korero.\nIi, ka korero.\n", more: "ko")
  expect outcome.text == "Ko Hōri II.\nii. Ngā kōrero.\nĪ, ka kōrero.\n" and outcome.uncertain == 2
  expect run(office_list, "Ï. Hori").text == "Ī. Hōri"
}

test "a speaker can say that II is a word, and not a numeral" {
  first = run(office_list, "Hori II")
  expect first.sheet.contains("== II (1 place)\n# It may be a Roman numeral")
  expect run(office_list, first.text, filled(first.sheet, ["ī"])).text == "Hōri Ī"

  kept = run(office_list, first.text, filled(first.sheet, ["keep"]))
  expect kept.text == "Hōri II" and kept.uncertain == 0
}

test "under any list and style, II is asked about just where Ii would change or be asked about" {
  readings = "{each("", "i")} {each("", "ī")} {each("", "i+i")}".words().map(word => "{word}")
  (numeral, style) = (each("II", "ii"), each(Style.all))
  for phrase in readings.map(reading => "te {reading}") + [""] {
    list = "style: macron\n[words]\nte\n{readings.join("\n")}\n[phrases]\n{phrase}"
    (outcome, word) = (run(list, "te {numeral}", "", style), run(list, "te Ii", "", style))
    expect outcome.text == "te {numeral}" and outcome.uncertain == word.changed + word.uncertain
  }
}

test "a vowel that was doubled to ii raises no question" {
  outcome = run("style: macron\n[words]\nte\nī", "TE Ī, te i", style: :double)
  expect outcome.text == "TE II, te ii" and outcome.uncertain == 0
}

test "a list in doubled letters keeps joins, look-alikes and capitals apart" {
  list = "style: double\n[words]\nhe\nwhaka+aahua\nwhaka+aro\nmataa\nmata+a\nngaa\nkoorero\naa\nte\niwi\n"
  outcome = run(
    list,
    "He whakaāhua, he whakāro, he matā. NGĀ KŌRERO Ā TE IWI. Ā, he körero.\n",
    style: :double,
  )
  expect outcome.text
    == "He whakaaahua, he whakāro, he matā. NGAA KOORERO AA TE IWI. Aa, he koorero.\n"
  expect outcome.changed == 6 and outcome.uncertain == 2
}
