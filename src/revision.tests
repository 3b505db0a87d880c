import ./pieces { find_pieces }
import ./quotations { Quotations }
import ./addresses

const list_text = """
  style: macron
  [words]
  te
  ngā
  ā
  Māori
  kōrero
  tāne
  māka
  tangata
  tāngata
  keke
  kekē
  kēkē
  whaka+aro
  whaka+āhua
  matā
  mata+a
  [phrases]
  ngā tāngata
  tangata whaka+aro
  kōrero, kēkē
  tāne kekē
  keke tangata
  [protected]
  Tane  # a comment
  Te Maaka-Korero = a note
  nga maori katoa
  """

fn revision_of(text: Str, style: Style) -> Revision {
  original = Document(text)
  list = WordList.parse(list_text).for_text(original.tokens)
  pieces = find_pieces(original)
  is_in_address = addresses.cover(text, original.tokens)
  known = evidence.gather(original, Quotations(text), is_in_address, pieces, list, Map())
  revise(original, known, list, style)
}

fn revised(text: Str, style: Style = :macron) -> Text { revision_of(text, style).document.text() }

fn doubts(text: Str, style: Style = :macron) -> List<Doubt> {
  revision_of(text, style).verdicts.filter_map(verdict => {
    if verdict is :ask(doubt) { some(doubt) } else { none }
  })
}

test "clear cases are converted, and the layout is kept" {
  text = "\u{feff}Ngaa  körero\r\n\tMaori, whakaaro; whakaahua.\n"
  expect revised(text) == "\u{feff}Ngā  kōrero\r\n\tMāori, whakaaro; whakaāhua.\n"
  expect revised(text, :double) == "\u{feff}Ngaa  koorero\r\n\tMaaori, whakaaro; whakaaahua.\n"
  expect doubts(text, each(Style.all)).is_empty()
}

test "an uncertain word is left as written" {
  (text, doubt) = each(
    ("tangata", Doubt.several_readings),
    ("kekee", Doubt.several_readings),
    ("mataa", Doubt.several_readings),
    ("whakāro", Doubt.marks_disagree),
    ("kōrerō", Doubt.marks_disagree),
    ("tuupuna", Doubt.unlisted),
    ("nga-\nmaori", Doubt.compound),
    ("tuu-\npuna", Doubt.unlisted),
  )

  expect revised(text) == text and doubts(text) == [doubt]
}

test "a writer's marks can make a word clear" {
  expect revised("taangata keekee") == "tāngata kēkē"
}

test "a vowel isn't doubled if that would spell another word" {
  expect revised("mata") == "matā"
  expect revised("matā", :double) == "matā" and doubts("matā", :double) == [:look_alike]
  expect doubts("mataa", :double).is_empty()
}

test "protected names and passages stay as written, however their vowels are marked" {
  text = each("Tane", "Taane", "TÄNE", "te Maka\nKorero", "Nga Maaori katoa")
  expect revised(text, each(Style.all)) == text and doubts(text).is_empty()
}

test "a name doesn't protect the common word" {
  expect revised("tane, te maaka korero, Maaka") == "tāne, te māka kōrero, Māka"
}

test "quotations stay as written, and raise no questions" {
  text = "nga “nga tangata xyz” nga"
  expect revised(text) == "ngā “nga tangata xyz” ngā" and doubts(text).is_empty()
}

test "a lone vowel is doubled in capitals only among capitals" {
  expect revised("NGA KORERO Ā\nĀ TE. Ā, te", :double) == "NGAA KOORERO AA\nAA TE. Aa, te"
  expect revised("TE, Ā, TE", :double) == "TE, Aa, TE"
}

test "an approved phrase settles a word" {
  expect revised("Nga\nTangata") == "Ngā\nTāngata"
  expect revised("nga tangata", :double) == "ngaa taangata"
  expect revised("korero, keke") == "kōrero, kēkē"
  expect revised("Tane keke") == "Tane kekē"
  expect doubts("tangata whakaaro").is_empty()
}

test "a phrase doesn't reach across punctuation or paragraphs that it doesn't have" {
  text = each("ngā. Tangata", "ngā\n\ntangata", "“ngā” tangata", "ngā 2 tangata", "kōrero keke")
  expect revised(text) == text and doubts(text) == [:several_readings]
}

test "a character that can't be seen isn't a phrase's punctuation" {
  expect revised("korero \u{200b}keke") == "kōrero \u{200b}keke"
  expect revised("nga\u{200e} tangata") == "ngā\u{200e} tāngata"
}

test "a phrase doesn't overrule a writer's marks" {
  expect revised("taangata whakaaro") == "tāngata whakaaro"
  expect doubts("kēkē tangata") == [:several_readings]
}

test "where phrases disagree, a speaker is asked" {
  expect revised("nga tangata whakaaro") == "ngā tangata whakaaro"
  expect doubts("nga tangata whakaaro") == [:phrases_disagree]
}
