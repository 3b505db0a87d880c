fn reading(spelling: Str) -> Reading { Reading.shown_by(spelling, :macron) else panic("unclear") }

fn respell(written: Str, spelling: Str, style: Style) -> Text {
  word = Word(written)
  expect word.can_mean(reading(spelling))
  word.respelled(reading(spelling), style, word.is_in_capitals).written
}

test "every way to write a long vowel is converted to either style" {
  written = each("Māori", "Ma\u{304}ori", "Maaori", "Mäori", "Ma\u{308}ori", "Maori")
  expect Word(written).bare == "maori"
  expect respell(written, "māori", :macron) == "Māori"
  expect respell(written, "māori", :double) == "Maaori"
}

test "a respelled word keeps its capitals" {
  expect respell("Aae", "āe", :macron) == "Āe"
  expect respell("Āe", "āe", :double) == "Aae"
  expect respell("ĀE", "āe", :double) == "AAE"
  expect respell("MAAORI", "māori", :macron) == "MĀORI"
  expect respell("whakaAhua", "whakaāhua", :double) == "whakaAahua"
}

test "a capital at a join stays with its own vowel" {
  expect respell("NgaaAriki", "ngā+ariki", :macron) == "NgāAriki"
  expect respell(each("NgāAriki", "NgaAriki"), "ngā+ariki", :double) == "NgaaAriki"

  written = "Ng{each("a", "aa", "ā", "ä")}{each("A", "Aa", "Ā", "Ä")}hua"
  expect respell(written, "ngā+āhua", :macron) == "NgāĀhua"
  expect respell(written, "ngā+āhua", :double) == "NgaaAahua"
}

test "vowels that meet at a join stay apart" {
  expect respell("whakaaro", "whaka+aro", each(Style.all)) == "whakaaro"
  expect respell(each("whakaahua", "whakaaahua"), "whaka+āhua", :macron) == "whakaāhua"
  expect respell("whakaāhua", "whaka+āhua", :double) == "whakaaahua"
  expect not Word(each("whakāro", "whakaro")).can_mean(reading("whaka+aro"))
}

test "a list in doubled letters needs a sign at each join" {
  expect Reading.shown_by("whaka+aahua", :double) == reading("whakaāhua")
  expect Reading.shown_by("whaka+aro", :double) == reading("whakaaro")
  expect Reading.shown_by("whakaaahua", :double) is none
  expect Reading.shown_by("a++a", :macron) is none
}

test "a tribe's other marks and apostrophes are kept as written" {
  expect respell("K\u{331}ai", "ḵāi", :macron) == "K\u{331}āi"
  expect respell("w’anau", "w'ānau", :macron) == "w’ānau"
  expect Word("w{each("‘", "ʼ", "ʻ")}a{each("\u{2010}", "\u{2011}")}nau").bare == "w'a-nau"
  expect not Word("Kai").can_mean(reading("ḵāi"))
  expect not Word("Máori").can_mean(reading("māori"))
}

test "every vowel is read and written in each of its forms" {
  forms = each("aāäAĀÄ", "eēëEĒË", "iīïIĪÏ", "oōöOŌÖ", "uūüUŪÜ").char_list()
  at = each(0, 3)
  plain = forms[at]
  written = each(
    "{plain}",
    "{plain}{plain}",
    "{plain}\u{304}",
    "{plain}\u{308}",
    "{forms[at + 1]}",
    "{forms[at + 2]}",
  )
  expect respell(written, "{forms[1]}", :macron) == "{forms[at + 1]}"
  expect respell("K{written}", "k{forms[1]}", :double) == "K{plain}{plain}"
  expect Word(written).is_spelled_as(reading("{forms[1]}"), :macron)
    == (written == "{forms[at + 1]}")
}

// The proof about a second run starts from this.
test "a respelled word is read back as it was written" (
  picks: List<u8>,
  lengths: List<Length>,
  style: Style,
  in_capitals: Bool,
) {
  pieces = "a A ā Ä e O á ǟ \u{304} \u{308} \u{301} k Ḵ İ ß 한 - ’ + 2 ¨".words().list()
  word = Word(picks.map(pick => pieces[Int(pick) % pieces.size]).join(""))
  runs =
    List.filled_by(word.runs.size, at => lengths.first_items(at % 3) + [lengths.get(at) else :long])
  revised = word.respelled(Reading { bare: word.bare, runs }, style, in_capitals)
  again = Word(revised.written)
  expect again.reads_like(revised) and again.bare_chars == word.bare_chars
}

test "a word's runs can be found from its bare form" (drawn: List<Size>) {
  letters = "aAāäáâeoōİıøkḵ-'¨\u{ad}\u{200b}\u{301}\u{304}\u{308}\u{20dd}".char_list()
  word = Word(Text.from_chars(drawn.map(index => letters[index % letters.size])))
  chars = word.bare.char_list()
  var found = ""
  for at, char in chars {
    if is_run_at(chars, at) { found.push_char(char) }
  }

  expect found == word.runs.map(run => run.vowel.name).join("")
}
