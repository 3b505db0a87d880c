// Whole runs on texts with divided words, beginning with the office's own examples.
import ./answers
import ./helpers { headings, mistakes, run, sheet_answering, summary }
import ./vowels { Style }

const approved = "a ā arā he hui hui-ā-tau iwi ka karakia kāwanatanga keke kēkē ki kōrero Māori matā māta+a ngā Ngāti rā tā tamariki tangata tāngata te whai whaikōrero whaka+aro whaka+āhua whare"

const list_text = """
  style: macron
  [words]
  {approved.replace(" ", "\n")}
  [phrases]
  ngā tāngata
  tangata kēkē
  tāngata Māori
  [protected]
  Ngati Toa
  Whare Korero
  """

fn is_refused(text: Str, reply: Str) -> Bool {
  mistakes(list_text, text, sheet_answering(text, reply))
    == [answers.Mistake { line: 2, problem: :not_approved }]
}

test "a break may be the printer's or the word's own hyphen" {
  outcome = run(
    list_text,
    "Ka ko-\nrero te Kawa-\r\n  natanga ki nga ta-\nmariki MA-\nORI. Ka ko\u{ad}rero te hui-a-\ntau, te hu-\ni-a-tau.\n",
  )
  expect summary(outcome)
    == (
      "Ka kō-\nrero te Kāwa-\r\n  natanga ki ngā ta-\nmariki MĀ-\nORI. Ka kō\u{ad}rero te hui-ā-\ntau, te hu-\ni-ā-tau.\n",
      7,
      0,
    )
}

test "a broken word is revised by its writer's marks, in either style, with its capitals" {
  expect summary(run(list_text, "kö-\nrero Ma-\nori MĀ-\nORI A-\nra whaka-\nahua", style: :double))
    == ("koo-\nrero Maa-\nori MAA-\nORI A-\nraa whaka-\naahua", 5, 0)
  expect summary(run(list_text, "kee-\nkee, ke-\nke, kō-\nrerō"))
    == ("kē-\nkē, ke-\nke, kō-\nrerō", 1, 2)
}

test "a broken word is settled by a phrase, and settles or disputes its neighbours" {
  outcome = run(
    list_text,
    "Nga ta-\nngata. He tangata Ma-\nori. He ta-\nngata. Nga tangata ke-\nke. He kee-\nkee.\n",
  )
  expect summary(outcome)
    == (
      "Ngā tā-\nngata. He tāngata Mā-\nori. He ta-\nngata. Ngā tangata ke-\nke. He kē-\nkē.\n",
      6,
      3,
    )
}

test "a broken word's answer counts in a phrase, and keeping the word rules the phrase out" {
  text = "ta-\nngata keke"
  (reply, expected) =
    each(("tangata", "ta-\nngata kēkē"), ("tāngata", "tā-\nngata keke"), ("keep", text))
  expect run(list_text, text, sheet_answering(text, reply)).text == expected
}

test "a word that only has the outline of a phrase's word makes no phrase" {
  text = "tangata {each("kek-\nke", "kekke", "ke-\nkeee")}"
  expect summary(run(list_text, text)) == (text, 0, 2)
}

test "listed words that differ in their hyphens are rivals only if their vowels differ too" {
  expect summary(run(list_text, "hui-a-\ntau", more: "hui-ātau")) == ("hui-ā-\ntau", 1, 0)
  expect summary(run(list_text, "hui-a-\ntau", more: "hui-atau")) == ("hui-a-\ntau", 0, 1)
}

test "a soft hyphen that was pasted into the list hides no other reading" {
  text = "ka\u{ad}ki"
  expect summary(run(list_text, text, more: "kā\u{ad}ki")) == ("kā\u{ad}ki", 1, 0)
  expect summary(run(list_text, text, more: "kā\u{ad}ki\nkaki")) == (text, 0, 1)
  expect run(list_text, text, sheet_answering(text, "kā\u{ad}ki"), more: "kā\u{ad}ki\nkaki").text
    == "kā\u{ad}ki"
}

test "a hyphen that isn't a break may also be one that the list leaves out" {
  expect summary(run(list_text, "whai-korero, whaiko\u{2010}re-\nro, hu-i-a-tau, nga ta-ngata"))
    == ("whai-kōrero, whaikō\u{2010}re-\nro, hu-i-ā-tau, ngā tā-ngata", 5, 0)
  expect summary(run(list_text, "kō-\nrero whai-kōrero", style: :double))
    == ("koo-\nrero whai-koorero", 2, 0)
}

test "a hyphen that the list has must be in the text" {
  text = each("huiatau", "hui-atau", "huia-\ntau", "hu-iat-au")
  expect summary(run(list_text, text)) == (text, 0, 1)
}

test "a word that's listed as printed or found by its breaks hides others, whatever its vowels" {
  text = each("hui-a-tau", "hui-a-\ntau")
  expect run(list_text, text, more: "huiatau").text == text.replace("-a-", "-ā-")

  marked = text.replace("hui", "hūi")
  expect summary(run(list_text, marked, more: "hūiātau")) == (marked, 0, 1)
}

test "a hyphen may lie at a join" {
  text = "He whaka-aro, he whakaa-\nro, he Whaka-Ahua, he Maa-\nori, he Ma-\naori, he mata-\na.\n"
  expect summary(run(list_text, text)) == (text.replace("Ahua", "Āhua").replace("Maa", "Mā"), 2, 2)

  doubled = run(
    list_text,
    "Ka kö-\nrero te Ma-\nori, te MĀ-\nORI. He whaka-\nahua, he whai-kōrero, he Ma-\naori.\n",
    style: :double,
  )
  expect summary(doubled)
    == (
      "Ka koo-\nrero te Maa-\nori, te MAA-\nORI. He whaka-\naahua, he whai-koorero, he Ma-\naori.\n",
      5,
      1,
    )
}

test "a long vowel that a hyphen cuts goes to a speaker, who can't choose it" {
  text = "Ma-\naori"
  outcome = run(list_text, text, style: each(Style.all))
  expect summary(outcome) == (text, 0, 1)
  expect outcome.sheet.contains(
    "both sides of a hyphen, where it can't be respelled.\n# Choices: keep\n"
  )
  expect is_refused(text, each("Māori", "Maaori", "Ma-aori"))
  expect is_refused("whakaa-\nahua", "whakaāhua")
}

test "a long vowel that a hyphen cuts is still a rival to a reading that has a join there" {
  text = "mata-\na"
  outcome = run(list_text, text, style: each(Style.all))
  expect summary(outcome) == (text, 0, 1) and outcome.sheet.contains("# Choices: māta+a, keep\n")
  expect run(list_text, text, sheet_answering(text, "māta+a")).text == "māta-\na"
    and is_refused(text, "matā")
}

test "a word with a cut long vowel counts in a phrase, and a phrase can settle its rival" {
  expect summary(run(list_text, "tangata Ma-\naori")) == ("tāngata Ma-\naori", 1, 1)

  phrases = "[phrases]\nte māta+a\nmatā ki"
  expect summary(run(list_text, "te mata-\na", more: phrases)) == ("te māta-\na", 1, 0)
  expect summary(run(list_text, "te mata-\na ki", more: phrases)) == ("te mata-\na ki", 0, 1)
  expect summary(run(list_text, "mata-\na ki", more: phrases)) == ("mata-\na ki", 0, 1)
}

test "a layout that cuts a long vowel is no rival to another layout of the same word" {
  expect summary(run(list_text, "Ngaa-\nAriki", more: "ngā+āriki")) == ("Ngā-\nĀriki", 1, 0)
}

test "a vowel isn't doubled if the broken word would then spell another" {
  expect summary(run(list_text, "kī-\ntā", style: :double, more: "kītā\nkīta+a"))
    == ("kī-\ntā", 0, 1)
}

test "a divided word's answer is a listed reading, in either style, and may overrule the writer" {
  text = each("Ta-\nngata", "Tä-\nngatā")
  expect run(list_text, text, sheet_answering(text, each("tāngata", "taangata"))).text
    == "Tā-\nngata"
  expect run(list_text, text, sheet_answering(text, "keep")).text == text
  expect is_refused(text, each("tā-ngata", "tangatā", "kōrero"))
  expect run(list_text, "whakā-\nahua", sheet_answering("whakā-\nahua", "whakaāhua")).text
    == "whaka-\nāhua"
}

test "a protected divided word stays as written, and words split in other ways go to a speaker" {
  text = "Nga-\nti Toa-korero, Whare Ko-\nrero, “he whai-korero”, he ko[rero], he ko- rero, he Nga-\nti.\n"
  expect summary(run(list_text, text)) == (text.replace("Nga-\nti.", "Ngā-\nti."), 1, 3)
}

test "a piece of a split word is looked up as it's printed, even if it has hyphens" {
  text = "{each("ko-\nrero", "kō-rero", "whare-karakia")}{each("-[te]", "- te")}"
  outcome = run(list_text, text)
  expect summary(outcome) == (text, 0, 1) and is_refused(text, "kōrero")
  expect outcome.sheet.contains("# It isn't in the word list.\n# Choices: keep\n")
}

test "a compound is a question unless it's spelled right, and a rival if it's spelled differently" {
  text = "He whai-korero, he whaiko-rero, he whare-karakia, he korero-a-iwi, he whare-Maori, he a-ra, he a-\nra, he ta-koto, he huiatau.\n"
  expect summary(run(list_text, text))
    == (
      "He whai-kōrero, he whaikō-rero, he whare-karakia, he korero-a-iwi, he whare-Maori, he a-ra, he a-\nrā, he ta-koto, he huiatau.\n",
      3,
      5,
    )
}

test "the sheet says that a word may be a compound, and gives every combination that fits" {
  (text, choices) = each(
    ("kore-\nro-a-iwi", "kōrero-a-iwi, kōrero-ā-iwi"),
    ("a-ra", "arā, a-rā, ā-rā"),
    ("keke-ā", "keke-ā, kēkē-ā"),
    ("te-kiwi", "te-kīwi (bird)"),
    ("whäre-ki", "whare-ki"),
    ("hui-a-tau-ra", "hui-ā-tau-rā"),
  )

  sheet = run(list_text, text, more: "kīwi = bird").sheet
  expect sheet.contains("# It may be a compound of approved words.\n# Choices: {choices}, keep\n")
}

test "a compound has at most five hyphens, and a single word any number" {
  expect run(list_text, "te-te-te-\nte-te-te").uncertain == 0
  expect run(list_text, "te-te-te-\nte-te-t\u{ad}e").sheet.contains("It isn't in the word list.")
  expect run(list_text, "k-a-w-a-n-a-t-a-n-g-a").text == "k-ā-w-a-n-a-t-a-n-g-a"
}

test "a compound that's spelled the same only in doubled letters is a rival only with macrons" {
  more = "kīta+a\nkītārā"
  expect summary(run(list_text, "kitaa-ra", more: more)) == ("kitaa-ra", 0, 1)
  expect run(list_text, each("kitaa-ra", "kita-ra"), style: :double, more: more).text
    == "kiitaa-raa"
}

test "a speaker may choose a compound, in either style, and nothing that it isn't" {
  text = "Kore-\nro-a-iwi"
  expect run(list_text, text, sheet_answering(text, each("kōrero-ā-iwi", "koorero-aa-iwi"))).text
    == "Kōre-\nro-ā-iwi"
  expect is_refused(
    text,
    each("kōrero-ā-īwi", "kōreroāiwi", "kōrero ā iwi", "kōre-ro-ā-iwi", "kōrero"),
  )
  expect is_refused("a-\nra", "ā-rā") and is_refused("te-Ma-aori", "te-Māori")
}

test "a compound counts in no phrase, but a phrase settles a word that it rivals" {
  phrases = "[phrases]\narā kēkē\nrā kēkē"
  expect summary(run(list_text, "te-ra keke", more: phrases)) == ("te-ra keke", 0, 2)
  expect summary(run(list_text, "a-ra keke", more: phrases)) == ("a-rā kēkē", 2, 0)
  expect run(list_text, "a-ra keke", sheet_answering("a-ra keke", "a-rā"), more: phrases).text
    == "a-rā keke"
}

test "a broken word shares its group with the whole word, so one answer for all settles both" {
  text = "ta-\nngata, tangata, tanga\u{ad}ta, ta-ngata"
  first = run(list_text, text)
  expect headings(first) == ["ta-ngata (1 place)", "ta- ngata (3 places)"]
  expect summary(run(list_text, text, first.sheet.replace("\nall:", "\nall: tāngata")))
    == ("tā-\nngata, tāngata, tānga\u{ad}ta, ta-ngata", 3, 1)
}

test "a broken and a whole word share a group only if their question and choices are the same" {
  expect headings(run(list_text, "kōrerō, kō-\nrerō")) == ["kōrerō (2 places)"]
  expect headings(run(list_text, "mataa, mata-\na")) == ["mataa (1 place)", "mata- a (1 place)"]
  expect headings(run(list_text, "keke, ke-\nkee", more: "kekē"))
    == ["keke (1 place)", "ke- kee (1 place)"]
  expect headings(run(list_text, "tangata, nga ta-\nngata keke")).size == 3
}
