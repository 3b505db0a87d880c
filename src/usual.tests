// Whole runs with a list that has stars, beginning with the office's own examples.
import ./helpers { headings, results, run, summary }
import ./vowels { Style }

const list_text = """
  style: macron
  [phrases]
  i kī
  ki a koe
  ā rātou
  [words]
  a *
  ā
  ara *
  arā
  he
  i
  ia
  ka
  keke* = cake
  kekē = to creak
  kēkē = armpit
  kī = to say
  ki * = towards
  koe
  kōrero
  matā
  mata+a *
  ngā *
  o *
  ō
  rā
  rātou
  tangata
  tāngata
  te
  whare
  """

fn is_as_without_stars(text: Str, style: Style, more: Str = "") -> Bool {
  unstarred = "{list_text}\n{more}".replace("*", "")
  results(run(list_text, text, "", style, more)) == results(run(unstarred, text, "", style))
}

test "a word in its usual reading is neither on the sheet nor counted" {
  outcome = run(list_text, "Ka korero nga tangata o te whare ki a ia. KI TE WHARE. He keke.\n")
  expect summary(outcome)
    == ("Ka kōrero ngā tangata o te whare ki a ia. KI TE WHARE. He keke.\n", 2, 1)
  expect headings(outcome) == ["tangata (1 place)"]
}

test "a phrase outranks a star, even if it's disputed" {
  outcome =
    run(list_text, "I ki ia. He whare a ratou. I ki a koe. Ka korero ki a koe. Ki te whare.\n")
  expect summary(outcome)
    == ("I kī ia. He whare ā rātou. I ki a koe. Ka kōrero ki a koe. Ki te whare.\n", 4, 2)
  expect headings(outcome) == ["a (1 place)", "ki (1 place)"]
}

test "the writer's marks outrank a star" {
  expect summary(
    run(
      list_text,
      "He keke, he keekee, he kekee, he këke. Ka kii, ka kï, ka kī, ka ki. He mataa.\n",
    )
  ) == ("He keke, he kēkē, he kekee, he kēkē. Ka kī, ka kī, ka kī, ka ki. He mataa.\n", 4, 1)
}

test "a star holds in doubled letters, and in a list that's written in them" {
  expect summary(
    run(list_text, "Ka kī ngā tāngata o te whare ki a ia. He keke, he kekē.\n", style: :double)
  ) == ("Ka kii ngaa taangata o te whare ki a ia. He keke, he kekē.\n", 3, 1)

  list = "style: double\n[words]\nki* = towards\nkii\nki = at\na = of *\naa\nia\nhe\nkeke * = cake\nkeekee\nkeke * = biscuit\n"
  expect summary(run(list, "Ki a ia, he keke.\n", style: :double)) == ("Ki a ia, he keke.\n", 0, 1)
}

test "a star holds for divided words, but not for a possible compound, a cut vowel or a piece" {
  text = "He ke-\nke, he ke-ke, he a-\nra, he a-ra, he mata-\na, he keke-[te].\n"
  outcome = run(list_text, text, style: each(Style.all))
  expect summary(outcome) == (text, 0, 3)
  expect headings(outcome) == ["keke (1 place)", "a-ra (1 place)", "mata- a (1 place)"]
}

test "stars make no difference to a word with one reading, or with any doubt but which it has" {
  text = each("a-ra", "ki-a", "mata-\na", "keke-[te]", "i ki a koe", "kiii", "matā", "II", "nga")
  expect is_as_without_stars(text, each(Style.all), "ī *")
}

test "a star never respells a word, so one that isn't spelled as its usual reading is asked about" {
  (text, style) = (each("tangata", "ta-\nngata", "ta-ngata", "kaka", "kakä"), each(Style.all))
  more = "tāngata *\nkakā *\nkākā"
  expect summary(run(list_text, text, "", style, more)) == (text, 0, 1)
  expect is_as_without_stars(text, style, more)
}

test "a usual reading's long vowel has to be in the style of the run" {
  (text, more) = ("kakā, kakaa, II", "kakā *\nkākā\nī *\ni+i")
  expect headings(run(list_text, text, "", :macron, more)) == ["II (1 place)", "kakaa (1 place)"]
  expect headings(run(list_text, text, "", :double, more)) == ["kakā (1 place)"]
}

test "a divided word that may be several listed words has to be right in each star that fits" {
  (text, more, uncertain) = each(
    ("ka-\nko", "kako *\nka-kō", 0),
    ("ka-\nko", "kako *\nka-ko *\nkakō", 0),
    ("ka-\nko", "kako *\nka-kō *", 1),
    ("ka-\nko", "ka-kō *\nkako *", 1),
    ("ka-\nkō", "kako *\nka-kō *\nkākō", 0),
  )

  expect summary(run(list_text, text, more: more)) == (text, 0, uncertain)
}
