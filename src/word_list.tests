fn spellings(list: WordList, written: Str) -> List<Text> {
  word = Word(written)
  list.entries_for(word.bare)
    .filter(entry => entry.can_be(word))
    .map(entry => word.respelled(entry.reading, :macron, false).written)
}

test "a word's own marks narrow its readings" {
  list = WordList.parse("style: macron\n[words]\nkeke\nkekē\nkēkē")
  expect spellings(list, "keke") == ["keke", "kekē", "kēkē"]
  expect spellings(list, "kekee") == ["kekē", "kēkē"]
  expect spellings(list, "këke") == ["kēkē"]
  expect spellings(list, each("keeeke", "kaka")).is_empty()
}

test "a list may be written in doubled letters" {
  list = WordList.parse("style: double\n[words]\nMaaori\nwhaka+aro")
  expect spellings(list, "maori") == ["māori"]
  expect spellings(list, "whakaaro") == ["whakaaro"]
}

test "words that are said alike are one reading" {
  list = WordList.parse("style: macron\n[words]\nrā = sun\nRā = sail\nrä")
  expect list.entries_for("ra").map(entry => entry.meanings) == [["sun", "sail"]]
}

test "a reading that was pasted with a soft hyphen in it is still a reading" {
  list = WordList.parse("style: macron\n[words]\nta\u{ad}ngata\ntāngata")
  expect spellings(list, "tangata") == ["tangata", "tāngata"]
}

fn usual_spellings(lines: Str) -> List<Text> {
  list = WordList.parse("style: macron\n[words]\n{lines}")
  list.entries_for("ki").filter(entry => entry.is_usual).map(entry => entry.spelling)
}

test "a star after a spelling marks the usual reading" {
  line = "ki{each("*", " *", "\t* ", "\u{a0}*\u{200b}")}{each("", "= at", " = at *", "# at")}"
  expect usual_spellings("kī\n{line}\nte *") == ["ki"]
}

test "a star in a meaning, a comment, a phrase or a name marks no usual reading" {
  line = each("ki = at *", "ki =*", "ki # *", "[phrases]\nkī ki *", "[protected]\nki *")
  expect usual_spellings("ki\nkī\n{line}").is_empty()

  list = WordList.parse("style: macron\n[words]\nki * = at *")
  expect list.entries_for("ki")[0].meanings == ["at *"]
}

test "a reading that's listed twice is usual if either line has the star" {
  lines = each("ki *\nkī\nki", "ki\nkī\nKi *", "ki *\nkī\nki *", "ki *\nkī\nk\u{ad}i *")
  expect usual_spellings(lines) == ["ki"]
}

test "a star on a second reading is a mistake at the later line" {
  lines = each("ki *\nte\nkī *", "kī\nki *\nKï*", "ki *\n[words]\nk\u{ad}ī *", "kī *\nki\nki+i *")
  expect usual_spellings("{lines}\nki *") fails Mistake { line: 5, problem: :second_star }
}

test "a list may have comments, Windows line ends and its sections in any order" {
  text = "\u{feff}# Ours\r\nstyle: macron\r\n\r\n[phrases]\r\nte rā\r\n[words]\r\n te \r\nrā\r\n"
  expect spellings(WordList.parse(text), "ra") == ["rā"]
}

test "a mistake in a word list is reported with its line" {
  expect WordList.parse(each("", "[words]", "style: dots")) fails Mistake {
    line: 1,
    problem: :no_style,
  }

  (body, problem) = each(
    ("\nte", Problem.no_section),
    ("\n[names]", Problem.no_section),
    ("[words]\nte rā", Problem.not_one_word),
    ("[words]\n= sun", Problem.not_one_word),
    ("[words]\n* = sun", Problem.not_one_word),
    ("[words]\n* te", Problem.not_one_word),
    ("[words]\nte**", Problem.not_one_word),
    ("[words]\nte * *", Problem.not_one_word),
    ("[words]\nwhakaaahua", Problem.unclear_vowels),
    ("[phrases]\nwhakaaahua te", Problem.unclear_vowels),
    ("[phrases]\nte", Problem.short_phrase),
    ("[phrases]\nte raa\n[words]\nte\nra", Problem.unapproved_word),
    ("[protected]\n1840", Problem.no_name),
  )

  expect WordList.parse("style: double\n{body}") fails Mistake { line: 3, problem }
}

test "no line in a word list makes the reader panic" (section: Section, line: Text, style: Style) {
  _ = WordList.parse("style: {style.name}\n[{section.name}]\n{line}") catch _ { return }
}
