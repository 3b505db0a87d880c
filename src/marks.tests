fn parts(word: Str) -> List<(Text, Text)> {
  letters_of(word).map(letter => (letter.base, letter.marks))
}

test "a mark is separated, whether or not it's composed with its letter" {
  expect parts(each("Kā", "ka\u{304}")) == [("k", ""), ("a", "\u{304}")]
  expect parts(each("Ö", "o\u{308}")) == [("o", "\u{308}")]
  expect parts("ḵ") == [("k", "\u{331}")]
}

test "a letter keeps its case and its spelling" {
  expect letters_of("A\u{304}")
    == [Letter { written: "A\u{304}", base: "a", marks: "\u{304}", is_capital: true }]
}

test "a mark may have no letter, and a word may be empty" {
  expect parts("\u{304}a") == [("", "\u{304}"), ("a", "")]
  expect parts("").is_empty()
}

test "any text is separated into letters without loss" (word: Text) {
  expect letters_of(word).map(letter => letter.written).join("") == word
}
