fn words_in(text: Str) -> List<Text> { Document(text).tokens.map(token => token.word.written) }

test "punctuation and numbers lie between words" {
  expect words_in("\u{feff}1. Kia ora—e hoa/tama, 'ae'... ka²")
    == ["Kia", "ora", "e", "hoa", "tama", "ae", "ka"]
  expect words_in("tangata[1] a - b--c") == ["tangata", "a", "b", "c"]
}

test "a part of a word is never taken for a word" {
  word = each(
    "Ma\u{304}ori",
    "Ma¨ori",
    "Ma¯ori",
    "M\u{fffd}ori",
    "M\u{e000}ori",
    "ta\u{200b}ngata",
    "ta_ngata",
    "whaka+aro",
    "w'are",
    "ta[n]gata",
    "ta\u{ad}ngata",
    "ta-\r\n  ngata",
    "Te-Whanganui-a-Tara",
    "tari@maori.nz",
    "2A",
  )

  expect words_in("({word})") == [word]
}

test "lines are counted however they end" {
  expect Document("a\nb\r\nc\rd-\ne f\n\ng").tokens.map(token => token.line) == [1, 2, 3, 4, 5, 7]
}

test "words run on over a line's end, but not over punctuation or a blank line" {
  expect Document("a b\r\n c, d\n\ne").tokens[1..].map(token => token.runs_on())
    == [true, true, false, false]
}

test "splitting a text loses nothing" (text: Text) { expect Document(text).text() == text }
