fn labels_in(text: Str) -> List<Text> { labels(Document(text).tokens) }

test "an excerpt has five words on each side, on one line" {
  text = Document("\u{feff}(a b c d e f,\r\n  g h i j k l m.)\n")
  expect excerpt(text, 6) == "… b c d e f, [g] h i j k l …"
  expect excerpt(text, 0) == "([a] b c d e f …"
  expect excerpt(text, 12) == "… h i j k l [m].)"
}

test "a label is the same in every release" { expect labels_in("te keke")[1] == "a8e54ed607c8f6af" }

test "a label depends on each of the five words on either side, and no others" {
  passage = "b c d f g h keke j k l m n p".words().list()
  expect labels_in(passage.join(" "))[6] == "95b61a21ef04ba7a"

  at = each(0..13)
  var edited = copy passage
  edited[at] = "x"
  expect (labels_in(edited.join(" "))[6] == "95b61a21ef04ba7a") == (at is 0 | 12)
}

test "a label survives revision, and edits outside its passage" {
  expect labels_in("Nga keke Maaori") == labels_in("ngā kēkē\nmāori")
  expect labels_in("b c d f g keke")[5] == labels_in("x y b c d f g keke")[7]
  expect labels_in("b c d f g keke")[5] != labels_in("x c d f g keke")[5]
}

test "no label passes to another copy of its passage" {
  verse = "b c d f g keke h j k l m "
  expect not labels_in(verse.repeat(each(1, 3))).has(labels_in(verse.repeat(2))[5])
}

test "no two words share a label" (choices: List<Bool>) {
  found = labels_in(choices.map(choice => if choice { "te" } else { "keke" }).join(" "))
  expect Set.of(found).size == choices.size
}
