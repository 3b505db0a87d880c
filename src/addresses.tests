import ./helpers { office_list, run, sheet_answering, summary }

const list_text = "style: macron\n[words]\nngā\nkeke\nkēkē"

test "a web address stays as written, and raises no question" {
  (first, rest) = (
    "https://example.org/maori/korero?nga=keke",
    "(WWW.MAORI.NZ/NGA), http://example.org/ko-\nrero",
  )

  outcome = run(office_list, "Nga korero:{first} mo te Maori {rest}\nnga korero.\n", style: :double)
  expect summary(outcome) == ("Ngaa koorero:{first} moo te Maaori {rest}\nngaa koorero.\n", 6, 0)
}

table Part    | text: Str   | begins_address: Bool {
  http        | "http://x"  | true
  https       | "HTTPS://"  | true
  mixed       | "Https://1" | true
  www         | "www.x"     | true
  capitals    | "WWW.X"     | true
  inside_word | "xwww.x"    | true
  one_slash   | "http:/x"   | false
  ftp         | "ftp://x"   | false
  no_dot      | "www"       | false
  two_letters | "ww.x"      | false
  domain      | "x.nz"      | false
}

table Gap        | text: Str   | is_space: Bool {
  slash          | "/"         | false
  query          | "?"         | false
  comma          | "),"        | false
  dash           | "—"         | false
  unseen         | "/\u{200b}" | false
  space          | " "         | true
  tab            | "\t"        | true
  no_break_space | "\u{a0}"    | true
  line_end       | "/\n"       | true
  old_mac        | "\r"        | true
}

test "a word stays as written just if an address has begun since the last space" (
  parts: List<(Part?, Gap)>,
) {
  var text = "", expected = "", is_inside = false
  for (part, gap) in parts {
    if part?.begins_address == true { is_inside = true }
    text.add("{part?.text else "nga"}{gap.text}")
    expected.add("{part?.text else if is_inside { "nga" } else { "ngā" }}{gap.text}")
    if gap.is_space { is_inside = false }
  }

  expect run(list_text, text).text == expected
}

test "a word that's joined to an address stays as written, and nobody is asked about it" {
  text = each("nga-www.x", "nga-[www.x]", "www.x/n-\nga", "www.x/keke-\n[nga]", "www.x/12", "www.")
  outcome = run(list_text, "nga {text} nga")
  expect outcome.text == "ngā {text} ngā" and outcome.uncertain == 0
}

test "an address ends at a line's end, even inside a word" {
  expect run(list_text, "www.x/n-\nga/nga").text == "www.x/n-\nga/ngā"
}
