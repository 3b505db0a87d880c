import ./document { Document }
import ./helpers { doubts, office_list, run, summary }

// Returns the words that are inside quotations.
fn quoted(text: Str) -> Text {
  found = Quotations(text)
  tokens = Document(text).tokens.filter(token => found.has_char(token.start))
  tokens.map(token => token.word.written).join(" ")
}

test "each kind of quotation mark protects what it encloses" {
  text = each(
    "a \"b c\" d",
    "a “b c” d",
    "a 'b c' d",
    "a ‘b c’ d",
    "a «b c» d",
    "a ‹b c› d",
    "a „b c” d",
    "a ‚b c’ d",
    "a `b c' d",
    "a:\"b, c.\" d",
    "a \" b c \" d",
    "a (\"…b\nc!\"), d",
  )

  expect quoted(text) == "b c"
  expect Quotations(text).warnings.is_empty()
}

test "quotations may nest, or follow each other" {
  expect quoted("a \"b 'c' d\" e") == "b c d"
  expect quoted("a \"b \"c\" d\" e") == "b c d"
  expect quoted("\"a\" b \"c\" d ‘e’ f") == "a c e"
}

test "an apostrophe neither opens nor closes a quotation" {
  expect quoted("w'are M‘Lean ’tis a") == ""
  expect quoted("a ‘w’are b’ c") == "w’are b"
  expect quoted("a ‘chiefs’ land’ b") == "chiefs land"
}

test "an apostrophe that ends a word can't be told from a closing mark" {
  expect quoted("w'are M‘Lean ’tis chiefs’ a") == "w'are M‘Lean tis chiefs"
  expect Quotations("a ‘chiefs’ land’ b").warnings.is_empty()
}

test "an opening mark may be repeated on each line or paragraph" {
  expect quoted("a “b\n\n“c\n\n“d” e") == "b c d"
  expect quoted("a\n\" b\n\" c\n\" d,\"\n\ne") == "b c d"
}

test "a missing mark protects to the edge of the paragraph, with a warning" {
  unclosed = "a\nb \"c\nd\r\n \r\ne \"f\" g"
  expect quoted(unclosed) == "c d f"
  expect Quotations(unclosed).warnings == [Warning { line: 2, oddity: :unclosed }]

  unopened = "a\n\nb\nc” d"
  expect quoted(unopened) == "b c"
  expect Quotations(unopened).warnings == [Warning { line: 4, oddity: :unopened }]
}

test "a quotation may span paragraphs, with a warning" {
  text = "a “b\n\nc\n\nd” e"
  expect quoted(text) == "b c d"
  expect Quotations(text).warnings == [Warning { line: 1, oddity: :long }]
}

test "no marks around or inside a quotation take away its protection" (
  before: Text,
  inside: Text,
  after: Text,
) {
  text = "{before}“{inside.replace("\n", " ").replace("\r", " ")} a”{after}"
  expect Quotations(text).has_char(before.char_count() + inside.char_count() + 2)
}

test "a quotation in single marks may have a verse's or a footnote's number beside it" {
  expect quoted(each("a 12‘b c’ d", "a 12'b c' d")) == "c"
  expect quoted("a 12`b c' d") == "b c"
  expect quoted(each("a ‘b\n\nc’1 d", "a ‘b\n\nc.’1 d", "a 'b\n\nc'1 d")) == "b c"
}

test "an opening mark may be a reversed one" {
  expect quoted(each("a ‛b c’ d", "a \u{201f}b c” d")) == "b c"
}

table Marks       | opening: Str | closing: Str {
  curly_single    | "‘"          | "’"
  curly_double    | "“"          | "”"
  straight_single | "'"          | "'"
  straight_double | "\""         | "\""
  low_single      | "‚"          | "’"
  low_double      | "„"          | "”"
  reversed_single | "‛"          | "’"
  reversed_double | "\u{201f}"   | "”"
  angled_single   | "‹"          | "›"
  angled_double   | "«"          | "»"
  typed           | "`"          | "'"
}

test "whatever touches its marks, a quotation is protected and the text around it isn't" {
  marks = each(Marks.all)
  for lead in " |\n|:|,|—|(|[| 12|[12]".split('|') {
    for inside in "b c|b\nc|b\n\nc".split('|') {
      for trail in "|,|.|—|)|1|¹|[1]".split('|') {
        text = "a{lead}{marks.opening}Ko {inside}{marks.closing}{trail} d"

        // A word that's joined to a number begins outside the quotation.
        expect quoted(text).trim_prefix("Ko ") == "b c"
      }
    }
  }
}

test "whatever became of its opening mark, a quotation is protected, and reported" {
  marks = each(Marks.all)
  for lead in " |, |,|:|—| (|\n".split('|') {
    for opening in ["", "*", "’", marks.closing] {
      for inside in "Ko b c| Ko b c|Ko b\nc.".split('|') {
        text = "a ‘z’ a\n\nka{lead}{opening}{inside}{marks.closing} d"
        expect quoted(text).replace("ka ", "") == "z Ko b c"

        // Only a straight mark can have been recognized.
        if opening is not "'" | "\"" {
          expect quoted(text) == "z ka Ko b c"
          expect Quotations(text).warnings.last()
            == Warning { line: text.lines().size, oddity: :unopened }
        }
      }
    }
  }
}

test "a backward mark protects up to any mark of its kind, and the warnings stay the same" {
  (opening, closings) = each(("”", "“„\u{201f}”\""), ("»", "«»"), ("›", "‹‘‚‛`›’'"))
  for lead in "|\u{feff}|a |a\u{a0}|a\n|a\r|a\n\n|‘a’ “a” «a» ".split('|') {
    for inside in ["Ko b", "ā\nb.", "w’are b", if opening == "»" { "c “c” b" } else { "c «c» b" }] {
      for closing in closings.chars {
        text = "{lead}{opening}{inside}{closing}\n\nd"
        expect quoted(text).ends_with(quoted("“{inside}”"))
        expect Quotations(text).warnings
          == Quotations("{lead}{opening} {inside}{closing}\n\nd").warnings
      }
    }
  }
}

test "a mark isn't backward unless it begins a word, and has another after it in its paragraph" {
  (closing, opening) = each(("”", "“"), ("»", "«"), ("›", "‹"))
  for middle in ["{closing}b", ",{closing}b", " {closing} b", " {closing}1 b", " {closing}b\n\n"] {
    expect quoted("a{middle} {opening}c{closing} d") == "a c"
  }

  expect quoted("a {closing}b {opening}c{closing} d") == "a b c"
  expect quoted("a {closing}b c") == "a"
  expect quoted("a »b “c” d") == "a c"
}

test "an apostrophe beside a number neither opens nor closes a quotation" {
  year = each("1840's", "1840‘s", "1840’S", "’45", "(’45)", "5'6", "1W’atua1840'keke")
  expect quoted("a {year} b") == ""
  expect quoted("a ‘b {year} c\n\nd’ e").ends_with("c d")
}

test "a straight mark that could face either way doesn't leave a hole in a quotation" {
  expect quoted(each("a “b \" c \" d” e", "a ‘b ' c ' d’ e", "a \"b (\"…c…\") d\" e")) == "b c d"
}

test "a straight mark that could face either way may be the one that closes" {
  expect quoted("a \"b\n\nc\n\nd{each("!\",", " \"", ".\"1")}\n\ne") == "b c d"
}

test "a guess about a quotation mark is reported if it protects more" {
  expect Quotations("a “b\n c \" d \" e” f").warnings == [Warning { line: 2, oddity: :unclear }]
  expect Quotations("“a\n\nb \"").warnings.has(Warning { line: 1, oddity: :long })
}

test "a straight mark opens a quotation if none is waiting for its end" {
  expect quoted("a\n\nb \" c\n\nd") == "c"
  expect quoted("a \" b\n\" c.\"\n\nd\n\n".repeat(2)) == "b c b c"
}

// What lies on each side of the opening mark, and then on each side of the closing one.
table Opening        | outside: Str | inside: Str {
  close_set          | " "          | ""
  spaced             | " "          | " "
  after_colon        | ":"          | "…"
  in_brackets        | " ("         | "…"
  after_dash         | ":—"         | " "
  spaced_in_brackets | " ("         | " "
}

table Closing         | inside: Str | outside: Str {
  close_set           | ""          | " "
  spaced              | " "         | " "
  before_comma        | "!"         | ", "
  before_stop         | "?"         | ". "
  before_dash         | ","         | "—"
  before_footnote     | "."         | "1 "
  broken_off          | "—"         | " "
  spaced_before_comma | " "         | ", "
  spaced_before_stop  | " "         | ". "
  spaced_in_brackets  | " "         | ") "
}

data Setting { marks: Marks, opening: Opening, closing: Closing }
type Settings = List<Setting> where it.size <= 3

fn Setting.around(self, words: Str) -> Text {
  "{@opening.outside}{@marks.opening}{@opening.inside}{words}{@closing.inside}{@marks.closing}{@closing.outside}"
}

test "however its marks are set, no word of a quotation is left out, nor of those inside it" (
  outer: Setting,
  drawn: Settings,
  has_paragraphs: Bool,
) {
  // In " a " b " c ", nothing shows that b is inside a quotation. The next test has it between two.
  is_plain = outer.opening is :close_set or outer.marks.opening != outer.marks.closing
  inner = drawn.filter(
    setting => is_plain or setting.marks != outer.marks or setting.opening is :close_set
  )
  gap: Text = if has_paragraphs { "\n\n" } else { " " }
  speech = "q{gap}q{inner.map(setting => "{setting.around("q q")}q").join("")}{gap}q"
  expect quoted("a{outer.around(speech)}b").count("q") == speech.count("q")
}

test "the words between two quotations aren't taken for one inside them" {
  text = each(
    "\" a \" b \" c \"",
    "b \" a \" b \" c.\"",
    "\" a,\" b, \" c.\"",
    "\"a,\"—b—\"…c\"",
    "\"a!\", b, \" c\"",
    "\"a \" b \"c\"",
    "\"a \" b\n\nb \" c\"",
  )

  expect quoted(text) == "a c" and Quotations(text).warnings.is_empty()
}

test "a byte-order mark makes no difference to what's quoted" (first: Setting) {
  text = "{first.around("a b").trim_start()}c"
  expect quoted("\u{feff}{text}") == quoted(text)
}

test "a word that's quoted with precomposed vowels is quoted with decomposed ones" {
  (marks, accent) = (each(Marks.all), each("\u{304}", "\u{308}", "\u{302}"))
  for lead in ["", "{marks.opening}", "{marks.opening}b\n\n"] {
    for trail in "| |1|1 |.|s|s ".split('|') {
      text = "a{accent} {lead}c ka{accent}{marks.closing}{trail} d"
      found = unicode.nfc(quoted(text))
      expect quoted(unicode.nfc(text)).words().all(word => found.words().has(word))
    }
  }
}

// Each of these has a space on one side of the mark, and on the other what may lie on either.
const leads = ":|—|–|-|(|[|:—|,—"
const trails = ",|;|:|!|?|)|]|.|.)|. ..."

type Slots = List<(Marks, u8, u8)> where it.size <= 6

test "a mark that has punctuation on one side and a space on the other pairs as a spaced one does" (
  slots: Slots,
) {
  (before, after) = (leads.split('|').list(), trails.split('|').list())
  var text = "", spaced = ""
  for at, (marks, shape, pick) in slots {
    (word, space) = (" w{at}", [" ", "\u{a0}", "\n", "\r\n"][Int(shape) / 4 % 4])
    (mark, next) = (["'", "\""][pick % 2], Int(pick) / 2)
    (set, plain) = match shape % 4 {
      0 => ("{before[next % before.size]}{mark}{space}", " {mark}{space}")
      1 => ("{space}{mark}{after[next % after.size]}", "{space}{mark} ")
      2 => (" {marks.opening}q", " {marks.opening}q")
      else => ("{marks.closing}", "{marks.closing}")
    }

    text.add("{word}{set}")
    spaced.add("{word}{plain}")
  }

  // A mark with no partner may protect more, and then that's reported.
  (found, expected) = (quoted("{text} z"), quoted("{spaced} z"))
  expect expected.words().all(word => found.words().has(word))
  expect found == expected
    or Quotations("{spaced} z").warnings.any(warning => warning.oddity is :unclosed)
}

test "two marks that each lie between punctuation and a space protect just the words between them" {
  (mark, space) = (each("\"", "'"), each(" ", "\n"))
  openings = leads.split('|').map(lead => "{lead}{mark}{space}") + ["{space}{mark}... "]
  closings = trails.split('|').map(trail => " {mark}{trail} ") + ["—{mark}{space}", " {mark} "]
  for opening in openings {
    for closing in closings {
      text = "a{opening}b{closing}c\n\nd{opening}e{closing}"
      expect quoted(text) == "b e" and Quotations(text).warnings.is_empty()
    }
  }
}

test "a mark before an ellipsis still opens a quotation, even inside another" {
  text = "a \"b \"{each("...", "..", ". . . ", "…")}c\" d\" e"
  expect quoted(text) == "b c d" and Quotations(text).warnings.is_empty()
}

test "a mark after a colon, a dash or a bracket that has no partner may face either way" {
  (mark, after) = (each("\"", "'"), each(" c\nd\n\ne", "\nc d\n\ne", ""))
  for lead in leads.split('|') {
    text = "z\n\na\nb{lead}{mark}{after}"
    expect quoted(text) == if after.is_empty() { "a b" } else { "a b c d" }
    expect Quotations(text).warnings.map(warning => warning.line) == [4]
  }
}

test "speech of several paragraphs may break off with a dash, whatever comes after it" {
  rest = each("", " \" e \"", " \" e\n\" f.\"", " e\" f")
  text = "a \"b\n\nc\n\nd{each("—", "–", "-", ",—")}\" z{rest}"
  expect quoted(text).starts_with("b c d")
  expect Quotations(text).warnings.has(Warning { line: 1, oddity: :long })
}

test "a quotation that's never closed doesn't run on to one that a colon or a bracket leads to" {
  expect quoted("a \"b\n\nc\n\nd{each(":", ":—", ":--", " (", " [")}\" e \" f") == "b e"
}

table Space  | text: Str {
  one        | " "
  line_end   | "\n"
  blank_line | "\n\n"
  paragraph  | "\n\nq\n\n"
}

// The spaces are those after the opening mark, between the words and before the closing mark.
data Inner {
  opening: Opening,
  closing: Closing,
  spaces: [Space; 3],
  is_repeated: Bool,
  after: Space,
}

type Inners = List<Inner> where it.size <= 3

fn Inner.text(self, mark: Str) -> Text {
  opening = @opening.outside + mark + @opening.inside.replace(" ", @spaces[0].text)
  closing = @closing.inside.replace(" ", @spaces[2].text) + mark + @closing.outside
  repeat: Text = if @is_repeated { "\n{mark} q" } else { "" }
  "{opening}q{@spaces[1].text}q{repeat}{closing}q{@after.text}q"
}

test "wherever its lines and paragraphs end, straight marks leave no hole in a curly quotation" (
  first: Space,
  inner: Inners,
  is_single: Bool,
) {
  (opening, mark, closing) = if is_single { ("‘", "'", "’") } else { ("“", "\"", "”") }
  speech = "q{first.text}q{inner.map(each => each.text(mark)).join("")}"
  found = quoted("a\n\nb {opening}{speech}{closing} c\n\nd")
  expect found.count("q") == speech.count("q") and not found.has('a') and not found.has('d')
}

test "an inner closing mark that begins a line leaves no hole in a plainly opened quotation" {
  (opening, mark, closing) = each(("“", "\"", "”"), ("\"", "\"", "\""), ("'", "'", "'"))
  text = "a {opening}b {mark} c\n{mark}{each(" ", ", ")}d{closing} e"
  expect quoted(text) == "b c d"
  expect Quotations(text).warnings == [Warning { line: 1, oddity: :unclear }]
}

test "an inner quotation's closing mark may have a footnote's number after it" {
  expect quoted("a “b\n\n(\"…c\n\nd.\"1 e” f") == "b c d e"
}

test "a straight mark may still close a curly quotation, or open one" {
  text = each("“a \" b\n\nb \" c \"", "“a \" b\n\nb \"c”", "“a\" b\n\nb \" c”", "“a \" b\n\n“c”")
  expect quoted(text) == "a c" and Quotations(text).warnings.is_empty()
}

test "no word is left out of the quotations in a paragraph, whichever repeat their marks" (
  drawn: List<(Opening, Closing, Bool)>,
  is_single: Bool,
) {
  mark = if is_single { "'" } else { "\"" }
  var text = "a\n\nb"
  for (opening, closing, is_repeated) in drawn {
    repeat: Text = if is_repeated { "\n{mark} q" } else { "" }
    text.add(
      "{opening.outside}{mark}{opening.inside}q{repeat}{closing.inside}{mark}{closing.outside}b"
    )
  }

  found = quoted("{text}\n\nc")
  expect found.count("q") == text.count("q") and not found.has('a') and not found.has('c')
}

// The tests below are whole runs, mostly on the office's own examples.

test "quotations stay as written, and raise no questions" {
  text = "nga “nga tangata xyz” nga"
  expect run(office_list, text).text == "ngā “nga tangata xyz” ngā"
    and doubts(run(office_list, text)).is_empty()
}

test "a quotation whose single opening mark isn't recognized stays as written, with a warning" {
  outcome = run(
    office_list,
    "Nga iwi: ’nga korero’ nga\n\nKa mea,' nga korero' nga\n\nKa mea‘nga korero’ nga\n",
  )
  expect outcome.text
    == "Nga iwi: ’nga korero’ ngā\n\nKa mea,' nga korero' ngā\n\nKa mea‘nga korero’ ngā\n"
  expect outcome.warnings == [1, 3, 5].map(line => Warning { line, oddity: :unopened })
}

test "an apostrophe is taken for a closing mark only at a word's end" {
  outcome = run(
    office_list,
    "Nga korero 1840's, nga korero ’45, nga Ngati Toa’s korero.\n\nNga chiefs’ korero.\n\nNga ‘chiefs’ korero’ nga.\n",
  )
  expect outcome.text
    == "Ngā kōrero 1840's, ngā kōrero ’45, ngā Ngati Toa’s kōrero.\n\nNga chiefs’ kōrero.\n\nNgā ‘chiefs’ korero’ ngā.\n"
  expect outcome.warnings == [Warning { line: 3, oddity: :unopened }]
}

test "a closing mark is found between a decomposed macron and a footnote's number" {
  expect run(office_list, "’korero nga\u{304}’1 korero").text == "’korero nga\u{304}’1 kōrero"
  expect run(office_list, "korero nga\u{304}\"1").text == "korero nga\u{304}\"1"
}

test "an opening mark is found between a decomposed macron and a number, on a second run too" {
  text = each("nga\u{304}‘1 korero\n\nkorero’", "nga\u{304}‘1 korero ' korero")
  expect run(office_list, text).text == text
}

test "a quotation whose marks are printed backwards stays as written" {
  outcome = run(office_list, "»nga korero«\n\n”nga korero“\n\nnga korero\n")
  expect outcome.text == "»nga korero«\n\n”nga korero“\n\nngā kōrero\n" and outcome.changed == 2
}

test "a straight mark may have punctuation on one side and a space on the other" {
  outcome = run(
    office_list,
    "Ka korero:—\" Nga korero mo te Maori ? \"\n\nNga (\" nga korero \") nga (' nga korero ') nga.\n\n\" Nga \", ka korero te keke, \" mo \". Ka korero.\n\n\"Nga korero—\" ka korero \"...mo te Maori\" nga.\n",
  )
  expect summary(outcome)
    == (
      "Ka kōrero:—\" Nga korero mo te Maori ? \"\n\nNgā (\" nga korero \") ngā (' nga korero ') ngā.\n\n\" Nga \", ka kōrero te keke, \" mo \". Ka kōrero.\n\n\"Nga korero—\" ka kōrero \"...mo te Maori\" ngā.\n",
      8,
      1,
    )
  expect outcome.warnings.is_empty()
}

test "an inner quotation with spaced marks and punctuation outside them stays, with a warning" {
  text = each(
    "“Ka tae \" nga korero \", mo te Maori.”",
    "‘Ka tae ' nga korero ', mo te Maori.’",
    "\"Nga (\" korero \") mo.\"",
  )

  expect summary(run(office_list, text)) == (text, 0, 0)
    and run(office_list, text).warnings.size == 1
}

test "a mark after a dash that finds no partner leaves its whole paragraph, with a warning" {
  outcome = run(office_list, "Nga.\n\nNga korero—\" ka korero.\n\nKa korero.\n")
  expect summary(outcome) == ("Ngā.\n\nNga korero—\" ka korero.\n\nKa kōrero.\n", 2, 0)
  expect outcome.warnings.map(warning => warning.line) == [3]
}

test "a quotation inside another stays as written over a line's end or a blank line, with a warning" {
  text =
    each("“Ka tae \" nga korero\n\" mo te Maori.”", "“Ka tae \" nga\n\nkorero \" mo te Maori.”")

  outcome = run(office_list, "{text} Nga.")
  expect summary(outcome) == ("{text} Ngā.", 1, 0) and not outcome.warnings.is_empty()
}

test "a quotation stays as written after one that repeats its opening mark on each line" {
  text = each(
    "\" Nga\n\" korero \", ka korero, \" mo \"",
    "Ka korero:—\" Nga\n\" korero.\" Ka korero:—\" mo\n\" te Maori.\"",
  )

  expect run(office_list, text).text.contains("\" mo")
    and not run(office_list, text).warnings.is_empty()
}

test "speech that breaks off is protected even if its last mark also pairs with a later one" {
  list = "style: macron\n[words]\nka\nkōrero\nngā\nmō\nte\nMāori\n"
  outcome = run(list, "Ka korero \"nga\n\nkorero—\" mo \" te\n\" Maori.\"\n\nKa korero.\n")
  expect outcome.text == "Ka kōrero \"nga\n\nkorero—\" mo \" te\n\" Maori.\"\n\nKa kōrero.\n"
  expect outcome.changed == 2 and outcome.uncertain == 0
  expect outcome.warnings.has(Warning { line: 1, oddity: :long })
}
