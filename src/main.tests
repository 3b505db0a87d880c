// These tests run the real main on a simulated machine.
import server/scenarios { CommandResult, check_concurrent, read_file, run_command, write_file }
import ./helpers { filled }

const list_text = """
  style: macron
  [words]
  te
  ngā
  Māori
  tangata = person
  tāngata = people
  [phrases]
  ngā tāngata
  """

const original = "Nga tangata Maaori.\nTe tangata.\n"
const revised = "Ngā tāngata Māori.\nTe tangata.\n"
const summary = "macrons: 3 words changed, 1 left for a speaker\n"
const command = "text --words list --review sheet"

fn with_tool(scene: fn()) {
  scenarios.run(main, autostart: false, files: [("text", original), ("list", list_text)], scene)
}

fn refusal(message: Str) -> CommandResult {
  CommandResult { exit_code: 2, stderr: "macrons: {message}\n" }
}

test "the revised text is printed or saved, in the chosen style" with scenarios {
  with_tool(() => {
    expect run_command(command) == CommandResult { stdout: revised, stderr: summary }
    expect run_command("{command} --style double --out new")
      == CommandResult { stderr: "macrons: 2 words changed, 1 left for a speaker\n" }
    expect read_file("new") == "Ngaa taangata Maaori.\nTe tangata.\n"
    expect read_file("sheet")?.contains("# Line 2: Ngaa taangata Maaori. Te [tangata].\n") == true
  })
}

test "a run on the saved text changes nothing, and leaves the same question" with scenarios {
  with_tool(() => {
    write_file("text", "Ka korero nga Maaori mo te keke: “Nga mihi.”\r\n")
    write_file("list", "style: macron\n[words]\nka\nkōrero\nngā\nMāori\nmō\nte\nkeke\nkēkē\n")
    expect run_command("{command} --out new")
      == CommandResult { stderr: "macrons: 4 words changed, 1 left for a speaker\n" }
    expect run_command("new --words list --review sheet") == CommandResult {
      stdout: "Ka kōrero ngā Māori mō te keke: “Nga mihi.”\r\n",
      stderr: "macrons: 0 words changed, 1 left for a speaker\n",
    }
  })
}

test "the word list's style is used unless another is asked for" with scenarios {
  with_tool(() => {
    write_file("list", list_text.replace("style: macron", "style: double"))
    expect run_command(command).stdout == "Ngaa taangata Maaori.\nTe tangata.\n"
    expect run_command("{command} --style macron").stdout == revised
  })
}

test "a quotation that's never closed is reported" with scenarios {
  with_tool(() => {
    write_file("text", "nga\n“nga")
    result = run_command(command)
    expect result.exit_code == 0 and result.stdout == "ngā\n“nga"
    expect result.stderr.contains("text, line 2: a quotation is never closed")
  })
}

test "an input is never overwritten" with scenarios {
  with_tool(() => {
    expect run_command("{command} --out ./text") == refusal("writing ./text would overwrite text")
    expect run_command("{command} --out list") == refusal("writing list would overwrite list")
    expect run_command("text --words list --review text")
      == refusal("writing text would overwrite text")
    expect run_command("{command} --out ./sheet")
      == refusal("writing ./sheet would overwrite sheet")
    expect read_file("text") == original and read_file("list") == list_text
  })
}

test "input that can't be read is refused" with scenarios {
  with_tool(() => {
    expect run_command("x --words list --review sheet") == refusal("\"x\": no such file or folder")
    write_file("text", [0x4d, 0xe4])
    expect run_command(command) == refusal("\"text\": it isn't UTF-8 text")
    write_file("list", "style: macron\nte")
    expect run_command(command)
      == refusal("list, line 2: expected [words], [phrases] or [protected]")
  })
}

test "a list that stars two readings of one word is refused" with scenarios {
  with_tool(() => {
    write_file("list", "style: macron\n[words]\nki * = towards\nte\nkī * = to say\nwhare\n")
    expect run_command(command) == refusal(
      "list, line 5: another reading of this word has a * already, and only one can be the usual one"
    )
  })
}

test "output that can't be written is reported" with scenarios {
  with_tool(() => {
    expect run_command("{command} --out missing/new").exit_code == 3
  })
}

test "no text is written if the sheet can't be saved" with scenarios {
  with_tool(() => {
    result = run_command("text --words list --review missing/sheet{each("", " --out new")}")
    expect result.exit_code == 3 and result.stdout == "" and read_file("new") is none
  })
}

test "a file that isn't a sheet is left as it is" with scenarios {
  with_tool(() => {
    contents = each(copy "My notes\n".bytes, concat(["# Macron review\n", [0xe4]]))
    write_file("sheet", contents)
    result = run_command(command)
    expect result.exit_code == 2 and result.stdout == ""
    expect scenarios.read_file_bytes("sheet") == contents
  })
}

// Runs the command once, and answers its one question.
fn run_and_answer(reply: Str) -> Text {
  expect run_command(command).exit_code == 0
  blank = read_file("sheet") else panic("there's no sheet")
  answered = filled(blank, [reply])
  write_file("sheet", answered)
  answered
}

test "a speaker's answer is applied by the next run" with scenarios {
  with_tool(() => {
    _ = run_and_answer("tāngata")
    expect run_command(command).stdout == "Ngā tāngata Māori.\nTe tāngata.\n"
  })
}

test "nothing is written if the sheet has a mistake" with scenarios {
  with_tool(() => {
    answered = run_and_answer("tangatā")
    result = run_command("{command} --out new")
    expect result.exit_code == 2
      and result.stderr.starts_with("macrons: sheet, line 11: the answer")
    expect read_file("sheet") == answered and read_file("new") is none
  })
}

test "an answer whose passage has been edited stops the run, which names its line" with scenarios {
  with_tool(() => {
    write_file("text", "He keke.\n")
    write_file("list", "style: macron\n[words]\nhe\nte\nkeke\nkēkē\n")
    write_file("sheet", "# Macron review\n\n# Line 1: Te [keke].\nanswer a8e54ed607c8f6af: kēkē\n")
    result = run_command(command)
    expect result.exit_code == 2 and result.stdout == ""
    expect result.stderr.contains("sheet, line 4: the text no longer has this passage")
  })
}

test "two runs at once act as if one ran after the other" with scenarios {
  with_tool(() => {
    _ = run_and_answer("tāngata")
    check_concurrent("{command} --out first", "{command} --style double --out second")
  })
}

test "whatever fails, the sheet is the old one or the new one" with scenarios {
  with_tool(() => {
    _ = run_and_answer("tāngata")
    scenarios.check_all_or_nothing(command)
  })
}

test "a sheet of answers isn't replaced by the text when the two names are swapped" with scenarios {
  with_tool(() => {
    answered = run_and_answer("tāngata")
    expect run_command("text --words list --review revised --out sheet")
      == refusal("sheet is a review sheet, so it won't be overwritten")
    expect read_file("sheet") == answered and read_file("revised") is none
    expect run_command(command).stdout == "Ngā tāngata Māori.\nTe tāngata.\n"
  })
}

table Start       | text: Str {
  plain           | ""
  byte_order_mark | "\u{feff}"
  indented        | " \t"
}

// What follows the words of the title.
table Rest       | text: Str                 | ends_title: Bool {
  nothing        | ""                        | true
  unix           | "\nanswer x: keep\n"      | true
  windows        | " \r\nanswer x: keep\r\n" | true
  old_mac        | "\ranswer x: keep\r"      | true
  word_processor | "\u{2028}answer x: keep"  | true
  more_words     | " for Māori texts\n"      | false
  longer_word    | "s\n"                     | false
}

test "whatever else it holds, --out is refused just if its first line is a sheet's title" (
  start: Start,
  rest: Rest,
  junk: List<u8>,
  is_first: Bool,
  has_sheet: Bool,
) with scenarios {
  with_tool(() => {
    if has_sheet { _ = run_and_answer("keep") }
    sheet = read_file("sheet")
    above: Text = if is_first { "" } else { "Notes\n" }
    below: [u8] = if rest is :nothing { [] } else { junk }
    contents = concat(["{above}{start.text}# Macron review{rest.text}", below])
    write_file("out", contents)

    result = run_command("{command} --out out")
    if is_first and rest.ends_title {
      expect result == refusal("out is a review sheet, so it won't be overwritten")
      expect scenarios.read_file_bytes("out") == contents and read_file("sheet") == sheet
    } else {
      expect result.exit_code == 0 and read_file("out") == revised
    }
  })
}
