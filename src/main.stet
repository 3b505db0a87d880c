// macrons TEXT --words LIST [--out FILE] [--style STYLE]
import cli
import io
import system
import ./document { Document }
import ./evidence
import ./quotations { Quotations }
import ./revision
import ./vowels { Style }
import ./word_list { WordList }

// Restores the long vowels of a Māori text from an approved word list.
data Options {
  text: cli.File,
  words: cli.File,  // the approved words and phrases, and the protected names
  out: cli.File?,   // write the revised text here, and not to standard output
  style: Style?,    // use this style, and not the word list's
}

Options is cli.Cli { text as "TEXT", words as "--words LIST", style as "--style" }

type Failure = bad_input(Text) | not_written(Text)

fn read_input(file: cli.File) -> Text {
  io.read_text(file.path()) catch e { fail Failure.bad_input("{e}") }
}

fn check_differs(output: cli.File, other: cli.File) {
  is_same = io.is_same_file(output.path(), other.path()) catch e { fail Failure.bad_input("{e}") }
  if is_same {
    fail Failure.bad_input("writing {output} would overwrite {other}")
  }
}

fn tell(message: Str) { io.print_error("macrons: {message}") }

fn run(options: Options) {
  if options.out is some(out) {
    check_differs(out, options.text)
    check_differs(out, options.words)
  }

  list = WordList.parse(read_input(options.words)) catch word_list.Mistake(mistake) {
    fail Failure.bad_input("{options.words}, line {mistake.line}: {mistake.problem.message}")
  }

  text = read_input(options.text)
  original = Document(text)
  quoted = Quotations(text)
  known = evidence.gather(original.tokens, quoted, list)
  revised = revision.revise(original, known, list, options.style else list.style)

  io.save_or_print(options.out?.path(), add => add(revised.document.text())) catch e {
    fail Failure.not_written("the revised text wasn't written: {e}")
  }

  for warning in quoted.warnings {
    tell("{options.text}, line {warning.line}: {warning.oddity.message}")
  }
}

fn main() -> u8 {
  options = cli.read<Options>("macrons") catch e { return cli.report(e) }
  run(options) catch failure {
    (exit_code, message) = match failure {
      :bad_input(message) => (u8(2), message)
      :not_written(message) => (u8(3), message)
    }

    return io.report(exit_code, "macrons: {system.unquoted_line(message)}")
  }

  0
}
