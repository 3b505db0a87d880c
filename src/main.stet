// macrons TEXT --words LIST --review SHEET [--out FILE] [--style STYLE]
import cli
import io
import system
import ./answers
import ./review { Outcome, review }
import ./vowels { Style }
import ./word_list { WordList }

// Restores the long vowels of a Māori text from an approved word list.
data Options {
  text: cli.File,
  words: cli.File,   // the approved words and phrases, and the protected names
  review: cli.File,  // the sheet of questions for a speaker
  out: cli.File?,    // write the revised text here, and not to standard output
  style: Style?,     // use this style, and not the word list's
}

Options is cli.Cli {
  text as "TEXT", words as "--words LIST", review as "--review SHEET", style as "--style"
}

type Failure = bad_input(Text) | not_written(Text)

claim never uses files except [files.read, run]

// Both tests found that these are two files.
spec fn were_found_apart(output: cli.File, other: cli.File) -> Bool {
  (any io.is_same_file(first, second) returned is_same {
    first == output.path() and second == other.path() and not is_same
  })
    and any io.is_within(first, second) returned is_same {
      first == output.path() and second == other.path() and not is_same
    }
}

fn read_input(file: cli.File) -> Text {
  io.read_text(file.path()) catch e { fail Failure.bad_input("{e}") }
}

// A pipe or a device isn't read, since that could wait forever or take another program's input.
fn is_sheet(file: cli.File) -> Bool {
  if io.stat(file.path())?.kind != :file { return false }

  var reader = io.reader(file.path())
  answers.has_title((reader.read_line() else []).utf8_lossy())
}

// Fails if writing one file would replace another, even one that this run has yet to make, or if
// the revised text would replace any sheet.
fn check_apart(options: Options) {
  check_differs(options.review, options.text)
  check_differs(options.review, options.words)
  if options.out is some(out) {
    check_differs(out, options.text)
    check_differs(out, options.words)
    check_differs(out, options.review)
    if is_sheet(out) catch e { fail Failure.bad_input("{e}") } {
      fail Failure.bad_input("{out} is a review sheet, so it won't be overwritten")
    }
  }
}

fn check_differs(output: cli.File, other: cli.File) {
  is_same = (io.is_same_file(output.path(), other.path())
      or io.is_within(output.path(), other.path())) catch e {
    fail Failure.bad_input("{e}")
  }

  if is_same {
    fail Failure.bad_input("writing {output} would overwrite {other}")
  }
}

fn tell(message: Str) { io.print_error("macrons: {message}") }

// The sheet is updated in one step, so that answers which are saved during a run aren't lost.
fn review_with_sheet(options: Options, text: Str, list: WordList) -> Outcome {
  var outcome: Outcome? = none
  io.update(options.review.path(), saved => {
    last_sheet =
      (saved else []).utf8() else fail Failure.bad_input("{options.review}: it isn't UTF-8 text")

    reviewed = review(text, last_sheet, list, options.style else list.style)
    outcome = reviewed
    copy reviewed.sheet.bytes
  }) catch e {
    fail match e {
      Failure(failure) => failure
      io.Error(reason) => Failure.not_written("the review sheet wasn't updated: {reason}")
      answers.Mistakes(mistakes) => {
        for mistake in mistakes.all {
          tell("{options.review}, line {mistake.line}: {mistake.problem.message}")
        }

        Failure.bad_input("nothing was written")
      }
    }
  }

  outcome else panic("a successful update has called its function")
}

fn run(options: Options) {
  // **Only the sheet and the revised text are written, and neither over an input.**
  claim never uses files except [files.read, io.update, io.save_or_print]
  claim before io.update(path, _, _, _) {
    path == options.review.path()
      and were_found_apart(options.review, options.text)
      and were_found_apart(options.review, options.words)
  }

  claim before io.save_or_print(path, _) {
    path == options.out?.path()
      and if options.out is some(out) {
        were_found_apart(out, options.text)
          and were_found_apart(out, options.words)
          and were_found_apart(out, options.review)
      } else {
        true
      }
  }

  // **Nothing is written if --out names a review sheet.**
  claim before io.update(_, _, _, _) {
    if options.out is some(out) { last is_sheet(out) returned false }
  }

  claim before io.save_or_print(_, _) {
    if options.out is some(out) { last is_sheet(out) returned false }
  }

  // The answers are safe before the text that they settle is written.
  claim before io.save_or_print(_, _) { io.update returned _ }

  check_apart(options)
  list = WordList.parse(read_input(options.words)) catch word_list.Mistake(mistake) {
    fail Failure.bad_input("{options.words}, line {mistake.line}: {mistake.problem.message}")
  }

  outcome = review_with_sheet(options, read_input(options.text), list)

  // A link to a new sheet led nowhere until now.
  check_apart(options)
  io.save_or_print(options.out?.path(), add => add(outcome.text)) catch e {
    fail Failure.not_written("the revised text wasn't written: {e}")
  }

  for warning in outcome.warnings {
    tell("{options.text}, line {warning.line}: {warning.oddity.message}")
  }

  tell(
    "{outcome.changed.with_noun("word", "words")} changed, {outcome.uncertain.with_commas()} left for a speaker"
  )
}

fn main() -> u8 {
  options = cli.read<Options>("macrons") catch e { return cli.report(e) }
  run(options) catch failure {
    (exit_code, message) = match failure {
      :bad_input(message) => (u8(2), message)
      :not_written(message) => (u8(3), message)
    }

    return io.report(exit_code, "macrons: {system.unquoted_line(message)}")
  }

  0
}
