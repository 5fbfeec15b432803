// checkouts FILE
//
// Reads a study of checkout designs, and counts the variants that it allows.
import cli
import io
import system
import ./study_file

// Picks the checkout variants that an experiment should test.
data Options {
  file: cli.FileOrDash,  // the choices, forbidden combinations and interactions, or - for stdin
}

Options is cli.Cli { file as "FILE" }

fn complain(exit_code: u8, message: Str) -> u8 {
  io.report(exit_code, "checkouts: {system.unquoted_line(message)}")
}

fn main() -> u8 {
  options = cli.read<Options>("checkouts") catch e { return cli.report(e) }
  bytes = io.reader_or_stdin(options.file.path()).read_all() catch e { return complain(2, "{e}") }
  text = bytes.utf8() else return complain(1, "the study isn't UTF-8 text")
  study = study_file.parse(text) catch e {
    return complain(1, if e.line is some(line) { "line {line}: {e.message}" } else { e.message })
  }

  Console.print("{study.allowed_variants().size} allowed variants")
  0
}
