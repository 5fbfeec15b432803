// checkouts FILE
//
// Reads a study of checkout designs, and prints which variants to test, how to split the traffic
// among them, and how precisely each effect could be measured. With --results, it reads what the
// experiment found instead.
import cli
import io
import system
import ./effects
import ./outcome { Outcome }
import ./plan { Request, Visitors }
import ./refusals { Mistake, Unplannable, Unusable }
import ./report { ConversionRate }
import ./selection { Effort, StartCount, VariantCount }
import ./sheet
import ./study_file

// Picks the checkout variants that an experiment should test.
data Options {
  file: cli.FileOrDash,  // the choices, forbidden combinations and interactions, or - for stdin
  variants: VariantCount = 30,  // how many variants to test, including the current checkout
  visitors: Visitors = 100_000,  // how many visitors the whole experiment will get
  conversion: ConversionRate = 3.0,  // the percentage of those visitors who buy today
  starts: StartCount?,  // how many random starts to search from, which is otherwise set by size
  seed: Int = 1,  // another seed gives other starts
  whole_percents: Bool,  // round the shares to whole percents, for up to 100 variants
  sheet: Bool,  // print the plan as CSV, to fill in with the experiment's results
  results: cli.FileOrDash?,  // name the best checkout from this filled sheet
} where not sheet or results is none, "--sheet can't be used with --results"

Options is cli.Cli {
  file as "FILE"
  conversion as "--conversion PERCENT"
  results as "--results FILE"
}

// `warning` is for standard error.
type Answer { output: Text, warning: Text? = none }

// `filled` is the sheet that --results names.
fn answer(text: Str, filled: List<u8>?, options: Options) -> Answer {
  study = study_file.parse(text)
  requested = effects.requested(study)
  if filled is some(bytes) {
    found = sheet.read(study, bytes)
    shown = Outcome.of(study, requested, found)
    return Answer { output: report.write_outcome(study, requested, found, shown) }
  }

  effort = Effort { starts: options.starts, seed: options.seed }
  request = Request {
    variants: options.variants,
    visitors: options.visitors,
    effort,
    whole_percents: options.whole_percents,
  }

  planned = plan.make(study, requested, request)
  if not options.sheet {
    return Answer { output: report.write(study, requested, planned, options.conversion) }
  }

  Answer { output: sheet.write(study, planned), warning: report.warning(study, requested, planned) }
}

fn complain(exit_code: u8, message: Str) -> u8 {
  io.report(exit_code, "checkouts: {system.unquoted_line(message)}")
}

fn read(file: cli.FileOrDash) -> List<u8> { io.reader_or_stdin(file.path()).read_all() }

fn main() -> u8 {
  options = cli.read<Options>("checkouts") catch e { return cli.report(e) }
  if options.results is some(file) and file.path() is none and options.file.path() is none {
    return cli.report(cli.invalid("checkouts", "the study and the sheet can't both be -"))
  }

  bytes = read(options.file) catch e { return complain(2, "{e}") }
  filled = options.results.map(file => read(file)) catch e { return complain(2, "{e}") }
  text = bytes.utf8() else return complain(1, "the study isn't UTF-8 text")
  Answer { output, warning } = answer(text, filled, options) catch e {
    return complain(1, match e {
      Mistake(mistake) => mistake.describe()
      Unplannable(reason) => reason.describe()
      Unusable(reason) => reason.describe()
    })
  }

  if warning is some(lines) { io.print_error(lines.trim_end()) }
  io.with_stdout(add => add(output)) catch e { return complain(3, "the report is incomplete: {e}") }
  0
}
