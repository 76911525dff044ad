// The command line, the input and the exit code. The other modules use no ports.
import cli
import io
import system
import ./asked_range { AskedRange }
import ./assessment
import ./deming { ErrorRatio }
import ./level { Level }
import ./readings_file
import ./report
import ./verdict { Conclusion }

// Judges whether an old and a new analyzer are interchangeable.
// Exits with 0 if they are, 1 if they aren't, 3 if it's undecided, and 2 on an error.
data Options {
  // a CSV file with the columns material, old and new, or - for standard input
  file: cli.FileOrDash,
  // a decision level and the bias allowed there, such as 70:6 or 126:8%
  levels: Levels,
  // the old analyzer's error variance divided by the new one's, for Deming's line
  error_ratio: ErrorRatio = 1.0,
  // compare only the materials from LOW to HIGH, such as 40:250
  asked_range: AskedRange?,
}

type Levels = List<Level> where it.size > 0

Options is cli.Cli {
  file as "FILE",
  levels as "-l --level LEVEL:BIAS",
  error_ratio as "--error-ratio RATIO",
  asked_range as "--range LOW:HIGH"
}

const trouble_exit_code: u8 = 2

table exit_code(conclusion: Conclusion) -> u8 {
  :interchangeable     => 0
  :not_interchangeable => 1
  :undecided           => 3
}

fn complain(message: Str) -> u8 {
  io.report(trouble_exit_code, "agreement: {system.unquoted_line(message)}")
}

fn main() -> u8 {
  // What's compared is the file's study, with the levels, ratio and range that were asked for.
  claim before assessment.assess(gathered, levels, ratio, asked_range) {
    last readings_file.parse returned parsed
      and identical(gathered, parsed.study)
      and last cli.read<Options> returned given
      and identical(levels, given.levels[..])
      and identical(ratio, given.error_ratio)
      and identical(asked_range, given.asked_range)
  }

  // Nothing is reported on but that file and that assessment.
  claim before report.write(described, reported, _) {
    last readings_file.parse returned parsed
      and identical(described, parsed)
      and last assessment.assess returned outcome
      and identical(reported, outcome)
  }

  // Apart from a request for help, the exit code is 0 or 1 only if the comparison says so.
  claim if result == 0 and cli.report never called {
    last assessment.assess returned outcome and outcome.compared.conclusion is :interchangeable
  }

  claim if result == 1 and cli.report never called {
    last assessment.assess returned outcome and outcome.compared.conclusion is :not_interchangeable
  }

  options = cli.read<Options>("agreement") catch e { return cli.report(e) }
  bytes = io.reader_or_stdin(options.file.path()).read_all() catch e { return complain("{e}") }
  contents = readings_file.parse(bytes) catch e {
    return complain("{options.file.text()}: {e.message}")
  }

  assessed =
    assessment.assess(contents.study, options.levels, options.error_ratio, options.asked_range)
  io.write_stdout(report.write(contents, assessed, options.error_ratio)) catch e {
    return complain("the report is incomplete: {e}")
  }

  exit_code(assessed.compared.conclusion)
}
