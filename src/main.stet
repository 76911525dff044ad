// The command line, the input and the exit code. The other modules use no ports.
import cli
import io
import system
import ./readings_file
import ./report

const trouble_exit_code: u8 = 2

// Judges whether an old and a new analyzer are interchangeable.
data Options {
  // a CSV file with the columns material, old and new, or - for standard input
  file: cli.FileOrDash,
}

Options is cli.Cli { file as "FILE" }

fn complain(message: Str) -> u8 {
  io.report(trouble_exit_code, "agreement: {system.unquoted_line(message)}")
}

fn main() -> u8 {
  options = cli.read<Options>("agreement") catch e { return cli.report(e) }
  bytes = io.reader_or_stdin(options.file.path()).read_all() catch e { return complain("{e}") }
  contents = readings_file.parse(bytes) catch e {
    return complain("{options.file.text()}: {e.message}")
  }

  io.write_stdout(report.readings(contents)) catch e {
    return complain("the report is incomplete: {e}")
  }

  0
}
