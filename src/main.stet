// gmp [JOURNAL]
//
// The command that drives the library in gmp/.
import cli
import io
import system
import ./journal
import ./report

// Reads a guaranteed maximum price job from a journal, or from standard input, and reports who
// bears each cost, the ceiling, the fee and the savings split.
data Options { file: cli.FileOrDash? }

Options is cli.Cli { file as "JOURNAL" }

fn main() -> u8 {
  options = cli.read<Options>("gmp") catch e { return cli.report(e) }
  input = io.reader_or_stdin(options.file?.path()).read_all() catch e {
    return report_error(2, "{e}")
  }

  job = journal.read(input) catch e { return report_error(1, "line {e.number}: {e.message}") }
  io.with_stdout(print => print(report.render(job))) catch e {
    return report_error(3, "the output is incomplete: {e}")
  }

  0
}

fn report_error(exit_code: u8, message: Str) -> u8 {
  io.report(exit_code, "gmp: {system.unquoted_line(message)}")
}
