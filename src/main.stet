import cli
import io
import system
import ./conflict { Conflict, find_conflicts }
import ./display { Style }
import ./piece { Piece }
import ./piece_file
import ./report

const all_clear: u8 = 0
const too_close: u8 = 1
const bad_input: u8 = 2
const output_lost: u8 = 3

// Lists the pairs of dancers who come too close, on a count or between counts. FILE, or - for
// standard input, has a line `spacing DISTANCE`. Each dancer has a line `dancer NAME`, and then a
// line `at COUNT X Y` for each position, with `enter` or `exit` in place of `at` where they come on
// or go off.
data Options {
  file: cli.FileOrDash,
  exact: Bool,  // print exact fractions in place of rounded decimals
}

Options is cli.Cli { file as "FILE" }

fn main() -> u8 {
  options = cli.read<Options>("formations") catch e { return cli.report(e) }
  file = io.reader_or_stdin(options.file.path()).read_all() catch e {
    return stop(bad_input, "{e}")
  }

  piece = piece_file.parse(file) catch invalid {
    place = if invalid.line is some(line) { "line {line}: " } else { "" }
    return stop(bad_input, "{place}{invalid.problem.message()}")
  }

  conflicts = find_conflicts(piece)
  print_report(piece, conflicts, if options.exact { :exact } else { :rounded }) catch e {
    return stop(output_lost, "the report is incomplete: {e}")
  }

  if conflicts.is_empty() { all_clear } else { too_close }
}

fn print_report(piece: Piece, conflicts: [Conflict], style: Style) {
  io.with_stdout(print => {
    for conflict in conflicts { print(report.conflict_text(piece, conflict, style)) }
    print(report.summary_text(piece, conflicts.size))
  })
}

fn stop(exit_code: u8, message: Str) -> u8 {
  io.report(exit_code, "formations: {system.unquoted_line(message)}")
}
