import cli
import io
import system
import ./conflict { Conflict, find_conflicts }
import ./display { Style }
import ./piece { Piece }
import ./piece_file
import ./report

const all_clear: u8 = 0
const too_close: u8 = 1
const bad_input: u8 = 2
const output_lost: u8 = 3

// Lists the pairs of dancers who come too close, on a count or between counts. FILE, or - for
// standard input, has a line `spacing DISTANCE`. Each dancer has a line `dancer NAME`, and then a
// line `at COUNT X Y` for each position, with `enter` or `exit` in place of `at` where they come on
// or go off. From one count to another, `with FROM TO DISTANCE NAME` lets them and NAME keep just
// DISTANCE, and `reach FROM TO DISTANCE` gives them DISTANCE more room from everyone.
data Options {
  file: cli.FileOrDash,
  exact: Bool,  // print exact fractions in place of rounded decimals
}

Options is cli.Cli { file as "FILE" }

fn main() -> u8 {
  // What's checked is what was read, and no verdict is given without a check.
  claim before check_file(checked, _) {
    any io.Reader.read_all(_, _) returned bytes { bytes == checked }
  }

  claim every check_file(_, _) returned exit_code { result == exit_code }
  claim if result == 0 or result == 1 { check_file returned _ or cli.report called }

  options = cli.read<Options>("formations") catch e { return cli.report(e) }
  file = io.reader_or_stdin(options.file.path()).read_all() catch e {
    return stop(bad_input, "{e}")
  }

  check_file(file, if options.exact { :exact } else { :rounded })
}

// Prints the report or the mistake, and returns the exit code.
fn check_file(file: [u8], style: Style) -> u8 {
  // What's checked is the piece that was read, and what's printed is what was found in it.
  claim before find_conflicts(checked) {
    any piece_file.parse(bytes) returned read { bytes == file and identical(read, checked) }
  }

  claim before print_report(shown, listed, _) {
    any find_conflicts(checked) returned found { identical(checked, shown) and found == listed }
  }

  // A verdict is only given for a whole report, so a file that's refused never passes as clear.
  // The codes are README.md's, and not the constants above, which a slip could change.
  claim if result == 0 or result == 1 { print_report returned _ }
  claim every print_report(_, listed, _) returned _ {
    result == if listed.is_empty() { 0 } else { 1 }
  }

  piece = piece_file.parse(file) catch invalid {
    place = if invalid.line is some(line) { "line {line}: " } else { "" }
    return stop(bad_input, "{place}{invalid.problem.message()}")
  }

  conflicts = find_conflicts(piece)
  print_report(piece, conflicts, style) catch e {
    return stop(output_lost, "the report is incomplete: {e}")
  }

  if conflicts.is_empty() { all_clear } else { too_close }
}

fn print_report(piece: Piece, conflicts: [Conflict], style: Style) {
  spec pairs = conflicts.flat_map(conflict => report.conflict_text(piece, conflict, style).bytes)
  claim if succeeds {
    io.printed() == pairs + report.summary_text(piece, conflicts.size).bytes
  }

  print_conflicts(piece, conflicts, style)
  io.with_stdout(print => print(report.summary_text(piece, conflicts.size)))
}

fn print_conflicts(piece: Piece, conflicts: [Conflict], style: Style) {
  claim if succeeds {
    io.printed()
      == conflicts.flat_map(conflict => report.conflict_text(piece, conflict, style).bytes)
  }

  io.with_stdout(print => {
    for conflict in conflicts { print(report.conflict_text(piece, conflict, style)) }
  })
}

fn stop(exit_code: u8, message: Str) -> u8 {
  io.report(exit_code, "formations: {system.unquoted_line(message)}")
}
