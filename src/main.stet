import cli
import io
import system
import ./conflict { Conflict, find_conflicts, is_true_report, passage_is_checked }
import ./display { Style }
import ./excerpt { cut_piece }
import ./passage { Passage }
import ./piece { Piece }
import ./piece_file
import ./report

const all_clear: u8 = 0
const too_close: u8 = 1
const bad_input: u8 = 2
const output_lost: u8 = 3

// Lists the pairs of dancers who come too close, on a count or between counts. FILE, or - for
// standard input, has a line `spacing DISTANCE`. Each dancer has a line `dancer NAME`, and then a
// line `at COUNT X Y` for each position, with `enter` or `exit` in place of `at` where they come on
// or go off. From one count to another, `with FROM TO DISTANCE NAME` lets them and NAME keep just
// DISTANCE, and `reach FROM TO DISTANCE` gives them DISTANCE more room from everyone.
data Options {
  file: cli.FileOrDash,
  exact: Bool,  // print exact fractions in place of rounded decimals
  from: Text?,  // check only from this count on, such as 128, -2.5 or 13/3
  to: Text?,    // check only up to and including this count
}

Options is cli.Cli { file as "FILE", from as "--from COUNT", to as "--to COUNT" }

pub fn main() -> u8 {
  // What's checked is what was read, and no verdict is given without a check.
  claim before check_file(checked, _, _) {
    any io.Reader.read_all(_, _) returned bytes { bytes == checked }
  }

  // It's checked for the passage that the options give.
  claim before check_file(_, counts, _) {
    any cli.read<Options> returned given {
      any Passage.parse(from, to) returned asked {
        from == given.from and to == given.to and asked == counts
      }
    }
  }

  claim every check_file(_, _, _) returned exit_code { result == exit_code }
  claim if result == 0 or result == 1 { check_file returned _ or cli.report called }

  options = cli.read<Options>("formations", reject_repeats: true) catch e { return cli.report(e) }
  passage = Passage.parse(options.from, options.to) catch problem {
    return stop(bad_input, problem.message())
  }

  file = io.reader_or_stdin(options.file.path()).read_all() catch e {
    return stop(bad_input, "{e}")
  }

  check_file(file, passage, if options.exact { :exact } else { :rounded })
}

// Prints the report or the mistake, and returns the exit code.
fn check_file(file: [u8], passage: Passage, style: Style) -> u8 {
  // What's checked is this passage of the piece that was read, and what's printed is what was found
  // in it.
  claim before cut_piece(whole, counts) {
    counts == passage
      and any piece_file.parse(bytes) returned read { bytes == file and identical(read, whole) }
  }

  claim before find_conflicts(checked) {
    any cut_piece(_, _) returned cut { identical(cut, checked) }
  }

  claim before print_report(shown, counts, listed, _) {
    counts == passage and any find_conflicts(checked) returned found {
      identical(checked, shown) and found == listed
    }
  }

  // The main promise: the report is true of just that passage of the file's own piece.
  claim before print_report(_, _, listed, _) {
    any piece_file.parse(_) returned read { is_true_report(listed, read, passage) }
  }

  // A verdict is only given for a whole report, so a file that's refused never passes as clear.
  // The codes are README.md's, and not the constants above, which a slip could change.
  claim if result == 0 or result == 1 { print_report returned _ }
  claim every print_report(_, _, listed, _) returned _ {
    result == if listed.is_empty() { 0 } else { 1 }
  }

  whole_piece = piece_file.parse(file) catch invalid {
    place = if invalid.line is some(line) { "line {line}: " } else { "" }
    return stop(bad_input, "{place}{invalid.problem.message()}")
  }

  spec uncut = whole_piece
  piece = cut_piece(whole_piece, passage) catch problem {
    return stop(bad_input, problem.message())
  }

  conflicts = find_conflicts(piece)
  proof passage_is_checked(conflicts, piece, uncut, passage)
  print_report(piece, passage, conflicts, style) catch e {
    return stop(output_lost, "the report is incomplete: {e}")
  }

  if conflicts.is_empty() { all_clear } else { too_close }
}

fn print_report(piece: Piece, passage: Passage, conflicts: [Conflict], style: Style) {
  spec pairs = conflicts.flat_map(conflict => report.conflict_text(piece, conflict, style).bytes)
  claim if succeeds {
    io.printed() == pairs + report.summary_text(piece, passage, conflicts.size).bytes
  }

  print_conflicts(piece, conflicts, style)
  io.with_stdout(print => print(report.summary_text(piece, passage, conflicts.size)))
}

fn print_conflicts(piece: Piece, conflicts: [Conflict], style: Style) {
  claim if succeeds {
    io.printed()
      == conflicts.flat_map(conflict => report.conflict_text(piece, conflict, style).bytes)
  }

  io.with_stdout(print => {
    for conflict in conflicts { print(report.conflict_text(piece, conflict, style)) }
  })
}

fn stop(exit_code: u8, message: Str) -> u8 {
  io.report(exit_code, "formations: {system.unquoted_line(message)}")
}
