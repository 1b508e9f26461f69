// Runs the real main on a simulated machine, for the tests of the whole command.
import server/scenarios { CommandResult, run_command, write_file }
import ./main
import ./model { Limits }

pub fn with_tool(scene: fn()) { scenarios.run(main.main, autostart: false, scene) }

pub fn expect_refusal(outcome: CommandResult) {
  expect outcome.exit_code == 2 and outcome.stdout == ""
  expect outcome.stderr.starts_with("formations: ") and outcome.stderr.lines().size == 1
}

// `meaning` is the piece that the file describes, or none if it can't be understood. The file or
// the passage is refused just when the model says so, and otherwise has the model's report.
pub fn expect_answer_of_model(
  file: [u8],
  meaning: model.Piece?,
  limits: Limits = Limits {},
  is_exact: Bool = false,
) {
  var options = if is_exact { "--exact " } else { "" }
  if limits.from is some(from) { options.add("--from {from.fraction_text()} ") }
  if limits.to is some(to) { options.add("--to {to.fraction_text()} ") }
  write_file("piece.txt", file)
  outcome = run_command("{options}piece.txt")
  if meaning is some(piece) and limits.suit(piece) {
    (exit_code, stdout) = model.check(piece, limits, is_exact)
    expect outcome == CommandResult { exit_code, stdout }
  } else {
    expect_refusal(outcome)
  }
}
