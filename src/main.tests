// These tests run the real main on a simulated machine.
import server/scenarios { CommandResult, run_command, start_command }
import ./model { Line, Number, Spot }

const swap_places = """
  spacing 1
  dancer Ana
    at 4 0 0
    at 5 6 0
  dancer Ben
    at 4 6 0
    at 5 0 0
  """

fn with_tool(scene: fn()) {
  scenarios.run(main, autostart: false, files: [("swap", swap_places)], scene)
}

test "dancers who are apart on counts four and five can collide in between" with scenarios {
  expected = """
    Ana and Ben
      closest on count 4.5, 0 apart: Ana at (3, 0), Ben at (3, 0)

    Checked 2 dancers. 1 pair comes closer than 1.

    """
  with_tool(() => {
    expect run_command("swap") == CommandResult { exit_code: 1, stdout: expected }
    expect run_command("-", input: swap_places) == CommandResult { exit_code: 1, stdout: expected }
  })
}

test "each time that a pair comes too close gets a line" with scenarios {
  expected = """
    Ana and Ben
      closest on count 4.5, 0 apart: Ana at (3, 0), Ben at (3, 0)
      also on count 9, 0.5 apart: Ana at (6, 0), Ben at (5.5, 0)

    Checked 2 dancers. 1 pair comes closer than 1.

    """
  with_tool(() => {
    expect run_command("-", input: "{swap_places}\nat 9 5.5 0")
      == CommandResult { exit_code: 1, stdout: expected }
  })
}

test "precisely the spacing passes, and the least bit closer fails" with scenarios {
  file = "spacing 1/3\ndancer A\nat 0 0 0\ndancer B\nat 0 -1 Y\nat 1 2 Y"
  expected = """
    A and B
      closest on count ~0.333, ~0.333 apart: A at (0, 0), B at (0, ~0.333)

    Checked 2 dancers. 1 pair comes closer than 1/3.

    """
  with_tool(() => {
    expect run_command("-", input: file.replace("Y", "1/3"))
      == CommandResult { stdout: "Checked 2 dancers. No pair comes closer than 1/3.\n" }
    expect run_command("-", input: file.replace("Y", "0.{"3".repeat(200)}"))
      == CommandResult { exit_code: 1, stdout: expected }
  })
}

test "--exact rounds nothing" with scenarios {
  file = "spacing 1\ndancer A\nat 0 0 0\ndancer B\nat 0 -1 0\nat 1 1 1"
  expected = """
    A and B
      closest on count 0.4, sqrt(0.2) apart: A at (0, 0), B at (-0.2, 0.4)

    Checked 2 dancers. 1 pair comes closer than 1.

    """
  with_tool(() => {
    expect run_command("--exact -", input: file) == CommandResult { exit_code: 1, stdout: expected }
    expect run_command("--exact -", input: file.replace("at 1 1 1", "at 1/3 1 1")).stdout
      == expected.replace("count 0.4", "count 2/15")
  })
}

test "fewer than two dancers are clear" with scenarios {
  with_tool(() => {
    expect run_command("-", input: "spacing 2")
      == CommandResult { stdout: "Checked 0 dancers. No pair comes closer than 2.\n" }
    expect run_command("-", input: "spacing 2\ndancer A\nat 0 0 0")
      == CommandResult { stdout: "Checked 1 dancer. No pair comes closer than 2.\n" }
  })
}

fn refused(message: Str) -> CommandResult {
  CommandResult { exit_code: 2, stderr: "formations: {message}\n" }
}

test "bad input gets a message and no report" with scenarios {
  with_tool(() => {
    expect run_command("x") == refused("\"x\": no such file or folder")
    expect run_command("-", input: "") == refused("the file needs a line such as 'spacing 1.5'")
    expect run_command("-", input: "{swap_places}\nat 6 1,5 0")
      == refused("line 8: '1,5' isn't a number such as 3, -2.5 or 13/3")
    expect run_command("").exit_code == 2
  })
}

test "a comment can't hide the line that has a collision" with scenarios {
  line_break = each("\u{b}", "\u{c}", "\u{85}", "\u{2028}", "\u{2029}")
  file = "spacing 1\ndancer A\nat 0 0 0\ndancer B\nat 0 -3 0 # start{line_break}at 1 3 0"
  with_tool(() => {
    expect run_command("-", input: file)
      == refused("line 5: this comment holds an unusual line break, which could hide a line")
  })
}

test "a reader that goes away ends the tool with 141" with scenarios {
  with_tool(() => {
    process = start_command("swap")
    process.close_output()
    expect process.wait_for_exit(1m) == 141
  })
}

// A small floor and few counts, so that ties, shared counts and near misses are common.
type Small = Int where 0 <= it <= 4
type Bottom = Int where 1 <= it <= 2
type Step { wait: Small, x: Small, y: Small, bottom: Bottom, toggles: Small }
type Steps = List<Step> where 1 <= it.size <= 5
type Cast = List<Steps> where 2 <= it.size <= 4

fn lines_of(steps: [Step]) -> List<Line> {
  var lines = List<Line>(), thirds = -3, is_off = steps[0].toggles == 4
  for step in steps {
    thirds += step.wait + 1
    keyword = if is_off { "enter" } else if step.toggles == 3 { "exit" } else { "at" }
    is_off = keyword == "exit"
    spot = Spot { x: Number(step.x - 1, step.bottom), y: Number(step.y - 1) }
    lines.push(Line { keyword, count: Number(thirds, 3), spot })
  }

  lines
}

fn written(number: Number) -> Text { "{number.top}/{number.bottom}" }

test "the report matches a plain model's" (cast: Cast, halves: Small) with scenarios {
  dancers = cast.map(steps => lines_of(steps))
  var file = "spacing {halves + 1}/2\n"
  for i, lines in dancers {
    file.add("dancer D{i}\n")
    for line in lines {
      file.add(
        "{line.keyword} {written(line.count)} {written(line.spot.x)} {written(line.spot.y)}\n"
      )
    }
  }

  expected = model.pair_reports(dancers, Number(halves + 1, 2))
  with_tool(() => {
    outcome = run_command("--exact -", input: file)
    expect outcome.stdout.cut_text("Checked ").0 == expected.join("")
    expect outcome.exit_code == if expected.is_empty() { 0 } else { 1 }
  })
}
