// These tests run the real main on a simulated machine.
import big { Integer }
import server/scenarios { CommandResult, run_command, start_command, write_file }
import ./model { Dancer, Extra, Limits, Line, Number, Spot }
import ./model_file

const swap_places = """
  spacing 1
  dancer Ana
    at 4 0 0
    at 5 6 0
  dancer Ben
    at 4 6 0
    at 5 0 0
  """

fn with_tool(scene: fn()) {
  scenarios.run(main, autostart: false, files: [("swap", swap_places)], scene)
}

test "dancers who are apart on counts four and five can collide in between" with scenarios {
  expected = """
    Ana and Ben
      closest on count 4.5, 0 apart: Ana at (3, 0), Ben at (3, 0)

    Checked 2 dancers. 1 pair comes closer than 1.

    """
  with_tool(() => {
    expect run_command("swap") == CommandResult { exit_code: 1, stdout: expected }
    expect run_command("-", input: swap_places) == CommandResult { exit_code: 1, stdout: expected }
  })
}

test "each time that a pair comes too close gets a line" with scenarios {
  expected = """
    Ana and Ben
      closest on count 4.5, 0 apart: Ana at (3, 0), Ben at (3, 0)
      also on count 9, 0.5 apart: Ana at (6, 0), Ben at (5.5, 0)

    Checked 2 dancers. 1 pair comes closer than 1.

    """
  with_tool(() => {
    expect run_command("-", input: "{swap_places}\nat 9 5.5 0")
      == CommandResult { exit_code: 1, stdout: expected }
  })
}

test "precisely the spacing passes, and the least bit closer fails" with scenarios {
  file = "spacing 1/3\ndancer A\nat 0 0 0\ndancer B\nat 0 -1 Y\nat 1 2 Y"
  expected = """
    A and B
      closest on count ~0.333, ~0.333 apart: A at (0, 0), B at (0, ~0.333)

    Checked 2 dancers. 1 pair comes closer than 1/3.

    """
  with_tool(() => {
    expect run_command("-", input: file.replace("Y", "1/3"))
      == CommandResult { stdout: "Checked 2 dancers. No pair comes closer than 1/3.\n" }
    expect run_command("-", input: file.replace("Y", "0.{"3".repeat(200)}"))
      == CommandResult { exit_code: 1, stdout: expected }
  })
}

test "--exact rounds nothing" with scenarios {
  file = "spacing 1\ndancer A\nat 0 0 0\ndancer B\nat 0 -1 0\nat 1 1 1"
  expected = """
    A and B
      closest on count 0.4, sqrt(0.2) apart: A at (0, 0), B at (-0.2, 0.4)

    Checked 2 dancers. 1 pair comes closer than 1.

    """
  with_tool(() => {
    expect run_command("--exact -", input: file) == CommandResult { exit_code: 1, stdout: expected }
    expect run_command("--exact -", input: file.replace("at 1 1 1", "at 1/3 1 1")).stdout
      == expected.replace("count 0.4", "count 2/15")
  })
}

test "fewer than two dancers are clear" with scenarios {
  with_tool(() => {
    expect run_command("-", input: "spacing 2")
      == CommandResult { stdout: "Checked 0 dancers. No pair comes closer than 2.\n" }
    expect run_command("-", input: "spacing 2\ndancer A\nat 0 0 0")
      == CommandResult { stdout: "Checked 1 dancer. No pair comes closer than 2.\n" }
  })
}

test "two reaches add up, and a dancer's largest applies" with scenarios {
  file = """
    spacing 1
    dancer Flag 1
      reach 2 6 0.5
      reach 0 8 1.5
      at 0 0 0
    dancer Flag 2
      at 0 -4 3
      at 8 4 3
      reach -4 20 1
    dancer Chloe
      at 0 4 -2.5
      at 8 -4 -2.5
    """
  expected = """
    Flag 1 and Flag 2
      closest on count 4, 3 apart (needs 3.5): Flag 1 at (0, 0), Flag 2 at (0, 3)

    Checked 3 dancers. 1 pair comes too close.

    """
  with_tool(() => {
    expect run_command("-", input: file) == CommandResult { exit_code: 1, stdout: expected }
  })
}

test "a reach still applies on its last count" with scenarios {
  file = """
    spacing 1
    dancer Ana
      at 0 0 0
      reach 0 10/3 2/3
    dancer Ben
      at 0 -4 1
      at 8 4 1
    """
  expected = """
    Ana and Ben
      closest on count 10/3, sqrt(13/9) apart (needs 5/3): Ana at (0, 0), Ben at (-2/3, 1)

    Checked 2 dancers. 1 pair comes too close.

    """
  with_tool(() => {
    expect run_command("--exact -", input: file) == CommandResult { exit_code: 1, stdout: expected }
  })
}

test "an encounter has one line, even if the need changes during it" with scenarios {
  file = """
    spacing 1
    dancer Ana
      at 0 0 0
      reach 0 3 1
      reach 9 16 5
    dancer Ben
      at 0 -4 0
      at 8 4 0
    """
  expected = """
    Ana and Ben
      closest on count 4, 0 apart: Ana at (0, 0), Ben at (0, 0)

    Checked 2 dancers. 1 pair comes too close.

    """
  with_tool(() => {
    expect run_command("-", input: file) == CommandResult { exit_code: 1, stdout: expected }
  })
}

test "a need is always given exactly, and a reach doesn't lengthen the piece" with scenarios {
  file = "spacing 1\ndancer A\nat 0 0 0\nreach 1 9 5\nreach -1 0 1/3\ndancer B\nat 0 1 0"
  expected = """
    A and B
      closest on count 0, 1 apart (needs 4/3): A at (0, 0), B at (1, 0)

    Checked 2 dancers. 1 pair comes too close.

    """
  with_tool(() => {
    expect run_command("-", input: file) == CommandResult { exit_code: 1, stdout: expected }
    expect run_command("-", input: file.replace("1/3", "0"))
      == CommandResult { stdout: "Checked 2 dancers. No pair comes too close.\n" }
  })
}

test "a lift is never reported" with scenarios {
  file = """
    spacing 1
    dancer Ana
      at 0 0 0
      with 3 13 0 Ben
      at 16 0 0
    dancer Ben
      at 0 4 0
      at 4 0 0
      at 12 0 0
      at 16 4 0
    """
  expected = """
    Checked 2 dancers. No pair comes too close.

    """
  with_tool(() => {
    expect run_command("-", input: file) == CommandResult { exit_code: 0, stdout: expected }
  })
}

test "an encounter can be closest just outside a with line" with scenarios {
  file = """
    spacing 1
    dancer Ana
      at 0 0 0
      with 3.5 12 0 Ben
      at 16 0 0
    dancer Ben
      at 0 4 0
      at 4 0 0
      at 12 0 0
      at 16 4 0
    """
  expected = """
    Ana and Ben
      closest just after count 12, 0 apart: Ana at (0, 0), Ben at (0, 0)
      also just before count 3.5, 0.5 apart: Ana at (0, 0), Ben at (0.5, 0)

    Checked 2 dancers. 1 pair comes too close.

    """
  with_tool(() => {
    expect run_command("-", input: file) == CommandResult { exit_code: 1, stdout: expected }
  })
}

test "a with line excuses nobody else, and no later count" with scenarios {
  file = """
    spacing 1
    dancer Ana Maria
      at 0 0 0
    dancer Ben
      with 0 6 0 ana maria   # the piece opens in a lift
      at 0 0 0
      at 4 0 0
      at 8 4 0.5
      at 12 -4 0.5
    dancer Chloe
      at 0 -2 0.75
      exit 4 2 0.75
    """
  expected = """
    Ana Maria and Chloe
      closest on count 2, 0.75 apart: Ana Maria at (0, 0), Chloe at (0, 0.75)

    Ben and Chloe
      closest on count 2, 0.75 apart: Ben at (0, 0), Chloe at (0, 0.75)

    Ana Maria and Ben
      closest on count 10, 0.5 apart: Ana Maria at (0, 0), Ben at (0, 0.5)

    Checked 3 dancers. 3 pairs come too close.

    """
  with_tool(() => {
    expect run_command("-", input: file) == CommandResult { exit_code: 1, stdout: expected }
  })
}

test "the largest with line under either dancer applies, whatever the reach" with scenarios {
  file = """
    spacing 1
    dancer Ana
      at 0 0 0
      at 12 0 0
      reach 0 12 2
      with 0 8 0.25 Ben
    dancer Ben
      at 0 0.4 0
      with 6 12 0.5 Ana
    """
  expected = """
    Ana and Ben
      closest on count 6, 0.4 apart (needs 0.5): Ana at (0, 0), Ben at (0.4, 0)

    Checked 2 dancers. 1 pair comes too close.

    """
  with_tool(() => {
    expect run_command("-", input: file) == CommandResult { exit_code: 1, stdout: expected }
  })
}

// Ben passes Ana on counts 4, 20 and 36, and Chloe comes up to her on count 28.
const rehearsal = """
  spacing 1
  dancer Ana
    at 0 0 0
  dancer Ben
    at 0 -4 0.5
    at 8 4 0.5
    at 16 4 0.8
    at 24 -4 0.8
    at 32 -4 0.6
    at 40 4 0.6
  dancer Chloe
    at 0 0 -4
    at 24 0 -4
    at 28 0 -0.75
    at 32 0 -4
  """

test "a passage has only its own closest approach" with scenarios {
  expected = """
    Ana and Ben
      closest on count 20, 0.8 apart: Ana at (0, 0), Ben at (0, 0.8)

    Checked 3 dancers from count 16 to count 24. 1 pair comes closer than 1.

    """
  with_tool(() => {
    expect run_command("--from 16 --to 24 -", input: rehearsal)
      == CommandResult { exit_code: 1, stdout: expected }
  })
}

test "pairs are ordered by their closest lines in a passage that runs to the end" with scenarios {
  expected = """
    Ana and Chloe
      closest on count 28, 0.75 apart: Ana at (0, 0), Chloe at (0, -0.75)

    Ana and Ben
      closest on count 36, 0.6 apart: Ana at (0, 0), Ben at (0, 0.6)
      also on count 20, 0.8 apart: Ana at (0, 0), Ben at (0, 0.8)

    Checked 3 dancers from count 16. 2 pairs come closer than 1.

    """
  with_tool(() => {
    expect run_command("--from 16 -", input: rehearsal)
      == CommandResult { exit_code: 1, stdout: expected }
  })
}

test "a passage can run from the start" with scenarios {
  expected = """
    Ana and Ben
      closest on count 4, 0.5 apart: Ana at (0, 0), Ben at (0, 0.5)
      also on count 20, 0.8 apart: Ana at (0, 0), Ben at (0, 0.8)

    Ana and Chloe
      closest on count 28, 0.75 apart: Ana at (0, 0), Chloe at (0, -0.75)

    Checked 3 dancers up to count 30. 2 pairs come closer than 1.

    """
  with_tool(() => {
    expect run_command("--to 30 -", input: rehearsal)
      == CommandResult { exit_code: 1, stdout: expected }
  })
}

test "a passage can be clear when the rest of the piece isn't" with scenarios {
  expected = """
    Checked 3 dancers from count 8 to count 16.5. No pair comes closer than 1.

    """
  with_tool(() => {
    expect run_command("--from 8 --to 16.5 -", input: rehearsal)
      == CommandResult { exit_code: 0, stdout: expected }
  })
}

test "a passage can have fractions, and reach beyond the piece" with scenarios {
  file = """
    spacing 1
    dancer Ana
      at 0 0 0
      with 3 12 0 Ben
    dancer Ben
      at 0 4 0
      at 4 0 0
      at 12 0 0
      at 16 4 0
    dancer Chloe
      reach 16 24 1.5
      at 16 -4 2
      at 59/3 0 2
      at 24 -4 2
    """
  expected = """
    Ana and Chloe
      closest on count 59/3, 2 apart (needs 2.5): Ana at (0, 0), Chloe at (0, 2)

    Checked 3 dancers from count 43/3 to count 100. 1 pair comes too close.

    """
  with_tool(() => {
    expect run_command("--exact --from 43/3 --to 100 -", input: file)
      == CommandResult { exit_code: 1, stdout: expected }
  })
}

test "both of a passage's counts are included" with scenarios {
  file = """
    spacing 1
    dancer Ana
      at -8 0 0
      at 16 0 0
    dancer Ben
      enter 4 0.25 0
      at 6 4 0
      exit 8 0.5 0
    dancer Chloe
      at -8 -2 0
      at -4 2 0
      exit 0 2 -9
    """
  expected = """
    Ana and Ben
      closest on count 4, 0.25 apart: Ana at (0, 0), Ben at (0.25, 0)
      also on count 8, 0.5 apart: Ana at (0, 0), Ben at (0.5, 0)

    Checked 3 dancers from count 4 to count 8. 1 pair comes closer than 1.

    """
  with_tool(() => {
    expect run_command("--from 4 --to 8 -", input: file)
      == CommandResult { exit_code: 1, stdout: expected }
  })
}

test "a passage's counts are written as in the file, and the summary gives them exactly"
    with scenarios {
  (options, counts) = each(
    ("--from -8 --to -1/3", "from count -8 to count -1/3"),
    ("--to=+.50 --from -.0625", "from count -0.0625 to count 0.5"),
    ("--from -6/3", "from count -2"),
    ("--to 2.", "up to count 2"),
  )
  with_tool(() => {
    expect run_command("{options} -", input: "spacing 1\ndancer A\nat -1 0 0\nat 9 0 0")
      == CommandResult { stdout: "Checked 1 dancer {counts}. No pair comes closer than 1.\n" }
  })
}

test "a passage in which nobody is on the floor is clear" with scenarios {
  file = "spacing 1\ndancer A\nexit 0 0 0\nenter 8 0 0\ndancer B\nexit 0 0 0\nreach 0 1 1"
  with_tool(() => {
    expect run_command("--from 2 --to 4 -", input: file) == CommandResult {
      stdout: "Checked 2 dancers from count 2 to count 4. No pair comes too close.\n",
    }
  })
}

test "a spacing and a passage that are given as decimals come back as decimals" with scenarios {
  file = """
    spacing 0.9144
    dancer Ana
      at 0 0 0
    dancer Ben
      at 0 -4 0.0626
      at 16 4 0.0626
    """
  expected = """
    Ana and Ben
      closest on count 8, ~0.062 apart: Ana at (0, 0), Ben at (0, ~0.063)

    Checked 2 dancers up to count 12.0625. 1 pair comes closer than 0.9144.

    """
  with_tool(() => {
    expect run_command("--to 12.0625 -", input: file)
      == CommandResult { exit_code: 1, stdout: expected }
  })
}

test "--exact only has a fraction or a square root where it has to" with scenarios {
  file = """
    spacing 0.9144
    dancer Ana
      reach 0 8 0.3048
      at 0 0 0
    dancer Ben
      at 0 -4 1/3
      at 8 4 1/3
    dancer Chloe
      at 8 -0.25 -4
      at 12.0625 -0.25 -0.5
    """
  expected = """
    Ana and Ben
      closest on count 4, 1/3 apart (needs 1.2192): Ana at (0, 0), Ben at (0, 1/3)

    Ana and Chloe
      closest on count 12.0625, sqrt(0.3125) apart: Ana at (0, 0), Chloe at (-0.25, -0.5)

    Checked 3 dancers from count 1/1024 to count 16.001953125. 2 pairs come too close.

    """
  with_tool(() => {
    expect run_command("--exact --from 1/1024 --to 8193/512 -", input: file)
      == CommandResult { exit_code: 1, stdout: expected }
  })
}

fn refused(message: Str) -> CommandResult {
  CommandResult { exit_code: 2, stderr: "formations: {message}\n" }
}

test "bad input gets a message and no report" with scenarios {
  with_tool(() => {
    expect run_command("x") == refused("\"x\": no such file or folder")
    expect run_command("-", input: "") == refused("the file needs a line such as 'spacing 1.5'")
    expect run_command("-", input: "{swap_places}\nat 6 1,5 0")
      == refused("line 8: '1,5' isn't a number such as 3, -2.5 or 13/3")
    expect run_command("").exit_code == 2
  })
}

test "each mistake is explained, with its line" with scenarios {
  (line, message) = each(
    ("go 1 0 0", "expected spacing, dancer, at, enter, exit, with or reach, but found 'go'"),
    ("spacing", "expected 'spacing DISTANCE'"),
    ("spacing -1", "the spacing can't be negative"),
    ("spacing 2", "the spacing has already been given"),
    ("dancer", "expected 'dancer NAME'"),
    ("dancer \u{a0}", "expected 'dancer NAME'"),
    ("dancer A\tB", "a name can't hold a tab or another control character"),
    ("dancer ANA", "the dancer on line 2 already has this name"),
    ("dancer Chloe", "this dancer has no positions"),
    ("exit 6 0", "expected 'exit COUNT X Y'"),
    ("at 5 0 0", "this count has to be later than the dancer's previous one"),
    ("enter 6 0 0", "this dancer is already on the floor, so can't enter"),
    ("with 0 8 0", "expected 'with FROM TO DISTANCE NAME'"),
    ("with 0 8 Ana", "expected 'with FROM TO DISTANCE NAME'"),
    ("with Ana 0 8 0", "'Ana' isn't a number such as 3, -2.5 or 13/3"),
    ("with 8 8 0 Ana", "the first count has to be earlier than the second"),
    ("with 0 8 -1 Ana", "the distance can't be negative"),
    ("with 0 8 0 BEN", "a 'with' line has to name another dancer"),
    ("with 0 8 0 Anna", "no dancer has the name at the end of this line"),
    ("with 0 8 0 Ana at 6 0 0", "no dancer has the name at the end of this line"),
    ("reach 0 8", "expected 'reach FROM TO DISTANCE'"),
    ("reach 0 8 1 Ana", "expected 'reach FROM TO DISTANCE'"),
    ("reach 0 8 far", "'far' isn't a number such as 3, -2.5 or 13/3"),
    ("reach 8 16/2 1", "the first count has to be earlier than the second"),
    ("reach 9 8 1", "the first count has to be earlier than the second"),
    ("reach 0 8 -0.5", "the distance can't be negative"),
  )
  with_tool(() => {
    expect run_command("-", input: "{swap_places.replace("\n", each("\n", "\r\n", "\r"))}\n{line}")
      == refused("line 8: {message}")
  })
}

test "a misspelled partner is refused, with the with line's number" with scenarios {
  file = """
    spacing 1
    dancer Ana
      at 0 0 0
      with 3 13 0 Benn
      at 16 0 0
    dancer Ben
      at 0 4 0
      at 4 0 0
      at 12 0 0
      at 16 4 0
    """
  with_tool(() => {
    expect run_command("-", input: file)
      == refused("line 4: no dancer has the name at the end of this line")
  })
}

test "a comment can't hide the line that has a collision" with scenarios {
  line_break = each("\u{b}", "\u{c}", "\u{85}", "\u{2028}", "\u{2029}")
  file = "spacing 1\ndancer A\nat 0 0 0\ndancer B\nat 0 -3 0 # start{line_break}at 1 3 0"
  with_tool(() => {
    expect run_command("-", input: file)
      == refused("line 5: this comment holds an unusual line break, which could hide a line")
  })
}

test "a name can't hide the position that has a collision" with scenarios {
  file = "spacing 1\ndancer Ana\nat 4 0 0\ndancer Ben at 4 -3 0\nat 5 3 0"
  with_tool(() => {
    expect run_command("-", input: file) == refused(
      "line 4: a name can't hold three words with digits in a row: give a position its own line"
    )
  })
}

test "a name can't hide a position that was pasted or mistyped" with scenarios {
  position = each("0\u{a0}-3 0", "0 \u{2212}3 0", "0 -3,5 0", "0 \u{2212}3,5 0")
  file = "spacing 1\ndancer Ana\n  at 0 0 0\ndancer Ben at {position}\n  at 8 3 0\n"
  with_tool(() => {
    outcome = run_command("-", input: file)
    expect_refusal(outcome)
    expect outcome.stderr.contains("line 4: a name can't hold three")
  })
}

test "a with line for Flag #2 can't excuse a collision with Flag #1" with scenarios {
  file = """
    spacing 1
    dancer Flag #1
      at 0 0 0
    dancer Ben
      with 0 8 0 Flag #2
      at 0 -3 0
      at 8 3 0
    """
  reason = "'#' begins a comment, so the number after it isn't part of the name: "
    + "leave out the '#', or put a space after it for a comment"
  with_tool(() => {
    expect run_command("-", input: file) == refused("line 2: {reason}")
    expect run_command("-", input: file.replace(" #1", "")) == refused("line 5: {reason}")
  })
}

test "a doubled space can't make one dancer into two" with scenarios {
  file = """
    spacing 1
    dancer Ana Maria
      at 0 -3 0
    dancer Ben
      at 0 0 0
    dancer Ana  Maria
      at 8 3 0
    """
  with_tool(() => {
    expect run_command("-", input: file)
      == refused("line 6: the dancer on line 2 already has this name")
  })
}

test "a partner is found despite spaces and apostrophes, and shown as their own line has it"
    with scenarios {
  file = """
    spacing 1
    dancer Ana  D\u{2019}Arcy
      at 0 0 0 #1
    dancer Ben # 2nd row
      with 0 8 0 ana\u{a0}d'arcy # lift #2
      at 0 -4 0
      at 8 4 0
    dancer Rank 3 12
      at 8 0 4
      at 12 0 0.5
    """
  expected = """
    Ana  D\u{2019}Arcy and Rank 3 12
      closest on count 12, 0.5 apart: Ana  D\u{2019}Arcy at (0, 0), Rank 3 12 at (0, 0.5)

    Checked 3 dancers. 1 pair comes too close.

    """
  with_tool(() => {
    expect run_command("-", input: file) == CommandResult { exit_code: 1, stdout: expected }
  })
}

test "a passage that can't be checked is refused, with the reason" with scenarios {
  outside = "the passage shares no count with the piece, which runs from count 0 to count 40"
  (options, message) = each(
    ("--from eight", "--from: 'eight' isn't a number such as 3, -2.5 or 13/3"),
    ("--from 8 --to 1/0", "--to: '1/0' isn't a number such as 3, -2.5 or 13/3"),
    ("--to=", "--to: '' isn't a number such as 3, -2.5 or 13/3"),
    ("--from 24 --to 16", "--from has to be an earlier count than --to"),
    ("--from 8 --to 16/2", "--from has to be an earlier count than --to"),
    ("--from 41 --to 48", outside),
    ("--from 40.001", outside),
    ("--to -1/1000", outside),
  )
  with_tool(() => {
    expect run_command("{options} -", input: rehearsal) == refused(message)
  })
}

test "a second passage can't take the place of one that has a collision" with scenarios {
  file = """
    # Distances are in meters.
    spacing 1

    dancer Ana
      at     4     0    0     # count, x, y
      at     5     6    0
      at     12    6    4

    dancer Ben
      at     4     6    0.5
      at     5     0    0.5
      exit   8     -3   0.5

    dancer Chloe
      enter  19/3  9    2
      at     9     6.5  2
    """
  (options, repeated) = each(
    ("--from 4 --to 5 --from 11 --to 12 -", "--from"),
    ("--to 5 --to 4 -", "--to"),
    ("--from 4 --from 4 -", "--from"),
    ("--to=5 - --exact --to 5", "--to"),
  )
  with_tool(() => {
    expect run_command(options, input: file) == refused("{repeated} was given twice (see --help)")
  })
}

test "--exact can be given twice" with scenarios {
  with_tool(() => expect run_command("--exact --exact swap") == run_command("--exact swap"))
}

test "a file with no dancers has no passage" with scenarios {
  with_tool(() => {
    expect run_command("--from 0 -", input: "spacing 1")
      == refused("the passage shares no count with the piece, which has no dancers")
  })
}

test "a mistake outside the passage is still refused" with scenarios {
  with_tool(() => {
    expect run_command("--from 8 --to 16 -", input: "{rehearsal}\nat 48 0")
      == refused("line 16: expected 'at COUNT X Y'")
  })
}

test "a reader that goes away ends the tool with 141" with scenarios {
  with_tool(() => {
    process = start_command("swap")
    process.close_output()
    expect process.wait_for_exit(1m) == 141
  })
}

// A small floor and few counts, so that ties, shared counts and near misses are common.
type Small = Int where 0 <= it <= 4
type Bottom = Int where 1 <= it <= 2
type Step { wait: Small, x: Small, y: Small, bottom: Bottom, toggles: Small }
type Steps = List<Step> where 1 <= it.size <= 5
type Cast = List<Steps> where 2 <= it.size <= 4

// Takes a small number n to n * factor + offset.
data Stretch { factor: Number = Number(1), offset: Number = Number(0) }

fn Stretch.of(self, number: Number) -> Number { number.mul(@factor).add(@offset) }

fn lines_of(steps: [Step], time: Stretch, floor: Stretch) -> List<Line> {
  var lines = List<Line>(), thirds = -3, is_off = steps[0].toggles == 4
  for step in steps {
    thirds += step.wait + 1
    keyword = if is_off { "enter" } else if step.toggles == 3 { "exit" } else { "at" }
    is_off = keyword == "exit"
    spot = Spot { x: floor.of(Number(step.x - 1, step.bottom)), y: floor.of(Number(step.y - 1)) }
    lines.push(Line { keyword, count: time.of(Number(thirds, 3)), spot })
  }

  lines
}

fn piece_of(cast: Cast, spacing: Number, time: Stretch, floor: Stretch) -> model.Piece {
  var dancers = List<Dancer>()
  for i, steps in cast {
    dancers.push(Dancer { name: "D{i}", lines: lines_of(steps, time, floor) })
  }

  model.Piece { spacing, dancers }
}

fn file_of(piece: model.Piece) -> Text {
  var file = "spacing {piece.spacing.fraction_text()}\n"
  for dancer in piece.dancers {
    file.add("dancer {dancer.name}\n")
    for line in dancer.lines {
      numbers = [line.count, line.spot.x, line.spot.y].map(number => number.fraction_text())
      file.add("{line.keyword} {numbers.join(" ")}\n")
    }

    for extra in dancer.extras {
      numbers =
        [extra.from, extra.to, extra.distance].map(number => number.fraction_text()).join(" ")
      file.add(match extra.partner {
        some(partner) => "with {numbers} {piece.dancers[partner].name.lower_ascii()}\n"
        none => "reach {numbers}\n"
      })
    }
  }

  file
}

fn expected_of(piece: model.Piece, is_exact: Bool, limits: Limits = Limits {}) -> CommandResult {
  (exit_code, stdout) = model.check(piece, limits, is_exact)
  CommandResult { exit_code, stdout }
}

fn expect_refusal(outcome: CommandResult) {
  expect outcome.exit_code == 2 and outcome.stdout == ""
  expect outcome.stderr.starts_with("formations: ") and outcome.stderr.lines().size == 1
}

fn expect_reports_of_model(piece: model.Piece) {
  with_tool(() => {
    expect run_command("-", input: file_of(piece)) == expected_of(piece, is_exact: false)
    expect run_command("--exact -", input: file_of(piece)) == expected_of(piece, is_exact: true)
  })
}

test "the report matches a plain model's" (cast: Cast, halves: Small) with scenarios {
  expect_reports_of_model(piece_of(cast, Number(halves + 1, 2), Stretch {}, Stretch {}))
}

// Multiples of 1/2000 are often halfway between two thousandths.
table Magnitude         | top: Str                                  | bottom: Str {
  halves_of_thousandths | "1"                                       | "2000"
  sevenths              | "1000"                                    | "7"
  tiny                  | "1"                                       | "100000000000000000000000000000000000000003"
  near_64_bits          | "9223372036854775807"                     | "1"
  huge                  | "340282366920938463463374607431768211507" | "13"
}

fn Magnitude.number(self) -> Number {
  Number.of(
    Integer.parse_decimal(@top) else panic("not a number"),
    Integer.parse_decimal(@bottom) else panic("not a number"),
  )
}

type Sign = Int where -1 <= it <= 1
type Scale { factor: Magnitude, offset: Magnitude, sign: Sign }

fn Scale.stretch(self) -> Stretch {
  Stretch { factor: @factor.number(), offset: @offset.number().mul(Number(@sign)) }
}

// Many pairs are at precisely the unnudged spacing, so a nudge puts them just inside or outside.
test "the report matches a plain model's on huge and tiny numbers" (
  cast: Cast,
  halves: Small,
  time: Scale,
  floor: Scale,
  nudge: Sign,
) with scenarios {
  spacing =
    Number(halves + 1, 2).add(Magnitude.tiny.number().mul(Number(nudge))).mul(floor.factor.number())
  expect_reports_of_model(piece_of(cast, spacing, time.stretch(), floor.stretch()))
}

// A `with` or `reach` line. Its counts are thirds, as the dancers' are, or halfway between two.
type Thirds = Int where 0 <= it <= 8

type Clause {
  dancer: Small,
  partner: Small,
  from: Thirds,
  length: Thirds,
  halves: Small,
  bottom: Bottom,
}

type Clauses = List<Clause> where 1 <= it.size <= 8

fn with_clauses(
  take piece: model.Piece,
  clauses: [Clause],
  time: Stretch,
  unit: Number,
) -> model.Piece {
  size = piece.dancers.size
  for clause in clauses {
    (dancer, partner) = (clause.dancer % size, clause.partner % size)
    from = Number(clause.from - 3, 3)
    piece.dancers[dancer].extras.push(Extra {
      from: time.of(from),
      to: time.of(from.add(Number(clause.length + 1, 3 * clause.bottom))),
      distance: Number(clause.halves, 2).mul(unit),
      partner: if partner == dancer { none } else { partner },
    })
  }

  piece
}

test "the report matches a plain model's with partners and props" (
  cast: Cast,
  halves: Small,
  clauses: Clauses,
) with scenarios {
  piece = piece_of(cast, Number(halves, 2), Stretch {}, Stretch {})
  expect_reports_of_model(with_clauses(piece, clauses, Stretch {}, Number(1)))
}

test "the report matches a plain model's with partners and props, on huge and tiny numbers" (
  cast: Cast,
  clauses: Clauses,
  time: Scale,
  floor: Scale,
  nudge: Sign,
) with scenarios {
  unit = Number(1).add(Magnitude.tiny.number().mul(Number(nudge))).mul(floor.factor.number())
  piece = piece_of(cast, unit, time.stretch(), floor.stretch())
  expect_reports_of_model(with_clauses(piece, clauses, time.stretch(), unit))
}

// Generated pieces seldom put a pair at precisely a need on the count where it changes. Here B is a
// whole distance from A on each count, and the rules begin and end on those counts.
test "the report matches a plain model's for two rules on whole counts" with scenarios {
  lines = each("at 0 -2 0\nat 4 2 0", "at 0 0 0\nat 2 2 0\nat 4 0 0", "enter 1 1 0\nexit 3 1 0")
  kinds = ["with COUNTS 0 A", "with COUNTS 1 A", "with COUNTS 2 A", "reach COUNTS 1"]
  (first, second) = (each(kinds), each(kinds))
  with_tool(() => {
    for counts in ["0 1", "0 2", "1 2", "1 3"] {
      for other_counts in ["0 1", "1 2", "1 4", "2 3", "3 4"] {
        rules = "{first.replace("COUNTS", counts)}\n{second.replace("COUNTS", other_counts)}"
        expect_verdict_of_model("spacing 1\ndancer A\nat 0 0 0\ndancer B\n{lines}\n{rules}")
      }
    }
  })
}

// The passage is refused just when the model says so, and otherwise has the model's report.
fn expect_passage_of_model(piece: model.Piece, limits: Limits, is_exact: Bool) {
  var options = if is_exact { "--exact " } else { "" }
  if limits.from is some(from) { options.add("--from {from.fraction_text()} ") }
  if limits.to is some(to) { options.add("--to {to.fraction_text()} ") }
  outcome = run_command("{options}-", input: file_of(piece))
  if limits.suit(piece) {
    expect outcome == expected_of(piece, is_exact, limits)
  } else {
    expect_refusal(outcome)
  }
}

// A passage's counts are on the dancers' thirds, or halfway between two, and may be off either end.
type Sixths = Int where 0 <= it <= 24

// These are the passage, and the two that are open at one end.
fn limits_of(start: Sixths, length: Sixths, time: Stretch) -> List<Limits> {
  (from, to) = (time.of(Number(start - 6, 6)), time.of(Number(start + length - 6, 6)))
  [Limits { from, to }, Limits { from }, Limits { to }]
}

test "a passage's report matches a plain model's" (
  cast: Cast,
  halves: Small,
  clauses: Clauses?,
  start: Sixths,
  length: Sixths,
) with scenarios {
  plain = piece_of(cast, Number(halves + 1, 2), Stretch {}, Stretch {})
  piece = with_clauses(plain, clauses else [], Stretch {}, Number(1))
  with_tool(() => {
    for limits in limits_of(start, length, Stretch {}) {
      expect_passage_of_model(piece, limits, is_exact: false)
    }
  })
}

test "a passage's exact report matches a plain model's on huge and tiny counts" (
  cast: Cast,
  clauses: Clauses?,
  time: Scale,
  start: Sixths,
  length: Sixths,
) with scenarios {
  plain = piece_of(cast, Number(2), time.stretch(), Stretch {})
  piece = with_clauses(plain, clauses else [], time.stretch(), Number(1))
  with_tool(() => {
    for limits in limits_of(start, length, time.stretch()) {
      expect_passage_of_model(piece, limits, is_exact: true)
    }
  })
}

// Here a passage often ends just where a rule does, a dancer exits or the pair has what it needs.
test "a passage's report matches a plain model's for a rule on whole counts" with scenarios {
  lines = each("at 0 -2 0\nat 4 2 0", "at 0 0 0\nat 2 2 0\nat 4 0 0", "exit 1 0 0\nenter 3 1 0")
  kind = each("with COUNTS 0 A", "with COUNTS 1 A", "with COUNTS 2 A", "reach COUNTS 1")
  rule = kind.replace("COUNTS", each("0 2", "1 2", "1 3", "2 4"))
  piece = model_file.read("spacing 1\ndancer A\nat 0 0 0\ndancer B\n{lines}\n{rule}")
    else panic("not a piece")
  with_tool(() => {
    for from in -1..=4 {
      for to in from + 1..=5 {
        expect_passage_of_model(
          piece,
          Limits { from: Number(from), to: Number(to) },
          is_exact: false,
        )
      }
    }
  })
}

// This has every kind of position and of number. Two pairs come too close, each by a single move.
const trio = """
  dancer Zoë # red
  at 4 0 0
  at 5 6 +.5
  spacing 1.5
  dancer Zo
  exit -1 9 9
  enter 9/2 3 1
  exit 5 3 4.
  dancer Al B
  at 6 9 0
  at 8 -3 0
  """

// This has both kinds of rule, and each changes the report.
const duet = """
  spacing 1
  dancer Al B
  with -1 9/2 .5 zoë # lift
  at 0 0 0
  dancer Zoë
  at 4 0 .5
  reach 4 5 1.5
  at 6 4 0
  """

// The file is refused just when the model can't understand it, and otherwise has the model's
// report.
fn expect_verdict_of_model(file: [u8]) {
  write_file("damaged", file)
  outcome = run_command("damaged")
  if model_file.read(file) is some(piece) {
    expect outcome == expected_of(piece, is_exact: false)
  } else {
    expect_refusal(outcome)
  }
}

const slips: List<Text> = [
  "",
  " ",
  "\n",
  "\r",
  "#",
  "0",
  "7",
  "-",
  "+",
  ".",
  "/",
  ",",
  "x",
  "\u{0}",
  "\u{a0}",
  "\u{2028}",
]

test "no one slip makes a file pass that can't be understood" with scenarios {
  slip = each(slips)
  replaced = each(0, 1)
  (file, summary) =
    each((trio, "2 pairs come closer than 1.5.\n"), (duet, "1 pair comes too close.\n"))
  with_tool(() => {
    expect run_command("-", input: file).stdout.ends_with(summary)
    for at in 0..=file.size - replaced {
      expect_verdict_of_model(concat([file.bytes[..at], slip, file.bytes[at + replaced..]]))
    }
  })
}

test "a comment changes nothing, unless it may be a name's number" with scenarios {
  lines = duet.lines()
  (at, gap) = (each(0..lines.size), each("", " "))
  has_name = lines[at].starts_with("dancer") or lines[at].starts_with("with")
  line = each(lines[at], lines[at].cut('#').0)
  with_tool(() => {
    intended = run_command("-", input: duet)
    for first in "0123456789 \t\u{a0}#/:-.x²٣".chars {
      outcome = run_command("-", input: duet.replace(lines[at], "{line}{gap}#{first}2nd #3"))
      if has_name and not line.has('#') and first is '0'..='9' {
        expect_refusal(outcome)
        expect outcome.stderr.contains("line {at + 1}: '#' begins a comment")
      } else {
        expect outcome == intended
      }
    }

    expect run_command("-", input: duet.replace(lines[at], "{line}{gap}#")) == intended
  })
}

const stray_words: List<Text> = [
  "at",
  "enter",
  "exit",
  "dancer",
  "spacing",
  "with",
  "reach",
  "ZOË",
  "5",
  "-0",
  "1/0",
  "\u{feff}",
]

type Damage =
  | set_byte(at: u8, byte: u8)
  | add_slip(at: u8, slip: u8)
  | cut_off(at: u8)
  | set_word(line: u8, word: u8, stray: u8)
  | drop_line(line: u8)
  | copy_line(line: u8, to: u8)
  | move_line(line: u8, to: u8)

type Damages = List<Damage> where 1 <= it.size <= 3

// Positions wrap around, so that any number names one.
fn damaged(file: [u8], damage: Damage) -> List<u8> {
  var lines = file.split('\n').map(line => copy line)
  (size, count) = (file.size + 1, lines.size)
  match damage {
    :set_byte(at, byte) =>
      return concat([file[..at % size], [byte], file[min(at % size + 1, file.size)..]])
    :add_slip(at, slip) =>
      return concat([file[..at % size], slips[slip % slips.size], file[at % size..]])
    :cut_off(at) => return copy file[..at % size]
    :set_word(line, word, stray) => {
      var words = lines[line % count].split(' ').map(each_word => copy each_word)
      words[word % words.size] = copy stray_words[stray % stray_words.size].bytes
      lines[line % count] = words.join(" ")
    }
    :drop_line(line) => _ = lines.remove(line % count)
    :copy_line(line, to) => lines.insert(to % (count + 1), lines[line % count])
    :move_line(line, to) => {
      moved = lines.remove(line % count)
      lines.insert(to % count, moved)
    }
  }

  lines.join("\n")
}

test "a damaged file is refused, or checked for just what it now says" (damages: Damages)
    with scenarios {
  var file = copy each(trio, duet).bytes
  for damage in damages { file = damaged(file, damage) }
  with_tool(() => expect_verdict_of_model(file))
}

// What's left where a line break was: nothing, indentation, or something that only looks like one.
table Gap        | text: Str {
  nothing        | ""
  space          | " "
  indentation    | "   "
  tab            | "\t"
  form_feed      | "\u{c}"
  no_break       | "\u{a0}"
  line_separator | "\u{2028}"
}

// This asks no reader what the damaged file says, since two readers can share a mistake.
test "two lines that run together are refused, or else checked as if they hadn't" (
  cast: Cast,
  clauses: Clauses?,
  gap: Gap,
) with scenarios {
  piece = piece_of(cast, Number(1), Stretch {}, Stretch {})
  file = file_of(with_clauses(piece, clauses else [], Stretch {}, Number(1)))
  with_tool(() => {
    intended = run_command("-", input: file)
    for at, byte in file.bytes {
      if byte != '\n' { continue }
      outcome = run_command("-", input: "{file[..at]}{gap.text}{file[at + 1..]}")
      expect outcome == intended or (outcome.exit_code == 2 and outcome.stdout == "")
    }
  })
}
