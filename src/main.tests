// Worked examples of the whole command. drawn_pieces.tests and damaged_files.tests make up more.
import server/scenarios { CommandResult, run_command, start_command, write_file }
import ./command { expect_refusal, with_tool }

// Runs the command with this file on its standard input.
fn answer_to(file: [u8], options: Str = "") -> CommandResult {
  var answer = CommandResult {}
  with_tool(() => { answer = run_command("{options} -", input: file) })
  answer
}

fn cleared(summary: Str) -> CommandResult { CommandResult { exit_code: 0, stdout: "{summary}\n" } }
fn reported(report: Str) -> CommandResult { CommandResult { exit_code: 1, stdout: report } }

fn refused(message: Str) -> CommandResult {
  CommandResult { exit_code: 2, stderr: "formations: {message}\n" }
}

const trio: Str = embed "../examples/trio.txt"
const lift: Str = embed "../examples/lift.txt"
const readme: Str = embed "../README.md"

const swap_places = """
  spacing 1
  dancer Ana
    at 4 0 0
    at 5 6 0
  dancer Ben
    at 4 6 0
    at 5 0 0
  """

// ---- Which pairs are reported ----

test "dancers who are apart on counts four and five can collide in between" with scenarios {
  expected = """
    Ana and Ben
      closest on count 4.5, 0 apart: Ana at (3, 0), Ben at (3, 0)

    Checked 2 dancers. 1 pair comes closer than 1.

    """
  with_tool(() => {
    write_file("swap", swap_places)
    expect run_command("swap") == reported(expected)
  })

  expect answer_to(swap_places) == reported(expected)
}

test "each time that a pair comes too close gets a line" with scenarios {
  expected = """
    Ana and Ben
      closest on count 4.5, 0 apart: Ana at (3, 0), Ben at (3, 0)
      also on count 9, 0.5 apart: Ana at (6, 0), Ben at (5.5, 0)

    Checked 2 dancers. 1 pair comes closer than 1.

    """
  expect answer_to("{swap_places}\nat 9 5.5 0") == reported(expected)
}

test "precisely the spacing passes, and the least bit closer fails" with scenarios {
  file = "spacing 1/3\ndancer A\nat 0 0 0\ndancer B\nat 0 -1 Y\nat 1 2 Y"
  expected = """
    A and B
      closest on count ~0.333, ~0.333 apart: A at (0, 0), B at (0, ~0.333)

    Checked 2 dancers. 1 pair comes closer than 1/3.

    """
  expect answer_to(file.replace("Y", "1/3"))
    == cleared("Checked 2 dancers. No pair comes closer than 1/3.")
  expect answer_to(file.replace("Y", "0.{"3".repeat(200)}")) == reported(expected)
}

test "precisely the spacing passes on a slanting path" with scenarios {
  file = "spacing 0.5\ndancer Ana\n  at 0 0 0\ndancer Ben\n  at 0 0.7 0.1\n  at 10 -0.5 1\n"
  expect answer_to(file) == cleared("Checked 2 dancers. No pair comes closer than 0.5.")
}

test "a near miss is found on a move of any length" with scenarios {
  file = """
    spacing 1
    dancer Ana
      at 4 0 0
    dancer Ben
      at 4 -1000000000000000000000000000000 0.999999999999999999999999999999
      at 5 1000000000000000000000000000000 0.999999999999999999999999999999
    """
  expected = """
    Ana and Ben
      closest on count 4.5, ~0.999 apart: Ana at (0, 0), Ben at (0, ~1)

    Checked 2 dancers. 1 pair comes closer than 1.

    """
  expect answer_to(file) == reported(expected)
}

test "a dancer is on the floor at the very moment of an exit or an entrance" with scenarios {
  file = """
    spacing 1
    dancer Ana
      at 0 9 0
      exit 4 0 0
      enter 8 0.25 0
    dancer Ben
      enter 4 0.5 0
      at 12 0.5 0
    """
  expected = """
    Ana and Ben
      closest on count 8, 0.25 apart: Ana at (0.25, 0), Ben at (0.5, 0)
      also on count 4, 0.5 apart: Ana at (0, 0), Ben at (0.5, 0)

    Checked 2 dancers. 1 pair comes closer than 1.

    """
  expect answer_to(file) == reported(expected)
}

test "ties go to the earliest count and the file's order, in a file from Windows" with scenarios {
  file = """
    \u{feff}dancer Chloe
      at -8 0 0.5
    dancer Ben
      at -8 0 -0.5
    dancer Ana
      at -8 -4 0
      at 0 4 0
      at 8 -4 0
    spacing 1

    """
  expected = """
    Chloe and Ana
      closest on count -4, 0.5 apart: Chloe at (0, 0.5), Ana at (0, 0)
      also on count 4, 0.5 apart: Chloe at (0, 0.5), Ana at (0, 0)

    Ben and Ana
      closest on count -4, 0.5 apart: Ben at (0, -0.5), Ana at (0, 0)
      also on count 4, 0.5 apart: Ben at (0, -0.5), Ana at (0, 0)

    Checked 3 dancers. 2 pairs come closer than 1.

    """
  expect answer_to(file.replace("\n", "\r\n")) == reported(expected)
}

test "fewer than two dancers are clear" with scenarios {
  expect answer_to("spacing 2") == cleared("Checked 0 dancers. No pair comes closer than 2.")
  expect answer_to("spacing 2\ndancer A\nat 0 0 0")
    == cleared("Checked 1 dancer. No pair comes closer than 2.")
}

// ---- How numbers are shown ----

test "--exact rounds nothing" with scenarios {
  file = "spacing 1\ndancer A\nat 0 0 0\ndancer B\nat 0 -1 0\nat 1 1 1"
  expected = """
    A and B
      closest on count 0.4, sqrt(0.2) apart: A at (0, 0), B at (-0.2, 0.4)

    Checked 2 dancers. 1 pair comes closer than 1.

    """
  expect answer_to(file, "--exact") == reported(expected)
  expect answer_to(file.replace("at 1 1 1", "at 1/3 1 1"), "--exact").stdout
    == expected.replace("count 0.4", "count 2/15")
}

test "--exact only has a fraction or a square root where it has to" with scenarios {
  file = """
    spacing 0.9144
    dancer Ana
      reach 0 8 0.3048
      at 0 0 0
    dancer Ben
      at 0 -4 1/3
      at 8 4 1/3
    dancer Chloe
      at 8 -0.25 -4
      at 12.0625 -0.25 -0.5
    """
  expected = """
    Ana and Ben
      closest on count 4, 1/3 apart (needs 1.2192): Ana at (0, 0), Ben at (0, 1/3)

    Ana and Chloe
      closest on count 12.0625, sqrt(0.3125) apart: Ana at (0, 0), Chloe at (-0.25, -0.5)

    Checked 3 dancers from count 1/1024 to count 16.001953125. 2 pairs come too close.

    """
  expect answer_to(file, "--exact --from 1/1024 --to 8193/512") == reported(expected)
}

test "a spacing and a passage that are given as decimals come back as decimals" with scenarios {
  file = """
    spacing 0.9144
    dancer Ana
      at 0 0 0
    dancer Ben
      at 0 -4 0.0626
      at 16 4 0.0626
    """
  expected = """
    Ana and Ben
      closest on count 8, ~0.062 apart: Ana at (0, 0), Ben at (0, ~0.063)

    Checked 2 dancers up to count 12.0625. 1 pair comes closer than 0.9144.

    """
  expect answer_to(file, "--to 12.0625") == reported(expected)
}

// ---- Partners and props ----

test "a lift is never reported" with scenarios {
  file = """
    spacing 1
    dancer Ana
      at 0 0 0
      with 3 13 0 Ben
      at 16 0 0
    dancer Ben
      at 0 4 0
      at 4 0 0
      at 12 0 0
      at 16 4 0
    """
  expect answer_to(file) == cleared("Checked 2 dancers. No pair comes too close.")
}

test "an encounter can be closest just outside a with line" with scenarios {
  file = """
    spacing 1
    dancer Ana
      at 0 0 0
      with 3.5 12 0 Ben
      at 16 0 0
    dancer Ben
      at 0 4 0
      at 4 0 0
      at 12 0 0
      at 16 4 0
    """
  expected = """
    Ana and Ben
      closest just after count 12, 0 apart: Ana at (0, 0), Ben at (0, 0)
      also just before count 3.5, 0.5 apart: Ana at (0, 0), Ben at (0.5, 0)

    Checked 2 dancers. 1 pair comes too close.

    """
  expect answer_to(file) == reported(expected)
}

test "a with line excuses nobody else, and no later count" with scenarios {
  file = """
    spacing 1
    dancer Ana Maria
      at 0 0 0
    dancer Ben
      with 0 6 0 ana maria   # the piece opens in a lift
      at 0 0 0
      at 4 0 0
      at 8 4 0.5
      at 12 -4 0.5
    dancer Chloe
      at 0 -2 0.75
      exit 4 2 0.75
    """
  expected = """
    Ana Maria and Chloe
      closest on count 2, 0.75 apart: Ana Maria at (0, 0), Chloe at (0, 0.75)

    Ben and Chloe
      closest on count 2, 0.75 apart: Ben at (0, 0), Chloe at (0, 0.75)

    Ana Maria and Ben
      closest on count 10, 0.5 apart: Ana Maria at (0, 0), Ben at (0, 0.5)

    Checked 3 dancers. 3 pairs come too close.

    """
  expect answer_to(file) == reported(expected)
}

test "the largest with line under either dancer applies, whatever the reach" with scenarios {
  file = """
    spacing 1
    dancer Ana
      at 0 0 0
      at 12 0 0
      reach 0 12 2
      with 0 8 0.25 Ben
    dancer Ben
      at 0 0.4 0
      with 6 12 0.5 Ana
    """
  expected = """
    Ana and Ben
      closest on count 6, 0.4 apart (needs 0.5): Ana at (0, 0), Ben at (0.4, 0)

    Checked 2 dancers. 1 pair comes too close.

    """
  expect answer_to(file) == reported(expected)
}

test "two reaches add up, and a dancer's largest applies" with scenarios {
  file = """
    spacing 1
    dancer Flag 1
      reach 2 6 0.5
      reach 0 8 1.5
      at 0 0 0
    dancer Flag 2
      at 0 -4 3
      at 8 4 3
      reach -4 20 1
    dancer Chloe
      at 0 4 -2.5
      at 8 -4 -2.5
    """
  expected = """
    Flag 1 and Flag 2
      closest on count 4, 3 apart (needs 3.5): Flag 1 at (0, 0), Flag 2 at (0, 3)

    Checked 3 dancers. 1 pair comes too close.

    """
  expect answer_to(file) == reported(expected)
}

test "a reach still applies on its last count" with scenarios {
  file = """
    spacing 1
    dancer Ana
      at 0 0 0
      reach 0 10/3 2/3
    dancer Ben
      at 0 -4 1
      at 8 4 1
    """
  expected = """
    Ana and Ben
      closest on count 10/3, sqrt(13/9) apart (needs 5/3): Ana at (0, 0), Ben at (-2/3, 1)

    Checked 2 dancers. 1 pair comes too close.

    """
  expect answer_to(file, "--exact") == reported(expected)
}

test "an encounter has one line, even if the need changes during it" with scenarios {
  file = """
    spacing 1
    dancer Ana
      at 0 0 0
      reach 0 3 1
      reach 9 16 5
    dancer Ben
      at 0 -4 0
      at 8 4 0
    """
  expected = """
    Ana and Ben
      closest on count 4, 0 apart: Ana at (0, 0), Ben at (0, 0)

    Checked 2 dancers. 1 pair comes too close.

    """
  expect answer_to(file) == reported(expected)
}

test "a need is always given exactly, and a reach doesn't lengthen the piece" with scenarios {
  file = "spacing 1\ndancer A\nat 0 0 0\nreach 1 9 5\nreach -1 0 1/3\ndancer B\nat 0 1 0"
  expected = """
    A and B
      closest on count 0, 1 apart (needs 4/3): A at (0, 0), B at (1, 0)

    Checked 2 dancers. 1 pair comes too close.

    """
  expect answer_to(file) == reported(expected)
  expect answer_to(file.replace("1/3", "0"))
    == cleared("Checked 2 dancers. No pair comes too close.")
}

// ---- Passages ----

// Ben passes Ana on counts 4, 20 and 36, and Chloe comes up to her on count 28.
const rehearsal = """
  spacing 1
  dancer Ana
    at 0 0 0
  dancer Ben
    at 0 -4 0.5
    at 8 4 0.5
    at 16 4 0.8
    at 24 -4 0.8
    at 32 -4 0.6
    at 40 4 0.6
  dancer Chloe
    at 0 0 -4
    at 24 0 -4
    at 28 0 -0.75
    at 32 0 -4
  """

test "a passage has only its own closest approach" with scenarios {
  expected = """
    Ana and Ben
      closest on count 20, 0.8 apart: Ana at (0, 0), Ben at (0, 0.8)

    Checked 3 dancers from count 16 to count 24. 1 pair comes closer than 1.

    """
  expect answer_to(rehearsal, "--from 16 --to 24") == reported(expected)
}

test "a passage can run from the start" with scenarios {
  expected = """
    Ana and Ben
      closest on count 4, 0.5 apart: Ana at (0, 0), Ben at (0, 0.5)
      also on count 20, 0.8 apart: Ana at (0, 0), Ben at (0, 0.8)

    Ana and Chloe
      closest on count 28, 0.75 apart: Ana at (0, 0), Chloe at (0, -0.75)

    Checked 3 dancers up to count 30. 2 pairs come closer than 1.

    """
  expect answer_to(rehearsal, "--to 30") == reported(expected)
}

test "pairs are ordered by their closest lines in a passage that runs to the end" with scenarios {
  expected = """
    Ana and Chloe
      closest on count 28, 0.75 apart: Ana at (0, 0), Chloe at (0, -0.75)

    Ana and Ben
      closest on count 36, 0.6 apart: Ana at (0, 0), Ben at (0, 0.6)
      also on count 20, 0.8 apart: Ana at (0, 0), Ben at (0, 0.8)

    Checked 3 dancers from count 16. 2 pairs come closer than 1.

    """
  expect answer_to(rehearsal, "--from 16") == reported(expected)
}

test "a passage can be clear when the rest of the piece isn't" with scenarios {
  expect answer_to(rehearsal, "--from 8 --to 16.5")
    == cleared("Checked 3 dancers from count 8 to count 16.5. No pair comes closer than 1.")
}

test "both of a passage's counts are included" with scenarios {
  file = """
    spacing 1
    dancer Ana
      at -8 0 0
      at 16 0 0
    dancer Ben
      enter 4 0.25 0
      at 6 4 0
      exit 8 0.5 0
    dancer Chloe
      at -8 -2 0
      at -4 2 0
      exit 0 2 -9
    """
  expected = """
    Ana and Ben
      closest on count 4, 0.25 apart: Ana at (0, 0), Ben at (0.25, 0)
      also on count 8, 0.5 apart: Ana at (0, 0), Ben at (0.5, 0)

    Checked 3 dancers from count 4 to count 8. 1 pair comes closer than 1.

    """
  expect answer_to(file, "--from 4 --to 8") == reported(expected)
}

test "a line for a passage's first count is rounded as usual" with scenarios {
  file = "spacing 1\ndancer Ana\n  at 0 0 0\ndancer Ben\n  at 0 -4 0\n  at 8 4 0\n"
  expected = """
    Ana and Ben
      closest on count ~4.333, ~0.333 apart: Ana at (0, 0), Ben at (~0.333, 0)

    Checked 2 dancers from count 13/3. 1 pair comes closer than 1.

    """
  expect answer_to(file, "--from 13/3") == reported(expected)
}

test "a passage of just a lift's counts is clear" with scenarios {
  file = """
    spacing 1
    dancer Ana
      at 0 0 0
      with 3.5 12 0 Ben
    dancer Ben
      at 0 4 0
      at 4 0 0
      at 12 0 0
      at 16 4 0
    """
  expect answer_to(file, "--from 3.5 --to 12")
    == cleared("Checked 2 dancers from count 3.5 to count 12. No pair comes too close.")
}

test "a passage in which nobody is on the floor is clear" with scenarios {
  file = "spacing 1\ndancer A\nexit 0 0 0\nenter 8 0 0\ndancer B\nexit 0 0 0\nreach 0 1 1"
  expect answer_to(file, "--from 2 --to 4")
    == cleared("Checked 2 dancers from count 2 to count 4. No pair comes too close.")
}

test "a passage can have fractions, and reach beyond the piece" with scenarios {
  file = """
    spacing 1
    dancer Ana
      at 0 0 0
      with 3 12 0 Ben
    dancer Ben
      at 0 4 0
      at 4 0 0
      at 12 0 0
      at 16 4 0
    dancer Chloe
      reach 16 24 1.5
      at 16 -4 2
      at 59/3 0 2
      at 24 -4 2
    """
  expected = """
    Ana and Chloe
      closest on count 59/3, 2 apart (needs 2.5): Ana at (0, 0), Chloe at (0, 2)

    Checked 3 dancers from count 43/3 to count 100. 1 pair comes too close.

    """
  expect answer_to(file, "--exact --from 43/3 --to 100") == reported(expected)
}

test "a passage's counts are written as in the file, and the summary gives them exactly"
    with scenarios {
  (options, counts) = each(
    ("--from -8 --to -1/3", "from count -8 to count -1/3"),
    ("--to=+.50 --from -.0625", "from count -0.0625 to count 0.5"),
    ("--from -6/3", "from count -2"),
    ("--to 2.", "up to count 2"),
  )
  expect answer_to("spacing 1\ndancer A\nat -1 0 0\nat 9 0 0", options)
    == cleared("Checked 1 dancer {counts}. No pair comes closer than 1.")
}

test "a passage that can't be checked is refused, with the reason" with scenarios {
  outside = "the passage shares no count with the piece, which runs from count 0 to count 40"
  (options, message) = each(
    ("--from eight", "--from: 'eight' isn't a number such as 3, -2.5 or 13/3"),
    ("--from 8 --to 1/0", "--to: '1/0' isn't a number such as 3, -2.5 or 13/3"),
    ("--to=", "--to: '' isn't a number such as 3, -2.5 or 13/3"),
    ("--from 24 --to 16", "--from has to be an earlier count than --to"),
    ("--from 8 --to 16/2", "--from has to be an earlier count than --to"),
    ("--from 41 --to 48", outside),
    ("--from 40.001", outside),
    ("--to -1/1000", outside),
  )
  expect answer_to(rehearsal, options) == refused(message)
}

test "a file with no dancers has no passage" with scenarios {
  expect answer_to("spacing 1", "--from 0")
    == refused("the passage shares no count with the piece, which has no dancers")
}

test "a mistake outside the passage is still refused" with scenarios {
  expect answer_to("{rehearsal}\nat 48 0", "--from 8 --to 16")
    == refused("line 16: expected 'at COUNT X Y'")

  file = "spacing 1\ndancer Ana\n  at 0 0 0\ndancer Ben\n  at 0 4 0\n  exit 8 9 0\n  at 16 4 0\n"
  expect answer_to(file, "--to 4")
    == refused("line 7: this dancer has left the floor, so has to come back with 'enter'")
}

// ---- Names ----

test "a partner is found despite spaces and apostrophes, and shown as their own line has it"
    with scenarios {
  file = """
    spacing 1
    dancer Ana  D\u{2019}Arcy
      at 0 0 0 #1
    dancer Ben # 2nd row
      with 0 8 0 ana\u{a0}d'arcy # lift #2
      at 0 -4 0
      at 8 4 0
    dancer Rank 3 12
      at 8 0 4
      at 12 0 0.5
    """
  expected = """
    Ana  D\u{2019}Arcy and Rank 3 12
      closest on count 12, 0.5 apart: Ana  D\u{2019}Arcy at (0, 0), Rank 3 12 at (0, 0.5)

    Checked 3 dancers. 1 pair comes too close.

    """
  expect answer_to(file) == reported(expected)
}

test "a doubled space can't make one dancer into two" with scenarios {
  file = """
    spacing 1
    dancer Ana Maria
      at 0 -3 0
    dancer Ben
      at 0 0 0
    dancer Ana  Maria
      at 8 3 0
    """
  expect answer_to(file) == refused("line 6: the dancer on line 2 already has this name")
}

test "a missing space or a zero-width one makes a different name" with scenarios {
  file = """
    spacing 1
    dancer Ana Maria
      at 0 0 0
    dancer AnaMaria
      at 0 2 0
    dancer Ana \u{200b}Maria
      at 0 4 0
    """
  expect answer_to(file) == cleared("Checked 3 dancers. No pair comes closer than 1.")
}

test "a misspelled partner is refused, with the with line's number" with scenarios {
  file = """
    spacing 1
    dancer Ana
      at 0 0 0
      with 3 13 0 Benn
      at 16 0 0
    dancer Ben
      at 0 4 0
      at 4 0 0
      at 12 0 0
      at 16 4 0
    """
  expect answer_to(file) == refused("line 4: no dancer has the name at the end of this line")
}

test "a with line for Flag #2 can't excuse a collision with Flag #1" with scenarios {
  file = """
    spacing 1
    dancer Flag #1
      at 0 0 0
    dancer Ben
      with 0 8 0 Flag #2
      at 0 -3 0
      at 8 3 0
    """
  reason = "'#' begins a comment, so the number after it isn't part of the name: "
    + "leave out the '#', or put a space after it for a comment"
  expect answer_to(file) == refused("line 2: {reason}")
  expect answer_to(file.replace(" #1", "")) == refused("line 5: {reason}")
}

test "a name can't hide the position that has a collision" with scenarios {
  file = "spacing 1\ndancer Ana\nat 4 0 0\ndancer Ben at 4 -3 0\nat 5 3 0"
  expect answer_to(file) == refused(
    "line 4: a name can't hold three words with digits in a row: give a position its own line"
  )
}

test "a name can't hide a position that was pasted or mistyped" with scenarios {
  position = each("0\u{a0}-3 0", "0 \u{2212}3 0", "0 -3,5 0", "0 \u{2212}3,5 0")
  file = "spacing 1\ndancer Ana\n  at 0 0 0\ndancer Ben at {position}\n  at 8 3 0\n"
  outcome = answer_to(file)
  expect_refusal(outcome)
  expect outcome.stderr.contains("line 4: a name can't hold three")
}

// ---- Other mistakes in a file ----

test "bad input gets a message and no report" with scenarios {
  expect answer_to("") == refused("the file needs a line such as 'spacing 1.5'")
  expect answer_to("{swap_places}\nat 6 1,5 0")
    == refused("line 8: '1,5' isn't a number such as 3, -2.5 or 13/3")
  with_tool(() => {
    expect run_command("x") == refused("\"x\": no such file or folder")
    expect run_command("").exit_code == 2
  })
}

test "each mistake is explained, with its line" with scenarios {
  (line, message) = each(
    ("go 1 0 0", "expected spacing, dancer, at, enter, exit, with or reach, but found 'go'"),
    ("spacing", "expected 'spacing DISTANCE'"),
    ("spacing -1", "the spacing can't be negative"),
    ("spacing 2", "the spacing has already been given"),
    ("dancer", "expected 'dancer NAME'"),
    ("dancer \u{a0}", "expected 'dancer NAME'"),
    ("dancer A\tB", "a name can't hold a tab or another control character"),
    ("dancer ANA", "the dancer on line 2 already has this name"),
    ("dancer Chloe", "this dancer has no positions"),
    ("exit 6 0", "expected 'exit COUNT X Y'"),
    ("at 5 0 0", "this count has to be later than the dancer's previous one"),
    ("enter 6 0 0", "this dancer is already on the floor, so can't enter"),
    ("with 0 8 0", "expected 'with FROM TO DISTANCE NAME'"),
    ("with 0 8 Ana", "expected 'with FROM TO DISTANCE NAME'"),
    ("with Ana 0 8 0", "'Ana' isn't a number such as 3, -2.5 or 13/3"),
    ("with 8 8 0 Ana", "the first count has to be earlier than the second"),
    ("with 0 8 -1 Ana", "the distance can't be negative"),
    ("with 0 8 0 BEN", "a 'with' line has to name another dancer"),
    ("with 0 8 0 Anna", "no dancer has the name at the end of this line"),
    ("with 0 8 0 Ana at 6 0 0", "no dancer has the name at the end of this line"),
    ("reach 0 8", "expected 'reach FROM TO DISTANCE'"),
    ("reach 0 8 1 Ana", "expected 'reach FROM TO DISTANCE'"),
    ("reach 0 8 far", "'far' isn't a number such as 3, -2.5 or 13/3"),
    ("reach 8 16/2 1", "the first count has to be earlier than the second"),
    ("reach 9 8 1", "the first count has to be earlier than the second"),
    ("reach 0 8 -0.5", "the distance can't be negative"),
  )
  expect answer_to("{swap_places.replace("\n", each("\n", "\r\n", "\r"))}\n{line}")
    == refused("line 8: {message}")
}

test "a comment can't hide the line that has a collision" with scenarios {
  line_break = each("\u{b}", "\u{c}", "\u{85}", "\u{2028}", "\u{2029}")
  file = "spacing 1\ndancer A\nat 0 0 0\ndancer B\nat 0 -3 0 # start{line_break}at 1 3 0"
  expect answer_to(file)
    == refused("line 5: this comment holds an unusual line break, which could hide a line")
}

// ---- The command line and the output ----

test "the examples in README.md run as shown" with scenarios {
  (command, file) = each(
    ("examples/trio.txt", trio),
    ("--exact examples/trio.txt", trio),
    ("--from 8 --to 12 examples/trio.txt", trio),
    ("examples/lift.txt", lift),
  )
  report = answer_to(file, command.cut_text("examples/").0).stdout
  shown = readme.replace("\n    ", "\n")
  expect shown.contains("$ tmp/formations {command}\n{report}\n") and shown.contains(file)
}

test "a second passage can't take the place of one that has a collision" with scenarios {
  (options, repeated) = each(
    ("--from 4 --to 5 --from 11 --to 12 -", "--from"),
    ("--to 5 --to 4 -", "--to"),
    ("--from 4 --from 4 -", "--from"),
    ("--to=5 - --exact --to 5", "--to"),
  )
  with_tool(() => {
    expect run_command(options, input: trio) == refused("{repeated} was given twice (see --help)")
  })
}

test "--exact can be given twice" with scenarios {
  with_tool(() => {
    write_file("swap", swap_places)
    expect run_command("--exact --exact swap") == run_command("--exact swap")
  })
}

test "a reader that goes away ends the tool with 141" with scenarios {
  with_tool(() => {
    write_file("swap", swap_places)
    process = start_command("swap")
    process.close_output()
    expect process.wait_for_exit(1m) == 141
  })
}
