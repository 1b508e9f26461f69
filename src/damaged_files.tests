// These tests damage a file, which then has to be refused, or checked for just what it now says.
import server/scenarios { run_command }
import ./command { expect_answer_of_model, expect_refusal, with_tool }
import ./drawn_pieces { Cast, DrawnRules, Stretch, file_of, piece_of, with_rules }
import ./model { Number }
import ./model_file

// This has every kind of position and of number. Two pairs come too close, each by a single move.
const sample_of_positions = """
  dancer Zoë # red
  at 4 0 0
  at 5 6 +.5
  spacing 1.5
  dancer Zo
  exit -1 9 9
  enter 9/2 3 1
  exit 5 3 4.
  dancer Al B
  at 6 9 0
  at 8 -3 0
  """

// This has both kinds of rule, and each changes the report.
const sample_of_rules = """
  spacing 1
  dancer Al B
  with -1 9/2 .5 zoë # lift
  at 0 0 0
  dancer Zoë
  at 4 0 .5
  reach 4 5 1.5
  at 6 4 0
  """

const slips: List<Text> = [
  "",
  " ",
  "\n",
  "\r",
  "#",
  "0",
  "7",
  "-",
  "+",
  ".",
  "/",
  ",",
  "x",
  "\u{0}",
  "\u{a0}",
  "\u{2028}",
]

test "no one slip makes a file pass that can't be understood" with scenarios {
  slip = each(slips)
  replaced = each(0, 1)
  (file, summary) = each(
    (sample_of_positions, "2 pairs come closer than 1.5.\n"),
    (sample_of_rules, "1 pair comes too close.\n"),
  )
  with_tool(() => {
    expect run_command("-", input: file).stdout.ends_with(summary)
    for at in 0..=file.size - replaced {
      slipped = concat([file.bytes[..at], slip, file.bytes[at + replaced..]])
      expect_answer_of_model(slipped, model_file.read(slipped))
    }
  })
}

test "a comment changes nothing, unless it may be a name's number" with scenarios {
  lines = sample_of_rules.lines()
  (at, gap) = (each(0..lines.size), each("", " "))
  has_name = lines[at].starts_with("dancer") or lines[at].starts_with("with")
  line = each(lines[at], lines[at].cut('#').0)
  with_tool(() => {
    intended = run_command("-", input: sample_of_rules)
    for first in "0123456789 \t\u{a0}#/:-.x²٣".chars {
      outcome =
        run_command("-", input: sample_of_rules.replace(lines[at], "{line}{gap}#{first}2nd #3"))
      if has_name and not line.has('#') and first is '0'..='9' {
        expect_refusal(outcome)
        expect outcome.stderr.contains("line {at + 1}: '#' begins a comment")
      } else {
        expect outcome == intended
      }
    }

    expect run_command("-", input: sample_of_rules.replace(lines[at], "{line}{gap}#")) == intended
  })
}

const stray_words: List<Text> = [
  "at",
  "enter",
  "exit",
  "dancer",
  "spacing",
  "with",
  "reach",
  "ZOË",
  "5",
  "-0",
  "1/0",
  "\u{feff}",
]

type Damage =
  | set_byte(at: u8, byte: u8)
  | add_slip(at: u8, slip: u8)
  | cut_off(at: u8)
  | set_word(line: u8, word: u8, stray: u8)
  | drop_line(line: u8)
  | copy_line(line: u8, to: u8)
  | move_line(line: u8, to: u8)

type Damages = List<Damage> where 1 <= it.size <= 3

// Positions wrap around, so that any number names one.
fn damaged(file: [u8], damage: Damage) -> List<u8> {
  var lines = file.split('\n').map(line => copy line)
  (size, count) = (file.size + 1, lines.size)
  match damage {
    :set_byte(at, byte) =>
      return concat([file[..at % size], [byte], file[min(at % size + 1, file.size)..]])
    :add_slip(at, slip) =>
      return concat([file[..at % size], slips[slip % slips.size], file[at % size..]])
    :cut_off(at) => return copy file[..at % size]
    :set_word(line, word, stray) => {
      var words = lines[line % count].split(' ').map(each_word => copy each_word)
      words[word % words.size] = copy stray_words[stray % stray_words.size].bytes
      lines[line % count] = words.join(" ")
    }
    :drop_line(line) => _ = lines.remove(line % count)
    :copy_line(line, to) => lines.insert(to % (count + 1), lines[line % count])
    :move_line(line, to) => {
      moved = lines.remove(line % count)
      lines.insert(to % count, moved)
    }
  }

  lines.join("\n")
}

test "a damaged file is refused, or checked for just what it now says" (damages: Damages)
    with scenarios {
  var file = copy each(sample_of_positions, sample_of_rules).bytes
  for damage in damages { file = damaged(file, damage) }
  with_tool(() => expect_answer_of_model(file, model_file.read(file)))
}

// What's left where a line break was: nothing, indentation, or something that only looks like one.
table Gap        | text: Str {
  nothing        | ""
  space          | " "
  indentation    | "   "
  tab            | "\t"
  form_feed      | "\u{c}"
  no_break       | "\u{a0}"
  line_separator | "\u{2028}"
}

// This asks no reader what the damaged file says, since two readers can share a mistake.
test "two lines that run together are refused, or else checked as if they hadn't" (
  cast: Cast,
  rules: DrawnRules?,
  gap: Gap,
) with scenarios {
  piece = piece_of(cast, Number(1), Stretch {}, Stretch {})
  file = file_of(with_rules(piece, rules else [], Stretch {}, Number(1)))
  with_tool(() => {
    intended = run_command("-", input: file)
    for at, byte in file.bytes {
      if byte != '\n' { continue }
      outcome = run_command("-", input: "{file[..at]}{gap.text}{file[at + 1..]}")
      expect outcome == intended or (outcome.exit_code == 2 and outcome.stdout == "")
    }
  })
}
