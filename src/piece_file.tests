import ./helpers { Spaces, is_point, number }

const sample = """
  # A duet
  dancer  Mary Ann  # in red
  \tat 2 0 0
    exit 9/2 1.5 -3

  dancer José
    at -1 4 4
    at 8 4 5
  spacing 0.75
  """

test "a file gives the spacing, and each dancer's route through the whole piece" {
  piece = parse("{each("", "\u{feff}")}{sample.replace("\n", each("\n", "\r\n", "\r"))}")
  expect piece.spacing.equals(number("3/4"))
  expect piece.dancers.map(dancer => dancer.name) == ["Mary Ann", "José"]
  [hold, move] = piece.dancers[0].route.legs else panic("expected two legs")
  expect hold.span.from.equals(number("-1")) and move.span.until.equals(number("4.5"))
  expect is_point(move.motion.place_at(move.span.until), "1.5", "-3")
}

fn refusal(file: [u8]) -> Invalid? {
  _ = parse(file) catch invalid { return invalid }
  none
}

fn is_refused(lines: Str, line: Int, problem: Problem) -> Bool {
  refusal("spacing 1\n{lines}") == Invalid { line, problem }
}

test "there has to be one spacing, and it can't be negative" {
  expect refusal(each("", "dancer A\nat 0 0 0")) == Invalid { line: none, problem: :no_spacing }
  expect is_refused("spacing 1", 2, :second_spacing)
  expect refusal("spacing -1") == Invalid { line: 1, problem: :negative_spacing }
  expect refusal(each("spacing", "spacing 1 m")) == Invalid { line: 1, problem: :malformed_spacing }
  expect refusal("spacing 0") is none
}

test "each dancer needs a name of their own, and a position" {
  expect is_refused("dancer # 1", 2, :no_name)
  expect is_refused("dancer #1", 2, :number_in_comment)
  expect is_refused(each("dancer A\u{1b}[2J", "dancer A\tB"), 2, :unprintable_name)
  expect is_refused("dancer Zoë\nat 0 0 0\ndancer ZOE\u{308}", 4, :name_taken(2))
  expect is_refused("dancer A\ndancer B\nat 0 0 0", 2, :no_cues)
  expect is_refused("at 0 0 0", 2, :no_dancer)
}

test "a name can hold numbers, but not a position" {
  name = each("7", "Swan 12", "Rank 3 12", "Usher at exit 2", "1 2 and 3 4")
  expect parse("spacing 1\ndancer {name}\nat 0 0 0").dancers[0].name == name

  position = each("at 4 -3 0", "enter 9/2 .5 +1 # late", "4 -3 0", "exit 4 -3 0 dancer Chloe")
  expect is_refused("dancer {name} {position}\nat 5 0 0", 2, :position_in_name)
}

type Digit = Int where 0 <= it <= 9

// A number as anyone might write it: a digit, with anything at all around it.
type Numeral { gap: Spaces, before: Text, digit: Digit, after: Text }

fn Numeral.text(self) -> Text { "{@gap.text()}{one_word(@before)}{@digit}{one_word(@after)}" }

// Leaves out whatever would end a word of a name, or get it refused.
fn one_word(text: Str) -> Text {
  var word = ""
  for char in text.chars {
    if not (char.is_space() or char.is_unsafe_to_print() or char == '#') { word.push_char(char) }
  }

  word
}

test "a name can hold two numbers but not three, however they're written" (
  count: Numeral,
  x: Numeral,
  y: Numeral,
) {
  name = "Ben{each("", " at", "exit")}{count.text()}{x.text()}"
  expect parse("spacing 1\ndancer {name}\nat 0 0 0").dancers[0].name == name
  expect is_refused("dancer {name}{y.text()}{each("", " late")}\nat 0 0 0", 2, :position_in_name)
}

test "only 0 to 9 count as digits in a name" {
  expect refusal("spacing 1\ndancer Rank 1 {each("²", "٣", "Ⅳ", "/", ":")} 2 3\nat 0 0 0") is none
}

test "a line that can't be understood is refused" {
  expect is_refused("dancer A\n\nAt 0 0 0", 4, :unknown_keyword("At"))
  expect is_refused(each("dancer A\nat 0 0", "dancer A\nat 4 1/2 0 0"), 3, :malformed_cue(:at))
  expect is_refused("dancer A\nat 0 1/0 0", 3, :not_a_number("1/0"))
  expect refusal(concat(["spacing 1\n", [0xff]])) == Invalid { line: 2, problem: :not_utf8 }
}

test "a dancer's cues have to follow on from each other" {
  expect is_refused("dancer A\nat 4 0 0\nat {each("3", "4", "8/2")} 1 1", 4, :count_not_later)
  expect is_refused("dancer A\n{each("at", "enter")} 0 0 0\nenter 1 0 0", 4, :already_on_floor)
  expect is_refused("dancer A\nexit 0 0 0\n{each("at", "exit")} 1 0 0", 4, :off_floor)
}

test "a reach belongs to the dancer above it, who still needs a position" {
  piece = parse("spacing 1\ndancer A\nat 0 0 0\ndancer B\nreach 4 8 1\nexit 0 0 0\nreach -1 1/2 0")
  expect piece.dancers.map(dancer => dancer.rules.size) == [0, 2]
  expect is_refused("reach 0 8 1\ndancer A\nat 0 0 0", 2, :rule_without_dancer)
  expect is_refused("dancer A\nreach 0 8 1", 2, :no_cues)
}

test "a partner's name is the rest of the line, and is matched as repeated names are" {
  (name, typed) = each(
    ("Zoë", "ZOE\u{308}"),
    ("Mary  Ann", "\tmary  ann\u{a0} # lift"),
    ("0", "0"),
    ("Rank 3 12", "rank 3 12"),
    ("with", "with"),
  )
  piece = parse("spacing 1\ndancer A\n with  0\t8 0 {typed}\nat 0 0 0\ndancer {name}\nat 0 0 0")
  expect piece.dancers[0].rules[0].partner == piece.dancers[1].key
}

// A word of a name, and how it's typed in each of two spellings.
type Word { letters: Text, first: Typing, second: Typing }
type Typing { gap: Spaces, is_curly: Bool, is_upper: Bool }
type Name = List<Word> where 1 <= it.size <= 3

fn Typing.of(self, word: Str) -> Text {
  typed = if @is_curly { word.replace("'", "\u{2019}") } else { word.replace("\u{2019}", "'") }
  @gap.text() + if @is_upper { typed.upper_ascii() } else { typed }
}

test "two spellings of a name are one dancer, both as a repeat and as a partner" (name: Name) {
  var first = "Ana", second = "Ana"
  for word in name {
    for letters in ["M{one_word(word.letters)}", "d'O'"] {
      first.add(word.first.of(letters))
      second.add(word.second.of(letters))
    }
  }

  expect is_refused(
    "dancer {first}\nat 0 0 0\ndancer B\nat 0 0 0\ndancer {second}",
    6,
    :name_taken(2),
  )

  // Only a `with` line can have a tab in its name.
  partner = second.replace(" ", each(" ", "\t"))
  expect is_refused("dancer {first}\nwith 0 8 0 {partner}", 3, :own_partner)
  piece = parse("spacing 1\ndancer B\nwith 0 8 0 {partner}\nat 0 0 0\ndancer {first}\nat 0 0 0")
  expect piece.dancers[0].rules[0].partner == piece.dancers[1].key
  expect piece.dancers[1].name == first
}

test "other look-alikes are different names" {
  (first, second) = each(
    ("Ana Maria", "AnaMaria"),
    ("Maria", "Ma\u{ad}ria"),
    ("Ana Maria", "Ana \u{200b}Maria"),
    ("IŞIK", "Işık"),
    ("D'Arcy", "D\u{2018}Arcy"),
    ("D'Arcy", "DArcy"),
  )
  expect parse("spacing 1\ndancer {first}\nat 0 0 0\ndancer {second}\nat 0 0 0").dancers.size == 2
}

test "a with line needs a dancer above it, and another for a partner" {
  expect is_refused("with 0 8 0 A\ndancer A\nat 0 0 0", 2, :rule_without_dancer)
  expect is_refused("dancer A\nwith 0 8 0 a\nat 0 0 0", 3, :own_partner)
  expect is_refused("dancer A\nat 0 0 0\nwith 0 8 0 {each("B", "\u{a0}")}", 4, :unknown_partner)
  expect is_refused("dancer A\nat 0 0 0\ndancer B\nwith 0 8 0 A", 4, :no_cues)
}

test "a damaged file is read or refused, and never crashes" (position: u16, new_byte: u8?) {
  var file = copy sample.bytes
  index = Int(position) % file.size
  if new_byte is some(byte) { file[index] = byte } else { file.truncate(index) }
  _ = refusal(file)
}
