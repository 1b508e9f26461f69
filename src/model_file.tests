// A plain reader for the model, written from README.md and NOTES.md. It takes the whole file apart
// first and judges it afterward, and only says whether it can be understood.
import big { Integer }
import unicode
import ./model { Dancer, Line, Number, Piece, Rule, Spot }

fn whole(digits: Str) -> Integer? {
  if digits.is_empty() { return none }
  var value = Integer.from_int(0)
  for byte in digits.bytes {
    value = value.mul_int(10).add_int(try "0123456789".bytes.find(byte))
  }

  value
}

fn unsigned(word: Str) -> Number? {
  if word.split('/').list() is [top, bottom] {
    divisor = try whole(bottom)
    return if divisor.is_zero() { none } else { Number.of(try whole(top), divisor) }
  }

  if word.split('.').list() is [left, right] {
    return Number.of(try whole("{left}{right}"), try whole("1{"0".repeat(right.size)}"))
  }

  Number.of(try whole(word), Integer.from_int(1))
}

fn number(word: Str) -> Number? {
  if word.starts_with("-") { return (try unsigned(word[1..])).mul(Number(-1)) }
  unsigned(if word.starts_with("+") { word[1..] } else { word })
}

// Returns the lines without their comments, or none if a comment could hide a line, or the number
// in a name.
fn statements(text: Str) -> List<Text>? {
  var lines: List<Text> = [""], comment = ""
  for char in text.chars {
    if char == '\n' or char == '\r' {
      lines.push("")
      comment = ""
    } else if comment != "" or char == '#' {
      if [0xb, 0xc, 0x85, 0x2028, 0x2029].has(Int(char)) { return none }
      has_name = lines[lines.size - 1].words().list() is ["dancer" | "with", ..]
      if has_name and comment == "#" and char is '0'..='9' { return none }
      comment.push_char(char)
    } else {
      lines[lines.size - 1].push_char(char)
    }
  }

  lines
}

fn words_of(name: Str) -> List<Text> {
  var words: List<Text> = [""]
  for char in name.chars {
    if char.is_space() { words.push("") } else { words[words.size - 1].push_char(char) }
  }

  words.filter(word => word != "")
}

fn spelling_of(name: Str) -> List<Text> {
  words_of(name).map(word => unicode.name_key(word).replace("'", "\u{2019}"))
}

fn most_numbers_in_a_row(name: Str) -> Int {
  var most = 0, run = 0
  for word in words_of(name) {
    run = if "0123456789".bytes.any(digit => word.bytes.has(digit)) { run + 1 } else { 0 }
    most = max(most, run)
  }

  most
}

fn is_sound(dancer: Dancer) -> Bool {
  lines = dancer.lines
  not dancer.name.is_empty()
    and not dancer.name.chars.any(char => char.is_unsafe_to_print())
    and most_numbers_in_a_row(dancer.name) < 3
    and lines.size > 0
    and every i in 1..lines.size {
      lines[i - 1].count.is_below(lines[i].count)
        and (lines[i - 1].keyword == "exit") == (lines[i].keyword == "enter")
    }
}

// Returns none if no dancer has the name that ends this `with` line.
fn partner_in(statement: Str, dancers: [Dancer]) -> Int? {
  var name = statement
  for word in statement.words().list()[..4] { name = try name.cut_text(word).1 }
  dancers.find_where(dancer => spelling_of(dancer.name) == spelling_of(name))
}

fn rule_in(statement: Str, owner: Int, dancers: [Dancer]) -> Rule? {
  words = statement.words().list()
  partner: Int? = match words {
    ["reach", _, _, _] => none
    ["with", _, _, _, _, ..] => try partner_in(statement, dancers)
    else => return none
  }

  (from, to, distance) = (try number(words[1]), try number(words[2]), try number(words[3]))
  if partner == owner or not from.is_below(to) or distance.is_below(Number(0)) { return none }
  Rule { from, to, distance, partner }
}

// Returns none if the file has to be refused.
pub fn read(file: [u8]) -> Piece? {
  var spacings = List<Number>(), dancers = List<Dancer>(), rules = List<(Int, Text)>()
  for statement in try statements((try file.utf8()).trim_prefix("\u{feff}")) {
    match statement.words().list() {
      [] => {}
      ["spacing", distance] => spacings.push(try number(distance))
      ["dancer", ..] => {
        name = unicode.trim(statement.cut_text("dancer").1 else "")
        dancers.push(Dancer { name, lines: [] })
      }
      ["with" | "reach", ..] if dancers.size > 0 => rules.push((dancers.size - 1, statement))
      [keyword, count, x, y] if ["at", "enter", "exit"].has(keyword) and dancers.size > 0 => {
        spot = Spot { x: try number(x), y: try number(y) }
        dancers[dancers.size - 1].lines.push(Line { keyword, count: try number(count), spot })
      }
      else => return none
    }
  }

  for (owner, statement) in rules {
    rule = try rule_in(statement, owner, dancers)
    dancers[owner].rules.push(rule)
  }

  [spacing] = spacings else return none
  names = Set.of(dancers.map(dancer => spelling_of(dancer.name)))
  if spacing.is_below(Number(0)) or names.size < dancers.size { return none }
  if dancers.all(dancer => is_sound(dancer)) { Piece { spacing, dancers } } else { none }
}
