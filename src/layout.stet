// The layout of a file as README.md gives it, for claims. None of this is built into the program.
import big
import unicode
import ./need { Rule }
import ./piece { Part }
import ./rational { Rational }
import ./route { Action, Cue }

// What one line says.
pub spec type Statement =
  | blank
  | spacing(Rational)
  | dancer
  | cue(action: Action, count: Rational, x: Rational, y: Rational)
  | reach(from: Rational, until: Rational, distance: Rational)
  | partnering(from: Rational, until: Rational, distance: Rational)  // A `with` line.
  | nonsense

pub spec fn lines_in(file: [u8]) -> [[u8]] {
  content = file.strip_prefix("\u{feff}") else file
  content.replace("\r\n", "\n").replace("\r", "\n").parts('\n')
}

pub spec fn statement_in(line: [u8]) -> Statement {
  opaque
  (statement, comment) = line.cut('#')
  words = statement.word_list()
  keyword = words.first() else return :blank

  // A name never loses its number to a comment.
  has_name = keyword == "dancer" or keyword == "with"
  if has_name and comment is some([first, ..]) and '0' <= first <= '9' { return :nonsense }

  if keyword == "dancer" {
    return if words.size > 1 { :dancer } else { :nonsense }
  }

  if keyword == "spacing" { return spacing_in(words[1..]) else :nonsense }
  if keyword == "reach" { return reach_in(words[1..]) else :nonsense }
  if keyword == "with" { return partnering_in(words[1..]) else :nonsense }
  action = action_in(keyword) else return :nonsense
  cue_in(action, words[1..]) else :nonsense
}

pub spec fn spacing_in(words: [[u8]]) -> Statement? {
  [word] = words else return none
  spacing = try number_in(word)
  if spacing.top >= 0 { :spacing(spacing) } else { none }
}

pub spec fn action_in(keyword: [u8]) -> Action? {
  if keyword == "at" { return :at }
  if keyword == "enter" { return :enter }
  if keyword == "exit" { :exit } else { none }
}

pub spec fn cue_in(action: Action, words: [[u8]]) -> Statement? {
  [count, x, y] = words else return none
  :cue(action, try number_in(count), try number_in(x), try number_in(y))
}

pub spec fn reach_in(words: [[u8]]) -> Statement? {
  (from, until, distance) = try rule_numbers_in(words)
  :reach(from, until, distance)
}

// The words after the numbers are a name.
pub spec fn partnering_in(words: [[u8]]) -> Statement? {
  if words.size < 4 { return none }
  (from, until, distance) = try rule_numbers_in(words[..3])
  :partnering(from, until, distance)
}

pub spec fn rule_numbers_in(words: [[u8]]) -> (Rational, Rational, Rational)? {
  [first, second, third] = words else return none
  (from, until, distance) = (try number_in(first), try number_in(second), try number_in(third))
  if from.is_below(until) and distance.top >= 0 { (from, until, distance) } else { none }
}

// A name, apart from the spaces between its words and the shape of its apostrophes.
pub spec fn wording_of(name: Str) -> [Str] {
  opaque
  unicode.words(name.replace("\u{2019}", "'"))
}

// The lines that give the spacing.
pub spec fn spacings_in(lines: [[u8]]) -> [Statement] {
  opaque
  lines.map(line => statement_in(line)).filter(statement => statement is :spacing(_))
}

// The lines that give a rule, with the `dancer` lines that say whose each is.
pub spec fn rules_in(lines: [[u8]]) -> [Statement] {
  opaque
  lines
    .map(line => statement_in(line))
    .filter(statement => statement is :dancer | :reach(_, _, _) | :partnering(_, _, _))
}

// The `dancer` lines again, and all the other lines that aren't blank, whether or not they make
// sense.
pub spec fn choreography_in(lines: [[u8]]) -> [Statement] {
  opaque
  lines
    .map(line => statement_in(line))
    .filter(
      statement => statement is not :blank | :spacing(_) | :reach(_, _, _) | :partnering(_, _, _)
    )
}

// The lines that these parts would be written as.
pub spec fn written(parts: [Part]) -> [Statement] {
  parts.flat_map(part => [Statement.dancer] + part.cues.map(cue => written_cue(cue)))
}

pub spec fn written_cue(cue: Cue) -> Statement {
  :cue(cue.action, cue.mark.count.value(), cue.mark.place.x.value(), cue.mark.place.y.value())
}

pub spec fn written_rules(parts: [Part]) -> [Statement] {
  parts.flat_map(part => [Statement.dancer] + part.rules.map(rule => written_rule(rule)))
}

pub spec fn written_rule(rule: Rule) -> Statement {
  (from, until, distance) = (rule.span.from.value(), rule.span.until.value(), rule.distance.value())
  if rule.partner is none {
    :reach(from, until, distance)
  } else {
    :partnering(from, until, distance)
  }
}

// The value of a whole number, a decimal or a fraction, or none if the word is anything else.
pub spec fn number_in(word: [u8]) -> Rational? {
  opaque
  has_sign = word.size > 0 and (word[0] == '-' or word[0] == '+')
  size = try unsigned_in(if has_sign { word[1..] } else { word })
  if has_sign and word[0] == '-' { Rational { top: -size.top, bottom: size.bottom } } else { size }
}

pub spec fn unsigned_in(word: [u8]) -> Rational? {
  opaque
  if word.find('/') is some(slash) {
    (top, bottom) = (try whole_in(word[..slash]), try whole_in(word[slash + 1..]))
    return if bottom > 0 { Rational { top, bottom } } else { none }
  }

  point = word.find('.') else return Rational { top: try whole_in(word), bottom: 1 }
  places = word[point + 1..]
  Rational { top: try whole_in(word[..point] + places), bottom: big.power(10, places.size) }
}

pub spec fn whole_in(digits: [u8]) -> Int? {
  is_whole = digits.size > 0 and every digit in digits { '0' <= digit <= '9' }
  if is_whole { value_of_digits(digits, 10) } else { none }
}

pub proof fn one_more_line(lines: [[u8]], done: Int) {
  require 0 <= done < lines.size
  claim spacings_in(lines[..done + 1]) == spacings_in(lines[..done]) + spacings_in([lines[done]])
  claim rules_in(lines[..done + 1]) == rules_in(lines[..done]) + rules_in([lines[done]])
  claim choreography_in(lines[..done + 1])
    == choreography_in(lines[..done]) + choreography_in([lines[done]])
}

// Which of the three lists a line goes in.
pub proof fn one_line(line: [u8]) {
  spec statement = statement_in(line)
  spec is_rule = statement is :reach(_, _, _) | :partnering(_, _, _)
  claim spacings_in([line]) == if statement is :spacing(_) { [statement] } else { [] }
  claim rules_in([line]) == if is_rule or statement is :dancer { [statement] } else { [] }
  claim choreography_in([line])
    == if is_rule or statement is :blank | :spacing(_) { [] } else { [statement] }
}
