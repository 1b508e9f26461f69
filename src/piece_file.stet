// Reads a piece from a file, whose layout README.md describes.
import unicode
import ./fraction { Fraction }
import ./layout {
  Statement, choreography_in, lines_in, rules_in, spacings_in, statement_in, wording_of, written,
  written_cue, written_rule, written_rules,
}
import ./motion { Mark, Point }
import ./need { Rule }
import ./piece { Part, Piece }
import ./route { Action, Cue, are_in_order }

pub type Problem =
  | not_utf8
  | line_break_in_comment
  | number_in_comment
  | unknown_keyword(Text)
  | not_a_number(Text)
  | no_spacing
  | malformed_spacing
  | negative_spacing
  | second_spacing
  | no_name
  | unprintable_name
  | position_in_name
  | name_taken(line: Int)
  | no_cues
  | no_dancer
  | malformed_cue(Action)
  | count_not_later
  | already_on_floor
  | off_floor
  | malformed_with
  | malformed_reach
  | rule_without_dancer
  | from_not_below_to
  | negative_distance
  | own_partner
  | unknown_partner

// `line` is none if the problem is with the file as a whole.
pub data Invalid { line: Int?, problem: Problem }

pub fn Problem.message(self) -> Text {
  match self {
    :not_utf8 => "this line isn't UTF-8 text"
    :line_break_in_comment => "this comment holds an unusual line break, which could hide a line"
    :number_in_comment => "'#' begins a comment, so the number after it isn't part of the name: "
      + "leave out the '#', or put a space after it for a comment"
    :unknown_keyword(word) =>
      "expected spacing, dancer, at, enter, exit, with or reach, but found '{word}'"
    :not_a_number(word) => "'{word}' isn't a number such as 3, -2.5 or 13/3"
    :no_spacing => "the file needs a line such as 'spacing 1.5'"
    :malformed_spacing => "expected 'spacing DISTANCE'"
    :negative_spacing => "the spacing can't be negative"
    :second_spacing => "the spacing has already been given"
    :no_name => "expected 'dancer NAME'"
    :unprintable_name => "a name can't hold a tab or another control character"
    :position_in_name =>
      "a name can't hold three words with digits in a row: give a position its own line"
    :name_taken(line) => "the dancer on line {line} already has this name"
    :no_cues => "this dancer has no positions"
    :no_dancer => "a position has to come after a 'dancer' line"
    :malformed_cue(action) => "expected '{action.name} COUNT X Y'"
    :count_not_later => "this count has to be later than the dancer's previous one"
    :already_on_floor => "this dancer is already on the floor, so can't enter"
    :off_floor => "this dancer has left the floor, so has to come back with 'enter'"
    :malformed_with => "expected 'with FROM TO DISTANCE NAME'"
    :malformed_reach => "expected 'reach FROM TO DISTANCE'"
    :rule_without_dancer => "this line has to come after a 'dancer' line"
    :from_not_below_to => "the first count has to be earlier than the second"
    :negative_distance => "the distance can't be negative"
    :own_partner => "a 'with' line has to name another dancer"
    :unknown_partner => "no dancer has the name at the end of this line"
  }
}

type Draft {
  spacing: Fraction? = none,
  parts: List<Part> = [],
  line_by_name: Map<Text, Int> = Map(),
}
  claim every part in @parts { are_in_order(part.cues) }
  claim every part in @parts {
    @line_by_name.has(part.key) and key_of(part.name) returns _ and key_of(part.name) == part.key
  }
  claim every j in 0..@parts.size {
    every i in 0..j { @parts[i].key != @parts[j].key }
  }

spec fn Draft.spacings(self) -> [Statement] {
  if @spacing is some(spacing) { [:spacing(spacing.value())] } else { [] }
}

spec fn has_distinct_names(piece: Piece) -> Bool {
  every j in 0..piece.dancers.size {
    every i in 0..j {
      wording_of(piece.dancers[i].name) != wording_of(piece.dancers[j].name)
    }
  }
}

pub fn parse(file: [u8]) -> Piece {
  spec all_lines = lines_in(file)

  // A file is only accepted if it has one spacing, and each other line that isn't blank is in the
  // piece, under the dancer that it follows. The piece has nothing else.
  claim if succeeds { spacings_in(all_lines) == [:spacing(result.spacing.value())] }
  claim if succeeds {
    any parts: List<Part> {
      written(parts) == choreography_in(all_lines)
        and written_rules(parts) == rules_in(all_lines)
        and result.is_made_of(parts)
    }
  }

  // Names that differ only in their spaces or apostrophes never count as two dancers.
  claim if succeeds { has_distinct_names(result) }

  // A lone CR ends a line too, or else a comment could swallow the lines that seem to follow it.
  content = file.strip_prefix("\u{feff}") else file
  lines = content.replace("\r\n", "\n").replace("\r", "\n")
  var draft = Draft {}, number = 0
  for line in lines.split('\n') {
    invariant 0 <= number <= all_lines.size and _rest.remaining() == all_lines[number..]
    invariant draft.spacings() == spacings_in(all_lines[..number])
    invariant written(draft.parts) == choreography_in(all_lines[..number])
    invariant written_rules(draft.parts) == rules_in(all_lines[..number])

    proof layout.one_more_line(all_lines, number)
    number += 1
    draft.add_line(line, number) catch problem { fail Invalid { line: number, problem } }
  }

  draft.finish()
}

fn Draft.add_line(edit self, line: [u8], number: Int) {
  claim if succeeds { @spacings() == (old self).spacings() + spacings_in([line]) }
  claim if succeeds {
    written(@parts) == written(old @parts) + choreography_in([line])
  }

  claim if succeeds {
    written_rules(@parts) == written_rules(old @parts) + rules_in([line])
  }

  text = line.utf8() else fail Problem.not_utf8
  (statement, comment) = text.cut('#')
  if hides_a_line(comment else "") { fail Problem.line_break_in_comment }
  words = statement.words().list()
  keyword = words.first() else return
  if cuts_off_a_number(keyword, comment else "") { fail Problem.number_in_comment }
  if keyword == "spacing" {
    @set_spacing(words[1..])
  } else if keyword == "dancer" {
    if words.size == 1 { fail Problem.no_name }
    @add_dancer(name_after(words[..1], statement), number)
  } else if keyword == "with" {
    if words.size < 5 { fail Problem.malformed_with }
    @add_rule(parse_with(words[1..], name_after(words[..4], statement), number))
  } else if keyword == "reach" {
    @add_rule(parse_reach(words[1..], number))
  } else {
    @add_cue(parse_cue(keyword, words[1..]))
  }
}

// Returns the rest of a statement that begins with these words.
fn name_after(words: [Str], statement: Str) -> Str {
  var rest = statement
  for word in words { rest = rest.trim_start()[word.size..] }
  unicode.trim(rest)
}

// Some editors end a line at each of these characters. What follows one would look like a line of
// its own there, and would be skipped here as a part of the comment.
fn hides_a_line(comment: Str) -> Bool {
  comment.chars.any(char => char is '\u{b}' | '\u{c}' | '\u{85}' | '\u{2028}' | '\u{2029}')
}

// `Flag #1` and `Flag #2` would both be read as the name `Flag`.
fn cuts_off_a_number(keyword: Str, comment: Str) -> Bool {
  (keyword == "dancer" or keyword == "with") and comment.get(0) is some('0'..='9')
}

fn Draft.set_spacing(edit self, words: [Str]) {
  claim if succeeds {
    old @spacing is none
      and @spacing is some(spacing)
      and layout.spacing_in(words) == :spacing(spacing.value())
  }

  [word] = words else fail Problem.malformed_spacing
  spacing = parse_number(word)
  if spacing.numerator.sign() < 0 { fail Problem.negative_spacing }
  if @spacing is not none { fail Problem.second_spacing }
  @spacing = spacing
}

fn Draft.add_dancer(edit self, name: Str, line: Int) {
  claim if succeeds { written(@parts) == written(old @parts) + [:dancer] }
  claim if succeeds {
    written_rules(@parts) == written_rules(old @parts) + [:dancer]
  }

  if name.is_empty() { fail Problem.no_name }
  if name.chars.any(char => char.is_unsafe_to_print() or char == '\t') {
    fail Problem.unprintable_name
  }

  if hides_a_position(name) { fail Problem.position_in_name }
  key = key_of(name)
  if @line_by_name.get(key) is some(earlier) { fail Problem.name_taken(earlier) }
  @line_by_name[key] = line
  @parts.push(Part { name, key, line })
}

// Names are compared by this key, both for a repeat and on a `with` line.
fn key_of(name: Str) -> Text {
  unicode.name_key(unicode.words(name.replace("\u{2019}", "'")).join(" "))
}

// A name is the rest of its line, so it would swallow the position in `dancer Ben at 4 -3 0`. The
// numbers give that away even if the keyword is missing, or has run into the name. They may be
// mistyped too, so any word with a digit counts as one.
fn hides_a_position(name: Str) -> Bool {
  words = unicode.words(name)
  any end in 3..=words.size {
    words[end - 3..end].all(word => word.bytes.any(byte => byte.is_digit()))
  }
}

fn parse_cue(keyword: Str, words: [Str]) -> Cue {
  claim if succeeds {
    layout.action_in(keyword) == result.action
      and layout.cue_in(result.action, words) == written_cue(result)
  }

  action = Action.from_name(keyword) else fail Problem.unknown_keyword(keyword)
  [count, x, y] = words else fail Problem.malformed_cue(action)
  mark = Mark {
    count: parse_number(count),
    place: Point { x: parse_number(x), y: parse_number(y) },
  }

  Cue { action, mark }
}

fn Draft.add_cue(edit self, take cue: Cue) {
  claim if succeeds {
    written(@parts) == written(old @parts) + [written_cue(old cue)]
  }

  claim written_rules(@parts) == written_rules(old @parts)

  if @parts.is_empty() { fail Problem.no_dancer }
  edit cues = @parts[@parts.size - 1].cues
  if cues.last() is some(previous) {
    if not previous.mark.count.is_below(cue.mark.count) { fail Problem.count_not_later }
    if previous.action == :exit and cue.action != :enter { fail Problem.off_floor }
    if previous.action != :exit and cue.action == :enter { fail Problem.already_on_floor }
  }

  cues.push(cue)
}

fn parse_with(words: [Str], name: Str, line: Int) -> Rule {
  require words.size > 3
  claim if succeeds { layout.partnering_in(words) == written_rule(result) }

  parse_rule(words[..3], key_of(name), line)
}

fn parse_reach(words: [Str], line: Int) -> Rule {
  claim if succeeds { layout.reach_in(words) == written_rule(result) }

  if words.size != 3 { fail Problem.malformed_reach }
  parse_rule(words, none, line)
}

fn parse_rule(numbers: [Str], take partner: Text?, line: Int) -> Rule {
  require numbers.size == 3
  claim if succeeds {
    result.partner == old partner
      and layout.rule_numbers_in(numbers)
        == (result.from.value(), result.until.value(), result.distance.value())
  }

  (from, until) = (parse_number(numbers[0]), parse_number(numbers[1]))
  distance = parse_number(numbers[2])
  if not from.is_below(until) { fail Problem.from_not_below_to }
  if distance.numerator.sign() < 0 { fail Problem.negative_distance }
  Rule { from, until, distance, partner, line }
}

fn Draft.add_rule(edit self, take rule: Rule) {
  claim written(@parts) == written(old @parts)
  claim if succeeds {
    written_rules(@parts) == written_rules(old @parts) + [written_rule(old rule)]
  }

  if @parts.is_empty() { fail Problem.rule_without_dancer }
  edit part = @parts[@parts.size - 1]
  if rule.partner == part.key { fail Problem.own_partner }
  part.rules.push(rule)
}

fn Draft.finish(self) -> Piece {
  claim if succeeds { @spacing == result.spacing and result.is_made_of(@parts) }
  claim if succeeds { has_distinct_names(result) }

  spacing = @spacing else fail Invalid { line: none, problem: :no_spacing }
  if @parts.first_where(part => part.cues.is_empty()) is some(part) {
    fail Invalid { line: part.line, problem: :no_cues }
  }

  // A partner may be further down, so names can't be looked up until now.
  for part in @parts {
    for rule in part.rules {
      if rule.partner is some(key) and not @line_by_name.has(key) {
        fail Invalid { line: rule.line, problem: :unknown_partner }
      }
    }
  }

  // Two names with one wording would have had one key.
  prove every j in 0..@parts.size {
    every i in 0..j { wording_of(@parts[i].name) != wording_of(@parts[j].name) }
  }

  Piece.of(spacing, @parts)
}

fn parse_number(word: Str) -> Fraction { Fraction.parse(word) else fail Problem.not_a_number(word) }
