// Reads a piece from a file, whose layout README.md describes.
part names

import unicode
import ./fraction { Fraction }
import ./layout {
  Statement, choreography_in, lines_in, rules_in, spacings_in, statement_in, wording_of, written,
  written_cue, written_rule, written_rules,
}
import ./motion { Mark, Point }
import ./need { Rule }
import ./piece { Part, Piece }
import ./route { Action, Cue, are_in_order }
import ./span { Span }

pub type Problem =
  | not_utf8
  | line_break_in_comment
  | number_in_comment
  | unknown_keyword(Text)
  | not_a_number(Text)
  | no_spacing
  | malformed_spacing
  | negative_spacing
  | second_spacing
  | no_name
  | unprintable_name
  | position_in_name
  | name_taken(line: Int)
  | no_cues
  | no_dancer
  | malformed_cue(Action)
  | count_not_later
  | already_on_floor
  | off_floor
  | malformed_with
  | malformed_reach
  | rule_without_dancer
  | from_not_below_to
  | negative_distance
  | own_partner
  | unknown_partner

// `line` is none if the problem is with the file as a whole.
pub data Invalid { line: Int?, problem: Problem }

pub fn Problem.message(self) -> Text {
  match self {
    :not_utf8 => "this line isn't UTF-8 text"
    :line_break_in_comment => "this comment holds an unusual line break, which could hide a line"
    :number_in_comment => "'#' begins a comment, so the number after it isn't part of the name: "
      + "leave out the '#', or put a space after it for a comment"
    :unknown_keyword(word) =>
      "expected spacing, dancer, at, enter, exit, with or reach, but found '{word}'"
    :not_a_number(word) => "'{word}' isn't a number such as 3, -2.5 or 13/3"
    :no_spacing => "the file needs a line such as 'spacing 1.5'"
    :malformed_spacing => "expected 'spacing DISTANCE'"
    :negative_spacing => "the spacing can't be negative"
    :second_spacing => "the spacing has already been given"
    :no_name => "expected 'dancer NAME'"
    :unprintable_name => "a name can't hold a tab or another control character"
    :position_in_name =>
      "a name can't hold three words with digits in a row: give a position its own line"
    :name_taken(line) => "the dancer on line {line} already has this name"
    :no_cues => "this dancer has no positions"
    :no_dancer => "a position has to come after a 'dancer' line"
    :malformed_cue(action) => "expected '{action.name} COUNT X Y'"
    :count_not_later => "this count has to be later than the dancer's previous one"
    :already_on_floor => "this dancer is already on the floor, so can't enter"
    :off_floor => "this dancer has left the floor, so has to come back with 'enter'"
    :malformed_with => "expected 'with FROM TO DISTANCE NAME'"
    :malformed_reach => "expected 'reach FROM TO DISTANCE'"
    :rule_without_dancer => "this line has to come after a 'dancer' line"
    :from_not_below_to => "the first count has to be earlier than the second"
    :negative_distance => "the distance can't be negative"
    :own_partner => "a 'with' line has to name another dancer"
    :unknown_partner => "no dancer has the name at the end of this line"
  }
}

type Draft {
  spacing: Fraction? = none,
  parts: List<Part> = [],
  line_by_name: Map<Text, Int> = Map(),
}
  claim every part in @parts { are_in_order(part.cues) }
  claim every part in @parts {
    @line_by_name.has(part.key) and key_of(part.name) returns _ and key_of(part.name) == part.key
  }
  claim every j in 0..@parts.size {
    every i in 0..j { @parts[i].key != @parts[j].key }
  }

spec fn Draft.spacings(self) -> [Statement] {
  if @spacing is some(spacing) { [:spacing(spacing.value())] } else { [] }
}

pub fn parse(file: [u8]) -> Piece {
  spec all_lines = lines_in(file)

  // A file is only accepted if it has one spacing, and each other line that isn't blank is in the
  // piece, under the dancer that it follows. The piece has nothing else.
  claim if succeeds { spacings_in(all_lines) == [:spacing(result.spacing.value())] }
  claim if succeeds {
    any parts: List<Part> {
      written(parts) == choreography_in(all_lines)
        and written_rules(parts) == rules_in(all_lines)
        and result.is_made_of(parts)
    }
  }

  // Names that differ only in their spaces or apostrophes never count as two dancers.
  claim if succeeds { has_distinct_names(result) }

  // A lone CR ends a line too, or else a comment could swallow the lines that seem to follow it.
  content = file.strip_prefix("\u{feff}") else file
  lines = content.replace("\r\n", "\n").replace("\r", "\n")
  var draft = Draft {}, number = 0
  for line in lines.split('\n') {
    invariant 0 <= number <= all_lines.size and _rest.remaining() == all_lines[number..]
    invariant draft.spacings() == spacings_in(all_lines[..number])
    invariant written(draft.parts) == choreography_in(all_lines[..number])
    invariant written_rules(draft.parts) == rules_in(all_lines[..number])

    proof layout.one_more_line(all_lines, number)
    number += 1
    draft.add_line(line, number) catch problem { fail Invalid { line: number, problem } }
  }

  draft.finish()
}

fn Draft.add_line(edit self, bytes: [u8], number: Int) {
  claim if succeeds { @spacings() == (old self).spacings() + spacings_in([bytes]) }
  claim if succeeds {
    written(@parts) == written(old @parts) + choreography_in([bytes])
  }

  claim if succeeds {
    written_rules(@parts) == written_rules(old @parts) + rules_in([bytes])
  }

  proof layout.one_line(bytes)  // Without this, the proof takes most of a minute.
  line = Line.read(bytes, number)
  keyword = line.words.first() else return
  match keyword {
    "spacing" => @set_spacing(line.words[1..])
    "dancer" => @add_dancer(line.dancer_name(), number)
    "with" => @add_rule(parse_with(line))
    "reach" => @add_rule(parse_reach(line))
    else => @add_cue(parse_cue(keyword, line.words[1..]))
  }
}

// `words` are those of `statement`, which is all that comes before the line's first `#`.
type Line { number: Int, statement: Str, words: List<Str>, comment: Str }

// Only ASCII spaces part a line's words. So `1 000` with a no-break space is one word that's
// refused, and not two numbers. A name has its own idea of a space, in names.stet.
fn Line.read(bytes: [u8], number: Int) -> Line {
  text = bytes.utf8() else fail Problem.not_utf8
  (statement, comment) = text.cut('#')
  if hides_a_line(comment else "") { fail Problem.line_break_in_comment }
  Line { number, statement, words: statement.words().list(), comment: comment else "" }
}

// Some editors end a line at each of these characters. What follows one would look like a line of
// its own there, and would be skipped here as a part of the comment.
fn hides_a_line(comment: Str) -> Bool {
  comment.chars.any(char => char is '\u{b}' | '\u{c}' | '\u{85}' | '\u{2028}' | '\u{2029}')
}

fn Draft.set_spacing(edit self, words: [Str]) {
  claim if succeeds {
    old @spacing is none
      and @spacing is some(spacing)
      and layout.spacing_in(words) == :spacing(spacing.value())
  }

  [word] = words else fail Problem.malformed_spacing
  spacing = parse_number(word)
  if spacing.numerator.sign() < 0 { fail Problem.negative_spacing }
  if @spacing is not none { fail Problem.second_spacing }
  @spacing = spacing
}

fn Draft.add_dancer(edit self, name: Str, line: Int) {
  claim if succeeds { written(@parts) == written(old @parts) + [:dancer] }
  claim if succeeds {
    written_rules(@parts) == written_rules(old @parts) + [:dancer]
  }

  key = key_of(name)
  if @line_by_name.get(key) is some(earlier) { fail Problem.name_taken(earlier) }
  @line_by_name[key] = line
  @parts.push(Part { name, key, line })
}

fn parse_cue(keyword: Str, words: [Str]) -> Cue {
  claim if succeeds {
    layout.action_in(keyword) == result.action
      and layout.cue_in(result.action, words) == written_cue(result)
  }

  action = Action.from_name(keyword) else fail Problem.unknown_keyword(keyword)
  [count, x, y] = words else fail Problem.malformed_cue(action)
  mark = Mark {
    count: parse_number(count),
    place: Point { x: parse_number(x), y: parse_number(y) },
  }

  Cue { action, mark }
}

fn Draft.add_cue(edit self, take cue: Cue) {
  claim if succeeds {
    written(@parts) == written(old @parts) + [written_cue(old cue)]
  }

  claim written_rules(@parts) == written_rules(old @parts)

  if @parts.is_empty() { fail Problem.no_dancer }
  edit cues = @parts[@parts.size - 1].cues
  if cues.last() is some(previous) {
    if not previous.mark.count.is_below(cue.mark.count) { fail Problem.count_not_later }
    if previous.action == :exit and cue.action != :enter { fail Problem.off_floor }
    if previous.action != :exit and cue.action == :enter { fail Problem.already_on_floor }
  }

  cues.push(cue)
}

fn parse_with(line: Line) -> Rule {
  require line.words.size > 0
  claim if succeeds {
    not line.cuts_off_a_number() and layout.partnering_in(line.words[1..]) == written_rule(result)
  }

  name = line.name_after(4) else fail Problem.malformed_with
  parse_rule(line.words[1..4], key_of(name), line.number)
}

fn parse_reach(line: Line) -> Rule {
  require line.words.size > 0
  claim if succeeds { layout.reach_in(line.words[1..]) == written_rule(result) }

  if line.words.size != 4 { fail Problem.malformed_reach }
  parse_rule(line.words[1..], none, line.number)
}

fn parse_rule(numbers: [Str], take partner: Text?, line: Int) -> Rule {
  require numbers.size == 3
  claim if succeeds {
    result.partner == old partner
      and layout.rule_numbers_in(numbers)
        == (result.span.from.value(), result.span.until.value(), result.distance.value())
  }

  span = Span { from: parse_number(numbers[0]), until: parse_number(numbers[1]) }
  distance = parse_number(numbers[2])
  if not span.from.is_below(span.until) { fail Problem.from_not_below_to }
  if distance.numerator.sign() < 0 { fail Problem.negative_distance }
  Rule { span, distance, partner, line }
}

fn Draft.add_rule(edit self, take rule: Rule) {
  claim written(@parts) == written(old @parts)
  claim if succeeds {
    written_rules(@parts) == written_rules(old @parts) + [written_rule(old rule)]
  }

  if @parts.is_empty() { fail Problem.rule_without_dancer }
  edit part = @parts[@parts.size - 1]
  if rule.partner == part.key { fail Problem.own_partner }
  part.rules.push(rule)
}

fn Draft.finish(self) -> Piece {
  claim if succeeds { @spacing == result.spacing and result.is_made_of(@parts) }
  claim if succeeds { has_distinct_names(result) }

  spacing = @spacing else fail Invalid { line: none, problem: :no_spacing }
  if @parts.first_where(part => part.cues.is_empty()) is some(part) {
    fail Invalid { line: part.line, problem: :no_cues }
  }

  // A partner may be further down, so names can't be looked up until now.
  for part in @parts {
    for rule in part.rules {
      if rule.partner is some(key) and not @line_by_name.has(key) {
        fail Invalid { line: rule.line, problem: :unknown_partner }
      }
    }
  }

  // Two names with one wording would have had one key.
  prove every j in 0..@parts.size {
    every i in 0..j { wording_of(@parts[i].name) != wording_of(@parts[j].name) }
  }

  Piece.of(spacing, @parts)
}

fn parse_number(word: Str) -> Fraction { Fraction.parse(word) else fail Problem.not_a_number(word) }
