// The rules for dancers' names: where one is on its line, which are refused, and which count as the
// same. Unlike a line's words, a name's are parted by any kind of Unicode space, since nobody can
// tell those apart by looking.
part of piece_file

// Returns the name that's the rest of a `dancer` or `with` line, or none if no word follows the
// first `skipped`. The name is empty if all that follows is a space such as a no-break one.
fn Line.name_after(self, skipped: Size) -> Str? {
  claim if succeeds {
    not @cuts_off_a_number() and (result is none) == (@words.size <= skipped)
  }

  if @cuts_off_a_number() { fail Problem.number_in_comment }
  if @words.size <= skipped { return none }
  var rest = @statement
  for word in @words[..skipped] { rest = rest.trim_start()[word.size..] }
  unicode.trim(rest)
}

// `Flag #1` and `Flag #2` would both be read as the name `Flag`.
fn Line.cuts_off_a_number(self) -> Bool { @comment.get(0) is some('0'..='9') }

// Returns the name on a `dancer` line, if a dancer can have it. One on a `with` line needs no such
// check, since it has to match a dancer's.
fn Line.dancer_name(self) -> Str {
  claim if succeeds { not @cuts_off_a_number() and @words.size > 1 }

  name = @name_after(1) else ""
  if name.is_empty() { fail Problem.no_name }
  if name.chars.any(char => char.is_unsafe_to_print() or char == '\t') {
    fail Problem.unprintable_name
  }

  if hides_a_position(name) { fail Problem.position_in_name }
  name
}

// A name is the rest of its line, so it would swallow the position in `dancer Ben at 4 -3 0`. The
// numbers give that away even if the keyword is missing, or has run into the name. They may be
// mistyped too, so any word with a digit counts as one.
fn hides_a_position(name: Str) -> Bool {
  words = unicode.words(name)
  any end in 3..=words.size {
    words[end - 3..end].all(word => word.bytes.any(byte => byte.is_digit()))
  }
}

// Names are compared by this key, both for a repeat and on a `with` line.
fn key_of(name: Str) -> Text {
  unicode.name_key(unicode.words(name.replace("\u{2019}", "'")).join(" "))
}

// This goes by `wording_of` and not by `key_of`, so that a slip in the key can't change the claim.
spec fn has_distinct_names(piece: Piece) -> Bool {
  every j in 0..piece.dancers.size {
    every i in 0..j {
      wording_of(piece.dancers[i].name) != wording_of(piece.dancers[j].name)
    }
  }
}
