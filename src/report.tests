import ./helpers { number }

test "the summary counts the pairs" {
  piece = Piece { spacing: number("3/2"), span: none, dancers: [] }
  expect summary_text(piece, Passage {}, 2).ends_with(" 2 pairs come closer than 1.5.\n")
  expect summary_text(piece, Passage {}, 1342).ends_with(" 1,342 pairs come closer than 1.5.\n")
}
