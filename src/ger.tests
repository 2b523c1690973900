test "each player has a piece in each layer, and no piece is there twice" {
  size = each(3..=8)
  pieces = for_family(size)
  expect Set.of(pieces).size == pieces.size
  expect pieces.map(piece => piece.layer) == Layer.all.flat_map(layer => List.filled(size, layer))
}

test "every piece can be seen, and all of them make the whole picture" {
  expect not draw([each(Piece.all)]).is_blank()
  expect Set.of(Piece.all.map(piece => piece.mark)).size == Piece.all.size
  expect draw(Piece.all) == picture.map(row => "    {row.trim_end()}").join("\n")
}

expect draw([]) == ""
expect draw([], has_dust: true).lines()[0].trim() == "... ......... ..."
expect draw([:crown]).trim() == "(=======)"

// A picture's characters in order of their codes, without those that are blank or might be dust.
fn ink(drawing: Str) -> List<u8> {
  drawing.bytes.filter(c => c is not ' ' | '\n' | '.').sorted()
}

test "a picture shows the pieces that it's given, and no others" (
  is_given: [Bool; 40],
  has_dust: Bool,
) {
  pieces = Piece.all.filter(piece => is_given[Int(piece)])
  expect ink(draw(pieces, has_dust)) == pieces.flat_map(piece => ink(draw([piece]))).sorted()
}
