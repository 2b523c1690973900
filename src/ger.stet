// The pieces of a ger, and a picture of any of them put together.

// A ger comes down in this order, one layer in each round.
pub type Layer = hearth | cover | felt | roof | walls

// A ger has one piece in each layer for each player, so the pieces that every ger needs come first.
// `mark` is the piece's letter in `marks`, below.
pub table Piece | layer: Layer | mark: u8 | label: Str {
  stove         | :hearth      | 'a'      | "the iron stove"
  chest         | :hearth      | 'b'      | "the painted chest"
  bedding       | :hearth      | 'c'      | "the bedding"
  kettle        | :hearth      | 'd'      | "the tea kettle"
  low_table     | :hearth      | 'e'      | "the low table"
  fiddle        | :hearth      | 'f'      | "the horsehead fiddle"
  curds         | :hearth      | 'g'      | "the sack of dried curds"
  saddle        | :hearth      | 'h'      | "the good saddle"
  canvas        | :cover       | 'i'      | "the white canvas"
  belt_rope     | :cover       | 'j'      | "the horsehair belt rope"
  smoke_flap    | :cover       | 'k'      | "the smoke flap"
  stovepipe     | :cover       | 'l'      | "the stovepipe"
  storm_rope    | :cover       | 'm'      | "the storm rope"
  west_stone    | :cover       | 'n'      | "the west anchor stone"
  east_stone    | :cover       | 'o'      | "the east anchor stone"
  skirt         | :cover       | 'p'      | "the canvas skirt"
  roof_felt     | :felt        | 'q'      | "the roll of roof felt"
  west_felt     | :felt        | 'r'      | "the roll of west wall felt"
  east_felt     | :felt        | 's'      | "the roll of east wall felt"
  floor_felt    | :felt        | 't'      | "the quilted floor felt"
  crown_felt    | :felt        | 'u'      | "the felt collar of the crown"
  door_felt     | :felt        | 'v'      | "the felt door curtain"
  winter_felt   | :felt        | 'w'      | "the winter felt"
  patched_felt  | :felt        | 'x'      | "the patched felt"
  crown         | :roof        | 'A'      | "the crown wheel"
  west_poles    | :roof        | 'B'      | "the west bundle of roof poles"
  east_poles    | :roof        | 'C'      | "the east bundle of roof poles"
  pillars       | :roof        | 'D'      | "the pair of pillars"
  north_poles   | :roof        | 'E'      | "the north bundle of roof poles"
  south_poles   | :roof        | 'F'      | "the south bundle of roof poles"
  short_poles   | :roof        | 'G'      | "the short poles over the door"
  mended_pole   | :roof        | 'H'      | "the mended roof pole"
  door          | :walls       | 'I'      | "the orange door"
  west_lattice  | :walls       | 'J'      | "the west lattice"
  east_lattice  | :walls       | 'K'      | "the east lattice"
  threshold     | :walls       | 'L'      | "the threshold"
  floorboards   | :walls       | 'M'      | "the stack of floorboards"
  tension_band  | :walls       | 'N'      | "the tension band"
  north_lattice | :walls       | 'O'      | "the north lattice"
  south_lattice | :walls       | 'P'      | "the south lattice"
}

// The whole ger of a family of this size, in the order that it comes down.
pub fn for_family(size: Size) -> List<Piece> {
  claim every piece: Piece { result.count_of(piece) <= 1 }

  Layer.all.flat_map(layer => most_needed(layer, size))
}

fn most_needed(layer: Layer, count: Size) -> List<Piece> {
  claim every piece: Piece {
    result.count_of(piece) <= if piece.layer == layer { 1 } else { 0 }
  }

  copy Piece.all.filter(piece => piece.layer == layer).first_items(count)
}

// A cutaway of the largest ger. Each of its characters belongs to the piece whose letter is at the
// same place in `marks`.
const picture: List<Text> = [
  `                        __/^\__ ||                     `,
  `                   _.-~(=======)~-._                   `,
  `              _.-'~~~/ / | : | \ \~~~'-._              `,
  `         _.-'~~~/ / / / /| : |\ \ \ \ \~~~'-._         `,
  `    _.-'~~~/ / / / / / / |'''| \ \ \ \ \ \ \~~~'-._    `,
  `  ===================================================  `,
  `  |%%XXXXXX-------------%.---.%-------------XXXXXX%%|  `,
  `  |%%XXXXXX & c_/  \_/  %|<>.|% o--E   ___  XXXXXX%%|  `,
  `  |%%XXXXXX  [###] T"T  %|<> |% [*=*] (@__) XXXXXX%%|  `,
  `()m%%%_____,,,,,,,,,,,,,[=====],,,,,,,,,,,,,_____%%%m()`,
]

const marks: List<Text> = [
  `                        kkkkkkk ll                     `,
  `                   iiiuAAAAAAAAAuiii                   `,
  `              iiiiqqqB B D m D C Cqqqiiii              `,
  `         iiiiqqqB B B E ED m DF F C C Cqqqiiii         `,
  `    iiiiqqqB B B B E E E DGGGD H F F C C C Cqqqiiii    `,
  `  jjjjjjjjjjjjjjjjjjjjjjjjjjjjjjjjjjjjjjjjjjjjjjjjjjj  `,
  `  irrJJJJJONNNNNNNNNNNNNvIIIIIvNNNNNNNNNNNNNPKKKKKssi  `,
  `  irrJJJJJO g ddd  hhh  vIIIIIv ffff   ccc  PKKKKKssi  `,
  `  irrJJJJJO  aaaaa eee  vIII Iv bbbbb ccccc PKKKKKssi  `,
  `nnpwwwMMMMMtttttttttttttLLLLLLLtttttttttttttMMMMMxxxpoo`,
]

// Draws just these pieces, each in its place. With `has_dust`, dust fills in the rest of the
// outline, so that even a few pieces have the shape of a ger.
pub fn draw(pieces: [Piece], has_dust: Bool = false) -> Text {
  var rows = List<Text>()
  for y, row in picture {
    var drawn = "    "
    for x, mark in marks[y].bytes {
      is_drawn = pieces.any(piece => piece.mark == mark)
      is_dust = has_dust and outline.any(piece => piece.mark == mark)
      drawn.push_char(if is_drawn { Char(row[x]) } else if is_dust { '.' } else { ' ' })
    }

    rows.push(drawn.trim_end())
  }

  rows.join("\n").trim_chars("\n")
}

const outline: List<Piece> = [:canvas, :belt_rope, :crown, :door]
