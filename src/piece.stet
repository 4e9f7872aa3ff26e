// Pieces of core, and the blocks that confirmed fits make of them.
import unicode
import ./measure { Angle, Length }

pub type Rock = Text where it.size > 0

// "Shale" and " shale" are the same rock.
pub fn parse_rock(text: Str) -> Rock? { Rock.of(unicode.name_key(text)) }

pub data End { rock: Rock, angle: Angle }

// What the curator measures. She calls one end A and the other B, and they keep those names.
pub data Shape { length: Length, a: End, b: End }

pub type Number = Int where it >= 1

// End A is the upper one, unless the piece is flipped.
pub data Piece { number: Number, shape: Shape, is_flipped: Bool = false }

pub fn Piece.top(self) -> End {
  if @is_flipped { @shape.b } else { @shape.a }
}

pub fn Piece.bottom(self) -> End {
  if @is_flipped { @shape.a } else { @shape.b }
}

// Pieces that are confirmed as fitting together, from the top down. A piece with no confirmed fit
// is a block of one. The tray only moves and flips whole blocks.
pub data Block { pieces: List<Piece> } where pieces.size > 0

pub fn Block.length(self) -> Int { @pieces.sum(piece => piece.shape.length) }

expect parse_rock(" Red Shale ") == "red shale"
expect parse_rock(each("", "  ")) is none
