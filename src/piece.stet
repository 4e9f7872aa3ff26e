// Pieces of core, and the blocks that confirmed fits make of them.
import json { Json }
import unicode
import ./measure { Angle, Length }

pub type Rock = Text where it.size > 0

// "Red shale" and " red  shale" are the same rock. A control character counts as a space.
pub fn parse_rock(text: Str) -> Rock? {
  parts = unicode.split_where(text, char => char.is_space() or unicode.category(char) is :control)
  Rock.of(unicode.name_key(parts.filter(part => not part.is_empty()).join(" ")))
}

pub data End { rock: Rock, angle: Angle }

pub End is Json

// What the curator measures. She calls one end A and the other B, and they keep those names.
pub data Shape { length: Length, a: End, b: End }

pub fn Shape.has_one_rock(self) -> Bool { @a.rock == @b.rock }

pub type Number = Int where it >= 1

// End A is the upper one, unless the piece is flipped.
pub data Piece { number: Number, shape: Shape, is_flipped: Bool = false }

pub fn Piece.top(self) -> End {
  if @is_flipped { @shape.b } else { @shape.a }
}

pub fn Piece.bottom(self) -> End {
  if @is_flipped { @shape.a } else { @shape.b }
}

// The two parts of a piece that has broken this far from end A, from the top down. The one with
// end B gets the new number.
pub fn Piece.parts(self, distance: Length, face: End, number: Number) -> List<Piece> {
  require distance < @shape.length

  with_a = Piece { ..self, shape: Shape { length: distance, a: @shape.a, b: face } }
  rest = Shape { length: @shape.length - distance, a: face, b: @shape.b }
  with_b = Piece { ..self, number, shape: rest }
  if @is_flipped { [with_b, with_a] } else { [with_a, with_b] }
}

pub type Side = top | bottom

pub table Letter | text: Str {
  a              | "A"
  b              | "B"
}

// Names one end of one piece, as "3B" does, wherever that lies and whichever way up.
pub data EndName { number: Number, letter: Letter }

pub fn EndName.text(self) -> Text { "{@number}{@letter.text}" }

pub fn Piece.end(self, side: Side) -> End {
  if side is :top { @top() } else { @bottom() }
}

pub fn Piece.end_name(self, side: Side) -> EndName {
  claim result.number == @number
  claim @end(side) == if result.letter is :a { @shape.a } else { @shape.b }

  EndName { number: @number, letter: if (side is :top) != @is_flipped { :a } else { :b } }
}

// Two ends, with the lower number first, so that it's the same pair whichever of them is above.
pub data Pair { first: EndName, second: EndName }

pub fn Pair.of(one: EndName, other: EndName) -> Pair {
  claim (result.first, result.second) == (one, other)
    or (result.first, result.second) == (other, one)
  claim result.first.number <= result.second.number

  if one.number <= other.number {
    Pair { first: one, second: other }
  } else {
    Pair { first: other, second: one }
  }
}

// The two ends that touch when one piece is directly above another.
pub fn Pair.between(upper: Piece, lower: Piece) -> Pair {
  Pair.of(upper.end_name(:bottom), lower.end_name(:top))
}

pub fn Pair.names(self, number: Number) -> Bool {
  @first.number == number or @second.number == number
}

// The same two ends, once the one that was called `from` is called `to`.
pub fn Pair.renamed(self, from: EndName, to: EndName) -> Pair {
  if @first == from {
    Pair.of(to, @second)
  } else if @second == from {
    Pair.of(@first, to)
  } else {
    self
  }
}

// Pieces that are confirmed as fitting together, from the top down. A piece with no confirmed fit
// is a block of one. The tray only moves and flips whole blocks.
pub data Block { pieces: List<Piece> } where pieces.size > 0

pub fn Block.length(self) -> Int { @pieces.sum(piece => piece.shape.length) }

pub spec fn Block.has_fit(self, pair: Pair) -> Bool {
  any i in 1..@pieces.size { Pair.between(@pieces[i - 1], @pieces[i]) == pair }
}

// The ends that are confirmed as fitting.
pub fn Block.fits(self) -> List<Pair> {
  claim every pair: Pair { result.has(pair) == @has_fit(pair) }

  List.filled_by(@pieces.size - 1, i => Pair.between(@pieces[i], @pieces[i + 1]))
}

// The position of the piece that's at this side.
pub fn Block.outer_index(self, side: Side) -> Size {
  if side is :top { 0 } else { @pieces.size - 1 }
}

// Turns the block end for end, as one rigid stick of core.
pub fn Block.flipped(self) -> Block {
  claim result.pieces.size == @pieces.size
  claim every i, piece in @pieces {
    result.pieces[@pieces.size - 1 - i] == Piece { ..piece, is_flipped: not piece.is_flipped }
  }

  claim result.pieces.sum(piece => piece.shape.length) == @pieces.sum(piece => piece.shape.length)

  Block {
    pieces: @pieces.reversed().map(piece => Piece { ..piece, is_flipped: not piece.is_flipped }),
  }
}

// A flip never pulls a fit apart: the two ends that touched before it still touch after it.
pub proof fn flip_keeps_fits(block: Block, lower: Size) {
  require 0 < lower < block.pieces.size

  spec at = block.pieces.size - lower
  claim block.flipped().pieces[at - 1].bottom() == block.pieces[lower].top()
  claim block.flipped().pieces[at].top() == block.pieces[lower - 1].bottom()
}

expect parse_rock(" Red Shale ") == "red shale"
expect parse_rock(each("", "  ")) is none
