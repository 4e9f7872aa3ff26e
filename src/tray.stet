// The tray, and every change that can be made to it.
import ./piece { Block, Number, Piece, Shape }

pub type Tray { pub readonly loose: List<Block> = [] }

pub fn Tray.new() -> Tray { Tray {} }

pub fn Tray.pieces(self) -> List<Piece> { @loose.flat_map(block => block.pieces) }

// Adds a piece at the end of the loose lane, and returns the number to write on it.
pub fn Tray.add_piece(edit self, take shape: Shape) -> Number {
  number = (@pieces().map(piece => piece.number).max() else 0) + 1
  @loose.push(Block { pieces: [Piece { number, shape }] })
  number
}
