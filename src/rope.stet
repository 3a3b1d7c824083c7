// One physical rope, as a row of pieces. A piece's index is its *mark*: how far it was from end A
// when the rope was new.
import server/store

pub type Wear = Int where it >= 0

pub data Piece { wear: Wear = 0 }

pub type Rope { pub readonly pieces: List<Piece> }

pub Rope is store.Row

pub fn Rope.new(length: Int) -> Rope {
  require length > 0

  claim result.pieces.size == length
  claim every piece in result.pieces { piece.wear == 0 }

  Rope { pieces: List.filled(length, Piece {}) }
}
