// Finds the stretches of a rope that need attention. Every position here is a distance from the
// working end, and `pieces` is the rope as it's laid out.
import ./lay { Span }
import ./rope { Piece, Wear }

// Returns the stretches that failed an inspection, in order, with those that touch joined together.
pub fn failed_stretches(pieces: [Piece]) -> List<Span> {
  claim every stretch in result { stretch.to <= pieces.size }
  claim every at, piece in pieces { piece.has_failed == result.any(stretch => stretch.has(at)) }

  var stretches = List<Span>(), from = 0
  for at, piece in pieces {
    if not piece.has_failed {
      if from < at { stretches.push(Span { from, to: at }) }
      from = at + 1
    }
  }

  if from < pieces.size { stretches.push(Span { from, to: pieces.size }) }
  stretches
}

pub fn peak(pieces: [Piece], amount: fn(Piece) -> Wear) -> Wear {
  var most: Wear = 0
  for piece in pieces { most = max(most, amount(piece)) }
  most
}
