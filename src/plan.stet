// A way to trim and reverse a rope. A what-if tries one, and a refit carries one out.
import ./rope { Piece, Rope }

// Lengths to trim from the ends as they are now, in pieces, and whether to reverse the rope then.
pub data Plan { trim_working: Size, trim_drum: Size, reverses: Bool }

pub fn Plan.removed(self) -> Int { @trim_working + @trim_drum }

pub fn Plan.applied_to(self, take rope: Rope) -> Rope {
  claim fails == (@trim_working + @trim_drum >= rope.lay.length())
  claim if succeeds {
    result.pieces == rope.pieces
      and result.lay.length() == rope.lay.length() - @trim_working - @trim_drum
  }

  // The trims are of the ends as they are now, and the reversal comes after them.
  claim if succeeds {
    every distance in 0..result.lay.length() {
      unreversed = if @reverses { result.lay.length() - 1 - distance } else { distance }
      result.lay.mark_at(distance) == rope.lay.mark_at(@trim_working + unreversed)
    }
  }

  claim if succeeds {
    (result.lay.working_end != rope.lay.working_end) == @reverses
  }

  var changed = rope
  if @trim_working > 0 { changed.cut(:working, @trim_working) }
  if @trim_drum > 0 { changed.cut(:drum, @trim_drum) }
  if @reverses { changed.reverse() }
  changed
}

// What's left of a rope that's laid out as `pieces`, from its new working end.
pub spec fn Plan.kept(self, pieces: [Piece]) -> [Piece] {
  require @trim_working + @trim_drum <= pieces.size

  middle = pieces[@trim_working..pieces.size - @trim_drum]
  if @reverses { middle.reversed() } else { middle }
}
