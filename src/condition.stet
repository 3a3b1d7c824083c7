// The one word on a rope that the winch driver goes by, and the figures behind it.
import json { Json }
import ./rigging { WearLimit }
import ./rope { Rope, Wear }
import ./survey

pub type Condition = good | watch | stop

pub data Assessment is Json { peak_wear: Wear, used_percent: Int, condition: Condition }

// A stretch that failed inspection outweighs the wear, which is only calculated.
table condition_of(has_failed: Bool, used_percent: Int) -> Condition {
  false | 0..80   => :good
  false | 80..100 => :watch
  _     | _       => :stop
}

// Offcuts don't count.
pub fn assess(rope: Rope, limit: WearLimit) -> Assessment {
  spec left = rope.laid_out()
  claim every piece in left { piece.wear <= result.peak_wear }
  claim any piece in left { piece.wear == result.peak_wear }
  claim result.used_percent * limit <= 100 * result.peak_wear < (result.used_percent + 1) * limit

  // The driver is stopped just if some piece has failed or is worn out, however the figures round.
  claim (result.condition is :stop) == any piece in left { piece.has_failed or piece.wear >= limit }

  // And is told to haul on just if every piece is sound, with over a fifth of its life to go.
  claim (result.condition is :good)
    == every piece in left { not piece.has_failed and 5 * (limit - piece.wear) > limit }

  // The order doesn't matter here, and laying out each rope of a list would copy them all.
  pieces = rope.pieces[rope.lay.kept.from..rope.lay.kept.to]
  prove every at, piece in pieces { left[rope.lay.distance_of(rope.lay.kept.from + at)] == piece }
  peak_wear = survey.peak(pieces, piece => piece.wear)
  used_percent = 100 * peak_wear / limit
  has_failed = pieces.any(piece => piece.has_failed)
  Assessment { peak_wear, used_percent, condition: condition_of(has_failed, used_percent) }
}
