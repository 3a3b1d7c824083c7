// What would happen to a rope if the crew went on hauling as it has been.
import ./haul { Haul }
import ./plan { Plan }
import ./refusals { Refusal }
import ./rigging { Rigging, WearLimit }
import ./rope { NothingLeft, Piece, Rope }

// The `changed.hauls_left` of a what-if, or 0 if it's refused.
pub spec fn hauls_left_after(plan: Plan, pieces: [Piece], rigging: Rigging, hauls: [Haul]) -> Int? {
  opaque

  (length, limit) =
    (pieces.size - plan.trim_working - plan.trim_drum, rigging.wear_table.discard_at)
  reached = within_reach(hauls, pieces.size)
  if length <= 0 or any haul in reached { not haul.fits(length) } { return 0 }
  if any piece in plan.kept(pieces) { is_spent(piece, limit) } { return 0 }
  fewest_hauls(plan.kept(pieces), added_by(reached, rigging, length), reached.size, limit)
}

pub spec fn within_reach(hauls: [Haul], length: Int) -> [Haul] {
  hauls.filter(haul => haul.fits(length))
}

pub spec fn added_by(hauls: [Haul], rigging: Rigging, length: Int) -> [Int] {
  runs = hauls.flat_map(haul => haul.as_runs())
  range_list(0, length).map(distance => rigging.wear_at(runs, distance))
}

// How many hauls the piece that reaches the limit soonest can take. That's none if none is worn.
pub spec fn fewest_hauls(pieces: [Piece], added: [Int], haul_count: Int, limit: Int) -> Int? {
  require added.size == pieces.size

  claim (result is none) == every wear in added { wear <= 0 }

  if pieces.size == 0 { return none }
  last = pieces.size - 1
  others = fewest_hauls(pieces[..last], added[..last], haul_count, limit)
  if added[last] <= 0 { return others }
  left = (limit - pieces[last].wear) * haul_count / added[last]
  min(others else left, left)
}

// The hauls that a rope can reach now. They need `added.size` of it, and wear it by `added`.
pub data Work { added: List<Int>, haul_count: Size, limit: WearLimit }

pub spec fn Work.is_for(self, length: Int, rigging: Rigging, hauls: [Haul]) -> Bool {
  reached = within_reach(hauls, length)
  runs = reached.flat_map(haul => haul.as_runs())
  @haul_count == reached.size
    and @limit == rigging.wear_table.discard_at
    and @added == added_by(reached, rigging, @added.size)
    and every run in runs { run.longer <= @added.size }
    and (@added.size == 0 or any run in runs { run.longer == @added.size })
}

pub fn work_for(rope: Rope, rigging: Rigging, hauls: [Haul]) -> Work {
  claim result.is_for(rope.lay.length(), rigging, hauls)

  in_reach = hauls.filter(haul => haul.fits(rope.lay.length()))
  runs = in_reach.flat_map(haul => haul.runs())
  reach = runs.max_by(run => run.longer)?.longer else 0
  Work {
    added: rigging.wear_along(runs, reach),
    haul_count: in_reach.size,
    limit: rigging.wear_table.discard_at,
  }
}

// `added` is the wear from the hauls that the rope is long enough for, by distance.
pub data Forecast { added: List<Int>, hauls_out_of_reach: Int, hauls_left: Int? }

pub fn replay(rope: Rope, rigging: Rigging, hauls: [Haul]) -> Forecast {
  spec reached = hauls.filter(haul => haul.fits(rope.lay.length()))
  claim result.hauls_out_of_reach == hauls.size - reached.size
  claim result.added.size == rope.lay.length()
  claim every distance, wear in result.added {
    wear == rigging.wear_at(reached.flat_map(haul => haul.as_runs()), distance)
  }

  claim result.hauls_left
    == hauls_left(rope.laid_out(), result.added, reached.size, rigging.wear_table.discard_at)

  work = work_for(rope, rigging, hauls)
  var added = take work.added
  added.grow_to(rope.lay.length(), 0)
  left = hauls_left(rope.laid_out(), added, work.haul_count, work.limit)
  Forecast { added, hauls_out_of_reach: hauls.size - work.haul_count, hauls_left: left }
}

// `planned` is the rope that a plan would leave, and `changed` is its forecast.
pub data Comparison { as_is: Forecast, planned: Rope, changed: Forecast }

// A plan that puts a haul out of reach leaves no hauls, since the crew couldn't do the same work.
pub fn compare(rope: Rope, plan: Plan, rigging: Rigging, hauls: [Haul]) -> Comparison {
  claim fails == (plan.removed() >= rope.lay.length())
  claim if succeeds { result.as_is == replay(rope, rigging, hauls) }
  claim if succeeds and plan.applied_to(rope) returns planned {
    alone = replay(planned, rigging, hauls)
    is_too_short = any haul in hauls {
      haul.fits(rope.lay.length()) and not haul.fits(planned.lay.length())
    }

    result.planned == planned
      and result.changed == if is_too_short { Forecast { ..alone, hauls_left: 0 } } else { alone }
  }

  claim if succeeds {
    result.changed.hauls_left == hauls_left_after(plan, rope.laid_out(), rigging, hauls)
  }

  planned = plan.applied_to(rope) catch NothingLeft {} { fail Refusal.trim_leaves_nothing }
  proof replay_agrees(plan, rope, rigging, hauls)
  proof lost_haul_shows_in_count(hauls, rope.lay.length(), planned.lay.length())
  as_is = replay(rope, rigging, hauls)
  var changed = replay(planned, rigging, hauls)
  if changed.hauls_out_of_reach > as_is.hauls_out_of_reach { changed.hauls_left = 0 }
  Comparison { as_is, planned, changed }
}

pub fn is_spent(piece: Piece, limit: WearLimit) -> Bool { piece.has_failed or piece.wear >= limit }

// A replay on the changed rope gives the plan's figure, so long as it can do the same work.
proof fn replay_agrees(plan: Plan, rope: Rope, rigging: Rigging, hauls: [Haul]) {
  claim if plan.applied_to(rope) returns planned {
    hauls_left_after(plan, rope.laid_out(), rigging, hauls)
      == if hauls.any(
        haul => haul.fits(rope.lay.length()) and not haul.fits(planned.lay.length())
      ) {
        0
      } else {
        replay(planned, rigging, hauls).hauls_left
      }
  }

  if plan.removed() >= rope.lay.length() { return }
  planned = plan.applied_to(rope)
  (length, reached) = (planned.lay.length(), within_reach(hauls, rope.lay.length()))
  if hauls.any(haul => haul.fits(rope.lay.length()) and not haul.fits(length)) { return }
  prove planned.laid_out() == plan.kept(rope.laid_out())
  prove replay(planned, rigging, hauls).added == added_by(reached, rigging, length)
}

// A shorter rope reaches no other hauls, so it has lost one just if it reaches fewer.
proof fn lost_haul_shows_in_count(hauls: [Haul], length: Int, shorter: Int) {
  require shorter <= length

  claim within_reach(hauls, shorter).size <= within_reach(hauls, length).size
  claim (within_reach(hauls, shorter).size < within_reach(hauls, length).size)
    == any haul in hauls { haul.fits(length) and not haul.fits(shorter) }
}

// Returns how many more hauls the rope can take, if every `haul_count` of them wear it by `added`.
// That's none if they don't wear it at all.
fn hauls_left(pieces: [Piece], added: [Int], haul_count: Size, limit: WearLimit) -> Int? {
  require added.size == pieces.size

  // The crew is never told to go on with a rope that has failed or is worn out.
  claim if pieces.any(piece => piece.has_failed or piece.wear >= limit) { result == 0 }
  claim if result is none {
    every wear in added { wear <= 0 }
  }

  // Nor is it promised a haul that would take some piece past the limit.
  claim if result is some(left) and left > 0 {
    every at, piece in pieces { left * added[at] <= (limit - piece.wear) * haul_count }
  }

  // Nor is it told to give up on a sound rope that could take one more.
  claim if result is some(left)
      and pieces.all(piece => not piece.has_failed and piece.wear < limit) {
    left >= 0 and any at, piece in pieces {
      added[at] > 0 and (left + 1) * added[at] > (limit - piece.wear) * haul_count
    }
  }

  claim if not pieces.any(piece => is_spent(piece, limit)) {
    result == fewest_hauls(pieces, added, haul_count, limit)
  }

  if pieces.any(piece => is_spent(piece, limit)) { return 0 }
  hauls_to_limit(pieces, added, haul_count, limit)
}

// Like `hauls_left`, for pieces of which none is spent.
pub fn hauls_to_limit(pieces: [Piece], added: [Int], haul_count: Size, limit: WearLimit) -> Int? {
  require added.size == pieces.size

  claim result == fewest_hauls(pieces, added, haul_count, limit)

  var fewest: Int? = none
  for at, piece in pieces {
    invariant fewest == fewest_hauls(pieces[..at], added[..at], haul_count, limit)

    if added[at] <= 0 { continue }
    left = (limit - piece.wear) * haul_count / added[at]
    fewest = min(fewest else left, left)
  }

  fewest
}
