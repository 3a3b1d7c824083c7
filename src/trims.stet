// Finds the best ways to trim a rope. Lengths are in pieces.
//
// A haul wears a rope by distance from the working end, so a plan's `hauls_left` depends only on
// the *near* trim, at the end that will be working. The *far* trim just has to take off whatever is
// spent, and more than that gains nothing. So there's only one plan to try for each near trim.
import ./forecast { Plan, hauls_to_limit, is_spent }
import ./haul { Haul }
import ./rigging { Rigging, WearLimit }
import ./rope { Piece, Rope }

// Each trim is a multiple of `step`, at least `keep` has to remain, and the foreman needs `hauls`.
pub data Needs { step: Int, keep: Size, hauls: Int } where step > 0

// `hauls_left` is none if the hauls wear nothing, which is better than any number.
pub data Offer { plan: Plan, hauls_left: Int? }

pub data Choice { least_cut: Offer?, most_hauls: Offer? }
pub data Advice { unreversed: Choice, reversed: Choice }

// The hauls that the rope can reach now. They need `added.size` of rope, and wear it by `added`.
data Work { added: List<Int>, hauls: Size, limit: WearLimit }

fn work_for(rope: Rope, rigging: Rigging, hauls: [Haul]) -> Work {
  in_reach = hauls.filter(haul => haul.fits(rope.lay.length()))
  runs = in_reach.flat_map(haul => haul.runs())
  reach = runs.map(run => run.longer).max() else 0
  Work {
    added: rigging.wear_along(runs, reach),
    hauls: in_reach.size,
    limit: rigging.wear_table.discard_at,
  }
}

// The search may read the whole rope for each step.
const max_steps = 2_000

pub data StepTooSmall { smallest: Int }

pub fn advise(rope: Rope, rigging: Rigging, hauls: [Haul], needs: Needs) -> Advice {
  smallest = rope.lay.length().ceil_div(max_steps)
  if needs.step < smallest { fail StepTooSmall { smallest } }

  (pieces, work) = (rope.laid_out(), work_for(rope, rigging, hauls))
  Advice {
    unreversed: choose(offers(pieces, reverses: false, work, needs), needs.hauls),
    reversed: choose(offers(pieces.reversed(), reverses: true, work, needs), needs.hauls),
  }
}

// Returns the best plan that counts for each near trim. `pieces` begins at the near end.
fn offers(pieces: [Piece], reverses: Bool, work: Work, needs: Needs) -> List<Offer> {
  sound_to = next_spent(pieces, work.limit)
  var found = List<Offer>()
  for near in 0..pieces.size by needs.step {
    far = (pieces.size - sound_to[near]).round_up(needs.step)
    remaining = pieces.size - near - far
    if remaining <= 0 or remaining < needs.keep or remaining < work.added.size { continue }

    worked = pieces[near..near + work.added.size]
    hauls_left = hauls_to_limit(worked, work.added, work.hauls, work.limit)
    if hauls_left == 0 { continue }
    (trim_working, trim_drum) = if reverses { (far, near) } else { (near, far) }
    found.push(Offer { plan: Plan { trim_working, trim_drum, reverses }, hauls_left })
  }

  found
}

// Returns where the first spent piece is, from each piece on. That's the rope's end if none is.
fn next_spent(pieces: [Piece], limit: WearLimit) -> List<Int> {
  var found = List.filled(pieces.size, 0), next = pieces.size
  for at, piece in reverse pieces {
    if is_spent(piece, limit) { next = at }
    found[at] = next
  }

  found
}

fn choose(offers: [Offer], wanted: Int) -> Choice {
  enough = offers.filter(
    offer => offer.hauls_left is none or offer.hauls_left is some(left) and left >= wanted
  )
  Choice {
    least_cut: enough.min_by(
      offer => (offer.plan.removed(), offer.rank(), offer.plan.trim_working)
    ),
    most_hauls: offers.min_by(
      offer => (offer.rank(), offer.plan.removed(), offer.plan.trim_working)
    ),
  }
}

// The more hauls an offer gives, the lower this is.
fn Offer.rank(self) -> (Bool, Int) {
  if @hauls_left is some(left) { (true, -left) } else { (false, 0) }
}
