// Finds the best ways to trim a rope. Lengths are in pieces.
//
// A haul wears a rope by distance from the working end, so a plan's `hauls_left` depends only on
// the *near* trim, at the end that will be working. The *far* trim just has to take off whatever is
// spent, and more than that gains nothing. So there's only one plan to try for each near trim.
part proofs/trims

import ./forecast {
  Work, added_by, fewest_hauls, hauls_left_after, hauls_to_limit, is_spent, within_reach, work_for,
}
import ./haul { Haul }
import ./plan { Plan }
import ./refusals { Refusal }
import ./rigging { Rigging, WearLimit }
import ./rope { Piece, Rope }

// Each trim is a multiple of `step`, at least `keep` has to remain, and the foreman needs
// `wanted_hauls` more hauls.
pub data Needs { step: Int, keep: Size, wanted_hauls: Int } where step > 0

// `hauls_left` is none if the hauls wear nothing. That's only offered if one haul is needed.
pub data Offer { plan: Plan, hauls_left: Int? }

pub data Choice { least_cut: Offer?, most_hauls: Offer? }
pub data Advice { unreversed: Choice, reversed: Choice }

// Whether the offer is a plan that counts, with the `hauls_left` that a what-if gives it.
pub spec fn Offer.counts(
  self,
  pieces: [Piece],
  rigging: Rigging,
  hauls: [Haul],
  needs: Needs,
) -> Bool {
  Plan { trim_working, trim_drum, .. } = @plan
  trim_working % needs.step == 0
    and trim_drum % needs.step == 0
    and pieces.size - trim_working - trim_drum >= max(needs.keep, 1)
    and @hauls_left == hauls_left_after(@plan, pieces, rigging, hauls)
    and @hauls_left != 0
}

spec fn is_more(left: Int?, other: Int?) -> Bool {
  other is some(fewer) and (left is none or left is some(more) and more > fewer)
}

spec fn Offer.beats_on_cut(self, other: Offer) -> Bool {
  if @plan.removed() != other.plan.removed() { return @plan.removed() < other.plan.removed() }
  @beats_on_hauls(other)
}

spec fn Offer.beats_on_hauls(self, other: Offer) -> Bool {
  if @hauls_left != other.hauls_left { return is_more(@hauls_left, other.hauls_left) }
  if @plan.removed() != other.plan.removed() { return @plan.removed() < other.plan.removed() }
  @plan.trim_working < other.plan.trim_working
}

// Whether the choice has plans that are at least as good as this offer.
spec fn Choice.matches(self, offer: Offer, wanted: Int) -> Bool {
  @most_hauls is some(most)
    and not offer.beats_on_hauls(most)
    and (is_more(wanted, offer.hauls_left)
      or @least_cut is some(least) and not offer.beats_on_cut(least))
}

spec fn Choice.has_figures(self) -> Bool {
  (if @least_cut is some(least) { least.hauls_left is not none })
    and (if @most_hauls is some(most) { most.hauls_left is not none })
}

// Whether these are the best of all the plans of their kind, and are none only if there are none.
pub spec fn Choice.is_best(
  self,
  reverses: Bool,
  pieces: [Piece],
  rigging: Rigging,
  hauls: [Haul],
  needs: Needs,
) -> Bool {
  (if @most_hauls is some(most) {
    most.plan.reverses == reverses and most.counts(pieces, rigging, hauls, needs)
  })
    and (if @least_cut is some(least) {
      least.plan.reverses == reverses
        and least.counts(pieces, rigging, hauls, needs)
        and not is_more(needs.wanted_hauls, least.hauls_left)
    })
    and every offer: Offer {
      if offer.plan.reverses == reverses and offer.counts(pieces, rigging, hauls, needs) {
        @matches(offer, needs.wanted_hauls)
      }
    }
}

// Whether a foreman who makes these trims is left with sound rope, and enough of it.
pub spec fn is_safe(
  trim_working: Int,
  trim_drum: Int,
  rope: Rope,
  limit: Int,
  hauls: [Haul],
  keep: Int,
) -> Bool {
  (from, to) = (trim_working, rope.lay.length() - trim_drum)
  0 <= from < to <= rope.lay.length()
    and to - from >= keep
    and every distance in from..to {
      piece = rope.pieces[rope.lay.mark_at(distance)]
      not piece.has_failed and piece.wear < limit
    }
    and every haul in hauls {
      if haul.fits(rope.lay.length()) { haul.fits(to - from) }
    }
}

spec fn Choice.is_safe(self, rope: Rope, limit: Int, hauls: [Haul], keep: Int) -> Bool {
  (if @least_cut is some(least) {
    is_safe(least.plan.trim_working, least.plan.trim_drum, rope, limit, hauls, keep)
  })
    and (if @most_hauls is some(most) {
      is_safe(most.plan.trim_working, most.plan.trim_drum, rope, limit, hauls, keep)
    })
}

// The search may read the whole rope for each step.
const max_steps = 2_000

// Whether the hauls that a rope of this length can reach wear any of it.
pub spec fn shows_wear(hauls: [Haul], rigging: Rigging, length: Int) -> Bool {
  any wear in added_by(within_reach(hauls, length), rigging, length) { wear > 0 }
}

pub fn advise(rope: Rope, rigging: Rigging, hauls: [Haul], needs: Needs) -> Advice {
  spec is_too_long = rope.lay.length() > 2_000 * needs.step
  claim (fails Refusal.step_too_small(_)) == is_too_long
  claim fails
    == (is_too_long or needs.wanted_hauls > 1 and not shows_wear(hauls, rigging, rope.lay.length()))
  claim if fails Refusal.step_too_small(smallest) {
    2_000 * (smallest - 1) < rope.lay.length() <= 2_000 * smallest
  }

  claim if succeeds {
    result.unreversed.is_best(false, rope.laid_out(), rigging, hauls, needs)
      and result.reversed.is_best(true, rope.laid_out(), rigging, hauls, needs)
  }

  claim if succeeds {
    result.unreversed.is_safe(rope, rigging.wear_table.discard_at, hauls, needs.keep)
      and result.reversed.is_safe(rope, rigging.wear_table.discard_at, hauls, needs.keep)
  }

  claim if succeeds and needs.wanted_hauls > 1 {
    result.unreversed.has_figures() and result.reversed.has_figures()
  }

  smallest = rope.lay.length().ceil_div(max_steps)
  if needs.step < smallest { fail Refusal.step_too_small(smallest) }

  (pieces, work) = (rope.laid_out(), work_for(rope, rigging, hauls))
  if needs.wanted_hauls > 1 and not work.added.any(wear => wear > 0) {
    fail Refusal.nothing_to_go_by
  }

  straight = offers(pieces, reverses: false, work, needs)
  turned = offers(pieces.reversed(), reverses: true, work, needs)
  (unreversed, reversed) =
    (choose(straight, needs.wanted_hauls), choose(turned, needs.wanted_hauls))
  proof no_plan_is_missed(unreversed, straight, false, pieces, work, rigging, hauls, needs)
  proof no_plan_is_missed(reversed, turned, true, pieces, work, rigging, hauls, needs)
  proof is_safe_if_it_counts(unreversed, false, rope, rigging, hauls, needs)
  proof is_safe_if_it_counts(reversed, true, rope, rigging, hauls, needs)
  Advice { unreversed, reversed }
}

// Returns the best plan that counts for each near trim. `pieces` begins at the near end.
fn offers(pieces: [Piece], reverses: Bool, work: Work, needs: Needs) -> List<Offer> {
  claim are_enough(result, pieces, reverses, work, needs)

  sound_to = next_spent(pieces, work.limit)
  var found = List<Offer>()
  for near in 0..pieces.size {
    // What's been found counts, and is as good as any plan with a near trim that's been tried.
    invariant every offer in found { offer.is_sound(pieces, reverses, work, needs) }
    invariant every offer: Offer {
      if offer.near() < near and offer.is_sound(pieces, reverses, work, needs) {
        found.any(each => each.stands_in_for(offer))
      }
    }

    if near % needs.step != 0 { continue }
    far = (pieces.size - sound_to[near]).round_up(needs.step)
    remaining = pieces.size - near - far
    if remaining <= 0 or remaining < needs.keep or remaining < work.added.size { continue }

    worked = pieces[near..near + work.added.size]
    hauls_left = hauls_to_limit(worked, work.added, work.haul_count, work.limit)
    if hauls_left == 0 { continue }
    (trim_working, trim_drum) = if reverses { (far, near) } else { (near, far) }
    found.push(Offer { plan: Plan { trim_working, trim_drum, reverses }, hauls_left })
  }

  found
}

// Returns where the first spent piece is, from each piece on. That's the rope's end if none is.
fn next_spent(pieces: [Piece], limit: WearLimit) -> List<Int> {
  claim result.size == pieces.size
  claim every from, to in result { is_next_spent(pieces, limit, from, to) }

  var found = List.filled(pieces.size, 0), next = pieces.size
  for at, piece in reverse pieces {
    invariant is_next_spent(pieces, limit, at, next)

    if is_spent(piece, limit) { next = at }
    found[at] = next
  }

  found
}

fn choose(offers: [Offer], wanted: Int) -> Choice {
  claim result.is_best_of(offers, wanted)

  enough = offers.filter(
    offer => offer.hauls_left is none or offer.hauls_left is some(left) and left >= wanted
  )
  Choice {
    least_cut: enough.min_by(
      offer => (offer.plan.removed(), offer.rank(), offer.plan.trim_working)
    ),
    most_hauls: offers.min_by(
      offer => (offer.rank(), offer.plan.removed(), offer.plan.trim_working)
    ),
  }
}

// The more hauls an offer gives, the lower this is.
fn Offer.rank(self) -> (Bool, Int) {
  if @hauls_left is some(left) { (true, -left) } else { (false, 0) }
}
