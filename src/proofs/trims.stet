// Why trying one plan for each near trim finds the best of all plans, and why they are safe.
part of trims

spec fn is_next_spent(pieces: [Piece], limit: WearLimit, from: Int, to: Int) -> Bool {
  0 <= from <= to <= pieces.size
    and (to == pieces.size or is_spent(pieces[to], limit))
    and every at in from..to { not is_spent(pieces[at], limit) }
}

spec fn Offer.near(self) -> Int {
  if @plan.reverses { @plan.trim_drum } else { @plan.trim_working }
}

spec fn Offer.far(self) -> Int {
  if @plan.reverses { @plan.trim_working } else { @plan.trim_drum }
}

// Like `counts`, but in the search's terms, where `pieces` begins at the near end.
spec fn Offer.is_sound(self, pieces: [Piece], reverses: Bool, work: Work, needs: Needs) -> Bool {
  (near, far, reach) = (@near(), @far(), work.added.size)
  @plan.reverses == reverses
    and near % needs.step == 0
    and far % needs.step == 0
    and pieces.size - near - far >= max(max(needs.keep, 1), reach)
    and every at in near..pieces.size - far { not is_spent(pieces[at], work.limit) }
    and @hauls_left
      == fewest_hauls(pieces[near..near + reach], work.added, work.haul_count, work.limit)
    and @hauls_left != 0
}

spec fn Offer.stands_in_for(self, other: Offer) -> Bool {
  @plan.reverses == other.plan.reverses
    and @near() == other.near()
    and @far() <= other.far()
    and @hauls_left == other.hauls_left
}

spec fn are_enough(
  found: [Offer],
  pieces: [Piece],
  reverses: Bool,
  work: Work,
  needs: Needs,
) -> Bool {
  every offer in found { offer.is_sound(pieces, reverses, work, needs) } and every offer: Offer {
    if offer.is_sound(pieces, reverses, work, needs) {
      found.any(each => each.stands_in_for(offer))
    }
  }
}

spec fn Choice.is_best_of(self, found: [Offer], wanted: Int) -> Bool {
  (if @most_hauls is some(most) { found.has(most) })
    and (if @least_cut is some(least) {
      found.has(least) and not is_more(wanted, least.hauls_left)
    })
    and every offer in found { @matches(offer, wanted) }
}

// The rope that the hauls never reach has no say in how many it can take.
proof fn unworn_end_is_ignored(
  pieces: [Piece],
  added: [Int],
  reach: Int,
  haul_count: Int,
  limit: Int,
) {
  require added.size == pieces.size, 0 <= reach <= added.size
  require every at in reach..added.size { added[at] == 0 }

  claim fewest_hauls(pieces, added, haul_count, limit)
    == fewest_hauls(pieces[..reach], added[..reach], haul_count, limit)
}

proof fn counts_if_sound(
  offer: Offer,
  pieces: [Piece],
  work: Work,
  rigging: Rigging,
  hauls: [Haul],
  needs: Needs,
) {
  require work.is_for(pieces.size, rigging, hauls)

  spec from_near = if offer.plan.reverses { pieces.reversed() } else { pieces }
  claim offer.counts(pieces, rigging, hauls, needs)
    == offer.is_sound(from_near, offer.plan.reverses, work, needs)

  (length, reach) = (pieces.size - offer.near() - offer.far(), work.added.size)
  if length <= 0 { return }
  reached = within_reach(hauls, pieces.size)
  if length < reach { return }
  (kept, added) = (offer.plan.kept(pieces), added_by(reached, rigging, length))
  prove kept == from_near[offer.near()..pieces.size - offer.far()]
  prove added[..reach] == work.added
  unworn_end_is_ignored(kept, added, reach, work.haul_count, work.limit)
}

proof fn no_plan_is_missed(
  choice: Choice,
  found: [Offer],
  reverses: Bool,
  pieces: [Piece],
  work: Work,
  rigging: Rigging,
  hauls: [Haul],
  needs: Needs,
) {
  require work.is_for(pieces.size, rigging, hauls), choice.is_best_of(found, needs.wanted_hauls)
  require are_enough(
    found,
    if reverses { pieces.reversed() } else { pieces },
    reverses,
    work,
    needs,
  )

  claim choice.is_best(reverses, pieces, rigging, hauls, needs)

  from_near = if reverses { pieces.reversed() } else { pieces }
  prove every offer: Offer {
    if offer.plan.reverses == reverses {
      offer.counts(pieces, rigging, hauls, needs)
        == offer.is_sound(from_near, reverses, work, needs)
    }
  } by {
    counts_if_sound(offer, pieces, work, rigging, hauls, needs)
  }
}

proof fn is_safe_if_it_counts(
  choice: Choice,
  reverses: Bool,
  rope: Rope,
  rigging: Rigging,
  hauls: [Haul],
  needs: Needs,
) {
  require choice.is_best(reverses, rope.laid_out(), rigging, hauls, needs)

  claim choice.is_safe(rope, rigging.wear_table.discard_at, hauls, needs.keep)
}
