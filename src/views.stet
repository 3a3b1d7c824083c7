// What replies say of a rope, in metres.
import format { Flat }
import json { Json }
import ./condition { Assessment, assess }
import ./forecast { Forecast, replay }
import ./haul { Haul }
import ./lay { End, Lay, Span }
import ./plan { Plan }
import ./refusals { Refusal }
import ./rigging { Pulley, Rigging, WearLimit, WearTable }
import ./rope { Piece, Rope, Wear }
import ./survey { Section }
import ./trims { Choice, Needs, Offer }
import ./units { Metres, metres }

pub data Summary is Json {
  id: Text,
  original_m: Metres,
  remaining_m: Metres,
  removed_m: Metres,
  working_end: End,
}

pub fn summary(id: Str, rope: Rope) -> Summary {
  claim result.remaining_m + result.removed_m == result.original_m
  claim result.original_m.units == rope.pieces.size
  claim result.remaining_m.units == rope.lay.length()

  Summary {
    id,
    original_m: metres(rope.pieces.size),
    remaining_m: metres(rope.lay.length()),
    removed_m: metres(rope.removed_length()),
    working_end: rope.lay.working_end,
  }
}

// What the list says of a rope, and how its own reply begins. A post's reply has only the summary.
pub data Overview is Json { summary: Flat<Summary>, assessment: Flat<Assessment> }

pub fn overview(id: Str, rope: Rope, wear_table: WearTable) -> Overview {
  claim result.summary.value == summary(id, rope)
  claim result.assessment.value == assess(rope, wear_table.discard_at)

  Overview {
    summary: Flat(summary(id, rope)),
    assessment: Flat(assess(rope, wear_table.discard_at)),
  }
}

pub data Range { from_m: Metres, to_m: Metres }

fn range(span: Span) -> Range { Range { from_m: metres(span.from), to_m: metres(span.to) } }

// Where to find a stretch from the working end, and which marks it has.
pub data Place { from_m: Metres, to_m: Metres, marks: Range }

spec fn Place.has(self, distance: Int) -> Bool { @from_m.units <= distance < @to_m.units }

fn place(lay: Lay, distances: Span) -> Place {
  require distances.to <= lay.length()

  claim result.from_m.units == distances.from and result.to_m.units == distances.to
  claim result.marks.to_m - result.marks.from_m == result.to_m - result.from_m
  claim every distance in 0..lay.length() {
    result.has(distance)
      == (result.marks.from_m.units <= lay.mark_at(distance) < result.marks.to_m.units)
  }

  Range { from_m, to_m } = range(distances)
  Place { from_m, to_m, marks: range(lay.marks_of(distances)) }
}

spec fn piece_at(rope: Rope, distance: Int) -> Piece {
  require 0 <= distance < rope.lay.length()

  rope.pieces[rope.lay.mark_at(distance)]
}

spec fn shows_each_flag(stretches: [Place], rope: Rope) -> Bool {
  every distance in 0..rope.lay.length() {
    piece_at(rope, distance).has_failed == stretches.any(stretch => stretch.has(distance))
  }
}

fn flagged(rope: Rope) -> List<Place> {
  claim shows_each_flag(result, rope)

  survey.failed_stretches(rope.laid_out()).map(stretch => place(rope.lay, stretch))
}

pub data Offcut { marks: Range, length_m: Metres, peak_wear: Wear, flagged: Bool }

fn offcut(rope: Rope, marks: Span) -> Offcut {
  require marks.to <= rope.pieces.size

  claim result.flagged == any mark in marks.from..marks.to { rope.pieces[mark].has_failed }
  claim every mark in marks.from..marks.to { rope.pieces[mark].wear <= result.peak_wear }
  claim any mark in marks.from..marks.to { rope.pieces[mark].wear == result.peak_wear }

  pieces = rope.pieces[marks.from..marks.to]
  Offcut {
    marks: range(marks),
    length_m: metres(marks.length()),
    peak_wear: survey.peak(pieces, piece => piece.wear),
    flagged: pieces.any(piece => piece.has_failed),
  }
}

pub data Details is Json {
  overview: Flat<Overview>,
  flagged: List<Place>,
  offcuts: List<Offcut>,
  pulleys: List<Pulley>,
  wear_table: WearTable,
}

pub fn details(id: Str, rope: Rope, rigging: Rigging) -> Details {
  claim shows_each_flag(result.flagged, rope)
  claim result.overview.value == overview(id, rope, result.wear_table)
  claim result.wear_table == rigging.wear_table

  Details {
    overview: Flat(overview(id, rope, rigging.wear_table)),
    flagged: flagged(rope),
    offcuts: rope.offcuts.map(marks => offcut(rope, marks)),
    pulleys: rigging.pulleys,
    wear_table: rigging.wear_table,
  }
}

pub data EvenStretch { place: Flat<Place>, wear: Wear }
pub data WearMap is Json { flagged: List<Place>, stretches: List<EvenStretch> }

// Covers all that's left of the rope, in stretches of equal wear.
pub fn wear_map(rope: Rope) -> WearMap {
  claim shows_each_flag(result.flagged, rope)
  claim every distance in 0..rope.lay.length() {
    result.stretches.any(stretch => stretch.place.value.has(distance))
  }

  claim every stretch in result.stretches {
    every distance in 0..rope.lay.length() {
      if stretch.place.value.has(distance) { stretch.wear == piece_at(rope, distance).wear }
    }
  }

  claim every stretch in result.stretches {
    0 <= stretch.place.value.from_m.units < stretch.place.value.to_m.units <= rope.lay.length()
  }

  pieces = rope.laid_out()
  stretches = survey.even_stretches(pieces).map(distances => EvenStretch {
    place: Flat(place(rope.lay, distances)),
    wear: pieces[distances.from].wear,
  })

  WearMap { flagged: flagged(rope), stretches }
}

// A rope's `peak_wear` is the highest wear on its map.
pub proof fn peak_agrees_with_map(rope: Rope, limit: WearLimit) {
  claim if assess(rope, limit) returns assessment and wear_map(rope) returns map {
    map.stretches.all(stretch => stretch.wear <= assessment.peak_wear)
      and map.stretches.any(stretch => stretch.wear == assessment.peak_wear)
  }
}

// How long a report's sections are, in pieces, and the most that it lists.
pub data Scope { section_length: Int, count: Size } where section_length > 0

pub data RankedStretch {
  place: Flat<Place>,
  peak_wear: Wear,
  peak_at_m: Metres,
  since_inspection: Wear,
  worn_out: Bool,
  flagged: Bool,
}

// `flagged` is complete, however few `stretches` were asked for.
pub data Ranking is Json { flagged: List<Place>, stretches: List<RankedStretch> }

pub fn ranking(
  rope: Rope,
  wear_table: WearTable,
  scope: Scope,
  rank: fn([Section]) -> List<Section>,
) -> Ranking {
  claim shows_each_flag(result.flagged, rope)

  // It lists the first sections of the ranking, with their own figures.
  claim if rank(survey.sections(rope.laid_out(), scope.section_length)) returns ranked {
    result.stretches.size == min(ranked.size, scope.count) and every at, shown in result.stretches {
      shown.place.value.from_m.units == ranked[at].distances.from
        and shown.place.value.to_m.units == ranked[at].distances.to
        and shown.peak_wear == ranked[at].peak_wear
        and shown.peak_at_m.units == ranked[at].peak_at
        and shown.since_inspection == ranked[at].since_inspection
        and shown.worn_out == (shown.peak_wear >= wear_table.discard_at)
        and shown.flagged == ranked[at].has_failed
    }
  }

  ranked = rank(survey.sections(rope.laid_out(), scope.section_length))
  stretches = ranked.first_items(scope.count).map(section => RankedStretch {
    place: Flat(place(rope.lay, section.distances)),
    peak_wear: section.peak_wear,
    peak_at_m: metres(section.peak_at),
    since_inspection: section.since_inspection,
    worn_out: section.peak_wear >= wear_table.discard_at,
    flagged: section.has_failed,
  })

  Ranking { flagged: flagged(rope), stretches }
}

// `peak_wear` is what the stretch has now, and `added_wear` the most that the hauls add to a piece.
pub data BusyStretch { place: Flat<Place>, peak_wear: Wear, added_wear: Int }

fn busiest(rope: Rope, added: [Int], scope: Scope) -> List<BusyStretch> {
  ranked = survey.busiest(survey.sections(rope.laid_out(), scope.section_length), added)
  ranked.first_items(scope.count).map(busy => BusyStretch {
    place: Flat(place(rope.lay, busy.distances)),
    peak_wear: busy.peak_wear,
    added_wear: busy.added_wear,
  })
}

pub data Outlook {
  remaining_m: Metres,
  working_end: End,
  hauls_left: Int?,
  hauls_out_of_reach: Int,
  flagged: List<Place>,
  worst: List<RankedStretch>,
  busiest: List<BusyStretch>,
}

pub Outlook is Json { writes_null = true }

// Describes a rope, and how it would wear by this forecast.
fn outlook(rope: Rope, wear_table: WearTable, expected: Forecast, scope: Scope) -> Outlook {
  claim result.hauls_left == expected.hauls_left
  claim result.hauls_out_of_reach == expected.hauls_out_of_reach
  claim result.worst == ranking(rope, wear_table, scope, survey.worst).stretches
  claim shows_each_flag(result.flagged, rope)

  worst = ranking(rope, wear_table, scope, survey.worst)
  Outlook {
    remaining_m: metres(rope.lay.length()),
    working_end: rope.lay.working_end,
    hauls_left: expected.hauls_left,
    hauls_out_of_reach: expected.hauls_out_of_reach,
    flagged: worst.flagged,
    worst: worst.stretches,
    busiest: busiest(rope, expected.added, scope),
  }
}

pub data WhatIf is Json { hauls_replayed: Int, as_is: Outlook, changed: Outlook }

pub fn what_if(rope: Rope, plan: Plan, rigging: Rigging, hauls: [Haul], scope: Scope) -> WhatIf {
  spec trimmed_length = rope.lay.length() - plan.trim_working - plan.trim_drum
  spec does_same_work = every haul in hauls {
    if haul.fits(rope.lay.length()) { haul.fits(trimmed_length) }
  }

  claim fails == (trimmed_length <= 0)
  claim if succeeds {
    result.as_is == outlook(rope, rigging.wear_table, replay(rope, rigging, hauls), scope)
  }

  // No haul is promised to a rope that the trim makes too short for the work.
  claim if succeeds and not does_same_work { result.changed.hauls_left == 0 }

  // Apart from that, it's described as any other rope would be.
  claim if succeeds and plan.applied_to(rope) returns trimmed {
    alone = outlook(trimmed, rigging.wear_table, replay(trimmed, rigging, hauls), scope)
    result.changed == Outlook { ..alone, hauls_left: result.changed.hauls_left }
      and (if does_same_work { result.changed.hauls_left == alone.hauls_left })
  }

  // Trim plans are held to the same figure.
  claim if succeeds {
    result.changed.hauls_left == forecast.hauls_left_after(plan, rope.laid_out(), rigging, hauls)
  }

  compared = forecast.compare(rope, plan, rigging, hauls)
  WhatIf {
    hauls_replayed: hauls.size,
    as_is: outlook(rope, rigging.wear_table, compared.as_is, scope),
    changed: outlook(compared.planned, rigging.wear_table, compared.changed, scope),
  }
}

pub data TrimPlan {
  trim_working_m: Metres,
  trim_drum_m: Metres,
  reversed: Bool,
  remaining_m: Metres,
  hauls_left: Int?,
}

pub TrimPlan is Json { writes_null = true }

fn trim_plan(rope: Rope, offer: Offer) -> TrimPlan {
  TrimPlan {
    trim_working_m: metres(offer.plan.trim_working),
    trim_drum_m: metres(offer.plan.trim_drum),
    reversed: offer.plan.reverses,
    remaining_m: metres(rope.lay.length() - offer.plan.removed()),
    hauls_left: offer.hauls_left,
  }
}

spec fn shows_offer(shown: TrimPlan?, found: Offer?, rope: Rope) -> Bool {
  offer = found else return shown is none
  shown is some(plan)
    and plan.trim_working_m.units == offer.plan.trim_working
    and plan.trim_drum_m.units == offer.plan.trim_drum
    and plan.reversed == offer.plan.reverses
    and (plan.remaining_m + plan.trim_working_m + plan.trim_drum_m).units == rope.lay.length()
    and plan.hauls_left == offer.hauls_left
}

spec fn is_safe(shown: TrimPlan?, rope: Rope, limit: Int, hauls: [Haul], keep: Int) -> Bool {
  plan = shown else return true
  trims.is_safe(plan.trim_working_m.units, plan.trim_drum_m.units, rope, limit, hauls, keep)
}

pub data BestPlans { least_cut: TrimPlan?, most_hauls: TrimPlan? }
pub BestPlans is Json { writes_null = true }

fn best_plans(rope: Rope, choice: Choice) -> BestPlans {
  BestPlans {
    least_cut: choice.least_cut.map(offer => trim_plan(rope, offer)),
    most_hauls: choice.most_hauls.map(offer => trim_plan(rope, offer)),
  }
}

// The first four fields are of the rope as it is.
pub data TrimPlans {
  hauls_replayed: Int,
  hauls_left: Int?,
  hauls_out_of_reach: Int,
  flagged: List<Place>,
  unreversed: BestPlans,
  reversed: BestPlans,
}

pub TrimPlans is Json { writes_null = true }

pub fn trim_plans(rope: Rope, rigging: Rigging, hauls: [Haul], needs: Needs) -> TrimPlans {
  spec is_too_long = rope.lay.length() > 2_000 * needs.step
  claim (fails Refusal.step_too_small(_)) == is_too_long
  claim fails
    == (is_too_long
      or needs.wanted_hauls > 1 and not trims.shows_wear(hauls, rigging, rope.lay.length()))

  claim if succeeds {
    as_is = replay(rope, rigging, hauls)
    result.hauls_left == as_is.hauls_left
      and result.hauls_out_of_reach == as_is.hauls_out_of_reach
      and shows_each_flag(result.flagged, rope)
  }

  claim if succeeds and trims.advise(rope, rigging, hauls, needs) returns advice {
    shows_offer(result.unreversed.least_cut, advice.unreversed.least_cut, rope)
      and shows_offer(result.unreversed.most_hauls, advice.unreversed.most_hauls, rope)
      and shows_offer(result.reversed.least_cut, advice.reversed.least_cut, rope)
      and shows_offer(result.reversed.most_hauls, advice.reversed.most_hauls, rope)
  }

  claim if succeeds {
    every best in [result.unreversed, result.reversed] {
      is_safe(best.least_cut, rope, rigging.wear_table.discard_at, hauls, needs.keep)
        and is_safe(best.most_hauls, rope, rigging.wear_table.discard_at, hauls, needs.keep)
    }
  }

  // A foreman who needs more than one haul is only offered a plan with a figure that's enough.
  claim if succeeds and needs.wanted_hauls > 1 {
    every best in [result.unreversed, result.reversed] {
      (if best.least_cut is some(plan) {
        plan.hauls_left is some(left) and left >= needs.wanted_hauls
      }) and (if best.most_hauls is some(plan) { plan.hauls_left is not none })
    }
  }

  advice = trims.advise(rope, rigging, hauls, needs)
  as_is = replay(rope, rigging, hauls)
  TrimPlans {
    hauls_replayed: hauls.size,
    hauls_left: as_is.hauls_left,
    hauls_out_of_reach: as_is.hauls_out_of_reach,
    flagged: flagged(rope),
    unreversed: best_plans(rope, advice.unreversed),
    reversed: best_plans(rope, advice.reversed),
  }
}
