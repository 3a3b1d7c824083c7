// Compares the search with a foreman who asks what-if about every plan.
import ./haul { Reading }
import ./lay { Span }
import ./rigging { Pulley, WearRow, WearTable }
import ./rope { Wear }
import ./units { FineMetres, Kilonewtons, metres }
import ./views { Scope }

const discard_at = 24

table Condition | wear: Int {
  new           | 0
  used          | 6
  worn          | 12
  well_worn     | 18
  nearly_out    | 23
}

type Spot = Int where 0 <= it <= 14
type Stride = Int where 1 <= it <= 4
type WantedHauls = Int where 1 <= it <= 30
type Damage = failed | worn_out

// The rope is lengthened if it has few `conditions`, so that most hauls fit and some don't.
data Site {
  conditions: List<Condition>,
  damage: List<(Spot, Damage)>,
  was_refitted: Bool,
  pulley: Stride,
  pulls: List<Pull>,
} where conditions.size <= 14 and damage.size <= 2 and pulls.size <= 3

data Pull { from: Spot, by: Stride, is_slack: Bool }

fn Site.rope(self) -> Rope {
  length = max(@conditions.size, 10)
  var rope = Rope(length)
  var wear: List<Wear> = List.filled_by(length, mark => @conditions.get(mark)?.wear else 0)
  for (spot, damage) in @damage {
    mark = spot % length
    match damage {
      :worn_out => wear[mark] = discard_at
      :failed => rope.inspect(Span { from: mark, to: mark + 1 }, :failed, List.filled(length, 0))
    }
  }

  rope.add_wear(wear, List.filled(length, false))
  if not @was_refitted { return rope }
  Plan { trim_working: 1, trim_drum: 0, reverses: true }.applied_to(rope)
}

fn Site.rigging(self) -> Rigging {
  rows = [WearRow { pulleys_up_to_mm: 500, from_kn: 20, wear: 2 }]
  pulley = Pulley { name: "block", from_drum_m: metres(@pulley - 1), diameter_mm: 500 }
  Rigging { pulleys: [pulley], wear_table: WearTable { rows, discard_at } }
}

fn Pull.haul(self) -> Haul {
  tension_kn = Kilonewtons(if @is_slack { 5 } else { 50 })
  outs = [@from, max(@from - @by, 0)]
  Haul(outs.map(out => Reading { paid_out_m: FineMetres.units(out * 100), tension_kn }))
}

// More than any of these ropes can take.
const endless = 1_000_000

fn try_every_plan(site: Site, needs: Needs, reverses: Bool) -> Choice {
  (rope, hauls) = (site.rope(), site.pulls.map(pull => pull.haul()))
  length = rope.lay.length()
  var counting = List<Offer>()
  for trim_working in 0..length by needs.step {
    for trim_drum in 0..length - trim_working by needs.step {
      plan = Plan { trim_working, trim_drum, reverses }
      scope = Scope { section_length: length, count: 1 }
      changed = views.what_if(rope, plan, site.rigging(), hauls, scope).changed
      if changed.hauls_left != 0 and changed.remaining_m >= metres(needs.keep) {
        counting.push(Offer { plan, hauls_left: changed.hauls_left })
      }
    }
  }

  // Sorts are stable, and `counting` is in order of the working trim.
  by_cut = counting
    .sorted_by(offer => -(offer.hauls_left else endless))
    .sorted_by(offer => offer.plan.trim_working + offer.plan.trim_drum)
  Choice {
    least_cut: by_cut.first_where(offer => (offer.hauls_left else endless) >= needs.wanted_hauls),
    most_hauls: by_cut.sorted_by(offer => -(offer.hauls_left else endless)).first(),
  }
}

test "the search finds what asking about every plan would" (
  site: Site,
  step: Stride,
  keep: Spot,
  wanted: WantedHauls,
) {
  hauls = site.pulls.map(pull => pull.haul())

  // With no wear to go by, the foreman is refused, and then asks for just one haul.
  nothing = Plan { trim_working: 0, trim_drum: 0, reverses: false }
  scope = Scope { section_length: 1, count: 1 }
  is_blind =
    views.what_if(site.rope(), nothing, site.rigging(), hauls, scope).as_is.busiest.is_empty()
  if is_blind and wanted > 1 {
    needs = Needs { step, keep, wanted_hauls: wanted }
    expect advise(site.rope(), site.rigging(), hauls, needs) fails Refusal.nothing_to_go_by
  }

  asked = if is_blind { 1 } else { wanted }
  for needs in [
    Needs { step, keep, wanted_hauls: asked },
    Needs { step: 1, keep: 0, wanted_hauls: asked },
  ] {
    advice = advise(site.rope(), site.rigging(), hauls, needs)
    expect advice.unreversed == try_every_plan(site, needs, reverses: false)
    expect advice.reversed == try_every_plan(site, needs, reverses: true)
  }
}
