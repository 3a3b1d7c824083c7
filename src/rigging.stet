// The pulleys and the crew's wear table, and the wear that they put on a moving rope.
import json { Json }
import ./units { Distance, Millimetres, Tension }

pub type PulleyName = Text where 1 <= it.size <= 100

// `from_drum_m` is measured along the rope.
pub data Pulley is Json { name: PulleyName, from_drum_m: Distance, diameter_mm: Millimetres }
pub type Pulleys = List<Pulley> where it.size <= 16

pub type BendWear = Int where 0 <= it <= 1_000_000

// One bend over a pulley of this size or smaller, at this tension or more, costs at least `wear`.
pub data WearRow is Json { pulleys_up_to_mm: Millimetres, from_kn: Tension, wear: BendWear }
pub type WearRows = List<WearRow> where 1 <= it.size <= 64

// The crew stops using a piece of rope once its wear reaches `discard_at`.
pub type WearLimit = Int where 1 <= it <= 1_000_000_000_000
pub data WearTable is Json { rows: WearRows, discard_at: WearLimit }

spec fn applies(row: WearRow, diameter: Int, tension: Tension) -> Bool {
  diameter <= row.pulleys_up_to_mm and tension >= row.from_kn
}

pub fn WearTable.bend_wear(self, diameter: Millimetres, tension: Tension) -> BendWear {
  claim every row in @rows {
    if applies(row, diameter, tension) { result >= row.wear }
  }

  claim result == 0 or any row in @rows { applies(row, diameter, tension) and result == row.wear }

  var most: BendWear = 0
  for row in @rows {
    if diameter <= row.pulleys_up_to_mm and tension >= row.from_kn { most = max(most, row.wear) }
  }

  most
}

// An overload, or a pulley that's too small for the table, must never pass for a gentle bend.
pub proof fn harsher_bends_cost_no_less(
  wear_table: WearTable,
  small: Millimetres,
  large: Millimetres,
  light: Tension,
  heavy: Tension,
) {
  require small <= large, light <= heavy

  claim wear_table.bend_wear(small, heavy) >= wear_table.bend_wear(large, light)
}

// Returns the row with the highest tension that this one reaches. The same rows apply at both.
fn WearTable.band_of(self, tension: Tension) -> Int? {
  claim if result is some(band) {
    0 <= band < @rows.size and every row in @rows {
      (tension >= row.from_kn) == (@rows[band].from_kn >= row.from_kn)
    }
  } else {
    every row in @rows { tension < row.from_kn }
  }

  var highest: Int? = none
  for at, row in @rows {
    if tension < row.from_kn { continue }
    if highest is some(band) and @rows[band].from_kn >= row.from_kn { continue }
    highest = at
  }

  highest
}

pub data Rigging { pulleys: Pulleys, wear_table: WearTable }

// A pulley that's larger than every row would seem to wear nothing at any load.
pub fn Rigging.has_row_for_each_pulley(self) -> Bool {
  claim result == every pulley in @pulleys {
    any row in @wear_table.rows { applies(row, pulley.diameter_mm, row.from_kn) }
  }

  @pulleys.all(pulley => @wear_table.rows.any(row => pulley.diameter_mm <= row.pulleys_up_to_mm))
}

// The rope running one way or the other between two paid-out lengths, which are in pieces.
pub data Run { shorter: Size, longer: Size, tension: Tension } where shorter <= longer

// The piece at `distance` is out from the drum by the paid-out length less that distance. It bends
// if it's on one side of the pulley at the start of the run, and on the other at the end.
spec fn passes(distance: Int, pulley: Pulley, run: Run) -> Bool {
  run.shorter - distance <= pulley.from_drum_m.units < run.longer - distance
}

spec fn run_wear(pulleys: [Pulley], wear_table: WearTable, run: Run, distance: Int) -> Int {
  pulleys.sum(pulley => {
    if passes(distance, pulley, run) {
      wear_table.bend_wear(pulley.diameter_mm, run.tension)
    } else {
      0
    }
  })
}

pub spec fn Rigging.wear_at(self, runs: [Run], distance: Int) -> Int {
  runs.sum(run => run_wear(@pulleys, @wear_table, run, distance))
}

// Returns the wear that these runs put on each piece of a rope, by distance from the working end.
pub fn Rigging.wear_along(self, runs: [Run], length: Size) -> List<Int> {
  require runs.all(run => run.longer <= length)

  claim result.size == length
  claim every distance, wear in result { wear == @wear_at(runs, distance) }

  // By band and pulley. Searching the table for every bend would be most of the work.
  costs = @wear_table.rows.map(row => {
    @pulleys.map(pulley => @wear_table.bend_wear(pulley.diameter_mm, row.from_kn))
  })

  // Each entry is how much more a piece wears than the one before it, so a long run costs no more
  // to record than a short one.
  var rises = List.filled(length + 1, 0)
  for done, run in runs {
    invariant every distance in 0..length {
      rises[..distance + 1].sum() == @wear_at(runs[..done], distance)
    }

    band = @wear_table.band_of(run.tension) else continue
    @add_run(edit rises, run, costs[band])
  }

  running_totals(rises[..length])
}

fn Rigging.add_run(self, edit rises: List<Int>, run: Run, costs: [BendWear]) {
  require run.longer < rises.size, costs.size == @pulleys.size
  proved require every at, pulley in @pulleys {
    costs[at] == @wear_table.bend_wear(pulley.diameter_mm, run.tension)
  }

  claim rises.size == old rises.size
  claim every distance in 0..rises.size {
    rises[..distance + 1].sum()
      == (old rises)[..distance + 1].sum() + run_wear(@pulleys, @wear_table, run, distance)
  }

  for done, pulley in @pulleys {
    invariant every distance in 0..rises.size {
      rises[..distance + 1].sum()
        == (old rises)[..distance + 1].sum()
          + run_wear(@pulleys[..done], @wear_table, run, distance)
    }

    // Nothing passes a pulley until the working end has reached it.
    out = pulley.from_drum_m.units
    if run.longer <= out { continue }
    rises[max(run.shorter - out, 0)] += costs[done]
    rises[run.longer - out] -= costs[done]
  }
}

fn running_totals(rises: [Int]) -> List<Int> {
  claim result.size == rises.size
  claim every at, total in result { total == rises[..at + 1].sum() }

  var totals = List<Int>(), total = 0
  for rise in rises {
    total += rise
    totals.push(total)
  }

  totals
}
