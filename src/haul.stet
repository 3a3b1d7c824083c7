// What the winch records of one haul.
import ./rigging { Run }
import ./units { Tension }

// The rope between the drum and the working end. A winch may measure that to the millimetre.
pub type FineMetres = Decimal(3)
pub type PaidOut = FineMetres where 0 <= it <= 10_000

pub data Reading { paid_out_m: PaidOut, tension_kn: Tension }

// Rounding each position, and not each movement, means that the errors don't add up.
fn Reading.pieces_out(self) -> Size {
  claim -50 < result * 100 - @paid_out_m.units <= 50

  (@paid_out_m.units + 50) / 100
}

pub type Readings = List<Reading> where 2 <= it.size <= 10_000

// Whether every reading is less than 0.1 m from the first.
pub spec fn stays_put(readings: Readings) -> Bool {
  every reading in readings { -100 < reading.paid_out_m.units - readings[0].paid_out_m.units < 100 }
}

pub data Haul { readings: Readings }

// What `runs` returns, for a claim that adds up many hauls.
pub spec fn Haul.as_runs(self) -> [Run] {
  range_list(0, @readings.size - 1).map(at => run_between(@readings[at], @readings[at + 1]))
}

// Between two readings the rope runs straight from one to the other, at the higher tension.
pub fn Haul.runs(self) -> List<Run> {
  claim result == @as_runs()
  claim result.size == @readings.size - 1
  claim every at, run in result {
    (first, second) = (@readings[at], @readings[at + 1])
    run.shorter == min(first.pieces_out(), second.pieces_out())
      and run.longer == max(first.pieces_out(), second.pieces_out())
      and run.tension == max(first.tension_kn, second.tension_kn)
  }

  List.filled_by(@readings.size - 1, at => run_between(@readings[at], @readings[at + 1]))
}

fn run_between(first: Reading, second: Reading) -> Run {
  (from, to) = (first.pieces_out(), second.pieces_out())
  tension = max(first.tension_kn, second.tension_kn)
  Run { shorter: min(from, to), longer: max(from, to), tension }
}

// Returns whether a rope of this length is long enough for the haul.
pub fn Haul.fits(self, length: Int) -> Bool {
  claim result == every run in @as_runs() { run.longer <= length }

  @readings.all(reading => reading.pieces_out() <= length)
}
