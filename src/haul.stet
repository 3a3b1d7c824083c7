// What the winch records of one haul.
import ./rigging { Rigging, Run }
import ./units { FineMetres, PaidOut, Tension }

pub data Reading { paid_out_m: PaidOut, tension_kn: Tension }

pub const min_readings = 2
pub const max_readings = 10_000
pub type Readings = List<Reading> where min_readings <= it.size <= max_readings

// Whether every reading is less than 0.1 m from the first.
pub spec fn stays_put(readings: Readings) -> Bool {
  every reading in readings {
    -100 < reading.paid_out_m.units - readings[0].paid_out_m.units < 100
  }
}

// The readings are kept with their sway, since they're what tells a repeat from another haul.
pub data Haul {
  readings: Readings,

  // This is false if an earlier release saved the haul. Its sway is in the rope's wear, so every
  // reading has to count whenever it's counted again.
  ignores_sway: Bool = false,
}

pub fn Haul.new(take readings: Readings) -> Haul { Haul { readings, ignores_sway: true } }

// The length that a reading is taken to be at. That's its own if it counts.
spec fn Haul.length_at(self, at: Int) -> PaidOut {
  require 0 <= at < @readings.size

  // No movement of 0.1 m is missed, however slowly it's made.
  claim -100 < result.units - @readings[at].paid_out_m.units < 100

  own = @readings[at].paid_out_m
  if at == 0 or not @ignores_sway { return own }
  counted = @length_at(at - 1)
  if -100 < own.units - counted.units < 100 { counted } else { own }
}

const least_movement: FineMetres = 0.1

// Returns the length that a reading is taken to be at, given that of the one before.
fn Haul.next_length(self, last: PaidOut, reading: Reading) -> PaidOut {
  is_sway = (reading.paid_out_m - last).abs() < least_movement
  if is_sway and @ignores_sway { last } else { reading.paid_out_m }
}

// Rounding each position, and not each movement, means that the errors don't add up.
fn pieces_out(length: PaidOut) -> Size {
  claim -50 < result * 100 - length.units <= 50

  (length.units + 50) / 100
}

// What `runs` returns, for a claim that adds up many hauls.
pub spec fn Haul.as_runs(self) -> [Run] {
  range_list(0, @readings.size - 1).map(at => @run_from(at, @length_at(at), @length_at(at + 1)))
}

// Between two readings the rope runs straight from one to the other, at the higher tension.
pub fn Haul.runs(self) -> List<Run> {
  claim result == @as_runs()
  claim result.size == @readings.size - 1
  claim every at, run in result {
    (from, to) = (pieces_out(@length_at(at)), pieces_out(@length_at(at + 1)))
    run.shorter == min(from, to)
      and run.longer == max(from, to)
      and run.tension == max(@readings[at].tension_kn, @readings[at + 1].tension_kn)
  }

  var runs = List<Run>(), from = @readings[0].paid_out_m
  runs.reserve(@readings.size - 1)
  for at in 0..@readings.size - 1 {
    invariant from == @length_at(at) and runs == @as_runs()[..at]

    to = @next_length(from, @readings[at + 1])
    runs.push(@run_from(at, from, to))
    from = to
  }

  runs
}

fn Haul.run_from(self, at: Int, from: PaidOut, to: PaidOut) -> Run {
  require 0 <= at < @readings.size - 1

  tension = max(@readings[at].tension_kn, @readings[at + 1].tension_kn)
  Run { shorter: pieces_out(min(from, to)), longer: pieces_out(max(from, to)), tension }
}

// Returns whether a rope of this length is long enough for the haul.
pub fn Haul.fits(self, length: Int) -> Bool {
  claim result == every run in @as_runs() { run.longer <= length }

  var out = @readings[0].paid_out_m
  for at, reading in @readings {
    invariant out == @length_at(max(at - 1, 0))
    invariant every done in 0..at { pieces_out(@length_at(done)) <= length }

    out = @next_length(out, reading)
    if pieces_out(out) > length { return false }
  }

  true
}

// A new haul that stays put wears no piece, whatever its tension and wherever the pulleys are.
pub proof fn staying_put_wears_nothing(readings: Readings, rigging: Rigging) {
  claim if stays_put(readings) {
    every distance: Int { rigging.wear_at(Haul(readings).as_runs(), distance) == 0 }
  }

  if not stays_put(readings) { return }

  // Only the first reading counts, so no run has any length.
  prove every at in 0..readings.size { Haul(readings).length_at(at) == readings[0].paid_out_m }
}

// Ignoring sway takes nothing from a haul whose every step is 0, or at least 0.1 m.
pub proof fn clear_steps_all_count(readings: Readings) {
  require every at in 1..readings.size {
    step = readings[at].paid_out_m.units - readings[at - 1].paid_out_m.units
    step == 0 or step >= 100 or step <= -100
  }

  claim Haul(readings).as_runs() == Haul { readings, ignores_sway: false }.as_runs()
}
