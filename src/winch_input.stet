// Readings as a winch sends them. Its numbers come from sensors and floats, and refusing one would
// lose the wear of a whole haul, so they're tidied where a foreman's figures would be refused.
import json { Json }
import ./haul { Reading, max_readings, min_readings }
import ./units { FineMetres, Kilonewtons, PaidOut, Tension, max_paid_out, max_tension }

// A JSON number with any places or exponent, rounded to a D as it's read.
pub data Rounded<D: Decimal> { value: D }

pub Rounded<D: Decimal + Json> is StandIn {
  rejection = "must be a number that's in range"

  fn stand_in(self) -> json.RawJson { json.encode_raw(@value) }

  // Like any Decimal, it may be in quotes.
  fn from_stand_in(take sent: json.RawJson) -> Rounded<D>? {
    Rounded { value: try nearest<D>(json.unquote(sent.text()) else sent.text()) }
  }
}

// Returns none if the text isn't a JSON number, or is far too large.
fn nearest<D: Decimal>(text: Str) -> D? {
  number = try json.Number.of(text)
  if D.read(text) is some(exact) { return exact }

  // A float can't tell which side of halfway a long number is on, so that goes by its digits.
  below = try D.from_float(try number.float(), :floor)
  above = below.checked_add(D.units(1))
  digits = if below.units >= 0 { "{below}5" } else { "-{(try above).abs()}5" }
  halfway = json.Number.of(digits) else panic("that's a JSON number")
  if number.compare(halfway) == 1 { above } else { below }
}

pub data SentLength { value: PaidOut }

// A counter can run a little past zero as the rope comes home.
const least_sent = -1

pub SentLength is StandIn {
  rejection = "must be {least_sent} to {max_paid_out}"

  fn stand_in(self) -> Rounded<FineMetres> { Rounded { value: @value } }

  fn from_stand_in(take sent: Rounded<FineMetres>) -> SentLength? {
    if sent.value < least_sent { return none }
    SentLength { value: try PaidOut.of(max(sent.value, 0)) }
  }
}

pub data SentTension { value: Tension }

pub SentTension is StandIn {
  rejection = "must be {-max_tension} to {max_tension}"

  fn stand_in(self) -> Rounded<Kilonewtons> { Rounded { value: @value } }

  fn from_stand_in(take sent: Rounded<Kilonewtons>) -> SentTension? {
    SentTension { value: try Tension.of(sent.value) }
  }
}

pub data SentReading is Json { paid_out_m: SentLength, tension_kn: SentTension }
pub type SentReadings = List<SentReading> where min_readings <= it.size <= max_readings

pub fn SentReading.tidied(self) -> Reading {
  Reading { paid_out_m: @paid_out_m.value, tension_kn: @tension_kn.value }
}
