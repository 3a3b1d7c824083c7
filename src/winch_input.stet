// Readings as a winch sends them. Its numbers come from sensors and floats, and refusing one would
// lose the wear of a whole haul, so they're tidied where a foreman's figures would be refused.
import json { Json }
import ./haul { FineMetres, Reading }
import ./units { Kilonewtons }

type Thousandths = Decimal(3)

// A JSON number with any places or exponent, rounded as it's read.
pub data Rounded { value: Thousandths }

pub Rounded is StandIn {
  rejection = "must be a number that's in range"

  fn stand_in(self) -> json.RawJson { json.encode_raw(@value) }

  // Like any Decimal, it may be in quotes.
  fn from_stand_in(take sent: json.RawJson) -> Rounded? {
    Rounded { value: try nearest_thousandth(json.unquote(sent.text()) else sent.text()) }
  }
}

// Returns none if the text isn't a JSON number, or is far too large.
fn nearest_thousandth(text: Str) -> Thousandths? {
  number = try json.Number.of(text)
  if Thousandths.read(text) is some(exact) { return exact }

  // A float can't tell which side of halfway a long number is on, so that goes by its digits.
  below = try Thousandths.from_float(try number.float(), :floor)
  halfway = json.Number.of("{i128(below.units) * 10 + 5}e-4") else panic("that's a JSON number")
  if number.compare(halfway) == 1 { below.checked_add(0.001) } else { below }
}

pub type SentLength = Rounded where -1 <= it.value <= 10_000, "must be -1 to 10000"
pub type SentTension = Rounded where -10_000 <= it.value <= 10_000, "must be -10000 to 10000"

pub data SentReading is Json { paid_out_m: SentLength, tension_kn: SentTension }
pub type SentReadings = List<SentReading> where 2 <= it.size <= 10_000

// A counter can run a little past zero as the rope comes home.
pub fn SentReading.tidied(self) -> Reading {
  Reading {
    paid_out_m: FineMetres.units(max(@paid_out_m.value.units, 0)),
    tension_kn: Kilonewtons.units(@tension_kn.value.units),
  }
}
