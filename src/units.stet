// The quantities that the crew sends and reads.
//
// Inside the program, a length is a count of pieces of rope. A piece is 0.1 m, which is also the
// last place of a `Metres`, so converting either way is exact.

pub type Metres = Decimal(1)

// A place along a rope. No logging rope comes near 10 km.
pub type Distance = Metres where 0 <= it <= 10_000
pub type Length = Metres where 0 < it <= 10_000

pub fn pieces_in(length: Metres) -> Int { length.units }
pub fn metres(pieces: Int) -> Metres { Metres.units(pieces) }

// The rope between the drum and the working end. A winch may measure that to the millimetre.
pub type FineMetres = Decimal(3)
pub const max_paid_out = 10_000
pub type PaidOut = FineMetres where 0 <= it <= max_paid_out

// A load cell can read a little below zero when the rope is slack.
pub type Kilonewtons = Decimal(3)
pub const max_tension = 10_000
pub type Tension = Kilonewtons where -max_tension <= it <= max_tension

pub type Millimetres = Int where 1 <= it <= 10_000
