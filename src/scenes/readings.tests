// How a winch's numbers are rounded, and how its sway is left out.
import server/scenarios { Reply }
import ./crew {
  cut, flicker, haul_through, past, plans, prospects, refusal, reversal, row, wear, wear_table,
  with_rope,
}

with scenarios

// These all have one start, so once one is saved, the status says whether another repeats it.
fn at_eight(readings: Str) -> Reply { haul_through(readings).at(past("08:00")).send() }

// Digits that follow a number's thousandths, and whether they take it to the next one from zero.
table Noise   | digits: Str                | rounds_away: Bool {
  clean       | ""                         | false
  trace       | "000000000004"             | false
  nearly_half | "499999999999999999999999" | false
  over_half   | "500000000000000000000001" | true
  nearly_one  | "999999999996"             | true
}

type Style = plain | quoted | small_exponent | large_exponent
type Thousandths = Int where -999 <= it <= 99_000
data Noisy { thousandths: Thousandths, noise: Noise, style: Style }

fn Noisy.as_sent(self) -> Text {
  (sign, size) = (if @thousandths < 0 { "-" } else { "" }, @thousandths.abs())
  plain = "{sign}{size / 1000}.{(size % 1000).zero_pad(3)}{@noise.digits}"
  match @style {
    :plain => plain
    :quoted => "\"{plain}\""
    :small_exponent => "{sign}{size}.{@noise.digits}0e-3"
    :large_exponent => "{sign}0.{size.zero_pad(200)}{@noise.digits}E+197"
  }
}

fn Noisy.nearest(self) -> Int {
  if not @noise.rounds_away { return @thousandths }
  if @thousandths < 0 { @thousandths - 1 } else { @thousandths + 1 }
}

test "a reading is rounded to thousandths, and a foreman's figure isn't" {
  with_rope(() => {
    expect at_eight("50@150.00000000000003 30.000000000000004").status() == 201
    expect at_eight("50 30").status() == 200
    expect at_eight("50 29.9996e00000000000000000000").status() == 200
    expect refusal(at_eight("50 30.01")) == "409 haul_differs"
    expect wear() == "0-20=0 20-40=6 40-100=0"

    expect cut("working", 5.05).send().status() == 400
    expect wear_table(discard_at: 50, [row(0.0001, 2)]).at(past("09:00")).send().status() == 400
  })
}

test "a length from -1 m to 0 is taken as 0" {
  with_rope(() => {
    expect at_eight("30 -0.02").status() == 201
    for zero in [
      "-1", "0", "3.5e-15", "-1.0004", "-0.0", "-5e-324", "1e-400", "-1e-99999999999999999999",
    ] {
      expect at_eight("30 {zero}").status() == 200
    }

    expect at_eight("30 -1.001").status() == 400
    expect haul_through("50 100.05").refusal() == "409 rope_too_short"
    expect wear() == "0-20=6 20-100=0"
  })
}

test "a reading has to be a number that's in range once it's rounded" {
  with_rope(() => {
    for bad in ["10000.0006", "-10000.0006", "9.2e15", "1e999", "null", "true", `"NaN"`, `""`] {
      (length, tension) = (at_eight("30 {bad}"), at_eight("30@{bad} 0@0"))
      expect length.status() == 400 and length.text_at("field") == "readings[1].paid_out_m"
      expect tension.status() == 400 and tension.text_at("field") == "readings[0].tension_kn"
    }

    expect at_eight("30 -2").contains("must be -1 to 10000")
    expect at_eight("30 0@10001").contains("must be -10000 to 10000")
    expect at_eight("30").status() == 400
    expect refusal(at_eight("30 10000.0004")) == "409 rope_too_short"
    expect at_eight("30@10000.0004 0@-10000.0004").status() == 201
  })
}

test "however its numbers are written, a haul is taken as the nearest tidy one" (
  length: Noisy,
  tension: Noisy,
) {
  with_rope(() => {
    expect at_eight("{length.as_sent()}@{tension.as_sent()} 0@0").status() == 201
    (millimetres, newtons) = (max(length.nearest(), 0), tension.nearest())
    for (more_length, more_tension, status) in [(0, 0, 200), (1, 0, 409), (0, 1, 409)] {
      tidy = "{millimetres + more_length}e-3@{newtons + more_tension}e-3"
      expect at_eight("{tidy} 0@0").status() == status
    }
  })
}

test "a winch that's holding still wears nothing, but a sway of 0.1 m counts" {
  with_rope(() => {
    expect at_eight(flicker()).status() == 201
    expect wear() == "0-100=0" and prospects() == "null/0 null/0"
    expect at_eight(flicker()).status() == 200

    changed = flicker().trim_suffix("30.051 ") + "30.052"
    expect refusal(at_eight(changed)) == "409 haul_differs"
    haul_through("30 30.1 ".repeat(30)).save()
    expect wear() == "0-20=0 20-20.1=354 20.1-100=0"
  })
}

test "a reading counts if it's 0.1 m from the last one that counted" {
  (readings, expected) = each(
    ("50 30.049 30.051 30.049 30.051", "0-20=0 20-40=6 40-100=0"),
    ("30 30.04 30.08 30.12 30.16", "0-20=0 20-20.1=6 20.1-100=0"),
  )

  with_rope(() => {
    haul_through(readings).save()
    expect wear() == expected
  })
}

test "a reading that doesn't count still has its own tension" {
  with_rope(() => {
    haul_through("30@50 30.05@150 40@50").save()
    expect wear() == "0-20=0 20-30=6 30-100=0"
  })
}

test "a sway doesn't make a rope too short for a haul" {
  with_rope(discard_at: 1000, () => {
    haul_through("50 100 100.099").save()
    expect haul_through("50 100 100.1").refusal() == "409 rope_too_short"
    reversal().at(past("07:00")).save()
    expect prospects("trim_drum_m=0.1") == "165/0 0/1"
    expect plans("unreversed") == "0,0,165 0,0,165"
  })
}
