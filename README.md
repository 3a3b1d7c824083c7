# Wear along a logging rope

An HTTP service that maps every haul onto the stretches of wire rope that bent under load, following the rope as it is trimmed and reversed. It reports the worst stretches, where to inspect next, and how a trim or a reversal would shift the wear.

## Running it
Build it with `stet build`. Each token setting is a list of `name:token` pairs, with commas between them. Use long random tokens.

    export FOREMAN_TOKENS=hemi:[REDACTED]
    export WINCH_TOKENS=yarder:[REDACTED]
    tmp/main

It listens on `HOST` and `PORT` (127.0.0.1:8080), and keeps its data in the folder `DATA` (data/). If it's reached by a host name, put that in `HOSTS`.

The first start on data from an earlier release replays each rope's hauls, which takes a few seconds for tens of thousands. That release can't open the data afterwards, so copy the folder first.

## An example
Install a 600 m rope, post a haul, fail a stretch, and ask what a trim and a reversal would do.

    foreman() { curl -H 'authorization: Bearer [REDACTED]' "127.0.0.1:8080$@"; }
    winch() { curl -H 'authorization: Bearer [REDACTED]' "127.0.0.1:8080$@"; }

    foreman /ropes --json '{"id": "main", "length_m": 600, "at": "2027-01-05T06:00:00+13:00",
      "pulleys": [{"name": "tower", "from_drum_m": 22, "diameter_mm": 500}],
      "wear_table": {"discard_at": 20000, "rows": [
        {"pulleys_up_to_mm": 600, "from_kn": 20, "wear": 1},
        {"pulleys_up_to_mm": 600, "from_kn": 120, "wear": 6}]}}'

    winch /ropes/main/hauls --json '{"started_at": "2027-01-05T07:30:00+13:00", "readings": [
      {"paid_out_m": 320, "tension_kn": 150}, {"paid_out_m": 290, "tension_kn": 80},
      {"paid_out_m": 30, "tension_kn": 60}]}'

    foreman /ropes/main/inspections --json '{"from_m": 4, "to_m": 6, "verdict": "failed"}'
    foreman '/ropes/main/worst?count=2'
    foreman '/ropes/main/what-if?trim_working_m=10&reversed=true&count=1'
    foreman /ropes/main/cuts --json '{"end": "working", "length_m": 10}'
    foreman /ropes/main/reversals --json '{}'
    foreman /ropes/main/wear

The haul puts 6 points on the rope from 268 m to 298 m, and 1 point from 8 m to 268 m. After the cut and the reversal, the 6 points are at 302 m to 332 m.

## Measurements
- Lengths are in metres, to 0.1 m, and wear is kept for each 0.1 m. `paid_out_m` and tensions may have three places.
- `from_m` and `to_m` are measured from the **working end**, the one away from the drum, as the rope is now.
- `marks` are measured from end `a` of the new rope, which began as the working end. A piece's mark never changes.
- `paid_out_m` is the rope between the drum and the working end. A pulley's `from_drum_m` is measured along the rope. To count bending at the drum itself, list it as a pulley at 0.
- Each time that a piece passes a pulley, either way, it gains the highest `wear` of the rows that apply. A row applies to pulleys of up to `pulleys_up_to_mm`, at tensions of `from_kn` or more. Below every row, the rope is slack and gains nothing. A piece is worn out at `discard_at`.
- A piece's *true wear* is what it would have if everything had been posted in order of time. Reports show more than that only where a late entry moved a haul off the piece, since wear never goes down.
- `since_inspection` is the true wear from the hauls that started at or after the piece's latest inspection, in whatever order things were posted.

## Routes
Every route but `GET /healthz` needs a token. A winch may read, and post hauls. A foreman may do everything.

| POST | Body |
|-|-|
| `/ropes` | `id`, `length_m`, `pulleys` and `wear_table` |
| `/ropes/ID/hauls` | `started_at`, and `readings` in order, each with `paid_out_m` and `tension_kn` |
| `/ropes/ID/layouts` | `pulleys`, which replace the last ones |
| `/ropes/ID/wear-tables` | `rows` and `discard_at`, for hauls from then on |
| `/ropes/ID/cuts` | `end` (`working` or `drum`) and `length_m` |
| `/ropes/ID/reversals` | `{}` |
| `/ropes/ID/inspections` | `from_m`, `to_m`, `verdict` (`passed` or `failed`), and a `note` if wanted |

Hauls may be posted late and in any order, and sending one again is harmless. Each of the foreman's bodies may have `at`, the time that the work was done. **To retry one of those safely, send the same `at` or the same `idempotency-key` header,** or the rope is cut or reversed twice.

| GET | Reply |
|-|-|
| `/ropes` | Each rope's original, remaining and removed lengths |
| `/ropes/ID` | Those, and its flagged stretches, offcuts, pulleys and wear table |
| `/ropes/ID/log` | The foreman's entries, oldest first |
| `/ropes/ID/wear` | The whole rope, in stretches of equal wear |
| `/ropes/ID/worst` | Sections that failed inspection, and then those with the highest peak wear |
| `/ropes/ID/next-inspections` | Sections with the most wear since they were last inspected |
| `/ropes/ID/what-if` | The rope `as_is`, and `changed` by `trim_working_m`, `trim_drum_m` and `reversed=true` |

The last three take `section_m` (10) and `count` (5). The last four also list every `flagged` stretch on the rope. If a list has `next`, pass that as `?from=` for its next page.

A what-if replays the latest `hauls` (20) over today's pulleys. For each rope, `worst` is where today's wear would lie, `busiest` is where new wear would fall, and `hauls_left` is how many more such hauls it would take, on average, before a piece passed `discard_at`. Hauls that the rope is too short for are left out, and counted in `hauls_out_of_reach`.

A refusal is JSON with an `error` code and a `message`.

## What's proved, and what's tested
**Proved, for every route:** no change lowers a piece's wear, clears a flag, brings back rope that was cut off, or edits or removes a saved haul or entry.

**Proved, of the functions that the routes call:**
- Remaining and removed lengths add up exactly to the original.
- A cut or a reversal leaves each piece's wear and flag as they were, and shifts its distance from the working end by just the right amount.
- Given the setup that it was made under, a haul wears just the pieces that passed a pulley, by what the table says. A heavier load or a smaller pulley never costs less.
- Given which pieces were inspected after it, a haul adds its full wear to every piece that it bent, but adds to `since_inspection` only on the others.
- Given what the later hauls were first counted as, a late entry swaps that for what they really did, in each piece's true wear and `since_inspection`. The piece then shows the greater of its true wear and what it showed before.
- A failed inspection flags just its own pieces, and the `flagged` list covers just the flagged pieces that are still on the rope.
- Given the wear from the replayed hauls, `hauls_left` never promises too many, and is 0 while the rope has a failed or worn-out piece.

**Only tested:**
- That the routes put those functions together rightly, including finding the setup that was in force for a late haul, the inspections that came after it, and the hauls that came after a late entry. So it's only tested that true wear and `since_inspection` don't depend on the order of posting. They're compared after every post with a model rope that's wound one piece at a time, in order of time.
- That an earlier release's data opens, and that the replay finds its true wear (test/upgrade.py).
- The figures and the order in the reports, and the rest of a what-if.
- That an acknowledged haul survives crashes and disk faults, and counts once. Retries, and callers who post at the same time.
- Who may call each route, and the largest sizes (test/largest.py).
