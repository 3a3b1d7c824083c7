# Wear along a logging rope

An HTTP service that maps every haul onto the stretches of wire rope that bent under load, following the rope as it is trimmed and reversed. It reports each rope's condition, the worst stretches, where to inspect next, how a trim or a reversal would shift the wear, and which trim is best.

## Running it
Build it with `stet build`. Each token setting is a list of `name:token` pairs, with commas between them. Use long random tokens.

    export FOREMAN_TOKENS=hemi:[REDACTED]
    export WINCH_TOKENS=yarder:[REDACTED]
    tmp/main

It listens on `HOST` and `PORT` (127.0.0.1:8080), and keeps its data in the folder `DATA` (data/). If it's reached by a host name, put that in `HOSTS`.

The first start on data from a release that didn't keep true wear replays each rope's hauls, which takes about 10 seconds for 30,000 on the longest rope. That release can't open the data afterwards, so copy the folder first. Nor can a release from before refits open data that has one, or a release that counted every sway open data that has a newer haul.

## An example
Install a 600 m rope, post a haul, fail a stretch, find the best trim, and enter it.

    foreman() { curl -H 'authorization: Bearer [REDACTED]' "127.0.0.1:8080$@"; }
    winch() { curl -H 'authorization: Bearer [REDACTED]' "127.0.0.1:8080$@"; }

    foreman /ropes --json '{"id": "main", "length_m": 600, "at": "2027-01-05T06:00:00+13:00",
      "pulleys": [{"name": "tower", "from_drum_m": 22, "diameter_mm": 500}],
      "wear_table": {"discard_at": 20000, "rows": [
        {"pulleys_up_to_mm": 600, "from_kn": 20, "wear": 1},
        {"pulleys_up_to_mm": 600, "from_kn": 120, "wear": 6}]}}'

    winch /ropes/main/hauls --json '{"started_at": "2027-01-05T07:30:00+13:00", "readings": [
      {"paid_out_m": 320, "tension_kn": 150}, {"paid_out_m": 290, "tension_kn": 80},
      {"paid_out_m": 30, "tension_kn": 60}]}'

    foreman /ropes/main/inspections --json '{"from_m": 4, "to_m": 6, "verdict": "failed"}'
    winch /ropes
    foreman '/ropes/main/worst?count=2'
    foreman '/ropes/main/trim-plans?keep_m=400&want_hauls=3000'
    foreman '/ropes/main/what-if?trim_working_m=6&reversed=true&count=1'
    foreman /ropes/main/refits --json '{"trim_working_m": 6, "reversed": true}'
    # Now set the winch's counter again, before the next haul.
    foreman /ropes/main/wear

The haul puts 6 points on the rope from 268 m to 298 m, and 1 point from 8 m to 268 m. The failed stretch makes the rope's `condition` `stop`, and `hauls_left` 0. The least cut is 6 m from the working end, which gives 3,332 hauls, or 3,333 if the rope is reversed too. After that refit, the rope has no flag and is `good`, and the 6 points are at 302 m to 332 m. The winch's counter has to be set again then, since it doesn't know that the rope has changed, and new wear is placed by what it reads.

## Measurements
- Lengths are in metres, to 0.1 m, and wear is kept for each 0.1 m. A table's `from_kn` may have three places.
- A reading's `paid_out_m` and `tension_kn` may have any number of places, or an exponent. Each is rounded to the nearest thousandth, and a tie may go either way. A length from -1 m to 0 is then taken as 0, and one below that gets 400. Repeats are compared after that.
- A winch that's holding still wears nothing. A haul's first reading counts, and so does each that's 0.1 m or more from the last one that counted. Any other is taken to be at that one's length, with its own tension. Rounding to 0.1 m comes afterwards. Those lengths decide the wear, the forecasts and whether the rope is long enough, but not whether a haul is a repeat. **So a real movement of less than 0.1 m is missed, and a sway of 0.1 m or more counts as wear.**
- In a haul that was saved by a release without that rule, every reading still counts, even in a forecast or after a late entry.
- `from_m` and `to_m` are measured from the **working end**, the one away from the drum, as the rope is now.
- `marks` are measured from end `a` of the new rope, which began as the working end. A piece's mark never changes.
- `paid_out_m` is the rope between the drum and the working end. A pulley's `from_drum_m` is measured along the rope. To count bending at the drum itself, list it as a pulley at 0.
- Each time that a piece passes a pulley, either way, it gains the highest `wear` of the rows that apply. A row applies to pulleys of up to `pulleys_up_to_mm`, at tensions of `from_kn` or more. Below every row, the rope is slack and gains nothing. A piece is worn out at `discard_at`.
- A piece's *true wear* is what it would have if everything had been posted in order of time. Reports show more than that only where a late entry moved a haul off the piece, since wear never goes down.
- `since_inspection` is the true wear from the hauls that started at or after the piece's latest inspection, in whatever order things were posted.

## Routes
Every route but `GET /healthz` needs a token. A winch may read, and post hauls. A foreman may do everything.

| POST | Body |
|-|-|
| `/ropes` | `id`, `length_m`, `pulleys` and `wear_table` |
| `/ropes/ID/hauls` | `started_at`, and `readings` in order, each with `paid_out_m` and `tension_kn` |
| `/ropes/ID/layouts` | `pulleys`, which replace the last ones |
| `/ropes/ID/wear-tables` | `rows` and `discard_at`, for hauls from then on |
| `/ropes/ID/cuts` | `end` (`working` or `drum`) and `length_m` |
| `/ropes/ID/reversals` | `{}` |
| `/ropes/ID/refits` | `trim_working_m` (0), `trim_drum_m` (0) and `reversed` (false) |
| `/ropes/ID/inspections` | `from_m`, `to_m`, `verdict` (`passed` or `failed`), and a `note` if wanted |

A refit trims the ends as they are, and then reverses. It's one entry, and each trim above 0 makes an offcut, the working end's first. **Enter work that was done together as one refit.** If separate cuts and a reversal are posted late, the later hauls are counted again after each, and the rope keeps wear for a way that it never lay. A refit that does nothing gets 400, and one that leaves no rope gets 409 `nothing_left`.

**Set the winch's counter again after any cut, reversal or refit,** so that it reads the rope between the drum and the working end as it is now. The service places new wear by that reading, and can't tell if it's wrong. After a 10 m cut of the working end, a counter that's left alone reads 10 m too much, so all new wear is 10 m out, for good. A reversal, or a cut at the drum, loses the counter's zero too, since the rope is taken off and wound on again.

**A rope takes no haul from before its `at`,** which is the time of the post if it's left out. So register one that's already at work with the time that it was installed.

Hauls may be posted late and in any order, and sending one again is harmless. Each of the foreman's bodies may have `at`, the time that the work was done. **To retry one of those safely, send the same `at` or the same `idempotency-key` header,** or the rope is cut or reversed twice. Keys never expire, so make a new random one for each entry.

| GET | Reply |
|-|-|
| `/ropes` | Each rope's original, remaining and removed lengths, and its `peak_wear`, `used_percent` and `condition` |
| `/ropes/ID` | Those, and its flagged stretches, offcuts, pulleys and wear table |
| `/ropes/ID/log` | The foreman's entries, oldest first |
| `/ropes/ID/wear` | The whole rope, in stretches of equal wear |
| `/ropes/ID/worst` | Sections that failed inspection, and then those with the highest peak wear |
| `/ropes/ID/next-inspections` | Sections with the most wear since they were last inspected |
| `/ropes/ID/what-if` | The rope `as_is`, and `changed` by `trim_working_m`, `trim_drum_m` and `reversed=true` |
| `/ropes/ID/trim-plans` | The best trims, with and without a reversal |

`worst`, `next-inspections` and `what-if` take `section_m` (10) and `count` (5). The last five list every `flagged` stretch on the rope. If a list has `next`, pass that as `?from=` for its next page.

A what-if replays the latest `hauls` (20) over today's pulleys. For each rope, `worst` is where today's wear would lie, `busiest` is where new wear would fall, and `hauls_left` is how many more such hauls it would take, on average, before a piece passed `discard_at`. Hauls that the rope is too short for are left out, and counted in `hauls_out_of_reach`. But `changed.hauls_left` is 0 if the trim puts a haul out of reach that the rope can reach as it is. One that's already out of reach makes neither figure 0.

A refusal is JSON with an `error` code and a `message`. Every route under `/ropes` refuses a name that it doesn't take, in a body or a query, with 400 `unknown_name` and the first such name in `field`. A post takes no query.

## A rope's condition
`GET /ropes` and `GET /ropes/ID` give three fields for each rope, as it is when you ask. Replies to posts don't have them.
- `peak_wear` is the highest wear on the wear map. Offcuts don't count.
- `used_percent` is that as a percentage of `discard_at` in the rope's latest table. It's rounded down, and may be over 100.
- `condition` is the word that the driver goes by.

| `condition` | Meaning | When |
|-|-|-|
| `good` | Haul on | Under 80 percent, with no failed stretch |
| `watch` | Plan a trim soon | From 80 to 99 percent, with no failed stretch |
| `stop` | Fetch the foreman first | From 100 percent, or while a stretch that failed inspection is on the rope |

**Go by the word, since a rope with a failed stretch says `stop` even at 0 percent.** `GET /ropes/ID` lists those stretches in `flagged`, and only cutting them off clears it. A cut, a refit or a new table can bring the percentage down.

The word is only advice. A haul on a rope that says `stop` is still recorded.

## Finding the best trim
`trim-plans` takes these, and changes nothing.

| Name | If left out | Meaning |
|-|-|-|
| `hauls` | 20 | How many of the latest hauls to replay, up to 50 |
| `step_m` | 1 | Each trim is a whole multiple of this, or 0. From 0.1 to 10,000 |
| `keep_m` | 0 | The least rope that must remain, up to 10,000 |
| `want_hauls` | 1 | How many more hauls are needed, up to 1,000,000,000 |

A *plan* is a `trim_working_m`, a `trim_drum_m` and `reversed`, and doing nothing is a plan too. Its `hauls_left` is what-if's `changed.hauls_left`. It *counts* if that isn't 0, and it leaves some rope and at least `keep_m`.

The reply has `hauls_replayed`, and the rope's `hauls_left`, `hauls_out_of_reach` and `flagged` as it is. `unreversed` and `reversed` each hold two plans that count, with their `remaining_m` and `hauls_left`. Where there's no such plan, it's null.
- `least_cut` removes the least rope among those that give at least `want_hauls`. Ties go to more hauls.
- `most_hauls` gives the most hauls, whatever `want_hauls` is. Ties go to less rope removed.

Any tie that's left goes to the smaller `trim_working_m`. If the remaining rope is over 2,000 steps long, the reply is 409 `step_too_small`, with the smallest step that would do. The largest request takes about 0.3 seconds.

If `want_hauls` is over 1, and the replayed hauls that the rope can reach wear nothing, or there are none, the reply is 409 `nothing_to_go_by`. Try more `hauls`, or leave out `want_hauls`. Any other refusal comes first. **A `hauls_left` of null means that there's no telling,** and not that the rope will last.

**`most_hauls` will give up any length of rope for one more haul,** down to `keep_m` or the longest replayed haul. So set `keep_m` to what the drum's wraps and the next setting need.

## If a cut, reversal or refit is out of order
It gets 409 `out_of_order` if the log has a later entry. **Don't just leave out `at`,** or a flag can go with the offcut, and the rope say `good` with the failed stretch still on it.
1. Post the work again, with the last entry's time as its `at`. The message gives that time. Name the ends as they were then, by the log: if it has a reversal since the work, they've changed places.
2. If failed inspections are dated after the `at` that was refused, the message says how many, and `/ropes/ID/log` lists them. Fail those stretches again afterwards, without `at`, measured as the rope now lies.

**The hauls and inspections in between stay on the rope as it was before the work.** So their wear and flags may be on the wrong pieces, for good. To avoid that, write up the work before any later entry.

## If an inspection is refused
A refused inspection flags nothing, so don't leave it there.

| 409 | Why | What to do |
|-|-|-|
| `already_entered` | The log has the same contents with the same `at` | If it really is new work, such as failing 0 m to 5 m again after a reversal, give it a later `at` |
| `out_of_order` | The log has a later entry | Post the inspection again without `at`, measured as the rope now lies |
| `too_late` | The hauls since then have over 200,000 steps between readings. That's about 55 hours of hauling at one reading a second, and 5.5 hours at ten | Post a failed inspection again without `at`. If it had none, check the clocks |

An inspection that's posted again without `at` counts as made now, so `next-inspections` takes it to have seen the hauls in between.

## Clocks
An entry without `at` takes the server's time, or the last entry's if that's later. If the rope already has a haul that started at or after then, some clock is wrong, and the entry gets 409 `clock_behind` with the latest haul's start. Check the winch's clock and the server's. Then send the entry again once the server's has passed that start, or give it an `at` that's after the hauls that came before the work. A failed inspection is never refused for this.

**Clocks are otherwise trusted,** though a time that's over 5 minutes ahead of the server's gets 409 `in_future`. A wrong `at` or `started_at`, or a wrong server clock when the hauls are posted later, can put a haul on the wrong side of an entry, with no warning. The haul then wears the wrong pieces, or goes by the wrong pulleys or table, for good. Or it counts as inspected when it wasn't, and `next-inspections` misses it.

## What's proved, and what's tested
The proofs take the posted times and figures as right, and trust the store to keep what it's given. They don't rule out a panic, which fails its request and saves nothing. An *entry* is one of the foreman's posts, and a *piece* is 0.1 m of rope.

**Proved for every route, and also checked at each change** (src/state.stet):
- No change lowers a piece's wear, clears a flag, brings back rope that was cut off, or edits or removes a saved haul or entry.
- An offcut always keeps the same pieces. Its wear can still rise, if something from before the cut is posted late.
- A rope starts whole and unworn. Only an entry in its own log cuts, reverses or flags it, and only a foreman makes an entry.
- Only a rope's own hauls and entries add to its wear. An entry never raises a piece's wear above its true wear.

**Proved for every route, but not checked as the server runs** (src/agreement.stet):
- A rope's length, working end, pulleys and table are what the entries in its log make them, taken in order.
- A piece is flagged just if a failed inspection covered it, as the rope lay then.
- A piece's true wear is the sum of what each saved haul did to it, under the rope, pulleys and table in force when that haul started. So wear stays with its piece. Its `since_inspection` is the part from the hauls that no later inspection saw.
- Those two figures don't depend on the order of posting. The wear that reports show does: it's never less than the true wear, but a late entry can leave it higher.

**Proved, of the functions that the routes call.** Hauls and entries:
- Remaining and removed lengths add up exactly to the original.
- A cut, a reversal or a refit shifts each piece's distance from the working end by just the right amount.
- A haul wears just the pieces that passed a pulley, by what the table says, once its sway is left out and its lengths are rounded to 0.1 m. A heavier load or a smaller pulley never costs less.
- A new haul that stays less than 0.1 m from its first reading adds no wear. One whose every step is 0, or at least 0.1 m, wears as if every reading counted.
- A haul adds its full wear to every piece that it bent, and one that's sent again changes nothing.
- An entry is refused as a repeat just if it gives an `at`, and the log has one with that time and the same contents.
- An entry without `at` changes no piece's wear. It gets `clock_behind` just if it isn't a failed inspection, and a saved haul of that rope started at or after the time that it would take.
- A refit that's accepted makes one entry, and its offcuts in order. Each piece is left with the greater of the wear that it showed and its true wear under the whole refit. One without `at` leaves the length, wear and flags that a what-if describes.
- A well-formed rope, entry or haul is refused just for the reasons on this page and in NOTES.md, apart from the server's limits on time, memory and disk.

Reports:
- Each `flagged` list covers just the flagged pieces that are still on the rope, and the wear map gives every piece its own wear.
- A rope's `peak_wear` is the highest wear on its wear map, and `used_percent` is that as a percentage of `discard_at`, rounded down.
- A rope says `stop` just if a piece that's still on it is worn out or has failed, and `good` just if none has failed or reached 80 percent.
- Every piece is in a section, whose figures are those of its pieces.
- `worst` ranks every section that has wear or a flag, with the failed ones first and then by peak wear. `next-inspections` ranks every section in which a piece that hasn't failed has wear since its last inspection, with the most first. Each shows the first `count`.

What-ifs and trim plans:
- A what-if trims the ends that it names, and then reverses. Its `worst` is ranked as above.
- `hauls_left` is 0 while the rope has a failed or worn-out piece, or if the trim puts a replayed haul out of reach.
- Otherwise it's the most hauls that would take no piece past `discard_at`, if each did the average wear of the replayed hauls that are in reach. **So it's a forecast, and real hauls can wear the rope out sooner.** It's null if those hauls wear nothing, or none is in reach, even on a rope that's nearly worn out.
- A suggested plan keeps no failed or worn-out rope. It leaves enough for `keep_m`, and for each replayed haul that the rope can reach now.
- A suggested plan has the `hauls_left` that a what-if gives it. No plan that counts beats it, ties included, and a null plan means that there's none.
- Trim plans are refused for their step just if the rope is over 2,000 steps long. Otherwise they're refused just if `want_hauls` is over 1 and no replayed haul in reach wears the rope.
- If `want_hauls` is over 1, no suggested plan has a `hauls_left` of null, and each `least_cut` gives at least that many.

**Only tested:**
- That each route hands those functions what was sent, and replies with what they return. Which code a refusal has.
- That a reading is rounded to the nearest thousandth, and a length just below 0 is taken as 0.
- The time and the count that `out_of_order` gives, and that following its steps flags each failed stretch.
- That reports go by the rope's latest pulleys and table, so that the list and a rope's own reply give the same three fields. That what-ifs and trim plans replay its latest hauls.
- A what-if's `busiest` list, the order of sections that tie, the list of offcuts, the pages of a list, and that the wear map joins neighbours of equal wear.
- That an acknowledged haul survives crashes and simulated disk faults. That a refused request changes nothing and leaves its key unused, and that a crash never saves part of a refit. Retries by `idempotency-key`, and callers who post at the same time.
- That unknown query names are refused, which token has which role, who may read, and the largest sizes and their speed (test/largest.py).

**The proofs cover less of an earlier release's data.** They show that each change keeps a rope in step with its log. That old data opens, starts out in step, and has its hauls read as ones in which every reading counts, is only tested. If a rope was saved without its true wear, the service works that out once from the log, which may raise its wear. Until then, its figures may be too high, but never too low. That it's worked out correctly is only tested, as is a late entry that sets that work off. The tests include faults during the first start, and a rope whose result can't be saved: it's served, takes posts, counts no haul twice, and is put right at the next start.

The logbook is also compared, after every post, with a model rope that's wound one piece at a time. That checks the terms in which the claims are written (src/history.stet). The trim search is compared with asking what-if about every plan, on small ropes.
