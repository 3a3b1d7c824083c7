# Wear along a logging rope

A logging crew pulls trees uphill on a long wire rope, which wears where it bends over a pulley under load. This HTTP service keeps count of that wear on every 0.1 m of the rope, and follows the rope as it's cut and turned end for end. It tells the winch driver whether to haul on, and it tells the foreman where to inspect and which trim will make the rope last.

Two kinds of caller post to it:
- The winch posts each **haul**, which is one pull. A haul is a list of **readings**, and each reading gives the length of rope that's paid out and its tension.
- The foreman posts each **entry** in a rope's log. An entry installs the rope, or records a cut, a reversal, an inspection, a new layout of pulleys or a new wear table. A **refit** is one entry for trims and a reversal that were done together.

The crew's own **wear table** says how many points each bend costs, and at how many points the rope is worn out. The service counts points for each **piece**, which is 0.1 m of rope. A stretch that fails an inspection is **flagged** until it's cut off.

## Running it
These commands build the service and start it. Each token setting is a list of `name:token` pairs, with commas between them. Use long random tokens of your own for real work.

    stet build
    export FOREMAN_TOKENS=hemi:[REDACTED]
    export WINCH_TOKENS=yarder:[REDACTED]
    tmp/main

It listens on `HOST` and `PORT` (127.0.0.1:8080), and keeps its data in the folder `DATA` (data/). If it's reached by a host name, put that name in `HOSTS`.

**Back up the data folder.** It's the only record of each rope's wear and flags, and a file that's cut short after a crash can open as if it were whole. Stop the service, copy the whole folder, and keep the copy on another machine.

## A day's work
Run these commands in a second terminal. They install a 600 m rope, post a haul, fail a stretch, find the best trim, and enter it.

    foreman() { curl -w '\n' -H 'authorization: Bearer [REDACTED]' "127.0.0.1:8080$@"; }
    winch() { curl -w '\n' -H 'authorization: Bearer [REDACTED]' "127.0.0.1:8080$@"; }

    foreman /ropes --json '{"id": "main", "length_m": 600, "at": "2027-01-05T06:00:00+13:00",
      "pulleys": [{"name": "tower", "from_drum_m": 22, "diameter_mm": 500}],
      "wear_table": {"discard_at": 20000, "rows": [
        {"pulleys_up_to_mm": 600, "from_kn": 20, "wear": 1},
        {"pulleys_up_to_mm": 600, "from_kn": 120, "wear": 6}]}}'

    winch /ropes/main/hauls --json '{"started_at": "2027-01-05T07:30:00+13:00", "readings": [
      {"paid_out_m": 320, "tension_kn": 150}, {"paid_out_m": 290, "tension_kn": 80},
      {"paid_out_m": 30, "tension_kn": 60}]}'

    foreman /ropes/main/inspections --json '{"from_m": 4, "to_m": 6, "verdict": "failed"}'
    winch /ropes
    foreman '/ropes/main/worst?count=2'
    foreman '/ropes/main/trim-plans?keep_m=400&want_hauls=3000'
    foreman '/ropes/main/what-if?trim_working_m=6&reversed=true&count=1'
    foreman /ropes/main/refits --json '{"trim_working_m": 6, "reversed": true}'
    # Now set the winch's counter again, before the next haul.
    foreman /ropes/main/wear

Places are measured from the **working end**, which is the one away from the drum. The haul puts 6 points on the rope from 268 m to 298 m, and 1 point from 8 m to 268 m. The failed stretch makes the rope's `condition` `stop`, and `hauls_left` 0. The least cut is 6 m from the working end, which gives 3,332 more hauls, or 3,333 if the rope is reversed too. After that refit, the rope has no flag and is `good`, and the 6 points are at 302 m to 332 m. The winch's counter has to be set again then, since it doesn't know that the rope has changed.

## Posting hauls and entries
Every route but `GET /healthz` needs a token. A winch may read, and post hauls. A foreman may do everything.

| POST | Body |
|-|-|
| `/ropes` | `id`, `length_m`, `pulleys` and `wear_table` |
| `/ropes/ID/hauls` | `started_at`, and `readings` in order, each with `paid_out_m` and `tension_kn` |
| `/ropes/ID/layouts` | `pulleys`, which replace the last ones |
| `/ropes/ID/wear-tables` | `rows` and `discard_at`, for hauls from then on |
| `/ropes/ID/cuts` | `end` (`working` or `drum`) and `length_m` |
| `/ropes/ID/reversals` | `{}` |
| `/ropes/ID/refits` | `trim_working_m` (0), `trim_drum_m` (0) and `reversed` (false) |
| `/ropes/ID/inspections` | `from_m`, `to_m`, `verdict` (`passed` or `failed`), and a `note` if wanted |

Hauls may be posted late and in any order, and sending one again is harmless. Each entry may have `at`, the time that the work was done. **To retry an entry safely, send the same `at` or the same `idempotency-key` header,** or the rope is cut or reversed twice. Keys never expire, so make a new random one for each entry.

**A rope takes no haul from before its `at`,** which is the time of the post if it's left out. So register one that's already at work with the time that it was installed.

A refit trims the ends as they are, and then reverses. Each trim above 0 makes an offcut, the working end's first. **Enter work that was done together as one refit.** If separate cuts and a reversal are posted late, the later hauls are counted again after each, and the rope keeps wear for a way that it never lay. A refit that does nothing gets 400, and one that leaves no rope gets 409 `nothing_left`.

**Set the winch's counter again after any cut, reversal or refit,** so that it reads the rope between the drum and the working end as it is now. The service places new wear by that reading, and can't tell if it's wrong. After a 10 m cut of the working end, a counter that's left alone reads 10 m too much, so all new wear is 10 m out, for good. A reversal, or a cut at the drum, loses the counter's zero too, since the rope is taken off and wound on again.

A refusal is JSON with an `error` code and a `message`. Every route under `/ropes` refuses a name that it doesn't take, in a body or a query, with 400 `unknown_name` and the first such name in `field`. A post takes no query.

## Reading the reports
| GET | Reply |
|-|-|
| `/ropes` | Each rope's original, remaining and removed lengths, and its `peak_wear`, `used_percent` and `condition` |
| `/ropes/ID` | Those, and its flagged stretches, offcuts, pulleys and wear table |
| `/ropes/ID/log` | The foreman's entries, oldest first |
| `/ropes/ID/wear` | The wear map, which is the whole rope in stretches of equal wear |
| `/ropes/ID/worst` | Sections that failed inspection, and then those with any wear, by their peak |
| `/ropes/ID/next-inspections` | Sections with wear since they were last inspected, the most first. Failed pieces don't count |
| `/ropes/ID/what-if` | The rope `as_is`, and `changed` by `trim_working_m`, `trim_drum_m` and then `reversed=true` |
| `/ropes/ID/trim-plans` | The best trims, with and without a reversal |

`worst`, `next-inspections` and `what-if` divide the rope into sections of `section_m` (10), and show the first `count` (5). The last five reports in the table list every `flagged` stretch on the rope. If a list has `next`, pass that as `?from=` for its next page.

### A rope's condition
`GET /ropes` and `GET /ropes/ID` give three fields for each rope, as it is when you ask. Replies to posts don't have them.
- `peak_wear` is the highest wear on the wear map. Offcuts don't count.
- `used_percent` is that as a percentage of `discard_at` in the rope's latest table. It's rounded down, and may be over 100.
- `condition` is the word that the driver goes by.

| `condition` | Meaning | When |
|-|-|-|
| `good` | Haul on | Under 80 percent, with no failed stretch |
| `watch` | Plan a trim soon | From 80 to 99 percent, with no failed stretch |
| `stop` | Fetch the foreman first | From 100 percent, or while a stretch that failed inspection is on the rope |

**Go by the word, since a rope with a failed stretch says `stop` even at 0 percent.** `GET /ropes/ID` lists those stretches in `flagged`, and only cutting them off clears it. A cut, a refit or a new table can bring the percentage down. The word is only advice, so a haul on a rope that says `stop` is still recorded.

### Asking what if
A what-if supposes that the crew goes on as it has been. It **replays** the latest `hauls` (20), which means that it works out the wear that they would add if they were made again over today's pulleys. It changes nothing. For each of its two ropes:
- `worst` is where today's wear would lie, and `busiest` is where new wear would fall.
- `hauls_left` is how many more such hauls the rope could take, on average, before a piece passed `discard_at`. **It's a forecast, and real hauls can wear the rope out sooner.** It's 0 while the rope has a failed or worn-out piece.
- `hauls_out_of_reach` counts the hauls that the rope is too short for, which are left out. If the trim puts a haul out of reach, `changed.hauls_left` is 0. One that's already out of reach makes neither figure 0.

**A `hauls_left` of null means that there's no telling,** because no replayed haul in reach wears the rope. It doesn't mean that the rope will last.

### Finding the best trim
`trim-plans` takes these, and changes nothing.

| Name | If left out | Meaning |
|-|-|-|
| `hauls` | 20 | How many of the latest hauls to replay, up to 50 |
| `step_m` | 1 | Each trim is a whole multiple of this, or 0. From 0.1 to 10,000 |
| `keep_m` | 0 | The least rope that must remain, up to 10,000 |
| `want_hauls` | 1 | How many more hauls are needed, up to 1,000,000,000 |

A **plan** is a `trim_working_m`, a `trim_drum_m` and `reversed`, and doing nothing is a plan too. Its `hauls_left` is a what-if's `changed.hauls_left`. It **counts** if that isn't 0, and it leaves some rope and at least `keep_m`.

The reply has `hauls_replayed`, and the rope's `hauls_left`, `hauls_out_of_reach` and `flagged` as it is. `unreversed` and `reversed` each hold two plans that count, with their `remaining_m` and `hauls_left`. Where there's no such plan, it's null.
- `least_cut` removes the least rope among those that give at least `want_hauls`. Ties go to more hauls.
- `most_hauls` gives the most hauls, whatever `want_hauls` is. Ties go to less rope removed.

Any tie that's left goes to the smaller `trim_working_m`.

**Set `keep_m` to what the drum's wraps and the next setting need.** Without it, both `least_cut` and `most_hauls` can leave just enough rope for the longest replayed haul, and so none on the drum. `most_hauls` will give up any length of rope for one more haul.

If the remaining rope is over 2,000 steps long, the reply is 409 `step_too_small`, with the smallest step that would do. If `want_hauls` is over 1, and no replayed haul in reach wears the rope, the reply is 409 `nothing_to_go_by`, though any other refusal comes first. Then try more `hauls`, or leave out `want_hauls`. The largest request takes about 0.3 seconds.

## How wear is measured
- Lengths are in metres, to 0.1 m. A table's `from_kn` may have three places.
- `from_m` and `to_m` are measured from the working end, as the rope is now. `marks` are measured from end `a` of the new rope, which began as the working end, so a piece's mark never changes.
- `paid_out_m` is the rope between the drum and the working end. A pulley's `from_drum_m` is measured along the rope. To count bending at the drum itself, list it as a pulley at 0.
- Each time that a piece passes a pulley, either way, it gains the highest `wear` of the rows that apply. A row applies to pulleys of up to `pulleys_up_to_mm`, at tensions of `from_kn` or more. Below every row, the rope is slack and gains nothing. A piece is worn out at `discard_at`.
- A reading's `paid_out_m` and `tension_kn` may have any number of places, or an exponent. Each is rounded to the nearest thousandth, and a tie may go either way. A length from -1 m to 0 is then taken as 0, and one below that gets 400. Repeats are compared after that.
- The counter of a winch that's holding still flickers a little. That's called **sway**, and it's left out. A haul's first reading counts, and so does each that's 0.1 m or more from the last one that counted. Any other is taken to be at that one's length, with its own tension. Rounding to 0.1 m comes afterwards. Those lengths decide the wear, the forecasts and whether the rope is long enough, but not whether a haul is a repeat. **So a real movement of less than 0.1 m is missed, and a sway of 0.1 m or more counts as wear.**
- A piece's **true wear** is what it would have if everything had been posted in order of time. Reports show more than that only where a late entry moved a haul off the piece, since wear never goes down.
- `since_inspection` is the true wear from the hauls that started at or after the piece's latest inspection, in whatever order things were posted.

## When an entry is refused
### A cut, reversal or refit is out of order
It gets 409 `out_of_order` if the log has a later entry. **Don't just leave out `at`,** or a flag can go with the offcut, and the rope say `good` with the failed stretch still on it.
1. Post the work again, with the last entry's time as its `at`. The message gives that time. Name the ends as they were then, by the log: if it has a reversal since the work, they've changed places.
2. If failed inspections are dated after the `at` that was refused, the message says how many, and `/ropes/ID/log` lists them. Fail those stretches again afterwards, without `at`, measured as the rope now lies.

**The hauls and inspections in between stay on the rope as it was before the work.** So their wear and flags may be on the wrong pieces, for good. To avoid that, write up the work before any later entry.

### An inspection is refused
A refused inspection flags nothing, so don't leave it there.

| 409 | Why | What to do |
|-|-|-|
| `already_entered` | The log has the same contents with the same `at` | If it really is new work, such as failing 0 m to 5 m again after a reversal, give it a later `at` |
| `out_of_order` | The log has a later entry | Post the inspection again without `at`, measured as the rope now lies |
| `too_late` | The hauls since then have over 200,000 steps between readings. That's about 55 hours of hauling at one reading a second, and 5.5 hours at ten | Post a failed inspection again without `at`. If it had none, check the clocks |

An inspection that's posted again without `at` counts as made now, so `next-inspections` takes it to have seen the hauls in between.

### A clock is wrong
An entry without `at` takes the server's time, or the last entry's if that's later. If the rope already has a haul that started at or after then, some clock is wrong, and the entry gets 409 `clock_behind` with the latest haul's start. Check the winch's clock and the server's. Then send the entry again once the server's has passed that start, or give it an `at` that's after the hauls that came before the work. A failed inspection is never refused for this.

**Clocks are otherwise trusted,** though a time that's over 5 minutes ahead of the server's gets 409 `in_future`. A wrong `at` or `started_at`, or a wrong server clock when the hauls are posted later, can put a haul on the wrong side of an entry, with no warning. The haul then wears the wrong pieces, or goes by the wrong pulleys or table, for good. Or it counts as inspected when it wasn't, and `next-inspections` misses it.

## Upgrading from an earlier release
Back up the data folder first, since an earlier release may not open it afterwards.
- **A release that didn't keep true wear** can't open the data once this one has started on it. That first start rebuilds each rope's true wear from its log, which takes about 10 seconds for 30,000 hauls on the longest rope. It corrects `since_inspection`, and may raise wear but never lowers it. If it can't be saved, as on a full disk, the service logs that and tries again at the next start. Until then, the rope's figures may be too high, but never too low.
- **A release from before refits** can't open data that has one.
- **A release that counted every sway** can't open data that has a newer haul. In the hauls that it saved, every reading still counts, even in a forecast or after a late entry.

## What's proved, and what's only tested
`stet prove` checks the proofs, and `stet test --scripts` runs the tests. The proofs take the posted times and figures as right, and trust the store to keep what it's given. They don't rule out a panic, which fails its request and saves nothing. They also cover less of an earlier release's data, as the last point below says.

**These are proved for every route.** The first two are also checked at each change, as the server runs.
- Nothing lowers wear, clears a flag, brings back rope that was cut off, or alters a saved haul or entry. An offcut keeps its pieces, though a late post can add to their wear.
- A rope starts whole and unworn, and only its own hauls and entries add to its wear. Only a foreman's entry cuts, reverses or flags it, and an entry never raises wear above the true wear.
- A rope's length, working end, pulleys, table and flags are just what its log makes them.
- A piece's true wear is the sum of what each haul did to it, as the rope was rigged at the time. That and its `since_inspection` don't depend on the order of posting. The wear in reports does, since a late entry can leave it higher.

**These are proved of the functions that the routes call.**
- The remaining and removed lengths add up exactly, and a cut, reversal or refit moves each piece by just the right amount.
- A haul wears just the pieces that passed a pulley, by all that the table says, once its sway is left out and its lengths are rounded to 0.1 m. A heavier load or a smaller pulley never costs less, and a haul that's sent again changes nothing.
- A new haul that stays less than 0.1 m from its first reading adds no wear. One whose every step is 0, or at least 0.1 m, has nothing left out.
- An entry without `at` changes no wear. A refit makes one entry, and without `at` it leaves the length, wear and flags that a what-if describes.
- A well-formed haul or entry is refused just for the reasons on this page and in NOTES.md, apart from the server's limits on time, memory and disk.
- The wear map gives each piece its own wear, and each `flagged` list has just the flagged pieces. `peak_wear`, `used_percent` and `condition` are as described above, for the table that's used. `worst` and `next-inspections` rank every section that they should, by its own pieces' figures.
- `hauls_left` is as described above, for the hauls that are replayed. So it's an average, and may be null even on a rope that's nearly worn out.
- A suggested plan keeps no failed or worn-out rope, and leaves enough for `keep_m` and for each replayed haul that the rope can reach now. It has a what-if's `hauls_left`, no plan that counts beats it, and null means that there's none. The search is refused just for a step that's too small, or if more than one haul is wanted with no wear to go by.

**These are only tested.**
- Each route hands those functions what was sent, and replies with what they return. Each refusal has the right code.
- A reading is rounded to thousandths, and a length just below 0 is taken as 0.
- `out_of_order` gives the right time and count, and following its steps flags each failed stretch.
- Reports go by the rope's latest pulleys, table and hauls, so the list and a rope's own reply agree.
- A what-if's `busiest` list, the order of sections that tie, the list of offcuts and the pages of a list are right, and the wear map joins neighbours of equal wear.
- An acknowledged haul survives crashes and simulated disk faults, and a crash never saves part of a refit. A refused request changes nothing, and leaves its key unused. Retries by key are safe, and so are posts that are made at the same time.
- Each token has its role, only the crew reads, and unknown query names are refused. The largest sizes work, and are fast enough.
- An earlier release's data opens, agrees with its log, and keeps its rule for sway. Its true wear is rebuilt correctly, whether at a start, after faults, or because of a late entry. The proofs only show that later changes keep such a rope in step with its log.

The tests also compare the service's changes with a model rope that's wound one piece at a time, which checks the terms that the proofs are written in. They compare the trim search with asking what if about every plan, on small ropes.
