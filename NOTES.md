# Notes

## Open questions
None.

## Rules that must always hold
1. Wear stays with the same physical piece of rope through every cut, reversal and refit.
2. No piece's wear ever goes down, or is less than its true wear. That's what it would have if all that has been accepted had been posted in order of time.
3. The rope that's left and the lengths that were cut off add up exactly to the original.
4. A stretch that failed inspection stays flagged, whatever its wear, and whatever later inspections find.
5. A haul wears just the pieces that ran over a pulley, by what the crew's table says.
6. A haul that was acknowledged is never lost, and one that's sent twice counts once. A saved haul keeps its wear, and is always counted by the rule for sway that it was saved under.
7. Only a foreman changes the rope or its rigging. Asking "what if", or for trim plans, changes nothing.
8. The wear since a piece was last inspected doesn't depend on the order in which things were posted. It's the wear from the hauls that started at or after its latest inspection, or from all hauls if it has had none. So a late entry can lower it.
9. A late entry never raises a piece's wear above its true wear.
10. An entry without `at` never changes any piece's wear.
11. A what-if never promises a haul to a rope that its trim makes too short for the replayed work.
12. A refused request changes nothing, and doesn't use up its `idempotency-key`.
13. A suggested plan never keeps failed or worn-out rope, or leaves too little for `keep_m` or for a replayed haul that the rope can reach now.
14. What-if gives a suggested plan the same `hauls_left`. No plan that counts beats it, and null means that there's none.
15. A refit happens whole or not at all, so no haul is counted on a half-refitted rope. One without `at` leaves the rope's length, wear and flags just as what-if showed them.
16. The list and a rope's own reply give the same `peak_wear`, `used_percent` and `condition`, and `peak_wear` is the highest wear on the wear map.
17. A rope with a worn-out or failed piece on it always says `stop`.
18. A new haul that stays less than 0.1 m from its first reading adds no wear. In one whose every step is 0, or at least 0.1 m, no movement is left out.
19. Trim plans never promise more than one haul with no wear to go by.

## Other rules
- There's one crew, and all of its tokens reach every rope.
- The direction and angle of a bend aren't counted. A heavier load or a smaller pulley never costs less, even if the table says so.
- A pulley stays at one distance from the drum until the next layout. A carriage's own sheaves aren't modelled.
- A rope can only be cut from an end, and is never spliced.
- No entry can be taken back, even a cut or a failed inspection with the wrong figures.
- Reports don't show true wear. So after a late cut, reversal or refit, rope that never bent can be among the worst, be called worn out, make `hauls_left` 0, and set the rope's `peak_wear` and `condition`.
- Between two readings of a haul, the rope is taken to run straight from one to the other, at the higher of their tensions. Movement between one haul and the next isn't counted.
- A length that counts is rounded to the nearest 0.1 m, and a tie goes up. A foreman's figure with more places than README.md allows is refused.
- A reading's range is checked once it's rounded to thousandths. That's up to 10,000 m, and 10,000 kN either side of 0.
- A haul is known by its rope and `started_at`. A repeat gets 200, and other readings for the same time get 409, even if they differ only in sway. Its `idempotency-key` is ignored.
- A haul goes by the rope, pulleys and table in force when it started. An entry with the very same time comes before it.
- A haul is refused whole if it started before the rope was installed, or pays out more rope than there was.
- A time that's over 5 minutes ahead of the server's clock is refused.
- The foreman's entries for a rope have to be posted in order of time, even a failed inspection. One that repeats another's `at` and contents gets 409 `already_entered`, whatever has been entered since.
- Only a cut, a reversal or a refit is given the last entry's time in `out_of_order`. A failed inspection with the very `at` that was refused isn't among those to post again.
- An entry without `at` takes the server's time, or the last entry's if that's later. If a saved haul of that rope started at or after then, the entry gets 409 `clock_behind`, before its contents are tried on the rope or any haul is counted again. A failed inspection is the one exception.
- While the server runs, its time stands still if its clock is set back to within a minute before the last change. It follows a larger step.
- An entry's `idempotency-key` belongs to the foreman who sent it. Their repeat gets the first reply, however late it comes, and another request with that key gets 409 `key_reused`.
- If an entry is dated before hauls that are already posted, those are counted again. Each piece, on the rope or in an offcut, is left with the greater of the wear that it showed and its true wear. So one that was wrongly given wear keeps it.
- Such an entry is refused if those hauls have over 200,000 steps between readings, even if it's an inspection, or if it's a cut or a refit that leaves too little rope for them.
- That limit holds for a failed inspection without `at` too. It gets 409 `too_late` if the saved hauls that are ahead of the server's clock have over 200,000 steps, and the flag then waits until the clock is put right.
- A haul adds its full wear to each piece that it bent, whenever it's posted, and even if the piece's wear is overstated.
- On starting, the service replays the log of each rope that was saved without its true wear, once. That corrects `since_inspection`, and lowers no wear. If it can't, as on a full disk, it logs that, serves the rope with figures that may be too high, and tries again at the next start.
- If such a rope gets a cut, reversal, refit, layout or table that's dated at or before one of its hauls, it's replayed first, so that no haul counts twice. If that takes over about a second, the entry is refused, and can be posted after a restart.
- A layout or a table is refused if it would leave a pulley larger than every row.
- A cut or a refit has to leave some rope, and an inspection has to be of rope that's there.
- A refit has to trim or reverse the rope, or it gets 400. It needn't be a plan that counts, so it may leave a failed stretch on the rope.
- A refit only repeats another refit. A cut or a reversal with the same `at` and the same effect is other work, and both are done.
- A rope is never deleted, and its id is never used again. A post for an unknown id gets 404.
- A section's `since_inspection` is the highest among its pieces that haven't failed.
- A failed piece is never suggested for inspection, and nor is one with no wear since its last. A section with no wear and no flag isn't among the worst.
- Sections are counted from the working end. Those that tie in a ranking go by peak wear, and then the nearer comes first.
- A what-if trims the ends as they are now, and then reverses. Its `hauls_left` is null if the replayed hauls wear nothing. A failed or worn-out piece makes it 0, even one that would stay on the drum, and so does a trim that puts a haul out of reach, even a slack one.
- A what-if's `hauls_replayed` includes those that are out of reach.
- Trim plans go by the wear that reports show, as a what-if does. A `hauls_left` of null meets only a `want_hauls` of 1. Above that, `nothing_to_go_by` is given even if the rope has failed, or no plan would count.
- Trim plans are refused with 409 `step_too_small` if the remaining rope is over 2,000 steps long, whatever `keep_m` is.
- `used_percent` and `condition` go by the rope's last table, even if its `at` is still a few minutes ahead of the server's clock.
- An unknown query name is refused after the token and its role are checked, and before the query's values, the body or the rope's id.
- The largest sizes are a rope of 10 km, 16 pulleys, 100 bytes in a pulley's name, 4,000 bytes in a note, 64 table rows, 10,000 readings in a haul, 50 hauls in a what-if and 1,000 sections in a report.
