# Notes
README.md says what the terms mean.

## Open questions
None.

## Rules that must always hold
1. Wear stays with the same physical piece of rope through every cut, reversal and refit.
2. No piece's wear ever goes down, or is less than its true wear. An entry never raises it above its true wear, and an entry without `at` never changes it.
3. The rope that's left and the lengths that were cut off add up exactly to the original.
4. A stretch that failed inspection stays flagged, whatever its wear, and whatever later inspections find.
5. A haul wears just the pieces that ran over a pulley, and adds to each all that the crew's table says. A new haul that stays less than 0.1 m from its first reading adds no wear. In one whose every step is 0, or at least 0.1 m, no movement is left out.
6. A haul that was acknowledged is never lost, and one that's sent twice counts once. It's always counted by the rule for sway that it was saved under.
7. Only a foreman changes a rope or its rigging.
8. A what-if, a request for trim plans and a refused request change nothing. A refusal doesn't use up its `idempotency-key`.
9. A piece's `since_inspection` doesn't depend on the order in which things were posted. It's the true wear from the hauls that started at or after its latest inspection, or from all hauls if it has had none. So a late entry can lower it.
10. A what-if never promises a haul to a rope that its trim makes too short for the replayed work.
11. A suggested trim plan is safe, and is the best there is. It keeps no failed or worn-out rope, and leaves enough for `keep_m` and for each replayed haul that the rope can reach now. It has the `hauls_left` that a what-if gives it, and never promises more than one haul with no wear to go by. No plan that counts beats it, and null means that there's none.
12. A refit happens whole or not at all, so no haul is counted on a half-refitted rope. One without `at` leaves the rope's length, wear and flags just as a what-if showed them.
13. The list and a rope's own reply give the same `peak_wear`, `used_percent` and `condition`. `peak_wear` is the highest wear on the wear map, and a rope with a worn-out or failed piece on it always says `stop`.

## Other rules
Ropes and rigging:
- There's one crew, and all of its tokens reach every rope. The server won't start if a foreman and a winch share a name or a token.
- A rope is never deleted, and its id is never used again. A post for an unknown id gets 404.
- The direction and angle of a bend aren't counted.
- A pulley stays at one distance from the drum until the next layout. A carriage's own sheaves aren't modelled.
- A rope, a layout or a table is refused if it would leave a pulley larger than every row.

Hauls:
- Between two readings, the rope is taken to run straight from one to the other, at the higher of their tensions. Movement between one haul and the next isn't counted.
- A reading's range is checked once it's rounded to thousandths. That's up to 10,000 m, and 10,000 kN either side of 0. When its length is then rounded to 0.1 m, a tie goes up.
- A haul is known by its rope and the moment of its `started_at`, and its `idempotency-key` is ignored. A repeat gets 200. Other readings for the same moment get 409 `haul_differs`, even if they differ only in sway.
- A haul goes by the rope, pulleys and table in force when it started, and an entry with the very same time comes before it. It's refused whole if it pays out more rope than there was.

Entries:
- No entry can be taken back, even a cut or a failed inspection with the wrong figures. A rope is never spliced.
- A cut has to leave some rope, and an inspection has to be of rope that's there. A foreman's figure with more places than README.md allows is refused.
- A refit needn't be a plan that counts, so it may leave a failed stretch on the rope.
- Entries of every kind have to be posted in order of time. Only a cut, a reversal or a refit is given the last entry's time in `out_of_order`.
- An entry gets `already_entered` if the log has one of the same kind, `at` and contents, whatever has been entered since. So a cut and a refit with the same `at` and the same effect are both done.
- An entry's `idempotency-key` belongs to the foreman who sent it. Their repeat gets the first reply, and another request of theirs with that key gets 409 `key_reused`.
- `clock_behind` is given before the entry's contents are tried on the rope, or any haul is counted again.
- While the server runs, its time stands still if its clock is set back to within a minute before the last change. It follows a larger step.

Late entries:
- If an entry is dated at or before hauls that are already posted, those are counted again. Each piece, on the rope or in an offcut, is left with the greater of the wear that it showed and its true wear. So rope that never bent can be among the worst, be called worn out, and decide `condition`, `hauls_left` and the trim plans.
- Such an entry is refused if it leaves too little rope for those hauls. It gets `too_late` if they have over 200,000 steps between readings. So does a failed inspection without `at`, if the hauls that are ahead of the server's clock have that many.
- If a rope's true wear couldn't be rebuilt at startup, any such entry but an inspection has it rebuilt first, so that no haul counts twice. If that takes over about a second, the entry is refused, and can be posted after a restart.

Reports:
- `used_percent` and `condition` go by the rope's last table, even if its `at` is still a few minutes ahead of the server's clock.
- Sections are counted from the working end. Those that tie in a ranking go by peak wear, and then the nearer comes first.
- A section's `since_inspection` is the highest among its pieces that haven't failed.
- A failed or worn-out piece makes `hauls_left` 0 even if it would stay on the drum. So does a trim that puts a haul out of reach, even a slack one. `hauls_replayed` includes the hauls that are out of reach.
- `step_too_small` is given whatever `keep_m` is, and `nothing_to_go_by` even if the rope has failed, or no plan would count.

Requests:
- An unknown query name is refused after the token and its role are checked, and before the query's values, the body or the rope's id.
- The largest sizes are a rope of 10 km, 16 pulleys, 100 bytes in a pulley's name, 4,000 bytes in a note, 64 table rows, 10,000 readings in a haul, 50 hauls in a what-if and 1,000 sections in a report.
