# Reviews

## 2027-01-09, at bc243d0
**No bug was found.** The cases under "For the owner to decide" do what README.md or NOTES.md says, but could hurt a user.

### What was tried
All of it went through the built server.
- 12,000 random posts to 400 small ropes, many of them late, tied or repeated. After each, the status, wear map, flags, offcuts, condition and `next-inspections` matched a separately written model. Each rope's trim plans matched a search of every plan.
- Odd numbers, times, notes, JSON, queries, cursors and idempotency keys. A stranger, and a winch posting a cut. README.md's example, and a late refit on an earlier release's data.
- Eight callers who sent 8,000 hauls and 2,000 refits twice each, while the server was killed 25 times. Each counted once.
- 200,001 hauls on one rope, 3,000 on a 10 km rope, and a log of 10,000 inspections. Late entries were taken at 200,000 steps and refused at 200,001. No report or late entry took over 0.1 s.
- Each data file cut short, changed or removed. The data folder reached by a link, replaced while in use, and opened by a second server. Only case 8 lost anything.

### For the owner to decide
Worst first. Each starts from a new 100 m rope, installed at 06:00, with a 500 mm pulley 10 m from the drum. Its table has `discard_at` 100, and gives 1 point from 20 kN and 6 from 120 kN. A haul goes from 50 m to 30 m at 150 kN, unless the case says otherwise.

1. **A cut that's written up after a failed inspection can take the flag away.** The crew cuts 10 m off the working end at 07:00, and fails 0 m to 5 m of what's left at 08:00. The inspection is posted first, so the cut with its own time gets 409 `out_of_order`. That message only suggests posting again without `at`. Do that with the cut, and the flag goes with the offcut: the rope says `good` with the failed stretch still on it. Should an earlier cut or reversal be allowed in, or the refusal say to fail the stretch again afterwards?
2. **A winch that's holding still can wear a rope out, for good.** One haul of 60 readings that flicker between 30.049 m and 30.051 m puts 354 points on the piece at 20 m, and the new rope says `stop`. Each flicker is rounded to a full 0.1 m run. The same haul between 30.000 m and 30.040 m adds nothing. Should very small movements be ignored?
3. **A nearly worn-out rope can be offered any number of hauls.** Post 16 hauls from 95 m to 30 m, and cut 6 m off the drum end. The rope is at 96 percent, and all 16 are now out of reach. `trim-plans?want_hauls=1000000` says to cut nothing, with `hauls_left` null. The only hint is `hauls_out_of_reach`. Should "nothing to go by" meet `want_hauls`?
4. **`hauls_left` is an average, and not a safe figure.** Post five hauls each from 50 m to 30 m, 70 m to 50 m and 90 m to 70 m. It's 35, but twelve more of the first kind wear the rope out. Should the worst haul's figure be given too?
5. **One entry that's dated a few minutes ahead misplaces other work.** Post a passed inspection dated 4 minutes ahead, a reversal without `at`, and then a haul that starts now. The reversal takes the inspection's time, so the haul wears 60 m to 80 m, and not 20 m to 40 m. All three get 201. Also, a table with `discard_at` 1,000 that's dated 4 minutes ahead turns `stop` to `good` at once. Should a foreman's `at` be allowed to be ahead at all?
6. **One odd reading loses a whole haul's wear.** A `paid_out_m` of -0.001 or 30.000000000000004 gets 400, and 100.05 gets 409. The winch is told, but no report shows that a haul is missing, and the rope stays `good`. Should such readings be taken, or the foreman be told?
7. **A rigging that can't bend the rope is taken without a warning.** With no pulleys, or the only one 220 m from the drum, a haul gets 201 and adds no wear. Should a loaded haul that passes no pulley be pointed out?
8. **A journal that's cut short after a crash opens as if it were whole.** Post ten hauls and a failed inspection, kill the server, and cut state.1 to half of what was written. It starts, logs only that it removed an incomplete line, and the rope goes from 60 points and `stop` to 24 and `good`. After a clean stop, the same damage is refused. That's how the store starts, but README.md says nothing of backups. Should it?
9. **Moving the pulleys can't be part of a refit.** Post 17 hauls, and then a reversing refit and a layout with the pulley at 30 m, both dated before them. Only 0 m to 20 m bent, but 20 m to 40 m and 60 m to 80 m show 102 too, for good. The 20 m to 40 m comes from the moment between the two posts. Should a refit take pulleys?
10. **A failed inspection can be refused, and then flags nothing.** With 21 hauls of 10,000 readings dated ahead of the clock, one without `at` gets `too_late`, and the rope stays `good`. Failing 0 m to 5 m, reversing, and failing 0 m to 5 m again, all with one `at`, gets `already_entered`. The owner has settled both, but that was before the driver had a word to go by.

NOTES.md's open question, on whether a failed stretch should make a rope say `stop`, still stands. It does today, which is the safer answer.
