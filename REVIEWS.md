# Reviews
These say what the service did at the time. The owner has since settled cases 1, 2, 3, 6 and 15, and that a failed stretch makes a rope say `stop`. README.md has the rules as they are now, by which slack hauls no longer meet `want_hauls` either (case 13). The other cases stay as they are.

## 2027-01-09, at bc243d0
**No bug was found.** The cases under "For the owner to decide" do what README.md or NOTES.md says, but could hurt a user.

### What was tried
All of it went through the built server.
- 12,000 random posts to 400 small ropes, many of them late, tied or repeated. After each, the status, wear map, flags, offcuts, condition and `next-inspections` matched a separately written model. Each rope's trim plans matched a search of every plan.
- Odd numbers, times, notes, JSON, queries, cursors and idempotency keys. A stranger, and a winch posting a cut. README.md's example, and a late refit on an earlier release's data.
- Eight callers who sent 8,000 hauls and 2,000 refits twice each, while the server was killed 25 times. Each counted once.
- 200,001 hauls on one rope, 3,000 on a 10 km rope, and a log of 10,000 inspections. Late entries were taken at 200,000 steps and refused at 200,001. No report or late entry took over 0.1 s.
- Each data file cut short, changed or removed. The data folder reached by a link, replaced while in use, and opened by a second server. Only case 8 lost anything.

### For the owner to decide
Worst first. Each starts from a new 100 m rope, installed at 06:00, with a 500 mm pulley 10 m from the drum. Its table has `discard_at` 100, and gives 1 point from 20 kN and 6 from 120 kN. A haul goes from 50 m to 30 m at 150 kN, unless the case says otherwise.

1. **A cut that's written up after a failed inspection can take the flag away.** The crew cuts 10 m off the working end at 07:00, and fails 0 m to 5 m of what's left at 08:00. The inspection is posted first, so the cut with its own time gets 409 `out_of_order`. That message only suggests posting again without `at`. Do that with the cut, and the flag goes with the offcut: the rope says `good` with the failed stretch still on it. Should an earlier cut or reversal be allowed in, or the refusal say to fail the stretch again afterwards?
2. **A winch that's holding still can wear a rope out, for good.** One haul of 60 readings that flicker between 30.049 m and 30.051 m puts 354 points on the piece at 20 m, and the new rope says `stop`. Each flicker is rounded to a full 0.1 m run. The same haul between 30.000 m and 30.040 m adds nothing. Should very small movements be ignored?
3. **A nearly worn-out rope can be offered any number of hauls.** Post 16 hauls from 95 m to 30 m, and cut 6 m off the drum end. The rope is at 96 percent, and all 16 are now out of reach. `trim-plans?want_hauls=1000000` says to cut nothing, with `hauls_left` null. The only hint is `hauls_out_of_reach`. Should "nothing to go by" meet `want_hauls`?
4. **`hauls_left` is an average, and not a safe figure.** Post five hauls each from 50 m to 30 m, 70 m to 50 m and 90 m to 70 m. It's 35, but twelve more of the first kind wear the rope out. Should the worst haul's figure be given too?
5. **One entry that's dated a few minutes ahead misplaces other work.** Post a passed inspection dated 4 minutes ahead, a reversal without `at`, and then a haul that starts now. The reversal takes the inspection's time, so the haul wears 60 m to 80 m, and not 20 m to 40 m. All three get 201. Also, a table with `discard_at` 1,000 that's dated 4 minutes ahead turns `stop` to `good` at once. Should a foreman's `at` be allowed to be ahead at all?
6. **One odd reading loses a whole haul's wear.** A `paid_out_m` of -0.001 or 30.000000000000004 gets 400, and 100.05 gets 409. The winch is told, but no report shows that a haul is missing, and the rope stays `good`. Should such readings be taken, or the foreman be told?
7. **A rigging that can't bend the rope is taken without a warning.** With no pulleys, or the only one 220 m from the drum, a haul gets 201 and adds no wear. Should a loaded haul that passes no pulley be pointed out?
8. **A journal that's cut short after a crash opens as if it were whole.** Post ten hauls and a failed inspection, kill the server, and cut state.1 to half of what was written. It starts, logs only that it removed an incomplete line, and the rope goes from 60 points and `stop` to 24 and `good`. After a clean stop, the same damage is refused. That's how the store starts, but README.md says nothing of backups. Should it?
9. **Moving the pulleys can't be part of a refit.** Post 17 hauls, and then a reversing refit and a layout with the pulley at 30 m, both dated before them. Only 0 m to 20 m bent, but 20 m to 40 m and 60 m to 80 m show 102 too, for good. The 20 m to 40 m comes from the moment between the two posts. Should a refit take pulleys?
10. **A failed inspection can be refused, and then flags nothing.** With 21 hauls of 10,000 readings dated ahead of the clock, one without `at` gets `too_late`, and the rope stays `good`. Failing 0 m to 5 m, reversing, and failing 0 m to 5 m again, all with one `at`, gets `already_entered`. The owner has settled both, but that was before the driver had a word to go by.

NOTES.md's open question, on whether a failed stretch should make a rope say `stop`, still stands. It does today, which is the safer answer.

## 2027-01-09, a second look, at a081c5f
**No bug was found.** This review looked where the one above didn't. Cases 11 to 18 break no rule in README.md or NOTES.md, but could hurt a user.

### What was tried
All of it went through the built server, except case 11, which was a scene on a simulated clock.
- Upgrades. Three earlier releases were built (631f062, aa56dd1 and b5b6c40), and 240 ropes were carried through them to this one, with 10,800 random posts. Wear, flags and `since_inspection` were checked against a separately written model. Idempotency keys lasted, and each old release refused the newer data. A first start on 10,000 old hauls was killed three times, and changed no wear.
- 5,981 random what-ifs and `worst` lists, with sections of 0.1 m to 50 m. Each `worst`, `busiest` and `hauls_left` matched the model.
- 72,000 hauls of 601 readings, with 256 MB of memory and six kills. Every piece's wear was exact. The files that hold those hauls were then removed, cut short and swapped, and each time the server refused to start. For a changed bit, see case 14.
- Memory that's full, a disk that takes no more, 5,000 cuts of one rope, and 48 of the largest reports at once while hauls were posted. With 256 MB or less, over half of those reports were refused. No acknowledged post was lost.
- Chunked, pipelined, compressed and cut-off requests. Ids that begin alike, one key on two ropes, a changed token, a leap second, the hour that repeats when daylight saving ends, and dates before 1970.

### For the owner to decide
Worst first. Each starts from the same rope, and has the same haul, as the cases above.

11. **One entry made while the server's clock is far ahead spoils a rope until that date.** With the clock a year fast, pass 0 m to 100 m without `at`, and put the clock right. A reversal with its own `at` now gets `out_of_order`. Without `at` it gets 201, but is dated next year, so later hauls ignore it. Ten of them put 60 points on 60 m to 80 m, none on 20 m to 40 m where the rope bent, and `next-inspections` is empty. A restart and another month don't help. This is case 5 without its 5-minute limit. Should an entry be refused, or the reports warn, while the log is far ahead of the clock?
12. **A mistaken cut clears a flag for good.** Fail 92 m to 93 m, cut 6 m off the drum end, and type that as 60. The rope goes from `stop` to `good` with the failed stretch still on it, and its next haul gets `rope_too_short`. Or fail 0 m to 8 m, and let two foremen each write up the same 5 m cut of the working end, with `at` a minute apart. Both get 201, and the rope says `good` with 3 m of failed rope on it. The owner has settled that no entry is taken back, but the only way to get the length back is a new id, with no wear or flags. Should the last cut be open to correction?
13. **A load that's below every row wears nothing, without a warning.** If the winch sends tonnes, 20 hauls at 15.3 leave the rope at 0 points and `good`, where 150 kN gives 120 and `stop`. Or use an 800 mm pulley, with one more row for up to 900 mm from 200 kN. That's accepted, and a haul adds nothing. Also, 20 slack hauls on a rope at 91 percent turn `hauls_left` from 1 to null, which meets `want_hauls=1000000`. Unlike case 3, `hauls_out_of_reach` is then 0. Should reports count the hauls that wore nothing?
14. **`/healthz` says `ok` while no haul can be saved.** With the server's file size capped, 300 hauls in a row got 507. With one bit changed in a `.table` file, it started and took 30,867 more hauls. Then hauls got 503, even after a restart, and so did a failed inspection with an `idempotency-key`, which left its rope `good`. `/healthz` was 200 in both cases. The store's log says to restore that file from a backup, which README.md doesn't say to keep (case 8). Should `/healthz` fail then?
15. **A winch's counter that isn't set again after a cut misplaces the wear.** Cut 10 m off the working end. The usual haul now reads 60 m to 40 m, gets 201, and wears 30 m to 50 m in place of 20 m to 40 m. Only NOTES.md says to set the counter again. Should README.md, or the reply to the cut, say so?
16. **A typing slip in a table wears out sound rope.** Post a table with `wear` 600 for 6, one haul, and then the right table with the same `at`. The rope stays at 600 points and `stop`, though its true wear is 6, and the least cut is 40 m. That follows the rule that wear never goes down. Should reports show true wear beside it?
17. **A suggested plan can leave no rope on the drum.** Post ten hauls, and fail 50 m to 51 m. Without `keep_m`, all four plans leave exactly 50 m, for hauls that pay out 50 m. README.md's warning names only `most_hauls`, but `least_cut` does it too. Should `keep_m` be required, or have a margin?
18. **A retry that differs a little counts twice.** A haul that's sent with `started_at` 08:00:00.250, and again with 08:00:00, leaves 12 points and not 6. A cut that's retried by its key, after its foreman is renamed in `FOREMAN_TOKENS`, is made again. Should the same readings within a second be a repeat, and README.md say to keep the names?
