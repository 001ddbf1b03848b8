# Reviews

## 2027-01-09, of fed9d24 (with `LATEST`)

**No bug found.**

### What was tried
All of it was on the built broker, except erasing, which needs a simulated clock.

- 472 random histories of 160 steps, against a separate model that uses exact fractions. They mixed plain, matched and `LATEST` totals, missed rounds, replays, kills, and shops and analysts leaving and joining. Every line agreed, including about 4,600 cut panels and 2,600 withheld `LATEST`s.
- Odd numbers, spacing and bytes, a last line with no line break, pipelined requests, a stranger, odd tokens files, and a second broker on the same data through a link.
- Data written by the builds from before `MATCH` and before `LATEST`, and a journal that was emptied, removed, altered or cut short.
- A report, a subscription, a `LATEST`, a reset connection and a SIGTERM during a long `PUBLISH`, and 500 connected analysts with 100 subscriptions each.
- Erasing figures with a restart every 3, 6 or 30 hours, and after a torn write. They were gone within a day.
- 10,000 shops in 395 to 500 groups that cross regions with types, sizes or chains, all held both ways. The third round took 40 to 71 s and up to 310 MB, with three brokers running at once. README.md gives 35 s and 200 MB for plain regions.

### For the owner to decide
None of these is counted as a bug, but each was seen and could hurt someone. Shops a to f report 1, 20, 300, 4000, 50000 and 600000. The first two weren't in README.md or NOTES.md.

1. **Restoring a backup can expose a shop.** Publish round 1, and copy the data folder. `SUBSCRIBE t a b c` and `LATEST t` give 321, and `SUBSCRIBE u a b` is refused. Put the copy back, and start with `DATA_THERE=1`. Now `u` is granted and `LATEST u` gives 21, so c reported 300. Nothing warns of it, and the log recommends backups at each start. A journal that loses its end after a kill forgets grants too, silently if the cut is between two writes. After a clean stop, that's refused. What should the team do after a restore?
2. **A round that needs more memory than there is stops all reporting.** With `STET_MEMORY=150MB`, 3,000 shops and 200 random halves held both ways, each `PUBLISH 2` was disconnected with no reply. Round 2 stayed closed, and `REPORT 3` got `ERR not-open`. It published once the limit was lifted. Groups are granted whatever they'll cost, and README.md estimates 8 GB for the worst.
3. **Steady prices give a figure away** (README.md's limits 1 and 2). With one subscription to a, b and c, round 1 gave `321 3`. Round 2, which c missed, gave `21 2`. Real prices often don't move for a month, and then the difference is c's exact figure. A total of `0 3` also shows all three figures.
4. **One analyst's `LATEST` can break another's index** (NOTES.md). Ann has `MATCH m a b c`, Bob subscribes to the same shops after round 1, and c misses round 2. Ann is sent `MATCHED 2 m 21 21 2`, but `WITHHELD 2 m` if Bob has sent `LATEST`.
5. **A dropped group blocks others for good** (limits 3 and 5). Bob subscribes to a to e and unsubscribes at once, and then nobody can have all six shops. Five analysts who each did that with 100 pairs left a sixth with `ERR too-many-groups`. When shop g opens, a granted `a b c` can't become `a b c g`.
6. **A tokens file that's cut short ends subscriptions for good.** With Bob's line lost, the broker started and ended his subscription. A file of only comments ended Ann's. It's logged, but restoring the file doesn't bring them back.
7. **A name that's used again inherits its totals** (NOTES.md). After `ann` was removed and listed again, `REPLAY 1` gave all that the name had been sent.

### What's called proved
- Two slips were tried on a copy of the code: running `LATEST`, and the ending of former analysts' subscriptions, on a copy of the data that's then thrown away. The first lets `LATEST` expose a shop. `stet prove` passes with both, though the compiler warns and tests fail. So saving those two changes is only tested, which README.md didn't say.
- Five ways to read, print or compare a stored figure were all refused by the compiler, as README.md says.

## 2027-01-09, again, of 144c0d5 (the same code)

**No bug found.** This review looked where the one above didn't, and its seven gaps still stand. It didn't check what's called proved.

### What was tried
All of it was on the built broker.

- **Everyone at once.** 90 runs had nine shops, two team connections and twelve analyst connections racing, through 10,000 rounds, a million `LATEST`s, and 639 kills and SIGTERMs. Each sum showed which shops and which round were in it. None was wrong or left out an accepted report, no shop could be solved for, no repeated `LATEST` changed, and no stream had a gap or differed from `REPLAY`.
- **A long life.** 3,000 rounds of 800 subscriptions, so that old totals moved from the journal into `store/*.table` files, with and without 85 restarts around a `PUBLISH`. Replays were exact, for analysts named `an`, `ann`, `ann-` and `anna` too. The log was the same with one-digit and twelve-digit figures.
- **The data folder.** A table file that was removed, cut short or swapped stopped the start. When the folder or its journal was removed, moved or replaced under a running broker, the next change got `ERR down`. After failed writes, it recovered without a restart.
- **Going back to older builds,** and forward again, including from the first saved format. No total was wrong. The build from before `MATCH` does still start on data where this one has only taken reports, which did no harm.
- **Connections.** Base64, hashed and HTTP-like tokens, half a request across a `PUBLISH`, a timeout or a SIGTERM, a half-closed socket, an analyst who never reads, 1,500 strangers with room for 448, and README.md's demo.
- **Size.** 10,000 shops connected at once, of which the 64 that didn't fit the file limit got `ERR try-later`. With 3,000 analysts and 100 subscriptions each, a round was published and sent in under a second. 461 nested regions, held both ways, took up to 41 s and 250 MB, with three brokers running. On one core, reports and publishing went on during long audits. Under a 64 MB limit, a `SUBSCRIBE` that didn't fit was disconnected, and the others were still served.

### For the owner to decide
None of these is counted as a bug, and README.md and NOTES.md don't warn of them. The figures are as above.

8. **Renaming a shop in the middle of a round can expose it.** Shop c reports 300. It's renamed c2 in the tokens file, the broker restarts, and it reports 300 again. `SUBSCRIBE t c c2` is granted and gets `TOTAL 1 t 600 2`, which is twice its figure. The broker can't know that two names are one shop. Should README.md say that a shop must never report under two names in a round?
9. **Publishing once too often breaks every index for two rounds.** With `MATCH m a b c`, the team sends `PUBLISH 2` straight after `PUBLISH 1`, before anyone has reported. That's accepted, and drops round 1's figures for good. Rounds 2 and 3 both give `0 0 0`, though every shop reports in round 3. The ticket's case 4 needs an empty round to be publishable, but the team has no way to see how many shops have reported first.
10. **Damage to old totals isn't noticed at a start, and in the end stops all reporting.** With one bit changed inside a `store/*.table` file, the broker started with no warning. One analyst's `REPLAY 1` stopped partway with `ERR down`. After many more rounds, `PUBLISH` got `ERR down` too and left its round closed, so no shop could report. No wrong total was seen. The log says to copy that one file from a backup, so backups are needed in spite of gap 1.
