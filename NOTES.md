# Notes

## Open questions
None.

## Rules that must always hold
1. Nobody can work out my shop's figure for any round by adding and subtracting multiples of all the sums ever released, plain, matched or by `LATEST`, whichever shops miss a round, and even if all the analysts, past and present, pool what they were sent. That holds across a restore that resumes at a round that was never published.
2. A group isn't granted if it would expose a shop together with the groups that were ever granted to anyone, apart from those that a restore forgot.
3. Unsubscribing, removing an analyst, a restart or `--resume-at` never erases a saved grant or released total. Nor does `--resume-at` erase a subscription.
4. Every total is the exact sum of the figures that its shops reported for that round.
5. A group is only refused as exposing a shop, and a total only withheld, if it really would expose one. The figures themselves never decide it.
6. Only my shop can report its figure, only the team can publish, and an analyst is only sent their own subscriptions' totals.
7. Nothing that anyone is sent depends on my figure, except the sums that are released.
8. Once a round has closed its figures are final, and none stands in for a missing report. They're kept until the next round is published, and no longer. Only `--resume-at` drops them sooner.
9. Once the broker has started, only those whom the tokens file lists as analysts have subscriptions, and none of them has lost one.
10. The log says nothing that depends on my shop's figure.
11. A matched line's two sums are exact, and are over the very same shops, each of which reported in both rounds.
12. A panel is only cut, or its line withheld, if each earlier try really would expose a shop. Who reported decides it, and the figures never do.
13. A matched line never causes a plain total to be withheld as a round is published.
14. A total that `LATEST` gives is the exact sum of what that group's shops reported for the round that it names.
15. If I send `LATEST` again before the next round is published, I get the same line, even after a restart, unless `--resume-at` has dropped that round's figures.
16. A round with no reports is only closed by `PUBLISH round EMPTY`, or skipped by `--resume-at`.
17. A start that's refused changes nothing.
18. No shop is enrolled while one that's no longer listed has a figure in the open round. That refusal and `ERR no-reports` go by who has reported, and never by a figure.
19. The broker never starts on a tokens file that lists nobody in the team.

## Other rules
- Where plain totals conflict in a round, the group that was granted first gets its total, and likewise among matched lines. A group keeps that place if it's dropped and subscribed to again, in either way.
- A group that has no subscriber gets no total, so it doesn't cause another to be withheld. It still counts against new groups.
- While a round is being tallied, an `UNSUBSCRIBE`, a `LATEST` or another `PUBLISH` waits for it. So an analyst who leaves or asks then is still sent that round's lines, before the reply.
- Where two `LATEST` totals conflict, the one that's asked for first is given, whichever grant is older.
- A total that `LATEST` gave counts against the next round's matched lines, so it can have anyone's panel cut or withheld. One that it withheld counts against nothing.
- A group in which no shop reported has a total of 0, from 0 shops.
- A panel of one shop is withheld. It's never cut to none.
- Shops that are new at the same start are enrolled in the order of their names, and not of the tokens file's lines. So that's the order that decides which are cut from a panel.
- A shop's second report for a round replaces its first. Figures are removed when the round after theirs is published, whether or not anyone has a matched subscription. The store erases them from its files within a day.
- A round stays open until the team publishes or skips it. If `PUBLISH` is cut short, the round may stay closed, with nothing released, until it's sent again. It then needs no `EMPTY`.
- For `ERR no-reports`, a figure of 0 counts as a report, and so does one from a shop that has since been removed.
- `--resume-at` leaves its own round closed if a crash left it so. It takes digits only, however far ahead they are, though round 2^63 - 1 can't be published, since none could follow it.
- Except by `LATEST`, a subscription never gets totals for a round that had closed before it was made.
- An analyst with no subscription in a round is sent nothing for it, not even `END`.
- If a group would expose several shops, the refusal names the one that was enrolled first. That can tell an analyst something about the others' groups.
- The tokens file is read at startup. A member may have several tokens, but only one role. A token of over 250 bytes is loaded, but is too long to sign in with.
- A shop that's removed from that file misses every later round, and still counts toward the 10,000. A figure that it has already reported is still used, and is kept as long as any other.
- A start that's refused for a renamed shop names the first new shop and the first former one with a figure, in the order of their names. A shop that now has another role counts as a former one.
- A removed analyst's grants and released totals belong to the name, so they pass to whoever is next listed as an analyst under it.
- The broker resumes and ends subscriptions before it listens. So a start that isn't refused, but then finds its port taken, has still done both. They're logged once that's saved, so a crash or a disk fault at that moment can lose the lines.
- A larger figure is saved in more bytes. So where the store would log a size, as it does after a crash, the log has `N`, and its lines that only say that it's large are left out.
- A shop or a team member is disconnected after a minute of silence. An analyst isn't, so a connection that died without closing counts toward their 20 for two or three minutes.
