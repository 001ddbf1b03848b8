# Notes

## Rules that must always hold
1. Nobody can work out my shop's figure for any round by adding and subtracting multiples of all the sums ever released, plain, matched or by `LATEST`, whichever shops miss a round, and even if all the analysts, past and present, pool what they were sent. That holds across a restore that resumes at a round that was never published.
2. A group isn't granted if it would expose a shop together with the groups that were ever granted to anyone, apart from those that a restore forgot.
3. Unsubscribing, removing an analyst, a restart or `--resume-at` never erases a saved grant or released total.
4. Every sum, plain, matched or by `LATEST`, is the exact sum of what its shops reported for its round. A matched line's two sums are over the very same shops, each of which reported in both rounds.
5. A group is only refused as exposing a shop, and a total only withheld, if it really would expose one. A panel is only cut or withheld if each earlier try would. As a round is published, no plain total is withheld for a matched line's sake.
6. Nothing that's sent or logged depends on my shop's figure, except the sums that are released. Refusals, cuts and withheld lines may go by who has reported, and never by a figure.
7. Only my shop can report its figure, only the team can publish, and an analyst is only sent their own subscriptions' totals.
8. Once a round has closed its figures are final, and none stands in for a missing report. They're kept until the next round is published, whatever the subscriptions, and no longer. Only `--resume-at` drops them sooner.
9. If I send `LATEST` again while that round's figures are kept, I get the same line, even after a restart.
10. A round with no reports is only closed by `PUBLISH round EMPTY`, or skipped by `--resume-at`.
11. After any start, only those whom the tokens file lists as analysts have subscriptions, and none of them has lost one.
12. A start that's refused changes nothing. It's always refused if the tokens file lists nobody in the team, or if it would enroll a shop while one that's no longer listed has a figure in the open round.

## Other rules

### Subscriptions and their lines
- A group keeps its place among the grants if it's dropped and subscribed to again, in either way.
- A group that has no subscriber gets no total, so it doesn't cause another to be withheld.
- If a group would expose several shops, the refusal names the one that was enrolled first. That can tell an analyst something about the others' groups.
- Except by `LATEST`, a subscription never gets totals for a round that had closed before it was made.
- An analyst with no subscription in a round is sent nothing for it, not even `END`.
- A group in which no shop reported has a total of 0, from 0 shops. A panel of one shop is withheld, and is never cut to none.
- Analysts take turns to subscribe. An `UNSUBSCRIBE`, a `LATEST` or another `PUBLISH` waits for a round that's being published, and an analyst who waits is sent that round's lines before the reply.

### `LATEST`
- Its line goes only to the connection that asked, with no `END`, and `REPLAY` leaves it out.
- Where two of its totals conflict, the one that's asked for first is given, whichever grant is older. One that's withheld counts against nothing.
- It gets `ERR no-figures` if no round has been published, if no shop reported in the last one, or if `--resume-at` skipped that round or dropped its figures.

### Rounds
- A shop's second report for a round replaces its first.
- A round stays open until the team publishes or skips it. A `PUBLISH` that's cut short may leave it closed, with nothing released, until it's sent again, which needs no `EMPTY`. Meanwhile `LATEST` gives the round before.
- For `ERR no-reports`, a figure of 0 counts as a report, and so does one from a shop that has since been removed.
- `--resume-at` skips every earlier round, open or closed. A skipped round counts as published, but has no lines and no `END`. The round that it names, or a later one, keeps its figures, and stays closed if it was.
- `--resume-at` takes digits only, however far ahead they are. Round 2^63 - 1 can't be published, since none could follow it.

### Connections
- A request's words may be separated by any spaces or tabs, and its numbers may have leading zeros. Its keywords have to be in capitals, and an empty line is a bad request.
- A member may have several tokens, but only one role. A token of over 250 bytes is loaded, but is too long to sign in with.
- A member's 21st connection gets `ERR try-later`. A shop or a team member is disconnected after a minute of silence. An analyst isn't, so a connection that died without closing counts toward their 20 for two or three minutes.

### Starts
- Shops that are new at the same start are enrolled in the order of their names, and not of the tokens file's lines.
- A shop that's removed from the tokens file misses every later round, and still counts toward the 10,000. A figure that it has already reported is still used, and is kept as long as any other.
- A start that's refused for a renamed shop names the first new shop and the first former one with a figure, in the order of their names. A shop that now has another role counts as a former one, and a figure that `--resume-at` drops doesn't count.
- A removed analyst has no part in a round that was left closed. Their grants and released totals belong to the name, so they pass to whoever is next listed as an analyst under it.
- The broker resumes and ends subscriptions before it listens. So a start that isn't refused, but then finds its port taken, has still done both. They're logged once that's saved, so a crash or a disk fault at that moment can lose the lines.
- A larger figure is saved in more bytes. So where the store would log a size, as it does after a crash, the log has `N`, and its lines that only say that it's large are left out.
- Data from before `MATCH` opens with its subscriptions plain and no figures kept, so its next round's panels are empty. A broker from before `MATCH` or `--resume-at` won't start on data in which that has been used.
