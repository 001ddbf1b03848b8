# Totals That Keep Secrets

A broker that streams price totals over chosen groups of shops, and refuses any subscription that could be combined with others to expose one shop.

Shops report a figure each round, and analysts subscribe to groups. Each new group is checked by exact elimination against every group that was ever granted. When the team publishes a round, the groups are checked again without the shops that missed it, and a total that has become unsafe is withheld. A matched subscription sums the same shops in two rounds running, so that an index can measure change.

## What you can promise a shop

Nobody can solve for its figure in any round by adding and subtracting multiples of all the sums ever released, plain, matched or by `LATEST`, even if all the analysts, past and present, pool them. That promise has these limits:

1. **It takes each round's figure as a separate unknown.** Someone who assumes that prices didn't move, or all moved alike, can guess a figure from two rounds. If a group's total is 663, and then 448 when one shop misses a round, they'll guess that it had reported 215.
2. **Only solving exactly is ruled out, and estimates aren't.** A shop that learns the total of itself and one other learns the other's figure. A total of 0 shows that each of its shops reported 0.
3. **Grants never expire,** even if the group was dropped before its first total. So an early group blocks later ones for good, and when a new shop opens, no granted group can be extended by just that shop.
4. **A removed analyst's subscriptions end at the next start.** Their grants still count against new groups, keep their place and count toward the limits. Totals that were already released stay.
5. **There's room for 500 groups in the broker's whole life.** Five analysts can use them all up for good.
6. **It rests on the data folder.** A broker that's restored from a backup forgets what it granted and released after that. So restoring is unsafe, unless it's done with `--resume-at` as described below.
7. **A shop must never report under two names in a round.** The broker can't know that they're one shop, and their total would be twice its figure.

A shop's figure is kept until the round after its own is published, whether or not anyone has a matched subscription, or until `--resume-at` drops it. It's then removed, and a running broker erases it from its files within a day. Until then it's guarded like the open round's, and never stands in for a missing report.

## Running it

Each line of the tokens file has a name, a role (1 for a shop, 2 for an analyst, 3 for the team) and a token. Outside a demo, make each token from 16 random bytes, and put a TLS proxy in front, since the protocol is plain text.

    stet build
    cat > tmp/tokens <<END
    ash 1 ash-demo-token-0001
    birch 1 birch-demo-token-0002
    cedar 1 cedar-demo-token-0003
    dale 1 dale-demo-token-0004
    ann 2 ann-demo-token-0005
    tess 3 tess-demo-token-0006
    END
    tmp/main --listen 127.0.0.1:7000 --tokens tmp/tokens --data data

After the first start, set `DATA_THERE=1`. Otherwise a mistyped or unmounted `--data` starts an empty broker, which knows nothing of the groups that were granted.

To remove an analyst, take them out of the tokens file and restart. Before it serves anyone, the broker ends every subscription of each name that isn't listed as an analyst, and logs a line such as `ended 2 subscriptions of bob, who isn't listed as an analyst`. It's as if they had unsubscribed, even for a round that an unfinished `PUBLISH` left closed. Their grants stay, and so do their released totals, which they can replay if they come back. Their subscriptions don't come back. An analyst who only has a new token keeps everything, and a start that's refused changes nothing.

A tokens file that lists nobody in the team is refused, with exit code 2. But **a lost analyst's line looks like a removal,** and ends their subscriptions for good. So list the team last, and then a file that's cut short before them is refused.

To rename a shop, do it after a round is published and before the shop reports again. The new name is a new shop. A start exits with code 2 if it would enroll a new shop while one that's no longer listed has a figure in a round that's still open, and it names one of each. Leave the new shop out until that round is published. Figures that `--resume-at` drops don't count. This doesn't catch two names that are listed together, or a return to a name that was enrolled before.

To try it, connect once for each member, with a tool such as `nc 127.0.0.1 7000`. Here dale misses the round, so the two totals would differ by just cedar's figure.

    ann>   LOGIN ann-demo-token-0005             OK analyst ann
    ann>   SUBSCRIBE all ash birch cedar dale    OK 1
    ann>   SUBSCRIBE most ash birch cedar        ERR exposes dale
    ann>   SUBSCRIBE north ash birch             OK 1
    ash>   LOGIN ash-demo-token-0001             OK shop ash
    ash>   REPORT 1 199                          OK
    birch> LOGIN birch-demo-token-0002           OK shop birch
    birch> REPORT 1 249                          OK
    cedar> LOGIN cedar-demo-token-0003           OK shop cedar
    cedar> REPORT 1 215                          OK
    tess>  LOGIN tess-demo-token-0006            OK team tess
    tess>  PUBLISH 1                             OK
    ann>                                         TOTAL 1 all 663 3
    ann>                                         WITHHELD 1 north
    ann>                                         END 1

## Restoring a backup

**Restoring without `--resume-at` is unsafe.** The broker can't tell a copy from the original, so it would release new sums of rounds that it has already published, and the difference can be one shop's figure.

1. Stop the broker, and never start it on the old folder again.
2. Find the first round that was never published. That's the one that `ROUND` last gave, unless a `PUBLISH` was sent after that. Count any `PUBLISH` that got no clear reply as done. If in doubt, choose a later round, since only one that's too early is unsafe.
3. Replace the whole data folder with the backup.
4. Start with `--resume-at ROUND`, and check the round in the log's `resumed in round 5`.
5. Have the shops report for that round again, in case the backup missed them. They mustn't send a skipped round's figures in its place (limit 1). Have the analysts check `LIST`.

Before it serves anyone, the broker drops every figure that it holds of an earlier round, for good. If it's still in an earlier round, open or closed, `ROUND` opens. A skipped round counts as published, but has no lines and no `END`. Until `ROUND` is published, `LATEST` gets `ERR no-figures`, and every panel in that round is empty.

Grants and totals since the backup are forgotten, and so are changes to subscriptions. Those totals can't be replayed, and a group that conflicts with a forgotten one can be granted. What the backup has of them all stays.

Figures of `ROUND` or later stay too, so leaving the option on is harmless. But it doesn't cover the next restore, which needs its own round. A value that isn't a round exits with code 2. A broker from before this option won't start on data that has been resumed.

## Chaining an index

Plain totals can't show change, since different shops miss each round. After `MATCH name shop…`, an analyst is sent `MATCHED round name cents earlier-cents shops`. The group's *panel* is its shops that reported in both this round and the one before, and the line has the panel's sum in each, and its size.

Start the index at 100, and multiply it by `cents / earlier-cents` in each round. Take both from the same line, since the last line's `cents` may be of other shops. Here one of six shops misses round 3:

    MATCHED 1 all 0 0 0          100
    MATCHED 2 all 1224 1200 6    100 × 1224/1200 = 102
    MATCHED 3 all 808 800 4      102 × 808/800 = 103.02
    MATCHED 4 all 804 808 4      103.02 × 804/808 = 102.51

An empty panel gives `0 0 0`. Like `WITHHELD`, it has no ratio, and so breaks the chain. Bridge that round with a wider group's ratio, or start again from 100.

A line is a new sum of both rounds' figures, so it's audited against all that's been released of each. Plain totals are decided first, and then matched groups, oldest grant first. If a panel would expose a shop, it's tried without its last-enrolled shop, and then without its last two, but it's never cut below two shops. If no try is safe, the line is withheld. That's why rounds 3 and 4 above have four shops and not five.

Data from before `MATCH` opens as it is, with its subscriptions plain. Every panel is empty in the first round that's then published, and the older broker won't start on the data once this one has used it.

## The last round's total

A new subscriber needn't wait a round for a first number. `LATEST name` gives the total of one of their subscriptions, plain or matched, for the last published round. It's over the group's shops that reported then, even if the subscription came later. Only the connection that asked is sent it, with no `END`, and `REPLAY` leaves it out.

That total is one more sum of the round's figures, so it's audited against all that's been released of them, and withheld if it would expose a shop. After the demo above:

    ann>   LATEST all                            TOTAL 1 all 663 3
    ann>                                         OK
    ann>   LATEST north                          WITHHELD 1 north
    ann>                                         OK

A total that's given then counts against later `LATEST` requests, and against the next round's matched lines. A group gets the same line until the next round is published, even after a restart, unless `--resume-at` drops the figures.

`LATEST` waits for a `PUBLISH` that's under way. If one was cut short, the last published round is the one before the closed one. The reply is `ERR no-figures` if no round has been published, if no shop at all reported in the last one, if `--resume-at` skipped it or dropped its figures, or if it was published by a broker from before `MATCH`.

## The protocol

A request is one line of words, and its reply is `OK …` or `ERR reason`. A change is on disk before its `OK`. A name is 1 to 32 of `a-z`, `0-9`, `-` and `_`.

| Who | Request | Reply | Refusals |
|-|-|-|-|
| Anyone, first | `LOGIN token` | `OK role name` | `bad-token` |
| Anyone | `ROUND` | `OK round open`, or `closed` while it's being published | |
| Shop | `REPORT round cents` | `OK` | `not-open`, `closed` |
| Analyst | `SUBSCRIBE name shop…` | `OK first-round` | `exposes shop`, `unknown-shop shop`, `repeated-shop shop`, `name-taken`, `too-many-groups`, `too-many-subscriptions` |
| Analyst | `MATCH name shop…` | `OK first-round` | The same. The two kinds share names, grants and limits |
| Analyst | `UNSUBSCRIBE name` | `OK` | `not-subscribed` |
| Analyst | `LIST` | `OK name…` | |
| Analyst | `REPLAY round` | What they were given from that round on, and then `OK` | `not-open` |
| Analyst | `LATEST name` | A `TOTAL` or `WITHHELD` line for the last published round, and then `OK` | `not-subscribed`, `no-figures` |
| Team | `PUBLISH round` | `OK`, and the next round opens | `not-open`, `published`, and then `no-reports` if the round is open and no shop has reported |
| Team | `PUBLISH round EMPTY` | The same, with or without reports | `not-open`, `published` |

As a round is published, each of an analyst's connections is sent `TOTAL round name cents reporting-shops`, `MATCHED round name cents earlier-cents shops` or `WITHHELD round name` for each subscription, and then `END round`. These lines can come before a reply. Subscriptions outlast connections, so use `REPLAY` for the rounds that you missed.

Any request may also get `ERR forbidden` or `ERR try-later`. The connection closes after a failed `LOGIN`, `ERR bad-request`, `ERR too-long` and `ERR down`. After `ERR down` or no reply, a change may or may not have been saved, and it's safe to send it again.

## Limits and speed

There's room for 10,000 shops, figures from 0 to 10^12 cents, and 500 different groups in all. Each analyst can bring in 100 of those, and hold 100 subscriptions. A member can have 20 connections at once, and a `LOGIN` beyond that gets `ERR try-later`.

At those limits, a round of plain totals takes a second or two to publish if the groups are like regions. If each is a random half of the shops, it takes 3 minutes and 400 MB, and a new group takes a second. The first `SUBSCRIBE` or `MATCH` after a start takes as long as publishing those does. Other clients are served meanwhile, though analysts take turns to subscribe, and an `UNSUBSCRIBE` waits for a round that's being published.

Matched groups take much longer, since there are two rounds to audit, with up to 1,000 sums of one and 1,500 of the other. These times are for 10,000 shops, with 5% missing, and every group held both ways:

| Groups | Publishing | Memory |
|-|-|-|
| 500 that are like regions | 35 s | 200 MB |
| 100 random halves of the shops | 16 s | 130 MB |
| 200 random halves | 2 minutes | 640 MB |
| 300 random halves | 9 minutes | 2 GB |
| 500 random halves, estimated from those and not run | over an hour | 8 GB |

Large groups are slow even if they're regular: 500 that each had all but 20 shops took over 5 minutes. The next round takes no reports until publishing ends.

`LATEST` takes about 10 ms if its sum has been released already. Otherwise analysts take turns, and the first such request after a start or a new round audits all of the round's released sums again. That takes under a second for 500 groups that are like regions, and up to about 10 s if they're held both ways. For 500 random halves it takes a minute and 500 MB, and matched lines would add to that. Later ones only audit what's new. Reports and publishing go on meanwhile.

## What's proved

This section uses a few words in a fixed way:

- A shop is *exposed* if its figure can be solved for from whole or fractional multiples of some sums (src/secrecy.stet). An *audit* checks for that.
- The *tally* works out a round's lines as it's published.
- The *kept round* is the last one that was published. The *record* lists the shops in each sum that's been released of it.

The proofs share three limits:

- **They only know what's in the data folder,** so they don't cover grants and totals that a restored backup has forgotten. They show that a resumed broker has no figure of an earlier round, and can't show that the team chose the right one.
- **They start from the signed-in caller and the parsed request, and end with the answer that's worked out.** Passing that answer on and putting it into words are only tested.
- **They trust the store and Stet's other libraries,** and say nothing of a request that panics, which saves no part of the change that it was making.

**Of every change to the saved data,** including any that's added later (src/state_rules.stet):

1. All the groups that were ever granted, taken together, expose no shop.
2. A round's sums expose no shop, even if all the analysts pool them. That covers its totals and matched `cents`, which become the record, any sum that's added to the record later, and the next round's `earlier-cents`. Other rounds' sums have none of its figures, so they're no help, though that isn't a claim of its own.
3. An analyst only gets lines for their own subscriptions. A total is the exact sum of what that subscription's shops reported, with their exact count. A matched line's two sums are exact and of the same shops: its panel, less at most the last two, and never cut below two.
4. When a round is published, each subscription that covers it gets a line, which may be `WITHHELD`. A plain total is only withheld if it would expose a shop, together with the plain totals that are given. A panel is only cut or withheld if each larger choice that rule 3 allows would expose a shop in either round, together with the record, the plain totals and older grants' matched lines.
5. Grants, released totals and the order in which shops enrolled are never changed or removed.
6. A round is closed and then published, or else skipped by resuming, and never reopens. Its totals are all saved at once.
7. A closed round gets no new subscribers, and its figures can't change, then or while it's kept. While it's kept, its record only grows. Only publishing the next round or resuming ends that. The next round starts with no reports.
8. When a round is published, its figures replace the kept round's. Erasing the old ones from the disk is only tested.
9. Once the broker is past a round and has none of its figures, it never has one again.

Rules 5 to 7 are also checked as each change is saved. The others aren't, so they say nothing of data that some other program wrote.

**Of the audit and the tally:**

- Where plain totals conflict, the older grant wins. A total is only withheld for the sake of older groups that have a plain subscriber in that round. That grants are numbered oldest first, and that a panel's last shops are the last to be enrolled, are only tested.
- The audit only refuses a group that would expose a shop, together with the groups before it. That a refused `SUBSCRIBE` or `MATCH` was audited against the right grants is only tested.
- Every audit and tally waits for its turn to run. That a repeated `PUBLISH` therefore costs no second tally is only tested.
- A tally always ends, and the audit's arithmetic always passes its own check, which still runs. That its indexes are in range and its sums fit 64 bits is checked at run time, and tested at the limits.

**Of `LATEST`** (src/state_latest.stet):

- A total names the kept round, and is the exact sum of what that subscription's shops reported in it, with their exact count.
- Working out a total puts its sum on the record, and changes nothing else. That this change is really saved, and before the line is sent, is only tested. Rule 2 only covers `LATEST` if it is.
- A total is only withheld if it isn't on the record, and would expose a shop together with the sums that are.
- Asking again gives the same line, as long as the round, the group and its kept figures are the same, whatever has been added to the record. That this holds across a restart is only tested.
- It takes turns with publishing. That it therefore waits for a tally is only tested.

**Of who may do what** (src/talk.stet):

- A `REPORT` is only stored for the shop that sent it, with the figure that it sent, and only the team can publish.
- A `PUBLISH` only closes a round with no reports if it says `EMPTY`. One that's refused for that changes nothing, and the current round is never refused for it if a shop has reported or it's closed already. The order of the refusals, and that no other request closes a round, are only tested.
- Only an analyst can subscribe, unsubscribe, list or be sent totals, and only under their own name.
- A subscription has just the shops that were named, and is of the kind that was asked for. Subscribing or unsubscribing changes no other subscription, and `LIST` has exactly the analyst's own.

**Of a start** (src/main.stet):

- Before it serves anyone, the broker runs the step that ends the subscriptions of everyone who isn't listed as an analyst. That step changes nothing else, so the analysts keep all of theirs.
- Given a round to resume at, it also runs the step that resumes, which nothing else runs. That leaves no figure of an earlier round, and goes no further than that round. It changes no grant, subscription or released total, and no figure of that round or a later one.
- The broker only starts if it has read someone in the team from the tokens file (src/roster.stet).
- No shop is enrolled while one that isn't listed has a figure in the open round. The check for that refuses no other start. Which two shops it names is only tested.
- That those steps are really saved, that the options and the tokens file are read correctly, what's logged, and that a refused start changes nothing are only tested.

**Of what can depend on a figure:**

- Only src/reports.stet, src/tally.stet and src/matching.stet can read a stored figure. Any other code that would read, print or compare one doesn't compile, even if it's added later. There are four exceptions: publishing gets the tally's sums, `State.release_latest` gets the sum for `LATEST`, `State.is_current` learns whether the tally used the saved figures, and `State.rules` learns whether a change altered one. The code that handles a `REPORT` also sees that request's own figure.
- Code that handles a request or publishes can't log or print, though it can fail or panic, which is logged. The broker's other lines are the messages of a start and those in src/log.stet. That no line in the log depends on a figure is only tested.
- Apart from the totals, `LATEST` and `ERR no-reports`, no answer to a request from the saved data depends on the figures or on who has reported, in the open round or the kept one (src/state_privacy.stet). `ERR no-reports` only goes by whether any shop has reported. `LATEST` goes by who reported in the kept round, and only its cents depend on the figures.
- If the same shops report, their figures never change which totals are withheld, or the counts. Nor do they change which matched lines are cut or withheld, given the same panels and the same shops in each earlier sum.

None of that covers how long a reply takes, or the data folder, which holds the figures. A larger figure takes a few more bytes there, so it can slightly change when a disk fills up or where a crash cuts a write. The sizes that the store would log are left out, but they're only recognized by their wording.

## What's checked at run time

Publishing takes two changes, with the tally between them. The second checks that the tally had both rounds' present figures, the record and the subscribed groups, and otherwise saves nothing. The record is audited again before any matched line is added to it. Subscribing likewise checks that its audit has every grant, and `LATEST` that its audit was of those shops and of the whole record, or else it audits again. Rules 1 to 4 rest on those checks, and that they pass for a valid request is only tested.

## What's only tested

Signing in, parsing requests, wording replies and totals, streaming and replaying every round in order, the quotas, fair turns among analysts, erasing figures from the disk, opening older data, and races, crashes and disk faults.

- The whole broker is compared with a plain model on every kind of request, from every role, while shops and analysts join and leave, crashes leave rounds closed, and starts resume. The audit, the tally and the matched lines are compared with one too.
- With figures whose sums show which shops are in them, nothing that an analyst is sent over eight rounds, with or without `LATEST`, gives a figure away. Nor does all that's sent before and after eight restores with `--resume-at`.
- Two runs with different figures and the same totals have to send every member the same bytes, and log the same lines. The logs are also compared after a disk fault and after a torn write.
- test/largest.py runs the built broker at its limits, and slow/largest.sh does so with random groups. test/largest_matched.py does so with matched groups, and slow/largest.sh gives the times in the table above. test/largest_latest.py does so with `LATEST`, and test/largest_restore.py with a restore and a renamed shop.
- test/unchanged_figures.py checks that the row counts that the store logs don't show whether figures changed.
- test/crowding.py has one member take every connection that they can, and test/repeats.py sends a `PUBLISH` eight times at once.
