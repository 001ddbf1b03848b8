# Totals That Keep Secrets

This broker lets a price index team share totals of shops' prices without revealing any one shop's figure. Each shop reports a figure for each round, analysts subscribe to groups of shops, and the team publishes the round.

Subtracting one total from another could uncover a shop. So the broker refuses a group that would expose one, together with all the groups that it has ever granted. It checks again when shops miss a round, and withholds a total that has become unsafe.

## Running a round

Build the broker, list its members and start it. Each line of the tokens file has a name, a role (1 for a shop, 2 for an analyst, 3 for the team) and a token.

```sh
stet build
cat > tmp/tokens <<END
ash 1 ash-demo-token-0001
birch 1 birch-demo-token-0001
cedar 1 cedar-demo-token-0001
dale 1 dale-demo-token-0001
ann 2 ann-demo-token-0001
tess 3 tess-demo-token-0001
END
tmp/main --listen 127.0.0.1:7000 --tokens tmp/tokens --data tmp/data
```

The protocol is lines of text over TCP. In a second terminal, give Bash this function, which signs in as a member, sends one request and prints the answer.

```sh
ask() (
  exec 3<>/dev/tcp/127.0.0.1/7000
  printf 'LOGIN %s-demo-token-0001\n%s\n' "$1" "${*:2}" >&3
  sed -nE '1{/^OK/d;}; p; /^(OK|ERR)/q' <&3
)
```

First, Ann subscribes to some groups, from round 1 on. The second is refused, since it differs from the first by just dale.

```console
$ ask ann SUBSCRIBE all ash birch cedar dale
OK 1
$ ask ann SUBSCRIBE most ash birch cedar
ERR exposes dale
$ ask ann SUBSCRIBE north ash birch
OK 1
```

Then the shops report their figures in cents, and Tess publishes the round, which opens the next one. Here dale misses it.

```console
$ ask ash REPORT 1 199
OK
$ ask birch REPORT 1 249
OK
$ ask cedar REPORT 1 215
OK
$ ask tess PUBLISH 1
OK
```

An analyst who stays connected is sent their totals at once. Ann didn't stay, so she asks for a replay. The total of `all` is 663 cents from 3 shops. That of `north` is withheld, since the two would differ by just cedar's figure, and the older grant wins.

```console
$ ask ann REPLAY 1
TOTAL 1 all 663 3
WITHHELD 1 north
END 1
OK
```

## What you can promise a shop

Nobody can solve for its figure in any round by adding and subtracting multiples of all the sums ever released, even if all the analysts, past and present, pool them. That promise has these limits:

1. **It takes each round's figure as a separate unknown.** Someone who assumes that prices didn't move, or all moved alike, can guess a figure from two rounds. If a group's total is 663, and then 448 when one shop misses a round, they'll guess that it had reported 215.
2. **Only solving exactly is ruled out, and estimates aren't.** A shop that learns the total of itself and one other learns the other's figure. A total of 0 shows that each of its shops reported 0.
3. **Grants never expire,** even if the group was dropped before its first total. So an early group blocks later ones for good, and when a new shop opens, no granted group can be extended by just that shop.
4. **A removed analyst's subscriptions end at the next start.** Their grants still count against new groups, keep their place and count toward the limits. Totals that were already released stay.
5. **There's room for 500 groups in the broker's whole life.** Five analysts can use them all up for good.
6. **It rests on the data folder.** A broker that's restored from a backup forgets what it granted and released after that. So restoring is unsafe, unless it follows [the steps below](#restoring-a-backup).
7. **A shop must never report under two names in a round.** The broker can't know that they're one shop, and their total would be twice its figure.

The broker keeps a shop's figure until the round after its own is published, or until `--resume-at` drops it. A running broker then erases it from its files within a day.

## Chaining an index

Plain totals can't show change, since different shops miss each round. After `MATCH name shop…`, an analyst is sent `MATCHED round name cents earlier-cents shops`. That line sums the group's *panel*, which is its shops that reported in both this round and the one before.

Start the index at 100, and multiply it by `cents / earlier-cents` in each round. Take both from the same line, since the last line's `cents` may be of other shops. Here one of six shops misses round 3:

    MATCHED 1 all 0 0 0          100
    MATCHED 2 all 1224 1200 6    100 × 1224/1200 = 102
    MATCHED 3 all 808 800 4      102 × 808/800 = 103.02
    MATCHED 4 all 804 808 4      103.02 × 804/808 = 102.51

Plain totals are decided first, and then matched lines, oldest grant first. If a panel would expose a shop in either round, it's tried without its last-enrolled shop, and then without its last two, but it's never cut below two. That's why rounds 3 and 4 have four shops and not five. If no try is safe, the line is withheld.

A cut can last. A matched group of three that one shop misses once can stay cut to two, even when all three report again.

A withheld line has no ratio, and nor has an empty panel, which gives `0 0 0`. Bridge that round with a wider group's ratio, or start again from 100.

## Asking for the last round's total

`LATEST name` gives the plain total of a subscription of either kind for the last published round, even if the subscription came later.

```console
$ ask ann LATEST all
TOTAL 1 all 663 3
OK
```

That's one more sum of the round's figures, so it's withheld if it would expose a shop. One that's given counts against later `LATEST` requests, and against everyone's matched lines in the next round.

`LATEST` is often withheld for a group that's only held matched. In an index of 240 shops with 5% missing, that happens about 4 times in 10. If you want a level each round, hold the group plain as well, though that leaves more matched lines without a ratio.

## The protocol

A request is one line of words, and its reply is `OK …` or `ERR reason`. A change is on disk before its `OK`. A name is 1 to 32 of `a-z`, `0-9`, `-` and `_`.

| Who | Request | Reply | Refusals |
|-|-|-|-|
| Anyone, first | `LOGIN token` | `OK role name` | `bad-token` |
| Anyone | `ROUND` | `OK round open`, or `closed` while it's being published | |
| Shop | `REPORT round cents` | `OK` | `not-open`, `closed` |
| Analyst | `SUBSCRIBE name shop…` | `OK first-round` | `exposes shop`, `unknown-shop shop`, `repeated-shop shop`, `name-taken`, `too-many-groups`, `too-many-subscriptions` |
| Analyst | `MATCH name shop…` | `OK first-round` | The same. The two kinds share names, grants and limits |
| Analyst | `UNSUBSCRIBE name` | `OK` | `not-subscribed` |
| Analyst | `LIST` | `OK name…` | |
| Analyst | `REPLAY round` | Their published lines from that round on, and then `OK` | `not-open` |
| Analyst | `LATEST name` | A `TOTAL` or `WITHHELD` line, and then `OK` | `not-subscribed`, `no-figures` |
| Team | `PUBLISH round` | `OK`, and the next round opens | `not-open`, `published`, and then `no-reports` if the round is open and no shop has reported |
| Team | `PUBLISH round EMPTY` | The same, with or without reports | `not-open`, `published` |

As a round is published, each of an analyst's connections is sent `TOTAL round name cents reporting-shops`, a `MATCHED` line or `WITHHELD round name` for each subscription, and then `END round`. These lines can come before a reply. Subscriptions outlast connections.

Any request may also get `ERR forbidden` or `ERR try-later`. The connection closes after a failed `LOGIN`, `ERR bad-request`, `ERR too-long` and `ERR down`. After `ERR down` or no reply, a change may or may not have been saved, and it's safe to send it again.

## What's proved, and what's only tested

The proofs start from the signed-in caller and the parsed request, and end with the answer that's worked out. They only know what's in the data folder, so they don't cover what a restore forgot, or data that another program wrote. They trust the store and Stet's other libraries, and say nothing of a request that panics, which saves no part of the change that it was making.

**These are proved of every change to the saved data,** including any that's added later (src/state_rules.stet):

1. All the groups that were ever granted, taken together, expose no shop.
2. The sums of a round's figures expose no shop, even if all the analysts pool them. That covers plain totals, both sums of a matched line, and what `LATEST` saves as released. Each round is taken by itself, since no other sum has its figures.
3. An analyst only gets lines for their own subscriptions, and each sum and count is exact. A matched line's two sums are of its panel, less at most the last two shops, and never cut below two.
4. Each subscription that covers a published round gets a line. A total is only withheld if it would expose a shop, and a panel is only cut or withheld if each earlier try would.
5. Grants, released totals and the order in which shops enrolled never change.
6. A round is closed and then published all at once, or else skipped by resuming, and never reopens. A closed round gets no new subscribers, and its figures can't change.
7. Publishing a round replaces the last one's figures, and the next starts with none. Figures that have been dropped never come back.

Publishing, subscribing and `LATEST` do their long work outside the change that saves it. So rules 1 to 4 rest on a check, made on every call, that the work was done on the present data. That a valid request passes it is only tested.

**These are proved too, each with the part that's only tested:**

| Proved | Only tested |
|-|-|
| Where plain totals conflict, the lower-numbered grant wins. | Grants are numbered oldest first, and a panel is in the order of enrollment. |
| The check of a group only refuses one that would expose a shop. | A refused subscription was checked against the right grants. |
| `LATEST` is exact, is only withheld if it would expose a shop, and gives the same line again while the round, its figures and the group are the same. | Its sum is really saved before it's sent, which rule 2 needs, and it's the same after a restart. |
| A figure is only stored for the shop that sent it, only the team can publish, and an analyst only acts on their own subscriptions. | Signing in, parsing, and wording and sending the answers all work. |
| A `PUBLISH` only closes a round with no reports if it says `EMPTY`. | No other request closes a round. |
| Long work waits for its turn, and a round's tally always ends. | Turns are fair, a repeated `PUBLISH` costs no second tally, and sums fit 64 bits, which is also checked as they're made. |
| Before it serves anyone, a start runs the steps that end former analysts' subscriptions and, if asked, resume. Resuming leaves no earlier figure, and changes no grant, subscription or released total. | Those steps are really saved, and a refused start changes nothing. |
| A start needs someone in the team, and enrolls no shop while an unlisted one has a figure in the open round. | The options and the tokens file are read correctly. |
| If the same shops report and are in each earlier sum, the figures change no answer from the saved data but the sums themselves, and don't decide what's withheld or cut. Only three modules can read a stored figure, and the rest learn just sums and whether figures changed. | Nothing that's sent or logged differs between two runs with different figures and the same totals. |

Nothing covers how long a reply takes, or the data folder, which holds the figures. A larger figure takes a few more bytes there, so it can slightly change when a disk fills up. Its size is kept out of the log only by recognizing the store's wording.

Streaming and replaying, the quotas, erasing figures from the disk, opening older data, secrecy across restores, and races, crashes and disk faults are only tested. The scenes in src/scenes/ do that, and compare the whole broker with a slow, plain model. The scripts in test/ and slow/ run the built broker at its limits, and run the example above.

## Looking after the broker

Outside a demo, make each token from 16 random bytes, and put a TLS proxy in front, since the protocol is plain text. After the first start, set `DATA_THERE=1`. Otherwise a mistyped or unmounted `--data` starts an empty broker, which knows nothing of the groups that were granted.

Keep backups of the data folder. Damage to old totals may only be found when they're read, so a clean start doesn't show that they're sound.

### Removing an analyst

Take them out of the tokens file and restart. The broker ends their subscriptions for good, and logs how many. A line that's lost by accident has the same effect, so list the team last. A file that's cut short then has nobody in the team, and is refused.

### Renaming a shop

Do it after a round is published and before the shop reports again, since the new name is a new shop. A start is refused if it would enroll a shop while one that's no longer listed has a figure in the open round. If so, leave the new shop out until that round is published. This check misses two names that are listed together, and a return to a name that was enrolled before.

### Restoring a backup

**Restoring without `--resume-at` is unsafe.** The broker can't tell a copy from the original, so it would release new sums of rounds that it has already published, and the difference can be one shop's figure.

1. Stop the broker, and never start it on the old folder again.
2. Find the first round that was never published. That's the one that `ROUND` last gave, unless a `PUBLISH` was sent after that. Count any `PUBLISH` that got no clear reply as done. If in doubt, choose a later round, since only one that's too early is unsafe.
3. Replace the whole data folder with the backup.
4. Start with `--resume-at ROUND`, and check the round in the log's `resumed in round 5`.
5. Have the shops report for that round again, in case the backup missed them. They mustn't send a skipped round's figures in its place (limit 1). Have the analysts check `LIST`.

The broker drops every figure of an earlier round for good, so the resumed round's panels are empty, and `LATEST` has no figures until it's published. Grants, totals and changes to subscriptions since the backup are forgotten, so a group that conflicts with a forgotten one can be granted. Leaving the option on is harmless, but the next restore needs its own round.

### Exit codes

| Code | Meaning |
|-|-|
| 0 | The broker was told to stop, and did. |
| 1 | It failed in some other way, as when its port was taken. |
| 2 | It refused an option, the tokens file or a renamed shop. Or it can't use this data, or found none though `DATA_THERE` is set. |
| 3 | Another broker is using the data. |
| 4 | The data is damaged. |
| 101, 102, 143 | It panicked outside a request, ran out of memory, or was stopped during a write. |

## Limits and speed

There's room for 10,000 shops, figures from 0 to 10^12 cents, and 500 different groups in all. Each analyst can bring in 100 of those, and hold 100 subscriptions. A member can have 20 connections at once.

These times are for publishing a round of 10,000 shops. Groups that are held both plain and matched take longer, and were timed with 5% of the shops missing.

| Groups | Held | Time | Memory |
|-|-|-|-|
| 500 that are like regions | plain | a second or two | |
| 500 random halves of the shops | plain | 3 minutes | 400 MB |
| 500 that are like regions | both ways | 35 s | 200 MB |
| 100 random halves | both ways | 16 s | 130 MB |
| 200 random halves | both ways | 2 minutes | 640 MB |
| 300 random halves | both ways | 9 minutes | 2 GB |
| 500 random halves (estimated) | both ways | over an hour | 8 GB |
| 500 that each lack just 20 shops | both ways | over 5 minutes | |

The next round takes no reports until publishing ends. **A `PUBLISH` that runs out of memory leaves the round closed,** so no shop can report until it's sent again with more.

The first subscription after a start takes as long as publishing plain totals does. The first new sum that `LATEST` gives after a start or a round takes up to 10 s for regions, and a minute or more for 500 random halves. Other clients are served meanwhile.
