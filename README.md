# Totals That Keep Secrets

A broker that streams price totals over chosen groups of shops, and refuses any subscription that could be combined with others to expose one shop.

Shops report a figure each round, and analysts subscribe to groups. Each new group is checked by exact elimination against every group that was ever granted. When the team publishes a round, the groups are checked again without the shops that missed it, and a total that has become unsafe is withheld. The promise is about one round at a time: NOTES.md begins with what that leaves open.

## Running it

Each line of the tokens file has a name, a role (1 for a shop, 2 for an analyst, 3 for the team) and a token. Outside a demo, make each token from 16 random bytes, and put a TLS proxy in front, since the protocol is plain text.

    stet build
    cat > tmp/tokens <<END
    ash 1 ash-demo-token-0001
    birch 1 birch-demo-token-0002
    cedar 1 cedar-demo-token-0003
    dale 1 dale-demo-token-0004
    ann 2 ann-demo-token-0005
    tess 3 tess-demo-token-0006
    END
    tmp/main --listen 127.0.0.1:7000 --tokens tmp/tokens --data data

Then connect once for each member, with a tool such as `nc 127.0.0.1 7000`. Here dale misses the round, so the two totals would differ by just cedar's figure.

    ann>   LOGIN ann-demo-token-0005             OK analyst ann
    ann>   SUBSCRIBE all ash birch cedar dale    OK 1
    ann>   SUBSCRIBE most ash birch cedar        ERR exposes dale
    ann>   SUBSCRIBE north ash birch             OK 1
    ash>   LOGIN ash-demo-token-0001             OK shop ash
    ash>   REPORT 1 199                          OK
    birch> LOGIN birch-demo-token-0002           OK shop birch
    birch> REPORT 1 249                          OK
    cedar> LOGIN cedar-demo-token-0003           OK shop cedar
    cedar> REPORT 1 215                          OK
    tess>  LOGIN tess-demo-token-0006            OK team tess
    tess>  PUBLISH 1                             OK
    ann>                                         TOTAL 1 all 663 3
    ann>                                         WITHHELD 1 north
    ann>                                         END 1

## The protocol

A request is one line of words, and its reply is `OK …` or `ERR reason`. A change is on disk before its `OK`. A name is 1 to 32 of `a-z`, `0-9`, `-` and `_`.

| Who | Request | Reply | Refusals |
|-|-|-|-|
| Anyone, first | `LOGIN token` | `OK role name` | `bad-token` |
| Anyone | `ROUND` | `OK round open`, or `closed` while it's being published | |
| Shop | `REPORT round cents` | `OK` | `not-open`, `closed` |
| Analyst | `SUBSCRIBE name shop…` | `OK first-round` | `exposes shop`, `unknown-shop shop`, `repeated-shop shop`, `name-taken`, `too-many-groups`, `too-many-subscriptions` |
| Analyst | `UNSUBSCRIBE name` | `OK` | `not-subscribed` |
| Analyst | `LIST` | `OK name…` | |
| Analyst | `REPLAY round` | What they were given from that round on, and then `OK` | `not-open` |
| Team | `PUBLISH round` | `OK`, and the next round opens | `not-open`, `published` |

As a round is published, each of an analyst's connections is sent `TOTAL round name cents reporting-shops` or `WITHHELD round name` for each subscription, and then `END round`. These lines can come before a reply. Subscriptions outlast connections, so use `REPLAY` for the rounds that you missed.

Any request may also get `ERR forbidden` or `ERR try-later`. The connection closes after a failed `LOGIN`, `ERR bad-request`, `ERR too-long` and `ERR down`. After `ERR down` or no reply, a change may or may not have been saved, and it's safe to send it again.

## Limits and speed

There's room for 10,000 shops, figures from 0 to 10^12 cents, and 500 different groups in all. Each analyst can bring in 100 of those, and hold 100 subscriptions.

At those limits, a round takes about 2 seconds to publish if the groups are like regions. If each is a random half of the shops, it takes 3 minutes and 400 MB, and a new group takes a second. The first `SUBSCRIBE` after a start takes as long as publishing does. Other clients are served meanwhile, though subscribers take turns.

## What's proved

These are about `Audit.admit` and `tally`, for the groups and figures that they're given. "Solved for" means by any whole or fractional multiples of the totals, and src/secrecy.stet defines it.

- A total that `tally` releases is the exact sum of the group's reporting shops, and has their exact count.
- No shop can be solved for from the groups in an audit, or from the totals that one tally releases.
- A group is refused, or its total withheld, only if a shop could be solved for with it and those accepted before it.

The last two are **checked on every call**. The elimination proposes evidence, and a proved check accepts it or ends the request with nothing granted or released. That the elimination always finds evidence is only tested.

Other rules are checked as each change is saved. A grant needs an audit of all the grants. Grants and released totals are never changed or removed, and a round's totals are all saved at once.

The rest is only tested. That includes signing in and roles, giving the tally the right groups and figures, sending each total to the right analyst, and races, crashes and disk faults. The audit, the tally and the whole broker are compared with a plain model. test/largest.py runs the built broker at its limits, and slow/random_groups.sh does so with random groups.
