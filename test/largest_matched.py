#!/usr/bin/env python3
"""Publishes two rounds at the broker's limits: 10,000 shops, and 500 groups held both ways.

About 5% of the shops miss each round. A third round (--rounds 3) is slower, since it's the first to
look back on matched lines. With --random N, there are N groups, each a random half of the shops.
With --latest, LATEST has to repeat each plain line of the last round, whose record is the longest.
"""
import random
from collections import Counter

from harness import Client, broker, check, peak_megabytes, report_all, timed, write_tokens
from limits import SHOPS, choose_groups, option_parser

ANALYSTS = [f"analyst{number}" for number in range(10)]
rng = random.Random(1)


def subscribe(groups):
    analysts = [Client(name) for name in ANALYSTS]
    for i, group in enumerate(groups):
        check(analysts[i % 10].ask(f"MATCH m{i} {' '.join(group)}"), "OK 1")
        check(analysts[i % 10].ask(f"SUBSCRIBE t{i} {' '.join(group)}"), "OK 1")


def publish(round, figures):
    report_all(round, figures)
    with timed(f"publishing round {round}"):
        check(Client("team", timeout=None).ask(f"PUBLISH {round}"), "OK")


def lines_of(round):
    for name in ANALYSTS:
        analyst = Client(name)
        analyst.send(f"REPLAY {round}")
        yield from iter(analyst.read, f"END {round}")


def check_line(line, groups, figures, earlier):
    """Checks a line's sums, and returns what kind of line it is."""
    word, _, name, *numbers = line.split()
    numbers = [int(number) for number in numbers]
    present = [shop for shop in groups[int(name[1:])] if shop in figures]
    if word == "WITHHELD":
        return f"{'total' if name[0] == 't' else 'panel'} withheld"

    if name[0] == "t":
        check((word, numbers), ("TOTAL", [sum(figures[shop] for shop in present), len(present)]))
        return "total"

    panel = [shop for shop in present if shop in earlier]
    used = panel[:numbers[-1]]
    sums = [sum(reported[shop] for shop in used) for reported in (figures, earlier)]
    check((word, numbers), ("MATCHED", sums + [len(used)]))
    return ["whole panel", "panel less one", "panel less two"][len(panel) - len(used)]


def repeat_by_latest(round):
    for line in list(lines_of(round)):
        name = line.split()[2]
        if name[0] == "t":
            check(Client(ANALYSTS[int(name[1:]) % 10]).ask(f"LATEST {name}"), line)


def main():
    parser = option_parser(__doc__)
    parser.add_argument("--rounds", type=int, default=2)
    parser.add_argument("--latest", action="store_true")
    options = parser.parse_args()

    write_tokens(SHOPS, ANALYSTS)

    # A panel is cut in the order of enrollment, which is that of the names.
    groups = [sorted(group) for group in choose_groups(rng, options.random)]
    with broker():
        subscribe(groups)

    # Each round has a new broker, and the one before it was killed.
    earlier = {}
    for round in range(1, options.rounds + 1):
        figures = {shop: rng.randint(0, 10**12) for shop in SHOPS if rng.random() >= 0.05}
        with broker():
            publish(round, figures)
            kinds = Counter(check_line(line, groups, figures, earlier) for line in lines_of(round))

        print(f"{dict(kinds)}, and at most {peak_megabytes()} MB", flush=True)
        check(sum(kinds.values()), 2 * len(groups))
        assert kinds["panel withheld"] < len(groups) / 20, kinds
        earlier = figures

    if options.latest:
        with broker(), timed("LATEST for every group"):
            repeat_by_latest(options.rounds)


main()
