#!/usr/bin/env python3
"""Sends LATEST at the broker's limits: 10,000 shops, and 500 groups that come after the round.

With --random N, there are N groups, each a random half of the shops.
"""
import random

from harness import Client, broker, check, peak_megabytes, report_all, timed, write_tokens
from limits import SHOPS, choose_groups, first_figures, first_lines, option_parser

ANALYSTS = [f"analyst{number}" for number in range(5)]
rng = random.Random(1)


def latest(client, i):
    line = client.ask(f"LATEST g{i:03}")
    check(client.read(), "OK")
    return line


def main():
    random_count = option_parser(__doc__).parse_args().random
    write_tokens(SHOPS, ANALYSTS)
    groups = choose_groups(rng, random_count)
    figures = first_figures(rng)
    expected = first_lines(groups, figures, random_count)

    *most, last = range(len(groups))
    with broker():
        report_all(1, figures)
        check(Client("team").ask("PUBLISH 1"), "OK")

        analysts = [Client(name) for name in ANALYSTS]
        for i, group in enumerate(groups):
            check(analysts[i % 5].ask(f"SUBSCRIBE g{i:03} {' '.join(group)}"), "OK 2")

        with timed(f"{len(most)} new sums"):
            check([latest(analysts[i % 5], i) for i in most], expected[:-1])

    # The first broker was killed, so a new sum has to wait for an audit of all the others.
    with broker():
        analysts = [Client(name) for name in ANALYSTS]
        with timed("the first new sum after a restart"):
            check(latest(analysts[last % 5], last), expected[last])

        with timed("asking for each again"):
            check([latest(analysts[i % 5], i) for i in most + [last]], expected)

    print(f"at most {peak_megabytes()} MB")


main()
