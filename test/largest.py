#!/usr/bin/env python3
"""Runs the built broker at its limits: 10,000 shops, and 500 groups among five analysts.

With --random N, there are N random halves of the shops, and then a group of them all if it fits.
"""
import random
import time
from concurrent.futures import ThreadPoolExecutor

from harness import Client, broker, check, report_all, timed, write_tokens
from limits import MAX_GROUPS, SHOPS, choose_groups, first_figures, first_lines, option_parser

ANALYSTS = [f"analyst{number}" for number in range(5)]
rng = random.Random(1)


def check_lines(client, lines):
    check([client.read() for _ in lines], lines)


def main():
    random_count = option_parser(__doc__).parse_args().random
    write_tokens(SHOPS, ANALYSTS)
    figures = first_figures(rng)

    # The group of every shop makes the longest line. The regions end with it already.
    groups = (choose_groups(rng, random_count) + [SHOPS])[:MAX_GROUPS]
    lines = first_lines(groups, figures, random_count)
    expected = {analyst: lines[i::5] for i, analyst in enumerate(ANALYSTS)}

    with broker(), ThreadPoolExecutor(1) as pool:
        analysts = [Client(name) for name in ANALYSTS]
        with timed(f"{len(groups)} subscriptions"):
            for i, group in enumerate(groups):
                check(analysts[i % 5].ask(f"SUBSCRIBE g{i:03} {' '.join(group)}"), "OK 1")

        with timed(f"{len(figures)} reports"):
            report_all(1, figures)

        with timed("publishing"):
            publishing = pool.submit(Client("team").ask, "PUBLISH 1")
            bystander = Client(SHOPS[0])
            while not publishing.done():
                start = time.monotonic()
                assert bystander.ask("ROUND") in ["OK 1 open", "OK 1 closed", "OK 2 open"]
                assert time.monotonic() - start < 10, "the tally held up another client"
                time.sleep(0.05)

            check(publishing.result(), "OK")

        for name, analyst in zip(ANALYSTS, analysts):
            check_lines(analyst, expected[name] + ["END 1"])

        check(analysts[0].ask("UNSUBSCRIBE g000"), "OK")

    # The first broker was killed.
    with broker() as process:
        analyst = Client(ANALYSTS[0])
        analyst.send("REPLAY 1")
        check_lines(analyst, expected[ANALYSTS[0]] + ["END 1", "OK"])

        with timed("the first subscription after a restart"):
            reply = analyst.ask(f"SUBSCRIBE again {' '.join(groups[0][1:])}")
            check(reply, f"ERR exposes {groups[0][0]}")

        process.terminate()
        check(process.wait(20), 0)

    # All but the first analyst leave.
    write_tokens(SHOPS, ANALYSTS[:1])
    with open("log", "w") as log, timed("a start that ends their subscriptions"), broker(log):
        _, *names = Client(ANALYSTS[0]).ask("LIST").split()
        check(len(names), len(expected[ANALYSTS[0]]) - 1)

    with open("log") as log:
        check([line for line in log.read().splitlines() if "subscription" in line], [
            f"ended {len(expected[name])} subscriptions of {name}, who isn't listed as an analyst"
            for name in ANALYSTS[1:]
        ])


main()
