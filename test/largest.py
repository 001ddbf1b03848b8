#!/usr/bin/env python3
"""Runs the built broker at its limits: 10,000 shops, and 500 groups among five analysts.

With --random, each group is a random half of the shops, which makes the elimination's numbers huge.
"""
import random
import sys
import time
from concurrent.futures import ThreadPoolExecutor

from harness import Client, broker, check, timed, write_tokens

SHOPS = [f"shop-{number:027}" for number in range(10_000)]  # the longest names
ANALYSTS = [f"analyst{number}" for number in range(5)]
rng = random.Random(1)


def report(shop, cents):
    check(Client(shop).ask(f"REPORT 1 {cents}"), "OK")


def main():
    write_tokens(SHOPS, ANALYSTS)

    # Every 400th shop misses the round.
    figures = {shop: rng.randint(0, 10**12) for i, shop in enumerate(SHOPS) if i % 400 != 0}

    if "--random" in sys.argv:
        groups = [rng.sample(SHOPS, 5_000) for _ in range(499)]
        withheld = set()
    else:
        # Towns of 40, and then each town without its first two shops. Where one of those two is
        # missing, the difference would be the other's figure.
        towns = [SHOPS[start:start + 40] for start in range(0, 10_000, 40)]
        groups = towns + [town[2:] for town in towns[:249]]
        withheld = set(range(250, 499, 10))

    groups.append(SHOPS)  # the longest line
    expected = {analyst: [] for analyst in ANALYSTS}
    for i, group in enumerate(groups):
        present = [figures[shop] for shop in group if shop in figures]
        total = f"TOTAL 1 g{i:03} {sum(present)} {len(present)}"
        expected[ANALYSTS[i % 5]].append(f"WITHHELD 1 g{i:03}" if i in withheld else total)

    with broker(), ThreadPoolExecutor(50) as pool:
        analysts = [Client(name) for name in ANALYSTS]
        with timed("500 subscriptions"):
            for i, group in enumerate(groups):
                check(analysts[i % 5].ask(f"SUBSCRIBE g{i:03} {' '.join(group)}"), "OK 1")

        with timed(f"{len(figures)} reports"):
            list(pool.map(report, figures.keys(), figures.values()))

        with timed("publishing"):
            publishing = pool.submit(Client("team").ask, "PUBLISH 1")
            bystander = Client(SHOPS[0])
            while not publishing.done():
                start = time.monotonic()
                assert bystander.ask("ROUND") in ["OK 1 open", "OK 1 closed", "OK 2 open"]
                assert time.monotonic() - start < 10, "the tally held up another client"
                time.sleep(0.05)

            check(publishing.result(), "OK")

        for name, analyst in zip(ANALYSTS, analysts):
            check([analyst.read() for _ in range(101)], expected[name] + ["END 1"])

        check(analysts[0].ask("UNSUBSCRIBE g000"), "OK")

    # The first broker was killed.
    with broker() as process:
        analyst = Client(ANALYSTS[0])
        replayed = [analyst.ask("REPLAY 1")] + [analyst.read() for _ in range(101)]
        check(replayed, expected[ANALYSTS[0]] + ["END 1", "OK"])

        with timed("the first subscription after a restart"):
            reply = analyst.ask(f"SUBSCRIBE again {' '.join(groups[0][1:])}")
            check(reply, f"ERR exposes {groups[0][0]}")

        process.terminate()
        check(process.wait(20), 0)

    # All but the first analyst leave.
    write_tokens(SHOPS, ANALYSTS[:1])
    with open("log", "w") as log, timed("a start that ends 400 subscriptions"), broker(log):
        check(len(Client(ANALYSTS[0]).ask("LIST").split()), 1 + 99)

    with open("log") as log:
        check([line for line in log.read().splitlines() if "subscription" in line], [
            f"ended 100 subscriptions of {name}, who isn't listed as an analyst"
            for name in ANALYSTS[1:]
        ])


main()
