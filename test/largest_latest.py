#!/usr/bin/env python3
"""Sends LATEST at the broker's limits: 10,000 shops, and 500 groups that come after the round.

With --random N, there are N groups, each a random half of the shops.
"""
import argparse
import random
import resource
from concurrent.futures import ThreadPoolExecutor

from harness import Client, broker, check, timed, write_tokens

SHOPS = [f"shop-{number:027}" for number in range(10_000)]  # the longest names
ANALYSTS = [f"analyst{number}" for number in range(5)]
rng = random.Random(1)


def choose_groups(random_count):
    """Returns the groups, and the positions of those whose totals have to be withheld."""
    if random_count:
        return [rng.sample(SHOPS, 5_000) for _ in range(random_count)], set()

    # Towns of 40, each town without its first two shops, and then every shop. Where one of those
    # two is missing, the difference would be the other's figure.
    towns = [SHOPS[start:start + 40] for start in range(0, 10_000, 40)]
    return towns + [town[2:] for town in towns[:249]] + [SHOPS], set(range(250, 499, 10))


def latest(client, i):
    line = client.ask(f"LATEST g{i}")
    check(client.read(), "OK")
    return line


def main():
    parser = argparse.ArgumentParser()
    parser.add_argument("--random", type=int)
    groups, withheld = choose_groups(parser.parse_args().random)
    write_tokens(SHOPS, ANALYSTS)

    # Every 400th shop misses the round.
    figures = {shop: rng.randint(0, 10**12) for i, shop in enumerate(SHOPS) if i % 400 != 0}
    expected = []
    for i, group in enumerate(groups):
        present = [figures[shop] for shop in group if shop in figures]
        total = f"TOTAL 1 g{i} {sum(present)} {len(present)}"
        expected.append(f"WITHHELD 1 g{i}" if i in withheld else total)

    *most, last = range(len(groups))
    with broker(), ThreadPoolExecutor(50) as pool:
        replies = pool.map(lambda shop: Client(shop).ask(f"REPORT 1 {figures[shop]}"), figures)
        check(set(replies), {"OK"})
        check(Client("team").ask("PUBLISH 1"), "OK")

        analysts = [Client(name) for name in ANALYSTS]
        for i, group in enumerate(groups):
            check(analysts[i % 5].ask(f"SUBSCRIBE g{i} {' '.join(group)}"), "OK 2")

        with timed(f"{len(most)} new sums"):
            check([latest(analysts[i % 5], i) for i in most], expected[:-1])

    # The first broker was killed, so a new sum has to wait for an audit of all the others.
    with broker():
        analysts = [Client(name) for name in ANALYSTS]
        with timed("the first new sum after a restart"):
            check(latest(analysts[last % 5], last), expected[last])

        with timed("asking for each again"):
            check([latest(analysts[i % 5], i) for i in most + [last]], expected)

    print(f"at most {resource.getrusage(resource.RUSAGE_CHILDREN).ru_maxrss // 1024} MB")


main()
