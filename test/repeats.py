#!/usr/bin/env python3
"""Checks that a PUBLISH which is sent again while it's running isn't tallied again.

It compares processor time, which a slow or busy machine changes for both runs alike.
"""
import random
import resource

from harness import Client, broker, check, report_all, write_tokens

SHOPS = [f"shop{number}" for number in range(400)]
ANALYSTS = ["ann", "bob"]
COPIES = 8


def processor_time():
    """The total for the brokers that have ended."""
    usage = resource.getrusage(resource.RUSAGE_CHILDREN)
    return usage.ru_utime + usage.ru_stime


def time_to_publish(round, copies):
    with broker():
        report_all(round, dict.fromkeys(SHOPS, 100))

    start = processor_time()
    with broker():
        clients = [Client("team") for _ in range(copies)]
        for client in clients:
            client.send(f"PUBLISH {round}")

        replies = sorted(client.read() for client in clients)
        check(replies, ["ERR published"] * (copies - 1) + ["OK"])

    return processor_time() - start


def main():
    write_tokens(SHOPS, ANALYSTS)

    # Random groups are the slowest to audit.
    rng = random.Random(1)
    with broker():
        analysts = [Client(name) for name in ANALYSTS]
        for i in range(120):
            check(analysts[i % 2].ask(f"SUBSCRIBE g{i} {' '.join(rng.sample(SHOPS, 200))}"), "OK 1")

    once, repeated = time_to_publish(1, copies=1), time_to_publish(2, COPIES)
    assert repeated < 3 * once, f"{COPIES} copies took {repeated:.1f} s, and one {once:.1f} s"


main()
