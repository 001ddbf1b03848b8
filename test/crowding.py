#!/usr/bin/env python3
"""Checks that a member who takes every connection they can get doesn't shut the others out."""
import itertools
import resource

from harness import Client, TurnedAway, broker, check, write_tokens

MAX_FILES = 512  # The broker inherits this, and then has room for about 200 connections.


def open_all(name):
    clients = []
    try:
        while True:
            clients.append(Client(name))
    except TurnedAway:
        return clients


def run_round(round):
    """Has another member of each role do their part."""
    analyst = Client("bob")
    check(analyst.ask("SUBSCRIBE east b c"), f"OK {round}")
    for shop in ["b", "c"]:
        check(Client(shop).ask(f"REPORT {round} 100"), "OK")

    check(Client("team").ask(f"PUBLISH {round}"), "OK")
    check([analyst.read(), analyst.read()], [f"TOTAL {round} east 200 2", f"END {round}"])
    check(analyst.ask("UNSUBSCRIBE east"), "OK")


def main():
    resource.setrlimit(resource.RLIMIT_NOFILE, (MAX_FILES, MAX_FILES))
    write_tokens(["a", "b", "c"], ["ann", "bob"], team=["team", "tess"])

    # The connections are left idle, between requests or partway through one.
    cases = itertools.product(["a", "ann", "tess"], ["", "ROUND\n", "ROU"])
    for round, (name, sent) in enumerate(cases, start=1):
        with broker():
            held = open_all(name)
            for client in held:
                print(sent, end="", file=client.stream, flush=True)

            run_round(round)


main()
