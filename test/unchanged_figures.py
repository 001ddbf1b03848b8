#!/usr/bin/env python3
"""Checks that the log doesn't show how many shops reported the same figure as in the round before.

The store logs how many rows a change edited, but only if that's more than a scene has time for.
"""
import shutil

from harness import Client, broker, check, report_all, write_tokens
from limits import SHOPS


def counts_logged(figures):
    with open("log", "w") as log, broker(log):
        for round, cents in enumerate(figures, start=1):
            report_all(round, dict.fromkeys(SHOPS, cents))
            check(Client("team").ask(f"PUBLISH {round}"), "OK")

    shutil.rmtree("data")
    with open("log") as log:
        return [line for line in log if " rows" in line]


def main():
    write_tokens(SHOPS, [])
    unchanged = counts_logged([250, 250])
    print(unchanged)
    assert unchanged, "the store no longer logs a count of rows"
    check(counts_logged([250, 251]), unchanged)


main()
