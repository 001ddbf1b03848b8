#!/usr/bin/env python3
"""Restores a backup at the broker's limit of 10,000 shops, and renames one of them."""
import os
import shutil
import subprocess
from concurrent.futures import ThreadPoolExecutor

from harness import Client, broker, check, command, timed, write_tokens

*SHOPS, NEW_NAME = [f"shop-{number:027}" for number in range(10_000)]  # the longest names


def report_all(round, shops):
    with ThreadPoolExecutor(50) as pool:
        replies = pool.map(lambda shop: Client(shop).ask(f"REPORT {round} {10**12}"), shops)
        check(set(replies), {"OK"})


def main():
    write_tokens(SHOPS, ["ann"])
    with broker():
        check(Client("ann").ask(f"MATCH all {' '.join(SHOPS)}"), "OK 1")
        report_all(1, SHOPS)
        check(Client("team").ask("PUBLISH 1"), "OK")
        report_all(2, SHOPS)

    shutil.copytree("data", "backup")
    with broker():
        check(Client("team").ask("PUBLISH 2"), "OK")
        check(Client("team").ask("PUBLISH 3"), "ERR no-reports")

    shutil.rmtree("data")
    os.rename("backup", "data")

    # The last shop is renamed, and the backup has its figure for round 2.
    write_tokens(SHOPS[:-1] + [NEW_NAME], ["ann"])
    with timed("a start that's refused"):
        refused = subprocess.run(command(), capture_output=True, text=True, timeout=60)
        check(refused.returncode, 2)
        assert SHOPS[-1] in refused.stderr and NEW_NAME in refused.stderr, refused.stderr

    with timed("a start that drops two rounds' figures"), broker(options=["--resume-at", "3"]):
        check(Client(NEW_NAME).ask("ROUND"), "OK 3 open")

    with broker():
        ann = Client("ann")
        check(ann.ask("LATEST all"), "ERR no-figures")
        check(Client("team").ask("PUBLISH 3"), "ERR no-reports")
        check(Client("team").ask("PUBLISH 3 EMPTY"), "OK")
        check([ann.read(), ann.read()], ["MATCHED 3 all 0 0 0", "END 3"])
        replayed = [ann.ask("REPLAY 1")] + [ann.read() for _ in range(4)]
        check(replayed, ["MATCHED 1 all 0 0 0", "END 1", "MATCHED 3 all 0 0 0", "END 3", "OK"])


main()
