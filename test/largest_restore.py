#!/usr/bin/env python3
"""Restores a backup at the broker's limit of 10,000 shops, and renames one of them."""
import os
import shutil
import subprocess

import limits
from harness import Client, broker, check, command, report_all, timed, write_tokens

*SHOPS, NEW_NAME = limits.SHOPS
FIGURES = dict.fromkeys(SHOPS, 10**12)


def main():
    write_tokens(SHOPS, ["ann"])
    with broker():
        check(Client("ann").ask(f"MATCH all {' '.join(SHOPS)}"), "OK 1")
        report_all(1, FIGURES)
        check(Client("team").ask("PUBLISH 1"), "OK")
        report_all(2, FIGURES)

    shutil.copytree("data", "backup")
    with broker():
        check(Client("team").ask("PUBLISH 2"), "OK")
        check(Client("team").ask("PUBLISH 3"), "ERR no-reports")

    shutil.rmtree("data")
    os.rename("backup", "data")

    # The last shop is renamed, and the backup has its figure for round 2.
    write_tokens(SHOPS[:-1] + [NEW_NAME], ["ann"])
    with timed("a start that's refused"):
        refused = subprocess.run(command(), capture_output=True, text=True, timeout=60)
        check(refused.returncode, 2)
        assert SHOPS[-1] in refused.stderr and NEW_NAME in refused.stderr, refused.stderr

    with timed("a start that drops two rounds' figures"), broker(options=["--resume-at", "3"]):
        check(Client(NEW_NAME).ask("ROUND"), "OK 3 open")

    with broker():
        ann = Client("ann")
        check(ann.ask("LATEST all"), "ERR no-figures")
        check(Client("team").ask("PUBLISH 3"), "ERR no-reports")
        check(Client("team").ask("PUBLISH 3 EMPTY"), "OK")
        check([ann.read(), ann.read()], ["MATCHED 3 all 0 0 0", "END 3"])
        replayed = [ann.ask("REPLAY 1")] + [ann.read() for _ in range(4)]
        check(replayed, ["MATCHED 1 all 0 0 0", "END 1", "MATCHED 3 all 0 0 0", "END 3", "OK"])


main()
