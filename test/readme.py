#!/usr/bin/env python3
"""Runs README.md's example as it's shown, but with this script's build and port."""
import os
import re
import subprocess
from pathlib import Path

from harness import PORT, check

README = (Path(__file__).parent.parent / "README.md").read_text().replace("7000", str(PORT))


def blocks(language):
    return re.findall(f"```{language}\n(.*?)```", README, re.DOTALL)


def main():
    start, define_ask = blocks("sh")
    os.mkdir("tmp")
    os.symlink(os.environ["PROGRAM"], "tmp/main")

    # With exec, killing the shell kills the broker.
    start = start.replace("stet build\n", "").replace("tmp/main", "exec tmp/main")
    process = subprocess.Popen(["bash", "-c", start], stdout=subprocess.PIPE)
    try:
        assert process.stdout.readline().startswith(b"listening")
        _, *steps = "".join(blocks("console")).split("$ ")
        assert steps, "README.md shows no requests"
        for step in steps:
            command, shown = step.split("\n", 1)
            shell = ["bash", "-c", define_ask + command]
            check(subprocess.check_output(shell, text=True, timeout=60), shown)
    finally:
        process.kill()
        process.wait()


main()
