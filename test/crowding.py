#!/usr/bin/env python3
"""Checks that a member who takes every connection they can get doesn't shut the others out."""
import resource

from harness import Client, TurnedAway, broker, check, write_tokens

MAX_FILES = 512  # The broker inherits this, and then has room for about 200 connections.


def open_all(name):
    clients = []
    try:
        while True:
            clients.append(Client(name))
    except TurnedAway:
        return clients


def main():
    resource.setrlimit(resource.RLIMIT_NOFILE, (MAX_FILES, MAX_FILES))
    write_tokens(["a", "b"], ["ann", "bob"])
    with broker():
        held = open_all("ann")
        check(Client("a").ask("REPORT 1 100"), "OK")
        check(held[0].ask("ROUND"), "OK 1 open")


main()
