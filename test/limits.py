"""The shops and groups for the scripts that run the broker at its limits."""
import argparse

SHOPS = [f"shop-{number:027}" for number in range(10_000)]  # the longest names
MAX_GROUPS = 500


def option_parser(description):
    parser = argparse.ArgumentParser(description=description)
    parser.add_argument("--random", type=int, metavar="N", help="use N random halves of the shops")
    return parser


def choose_groups(rng, random_count):
    """Returns 500 groups that are like regions, or else this many random halves of the shops.

    Random halves are the slowest to audit, since they make the elimination's numbers huge.
    """
    if random_count:
        return [rng.sample(SHOPS, 5_000) for _ in range(random_count)]

    # Towns of 40, each town without its first two shops, and then every shop.
    towns = [SHOPS[start:start + 40] for start in range(0, 10_000, 40)]
    return towns + [town[2:] for town in towns[:249]] + [SHOPS]


def first_figures(rng):
    """Returns each shop's figure for round 1, which every 400th shop misses."""
    return {shop: rng.randint(0, 10**12) for i, shop in enumerate(SHOPS) if i % 400 != 0}


def first_lines(groups, figures, random_count):
    """Returns each group's line for round 1, given `first_figures`. Its name is like g007."""
    # Every tenth town's first shop is missing. Its two groups would differ by its second's figure.
    withheld = set() if random_count else set(range(250, 499, 10))
    lines = []
    for i, group in enumerate(groups):
        present = [figures[shop] for shop in group if shop in figures]
        total = f"TOTAL 1 g{i:03} {sum(present)} {len(present)}"
        lines.append(f"WITHHELD 1 g{i:03}" if i in withheld else total)

    return lines
