#!/usr/bin/env python3
"""Checks that large tables take seconds.

Each digest is of a table and the history that it leaves, which other methods agreed with.
"""
import hashlib
import os
import random
import resource
import subprocess

# For each command. It's time on the processor, so that a busy machine doesn't fail the test.
SECONDS = 40


def run(*arguments):
    return subprocess.run(
        [os.environ["PROGRAM"], *arguments],
        preexec_fn=lambda: resource.setrlimit(resource.RLIMIT_CPU, (SECONDS, SECONDS)),
        text=True,
        stdout=subprocess.PIPE,
        check=True,
    ).stdout


def draw_rows(seed, count, value_counts):
    random.seed(seed)
    return [tuple(map(random.randrange, value_counts)) for _ in range(count)]


def init(store, columns, rows):
    with open("returns.csv", "w") as file:
        print(*columns.split(), "turnover", sep=",", file=file)
        for amount, row in enumerate(rows):
            print(*row, amount, sep=",", file=file)
    run("init", store, "returns.csv", "--amount", "turnover")


def check_table(store, arguments, digest):
    printed = run("table", store, *arguments.split()) + run("history", store)
    assert hashlib.sha256(printed.encode()).hexdigest().startswith(digest), arguments


def check_drawn_table(store, columns, least):
    """It's asked for again with no checkpoint, as a store that's made earlier may have none."""
    arguments = ["table", store, *columns, "--least", str(least)]
    printed = run(*arguments)
    os.remove(f"{store}/checkpoint")
    assert run(*arguments) == printed, arguments


def check_yearbook():
    init("yearbook", "region industry size form age", draw_rows(1, 5000, (12, 60, 8, 6, 10)))
    check_table("yearbook", "region industry --least 3", "7b87a55c7cad7aab")
    check_table("yearbook", "industry size --least 3", "f44ec193f37059b9")
    check_table("yearbook", "region size --least 3", "764e728cd6985701")
    check_table("yearbook", "industry form --least 3", "f647eb87c39f297f")
    check_table("yearbook", "industry age --least 3", "4b7de5901a2b01eb")
    check_table("yearbook", "region age --least 3", "76fdfc2baa60e2d6")
    check_table("yearbook", "region size form --least 3", "e6e74831725bf7f8")


def check_postcodes():
    for least, digest in [(1, "b7e332ebe84621bc"), (5, "c31250f9a681b2cc")]:
        init(f"postcodes{least}", "postcode staff", draw_rows(1, 200_000, (30_000, 2000)))
        check_table(f"postcodes{least}", f"postcode --least {least}", digest)


def check_drawn_yearbooks():
    """Any yearbook of about that size, whose crossing tables make the numbers long."""
    for seed in (2, 3):
        init(f"crossing{seed}", "a b c d e", draw_rows(seed, 4000, (40, 15, 12, 9, 7)))
        for columns in random.sample(["ab", "ac", "ad", "ae", "bc", "bd", "be", "cde"], 6):
            check_drawn_table(f"crossing{seed}", columns, random.randint(1, 4))


def check_many_values():
    """Any column of many values, whatever the order of its records and the sizes of its cells."""
    shapes = {
        "sorted": sorted(draw_rows(2, 200_000, [30_000])),
        "pairs": [(record // 2,) for record in range(60_000)],
        "reversed": [(999_999 - record // 5,) for record in range(150_000)],
        "skewed": [(int(30_000 * random.random() ** 3),) for _ in range(200_000)],
    }
    for store, rows in shapes.items():
        init(store, "a", rows)
        run("table", store, "a", "--least", "3")
        run("table", store, "a")
        check_drawn_table(store, "a", 5)


check_yearbook()
check_postcodes()
check_drawn_yearbooks()
check_many_values()
