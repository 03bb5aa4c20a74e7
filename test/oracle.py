#!/usr/bin/env python3
"""Compares the built program with elimination in Python's fractions, record by record.

The queries are spread over many runs, so numbers of over 64 bits pass through the checkpoint.
"""
import os
import random
import subprocess
from fractions import Fraction

RECORDS = 64


def run(*arguments, stdin=""):
    command = [os.environ["PROGRAM"], *arguments]
    return subprocess.run(command, input=stdin, text=True, stdout=subprocess.PIPE, check=True).stdout


def subtract(row, factor, other):
    return [a - factor * b for a, b in zip(row, other)] if factor else row


def with_sum(rows, selected):
    """Adds an equation to reduced rows, which are keyed by their pivots."""
    added = [Fraction(record in selected) for record in range(RECORDS)]
    for pivot, row in rows.items():
        added = subtract(added, added[pivot], row)

    pivot = next((record for record, cell in enumerate(added) if cell), None)
    if pivot is None:
        return rows

    added = [cell / added[pivot] for cell in added]
    return {pivot: added, **{key: subtract(row, row[pivot], added) for key, row in rows.items()}}


def check(store, smallest, largest):
    amounts = [random.randrange(-10**12, 10**12) for _ in range(RECORDS)]
    with open("returns.csv", "w") as file:
        file.write("id,amount\n")
        file.writelines(f"{record},{amount}\n" for record, amount in enumerate(amounts))
    run("init", store, "returns.csv", "--amount", "amount")

    rows, refusals = {}, 0
    for _ in range(12):
        queries, expected = "", []
        for _ in range(8):
            selected = random.sample(range(RECORDS), random.randint(smallest, largest))
            queries += f"id in ({', '.join(map(str, selected))})\n"
            trial = with_sum(rows, selected)
            if any(sum(cell != 0 for cell in row) == 1 for row in trial.values()):
                expected.append("refused")
                refusals += 1
            else:
                expected.append(f"{sum(amounts[record] for record in selected)}.00")
                rows = trial

        answers = run("batch", store, stdin=queries).splitlines()
        assert answers == expected, (store, queries, answers, expected)

    assert refusals > 0, store


random.seed(1)
check("pairs", 2, 2)
check("sparse", 2, 5)
check("dense", 24, 40)
