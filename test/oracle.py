#!/usr/bin/env python3
"""Compares the built program with elimination in Python's fractions, record by record.

The queries are spread over many runs, so numbers of over 64 bits pass through the checkpoint.
"""
import collections
import itertools
import os
import random
import subprocess
from fractions import Fraction

RECORDS = 64


def run(*arguments, stdin=""):
    command = [os.environ["PROGRAM"], *arguments]
    return subprocess.run(command, input=stdin, text=True, stdout=subprocess.PIPE, check=True).stdout


def subtract(row, factor, other):
    return [a - factor * b for a, b in zip(row, other)] if factor else row


def remainder(rows, selected):
    """Returns what reduced rows, which are keyed by their pivots, leave unknown of a sum."""
    added = [Fraction(record in selected) for record in range(RECORDS)]
    for pivot, row in rows.items():
        added = subtract(added, added[pivot], row)
    return added


def with_sum(rows, selected):
    """Adds an equation to reduced rows."""
    added = remainder(rows, selected)
    pivot = next((record for record, cell in enumerate(added) if cell), None)
    if pivot is None:
        return rows

    added = [cell / added[pivot] for cell in added]
    return {pivot: added, **{key: subtract(row, row[pivot], added) for key, row in rows.items()}}


def reveals_a_record(rows):
    return any(sum(cell != 0 for cell in row) == 1 for row in rows.values())


def check(store, smallest, largest):
    amounts = [random.randrange(-10**12, 10**12) for _ in range(RECORDS)]
    with open("returns.csv", "w") as file:
        file.write("id,amount\n")
        file.writelines(f"{record},{amount}\n" for record, amount in enumerate(amounts))
    run("init", store, "returns.csv", "--amount", "amount")

    rows, refusals = {}, 0
    for _ in range(12):
        queries, expected = "", []
        for _ in range(8):
            selected = random.sample(range(RECORDS), random.randint(smallest, largest))
            queries += f"id in ({', '.join(map(str, selected))})\n"
            trial = with_sum(rows, selected)
            if reveals_a_record(trial):
                expected.append("refused")
                refusals += 1
            else:
                expected.append(f"{sum(amounts[record] for record in selected)}.00")
                rows = trial

        answers = run("batch", store, stdin=queries).splitlines()
        assert answers == expected, (store, queries, answers, expected)

    assert refusals > 0, store


ALL = "(all)"
REST = "(rest)"


def table_lines(records, covered, columns):
    """Returns each line's values and records, in the printed order."""
    lines = collections.defaultdict(set)
    for record in covered:
        for values in itertools.product(*[(records[record][column], ALL) for column in columns]):
            lines[values].add(record)
    return sorted(lines.items(), key=lambda line: [(value == ALL, value) for value in line[0]])


def footer_case(rows, rest, small, secrets):
    """Says what showing the total of these records would do, after a table's releases."""
    trial = with_sum(rows, rest)
    if reveals_a_record(trial):
        return "gives away a record"
    if rest in small:
        return "is a small line" if rest in secrets else "is a known small line"
    if any(not any(remainder(trial, secret)) for secret in secrets):
        return "gives away a small line"

    # A footer isn't recorded, so later queries are only safe if it follows from the history.
    assert not any(remainder(rows, rest))
    return "harmless" if rest else "empty"


def check_tables(store, counts, reasons, footers):
    """Asks one store for tables of its first records, and counts the reasons for its decisions."""
    choices = {"a": ["x", "", "y"], "b": ["10", "9", "Z", "z"], "c": ["p", "p", "p", "q"]}
    records = [{name: random.choice(values) for name, values in choices.items()} for _ in range(RECORDS)]
    amounts = [random.randrange(-10**12, 10**12) for _ in range(RECORDS)]
    with open("returns.csv", "w") as file:
        file.write("id,a,b,c,amount\n")
        for at, record in enumerate(records):
            file.write(f"{at},{','.join(record.values())},{amounts[at]}\n")
    run("init", store, "returns.csv", "--amount", "amount")

    rows, released, history = {}, [], []
    for turns in [([], ["--rest"], []), (["--rest"], [], ["--rest"])] * 2:
        columns = random.sample(list(choices), random.randint(1, 3))
        least = random.choice([1, 3, 4, 6, 12])
        count = random.choice(counts)
        conditions = [f"(id < {count})"] if count < RECORDS else []
        arguments = ["table", store, *columns, "--least", str(least)]
        arguments += ["--where", f"id < {count}"] if conditions else []

        lines = table_lines(records, range(count), columns)
        small = [selected for _, selected in lines if len(selected) < least]
        secrets = [selected for selected in small if any(remainder(rows, selected))]
        reasons["known already"] += len(small) - len(secrets)

        totals = {}
        for values, selected in sorted(lines, key=lambda line: (-line[0].count(ALL), -len(line[1]))):
            trial = with_sum(rows, selected)
            if len(selected) < least:
                reasons["small"] += 1
            elif reveals_a_record(trial):
                reasons["refused"] += 1
            elif any(not any(remainder(trial, secret)) for secret in secrets):
                reasons["gives away a small line"] += 1
            else:
                totals[values] = f"{sum(amounts[record] for record in selected)}.00"
                reasons["repeat" if selected in released else "released"] += 1
                if selected not in released:
                    own = [f"{name} = " + (value or '""') for name, value in zip(columns, values) if value != ALL]
                    query = " and ".join(conditions + own) or "all"
                    history.append(f"{len(history) + 1}. {len(selected)} records: {query}")
                    released.append(selected)
                    rows = trial

        rest = set().union(*[selected for values, selected in lines if ALL not in values and values not in totals])
        footer = (REST,) * len(columns)
        case = footer_case(rows, rest, small, secrets)
        footers[case] += 1
        if case in ("harmless", "empty"):
            totals[footer] = f"{sum(amounts[record] for record in rest)}.00"

        # The first real table makes the releases, with or without its footer.
        for options in [["--preview"], ["--preview", "--rest"], *turns]:
            shown = dict.fromkeys(totals, "shown") if "--preview" in options else totals
            printed = lines + [(footer, rest)] if "--rest" in options else lines
            expected = [[*columns, "records", "total"]]
            expected += [[*values, str(len(selected)), shown.get(values, "withheld")] for values, selected in printed]
            assert run(*arguments, *options).splitlines() == list(map(",".join, expected)), (arguments, options)

        assert run("history", store).splitlines() == history, arguments


random.seed(1)
check("pairs", 2, 2)
check("sparse", 2, 5)
check("dense", 24, 40)

reasons, footers = collections.Counter(), collections.Counter()
for number in range(20):
    check_tables(f"tables{number}", [RECORDS, RECORDS, RECORDS - 2, 30], reasons, footers)
assert len(reasons) == 6 and min(reasons.values()) >= 20, reasons

# Tables that are tiny, or that differ by a few records, often have their grand totals withheld.
for number in range(40):
    check_tables(f"narrow{number}", [1, 5, 10, 11, 12, 13, 14], reasons, footers)
assert len(footers) == 6 and min(footers.values()) >= 3, footers
