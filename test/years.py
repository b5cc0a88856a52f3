#!/usr/bin/env python3
"""Gives the built program, $PROGRAM, years of reports and kills it as it works. What it publishes
has to match a count that's made here.

Arguments, for a larger run by hand: OFFICES MONTHS ROWS
"""
import collections
import concurrent.futures
import csv
import os
import random
import subprocess
import sys
import threading
import time

OFFICES, MONTHS, ROWS = map(int, sys.argv[1:] or (12, 60, 300))
ACTIVITIES = ["food", "water", "shelter", "cash", "health", "seeds"]
SYNC = [os.environ["PROGRAM"], "sync", "--inbox", "in", "--books", "books", "--settle", "20ms"]
rng = random.Random(1)
accepted = {}
QUARTER = ["--from", "2021-01", "--to", "2021-03"]


def write(name, text):
    os.makedirs(os.path.dirname(f"in/{name}"), exist_ok=True)
    with open(f"in/{name}", "w") as file:
        file.write(text)


def send(office, month, what="whole"):
    name = f"office{office}/{2020 + month // 12}-{month % 12 + 1:02}.csv"
    # Neighboring offices share districts and households.
    rows = [
        (
            f"district{office + rng.randrange(3)}",
            rng.choice(ACTIVITIES),
            f"hh-{office * ROWS * 5 + rng.randrange(ROWS * 10)}",
            rng.randrange(500),
        )
        for _ in range(ROWS)
    ]
    text = "district,activity,household,amount\n"
    text += "".join(",".join(map(str, row)) + "\n" for row in rows)
    text += f"END,,{len(rows)},{sum(row[3] for row in rows)}"
    if what == "whole":
        write(name, text)
        accepted[name] = rows
    elif what == "cut":
        write(name, text[: rng.randrange(len(text))])
    else:
        write(name, "WITHDRAWN\n")
        accepted.pop(name, None)


def fresh_count(months=("",), merges={}):
    amounts, households = collections.Counter(), collections.defaultdict(set)
    for name, rows in accepted.items():
        if not any(month in name for month in months):
            continue
        for district, activity, household, amount in rows:
            district = merges.get(district, district)
            for total in [("", ""), (district, ""), ("", activity), (district, activity)]:
                amounts[total] += amount
                households[total].add(household)
    return {total: (amounts[total], len(households[total])) for total in households}


def sheet(name):
    with open(f"books/published/{name}.csv", newline="") as file:
        return list(csv.DictReader(file))


def figures_in(rows):
    return {
        (row["district"], row["activity"]): (int(row["amount"]), int(row["households"]))
        for row in rows
    }


def check_sheets():
    figures = figures_in(sheet("figures"))
    assert figures == fresh_count(), "the figures differ from a fresh count"

    # Each revision starts where the last one left that total, and they end at the figures.
    traced = collections.defaultdict(lambda: (0, 0))
    for row in sheet("revisions"):
        if row["total"]:
            total = (row["district"], row["activity"])
            assert traced[total] == (int(row["amount_before"]), int(row["households_before"])), row
            traced[total] = (int(row["amount_after"]), int(row["households_after"]))
    assert {total: last for total, last in traced.items() if last != (0, 0)} == figures


def run(label, command, exit_code):
    start = time.monotonic()
    result = subprocess.run(command, capture_output=True, text=True)
    assert result.returncode == exit_code, (label, result.returncode, result.stderr[-2000:])
    print(f"{label}: {time.monotonic() - start:.2f} s")
    return result.stdout


def ask(label, arguments, exit_code):
    output = run(label, [SYNC[0], *arguments, "--books", "books"], exit_code)
    return list(csv.DictReader(output.splitlines()))


def check_quarter(exit_code):
    rows = ask("a quarter's figures", ["figures", *QUARTER], exit_code)
    assert figures_in(rows) == fresh_count(["2021-01", "2021-02", "2021-03"])
    return rows


def check_why(label, arguments, total, end):
    """The rows have to lead from `total` to `end`."""
    for row in ask(label, ["why", *arguments], 1):
        assert total == (int(row["amount_before"]), int(row["households_before"])), row
        total = (int(row["amount_after"]), int(row["households_after"]))
    assert total == end


def kill_midway():
    """Kills a sync shortly after its first revision."""
    with subprocess.Popen(SYNC, stdout=subprocess.PIPE, stderr=subprocess.DEVNULL) as keeper:
        assert keeper.stdout.readline().startswith(b"revision")
        time.sleep(rng.random() / 200)
        keeper.kill()


def sync_beside_questions():
    """Eight loops keep asking, so that one question or another always has the books."""
    is_done = threading.Event()

    def keep_asking():
        while not is_done.is_set():
            question = [SYNC[0], "why", "--books", "books", "--since", "0", *QUARTER]
            subprocess.run(question, stdout=subprocess.DEVNULL, check=True)

    with concurrent.futures.ThreadPoolExecutor(8) as pool:
        loops = [pool.submit(keep_asking) for _ in range(8)]
        try:
            time.sleep(1)
            run("a correction beside eight loops of why", ["timeout", "60", *SYNC], 0)
        finally:
            is_done.set()
        for loop in loops:
            loop.result()


reports = [(office, month) for office in range(OFFICES) for month in range(MONTHS)]
for report in reports:
    send(*report)
run(f"taking in {len(reports)} reports of {ROWS} rows", SYNC, 0)
check_sheets()

send(*reports[0])
assert run("one correction", SYNC, 0).count("revision") == 1
assert run("no change", SYNC, 0) == ""
send(*reports[0])
sync_beside_questions()
given = check_quarter(0)

for report in rng.sample(reports, len(reports) * 3 // 4):
    send(*report, rng.choice(["whole", "whole", "whole", "cut", "withdrawn"]))
for _ in range(5):
    kill_midway()
run("recovering from five kills", SYNC, 1)
check_sheets()
run("audit", [SYNC[0], "audit", "--books", "books"], 0)

revision = given[0]["revision"]
assert ask("the quarter as it was", ["figures", *QUARTER, "--at", revision], 0) == given
was, now = figures_in(given), figures_in(check_quarter(1))
since, food = ["--since", revision, *QUARTER], ("district1", "food")
check_why("why it moved", since, was["", ""], now["", ""])
part = ["--district", food[0], "--activity", food[1]]
check_why("why a part of it did", since + part, was[food], now[food])

everything = figures_in(sheet("figures"))
assert figures_in(ask("all the years' figures", ["figures"], 1)) == everything
check_why("their whole history", ["--since", "0"], (0, 0), everything["", ""])

merges = {"district1": "district2", "district3": "district2", "district5": "district4"}
options = [f"--merge={name}={target}" for name, target in merges.items()]
merged = figures_in(ask("with districts merged", ["figures", *options], 1))
assert merged == fresh_count(merges=merges)
history = ["--since", "0", "--district", "district3", *options]
check_why("a merged district's history", history, (0, 0), merged["district2", ""])
