#!/usr/bin/env python3
"""Publishes 400,000 counts with the built program, $PROGRAM, and checks every figure.

The tables run from almost no noise to the widest that a plan allows, and from counts of zero to
the largest that a state may have.
"""
import csv
import json
import os
import subprocess

DISTRICTS = [f"d{i}" for i in range(2000)]
STATES = [f"s{i}" for i in range(50)]

# Each table has a cap, a share of epsilon in millionths, and a true count for each position.
TABLES = {
    "sparse": (5, 499_999, lambda i: 900 if i % 100 == 0 else 0),
    "busy": (20, 500_000, lambda i: 10_000 + i),
    "sharp": (1, 9_000_000, lambda i: i % 3),
    "widest": (1_000_000, 1, lambda i: 10**15 // len(DISTRICTS)),
}


def run(arguments):
    command = [os.environ["PROGRAM"], *arguments.split(), "--ledger", "book"]
    return subprocess.run(command, check=True, stdout=subprocess.PIPE).stdout


with open("plan.json", "w") as file:
    tables = [{"name": n, "cap": cap, "weight": w} for n, (cap, w, _) in TABLES.items()]
    states = [{"name": name, "districts": DISTRICTS} for name in STATES]
    json.dump({"name": "large", "epsilon": 10, "tables": tables, "states": states}, file)

with open("counts.csv", "w") as file:
    file.write("table,state,district,count\n")
    for name, (_, _, truth) in TABLES.items():
        for state in STATES:
            file.writelines(f"{name},{state},{d},{truth(i)}\n" for i, d in enumerate(DISTRICTS))

# The bytes are fixed, so that the ranges can't miss by luck.
with open("random", "wb") as file:
    file.write(bytes(range(32)))

run("init --budget 10")
printed = run("release --plan plan.json --counts counts.csv --random random")
assert run("show large") == printed

report = json.loads(printed)
assert report["budget"] == {"total": 10, "spent": 10, "remaining": 0}
assert [table["name"] for table in report["tables"]] == list(TABLES)
for table in report["tables"]:
    truth = TABLES[table["name"]][2]
    assert [figures["state"]["name"] for figures in table["states"]] == STATES
    hits = 0
    for figures in table["states"]:
        districts = figures["districts"]
        assert [district["name"] for district in districts] == DISTRICTS
        assert sum(district["count"] for district in districts) == figures["state"]["count"]
        for i, district in enumerate(districts):
            assert type(district["count"]) is int
            assert 0 <= district["low"] <= district["count"] <= district["high"] < 2**53
            hits += district["low"] <= truth(i) <= district["high"]

    # The chance is at least 0.95, and the standard error is 0.0007.
    assert hits / (len(STATES) * len(DISTRICTS)) >= 0.947, (table["name"], hits)


def check_csv(report, options=""):
    """The CSV has the same figures as the JSON, in the same order."""
    expected = [["table", "state", "district", "count", "low", "high"]]
    for table in report["tables"]:
        for figures in table["states"]:
            state = figures["state"]
            for name, figure in [("", state)] + [(d["name"], d) for d in figures["districts"]]:
                numbers = [str(figure[field]) for field in ("count", "low", "high")]
                expected.append([table["name"], state["name"], name, *numbers])

    lines = run(f"show large --csv {options}").decode("utf-8-sig").splitlines()
    assert list(csv.reader(lines)) == expected


def round_state(figures, step):
    """Rounds a state's figures in place, by the rules in NOTES.md."""
    state, districts = figures["state"], figures["districts"]
    state["count"] = (2 * state["count"] + step) // (2 * step) * step
    raised = state["count"] // step - sum(district["count"] // step for district in districts)
    for rank, district in enumerate(sorted(districts, key=lambda d: -(d["count"] % step))):
        district["count"] = (district["count"] // step + (rank < raised)) * step

    assert sum(district["count"] for district in districts) == state["count"]
    for figure in [state] + districts:
        figure["low"] -= figure["low"] % step
        figure["high"] += -figure["high"] % step


check_csv(report)

for step in (7, 100, 1_000_000):
    rounded = json.loads(printed)
    for table in rounded["tables"]:
        for figures in table["states"]:
            round_state(figures, step)

    assert json.loads(run(f"show large --round {step}")) == rounded, step
    check_csv(rounded, f"--round {step}")

assert run("show large --round 1") == printed
