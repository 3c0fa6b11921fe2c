#!/usr/bin/env python3
"""Releases a quarter's records with the built program, $PROGRAM: five million rows from half a
million people, in three files. They're capped here too, and the counts must give the same release.
"""
import hashlib
import json
import os
import random
import subprocess

PEOPLE = 500_000
ROWS_EACH = 10
STATES = {f"State {s}": [f"District {d}" for d in range(60)] for s in range(50)}
PLACES = [(state, district) for state, districts in STATES.items() for district in districts]
TABLES = [
    {"name": "logins", "cap": 20},
    {"name": "people", "cap": 1, "from": "logins"},
    {"name": "forms", "cap": 1_000_000},
]


def run(arguments):
    command = [os.environ["PROGRAM"], *arguments.split()]
    return subprocess.run(command, check=True, stdout=subprocess.PIPE).stdout


def capped(person, uses, cap):
    total = sum(uses.values())
    if total <= cap:
        return uses

    def rank(place):
        text = "\n".join((person, *PLACES[place]))
        return -(cap * uses[place] % total), hashlib.sha256(text.encode()).digest(), place

    kept = {place: cap * count // total for place, count in uses.items()}
    for place in sorted(uses, key=rank)[: cap - sum(kept.values())]:
        kept[place] += 1
    return kept


with open("plan.json", "w") as file:
    states = [{"name": name, "districts": districts} for name, districts in STATES.items()]
    json.dump({"name": "quarter", "epsilon": 1, "tables": TABLES, "states": states}, file)

months = [open(f"{name}.csv", "w") for name in ("oct", "nov", "dec")]
for month in months:
    month.write("person,table,state,district,count\n")

rng = random.Random(1)
totals = {table["name"]: [0] * len(PLACES) for table in TABLES}
for _ in range(PEOPLE):
    person = f"{rng.getrandbits(64):016x}"
    home = rng.randrange(len(PLACES))
    uses = {"logins": {}, "forms": {}}
    for row in range(ROWS_EACH):
        source = "logins" if row < 7 else "forms"
        place = (home + rng.getrandbits(2)) % len(PLACES)
        count = 10**9 if rng.random() < 0.02 else rng.getrandbits(3)
        uses[source][place] = uses[source].get(place, 0) + count
        state, district = PLACES[place]
        months[row % 3].write(f"{person},{source},{state},{district},{count}\n")

    for table in TABLES:
        own = uses[table.get("from", table["name"])]
        for place, count in capped(person, own, table["cap"]).items():
            totals[table["name"]][place] += count

for month in months:
    month.close()

with open("counts.csv", "w") as file:
    file.write("table,state,district,count\n")
    for name, counts in totals.items():
        file.writelines(f"{name},{s},{d},{count}\n" for (s, d), count in zip(PLACES, counts))

with open("random", "wb") as file:
    file.write(rng.randbytes(4096))

records = f"--records oct.csv --records nov.csv --records dec.csv --rows {PEOPLE * ROWS_EACH}"
results = []
for ledger, inputs in [("from-records", records), ("from-counts", "--counts counts.csv")]:
    run(f"init --ledger {ledger} --budget 1")
    printed = run(f"release --ledger {ledger} --plan plan.json {inputs} --random random")
    with open(f"{ledger}/ledger", "rb") as file:
        results.append((printed, file.read()))

assert results[0] == results[1]
