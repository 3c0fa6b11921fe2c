#!/usr/bin/env python3
"""Points --ledger at another ledger while the built program, $PROGRAM, releases 400,000 counts."""
import fcntl
import json
import os
import subprocess
import time
from pathlib import Path

PROGRAM = os.environ["PROGRAM"]


def run(arguments):
    return subprocess.run([PROGRAM, *arguments.split()], check=True, stdout=subprocess.PIPE).stdout


def write_inputs(name, size):
    """Returns the options for a release of `size` counts."""
    districts = [f"d{i}" for i in range(size)]
    tables = [{"name": "logins", "cap": 10}]
    states = [{"name": "Ohio", "districts": districts}]
    plan = {"name": name, "epsilon": 1, "tables": tables, "states": states}
    Path(f"{name}.json").write_text(json.dumps(plan))
    rows = "".join(f"logins,Ohio,{district},5\n" for district in districts)
    Path(f"{name}.csv").write_text("table,state,district,count\n" + rows)
    return f"--plan {name}.json --counts {name}.csv --random /dev/urandom"


BIG, SMALL = write_inputs("big", 400_000), write_inputs("small", 2)


def is_locked(folder):
    handle = os.open(folder, os.O_RDONLY)
    try:
        fcntl.flock(handle, fcntl.LOCK_SH | fcntl.LOCK_NB)
        return False
    except BlockingIOError:
        return True
    finally:
        os.close(handle)


def start_release(ledger):
    """Returns once the release has had time to read its ledger, and is drawing its noise."""
    command = [PROGRAM, *f"release --ledger {ledger} {BIG}".split()]
    release = subprocess.Popen(command, stdout=open("printed", "wb"))
    while release.poll() is None and not is_locked(ledger):
        time.sleep(0.01)

    time.sleep(0.1)
    return release


def make_other(folder):
    run(f"init --ledger {folder} --budget 1")
    run(f"release --ledger {folder} {SMALL}")
    return Path(folder, "ledger").read_bytes()


def check(release, own, other, other_bytes):
    assert release.wait() == 0
    assert Path(other, "ledger").read_bytes() == other_bytes, f"{other} was changed"
    assert run(f"show --ledger {own} big") == Path("printed").read_bytes()


# A link is repointed.
run("init --ledger a --budget 5")
saved = make_other("b")
os.symlink("a", "current")
os.symlink("b", "next")
release = start_release("current")
os.replace("next", "current")
check(release, "a", "b", saved)

# The folder is renamed, and a new ledger is started under its old name.
run("init --ledger data --budget 5")
release = start_release("data")
os.rename("data", "old")
check(release, "old", "data", make_other("data"))
