#!/usr/bin/env python3
"""Lists 200,000 files on a real disk, while another thread keeps changing the archive."""
import os
import threading
from pathlib import Path

from program import run

YEARS, FILES_IN_YEAR, RUNS = range(1910, 1915), 40_000, 10
CHANGED = (2, "", "onepage: the archive changed while it was being listed\n")


def lists_while_moving(here, there, *options):
    """Returns what each run gave, while something is moved to and fro."""
    is_done = threading.Event()

    def move():
        while not is_done.wait(0.001):
            os.rename(here, there)
            is_done.wait(0.001)
            os.rename(there, here)

    mover = threading.Thread(target=move)
    mover.start()
    try:
        return [run("list", "m", *options) for _ in range(RUNS)]
    finally:
        is_done.set()
        mover.join()


# A year's files are links to one file, since those are much quicker to make.
for year in YEARS:
    os.makedirs(f"m/{year}")
    Path(f"m/{year}/0").touch()
    for file in range(1, FILES_IN_YEAR):
        os.link(f"m/{year}/0", f"m/{year}/{file}")
Path("m/1914/deed.txt").touch()

still = run("list", "m")
assert (still[0], still[1].count("\n")) == (0, 200_001), still[2]

for here, there in [("m/1914", "m/1914-old"), ("m/1914/deed.txt", "m/1910/deed.txt")]:
    os.rename(here, there)
    moved = run("list", "m")
    os.rename(there, here)
    for found in lists_while_moving(here, there):
        assert found in (still, moved, CHANGED), (here, found[0], found[1].count("\n"), found[2])

Path("m/1910/.DS_Store").touch()
for found in lists_while_moving("m/1910/.DS_Store", "m/1914/.DS_Store", "--ignore", ".DS_Store"):
    assert found == still, (found[0], found[2])
