#!/usr/bin/env python3
"""Checks a million files through a ledger of 100,000 entries, half of which cover every file."""
import os
from pathlib import Path

from program import expect

BOXES, FILES_IN_BOX, LOOSE_IN_BOX, RENAMES = 1000, 1000, 49, 49_999


def move(old, new):
    os.rename(f"archive/{old}", f"archive/{new}")
    ledger.append(f"moved {old} -> {new}\n")


# A box's files are links to one file, since those are much quicker to make.
for box in range(BOXES):
    os.makedirs(f"archive/top0/box{box:03}")
    first = f"archive/top0/box{box:03}/000"
    Path(first).write_text(f"{box}\n")
    for file in range(1, FILES_IN_BOX):
        os.link(first, f"archive/top0/box{box:03}/{file:03}")

Path("page").write_text(expect(0, "record", "archive"))
listed = expect(0, "list", "archive")
Path("list").write_text(listed)

ledger = []
os.mkdir("archive/top0/loose")
for box in range(BOXES):
    move(f"top0/box{box:03}", f"top0/case{BOXES - box}")
    for file in range(LOOSE_IN_BOX):
        move(f"top0/case{BOXES - box}/{file:03}", f"top0/loose/{file}-{box}")
for number in range(RENAMES):
    move(f"top{number}", f"top{number + 1}")
Path("archive/Thumbs.db").touch()
ledger.append("added Thumbs.db\n")
assert len(ledger) == 100_000
Path("ledger").write_text("".join(ledger))

assert expect(0, "list", "archive", "--ledger", "ledger") == listed
assert expect(0, "check", "archive", "page", "--ledger", "ledger").splitlines() == [
    "INTACT: no change in 1,000,000 files",
    "ledger: 1,000,000 moved, 1 added",
]

# With a file lost, the entries are replayed on the list too.
top = f"top{RENAMES}"
os.remove(f"archive/{top}/case1/999")
os.remove(f"archive/{top}/loose/7-3")
Path(f"archive/{top}/loose/7-3").write_text("damaged\n")
check = ["check", "archive", "page", "--list", "list", "--ledger", "ledger"]
assert expect(1, *check).splitlines() == [
    "CHANGED: 2 of 1,000,000 files",
    f"changed 3008 top0/box003/007 -> {top}/loose/7-3",
    "missing 1000000 top0/box999/999",
    "ledger: 999,999 moved, 1 added",
]

# With the top folder's last name ignored, each file is followed there, and no entry covers any.
idle = "".join(f"onepage: ledger line {line} covers no file\n" for line in range(1, len(ledger)))
refusal = f"{idle}onepage: --ignore covers the recorded file top0/box000/000\n"
assert expect(2, *check, "--ignore", top, message=refusal) == ""
