#!/usr/bin/env python3
"""Checks archives against the pages in pages/, which are kept just as they were once printed.

People have pages like these on paper. If this fails, mend the program: never print the pages again,
and never change the archive that `entries` describes.
"""
import os
from pathlib import Path

import model
from program import expect, run

PAGES = Path(__file__).parent / "pages"

# Each page's name, and its files, tolerance, field and degree.
KEPT = {
    "group-for-each-file": (12, 3, 2, 0),
    "field-4": (64, 2, 4, 2),
    "field-5": (100, 2, 5, 2),
    "field-8": (500, 3, 8, 2),
    "field-9": (1400, 3, 9, 3),
    "field-16": (4000, 5, 16, 2),
    "field-25": (15_000, 10, 25, 2),
    "field-27": (16_000, 8, 27, 2),
    "field-32": (1000, 9, 32, 1),
}


def deed(number):
    return b"box%d/deed%d" % (number % 7, number)


def entries(count):
    """An archive of files (f), a link (l) and a pipe (s), with names that are easy to missort."""
    archive = {
        b".hidden": b"f",
        b"Zoning": b"f" + bytes(range(251)) * 1200,
        b"box0.txt": b"findex\r\n",
        "caf\u00e9 menu".encode(): b"fsoup\n",
        b"odd\n\xff": b"f\0",
        b"latest": b"lbox0/deed0",
        b"pipe": b"s",
    }
    for number in range(count - len(archive)):
        archive[deed(number)] = b"fdeed %d\n" % number
    return archive


def create(folder, archive):
    for name, entry in archive.items():
        path, kind, held = Path(folder, os.fsdecode(name)), entry[:1], entry[1:]
        path.parent.mkdir(parents=True, exist_ok=True)
        if kind == b"f":
            path.write_bytes(held)
        elif kind == b"l":
            os.symlink(held, path)
        else:
            os.mkfifo(path)


assert sorted(path.stem for path in PAGES.iterdir()) == sorted(KEPT)
for label, (files, tolerance, order, degree) in KEPT.items():
    page, archive = PAGES / f"{label}.txt", entries(files)
    create(label, archive)
    kept = page.read_text().splitlines()
    assert kept == model.page(archive, "2027-01-07", tolerance, order, degree), label
    assert expect(0, "check", label, page) == f"INTACT: no change in {files:,} files\n"

    exit_code, printed, warnings = run("record", label, "--tolerance", str(tolerance))
    assert exit_code == 0, warnings
    fresh = printed.splitlines()
    assert fresh == model.page(archive, fresh[0].split()[5], tolerance, order, degree), label

    # The old page still names as many changes as it promised.
    changed = sorted(deed(number * (files - 8) // tolerance) for number in range(tolerance))
    create(label, {name: b"fforged" for name in changed})
    names = sorted(archive)
    report = expect(1, "check", label, page).splitlines()
    assert report == [f"CHANGED: {tolerance} of {files:,} files"] + [
        f"changed {names.index(name) + 1} {name.decode()}" for name in changed
    ]
