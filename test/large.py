#!/usr/bin/env python3
"""Runs the built program on 100,000 files, and compares its page with one from model.py."""
import os
from pathlib import Path

import model
from program import expect

FILES, TOLERANCE, PRIME, DEGREE = 100_000, 2, 11, 4


def name(file):
    return f"box{file // 1000:03}/deed{file:06}"


def contents(file):
    return b"%d\n" % file * (5_000_000 if file == 7 else 10)


def bytes_read():
    """Linux's count for this process and its finished children, or None where there's no count."""
    counts = Path("/proc/self/io")
    return int(counts.read_text().split()[1]) if counts.exists() else None


def one_pass(exit_code, *arguments, message=""):
    """Returns the lines from a run that has to read each file once."""
    before = bytes_read()
    output = expect(exit_code, *arguments, message=message)
    if before is not None:
        # The margin is for the page, and for starting the program.
        list_size = os.path.getsize("list") if "--list" in arguments else 0
        excess = bytes_read() - before - archive_size - list_size
        assert 0 <= excess < 100_000, excess
    return output.splitlines()


def flip_last_bit(file):
    Path("archive", name(file)).write_bytes(contents(file)[:-1] + b"\x0b")


archive_size = 0
for file in range(FILES):
    path = Path("archive", name(file))
    path.parent.mkdir(parents=True, exist_ok=True)
    archive_size += path.write_bytes(contents(file))

page = one_pass(0, "record", "archive", "--tolerance", str(TOLERANCE))
entries = {name(file).encode(): b"f" + contents(file) for file in range(FILES)}
assert page == model.page(entries, page[0].split()[5], TOLERANCE, PRIME, DEGREE), page
Path("page").write_text("\n".join(page))
intact = ["INTACT: no change in 100,000 files"]
assert one_pass(0, "check", "archive", "page") == intact

listed = [f"{file + 1} {name(file)}\n" for file in range(FILES)]
Path("list").write_text("\n".join(listed))
assert one_pass(0, "check", "archive", "page", "--list", "list") == intact
Path("list").write_text("".join(listed[:-1]))
warning = (
    "onepage: the list doesn't match the page;"
    " make a new one with `onepage list` while the names still match\n"
)
assert one_pass(0, "check", "archive", "page", "--list", "list", message=warning) == intact

# Clutter in every folder isn't read or counted.
clutter = [box / "Thumbs.db" for box in Path("archive").iterdir()]
for path in clutter:
    path.write_bytes(bytes(200_000))
assert one_pass(0, "check", "archive", "page", "--ignore", "Thumbs.db") == intact
for path in clutter:
    path.unlink()

flip_last_bit(7)
flip_last_bit(99_999)
assert one_pass(1, "check", "archive", "page") == [
    "CHANGED: 2 of 100,000 files",
    f"changed 8 {name(7)}",
    f"changed 100000 {name(99_999)}",
]

flip_last_bit(31_415)
report = one_pass(3, "check", "archive", "page")
assert report[0].startswith("INCONCLUSIVE"), report
assert all(f"suspect {file + 1} {name(file)}" in report for file in [7, 31_415, 99_999]), report
