# Notes

## Rules that must always hold
1. No file's groups are all covered by the groups of as many other files as the tolerance allows.
2. If no more files changed than the tolerance allows, an unchanged file is never blamed, unless a
   ledger's false move puts another file in its place.
3. A changed file is never cleared, unless one of its groups' sums matches by chance.
4. If more suspects remain than the tolerance allows, the list is marked inconclusive.
5. A mistake in copying the page is never blamed on a file: each line's check is tested first.
6. No design that the command can build has fewer groups than the one that it chooses.
7. Each file is read once, and the archive is never written to.
8. A printed page stays readable. Any change to the numbering, digests, fields or choice of design
   needs a new format number, and a reader for the old one.
9. If the page is good, the user is always told when the list that they gave couldn't name a lost file.
10. While the archive's names match the page, no list changes the report or the exit code.
11. A new list is never advised once the names differ, since that would destroy the only record of them.
12. Whatever a ledger says, it can't hide damage: INTACT means that each recorded file was matched by a
    file of its own.
13. With a true ledger, moves use none of the tolerance: the same files are blamed as if nothing had moved.
14. Clutter that appears under an ignored name changes no page, list, report or exit code.
15. Without `--ignore`, no name is passed over.
16. A file that's in the archive throughout a run is never silently left off a page or a list. Each command
    uses names that the archive really had together, or stops. README.md gives the limits of noticing a move.

With a ledger, the archive's names in these rules and those below are the traced names.

## Other rules
- Files are numbered by the byte order of their paths.
- Hidden files count, and so do the files in hidden folders. Empty folders, times, owners and modes don't.
- `--ignore NAME` passes over whatever has that name, of any kind and at any depth, with all that's in it.
  It isn't opened, read, numbered, listed or counted. The archive's own folder is never ignored.
  - NAME is matched whole, byte for byte. It's the next argument, even if that begins with a dash. One
    that matches nothing gets no warning.
  - A NAME that's empty, `.` or `..`, or has a slash, stops the command with exit code 2, before the page
    is read.
  - It goes by present names. An entry of a ledger that covers only ignored files covers no file, and a
    file that only traces to an ignored name isn't ignored.
  - If a good list has a name that no file traces to, and that name or the one that the ledger finally
    leaves it under is ignored, or is in an ignored folder, `check` gives the first such recorded name and
    stops with exit code 2, whether or not that file is still there.
- A pipe, socket or device counts by its name alone, and isn't read.
- `record` prints no page if the archive is empty or has only ignored files, or if any file can't be read.
- A page that needs more than one sheet is printed whole, with a warning.
- The warning of symbolic links comes after that one. It counts every link that isn't ignored, wherever it
  leads, and its count has commas, as in a report.
- Any command stops with exit code 2 if its standard output or error is redirected into the archive.
  It reads no page, list or ledger then. Its message still goes to standard error, wherever that leads.
  By rule 7, that goes for output under an ignored name too.
- A folder that can't be listed stops any command, with exit code 2, unless it's ignored.
- An archive that changes while it's being listed counts as one that can't be listed. That's so if a later
  walk finds other files than the first, or a folder is gone when a walk comes to it. Without `--ignore`,
  it's also so if some folder's time has changed between each walk and the next, for four walks.
- A file is also missing if a folder has taken its place, or a file or a link has taken its folder's.
- In `check`, a missing or unreadable file counts toward the tolerance. An added one doesn't.
- An unreadable file makes the result inconclusive. Within the tolerance, the files that did change are
  still called "changed" beside it.
- A group that fails though all its files were cleared also makes the result inconclusive.
- Every line of a page that fails its check is reported in one run.
- A `--list` is read and tested on every run whose page is good. It isn't read after a bad page.
  - If the archive's names match the page, a list that doesn't match or can't be read gets one line on
    standard error, which advises making a new one. A good list gets none. The advised command ends
    with `--ledger` and then `--ignore`, each if it was given.
  - If the names differ, a list that doesn't match is passed over with a warning, and one that can't be
    read stops the command with exit code 2.
  - If the archive can't be listed or the ledger is refused, the names may no longer match. So such a list
    is reported in the words for names that differ, with no advice.
  - So it is if a file is lost, added or renamed while the files are being read, even one that's set aside,
    or if the archive can't be listed afterward. The report and the exit code don't change.
  - A list that's too large for memory is one that can't be read. Stet's runtime logs the shortage first.
- Blank lines in a list or a ledger don't count, wherever they are. A blank line has nothing but spaces,
  tabs and carriage returns. Spaces within a name, or at its ends, count.
- A ledger's line is malformed unless it's blank, begins with `#`, or is `added NAME` or
  `moved OLD -> NEW`. One carriage return at its end is ignored. Messages count every line, from 1.
  - So is an entry that isn't UTF-8, or comes after a byte-order mark. A comment may hold any bytes.
  - So is a move without exactly one ` -> `. Two that share a space, as in `a -> -> b`, count as two.
  - So is a name with a bad escape, or an empty, `.` or `..` part. Escapes are undone first, so `\x2f`
    is a slash like any other. One final slash is ignored.
- Each name in the archive is traced back through the ledger, from its last entry to its first.
  - An entry that covers no file gets a warning, even if the run is then refused.
  - Files that are set aside aren't read, can't clash, and aren't counted in a report that the names differ.
  - A recorded file is only read from the file that traces to its name. If none does, it's missing. A
    ledger has no entry for a lost file.
  - The report's last line counts a file as moved if it was found under another name, even if it changed
    or can't be read. It doesn't count one that was moved back, is missing or was never recorded.
- After a bad page, these stop a command with exit code 2, in this order, before any file is read: a
  ledger that can't be read, malformed lines, an archive that can't be listed, two files that trace to one
  name, the first entry that a good list shows to be false, and a recorded file that it shows to be
  ignored. The last two are only looked for if the traced names differ from the page's.
- No name can control the terminal. In a report or a list, each byte of a control character, a line or
  paragraph separator, a mark of text direction, a backslash or invalid UTF-8 is written as `\xNN`.
- The page's date is in UTC.
