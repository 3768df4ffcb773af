# Notes

With a ledger, the archive's names in these rules are the traced names.

## Rules that must always hold
1. No file's groups are all covered by the groups of as many other files as the tolerance allows, and no
   design that the command can build has fewer groups than the one that it chooses.
2. If no more files changed than the tolerance allows, an unchanged file is never blamed, unless a
   ledger's false move puts another file in its place. With a true ledger, the same files are blamed as if
   nothing had moved.
3. A changed file is never cleared, unless one of its groups' sums matches by chance. Whatever a ledger
   says, INTACT means that each recorded file was matched by a file of its own.
4. If more suspects remain than the tolerance allows, the report is marked inconclusive.
5. A mistake in copying the page is never blamed on a file: each line's check is tested first.
6. Each file is read once, and the archive is never written to.
7. A printed page stays readable. Any change to the numbering, digests, fields or choice of design
   needs a new format number, and a reader for the old one.
8. If the page is good, the user is always told when the list that they gave couldn't name a lost file.
   But a new list is never advised once the names differ, since that would destroy the only record of them.
9. While the archive's names match the page, no list changes the report or the exit code.
10. Clutter that appears under an ignored name changes no page, list, report or exit code.
11. A file that's in the archive throughout a run, and isn't ignored, is never silently left off a page or a
    list. Each command uses names that the archive really had together, or stops. README.md gives the limits
    of noticing a move.

## Other rules
**Files and names**
- A pipe, socket or device counts by its name alone, and isn't read.
- A folder that can't be listed stops any command, with exit code 2, unless it's ignored.
- An archive that changes while it's being listed counts as one that can't be listed. That's so if a later
  walk finds other files than the first, or a folder is gone when a walk comes to it. Without `--ignore`,
  it's also so if some folder's time has changed between each walk and the next, for four walks.
- In a report or a list, each byte of a control character, a line or paragraph separator, a mark of text
  direction, a backslash or invalid UTF-8 is written as `\xNN`, so that no name can control the terminal.
- A command whose standard output or error is redirected into the archive, even under an ignored name, stops
  with exit code 2 before it reads a page, a list or a ledger.

**Recording**
- `record` prints no page if the archive is empty or has only ignored files, or if any file can't be read.
- The page's date is in UTC.
- A page that needs more than one sheet is printed whole, with a warning.
- The warning of symbolic links comes after that one. It counts every link that isn't ignored, wherever it
  leads, and names the first in the list. Its count has commas, as in a report.

**Verdicts**
- A missing or unreadable file counts toward the tolerance. An added one doesn't.
- A file is also missing if a folder has taken its place, or a file or a link has taken its folder's.
- Within the tolerance, the files that did change are still called "changed" beside an unreadable one.

**Lists**
- A list is only read after a good page.
- If the names match the page, a list that doesn't match or can't be read gets one line on standard error,
  which advises a new one. The advised command ends with `--ledger` and then `--ignore`, each if it was given.
- The line has no advice if the names may have come to differ. That's so if the archive can't be listed,
  before or after its files are read, if the ledger is refused, or if a file is lost, added or renamed during
  the check, even one that's set aside.
- If the names differ, a list that doesn't match is passed over with a warning, and one that can't be read
  stops the command with exit code 2.
- A list that's too large for memory is one that can't be read. Stet's runtime logs the shortage first.
- Blank lines in a list or a ledger don't count, wherever they are. A blank line has nothing but spaces,
  tabs and carriage returns. Spaces within a name, or at its ends, count.

**Ledgers**
- A line is malformed unless it's blank, a comment or an entry. One carriage return at its end is ignored.
  Messages count every line, from 1.
  - An entry has to be UTF-8, though a comment may hold any bytes. No line may begin with a byte-order mark.
  - A move has exactly one ` -> `. Two that share a space, as in `a -> -> b`, count as two.
  - A name has no bad escape, and no empty, `.` or `..` part. Escapes are undone first, so `\x2f` is a slash
    like any other. One final slash is ignored.
- An entry that covers no file gets its warning even if the run is then refused.
- Files that are set aside can't clash, and aren't counted in a report that the names differ.
- A recorded file is only read from the file that traces to its name. If none does, it's missing.
- The report's last line counts a file as moved if it was found under another name, even if it changed
  or can't be read. It doesn't count one that was moved back, is missing or was never recorded.

**Ignoring**
- The name is the next argument, even if that begins with a dash. One that matches nothing gets no warning.
- A name that's empty, `.` or `..`, or has a slash, stops the command with exit code 2, before the page is read.
- The archive's own folder is never ignored.
- Ignoring goes by present names. So an entry of a ledger that covers only ignored files covers no file, and
  a file that only traces to an ignored name isn't ignored.
- A recorded file is ignored if no file traces to its name, and that name or the one that the ledger finally
  leaves it under is ignored, or is in an ignored folder. That's so whether or not the file is still there.

**The order of refusals.** Once a check has a good page, these stop it with exit code 2, before any file is
read. The first four also stop `list`. The last two take a good list, and names that differ from the page's.
1. A ledger that can't be read.
2. Its malformed lines.
3. An archive that can't be listed.
4. Two files that trace to one name.
5. The first entry whose new name covers a recorded file that it doesn't move.
6. The first recorded file that's ignored.
