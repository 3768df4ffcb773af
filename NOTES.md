# Notes

## Open questions
- **Where do the files' numbers come from?** SPEC.md says "numbered files". Here the command numbers
  them itself, in the byte order of their paths, so an archive needs no special names.
- **Is a lost or added file a "changed" one?** SPEC.md calls the archive fixed. Such a file shifts
  the other files' numbers, and a page has no room for names. So the page alone only shows that the
  names differ. To name those files too, keep a list of the names, which the page vouches for.
- **Has a file that can't be read changed?** A bad sector looks the same as a lost connection or a lack
  of memory. So the file is named, but the verdict is INCONCLUSIVE and not CHANGED.
- **What if the design needs more than one sheet?** It's printed whole, with a warning.
- **Should `check` always test its `--list`?** It's only read if the names differ, so a lost or damaged
  list goes unnoticed while a new one could still be made. It could warn, or stop, on every run.
- **Should `record` save the page itself?** It can't see past a pipe, so `record deeds | tee deeds/page`
  may record that empty file, and then the page won't match. An option that named the page's file could
  be checked, but the command would need the right to write.

## Rules that must always hold
1. No file's groups are all covered by the groups of as many other files as the tolerance allows.
2. If no more files changed than the tolerance allows, an unchanged file is never blamed.
3. A changed file is never cleared, unless one of its groups' sums matches by chance.
4. If more suspects remain than the tolerance allows, the list is marked inconclusive.
5. A mistake in copying the page is never blamed on a file: each line's check is tested first.
6. No design that the command can build has fewer groups than the one that it chooses.
7. Each file is read once, and the archive is never written to.
8. A printed page stays readable. Any change to the numbering, digests, fields or choice of design
   needs a new format number, and a reader for the old one.

## Other rules
- Hidden files count. Empty folders, times, owners and modes don't.
- A pipe, socket or device counts by its name alone, and isn't read.
- `record` prints no page if the archive is empty, or if any file can't be read.
- Any command stops with exit code 2 if its standard output or error is redirected into the archive.
  Its message still goes to standard error, wherever that leads.
- A folder that can't be listed stops any command, with exit code 2.
- A file is also missing if a folder has taken its place, or a file or a link has taken its folder's.
- In `check`, a missing or unreadable file counts toward the tolerance. An added one doesn't.
- An unreadable file makes the result inconclusive. Within the tolerance, the files that did change are
  still called "changed" beside it.
- A group that fails though all its files were cleared also makes the result inconclusive.
- `--list` is only read if the archive's names differ from the page's. A list that doesn't match the
  page, even by a blank line, is ignored with a warning.
- The page's date is in UTC.
