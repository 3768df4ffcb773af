# Reviews

## 2027-01-08, of cfc2bb9
Three bugs. The first two need the archive to change during a run, and the third needs a very deep tree.
I saw no wrong answer for an archive that stayed still.

### Bugs, worst first
**1. `record` leaves out a folder that's renamed while it lists the archive, and says nothing.**
- Input: `a` has the folders 1900 to 1999, each with ten folders of 1,000 small files.

      (sleep 0.1; mv a/1999 a/1999-old) & onepage record a > page.txt

- Right answer: a page for all 1,000,000 files, which were in the archive throughout, or else no page
  and exit code 2. The same rename two seconds later does get a refusal.
- It printed a page for 990,000 files, with exit code 0 and no message, three times out of three. A
  later `check` only says that the names differ, with a list from before the rename or after it. So that
  page names no change anywhere in the archive. `list` drops the folder in the same way.

**2. A new list is advised after the names have come to differ,** if a file is lost once it's been read.
- Input: the README's 100 deeds, and a large file that keeps the check busy.

      truncate -s 5G deeds/z.big
      onepage record deeds > page.txt; onepage list deeds | head -50 > names.txt
      (sleep 1; rm deeds/107.txt) & onepage check deeds page.txt --list names.txt

- Right answer: "the list doesn't match the page, so it wasn't used", with no advice. That's rule 11 of
  NOTES.md, which also says that there's no advice if "a file goes missing while it's being checked".
- Seconds after the loss, it said "make a new one with `onepage list` while the names still match", and
  INTACT, three times out of three. Doing that overwrote the only record of the name 107.txt, with a list
  that doesn't match the page either. A file that's added during the check gets the same advice.

**3. A very deep tree takes minutes.** This is rare, but a runaway copy of a folder into itself leaves one.
- Input: 1,500 nested folders called `dddddd`, with a file of one byte at each level.
- Right answer: a page within seconds. `du` walks the tree in 0.02 s.
- `record` took 203 s, and `list` 22 s. At 700 levels `record` took 6 s, and at 400 it took 0.3 s.

### Gaps for the owner to decide
I saw each of these. README.md or NOTES.md names all but the hard link, and each could hurt a user.
- **A linked folder isn't covered.** With `deeds/disk2 -> ../out`, the archive is INTACT after `out` is
  changed or deleted. `record` doesn't warn that it passed over a folder.
- **A file that's cut short while `record` reads it** gets no warning, and the page matches neither the
  whole file nor the short one.
- **A ledger can set a damaged file aside.** Copy 142.txt to spare/, damage the original, and give
  `moved 142.txt -> spare/142.txt` and `added 142.txt`. That's INTACT, even with the list.
- **A sound file can be blamed.** A swap that never happened gets both files called changed. A true
  `moved 101.txt -> Thumbs.db`, with `--ignore Thumbs.db`, gives `missing 1 101.txt`.
- **A page that recorded one Thumbs.db can't be checked with `--ignore Thumbs.db`.** This is the open
  question in NOTES.md.
- **Output can still reach the archive.** With `2>> deeds/101.txt`, the refusal itself is added to that
  deed. Through `tee`, or a hard link to a file of the archive, `record` prints a spoiled page unwarned.
- **A ledger that begins with a byte-order mark is refused,** even if its first line is a comment. The
  message doesn't mention the unseen mark, and a page or a list may have one.

### What I tried, and found right
- 4,000 drawn archives with odd names, twins, links, pipes, damage, true and false ledgers, and
  `--ignore`. Pages matched test/model.py, and reports and refusals matched a plain model of my own.
- A page that was cut short, or had a character dropped, doubled, swapped or replaced, at every place.
- The command piped into itself, a slow pipe, a linked archive, a page kept inside the archive, full and
  closed outputs, signals, few file descriptors, and injected errors in listing and reading.
- Tolerances from 0 to 2^63, paths of 10,000 bytes, and one changed byte beyond 4 GB.
- A million files, with ledgers of 100,000 entries and with tight memory. A check took about 7 s on disk,
  but about 40 s on tmpfs. I didn't try ten million.

## 2027-01-08, a second look, of fb76ed7
Two more bugs, and both need the archive to change while it's being listed. I too saw no wrong answer for
an archive that stayed still. The code is as it was for the review above, so its three bugs are still open.

### Bugs, worst first
In both, `m` has the folders 1910 to 1914, each with 100 folders of 1,000 small files.

**1. `record` leaves out a file that's moved while it lists the archive, and says nothing.** The harm is
that of bug 1 above, but here no folder is renamed or goes away, so try both after a fix.
- Input:

      echo deed > m/1914/deed.txt
      (sleep 0.2; mv m/1914/deed.txt m/1910/) & onepage record m > page.txt

- Right answer: a page for all 500,001 files, which were in the archive throughout, or else no page and
  exit code 2. The same move after 1.5 s does get a refusal.
- It printed a page for 500,000 files, with exit code 0 and no message, three times out of three. A later
  `check` only says that the names differ, with a list from before the move or after it.
- `check` loses the file too. With a good page and list, the same move gave `missing 500001 1914/deed.txt`
  and no word of 1910/deed.txt, though the ledger had that move. The next run said INTACT.

**2. Ignored clutter can stop a command,** if it appears while a deep tree is being listed. This is rare.
- Input:

      deep=a$(printf '/d%.0s' $(seq 70)); mkdir -p $deep a/d/z; echo x > a/d/z/f; mv m $deep
      onepage record a > page.txt
      (sleep 0.2; touch a/d/.DS_Store) & onepage check a page.txt --ignore .DS_Store

- Right answer: INTACT, with exit code 0. By the ticket and rule 14 of NOTES.md, clutter that appears
  under an ignored name changes no page, list, report or exit code.
- It said `onepage: a/d: it's busy`, with exit code 2 and no report, three times out of three. `record` and
  `list` stop in the same way. The next run said INTACT, and so did every run with 60 levels.

### More gaps for the owner to decide
I saw each of these. NOTES.md names the first two.
- **One recorded folder that can't be listed leaves the whole archive unchecked.** Damage elsewhere isn't
  named, as it would be beside an unreadable file. `--ignore` is no way around it, since the check is then
  refused, or says that the names differ.
- **A good list can be too large for memory while the check itself fits,** as for `m` with
  `STET_MEMORY=100M`. The advice is to make a new one, which would be the same. It can't name a lost file.
- **Any other shortage of memory gives exit code 102,** which isn't in README.md's table. With ten million
  files, a check took 2.0 GB with the list, 2.7 GB once a file was lost, and 4.4 GB with a ledger as well.
- **A second `--ledger` or `--list` silently replaces the first,** though `--ignore` adds up. With one
  true ledger for each year, a file that the first one moved is called missing, with exit code 1.
- **A slip in a move's old name gets no warning,** even if the list has no such name. With two spaces
  before the arrow, `moved 101.txt  -> a` gives `missing 1 101.txt` and `added a`.
- **A file that's deleted, or replaced by a bad one, while it's being read** still gives INTACT. README.md
  only says so of a change after the file was read.
- **A no-break space between words fails a page's line,** which then looks just like the paper. A scanner
  or a word processor may put one there.

### What I tried, and found right
- Ten million files, made of hard links, with changes to the first and the last, a loss and a moved folder.
  The page had 46 lines, and `record` and each `check` took 75 to 90 s.
- Two million files in one folder with an entry for each (23 s), 200,000 folders, 5,000 ignored names,
  131,072 suspects, and tolerances of up to 1,000 for `m`. README.md's figures for a sheet work out.
- Real denied access to files, folders, lost+found, the working folder and the output's folder.
- Files that were uncached or partly cached, sizes at the edge of the read buffer, and names that resemble
  Stet's own escapes. Their pages matched test/model.py.
- A file under another program's lease, a read that took 100 s, a run suspended for 40 s, a system without
  the newer file calls, and files that were saved again unchanged during a check.
- A page from a terminal, a socket or the middle of a file, and one given twice. A list with CR LF or a
  byte-order mark. Arguments that aren't UTF-8, or go through a link and then `..`.
