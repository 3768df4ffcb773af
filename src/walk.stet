// Finds the names of an archive's files, by walking its folders until they're seen to be still.
//
// This doesn't use `file_trees`, which says nothing of a folder that goes away, and gives up on a
// deep tree if clutter appears in it.
import cores
import file_details
import io
import system { FileKind, FileTime }
import unix { FileInfo }
import ./name { Ignored, Name }

const max_walks = 4  // This counts the first, which finds the names.
const folders_per_batch = 1024
const levels_per_tree = 32

// The archive's names didn't stay still while they were being listed.
pub data Changed {}

pub data Files {
  names: List<Name> = [],
  links: List<Name> = [],  // the names that are symbolic links, in no order
}

// When each folder had last changed, just before a walk read it.
type Times = List<FileTime>

// Finds everything but the folders and what's ignored. The names are in byte order, so a file's
// index is its place among them.
pub fn find_files(folder: io.Folder, ignored: Ignored) -> Files {
  claim if succeeds {
    result.names.is_sorted() and confirm(_, ignored, result.names, _) returned _
  }

  claim before walk<Files>(top, passed_over, _) { top == folder and passed_over == ignored }
  claim before walk<Int>(top, passed_over, _) { top == folder and passed_over == ignored }

  var first = walk(folder, ignored, files => files)
  first.tally.names.sort()
  confirm(folder, ignored, first.tally.names, first.times)
  take first.tally
}

// Whether the archive can be listed now, and has just these names, which are in byte order. It's
// opened afresh, since its path may have come to lead elsewhere.
pub fn still_has(path: Path, ignored: Ignored, names: [Name]) -> Bool {
  claim result == (confirm(_, ignored, names, _) returned _)
  claim before confirm(folder, _, _, _) { io.Folder.open_to_read(path) returned folder }

  // The times weren't kept when the names were found, so this takes two walks at the least.
  confirm(io.Folder.open_to_read(path), ignored, names, first_times: none) catch _ { return false }
  true
}

// A walk misses a file that moves to a folder that it has already read. So this walks again, and
// fails unless it finds the same names. A file that keeps moving could dodge both walks, so it goes
// on until the folders' times show that none has changed since the walk before.
fn confirm(folder: io.Folder, ignored: Ignored, names: [Name], take first_times: Times?) {
  claim if succeeds {
    count_expected called and any walk<Int>(_, _, _) returned again { again.tally == names.size }
  }

  claim before count_expected(_, expected) { expected == names }

  var times = first_times
  for _ in 2..=max_walks {
    again = walk(folder, ignored, files => count_expected(files, names))
    if again.tally != names.size { fail Changed {} }
    if again.times == times { return }
    times = again.times
  }

  // Clutter changes a folder's time too, and may keep coming for good.
  if ignored.is_empty() { fail Changed {} }
}

// Fails at a file that wasn't expected. The expected names are in byte order.
fn count_expected(files: Files, expected: [Name]) -> Int {
  claim if succeeds {
    result == files.names.size and every name in files.names { expected.has(name) }
  }

  for name in files.names {
    if expected.get(expected.partition_point(other => other < name)) != name { fail Changed {} }
  }

  files.names.size
}

// What a walk adds up. The first keeps its files, and the later ones only count theirs, so that
// walking again takes little memory.
trait Tally: Copy + Owned { add(edit self, take more: Self) }

Files is Tally {
  fn add(edit self, take more: Files) {
    @names.append(take more.names)
    @links.append(take more.links)
  }
}

Int is Tally {
  fn add(edit self, take more: Int) { self += more }
}

// What was found in some of the folders, or in them all.
data Walk<T> { tally: T, times: Times }

fn Walk.add<T: Tally>(edit self, take more: Walk<T>) {
  @tally.add(take more.tally)
  @times.append(take more.times)
}

// Passes over the folders once, and adds up what `tally` makes of their files.
fn walk<T: Tally>(
  top: io.Folder,
  ignored: Ignored,
  tally: pure fn(take Files) -> T fails Changed,
) -> Walk<T> {
  read_tree(top, [], ignored, tally)
}

// Reads the folders a level at a time, on all cores. `prefix` is what the names in `top` begin
// with.
fn read_tree<T: Tally>(
  top: io.Folder,
  prefix: [u8],
  ignored: Ignored,
  tally: pure fn(take Files) -> T fails Changed,
) -> Walk<T> {
  claim before Entries.meet(_, _, _, _, passed_over) { passed_over == ignored }

  // A folder that can't be opened or read isn't taken for an empty one.
  claim if succeeds {
    io.Folder.subfolder never failed _ and FileInfo.read_names never returned :failed(_)
  }

  var (whole, pending) = read_folder(top, prefix, ignored, tally)
  for _ in 0..levels_per_tree {
    for batch in take_level(edit pending).chunks(folders_per_batch) {
      parts = cores.map(
        batch,
        path => read_folder(open(top, path[prefix.size..]), concat([path, "/"]), ignored, tally),
      )
      for (part, subfolders) in take parts {
        whole.add(part)
        pending.append(subfolders)
      }
    }
  }

  // A long path is very slow to open, so each deeper folder becomes the top of its own tree.
  for path in take_level(edit pending) {
    whole.add(read_tree(open(top, path[prefix.size..]), concat([path, "/"]), ignored, tally))
  }

  whole
}

// Sorting keeps the times in the same order from one walk to the next.
fn take_level(edit pending: List<Name>) -> List<Name> { replace(edit pending, []).sorted() }

// Opens what was a folder when its parent was read.
fn open(top: io.Folder, path: [u8]) -> io.Folder {
  top.subfolder(system.decode_file_name(path)) catch e {
    if e.reason is :missing | :not_folder | :link { fail Changed {} }
    fail e
  }
}

// Returns what's directly in a folder, and the folders that are left to read below it.
fn read_folder<T: Tally>(
  folder: io.Folder,
  prefix: [u8],
  ignored: Ignored,
  tally: pure fn(take Files) -> T fails Changed,
) -> (Walk<T>, List<Name>) {
  var found = Walk { tally: tally(Files {}), times: [file_details.metadata_of(folder).changed] }
  var subfolders = List<Name>(), is_start = true
  loop {
    batch = match FileInfo.read_names(folder.handle, is_start) {
      :ok(entries) => entries
      :failed(:missing) => fail Changed {}
      :failed(reason) => fail folder.error("", reason)
    }

    if batch.is_empty() { return (found, subfolders) }
    var met = Entries {}
    for entry in batch { met.meet(folder, prefix, entry, ignored) }
    found.tally.add(tally(take met.files))
    subfolders.append(take met.folders)
    is_start = false
  }
}

// Some of a folder's entries, by their whole names.
data Entries { files: Files = Files {}, folders: List<Name> = [] }

fn Entries.meet(edit self, folder: io.Folder, prefix: [u8], entry: unix.Entry, ignored: Ignored) {
  spec path = prefix + entry.name

  // Only an ignored name keeps a folder from being entered or a file from being counted.
  claim if ignored.has(entry.name) {
    succeeds and identical(self, old self) and kind_of never called
  } else if succeeds {
    any kind_of(_, asked) returned kind {
      asked == entry
        and @folders == (if kind is :folder { old @folders + [path] } else { old @folders })
        and @files.names
          == (if kind is :folder { old @files.names } else { old @files.names + [path] })
        and @files.links
          == (if kind is :link { old @files.links + [path] } else { old @files.links })
    }
  }

  // It only stops at an entry if it can't tell its kind.
  claim if fails { kind_of failed _ }

  if ignored.has(entry.name) { return }
  name = concat([prefix, entry.name])
  kind = kind_of(folder, entry)
  if kind is :folder { return @folders.push(name) }

  if kind is :link { @files.links.push(name) }
  @files.names.push(name)
}

// Some disks don't give the kinds with the names.
fn kind_of(folder: io.Folder, entry: unix.Entry) -> FileKind {
  claim if entry.kind is not :unknown { succeeds and result == entry.kind }

  if entry.kind is not :unknown { return entry.kind }
  folder.stat(system.decode_file_name(entry.name))?.kind else fail Changed {}
}
