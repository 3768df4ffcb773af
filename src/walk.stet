// Finds the names of an archive's files, by walking its folders until they're seen to be still.
//
// This doesn't use `file_trees`, which says nothing of a folder that goes away, and gives up on a
// deep tree if clutter appears in it.
import cores
import file_details
import io
import system { FileKind, FileTime }
import unix { FileInfo }
import ./name { Ignored, Name }

const max_rewalks = 3
const folders_per_batch = 1024
const levels_per_tree = 32

// The archive's names didn't stay still while they were being listed.
pub data Changed {}

pub data Files {
  names: List<Name>,  // in byte order, so a file's index is its place here
  links: List<Name>,  // those that are symbolic links, in no order
}

// Lists everything but the folders and what's ignored.
pub fn find_files(folder: io.Folder, ignored: Ignored) -> Files {
  claim if succeeds {
    result.names.is_sorted() and confirm(_, ignored, result.names, _) returned _
  }

  claim before Walk.new(top, passed_over, _) { top == folder and passed_over == ignored }

  var first = Walk.new(folder, ignored, none)
  first.names.sort()
  confirm(folder, ignored, first.names, first.times)
  Files { names: take first.names, links: take first.links }
}

// Whether the archive can be listed now, and has just these names, which are in byte order. It's
// opened afresh, since its path may have come to lead elsewhere.
pub fn still_has(path: Path, ignored: Ignored, names: [Name]) -> Bool {
  claim result == (confirm(_, ignored, names, _) returned _)
  claim before confirm(folder, _, _, _) { io.Folder.open_to_read(path) returned folder }

  confirm(io.Folder.open_to_read(path), ignored, names, []) catch _ { return false }
  true
}

// A walk misses a file that moves to a folder that it has already read. So this walks again, and
// fails unless it finds the same names. A file that keeps moving could dodge both walks, so it goes
// on until the folders' times show that none has changed since the walk before.
fn confirm(folder: io.Folder, ignored: Ignored, names: [Name], take known_times: List<FileTime>) {
  claim if succeeds {
    any Walk.new(_, _, expected) returned again {
      expected == names and again.file_count == names.size
    }
  }

  var times = known_times
  for _ in 0..max_rewalks {
    again = Walk.new(folder, ignored, names)
    if again.file_count != names.size { fail Changed {} }
    if again.times == times { return }
    times = again.times
  }

  // Clutter changes a folder's time too, and may keep coming for good.
  if ignored.is_empty() { fail Changed {} }
}

data Walk {
  file_count: Int = 0,
  names: List<Name> = [],      // the files', in no order, unless they were expected
  links: List<Name> = [],      // the symbolic links among those names
  times: List<FileTime> = [],  // when each folder had last changed, just before it was read
  pending: List<Name> = [],    // the folders that were met and haven't been read
}

// Given the names to expect, in byte order, a walk fails at any other. It then keeps none, so that
// walking again takes little memory.
fn Walk.new(top: io.Folder, ignored: Ignored, expected: [Name]?) -> Walk {
  read_tree(top, [], ignored, expected)
}

// Reads the folders a level at a time, on all cores. `prefix` is what the names in `top` begin
// with.
fn read_tree(top: io.Folder, prefix: [u8], ignored: Ignored, expected: [Name]?) -> Walk {
  claim before Walk.meet(_, _, _, _, passed_over, _) { passed_over == ignored }

  // A folder that can't be opened or read isn't taken for an empty one.
  claim if succeeds {
    io.Folder.subfolder never failed _ and FileInfo.read_names never returned :failed(_)
  }

  var whole = read_folder(top, prefix, ignored, expected)
  for _ in 0..levels_per_tree {
    for batch in whole.take_level().chunks(folders_per_batch) {
      parts = cores.map(
        batch,
        path => read_folder(open(top, path[prefix.size..]), concat([path, "/"]), ignored, expected),
      )
      for part in take parts { whole.add(part) }
    }
  }

  // A long path is very slow to open, so each deeper folder becomes the top of its own tree.
  for path in whole.take_level() {
    whole.add(read_tree(open(top, path[prefix.size..]), concat([path, "/"]), ignored, expected))
  }

  whole
}

// Sorting keeps the times in the same order from one walk to the next.
fn Walk.take_level(edit self) -> List<Name> { replace(edit @pending, []).sorted() }

fn Walk.add(edit self, take part: Walk) {
  @file_count += part.file_count
  @names.append(take part.names)
  @links.append(take part.links)
  @times.append(take part.times)
  @pending.append(take part.pending)
}

// Opens what was a folder when its parent was read.
fn open(top: io.Folder, path: [u8]) -> io.Folder {
  top.subfolder(system.decode_file_name(path)) catch e {
    if e.reason is :missing | :not_folder | :link { fail Changed {} }
    fail e
  }
}

fn read_folder(folder: io.Folder, prefix: [u8], ignored: Ignored, expected: [Name]?) -> Walk {
  var found = Walk { times: [file_details.metadata_of(folder).changed] }, is_start = true
  loop {
    entries = match FileInfo.read_names(folder.handle, is_start) {
      :ok(batch) => batch
      :failed(:missing) => fail Changed {}
      :failed(reason) => fail folder.error("", reason)
    }

    if entries.is_empty() { return found }
    for entry in entries { found.meet(folder, prefix, entry, ignored, expected) }
    is_start = false
  }
}

fn Walk.meet(
  edit self,
  folder: io.Folder,
  prefix: [u8],
  entry: unix.Entry,
  ignored: Ignored,
  expected: [Name]?,
) {
  spec path = prefix + entry.name

  // Only an ignored name keeps a folder from being entered or a file from being counted.
  claim if ignored.has(entry.name) {
    succeeds and identical(self, old self) and kind_of never called
  } else if succeeds {
    any kind_of(_, asked) returned kind {
      asked == entry
        and @pending == (if kind is :folder { old @pending + [path] } else { old @pending })
        and @file_count == old @file_count + (if kind is :folder { 0 } else { 1 })
        and @names
          == (if kind is :folder or expected is not none {
            old @names
          } else {
            old @names + [path]
          })
        and @links
          == (if kind is :link and expected is none { old @links + [path] } else { old @links })
        and (kind is :folder or if expected is some(names) { names.has(path) })
    }
  }

  // A first walk only stops at an entry if it can't tell its kind.
  claim if fails and expected is none { kind_of failed _ }

  if ignored.has(entry.name) { return }
  name = concat([prefix, entry.name])
  kind = kind_of(folder, entry)
  if kind is :folder { return @pending.push(name) }

  @file_count += 1
  if expected is some(names) {
    if names.get(names.partition_point(other => other < name)) != name { fail Changed {} }
  } else {
    if kind is :link { @links.push(name) }
    @names.push(name)
  }
}

// Some disks don't give the kinds with the names.
fn kind_of(folder: io.Folder, entry: unix.Entry) -> FileKind {
  claim if entry.kind is not :unknown { succeeds and result == entry.kind }

  if entry.kind is not :unknown { return entry.kind }
  folder.stat(system.decode_file_name(entry.name))?.kind else fail Changed {}
}
