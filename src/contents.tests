import system { FakeDisk }
import unix { FileInfo }
import ./walk { find_files }

with Fs, Disk, FileInfo, FileControl = FakeDisk.new()

fn read_names(folder: io.Folder, names: [Name]) -> List<Reading> {
  read_all(folder, names, Survey.without_ledger(copy names))
}

fn readings() -> List<Reading> {
  folder = io.Folder.open_to_read("archive")
  read_names(folder, find_files(folder, Set()).names)
}

// The digests in this file come from Python's hashlib.
test "equal files have different digests" {
  for name in ["a", "b"] { Fs.files["archive/{name}"] = "same".bytes }
  expect readings() == [:digest(0x47d9300ab6), :digest(0x9a5cdb1cd3)]
}

test "a link's digest is that of its target's name" {
  Fs.files["secret"] = "never read".bytes
  io.make_folders("archive")
  file_details.make_symlink("../secret", "archive/link")
  expect readings() == [:digest(0xe7326a02b0)]
}

test "every byte counts, at the edges of the buffer" {
  size = each(0, buffer_size - 1, buffer_size, buffer_size + 1, 2 * buffer_size)
  contents = List.filled_by(size, at => u8(at % 251))
  Fs.files["archive/a"] = contents
  whole = sha256.sha256(concat([u64(0).be_bytes(), "f", contents]))
  expect readings() == [:digest(Sum(whole.load_be64(0) >> 24))]
}

test "batches keep the files in order" {
  for number in 0..2049 { Fs.files["archive/{number}"] = "{number}".bytes }
  folder = io.Folder.open_to_read("archive")
  names = find_files(folder, Set()).names
  var buffer = [u8(0); 3]
  expect read_names(folder, names)
    == List.filled_by(names.size, file => read_one(folder, file, names[file], edit buffer))
}

test "a file that can't be read doesn't stop the others" {
  for name in ["a", "b"] { Fs.files["archive/{name}"] = "same".bytes }
  Fs.denied = ["archive/a"]
  expect readings() == [:unread(:denied), :digest(0x9a5cdb1cd3)]
}

// The system gives the same error for a disk that has come unplugged as it does for a socket.
test "a plain file that won't open isn't taken for a pipe or a device" {
  Fs.files["archive/a"] = "deed".bytes
  folder = io.Folder.open_to_read("archive")
  names = find_files(folder, Set()).names
  Disk.open.answer_next(:failed(:not_file))
  expect read_names(folder, names) == [:unread(:not_file)]
}

type Entry = nothing | file | link | pipe

// There are few names, so that two trees often have different things in the same place.
type Tree = entry(Entry) | folder(Entry, Tree)

// Makes the tree at this name in the archive, and returns the names of all but its folders.
fn plant(tree: Tree, name: Str) -> List<Name> {
  top: Path = "archive"
  path = top.inside(name) else panic("the names stay inside")
  match tree {
    :entry(:nothing) => return []
    :entry(:file) => io.save(path, name)
    :entry(:link) => file_details.make_symlink(".", path)
    :entry(:pipe) => file_details.make_pipe(path, 0o600)
    :folder(first, second) => {
      io.make_folders(path)
      return plant(:entry(first), "{name}/a") + plant(second, "{name}/b")
    }
  }

  [concat([name])]
}

test "every entry is found, and just those that are gone are missing" (before: Tree, after: Tree) {
  io.make_folders("archive")
  folder = io.Folder.open_to_read("archive")
  recorded = plant(before, "top")
  expect find_files(folder, Set()).names == recorded

  io.remove_tree("archive/top")
  present = plant(after, "top")
  for file, reading in read_names(folder, recorded) {
    if present.has(recorded[file]) {
      expect reading is :digest(_)
    } else {
      expect reading == :unread(:missing)
    }
  }
}
