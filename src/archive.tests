import system { FakeDisk }
import unix { FileInfo }

with Fs, Disk, FileInfo, FileControl = FakeDisk.new()

fn readings() -> List<Reading> {
  folder = io.Folder.open_to_read("archive")
  read_all(folder, list_names(folder, Set()).names, none)
}

fn names_without(ignored: [Text]) -> List<Text> {
  folder = io.Folder.open_to_read("archive")
  list_names(folder, Set.of(ignored.map(name => concat([name])))).names
    .map(name => name.utf8_lossy())
}

test "files are numbered in the byte order of their whole paths" {
  for name in ["b", "a/z", "a.txt", ".hidden", "B"] { Fs.files["archive/{name}"] = [] }
  io.make_folders("archive/empty")
  names = list_names(io.Folder.open_to_read("archive"), Set()).names
  expect names.map(name => name.utf8_lossy()) == [".hidden", "B", "a.txt", "a/z", "b"]
}

// Names that other tools pass over.
const often_ignored: List<Text> = [
  ".old",
  ".git",
  "...",
  ".DS_Store",
  "Thumbs.db",
  "lost+found",
  "node_modules",
  "__MACOSX",
  "_a",
  "a~",
  "~$a",
  "#a#",
  "a.tmp",
  "a.bak",
  "-",
  " ",
  "\u{e9}",
  "a\nb",
]

test "no name keeps a file or a folder from counting, at any depth, unless it's ignored" {
  name = each(often_ignored)
  above = "box/".repeat(each(0, 1, 70))
  paths = ["{above}{name}/{name}/{name}", "{above}{name}/deed", "{above}z/{name}"].sorted()
  for path in paths { Fs.files["archive/{path}"] = [] }
  expect list_names(io.Folder.open_to_read("archive"), Set()).names.map(found => found.utf8_lossy())
    == paths
  expect names_without([name]) == []
  expect names_without(often_ignored.filter(other => other != name)) == paths
}

// The digests in this file come from Python's hashlib.
test "equal files have different digests" {
  for name in ["a", "b"] { Fs.files["archive/{name}"] = "same".bytes }
  expect readings() == [:digest(0x47d9300ab6), :digest(0x9a5cdb1cd3)]
}

test "a link's digest is that of its target's name" {
  Fs.files["secret"] = "never read".bytes
  io.make_folders("archive")
  file_details.make_symlink("../secret", "archive/link")
  expect readings() == [:digest(0xe7326a02b0)]
}

test "every byte counts, at the edges of the buffer" {
  size = each(0, buffer_size - 1, buffer_size, buffer_size + 1, 2 * buffer_size)
  contents = List.filled_by(size, at => u8(at % 251))
  Fs.files["archive/a"] = contents
  whole = sha256.sha256(concat([u64(0).be_bytes(), "f", contents]))
  expect readings() == [:digest(Sum(whole.load_be64(0) >> 24))]
}

test "batches keep the files in order" {
  for number in 0..2049 { Fs.files["archive/{number}"] = "{number}".bytes }
  folder = io.Folder.open_to_read("archive")
  names = list_names(folder, Set()).names
  var buffer = [u8(0); 3]
  expect read_all(folder, names, none)
    == List.filled_by(names.size, file => read_one(folder, file, names[file], edit buffer))
}

test "a file that can't be read doesn't stop the others" {
  for name in ["a", "b"] { Fs.files["archive/{name}"] = "same".bytes }
  Fs.denied = ["archive/a"]
  expect readings() == [:unread(:denied), :digest(0x9a5cdb1cd3)]
}

test "a folder that can't be listed isn't passed over" {
  Fs.files["archive/locked/a"] = []
  Fs.denied = ["archive/locked"]
  expect readings() fails io.Error { reason: :denied, .. }
}

test "an ignored folder that can't be listed is passed over, and its neighbors still count" {
  for name in ["a", "box/a", "box/locked/a", "box/z", "locked/a", "z"] {
    Fs.files["archive/{name}"] = []
  }

  Fs.denied = ["archive/locked", "archive/box/locked"]
  expect names_without(["locked"]) == ["a", "box/a", "box/z", "z"]
}

test "a folder that can't be listed is named in full, at any depth" {
  locked = "archive/{"box/".repeat(each(0..70))}locked"
  Fs.files["{locked}/a"] = []
  Fs.denied = [locked]
  expect names_without([]) fails io.Error { path: locked, reason: :denied, .. }
}

test "an ignored folder is passed over even if the walk can't look at it" {
  for name in ["a", "box/lost+found/a"] { Fs.files["archive/{name}"] = [] }
  file_details.chmod("archive/box", 0o400)
  expect names_without([]) fails io.Error { reason: :denied, .. }
  expect names_without(["lost+found"]) == ["a"]
}

test "a disk needn't give the kinds with the names" {
  for name in ["a", "box/b"] { Fs.files["archive/{name}"] = [] }
  entries = ["a", "box", "gone"].map(name => unix.Entry { name: concat([name]), kind: :unknown })
  FileInfo.read_names.answer_next(:ok(entries))
  expect names_without([]) fails Changed {}

  FileInfo.read_names.answer_next(:ok(entries))
  FileInfo.read_names.answer_next(:ok([]))
  expect names_without(["gone"]) == ["a", "box/b"]
}

test "a folder whose names can't be read isn't taken for an empty one" {
  Fs.files["archive/a"] = []
  FileInfo.read_names.answer_next(:failed(:other))
  expect names_without([]) fails io.Error { path: "archive", reason: :other, .. }
}

// The system gives the same error for a disk that has come unplugged as it does for a socket.
test "a plain file that won't open isn't taken for a pipe or a device" {
  Fs.files["archive/a"] = "deed".bytes
  folder = io.Folder.open_to_read("archive")
  names = list_names(folder, Set()).names
  Disk.open.answer_next(:failed(:not_file))
  expect read_all(folder, names, none) == [:unread(:not_file)]
}

type Entry = nothing | file | link | pipe

// There are few names, so that two trees often have different things in the same place.
type Tree = entry(Entry) | folder(Entry, Tree)

// Makes the tree at this name in the archive, and returns the names of all but its folders.
fn plant(tree: Tree, name: Str) -> List<Name> {
  top: Path = "archive"
  path = top.inside(name) else panic("the names stay inside")
  match tree {
    :entry(:nothing) => return []
    :entry(:file) => io.save(path, name)
    :entry(:link) => file_details.make_symlink(".", path)
    :entry(:pipe) => file_details.make_pipe(path, 0o600)
    :folder(first, second) => {
      io.make_folders(path)
      return plant(:entry(first), "{name}/a") + plant(second, "{name}/b")
    }
  }

  [concat([name])]
}

test "every entry is found, and just those that are gone are missing" (before: Tree, after: Tree) {
  io.make_folders("archive")
  folder = io.Folder.open_to_read("archive")
  recorded = plant(before, "top")
  expect list_names(folder, Set()).names == recorded

  io.remove_tree("archive/top")
  present = plant(after, "top")
  for file, reading in read_all(folder, recorded, none) {
    if present.has(recorded[file]) {
      expect reading is :digest(_)
    } else {
      expect reading == :unread(:missing)
    }
  }
}
