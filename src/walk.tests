import system { FakeDisk }

with Fs, Disk, FileInfo, FileControl = FakeDisk.new()

fn names_without(ignored: [Text]) -> List<Text> {
  folder = io.Folder.open_to_read("archive")
  find_files(folder, Set.of(ignored.map(name => concat([name])))).names
    .map(name => name.utf8_lossy())
}

test "files are numbered in the byte order of their whole paths" {
  for name in ["b", "a/z", "a.txt", ".hidden", "B"] { Fs.files["archive/{name}"] = [] }
  io.make_folders("archive/empty")
  names = find_files(io.Folder.open_to_read("archive"), Set()).names
  expect names.map(name => name.utf8_lossy()) == [".hidden", "B", "a.txt", "a/z", "b"]
}

// Names that other tools pass over.
const often_ignored: List<Text> = [
  ".old",
  ".git",
  "...",
  ".DS_Store",
  "Thumbs.db",
  "lost+found",
  "node_modules",
  "__MACOSX",
  "_a",
  "a~",
  "~$a",
  "#a#",
  "a.tmp",
  "a.bak",
  "-",
  " ",
  "\u{e9}",
  "a\nb",
]

test "no name keeps a file or a folder from counting, at any depth, unless it's ignored" {
  name = each(often_ignored)
  above = "box/".repeat(each(0, 1, 70))
  paths = ["{above}{name}/{name}/{name}", "{above}{name}/deed", "{above}z/{name}"].sorted()
  for path in paths { Fs.files["archive/{path}"] = [] }
  expect find_files(io.Folder.open_to_read("archive"), Set()).names.map(found => found.utf8_lossy())
    == paths
  expect names_without([name]) == []
  expect names_without(often_ignored.filter(other => other != name)) == paths
}

test "a folder that can't be listed isn't passed over" {
  Fs.files["archive/locked/a"] = []
  Fs.denied = ["archive/locked"]
  expect names_without([]) fails io.Error { reason: :denied, .. }
}

test "an ignored folder that can't be listed is passed over, and its neighbors still count" {
  for name in ["a", "box/a", "box/locked/a", "box/z", "locked/a", "z"] {
    Fs.files["archive/{name}"] = []
  }

  Fs.denied = ["archive/locked", "archive/box/locked"]
  expect names_without(["locked"]) == ["a", "box/a", "box/z", "z"]
}

test "a folder that can't be listed is named in full, at any depth" {
  locked = "archive/{"box/".repeat(each(0..70))}locked"
  Fs.files["{locked}/a"] = []
  Fs.denied = [locked]
  expect names_without([]) fails io.Error { path: locked, reason: :denied, .. }
}

test "an ignored folder is passed over even if the walk can't look at it" {
  for name in ["a", "box/lost+found/a"] { Fs.files["archive/{name}"] = [] }
  file_details.chmod("archive/box", 0o400)
  expect names_without([]) fails io.Error { reason: :denied, .. }
  expect names_without(["lost+found"]) == ["a"]
}

test "a disk needn't give the kinds with the names" {
  for name in ["a", "box/b"] { Fs.files["archive/{name}"] = [] }
  entries = ["a", "box", "gone"].map(name => unix.Entry { name: concat([name]), kind: :unknown })
  FileInfo.read_names.answer_next(:ok(entries))
  expect names_without([]) fails Changed {}

  FileInfo.read_names.answer_next(:ok(entries))
  FileInfo.read_names.answer_next(:ok([]))
  expect names_without(["gone"]) == ["a", "box/b"]
}

test "a folder whose names can't be read isn't taken for an empty one" {
  Fs.files["archive/a"] = []
  FileInfo.read_names.answer_next(:failed(:other))
  expect names_without([]) fails io.Error { path: "archive", reason: :other, .. }
}
