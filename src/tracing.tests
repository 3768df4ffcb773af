import random
import ./ledger { Action }

fn names_of(texts: [Str]) -> List<Name> { texts.map(text => copy text.bytes) }

// The traced names, with "-" for a file that's set aside.
fn origins(typed: Str, present: [Str]) -> List<Text> {
  trace(ledger.read(typed), names_of(present)).origins.map(origin => origin?.utf8_lossy() else "-")
}

test "a name covers its file, or all that's under its folder" {
  expect origins("moved a -> box3", ["box3", "box3.txt", "box3/1/2", "box30/1", "old/box3/1"])
    == ["a", "box3.txt", "a/1/2", "box30/1", "old/box3/1"]
}

test "entries are undone from last to first" {
  expect origins("moved a -> t\nmoved b -> a\nmoved t -> b", ["a/1", "b/2"]) == ["b/1", "a/2"]
  expect origins("added a/x\nmoved a -> b\nadded a", ["a/1", "b/1", "b/x"]) == ["-", "a/1", "-"]
}

test "a folder can move into itself, or out of itself" {
  expect origins("moved a -> a/a", ["a/a/1", "a/a/a/1"]) == ["a/1", "a/a/1"]
  expect origins("moved a/a -> a", ["a/1", "a/a/1"]) == ["a/a/1", "a/a/a/1"]
}

test "an entry is idle if its files have all been traced away" {
  entries = ledger.read("added b\nmoved x -> b/c\n#\nmoved a -> b/c/d\nadded b/e")
  expect trace(entries, names_of(["b/c/d/1", "b/e"])).idle_lines == [1, 2]
}

fn false_line(typed: Str) -> Int? {
  first_false_line(ledger.read(typed), names_of(["a/1", "a/b/2", "c/3"]))
}

test "an entry is false if its new name covers a recorded file that it doesn't move" {
  expect false_line(each("moved c -> a", "moved x -> c/3", "moved a/b -> a", "added a/b")) == 1
  expect false_line("moved a -> d\nadded a\nadded d/1\nadded c") == 3
}

test "a name that's been left empty is free" {
  expect false_line("moved a -> t\nmoved c -> a\nmoved t -> c") is none
  expect false_line("moved a/1 -> c/1\nmoved a/b -> a") is none
  expect false_line(each("moved a -> a", "moved a -> a/b", "added a/b/20")) is none
}

// The rest compares the tree with the rules as they're worded, applied to one name at a time.
fn covers(cover: Name, name: Name) -> Bool {
  name == cover or name.starts_with(concat([cover, "/"]))
}

fn plain_trace(entries: [Entry], present: [Name]) -> Trace {
  var used = Set<Int>(), found = List<Name?>()
  for name in present {
    var so_far: Name? = name
    for entry in reverse entries {
      current = so_far else break
      match entry.action {
        :moved(from, to) if covers(to, current) => so_far = concat([from, current[to.size..]])
        :added(added) if covers(added, current) => so_far = none
        else => continue
      }

      used.add(entry.line)
    }

    found.push(so_far)
  }

  Trace {
    origins: found,
    idle_lines: entries.map(entry => entry.line).filter(line => not used.has(line)),
  }
}

fn plain_false_line(entries: [Entry], recorded: [Name]) -> Int? {
  var names = copy recorded
  for entry in entries {
    for edit name in names {
      match entry.action {
        :moved(from, to) if covers(from, name) => name = concat([to, name[from.size..]])
        :moved(_, new) | :added(new) => if covers(new, name) { return entry.line }
      }
    }
  }

  none
}

fn plain_follow(entries: [Entry], recorded: Name) -> Name {
  var name = recorded
  for entry in entries {
    if entry.action is :moved(from, to) and covers(from, name) {
      name = concat([to, name[from.size..]])
    }
  }

  name
}

// There are few parts, so that names often cover each other and clash.
fn draw_name(edit rng: random.Rng, parts: [Str]) -> Name {
  drawn = List.filled_by(1 + rng.below(3), _ => parts[rng.below(parts.size)])
  drawn.join("/").into_bytes()
}

// No entry mentions the part "z".
fn draw_case(edit rng: random.Rng) -> (List<Entry>, List<Name>) {
  entries = List.filled_by(rng.below(12), index => {
    name = draw_name(edit rng, ["a", "ab", "b"])
    action: Action = if rng.below(6) == 0 {
      :added(name)
    } else {
      :moved(name, draw_name(edit rng, ["a", "ab", "b"]))
    }

    Entry { line: index + 1, action }
  })

  (entries, List.filled_by(rng.below(12), _ => draw_name(edit rng, ["a", "ab", "b", "z"])))
}

test "tracing agrees with taking each name through every entry" (seed: u32) {
  var rng = random.new(seed)
  for _ in 0..50 {
    (entries, present) = draw_case(edit rng)
    expect trace(entries, present) == plain_trace(entries, present)
  }
}

test "following agrees with taking each name through every move" (seed: u32) {
  var rng = random.new(seed)
  for _ in 0..50 {
    (entries, recorded) = draw_case(edit rng)
    expect follow(entries, recorded) == recorded.map(name => plain_follow(entries, name))
  }
}

test "replaying agrees with taking every name through each entry" (seed: u32) {
  var rng = random.new(seed)
  for _ in 0..50 {
    var (entries, recorded) = draw_case(edit rng)

    // Each false entry is taken out in turn, so that the later ones are reached.
    while plain_false_line(entries, recorded) is some(line) {
      expect first_false_line(entries, recorded) == line
      entries.retain(entry => entry.line != line)
    }

    expect first_false_line(entries, recorded) is none
  }
}

test "a ledger can make a name of any depth" {
  deep = "a/".repeat(100_000) + "1"
  expect origins("moved a/a -> a\n".repeat(99_999), ["a/1"]) == [deep]
  expect origins("moved {deep} -> a/1\nmoved {deep} -> b\nmoved a -> c", ["b", "c/1"])
    == [deep, deep]
}
