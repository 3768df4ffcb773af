// Takes names through a ledger's entries. The names hang in a tree, so that an entry moves a whole
// branch at once, however many files it covers. Nothing recurses, since a ledger sets the depth.
import ./ledger { Entry }
import ./name { Name }

pub data Trace {
  origins: List<Name?>,   // what each file was first called, or none if it's set aside
  idle_lines: List<Int>,  // the entries that cover no file, in order
}

// Traces each name back through the entries, last to first.
pub fn trace(entries: [Entry], present: [Name]) -> Trace {
  var tree = Tree.new(present, entries), idle_lines = List<Int>()
  for entry in reverse entries {
    is_used = match entry.action {
      :moved(from, to) => tree.move(to, from)
      :added(name) => tree.cut(name) is not none
    }

    if not is_used { idle_lines.push(entry.line) }
  }

  Trace { origins: tree.names(present), idle_lines: idle_lines.reversed() }
}

// Replays the entries on the recorded names, first to last. Returns the line of the first one whose
// new name covers a file that it doesn't move.
pub fn first_false_line(entries: [Entry], recorded: [Name]) -> Int? {
  var tree = Tree.new(recorded, entries)
  for entry in entries {
    match entry.action {
      :moved(from, to) => {
        moving = tree.cut(from)
        if tree.cut(to) is not none { return entry.line }
        if moving is some(branch) { tree.graft(branch, to) }
      }
      :added(name) => if tree.cut(name) is not none { return entry.line }
    }
  }

  none
}

// Takes each recorded name through the moves, first to last, and returns where it's left.
pub fn follow(entries: [Entry], recorded: [Name]) -> List<Name> {
  var tree = Tree.new(recorded, entries)
  for entry in entries {
    if entry.action is :moved(from, to) { _ = tree.move(from, to) }
  }

  tree.names(recorded).map(name => name else panic("a move takes no file out"))
}

type NodeId = Size

const root: NodeId = 0

// Every node but the root has a file at or below it. So a name covers a file if it has a node.
type Tree { nodes: List<Node> }

type Node { children: Map<List<u8>, NodeId> = Map(), leaves: List<Leaf> = [] }

// A file's name is its node's, and then any parts that its first name has from the byte `tail` on.
type Leaf { file: Size, tail: Size }

// To save memory, a file hangs above the first part of its name that no entry mentions. No entry
// can cover it from below there.
fn Tree.new(names: [Name], entries: [Entry]) -> Tree {
  var mentioned = Set<List<u8>>()
  for entry in entries {
    match entry.action {
      :moved(from, to) => for part in concat([from, "/", to]).split('/') { mentioned.add(part) }
      :added(name) => for part in name.split('/') { mentioned.add(part) }
    }
  }

  var tree = Tree { nodes: [Node {}] }
  for file, name in names {
    var node = root, tail = 0
    for part in name.split('/') {
      if not mentioned.has(part) { break }
      node = tree.child(node, part)
      tail += part.size + 1
    }

    tree.nodes[node].leaves.push(Leaf { file, tail })
  }

  tree
}

// Finds a node's child, or makes it.
fn Tree.child(edit self, parent: NodeId, part: [u8]) -> NodeId {
  unused = @nodes.size
  found = @nodes[parent].children.get_or_insert(part, unused)
  if found == unused { @nodes.push(Node {}) }
  found
}

// Renames the files that `from` covers, and returns whether there were any.
fn Tree.move(edit self, from: Name, to: Name) -> Bool {
  branch = @cut(from) else return false
  @graft(branch, to)
  true
}

// Takes out the files that a name covers, and the folders that this leaves empty. Returns the
// name's node, or none if it covers no file.
fn Tree.cut(edit self, name: Name) -> NodeId? {
  var node = root, fork = root, limb = name.cut('/').0
  for part in name.split('/') {
    if @nodes[node].children.size > 1 or not @nodes[node].leaves.is_empty() {
      fork = node
      limb = part
    }

    node = try @nodes[node].children.get(part)
  }

  @nodes[fork].children.swap_remove(limb)
  node
}

// Puts a branch that was cut back in under this name, and merges it with what's there. The smaller
// side always goes into the larger, so that a large folder is cheap to move again.
fn Tree.graft(edit self, branch: NodeId, name: Name) {
  var target = root
  for part in name.split('/') { target = @child(target, part) }

  var pairs: List<(NodeId, NodeId)> = [(target, branch)]
  while pairs.pop() is some((into, from)) {
    var other = replace(edit @nodes[from], Node {})
    edit kept = @nodes[into]
    if other.leaves.size > kept.leaves.size { swap(edit kept.leaves, edit other.leaves) }
    if other.children.size > kept.children.size { swap(edit kept.children, edit other.children) }

    kept.leaves.extend(other.leaves)
    for part, child in other.children {
      twin = kept.children.get_or_insert(part, child)
      if twin != child { pairs.push((twin, child)) }
    }
  }
}

// Returns each file's name in the tree, or none if it was cut out.
fn Tree.names(self, first_names: [Name]) -> List<Name?> {
  var names = List<Name?>.filled(first_names.size, none), folder = List<u8>()
  var pending: List<(NodeId, Size, [u8])> = [(root, 0, "".bytes)]
  while pending.pop() is some((node, parent_size, own_part)) {
    folder.truncate(parent_size)
    if node != root { folder.extend(concat([own_part, "/"])) }
    for leaf in @nodes[node].leaves {
      first_name = first_names[leaf.file]
      names[leaf.file] = if leaf.tail <= first_name.size {
        concat([folder, first_name[leaf.tail..]])
      } else {
        copy folder[..folder.size - 1]
      }
    }

    for part, child in @nodes[node].children { pending.push((child, folder.size, part[..])) }
  }

  names
}
