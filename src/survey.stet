// The names that an archive's files go by, and where each of those files is now.
import ./archive { Name }
import ./ledger { Entry }
import ./roster

// With a ledger, these are the traced names. They're in byte order.
pub type Survey { pub readonly names: List<Name>, pub readonly moves: Moves? }

pub data Moves {
  entries: List<Entry>,
  present: List<Name>,       // all that the walk found
  sources: Map<Name, Size>,  // for each traced name, its file's place in `present`
}

// Two files that trace to one name.
pub data Clash { first: Name, second: Name, origin: Name }

pub fn Survey.without_ledger(take present: List<Name>) -> Survey {
  Survey { names: present, moves: none }
}

// `origins` has each file's traced name, or none if it's set aside.
pub fn Survey.with_ledger(
  take entries: List<Entry>,
  take present: List<Name>,
  origins: [Name?],
) -> Survey fails Clash {
  require origins.size == present.size

  var sources = Map<Name, Size>()
  for file, traced in origins {
    origin = traced else continue
    if sources.put(origin, file) is some(other) {
      fail Clash { first: present[other], second: present[file], origin }
    }
  }

  var names = sources.keys()
  names.sort()
  Survey { names, moves: Moves { entries, present, sources } }
}

// Where to read the file that goes by this name. With a ledger, that's none if no file traces to
// the name, even if another file has it now.
pub fn place_of(moves: Moves?, name: Name) -> [u8]? {
  known = moves else return name
  known.present[try known.sources.get(name)]
}

// Returns the present names of the files that go by no listed name, and aren't set aside.
pub fn Survey.additions(self, listed: [Name]) -> List<Name> {
  unlisted = roster.additions(listed, @names)
  moves = @moves else return unlisted
  unlisted.map(name => copy moves.present[moves.sources[name]]).sorted()
}

pub fn Moves.set_aside(self) -> Int { @present.size - @sources.size }
