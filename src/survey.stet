// The names that an archive's files go by, and where each of those files is now.
import ./ledger { Entry }
import ./list
import ./name { Ignored, Name }
import ./tracing

// With a ledger, these are the traced names. They're in byte order.
pub type Survey { pub readonly names: List<Name>, pub readonly moves: Moves? }
  claim if @moves is some(known) {
    every name: Name { @names.has(name) == known.sources.has(name) }
  }

pub type Moves {
  pub readonly entries: List<Entry>,
  pub readonly present: List<Name>,       // all that the walk found
  pub readonly sources: Map<Name, Size>,  // for each traced name, its file's index in `present`
}
  claim every _, file in @sources { file < @present.size }

  // Whatever the tracing said, no file stands for two names.
  claim every name, file in @sources {
    every other_name, other_file in @sources { name == other_name or file != other_file }
  }

// Two files that trace to one name.
pub data Clash { first: Name, second: Name, origin: Name }

pub fn Survey.without_ledger(take present: List<Name>) -> Survey {
  Survey { names: present, moves: none }
}

// `origins` has each file's traced name, or none if it's set aside.
pub fn Survey.with_ledger(
  take entries: List<Entry>,
  take present: List<Name>,
  origins: [Name?],
) -> Survey fails Clash {
  require origins.size == present.size
  claim if succeeds { result.is_traced(entries, present, origins) }

  // It only fails for two files that trace to one name.
  claim if fails Clash(clash) {
    any second in 0..origins.size {
      any first in 0..second {
        origins[first] == clash.origin
          and origins[second] == clash.origin
          and present[first] == clash.first
          and present[second] == clash.second
      }
    }
  }

  var sources = Map<Name, Size>()
  for file, traced in origins {
    invariant are_sources(sources, origins[..file])

    origin = traced else continue
    if sources.put(origin, file) is some(other) {
      fail Clash { first: present[other], second: present[file], origin }
    }
  }

  var names = sources.keys()
  names.sort()
  Survey { names, moves: Moves { entries, present, sources } }
}

// Whether it has each traced name once, in order, and knows which file that came from.
pub spec fn Survey.is_traced(self, entries: [Entry], present: [Name], origins: [Name?]) -> Bool {
  @moves is some(known)
    and known.entries == entries
    and known.present == present
    and are_sources(known.sources, origins)
    and @names.is_sorted()
    and is_permutation(@names, known.sources.keys())
}

spec fn are_sources(sources: Map<Name, Size>, origins: [Name?]) -> Bool {
  (every name, file in sources { file < origins.size and origins[file] == name })
    and every file, origin in origins {
      if origin is some(name) { sources.get(name) == file }
    }
}

// All that the walk found, by their present names.
pub fn Survey.present(self) -> [Name] {
  if @moves is some(known) { known.present } else { @names }
}

// Where to read the file that goes by this name. With a ledger, that's none if no file traces to
// the name, even if another file has it now.
pub fn place_of(moves: Moves?, name: Name) -> [u8]? {
  claim result == match moves {
    some(known) => if known.sources.get(name) is some(file) {
      known.present[file][..]
    } else {
      none
    }
    none => name[..]
  }

  known = moves else return name
  known.present[try known.sources.get(name)]
}

// Returns the first recorded name whose file would have to be looked for among what's ignored. If
// no file traces to it, that may be under its own name or where the ledger leaves it.
pub fn first_ignored(recorded: [Name], moves: Moves?, ignored: Ignored) -> Name? {
  claim (ignored.is_empty() and result is none) or any last_places(known, listed) returned left {
    identical(known, moves)
      and listed == recorded
      and (result is none) == every name in recorded {
        is_in_sight(place_of(moves, name) else name[..], ignored)
          and if left.get(name) is some(place) { is_in_sight(place, ignored) }
      }
  }

  if ignored.is_empty() { return none }
  left = last_places(moves, recorded)
  recorded.first_where(name => {
    is_covered(place_of(moves, name) else name[..], ignored)
      or (left.get(name) is some(place) and is_covered(place, ignored))
  })
}

spec fn is_in_sight(place: [u8], ignored: Ignored) -> Bool {
  every part in place.parts('/') { not ignored.has(part) }
}

fn is_covered(place: [u8], ignored: Ignored) -> Bool {
  claim result == not is_in_sight(place, ignored)

  place.split('/').any(part => ignored.has(part))
}

// For each recorded name that no file traces to, where the ledger finally leaves it.
fn last_places(moves: Moves?, recorded: [Name]) -> Map<Name, Name> {
  var places = Map<Name, Name>()
  known = moves else return places
  untraced = recorded.filter(name => not known.sources.has(name))
  for file, place in take tracing.follow(known.entries, untraced) { places[untraced[file]] = place }
  places
}

// No ledger gets one file read for two recorded ones, so long as the walk met each file once.
pub proof fn no_place_is_shared(moves: Moves, name: Name, other: Name) {
  require name != other
  require every second in 0..moves.present.size {
    every first in 0..second { moves.present[first] != moves.present[second] }
  }

  claim place_of(moves, name) is none or place_of(moves, name) != place_of(moves, other)
}

// Returns the present names of the files that go by no listed name, and aren't set aside.
pub fn Survey.additions(self, listed: [Name]) -> List<Name> {
  claim @are_additions(listed, result)

  unlisted = list.additions(listed, @names)
  moves = @moves else return unlisted
  places = unlisted.map(name => copy moves.present[moves.sources[name]])
  prove places == unlisted.map(name => moves.source_of(name))
  places.sorted()
}

pub spec fn Survey.are_additions(self, listed: [Name], added: [Name]) -> Bool {
  unlisted = @names.filter(name => not listed.has(name))
  match @moves {
    some(known) =>
      added.is_sorted() and is_permutation(added, unlisted.map(name => known.source_of(name)))
    none => added == unlisted
  }
}

spec fn Moves.source_of(self, name: Name) -> Name {
  if @sources.get(name) is some(file) { @present[file] } else { [] }
}

pub fn Moves.set_aside(self) -> Int { @present.size - @sources.size }
