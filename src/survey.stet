// The names that an archive's files go by, and where each of those files is now.
import ./ledger { Entry }
import ./name { Ignored, Name }
import ./tracing

pub type Survey {
  pub readonly present: List<Name>,  // all that the walk found, in byte order
  pub readonly ledger: Traced?,      // none unless a ledger was given
}
  claim if @ledger is some(traced) {
    every _, file in traced.sources { file < @present.size }
  }

// A ledger, and the names that it traces the present ones back to.
pub type Traced {
  pub readonly entries: List<Entry>,
  pub readonly names: List<Name>,         // in byte order
  pub readonly sources: Map<Name, Size>,  // for each of those, its file's index in `present`
}
  claim every name: Name { @names.has(name) == @sources.has(name) }

  // Whatever the tracing said, no file stands for two names.
  claim every name, file in @sources {
    every other_name, other_file in @sources { name == other_name or file != other_file }
  }

// Two files that trace to one name.
pub data Clash { first: Name, second: Name, origin: Name }

pub fn Survey.without_ledger(take present: List<Name>) -> Survey {
  Survey { present, ledger: none }
}

// `origins` has each file's traced name, or none if it's set aside.
pub fn Survey.with_ledger(
  take entries: List<Entry>,
  take present: List<Name>,
  origins: [Name?],
) -> Survey fails Clash {
  require origins.size == present.size
  claim if succeeds { result.is_traced(entries, present, origins) }

  // It only fails for two files that trace to one name.
  claim if fails Clash(clash) {
    any second in 0..origins.size {
      any first in 0..second {
        origins[first] == clash.origin
          and origins[second] == clash.origin
          and present[first] == clash.first
          and present[second] == clash.second
      }
    }
  }

  var sources = Map<Name, Size>()
  for file, traced in origins {
    invariant are_sources(sources, origins[..file])

    origin = traced else continue
    if sources.put(origin, file) is some(other) {
      fail Clash { first: present[other], second: present[file], origin }
    }
  }

  var names = sources.keys()
  names.sort()
  Survey { present, ledger: Traced { entries, names, sources } }
}

// Whether it has each traced name once, in order, and knows which file that came from.
pub spec fn Survey.is_traced(self, entries: [Entry], present: [Name], origins: [Name?]) -> Bool {
  @present == present
    and @ledger is some(traced)
    and traced.entries == entries
    and are_sources(traced.sources, origins)
    and traced.names.is_sorted()
    and is_permutation(traced.names, traced.sources.keys())
}

spec fn are_sources(sources: Map<Name, Size>, origins: [Name?]) -> Bool {
  (every name, file in sources { file < origins.size and origins[file] == name })
    and every file, origin in origins {
      if origin is some(name) { sources.get(name) == file }
    }
}

pub fn Survey.has_ledger(self) -> Bool { @ledger is not none }

// The names that are compared with the page's. With a ledger, they're the traced ones.
pub fn Survey.names(self) -> [Name] {
  claim result == match @ledger {
    some(traced) => traced.names
    none => @present
  }

  if @ledger is some(traced) { traced.names } else { @present }
}

// How many files the ledger says were added.
pub fn Survey.set_aside(self) -> Int { @present.size - @names().size }

// Where to read the file that goes by this name. With a ledger, that's none if no file traces to
// the name, even if another file has it now.
pub fn Survey.place_of(self, name: Name) -> [u8]? {
  claim result == match @ledger {
    some(traced) => if traced.sources.get(name) is some(file) { @present[file][..] } else { none }
    none => name[..]
  }

  traced = @ledger else return name
  @present[try traced.sources.get(name)]
}

// No ledger gets one file read for two recorded ones, so long as the walk met each file once.
pub proof fn no_place_is_shared(survey: Survey, name: Name, other: Name) {
  require name != other
  require every second in 0..survey.present.size {
    every first in 0..second { survey.present[first] != survey.present[second] }
  }

  claim survey.place_of(name) is none or survey.place_of(name) != survey.place_of(other)
}

// Returns the present names of the files that go by no listed name, and aren't set aside.
pub fn Survey.additions(self, listed: [Name]) -> List<Name> {
  claim @are_additions(listed, result)

  unlisted = without(@names(), listed)
  traced = @ledger else return unlisted
  places = unlisted.map(name => copy @present[traced.sources[name]])
  prove places == unlisted.map(name => @source_of(traced, name))
  places.sorted()
}

pub spec fn Survey.are_additions(self, listed: [Name], added: [Name]) -> Bool {
  unlisted = @names().filter(name => not listed.has(name))
  match @ledger {
    some(traced) =>
      added.is_sorted() and is_permutation(added, unlisted.map(name => @source_of(traced, name)))
    none => added == unlisted
  }
}

spec fn Survey.source_of(self, traced: Traced, name: Name) -> Name {
  if traced.sources.get(name) is some(file) { @present.get(file) else [] } else { [] }
}

fn without(names: [Name], listed: [Name]) -> List<Name> {
  claim result == names.filter(name => not listed.has(name))

  known = Set.of(listed)
  names.filter(name => not known.has(name))
}

// Returns the first recorded name whose file would have to be looked for among what's ignored. If
// no file traces to it, that may be under its own name or where the ledger leaves it.
pub fn Survey.first_ignored(self, recorded: [Name], ignored: Ignored) -> Name? {
  claim (ignored.is_empty() and result is none)
    or any Survey.last_places(asked, listed) returned left {
      identical(asked, self)
        and listed == recorded
        and (result is none) == every name in recorded {
          is_in_sight(@place_of(name) else name[..], ignored)
            and if left.get(name) is some(place) { is_in_sight(place, ignored) }
        }
    }

  if ignored.is_empty() { return none }
  left = @last_places(recorded)
  recorded.first_where(name => {
    is_covered(@place_of(name) else name[..], ignored)
      or (left.get(name) is some(place) and is_covered(place, ignored))
  })
}

// For each recorded name that no file traces to, where the ledger finally leaves it.
fn Survey.last_places(self, recorded: [Name]) -> Map<Name, Name> {
  var places = Map<Name, Name>()
  traced = @ledger else return places
  untraced = recorded.filter(name => not traced.sources.has(name))
  for file, place in take tracing.follow(traced.entries, untraced) {
    places[untraced[file]] = place
  }

  places
}

spec fn is_in_sight(place: [u8], ignored: Ignored) -> Bool {
  every part in place.parts('/') { not ignored.has(part) }
}

fn is_covered(place: [u8], ignored: Ignored) -> Bool {
  claim result == not is_in_sight(place, ignored)

  place.split('/').any(part => ignored.has(part))
}
