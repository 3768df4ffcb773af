// The list that a check was given. It's only believed if the page vouches for its names.
import cores
import io
import ./list
import ./memory
import ./messages { warn }
import ./name { Name }
import ./page { Page }

// Why a list couldn't name a lost file.
pub type Fault = mismatched | unreadable(io.Error)

// Whether the list that was read has the page's names.
pub spec fn is_good(recorded: Page) -> Bool {
  any io.read(_, _) returned typed {
    list.read(typed) is some(names) and recorded.has_names(names)
  }
}

pub spec fn is_unreadable() -> Bool {
  io.read failed _ or any parse_file(_, _) failed e { e.reason is :too_large }
}

pub spec fn has_fault(recorded: Page, fault: Fault) -> Bool {
  match fault {
    :mismatched => io.read returned _ and not is_good(recorded)
    :unreadable(_) => is_unreadable()
  }
}

// Returns the list's names, or none if they aren't the page's. It fails if it can't read them.
pub fn load_names(recorded: Page, path: Path) -> List<Name>? {
  claim if succeeds and result is some(listed) { recorded.has_names(listed) }

  parse_file(path, typed => if_vouched_for(list.read(typed), recorded))
}

// Says what's wrong with the list, if one was given. This keeps none of the list's names, so that
// they take no memory from the rest of the check.
pub fn find_fault(recorded: Page, list_file: Path?) -> Fault? {
  path = try list_file
  matches = parse_file(
    path,
    typed => if_vouched_for(list.read(typed), recorded) is not none,
  ) catch e {
    return :unreadable(e)
  }

  if matches { none } else { :mismatched }
}

fn if_vouched_for(take names: List<Name>?, recorded: Page) -> List<Name>? {
  listed = try names
  if recorded.is_for(listed) { listed } else { none }
}

fn parse_file<R: Copy + Owned>(path: Path, parse: pure fn([u8]) -> R) -> R {
  // A task mustn't hold its core for long. Unlike `cores.compute`, a map has a provable result.
  memory.guard(path, () => cores.map([io.read(path)], typed => parse(typed))[0])
}

// What the user is told of a bad list.
pub data Warning { fault: Fault, advice: Advice? = none }

// The advice is to make a new list, with the options that the check had. This is only for names
// that match the page. Once they differ, a new list would replace the only record of the old ones.
pub data Advice { has_ledger: Bool, is_ignoring: Bool }

pub fn Warning.print(self) {
  claim io.print_error.calls.size == 1

  warn(match (@fault, @advice) {
    (:mismatched, none) => "the list doesn't match the page, so it wasn't used"
    (:mismatched, some(advice)) => "the list doesn't match the page; {advice.words()}"
    (:unreadable(e), none) => e.unquoted()
    (:unreadable(e), some(advice)) => "can't read the list {e.unquoted()}; {advice.words()}"
  })
}

fn Advice.words(self) -> Text {
  var command = "onepage list"
  if @has_ledger { command.add(" --ledger") }
  if @is_ignoring { command.add(" --ignore") }
  "make a new one with `{command}` while the names still match"
}
