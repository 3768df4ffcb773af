// A list or a ledger may be too large for memory, and that mustn't end the program.
import io
import tasks

// Calls `load`, which reads the file at `path`. If memory runs out, that file is too large.
pub fn guard<R: Copy + Owned>(path: Path, load: concurrent fn() -> R fails io.Error) -> R {
  tasks.isolated(() => load()) catch tasks.StopReport(stop) {
    if stop.reason is not :memory { panic("reading a file was stopped: {stop}") }
    fail io.error(path, :too_large)
  }
}
