// Finds an archive's files, and reads each one once to get its digest.
import cores
import file_details
import file_trees
import io
import sha256
import system { FsError }
import ./sums { Sum, sum_bits }

const buffer_size = 128 * 1024
const max_batch_size = 128
const batches_per_core = 64

// A file's path below the archive's folder. It needn't be UTF-8.
pub type Name = List<u8>

pub type Reading = digest(Sum) | unread(FsError)

pub fn Reading.digest_or_none(self) -> Sum? {
  claim every sum: Sum { (result == sum) == (self == :digest(sum)) }

  if self is :digest(sum) { sum } else { none }
}

// Returns everything but the folders, in byte order. A file's index is its place in this list.
pub fn list_names(folder: io.Folder) -> List<Name> {
  var names = List<Name>()
  file_trees.walk_in(folder, entry => {
    match entry.event {
      :found(:folder) | :leaving(_) => {}
      :found(_) => names.push(entry.relative_path)
      :failed(reason) => fail folder.error(system.decode_file_name(entry.relative_path), reason)
    }

    :enter
  })

  names.sort()
  names
}

// Reads the files on all cores. Batches spread the cost of handing out work over many small files,
// and are smaller where there are few files, so that no core is left with all the large ones.
pub fn read_all(folder: io.Folder, names: [Name]) -> List<Reading> {
  claim if succeeds { result.size == names.size }

  batch_size = (names.size / (cores.count() * batches_per_core)).clamp(1, max_batch_size)
  starts = List.filled_by(names.size.ceil_div(batch_size), batch => batch * batch_size)
  batches = cores.map(
    starts,
    start => read_batch(folder, names, start, min(start + batch_size, names.size)),
  )
  var readings = List<Reading>()
  for index, batch in take batches {
    invariant readings.size == min(index * batch_size, names.size)

    readings.append(batch)
  }

  readings
}

fn read_batch(folder: io.Folder, names: [Name], start: Size, end: Size) -> List<Reading> {
  claim if succeeds { result.size == max(end - start, 0) }

  var buffer = List.filled(buffer_size, u8(0)), readings = List<Reading>()
  for file in start..end {
    readings.push(read_one(folder, file, names[file], edit buffer))
  }

  readings
}

fn read_one(folder: io.Folder, file: Size, name: Name, edit buffer: [u8]) -> Reading {
  // With the index in the hash, equal files have unrelated digests. So two files that swap their
  // contents don't cancel in a group that they share.
  var hash = sha256.Sha256.new()
  hash.add(u64(file).be_bytes())
  hash_entry(folder, system.decode_file_name(name), edit hash, edit buffer) catch e {
    return :unread(e.reason)
  }

  :digest(Sum(hash.digest().load_be64(0) >> (64 - sum_bits)))
}

// Adds a letter for the kind of entry, and then what it holds. A link isn't followed, and a pipe or
// a device isn't read.
fn hash_entry(folder: io.Folder, path: Str, edit hash: sha256.Sha256, edit buffer: [u8]) {
  opened = folder.open(path) catch e {
    match e.reason {
      :link => hash.add(concat(["l", file_details.link_target_in(folder, path)]))
      :not_file => hash.add("s")
      else => fail e
    }

    return
  }

  hash.add("f")
  var offset = 0
  loop {
    count = opened.read_at(offset, edit buffer)
    hash.add(buffer[..count])
    if count < buffer.size { break }
    offset += count
  }
}
