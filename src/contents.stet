// Reads each of an archive's files once, to get its digest.
import cores
import file_details
import io
import sha256
import system { FsError }
import ./name { Name }
import ./sums { Sum, sum_bits }
import ./survey { Survey }

const buffer_size = 128 * 1024
const max_batch_size = 128
const batches_per_core = 64

pub type Reading = digest(Sum) | unread(FsError)

pub fn Reading.digest_or_none(self) -> Sum? {
  claim every sum: Sum { (result == sum) == (self == :digest(sum)) }

  if self is :digest(sum) { sum } else { none }
}

// Whether nothing is known of the file. Unlike one that's gone, it may be unchanged.
pub fn Reading.is_unreadable(self) -> Bool { self is :unread(reason) and reason is not :missing }

// Reads the files on all cores. Batches spread the cost of handing out work over many small files,
// and are smaller where there are few files, so that no core is left with all the large ones.
pub fn read_all(folder: io.Folder, names: [Name], survey: Survey) -> List<Reading> {
  claim if succeeds { result.size == names.size }
  claim if succeeds { are_read(names, survey, 0, result) }

  batch_size = (names.size / (cores.count() * batches_per_core)).clamp(1, max_batch_size)
  starts = List.filled_by(names.size.ceil_div(batch_size), batch => batch * batch_size)
  batches = cores.map(
    starts,
    start => read_batch(folder, names, survey, start, min(start + batch_size, names.size)),
  )
  prove every index, batch in batches { are_read(names, survey, starts[index], batch) }

  var readings = List<Reading>()
  for index, batch in take batches {
    invariant readings.size == min(index * batch_size, names.size)
      and are_read(names, survey, 0, readings)

    readings.append(batch)
  }

  readings
}

// Whether each reading is that of its own file, counting from `start`. One with no place is
// missing.
spec fn are_read(names: [Name], survey: Survey, start: Int, readings: [Reading]) -> Bool {
  every at, reading in readings {
    names.get(start + at) is some(name) and match survey.place_of(name) {
      some(place) => any read_one(_, file, asked, _) returned got {
        file == start + at and asked == place and got == reading
      }
      none => reading == :unread(:missing)
    }
  }
}

fn read_batch(
  folder: io.Folder,
  names: [Name],
  survey: Survey,
  start: Size,
  end: Size,
) -> List<Reading> {
  claim if succeeds {
    result.size == max(end - start, 0) and are_read(names, survey, start, result)
  }

  var buffer = List.filled(buffer_size, u8(0)), readings = List<Reading>()
  for file in start..end {
    readings.push(match survey.place_of(names[file]) {
      some(place) => read_one(folder, file, place, edit buffer)
      none => :unread(:missing)
    })
  }

  readings
}

fn read_one(folder: io.Folder, file: Size, name: [u8], edit buffer: [u8]) -> Reading {
  proved require buffer.size > 0
  spec path = system.decode_file_name(name)

  // A plain file's digest covers all that it holds.
  claim every contents: List<u8> {
    if result is :digest(sum) and is_opened(folder, path, contents) {
      sum == digest_of(file, "f", contents)
    }
  }

  // Any other digest is that of a link's target, or of what was seen to be a pipe or the like.
  claim if result is :digest(sum) {
    io.Folder.open returned _
      or (any file_details.link_target_in(_, asked) returned target {
        asked == path and sum == digest_of(file, "l", target)
      })
      or any io.Folder.stat(_, asked) returned found {
        asked == path
          and found?.kind is some(:pipe | :socket | :char_device | :block_device)
          and sum == digest_of(file, "s", [])
      }
  }

  claim io.Folder.open.calls.size == 1 and io.Folder.open(folder, path) called

  // A file that couldn't be read has no digest, and any other has one.
  claim if result is :digest(_) {
    io.File.read_at never failed _
      and every io.Folder.open(_, _) failed e { e.reason is :link | :not_file }
  }

  claim if result is :unread(_) { io.Folder.open failed _ or io.File.read_at failed _ }

  // With the index in the hash, equal files have unrelated digests. So two files that swap their
  // contents don't cancel in a group that they share.
  var hash = sha256.Sha256.new()
  hash.add(u64(file).be_bytes())
  prove hash.has_input(big_endian_bytes(file, 8))
  hash_entry(folder, system.decode_file_name(name), edit hash, edit buffer) catch e {
    // A file is gone too if a folder has taken its place, or something else has taken its folder's.
    return :unread(if e.reason is :is_folder | :not_folder | :link { :missing } else { e.reason })
  }

  :digest(shortened(hash.digest()))
}

// Forty bits of the SHA-256 of an entry's index, a letter for its kind, and what it holds.
spec fn digest_of(file: Size, letter: [u8], held: [u8]) -> Int {
  big_endian(sha256.sha256_of(big_endian_bytes(file, 8) + letter + held)[..5])
}

fn shortened(digest: [u8; 32]) -> Sum {
  claim result == big_endian(digest[..5])

  Sum(digest.load_be64(0) >> (64 - sum_bits))
}

// Whether a plain file was opened, and each read of it agreed with these contents.
spec fn is_opened(folder: io.Folder, path: Str, contents: [u8]) -> Bool {
  io.Folder.open returned _ and io.holds(folder.name_of(path), contents) and contents.size < 1 << 59
}

// Adds a letter for the kind of entry, and then what it holds. A link isn't followed, and a pipe or
// a device isn't read.
fn hash_entry(folder: io.Folder, path: Str, edit hash: sha256.Sha256, edit buffer: [u8]) {
  proved require buffer.size > 0
  claim every earlier: List<u8> {
    every contents: List<u8> {
      if succeeds
          and (old hash).has_input(earlier)
          and is_opened(folder, path, contents)
          and earlier.size <= 8 {
        hash.has_input(earlier + "f" + contents)
      }
    }
  }

  opened = folder.open(path) catch e {
    match e.reason {
      :link => hash.add(concat(["l", file_details.link_target_in(folder, path)]))
      :not_file if is_special(folder, path) => hash.add("s")
      else => fail e
    }

    return
  }

  hash.add("f")
  var offset = 0
  loop {
    invariant every earlier: List<u8> {
      every contents: List<u8> {
        if (old hash).has_input(earlier)
            and is_opened(folder, path, contents)
            and earlier.size <= 8 {
          0 <= offset <= contents.size and hash.has_input(earlier + "f" + contents[..offset])
        }
      }
    }

    count = opened.read_at(offset, edit buffer)
    hash.add(buffer[..count])
    if count < buffer.size { break }
    offset += count
  }
}

// Opening can't tell, since a plain file fails in the same way if its disk has gone away.
fn is_special(folder: io.Folder, path: Str) -> Bool {
  folder.stat(path)?.kind is some(:pipe | :socket | :char_device | :block_device)
}
