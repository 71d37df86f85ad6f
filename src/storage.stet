// The one open file that a journal lives in. It's a port so that the drill and the tests can put
// a failing disk in its place.
import ./posix { File, Folder, LockAction, Posix, SystemError }

// How many of a journal's blocks to read or write at once, when going through all of them.
pub const blocks_per_call = 64

pub port Storage {
  // Whether the name that it was opened by still leads to it.
  has_name() -> Bool fails SystemError

  size() -> Size fails SystemError

  // Like pread and pwrite, these may do only part of the work.
  read(at: Size, size: Size) -> List<u8> fails SystemError
  write(at: Size, bytes: [u8]) -> Int fails SystemError

  sync() fails SystemError
  drop_cache() fails SystemError
  lock(lock: Lock, action: LockAction) fails SystemError
}

// Each is a lock on the byte of the file at its position here, which older programs rely on too.
pub type Lock =
  | writer    // Owned for as long as a recorder or a rebuild runs, so that there's only one.
  | contents  // Owned while a record is saved, and shared while the ring is read.

// The latest call on a lock did this to the one on the contents.
pub spec fn contents_lock_is(how: LockAction) -> Bool {
  last Storage.lock(lock, action) returned _ and lock == :contents and action == how
}

pub data OpenFile { folder: read Folder, name: Text, file: File }

// The other modules' claims are about Storage, so these say that each call is really passed on.
pub OpenFile is Storage {
  fn has_name(self) -> Bool {
    claim if succeeds and result {
      any Posix.identity_of(_, name) returned named {
        name == @name and Posix.identity returned named
      }
    }

    named = @folder.identity_of(@name) catch SystemError { cause: :missing, .. } { return false }
    named == @file.identity()
  }

  fn size(self) -> Size {
    claim if succeeds {
      any Posix.size(_) returned size { size == result }
    }

    @file.size()
  }

  fn read(self, at: Size, size: Size) -> List<u8> {
    claim before Posix.pread(_, offset, wanted) { offset == at and wanted == size }
    claim if succeeds {
      any Posix.pread(_, _, _) returned bytes { bytes == result }
    }

    @file.pread(at, size)
  }

  fn write(self, at: Size, bytes: [u8]) -> Int {
    claim before Posix.pwrite(_, offset, given) { offset == at and given == bytes }
    claim if succeeds {
      Posix.pwrite never failed and last Posix.pwrite returned count and count == result
    }

    @file.pwrite(at, bytes)
  }

  fn sync(self) {
    claim if succeeds { Posix.fdatasync returned _ and Posix.fdatasync never failed }

    @file.fdatasync()
  }

  fn drop_cache(self) {
    claim if succeeds { Posix.drop_cache returned _ }

    @file.drop_cache()
  }

  fn lock(self, lock: Lock, action: LockAction) {
    claim if succeeds {
      any Posix.lock_byte(_, byte, asked) returned _ { byte == Int(lock) and asked == action }
    }

    @file.lock_byte(Int(lock), action)
  }
}

// Each write that has reached the C code was followed by an fdatasync that succeeded.
pub spec fn is_all_synced() -> Bool {
  after Posix.pwrite(_, _, _) returned _ { Posix.fdatasync returned _ }
}

pub fn write_all(at: Size, bytes: [u8]) {
  // Each write starts where the counts so far have reached, and success means that they add up.
  claim before Storage.write(offset, part) {
    offset == at + Storage.write.calls.sum(call => call.result else 0)
      and at <= offset < at + bytes.size
      and part == bytes[offset - at..]
  }

  claim if succeeds {
    Storage.write never failed and Storage.write.calls.sum(call => call.result else 0) == bytes.size
  }

  var done = 0
  while done < bytes.size {
    count = Storage.write(at + done, bytes[done..])
    if not (0 < count <= bytes.size - done) { fail bad_count("pwrite", count, bytes.size - done) }
    done += count
  }
}

// Each read so far gave what `disk` has there. This is what claims assume of a file that's only
// read.
pub spec fn holds(disk: [u8]) -> Bool {
  every Storage.read(at, _) returned bytes { appears_at(disk, bytes, at) }
}

// A read that asked for nothing outside these bytes has failed.
pub spec fn is_unreadable(at: Int, size: Int) -> Bool {
  any Storage.read(offset, wanted) failed _ { at <= offset and offset + wanted <= at + size }
}

pub fn read_exact(at: Size, size: Size) -> List<u8> {
  claim if succeeds { result.size == size }
  claim every disk: List<u8> {
    if succeeds and size > 0 and holds(disk) {
      at + size <= disk.size and result == disk[at..at + size]
    }
  }

  claim if fails SystemError { cause: :bad_sector, .. } { is_unreadable(at, size) }

  var bytes = List<u8>()
  while bytes.size < size {
    left = size - bytes.size
    part = Storage.read(at + bytes.size, left)
    if not (0 < part.size <= left) { fail bad_count("pread", part.size, left) }
    bytes.append(part)
  }

  bytes
}

fn bad_count(call: Str, count: Int, asked: Int) -> SystemError {
  SystemError { call, cause: :other, message: "returned {count} when asked for {asked} bytes" }
}
