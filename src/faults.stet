// Stands between a recorder and the Storage around it, and spoils the first block that's written.
import ./layout { block_size }
import ./posix { SystemError }
import ./storage { Storage }

pub type Fault =
  | short_writes(Size)  // Each pwrite takes at most this many bytes.
  | power_cut(Size)     // This many bytes reach the file, and then nothing works.
  | failed_sync         // The block is dropped, and the sync says so.
  | lying_disk          // The block is dropped, and the sync succeeds.

pub data FaultyDisk { fault: Fault, written: Int = 0 }

fn FaultyDisk.is_off(self) -> Bool { @fault is :power_cut(limit) and @written >= limit }

fn faked(call: Str, message: Str) -> SystemError { SystemError { call, cause: :other, message } }

pub FaultyDisk is Storage {
  fn write(edit self, at: Size, bytes: [u8]) -> Int {
    if @is_off() { fail faked("pwrite", "the power is off") }
    count = match @fault {
      :short_writes(limit) => Storage.write(at, bytes.first_items(limit))
      :power_cut(limit) => Storage.write(at, bytes.first_items(limit - @written))
      :failed_sync | :lying_disk => if @written < block_size {
        bytes.size
      } else {
        Storage.write(at, bytes)
      }
    }

    @written += count
    count
  }

  fn sync(self) {
    if @is_off() { fail faked("fdatasync", "the power is off") }
    if @fault is :failed_sync and @written > 0 { fail faked("fdatasync", "Input/output error") }
    Storage.sync()
  }

  forward has_name, size, read, drop_cache, lock
}
