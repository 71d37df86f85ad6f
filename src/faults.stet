// The faults that the drill plays.
import grants
import ./layout { block_size }
import ./posix { Access, File, Folder, Posix, SystemError }
import ./storage { Storage }

pub type Fault =
  | short_writes(Size)  // Each pwrite takes at most this many bytes.
  | power_cut(Size)     // This many bytes reach the file, and then nothing works.
  | failed_sync         // The block is dropped, and the sync says so.
  | lying_disk          // The block is dropped, and the sync succeeds.

// Stands between a recorder and the Storage around it, and spoils the first block that's written.
pub data FaultyDisk { fault: Fault, written: Int = 0 }

fn FaultyDisk.is_off(self) -> Bool { @fault is :power_cut(limit) and @written >= limit }

fn faked(call: Str, message: Str) -> SystemError { SystemError { call, cause: :other, message } }

pub FaultyDisk is Storage {
  fn write(edit self, at: Size, bytes: [u8]) -> Int {
    if @is_off() { fail faked("pwrite", "the power is off") }
    count = match @fault {
      :short_writes(limit) => Storage.write(at, bytes.first_items(limit))
      :power_cut(limit) => Storage.write(at, bytes.first_items(limit - @written))
      :failed_sync | :lying_disk => if @written < block_size {
        bytes.size
      } else {
        Storage.write(at, bytes)
      }
    }

    @written += count
    count
  }

  fn sync(self) {
    if @is_off() { fail faked("fdatasync", "the power is off") }
    if @fault is :failed_sync and @written > 0 { fail faked("fdatasync", "Input/output error") }
    Storage.sync()
  }

  forward has_name, size, read, drop_cache, lock
}

// Lets this many writes, syncs and changes of name through. The power fails halfway through the
// next, so nothing can be cleared up afterwards.
pub data FailingPower { steps_left: Int }

fn FailingPower.step(edit self, call: Str) {
  @steps_left -= 1
  if @steps_left < 0 { fail faked(call, "the power is off") }
}

pub FailingPower is Posix {
  // The sandbox's folder has to be known before main runs, so this can't be passed on.
  fn open(self, _folder: grants.Writable) -> Folder { panic("the drill's folder is already open") }

  fn pwrite(edit self, file: File, at: Size, bytes: [u8]) -> Int {
    if @steps_left == 0 { _ = file.pwrite(at, bytes[..bytes.size / 2]) }
    @step("pwrite")
    file.pwrite(at, bytes)
  }

  fn fdatasync(edit self, file: File) {
    @step("fdatasync")
    file.fdatasync()
  }

  fn fsync(edit self, folder: Folder) {
    @step("fsync")
    folder.fsync()
  }

  fn link(edit self, folder: Folder, from: Str, to: Str) {
    @step("link")
    folder.link(from, to)
  }

  fn rename_over(edit self, folder: Folder, from: Str, to: Str) {
    @step("rename")
    folder.rename_over(from, to)
  }

  fn unlink(edit self, folder: Folder, name: Str) {
    @step("unlink")
    folder.unlink(name)
  }

  forward lock, open_file, rename, identity_of, identity, size, pread, drop_cache, lock_byte
}
