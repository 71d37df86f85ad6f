// The C library's file calls, inside one folder. posix.c answers the port. It makes no decisions:
// each count and error comes back as it was, to be checked in Stet.
import grants

pub data SystemError { call: Text, cause: Cause, message: Text }

pub type Cause = missing | exists | locked | bad_sector | other

pub SystemError is Shown {
  fn text(self) -> Text { "{@call}: {@message}" }
}

pub foreign type Folder
pub foreign type File

// Two files are the same one if these are equal.
pub data Identity { device: u64, inode: u64 }

pub type Access = read | update | create

// What to do with the lock on one byte of a file. Only `own_now` fails instead of waiting.
pub type LockAction = share | own | own_now | release

pub port Posix {
  Folder.open(folder: grants.Writable) -> Folder fails SystemError

  // Waits for any other run that has locked the folder. It lasts until the Folder is dropped.
  Folder.lock(self) fails SystemError
  Folder.fsync(self) fails SystemError

  Folder.open_file(self, name: Str, access: Access) -> File fails SystemError
    require not name.has(0)

  // Fails if `to` exists.
  Folder.rename(self, from: Str, to: Str) fails SystemError
    require not from.has(0), not to.has(0)

  // A rename that replaces `to` in one step.
  Folder.rename_over(self, from: Str, to: Str) fails SystemError
    require not from.has(0), not to.has(0)

  // Gives a file a second name. Fails if `to` exists.
  Folder.link(self, from: Str, to: Str) fails SystemError
    require not from.has(0), not to.has(0)

  Folder.unlink(self, name: Str) fails SystemError
    require not name.has(0)

  // This doesn't follow a link.
  Folder.identity_of(self, name: Str) -> Identity fails SystemError
    require not name.has(0)

  File.identity(self) -> Identity fails SystemError
  File.size(self) -> Size fails SystemError
  File.pread(self, at: Size, size: Size) -> List<u8> fails SystemError
  File.pwrite(self, at: Size, bytes: [u8]) -> Int fails SystemError
  File.fdatasync(self) fails SystemError

  // Asks the kernel to forget its copy of the file, so that the next reads come from the disk.
  File.drop_cache(self) fails SystemError
  File.lock_byte(self, byte: Size, action: LockAction) fails SystemError
}
