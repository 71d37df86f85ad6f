// The folder for tests that call the real C code. Each test gets an empty one.
import grants
import ./files { journal_name }
import ./posix { File, Folder, Identity, Posix, SystemError }

pub fn hut_folder() -> Folder { Folder.open(grants.writable("hut")) }

pub fn bytes_of(name: Str) -> List<u8> { hut_folder().open_file(name, :read).pread(0, 1 << 20) }

pub fn write_in_journal(at: Size, bytes: [u8]) {
  expect hut_folder().open_file(journal_name, :update).pwrite(at, bytes) == bytes.size
}

pub fn is_missing(name: Str) -> Bool {
  _ = hut_folder().identity_of(name) catch SystemError { cause: :missing, .. } { return true }
  false
}

// These pages of one file can't be read.
pub data BadSectors { file: Identity, pages: List<Int> }

pub BadSectors is Posix {
  fn pread(self, file: File, at: Size, size: Size) -> List<u8> {
    if file.identity() == @file and @pages.any(page => at <= page * 4096 < at + size) {
      fail SystemError { call: "pread", cause: :bad_sector, message: "Input/output error" }
    }

    file.pread(at, size)
  }

  forward open,
    lock,
    fsync,
    open_file,
    rename,
    rename_over,
    link,
    unlink,
    identity_of,
    identity,
    size,
    pwrite,
    fdatasync,
    drop_cache,
    lock_byte
}

pub fn bad_sectors_in_journal(pages: List<Int>) -> BadSectors {
  BadSectors { file: hut_folder().identity_of(journal_name), pages }
}
