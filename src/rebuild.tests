// These tests call the real C code, each in an empty folder.
import grants
import ./layout { Ring }
import ./posix { Posix }
import ./samples { reading_at }

const header = Header { ring: Ring { id: 7, capacity: 3, replaced: 4 }, interval: 600 }
const history = Recovery { first: 5, entries: [:kept(reading_at(5)), :lost(:unreadable)] }

fn hut() -> Folder { Folder.open(grants.writable("hut")) }

// Makes an empty journal named "j".
fn new_journal() -> Identity {
  _ = files.create(hut(), "j", 2, 600)
  hut().identity_of("j")
}

fn replace_journal() -> Rebuilt {
  replace_file(hut(), "j", hut().identity_of("j"), header, history.entries)
}

fn loaded(name: Str = "j") -> Contents {
  folder = hut()
  with Storage = files.open(folder, name, :read) { journal.load(needs_header: false) }
}

fn bytes_of(name: Str) -> List<u8> { hut().open_file(name, :read).pread(0, 1 << 20) }

fn is_missing(name: Str) -> Bool {
  _ = hut().identity_of(name) catch SystemError { cause: :missing, .. } { return true }
  false
}

test "the new file takes the name, and the very same old file is kept" {
  old_file = new_journal()
  before = bytes_of("j")
  expect replace_journal() == Rebuilt { header, recovery: history, kept_name: "j.1" }
  expect loaded().recovery == history and is_missing("j.new")
  expect hut().identity_of("j.1") == old_file and bytes_of("j.1") == before
}

test "the old file gets the lowest number that's free, and earlier ones are left alone" {
  _ = new_journal()
  one = hut().open_file("j.1", :create).identity()
  three = hut().open_file("j.3", :create).identity()
  expect replace_journal().kept_name == "j.2" and replace_journal().kept_name == "j.4"
  expect hut().identity_of("j.1") == one and hut().identity_of("j.3") == three
}

test "what a rebuild that was cut short left is cleared away, or used" {
  old_file = new_journal()
  _ = hut().open_file("j.new", :create)
  hut().link("j", "j.1")
  expect replace_journal().kept_name == "j.1"
  expect hut().identity_of("j.1") == old_file and is_missing("j.2") and is_missing("j.new")
}

test "after a failure, the old file is the journal and nothing else is left" {
  old_file = new_journal()
  failure = SystemError { call: "any", cause: :other, message: "no" }
  match each(0..6) {
    0 => Posix.pwrite.answer_next(failure)
    1 => Posix.fdatasync.answer_next(failure)
    2 => Posix.link.answer_next(failure)
    3 => Posix.fsync.answer_next(failure)
    4 => Posix.rename_over.answer_next(failure)
    else => {
      Posix.fsync.answer_next(())
      Posix.fsync.answer_next(failure)
    }
  }

  expect replace_journal() fails SystemError { call: "any", .. }
  expect hut().identity_of("j") == old_file and is_missing("j.1") and is_missing("j.new")
  expect replace_journal().kept_name == "j.1"
}

test "a file that doesn't read back as it was written never becomes the journal" {
  old_file = new_journal()
  if each(false, true) {
    Posix.pwrite.answer_next(4096)  // The header is dropped.
  } else {
    Posix.pread.answer_next(header.encode())
    Posix.pread.answer_next(header.ring.encode_unused().repeat(3))
  }

  expect replace_journal() fails CannotRebuild.not_as_written
  expect hut().identity_of("j") == old_file and is_missing("j.1") and is_missing("j.new")
}

test "a journal that's been moved or replaced meanwhile is left as it is" {
  old_file = new_journal()
  hut().rename("j", "aside")
  other = if each(false, true) { some(new_journal()) } else { none }
  expect replace_file(hut(), "j", old_file, header, []) fails CannotRecord.displaced
  expect if other is some(file) { hut().identity_of("j") == file } else { is_missing("j") }
  expect is_missing("j.1") and is_missing("j.new")
}
