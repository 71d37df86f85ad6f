// Creates and opens journals by name, in the folder that the operator gave.
import ./formatting
import ./layout { Capacity, Count, Header, Ring, Seconds }
import ./posix { Access, Folder, Posix, SystemError }
import ./storage { OpenFile, Storage, is_all_synced }

pub const journal_name = "weather.journal"

pub table Refusal | message: Str {
  no_journal      | "there's no journal here yet, so run init first"
  has_journal     | "there's already a journal here"
}

// The journal only gets its name once it's complete, so a power cut leaves all of it or none.
pub fn create(folder: Folder, name: Str, capacity: Capacity, interval: Seconds) -> Header {
  // The name is only given to a complete journal, whose writes have all been synced.
  claim before Posix.rename(_, _, _) {
    formatting.format returned _
      and Posix.pwrite never failed
      and Posix.fdatasync never failed
      and is_all_synced()
  }

  // It succeeds only once that name has been synced too.
  claim if succeeds {
    Posix.rename(to: name) returned _
      and Posix.fsync never failed
      and after Posix.rename(_, _, _) returned _ { Posix.fsync returned _ }
  }

  // A journal that's already there is only ever opened to read, and then nothing is written.
  claim before Posix.open_file(_, opened, access) { opened != name or access == :read }
  claim before Posix.unlink(_, removed) { removed != name }
  claim before Posix.rename(_, from, _) { from != name }
  claim before Posix.pwrite(_, _, _) {
    Posix.open_file(name: name) failed SystemError { cause: :missing, .. }
      and Posix.open_file(name: name) never returned _
  }

  folder.lock()
  if exists(folder, name) { fail Refusal.has_journal }

  header = Header { ring: new_ring(capacity), interval }
  draft = start_draft(folder, name)
  with Storage = draft { formatting.format(header) } catch e {
    discard(draft)
    fail e
  }

  folder.rename(draft.name, name)
  folder.fsync()
  header
}

// With a new id, no other file's blocks can pass as this ring's.
pub fn new_ring(capacity: Capacity, replaced: Count = 0) -> Ring {
  Ring { id: Random.below(Int.max_value()), capacity, replaced }
}

// Makes an empty file that's to get this name once it's complete. A run that was cut short may have
// left one.
pub fn start_draft(folder: Folder, name: Str) -> OpenFile {
  claim if succeeds { result.name == "{name}.new" and result.name != name }

  draft_name = "{name}.new"
  remove(folder, draft_name)
  OpenFile { folder, name: draft_name, file: folder.open_file(draft_name, :create) }
}

// Gives back the space of a draft that failed, since the disk may be full.
pub fn discard(draft: OpenFile) { remove(draft.folder, draft.name) }

pub fn open(folder: Folder, name: Str, access: Access) -> OpenFile {
  file = folder.open_file(name, access) catch SystemError { cause: :missing, .. } {
    fail Refusal.no_journal
  }

  OpenFile { folder, name, file }
}

pub fn remove(folder: Folder, name: Str) {
  folder.unlink(name) catch SystemError { cause: :missing, .. } {}
}

fn exists(folder: Folder, name: Str) -> Bool {
  _file = folder.open_file(name, :read) catch SystemError { cause: :missing, .. } { return false }
  true
}
