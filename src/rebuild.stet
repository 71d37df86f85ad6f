// Puts a fresh file in a journal's place, with the same history.
import ./files
import ./journal { BadJournal, Contents }
import ./layout { Capacity, Header, Ring, Seconds, max_number }
import ./posix { Folder, Identity, SystemError }
import ./recorder { CannotRecord }
import ./recovery { Entry, Recovery }
import ./storage { OpenFile, Storage }

pub type CannotRebuild =
  | unreadable(slots: Size)
  | too_small(needed: Size, capacity: Capacity)
  | not_as_written

pub CannotRebuild is Shown {
  fn text(self) -> Text {
    match self {
      :unreadable(slots) => "{slots.with_noun("slot", "slots")} can't be read, so try again later, or give up what may be there with --accept-loss"
      :too_small(needed, capacity) => "the history needs {needed} slots, so ask for that many, or keep just the newest {capacity} numbers with --accept-loss"
      :not_as_written => "the new file didn't read back as it was written"
    }
  }
}

// A journal as it was loaded. No other writer can change it until this is dropped.
pub type Source { file: OpenFile, pub readonly contents: Contents }

// `recovery` is what was read back from the new file.
pub data Rebuilt { header: Header, recovery: Recovery, kept_name: Text }

pub fn open(folder: Folder, name: Str) -> Source {
  // It's never written to, but the lock can only be had on a file that's open to write.
  file = files.open(folder, name, :update)
  contents = with Storage = file {
    recorder.become_only_writer()
    journal.load(needs_header: false)
  }

  Source { file, contents }
}

pub fn run(source: Source, capacity: Capacity, interval: Seconds, accepts_loss: Bool) -> Rebuilt {
  history = history_to_carry(source.contents, capacity, accepts_loss)
  if history.next() > max_number { fail CannotRecord.out_of_numbers }

  // With a new id, the old file's blocks can never pass as the new one's.
  ring = Ring { id: Random.below(Int.max_value()), capacity, replaced: history.first - 1 }
  file = source.file
  replace_file(
    file.folder,
    file.name,
    file.file.identity(),
    Header { ring, interval },
    history.entries,
  )
}

fn history_to_carry(contents: Contents, capacity: Capacity, accepts_loss: Bool) -> Recovery {
  entries = contents.recovery.entries
  if not accepts_loss {
    if not contents.unreadable.is_empty() {
      fail CannotRebuild.unreadable(contents.unreadable.size)
    }

    if entries.size > capacity { fail CannotRebuild.too_small(entries.size, capacity) }
  }

  newest = entries.last_items(capacity)
  Recovery { first: contents.recovery.next() - newest.size, entries: newest }
}

// The name leads to the old file until the new one is complete, and the old file has its second
// name before it loses the first. So a power cut leaves one journal or the other, and never loses
// the old.
fn replace_file(
  folder: Folder,
  name: Str,
  old_file: Identity,
  header: Header,
  entries: [Entry],
) -> Rebuilt {
  draft_name = "{name}.new"
  files.remove(folder, draft_name)
  draft = OpenFile { folder, name: draft_name, file: folder.open_file(draft_name, :create) }
  {
    found = with Storage = draft { fill(header, entries) }
    new_file = draft.file.identity()
    if not (is_named(folder, name, old_file) and is_named(folder, draft_name, new_file)) {
      fail CannotRecord.displaced
    }

    kept_name = keep(folder, name, old_file)
    {
      folder.fsync()
      folder.rename_over(draft_name, name)
      folder.fsync()
    } catch e {
      // The first failure is the one to report. If this fails too, either journal is whole.
      put_back(folder, name, kept_name, old_file, new_file) catch _ {}
      fail e
    }

    Rebuilt { header, recovery: found, kept_name }
  } catch e {
    files.remove(folder, draft_name) catch _ {}  // The disk may be full, so give its space back.
    fail e
  }
}

// Writes the new journal, and returns what the disk gives back, if that's the same.
fn fill(header: Header, entries: [Entry]) -> Recovery {
  // The file is about to be the journal, and no recorder may use it until its name is synced.
  recorder.become_only_writer()
  journal.format(header, entries)
  found = journal.load() catch BadJournal(_) { fail CannotRebuild.not_as_written }
  recovery = Recovery { first: header.ring.replaced + 1, entries }
  if found.ring != header.ring or found.interval != header.interval or found.recovery != recovery {
    fail CannotRebuild.not_as_written
  }

  found.recovery
}

// Gives the journal a second name, with the lowest number that's free. A link leaves the file where
// it lies on the disk. A rebuild that was cut short may have made the link already.
fn keep(folder: Folder, name: Str, old_file: Identity) -> Text {
  var number = 0
  loop {
    number += 1
    kept_name = "{name}.{number}"
    folder.link(name, kept_name) catch SystemError { cause: :exists, .. } {
      if not is_named(folder, kept_name, old_file) { continue }
    }

    return kept_name
  }
}

// Leaves the old file with just the journal's name. Once a sync has failed, a later one may succeed
// without saving the swap, and a power cut would then lose what was recorded in the new file.
fn put_back(folder: Folder, name: Str, kept_name: Str, old_file: Identity, new_file: Identity) {
  if is_named(folder, name, new_file) {
    folder.rename_over(kept_name, name)
  } else if is_named(folder, name, old_file) {
    folder.unlink(kept_name)
  }
}

fn is_named(folder: Folder, name: Str, file: Identity) -> Bool {
  (folder.identity_of(name) catch SystemError { cause: :missing, .. } { return false }) == file
}
