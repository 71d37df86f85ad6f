// Puts a fresh file in a journal's place, with the same history.
import ./files
import ./formatting
import ./journal { BadJournal, Contents }
import ./layout { Capacity, Header, Seconds, max_number }
import ./posix { Folder, Identity, Posix, SystemError }
import ./recovery { Entry, Recovery }
import ./storage { OpenFile, Storage }
import ./writing { CannotWrite, become_only_writer, is_only_writer }

pub type CannotRebuild =
  | unreadable(slots: Size)
  | too_small(needed: Size, capacity: Capacity)
  | not_as_written

pub CannotRebuild is Shown {
  fn text(self) -> Text {
    match self {
      :unreadable(slots) => "{slots.with_noun("slot", "slots")} can't be read, so try again later, or give up what may be there with --accept-loss"
      :too_small(needed, capacity) => "the history needs {needed} slots, so ask for that many, or keep just the newest {capacity} numbers with --accept-loss"
      :not_as_written => "the new file didn't read back as it was written"
    }
  }
}

// A journal as it was loaded. No other writer can change it until this is dropped.
pub type Source { file: OpenFile, pub readonly contents: Contents }

// `recovery` is what was read back from the new file.
pub data Rebuilt { header: Header, recovery: Recovery, kept_name: Text }

pub fn open(folder: Folder, name: Str) -> Source {
  claim Posix.pwrite never called
  claim if succeeds { result.file.name == name }
  claim if succeeds {
    any lock_and_load() returned found { result.contents == found }
  }

  // It's never written to, but the lock can only be had on a file that's open to write.
  file = files.open(folder, name, :update)
  contents = with Storage = file { lock_and_load() }
  Source { file, contents }
}

fn lock_and_load() -> Contents {
  claim before journal.load(_) { is_only_writer() }
  claim Storage.lock(:writer, :release) never called
  claim if succeeds {
    any journal.load(_) returned found { result == found }
  }

  become_only_writer()
  journal.load(needs_header: false)
}

pub fn run(source: Source, capacity: Capacity, interval: Seconds, accepts_loss: Bool) -> Rebuilt {
  // No file is touched unless the history is all there and fits, or a loss is accepted.
  claim never uses Posix except [replace_file, Posix.identity]
  claim before replace_file(_, _, _, header, entries) {
    (accepts_loss or loses_nothing(source.contents, capacity))
      and header.ring.capacity == capacity
      and header.interval == interval
      and is_newest_of(source.contents.recovery, header.ring.replaced + 1, entries, capacity)
  }

  claim before Posix.rename_over(_, from, to) {
    from.starts_with(source.file.name) and to == source.file.name
  }

  // The harm to rule out: unasked, a reading is dropped or renumbered, or a gap is hidden.
  claim if succeeds and not accepts_loss {
    result.recovery.first == source.contents.recovery.first
      and result.recovery.entries == source.contents.recovery.entries
  }

  history = history_to_carry(source.contents, capacity, accepts_loss)
  if history.next() > max_number { fail CannotWrite.out_of_numbers }

  ring = files.new_ring(capacity, replaced: history.first - 1)
  file = source.file
  replace_file(
    file.folder,
    file.name,
    file.file.identity(),
    Header { ring, interval },
    history.entries,
  )
}

fn history_to_carry(contents: Contents, capacity: Capacity, accepts_loss: Bool) -> Recovery {
  claim succeeds == (accepts_loss or loses_nothing(contents, capacity))

  entries = contents.recovery.entries
  if not accepts_loss {
    unreadable = contents.slots.count(slot => slot == :unreadable)
    if unreadable > 0 { fail CannotRebuild.unreadable(unreadable) }
    if entries.size > capacity { fail CannotRebuild.too_small(entries.size, capacity) }
  }

  newest = entries.last_items(capacity)
  Recovery { first: contents.recovery.next() - newest.size, entries: newest }
}

spec fn loses_nothing(contents: Contents, capacity: Int) -> Bool {
  not contents.slots.has(:unreadable) and contents.recovery.entries.size <= capacity
}

// These are as many of the newest entries as fit, and each keeps its number.
spec fn is_newest_of(found: Recovery, first: Int, entries: [Entry], capacity: Int) -> Bool {
  entries.size == min(found.entries.size, capacity)
    and first + entries.size == found.first + found.entries.size
    and entries == found.entries[first - found.first..]
}

// The name leads to the old file until the new one is complete, and the old file has its second
// name before it loses the first. So a power cut leaves one journal or the other, and never loses
// the old.
fn replace_file(
  folder: Folder,
  name: Str,
  old_file: Identity,
  header: Header,
  entries: [Entry],
) -> Rebuilt {
  // The journal's name is only given to the draft, or back to the old file. By then the draft is
  // complete, and the old file's second name has been synced.
  claim before Posix.rename_over(_, from, to) { from.starts_with(name) and to == name }
  claim before Posix.rename_over(_, from, _) {
    keep returned from or (from == "{name}.new" and keep returned _ and Posix.fsync never failed)
  }

  claim before Posix.rename_over(_, from, _) {
    keep returned from or after keep(_, _, _) returned _ { Posix.fsync returned _ }
  }

  claim before keep(_, _, _) { fill(_, header, entries) returned _ }
  claim never uses Posix.pwrite except [fill]

  // It succeeds only once the swap has been synced.
  claim if succeeds {
    Posix.rename_over(from: "{name}.new") returned _
      and Posix.fsync never failed
      and after Posix.rename_over(_, _, _) returned _ { Posix.fsync returned _ }
  }

  claim if succeeds {
    result.header == header
      and result.recovery == Recovery { first: header.ring.replaced + 1, entries }
  }

  // The only file that it opens is one that it creates. The only names that it takes away are the
  // draft's, and a second one of the old file.
  claim before Posix.open_file(_, opened, access) { opened == "{name}.new" and access == :create }
  claim before Posix.unlink(_, removed) {
    removed == "{name}.new"
      or (keep returned removed
        and last is_named(_, named, file) returned true
        and named == name
        and file == old_file)
  }

  claim Posix.rename never called

  draft = files.start_draft(folder, name)
  {
    found = fill(draft, header, entries)
    new_file = draft.file.identity()
    if not (is_named(folder, name, old_file) and is_named(folder, draft.name, new_file)) {
      fail CannotWrite.displaced
    }

    kept_name = keep(folder, name, old_file)
    {
      folder.fsync()
      folder.rename_over(draft.name, name)
      folder.fsync()
    } catch e {
      // The first failure is the one to report. If this fails too, either journal is whole.
      put_back(folder, name, kept_name, old_file, new_file) catch _ {}
      fail e
    }

    Rebuilt { header, recovery: found, kept_name }
  } catch e {
    files.discard(draft) catch _ {}  // Here too, the first failure is the one to report.
    fail e
  }
}

// Writes the new journal, and returns what the disk gives back, if that's the same.
fn fill(draft: OpenFile, header: Header, entries: [Entry]) -> Recovery {
  claim if succeeds {
    Posix.pwrite never failed and Posix.fdatasync never failed and storage.is_all_synced()
  }

  claim if succeeds {
    result == Recovery { first: header.ring.replaced + 1, entries }
      and any journal.load(_) returned found {
        found.ring == header.ring and found.header == header and found.recovery == result
      }
  }

  found = with Storage = draft {
    // The file is about to be the journal, and no recorder may use it until its name is synced.
    become_only_writer()
    formatting.format(header, entries)
    journal.load() catch BadJournal(_) { fail CannotRebuild.not_as_written }
  }

  meant = Recovery { first: header.ring.replaced + 1, entries }
  if found.header != header or found.recovery != meant { fail CannotRebuild.not_as_written }

  found.recovery
}

// Gives the journal a second name, with the lowest number that's free. A link leaves the file where
// it lies on the disk. A rebuild that was cut short may have made the link already.
fn keep(folder: Folder, name: Str, old_file: Identity) -> Text {
  claim before Posix.link(_, from, to) { from == name and to.starts_with(name) }
  claim if succeeds {
    result != name
      and result.starts_with(name)
      and (Posix.link(_, name, result) returned _ or Posix.identity_of(_, result) returned old_file)
  }

  var number = 0
  loop {
    number += 1
    kept_name = "{name}.{number}"
    folder.link(name, kept_name) catch SystemError { cause: :exists, .. } {
      if not is_named(folder, kept_name, old_file) { continue }
    }

    return kept_name
  }
}

// Leaves the old file with just the journal's name. Once a sync has failed, a later one may succeed
// without saving the swap, and a power cut would then lose what was recorded in the new file.
fn put_back(folder: Folder, name: Str, kept_name: Str, old_file: Identity, new_file: Identity) {
  if is_named(folder, name, new_file) {
    folder.rename_over(kept_name, name)
  } else if is_named(folder, name, old_file) {
    folder.unlink(kept_name)
  }
}

fn is_named(folder: Folder, name: Str, file: Identity) -> Bool {
  (folder.identity_of(name) catch SystemError { cause: :missing, .. } { return false }) == file
}
