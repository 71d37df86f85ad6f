// What a recorder and a rebuild have in common. Each is a writer, and a journal has one at a time.
import ./posix { SystemError }
import ./storage { Storage }

pub table CannotWrite | message: Str {
  in_use              | "another recorder is running, or a rebuild"
  displaced           | "the journal was removed, replaced or damaged while in use"
  out_of_numbers      | "the journal has used all of its numbers"
}

pub CannotWrite is Shown {
  fn text(self) -> Text { @message }
}

// Keeps out every other writer, until the file is closed.
pub fn become_only_writer() {
  Storage.lock(:writer, :own_now) catch SystemError { cause: :locked, .. } {
    fail CannotWrite.in_use
  }

  // A rebuild may have finished since the file was opened, and then this is the one that it kept.
  if not Storage.has_name() { fail CannotWrite.in_use }
}

pub spec fn is_only_writer() -> Bool {
  Storage.lock(:writer, :own_now) returned _
    and after Storage.lock(lock, _) returned _ { lock != :writer or Storage.has_name returned true }
}
