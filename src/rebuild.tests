// These tests call the real C code, each in an empty folder.
import ./faults { FailingPower }
import ./files { journal_name }
import ./harms { Harm, inflict }
import ./layout { Record, Ring }
import ./posix { Posix }
import ./recorder { Recorder }
import ./samples { reading_at }
import ./scratch { bad_sectors_in_journal, bytes_of, hut_folder, is_missing, write_in_journal }

const draft_name = "weather.journal.new"
const header = Header { ring: Ring { id: 7, capacity: 3, replaced: 4 }, interval: 600 }
const history = Recovery { first: 5, entries: [:kept(reading_at(5)), :lost(:unreadable)] }

fn new_journal() -> Identity {
  _ = files.create(hut_folder(), journal_name, 2, 600)
  hut_folder().identity_of(journal_name)
}

fn replace_journal() -> Rebuilt {
  replace_file(
    hut_folder(),
    journal_name,
    hut_folder().identity_of(journal_name),
    header,
    history.entries,
  )
}

fn loaded(name: Str = journal_name) -> Contents {
  folder = hut_folder()
  with Storage = files.open(folder, name, :read) { journal.load(needs_header: false) }
}

test "the new file takes the name, and the very same old file is kept" {
  old_file = new_journal()
  before = bytes_of(journal_name)
  expect replace_journal() == Rebuilt { header, recovery: history, kept_name: "weather.journal.1" }
  expect loaded().recovery == history and is_missing(draft_name)
  expect hut_folder().identity_of("weather.journal.1") == old_file
    and bytes_of("weather.journal.1") == before
}

test "the old file gets the lowest number that's free, and earlier ones are left alone" {
  _ = new_journal()
  one = hut_folder().open_file("weather.journal.1", :create).identity()
  three = hut_folder().open_file("weather.journal.3", :create).identity()
  expect replace_journal().kept_name == "weather.journal.2"
    and replace_journal().kept_name == "weather.journal.4"
  expect hut_folder().identity_of("weather.journal.1") == one
    and hut_folder().identity_of("weather.journal.3") == three
}

test "what a rebuild that was cut short left is cleared away, or used" {
  old_file = new_journal()
  _ = hut_folder().open_file(draft_name, :create)
  hut_folder().link(journal_name, "weather.journal.1")
  expect replace_journal().kept_name == "weather.journal.1"
  expect hut_folder().identity_of("weather.journal.1") == old_file
    and is_missing("weather.journal.2")
    and is_missing(draft_name)
}

test "after a failure, the old file is the journal and nothing else is left" {
  old_file = new_journal()
  failure = SystemError { call: "any", cause: :other, message: "no" }
  match each(0..6) {
    0 => Posix.pwrite.answer_next(failure)
    1 => Posix.fdatasync.answer_next(failure)
    2 => Posix.link.answer_next(failure)
    3 => Posix.fsync.answer_next(failure)
    4 => Posix.rename_over.answer_next(failure)
    else => {
      Posix.fsync.answer_next(())
      Posix.fsync.answer_next(failure)
    }
  }

  expect replace_journal() fails SystemError { call: "any", .. }
  expect hut_folder().identity_of(journal_name) == old_file
    and is_missing("weather.journal.1")
    and is_missing(draft_name)
  expect replace_journal().kept_name == "weather.journal.1"
}

test "a file that doesn't read back as it was written never becomes the journal" {
  old_file = new_journal()
  if each(false, true) {
    Posix.pwrite.answer_next(4096)  // The header is dropped.
  } else {
    Posix.pread.answer_next(header.encode())
    Posix.pread.answer_next(header.ring.encode_unused().repeat(3))
  }

  expect replace_journal() fails CannotRebuild.not_as_written
  expect hut_folder().identity_of(journal_name) == old_file
    and is_missing("weather.journal.1")
    and is_missing(draft_name)
}

test "a journal that's been moved or replaced meanwhile is left as it is" {
  old_file = new_journal()
  hut_folder().rename(journal_name, "aside")
  other = if each(false, true) { some(new_journal()) } else { none }
  expect replace_file(hut_folder(), journal_name, old_file, header, []) fails CannotWrite.displaced
  expect if other is some(file) {
    hut_folder().identity_of(journal_name) == file
  } else {
    is_missing(journal_name)
  }

  expect is_missing("weather.journal.1") and is_missing(draft_name)
}

fn rebuilt(capacity: Capacity, accepts_loss: Bool = false) -> Rebuilt {
  folder = hut_folder()
  run(open(folder, journal_name), capacity, 600, accepts_loss)
}

test "a journal that has used all of its numbers isn't rebuilt" {
  _ = new_journal()
  write_in_journal(2 * 4096, loaded().ring
    .encode_record(Record { number: max_number, reading: reading_at(1) }))
  expect rebuilt(2) fails CannotWrite.out_of_numbers
}

test "after two power cuts anywhere, the history is whole and the first file is still there" {
  old_file = new_journal()
  folder = hut_folder()
  with Storage = files.open(folder, journal_name, :update) {
    var writer = Recorder.start().0
    for minute in 1..=3 { _ = writer.save(reading_at(minute)) }
  }

  before = loaded().recovery
  bytes = bytes_of(journal_name)
  for steps_left in [each(0..8), each(0..8)] {
    with Posix = FailingPower { steps_left } {
      _ = run(open(folder, journal_name), 3, 600, false) catch SystemError(_) { continue }
    }

    expect false
  }

  expect loaded().recovery == before and rebuilt(3).recovery == before
  expect folder.identity_of("weather.journal.1") == old_file
    and bytes_of("weather.journal.1") == bytes
    and is_missing(draft_name)
}

type Slots = Int where 2 <= it <= 7
type Few = Int where 0 <= it <= 9
type Harms = List<(Few, Harm)> where it.size <= 3

// Slots and perhaps the header are harmed, the journal is rebuilt, and more readings are saved.
data Round { harms: Harms, loses_header: Bool, capacity: Slots, saves: Few }

type Rounds = List<Round> where 2 <= it.size <= 4

// Returns the pages that can't be read.
fn harm(ring: Ring, round: Round) -> List<Int> {
  var bad_pages = List<Int>()
  folder = hut_folder()
  with Storage = files.open(folder, journal_name, :update) {
    for (place, kind) in round.harms {
      slot = place % ring.capacity
      inflict(kind, ring, slot)
      if kind is :unreadable { _ = bad_pages.push_unique(slot + 1) }
    }
  }

  if round.loses_header and 2 * round.harms.size < ring.capacity { write_in_journal(100, "x") }
  bad_pages
}

// The model is a list of numbers, whose oldest goes only when there are too many.
fn Recovery.fit(edit self, capacity: Int) {
  while @entries.size > capacity {
    _ = @entries.remove(0)
    @first += 1
  }
}

test "whatever the harm, the history carries over, and is only cut when that's accepted" (
  rounds: Rounds,
) {
  folder = hut_folder()
  for ending in ["", ".1", ".2", ".3", ".4"] { files.remove(folder, "{journal_name}{ending}") }
  _ = new_journal()
  for round in rounds {
    pages = harm(loaded().ring, round)
    bytes = bytes_of(journal_name)
    var model = Recovery { first: 1, entries: [] }
    kept_name = with Posix = bad_sectors_in_journal(pages) {
      source = open(folder, journal_name)
      model = Recovery { ..source.contents.recovery, other_damaged: 0, other_unreadable: 0 }
      if pages.size > 0 {
        expect run(source, round.capacity, 600, false) fails CannotRebuild.unreadable(count)
          and count == pages.size
      } else if model.entries.size > round.capacity {
        expect run(source, round.capacity, 600, false) fails CannotRebuild.too_small(needed, _)
          and needed == model.entries.size
      }

      done = run(source, round.capacity, 600, pages.size > 0 or model.entries.size > round.capacity)
      model.fit(round.capacity)
      expect done.recovery == model
      done.kept_name
    }

    expect bytes_of(kept_name) == bytes
    with Storage = files.open(folder, journal_name, :update) {
      var (writer, found) = Recorder.start()
      expect found == model
      for minute in 0..round.saves {
        expect writer.save(reading_at(minute)).number == model.next()
        model.entries.push(:kept(reading_at(minute)))
        model.fit(round.capacity)
        expect journal.load().recovery == model
      }
    }
  }
}
