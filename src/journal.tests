import ./fake_disk { FakeDisk }
import ./formatting { format }
import ./layout { max_number }
import ./recovery { Entry }
import ./samples { reading_at }

with Storage = FakeDisk {}

fn with_records(capacity: Int, count: Int) {
  ring = Ring { id: 1, capacity }
  format(Header { ring, interval: 600 })
  for number in 1..=count {
    block = ring.encode_record(Record { number, reading: reading_at(number) })
    storage.write_all(ring.offset_of(ring.slot_of(number)), block)
  }

  Storage.sync()
}

test "a new journal is empty, has its full size and survives a power cut" {
  ring = Ring { id: 1, capacity: each(2, 64, 65) }
  format(Header { ring, interval: 600 })
  Storage.cut_power(:dropped)
  expect Storage.durable.size == 4096 * (ring.capacity + 1)
  expect load() == Contents {
    ring,
    header: Header { ring, interval: 600 },
    slots: List.filled(ring.capacity, Slot.unused),
    recovery: Recovery { first: 1, entries: [] },
  }
}

// The claims on load are conditional on `storage.holds`, so they'd be empty if no real load met it.
test "each of a load's reads agrees with the disk, however short the reads are" {
  with_records(66, 70)
  Storage.max_transfer = each(3000, 1 << 30)
  expect load().recovery.entries
    == List.filled_by(66, index => recovery.Entry.kept(reading_at(index + 5)))
  for call in Storage.read.calls {
    expect call.result is some(bytes) and Storage.durable[call.args.at..].starts_with(bytes)
  }
}

test "a bad sector costs only its own record" {
  with_records(71, 70)
  lost = each(1, 64, 65, 70)
  Storage.bad_pages = [lost]
  expect load().recovery.entries == List.filled_by(70, index => if index + 1 == lost {
    recovery.Entry.lost(:unreadable)
  } else {
    :kept(reading_at(index + 1))
  })
}

// Nothing tells whether the slot held #1 or a newer #4, so #4 is never given to another reading.
test "an unreadable slot just after the newest record counts as the loss of a newer one" {
  with_records(3, 3)
  Storage.bad_pages = [1]
  expect load().recovery == Recovery {
    first: 2,
    entries: [:kept(reading_at(2)), :kept(reading_at(3)), :lost(:unreadable)],
  }
}

test "any other failure stops the load, and isn't taken for a bad sector" {
  with_records(3, 2)
  Storage.calls_left = each(0..6)
  expect load() fails SystemError { cause: :other, .. }
}

test "a record that's only in the cache after a failed sync isn't recovered" {
  with_records(3, 0)
  block = load().ring.encode_record(Record { number: 1, reading: reading_at(1) })
  storage.write_all(4096, block)
  Storage.loses_next_sync = true
  expect Storage.sync() fails SystemError { .. }
  expect load().recovery.entries.is_empty()
}

test "a file with no sound header, or of the wrong size, is refused" {
  expect load() fails BadJournal.no_header
  with_records(3, 1)
  storage.write_all(4 * 4096, "x")
  expect load() fails BadJournal.wrong_size(16385, 16384)
  storage.write_all(20, "x")
  expect load() fails BadJournal.no_header
}

fn put(page: Int, block: [u8]) {
  storage.write_all(page * 4096, block)
  Storage.sync()
}

test "a damaged or unreadable header costs only the interval, unless it's needed" {
  with_records(each(2, 8, 65), each(0, 1, 5, 70))
  whole = load()
  expect load(needs_header: false) == whole
  if each(false, true) {
    Storage.bad_pages = [0]
    expect load() fails SystemError { cause: :bad_sector, .. }
  } else {
    storage.write_all(each(0, 8, 16, 24, 100, 4095), "x")
    expect load() fails BadJournal.no_header
  }

  expect load(needs_header: false) == Contents { ..whole, header: none }
}

test "without a header, a size that's no journal's is refused" {
  with_records(3, 1)
  put(0, "x")
  size = each(0, 4095, 4096, 2 * 4096, 4 * 4096 - 1, 4 * 4096 + 1)
  Storage.size.answer_next(size)
  expect load(needs_header: false) fails BadJournal.no_header
}

test "a whole header is believed, even if the size is wrong and the slots agree" {
  with_records(3, 1)
  put(4, Ring { id: 1, capacity: 4 }.encode_unused())
  expect load(needs_header: false) fails BadJournal.wrong_size(20480, 16384)
}

test "only a bad sector is got past, when there's no header" {
  with_records(3, 2)
  put(0, "x")
  if each(false, true) {
    Storage.size.answer_next(fake_disk.disk_error("fstat"))
  } else {
    Storage.calls_left = each(0..8)
  }

  expect load(needs_header: false) fails SystemError { .. }
}

type Lap = Int where 0 <= it <= 2
type Page = unused | record(Lap) | marker(Lap) | carried(Lap) | torn | unreadable | misplaced

// Each page is written by one of two journals.
type Pages = List<(Page, Bool)> where 2 <= it.size <= 7

test "without its header, a file is read as the journal that most slots belong to, or refused" (
  pages: Pages,
) {
  capacity = pages.size
  var members = List<Int>()
  for slot, (page, is_other) in pages {
    ring = Ring { id: if is_other { 2 } else { 1 }, capacity }
    record_of = Record { number: slot + 2, reading: reading_at(slot) }
    put(slot + 1, match page {
      :unused | :unreadable => ring.encode_unused()
      :record(lap) => ring.encode_record(Record { ..record_of, number: slot + 1 + lap * capacity })
      :marker(lap) => ring.encode_marker(slot + 1 + lap * capacity, :torn)
      :carried(lap) => ring.encode_carried(slot + 1 + lap * capacity, :stale)
      :torn => ring.encode_unused()[..100] + List.filled(3996, u8(1))
      :misplaced => ring.encode_record(record_of)
    })

    if page is :unreadable { Storage.bad_pages.push(slot + 1) }
    if page is :unused | :record(_) | :marker(_) | :carried(_) { members.push(ring.id) }
  }

  id = members.first_where(id => 2 * members.count(each => each == id) > capacity) else {
    expect load(needs_header: false) fails BadJournal.no_header
    return
  }

  salvaged = load(needs_header: false)
  put(0, Header { ring: Ring { id, capacity }, interval: 600 }.encode())
  expect salvaged == Contents { ..load(), header: none }
}

test "what was replaced before the file was made is known without its header" {
  ring = Ring { id: 1, capacity: 5, replaced: 12 }
  format(Header { ring, interval: 600 })
  put(3, ring.encode_record(Record { number: 13, reading: reading_at(13) }))
  whole = load()
  expect whole.recovery == Recovery { first: 13, entries: [:kept(reading_at(13))] }
  put(0, "x")
  expect load(needs_header: false) == Contents { ..whole, header: none }
}

type Entries = List<Entry> where it.size <= 8
type Spare = Int where 0 <= it <= 70

test "a journal that's made with a history gives just that back, with or without its header" (
  replaced: layout.Count,
  entries: Entries,
  spare: Spare,
) {
  ring = Ring {
    id: 1,
    capacity: max(2, entries.size + spare),
    replaced: min(replaced, max_number - entries.size),
  }

  format(Header { ring, interval: 600 }, entries)
  Storage.cut_power(:dropped)
  found = load()
  expect found.recovery == Recovery { first: ring.replaced + 1, entries }
  expect not found.slots.any(slot => slot is :damaged(_) | :unreadable)
  put(0, "x")
  expect load(needs_header: false) == Contents { ..found, header: none }
}
