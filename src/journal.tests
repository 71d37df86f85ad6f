import ./fake_disk { FakeDisk }
import ./layout { Record }
import ./samples { reading_at }

with Storage = FakeDisk {}

fn with_records(capacity: Int, count: Int) {
  ring = Ring { id: 1, capacity }
  format(Header { ring, interval: 600 })
  for number in 1..=count {
    block = ring.encode_record(Record { number, reading: reading_at(number) })
    storage.write_all(ring.offset_of(ring.slot_of(number)), block)
  }

  Storage.sync()
}

test "a new journal is empty, has its full size and survives a power cut" {
  ring = Ring { id: 1, capacity: each(2, 64, 65) }
  format(Header { ring, interval: 600 })
  Storage.cut_power(:dropped)
  expect Storage.durable.size == 4096 * (ring.capacity + 1)
  expect load()
    == Contents { ring, interval: 600, recovery: Recovery { first: 1, entries: [] }, to_mark: [] }
}

// The claims on load are conditional on `storage.holds`, so they'd be empty if no real load met it.
test "each of a load's reads agrees with the disk, however short the reads are" {
  with_records(66, 70)
  Storage.max_transfer = each(3000, 1 << 30)
  expect load().recovery.entries
    == List.filled_by(66, index => recovery.Entry.kept(reading_at(index + 5)))
  for call in Storage.read.calls {
    expect call.result is some(bytes) and Storage.durable[call.args.at..].starts_with(bytes)
  }
}

test "a bad sector costs only its own record" {
  with_records(71, 70)
  lost = each(1, 64, 65, 70)
  Storage.bad_pages = [lost]
  expect load().recovery.entries == List.filled_by(70, index => if index + 1 == lost {
    recovery.Entry.lost(:unreadable)
  } else {
    :kept(reading_at(index + 1))
  })
}

// Nothing tells whether the slot held #1 or a newer #4, so #4 is never given to another reading.
test "damage just after the newest record counts as the loss of a newer one" {
  with_records(3, 3)
  Storage.bad_pages = [1]
  expect load().recovery == Recovery {
    first: 2,
    entries: [:kept(reading_at(2)), :kept(reading_at(3)), :lost(:unreadable)],
  }
}

test "any other failure stops the load, and isn't taken for damage" {
  with_records(3, 2)
  Storage.calls_left = each(0..6)
  expect load() fails SystemError { cause: :other, .. }
}

test "a record that's only in the cache after a failed sync isn't recovered" {
  with_records(3, 0)
  block = load().ring.encode_record(Record { number: 1, reading: reading_at(1) })
  storage.write_all(4096, block)
  Storage.loses_next_sync = true
  expect Storage.sync() fails SystemError { .. }
  expect load().recovery.entries.is_empty()
}

test "a file with no sound header, or of the wrong size, is refused" {
  expect load() fails BadJournal.no_header
  with_records(3, 1)
  storage.write_all(4 * 4096, "x")
  expect load() fails BadJournal.wrong_size(16385, 16384)
  storage.write_all(20, "x")
  expect load() fails BadJournal.no_header
}
