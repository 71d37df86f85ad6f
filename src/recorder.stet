// Saves readings, one at a time. Each goes in the next slot of the ring, unless that has to be
// passed over.
import ./journal
import ./layout { Header, Number, Record, Ring, Slot, page_of }
import ./passing { Marker }
import ./readings { Reading }
import ./recovery { Recovery }
import ./storage { Storage, contents_lock_is }
import ./writing { CannotWrite, become_only_writer, is_only_writer }

pub unique type Recorder {
  header: Header,
  next: Int,
  unreadable: Size,  // How many slots between the last whole reading and `next` couldn't be read.
  has_failed: Bool = false,
}

pub table CannotRecord | message: Str {
  mostly_misplaced     | "most slots hold blocks that belong elsewhere, so the header may be another journal's"
  blind                | "too many slots after the last whole reading can't be read to resume safely"
  failed_before        | "an earlier write or sync failed"
}

pub CannotRecord is Shown {
  fn text(self) -> Text { @message }
}

pub fn Recorder.start() -> (Recorder, Recovery) {
  // It writes only to the pages of slots that it found damaged.
  claim before Storage.write(at, bytes) {
    any journal.load() returned found {
      any index, slot in found.slots {
        slot is :damaged(_) and is_in_page(at, bytes.size, found.ring, index + 1)
      }
    }
  }

  // It never writes to a journal without its header, or with one that most of its slots contradict.
  claim before Storage.write(_, _) {
    any journal.load() returned found {
      found.header is not none and not is_mostly_misplaced(found.slots)
    }
  }

  claim if succeeds { result.0.next == result.1.next() }
  claim if succeeds {
    any journal.load() returned found {
      result.0.header.ring == found.ring
        and result.0.header == found.header
        and result.1 == found.recovery
        and not is_mostly_misplaced(found.slots)
    }
  }

  claim if succeeds { Storage.write never failed and Storage.sync never failed }
  claim if succeeds {
    after Storage.write(_, _) returned _ { Storage.sync returned _ }
  }

  // It decides where to resume only once it's the only writer, and nothing is left in the cache.
  claim before Storage.sync() { is_only_writer() }
  claim before journal.load() { Storage.sync returned _ }
  claim Storage.lock(:writer, :release) never called
  claim before Storage.write(_, _) { contents_lock_is(:own) }

  become_only_writer()

  // A recorder that was killed may have left a record in the cache, so settle that first.
  Storage.sync()
  contents = journal.load()
  header = contents.header else panic("a load that needs the header fails without it")

  // If it's the header that's the stranger, these are good readings, and markers would destroy
  // them.
  misplaced = contents.slots.count(slot => slot == :damaged(:misplaced))
  if misplaced > header.ring.capacity / 2 { fail CannotRecord.mostly_misplaced }
  place = passing.at_start(header.ring, contents.slots) else fail CannotRecord.blind
  mark(header.ring, place.to_mark)
  (Recorder { header, next: place.number, unreadable: place.unreadable }, contents.recovery)
}

spec fn is_mostly_misplaced(slots: [Slot]) -> Bool {
  2 * slots.count(slot => slot == :damaged(:misplaced)) > slots.size
}

// Returns only once the reading is on the disk.
pub fn Recorder.save(edit self, reading: Reading) -> Record {
  // It succeeds only if all of this reading's block was written, and then synced without a failure.
  claim if succeeds {
    result.reading == reading
      and (any passing.at_save(ring, start, _) returned some(free) {
        ring == old @header.ring and start == old @next and free.number == result.number
      })
      and @next == result.number + 1
      and Storage.sync returned _
      and Storage.sync never failed
      and Storage.write never failed
  }

  claim if succeeds {
    last write_and_sync(ring, number, block) returned _
      and ring == old @header.ring
      and number == result.number
      and any Ring.encode_record(of, record) returned encoded {
        of == ring and record == result and block == encoded
      }
  }

  claim if succeeds {
    after Storage.write(_, _) returned _ { Storage.sync returned _ }
  }

  claim never uses Storage.write except [write_and_sync]
  claim @header == old @header

  // It only writes to the journal that it loaded, and only succeeds if that's still in place after.
  claim before Storage.write(_, _) { journal.is_in_place(old @header) returned true }
  claim if succeeds {
    after Storage.sync() returned _ { journal.is_in_place(old @header) returned true }
  }

  // No reader sees the block until it's synced, and no other writer is let in.
  claim before Storage.write(_, _) { contents_lock_is(:own) }
  claim before Storage.sync() { contents_lock_is(:own) }
  claim Storage.lock(:writer, _) never called
  claim if succeeds { contents_lock_is(:release) }

  // Whatever happens, it touches only one page that it found free, and those that it found to mark.
  claim before Storage.write(at, bytes) {
    any passing.at_save(ring, _, _) returned some(free) {
      ring == old @header.ring
        and (is_in_page(at, bytes.size, ring, free.number)
          or any marker in free.to_mark { is_in_page(at, bytes.size, ring, marker.number) })
    }
  }

  // After a failure it writes no more, since a later sync could succeed with a write still lost.
  claim if fails { @has_failed }
  claim if old @has_failed { fails and Storage.write never called }

  if @has_failed { fail CannotRecord.failed_before }
  @has_failed = true
  if not journal.is_in_place(@header) { fail CannotWrite.displaced }
  free = passing.at_save(@header.ring, @next, @unreadable) else fail CannotRecord.blind
  mark(@header.ring, free.to_mark)
  @next = free.number
  record = Record { number: Number.of(@next) else fail CannotWrite.out_of_numbers, reading }
  write_and_sync(@header.ring, record.number, @header.ring.encode_record(record))
  if not journal.is_in_place(@header) { fail CannotWrite.displaced }
  @next += 1
  @unreadable = 0
  @has_failed = false
  record
}

fn mark(ring: Ring, markers: [Marker]) {
  for marker in markers {
    write_and_sync(ring, marker.number, ring.encode_marker(marker.number, marker.loss))
  }
}

fn write_and_sync(ring: Ring, number: Number, block: [u8]) {
  // All of the block is written to this number's page, and only then synced.
  claim before Storage.sync() {
    any storage.write_all(at, bytes) returned _ { at == page_of(ring, number) and bytes == block }
  }

  claim before Storage.write(_, _) { Storage.sync never called }
  claim if succeeds { Storage.sync returned _ }

  Storage.lock(:contents, :own)
  storage.write_all(ring.offset_of(ring.slot_of(number)), block)
  Storage.sync()
  Storage.lock(:contents, :release)
}

spec fn is_in_page(at: Int, size: Int, ring: Ring, number: Int) -> Bool {
  page_of(ring, number) <= at and at + size <= page_of(ring, number) + 4096
}
