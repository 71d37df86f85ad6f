// Loads the journal that's in Storage.
import ./election { elect_ring, has_majority }
import ./layout { Header, Record, Ring, Slot, block_size, number_in, page_of }
import ./passing
import ./posix { SystemError }
import ./reader { in_slot, is_from_disk, on_page, read_slots }
import ./recovery { Recovery }
import ./storage { Storage, contents_lock_is }

pub type BadJournal = no_header | wrong_size(actual: Size, expected: Size)

pub BadJournal is Shown {
  fn text(self) -> Text {
    match self {
      :no_header => "it isn't a journal, or its header is damaged"
      :wrong_size(actual, expected) => "it has {actual} bytes, but should have {expected}"
    }
  }
}

pub data Contents {
  ring: Ring,
  header: Header?,  // It's none if it's damaged or unreadable, and then the slots elect the ring.
  slots: List<Slot>,
  recovery: Recovery,
}

pub fn load(needs_header: Bool = true) -> Contents {
  claim Storage.write never called

  // It reads only from the disk itself, and only while no record can be saved.
  claim before Storage.read(_, _) { Storage.drop_cache returned _ and contents_lock_is(:share) }
  claim before Storage.drop_cache() { contents_lock_is(:share) }

  // Each slot's page is inside the file.
  claim if succeeds {
    last Storage.size returned size and size == 4096 * (result.ring.capacity + 1)
  }

  // The ring is the header's. It only does without a header that's damaged or can't be read, and
  // then the ring is the one that most of the slots belong to.
  claim if succeeds and result.header is some(header) { header.ring == result.ring }
  claim if succeeds and needs_header { result.header is not none }
  claim every disk: List<u8> {
    if succeeds and storage.holds(disk) {
      disk.size >= 4096 and match result.header {
        some(header) => Header.decode(disk[..4096]) == header
        none => has_majority(result.ring, disk)
          and (Header.decode(disk[..4096]) is none or storage.is_unreadable(0, 4096))
      }
    }
  }

  // A record that's still on the page that `save` wrote it to is recovered, if that can be read,
  // unless the ring has come around to it. No number that was replaced before the file was made is
  // ever given to a record in it.
  claim if succeeds { result.recovery.first > result.ring.replaced }
  claim every disk: List<u8>, record: Record {
    if succeeds
        and record.number > result.ring.replaced
        and storage.holds(disk)
        and appears_at(disk, result.ring.encode_record(record), page_of(result.ring, record.number))
        and (not result.slots.has(:unreadable)
          or not storage.is_unreadable(page_of(result.ring, record.number), 4096)) {
      result.recovery.entries.get(record.number - result.recovery.first)
          == some(:kept(record.reading))
        or is_lapped(record.number, result.ring, disk)
    }
  }

  // Each reading that's recovered is on the disk, whole, on its own page and with its own number.
  claim every disk: List<u8> {
    if succeeds and storage.holds(disk) {
      every index, entry in result.recovery.entries {
        if entry is :kept(reading) {
          on_page(result.ring, result.recovery.first + index, disk) is some(:whole(record))
            and record.number == result.recovery.first + index
            and record.reading == reading
        }
      }
    }
  }

  // Each slot is what its own page of the disk holds, unless that couldn't be read.
  claim if succeeds { result.slots.size == result.ring.capacity }
  claim every disk: List<u8> {
    if succeeds and storage.holds(disk) {
      every slot, found in result.slots { is_from_disk(found, result.ring, slot, disk) }
    }
  }

  // The report and a recorder that starts now agree on where writing resumes.
  claim if succeeds {
    result.recovery.next() == passing.resume_at(result.ring, result.slots)
  }

  // The lock keeps a recorder from moving on meanwhile, which would look like a torn or stale slot.
  Storage.lock(:contents, :share)

  // After a failed sync, the cache may show a record that the disk never got.
  Storage.drop_cache()
  (ring, header) = identify(needs_header)
  slots = read_slots(ring)
  Storage.lock(:contents, :release)
  found = recovery.recover(ring, slots)
  prove every disk: List<u8>, record: Record {
    if record.number > ring.replaced
        and storage.holds(disk)
        and appears_at(disk, ring.encode_record(record), page_of(ring, record.number))
        and (not slots.has(:unreadable)
          or not storage.is_unreadable(page_of(ring, record.number), 4096)) {
      found.entries.get(record.number - found.first) == some(:kept(record.reading))
        or is_lapped(record.number, ring, disk)
    }
  } by {
    saved_record_is_on_its_page(ring, record, disk)
  }

  Contents { ring, header, slots, recovery: found }
}

proof fn saved_record_is_on_its_page(ring: Ring, record: Record, disk: List<u8>) {
  require appears_at(disk, ring.encode_record(record), page_of(ring, record.number))

  claim on_page(ring, record.number, disk) == some(:whole(record))

  layout.record_reads_back(ring, record)
}

// The disk has a record or a marker that's at least a lap newer.
spec fn is_lapped(number: Int, ring: Ring, disk: [u8]) -> Bool {
  any slot in 0..ring.capacity {
    in_slot(ring, slot, disk) is some(found) and number_in(found) >= number + ring.capacity
  }
}

// Whether the open file is still the journal that was loaded, and the next load would find it.
pub fn is_in_place(header: Header) -> Bool {
  claim if succeeds and result {
    Storage.has_name returned true
      and any Storage.size() returned size { read_header(size) returned header }
  }

  Storage.has_name()
    and (read_header(Storage.size()) catch BadJournal(_) { return false }) == header
}

// Works out which ring the file holds, and returns its header too, unless it does without.
fn identify(needs_header: Bool) -> (Ring, Header?) {
  claim every disk: List<u8> {
    if succeeds and result.1 is none and storage.holds(disk) {
      disk.size >= 4096 and (Header.decode(disk[..4096]) is none or storage.is_unreadable(0, 4096))
    }
  }

  size = Storage.size()
  header = read_header(size) catch problem {
    is_lost =
      problem is BadJournal(:no_header) | SystemError(SystemError { cause: :bad_sector, .. })
    if is_lost and not needs_header and elect_ring(size) is some(ring) { return (ring, none) }
    fail problem
  }

  (header.ring, header)
}

fn read_header(size: Size) -> Header {
  claim every disk: List<u8> {
    if succeeds and storage.holds(disk) {
      disk.size >= 4096 and Header.decode(disk[..4096]) == result
    }
  }

  claim if succeeds { size == 4096 * (result.ring.capacity + 1) }

  if size < block_size { fail BadJournal.no_header }
  header = Header.decode(storage.read_exact(0, block_size)) else fail BadJournal.no_header
  if size != header.ring.file_size() { fail BadJournal.wrong_size(size, header.ring.file_size()) }
  header
}
