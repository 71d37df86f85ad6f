// Loads the journal that's in Storage.
import ./election { elect_ring, has_majority }
import ./layout { Header, Record, Ring, Seconds, Slot, block_size, max_number, page_of }
import ./posix { SystemError }
import ./reader { in_slot, on_page, read_alone, read_slots }
import ./recovery { Marker, Recovery }
import ./storage { Storage, contents_lock_is }

pub type BadJournal = no_header | wrong_size(actual: Size, expected: Size)

pub BadJournal is Shown {
  fn text(self) -> Text {
    match self {
      :no_header => "it isn't a journal, or its header is damaged"
      :wrong_size(actual, expected) => "it has {actual} bytes, but should have {expected}"
    }
  }
}

pub data Contents {
  ring: Ring,
  interval: Seconds?,  // It's none if the header is damaged or can't be read.
  recovery: Recovery,
  to_mark: List<Marker>,
  unreadable: List<Size> = [],     // The slots that can't be read just now.
  misplaced_count: Size = 0,       // How many slots hold a misplaced block.
  has_carried_loss: Bool = false,  // Whether a rebuild carried over any of the recovery's losses.
}

pub fn load(needs_header: Bool = true) -> Contents {
  claim Storage.write never called

  // It reads only from the disk itself, and only while no record can be saved.
  claim before Storage.read(_, _) { Storage.drop_cache returned _ and contents_lock_is(:share) }
  claim before Storage.drop_cache() { contents_lock_is(:share) }

  // Each slot's page is inside the file.
  claim if succeeds {
    last Storage.size returned size and size == 4096 * (result.ring.capacity + 1)
  }

  // The ring and the interval are the header's. It only does without one that's damaged or can't be
  // read, and then the ring is the one that most of the slots belong to.
  claim if succeeds and needs_header { result.interval is not none }
  claim every disk: List<u8> {
    if succeeds and storage.holds(disk) {
      disk.size >= 4096 and match result.interval {
        some(interval) => Header.decode(disk[..4096]) == Header { ring: result.ring, interval }
        none => has_majority(result.ring, disk)
          and (Header.decode(disk[..4096]) is none or storage.is_unreadable(0, 4096))
      }
    }
  }

  // A record that's still on the page that `save` wrote it to is recovered, if that can be read,
  // unless the ring has come around to it. No number that was replaced before the file was made is
  // ever given to a record in it.
  claim if succeeds { result.recovery.first > result.ring.replaced }
  claim every disk: List<u8>, record: Record {
    if succeeds
        and record.number > result.ring.replaced
        and storage.holds(disk)
        and appears_at(disk, result.ring.encode_record(record), page_of(result.ring, record.number))
        and (result.unreadable.is_empty()
          or not storage.is_unreadable(page_of(result.ring, record.number), 4096)) {
      result.recovery.entries.get(record.number - result.recovery.first)
          == some(:kept(record.reading))
        or is_lapped(record.number, result.ring, disk)
    }
  }

  // Each reading that's recovered is on the disk, whole, on its own page and with its own number.
  claim every disk: List<u8> {
    if succeeds and storage.holds(disk) {
      every index, entry in result.recovery.entries {
        if entry is :kept(reading) {
          on_page(result.ring, result.recovery.first + index, disk) is some(:whole(record))
            and record.number == result.recovery.first + index
            and record.reading == reading
        }
      }
    }
  }

  // A marker only ever replaces a damaged block.
  claim every disk: List<u8> {
    if succeeds and storage.holds(disk) {
      every marker in result.to_mark { is_damaged(marker.number, result.ring, disk) }
    }
  }

  // The lock keeps a recorder from moving on meanwhile, which would look like a torn or stale slot.
  Storage.lock(:contents, :share)

  // After a failed sync, the cache may show a record that the disk never got.
  Storage.drop_cache()
  (ring, interval) = identify(needs_header)
  slots = read_slots(ring)
  Storage.lock(:contents, :release)
  found = recovery.recover(ring, slots)
  unreadable = unreadable_among(slots)
  prove every disk: List<u8>, record: Record {
    if record.number > ring.replaced
        and storage.holds(disk)
        and appears_at(disk, ring.encode_record(record), page_of(ring, record.number))
        and (unreadable.is_empty()
          or not storage.is_unreadable(page_of(ring, record.number), 4096)) {
      found.entries.get(record.number - found.first) == some(:kept(record.reading))
        or is_lapped(record.number, ring, disk)
    }
  } by {
    saved_record_is_on_its_page(ring, record, disk)
  }

  Contents {
    ring,
    interval,
    recovery: found,
    to_mark: recovery.markers_for(ring, slots),
    unreadable,
    misplaced_count: slots.count(slot => slot == :damaged(:misplaced)),
    has_carried_loss: slots.any(slot => slot is :carried(number, _) and number >= found.first),
  }
}

fn unreadable_among(slots: [Slot]) -> List<Size> {
  claim every index, slot in slots { result.has(index) == (slot == :unreadable) }

  var unreadable = List<Size>()
  for index, slot in slots {
    if slot == :unreadable { unreadable.push(index) }
  }

  unreadable
}

proof fn saved_record_is_on_its_page(ring: Ring, record: Record, disk: List<u8>) {
  require appears_at(disk, ring.encode_record(record), page_of(ring, record.number))

  claim on_page(ring, record.number, disk) == some(:whole(record))

  layout.record_reads_back(ring, record)
}

// The disk has a record or a marker that's at least a lap newer.
spec fn is_lapped(number: Int, ring: Ring, disk: [u8]) -> Bool {
  any slot in 0..ring.capacity {
    in_slot(ring, slot, disk) is some(found) and recovery.number_in(found) >= number + ring.capacity
  }
}

// Passing over a slot that can't be read may give up the oldest reading for good. That's a fair
// price for the few pages that power cuts ruin, but not for a disk that's stopped answering.
pub fn max_passed(ring: Ring) -> Int { min(max(2, ring.capacity / 100), ring.capacity - 1) }

// Where the next reading goes, and the markers that have to be written first.
pub data Place { number: Int, to_mark: List<Marker> }

// The first number, counting up from this one, whose slot may be written. A load can miss the
// newest records, if they couldn't be read and lie beyond a slot that was once passed over, so any
// slot that can't be read may hold one. Returns none if there are too many of those in a row,
// counting the ones that were `passed` on the way to `start`. It passes over torn and misplaced
// blocks as a load does, since a report may already have called their numbers lost.
pub fn first_free(ring: Ring, start: Int, passed: Size) -> Place? {
  require start >= 1

  // It only moves on to follow a record or a marker that's on the disk, or past damage.
  claim if succeeds and result is some(free) { free.number >= start }
  claim every disk: List<u8> {
    if succeeds and storage.holds(disk) and result is some(free) and free.number > start {
      storage.is_unreadable(page_of(ring, free.number - 1), 4096)
        or has_number(free.number - 1, ring, disk)
        or is_damaged(free.number - 1, ring, disk)
    }
  }

  // Whichever reads fail, any record that the slot holds is from an older lap.
  claim every disk: List<u8> {
    if succeeds and storage.holds(disk) and result is some(free) {
      on_page(ring, free.number, disk) is some(found) and recovery.number_in(found) < free.number
    }
  }

  // A reading never gets a damaged slot's number, unless a whole lap of them has been passed over.
  claim every disk: List<u8> {
    if succeeds and storage.holds(disk) and result is some(free) {
      not is_damaged(free.number, ring, disk)
        or free.to_mark.size >= ring.capacity
        or free.number > max_number
    }
  }

  // A marker only ever replaces a damaged block.
  claim every disk: List<u8> {
    if succeeds and storage.holds(disk) and result is some(free) {
      every marker in free.to_mark {
        is_damaged(marker.number, ring, disk) and marker.number < free.number
      }
    }
  }

  var number = start, unreadable = Int(passed), to_mark = markers_before(ring, start)
  loop {
    slot = read_alone(ring, (number - 1) % ring.capacity)
    match slot {
      :whole(record) if record.number >= number => {
        number = record.number + 1
        unreadable = 0
        to_mark.clear()  // As at startup, only damage after the newest record or marker is marked.
      }
      :marker(marked, _) | :carried(marked, _) if marked >= number => {
        number = marked + 1
        to_mark.clear()
      }
      :unreadable => {
        number += 1
        unreadable += 1
        if unreadable > max_passed(ring) { return none }
      }
      :damaged(_) if to_mark.first() is some(first) and number - first.number >= ring.capacity => {
        // Every slot is lost. As at startup, even one that can't be read is then too many.
        if to_mark.size < ring.capacity { return none }
        break
      }
      else => {
        to_mark.push(recovery.marker_for(number, slot) else break)
        number += 1
      }
    }
  }

  Place { number, to_mark }
}

// The markers for any damage just before this number. A restart would find that at the end of the
// journal, and mark it, so that it costs no second number a lap later.
fn markers_before(ring: Ring, next: Int) -> List<Marker> {
  claim every disk: List<u8> {
    if succeeds and storage.holds(disk) {
      every marker in result {
        is_damaged(marker.number, ring, disk) and marker.number < next
      }
    }
  }

  var markers = List<Marker>()
  for number in reverse ring.replaced + 1..next {
    // If it goes all the way around, it costs the newer numbers, which may have been reported lost.
    if next - number > ring.capacity { return [] }
    slot = read_alone(ring, (number - 1) % ring.capacity)
    if slot is not :damaged(_) | :unreadable { break }
    if recovery.marker_for(number, slot) is some(marker) { markers.push(marker) }
  }

  markers.reversed()
}

spec fn is_damaged(number: Int, ring: Ring, disk: [u8]) -> Bool {
  on_page(ring, number, disk) is some(:damaged(_))
}

spec fn has_number(number: Int, ring: Ring, disk: [u8]) -> Bool {
  any slot in 0..ring.capacity {
    in_slot(ring, slot, disk) is some(found) and recovery.number_in(found) == number
  }
}

// Whether the open file is still the journal that was loaded, and the next load would find it.
pub fn is_in_place(header: Header) -> Bool {
  claim if succeeds and result {
    Storage.has_name returned true
      and any Storage.size() returned size { read_header(size) returned header }
  }

  Storage.has_name()
    and (read_header(Storage.size()) catch BadJournal(_) { return false }) == header
}

// Works out which ring the file holds, and its interval if the header gives that.
fn identify(needs_header: Bool) -> (Ring, Seconds?) {
  claim every disk: List<u8> {
    if succeeds and result.1 is none and storage.holds(disk) {
      disk.size >= 4096 and (Header.decode(disk[..4096]) is none or storage.is_unreadable(0, 4096))
    }
  }

  size = Storage.size()
  header = read_header(size) catch problem {
    is_lost =
      problem is BadJournal(:no_header) | SystemError(SystemError { cause: :bad_sector, .. })
    if is_lost and not needs_header and elect_ring(size) is some(ring) { return (ring, none) }
    fail problem
  }

  (header.ring, header.interval)
}

fn read_header(size: Size) -> Header {
  claim every disk: List<u8> {
    if succeeds and storage.holds(disk) {
      disk.size >= 4096 and Header.decode(disk[..4096]) == result
    }
  }

  claim if succeeds { size == 4096 * (result.ring.capacity + 1) }

  if size < block_size { fail BadJournal.no_header }
  header = Header.decode(storage.read_exact(0, block_size)) else fail BadJournal.no_header
  if size != header.ring.file_size() { fail BadJournal.wrong_size(size, header.ring.file_size()) }
  header
}
