// Lays out a new journal in Storage, and reads one back.
import ./layout {
  Capacity, Header, Number, Record, Ring, Seconds, Slot, block_size, max_number, page_of,
}
import ./posix { SystemError }
import ./recovery { Entry, Marker, Recovery }
import ./storage { Storage, contents_lock_is }

const blocks_per_call = 64

pub type BadJournal = no_header | wrong_size(actual: Size, expected: Size)

pub BadJournal is Shown {
  fn text(self) -> Text {
    match self {
      :no_header => "it isn't a journal, or its header is damaged"
      :wrong_size(actual, expected) => "it has {actual} bytes, but should have {expected}"
    }
  }
}

pub data Contents {
  ring: Ring,
  interval: Seconds?,  // It's none if the header is damaged or can't be read.
  recovery: Recovery,
  to_mark: List<Marker>,
  unreadable: List<Size> = [],     // The slots that can't be read just now.
  misplaced_count: Size = 0,       // How many slots hold a misplaced block.
  has_carried_loss: Bool = false,  // Whether a rebuild carried over any of the recovery's losses.
}

// Writes every block, so that the file has all of its space from the start. The entries are for the
// numbers that follow those that the ring has replaced.
pub fn format(header: Header, entries: [Entry] = []) {
  require entries.size <= header.ring.capacity, header.ring.replaced + entries.size <= max_number

  storage.write_all(0, header.encode())
  ring = header.ring
  unused = ring.encode_unused()
  var blocks = List<u8>()
  for first in 0..ring.capacity by blocks_per_call {
    blocks.clear()
    for slot in first..min(first + blocks_per_call, ring.capacity) {
      index = (slot - ring.replaced).floor_mod(ring.capacity)
      number = ring.replaced + 1 + index
      match entries.get(index) {
        some(:kept(reading)) => blocks.extend(ring.encode_record(Record { number, reading }))
        some(:lost(loss)) => blocks.extend(ring.encode_carried(number, loss))
        none => blocks.extend(unused)
      }
    }

    storage.write_all(ring.offset_of(first), blocks)
  }

  Storage.sync()
}

pub fn load(needs_header: Bool = true) -> Contents {
  claim Storage.write never called

  // It reads only from the disk itself, and only while no record can be saved.
  claim before Storage.read(_, _) { Storage.drop_cache returned _ and contents_lock_is(:share) }
  claim before Storage.drop_cache() { contents_lock_is(:share) }

  // Each slot's page is inside the file.
  claim if succeeds {
    last Storage.size returned size and size == 4096 * (result.ring.capacity + 1)
  }

  // The ring and the interval are the header's. It only does without one that's damaged or can't be
  // read, and then the ring is the one that most of the slots belong to.
  claim if succeeds and needs_header { result.interval is not none }
  claim every disk: List<u8> {
    if succeeds and storage.holds(disk) {
      disk.size >= 4096 and match result.interval {
        some(interval) => Header.decode(disk[..4096]) == Header { ring: result.ring, interval }
        none => has_majority(result.ring, disk)
          and (Header.decode(disk[..4096]) is none or storage.is_unreadable(0, 4096))
      }
    }
  }

  // A record that's still on the page that `save` wrote it to is recovered, if that can be read,
  // unless the ring has come around to it. No number that was replaced before the file was made is
  // ever given to a record in it.
  claim if succeeds { result.recovery.first > result.ring.replaced }
  claim every disk: List<u8>, record: Record {
    if succeeds
        and record.number > result.ring.replaced
        and storage.holds(disk)
        and appears_at(disk, result.ring.encode_record(record), page_of(result.ring, record.number))
        and (result.unreadable.is_empty()
          or not storage.is_unreadable(page_of(result.ring, record.number), 4096)) {
      result.recovery.entries.get(record.number - result.recovery.first)
          == some(:kept(record.reading))
        or is_lapped(record.number, result.ring, disk)
    }
  }

  // Each reading that's recovered is on the disk, whole, on its own page and with its own number.
  claim every disk: List<u8> {
    if succeeds and storage.holds(disk) {
      every index, entry in result.recovery.entries {
        if entry is :kept(reading) {
          on_page(result.ring, result.recovery.first + index, disk) is some(:whole(record))
            and record.number == result.recovery.first + index
            and record.reading == reading
        }
      }
    }
  }

  // A marker only ever replaces a damaged block.
  claim every disk: List<u8> {
    if succeeds and storage.holds(disk) {
      every marker in result.to_mark { is_damaged(marker.number, result.ring, disk) }
    }
  }

  // The lock keeps a recorder from moving on meanwhile, which would look like a torn or stale slot.
  Storage.lock(:contents, :share)

  // After a failed sync, the cache may show a record that the disk never got.
  Storage.drop_cache()
  (ring, interval) = identify(needs_header)
  slots = read_slots(ring)
  Storage.lock(:contents, :release)
  found = recovery.recover(ring, slots)
  unreadable = unreadable_among(slots)
  prove every disk: List<u8>, record: Record {
    if record.number > ring.replaced
        and storage.holds(disk)
        and appears_at(disk, ring.encode_record(record), page_of(ring, record.number))
        and (unreadable.is_empty()
          or not storage.is_unreadable(page_of(ring, record.number), 4096)) {
      found.entries.get(record.number - found.first) == some(:kept(record.reading))
        or is_lapped(record.number, ring, disk)
    }
  } by {
    saved_record_is_on_its_page(ring, record, disk)
  }

  Contents {
    ring,
    interval,
    recovery: found,
    to_mark: recovery.markers_for(ring, slots),
    unreadable,
    misplaced_count: slots.count(slot => slot == :damaged(:misplaced)),
    has_carried_loss: slots.any(slot => slot is :carried(number, _) and number >= found.first),
  }
}

fn unreadable_among(slots: [Slot]) -> List<Size> {
  claim every index, slot in slots { result.has(index) == (slot == :unreadable) }

  var unreadable = List<Size>()
  for index, slot in slots {
    if slot == :unreadable { unreadable.push(index) }
  }

  unreadable
}

proof fn saved_record_is_on_its_page(ring: Ring, record: Record, disk: List<u8>) {
  require appears_at(disk, ring.encode_record(record), page_of(ring, record.number))

  claim on_page(ring, record.number, disk) == some(:whole(record))

  layout.record_reads_back(ring, record)
}

// The slot is what its own page of the disk decodes to, unless a read of that page alone failed.
spec fn is_from_disk(found: Slot, ring: Ring, slot: Size, disk: [u8]) -> Bool {
  (found == :unreadable and storage.is_unreadable(4096 * (slot + 1), 4096))
    or in_slot(ring, slot, disk) == found
}

spec fn in_slot(ring: Ring, slot: Int, disk: [u8]) -> Slot? {
  if slot < 0 or slot >= ring.capacity or disk.size < 4096 * (slot + 2) { return none }
  ring.decode_slot(slot, disk[4096 * (slot + 1)..4096 * (slot + 2)])
}

spec fn on_page(ring: Ring, number: Int, disk: [u8]) -> Slot? {
  in_slot(ring, (number - 1) % ring.capacity, disk)
}

// The disk has a record or a marker that's at least a lap newer.
spec fn is_lapped(number: Int, ring: Ring, disk: [u8]) -> Bool {
  any slot in 0..ring.capacity {
    in_slot(ring, slot, disk) is some(found) and recovery.number_in(found) >= number + ring.capacity
  }
}

// Passing over a slot that can't be read may give up the oldest reading for good. That's a fair
// price for the few pages that power cuts ruin, but not for a disk that's stopped answering.
pub fn max_passed(ring: Ring) -> Int { min(max(2, ring.capacity / 100), ring.capacity - 1) }

// Where the next reading goes, and the markers that have to be written first.
pub data Place { number: Int, to_mark: List<Marker> }

// The first number, counting up from this one, whose slot may be written. A load can miss the
// newest records, if they couldn't be read and lie beyond a slot that was once passed over, so any
// slot that can't be read may hold one. Returns none if there are too many of those in a row,
// counting the ones that were `passed` on the way to `start`. It passes over torn and misplaced
// blocks as a load does, since a report may already have called their numbers lost.
pub fn first_free(ring: Ring, start: Int, passed: Size) -> Place? {
  require start >= 1

  // It only moves on to follow a record or a marker that's on the disk, or past damage.
  claim if succeeds and result is some(free) { free.number >= start }
  claim every disk: List<u8> {
    if succeeds and storage.holds(disk) and result is some(free) and free.number > start {
      storage.is_unreadable(page_of(ring, free.number - 1), 4096)
        or has_number(free.number - 1, ring, disk)
        or is_damaged(free.number - 1, ring, disk)
    }
  }

  // Whichever reads fail, any record that the slot holds is from an older lap.
  claim every disk: List<u8> {
    if succeeds and storage.holds(disk) and result is some(free) {
      on_page(ring, free.number, disk) is some(found) and recovery.number_in(found) < free.number
    }
  }

  // A reading never gets a damaged slot's number, unless a whole lap of them has been passed over.
  claim every disk: List<u8> {
    if succeeds and storage.holds(disk) and result is some(free) {
      not is_damaged(free.number, ring, disk)
        or free.to_mark.size >= ring.capacity
        or free.number > max_number
    }
  }

  // A marker only ever replaces a damaged block.
  claim every disk: List<u8> {
    if succeeds and storage.holds(disk) and result is some(free) {
      every marker in free.to_mark {
        is_damaged(marker.number, ring, disk) and marker.number < free.number
      }
    }
  }

  var number = start, unreadable = Int(passed), to_mark = markers_before(ring, start)
  loop {
    slot = read_alone(ring, (number - 1) % ring.capacity)
    match slot {
      :whole(record) if record.number >= number => {
        number = record.number + 1
        unreadable = 0
        to_mark.clear()  // As at startup, only damage after the newest record or marker is marked.
      }
      :marker(marked, _) | :carried(marked, _) if marked >= number => {
        number = marked + 1
        to_mark.clear()
      }
      :unreadable => {
        number += 1
        unreadable += 1
        if unreadable > max_passed(ring) { return none }
      }
      :damaged(_) if to_mark.first() is some(first) and number - first.number >= ring.capacity => {
        // Every slot is lost. As at startup, even one that can't be read is then too many.
        if to_mark.size < ring.capacity { return none }
        break
      }
      else => {
        to_mark.push(recovery.marker_for(number, slot) else break)
        number += 1
      }
    }
  }

  Place { number, to_mark }
}

// The markers for any damage just before this number. A restart would find that at the end of the
// journal, and mark it, so that it costs no second number a lap later.
fn markers_before(ring: Ring, next: Int) -> List<Marker> {
  claim every disk: List<u8> {
    if succeeds and storage.holds(disk) {
      every marker in result {
        is_damaged(marker.number, ring, disk) and marker.number < next
      }
    }
  }

  var markers = List<Marker>()
  for number in reverse ring.replaced + 1..next {
    // If it goes all the way around, it costs the newer numbers, which may have been reported lost.
    if next - number > ring.capacity { return [] }
    slot = read_alone(ring, (number - 1) % ring.capacity)
    if slot is not :damaged(_) | :unreadable { break }
    if recovery.marker_for(number, slot) is some(marker) { markers.push(marker) }
  }

  markers.reversed()
}

spec fn is_damaged(number: Int, ring: Ring, disk: [u8]) -> Bool {
  on_page(ring, number, disk) is some(:damaged(_))
}

spec fn has_number(number: Int, ring: Ring, disk: [u8]) -> Bool {
  any slot in 0..ring.capacity {
    in_slot(ring, slot, disk) is some(found) and recovery.number_in(found) == number
  }
}

// Whether the open file is still the journal that was loaded, and the next load would find it.
pub fn is_in_place(header: Header) -> Bool {
  claim if succeeds and result {
    Storage.has_name returned true
      and any Storage.size() returned size { read_header(size) returned header }
  }

  Storage.has_name()
    and (read_header(Storage.size()) catch BadJournal(_) { return false }) == header
}

// Works out which ring the file holds, and its interval if the header gives that.
fn identify(needs_header: Bool) -> (Ring, Seconds?) {
  claim every disk: List<u8> {
    if succeeds and result.1 is none and storage.holds(disk) {
      disk.size >= 4096 and (Header.decode(disk[..4096]) is none or storage.is_unreadable(0, 4096))
    }
  }

  size = Storage.size()
  header = read_header(size) catch problem {
    is_lost =
      problem is BadJournal(:no_header) | SystemError(SystemError { cause: :bad_sector, .. })
    if is_lost and not needs_header and elect_ring(size) is some(ring) { return (ring, none) }
    fail problem
  }

  (header.ring, header.interval)
}

// The ring that more than half of the slots belong to, in a file of this size.
fn elect_ring(size: Size) -> Ring? {
  claim if succeeds and result is some(ring) { size == 4096 * (ring.capacity + 1) }
  claim every disk: List<u8> {
    if succeeds and result is some(ring) and storage.holds(disk) { has_majority(ring, disk) }
  }

  if size % block_size != 0 { return none }
  capacity = try Capacity.of(size / block_size - 1)
  var votes = Map<Ring, Int>()
  for slot in 0..capacity {
    invariant every disk: List<u8>, ring: Ring {
      if storage.holds(disk) { (votes.get(ring) else 0) <= members_among(slot, ring, disk) }
    }

    block = storage.read_exact(
      (slot + 1) * block_size,
      block_size,
    ) catch SystemError { cause: :bad_sector, .. } {
      continue
    }

    ring = layout.claimed_ring(block, capacity) else continue
    if ring.decode_slot(slot, block) is :damaged(_) { continue }
    votes.increment(ring)
    if votes[ring] > capacity / 2 { return ring }
  }

  none
}

spec fn has_majority(ring: Ring, disk: [u8]) -> Bool {
  2 * members_among(ring.capacity, ring, disk) > ring.capacity
}

// How many of the first `count` slots hold a sound block of this ring, in its right place.
spec fn members_among(count: Int, ring: Ring, disk: [u8]) -> Int {
  claim result >= 0
  claim every fewer in 0..count { members_among(fewer, ring, disk) <= result }

  if count <= 0 { return 0 }
  is_member =
    in_slot(ring, count - 1, disk) is some(:unused | :whole(_) | :marker(_, _) | :carried(_, _))
  members_among(count - 1, ring, disk) + if is_member { 1 } else { 0 }
}

fn read_header(size: Size) -> Header {
  claim every disk: List<u8> {
    if succeeds and storage.holds(disk) {
      disk.size >= 4096 and Header.decode(disk[..4096]) == result
    }
  }

  claim if succeeds { size == 4096 * (result.ring.capacity + 1) }

  if size < block_size { fail BadJournal.no_header }
  header = Header.decode(storage.read_exact(0, block_size)) else fail BadJournal.no_header
  if size != header.ring.file_size() { fail BadJournal.wrong_size(size, header.ring.file_size()) }
  header
}

fn read_slots(ring: Ring) -> List<Slot> {
  claim if succeeds { result.size == ring.capacity }
  claim every disk: List<u8> {
    if succeeds and storage.holds(disk) {
      every slot, found in result { is_from_disk(found, ring, slot, disk) }
    }
  }

  var slots = List<Slot>()
  for first in 0..ring.capacity by blocks_per_call {
    invariant slots.size == min(first, ring.capacity)

    count = min(blocks_per_call, ring.capacity - first)

    // A power cut can leave a sector unreadable, and that mustn't hide the records around it.
    slots.append(
      read_run(ring, first, count)
        else List.filled_by(count, index => read_alone(ring, first + index))
    )
  }

  slots
}

fn read_alone(ring: Ring, slot: Size) -> Slot {
  claim every disk: List<u8> {
    if succeeds and storage.holds(disk) { is_from_disk(result, ring, slot, disk) }
  }

  if read_run(ring, slot, 1) is some(run) { run[0] } else { :unreadable }
}

// Returns none if there's a bad sector among these slots.
fn read_run(ring: Ring, first: Size, count: Size) -> List<Slot>? {
  require first + count <= ring.capacity

  claim if succeeds and result is none { storage.is_unreadable(4096 * (first + 1), 4096 * count) }
  claim if succeeds and result is some(run) { run.size == count }
  claim every disk: List<u8> {
    if succeeds and result is some(run) and storage.holds(disk) {
      every index, found in run { in_slot(ring, first + index, disk) == found }
    }
  }

  bytes = storage.read_exact(
    ring.offset_of(first),
    count * block_size,
  ) catch SystemError { cause: :bad_sector, .. } {
    return none
  }

  List.filled_by(count, index => {
    ring.decode_slot(first + index, bytes[index * block_size..(index + 1) * block_size])
  })
}
