// Decides which slots writing passes over, and so which number the next reading gets.
//
// A recorder walks the ring as it starts, and again before each save. The two walks have to agree,
// so both stop where `must_pass` says, keep their tally by `Place.pass`, and give up by `is_blind`.
import ./layout { Loss, Number, Record, Ring, Slot, max_number, number_in, page_of }
import ./reader { in_slot, on_page, read_alone }
import ./storage

// What takes the place of a damaged block that writing passes over, since that would look like new
// damage a lap later. An unreadable slot gets none, in case the disk can read it again.
pub data Marker { number: Number, loss: Loss }

// The number that a walk has reached, and what it has passed over on the way.
pub data Place {
  number: Int,
  to_mark: List<Marker> = [],  // For the damaged slots since the newest record or marker.
  unreadable: Size = 0,        // How many slots since the last whole reading couldn't be read.
}

// A damaged or unreadable slot may have held a reading that was called saved, and a report may have
// called its number lost. Passing over it keeps the gap in view, and that number from being reused.
fn must_pass(slot: Slot, number: Int) -> Bool {
  match slot {
    :damaged(_) | :unreadable => true
    :whole(Record { number: held, .. }) | :marker(held, _) | :carried(held, _) => held >= number
    :unused => false
  }
}

// Moves on past the slot of the number that's been reached.
fn Place.pass(edit self, slot: Slot) {
  match slot {
    :whole(record) if record.number >= @number => self = Place { number: record.number + 1 }
    :marker(held, _) | :carried(held, _) if held >= @number => self = Place {
      number: held + 1,
      unreadable: @unreadable,
    }
    else => {
      if marker_for(@number, slot) is some(marker) { @to_mark.push(marker) }
      if slot is :unreadable { @unreadable += 1 }
      @number += 1
    }
  }
}

fn marker_for(number: Int, slot: Slot) -> Marker? {
  :damaged(damage) = slot else return none
  Marker { number: try Number.of(number), loss: damage.loss() }
}

// Passing over an unreadable slot may give up the oldest reading for good. That's a fair price for
// the few pages that power cuts ruin, but not for a disk that's stopped answering. If every slot is
// lost, even one is too many, since it may be all that says which lap the ring has reached.
fn is_blind(ring: Ring, unreadable: Int, is_all_lost: Bool = false) -> Bool {
  unreadable > if is_all_lost { 0 } else { min(max(2, ring.capacity / 100), ring.capacity - 1) }
}

// The first free number after the newest record or marker, or the one a lap on if none is free.
pub fn resume_at(ring: Ring, slots: [Slot]) -> Int {
  require slots.size == ring.capacity

  claim newest_number(ring, slots) < result <= newest_number(ring, slots) + ring.capacity + 1
  claim every passed in newest_number(ring, slots) + 1..result {
    slots[(passed - 1) % ring.capacity] is :damaged(_) | :unreadable
  }

  claim slots[(result - 1) % ring.capacity] is not :damaged(_) | :unreadable
    or result == newest_number(ring, slots) + ring.capacity + 1

  newest = newest_number(ring, slots)
  var next = newest + 1
  while next <= newest + ring.capacity and must_pass(slots[(next - 1) % ring.capacity], next) {
    next += 1
  }

  next
}

// The oldest number that the ring still holds, when writing has reached `next`.
pub fn lap_start(ring: Ring, next: Int) -> Int { max(ring.replaced + 1, next - ring.capacity) }

// If there's no record or marker, it's the last that was replaced before the file was made, or 0.
fn newest_number(ring: Ring, slots: [Slot]) -> Int {
  claim result >= ring.replaced and every slot in slots { number_in(slot) <= result }
  claim result == ring.replaced or any slot in slots { number_in(slot) == result }

  var newest = Int(ring.replaced)
  for slot in slots {
    if slot is :whole(record) { newest = max(newest, record.number) }
    if slot is :marker(number, _) | :carried(number, _) { newest = max(newest, number) }
  }

  newest
}

// Walks the last lap, up to where writing resumes. Returns none if too many slots are unreadable.
pub fn at_start(ring: Ring, slots: [Slot]) -> Place? {
  require slots.size == ring.capacity

  claim if result is some(place) { place.number == resume_at(ring, slots) }

  // A marker only ever replaces a damaged block.
  claim if result is some(place) {
    every marker in place.to_mark { slots[(marker.number - 1) % ring.capacity] is :damaged(_) }
  }

  next = resume_at(ring, slots)
  first = lap_start(ring, next)
  var place = Place { number: first }
  while place.number < next { place.pass(slots[(place.number - 1) % ring.capacity]) }

  // A carried loss counts along with the readings, since it's certain what became of its number.
  is_all_lost = next - first == ring.capacity and not slots.any(slot => {
    slot is :whole(Record { number, .. }) | :carried(number, _) and number >= first
  })

  if is_blind(ring, place.unreadable, is_all_lost) { none } else { place }
}

// Walks on from `start` to the first number whose slot may be written, reading each slot afresh. It
// may come upon the newest records, which a load misses if they're unreadable and lie beyond a slot
// that was once passed over. Returns none if too many slots are unreadable, counting those that
// were passed on the way to `start`.
pub fn at_save(ring: Ring, start: Int, unreadable: Size) -> Place? {
  require start >= 1

  // It only moves on to follow a record or a marker that's on the disk, or past a slot that's
  // damaged or unreadable.
  claim if succeeds and result is some(free) { free.number >= start }
  claim every disk: List<u8> {
    if succeeds and storage.holds(disk) and result is some(free) and free.number > start {
      storage.is_unreadable(page_of(ring, free.number - 1), 4096)
        or has_number(free.number - 1, ring, disk)
        or is_damaged(free.number - 1, ring, disk)
    }
  }

  // Whichever reads fail, any record that the slot holds is from an older lap.
  claim every disk: List<u8> {
    if succeeds and storage.holds(disk) and result is some(free) {
      on_page(ring, free.number, disk) is some(found) and number_in(found) < free.number
    }
  }

  // A reading never gets a damaged slot's number, unless a whole lap of them has been passed over.
  claim every disk: List<u8> {
    if succeeds and storage.holds(disk) and result is some(free) {
      not is_damaged(free.number, ring, disk)
        or free.to_mark.size >= ring.capacity
        or free.number > max_number
    }
  }

  // A marker only ever replaces a damaged block.
  claim every disk: List<u8> {
    if succeeds and storage.holds(disk) and result is some(free) {
      every marker in free.to_mark {
        is_damaged(marker.number, ring, disk) and marker.number < free.number
      }
    }
  }

  var place = Place { number: start, to_mark: markers_before(ring, start), unreadable }
  loop {
    slot = read_alone(ring, (place.number - 1) % ring.capacity)
    if not must_pass(slot, place.number) { return place }

    // A row of damaged slots has no end if it goes all the way around, or past the last number.
    if slot is :damaged(_) and place.has_come_around(ring) {
      unmarked = ring.capacity - place.to_mark.size
      return if is_blind(ring, unmarked, is_all_lost: true) { none } else { place }
    }

    if slot is :damaged(_) and place.number > max_number { return place }
    place.pass(slot)
    if is_blind(ring, place.unreadable) { return none }
  }
}

// Whether the walk is back at a slot that it has a marker for.
fn Place.has_come_around(self, ring: Ring) -> Bool {
  @to_mark.first() is some(first) and @number - first.number >= ring.capacity
}

// The markers for any damage just before this number. A restart would find that at the end of the
// journal, and mark it, so that it costs no second number a lap later.
fn markers_before(ring: Ring, next: Int) -> List<Marker> {
  claim every disk: List<u8> {
    if succeeds and storage.holds(disk) {
      every marker in result {
        is_damaged(marker.number, ring, disk) and marker.number < next
      }
    }
  }

  var markers = List<Marker>()
  for number in reverse ring.replaced + 1..next {
    // If it goes all the way around, it costs the newer numbers, which may have been reported lost.
    if next - number > ring.capacity { return [] }
    slot = read_alone(ring, (number - 1) % ring.capacity)
    if slot is not :damaged(_) | :unreadable { break }
    if marker_for(number, slot) is some(marker) { markers.push(marker) }
  }

  markers.reversed()
}

spec fn is_damaged(number: Int, ring: Ring, disk: [u8]) -> Bool {
  on_page(ring, number, disk) is some(:damaged(_))
}

spec fn has_number(number: Int, ring: Ring, disk: [u8]) -> Bool {
  any slot in 0..ring.capacity {
    in_slot(ring, slot, disk) is some(found) and number_in(found) == number
  }
}
