// Reads a ring's slots from Storage. A bad sector costs only the slot that it's in.
import ./layout { Ring, Slot, block_size }
import ./posix { SystemError }
import ./storage { blocks_per_call }

pub fn read_slots(ring: Ring) -> List<Slot> {
  claim if succeeds { result.size == ring.capacity }
  claim every disk: List<u8> {
    if succeeds and storage.holds(disk) {
      every slot, found in result { is_from_disk(found, ring, slot, disk) }
    }
  }

  var slots = List<Slot>()
  for first in 0..ring.capacity by blocks_per_call {
    invariant slots.size == min(first, ring.capacity)

    count = min(blocks_per_call, ring.capacity - first)

    // A power cut can leave a sector unreadable, and that mustn't hide the records around it.
    slots.append(
      read_run(ring, first, count)
        else List.filled_by(count, index => read_alone(ring, first + index))
    )
  }

  slots
}

pub fn read_alone(ring: Ring, slot: Size) -> Slot {
  claim every disk: List<u8> {
    if succeeds and storage.holds(disk) { is_from_disk(result, ring, slot, disk) }
  }

  if read_run(ring, slot, 1) is some(run) { run[0] } else { :unreadable }
}

// Returns none if there's a bad sector among these slots.
fn read_run(ring: Ring, first: Size, count: Size) -> List<Slot>? {
  require first + count <= ring.capacity

  claim if succeeds and result is none { storage.is_unreadable(4096 * (first + 1), 4096 * count) }
  claim if succeeds and result is some(run) { run.size == count }
  claim every disk: List<u8> {
    if succeeds and result is some(run) and storage.holds(disk) {
      every index, found in run { in_slot(ring, first + index, disk) == found }
    }
  }

  bytes = storage.read_exact(
    ring.offset_of(first),
    count * block_size,
  ) catch SystemError { cause: :bad_sector, .. } {
    return none
  }

  List.filled_by(count, index => {
    ring.decode_slot(first + index, bytes[index * block_size..(index + 1) * block_size])
  })
}

// The slot is what its own page of the disk decodes to, unless a read of that page alone failed.
pub spec fn is_from_disk(found: Slot, ring: Ring, slot: Size, disk: [u8]) -> Bool {
  (found == :unreadable and storage.is_unreadable(4096 * (slot + 1), 4096))
    or in_slot(ring, slot, disk) == found
}

pub spec fn in_slot(ring: Ring, slot: Int, disk: [u8]) -> Slot? {
  if slot < 0 or slot >= ring.capacity or disk.size < 4096 * (slot + 2) { return none }
  ring.decode_slot(slot, disk[4096 * (slot + 1)..4096 * (slot + 2)])
}

pub spec fn on_page(ring: Ring, number: Int, disk: [u8]) -> Slot? {
  in_slot(ring, (number - 1) % ring.capacity, disk)
}
