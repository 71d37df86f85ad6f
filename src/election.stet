// Works out which journal a file holds when its header can't say, by a vote among its slots.
import ./layout { Capacity, Ring, block_size }
import ./posix { SystemError }
import ./reader { in_slot }
import ./storage

// The ring that more than half of the slots belong to, in a file of this size.
pub fn elect_ring(size: Size) -> Ring? {
  claim if succeeds and result is some(ring) { size == 4096 * (ring.capacity + 1) }
  claim every disk: List<u8> {
    if succeeds and result is some(ring) and storage.holds(disk) { has_majority(ring, disk) }
  }

  if size % block_size != 0 { return none }
  capacity = try Capacity.of(size / block_size - 1)
  var votes = Map<Ring, Int>()
  for slot in 0..capacity {
    invariant every disk: List<u8>, ring: Ring {
      if storage.holds(disk) { (votes.get(ring) else 0) <= members_among(slot, ring, disk) }
    }

    block = storage.read_exact(
      (slot + 1) * block_size,
      block_size,
    ) catch SystemError { cause: :bad_sector, .. } {
      continue
    }

    ring = layout.claimed_ring(block, capacity) else continue
    if ring.decode_slot(slot, block) is :damaged(_) { continue }
    votes.increment(ring)
    if votes[ring] > capacity / 2 { return ring }
  }

  none
}

pub spec fn has_majority(ring: Ring, disk: [u8]) -> Bool {
  2 * members_among(ring.capacity, ring, disk) > ring.capacity
}

// How many of the first `count` slots hold a sound block of this ring, in its right place.
spec fn members_among(count: Int, ring: Ring, disk: [u8]) -> Int {
  claim result >= 0
  claim every fewer in 0..count { members_among(fewer, ring, disk) <= result }

  if count <= 0 { return 0 }
  is_member =
    in_slot(ring, count - 1, disk) is some(:unused | :whole(_) | :marker(_, _) | :carried(_, _))
  members_among(count - 1, ring, disk) + if is_member { 1 } else { 0 }
}
