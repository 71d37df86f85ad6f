// What tests can do to a slot of the journal that's in Storage.
import ./layout { Record, Ring, block_size }
import ./samples { reading_at }
import ./storage { Storage }

pub table Harm       | is_damage: Bool {
  wiped              | true
  scratched          | true
  from_next_slot     | true
  from_other_journal | true
  stale              | false
  unwritten          | false
  unreadable         | false
}

pub type DamagingHarm = Harm where it.is_damage

pub const damaging_harms: List<Harm> = Harm.all.filter(harm => harm.is_damage)

pub fn inflict(harm: Harm, ring: Ring, slot: Size) {
  at = ring.offset_of(slot)
  first_lap = ring.replaced + 1 + (slot - ring.replaced).floor_mod(ring.capacity)
  next_slots = Record { number: slot + 2, reading: reading_at(0) }
  match harm {
    :wiped => storage.write_all(at, List.filled(block_size, u8(0)))
    :scratched => storage.write_all(at + 100, "x")
    :from_next_slot => storage.write_all(at, ring.encode_record(next_slots))
    :from_other_journal => storage.write_all(at, Ring { ..ring, id: -1 }.encode_unused())
    :stale => storage.write_all(at, ring.encode_marker(first_lap, :torn))
    :unwritten => storage.write_all(at, ring.encode_unused())
    :unreadable => {}  // The block stays as it is, and the test has its disk fail the reads.
  }

  Storage.sync()
}
