// Lays out a new journal in Storage.
import ./layout { Header, Record, max_number }
import ./recovery { Entry }
import ./storage { Storage, blocks_per_call }

// Writes every block, so that the file has all of its space from the start. The entries are for the
// numbers that follow those that the ring has replaced.
pub fn format(header: Header, entries: [Entry] = []) {
  require entries.size <= header.ring.capacity, header.ring.replaced + entries.size <= max_number

  storage.write_all(0, header.encode())
  ring = header.ring
  unused = ring.encode_unused()
  var blocks = List<u8>()
  for first in 0..ring.capacity by blocks_per_call {
    blocks.clear()
    for slot in first..min(first + blocks_per_call, ring.capacity) {
      index = (slot - ring.replaced).floor_mod(ring.capacity)
      number = ring.replaced + 1 + index
      match entries.get(index) {
        some(:kept(reading)) => blocks.extend(ring.encode_record(Record { number, reading }))
        some(:lost(loss)) => blocks.extend(ring.encode_carried(number, loss))
        none => blocks.extend(unused)
      }
    }

    storage.write_all(ring.offset_of(first), blocks)
  }

  Storage.sync()
}
