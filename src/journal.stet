// Lays out a new journal in Storage, and reads one back.
import ./layout { Header, Number, Slot, block_size }
import ./posix { SystemError }
import ./recovery { Recovery }
import ./storage { Storage, holds_contents }

const blocks_per_call = 64

pub type BadJournal = no_header | wrong_size(actual: Size, expected: Size)

pub BadJournal is Shown {
  fn text(self) -> Text {
    match self {
      :no_header => "it isn't a journal, or its header is damaged"
      :wrong_size(actual, expected) => "it has {actual} bytes, but should have {expected}"
    }
  }
}

pub data Contents { header: Header, recovery: Recovery, to_mark: List<Number> }

// Writes every block, so that the file has all of its space from the start.
pub fn format(header: Header) {
  storage.write_all(0, header.encode())
  unused = header.encode_unused().repeat(blocks_per_call)
  for slot in 0..header.capacity by blocks_per_call {
    count = min(blocks_per_call, header.capacity - slot)
    storage.write_all(header.offset_of(slot), unused[..count * block_size])
  }

  Storage.sync()
}

pub fn load() -> Contents {
  claim Storage.write never called

  // It reads only from the disk itself, and only while no record can be saved.
  claim before Storage.read(_, _) { Storage.drop_cache returned _ and holds_contents(:share) }
  claim before Storage.drop_cache() { holds_contents(:share) }

  // The lock keeps a recorder from moving on meanwhile, which would look like a torn or stale slot.
  Storage.lock(:contents, :share)

  // After a failed sync, the cache may show a record that the disk never got.
  Storage.drop_cache()
  header = read_header()
  slots = read_slots(header)
  Storage.lock(:contents, :release)
  Contents {
    header,
    recovery: recovery.recover(header, slots),
    to_mark: recovery.numbers_to_mark(header, slots),
  }
}

fn read_header() -> Header {
  size = Storage.size()
  if size < block_size { fail BadJournal.no_header }
  header = Header.decode(storage.read_exact(0, block_size)) else fail BadJournal.no_header
  if size != header.file_size() { fail BadJournal.wrong_size(size, header.file_size()) }
  header
}

fn read_slots(header: Header) -> List<Slot> {
  var slots = List<Slot>()
  for first in 0..header.capacity by blocks_per_call {
    count = min(blocks_per_call, header.capacity - first)

    // A power cut can leave a sector unreadable, and that mustn't hide the records around it.
    slots.append(
      read_run(header, first, count)
        else List.filled_by(count, index => read_alone(header, first + index))
    )
  }

  slots
}

fn read_alone(header: Header, slot: Size) -> Slot {
  if read_run(header, slot, 1) is some(run) { run[0] } else { :damaged(:unreadable) }
}

// Returns none if there's a bad sector among these slots.
fn read_run(header: Header, first: Size, count: Size) -> List<Slot>? {
  bytes = storage.read_exact(
    header.offset_of(first),
    count * block_size,
  ) catch SystemError { cause: :bad_sector, .. } {
    return none
  }

  List.filled_by(count, index => {
    header.decode_slot(first + index, bytes[index * block_size..(index + 1) * block_size])
  })
}
