// The bytes of a journal file: a header block, and then one block for each slot of the ring.
//
// A block is a row of 64-bit little-endian fields, then zeros, and last a CRC-32 of all the rest.
//
//   field   0        1           2         3         4 to 7                                 8
//   header  HUTHEAD1 journal id  capacity  interval                                         replaced
//   unused  HUTFREE1 journal id                                                             replaced
//   marker  HUTTORN1 journal id  number    loss code                                        replaced
//   carried HUTLOST1 journal id  number    loss code                                        replaced
//   record  HUTREAD1 journal id  number    time      temperature, humidity, pressure, wind  replaced
//
// The interval is in seconds, the time is in microseconds since 1970, and the measurements are in
// hundredths. Every block has field 8, so that it's still known if the header is damaged. Unless
// it's 0, the header's tag is HUTHEAD2, so that a program from before that field refuses to record.
//
// A misplaced block's marker is tagged HUTTORN1 too, and only its loss code differs. Markers were
// first written for torn blocks alone, and an older program would take a new tag for fresh damage.
must not panic

import crc
import ./readings { Reading, Time, Value, Temperature, Humidity, Pressure, Wind }

// The kernel writes whole pages, and a power cut can ruin all of the page that's being written. So
// a record has a page to itself, and saving one never puts its neighbors at risk.
pub const block_size = 4096
const checksum_at = block_size - 4

const header_tag = 0x3144_4145_4854_5548        // HUTHEAD1
const later_header_tag = 0x3244_4145_4854_5548  // HUTHEAD2
const unused_tag = 0x3145_4552_4654_5548        // HUTFREE1
const marker_tag = 0x314e_524f_5454_5548        // HUTTORN1
const carried_tag = 0x3154_534f_4c54_5548       // HUTLOST1
const record_tag = 0x3144_4145_5254_5548        // HUTREAD1
const not_measured = Int.min_value()

pub const max_number = 1 << 62

pub type Capacity = Int where 2 <= it <= 0xffff_ffff, "has to be from 2 to 4294967295"
pub type Seconds = Int where it >= 1
pub type Number = Int where 1 <= it <= max_number  // Records are numbered from 1, and never wrap.
pub type Count = Int where 0 <= it < max_number

pub data Ring {
  // It's random, so that blocks left on the disk by another journal can be told from ours.
  id: Int,
  capacity: Capacity,
  replaced: Count = 0,  // The numbers up to this had been replaced before the file was made.
}

// The interval is how often a reading is expected.
pub data Header { ring: Ring, interval: Seconds }

pub data Record { number: Number, reading: Reading }

// Why a number has no reading. Journals in the field depend on the codes.
pub table Loss | code: Int | explanation: Str {
  torn         | 1         | "torn by a cut write or damaged since"
  stale        | 2         | "stale (the slot still holds an older lap's record)"
  unwritten    | 3         | "never reached the disk"
  misplaced    | 4         | "overwritten by a block that belongs elsewhere"
  unreadable   | 5         | "the disk can't read it"
}

pub type Slot =
  | unused
  | whole(Record)
  // A recorder found this number's slot damaged, and left this in its place.
  | marker(Number, Loss)
  | carried(Number, Loss)  // This number had been lost, in this way, before a rebuild.
  | damaged(Damage)        // It can be read, but what it holds is no good.
  | unreadable             // The disk reported an error, so it may hold anything.

pub spec fn number_in(slot: Slot) -> Int {
  match slot {
    :whole(record) => record.number
    :marker(number, _) | :carried(number, _) => number
    :unused | :damaged(_) | :unreadable => 0
  }
}

pub type Damage =
  | torn       // Its checksum is wrong.
  | misplaced  // Its checksum is right, but it doesn't belong in this slot of this journal.

pub fn Damage.loss(self) -> Loss {
  match self {
    :torn => :torn
    :misplaced => :misplaced
  }
}

pub fn Ring.slot_of(self, number: Number) -> Size { (number - 1) % @capacity }

pub fn Ring.file_size(self) -> Size { (@capacity + 1) * block_size }

pub fn Ring.offset_of(self, slot: Size) -> Size {
  require slot < @capacity

  (slot + 1) * block_size
}

// Where the record with this number belongs. The claims on saving and on loading both go by this.
pub spec fn page_of(ring: Ring, number: Int) -> Int { 4096 * (1 + (number - 1) % ring.capacity) }

pub fn Header.encode(self) -> List<u8> {
  seal([@ring.tag(), @ring.id, @ring.capacity, @interval, 0, 0, 0, 0, @ring.replaced])
}

fn Ring.tag(self) -> Int {
  if @replaced == 0 { header_tag } else { later_header_tag }
}

// An unused slot has a mark of its own, so that a record that's wiped to zeros counts as damage.
pub fn Ring.encode_unused(self) -> List<u8> { seal([unused_tag, @id, 0, 0, 0, 0, 0, 0, @replaced]) }

pub fn Ring.encode_marker(self, number: Number, loss: Loss) -> List<u8> {
  seal([marker_tag, @id, number, loss.code, 0, 0, 0, 0, @replaced])
}

pub fn Ring.encode_carried(self, number: Number, loss: Loss) -> List<u8> {
  seal([carried_tag, @id, number, loss.code, 0, 0, 0, 0, @replaced])
}

pub fn Ring.encode_record(self, record: Record) -> List<u8> {
  reading = record.reading
  seal([
    record_tag,
    @id,
    record.number,
    reading.time.micros(),
    reading.temperature?.units else not_measured,
    reading.humidity?.units else not_measured,
    reading.pressure?.units else not_measured,
    reading.wind?.units else not_measured,
    @replaced,
  ])
}

pub fn Header.decode(block: [u8]) -> Header? {
  fields = try unseal(block)
  ring = Ring {
    id: fields[1],
    capacity: try Capacity.of(fields[2]),
    replaced: try Count.of(fields[8]),
  }

  if fields[0] != ring.tag() { return none }
  Header { ring, interval: try Seconds.of(fields[3]) }
}

// The ring of this size that a block says it's from, whether or not that's so.
pub fn claimed_ring(block: [u8], capacity: Capacity) -> Ring? {
  Ring { id: try block.le_i64(8), capacity, replaced: try Count.of(try block.le_i64(64)) }
}

pub fn Ring.decode_slot(self, slot: Size, block: [u8]) -> Slot {
  // A block only counts as a record if its checksum is right, it has this journal's id, and its
  // number belongs in this slot.
  claim if result is :whole(record) {
    block.size == 4096
      and block.le32(4092) == crc.crc32(0, block[..4092])
      and block.le_i64(8) == @id
      and block.le_i64(16) == record.number
      and (record.number - 1) % @capacity == slot
  }

  fields = unseal(block) else return :damaged(:torn)
  if fields[1] != @id or fields[8] != @replaced { return :damaged(:misplaced) }
  if fields[0] == unused_tag { return :unused }
  if Number.of(fields[2]) is some(number) and @slot_of(number) == slot {
    // Markers used to have no loss code, and were only for torn slots.
    if fields[0] == marker_tag and fields[3] == 0 { return :marker(number, :torn) }
    if Loss.all.first_where(loss => loss.code == fields[3]) is some(loss) {
      if fields[0] == marker_tag { return :marker(number, loss) }
      if fields[0] == carried_tag { return :carried(number, loss) }
    }
  }

  if fields[0] == record_tag
      and record_in(fields) is some(record)
      and @slot_of(record.number) == slot {
    return :whole(record)
  }

  :damaged(:misplaced)
}

pub proof fn record_reads_back(ring: Ring, record: Record) {
  claim ring.decode_slot(ring.slot_of(record.number), ring.encode_record(record)) == :whole(record)
}

pub proof fn header_reads_back(header: Header) { claim Header.decode(header.encode()) == header }

type Fields = [Int; 9]

fn record_in(fields: Fields) -> Record? {
  reading = Reading {
    time: try Time.of(try Moment.checked_from_micros(fields[3])),
    temperature: try measurement_in(fields[4], value => Temperature.of(value)),
    humidity: try measurement_in(fields[5], value => Humidity.of(value)),
    pressure: try measurement_in(fields[6], value => Pressure.of(value)),
    wind: try measurement_in(fields[7], value => Wind.of(value)),
  }

  Record { number: try Number.of(fields[2]), reading }
}

// Returns none for a value that's out of range, and some(none) for one that wasn't measured.
fn measurement_in<T: Plain>(field: Int, in_range: fn(Value) -> T?) -> T?? {
  if field == not_measured { return some(none) }
  some(some(try in_range(Value.units(field))))
}

fn seal(fields: Fields) -> List<u8> {
  claim result.size == block_size
  claim result.load_le32(checksum_at) == crc.crc32(0, result[..checksum_at])
  claim every index in 0..9 { result.load_le64(8 * index) == u64.wrap(fields[index]) }

  var block = List.filled(block_size, u8(0))
  for index, field in fields { block.store_le64(8 * index, u64.wrap(field)) }
  block.store_le32(checksum_at, crc.crc32(0, block[..checksum_at]))
  block
}

fn unseal(block: [u8]) -> Fields? {
  if block.size != block_size { return none }
  if block.load_le32(checksum_at) != crc.crc32(0, block[..checksum_at]) { return none }
  var fields = [0; 9]
  for index in 0..9 { fields[index] = Int.wrap(block.load_le64(8 * index)) }
  fields
}
