import codec
import time

const ring = Ring { id: 7, capacity: 5 }
const header = Header { ring, interval: 600 }

fn sample(number: Number) -> Record {
  reading = Reading {
    time: Moment.from_seconds(1_799_213_400 + number),
    temperature: -12.5,
    humidity: none,
    pressure: 742.35,
    wind: 0,
  }

  Record { number, reading }
}

test "what's written reads back the same" (any_header: Header, record: Record, loss: Loss) {
  expect Header.decode(any_header.encode()) == any_header
  any_ring = any_header.ring
  slot = any_ring.slot_of(record.number)
  expect any_ring.decode_slot(slot, any_ring.encode_record(record)) == :whole(record)
  expect any_ring.decode_slot(slot, any_ring.encode_marker(record.number, loss))
    == :marker(record.number, loss)
  expect any_ring.decode_slot(slot, any_ring.encode_carried(record.number, loss))
    == :carried(record.number, loss)
  expect any_ring.decode_slot(slot, any_ring.encode_unused()) == :unused
}

// These bytes were worked out with Python's struct and zlib. Journals in the field depend on them.
test "the layout doesn't change" {
  block = ring.encode_record(sample(2))
  expect codec.hex(block[..64])
    == "485554524541443107000000000000000200000000000000808ab30360640600"
      + "1efbffffffffffff0000000000000080fb210100000000000000000000000000"
  expect block[64..4092].all(byte => byte == 0) and codec.hex(block[4092..]) == "d23bebc8"
  marker = ring.encode_marker(2, :misplaced)
  expect marker.starts_with("HUTTORN1") and marker.le64(16) == 2 and marker.le64(24) == 4
  expect header.encode().starts_with("HUTHEAD1") and header.encode().le32(4092) == 0xb6b4a307
  expect ring.encode_unused().starts_with("HUTFREE1")
    and ring.encode_unused().le32(4092) == 0x5efe3935
}

test "a write that's cut at any byte leaves the old record or a torn slot" {
  before = ring.encode_record(sample(2))
  after = ring.encode_record(sample(7))
  for cut in 0..block_size {
    for mixed in [after[..cut] + before[cut..], before[..cut + 1] + after[cut + 1..]] {
      expect ring.decode_slot(1, mixed)
        == if mixed == before {
          :whole(sample(2))
        } else if mixed == after {
          :whole(sample(7))
        } else {
          :damaged(:torn)
        }
    }
  }
}

test "a wiped or short block is torn" {
  expect ring.decode_slot(0, List.filled(block_size, each(u8(0), u8(0xff)))) == :damaged(:torn)
  expect ring.decode_slot(0, ring.encode_record(sample(1))[..4095]) == :damaged(:torn)
}

test "a block from another journal or another slot is misplaced" {
  other = each(Ring { ..ring, id: 8 }, Ring { ..ring, replaced: 3 })
  expect ring.decode_slot(0, other.encode_record(sample(1))) == :damaged(:misplaced)
  expect ring.decode_slot(0, other.encode_unused()) == :damaged(:misplaced)
  expect ring.decode_slot(0, ring.encode_record(sample(2))) == :damaged(:misplaced)
  expect ring.decode_slot(0, ring.encode_marker(2, :torn)) == :damaged(:misplaced)
  expect ring.decode_slot(0, ring.encode_carried(2, :torn)) == :damaged(:misplaced)
  expect ring.decode_slot(0, header.encode()) == :damaged(:misplaced)
}

test "a right checksum doesn't excuse an impossible field" {
  var fields = [record_tag, 7, 1, 0, 0, 0, 70_000, 0, 0]
  expect ring.decode_slot(0, seal(fields)) is :whole(_)
  fields[each(2..9)] = Int.max_value()
  expect ring.decode_slot(0, seal(fields)) == :damaged(:misplaced)
}

test "a record whose time can't be shown is misplaced" {
  micros = each(time.min_millis * 1000 - 1, (time.max_millis + 1) * 1000)
  expect ring.decode_slot(0, seal([record_tag, 7, 1, micros, 0, 0, 70_000, 0, 0]))
    == :damaged(:misplaced)
}

test "only a sound header is accepted" {
  expect Header.decode(ring.encode_record(sample(2))) is none
  expect Header.decode(seal([header_tag, 7, 0, 600, 0, 0, 0, 0, 0])) is none
  expect Header.decode(seal([header_tag, 7, 5, 0, 0, 0, 0, 0, 0])) is none
}

test "every block says what was replaced, and the header then has a tag that older programs refuse" {
  later = Ring { ..ring, replaced: 3 }
  expect Header { ring: later, interval: 600 }.encode().starts_with("HUTHEAD2")
  for block in [
    later.encode_unused(),
    later.encode_marker(4, :torn),
    later.encode_record(sample(4)),
  ] {
    expect block.le64(64) == 3 and claimed_ring(block, 5) == later
  }

  expect Header.decode(seal([later_header_tag, 7, 5, 600, 0, 0, 0, 0, each(-1, 0, 1 << 62)]))
    is none
}

test "a marker from before they had loss codes is a torn slot's" {
  expect ring.decode_slot(1, seal([marker_tag, 7, 2, 0, 0, 0, 0, 0, 0])) == :marker(2, :torn)
}

test "a carried loss keeps its code, and an unknown code is misplaced" {
  for index, loss in [Loss.torn, :stale, :unwritten, :misplaced, :unreadable] {
    block = ring.encode_carried(2, loss)
    expect block.starts_with("HUTLOST1") and block.le64(16) == 2 and block.le_i64(24) == index + 1
  }

  expect ring.decode_slot(0, seal([carried_tag, 7, 1, each(0, 6), 0, 0, 0, 0, 0]))
    == :damaged(:misplaced)
}
