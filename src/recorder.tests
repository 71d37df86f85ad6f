import ./fake_disk { FakeDisk, Fate }
import ./formatting
import ./harms { DamagingHarm, damaging_harms, inflict }
import ./posix { SystemError }
import ./samples { reading_at }

with Storage = FakeDisk {}

fn new_journal(capacity: Int) -> Recorder {
  formatting.format(Header { ring: Ring { id: 1, capacity }, interval: 600 })
  Recorder.start().0
}

fn fail_after_next_write() { Storage.fail_after(1, counting_from: "pwrite") }

// This many calls get through, counting from the next one on a lock.
fn fail_after_lock(calls: Int) { Storage.fail_after(calls, counting_from: "fcntl") }

test "saved readings survive a power cut, and the ring keeps the newest" {
  var recorder = new_journal(3)
  for minute in 1..=5 { expect recorder.save(reading_at(minute)).number == minute }
  Storage.cut_power(:scrambled)
  expect Recorder.start().1 == Recovery {
    first: 3,
    entries: [:kept(reading_at(3)), :kept(reading_at(4)), :kept(reading_at(5))],
  }
}

test "after a failed sync, nothing more is saved until a restart" {
  var recorder = new_journal(3)
  Storage.loses_next_sync = true
  expect recorder.save(reading_at(1)) fails SystemError { call: "fdatasync", .. }
  expect recorder.save(reading_at(2)) fails CannotRecord.failed_before
  recorder = Recorder.start().0
  expect recorder.save(reading_at(3)).number == 1
}

test "a reading isn't called saved if the journal goes just before or during its write" {
  var recorder = new_journal(3)
  if each(false, true) { Storage.has_name.answer_next(true) }
  Storage.has_name.answer_next(false)
  expect recorder.save(reading_at(1)) fails CannotWrite.displaced
}

test "a recorder doesn't write to a file that lost its name before it was locked" {
  _ = new_journal(3)
  storage.write_all(4096, "x")  // A recorder would put a marker here.
  before = copy Storage.cache
  Storage.has_name.answer_next(false)
  expect Recorder.start() fails CannotWrite.in_use
  expect Storage.cache == before
}

test "a recorder won't guess where to resume in a ring that it can't read" {
  _ = new_journal(2)
  Storage.bad_pages = [1, 2]
  expect Recorder.start() fails CannotRecord.blind
}

test "another journal's header is named before slots that can't be read" {
  _ = new_journal(3)
  storage.write_all(0, Header { ring: Ring { id: 2, capacity: 3 }, interval: 600 }.encode())
  Storage.bad_pages = [1]
  expect Recorder.start() fails CannotRecord.mostly_misplaced
}

test "a recorder passes over up to a hundredth of a large ring that it can't read" {
  var recorder = new_journal(300)
  _ = recorder.save(reading_at(1))
  Storage.bad_pages = [2, 3, 4, 5]
  expect Recorder.start() fails CannotRecord.blind
  Storage.bad_pages = [2, 3, 4]
  expect Recorder.start().1.next() == 5
}

test "saved readings that can't be read for a while aren't overwritten" {
  var recorder = new_journal(4)
  for minute in 1..=3 { _ = recorder.save(reading_at(minute)) }
  Storage.bad_pages = [2, 3]
  recorder = Recorder.start().0
  _ = recorder.save(reading_at(4))
  Storage.bad_pages = []
  expect Recorder.start().1.entries
    == List.filled_by(4, index => recovery.Entry.kept(reading_at(index + 1)))
}

test "a read outage at startup doesn't cost the readings that it hid" {
  var recorder = new_journal(10)
  for minute in 1..=13 { _ = recorder.save(reading_at(minute)) }
  Storage.bad_pages = List.filled_by(8, index => index + 3)  // all but #11 and #12
  {
    recorder = Recorder.start().0
    _ = recorder.save(reading_at(14))
  } catch CannotRecord(_) {}

  Storage.bad_pages = []
  entries = journal.load().recovery.entries
  for minute in 5..=13 { expect entries.has(:kept(reading_at(minute))) }
}

test "a saved reading that's hidden beyond a slot that was passed over isn't overwritten" {
  var recorder = new_journal(8)
  Storage.bad_pages = [1]
  recorder = Recorder.start().0
  expect recorder.save(reading_at(1)).number == 2
  Storage.bad_pages = [2]
  recorder = Recorder.start().0
  Storage.bad_pages = []
  for minute in 2..=3 { _ = recorder.save(reading_at(minute)) }
  entries = journal.load().recovery.entries
  for minute in 1..=3 { expect entries.has(:kept(reading_at(minute))) }
}

test "a saved reading whose slot still can't be read is passed over, with its number" {
  var recorder = new_journal(8)
  Storage.bad_pages = [1]
  recorder = Recorder.start().0
  expect recorder.save(reading_at(1)).number == 2
  Storage.bad_pages = [2]
  recorder = Recorder.start().0
  expect recorder.save(reading_at(2)).number == 1
  expect recorder.save(reading_at(3)).number == 3
  Storage.bad_pages = []
  expect journal.load().recovery.entries
    == [:kept(reading_at(2)), :kept(reading_at(1)), :kept(reading_at(3))]
}

test "a slot that can never be read is a gap in every lap, and is never written" {
  var recorder = new_journal(3)
  before = copy Storage.durable[2 * 4096..3 * 4096]
  Storage.bad_pages = [2]
  restarts = each(false, true)
  for number in [1, 3, 4, 6, 7, 9] {
    if restarts { recorder = Recorder.start().0 }
    expect recorder.save(reading_at(number)).number == number
  }

  expect journal.load().recovery.entries
    == [:kept(reading_at(7)), :lost(:unreadable), :kept(reading_at(9))]
  expect Storage.durable[2 * 4096..3 * 4096] == before
}

test "a save passes as many slots in a row as a start would, counting those that the start did" {
  (capacity, limit) = each((2, 1), (3, 2), (8, 2), (300, 3))
  _ = new_journal(capacity)
  Storage.bad_pages = List.filled_by(each(0..=limit), index => index + 1)
  var recorder = Recorder.start().0
  in_a_row = each(limit, limit + 1)
  Storage.bad_pages = List.filled_by(in_a_row, index => index + 1)
  if in_a_row == limit {
    expect recorder.save(reading_at(1)).number == limit + 1
  } else {
    before = copy Storage.cache
    expect recorder.save(reading_at(1)) fails CannotRecord.blind
    expect Storage.cache == before
  }
}

test "a whole reading ends a row of slots that can't be read, even one that was hidden" {
  var recorder = new_journal(8)
  Storage.bad_pages = [1, 2, 4, 5]
  recorder = Recorder.start().0
  expect recorder.save(reading_at(1)).number == 3
  expect recorder.save(reading_at(2)).number == 6
  Storage.bad_pages = [3, 6]
  recorder = Recorder.start().0
  Storage.bad_pages = [1, 2, 4, 5]
  expect recorder.save(reading_at(3)).number == 7
}

test "a torn write isn't reported again as a new loss, a lap later" {
  var recorder = new_journal(2)
  fail_after_next_write()
  expect recorder.save(reading_at(1)) fails SystemError { call: "fdatasync", .. }
  Storage.cut_power(:cut_at(100))
  recorder = Recorder.start().0
  _ = recorder.save(reading_at(2))
  expect Recorder.start().1 == Recovery { first: 1, entries: [:lost(:torn), :kept(reading_at(2))] }
}

fn with_carried_losses(capacity: Int, count: Int) {
  ring = Ring { id: 1, capacity }
  formatting.format(Header { ring, interval: 600 })
  for number in 1..=count {
    storage.write_all(4096 * number, ring.encode_carried(number, :unreadable))
  }
}

test "carried losses never stop a recorder, and their slots are used again" {
  count = each(5, 8)
  with_carried_losses(8, count)
  var recorder = Recorder.start().0
  for number in count + 1..=count + 8 { expect recorder.save(reading_at(number)).number == number }
  expect journal.load().recovery.entries.all(entry => entry is :kept(_))
}

test "after carried losses, a recorder passes as many slots that can't be read as it ever does" {
  with_carried_losses(8, 8)
  Storage.bad_pages = [1, 2, 3]
  expect Recorder.start() fails CannotRecord.blind
  Storage.bad_pages = [1, 2]
  var recorder = Recorder.start().0
  expect recorder.save(reading_at(1)).number == 11
}

test "a save moves past a carried loss that couldn't be read at startup" {
  with_carried_losses(8, 0)
  storage.write_all(2 * 4096, Ring { id: 1, capacity: 8 }.encode_carried(2, :torn))
  Storage.bad_pages = [2]
  var recorder = Recorder.start().0
  Storage.bad_pages = []
  for number in [1, 3] { expect recorder.save(reading_at(number)).number == number }
}

const short_transfer = 1500
const most_calls = 13

test "the steps below can fail at any call of a save, or of a start that marks a slot" {
  var recorder = new_journal(3)
  Storage.max_transfer = short_transfer
  fail_after_lock(most_calls)
  expect recorder.save(reading_at(1)) succeeds

  Storage.stop_failing()
  Storage.max_transfer = 1 << 30
  inflict(:wiped, recorder.header.ring, 1)
  fail_after_lock(most_calls)
  expect Recorder.start() succeeds
}

type Calls = Int where 0 <= it <= most_calls
type Slots = Int where 2 <= it <= 5

type Step =
  | save
  | power_cut(Calls, Fate)  // The power fails after this many of a save's calls, from its lock on.
  | two_cuts(Calls, Fate)   // It fails again as the recorder starts up.
  | kill(Calls)             // The recorder dies, but the cache lives on.
  | failed_sync

type Steps = List<Step> where it.size <= 24

test "whatever fails, what was called saved is kept for a lap, and nothing else is made up" (
  capacity: Slots,
  steps: Steps,
  has_short_writes: Bool,
) {
  var recorder = new_journal(capacity), saved = List<Record>()

  // Each reading is unique, and this has the number that it was written with.
  var tried = List<(Int, Reading)>()
  for minute, step in steps {
    if has_short_writes { Storage.max_transfer = short_transfer }
    match step {
      :save => {}
      :power_cut(calls, _) | :kill(calls) => fail_after_lock(calls)
      :two_cuts(_, _) => fail_after_next_write()
      :failed_sync => Storage.loses_next_sync = true
    }

    tried.push((recorder.next, reading_at(minute)))
    outcome = some(recorder.save(reading_at(minute))) catch _ { none }
    if step is :save { expect outcome is not none }
    if step is :failed_sync { expect outcome is none }
    if outcome is some(record) {
      expect saved.all(earlier => earlier.number < record.number)
      saved.push(record)
    }

    Storage.stop_failing()
    if step is :power_cut(_, fate) { Storage.cut_power(fate) }
    if step is :two_cuts(calls, fate) {
      Storage.cut_power(fate)
      Storage.max_transfer = 1 << 30
      fail_after_lock(calls)
      _ = some(Recorder.start()) catch _ { none }
      Storage.cut_power(fate)
    }

    if step is not :save { recorder = Recorder.start().0 }

    found = journal.load().recovery
    expect found.next() <= minute + 2  // Each try moves the ring on by at most one slot.
    for record in saved {
      if record.number + capacity >= found.next() {
        expect found.entries.get(record.number - found.first) == some(:kept(record.reading))
      }
    }

    for index, entry in found.entries {
      if entry is :kept(reading) { expect tried.has((found.first + index, reading)) }
    }

    expect Storage.durable.size == 4096 * (capacity + 1)
  }
}

const ring_size = 12

type Index = Int where 0 <= it < ring_size
type Count = Int where 0 <= it <= ring_size

// `size` slots in a row can't be read as a recorder starts. It's then offered `saves` readings.
data Outage { first: Index, size: Count, saves: Count }

fn record_through(outage: Outage, edit saved: List<Record>) {
  Storage.bad_pages = List.filled_by(outage.size, index => 1 + (outage.first + index) % ring_size)
  started = some(Recorder.start()) catch CannotRecord(_) { none }
  Storage.bad_pages = []
  if outage.size <= 2 { expect started is not none }
  var recorder = (started else return).0
  for _ in 0..outage.saves { saved.push(recorder.save(reading_at(saved.size))) }
}

fn new_ring(has_come_around: Bool, count: Count) -> List<Record> {
  var recorder = new_journal(ring_size), saved = List<Record>()
  for minute in 0..count + if has_come_around { ring_size } else { 0 } {
    saved.push(recorder.save(reading_at(minute)))
  }

  saved
}

// These count a lap in readings, since the recorder chooses the numbers.
test "however much can't be read at a start, it costs no more than the two oldest readings" (
  has_come_around: Bool,
  earlier: Count,
  outage: Outage,
) {
  var saved = new_ring(has_come_around, earlier)
  record_through(outage, edit saved)
  entries = journal.load().recovery.entries
  for record in saved.last_items(ring_size - 2) { expect entries.has(:kept(record.reading)) }
}

type Few = Int where 0 <= it <= 3

// The first outage is where writing resumes. The second is anywhere, but most often just beyond it.
test "a second outage costs no more than two more readings, and no number is given twice" (
  has_come_around: Bool,
  earlier: Count,
  size: Few,
  saves: Count,
  is_near: Bool,
  second: Outage,
) {
  var saved = new_ring(has_come_around, earlier)
  record_through(Outage { first: earlier % ring_size, size, saves }, edit saved)
  first = if is_near { (earlier + size) % ring_size } else { second.first }
  record_through(Outage { ..second, first }, edit saved)
  expect Set.of(saved.map(record => record.number)).size == saved.size
  expect journal.load().recovery.entries.count(entry => entry is :kept(_))
    >= min(saved.size, ring_size - 4)
}

type Page = Int where 1 <= it <= 5
type Pages = List<Page> where it.size <= 3

// The slots that matter most are the next one, and those that the last spell saved to.
type Unreadable = next | latest | anywhere(Pages)

// While these slots can't be read, a recorder is offered one reading, and `more`.
data Spell { unreadable: Unreadable, carries_on: Bool, more: Few }

type Spells = List<Spell> where 4 <= it.size <= 12

// This looks at the disk itself, since a recovery only knows what it can read.
test "whichever reads fail, a saved reading is only written over by one that's a lap newer" (
  capacity: Slots,
  spells: Spells,
) {
  var running = some(new_journal(capacity)), saved = List<Record>()
  var latest = List<Int>()
  ring = journal.load().ring
  for spell in spells {
    Storage.bad_pages = match spell.unreadable {
      :next => [1 + (saved.last()?.number else 0) % capacity]
      :latest => latest
      :anywhere(pages) => pages.map(page => Int(page))
    }

    latest = []
    if not spell.carries_on or running is none {
      running = some(Recorder.start().0) catch CannotRecord(_) { none }
    }

    for _ in 0..=spell.more {
      edit recorder = running else break
      record = recorder.save(reading_at(saved.size)) catch CannotRecord(_) {
        running = none
        break
      }

      saved.push(record)
      latest.push(1 + ring.slot_of(record.number))
    }

    for record in saved {
      slot = ring.slot_of(record.number)
      found = ring.decode_slot(slot, Storage.durable[4096 * (slot + 1)..4096 * (slot + 2)])
      expect found is :whole(held) and (held == record or held.number >= record.number + capacity)
    }
  }
}

// What befalls each slot of a ring.
type Harms = List<DamagingHarm?> where 2 <= it.size <= 6

test "two laps heal any damage, unless most blocks belong elsewhere and nothing is changed" (
  harms: Harms,
  earlier: Count,
) {
  capacity = harms.size
  var recorder = new_journal(capacity)
  for minute in 0..earlier { _ = recorder.save(reading_at(minute)) }
  for slot, harm in harms {
    if harm is some(kind) { inflict(kind, recorder.header.ring, slot) }
  }

  if 2 * harms.count(harm => harm is some(:from_next_slot | :from_other_journal)) > capacity {
    before = copy Storage.cache
    expect Recorder.start() fails CannotRecord.mostly_misplaced
    expect Storage.cache == before
    return
  }

  for minute in 0..2 * capacity {
    reported = journal.load().recovery
    recorder = Recorder.start().0
    expect journal.load().recovery == reported  // Each loss keeps its number and its cause.
    _ = recorder.save(reading_at(minute))
  }

  expect journal.load().recovery.entries
    == List.filled_by(capacity, index => recovery.Entry.kept(reading_at(capacity + index)))
}

test "a running recorder doesn't give a reading a number that's been reported as lost" {
  var recorder = new_journal(10)
  inflict(each(damaging_harms), recorder.header.ring, 2)
  recorder = Recorder.start().0
  for minute in 1..=2 { _ = recorder.save(reading_at(minute)) }
  lost = journal.load().recovery.lost_runs()
  expect lost is [recovery.LostRun { first: 3, last: 3, .. }]
  for number in 4..=13 {
    expect journal.load().recovery.lost_runs() == lost
    expect recorder.save(reading_at(number)).number == number
  }
}

test "a running recorder passes over damage in a full ring too" {
  var recorder = new_journal(10)
  for minute in 1..=12 { _ = recorder.save(reading_at(minute)) }
  for slot in 2..5 { inflict(:wiped, recorder.header.ring, slot) }
  for number in 16..=26 { expect recorder.save(reading_at(number)).number == number }
}

test "a running recorder whose newest reading is damaged loses only that number" {
  var recorder = new_journal(3)
  for minute in 1..=4 { _ = recorder.save(reading_at(minute)) }
  inflict(each(damaging_harms), recorder.header.ring, 0)
  for number in 5..=8 { expect recorder.save(reading_at(number)).number == number }
}

test "torn slots don't end a row that can't be read, and a save that stops there marks none" {
  var recorder = new_journal(each(3, 8))
  inflict(:wiped, recorder.header.ring, 1)
  Storage.bad_pages = [1, 3, 4]
  before = copy Storage.cache
  expect recorder.save(reading_at(1)) fails CannotRecord.blind
  expect Recorder.start() fails CannotRecord.blind
  expect Storage.cache == before
}

test "wherever the power fails as a save passes a torn slot, that number stays lost" {
  fate = each(Fate.dropped, Fate.landed, Fate.cut_at(100))
  var calls = 0
  loop {
    var recorder = new_journal(5)
    _ = recorder.save(reading_at(1))
    inflict(:wiped, recorder.header.ring, 1)
    Storage.calls_left = calls
    outcome = some(recorder.save(reading_at(2))) catch SystemError(_) { none }
    if outcome is some(record) { expect record.number == 3 and Storage.calls_left == 0 }
    Storage.cut_power(fate)
    expect Recorder.start().1.entries[..2] == [:kept(reading_at(1)), :lost(:torn)]
    if outcome is not none { break }
    calls += 1
  }
}

// These slots are harmed, and then one reading is saved.
type Turn = List<(Index, DamagingHarm)> where it.size <= 2
type Turns = List<Turn> where it.size <= 8

// Returns what's recovered after each save, with two laps of quiet turns at the end. With restarts,
// it stops at a refusal, or once no block is left to say which lap the ring has reached.
fn history_of(capacity: Slots, turns: Turns, restarts: Bool) -> List<Recovery> {
  Storage.cache = []
  Storage.durable = []
  var recorder = new_journal(capacity), history = List<Recovery>(), newest = 0
  for minute, turn in turns + List.filled(2 * capacity, []) {
    for (slot, harm) in turn { inflict(harm, recorder.header.ring, slot % capacity) }
    reported = journal.load()
    is_lap_unknown = reported.slots.all(slot => slot is :damaged(_)) and newest > capacity
    if restarts {
      if is_lap_unknown { break }
      recorder = Recorder.start().0 catch CannotRecord(:mostly_misplaced) { break }
    }

    number = recorder.save(reading_at(minute)).number
    expect number == if is_lap_unknown { newest + capacity + 1 } else { reported.recovery.next() }
    newest = number
    found = journal.load().recovery
    expect found.entries.get(number - found.first) == some(:kept(reading_at(minute)))
    history.push(found)
  }

  history
}

test "damage costs the same numbers, whether a recorder keeps running or starts for each reading" (
  capacity: Slots,
  turns: Turns,
) {
  restarted = history_of(capacity, turns, restarts: true)
  expect history_of(capacity, turns, restarts: false)[..restarted.size] == restarted
}
