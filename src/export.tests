import ./layout { Loss }
import ./recovery { Entry }
import ./samples { midnight, reading_at }

fn at(minute: Int) -> Moment { midnight + 1m * minute }

fn kept(minute: Int) -> Entry { :kept(reading_at(minute)) }

// The rows for a hut that expects a reading every ten minutes.
fn rows_of(found: Recovery, stretch: Stretch, now: Moment, fetched: Int? = none) -> List<Row> {
  rows(found, Request { stretch, interval: 10m, now, fetched })
}

// Each row as its number or its note.
fn outline(
  entries: List<Entry>,
  from: Int? = none,
  to: Int? = none,
  first: Int = 1,
  now: Int = 0,
  fetched: Int? = none,
) -> List<Text> {
  stretch = Stretch { from: from.map(minute => at(minute)), to: to.map(minute => at(minute)) }
  rows_of(Recovery { first, entries }, stretch, at(now), fetched).map(row => {
    if row is :reading(each) {
      "{each.number}"
    } else {
      row.csv().trim().replace("GAP,,,,,,,", "").replace("2027-01-06T", "")
    }
  })
}

test "a reading's row has each measurement in its column" {
  expect Row.reading(Numbered { number: 7, reading: reading_at(10) }).csv()
    == "reading,7,2027-01-06T00:10:00Z,-4.50,80.00,,3.00,\n"
}

test "a note never spills into another column" {
  expect Row.lost(LostRun { first: 1, last: 2, loss: each(Loss.all) }).csv().count(",") == 7
}

test "a stretch includes its start, but not its end" {
  expect outline([kept(0), kept(10), kept(20), kept(30)], from: 10, to: 30) == ["2", "3"]
}

test "a late reading isn't a gap, but a missed one is" {
  expect outline([kept(0), kept(15), kept(31)])
    == ["1", "2", "no readings between 00:15:00Z and 00:31:00Z", "3"]
}

test "a stretch inside an outage shows the outage" {
  expect outline([kept(0), kept(300)], from: 60, to: 120)
    == ["no readings between 00:00:00Z and 05:00:00Z"]
}

test "a lost record is shown in its place, and only in stretches that it may belong to" {
  entries: List<Entry> = [kept(0), kept(10), :lost(:unreadable), kept(20), kept(30)]
  expect outline(entries) == ["1", "2", "lost #3: the disk can't read it", "4", "5"]
  expect outline(entries, to: 10) == ["1"]
  expect outline(entries, from: 21) == ["5"]
}

test "a stretch that reaches past either end says so" {
  expect outline([kept(60)], from: 0, to: 120)
    == ["no readings before 01:00:00Z", "1", "no readings after 01:00:00Z"]
  expect outline([kept(60)], to: 30, first: 9)
    == ["no readings before 01:00:00Z (the ring has replaced older records)"]
  expect outline([kept(60)], from: 61) == ["no readings after 01:00:00Z"]
  expect outline([kept(60)], now: 76) == ["1", "no readings after 01:00:00Z"]
  expect outline([]) == ["the journal has no whole readings"]
}

test "readings from a clock that jumped are put in time order" {
  expect outline([kept(20), kept(10), kept(20), kept(0)]) == ["4", "2", "1", "3"]
  expect outline([kept(20), :lost(:unreadable), kept(10), kept(0)], to: 5)
    == ["4", "lost #2: the disk can't read it"]
}

test "a fetch has a reading that came late, and makes no gap of those that it leaves out" {
  expect outline([kept(0), kept(10), kept(20), kept(30), kept(40), kept(5)], fetched: 4)
    == ["6", "5"]
}

test "a fetch names only the lost numbers that are new" {
  entries: List<Entry> = [kept(0), :lost(:unreadable), :lost(:unreadable), kept(10)]
  expect outline(entries, fetched: 1) == ["lost #2 to #3: the disk can't read it", "4"]
  expect outline(entries, fetched: 2) == ["lost #3: the disk can't read it", "4"]
  expect outline(entries, fetched: 3) == ["4"]
}

test "a fetch shows a wait if the reading on either side of it is new" {
  wait = "no readings between 00:00:00Z and 01:00:00Z"
  expect outline([kept(0), kept(60)], fetched: 1) == [wait, "2"]
  expect outline([kept(60), kept(0)], fetched: 1) == ["2", wait]
  expect outline([kept(0), kept(60), kept(70)], fetched: 2) == ["3"]
}

test "a reading that's sent twice doesn't bring back an old wait" {
  expect outline([kept(0), kept(60), kept(each(0, 60))], fetched: 2) == ["3"]
}

test "a fetch with nothing new still says that the hut has gone quiet" {
  expect outline([kept(0)], now: 15, fetched: 1).is_empty()
  expect outline([kept(0)], now: 16, fetched: 1) == ["no readings after 00:00:00Z"]
}

test "a reading dated in the future doesn't hide from a fetch that the hut has gone quiet" {
  entries = [kept(0), kept(900), kept(20)]
  wait = "no readings between 00:20:00Z and 15:00:00Z"
  for now in [36, 899] { expect outline(entries, now: now, fetched: 3) == [wait] }
  for now in [35, 900] { expect outline(entries, now: now, fetched: 3).is_empty() }
  expect outline(entries, to: 21, now: 36, fetched: 3) == [wait]
  expect outline(entries, to: 20, now: 36, fetched: 3).is_empty()
}

test "a fetch says so if the ring has replaced the number that it names, or a higher one" {
  entries = [kept(60), kept(70)]
  replaced = "no readings before 01:00:00Z (the ring has replaced older records)"
  expect outline(entries, first: 9, fetched: each(0, 1, 7, 8)) == [replaced, "9", "10"]
  expect outline(entries, from: 0, first: 9, fetched: 7) == [replaced, "9", "10"]
  expect outline(entries, from: 60, first: 9, fetched: each(0, 7, 8)) == ["9", "10"]
  expect outline(entries, first: 9, fetched: 9) == ["10"]
  expect outline(entries, first: 9) == ["9", "10"]
  expect outline(entries, fetched: 0) == ["1", "2"]
}

type Minute = Int where 0 <= it <= 90

// Each record has a time, and one that's marked is lost.
test "a stretch has just its readings, and nothing is missing from it without a gap" (
  records: List<(Minute, Bool)>,
  from: Minute,
  length: Minute,
) {
  to = from + length + 1
  entries =
    records.map(((minute, is_lost)) => if is_lost { Entry.lost(:torn) } else { kept(minute) })
  shown = rows_of(Recovery { first: 1, entries }, Stretch { from: at(from), to: at(to) }, at(0))

  var expected = List<Row>(), quiet_minutes = 0
  for minute in from..to {
    quiet_minutes += 1
    for index, record in records {
      if record != (minute, false) { continue }
      expected.push(:reading(Numbered { number: index + 1, reading: reading_at(minute) }))
      quiet_minutes = 0
    }

    if quiet_minutes > 15 {
      expect shown.any(row => match row {
        :silence(since, until) => since < at(minute) < until
        :nothing_before(first, _) => at(minute) < first
        :nothing_after(last) => last < at(minute)
        :nothing_at_all => true
        :reading(_) | :lost(_) => false
      })
    }
  }

  expect shown.filter(row => row is :reading(_)) == expected

  // With a steady clock, each record that was lost from the stretch is named.
  steady = records.sorted()
  in_order =
    steady.map(((minute, is_lost)) => if is_lost { Entry.lost(:torn) } else { kept(minute) })
  named =
    rows_of(Recovery { first: 1, entries: in_order }, Stretch { from: at(from), to: at(to) }, at(0))
  for index, (minute, is_lost) in steady {
    if is_lost and from <= minute < to {
      expect named.any(row => row is :lost(run) and run.first <= index + 1 <= run.last)
    }
  }
}

type Few = Int where 0 <= it <= 12

// The times are ten minutes apart or more, so that ties and long waits are both common.
fn entries_of(records: [(Few, Bool)]) -> List<Entry> {
  records.map(((step, is_lost)) => if is_lost { Entry.lost(:torn) } else { kept(10 * step) })
}

test "a fetch is the plain export, less the old news" (
  records: List<(Few, Bool)>,
  replaced: Few,
  count: Few,
  from: Minute?,
  length: Minute?,
) {
  found = Recovery { first: replaced + 1, entries: entries_of(records) }
  fetched = replaced + min(count, records.size)
  stretch = Stretch {
    from: from.map(minute => at(minute)),
    to: length.map(minutes => at((from else 0) + minutes + 1)),
  }

  old_times = records.first_items(count).filter_map(((step, is_lost)) => {
    if is_lost { none } else { at(10 * step) }
  })

  var expected = List<Row>()
  for row in rows_of(found, stretch, at(100)) {
    match row {
      :reading(shown) if shown.number <= fetched => {}
      :silence(since, until) if since + 15m < at(100) < until => expected.push(row)
      :silence(since, until) if old_times.has(since) and old_times.has(until) => {}
      :lost(run) if run.last <= fetched => {}
      :lost(run) if run.first <= fetched =>
        expected.push(:lost(LostRun { ..run, first: fetched + 1 }))
      else => expected.push(row)
    }
  }

  var shown = rows_of(found, stretch, at(100), fetched)

  // If the ring has replaced the number that was fetched, that has a row as well.
  earliest = records.filter(((_, is_lost)) => not is_lost).min()
  if 1 <= fetched <= replaced and from is none and earliest is some((step, _)) {
    added = Row.nothing_before(at(10 * step), true)
    if not expected.has(added) {
      _ = shown.remove(shown.find(added) else panic("it has no row"))
    }
  }

  expect shown == expected
}

test "fetches that follow one another bring each reading once, and every long wait" (
  batches: List<List<Few>>,
) {
  var entries = List<Entry>(), received = List<Row>(), highest = 0
  whole = Stretch { from: none, to: none }
  for batch in batches {
    for step in batch { entries.push(kept(10 * step)) }
    for row in rows_of(Recovery { first: 1, entries }, whole, at(0), highest) {
      if row is :reading(shown) { highest = max(highest, shown.number) }
      received.push(row)
    }
  }

  expect received.count(row => row is :reading(_)) == entries.size
  for row in rows_of(Recovery { first: 1, entries }, whole, at(0)) {
    if row is :reading(_) | :silence(_, _) { expect received.count(each => each == row) == 1 }
  }
}

test "a fetch has all that it would if the ring had replaced nothing, or else says what's missing" (
  steps: List<Few>,
  replaced: Few,
  fetched: Few,
) {
  if replaced >= steps.size or fetched > steps.size { return }
  entries = steps.sorted().map(step => kept(10 * step))
  whole = Stretch { from: none, to: none }
  in_full = rows_of(Recovery { first: 1, entries }, whole, at(200), fetched)
  ring = Recovery { first: replaced + 1, entries: entries[replaced..] }
  shown = rows_of(ring, whole, at(200), fetched)
  for row in in_full {
    if shown.has(row) { continue }
    expect shown.first() is some(:nothing_before(first, true)) and match row {
      :reading(missing) => missing.reading.time <= first
      :silence(_, until) => until <= first
      else => false
    }
  }
}
