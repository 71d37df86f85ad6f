// Picks out a stretch of time, with its gaps.
part export_csv

import ./gaps {
  are_neighbors, has_no_readings, has_time, is_earliest, is_latest, is_long_wait, may_be_from,
  may_have_had,
}
import ./readings { Reading, Value, time_text }
import ./recovery { LostRun, Recovery }

// It includes `from`, but not `to`, so that one day's export doesn't overlap the next.
pub data Stretch { from: Moment?, to: Moment? }

pub data Numbered { number: Int, reading: Reading }

pub type Row =
  | reading(Numbered)
  | lost(LostRun)
  | silence(after: Moment, before: Moment)
  | nothing_before(Moment, was_replaced: Bool)
  | nothing_after(Moment)
  | nothing_at_all

pub fn Stretch.has(self, time: Moment) -> Bool {
  claim result == ((@from else time) <= time and (@to is none or (@to is some(to) and time < to)))

  @starts_by(time) and @ends_after(time)
}

fn Stretch.starts_by(self, time: Moment) -> Bool {
  if @from is some(from) { from <= time } else { true }
}

fn Stretch.ends_after(self, time: Moment) -> Bool {
  if @to is some(to) { time < to } else { true }
}

// The rows are in time order. `interval` is how often a reading is expected.
pub fn rows(found: Recovery, interval: Duration, stretch: Stretch, now: Moment) -> List<Row> {
  require interval > 0s

  // Each reading that's shown was recovered, with that number, and is in the stretch.
  claim every row in result {
    if row is :reading(shown) {
      found.entries.get(shown.number - found.first) == some(:kept(shown.reading))
        and stretch.has(shown.reading.time)
    }
  }

  // And none that's in the stretch is left out.
  claim every index, entry in found.entries {
    if entry is :kept(reading) and stretch.has(reading.time) {
      any row in result {
        row is :reading(shown) and shown.number == found.first + index and shown.reading == reading
      }
    }
  }

  // They come in time order.
  claim every later in 0..result.size {
    every earlier in 0..later {
      if result[earlier] is :reading(one) and result[later] is :reading(next) {
        one.reading.time <= next.reading.time
      }
    }
  }

  // Each lost record that may have been in the stretch is named.
  claim every index, entry in found.entries {
    every time: Moment {
      if entry is :lost(loss) and stretch.has(time) and may_be_from(found, index, time) {
        any row in result { row is :lost(run) and run.names(found.first + index, loss) }
      }
    }
  }

  // Each long wait between readings has a row, if any of it is in the stretch.
  claim every after: Moment, before: Moment, time: Moment {
    if are_neighbors(found, after, before)
        and is_long_wait(after, before, interval)
        and after < time < before
        and stretch.has(time) {
      result.has(:silence(after, before))
    }
  }

  // So does any of the stretch that's before the first reading, and a long wait after the last.
  claim every first: Moment {
    if is_earliest(found, first) and stretch.opens_before(first) {
      result.has(:nothing_before(first, found.first > 1))
    }
  }

  claim every last: Moment {
    if is_latest(found, last) and is_long_wait(last, stretch.to else now, interval) {
      result.has(:nothing_after(last))
    }
  }

  claim if has_no_readings(found) { result.has(:nothing_at_all) }

  // And no gap denies a reading that was recovered.
  claim every row in result { is_true(row, found, interval) }

  kept = kept_readings(found)

  // Each row has the time that it sorts by. A gap has that of the reading that it follows.
  var timeline = kept
    .filter(each => stretch.has(each.reading.time))
    .map(each => (each.reading.time.micros(), Row.reading(each)))
  timeline.append(losses(found, kept, stretch))
  times = kept.map(each => each.reading.time).sorted()
  timeline.append(silences(proof_only(found), times, interval, stretch))
  timeline.append(ends(found, times, interval, stretch, now))
  in_time_order(timeline)
}

fn in_time_order(take timeline: List<(Int, Row)>) -> List<Row> {
  proved require every (time, row) in timeline {
    if row is :reading(shown) { time == shown.reading.time.micros() }
  }

  claim every later in 0..result.size {
    every earlier in 0..later {
      if result[earlier] is :reading(one) and result[later] is :reading(next) {
        one.reading.time <= next.reading.time
      }
    }
  }

  claim every (_, row) in old timeline { result.has(row) }
  claim every row in result {
    any (_, given) in old timeline { given == row }
  }

  timeline.sort_by_int(((time, _)) => time)
  timeline.map(((_, row)) => row)
}

spec fn Stretch.opens_before(self, time: Moment) -> Bool {
  (@from is some(from) and from < time) or (@to is some(to) and to <= time)
}

spec fn is_true(row: Row, found: Recovery, interval: Duration) -> Bool {
  match row {
    :reading(_) => true
    :lost(run) => found.confirms(run)
    :silence(after, before) =>
      are_neighbors(found, after, before) and is_long_wait(after, before, interval)
    :nothing_before(first, was_replaced) =>
      is_earliest(found, first) and was_replaced == (found.first > 1)
    :nothing_after(last) => is_latest(found, last)
    :nothing_at_all => has_no_readings(found)
  }
}

// These are the times of all the recovered readings, in order.
spec fn are_times(found: Recovery, times: [Moment]) -> Bool {
  (every later in 0..times.size {
    every earlier in 0..later { times[earlier] <= times[later] }
  })
    and (every time in times { has_time(found, time) })
    and (every entry in found.entries {
      if entry is :kept(reading) { times.has(reading.time) }
    })
}

const before_all = Int.min_value()

fn kept_readings(found: Recovery) -> List<Numbered> {
  claim is_by_number(result)
  claim every each in result {
    found.entries.get(each.number - found.first) == some(:kept(each.reading))
  }

  claim every index, entry in found.entries {
    if entry is :kept(reading) {
      any each in result {
        each.number == found.first + index and each.reading == reading
      }
    }
  }

  var kept = List<Numbered>()
  for index, entry in found.entries {
    if entry is :kept(reading) { kept.push(Numbered { number: found.first + index, reading }) }
  }

  kept
}

spec fn is_by_number(kept: [Numbered]) -> Bool {
  every later in 0..kept.size {
    every earlier in 0..later { kept[earlier].number < kept[later].number }
  }
}

// These are all of the recovered readings, in the order of their numbers.
spec fn are_kept(found: Recovery, kept: [Numbered]) -> Bool {
  is_by_number(kept)
    and (every each in kept {
      found.entries.get(each.number - found.first) == some(:kept(each.reading))
    })
    and (every index, entry in found.entries {
      if entry is :kept(reading) {
        any each in kept {
          each.number == found.first + index and each.reading == reading
        }
      }
    })
}

// A lost record's time is lost with it, so go by the whole records on either side.
fn losses(found: Recovery, kept: [Numbered], stretch: Stretch) -> List<(Int, Row)> {
  proved require are_kept(found, kept)

  claim every (_, row) in result { row is :lost(run) and found.confirms(run) }
  claim every index, entry in found.entries {
    every time: Moment {
      if entry is :lost(loss) and stretch.has(time) and may_be_from(found, index, time) {
        any (_, row) in result { row is :lost(run) and run.names(found.first + index, loss) }
      }
    }
  }

  found.lost_runs().filter_map(run => {
    index = kept.partition_point(each => each.number < run.first)
    after = kept.get(index - 1)?.reading.time
    before = kept.get(index)?.reading.time
    if not may_overlap(stretch, after, before) { return none }
    (after?.micros() else before_all, Row.lost(run))
  })
}

fn may_overlap(stretch: Stretch, after: Moment?, before: Moment?) -> Bool {
  claim every time: Moment {
    if stretch.has(time) and may_have_had(time, after, before) { result }
  }

  // If the clock went back meanwhile, the lost reading could have had any time.
  if after is some(start) and before is some(end) and end < start { return true }
  if after is some(start) and not stretch.ends_after(start) { return false }
  if before is some(end) and not stretch.starts_by(end) { return false }
  true
}

// Half an interval is allowed for a reading that's merely late.
fn is_overdue(wait: Duration, interval: Duration) -> Bool { wait > interval + interval / 2 }

fn silences(
  found: ProofOnly<Recovery>,
  times: [Moment],
  interval: Duration,
  stretch: Stretch,
) -> List<(Int, Row)> {
  proved require are_times(found, times), interval > 0s

  claim every (_, row) in result { row is :silence(_, _) and is_true(row, found, interval) }
  claim every after: Moment, before: Moment, time: Moment {
    if are_neighbors(found, after, before)
        and is_long_wait(after, before, interval)
        and after < time < before
        and stretch.has(time) {
      any (_, row) in result { row == :silence(after, before) }
    }
  }

  var gaps = List<(Int, Row)>()
  for index in 1..times.size {
    invariant every done in 1..index {
      every time: Moment {
        if is_long_wait(times[done - 1], times[done], interval)
            and times[done - 1] < time < times[done]
            and stretch.has(time) {
          any (_, row) in gaps { row == :silence(times[done - 1], times[done]) }
        }
      }
    }

    after = times[index - 1]
    before = times[index]
    if is_overdue(before - after, interval)
        and stretch.ends_after(after)
        and (stretch.from else after) < before {
      gaps.push((after.micros(), :silence(after, before)))
    }
  }

  prove every after: Moment, before: Moment {
    if after < before and are_neighbors(found, after, before) {
      any index in 1..times.size { times[index - 1] == after and times[index] == before }
    }
  }

  gaps
}

// The gaps where the stretch reaches past the first or the last reading.
fn ends(
  found: Recovery,
  times: [Moment],
  interval: Duration,
  stretch: Stretch,
  now: Moment,
) -> List<(Int, Row)> {
  proved require are_times(found, times), interval > 0s

  claim every (_, row) in result { row is not :reading(_) and is_true(row, found, interval) }
  claim every first: Moment {
    if is_earliest(found, first) and stretch.opens_before(first) {
      any (_, row) in result { row == :nothing_before(first, found.first > 1) }
    }
  }

  claim every last: Moment {
    if is_latest(found, last) and is_long_wait(last, stretch.to else now, interval) {
      any (_, row) in result { row == :nothing_after(last) }
    }
  }

  claim if has_no_readings(found) {
    any (_, row) in result { row == :nothing_at_all }
  }

  if times.is_empty() { return [(before_all, :nothing_at_all)] }
  first = times[0]
  last = times[times.size - 1]
  var gaps = List<(Int, Row)>()
  if (stretch.from else first) < first or not stretch.ends_after(first) {
    gaps.push((before_all, :nothing_before(first, found.first > 1)))
  }

  if is_overdue((stretch.to else now) - last, interval) or not stretch.starts_by(last) {
    gaps.push((last.micros(), :nothing_after(last)))
  }

  gaps
}
