// Picks out a stretch of time, with its gaps.
part export_csv, export_terms

import ./readings { Reading, Value, time_text }
import ./recovery { LostRun, Recovery }

// It includes `from`, but not `to`, so that one day's export doesn't overlap the next.
pub data Stretch { from: Moment?, to: Moment? }

pub data Request {
  stretch: Stretch,
  interval: Duration,  // How often a reading is expected.
  now: Moment,

  // The highest number that the operator has already had, which is the N of `--after N`. It's 0 for
  // a first fetch, and none for a plain export.
  fetched: Int? = none,
} where interval > 0s

pub data Numbered { number: Int, reading: Reading }

pub type Row =
  | reading(Numbered)
  | lost(LostRun)
  | silence(since: Moment, until: Moment)
  | nothing_before(Moment, was_replaced: Bool)
  | nothing_after(Moment)
  | nothing_at_all

pub fn Stretch.has(self, time: Moment) -> Bool {
  claim result == ((@from else time) <= time and (@to is none or (@to is some(to) and time < to)))

  @starts_by(time) and @ends_after(time)
}

fn Stretch.starts_by(self, time: Moment) -> Bool {
  if @from is some(from) { from <= time } else { true }
}

fn Stretch.ends_after(self, time: Moment) -> Bool {
  if @to is some(to) { time < to } else { true }
}

fn Request.first_new(self) -> Int { (@fetched else 0) + 1 }

// Half an interval is allowed for a reading that's merely late.
fn Request.is_overdue(self, wait: Duration) -> Bool { wait > @interval + @interval / 2 }

// The rows are in time order.
pub fn rows(found: Recovery, request: Request) -> List<Row> {
  spec stretch = request.stretch
  spec interval = request.interval
  spec now = request.now

  // Each reading that's shown was recovered, with that number, is in the stretch and is new.
  claim every row in result {
    if row is :reading(shown) {
      found.entries.get(shown.number - found.first) == some(:kept(shown.reading))
        and stretch.has(shown.reading.time)
        and is_new(shown.number, request)
    }
  }

  // And no such reading is left out.
  claim every index, entry in found.entries {
    if entry is :kept(reading)
        and stretch.has(reading.time)
        and is_new(found.first + index, request) {
      any row in result {
        row is :reading(shown) and shown.number == found.first + index and shown.reading == reading
      }
    }
  }

  // They come in time order, and each only once.
  claim every later in 0..result.size {
    every earlier in 0..later {
      if result[earlier] is :reading(one) and result[later] is :reading(next) {
        one.reading.time <= next.reading.time and one.number != next.number
      }
    }
  }

  // Each new lost record that may have been in the stretch is named.
  claim every index, entry in found.entries {
    every time: Moment {
      if entry is :lost(loss)
          and is_new(found.first + index, request)
          and stretch.has(time)
          and may_be_from(found, index, time) {
        any row in result { row is :lost(run) and run.names(found.first + index, loss) }
      }
    }
  }

  // Each long wait between readings has a row, if any of it is in the stretch and it's news.
  claim every since: Moment, until: Moment, time: Moment {
    if are_neighbors(found, since, until)
        and is_long_wait(since, until, interval)
        and since < time < until
        and stretch.has(time)
        and not is_old_wait(found, request, since, until) {
      result.has(:silence(since, until))
    }
  }

  // So does any of the stretch that's before the first reading, and a long wait after the last.
  claim every first: Moment {
    if is_earliest(found, first) and stretch.opens_before(first) {
      result.has(:nothing_before(first, found.first > 1))
    }
  }

  claim every last: Moment {
    if is_latest(found, last) and is_long_wait(last, stretch.to else now, interval) {
      result.has(:nothing_after(last))
    }
  }

  claim if has_no_readings(found) { result.has(:nothing_at_all) }

  // If the hut has gone quiet, a row says since when, whatever the journal holds and was fetched.
  claim every since: Moment {
    if is_quiet_since(found, since, now)
        and is_long_wait(since, now, interval)
        and stretch.has(now) {
      result.has(:nothing_after(since)) or any until: Moment { result.has(:silence(since, until)) }
    }
  }

  // A fetch says if the ring has replaced what it would have started from. Otherwise, only a
  // stretch that reaches back that far does.
  claim every first: Moment {
    if is_earliest(found, first) and not stretch.opens_before(first) {
      result.has(:nothing_before(first, true))
        == (is_overtaken(found, request) and stretch.from is none)
    }
  }

  // And no gap denies a reading that was recovered, even one that's left out.
  claim every row in result { is_true(row, found, interval) }

  // Nor is it old news.
  claim every row in result { not is_old_gap(row, found, request) }

  kept = kept_readings(found)

  // Each row has the time that it sorts by. A gap has that of the reading that it follows.
  var timeline = kept
    .filter(each => each.number >= request.first_new() and request.stretch.has(each.reading.time))
    .map(each => (each.reading.time.micros(), Row.reading(each)))
  timeline.append(losses(found, kept, request))
  times = kept.map(each => each.reading.time).sorted()
  timeline.append(silences(found, times, request))
  timeline.append(ends(found, times, request))

  // If the hut is quiet, the wait either has no end, or ends with the first reading after now.
  prove every since: Moment {
    if is_quiet_since(found, since, now)
        and is_long_wait(since, now, interval)
        and stretch.has(now) {
      match times.find_where(time => now < time) {
        some(index) => any (_, row) in timeline { row == :silence(since, times[index]) }
        none => is_latest(found, since)
      }
    }
  }

  in_time_order(timeline)
}

fn in_time_order(take timeline: List<(Int, Row)>) -> List<Row> {
  proved require every (time, row) in timeline {
    if row is :reading(shown) { time == shown.reading.time.micros() }
  }

  proved require has_no_repeats(timeline)

  claim every later in 0..result.size {
    every earlier in 0..later {
      if result[earlier] is :reading(one) and result[later] is :reading(next) {
        one.reading.time <= next.reading.time and one.number != next.number
      }
    }
  }

  claim every (_, row) in old timeline { result.has(row) }
  claim every row in result {
    any (_, given) in old timeline { given == row }
  }

  timeline.sort_by_int(((time, _)) => time)
  timeline.map(((_, row)) => row)
}

const before_all = Int.min_value()

fn kept_readings(found: Recovery) -> List<Numbered> {
  claim are_kept(found, result)

  var kept = List<Numbered>()
  for index, entry in found.entries {
    if entry is :kept(reading) { kept.push(Numbered { number: found.first + index, reading }) }
  }

  kept
}

// A lost record's time is lost with it, so go by the whole records on either side.
fn losses(found: Recovery, kept: [Numbered], request: Request) -> List<(Int, Row)> {
  proved require are_kept(found, kept)

  claim every (_, row) in result {
    row is :lost(run) and found.confirms(run) and is_new(run.first, request)
  }

  claim every index, entry in found.entries {
    every time: Moment {
      if entry is :lost(loss)
          and is_new(found.first + index, request)
          and request.stretch.has(time)
          and may_be_from(found, index, time) {
        any (_, row) in result { row is :lost(run) and run.names(found.first + index, loss) }
      }
    }
  }

  found.lost_runs().filter_map(run => {
    index = kept.partition_point(each => each.number < run.first)
    since = kept.get(index - 1)?.reading.time
    until = kept.get(index)?.reading.time
    if run.last < request.first_new() or not may_overlap(request.stretch, since, until) {
      return none
    }

    new_part = LostRun { ..run, first: max(run.first, request.first_new()) }
    (since?.micros() else before_all, Row.lost(new_part))
  })
}

fn may_overlap(stretch: Stretch, since: Moment?, until: Moment?) -> Bool {
  claim every time: Moment {
    if stretch.has(time) and may_have_had(time, since, until) { result }
  }

  // If the clock went back meanwhile, the lost reading could have had any time.
  if since is some(start) and until is some(end) and end < start { return true }
  if since is some(start) and not stretch.ends_after(start) { return false }
  if until is some(end) and not stretch.starts_by(end) { return false }
  true
}

fn fetched_times(found: Recovery, request: Request) -> Set<Moment> {
  claim every time: Moment { result.has(time) == was_fetched(found, request, time) }

  var times = Set<Moment>()
  for index, entry in found.entries {
    if entry is :kept(reading) and found.first + index < request.first_new() {
      times.add(reading.time)
    }
  }

  times
}

fn silences(found: Recovery, times: [Moment], request: Request) -> List<(Int, Row)> {
  proved require are_times(found, times)

  claim every (_, row) in result {
    row is :silence(_, _)
      and is_true(row, found, request.interval)
      and not is_old_gap(row, found, request)
  }

  claim every since: Moment, until: Moment, time: Moment {
    if are_neighbors(found, since, until)
        and is_long_wait(since, until, request.interval)
        and since < time < until
        and request.stretch.has(time)
        and not is_old_wait(found, request, since, until) {
      any (_, row) in result { row == :silence(since, until) }
    }
  }

  // Going by times, and not numbers, keeps a reading that was sent twice from reviving an old wait.
  old_times = fetched_times(found, request)
  var gaps = List<(Int, Row)>()
  for index in 1..times.size {
    invariant every done in 1..index {
      every time: Moment {
        if is_long_wait(times[done - 1], times[done], request.interval)
            and times[done - 1] < time < times[done]
            and request.stretch.has(time)
            and not is_old_wait(found, request, times[done - 1], times[done]) {
          any (_, row) in gaps { row == :silence(times[done - 1], times[done]) }
        }
      }
    }

    since = times[index - 1]
    until = times[index]

    // A wait that ends with a reading dated in the future may still be going on.
    is_going_on = request.now < until and request.is_overdue(request.now - since)
    if request.is_overdue(until - since)
        and request.stretch.ends_after(since)
        and (request.stretch.from else since) < until
        and (is_going_on or not (old_times.has(since) and old_times.has(until))) {
      gaps.push((since.micros(), :silence(since, until)))
    }
  }

  prove every since: Moment, until: Moment {
    if since < until and are_neighbors(found, since, until) {
      any index in 1..times.size { times[index - 1] == since and times[index] == until }
    }
  }

  gaps
}

// The gaps where the stretch reaches past the first or the last reading.
fn ends(found: Recovery, times: [Moment], request: Request) -> List<(Int, Row)> {
  proved require are_times(found, times)

  claim every (_, row) in result {
    row is :nothing_before(_, _) | :nothing_after(_) | :nothing_at_all
      and is_true(row, found, request.interval)
  }

  claim every (_, row) in result {
    if row is :nothing_before(first, _) {
      request.stretch.opens_before(first)
        or (is_overtaken(found, request) and request.stretch.from is none)
    }
  }

  claim every first: Moment {
    if is_earliest(found, first)
        and (request.stretch.opens_before(first)
          or (is_overtaken(found, request) and request.stretch.from is none)) {
      any (_, row) in result { row == :nothing_before(first, found.first > 1) }
    }
  }

  claim every last: Moment {
    if is_latest(found, last)
        and is_long_wait(last, request.stretch.to else request.now, request.interval) {
      any (_, row) in result { row == :nothing_after(last) }
    }
  }

  claim if has_no_readings(found) {
    any (_, row) in result { row == :nothing_at_all }
  }

  if times.is_empty() { return [(before_all, :nothing_at_all)] }
  first = times[0]
  last = times[times.size - 1]
  var gaps = List<(Int, Row)>()

  // With no `from`, a fetch starts where the last one ended, which the ring may have left behind.
  starts_earlier = if request.stretch.from is some(from) {
    from < first
  } else {
    found.first > 1 and request.fetched is some(fetched) and fetched < found.first
  }

  if starts_earlier or not request.stretch.ends_after(first) {
    gaps.push((before_all, :nothing_before(first, found.first > 1)))
  }

  if request.is_overdue((request.stretch.to else request.now) - last)
      or not request.stretch.starts_by(last) {
    gaps.push((last.micros(), :nothing_after(last)))
  }

  gaps
}
