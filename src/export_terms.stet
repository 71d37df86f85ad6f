// The terms that the export's claims use, such as what counts as a gap. They're taken from NOTES.md
// and README.md, and mustn't call the code that they judge.
part of export

// The time of the reading at this index, if there's one.
spec fn time_at(found: Recovery, index: Int) -> Moment? {
  if found.entries.get(index) is some(:kept(reading)) { reading.time } else { none }
}

// Every record between these indexes was lost, and each is a whole record or just past an end.
spec fn is_hole(found: Recovery, left: Int, right: Int) -> Bool {
  (left == -1 or time_at(found, left) is not none)
    and (right == found.entries.size or time_at(found, right) is not none)
    and every index in left + 1..right { time_at(found, index) is none }
}

// Whether a record that was lost between readings of these times may have had this one.
spec fn may_have_had(time: Moment, since: Moment?, until: Moment?) -> Bool {
  (since else time) <= time <= (until else time)
    or (since is some(start) and until is some(end) and end < start)
}

// The lost record at this index may have been a reading of this time.
spec fn may_be_from(found: Recovery, index: Int, time: Moment) -> Bool {
  any left in -1..index {
    any right in index + 1..=found.entries.size {
      is_hole(found, left, right)
        and may_have_had(time, time_at(found, left), time_at(found, right))
    }
  }
}

spec fn has_time(found: Recovery, time: Moment) -> Bool {
  any entry in found.entries { entry is :kept(reading) and reading.time == time }
}

// With no `--after`, every number is new.
spec fn is_new(number: Int, request: Request) -> Bool { number > (request.fetched else 0) }

// The operator has already had a reading of this time.
spec fn was_fetched(found: Recovery, request: Request, time: Moment) -> Bool {
  any index, entry in found.entries {
    entry is :kept(reading) and reading.time == time and not is_new(found.first + index, request)
  }
}

// The operator has already had the readings on both sides of this wait, and it isn't keeping a
// reading overdue now.
spec fn is_old_wait(found: Recovery, request: Request, since: Moment, until: Moment) -> Bool {
  was_fetched(found, request, since)
    and was_fetched(found, request, until)
    and not (is_long_wait(since, request.now, request.interval) and request.now < until)
}

// It's a fetch, and the ring has replaced the number that it names, or a higher one.
spec fn is_overtaken(found: Recovery, request: Request) -> Bool {
  last_replaced = found.first - 1
  last_replaced >= 1 and request.fetched is some(named) and last_replaced >= named
}

spec fn has_no_readings(found: Recovery) -> Bool {
  every entry in found.entries { entry is :lost(_) }
}

spec fn is_earliest(found: Recovery, time: Moment) -> Bool {
  has_time(found, time) and every entry in found.entries {
    if entry is :kept(reading) { time <= reading.time }
  }
}

spec fn is_latest(found: Recovery, time: Moment) -> Bool {
  has_time(found, time) and every entry in found.entries {
    if entry is :kept(reading) { reading.time <= time }
  }
}

// There are readings of both these times, and none between them.
spec fn are_neighbors(found: Recovery, since: Moment, until: Moment) -> Bool {
  has_time(found, since) and has_time(found, until) and every entry in found.entries {
    if entry is :kept(reading) { reading.time <= since or until <= reading.time }
  }
}

// There's a reading of this time, and no later one up to now.
spec fn is_quiet_since(found: Recovery, time: Moment, now: Moment) -> Bool {
  has_time(found, time) and every entry in found.entries {
    if entry is :kept(reading) { reading.time <= time or now < reading.time }
  }
}

// It's more than one and a half intervals.
spec fn is_long_wait(from: Moment, to: Moment, interval: Duration) -> Bool {
  2 * (to.micros() - from.micros()) > 3 * interval.micros()
}

spec fn Stretch.opens_before(self, time: Moment) -> Bool {
  (@from is some(from) and from < time) or (@to is some(to) and to <= time)
}

spec fn is_true(row: Row, found: Recovery, interval: Duration) -> Bool {
  match row {
    :reading(_) => true
    :lost(run) => found.confirms(run)
    :silence(since, until) =>
      are_neighbors(found, since, until) and is_long_wait(since, until, interval)
    :nothing_before(first, was_replaced) =>
      is_earliest(found, first) and was_replaced == (found.first > 1)
    :nothing_after(last) => is_latest(found, last)
    :nothing_at_all => has_no_readings(found)
  }
}

spec fn is_old_gap(row: Row, found: Recovery, request: Request) -> Bool {
  (row is :lost(run) and not is_new(run.first, request))
    or (row is :silence(since, until) and is_old_wait(found, request, since, until))
}

// These are the times of all the recovered readings, in order.
spec fn are_times(found: Recovery, times: [Moment]) -> Bool {
  (every later in 0..times.size {
    every earlier in 0..later { times[earlier] <= times[later] }
  })
    and (every time in times { has_time(found, time) })
    and (every entry in found.entries {
      if entry is :kept(reading) { times.has(reading.time) }
    })
}

spec fn is_by_number(kept: [Numbered]) -> Bool {
  every later in 0..kept.size {
    every earlier in 0..later { kept[earlier].number < kept[later].number }
  }
}

// These are all of the recovered readings, in the order of their numbers.
spec fn are_kept(found: Recovery, kept: [Numbered]) -> Bool {
  is_by_number(kept)
    and (every each in kept {
      found.entries.get(each.number - found.first) == some(:kept(each.reading))
    })
    and (every index, entry in found.entries {
      if entry is :kept(reading) {
        any each in kept {
          each.number == found.first + index and each.reading == reading
        }
      }
    })
}

spec fn has_no_repeats(timeline: [(Int, Row)]) -> Bool {
  every later in 0..timeline.size {
    every earlier in 0..later {
      if timeline[earlier].1 is :reading(one) and timeline[later].1 is :reading(next) {
        one.number != next.number
      }
    }
  }
}
