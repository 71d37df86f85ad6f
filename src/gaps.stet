// What counts as a gap, in the terms of NOTES.md. Only claims use this, and it shares no code with
// the export that it judges.
import ./recovery { Recovery }

// The time of the reading at this index, if there's one.
pub spec fn time_at(found: Recovery, index: Int) -> Moment? {
  if found.entries.get(index) is some(:kept(reading)) { reading.time } else { none }
}

// Every record between these indexes was lost, and each is a whole record or just past an end.
pub spec fn is_hole(found: Recovery, left: Int, right: Int) -> Bool {
  (left == -1 or time_at(found, left) is not none)
    and (right == found.entries.size or time_at(found, right) is not none)
    and every index in left + 1..right { time_at(found, index) is none }
}

// Whether a record that was lost between readings of these times may have had this one.
pub spec fn may_have_had(time: Moment, after: Moment?, before: Moment?) -> Bool {
  (after else time) <= time <= (before else time)
    or (after is some(start) and before is some(end) and end < start)
}

// The lost record at this index may have been a reading of this time.
pub spec fn may_be_from(found: Recovery, index: Int, time: Moment) -> Bool {
  any left in -1..index {
    any right in index + 1..=found.entries.size {
      is_hole(found, left, right)
        and may_have_had(time, time_at(found, left), time_at(found, right))
    }
  }
}

pub spec fn has_time(found: Recovery, time: Moment) -> Bool {
  any entry in found.entries { entry is :kept(reading) and reading.time == time }
}

// A reading of this time is among those numbered `fetched` or less.
pub spec fn was_fetched(found: Recovery, fetched: Int, time: Moment) -> Bool {
  any index, entry in found.entries {
    entry is :kept(reading) and reading.time == time and found.first + index <= fetched
  }
}

// The operator has already had the readings on both sides of this wait, and it isn't keeping a
// reading overdue now.
pub spec fn is_old_wait(
  found: Recovery,
  fetched: Int,
  after: Moment,
  before: Moment,
  now: Moment,
  interval: Duration,
) -> Bool {
  was_fetched(found, fetched, after)
    and was_fetched(found, fetched, before)
    and not (is_long_wait(after, now, interval) and now < before)
}

// It's a fetch, and the ring has replaced the number that it names, or a higher one.
pub spec fn is_overtaken(found: Recovery, fetched: Int?) -> Bool {
  last_replaced = found.first - 1
  last_replaced >= 1 and fetched is some(named) and last_replaced >= named
}

pub spec fn has_no_readings(found: Recovery) -> Bool {
  every entry in found.entries { entry is :lost(_) }
}

pub spec fn is_earliest(found: Recovery, time: Moment) -> Bool {
  has_time(found, time) and every entry in found.entries {
    if entry is :kept(reading) { time <= reading.time }
  }
}

pub spec fn is_latest(found: Recovery, time: Moment) -> Bool {
  has_time(found, time) and every entry in found.entries {
    if entry is :kept(reading) { reading.time <= time }
  }
}

// There are readings of both these times, and none between them.
pub spec fn are_neighbors(found: Recovery, after: Moment, before: Moment) -> Bool {
  has_time(found, after) and has_time(found, before) and every entry in found.entries {
    if entry is :kept(reading) { reading.time <= after or before <= reading.time }
  }
}

// There's a reading of this time, and no later one up to now.
pub spec fn is_quiet_since(found: Recovery, time: Moment, now: Moment) -> Bool {
  has_time(found, time) and every entry in found.entries {
    if entry is :kept(reading) { reading.time <= time or now < reading.time }
  }
}

// It's more than one and a half intervals.
pub spec fn is_long_wait(from: Moment, to: Moment, interval: Duration) -> Bool {
  2 * (to.micros() - from.micros()) > 3 * interval.micros()
}
