// Decides, from what the slots hold, which readings are whole and where writing resumes.
import ./layout { Loss, Ring, Slot, number_in }
import ./passing
import ./readings { Reading }

pub type Entry = kept(Reading) | lost(Loss)

// What became of each number that's still in the ring. Those below `first` have been replaced.
pub data Recovery {
  first: Int,
  entries: List<Entry>,
  other_damaged: Size = 0,     // Damaged slots that no entry has reached yet.
  other_unreadable: Size = 0,  // Unreadable slots that no entry has reached yet.
}

// The number that the next reading gets.
pub fn Recovery.next(self) -> Int { @first + @entries.size }

pub fn recover(ring: Ring, slots: [Slot]) -> Recovery {
  require slots.size == ring.capacity

  // Every number in the ring's last lap is accounted for, and a whole record's is never reused.
  // What was replaced before the file was made stays replaced.
  claim result.first == max(ring.replaced + 1, result.next() - ring.capacity)
  claim result.next() == passing.resume_at(ring, slots)
  claim every slot in slots {
    if slot is :whole(record) { record.number < result.next() }
  }

  // A damaged or unreadable slot at the end of the journal is counted as lost, and isn't quietly
  // written over.
  claim slots[(result.next() - 1) % ring.capacity] is not :damaged(_) | :unreadable
    or (result.entries.size == ring.capacity
      and every entry in result.entries { entry is :lost(_) })

  // A number has a reading just if its slot holds a whole record with that very number.
  claim every index, entry in result.entries {
    match slots[(result.first + index - 1) % ring.capacity] {
      :whole(record) if record.number == result.first + index => entry == :kept(record.reading)
      else => entry is :lost(_)
    }
  }

  // Passing over slots never costs a reading. A whole record is only left behind if the ring holds
  // something that's at least a lap newer.
  claim every index, slot in slots {
    if slot is :whole(record)
        and (record.number - 1) % ring.capacity == index
        and ring.replaced < record.number < result.first {
      any other in slots { number_in(other) >= record.number + ring.capacity }
    }
  }

  // Every damaged or unreadable slot is a lost number's, or else it's counted.
  claim every index, slot in slots {
    if result.entries.get((index + 1 - result.first).floor_mod(ring.capacity)) is some(entry) {
      match slot {
        :damaged(damage) => entry == :lost(damage.loss())
        :unreadable => entry == :lost(:unreadable)
        else => true
      }
    }
  }

  claim result.other_damaged
    == range_list(result.next(), result.first + ring.capacity)
      .count(number => { slots[(number - 1) % ring.capacity] is :damaged(_) })

  claim result.other_unreadable
    == range_list(result.next(), result.first + ring.capacity)
      .count(number => { slots[(number - 1) % ring.capacity] == :unreadable })

  next = passing.resume_at(ring, slots)
  first = passing.lap_start(ring, next)
  entries = List.filled_by(
    next - first,
    index => entry_for(first + index, slots[(first + index - 1) % ring.capacity]),
  )

  var other_damaged = 0, other_unreadable = 0
  for number in next..first + ring.capacity {
    slot = slots[(number - 1) % ring.capacity]
    if slot is :damaged(_) { other_damaged += 1 }
    if slot == :unreadable { other_unreadable += 1 }
  }

  Recovery { first, entries, other_damaged, other_unreadable }
}

fn entry_for(number: Int, slot: Slot) -> Entry {
  match slot {
    :whole(record) if record.number == number => :kept(record.reading)
    :marker(marked, loss) | :carried(marked, loss) if marked == number => :lost(loss)
    :whole(_) | :marker(_, _) | :carried(_, _) => :lost(:stale)
    :unused => :lost(:unwritten)
    :damaged(damage) => :lost(damage.loss())
    :unreadable => :lost(:unreadable)
  }
}

// Consecutive numbers that were lost in the same way.
pub data LostRun { first: Int, last: Int, loss: Loss }

pub spec fn LostRun.names(self, number: Int, loss: Loss) -> Bool {
  @first <= number <= @last and @loss == loss
}

// Each of the run's numbers really was lost, in the way that it says.
pub spec fn Recovery.confirms(self, run: LostRun) -> Bool {
  @first <= run.first <= run.last < @first + @entries.size
    and every index in run.first - @first..run.last - @first + 1 {
      @entries[index] == :lost(run.loss)
    }
}

pub fn Recovery.lost_runs(self) -> List<LostRun> {
  // Every lost number is in a run, with its cause, and no other number is.
  claim every index, entry in @entries {
    if entry is :lost(loss) {
      any run in result { run.names(@first + index, loss) }
    }
  }

  claim every run in result { @confirms(run) }

  var runs = List<LostRun>()
  for index, entry in @entries {
    invariant if index > 0 and @entries[index - 1] is :lost(loss) {
      runs.size > 0
        and runs[runs.size - 1].last == @first + index - 1
        and runs[runs.size - 1].loss == loss
    }

    :lost(loss) = entry else continue
    if index > 0 and @entries[index - 1] == entry {
      runs[runs.size - 1].last += 1
    } else {
      runs.push(LostRun { first: @first + index, last: @first + index, loss })
    }
  }

  runs
}

pub fn LostRun.text(self) -> Text {
  claim result
    == if @first == @last {
      "lost #{@first}: {@loss.explanation}"
    } else {
      "lost #{@first} to #{@last}: {@loss.explanation}"
    }

  "lost {numbers_text(@first, @last)}: {@loss.explanation}"
}

fn numbers_text(first: Int, last: Int) -> Text {
  if first == last { "#{first}" } else { "#{first} to #{last}" }
}

// The report's lines for damaged and unreadable slots that no lost number accounts for. One may
// have held a saved reading, if the one before it was passed over.
pub fn Recovery.other_slot_lines(self) -> List<Text> {
  claim if @other_damaged > 0 { result.has("other slots that are damaged: {@other_damaged}") }
  claim if @other_unreadable > 0 {
    result.has("other slots that can't be read: {@other_unreadable}")
  }

  var lines = List<Text>()
  if @other_damaged > 0 { lines.push("other slots that are damaged: {@other_damaged}") }
  if @other_unreadable > 0 {
    lines.push("other slots that can't be read: {@other_unreadable}")
  }

  lines
}

// The lines that tell the operator what was recovered.
pub fn Recovery.report(self) -> List<Text> {
  // Every lost number is named in a line, with its cause.
  claim every index, entry in @entries {
    if entry is :lost(loss) {
      any run in @lost_runs() { run.names(@first + index, loss) and result.has(run.text()) }
    }
  }

  claim if @other_damaged > 0 { result.has("other slots that are damaged: {@other_damaged}") }
  claim if @other_unreadable > 0 {
    result.size >= 2
      and result[result.size - 2] == "other slots that can't be read: {@other_unreadable}"
  }

  whole = @entries.count(entry => entry is :kept(_))
  var summary = "recovered {whole.with_noun("whole reading", "whole readings")}"
  if not @entries.is_empty() { summary.add(" out of {numbers_text(@first, @next() - 1)}") }

  var lines: List<Text> = [summary]
  if @first > 1 {
    lines.push("the ring has replaced {numbers_text(1, @first - 1)}")
  }

  runs = @lost_runs()

  // This is only for the prover, which has to be told below where each run's line is.
  spec runs_at = lines.size
  for run in runs { lines.push(run.text()) }
  for index, entry in reverse @entries {
    :kept(reading) = entry else continue
    lines.push("the last whole reading is #{@first + index}, of {readings.time_text(reading.time)}")
    break
  }

  lines.append(@other_slot_lines())
  lines.push("writing resumes at #{@next()}")
  prove every index, run in runs { lines.get(runs_at + index) == some(run.text()) }
  lines
}
