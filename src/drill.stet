// Shows recovery at work, by running the real recorder on a scratch journal with a faulty disk.
import io
import ./faults { FailingPower, Fault, FaultyDisk }
import ./files
import ./journal
import ./layout { Loss, Record }
import ./posix { Folder, Posix }
import ./readings { Reading, Temperature }
import ./rebuild
import ./recorder { Recorder }
import ./recovery { Entry, Recovery }
import ./storage { Storage }

const scratch_name = "drill.journal"
const kept_name = "drill.journal.1"
const capacity = 4

// What recovery should make of the reading that the fault hit.
type Verdict = whole | lost(Loss) | no_trace

// `earlier` readings are saved first, and the fault hits the one after them.
table Scene   | earlier: Int | fault: Fault        | is_called_saved: Bool | verdict: Verdict | title: Str {
  short       | 1            | :short_writes(1000) | true                  | :whole           | "The disk takes only 1,000 bytes at a time"
  early_cut   | 2            | :power_cut(30)      | false                 | :lost(:torn)     | "The power fails 30 bytes into a write"
  middle_cut  | 5            | :power_cut(2048)    | false                 | :lost(:torn)     | "The power fails halfway over an old reading"
  late_cut    | 4            | :power_cut(4092)    | false                 | :lost(:torn)     | "The power fails just before the checksum"
  before_sync | 2            | :power_cut(4096)    | false                 | :whole           | "The power fails between the write and the sync"
  failed_sync | 2            | :failed_sync        | false                 | :no_trace        | "A sync fails"
  stale       | 5            | :lying_disk         | true                  | :lost(:stale)    | "The disk drops a write, and lies that it's synced"
}

// A rebuild gets through `steps`: it removes any draft, writes the header and then the slots, syncs
// them, links the old file, syncs the folder, renames the draft, and syncs the folder again.
table Cut | steps: Int | is_new: Bool | title: Str {
  writing | 2          | false        | "The power fails as a rebuild writes its new file"
  linked  | 6          | false        | "The power fails just before a rebuild swaps the files"
  swapped | 7          | true         | "The power fails just after a rebuild swaps the files"
}

// Returns whether every scene ended as it should.
pub fn run(folder: Folder) -> Bool {
  // The drill only ever names its scratch journal.
  claim before Posix.open_file(_, name, _) { name.starts_with("drill.") }
  claim before Posix.unlink(_, name) { name.starts_with("drill.") }
  claim before Posix.rename(_, from, to) { are_scratch(from, to) }
  claim before Posix.rename_over(_, from, to) { are_scratch(from, to) }
  claim before Posix.link(_, from, to) { are_scratch(from, to) }

  folder.lock()  // Two drills would share the scratch journal.
  var passed = 0
  for index, scene in Scene.all {
    say("{index + 1}. {scene.title}")
    if say_verdict(play(folder, scene)) { passed += 1 }
  }

  for index, cut in Cut.all {
    say("{Scene.all.size + index + 1}. {cut.title}")
    if say_verdict(play_rebuild(folder, cut)) { passed += 1 }
  }

  clear(folder)
  total = Scene.all.size + Cut.all.size
  say("{passed} of {total} drills ended as they should")
  passed == total
}

spec fn are_scratch(from: Str, to: Str) -> Bool {
  from.starts_with("drill.") and to.starts_with("drill.")
}

fn say_verdict(is_right: Bool) -> Bool {
  say(if is_right { "   ok\n" } else { "   WRONG: this isn't what should have happened\n" })
  is_right
}

fn say_report(label: Str, found: Recovery) {
  for index, line in found.report() {
    say("   {(if index == 0 { label } else { "" }).pad_end(8)} {line}")
  }
}

fn clear(folder: Folder) {
  files.remove(folder, scratch_name)
  files.remove(folder, kept_name)
  files.remove(folder, "drill.journal.2")
}

// Makes a new scratch journal, and saves this many readings in it.
fn set_up(folder: Folder, count: Int) -> List<Record> {
  clear(folder)
  _ = files.create(folder, scratch_name, capacity, 600)
  var saved = List<Record>()
  with Storage = files.open(folder, scratch_name, :update) {
    var writer = Recorder.start().0
    for number in 1..=count { saved.push(writer.save(sample(number))) }
  }

  say("   before:  {saved.size.with_noun("reading", "readings")} saved in a ring of {capacity}")
  saved
}

fn play(folder: Folder, scene: Scene) -> Bool {
  var saved = set_up(folder, scene.earlier)
  hit = scene.earlier + 1
  with Storage = files.open(folder, scratch_name, :update) {
    with Storage = FaultyDisk { fault: scene.fault } { saved.append(try_saving(hit)) }
  }

  is_told_right = saved.any(record => record.number == hit) == scene.is_called_saved
  with Storage = files.open(folder, scratch_name, :update) {
    var (writer, found) = Recorder.start()
    say_report("restart:", found)
    is_recovered = is_as_expected(found, saved, hit, scene.verdict)

    resumed = writer.save(sample(found.next()))
    say("   after:   saved #{resumed.number}")
    is_resumed = entry(journal.load().recovery, resumed.number) == some(:kept(resumed.reading))
    is_told_right and is_recovered and is_resumed
  }
}

fn play_rebuild(folder: Folder, cut: Cut) -> Bool {
  _ = set_up(folder, capacity + 1)
  before = load(folder, scratch_name)
  bigger = 2 * capacity
  var was_cut = false
  with Posix = FailingPower { steps_left: cut.steps } { _ = enlarge(folder, bigger) } catch e {
    say("   fault:   NOT rebuilt with {bigger} slots: {e}")
    was_cut = true
  }

  found = load(folder, scratch_name)
  say("   restart: the journal has {found.ring.capacity} slots")
  say_report("", found.recovery)
  is_whole = found.recovery == before.recovery
    and if cut.is_new { found.ring.capacity == bigger } else { found == before }

  rebuilt = enlarge(folder, bigger)
  say("   after:   rebuilt with {rebuilt.header.ring.capacity} slots")
  was_cut
    and is_whole
    and load(folder, scratch_name).recovery == before.recovery
    and load(folder, kept_name) == before
}

fn enlarge(folder: Folder, slots: Int) -> rebuild.Rebuilt {
  claim before Posix.rename_over(_, from, to) { are_scratch(from, to) }

  rebuild.run(rebuild.open(folder, scratch_name), slots, 600, accepts_loss: false)
}

fn load(folder: Folder, name: Str) -> journal.Contents {
  with Storage = files.open(folder, name, :read) { journal.load() }
}

// Offers two readings from this number on, and returns those that the recorder called saved.
fn try_saving(first: Int) -> List<Record> {
  var writer = Recorder.start().0, saved = List<Record>()
  for number in first..first + 2 {
    record = writer.save(sample(number)) catch e {
      say("   fault:   #{number} was NOT saved: {e}")
      break
    }

    say("   {if number == first { "fault:" } else { "      " }}   saved #{record.number}")
    saved.push(record)
  }

  saved
}

fn is_as_expected(found: Recovery, saved: [Record], hit: Int, verdict: Verdict) -> Bool {
  expected: Entry? = match verdict {
    :whole => :kept(sample(hit))
    :lost(loss) => :lost(loss)
    :no_trace => none
  }

  others = saved.filter(record => record.number != hit and record.number + capacity >= found.next())
  entry(found, hit) == expected
    and found.next() <= max(hit, saved.size) + 1
    and others.all(record => entry(found, record.number) == some(:kept(record.reading)))
}

fn entry(found: Recovery, number: Int) -> Entry? { found.entries.get(number - found.first) }

fn sample(number: Int) -> Reading {
  Reading {
    time: Moment.from_seconds(1_798_761_600 + 600 * number),  // from the start of 2027
    temperature: Temperature.of(readings.Value(-number)),
    humidity: 80,
    pressure: 742.5,
    wind: 12,
  }
}

fn say(line: Str) { io.write_stdout("{line}\n") }
