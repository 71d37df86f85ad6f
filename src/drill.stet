// Shows recovery at work, by running the real recorder on a scratch journal with a faulty disk.
import io
import ./faults { Fault, FaultyDisk }
import ./files
import ./journal
import ./layout { Loss, Record }
import ./posix { Folder }
import ./readings { Reading, Temperature }
import ./recorder { Recorder }
import ./recovery { Entry, Recovery }
import ./storage { Storage }

const scratch_name = "drill.journal"
const capacity = 4

// What recovery should make of the reading that the fault hit.
type Verdict = whole | lost(Loss) | no_trace

// `earlier` readings are saved first, and the fault hits the one after them.
table Scene   | earlier: Int | fault: Fault        | is_called_saved: Bool | verdict: Verdict | title: Str {
  short       | 1            | :short_writes(1000) | true                  | :whole           | "The disk takes only 1,000 bytes at a time"
  early_cut   | 2            | :power_cut(30)      | false                 | :lost(:torn)     | "The power fails 30 bytes into a write"
  middle_cut  | 5            | :power_cut(2048)    | false                 | :lost(:torn)     | "The power fails halfway over an old reading"
  late_cut    | 4            | :power_cut(4092)    | false                 | :lost(:torn)     | "The power fails just before the checksum"
  before_sync | 2            | :power_cut(4096)    | false                 | :whole           | "The power fails between the write and the sync"
  failed_sync | 2            | :failed_sync        | false                 | :no_trace        | "A sync fails"
  stale       | 5            | :lying_disk         | true                  | :lost(:stale)    | "The disk drops a write, and lies that it's synced"
}

// Returns whether every scene ended as it should.
pub fn run(folder: Folder) -> Bool {
  // The drill only ever names its scratch journal.
  claim before posix.Posix.open_file(_, name, _) { name.starts_with("drill.") }
  claim before posix.Posix.unlink(_, name) { name.starts_with("drill.") }
  claim before posix.Posix.rename(_, from, to) {
    from.starts_with("drill.") and to.starts_with("drill.")
  }

  folder.lock()  // Two drills would share the scratch journal.
  var passed = 0
  for index, scene in Scene.all {
    say("{index + 1}. {scene.title}")
    is_right = play(folder, scene)
    say(if is_right { "   ok\n" } else { "   WRONG: this isn't what should have happened\n" })
    if is_right { passed += 1 }
  }

  files.remove(folder, scratch_name)
  say("{passed} of {Scene.all.size} drills ended as they should")
  passed == Scene.all.size
}

fn play(folder: Folder, scene: Scene) -> Bool {
  files.remove(folder, scratch_name)
  _ = files.create(folder, scratch_name, capacity, 600)
  var saved = List<Record>()
  with Storage = files.open(folder, scratch_name, :update) {
    var writer = Recorder.start().0
    for number in 1..=scene.earlier { saved.push(writer.save(sample(number))) }
  }

  say("   before:  {saved.size.with_noun("reading", "readings")} saved in a ring of {capacity}")
  hit = scene.earlier + 1
  with Storage = files.open(folder, scratch_name, :update) {
    with Storage = FaultyDisk { fault: scene.fault } { saved.append(try_saving(hit)) }
  }

  is_told_right = saved.any(record => record.number == hit) == scene.is_called_saved
  with Storage = files.open(folder, scratch_name, :update) {
    var (writer, found) = Recorder.start()
    for index, line in found.report() {
      say("   {if index == 0 { "restart:" } else { "        " }} {line}")
    }

    is_recovered = is_as_expected(found, saved, hit, scene.verdict)

    resumed = writer.save(sample(found.next()))
    say("   after:   saved #{resumed.number}")
    is_resumed = entry(journal.load().recovery, resumed.number) == some(:kept(resumed.reading))
    is_told_right and is_recovered and is_resumed
  }
}

// Offers two readings from this number on, and returns those that the recorder called saved.
fn try_saving(first: Int) -> List<Record> {
  var writer = Recorder.start().0, saved = List<Record>()
  for number in first..first + 2 {
    record = writer.save(sample(number)) catch e {
      say("   fault:   #{number} was NOT saved: {e}")
      break
    }

    say("   {if number == first { "fault:" } else { "      " }}   saved #{record.number}")
    saved.push(record)
  }

  saved
}

fn is_as_expected(found: Recovery, saved: [Record], hit: Int, verdict: Verdict) -> Bool {
  expected: Entry? = match verdict {
    :whole => :kept(sample(hit))
    :lost(loss) => :lost(loss)
    :no_trace => none
  }

  others = saved.filter(record => record.number != hit and record.number + capacity >= found.next())
  entry(found, hit) == expected
    and found.next() <= max(hit, saved.size) + 1
    and others.all(record => entry(found, record.number) == some(:kept(record.reading)))
}

fn entry(found: Recovery, number: Int) -> Entry? { found.entries.get(number - found.first) }

fn sample(number: Int) -> Reading {
  Reading {
    time: Moment.from_seconds(1_798_761_600 + 600 * number),  // from the start of 2027
    temperature: Temperature.of(readings.Value(-number)),
    humidity: 80,
    pressure: 742.5,
    wind: 12,
  }
}

fn say(line: Str) { io.write_stdout("{line}\n") }
