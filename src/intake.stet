// Saves the readings on standard input, and tells the operator about each one.
import io
import ./layout { Record }
import ./messages { warn }
import ./readings { Sensor }
import ./recorder { Recorder }
import ./storage { Storage }

const max_line_bytes = 1000  // This doesn't count the newline.

type Line =
  | short(List<u8>)  // It includes its line ending, if it has one.
  | too_long         // What's left of it still has to be skipped.

pub data NotSaved { line_number: Int, why: Text }

// Returns how many lines were refused or lost a value. It stops at the first reading that it can't
// save.
pub fn save_all(edit recorder: Recorder) -> Int {
  // "Saved" is only said of the record that was just saved, and never once a write or a sync
  // failed.
  claim before say_saved(record, _) { last Recorder.save returned saved and saved == record }
  claim before say_saved(_, _) { Storage.sync never failed and Storage.write never failed }
  claim never uses Stdout except [say_saved]

  // What's saved is what the latest line says, and "saved" names any value that was left out.
  claim before Recorder.save(_, reading) {
    last next_line returned some(:short(line))
      and last readings.parse returned parsed
      and parsed.reading == reading
      and readings.says(line, parsed)
  }

  claim before say_saved(record, left_out) {
    last readings.parse returned parsed
      and parsed.reading == record.reading
      and parsed.left_out == left_out
  }

  // No good line is dropped, and no saved one goes unmentioned.
  claim if succeeds { last next_line returned none }
  claim after next_line returned some(:short(line)) {
    line.trim().is_empty() or readings.parse(line) called
  }

  claim after readings.parse returned parsed { Recorder.save(reading: parsed.reading) called }
  claim after Recorder.save returned record { say_saved(record, _) called }

  // However long a line is, no more is asked for than the limit, a newline and a look past that.
  claim before io.Reader.read_until(_, _, max_bytes) { max_bytes <= 1001 }
  claim before io.Reader.fill(_, wanted) { wanted <= 1002 }
  claim before readings.parse(line) { line.size <= 1000 or line[1000..] == "\n".bytes }

  var input = io.stdin(), line_number = 0, bad_count = 0
  while next_line(edit input) is some(next) {
    line_number += 1

    // The warning comes first, since a sender that's stuck may never end its line.
    :short(line) = next else {
      say_refused(line_number, "it's too long, at more than {max_line_bytes.with_commas()} bytes")
      bad_count += 1
      skip_line(edit input)
      continue
    }

    if line.trim().is_empty() { continue }

    // One garbled line mustn't stop an unattended recorder.
    parsed = readings.parse(line) catch problem {
      say_refused(line_number, "{problem}")
      bad_count += 1
      continue
    }

    record = recorder.save(parsed.reading) catch e { fail NotSaved { line_number, why: "{e}" } }
    say_saved(record, parsed.left_out)
    if parsed.left_out is some(sensor) {
      warn("line {line_number} was saved without {sensor.name}: {sensor.complaint}")
      bad_count += 1
    }
  }

  bad_count
}

fn next_line(edit input: io.Reader) -> Line? {
  start = input.position()
  read = input.read_until('\n', max_line_bytes + 1) catch io.Error { reason: :too_large, .. } {
    return Line.too_long
  }

  var line = try read
  if line.size > max_line_bytes { return Line.too_long }  // It's the last, and has no newline.
  if input.position() - start > line.size { line.push('\n') }
  Line.short(line)
}

// Drops the input up to and including the next newline, a piece at a time.
fn skip_line(edit input: io.Reader) {
  while input.fill(1) > 0 {
    if input.buffered().find('\n') is some(end) { return input.skip(end + 1) }
    input.skip(input.buffered().size)
  }
}

fn say_refused(line_number: Int, why: Str) { warn("line {line_number} was NOT saved: {why}") }

fn say_saved(record: Record, left_out: Sensor?) {
  claim before io.write_stdout(line) {
    any readings.time_text(_) returned when {
      readings.is_time(when, record.reading.time) and match left_out {
        none => line == "saved #{record.number} {when}\n".bytes
        some(sensor) => line == "saved #{record.number} {when} without {sensor.name}\n".bytes
      }
    }
  }

  claim if succeeds { io.write_stdout returned _ }

  without = if left_out is some(sensor) { " without {sensor.name}" } else { "" }
  io.write_stdout("saved #{record.number} {readings.time_text(record.reading.time)}{without}\n")
}
