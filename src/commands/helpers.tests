// The input and the messages that several commands' tests use.
import /src/main { Outcome, hut }
import /src/readings { Reading, Value }

pub const first_line = "2027-01-06T05:30:00Z -12.5 81 742.3 14.2\n"
pub const second_line = "2027-01-06T05:40:00Z -12.75 83 742.1 -\n"

// A line for each of these times of day, such as "05:00 05:10".
pub fn lines_at(times: Str) -> Text {
  times.words().map(when => "2027-01-06T{when}:00Z -9 70 744 2\n").join("")
}

pub type Sent = List<Reading> where it.size <= 8

// This doesn't use the program's own way of writing a number.
fn spelled(value: Value?, missing: Str) -> Text {
  units = value?.units else return missing
  "{if units < 0 { "-" } else { "" }}{units.abs() / 100}.{(units.abs() % 100).zero_pad(2)}"
}

pub fn measurements(reading: Reading, missing: Str) -> List<Text> {
  values: List<Value?> = [reading.temperature, reading.humidity, reading.pressure, reading.wind]
  values.map(value => spelled(value, missing))
}

// These have an offset, tabs, CR LF, a blank line, no measurements, nanoseconds and a repeat.
pub fn record_odd_lines() -> Outcome {
  expect hut("init --slots 4 --every 1h").out
    == "created weather.journal: 4 slots, 20480 bytes, a reading every 3600s\n"
  hut(
    "record",
    [
      "2027-01-06T04:00:00Z -13 80 742 3\n",
      "2027-01-06T06:00:00+01:00\t-12.5  81 742.3 14.2\r\n",
      "\n",
      "2027-01-06T06:30:00Z - - - -\n",
      "2027-01-06T08:00:00.123456789Z -0.5 100 1100 0\n",
      "2027-01-06T06:30:00Z - - - -\n",
    ].join(""),
  )
}

pub const header_warning =
  "hut: the header of weather.journal is damaged or can't be read, so this goes by its slots alone"

pub fn too_high(resumes_at: Int) -> Text {
  "hut: hut: --after is too high, since writing resumes at #{resumes_at}, so this may be the wrong journal"
}
