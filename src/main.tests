// These tests run the real main and the real C code, each in an empty folder.
import system { FakeDisk, FakeEnv, FakeLog, FakeStdin, FakeStdout }
import tasks
import time
import unix { FakeStderr }
import ./posix { Posix }
import ./readings { Reading, Value }
import ./samples
import ./scratch { bad_sectors_in_journal, bytes_of, hut_folder, is_missing, write_in_journal }

// The runtime makes the folder before main starts.
fn disk_with_folder() -> FakeDisk {
  var disk = FakeDisk.new()
  disk.folders["hut"] = true
  disk
}

with Env = FakeEnv.new(),
  Fs, Disk, FileInfo, FileControl = disk_with_folder(),
  Log = FakeLog.new(),
  Stdin = FakeStdin.new(""),
  Stderr = FakeStderr {},
  Stdout, Console = FakeStdout.new()

data Outcome { code: u8 = 0, out: Text = "", errors: List<Text> = [] }

fn hut(command: Str, input: Str = "") -> Outcome {
  Stdin.input = copy input.bytes
  Stderr.bytes = []
  Env.arguments = "hut {command}".words().map(word => Text(word))
  Stdout.out = []
  Log.lines = []
  code = main()
  Outcome {
    code,
    out: Stdout.out.utf8_lossy(),
    errors: Stderr.bytes.utf8_lossy().lines().map(line => Text(line)) + Log.lines,
  }
}

test "init makes an empty journal, and only once" {
  expect hut("init --slots 4 --every 90s")
    == Outcome { out: "created weather.journal: 4 slots, 20480 bytes, a reading every 90s\n" }
  expect hut("check") == Outcome { out: "recovered 0 whole readings\nwriting resumes at #1\n" }
  expect hut("init") == Outcome { code: 2, errors: ["hut: hut: there's already a journal here"] }
}

test "init clears away what an interrupted init left" {
  _ = hut_folder().open_file("weather.journal.new", :create)
  expect hut("init --slots 2").code == 0
}

test "each journal has an id of its own, so that an older one's blocks can't pass as its readings" {
  folder = hut_folder()
  expect files.create(folder, "one", 2, 600).ring.id != files.create(folder, "two", 2, 600).ring.id
}

test "an init that can't sync leaves no journal" {
  Posix.fdatasync.answer_next(posix.SystemError { call: "fdatasync", cause: :other, message: "no" })

  expect hut("init --slots 2") == Outcome { code: 3, errors: ["hut: hut: fdatasync: no"] }
  expect is_missing("weather.journal.new")
  expect hut("check")
    == Outcome { code: 2, errors: ["hut: hut: there's no journal here yet, so run init first"] }
}

test "a size or an interval that makes no sense is refused" {
  expect hut("init {each("--slots 1", "--slots 4294967296", "--every 0s", "--every 1.5s")}").code
    == 2
  expect hut("check").code == 2
}

const first_line = "2027-01-06T05:30:00Z -12.5 81 742.3 14.2\n"
const second_line = "2027-01-06T05:40:00Z -12.75 83 742.1 -\n"

test "each reading is called saved, and the next run carries on after it" {
  _ = hut("init --slots 4")
  expect hut("record", first_line).out == "saved #1 2027-01-06T05:30:00Z\n"
  expect hut("record", second_line) == Outcome {
    out: "saved #2 2027-01-06T05:40:00Z\n",
    errors: [
      "hut: recovered 1 whole reading out of #1",
      "hut: the last whole reading is #1, of 2027-01-06T05:30:00Z",
      "hut: writing resumes at #2",
    ],
  }
}

test "a garbled or unfinished line is refused, and the rest are saved" {
  _ = hut("init --slots 4")
  outcome = hut("record", "@#!\n\n{first_line}{first_line.trim_suffix("4.2\n")}")
  expect outcome.code == 1 and outcome.out == "saved #1 2027-01-06T05:30:00Z\n"
  expect outcome.errors[2..] == [
    "hut: line 1 was NOT saved: expected TIME TEMPERATURE HUMIDITY PRESSURE WIND",
    "hut: line 4 was NOT saved: it has no line ending, so it may have been cut short",
  ]
}

test "a line with one number out of range is saved without it, and one with two is refused" {
  _ = hut("init --slots 8")
  outcome = hut(
    "record",
    """
      2027-01-06T05:30:00Z -3 100 742 9
      2027-01-06T05:40:00Z -3 100.4 742 9
      2027-01-06T05:50:00Z -9999 99 742.5 -
      2027-01-06T06:00:00Z -4 98 249.99 0
      2027-01-06T06:10:00Z -4 97 743 -0.01

      """,
  )
  expect outcome.code == 1 and outcome.out == """
    saved #1 2027-01-06T05:30:00Z
    saved #2 2027-01-06T05:40:00Z without humidity
    saved #3 2027-01-06T05:50:00Z without temperature
    saved #4 2027-01-06T06:00:00Z without pressure
    saved #5 2027-01-06T06:10:00Z without wind

    """
  expect outcome.errors[2..] == [
    "hut: line 2 was saved without humidity: the humidity isn't from 0 to 100",
    "hut: line 3 was saved without temperature: the temperature isn't from -100 to 70",
    "hut: line 4 was saved without pressure: the pressure isn't from 250 to 1100",
    "hut: line 5 was saved without wind: the wind speed isn't from 0 to 150",
  ]

  refused = hut(
    "record",
    """
      2027-01-06T06:20:00Z -4 743 97 5
      2027-01-06T06:20:00Z -4 100.4 743 5.123
      2027-01-06T06:20:00Z -4 100.4 743
      2027-01-06T06:20:00Z -4 100.4 743 5
      """,
  )
  expect refused.code == 1
    and refused.out == ""
    and refused.errors[3..] == [
      "hut: line 1 was NOT saved: the humidity isn't from 0 to 100 and the pressure isn't from 250 to 1100, so the columns may have shifted",
      "hut: line 2 was NOT saved: a measurement isn't - or a number with up to two decimal places",
      "hut: line 3 was NOT saved: expected TIME TEMPERATURE HUMIDITY PRESSURE WIND",
      "hut: line 4 was NOT saved: it has no line ending, so it may have been cut short",
    ]

  expect hut("export --to 2027-01-06T06:20:00Z") == Outcome {
    out: """
      kind,number,time,temperature_c,humidity_percent,pressure_hpa,wind_m_s,note
      reading,1,2027-01-06T05:30:00Z,-3.00,100.00,742.00,9.00,
      reading,2,2027-01-06T05:40:00Z,-3.00,,742.00,9.00,
      reading,3,2027-01-06T05:50:00Z,,99.00,742.50,,
      reading,4,2027-01-06T06:00:00Z,-4.00,98.00,,0.00,
      reading,5,2027-01-06T06:10:00Z,-4.00,97.00,743.00,,

      """,
  }
}

test "a line of more than 1,000 bytes is refused, and no part of it is a reading" {
  _ = hut("init --slots 8")
  lines = [
    "2027-01-06T06:20:00Z -5 96 744 6".pad_end(1000),
    "2027-01-06T06:25:00Z -5 96 744 7".pad_end(1001),
    " ".repeat(1001) + "2027-01-06T06:27:00Z -5 96 744 8",
    "2027-01-06T06:30:00Z -6 95 745 9",
  ]

  outcome = hut("record", "{lines.join("\n")}\n")
  expect outcome.out == "saved #1 2027-01-06T06:20:00Z\nsaved #2 2027-01-06T06:30:00Z\n"
  expect outcome.code == 1
    and outcome.errors[2..] == [
      "hut: line 2 was NOT saved: it's too long, at more than 1,000 bytes",
      "hut: line 3 was NOT saved: it's too long, at more than 1,000 bytes",
    ]
}

// Some are at the limit, and some at the sizes of the pieces that input is read in.
table Length | bytes: Int {
  short      | 40
  under      | 999
  limit      | 1000
  over       | 1001
  double     | 2002
  page       | 4096
  huge       | 70_000
}

type Filling = blank | reading_first | reading_last
type Lines = List<(Length, Filling)> where it.size <= 6

test "just the long lines are refused, each once, and the lines after them are unharmed" (
  lines: Lines,
  is_unfinished: Bool,
) {
  files.remove(hut_folder(), journal_name)
  _ = hut("init --slots 8")
  var input = "", saved = List<Text>(), warnings = List<Text>()
  for index, (length, filling) in lines {
    when = "2027-01-06T05:0{index}:00Z"
    input.add(match filling {
      :blank => " ".repeat(length.bytes)
      :reading_first => "{when} 1 2 700 4".pad_end(length.bytes)
      :reading_last => "{when} 1 2 700 4".pad_start(length.bytes)
    })

    has_ending = index < lines.size - 1 or not is_unfinished
    if has_ending { input.add("\n") }
    refusal = "hut: line {index + 1} was NOT saved"
    if length.bytes > 1000 {
      warnings.push("{refusal}: it's too long, at more than 1,000 bytes")
    } else if filling is not :blank and has_ending {
      saved.push("saved #{saved.size + 1} {when}\n")
    } else if filling is not :blank {
      warnings.push("{refusal}: it has no line ending, so it may have been cut short")
    }
  }

  outcome = hut("record", input)
  expect outcome.out == saved.join("") and outcome.errors[2..] == warnings
  expect outcome.code == if warnings.is_empty() { 0 } else { 1 }
}

test "a reading whose sync fails isn't called saved, and recording stops" {
  _ = hut("init --slots 4")
  Posix.fdatasync.answer_next(())  // This is the sync at startup.
  Posix.fdatasync.answer_next(posix.SystemError { call: "fdatasync", cause: :other, message: "no" })

  outcome = hut("record", first_line + second_line)
  expect outcome.code == 3 and outcome.out == ""
  expect outcome.errors[2..]
    == ["hut: line 1 was NOT saved, and recording has stopped: fdatasync: no"]
}

test "a second recorder is refused" {
  _ = hut("init --slots 4")
  folder = hut_folder()
  with Storage = files.open(folder, journal_name, :update) {
    _ = Recorder.start()
    expect hut("record", first_line)
      == Outcome { code: 2, errors: ["hut: hut: another recorder is running, or a rebuild"] }
    expect hut("check").code == 0
  }
}

test "a recorder whose journal was removed and made again calls nothing saved" {
  _ = hut("init --slots 4")
  folder = hut_folder()
  with Storage = files.open(folder, journal_name, :update) {
    var writer = Recorder.start().0
    files.remove(folder, journal_name)
    expect hut("init --slots 8").code == 0
    expect writer.save(readings.parse(first_line).reading) fails CannotWrite.displaced
  }
}

test "an export gives back what was recorded, and shows an outage" {
  _ = hut("init --slots 4")
  _ = hut("record", "{first_line}{second_line}2027-01-06T09:00:00Z -9 70 744 2\n")
  expect hut("export --to 2027-01-06T09:00:00Z") == Outcome {
    out: """
      kind,number,time,temperature_c,humidity_percent,pressure_hpa,wind_m_s,note
      reading,1,2027-01-06T05:30:00Z,-12.50,81.00,742.30,14.20,
      reading,2,2027-01-06T05:40:00Z,-12.75,83.00,742.10,,
      GAP,,,,,,,no readings between 2027-01-06T05:40:00Z and 2027-01-06T09:00:00Z

      """,
  }

  expect hut("export --from 2027-01-06T09:00:00Z --to 2027-01-06T08:00:00Z").code == 2
}

test "a fetch has just what's new, even if it reached the journal late" {
  _ = hut("init --slots 10")
  _ = hut(
    "record",
    """
      2027-01-06T05:00:00Z -12.5 81 742.3 14.2
      2027-01-06T06:00:00Z -12 82 742.1 13
      2027-01-06T06:10:00Z -11.75 82 742 12.5
      2027-01-06T06:20:00Z -11.5 80 742 11
      2027-01-06T06:30:00Z -11 79 742.2 -
      2027-01-06T06:05:00Z -11.9 82 742.05 12.75
      2027-01-06T07:30:00Z -9 70 744 2

      """,
  )
  expect hut("export --after 0 --to 2027-01-06T06:05:00Z") == Outcome {
    out: """
      kind,number,time,temperature_c,humidity_percent,pressure_hpa,wind_m_s,note
      reading,1,2027-01-06T05:00:00Z,-12.50,81.00,742.30,14.20,
      GAP,,,,,,,no readings between 2027-01-06T05:00:00Z and 2027-01-06T06:00:00Z
      reading,2,2027-01-06T06:00:00Z,-12.00,82.00,742.10,13.00,

      """,
  }

  expect hut("export --after 4 --to 2027-01-06T07:40:00Z") == Outcome {
    out: """
      kind,number,time,temperature_c,humidity_percent,pressure_hpa,wind_m_s,note
      reading,6,2027-01-06T06:05:00Z,-11.90,82.00,742.05,12.75,
      reading,5,2027-01-06T06:30:00Z,-11.00,79.00,742.20,,
      GAP,,,,,,,no readings between 2027-01-06T06:30:00Z and 2027-01-06T07:30:00Z
      reading,7,2027-01-06T07:30:00Z,-9.00,70.00,744.00,2.00,

      """,
  }

  expect hut("export --after 3 --from 2027-01-06T06:10:00Z --to 2027-01-06T06:30:00Z") == Outcome {
    out: "{export.heading}reading,4,2027-01-06T06:20:00Z,-11.50,80.00,742.00,11.00,\n",
  }

  expect hut("export --after 7 --to 2027-01-06T07:40:00Z") == Outcome { out: export.heading }
  expect hut("export --after 8") == Outcome { code: 2, errors: [too_high(8)] }
}

fn too_high(resumes_at: Int) -> Text {
  "hut: hut: --after is too high, since writing resumes at #{resumes_at}, so this may be the wrong journal"
}

test "--after takes only a whole number from 0 up" {
  _ = hut("init --slots 8")
  _ = hut("record", first_line.repeat(5))
  outcome = hut("export --after={each("4.5", "-1", "four", "#4", "1e0", "0x1", "")}")
  expect outcome.code == 2 and outcome.out == "" and outcome.errors[0].contains("--after")
}

test "--after has to be below the number at which writing resumes, and may be a lost one" {
  _ = hut("init --slots 4")
  expect hut("export --after 0")
    == Outcome { out: "{export.heading}GAP,,,,,,,the journal has no whole readings\n" }
  expect hut("export --after 1") == Outcome { code: 2, errors: [too_high(1)] }

  _ = hut("record", first_line + second_line)
  write_in_journal(2 * 4096 + 100, "x")
  expect hut("export --after 2 --to 2027-01-06T05:31:00Z") == Outcome { out: export.heading }
  expect hut("export --after {each(3, 4, Int.max_value())}")
    == Outcome { code: 2, errors: [too_high(3)] }
}

// This doesn't use the program's own way of writing a number.
fn spelled(value: Value?, missing: Str) -> Text {
  units = value?.units else return missing
  "{if units < 0 { "-" } else { "" }}{units.abs() / 100}.{(units.abs() % 100).zero_pad(2)}"
}

fn measurements(reading: Reading, missing: Str) -> List<Text> {
  values: List<Value?> = [reading.temperature, reading.humidity, reading.pressure, reading.wind]
  values.map(value => spelled(value, missing))
}

type Sent = List<Reading> where it.size <= 8

// The claims allow a line to be refused, so this shows that good ones aren't.
test "any good readings are saved, and the newest come back just as they were sent" (sent: Sent) {
  files.remove(hut_folder(), journal_name)
  _ = hut("init --slots 5")
  var input = "", saved = "", kept = List<(Moment, Text)>()
  for index, reading in sent {
    input.add("{time.format(reading.time)} {measurements(reading, "-").join(" ")}\n")
    when = "{time.Timestamp.of(reading.time)}"
    saved.add("saved #{index + 1} {when}\n")
    if index >= sent.size - 5 {
      kept.push((reading.time, "reading,{index + 1},{when},{measurements(reading, "").join(",")},"))
    }
  }

  recorded = hut("record", input)
  expect recorded.code == 0 and recorded.out == saved
  exported = hut("export")
  expect exported.code == 0
  expect exported.out.lines()[1..].filter(row => not row.starts_with("GAP,")).map(row => Text(row))
    == kept.sorted_by(((when, _)) => when).map(((_, row)) => row)
}

test "with no --to, a wait until now is judged by the journal's own interval" {
  _ = hut("init --slots 4 --every 2h")
  when = "{time.Timestamp.of(Clock.now())}"
  _ = hut("record", "{when} 1 2 700 4\n")
  _ = tasks.sleep(179m)
  expect not hut("export").out.contains("GAP")
  _ = tasks.sleep(2m)
  expect hut("export").out.ends_with("GAP,,,,,,,no readings after {when}\n")
}

test "the drill passes, clears up, and leaves the real journal alone" {
  _ = hut("init --slots 4")
  _ = hut("record", first_line)
  before = bytes_of(journal_name)
  outcome = hut("drill")
  expect outcome.code == 0 and outcome.out.ends_with("10 of 10 drills ended as they should\n")
  expect bytes_of(journal_name) == before
  for ending in ["", ".new", ".1", ".2"] { expect is_missing("drill.journal{ending}") }
}

const header_warning =
  "hut: the header of weather.journal is damaged or can't be read, so this goes by its slots alone"

type HeaderByte = Int where 0 <= it < 4096

test "with only the header damaged, check and export print what they did before" (
  sent: Sent,
  at: HeaderByte,
  has_torn_slot: Bool,
) {
  files.remove(hut_folder(), journal_name)
  _ = hut("init --slots 5 --every 90s")
  _ = hut(
    "record",
    sent
      .map(reading => "{time.format(reading.time)} {measurements(reading, "-").join(" ")}\n")
      .join(""),
  )
  if has_torn_slot { write_in_journal(2 * 4096 + 100, "x") }
  checked = hut("check")
  exported = hut("export")

  write_in_journal(at, [~bytes_of(journal_name)[at]])
  expect hut("check") == Outcome { code: 3, out: checked.out, errors: [header_warning] }
  expect hut("export --every 90s")
    == Outcome { code: 3, out: exported.out, errors: [Text(header_warning)] + exported.errors }
}

test "export takes --every just when the header is damaged, and judges gaps by it" {
  _ = hut("init --slots 8")
  _ = hut("record", first_line + second_line)
  expect hut("export --every 10m") == Outcome {
    code: 2,
    errors: ["hut: hut: the header is whole and gives the interval, so leave out --every"],
  }

  write_in_journal(100, "x")
  expect hut("export") == Outcome {
    code: 3,
    errors: [
      header_warning,
      "hut: hut: the interval was in the header, so give it with --every TIME, as for init",
    ],
  }

  expect not hut("export --every 10m --to 2027-01-06T05:41:00Z").out.contains("GAP")
  expect hut("export --every 5m --to 2027-01-06T05:41:00Z").out.contains("no readings between")
  for bad in ["0s", "1.5s"] {
    expect hut("export --every {bad}") is Outcome { code: 2, out: "", .. }
  }
}

test "a fetch does without a damaged header, given the interval" {
  _ = hut("init --slots 8")
  _ = hut("record", first_line + second_line)
  write_in_journal(100, "x")
  expect hut("export --after 1 --every 5m --to 2027-01-06T05:41:00Z") == Outcome {
    code: 3,
    out: """
      kind,number,time,temperature_c,humidity_percent,pressure_hpa,wind_m_s,note
      GAP,,,,,,,no readings between 2027-01-06T05:30:00Z and 2027-01-06T05:40:00Z
      reading,2,2027-01-06T05:40:00Z,-12.75,83.00,742.10,,

      """,
    errors: [header_warning],
  }

  expect hut("export --after 3 --every 5m")
    == Outcome { code: 2, errors: [header_warning, too_high(3)] }
  expect hut("export --after {each(1, 3)}") == hut("export")
}

test "record and init refuse a damaged header, and nothing writes to the file" {
  _ = hut("init --slots 8")
  _ = hut("record", first_line)
  write_in_journal(100, "x")
  write_in_journal(2 * 4096, "x")  // A recorder would put a marker here.
  before = bytes_of(journal_name)
  expect hut("record", second_line) == Outcome {
    code: 3,
    errors: ["hut: hut/weather.journal: it isn't a journal, or its header is damaged"],
  }

  expect hut("init").code == 2 and hut("check").code == 3 and hut("export --every 10m").code == 3
  expect bytes_of(journal_name) == before
}

test "a file of a journal's size that no journal owns is refused" {
  _ = hut("init --slots 2")
  write_in_journal(0, "x".repeat(3 * 4096))
  expect hut(each("check", "export", "export --every 10m")) == Outcome {
    code: 3,
    errors: ["hut: hut/weather.journal: it isn't a journal, or its header is damaged"],
  }
}

// Runs a rebuild that has to be refused, with nothing printed and no file changed.
fn refused_rebuild(options: Str) -> (u8, List<Text>) {
  before = bytes_of(journal_name)
  outcome = hut("rebuild {options}")
  expect outcome.out == "" and bytes_of(journal_name) == before
  expect is_missing("weather.journal.new") and is_missing("weather.journal.1")
  (outcome.code, outcome.errors)
}

test "a ring is rebuilt bigger and then smaller, with one history" {
  _ = hut("init --slots 4")
  _ = hut(
    "record",
    """
      2027-01-06T05:00:00Z -12.5 81 742.3 14.2
      2027-01-06T05:10:00Z -12.75 83 742.1 13
      2027-01-06T05:20:00Z -13 84 742 12.5
      2027-01-06T05:30:00Z -13.25 85 741.9 -
      2027-01-06T06:30:00Z -11 80 742.4 6
      2027-01-06T06:40:00Z -10.5 78 742.6 4.75

      """,
  )
  expect refused_rebuild("--slots 3")
    == (
      2,
      [
        "hut: hut: the history needs 4 slots, so ask for that many, or keep just the newest 3 numbers with --accept-loss",
      ],
    )

  expect hut("rebuild --slots 6") == Outcome {
    out: """
      rebuilt weather.journal: 6 slots, 28672 bytes, a reading every 600s
      recovered 4 whole readings out of #3 to #6
      the ring has replaced #1 to #2
      the last whole reading is #6, of 2027-01-06T06:40:00Z
      writing resumes at #7

      """,
    errors: ["hut: the old file is kept as weather.journal.1"],
  }

  expect hut(
    "record",
    """
      2027-01-06T06:50:00Z -10 77 742.8 3
      2027-01-06T07:00:00Z -9.5 75 743 2
      2027-01-06T07:10:00Z -9 74 743.1 0

      """,
  ).out
    == "saved #7 2027-01-06T06:50:00Z\nsaved #8 2027-01-06T07:00:00Z\nsaved #9 2027-01-06T07:10:00Z\n"
  expect hut("export --from 2027-01-06T05:00:00Z --to 2027-01-06T07:20:00Z") == Outcome {
    out: """
      kind,number,time,temperature_c,humidity_percent,pressure_hpa,wind_m_s,note
      GAP,,,,,,,no readings before 2027-01-06T05:30:00Z (the ring has replaced older records)
      reading,4,2027-01-06T05:30:00Z,-13.25,85.00,741.90,,
      GAP,,,,,,,no readings between 2027-01-06T05:30:00Z and 2027-01-06T06:30:00Z
      reading,5,2027-01-06T06:30:00Z,-11.00,80.00,742.40,6.00,
      reading,6,2027-01-06T06:40:00Z,-10.50,78.00,742.60,4.75,
      reading,7,2027-01-06T06:50:00Z,-10.00,77.00,742.80,3.00,
      reading,8,2027-01-06T07:00:00Z,-9.50,75.00,743.00,2.00,
      reading,9,2027-01-06T07:10:00Z,-9.00,74.00,743.10,0.00,

      """,
  }

  expect hut("rebuild --every 10m") == Outcome {
    code: 2,
    errors: ["hut: hut: the header is whole and gives the interval, so leave out --every"],
  }

  expect hut("rebuild --slots 2 --accept-loss") == Outcome {
    out: """
      rebuilt weather.journal: 2 slots, 12288 bytes, a reading every 600s
      recovered 2 whole readings out of #8 to #9
      the ring has replaced #1 to #7
      the last whole reading is #9, of 2027-01-06T07:10:00Z
      writing resumes at #10

      """,
    errors: ["hut: the old file is kept as weather.journal.2"],
  }
}

test "a rebuild mends a damaged header, given the interval" {
  _ = hut("init --slots 8")
  _ = hut("record", first_line)
  report = hut("check").out
  write_in_journal(100, "x")
  expect refused_rebuild("")
    == (
      3,
      [
        header_warning,
        "hut: hut: the interval was in the header, so give it with --every TIME, as for init",
      ],
    )

  expect hut("rebuild --every 90s") == Outcome {
    out: "rebuilt weather.journal: 8 slots, 36864 bytes, a reading every 90s\n{report}",
    errors: [header_warning, "hut: the old file is kept as weather.journal.1"],
  }

  expect hut("check") == Outcome { out: report }
  expect hut("record", second_line).out == "saved #2 2027-01-06T05:40:00Z\n"
}

test "a rebuild refuses what check refuses, and a size that init would" {
  expect hut("rebuild") == hut("check")
  _ = hut("init --slots 2")
  for slots in ["1", "4294967296"] { expect refused_rebuild("--slots {slots}").0 == 2 }
  write_in_journal(each(0, 4096), "x".repeat(3 * 4096))
  checked = hut("check")
  expect refused_rebuild(each("", "--every 10m --accept-loss")) == (3, checked.errors)
}

test "a recorder and a rebuild each keep out the other, and a second rebuild" {
  _ = hut("init --slots 4")
  folder = hut_folder()
  busy: List<Text> = ["hut: hut: another recorder is running, or a rebuild"]
  with Storage = files.open(folder, journal_name, :update) {
    _ = Recorder.start()
    expect refused_rebuild("") == (2, busy)
  }

  _source = rebuild.open(folder, journal_name)
  expect refused_rebuild("") == (2, busy)
  expect hut("record", first_line) == Outcome { code: 2, errors: busy }
  expect hut("check").code == 0
}

test "a slot that can't be read is refused before a ring that's too small" {
  _ = hut("init --slots 4")
  _ = hut("record", first_line.repeat(3))
  before = bytes_of(journal_name)
  refusal = with Posix = bad_sectors_in_journal([2]) { hut("rebuild --slots 2") }
  expect refusal == Outcome {
    code: 3,
    errors: [
      "hut: hut: 1 slot can't be read, so try again later, or give up what may be there with --accept-loss",
    ],
  }

  expect bytes_of(journal_name) == before and is_missing("weather.journal.1")
  accepted = with Posix = bad_sectors_in_journal([2]) { hut("rebuild --slots 2 --accept-loss") }
  expect accepted.out.contains("lost #2: the disk can't read it")
  expect hut("rebuild").out.contains("lost #2: the disk can't read it")
}

// A line for each of these times of day, such as "05:00 05:10".
fn lines_at(times: Str) -> Text {
  times.words().map(when => "2027-01-06T{when}:00Z -9 70 744 2\n").join("")
}

test "record refuses a journal with another's header, and changes nothing" {
  _ = hut("init --slots 8")
  _ = hut("record", lines_at("05:00 05:10 05:20"))
  write_in_journal(0, files.create(hut_folder(), "other", 8, 600).encode())
  before = bytes_of(journal_name)
  expect hut("record", lines_at("05:30")) == Outcome {
    code: 3,
    errors: [
      "hut: hut: most slots hold blocks that belong elsewhere, so the header may be another journal's",
    ],
  }

  expect bytes_of(journal_name) == before
}

test "a misplaced block costs one number, and its slot is used again a lap later" {
  _ = hut("init --slots 5")
  _ = hut("record", first_line.repeat(2))
  write_in_journal(4 * 4096, bytes_of(journal_name)[4096..2 * 4096])
  for number in [3, 5, 6, 7, 8, 9] {
    expect hut("record", first_line).out == "saved #{number} 2027-01-06T05:30:00Z\n"
    losses = hut("check").out.lines().filter(line => line.starts_with("lost")).join("\n")
    expect losses
      == if number < 9 { "lost #4: overwritten by a block that belongs elsewhere" } else { "" }
  }
}

test "a torn reading beyond a slot that was passed over is reported by check, export and rebuild" {
  _ = hut("init --slots 8")
  unused = bytes_of(journal_name)[4096..2 * 4096]
  _ = hut("record", lines_at("05:00 05:10"))
  sound_report = hut("check").out
  sound_export = hut("export --to 2027-01-06T05:25:00Z").out

  // This leaves what a recorder would if it couldn't read slot 3, and then tears #4.
  _ = hut("record", lines_at("05:20 05:20"))
  write_in_journal(3 * 4096, unused)
  write_in_journal(4 * 4096, "snow")
  expect hut("check") == Outcome {
    out: """
      recovered 2 whole readings out of #1 to #2
      the last whole reading is #2, of 2027-01-06T05:10:00Z
      other slots that are damaged: 1
      writing resumes at #3

      """,
  }

  warning = "hut: other slots that are damaged: 1"
  expect hut("export --to 2027-01-06T05:25:00Z") == Outcome { out: sound_export, errors: [warning] }
  expect hut("export --after 4") == Outcome { code: 2, errors: [warning, too_high(3)] }
  expect hut("rebuild") == Outcome {
    out: "rebuilt weather.journal: 8 slots, 36864 bytes, a reading every 600s\n{sound_report}",
    errors: [warning, "hut: the old file is kept as weather.journal.1"],
  }
}

test "export and rebuild warn of other slots that can't be read too" {
  _ = hut("init --slots 3")
  write_in_journal(3 * 4096, "snow")
  command = each("export", "rebuild --accept-loss")
  outcome = with Posix = bad_sectors_in_journal([2]) { hut(command) }
  expect outcome.code == 0 and not outcome.out.contains("other slots")
  expect outcome.errors.first_items(2)
    == ["hut: other slots that are damaged: 1", "hut: other slots that can't be read: 1"]
}

test "a fetch says if the ring has replaced #N or a higher number, and if the hut has gone quiet" {
  _ = hut("init --slots 3")
  _ = hut(
    "record",
    """
      2027-01-06T05:00:00Z -12.5 81 742.3 14.2
      2027-01-06T08:20:00Z -9.5 74 743.1 6
      2027-01-06T08:30:00Z -9.25 73 743.2 -
      2027-01-06T08:40:00Z -9 70 744 2

      """,
  )
  replaced =
    "GAP,,,,,,,no readings before 2027-01-06T08:20:00Z (the ring has replaced older records)\n"
  oldest = "reading,2,2027-01-06T08:20:00Z,-9.50,74.00,743.10,6.00,\n"
  rest = """
    reading,3,2027-01-06T08:30:00Z,-9.25,73.00,743.20,,
    reading,4,2027-01-06T08:40:00Z,-9.00,70.00,744.00,2.00,

    """
  command = "export --to 2027-01-06T08:45:00Z"
  for after in [0, 1] {
    expect hut("{command} --after {after}")
      == Outcome { out: "{export.heading}{replaced}{oldest}{rest}" }
  }

  expect hut("{command} --after 2") == Outcome { out: "{export.heading}{rest}" }
  expect hut(command) == Outcome { out: "{export.heading}{oldest}{rest}" }

  _ = hut("record", "2072-01-06T08:45:00Z -8.9 70 744 2\n2027-01-06T08:50:00Z -8.75 69 744.1 3\n")
  Clock.now.answer_next(samples.midnight + 12h)
  expect hut("export --after 6") == Outcome {
    out: "{export.heading}GAP,,,,,,,no readings between 2027-01-06T08:50:00Z and 2072-01-06T08:45:00Z\n",
  }
}

test "a block from the file that a rebuild replaced doesn't pass as one of the new file's" {
  _ = hut("init --slots 4")
  _ = hut("record", first_line + second_line)
  _ = hut("rebuild")
  write_in_journal(4096, bytes_of("weather.journal.1")[4096..2 * 4096])
  expect hut("check") == Outcome {
    out: """
      recovered 1 whole reading out of #1 to #2
      lost #1: overwritten by a block that belongs elsewhere
      the last whole reading is #2, of 2027-01-06T05:40:00Z
      writing resumes at #3

      """,
  }
}

test "record asks for init if there's no journal" {
  expect hut("record", first_line)
    == Outcome { code: 2, errors: ["hut: hut: there's no journal here yet, so run init first"] }
}

// These have an offset, tabs, CR LF, a blank line, no measurements, nanoseconds and a repeat.
fn record_odd_lines() -> Outcome {
  expect hut("init --slots 4 --every 1h").out
    == "created weather.journal: 4 slots, 20480 bytes, a reading every 3600s\n"
  hut(
    "record",
    [
      "2027-01-06T04:00:00Z -13 80 742 3\n",
      "2027-01-06T06:00:00+01:00\t-12.5  81 742.3 14.2\r\n",
      "\n",
      "2027-01-06T06:30:00Z - - - -\n",
      "2027-01-06T08:00:00.123456789Z -0.5 100 1100 0\n",
      "2027-01-06T06:30:00Z - - - -\n",
    ].join(""),
  )
}

test "odd lines are saved, with their times in UTC to the microsecond, and a repeat is kept twice" {
  recorded = record_odd_lines()
  expect recorded.code == 0 and recorded.out == """
    saved #1 2027-01-06T04:00:00Z
    saved #2 2027-01-06T05:00:00Z
    saved #3 2027-01-06T06:30:00Z
    saved #4 2027-01-06T08:00:00.123456Z
    saved #5 2027-01-06T06:30:00Z

    """
  expect hut("init --slots 8").code == 2
  expect hut("check") == Outcome {
    out: """
      recovered 4 whole readings out of #2 to #5
      the ring has replaced #1
      the last whole reading is #5, of 2027-01-06T06:30:00Z
      writing resumes at #6

      """,
  }
}

test "an export keeps ties in the order of their numbers, and shows the gaps at both ends" {
  _ = record_odd_lines()
  expect hut("export --from 2027-01-06T04:00:00Z --to 2027-01-06T10:00:00Z") == Outcome {
    out: """
      kind,number,time,temperature_c,humidity_percent,pressure_hpa,wind_m_s,note
      GAP,,,,,,,no readings before 2027-01-06T05:00:00Z (the ring has replaced older records)
      reading,2,2027-01-06T05:00:00Z,-12.50,81.00,742.30,14.20,
      reading,3,2027-01-06T06:30:00Z,,,,,
      reading,5,2027-01-06T06:30:00Z,,,,,
      GAP,,,,,,,no readings between 2027-01-06T06:30:00Z and 2027-01-06T08:00:00.123456Z
      reading,4,2027-01-06T08:00:00.123456Z,-0.50,100.00,1100.00,0.00,
      GAP,,,,,,,no readings after 2027-01-06T08:00:00.123456Z

      """,
  }

  expect hut("export --from 2027-01-06T08:30:00Z --to 2027-01-06T08:45:00Z")
    == Outcome { out: "{export.heading}GAP,,,,,,,no readings after 2027-01-06T08:00:00.123456Z\n" }
}

const drill_output: [u8] = embed "golden/drill.txt"

test "the drill shows each fault, and what a restart makes of it" {
  expect hut("drill") == Outcome { out: drill_output.utf8_lossy() }
}
