// Tests `record`.
import /src/files { journal_name }
import /src/main { Outcome, hut }
import /src/posix { Posix, SystemError }
import /src/readings
import /src/recorder { Recorder }
import /src/scratch { bytes_of, hut_folder, write_in_journal }
import /src/storage { Storage }
import /src/writing { CannotWrite }
import ./helpers { first_line, lines_at, record_odd_lines, second_line }

with main

test "record asks for init if there's no journal" {
  expect hut("record", first_line)
    == Outcome { code: 2, errors: ["hut: hut: there's no journal here yet, so run init first"] }
}

test "each reading is called saved, and the next run carries on after it" {
  _ = hut("init --slots 4")
  expect hut("record", first_line).out == "saved #1 2027-01-06T05:30:00Z\n"
  expect hut("record", second_line) == Outcome {
    out: "saved #2 2027-01-06T05:40:00Z\n",
    errors: [
      "hut: recovered 1 whole reading out of #1",
      "hut: the last whole reading is #1, of 2027-01-06T05:30:00Z",
      "hut: writing resumes at #2",
    ],
  }
}

test "odd lines are saved, with their times in UTC to the microsecond, and a repeat is kept twice" {
  recorded = record_odd_lines()
  expect recorded.code == 0 and recorded.out == """
    saved #1 2027-01-06T04:00:00Z
    saved #2 2027-01-06T05:00:00Z
    saved #3 2027-01-06T06:30:00Z
    saved #4 2027-01-06T08:00:00.123456Z
    saved #5 2027-01-06T06:30:00Z

    """
  expect hut("init --slots 8").code == 2
  expect hut("check") == Outcome {
    out: """
      recovered 4 whole readings out of #2 to #5
      the ring has replaced #1
      the last whole reading is #5, of 2027-01-06T06:30:00Z
      writing resumes at #6

      """,
  }
}

test "a garbled or unfinished line is refused, and the rest are saved" {
  _ = hut("init --slots 4")
  outcome = hut("record", "@#!\n\n{first_line}{first_line.trim_suffix("4.2\n")}")
  expect outcome.code == 1 and outcome.out == "saved #1 2027-01-06T05:30:00Z\n"
  expect outcome.errors[2..] == [
    "hut: line 1 was NOT saved: expected TIME TEMPERATURE HUMIDITY PRESSURE WIND",
    "hut: line 4 was NOT saved: it has no line ending, so it may have been cut short",
  ]
}

test "a line with one number out of range is saved without it, and one with two is refused" {
  _ = hut("init --slots 8")
  outcome = hut(
    "record",
    """
      2027-01-06T05:30:00Z -3 100 742 9
      2027-01-06T05:40:00Z -3 100.4 742 9
      2027-01-06T05:50:00Z -9999 99 742.5 -
      2027-01-06T06:00:00Z -4 98 249.99 0
      2027-01-06T06:10:00Z -4 97 743 -0.01

      """,
  )
  expect outcome.code == 1 and outcome.out == """
    saved #1 2027-01-06T05:30:00Z
    saved #2 2027-01-06T05:40:00Z without humidity
    saved #3 2027-01-06T05:50:00Z without temperature
    saved #4 2027-01-06T06:00:00Z without pressure
    saved #5 2027-01-06T06:10:00Z without wind

    """
  expect outcome.errors[2..] == [
    "hut: line 2 was saved without humidity: the humidity isn't from 0 to 100",
    "hut: line 3 was saved without temperature: the temperature isn't from -100 to 70",
    "hut: line 4 was saved without pressure: the pressure isn't from 250 to 1100",
    "hut: line 5 was saved without wind: the wind speed isn't from 0 to 150",
  ]

  refused = hut(
    "record",
    """
      2027-01-06T06:20:00Z -4 743 97 5
      2027-01-06T06:20:00Z -4 100.4 743 5.123
      2027-01-06T06:20:00Z -4 100.4 743
      2027-01-06T06:20:00Z -4 100.4 743 5
      """,
  )
  expect refused.code == 1
    and refused.out == ""
    and refused.errors[3..] == [
      "hut: line 1 was NOT saved: the humidity isn't from 0 to 100 and the pressure isn't from 250 to 1100, so the columns may have shifted",
      "hut: line 2 was NOT saved: a measurement isn't - or a number with up to two decimal places",
      "hut: line 3 was NOT saved: expected TIME TEMPERATURE HUMIDITY PRESSURE WIND",
      "hut: line 4 was NOT saved: it has no line ending, so it may have been cut short",
    ]

  expect hut("export --to 2027-01-06T06:20:00Z") == Outcome {
    out: """
      kind,number,time,temperature_c,humidity_percent,pressure_hpa,wind_m_s,note
      reading,1,2027-01-06T05:30:00Z,-3.00,100.00,742.00,9.00,
      reading,2,2027-01-06T05:40:00Z,-3.00,,742.00,9.00,
      reading,3,2027-01-06T05:50:00Z,,99.00,742.50,,
      reading,4,2027-01-06T06:00:00Z,-4.00,98.00,,0.00,
      reading,5,2027-01-06T06:10:00Z,-4.00,97.00,743.00,,

      """,
  }
}

test "a line of more than 1,000 bytes is refused, and no part of it is a reading" {
  _ = hut("init --slots 8")
  lines = [
    "2027-01-06T06:20:00Z -5 96 744 6".pad_end(1000),
    "2027-01-06T06:25:00Z -5 96 744 7".pad_end(1001),
    " ".repeat(1001) + "2027-01-06T06:27:00Z -5 96 744 8",
    "2027-01-06T06:30:00Z -6 95 745 9",
  ]

  outcome = hut("record", "{lines.join("\n")}\n")
  expect outcome.out == "saved #1 2027-01-06T06:20:00Z\nsaved #2 2027-01-06T06:30:00Z\n"
  expect outcome.code == 1
    and outcome.errors[2..] == [
      "hut: line 2 was NOT saved: it's too long, at more than 1,000 bytes",
      "hut: line 3 was NOT saved: it's too long, at more than 1,000 bytes",
    ]
}

// Some are at the limit, and some at the sizes of the pieces that input is read in.
table Length | bytes: Int {
  short      | 40
  under      | 999
  limit      | 1000
  over       | 1001
  double     | 2002
  page       | 4096
  huge       | 70_000
}

type Filling = blank | reading_first | reading_last
type Lines = List<(Length, Filling)> where it.size <= 6

test "just the long lines are refused, each once, and the lines after them are unharmed" (
  lines: Lines,
  is_unfinished: Bool,
) {
  files.remove(hut_folder(), journal_name)
  _ = hut("init --slots 8")
  var input = "", saved = List<Text>(), warnings = List<Text>()
  for index, (length, filling) in lines {
    when = "2027-01-06T05:0{index}:00Z"
    input.add(match filling {
      :blank => " ".repeat(length.bytes)
      :reading_first => "{when} 1 2 700 4".pad_end(length.bytes)
      :reading_last => "{when} 1 2 700 4".pad_start(length.bytes)
    })

    has_ending = index < lines.size - 1 or not is_unfinished
    if has_ending { input.add("\n") }
    refusal = "hut: line {index + 1} was NOT saved"
    if length.bytes > 1000 {
      warnings.push("{refusal}: it's too long, at more than 1,000 bytes")
    } else if filling is not :blank and has_ending {
      saved.push("saved #{saved.size + 1} {when}\n")
    } else if filling is not :blank {
      warnings.push("{refusal}: it has no line ending, so it may have been cut short")
    }
  }

  outcome = hut("record", input)
  expect outcome.out == saved.join("") and outcome.errors[2..] == warnings
  expect outcome.code == if warnings.is_empty() { 0 } else { 1 }
}

test "a reading whose sync fails isn't called saved, and recording stops" {
  _ = hut("init --slots 4")
  Posix.fdatasync.answer_next(())  // This is the sync at startup.
  Posix.fdatasync.answer_next(SystemError { call: "fdatasync", cause: :other, message: "no" })

  outcome = hut("record", first_line + second_line)
  expect outcome.code == 3 and outcome.out == ""
  expect outcome.errors[2..]
    == ["hut: line 1 was NOT saved, and recording has stopped: fdatasync: no"]
}

test "a second recorder is refused" {
  _ = hut("init --slots 4")
  folder = hut_folder()
  with Storage = files.open(folder, journal_name, :update) {
    _ = Recorder.start()
    expect hut("record", first_line)
      == Outcome { code: 2, errors: ["hut: hut: another recorder is running, or a rebuild"] }
    expect hut("check").code == 0
  }
}

test "a recorder whose journal was removed and made again calls nothing saved" {
  _ = hut("init --slots 4")
  folder = hut_folder()
  with Storage = files.open(folder, journal_name, :update) {
    var writer = Recorder.start().0
    files.remove(folder, journal_name)
    expect hut("init --slots 8").code == 0
    expect writer.save(readings.parse(first_line).reading) fails CannotWrite.displaced
  }
}

test "record and init refuse a damaged header, and nothing writes to the file" {
  _ = hut("init --slots 8")
  _ = hut("record", first_line)
  write_in_journal(100, "x")
  write_in_journal(2 * 4096, "x")  // A recorder would put a marker here.
  before = bytes_of(journal_name)
  expect hut("record", second_line) == Outcome {
    code: 3,
    errors: ["hut: hut/weather.journal: it isn't a journal, or its header is damaged"],
  }

  expect hut("init").code == 2 and hut("check").code == 3 and hut("export --every 10m").code == 3
  expect bytes_of(journal_name) == before
}

test "record refuses a journal with another's header, and changes nothing" {
  _ = hut("init --slots 8")
  _ = hut("record", lines_at("05:00 05:10 05:20"))
  write_in_journal(0, files.create(hut_folder(), "other", 8, 600).encode())
  before = bytes_of(journal_name)
  expect hut("record", lines_at("05:30")) == Outcome {
    code: 3,
    errors: [
      "hut: hut: most slots hold blocks that belong elsewhere, so the header may be another journal's",
    ],
  }

  expect bytes_of(journal_name) == before
}

test "a misplaced block costs one number, and its slot is used again a lap later" {
  _ = hut("init --slots 5")
  _ = hut("record", first_line.repeat(2))
  write_in_journal(4 * 4096, bytes_of(journal_name)[4096..2 * 4096])
  for number in [3, 5, 6, 7, 8, 9] {
    expect hut("record", first_line).out == "saved #{number} 2027-01-06T05:30:00Z\n"
    losses = hut("check").out.lines().filter(line => line.starts_with("lost")).join("\n")
    expect losses
      == if number < 9 { "lost #4: overwritten by a block that belongs elsewhere" } else { "" }
  }
}
