// Tests `rebuild`.
import /src/files { journal_name }
import /src/main { Outcome, hut }
import /src/posix { Posix }
import /src/rebuild
import /src/recorder { Recorder }
import /src/scratch { bad_sectors_in_journal, bytes_of, hut_folder, is_missing, write_in_journal }
import /src/storage { Storage }
import ./helpers { first_line, header_warning, second_line }

with main

// Runs a rebuild that has to be refused, with nothing printed and no file changed.
fn refused_rebuild(options: Str) -> (u8, List<Text>) {
  before = bytes_of(journal_name)
  outcome = hut("rebuild {options}")
  expect outcome.out == "" and bytes_of(journal_name) == before
  expect is_missing("weather.journal.new") and is_missing("weather.journal.1")
  (outcome.code, outcome.errors)
}

test "a ring is rebuilt bigger and then smaller, with one history" {
  _ = hut("init --slots 4")
  _ = hut(
    "record",
    """
      2027-01-06T05:00:00Z -12.5 81 742.3 14.2
      2027-01-06T05:10:00Z -12.75 83 742.1 13
      2027-01-06T05:20:00Z -13 84 742 12.5
      2027-01-06T05:30:00Z -13.25 85 741.9 -
      2027-01-06T06:30:00Z -11 80 742.4 6
      2027-01-06T06:40:00Z -10.5 78 742.6 4.75

      """,
  )
  expect refused_rebuild("--slots 3")
    == (
      2,
      [
        "hut: hut: the history needs 4 slots, so ask for that many, or keep just the newest 3 numbers with --accept-loss",
      ],
    )

  expect hut("rebuild --slots 6") == Outcome {
    out: """
      rebuilt weather.journal: 6 slots, 28672 bytes, a reading every 600s
      recovered 4 whole readings out of #3 to #6
      the ring has replaced #1 to #2
      the last whole reading is #6, of 2027-01-06T06:40:00Z
      writing resumes at #7

      """,
    errors: ["hut: the old file is kept as weather.journal.1"],
  }

  expect hut(
    "record",
    """
      2027-01-06T06:50:00Z -10 77 742.8 3
      2027-01-06T07:00:00Z -9.5 75 743 2
      2027-01-06T07:10:00Z -9 74 743.1 0

      """,
  ).out
    == "saved #7 2027-01-06T06:50:00Z\nsaved #8 2027-01-06T07:00:00Z\nsaved #9 2027-01-06T07:10:00Z\n"
  expect hut("export --from 2027-01-06T05:00:00Z --to 2027-01-06T07:20:00Z") == Outcome {
    out: """
      kind,number,time,temperature_c,humidity_percent,pressure_hpa,wind_m_s,note
      GAP,,,,,,,no readings before 2027-01-06T05:30:00Z (the ring has replaced older records)
      reading,4,2027-01-06T05:30:00Z,-13.25,85.00,741.90,,
      GAP,,,,,,,no readings between 2027-01-06T05:30:00Z and 2027-01-06T06:30:00Z
      reading,5,2027-01-06T06:30:00Z,-11.00,80.00,742.40,6.00,
      reading,6,2027-01-06T06:40:00Z,-10.50,78.00,742.60,4.75,
      reading,7,2027-01-06T06:50:00Z,-10.00,77.00,742.80,3.00,
      reading,8,2027-01-06T07:00:00Z,-9.50,75.00,743.00,2.00,
      reading,9,2027-01-06T07:10:00Z,-9.00,74.00,743.10,0.00,

      """,
  }

  expect hut("rebuild --every 10m") == Outcome {
    code: 2,
    errors: ["hut: hut: the header is whole and gives the interval, so leave out --every"],
  }

  expect hut("rebuild --slots 2 --accept-loss") == Outcome {
    out: """
      rebuilt weather.journal: 2 slots, 12288 bytes, a reading every 600s
      recovered 2 whole readings out of #8 to #9
      the ring has replaced #1 to #7
      the last whole reading is #9, of 2027-01-06T07:10:00Z
      writing resumes at #10

      """,
    errors: ["hut: the old file is kept as weather.journal.2"],
  }
}

test "a rebuild mends a damaged header, given the interval" {
  _ = hut("init --slots 8")
  _ = hut("record", first_line)
  report = hut("check").out
  write_in_journal(100, "x")
  expect refused_rebuild("")
    == (
      3,
      [
        header_warning,
        "hut: hut: the interval was in the header, so give it with --every TIME, as for init",
      ],
    )

  expect hut("rebuild --every 90s") == Outcome {
    out: "rebuilt weather.journal: 8 slots, 36864 bytes, a reading every 90s\n{report}",
    errors: [header_warning, "hut: the old file is kept as weather.journal.1"],
  }

  expect hut("check") == Outcome { out: report }
  expect hut("record", second_line).out == "saved #2 2027-01-06T05:40:00Z\n"
}

test "a block from the file that a rebuild replaced doesn't pass as one of the new file's" {
  _ = hut("init --slots 4")
  _ = hut("record", first_line + second_line)
  _ = hut("rebuild")
  write_in_journal(4096, bytes_of("weather.journal.1")[4096..2 * 4096])
  expect hut("check") == Outcome {
    out: """
      recovered 1 whole reading out of #1 to #2
      lost #1: overwritten by a block that belongs elsewhere
      the last whole reading is #2, of 2027-01-06T05:40:00Z
      writing resumes at #3

      """,
  }
}

test "a rebuild refuses what check refuses, and a size that init would" {
  expect hut("rebuild") == hut("check")
  _ = hut("init --slots 2")
  for slots in ["1", "4294967296"] { expect refused_rebuild("--slots {slots}").0 == 2 }
  write_in_journal(each(0, 4096), "x".repeat(3 * 4096))
  checked = hut("check")
  expect refused_rebuild(each("", "--every 10m --accept-loss")) == (3, checked.errors)
}

test "a slot that can't be read is refused before a ring that's too small" {
  _ = hut("init --slots 4")
  _ = hut("record", first_line.repeat(3))
  before = bytes_of(journal_name)
  refusal = with Posix = bad_sectors_in_journal([2]) { hut("rebuild --slots 2") }
  expect refusal == Outcome {
    code: 3,
    errors: [
      "hut: hut: 1 slot can't be read, so try again later, or give up what may be there with --accept-loss",
    ],
  }

  expect bytes_of(journal_name) == before and is_missing("weather.journal.1")
  accepted = with Posix = bad_sectors_in_journal([2]) { hut("rebuild --slots 2 --accept-loss") }
  expect accepted.out.contains("lost #2: the disk can't read it")
  expect hut("rebuild").out.contains("lost #2: the disk can't read it")
}

test "a recorder and a rebuild each keep out the other, and a second rebuild" {
  _ = hut("init --slots 4")
  folder = hut_folder()
  busy: List<Text> = ["hut: hut: another recorder is running, or a rebuild"]
  with Storage = files.open(folder, journal_name, :update) {
    _ = Recorder.start()
    expect refused_rebuild("") == (2, busy)
  }

  _source = rebuild.open(folder, journal_name)
  expect refused_rebuild("") == (2, busy)
  expect hut("record", first_line) == Outcome { code: 2, errors: busy }
  expect hut("check").code == 0
}
