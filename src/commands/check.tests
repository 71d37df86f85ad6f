// Tests `check`, and that the other commands agree with it about damage.
import time
import /src/files { journal_name }
import /src/main { Outcome, hut }
import /src/posix { Posix }
import /src/scratch { bad_sectors_in_journal, bytes_of, hut_folder, write_in_journal }
import ./helpers { Sent, header_warning, lines_at, measurements, too_high }

with main

type HeaderByte = Int where 0 <= it < 4096

test "with only the header damaged, check and export print what they did before" (
  sent: Sent,
  at: HeaderByte,
  has_torn_slot: Bool,
) {
  files.remove(hut_folder(), journal_name)
  _ = hut("init --slots 5 --every 90s")
  _ = hut(
    "record",
    sent
      .map(reading => "{time.format(reading.time)} {measurements(reading, "-").join(" ")}\n")
      .join(""),
  )
  if has_torn_slot { write_in_journal(2 * 4096 + 100, "x") }
  checked = hut("check")
  exported = hut("export")

  write_in_journal(at, [~bytes_of(journal_name)[at]])
  expect hut("check") == Outcome { code: 3, out: checked.out, errors: [header_warning] }
  expect hut("export --every 90s")
    == Outcome { code: 3, out: exported.out, errors: [Text(header_warning)] + exported.errors }
}

test "a file of a journal's size that no journal owns is refused" {
  _ = hut("init --slots 2")
  write_in_journal(0, "x".repeat(3 * 4096))
  expect hut(each("check", "export", "export --every 10m")) == Outcome {
    code: 3,
    errors: ["hut: hut/weather.journal: it isn't a journal, or its header is damaged"],
  }
}

test "a torn reading beyond a slot that was passed over is reported by check, export and rebuild" {
  _ = hut("init --slots 8")
  unused = bytes_of(journal_name)[4096..2 * 4096]
  _ = hut("record", lines_at("05:00 05:10"))
  sound_report = hut("check").out
  sound_export = hut("export --to 2027-01-06T05:25:00Z").out

  // This leaves what a recorder would if it couldn't read slot 3, and then tears #4.
  _ = hut("record", lines_at("05:20 05:20"))
  write_in_journal(3 * 4096, unused)
  write_in_journal(4 * 4096, "snow")
  expect hut("check") == Outcome {
    out: """
      recovered 2 whole readings out of #1 to #2
      the last whole reading is #2, of 2027-01-06T05:10:00Z
      other slots that are damaged: 1
      writing resumes at #3

      """,
  }

  warning = "hut: other slots that are damaged: 1"
  expect hut("export --to 2027-01-06T05:25:00Z") == Outcome { out: sound_export, errors: [warning] }
  expect hut("export --after 4") == Outcome { code: 2, errors: [warning, too_high(3)] }
  expect hut("rebuild") == Outcome {
    out: "rebuilt weather.journal: 8 slots, 36864 bytes, a reading every 600s\n{sound_report}",
    errors: [warning, "hut: the old file is kept as weather.journal.1"],
  }
}

test "export and rebuild warn of other slots that can't be read too" {
  _ = hut("init --slots 3")
  write_in_journal(3 * 4096, "snow")
  command = each("export", "rebuild --accept-loss")
  outcome = with Posix = bad_sectors_in_journal([2]) { hut(command) }
  expect outcome.code == 0 and not outcome.out.contains("other slots")
  expect outcome.errors.first_items(2)
    == ["hut: other slots that are damaged: 1", "hut: other slots that can't be read: 1"]
}
