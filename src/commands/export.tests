// Tests `export`, with and without `--after`.
import tasks
import time
import /src/export
import /src/files { journal_name }
import /src/main { Outcome, hut }
import /src/samples
import /src/scratch { hut_folder, write_in_journal }
import ./helpers {
  Sent, first_line, header_warning, measurements, record_odd_lines, second_line, too_high,
}

with main

test "an export gives back what was recorded, and shows an outage" {
  _ = hut("init --slots 4")
  _ = hut("record", "{first_line}{second_line}2027-01-06T09:00:00Z -9 70 744 2\n")
  expect hut("export --to 2027-01-06T09:00:00Z") == Outcome {
    out: """
      kind,number,time,temperature_c,humidity_percent,pressure_hpa,wind_m_s,note
      reading,1,2027-01-06T05:30:00Z,-12.50,81.00,742.30,14.20,
      reading,2,2027-01-06T05:40:00Z,-12.75,83.00,742.10,,
      GAP,,,,,,,no readings between 2027-01-06T05:40:00Z and 2027-01-06T09:00:00Z

      """,
  }

  expect hut("export --from 2027-01-06T09:00:00Z --to 2027-01-06T08:00:00Z").code == 2
}

test "an export keeps ties in the order of their numbers, and shows the gaps at both ends" {
  _ = record_odd_lines()
  expect hut("export --from 2027-01-06T04:00:00Z --to 2027-01-06T10:00:00Z") == Outcome {
    out: """
      kind,number,time,temperature_c,humidity_percent,pressure_hpa,wind_m_s,note
      GAP,,,,,,,no readings before 2027-01-06T05:00:00Z (the ring has replaced older records)
      reading,2,2027-01-06T05:00:00Z,-12.50,81.00,742.30,14.20,
      reading,3,2027-01-06T06:30:00Z,,,,,
      reading,5,2027-01-06T06:30:00Z,,,,,
      GAP,,,,,,,no readings between 2027-01-06T06:30:00Z and 2027-01-06T08:00:00.123456Z
      reading,4,2027-01-06T08:00:00.123456Z,-0.50,100.00,1100.00,0.00,
      GAP,,,,,,,no readings after 2027-01-06T08:00:00.123456Z

      """,
  }

  expect hut("export --from 2027-01-06T08:30:00Z --to 2027-01-06T08:45:00Z")
    == Outcome { out: "{export.heading}GAP,,,,,,,no readings after 2027-01-06T08:00:00.123456Z\n" }
}

// The claims allow a line to be refused, so this shows that good ones aren't.
test "any good readings are saved, and the newest come back just as they were sent" (sent: Sent) {
  files.remove(hut_folder(), journal_name)
  _ = hut("init --slots 5")
  var input = "", saved = "", kept = List<(Moment, Text)>()
  for index, reading in sent {
    input.add("{time.format(reading.time)} {measurements(reading, "-").join(" ")}\n")
    when = "{time.Timestamp.of(reading.time)}"
    saved.add("saved #{index + 1} {when}\n")
    if index >= sent.size - 5 {
      kept.push((reading.time, "reading,{index + 1},{when},{measurements(reading, "").join(",")},"))
    }
  }

  recorded = hut("record", input)
  expect recorded.code == 0 and recorded.out == saved
  exported = hut("export")
  expect exported.code == 0
  expect exported.out.lines()[1..].filter(row => not row.starts_with("GAP,")).map(row => Text(row))
    == kept.sorted_by(((when, _)) => when).map(((_, row)) => row)
}

test "with no --to, a wait until now is judged by the journal's own interval" {
  _ = hut("init --slots 4 --every 2h")
  when = "{time.Timestamp.of(Clock.now())}"
  _ = hut("record", "{when} 1 2 700 4\n")
  _ = tasks.sleep(179m)
  expect not hut("export").out.contains("GAP")
  _ = tasks.sleep(2m)
  expect hut("export").out.ends_with("GAP,,,,,,,no readings after {when}\n")
}

test "a fetch has just what's new, even if it reached the journal late" {
  _ = hut("init --slots 10")
  _ = hut(
    "record",
    """
      2027-01-06T05:00:00Z -12.5 81 742.3 14.2
      2027-01-06T06:00:00Z -12 82 742.1 13
      2027-01-06T06:10:00Z -11.75 82 742 12.5
      2027-01-06T06:20:00Z -11.5 80 742 11
      2027-01-06T06:30:00Z -11 79 742.2 -
      2027-01-06T06:05:00Z -11.9 82 742.05 12.75
      2027-01-06T07:30:00Z -9 70 744 2

      """,
  )
  expect hut("export --after 0 --to 2027-01-06T06:05:00Z") == Outcome {
    out: """
      kind,number,time,temperature_c,humidity_percent,pressure_hpa,wind_m_s,note
      reading,1,2027-01-06T05:00:00Z,-12.50,81.00,742.30,14.20,
      GAP,,,,,,,no readings between 2027-01-06T05:00:00Z and 2027-01-06T06:00:00Z
      reading,2,2027-01-06T06:00:00Z,-12.00,82.00,742.10,13.00,

      """,
  }

  expect hut("export --after 4 --to 2027-01-06T07:40:00Z") == Outcome {
    out: """
      kind,number,time,temperature_c,humidity_percent,pressure_hpa,wind_m_s,note
      reading,6,2027-01-06T06:05:00Z,-11.90,82.00,742.05,12.75,
      reading,5,2027-01-06T06:30:00Z,-11.00,79.00,742.20,,
      GAP,,,,,,,no readings between 2027-01-06T06:30:00Z and 2027-01-06T07:30:00Z
      reading,7,2027-01-06T07:30:00Z,-9.00,70.00,744.00,2.00,

      """,
  }

  expect hut("export --after 3 --from 2027-01-06T06:10:00Z --to 2027-01-06T06:30:00Z") == Outcome {
    out: "{export.heading}reading,4,2027-01-06T06:20:00Z,-11.50,80.00,742.00,11.00,\n",
  }

  expect hut("export --after 7 --to 2027-01-06T07:40:00Z") == Outcome { out: export.heading }
  expect hut("export --after 8") == Outcome { code: 2, errors: [too_high(8)] }
}

test "a fetch says if the ring has replaced #N or a higher number, and if the hut has gone quiet" {
  _ = hut("init --slots 3")
  _ = hut(
    "record",
    """
      2027-01-06T05:00:00Z -12.5 81 742.3 14.2
      2027-01-06T08:20:00Z -9.5 74 743.1 6
      2027-01-06T08:30:00Z -9.25 73 743.2 -
      2027-01-06T08:40:00Z -9 70 744 2

      """,
  )
  replaced =
    "GAP,,,,,,,no readings before 2027-01-06T08:20:00Z (the ring has replaced older records)\n"
  oldest = "reading,2,2027-01-06T08:20:00Z,-9.50,74.00,743.10,6.00,\n"
  rest = """
    reading,3,2027-01-06T08:30:00Z,-9.25,73.00,743.20,,
    reading,4,2027-01-06T08:40:00Z,-9.00,70.00,744.00,2.00,

    """
  command = "export --to 2027-01-06T08:45:00Z"
  for after in [0, 1] {
    expect hut("{command} --after {after}")
      == Outcome { out: "{export.heading}{replaced}{oldest}{rest}" }
  }

  expect hut("{command} --after 2") == Outcome { out: "{export.heading}{rest}" }
  expect hut(command) == Outcome { out: "{export.heading}{oldest}{rest}" }

  _ = hut("record", "2072-01-06T08:45:00Z -8.9 70 744 2\n2027-01-06T08:50:00Z -8.75 69 744.1 3\n")
  Clock.now.answer_next(samples.midnight + 12h)
  expect hut("export --after 6") == Outcome {
    out: "{export.heading}GAP,,,,,,,no readings between 2027-01-06T08:50:00Z and 2072-01-06T08:45:00Z\n",
  }
}

test "--after takes only a whole number from 0 up" {
  _ = hut("init --slots 8")
  _ = hut("record", first_line.repeat(5))
  outcome = hut("export --after={each("4.5", "-1", "four", "#4", "1e0", "0x1", "")}")
  expect outcome.code == 2 and outcome.out == "" and outcome.errors[0].contains("--after")
}

test "--after has to be below the number at which writing resumes, and may be a lost one" {
  _ = hut("init --slots 4")
  expect hut("export --after 0")
    == Outcome { out: "{export.heading}GAP,,,,,,,the journal has no whole readings\n" }
  expect hut("export --after 1") == Outcome { code: 2, errors: [too_high(1)] }

  _ = hut("record", first_line + second_line)
  write_in_journal(2 * 4096 + 100, "x")
  expect hut("export --after 2 --to 2027-01-06T05:31:00Z") == Outcome { out: export.heading }
  expect hut("export --after {each(3, 4, Int.max_value())}")
    == Outcome { code: 2, errors: [too_high(3)] }
}

test "export takes --every just when the header is damaged, and judges gaps by it" {
  _ = hut("init --slots 8")
  _ = hut("record", first_line + second_line)
  expect hut("export --every 10m") == Outcome {
    code: 2,
    errors: ["hut: hut: the header is whole and gives the interval, so leave out --every"],
  }

  write_in_journal(100, "x")
  expect hut("export") == Outcome {
    code: 3,
    errors: [
      header_warning,
      "hut: hut: the interval was in the header, so give it with --every TIME, as for init",
    ],
  }

  expect not hut("export --every 10m --to 2027-01-06T05:41:00Z").out.contains("GAP")
  expect hut("export --every 5m --to 2027-01-06T05:41:00Z").out.contains("no readings between")
  for bad in ["0s", "1.5s"] {
    expect hut("export --every {bad}") is Outcome { code: 2, out: "", .. }
  }
}

test "a fetch does without a damaged header, given the interval" {
  _ = hut("init --slots 8")
  _ = hut("record", first_line + second_line)
  write_in_journal(100, "x")
  expect hut("export --after 1 --every 5m --to 2027-01-06T05:41:00Z") == Outcome {
    code: 3,
    out: """
      kind,number,time,temperature_c,humidity_percent,pressure_hpa,wind_m_s,note
      GAP,,,,,,,no readings between 2027-01-06T05:30:00Z and 2027-01-06T05:40:00Z
      reading,2,2027-01-06T05:40:00Z,-12.75,83.00,742.10,,

      """,
    errors: [header_warning],
  }

  expect hut("export --after 3 --every 5m")
    == Outcome { code: 2, errors: [header_warning, too_high(3)] }
  expect hut("export --after {each(1, 3)}") == hut("export")
}
