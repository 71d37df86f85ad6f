// Words an export's rows as CSV.
part of export

pub const heading = "kind,number,time,temperature_c,humidity_percent,pressure_hpa,wind_m_s,note\n"

pub fn Row.csv(self) -> Text {
  // A reading's cells read back as that reading, each in its own column.
  claim if self is :reading(shown) { has_cells_of(result, shown.number, shown.reading) }

  // A gap says so, has no weather, and names its numbers or its times.
  claim if self is not :reading(_) { result.starts_with("GAP,,,,,,,") and result.ends_with("\n") }
  claim match self {
    :lost(run) => result.contains(run.text())
    :silence(since, until) => result.contains("between {time_text(since)} and {time_text(until)}")
    :nothing_before(first, _) => result.contains("before {time_text(first)}")
    :nothing_after(last) => result.contains("after {time_text(last)}")
    :reading(_) | :nothing_at_all => true
  }

  match self {
    :reading(Numbered { number, reading }) => reading_line(number, reading)
    :lost(run) => gap(run.text())
    :silence(since, until) => gap("no readings between {time_text(since)} and {time_text(until)}")
    :nothing_before(first, false) => gap("no readings before {time_text(first)}")
    :nothing_before(first, true) =>
      gap("no readings before {time_text(first)} (the ring has replaced older records)")
    :nothing_after(last) => gap("no readings after {time_text(last)}")
    :nothing_at_all => gap("the journal has no whole readings")
  }
}

fn reading_line(number: Int, reading: Reading) -> Text {
  claim has_cells_of(result, number, reading)

  when = time_text(reading.time)
  temperature = cell(reading.temperature)
  humidity = cell(reading.humidity)
  pressure = cell(reading.pressure)
  wind = cell(reading.wind)
  proof splits_into_cells(signed_decimal(number), when, temperature, humidity, pressure, wind)
  proof int_reads_back(number, 0)
  "reading,{number},{when},{temperature},{humidity},{pressure},{wind},\n"
}

proof fn splits_into_cells(a: [u8], b: [u8], c: [u8], d: [u8], e: [u8], f: [u8]) {
  require not a.has(','),
    not b.has(','),
    not c.has(','),
    not d.has(','),
    not e.has(','),
    not f.has(',')

  claim (
    "reading,".bytes + a + [','] + b + [','] + c + [','] + d + [','] + e + [','] + f + ",\n".bytes
  ).parts(',') == ["reading".bytes, a, b, c, d, e, f, "\n".bytes]

  parts_join("reading", ',', a)
  to_a = "reading".bytes + [','] + a
  parts_join(to_a, ',', b)
  to_b = to_a + [','] + b
  parts_join(to_b, ',', c)
  to_c = to_b + [','] + c
  parts_join(to_c, ',', d)
  to_d = to_c + [','] + d
  parts_join(to_d, ',', e)
  to_e = to_d + [','] + e
  parts_join(to_e, ',', f)
  to_f = to_e + [','] + f
  parts_join(to_f, ',', "\n")
  prove not "reading".bytes.has(',') and not "\n".bytes.has(',')
  prove to_a == "reading,".bytes + a
  prove to_f + [','] + "\n".bytes == to_f + ",\n".bytes
  prove to_a.parts(',') == ["reading".bytes, a]
  prove to_f.parts(',') == ["reading".bytes, a, b, c, d, e, f]
}

spec fn has_cells_of(line: [u8], number: Int, reading: Reading) -> Bool {
  cells = line.parts(',')
  cells.size == 8
    and cells[0] == "reading".bytes
    and parsed_int(cells[1]) == number
    and readings.is_time(cells[2], reading.time)
    and is_cell(cells[3], reading.temperature)
    and is_cell(cells[4], reading.humidity)
    and is_cell(cells[5], reading.pressure)
    and is_cell(cells[6], reading.wind)
    and cells[7] == "\n".bytes
}

spec fn is_cell(text: [u8], value: Value?) -> Bool {
  if value is some(measured) { readings.is_number(text, measured) } else { text.size == 0 }
}

fn cell(value: Value?) -> Text {
  claim is_cell(result, value) and not result.bytes.has(',')

  if value is some(measured) { measured.text() } else { "" }
}

// A gap's other cells are empty, so that nothing can mistake it for weather.
fn gap(note: Str) -> Text { "GAP,,,,,,,{note}\n" }
