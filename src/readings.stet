// A weather reading, and the line of text that the operator gives it as.
import time

pub type Value = Decimal(2)

// The years 0 to 9999, which are all that RFC 3339 can spell.
pub type Time = Moment where time.min_millis <= it.ms() <= time.max_millis

// The ranges are wider than any weather at a hut, so a value outside them is a sensor's fault.
pub type Temperature = Value where -100 <= it <= 70  // degrees Celsius
pub type Humidity = Value where 0 <= it <= 100       // percent
pub type Pressure = Value where 250 <= it <= 1100    // hectopascals
pub type Wind = Value where 0 <= it <= 150           // meters per second

// A measurement is none if its sensor gave nothing, as when the wind vane is iced up.
pub data Reading {
  time: Time,
  temperature: Temperature?,
  humidity: Humidity?,
  pressure: Pressure?,
  wind: Wind?,
}

pub table Sensor | complaint: Str {
  temperature    | "the temperature isn't from -100 to 70"
  humidity       | "the humidity isn't from 0 to 100"
  pressure       | "the pressure isn't from 250 to 1100"
  wind           | "the wind speed isn't from 0 to 150"
}

// If one sensor's number was out of range, the reading lacks it.
pub data Parsed { reading: Reading, left_out: Sensor? = none }

pub type BadLine = unfinished | wrong_fields | bad_time | bad_number | out_of_range(Sensor, Sensor)

pub BadLine is Shown {
  fn text(self) -> Text {
    match self {
      :unfinished => "it has no line ending, so it may have been cut short"
      :wrong_fields => "expected TIME TEMPERATURE HUMIDITY PRESSURE WIND"
      :bad_time => "the time isn't like 2027-01-06T05:30:00Z"
      :bad_number => "a measurement isn't - or a number with up to two decimal places"
      :out_of_range(one, other) =>
        "{one.complaint} and {other.complaint}, so the columns may have shifted"
    }
  }
}

// Reads a line such as "2027-01-06T05:30:00Z -12.5 81 742.3 14.2\n". The line ending is required,
// because a sender that dies partway through "14.2" leaves "1", which looks like a calm day.
pub fn parse(line: [u8]) -> Parsed {
  claim if not line.ends_with("\n") { fails }

  // The reading is what the line's five words say, each in its own field.
  claim if succeeds { says(line, result) }

  if not line.ends_with("\n") { fail BadLine.unfinished }
  text = line.utf8() else fail BadLine.wrong_fields
  [when, temperature, humidity, pressure, wind] = text.words().list() else fail BadLine.wrong_fields
  var faulty = List<Sensor>()
  reading = Reading {
    time: time.parse(when) else fail BadLine.bad_time,
    temperature: measurement(
      temperature,
      value => Temperature.of(value),
      :temperature,
      edit faulty,
    ),
    humidity: measurement(humidity, value => Humidity.of(value), :humidity, edit faulty),
    pressure: measurement(pressure, value => Pressure.of(value), :pressure, edit faulty),
    wind: measurement(wind, value => Wind.of(value), :wind, edit faulty),
  }

  if faulty.size > 1 { fail BadLine.out_of_range(faulty[0], faulty[1]) }
  Parsed { reading, left_out: faulty.first() }
}

// Each value is the one that was given, except that the one that's named as left out is missing.
// That one was given, and isn't a number in its range.
pub spec fn says(line: [u8], parsed: Parsed) -> Bool {
  words = line.word_list()
  Parsed { reading, left_out } = parsed
  words.size == 5
    and is_time(words[0], reading.time)
    and is_measurement(words[1], reading.temperature, left_out == :temperature, -100, 70)
    and is_measurement(words[2], reading.humidity, left_out == :humidity, 0, 100)
    and is_measurement(words[3], reading.pressure, left_out == :pressure, 250, 1100)
    and is_measurement(words[4], reading.wind, left_out == :wind, 0, 150)
}

// By RFC 3339, the word means this time, to the microsecond.
pub spec fn is_time(word: [u8], moment: Moment) -> Bool {
  time.parsed_timestamp(word) is some((seconds, nanos, _))
    and moment.micros() == seconds * 1_000_000 + nanos / 1000
}

pub spec fn is_number(word: [u8], value: Value) -> Bool {
  word.utf8() is some(text) and Value.read(text) == value
}

spec fn is_measurement(
  word: [u8],
  value: Value?,
  is_left_out: Bool,
  low: Value,
  high: Value,
) -> Bool {
  if is_left_out {
    is_in_range =
      word.utf8() is some(text) and Value.read(text) is some(given) and low <= given <= high
    return value is none and word != "-".bytes and not is_in_range
  }

  if value is some(measured) { is_number(word, measured) } else { word == "-".bytes }
}

// A number that's out of range gives none, and its sensor is added to `faulty`.
fn measurement<T: Plain>(
  word: Str,
  in_range: fn(Value) -> T?,
  sensor: Sensor,
  edit faulty: List<Sensor>,
) -> T? {
  if word == "-" { return none }
  if Value.read(word) is some(value) {
    if in_range(value) is some(measured) { return measured }
  } else if not is_number_of_any_size(word) {
    fail BadLine.bad_number
  }

  faulty.push(sensor)
  none
}

// Whether Value.read would accept this if a Value had no limit. A broken sensor may well give
// 9.9e37.
fn is_number_of_any_size(word: Str) -> Bool {
  zeroed = word.bytes.map(byte => if byte.is_digit() { u8('0') } else { byte })
  if Value.read(zeroed.utf8_lossy()) is none { return false }

  lower = word.lower_ascii()
  (digits, exponent) = lower.cut('e')
  (whole, fraction) = digits.cut('.')
  last_nonzero = concat([whole, fraction else ""]).find_last_where(byte => byte != '0') else 0
  places = last_nonzero + 1 - whole.size
  places - 2 <= (exponent?.to_int() else 0)  // The exponent makes up for any places beyond two.
}

// Formats a time in UTC, with a fraction of a second only if it has one.
pub fn time_text(moment: Moment) -> Text {
  claim if time.min_millis <= moment.ms() <= time.max_millis { is_time(result, moment) }
  claim time.has_only_timestamp_bytes(result)

  stamp = time.Timestamp.of(moment)
  text = "{stamp}"
  prove time.Timestamp.parse(text) == stamp
  text
}
