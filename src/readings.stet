// A weather reading, and the line of text that the operator gives it as.
import time

pub type Value = Decimal(2)

// The years 0 to 9999, which are all that RFC 3339 can spell.
pub type Time = Moment where time.min_millis <= it.ms() <= time.max_millis

// The ranges are wider than any weather at a hut, so a value outside them is a sensor's fault.
pub type Temperature = Value where -100 <= it <= 70  // degrees Celsius
pub type Humidity = Value where 0 <= it <= 100       // percent
pub type Pressure = Value where 250 <= it <= 1100    // hectopascals
pub type Wind = Value where 0 <= it <= 150           // meters per second

// A measurement is none if its sensor gave nothing, as when the wind vane is iced up.
pub data Reading {
  time: Time,
  temperature: Temperature?,
  humidity: Humidity?,
  pressure: Pressure?,
  wind: Wind?,
}

pub table BadLine | message: Str {
  unfinished      | "it has no line ending, so it may have been cut short"
  wrong_fields    | "expected TIME TEMPERATURE HUMIDITY PRESSURE WIND"
  bad_time        | "the time isn't like 2027-01-06T05:30:00Z"
  bad_number      | "a measurement isn't - or a number with up to two decimal places"
  bad_temperature | "the temperature isn't from -100 to 70"
  bad_humidity    | "the humidity isn't from 0 to 100"
  bad_pressure    | "the pressure isn't from 250 to 1100"
  bad_wind        | "the wind speed isn't from 0 to 150"
}

// Reads a line such as "2027-01-06T05:30:00Z -12.5 81 742.3 14.2\n". The line ending is required,
// because a sender that dies partway through "14.2" leaves "1", which looks like a calm day.
pub fn parse(line: [u8]) -> Reading {
  claim if not line.ends_with("\n") { fails }

  // The reading is what the line's five words say, each in its own field.
  claim if succeeds { says(line, result) }

  if not line.ends_with("\n") { fail BadLine.unfinished }
  text = line.utf8() else fail BadLine.wrong_fields
  [when, temperature, humidity, pressure, wind] = text.words().list() else fail BadLine.wrong_fields
  Reading {
    time: time.parse(when) else fail BadLine.bad_time,
    temperature: measurement(temperature, value => Temperature.of(value), :bad_temperature),
    humidity: measurement(humidity, value => Humidity.of(value), :bad_humidity),
    pressure: measurement(pressure, value => Pressure.of(value), :bad_pressure),
    wind: measurement(wind, value => Wind.of(value), :bad_wind),
  }
}

pub spec fn says(line: [u8], reading: Reading) -> Bool {
  words = line.word_list()
  words.size == 5
    and is_time(words[0], reading.time)
    and is_measurement(words[1], reading.temperature)
    and is_measurement(words[2], reading.humidity)
    and is_measurement(words[3], reading.pressure)
    and is_measurement(words[4], reading.wind)
}

// By RFC 3339, the word means this time, to the microsecond.
pub spec fn is_time(word: [u8], moment: Moment) -> Bool {
  time.parsed_timestamp(word) is some((seconds, nanos, _))
    and moment.micros() == seconds * 1_000_000 + nanos / 1000
}

pub spec fn is_number(word: [u8], value: Value) -> Bool {
  word.utf8() is some(text) and Value.read(text) == value
}

spec fn is_measurement(word: [u8], value: Value?) -> Bool {
  if value is some(measured) { is_number(word, measured) } else { word == "-".bytes }
}

fn measurement<T: Plain>(word: Str, in_range: fn(Value) -> T?, out_of_range: BadLine) -> T? {
  if word == "-" { return none }
  value = Value.read(word) else fail BadLine.bad_number
  some(in_range(value) else fail out_of_range)
}

// Formats a time in UTC, with a fraction of a second only if it has one.
pub fn time_text(moment: Moment) -> Text {
  claim if time.min_millis <= moment.ms() <= time.max_millis { is_time(result, moment) }
  claim time.has_only_timestamp_bytes(result)

  stamp = time.Timestamp.of(moment)
  text = "{stamp}"
  prove time.Timestamp.parse(text) == stamp
  text
}
