// A weather reading, and the line of text that the operator gives it as.
import time

pub type Value = Decimal(2)

// The ranges are wider than any weather at a hut, so a value outside them is a sensor's fault.
pub type Temperature = Value where -100 <= it <= 70  // degrees Celsius
pub type Humidity = Value where 0 <= it <= 100       // percent
pub type Pressure = Value where 250 <= it <= 1100    // hectopascals
pub type Wind = Value where 0 <= it <= 150           // meters per second

// A measurement is none if its sensor gave nothing, as when the wind vane is iced up.
pub data Reading {
  time: Moment,
  temperature: Temperature?,
  humidity: Humidity?,
  pressure: Pressure?,
  wind: Wind?,
}

pub table BadLine | message: Str {
  unfinished      | "it has no line ending, so it may have been cut short"
  wrong_fields    | "expected TIME TEMPERATURE HUMIDITY PRESSURE WIND"
  bad_time        | "the time isn't like 2027-01-06T05:30:00Z"
  bad_number      | "a measurement isn't - or a number with up to two decimal places"
  bad_temperature | "the temperature isn't from -100 to 70"
  bad_humidity    | "the humidity isn't from 0 to 100"
  bad_pressure    | "the pressure isn't from 250 to 1100"
  bad_wind        | "the wind speed isn't from 0 to 150"
}

// Reads a line such as "2027-01-06T05:30:00Z -12.5 81 742.3 14.2\n". The line ending is required,
// because a sender that dies partway through "14.2" leaves "1", which looks like a calm day.
pub fn parse(line: [u8]) -> Reading {
  claim if not line.ends_with("\n") { fails }

  if not line.ends_with("\n") { fail BadLine.unfinished }
  text = line.utf8() else fail BadLine.wrong_fields
  [when, temperature, humidity, pressure, wind] = text.words().list() else fail BadLine.wrong_fields
  Reading {
    time: time.parse(when) else fail BadLine.bad_time,
    temperature: measurement(temperature, value => Temperature.of(value), :bad_temperature),
    humidity: measurement(humidity, value => Humidity.of(value), :bad_humidity),
    pressure: measurement(pressure, value => Pressure.of(value), :bad_pressure),
    wind: measurement(wind, value => Wind.of(value), :bad_wind),
  }
}

fn measurement<T: Plain>(word: Str, in_range: fn(Value) -> T?, out_of_range: BadLine) -> T? {
  if word == "-" { return none }
  value = Value.read(word) else fail BadLine.bad_number
  some(in_range(value) else fail out_of_range)
}

// Formats a time in UTC, with a fraction of a second only if it has one.
pub fn time_text(moment: Moment) -> Text { "{time.Timestamp.of(moment)}" }
