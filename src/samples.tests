// Readings and slots for other modules' tests.
import ./layout { Number, Record, Slot }
import ./readings { Reading }

// 2027-01-06T00:00:00Z
pub const midnight = Moment.from_seconds(1_799_193_600)

pub fn reading_at(minute: Int) -> Reading {
  Reading { time: midnight + 1m * minute, temperature: -4.5, humidity: 80, pressure: none, wind: 3 }
}

// A whole record, from a hut that takes a reading every ten minutes.
pub fn whole(number: Number) -> Slot { :whole(Record { number, reading: reading_at(10 * number) }) }
