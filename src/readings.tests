const half_past_five = Moment.from_seconds(1_799_213_400)

test "a line gives a time and four measurements" {
  expect parse("2027-01-06T05:30:00Z -12.5 81 742.35 14.2\n").reading == Reading {
    time: half_past_five,
    temperature: -12.5,
    humidity: 81,
    pressure: 742.35,
    wind: 14.2,
  }
}

test "an offset, tabs, CR LF and silent sensors are accepted" {
  expect parse(" 2027-01-06T06:30:00+01:00\t-  - - -\r\n").reading == Reading {
    time: half_past_five,
    temperature: none,
    humidity: none,
    pressure: none,
    wind: none,
  }
}

test "the ends of each range are accepted" {
  expect parse("2027-01-06T05:30:00Z -100 0 250 0\n").left_out is none
  expect parse("2027-01-06T05:30:00Z 70 100 1100 150\n").left_out is none
}

test "a line that's cut short is refused, wherever the cut is" {
  line = "2027-01-06T05:30:00Z -12.5 81 742.3 14.2\n"
  expect parse(line[..each(0..line.size)]) fails :unfinished
}

fn problem(line: Str) -> BadLine? {
  _ = parse("{line}\n") catch e { return e }
  none
}

test problem {
  "2027-01-06T05:30:00Z 1 2 700"       => :wrong_fields
  "2027-01-06T05:30:00Z 1 2 700 4 5"   => :wrong_fields
  "2027-02-30T05:30:00Z 1 2 700 4"     => :bad_time
  "2027-01-06T05:30:00 1 2 700 4"      => :bad_time
  "2027-01-06T05:30:00Z nan 2 700 4"   => :bad_number
  "2027-01-06T05:30:00Z 1.234 2 700 4" => :bad_number
  "2027-01-06T05:30:00Z 71 2 700 x"    => :bad_number
  "2027-01-06T05:30:00 71 2 700 4"     => :bad_time
  "2027-01-06T05:30:00Z 1 700 2 4"     => :out_of_range(:humidity, :pressure)
  "2027-01-06T05:30:00Z 1e30 - - -1"   => :out_of_range(:temperature, :wind)
  "2027-01-06T05:30:00Z 71 101 2 151"  => :out_of_range(:temperature, :humidity)
}

fn left_out(measurements: Str) -> Sensor? {
  parse("2027-01-06T05:30:00Z {measurements}\n").left_out
}

test left_out {
  "- - - -"         => none
  "-100.01 2 700 4" => :temperature
  "70.01 2 700 4"   => :temperature
  "1 -0.01 700 4"   => :humidity
  "1 100.01 700 4"  => :humidity
  "1 2 249.99 4"    => :pressure
  "1 2 1100.01 4"   => :pressure
  "1 2 700 -0.01"   => :wind
  "1 2 700 150.01"  => :wind
  "- - - 151"       => :wind
}

test "a number is out of range however large it is, so long as it's well formed" {
  huge = "9".repeat(30)
  good = each(huge, "-{huge}.25", "+{huge}.2500", "9.9e37", "-3.4028235E+38", "1e999", "{huge}0e-3")
  expect left_out("1 2 {good} 4") == :pressure
  bad = each("{huge}.125", "{huge}e-3", "{huge}x", "1e-30", "1e9999", "inf", "--{huge}")
  expect problem("2027-01-06T05:30:00Z 1 2 {bad} 4") == :bad_number
}

test "a time is shown in UTC" {
  expect time_text(half_past_five) == "2027-01-06T05:30:00Z"
  expect time_text(half_past_five + 250ms) == "2027-01-06T05:30:00.25Z"
}

fn time_kept(when: Str) -> Text { time_text(parse("{when} - - - -\n").reading.time) }

test time_kept {
  "0000-01-01T00:00:00Z"           => "0000-01-01T00:00:00Z"
  "9999-12-31T23:59:59.999999Z"    => "9999-12-31T23:59:59.999999Z"
  "2027-01-06T05:30:00.123456789Z" => "2027-01-06T05:30:00.123456Z"
  "2016-12-31T23:59:60Z"           => "2017-01-01T00:00:00Z"
}
