const rio = CityClock { utc_offset: 1h * -3 }

fn moment(text: Str) -> Moment { time.parse(text) else panic("that's a timestamp") }

expect ClockTime.read("03:00") == ClockTime { second: 0 }
expect ClockTime.read("02:59") == ClockTime { second: 86_340 }

test "a time that isn't HH:MM is refused" {
  expect ClockTime.read(each("", "7:30", "7:300", "007:3", "24:00", "07:60", "+7:30", "07.30"))
    is none
}

test "each minute of the day reads back" {
  for minute in 0..1440 {
    at = ClockTime { second: minute * 60 }
    expect ClockTime.read("{at}") == at
  }
}

test "the small hours belong to the day before" {
  expect rio.locate(moment("2027-02-01T02:59:59-03:00"))
    == (Date { year: 2027, month: 1, day: 31 }, 86_399)
  expect rio.locate(moment("2027-02-01T06:00:00Z")) == (Date { year: 2027, month: 2, day: 1 }, 0)
  expect rio.locate(moment("0000-01-01T00:00:00Z")) is none
}

test "a month ends with its last service day" {
  january = YearMonth { year: 2027, month: 1 }
  expect not rio.has_ended(january, moment("2027-02-01T02:59:59-03:00"))
  expect rio.has_ended(january, moment("2027-02-01T03:00:00-03:00"))
}

test "a message spells a day and a time as a request does" (day: Date, second: Second) {
  expect error.conflict(describe(day, second)).public_message() == "{ClockTime { second }} of {day}"
}
