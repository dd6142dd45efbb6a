// A service day runs from 03:00 local time to 03:00 the next morning, so that an evening's last
// buses belong to it. Times of day are counted from that start.
import error { Sentence }
import time { Date, YearMonth }

const starts_at_hour = 3

// Seconds since the service day began.
pub type Second = Int where 0 <= it < 86_400

// A time in a timetable, written as on a clock. "01:30" comes after "23:50".
pub data ClockTime { second: Second }

pub ClockTime is Shown {
  fn text(self) -> Text {
    "{clock_hour(@second).zero_pad(2)}:{(@second / 60 % 60).zero_pad(2)}"
  }
}

pub ClockTime is FromText {
  misfit = "must be a time such as 07:30"

  fn read(text: Str) -> ClockTime? {
    if text.size != 5 { return none }
    (hour_text, minute_text) = text.cut(':')
    hour = try time.Hour.of(try hour_text.parse_digits(10))
    minute = try time.MinuteOrSecond.of(try (try minute_text).parse_digits(10))
    if hour_text.size != 2 { return none }
    ClockTime { second: (hour + 24 - starts_at_hour) % 24 * 3600 + minute * 60 }
  }
}

pub fn clock_hour(second: Second) -> time.Hour { (second / 3600 + starts_at_hour) % 24 }

// Writes "08:00 of 2026-12-01" for an error's message, which takes numbers but no text or dates.
pub fn describe(day: Date, at: Second) -> Sentence {
  year: Sentence = "{two_digits(day.year / 100)}{two_digits(day.year % 100)}"
  date: Sentence = "{year}-{two_digits(day.month)}-{two_digits(day.day)}"
  "{two_digits(clock_hour(at))}:{two_digits(at / 60 % 60)} of {date}"
}

fn two_digits(number: Int) -> Sentence { "{number / 10}{number % 10}" }

// Brazil has had no daylight saving time since 2019, so an offset is all that a city needs.
pub data CityClock { utc_offset: Duration } where 1h * -12 <= utc_offset <= 14h

pub fn CityClock.start_of(self, day: Date) -> Moment {
  day.start_of_day() + 1h * starts_at_hour - @utc_offset
}

// Returns the service day that a moment is in, and how far into it. That's none beyond the
// calendar's years, 0 to 9999.
pub fn CityClock.locate(self, moment: Moment) -> (Date, Second)? {
  claim if result is some((day, second)) {
    @start_of(day) + 1s * second <= moment < @start_of(day) + 1s * (second + 1)
  }

  seconds = (moment + @utc_offset - 1h * starts_at_hour).seconds()
  day = Date.from_day_number(try time.DayNumber.of(seconds.floor_div(86_400)))
  (day, seconds.floor_mod(86_400))
}

pub fn CityClock.has_ended(self, month: YearMonth, now: Moment) -> Bool {
  // No month is over while a bus could still leave in it.
  claim if @locate(now) is some((today, _)) { result == (today > month.last_day()) }

  now >= @start_of(month.last_day()) + 24h
}

// After a month's end, operators and representatives have this many more service days.
const grace_days = 3

pub fn CityClock.earliest_closing(self, month: YearMonth) -> Moment {
  claim every now: Moment {
    if @locate(now) is some((today, _)) {
      (now >= result) == (today.day_number() > month.last_day().day_number() + 3)
    }
  }

  @start_of(month.last_day()) + 24h * (1 + grace_days)
}
