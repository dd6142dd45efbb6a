// Which trips an excuse asks for, or a grant covers.
import json { Json }
import sql { Row }
import time { Date }
import ./service_day { ClockTime, Second }
import ./timetables { Timetables }

// The same stretch of each of some service days. All four ends are included.
pub data Bounds { first_day: Date, last_day: Date, from: ClockTime, through: ClockTime }
  where first_day <= last_day, "last_day can't be before first_day",
    from.second <= through.second,
    "through can't be before from, in a service day that runs from 03:00 to 02:59"

pub Bounds is Json { is_saved = true }

pub Bounds is Row {
  from as "from_time"
  through as "through_time"
}

pub spec fn is_within(bounds: Bounds, day: Date, at: Int) -> Bool {
  not (day < bounds.first_day
    or day > bounds.last_day
    or at < bounds.from.second
    or at > bounds.through.second)
}

pub fn Bounds.has_day(self, day: Date) -> Bool { @first_day <= day <= @last_day }

pub fn Bounds.covers(self, day: Date, at: Second) -> Bool {
  @has_day(day) and @from.second <= at <= @through.second
}

pub fn Bounds.includes(self, other: Bounds) -> Bool {
  claim result
    == (@first_day <= other.first_day
      and other.last_day <= @last_day
      and @from.second <= other.from.second
      and other.through.second <= @through.second)

  // So a grant never covers a trip that wasn't asked for.
  claim every day: Date, at: Second {
    if result and is_within(other, day, at) { is_within(self, day, at) }
  }

  @covers(other.first_day, other.from.second) and @covers(other.last_day, other.through.second)
}

pub fn Bounds.overlap(self, other: Bounds) -> Bounds? {
  claim every day: Date, at: Second {
    (result is some(both) and is_within(both, day, at))
      == (is_within(self, day, at) and is_within(other, day, at))
  }

  (first_day, last_day) = (max(@first_day, other.first_day), min(@last_day, other.last_day))
  from = ClockTime { second: max(@from.second, other.from.second) }
  through = ClockTime { second: min(@through.second, other.through.second) }
  if first_day > last_day or from.second > through.second { return none }
  Bounds { first_day, last_day, from, through }
}

// Returns the day and the time of each scheduled trip that's covered.
pub fn Bounds.trips_in(self, ordered: Timetables) -> List<(Date, Second)> {
  claim every day: Date, at: Second {
    result.has((day, at)) == (is_within(self, day, at) and is_scheduled(ordered, day, at))
  }

  var trips = List<(Date, Second)>()
  dates = @first_day.through(@last_day)
  for index, date in dates {
    invariant every day: Date, at: Second {
      trips.has((day, at))
        == (dates[..index].has(day) and is_within(self, day, at) and is_scheduled(ordered, day, at))
    }

    covered = ordered.on(date).departures.filter(due => @covers(date, due.second))
    trips += covered.map(due => (date, due.second))
  }

  trips
}

spec fn is_scheduled(ordered: Timetables, day: Date, at: Int) -> Bool {
  any due in ordered.on(day).departures { due.second == at }
}
