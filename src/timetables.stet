// Which trips a service order asks for on each kind of day.
import json { Json }
import time { Date }
import ./route_day { RushPeriod }
import ./service_day { ClockTime }

type Departures = List<ClockTime>
  where Set.of(it.map(at => at.second)).size == it.size, "has a time twice"

type RushHours = List<RushPeriod> where it.size <= 24, "has over 24 periods"

// The departures may be in any order.
pub data Timetable { departures: Departures, rush_hours: RushHours }

// A kind of day that's left out has no trips.
pub data Timetables {
  weekday: Timetable?,
  saturday: Timetable?,
  sunday: Timetable?,
  holidays: List<Date> = [],  // These have Sunday's timetable.
}

pub Timetables is Json { is_saved = true }

pub fn Timetables.on(self, day: Date) -> Timetable {
  chosen = if day.weekday() == 7 or @holidays.has(day) {
    @sunday
  } else if day.weekday() == 6 {
    @saturday
  } else {
    @weekday
  }

  chosen else Timetable { departures: [], rush_hours: [] }
}

pub fn Timetables.with_holiday(self, day: Date) -> Timetables {
  claim result.holidays == if @holidays.has(day) { @holidays } else { @holidays + [day] }
  claim if @sunday is some(sunday) {
    result.on(day) == sunday
  } else {
    result.on(day).departures.is_empty()
  }

  claim every other: Date {
    if other != day { result.on(other) == @on(other) }
  }

  if @holidays.has(day) { self } else { Timetables { ..self, holidays: @holidays + [day] } }
}

// An order may have come with the day listed more than once.
pub fn Timetables.without_holiday(self, day: Date) -> Timetables {
  claim every other: Date {
    result.holidays.has(other) == (other != day and @holidays.has(other))
  }

  claim result.on(day) == Timetables { ..self, holidays: [] }.on(day)
  claim every other: Date {
    if other != day { result.on(other) == @on(other) }
  }

  Timetables { ..self, holidays: @holidays.filter(holiday => holiday != day) }
}

pub proof fn removing_a_new_holiday_undoes_it(issued: Timetables, day: Date) {
  require not issued.holidays.has(day)
  claim issued.with_holiday(day).without_holiday(day) == issued
}
