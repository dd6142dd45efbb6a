import ./sample_days
import ./scenes { dec_2, local }

test "an 08:00 trip isn't due at 08:15:00, and is a moment later" {
  with settings.Given = settings.give(CityClock { utc_offset: 1h * -3 }) {
    date = Date { year: 2026, month: 12, day: 2 }
    (route_day, dropped) = (sample_days.day_of("08:00", []), sample_days.day_of("", []))
    loaded = OrderDay { date, route_day, record_ids: [], dropped }
    later = each(0s, 1us)
    Clock.now.answer_next(local(dec_2, "08:15") + later)
    expect loaded.is_due(loaded.route_day.trips[0]) == (later > 0s)
  }
}
