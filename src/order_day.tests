import ./sample_days { at, day_of, order_day_of }
import ./scenes { dec_1, local }

test "an 08:00 trip isn't due at 08:15:00, and is a moment later" {
  with settings.Given = settings.give(CityClock { utc_offset: 1h * -3 }) {
    day = order_day_of(day_of("08:00", []))
    later = each(0s, 1us)
    Clock.now.answer_next(local(dec_1, "08:15") + later)
    expect day.is_due(at("08:00")) == (later > 0s)
  }
}
