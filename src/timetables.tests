test "each day has its kind's timetable, and a holiday has Sunday's" {
  timetables = json.decode<Timetables>("""
    \{"weekday": \{"departures": ["06:00", "07:00", "08:00"], "rush_hours": []},
    "sunday": \{"departures": ["09:00"], "rush_hours": []},
    "holidays": ["2027-02-09"]}
    """)
  monday = Date { year: 2027, month: 2, day: 8 }
  week = monday.through(Date { ..monday, day: 14 })
  expect week.map(day => timetables.on(day).departures.size) == [3, 1, 3, 3, 3, 0, 1]
}

test "a Saturday has its own timetable, unless it's a holiday" {
  timetables = json.decode<Timetables>("""
    \{"saturday": \{"departures": ["09:00"], "rush_hours": []}, "holidays": ["2027-02-13"]}
    """)
  days = [Date { year: 2027, month: 2, day: 6 }, Date { year: 2027, month: 2, day: 13 }]
  expect days.map(day => timetables.on(day).departures.size) == [1, 0]
}
