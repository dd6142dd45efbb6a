test "each day has its kind's timetable, and a holiday has Sunday's" {
  timetables = json.decode<Timetables>("""
    \{"weekday": \{"departures": ["06:00", "07:00", "08:00"], "rush_hours": []},
    "sunday": \{"departures": ["09:00"], "rush_hours": []},
    "holidays": ["2027-02-09"]}
    """)
  monday = Date { year: 2027, month: 2, day: 8 }
  week = monday.through(Date { ..monday, day: 14 })
  expect week.map(day => timetables.on(day).departures.size) == [3, 1, 3, 3, 3, 0, 1]
}
