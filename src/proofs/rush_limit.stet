// Each served rush trip has a different source. That's its bus, if it left at rush hour. A quiet
// bus can only be the own bus of a period's first or last trip, since any other is further off, so
// its source is that edge of the period.
part of rush_limit

pub proof fn valid_alignments_keep_it(day: RouteDay, matches: [Size?], stretch: Stretch) {
  require is_valid(day, matches)
  claim is_kept(day, matches, stretch)

  served = served_rush_trips(day, matches, stretch)
  sources = rush_buses(day, stretch).map(run => Source.rush_bus(run))
    + beginnings(day, stretch).map(period => Source.beginning(period))
    + endings(day, stretch).map(period => Source.ending(period))

  prove every trip in served { sources.has(source_of(day, matches, trip)) } by {
    source_is_in_reach(day, matches, stretch, trip)
  }

  prove every later in 0..served.size {
    every earlier in 0..later {
      source_of(day, matches, served[earlier]) != source_of(day, matches, served[later])
    }
  } by {
    sources_differ(day, matches, served[earlier], served[later])
  }

  pigeonhole(served, trip => source_of(day, matches, trip), sources)
}

spec type Source = rush_bus(Int) | beginning(RushPeriod) | ending(RushPeriod) | unserved

spec fn source_of(day: RouteDay, matches: [Size?], trip: Int) -> Source {
  opaque
  served = matches.get(trip) else return :unserved
  run = served else return :unserved
  scheduled = day.trips.get(trip) else return :unserved
  bus = day.runs.get(run) else return :unserved
  if day.is_rush(bus.at) { return :rush_bus(run) }
  period = day.rush_hours.first_where(each => each.from.second <= scheduled.at < each.until.second)
    else return :unserved
  if bus.at < scheduled.at { :beginning(period) } else { :ending(period) }
}

proof fn source_is_in_reach(day: RouteDay, matches: [Size?], stretch: Stretch, trip: Int) {
  require is_valid(day, matches), is_served_rush_trip(day, matches, trip)
  require stretch.first <= day.trips[trip].at <= stretch.last
  claim match source_of(day, matches, trip) {
    :rush_bus(run) => rush_buses(day, stretch).has(run)
    :beginning(period) => beginnings(day, stretch).has(period)
    :ending(period) => endings(day, stretch).has(period)
    :unserved => false
  }

  if matches[trip] is some(run) { prove range_list(0, day.runs.size)[run] == run }
}

proof fn sources_differ(day: RouteDay, matches: [Size?], earlier: Int, later: Int) {
  require is_valid(day, matches), earlier < later
  require is_served_rush_trip(day, matches, earlier), is_served_rush_trip(day, matches, later)
  claim source_of(day, matches, earlier) != source_of(day, matches, later)
}
