// Runs drawn holidays, among records, rulings, grants and closings, on the server and on a plain
// model.
import keys
import server/scenarios
import ./main { with_server }
import ./scenes {
  City, Week, add_holiday, admin, ask, challenge, close, decide, local, new_city, new_order, record,
  remove_holiday, rule, send, test_keys, timetable,
}
import ./shown_days { shown_trips, view }

with scenarios
with Keys, keys.KeyChecks = test_keys()

// These are too far apart for one's bus to satisfy another.
const clocks = ["08:00", "10:00", "12:00"]

table Day  | date: Str    | month: Str | trips: Str    | rush_trip: Str {
  saturday | "2027-01-30" | "2027-01"  | "10:00 12:00" | ""
  sunday   | "2027-01-31" | "2027-01"  | "08:00 10:00" | "10:00"
  monday   | "2027-02-01" | "2027-02"  | "08:00 12:00" | "08:00"
}

fn order_each_day(route: Str) -> Int {
  new_order(1, route, "2027-01-30 2027-02-01", Week {
    saturday: timetable("10:00 12:00"),
    sunday: timetable("08:00 10:00", rush_hour: "09:00 11:00"),
    weekday: timetable("08:00 12:00", rush_hour: "07:00 09:00"),
  })
}

type Time = Int where 0 <= it <= 2
type Verb = add | remove | add_and_remove | run | uphold | falsify | grant(Time) | close

data Grant { id: Int, day: Day, from: Int, through: Int }

data Model {
  order: Int,
  holidays: Set<Day> = Set(),
  runs: Set<(Day, Int)> = Set(),
  upheld: Map<(Day, Int), Bool> = Map(),  // It's true if the ruling listed a record.
  grants: List<Grant> = [],
  closed: Set<Text> = Set(),
}

fn Model.timetable(self, day: Day) -> Day {
  if @holidays.has(day) { :sunday } else { day }
}

fn Model.is_owed(self, day: Day, at: Int) -> Bool { @timetable(day).trips.contains(clocks[at]) }

fn Model.excuse_of(self, day: Day, at: Int) -> Int? {
  @grants
    .filter(each => each.day == day and each.from <= at <= each.through)
    .map(each => each.id)
    .min()
}

// Returns each trip's time, what it comes to, and its excuse.
fn Model.trips(self, day: Day) -> List<(Text, Int, Int?)> {
  var trips = List<(Text, Int, Int?)>()
  for at, clock in clocks {
    fine = if @timetable(day).rush_trip == clock { 2000 } else { 500 }
    if @upheld.get((day, at)) is some(true) {
      trips.push((clock, -fine, none))
    } else if @is_owed(day, at) {
      is_paid = @runs.has((day, at)) and not @upheld.has((day, at))
      excuse = @excuse_of(day, at)
      trips.push((clock, if is_paid { 5000 } else if excuse is none { -fine } else { 0 }, excuse))
    }
  }

  trips
}

fn every_day(order: Int) -> List<Text> { Day.all.map(day => view(order, day.date).body) }

fn statements() -> List<Text> {
  ["01", "02"].map(month => admin().get("/months/2027-{month}").body)
}

fn Model.step(edit self, city: City, verb: Verb, day: Day, at: Int) {
  if @closed.has(day.month) {
    expect add_holiday(admin(), @order, day.date).text_at("code") == "month_closed"
    expect remove_holiday(admin(), @order, day.date).text_at("code") == "month_closed"
    return
  }

  if verb is :run | :falsify {
    sent = record("A", "V{at}", local(day.date, clocks[at]))
    expect send(city.operator, [sent]).status() == 200
    @runs.add((day, at))
  }

  match verb {
    :run => {}
    :add => {
      expect add_holiday(admin(), @order, day.date).status() == 200
      @holidays.add(day)
    }
    :remove => {
      expect remove_holiday(admin(), @order, day.date).status() == 200
      _ = @holidays.swap_remove(day)
    }
    :add_and_remove => if not @holidays.has(day) {
      before = every_day(@order) + statements()
      expect add_holiday(admin(), @order, day.date).status() == 200
      expect remove_holiday(admin(), @order, day.date).status() == 200
      expect every_day(@order) + statements() == before
    }
    :uphold | :falsify => if @is_owed(day, at) and not @upheld.has((day, at)) {
      filed = challenge(city.representative, @order, day.date, clocks[at])
      false_ids: List<Int> = if verb is :falsify { [filed.int_at("record_id")] } else { [] }
      expect rule(city.auditor, filed.int_at("id"), "upheld", false_ids).status() == 200
      @upheld[(day, at)] = verb is :falsify
    }
    :grant(other) => {
      (from, through) = (min(at, other), max(at, other))
      filed = ask(city.operator, @order, day.date, "{clocks[from]} {clocks[through]}")
      covered = [0, 1, 2].filter(each => from <= each <= through and @is_owed(day, each))
      if covered.is_empty() {
        expect filed.status() == 404
      } else if covered.any(each => @excuse_of(day, each) is not none) {
        expect filed.text_at("code") == "already_asked"
      } else {
        expect decide(city.auditor, filed.int_at("id"), "granted").status() == 200
        @grants.push(Grant { id: filed.int_at("id"), day, from, through })
      }
    }
    :close => {
      expect close(city.auditor, day.month).status() == 200
      @closed.add(day.month)
    }
  }
}

test "holidays change just their own days of their own order, as in a plain model" (
  steps: [(Verb, Day, Time); 24],
) {
  set_time_limit(120s)
  with_server(() => {
    city = new_city()
    _ = admin().delete("/orders/1")
    var model = Model { order: order_each_day("A") }
    untouched = Model { order: order_each_day("B") }
    as_issued = every_day(untouched.order)
    for number, (verb, day, at) in steps {
      // An early closing would leave the other steps nothing to change.
      if verb is :close and number < 16 { continue }

      model.step(city, verb, day, at)
      for each_day in Day.all {
        shown = shown_trips(model.order, each_day.date)
        expect shown.map(trip => (copy trip.scheduled, trip.balance(), trip.excuse_id))
          == model.trips(each_day)
      }
    }

    expect every_day(untouched.order) == as_issued
    for month in ["2027-01", "2027-02"] {
      trips = Day.all
        .filter(day => day.month == month)
        .flat_map(day => model.trips(day) + untouched.trips(day))
      statement = admin().get("/months/{month}")
      expect statement.int_at("payments.0.service.trips") == trips.size
      expect statement.int_at("payments.0.earned_centavos")
          - statement.int_at("payments.0.fines_centavos")
        == trips.sum(trip => trip.1)
    }
  })
}
