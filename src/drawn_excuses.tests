// Runs drawn excuses and grants on the server, and on a plain model that keeps sets of trips.
import keys
import server/scenarios
import ./main { with_server }
import ./scenes { Week, ask, bounds, decide, new_city, new_order, test_keys, timetable, usual_week }
import ./shown_days { shown_trips }

with scenarios
with Keys, keys.KeyChecks = test_keys()

// These are in service-day order.
const clocks = ["03:00", "07:30", "07:31", "08:00", "12:00", "23:59", "00:30", "02:59"]

// The order runs from Friday the 4th to Monday the 7th. Saturday has its own trips, and Sunday
// none.
const scheduled = ["07:30 08:00 12:00 00:30", "03:00 08:00 02:59", "", "07:30 08:00 12:00 00:30"]

const week = Week { ..usual_week, saturday: timetable("02:59 08:00 03:00") }

type Day = Int where 0 <= it <= 3
type Time = Int where 0 <= it <= 7

// Each pair may be in either order.
data Span { days: (Day, Day), times: (Time, Time) }

fn ends(pair: (Int, Int)) -> (Int, Int) { (min(pair.0, pair.1), max(pair.0, pair.1)) }

fn date(day: Int) -> Text { "2026-12-0{day + 4}" }

fn Span.dates(self) -> Text { "{date(ends(@days).0)} {date(ends(@days).1)}" }

fn Span.stretch(self) -> Text { "{clocks[ends(@times).0]} {clocks[ends(@times).1]}" }

// Returns each day and time in the span, whether or not it has a trip.
fn Span.slots(self) -> List<(Int, Int)> {
  var slots = List<(Int, Int)>()
  for day in ends(@days).0..=ends(@days).1 {
    for clock in ends(@times).0..=ends(@times).1 { slots.push((day, clock)) }
  }

  slots
}

fn Span.trips(self) -> List<Text> {
  @slots()
    .filter(((day, clock)) => scheduled[day].contains(clocks[clock]))
    .map(((day, clock)) => "{day} {clocks[clock]}")
}

type Fate = left_open | withdrawn | refused | granted | narrowed(Span)

test "each trip is asked for once at most, and is excused by just the grant that covers it" (
  drawn: [(Span, Fate); 8],
) {
  set_time_limit(120s)
  with_server(() => {
    city = new_city()
    order = new_order(1, "A", "{date(0)} {date(3)}", week)
    var asked = Set<Text>(), excused = Map<Text, Int>()
    for (span, fate) in drawn {
      filed = ask(city.operator, order, span.dates(), span.stretch())
      if span.trips().is_empty() {
        expect filed.status() == 404
        continue
      }

      if span.trips().any(trip => asked.has(trip)) {
        expect filed.text_at("code") == "already_asked"
        continue
      }

      id = filed.int_at("id")
      if fate is not :withdrawn { asked.extend(span.trips()) }
      match fate {
        :left_open => {}
        :withdrawn => expect city.operator.delete("/excuses/{id}").status() == 204
        :refused => expect decide(city.auditor, id, "refused").status() == 200
        :granted => {
          expect decide(city.auditor, id, "granted").status() == 200
          for trip in span.trips() { excused[trip] = id }
        }
        :narrowed(less) => {
          reply = decide(city.auditor, id, "granted", bounds(less.dates(), less.stretch()))
          if less.slots().all(slot => span.slots().has(slot)) {
            expect reply.status() == 200
            for trip in less.trips() { excused[trip] = id }
          } else {
            expect reply.text_at("code") == "beyond_request"
          }
        }
      }
    }

    var waived = 0
    for day in 0..=3 {
      for trip in shown_trips(order, date(day)) {
        excuse_id = excused.get("{day} {trip.scheduled}")
        fine = if trip.is_rush { 2000 } else { 500 }
        lifted = if excuse_id is none { 0 } else { fine }
        expect trip.excuse_id == excuse_id
        expect trip.waived_centavos == lifted and trip.fine_centavos == fine - lifted
        waived += lifted
      }
    }

    statement = city.operator.get("/months/2026-12")
    expect statement.int_at("payments.0.waived_centavos") == waived
    expect statement.int_at("payments.0.service.missing_excused") == excused.size
  })
}
