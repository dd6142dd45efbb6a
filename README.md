# Bus Trips Owed

An HTTP service on Postgres that matches the trips that bus companies ran to the ones that a city
ordered. Riders' representatives challenge trips that never came, and companies ask to be excused for
a flood or a closed road. Auditors settle both and close the month, which fixes each company's payment
and a table of the worst served routes and hours.

## Running it

Build it with `stet release`, and run the program in out/. It needs Postgres 14 or later, with the
standard `btree_gist` extension available, and creates its own tables.

| Setting | Meaning |
|-|-|
| `DATABASE_URL` | The Postgres database. Several copies of the server may share it |
| `ADMIN_TOKEN` | The first admin's bearer token, of at least 16 bytes. To end it, change it and restart every copy |
| `UTC_OFFSET_HOURS` | The city's time zone, which is -3 by default. The first start fixes it for the database. A copy with any other, set or by default, refuses to start |
| `HOST`, `PORT`, `HOSTS` | Where it listens (127.0.0.1:8080), and the names that it answers to |

To upgrade from a build that had no excuses, stop all of its copies first. They would show fines that
were waived, would get 500 for a closing, and can't start again afterward. If its rulings had no
`false_record_ids` either, they would also strike the wrong records. In that case the next start fixes
the database's offset, so give it the one that the records were uploaded with.

Builds up to commit 3a60f4c didn't save a closed month's days. The first start after one of those saves them
before it serves, which takes about 12 seconds for each closed month of 800 routes. If it's cut short, the next
start goes on from that month. Older copies may serve meanwhile, but get 500 for a closing, and can't start
again. Stop them once the new one serves, since they show every day by their own rules.

Those months keep their statements, and the days that commit 3a60f4c shows. So tied buses stay in their order of
upload there, and a breakdown's replacement stays fined. **If an earlier build closed a month by other rules, its
days may not add up to its statement,** since the days that it showed were never saved.

## A month, from order to payment

This needs `curl`, `jq` and a server with an empty database.

```sh
api() { token=$1 path=$2; shift 2; curl -sS "127.0.0.1:8080$path" -H "Authorization: Bearer $token" "$@"; echo; }
join() { api "$ADMIN_TOKEN" "/accounts/$(api "$ADMIN_TOKEN" /accounts --json "$1" | jq .id)/token" -X POST | jq -r .token; }

api "$ADMIN_TOKEN" /companies --json '{"name": "Viação Real"}'
operator=$(join '{"name": "Olga", "role": "operator", "company_id": 1}')
rider=$(join '{"name": "Rui", "role": "representative"}')
auditor=$(join '{"name": "Ana", "role": "auditor"}')

api "$ADMIN_TOKEN" /contracts --json '{"number": "1/2026", "company_id": 1, "terms": {
  "centavos_per_km": 500,
  "on_time_early_seconds": 60, "on_time_late_seconds": 300,
  "max_early_seconds": 300, "max_late_seconds": 900,
  "min_distance_percent": 20, "bunching_gap_percent": 25,
  "off_schedule_deduction_percent": 10, "bunched_deduction_percent": 30,
  "rush_fine_centavos": 2000, "quiet_fine_centavos": 500}}'
api "$ADMIN_TOKEN" /orders --json '{"contract_id": 1, "route": "474-IDA", "route_meters": 10000,
  "first_day": "2026-12-01", "last_day": "2026-12-01", "timetables": {"weekday": {
    "departures": ["08:00", "12:00"], "rush_hours": [{"from": "07:00", "until": "09:00"}]}}}'

api "$operator" /records --json '{"records": [
  {"reference": "t1", "route": "474-IDA", "vehicle": "RIO2A18", "meters": 10000,
   "departed_at": "2026-12-01T08:02:00-03:00", "arrived_at": "2026-12-01T08:50:00-03:00"},
  {"reference": "t2", "route": "474-IDA", "vehicle": "RIO2A18", "meters": 6000,
   "departed_at": "2026-12-01T12:00:00-03:00", "arrived_at": "2026-12-01T12:25:00-03:00"}]}'

api "$rider" /challenges --json '{"order_id": 1, "day": "2026-12-01", "scheduled": "08:00", "reason": "It never came."}'
api "$auditor" /challenges/1/ruling --json '{"status": "upheld", "ruling": "No bus on the cameras.",
  "false_record_ids": [1]}'
api "$rider" /orders/1/days/2026-12-01
api "$auditor" /months/2026-12/close -X POST
```

The company is paid 1,000 centavos: 3,000 for 6 km at noon, less a fine of 2,000 for the 08:00.

## Routes

Anyone who's signed in may read, but an operator sees only their own company. A list returns `items`
and `next`, which you pass as `after`. An error has `error`, and a `code` or a `field` where that helps.

| Route | Who | What for |
|-|-|-|
| `GET`, `POST /accounts` | admin | The roles are `admin`, `operator`, `representative` and `auditor` |
| `POST`, `DELETE /accounts/:id/token` | admin | Replaces or revokes a token, except the first admin's |
| `POST /companies`, `/contracts`, `/orders` | admin | An order's `timetables` may have `weekday`, `saturday`, `sunday`, and `holidays`, a list of dates that run Sunday's |
| `POST /orders/:id/end`, `DELETE /orders/:id` | admin | Ends an order on an earlier `last_day`, or cancels it |
| `POST /orders/:id/holidays`, `DELETE /orders/:id/holidays/:day` | admin | Adds a `day` to an order's `holidays`, or removes one, as described below |
| `POST /records`, `DELETE /records/:id` | operator | Uploads up to 10,000 records, all or none, or withdraws one. A new record that averages over 100 km/h gets 400 `too_fast` |
| `POST /challenges` | representative, auditor | Challenges a scheduled trip |
| `POST /challenges/:id/ruling` | auditor | Settles it as `upheld`, with a list of `false_record_ids` that may be empty, or as `dismissed`, with none |
| `POST /excuses`, `DELETE /excuses/:id` | operator | Asks to be excused for some trips, as described below, or withdraws an open excuse, which frees them |
| `POST /excuses/:id/ruling` | auditor | Settles it as `granted` or `refused`, with a `ruling` |
| `POST /months/:month/close` | auditor | Closes a month, as described below |
| `GET /companies`, `/contracts`, `/contracts/:id` | anyone | |
| `GET /orders`, `/orders/:id` | anyone | Filter by `route` |
| `GET /orders/:id/days/:day` | anyone | Each trip's record, faults and amounts. A closed month's are as they were at its closing |
| `GET /records` | anyone | Filter by `order_id`, `day` or `reference` |
| `GET /challenges`, `/challenges/:id`, `/excuses`, `/excuses/:id` | anyone | Filter by `status`, `month` or `order_id` |
| `GET /months/:month` | anyone | The payments, and the worst `limit` (50) routes and hours. It's a draft until the month is closed |
| `GET /healthz` | no sign-in | |

## How a trip is paid

A bus can satisfy a trip if it left within the contract's `max_` limits, and covered at least
`min_distance_percent` of the route. Of the alignments that keep time order, the service picks the
one that covers the most distance, counting on-time buses double, and then the one nearest to the
timetable. That isn't always the one that pays most. Extra buses earn nothing.

Time order goes by exact departures, which are kept to the microsecond. Of buses that left at the very same
moment, the one with more recorded meters counts as earlier, and then the one whose vehicle code comes first,
character by character, with digits before letters. So `10` comes before `9`. Another order might have paid
more, but the order of upload never matters. Delays, limits and bunching go by whole seconds.

| The trip was | It comes to |
|-|-|
| Served | The distance covered, up to the route's, at `centavos_per_km` |
| Outside the `on_time_` limits | That, less `off_schedule_deduction_percent` |
| Bunched: behind the last matched bus by under `bunching_gap_percent` of the scheduled gap | That, less `bunched_deduction_percent`. If it's off schedule too, only the larger share is taken |
| Missing, or struck by an upheld challenge | The rush fine or the quiet fine, by its scheduled time |
| Excused, as described below | What it earned, with no deduction and no fine |

Upholding a challenge strikes its trip, and exactly the records that the ruling lists. A struck record
satisfies no trip, and can't be withdrawn. Each has to be of the challenge's order and day, and to have
left within the trip's `max_` limits, or the ruling gets 409 `record_out_of_reach` and changes nothing.
A record that's uploaded after a ruling can satisfy a neighboring trip, so it needs a challenge of its own.

## Excuses

An operator sends an `order_id`, a `reason` and four bounds: `first_day`, `last_day`, `from` and `through`.
The excuse covers the trips scheduled between those clock times, both included, on each of those service
days. Times go in service-day order, from 03:00 to 02:59. It gets the first of these refusals that applies.

| Refusal | Why |
|-|-|
| 400 | The days span two months, or either pair is reversed |
| 404 | The order isn't the company's, a day is outside it, or no trip is covered |
| 409 `month_closed` | Its month is closed |
| 409 `not_due` | A covered trip is too recent to be challenged |
| 409 `already_asked` | Another excuse asked for one of its trips, whatever was ruled |

A grant may give `granted`, an object with all four bounds, to cover less. Every grant shows `granted`, which
defaults to what was asked. A bound outside the request gets 409 `beyond_request`. Reversed bounds, or any
on a refusal, get 400. Ruling on a settled excuse, or withdrawing it, gets 409 `already_settled`.
An excuse's days can't be taken out of its order (409 `days_in_use`).

A trip is *excused* if a grant covers it, unless an upheld challenge to that trip lists a false record. It has
no fine and no deduction. Its match, status, faults and earnings stay as they were, and it can still be
challenged. In a day, it shows its `excuse_id`, and every trip shows the `waived_centavos` that were lifted.

A payment shows its total `waived_centavos`, and the fines and deductions that remain. Every `service` shows
`missing_excused`, which is how many of its `missing` are excused. The other counts and the ranking of hours
don't change, since riders still waited. A month that was closed before there were excuses shows 0 for both.

## Holidays

An admin can add any of an order's days, past or future, to the end of its `holidays`, or take one off, even
if the order came with it. Both routes return the order. Adding a day that's listed, or removing one that
isn't, changes nothing. Both get 404 for an unknown order or a day outside it, and then 409 `month_closed` if
that day's month is closed, whether or not the day is listed.

The day is then matched and priced by its new timetable and rush hours, with the records that it has.
Challenges and excuses stay on file, and apply to the new timetable's trips at their times. If two grants
cover one trip, it shows the lower `excuse_id`.

A trip that the new timetable lacks isn't shown, paid or fined, with one exception: if an upheld challenge to
it lists a false record, it stays `struck` and fined.

## Closing a month

A closing saves the month's statement and each of its days, so no later change of the rules affects them.
It gets 409 for the first of these that applies.

| Code | Why |
|-|-|
| `month_not_over` | Its last service day hasn't ended |
| `month_closed` | It's closed already |
| `grace_period` | Operators and representatives have three more service days, until 03:00 local time on the 4th |
| `open_challenges` | One of its challenges hasn't been settled |
| `open_excuses` | One of its excuses hasn't been settled. The error names it |
| `no_orders` | No order covers any of its days |
| `vehicle_clash` | Two of its records satisfy trips, and have the same vehicle at overlapping times. The error names one such pair, with each one's order, day and scheduled time |

Both uploads of a clash are accepted, since neither company may learn of the other's. Withdrawing or
striking either record clears it, so an auditor can do that alone, by challenging its trip and upholding
that with the record listed. Leaving at the moment of the other's arrival is no overlap. A clash isn't seen
across two months, or under different vehicle codes.

NOTES.md has the smaller rules.

## What's proved, and what's only tested

The proofs start at a day's rows, once they're read, and stop at the values that are saved or shown.
They cover the calls that return, so they don't rule out a panic, which fails its request.

They take a day's buses in the order that they were read. The database sorts them into the time order above,
and within one second that's only tested.

**Proved,** for any route's day:
- Just the timetable's trips are matched, to just the records that were read for the day.
- A trip is struck exactly when a challenge to it was upheld, and a record exactly when such a challenge
  lists it. A struck trip is never paid, and a struck record satisfies no trip.
- A trip that the timetable lacks, as after a holiday, is kept exactly when an upheld challenge to it
  lists a record. It's then struck, and never excused.
- The records that a ruling may list are exactly those that left within the trip's `max_` limits. That
  includes every record that could be paid for the trip.
- A record satisfies at most one trip, and matches never cross.
- The alignment that's picked is the best, as "How a trip is paid" ranks them. So no trip is called
  missing if a spare bus may satisfy it without crossing another match.
- A bus that left at a quiet hour satisfies no rush trip, unless it's that trip's own bus, as NOTES.md defines it.
- Taking away a bus that's under `min_distance_percent` changes no trip's match, faults or amounts, given the
  same rulings and grants.
- No stretch of the day has more rush trips served than it has rush buses within the `max_` limits, plus
  one for each start or end of a rush period there. That's only a ceiling. A quiet bus that satisfies a
  trip can still add or lift rush fines, and more than one (NOTES.md).
- A matched trip covers exactly the distance that was both driven and ordered, and earns that, rounded
  down to a centavo. It's called shortened, off schedule or bunched exactly when it was. Its deduction
  is the contract's for those faults, unless it's excused, and never exceeds what it earned.
- A missing trip covers and earns nothing, and has the fine for its hour, unless it's excused.
- A trip is excused exactly when a grant that was read covers it, and no upheld challenge to it lists a
  record. So a trip whose challenge does list one has its fine. An excused trip's fine or deduction is
  waived in full, and nothing is waived for any other. Its `excuse_id` is the lowest of those grants'.
- Excusing more trips changes no match, fault, distance or earning, and nothing about a trip that isn't
  excused. It raises no fine or deduction, so the day never comes to less.

**Proved,** for the days that are added to a month:
- Each adds exactly its amounts, trips, faults and meters to its company's totals, and to no other's.
  That includes what was waived, and the missing trips that are excused.
- The payments list each of those companies once, with its own totals. A payment is earnings less
  deductions and fines, or zero if that's negative.
- Each trip counts under its own route, scheduled hour and company, and nowhere else. The table of the worst
  served has one row for each of those that had a fault, and no others, with the worst first.
- A moment is placed in the service day that it falls in, and a month is over exactly when its last
  service day is. Its grace period ends exactly when three more are.

**Proved,** for any order's timetables: adding a holiday gives that day Sunday's timetable, and removing it
gives the day its usual one. Neither changes another day's timetable. Adding a new holiday and removing it
leaves the timetables as they were.

**Proved,** for any record: it's called too fast exactly when it averages over 100 km/h.

**Proved,** for any excuse's days and times: which scheduled trips they cover, where they overlap another
excuse's, and whether a grant stays within them.

**Checked by the database on every write, whichever route makes it, and tested:**
- No company has one vehicle code on two trips at once, and a route has at most one order for each day.
- A record, a challenge or an excuse is within its order's days.
- No record, challenge, excuse or day of an order is added to a closed month, changed in it or taken from it.
  That includes making one of its days a holiday, or an ordinary day again.
  A write that races a closing is either counted or refused.
- No month closes over an open challenge or excuse.
- Only a ruling that upholds lists records, and they're of its order and day. Its list never changes, and
  no record on it is deleted.
- Contracts and rulings aren't rewritten, challenges and settled excuses aren't deleted, and a saved
  statement or day never changes.
- No payment is added for a month that has no saved days.

Another program that writes records, challenges, excuses, orders or closings has to do so at read committed,
which is Postgres's default.

**Only tested:**
- Finding a day's rows and its timetable, which orders and days make up a month, and saving and showing
  the results. That includes the fine of a trip that the timetable lacks reaching its day and its statement.
- The order of buses that left in the same second, and so that the order of upload changes no match.
- That a closed month's days are shown as they were just before its closing, and that an upgrade saves an
  older build's as described above.
- That an upload reads only about as many records as its own routes have on its own days.
- When a trip is due, so that it's shown as missing and can be challenged or excused.
- The order of hours that tie in every way, and that a quiet bus which is left over changes nothing.
- A challenge's `record_id`, and that a ruling saves its list, or is refused for a record that it may not list.
- An excuse's refusals and their order, that a new one asks for no trip that another did, and that a grant
  saves its bounds, or is refused if they go beyond the request.
- A holiday's refusals, that saving one changes no other day or order, and that adding a new one
  and removing it leaves every day and statement as it was.
- That an upload skips records that are sent again, and refuses a new one that's too fast.
- That a closing is refused during the grace period or over a vehicle clash, that a clash's error names
  the right trips, and that a closing is all or nothing under crashes.
- That a copy with another offset doesn't start.
- Who may see and do what, and that no reply to a company depends on what's in another's records,
  challenges or excuses, except that those can keep a month open.

The tests of races try only a dozen or so orders each.

## Size

These were run by hand, on four cores and with the default settings.

| Script | What it tries | Result |
|-|-|-|
| slow/city.sh | A month of 800 routes and 1.8 million records | It's uploaded in about four minutes, and closes in 14 seconds |
| slow/largest_month.py | **The largest month tried:** 2,500 routes and 5,502,500 records | The draft takes 17 seconds, and the closing 53 |
| slow/long_history.py | **The longest history tried:** ten months of 800 routes, and 17.3 million records | An upload of 199 records takes 0.2 seconds, as with one month. One of 10,000 takes 3.9, against 3.5 |
| slow/closing_memory.py | A month of 400 routes, with no records and with 880,400 | The server stays under 20 MB in both closings |

A closed month of 800 routes has about 50 MB of saved days.
