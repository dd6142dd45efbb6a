# Bus Trips Owed

A city pays its bus companies for the trips that it orders. This service works out what each company is owed.
It has an HTTP API, and keeps its data in Postgres.

The city's *admins* enter each company's contract and *orders*. An order gives the timetables of one route, which
is one direction of a line, for a span of days. A company's *operators* upload a *record* of each trip that its
buses ran, and the service matches those records to the ordered trips. Riders' *representatives* challenge trips
that never came, and companies ask to be excused for a flood or a closed road. *Auditors* settle both and close
the month, which fixes each company's payment and a table of the worst served routes and hours.

## A month, from order to payment

You need `stet`, Postgres 14 or later, `jq`, and `curl` 7.82 or later. Run these commands in one shell, at the top
of a fresh checkout. The first ones build the server, and start it on port 8080 with a new, empty database.

```sh
stet build
export ADMIN_TOKEN=a-token-just-for-this-example
DATABASE_URL= DATA=$(mktemp -d) kit/bin/with-database tmp/main > tmp/server.log 2>&1 &
curl -s --retry 60 --retry-delay 1 --retry-connrefused 127.0.0.1:8080/healthz; echo
```

The admin adds a company, three people and a contract, and then orders two trips of 10 km for December 1.
Amounts are in centavos.

```sh
api() { token=$1 route=$2; shift 2; curl -sS "127.0.0.1:8080$route" -H "Authorization: Bearer $token" "$@"; echo; }
join() { api "$ADMIN_TOKEN" "/accounts/$(api "$ADMIN_TOKEN" /accounts --json "$1" | jq .id)/token" -X POST | jq -r .token; }

api "$ADMIN_TOKEN" /companies --json '{"name": "Viação Real"}'
operator=$(join '{"name": "Olga", "role": "operator", "company_id": 1}')
rider=$(join '{"name": "Rui", "role": "representative"}')
auditor=$(join '{"name": "Ana", "role": "auditor"}')

api "$ADMIN_TOKEN" /contracts --json '{"number": "1/2026", "company_id": 1, "terms": {
  "centavos_per_km": 500,
  "on_time_early_seconds": 60, "on_time_late_seconds": 300,
  "max_early_seconds": 300, "max_late_seconds": 900,
  "min_distance_percent": 20, "bunching_gap_percent": 25,
  "off_schedule_deduction_percent": 10, "bunched_deduction_percent": 30,
  "rush_fine_centavos": 2000, "quiet_fine_centavos": 500}}'
api "$ADMIN_TOKEN" /orders --json '{"contract_id": 1, "route": "474-IDA", "route_meters": 10000,
  "first_day": "2026-12-01", "last_day": "2026-12-01", "timetables": {"weekday": {
    "departures": ["08:00", "12:00"], "rush_hours": [{"from": "07:00", "until": "09:00"}]}}}'
```

The operator reports both trips. The bus at noon covered only 6 km.

```sh
api "$operator" /records --json '{"records": [
  {"reference": "t1", "route": "474-IDA", "vehicle": "RIO2A18", "meters": 10000,
   "departed_at": "2026-12-01T08:02:00-03:00", "arrived_at": "2026-12-01T08:50:00-03:00"},
  {"reference": "t2", "route": "474-IDA", "vehicle": "RIO2A18", "meters": 6000,
   "departed_at": "2026-12-01T12:00:00-03:00", "arrived_at": "2026-12-01T12:25:00-03:00"}]}'
```

The representative says that the 08:00 never came. The auditor agrees, lists its record as false, and closes
the month. The last command stops the server.

```sh
api "$rider" /challenges --json '{"order_id": 1, "day": "2026-12-01", "scheduled": "08:00", "reason": "It never came."}'
api "$auditor" /challenges/1/ruling --json '{"status": "upheld", "ruling": "No bus on the cameras.",
  "false_record_ids": [1]}'
api "$rider" /orders/1/days/2026-12-01
api "$auditor" /months/2026-12/close -X POST | jq '.payments[0].payable_centavos'
kill $!
```

The closing prints `1000`. The company earned 3,000 for the 6 km at noon, and was fined 2,000 for the 08:00.

## Running it for a city

Build it with `stet release`, and run the program in out/ with these settings in its environment. It needs
Postgres 14 or later, with the standard `btree_gist` extension available, and creates its own tables.

| Setting | Meaning |
|-|-|
| `DATABASE_URL` | The Postgres database. Several copies of the server may share it |
| `ADMIN_TOKEN` | The first admin's bearer token, of at least 16 bytes. To end it, change it and restart every copy |
| `UTC_OFFSET_HOURS` | The city's time zone, which is -3 by default. The first start fixes it for the database. A copy with any other, set or by default, refuses to start |
| `HOST`, `PORT`, `HOSTS` | Where it listens (127.0.0.1:8080), and the names that it answers to |

## Routes

Anyone who's signed in may read, but an operator sees only their own company. A list returns `items`
and `next`, which you pass as `after`. An error has `error`, and a `code` or a `field` where that helps.

| Route | Who | What for |
|-|-|-|
| `GET`, `POST /accounts` | admin | The roles are `admin`, `operator`, `representative` and `auditor` |
| `POST`, `DELETE /accounts/:id/token` | admin | Replaces or revokes a token, except the first admin's |
| `POST /companies`, `/contracts`, `/orders` | admin | An order's `timetables` may have `weekday`, `saturday`, `sunday`, and `holidays`, a list of dates that run Sunday's |
| `POST /orders/:id/end`, `DELETE /orders/:id` | admin | Ends an order on an earlier `last_day`, or cancels it |
| `POST /orders/:id/holidays`, `DELETE /orders/:id/holidays/:day` | admin | Adds a `day` to an order's `holidays`, or removes one, as described below |
| `POST /records`, `DELETE /records/:id` | operator | Uploads up to 10,000 records, all or none, or withdraws one. A new record that averages over 100 km/h gets 400 `too_fast` |
| `POST /challenges` | representative, auditor | Challenges a scheduled trip |
| `POST /challenges/:id/ruling` | auditor | Settles it as `upheld`, with a list of `false_record_ids` that may be empty, or as `dismissed`, with none |
| `POST /excuses`, `DELETE /excuses/:id` | operator | Asks to be excused for some trips, as described below, or withdraws an open excuse, which frees them |
| `POST /excuses/:id/ruling` | auditor | Settles it as `granted` or `refused`, with a `ruling` |
| `POST /months/:month/close` | auditor | Closes a month, as described below |
| `GET /companies`, `/contracts`, `/contracts/:id` | anyone | |
| `GET /orders`, `/orders/:id` | anyone | Filter by `route` |
| `GET /orders/:id/days/:day` | anyone | Each trip's record, faults and amounts. A closed month's are as they were at its closing |
| `GET /records` | anyone | Filter by `order_id`, `day` or `reference` |
| `GET /challenges`, `/challenges/:id`, `/excuses`, `/excuses/:id` | anyone | Filter by `status`, `month` or `order_id` |
| `GET /months/:month` | anyone | The payments, and the worst `limit` (50) routes and hours. It's a draft until the month is closed |
| `GET /healthz` | no sign-in | |

## How a trip is paid

A *service day* runs from 03:00 to 03:00 local time, so that an evening's last buses belong to it, and a month is
made of its service days. A bus counts only within the service day that it left in. So one that leaves at
02:59:50 can't satisfy a trip at 03:00.

Each timetable lists its *rush hours*, as periods that include their `from` but not their `until`. All other times
are *quiet hours*. A trip is a rush trip or a quiet one by its scheduled time, and a bus by the time that it left.

A bus can satisfy a trip if it left within the contract's `max_` limits, and covered at least
`min_distance_percent` of the route. Of the alignments that keep time order, the service picks the
one that covers the most distance, counting on-time buses double, and then the one nearest to the
timetable. That isn't always the one that pays most. Extra buses earn nothing.

A quiet bus can satisfy a rush trip only if it's that trip's *own bus*, as one that leaves at 06:59:30 may be for
the 07:00. It has to be on time for the trip, and nearer to it than to any other trip. It also has to be nearer
to it than any rush bus that covered `min_distance_percent`, even one whose record was ruled false. A rush bus
may satisfy a quiet trip. When a quiet bus takes over a trip, the rush bus that had it is free for another, and
that can change several matches and fines.

Time order goes by exact departures, which are kept to the microsecond. Of buses that left at the very same
moment, the one with more recorded meters counts as earlier, and then the one whose vehicle code comes first,
character by character, with digits before letters. So `10` comes before `9`. Another order might have paid
more, but the order of upload never matters. Delays, limits and bunching go by whole seconds.

| The trip was | It comes to |
|-|-|
| Served | The distance covered, up to the route's, at `centavos_per_km` |
| Outside the `on_time_` limits | That, less `off_schedule_deduction_percent` |
| Bunched: behind the last matched bus by under `bunching_gap_percent` of the scheduled gap | That, less `bunched_deduction_percent`. If it's off schedule too, only the larger share is taken |
| Missing, or struck by an upheld challenge | The rush fine or the quiet fine, by its scheduled time |
| Excused, as described below | What it earned, with no deduction and no fine |

Upholding a challenge strikes its trip, and exactly the records that the ruling lists. A struck record
satisfies no trip, and can't be withdrawn. Each has to be of the challenge's order and day, and to have
left within the trip's `max_` limits, or the ruling gets 409 `record_out_of_reach` and changes nothing.
A record that's uploaded after a ruling can satisfy a neighboring trip, so it needs a challenge of its own.

## Excuses

An operator sends an `order_id`, a `reason` and four bounds: `first_day`, `last_day`, `from` and `through`.
The excuse covers the trips scheduled between those clock times, both included, on each of those service
days. Times go in service-day order, from 03:00 to 02:59. It gets the first of these refusals that applies.

| Refusal | Why |
|-|-|
| 400 | The days span two months, or either pair is reversed |
| 404 | The order isn't the company's, a day is outside it, or no trip is covered |
| 409 `month_closed` | Its month is closed |
| 409 `not_due` | A covered trip is too recent to be challenged |
| 409 `already_asked` | Another excuse asked for one of its trips, whatever was ruled |

A grant may give `granted`, an object with all four bounds, to cover less. Every grant shows `granted`, which
defaults to what was asked. A bound outside the request gets 409 `beyond_request`. Reversed bounds, or any
on a refusal, get 400. Ruling on a settled excuse, or withdrawing it, gets 409 `already_settled`.
An excuse's days can't be taken out of its order (409 `days_in_use`).

A trip is *excused* if a grant covers it, unless an upheld challenge to that trip lists a false record. It has
no fine and no deduction. Its match, status, faults and earnings stay as they were, and it can still be
challenged. In a day, it shows its `excuse_id`, and every trip shows the `waived_centavos` that were lifted.

A payment shows its total `waived_centavos`, and the fines and deductions that remain. Every `service` shows
`missing_excused`, which is how many of its `missing` are excused. The other counts and the ranking of hours
don't change, since riders still waited. A month that was closed before there were excuses shows 0 for both.

## Holidays

An admin can add any of an order's days, past or future, to the end of its `holidays`, or take one off, even
if the order came with it. Both routes return the order. Adding a day that's listed, or removing one that
isn't, changes nothing. Both get 404 for an unknown order or a day outside it, and then 409 `month_closed` if
that day's month is closed, whether or not the day is listed.

The day is then matched and priced by its new timetable and rush hours, with the records that it has.
Challenges and excuses stay on file, and apply to the new timetable's trips at their times. If two grants
cover one trip, it shows the lower `excuse_id`.

A trip that the new timetable lacks isn't shown, paid or fined, with one exception: if an upheld challenge to
it lists a false record, it stays `struck` and fined.

## Closing a month

A closing saves the month's statement and each of its days, so no later change of the rules affects them.
It gets 409 for the first of these that applies.

| Code | Why |
|-|-|
| `month_not_over` | Its last service day hasn't ended |
| `month_closed` | It's closed already |
| `grace_period` | Operators and representatives have three more service days, until 03:00 local time on the 4th |
| `open_challenges` | One of its challenges hasn't been settled |
| `open_excuses` | One of its excuses hasn't been settled. The error names it |
| `no_orders` | No order covers any of its days |
| `vehicle_clash` | Two of its records satisfy trips, and have the same vehicle at overlapping times. The error names one such pair, with each one's order, day and scheduled time |

Both uploads of a clash are accepted, since neither company may learn of the other's. Withdrawing or
striking either record clears it, so an auditor can do that alone, by challenging its trip and upholding
that with the record listed. Leaving at the moment of the other's arrival is no overlap. A clash isn't seen
across two months, or under different vehicle codes.

## Limits to know about

- A vehicle's code has to be unique in the city. If two honest companies each have a bus `101`, their
  overlapping trips count as a clash, and keep the month open for everyone.
- The city can't correct a contract's price for a day that has a record. A contract never changes, such a day
  can't be taken out of its order, and only the company may withdraw the record.
- An admin can issue the token of any account but the first admin's, and so act under its name, even an auditor's.
- Drafts have no limit for each caller, so many at once slow everyone. Each one works its whole month out afresh.
- A record that can't be withdrawn keeps its bus busy, even if it's struck or its arrival was mistyped. That's any
  record that a challenge or a ruling names, or whose month is closed. The company's other records of that
  vehicle at overlapping times get 409 `vehicle_busy`.

NOTES.md has the smaller rules.

## What's proved, and what's only tested

SPEC.md gives three rules. This is what's **proved** of each, for any route's day:

1. **One operated trip satisfies at most one scheduled trip, and matches never cross.** No record satisfies two
   trips, and no later trip has a bus that left in an earlier second. The order within one second is only tested.
2. **Extra buses at quiet hours never make up for missing ones at rush hour.** A quiet bus satisfies no rush trip,
   unless it's that trip's own bus. No stretch of the day has more rush trips served than it has rush buses within
   the `max_` limits, plus one for each start or end of a rush period within them. That's only a ceiling. A quiet
   bus that satisfies a trip can still add or lift rush fines, and more than one.
3. **A shortened trip earns only the distance it covered.** A matched trip covers exactly the distance that was
   both driven and ordered, and earns that, rounded down to a centavo.

All of the proofs start at a day's rows, once the database has found and sorted them, and stop at the values that
are saved or shown. They cover the calls that return, so they don't rule out a panic, which fails its request.

These are also **proved** for any route's day:
- Just the timetable's trips are matched, to just the records that were read for the day.
- A trip is struck exactly when a challenge to it was upheld, and a record exactly when such a challenge
  lists it. A struck trip is never paid, and a struck record satisfies no trip.
- A trip that the timetable lacks, as after a holiday, is kept exactly when an upheld challenge to it
  lists a record. It's then struck, is never excused, and has the fine for its hour.
- The records that a ruling may list are exactly those that left within the trip's `max_` limits. That
  includes every record that could be paid for the trip.
- The alignment that's picked is the best, as "How a trip is paid" ranks them. So no trip is called
  missing if a spare bus may satisfy it without crossing another match.
- Taking away a bus that's under `min_distance_percent` changes no trip's match, faults or amounts, given the
  same rulings and grants.
- A matched trip is called shortened, off schedule or bunched exactly when it was. Its deduction is the
  contract's for those faults, unless it's excused, and never exceeds what it earned.
- A missing trip covers and earns nothing, and has the fine for its hour, unless it's excused.
- A trip is excused exactly when a grant that was read covers it, and no upheld challenge to it lists a
  record. So a trip whose challenge does list one has its fine. An excused trip's fine or deduction is
  waived in full, and nothing is waived for any other. Its `excuse_id` is the lowest of those grants'.
- Excusing more trips changes no match, fault, distance or earning, and nothing about a trip that isn't
  excused. It raises no fine or deduction, so the day never comes to less.

These are **proved** for the days that are added to a month:
- Each adds exactly its amounts, trips, faults and meters to its company's totals, and to no other's.
  That includes what was waived, and the missing trips that are excused.
- The payments list each of those companies once, with its own totals. A payment is earnings less
  deductions and fines, or zero if that's negative.
- Each trip counts under its own route, scheduled hour and company, and nowhere else. The table of the worst
  served has one row for each of those that had a fault, and no others, with the worst first.
- A moment is placed in the service day that it falls in, and a month is over exactly when its last
  service day is. Its grace period ends exactly when three more are.

These are **proved** for any timetable, record or excuse:
- Adding a holiday gives that day Sunday's timetable, and removing it gives the day its usual one. Neither
  changes another day's timetable. Adding a new holiday and removing it leaves the timetables as they were.
- A record is called too fast exactly when it averages over 100 km/h.
- An excuse covers exactly the scheduled trips within its bounds, and overlaps another at exactly the days and
  times that both have. A grant counts as within its request exactly when all four of its bounds are.

These are **checked by the database** on every write, whichever route makes it, and those checks are tested:
- No company has one vehicle code on two trips at once, and a route has at most one order for each day.
- A record, a challenge or an excuse is within its order's days.
- No record, challenge, excuse or day of an order is added to a closed month, changed in it or taken from it.
  That includes making one of its days a holiday, or an ordinary day again.
  A write that races a closing is either counted or refused.
- No month closes over an open challenge or excuse.
- Only a ruling that upholds lists records, and they're of its order and day. Its list never changes, and
  no record on it is deleted.
- Contracts and rulings aren't rewritten, challenges and settled excuses aren't deleted, and a saved
  statement or day never changes.
- No payment is added for a month that has no saved days.

Another program that writes records, challenges, excuses, orders or closings has to do so at read committed,
which is Postgres's default.

These are **only tested:**
- The right rows and timetable are found for a day, and the right orders and days for a month. The results are
  saved and shown as they were worked out.
- Buses that left in the same second are put in the order given above, so the order of upload changes no match.
- A closed month's days are shown as they were just before its closing, and an upgrade saves an older build's
  as described below.
- An upload reads only about as many records as its own routes have on its own days, so it takes about as long
  however many months are saved.
- A trip becomes due at the right time, so that it's shown as missing and can be challenged or excused.
- Hours that tie in every way have a fixed order, and a quiet bus that's left over changes nothing.
- A challenge has the right `record_id`, and a ruling saves its list, or is refused for a record that it may not list.
- An excuse gets its refusals in the order given above, and a new one asks for no trip that another did. A grant
  saves its bounds, or is refused if they go beyond the request.
- A holiday gets the refusals given above, and saving one changes no other day or order. Adding a new one and
  removing it leaves every day and statement as it was.
- An upload skips records that are sent again, and refuses a new one that's too fast.
- A closing is refused during the grace period or over a vehicle clash, a clash's error names the right trips,
  and a closing is all or nothing under crashes.
- A copy with another offset doesn't start.
- Each role sees and does only what it may. No reply to a company depends on what's in another's records,
  challenges or excuses, except that those can keep a month open.

The tests of races try only a dozen or so orders each.

## Size

These were run by hand, on four cores and with the default settings. To repeat one after `stet build`, run
`PROGRAM=tmp/main DATABASE_URL= DATA=$(mktemp -d) kit/bin/with-database slow/uploaded_month.py`.

| Script | What it tries | Result |
|-|-|-|
| slow/uploaded_month.py | A month of 800 routes and 1.8 million records | It's uploaded in about three minutes, and closes in 13 seconds |
| slow/largest_month.py | **The largest month tried:** 2,500 routes and 5,502,500 records | The draft takes 9 seconds, and the closing 37 |
| slow/long_history.py | **The longest history tried:** ten months of 800 routes, and 17.3 million records | An upload of 199 records takes 0.14 seconds, against 0.09 with one month. One of 10,000 takes 2.8, against 2.0 |
| slow/closing_memory.py | A month of 400 routes, with no records and with 880,400 | The server stays under 20 MB in both closings |

A closed month of 800 routes has about 50 MB of saved days.

## Upgrading from an older build

A new build updates the database by itself when it starts. Two kinds of older build need more care.

**If the old build had no excuses,** stop all of its copies first. They would show fines that were waived, would
get 500 for a closing, and can't start again afterward. If its rulings had no `false_record_ids` either, they
would also strike the wrong records. In that case the next start fixes the database's offset, so give it the one
that the records were uploaded with. Each challenge that was already upheld then lists its `record_id` as false,
if it has one.

**If the old build didn't save a closed month's days,** its database has no `closed_day` table. The first start
saves those days before it serves, which takes about 12 seconds for each closed month of 800 routes. If it's cut
short, the next start goes on from that month. Older copies may serve meanwhile, but get 500 for a closing, and
can't start again. Stop them once the new one serves, since they show every day by their own rules.

Those months keep their statements, and get the days that the last such build showed. So tied buses stay in their
order of upload there, and a breakdown's replacement stays fined. **If an earlier build closed a month by other
rules, its days may not add up to its statement,** since the days that it showed were never saved.

A record over 100 km/h that was saved before there was a limit still counts, and is skipped if it's sent again.
