# Reviews

Bugs 1 to 4 and point 10 have since been dealt with, by the rules that README.md and NOTES.md now give.

## 2027-01-08, of commit 1d2b730

I read all of the code, and drove the release build over HTTP, on Postgres. I tried buses that leave
together, odd text, dates and fractions of a second, strangers and other companies, repeats, and holidays
that meet rulings and grants. I raced uploads, holidays and endings against 72 closings, and killed the
server during one. I also ran a route with 1,440 trips and 3,000 records a day, and cities of 800 and
2,500 routes. That found two bugs.

The examples use README.md's terms, a route of 10 km, and rush hour from 07:00 until 09:00. Amounts are in centavos.

### Bug 1: if two buses leave at the same time, pay and fines depend on which was uploaded first

**Input.** An order for one weekday has trips at 08:00 and 08:10. One upload has two records with different
vehicles, which both left at 08:05:00. The first covered 3,000 meters, and the second 10,000. Bunched
buses will often tie like this if a company logs its times to the minute.

**The right answer** is 6,050, with both trips served: the full bus for the 08:00 (5,000), and the short one
for the 08:10 (1,500, less 450 for bunching). Neither bus left before the other, so that keeps time order.
It covers the most distance, so it's the alignment that README.md's "How a trip is paid" calls for.

**The program** calls the 08:10 `missing`, fines it 2,000, and leaves the short bus unmatched. The month closes
with 3,000 payable, and no warning. With the same two records in the other order, it closes with 6,050.

It's also wrong in these cases:
- Both left at 08:10:00, and covered 10,000 and then 4,000 meters. The 08:00 is called missing and the day
  comes to 3,000. It should come to 5,300, as it does in the other order.
- The short bus of the first case left at 08:05:00.900, and the full one at 08:05:00.100. The day still
  comes to 3,000, and not 6,050.
- Two full buses left at 08:05:00.900 and 08:05:00.100, and are uploaded in that order. The later one
  satisfies the 08:00, and the earlier one the 08:10. SPEC.md says that matches never cross.

### Bug 2: a month of 5.5 million trips can't be closed

**Input.** The city of slow/city.sh, with 2,500 routes in place of 800. That's 5,502,500 records, or 177,500 a
day, which a city as large as São Paulo could have. Run test/largest.py as slow/city.sh does, but with
`ROUTES=2500`, since that script sets its own. The upload takes twelve minutes.

**The right answer** is 200 and the closed statement. Every upload was accepted, the draft is shown in nine
seconds, none of README.md's refusals applies, and no document limits a city's size.

**The program** answers `POST /months/2024-01/close` with 500, "this needs more than a request's memory limit of
268435456 bytes", and the month stays open. It's the same after a restart, and with `limit=0`. The machine had
over 19 GB free. Cut to 2,200 routes (4,842,200 records), the month closed in 17 seconds.

### For the owner to decide

README.md or NOTES.md allows each of these. I saw each one, and it could cost a company or the city money.

1. **A struck record still keeps its bus busy.** BUS1 is reported on route E at 08:00, and a ruling strikes that
   as false. Its true trip on route F at 08:00 then gets `vehicle_busy`, and the false record can't be
   withdrawn. So F's trip is fined 2,000 too, though it ran.
2. **A mistyped arrival can become permanent.** A record whose arrival is a day late is accepted and paid. Once
   a challenge names it, even one that's dismissed, or its month closes, it can't be withdrawn. The bus's
   real trips in that day then get `vehicle_busy`, even in the next month, and are fined.
3. **One bus can be paid twice.** Two records at 08:04, for vehicles `123` and `0123`, were paid for the 08:00 and
   the 08:05. So were two companies' overlapping records of one vehicle, at 02:50 and 03:00 on December 1,
   and both months closed.
4. **A record that's uploaded after a ruling escapes it.** The 08:00 has no record, and a challenge to it is
   upheld. A record for 08:05 is then uploaded, and satisfies the 08:10. The day goes from -4,000 to 2,500,
   and the month can close at once. Likewise, a record at 08:35 that earned nothing for a struck 08:30
   earned 5,000 once a holiday moved the trip to 08:35.
5. **An extra quiet bus can lift a rush fine.** Trips are at 08:50 and 09:00, and a bus left at 08:59:30. The
   08:50 is fined, and the day comes to 3,000. With a second bus at 09:04, the 08:50 is served and the day
   comes to 9,500. Is that within SPEC.md's "never make up for missing ones at rush hour"?
6. **A holiday can put trips under a grant that no auditor saw.** A grant whose bounds ran into the future covered
   one Sunday trip. A holiday then put a Thursday trip under it before that was due, and its fine was waived.
7. **A false record on a holiday can cost two fines.** The weekday has an 08:30 and Sunday an 08:35. With the holiday,
   striking the one record fines both trips, though only one was owed. This is NOTES.md's open question.
8. **The build from before holidays still starts** on the new database. It closed a month with 2,500 in fines where
   this build's draft had 3,000, and a closing can't be undone.
9. **A bus that leaves at 02:59:50 for a 03:00 trip** earns nothing, and the trip is fined.

## 2027-01-08, a second review, of commit 1de0cd3

I read the code again, and drove the release build where the first review hadn't. I ran a city with ten months
of records, and upgraded a database from the build of commit 871eb46. I also tried misspelled fields, the years 0
and 9999, the longest and most scattered uploads, a holiday on 800 orders, 40 drafts at once, revoked tokens on a
second copy, and the edges of rush hour. That found two more bugs. The examples use the same terms as above.

### Bug 3: after eight months of a large city's records, ordinary uploads fail

**Input.** The city of slow/city.sh, run for longer: 800 routes with 71 records a day each, and orders from
2024-01-01 to 2026-12-31. Four companies have 200 routes each, and each route has six vehicles. To save time I
inserted the history by SQL, with every constraint and trigger on. Each company's went in day by day, in order of
departure. After each month, the company with the last 200 orders sent its last day to `POST /records`. One
of those uploads had 199 records, each for a different route.

**The right answer** is 200, in about the same time each month. The records are valid and far within the limits,
and README.md gives this city as a size that the service handles.

**The program** takes longer each month, and then refuses the upload:

| Months saved | Records saved | The upload of 199 records |
|-|-|-|
| 1 | 1.8 million | 200 in 1.6 s |
| 4 | 6.9 million | 200 in 7.2 s |
| 7 | 12.1 million | 200 in 11.6 s |
| 8, 9 and 10 | 13.9 to 17.3 million | 503 after 30 s, "it can't be done now" |

Uploads of 4,000 and 10,000 records failed in the same months. At ten months I ran `vacuum analyze` and restarted the
server, with nothing else using the database. All four companies still got 503 for one record on each of their routes.
So did just ten records on ten routes, while five on five took 0.01 s, and ten uploads of one record took 0.14 s in all.
A challenge to that company's trip waited 29 s behind a failing upload.

Nothing tells an operator to send a few routes at a time, and a trip that isn't uploaded is fined as missing. The
month in which this begins will vary by machine. This was four cores, and the Postgres 15 that `stet run` starts.
Drafts and closings stayed quick (5 s and 10 s).

### Bug 4: an upgrade changes a closed month's days, which then don't add up to its payment

**Input.** On the build of commit 871eb46, an order for 2026-11-03 has one trip, at 07:00. A full bus left at 06:59:20,
and one that covered 3,000 meters left at 06:59:40. The day shows the short bus earning 1,500, and November is
closed with that. Stop that build, start this one on its database, and get the day again.

**The right answer** is the same day as before. NOTES.md's rule 6 says that a closed month never changes, and the day
is the only account of which bus was paid. README.md's advice on upgrading gives no warning.

**The program** now shows the full bus earning 5,000, and the short one unmatched. The statement still pays 1,500 for
the trip, and lists it as shortened. The message of commit d45ac05 foresaw this, but no document mentions it.
Today it takes a month that so early a build closed. But a fix for bug 1 also changes matches, so try it on closed months.

### For the owner to decide

The documents allow each of these, or say nothing. I saw each one.

10. **A bus that breaks down can cost a punctual one its pay.** A full bus leaves at 06:59:30 for the 07:00, and earns
    5,000. Add a true record of a bus that left at 07:00:20 and covered 100 meters, and the trip is missing: -2,000.
11. **An on-time bus at the end of rush hour can earn nothing.** Trips are at 08:58 and 09:02, and buses left at 09:00
    and 09:02. Both are on time, but the 08:58 is fined 2,000. So is a lone 08:55 whose bus left at 09:00:01.
12. **A row of late buses is fined as if one never ran.** Trips are at 08:00, 08:10 and 08:20. If each bus is eight minutes
    late, the day comes to 13,500. At nine minutes the 08:00 is missing and the last bus unpaid, and it comes to 8,000.
13. **An upheld challenge can raise a company's pay.** Trips are at 06:57 and 07:03, and one bus left at 07:00. Upholding a
    challenge to the 06:57, with an empty list, takes the day from 3,000 to 4,000.
14. **A last-minute record gives riders no time to challenge it.** After the days of grace, the auditor's draft showed a trip
    missing. A record for it was then uploaded, and the closing paid 5,000 with no warning. A challenge got `month_closed`.
15. **The city can't correct a mistyped price once a day has a record.** A contract said 50,000 a kilometer in place of 500.
    Canceling its order got `days_in_use`, and only the company may withdraw its record. The month closed with 500,000
    for one trip.
16. **Two honest companies that both have a bus `101` keep the month open for everyone.** Their overlapping trips get
    `vehicle_clash`, which names one pair for each attempt to close. No document says that a vehicle's code has to be
    unique in the city.
17. **An admin can act under an auditor's name.** The admin replaced an auditor's token, and closed a month with the new
    one. The statement's `closed_by` is the auditor.
18. **One representative can stall the service.** With 16 of their drafts of the 800-route city running, an operator's
    `GET /companies` took 15 s. With 40 it took 26 s.
