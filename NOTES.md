# Notes

## Open questions
None.

## Rules that must always hold
1. One bus trip is never paid twice: it satisfies at most one scheduled trip, however often and
   under whatever reference it's uploaded, by any company in the city. No month is closed that pays for
   one vehicle on two trips at once. README.md says which clashes can't be seen.
2. Matches never cross: a later scheduled trip is never satisfied by an earlier bus. In an open month that
   holds to a fraction of a second, and the order of upload never changes which bus serves which trip.
3. Extra buses at quiet hours never make up for missing ones at rush hour. However many run, no stretch
   of a day has more rush trips served than it has rush buses in reach, plus one own bus for each start
   or end of a rush period. A quiet bus that satisfies no trip changes nothing.
4. A shortened trip earns only the distance it covered, and no trip earns more than was ordered.
5. A trip whose challenge was upheld is never paid, and no month closes over an open challenge or excuse.
   A record is struck exactly when an upheld challenge lists it, whether it was uploaded before or
   after the filing, and it can never then be withdrawn.
6. A closed month's days and statement never change, even across an upgrade, and leave out nothing that
   was accepted for it.
7. A company neither sees nor changes another's records, excuses or money, and only auditors settle and close.
8. A grant only lifts fines and deductions, and only from the trips that it covers. It never changes a
   match, pays for a meter that wasn't run, or lowers a payment.
9. A trip whose upheld challenge lists a false record is always fined, whichever ruling came first.
10. A holiday changes only its own day of its own order.
11. Adding a new holiday and removing it straight away leaves every day and statement as it was.
12. In an open month, a bus that's too short to satisfy any trip changes no match, fine or payment.
    A ruling may still list its record as false, and rule 9 then applies.

## Other rules
- A service day runs from 03:00 to 03:00 local time, and a month is made of its service days. A bus
  counts only within the service day that it left in. One that leaves at 02:59:50 for a 03:00 trip
  earns nothing, and the trip is fined.
- The alignment goes by distance and punctuality, even where another would pay more. So running an
  on-time bus can lower a day's pay.
- Matching goes by departures. An arrival shows that the trip is over, and when its bus was busy.
- A route is one direction of a line. Its code has capitals, digits and dashes, and a vehicle's has
  only capitals and digits, so that each has one spelling.
- Rush hours belong to an order's timetable. A period includes its `from`, but not its `until`.
- A bus that left at a quiet hour counts for a rush trip only if it's that trip's *own* bus: it's on
  time for it, nearer to it than any rush bus that covered `min_distance_percent` (even one that's struck),
  and nearer to it than to any other trip. A late rush bus is then free for the next trip.
- A bus at rush hour may satisfy a trip at a quiet hour. A quiet bus that takes over that trip frees
  it for a rush trip, which can change several matches and fines.
- The scheduled gap that bunching goes by is the one to the trip before, even if that trip is missing.
- A record that's sent again unchanged is skipped, even in a closed month. Any other is refused if its
  month is closed, its reference has other contents, its bus was on another of the company's trips, it
  arrives in the future, it's too fast, or its company has no order for that route and day. An order
  takes 3,000 records a day at most.
- An upload takes about as long however many months are saved.
- The limit of 100 km/h goes by all of a record's meters, even beyond the route's. A faster record that
  was saved before there was a limit still counts, and is skipped if it's sent again.
- Fractions of a centavo are dropped on each trip, from both its earnings and its deduction.
- A payment stops at zero. The fines that are left over are shown, but aren't carried to the next month.
- A trip can be challenged, and is shown as missing, once `max_late_seconds` have passed. Each
  representative and each auditor may challenge it once, even if it has no record yet. A dismissal doesn't
  give them another try. An auditor may settle their own challenge.
- A challenge's `record_id` is the record that satisfied its trip when it was filed. That record can't
  then be withdrawn, but is only struck if it's listed. The trip is paid until a challenge is upheld.
- A ruling may list a record twice, or one that's already struck. A challenge shows its list ascending
  and without repeats. One that was upheld before rulings had lists has its `record_id` there, if any.
- A ruling is final. One upheld challenge strikes a trip, whatever is ruled on others.
- An excuse goes by scheduled trips. Its bounds may overlap another's, or reach into the future, where
  no trip is scheduled. If a change of holidays then puts a trip there, a grant covers it, even before it's due.
- An open challenge or excuse still has to be settled before its month closes, even if a change of
  holidays took its trips away. A record that a ruling lists stays struck under either timetable.
- A holiday doesn't lift the fine of a trip that has a false record, even if the new timetable lacks it.
  It stays `struck`, is fined by the day's new rush hours, and counts as missing in the statement. It has
  no part in matching or pricing the others, and can't be challenged again.
- A withdrawn excuse is deleted, and then gets 404. Any of the company's operators may withdraw it.
- A settled excuse gets `already_settled` before a grant's bounds are compared with it, even in a closed
  month. A grant may be so narrow that it covers no trip.
- A false record only costs the excuse of the trip whose challenge lists it. Another trip that the record
  had satisfied becomes missing, and stays excused.
- Days can't be taken out of an order once they have a record or a challenge, or an excuse has asked for
  them, even one that was refused or granted for other days.
- A month takes records, challenges and excuses until an auditor closes it, even after its three days of
  grace. There's no way to reopen it.
- A draft statement counts only the service days that have ended, and counts both records of a clash.
- The worst served hours rank by the share of scheduled distance that wasn't run. Ties go to the larger
  share of off-schedule and bunched buses, and then to the hour with more trips. Hours with no fault
  are left out.
- While a month is being closed, writes to it wait, and are then refused.
- Ids are counted across the city. From the gaps in its own, a company can tell how many rows the others
  have, but not what's in them.
