# Notes

## Open questions
None.

## Rules that must always hold
1. One bus trip is never paid twice: it satisfies at most one scheduled trip, however often and
   under whatever reference it's uploaded, by any company in the city. No month is closed that pays for
   one vehicle on two trips at once. README.md says which clashes can't be seen.
2. Matches never cross: a later scheduled trip is never satisfied by an earlier bus. In an open month that
   holds to a fraction of a second, and the order of upload never changes which bus serves which trip.
3. Extra buses at quiet hours never make up for missing ones at rush hour. However many run, no stretch
   of a day has more rush trips served than it has rush buses in reach, plus one own bus for each start
   or end of a rush period. A quiet bus that satisfies no trip changes nothing.
4. A shortened trip earns only the distance it covered, and no trip earns more than was ordered. In an open
   month, a bus that's too short to satisfy any trip changes no match, fine or payment, unless a ruling
   lists its record as false.
5. A trip whose challenge was upheld is never paid. If the ruling lists a false record, the trip is always
   fined, whatever grant or holiday came before or after. A record is struck exactly when such a ruling
   lists it, whether it was uploaded before or after the filing, and it can never then be withdrawn.
6. No month closes over an open challenge or excuse, even one whose trips a holiday took away. A closed
   month leaves out nothing that was accepted for it, and can't be reopened. Its days and statement never
   change, even across an upgrade.
7. A company neither sees nor changes another's records, excuses or money, and only auditors settle and close.
8. A grant only lifts fines and deductions, and only from the trips that it covers. It never changes a
   match, pays for a meter that wasn't run, or lowers a payment.
9. A holiday changes only its own day of its own order, and removing a new one straight away undoes it.

## Other rules

### Orders and records
- A route's code has capitals, digits and dashes, and a vehicle's has only capitals and digits, so that each
  has one spelling.
- Days can't be taken out of an order once they have a record or a challenge, or an excuse has asked for
  them, even one that was refused or granted for other days.
- A record that's sent again unchanged is skipped, even in a closed month. Any other is refused if its
  reference has other contents, it arrives in the future, or its company has no order for that route and day.
  An order takes 3,000 records a day at most.
- The limit of 100 km/h goes by all of a record's meters, even beyond the route's.
- Ids are counted across the city. From the gaps in its own, a company can tell how many rows the others
  have, but not what's in them.

### Matching and pricing
- Matching goes by departures. An arrival shows that the trip is over, and when its bus was busy.
- Running an on-time bus can lower a day's pay, since it can change the other matches.
- The scheduled gap that bunching goes by is the one to the trip before, even if that trip is missing.
- Fractions of a centavo are dropped on each trip, from both its earnings and its deduction.

### Challenges
- A trip can be challenged, and is shown as missing, once `max_late_seconds` have passed. Each
  representative and each auditor may challenge it once, even if it has no record yet. A dismissal doesn't
  give them another try. An auditor may settle their own challenge.
- A challenge's `record_id` is the record that satisfied its trip when it was filed. That record can't
  then be withdrawn, whatever is ruled.
- A trip is paid until a challenge to it is upheld. One is enough, whatever is ruled on others.
- A ruling may list a false record twice, or one that's already struck, and the challenge shows its list
  ascending and without repeats. Only the challenged trip loses its excuse. Another that the record had
  satisfied becomes missing, and stays excused.
- If a holiday takes a trip with a false record out of the timetable, it's fined by the day's new rush hours,
  and counts as missing in the statement. It has no part in matching or pricing the others, and can't be
  challenged again.

### Excuses
- An excuse goes by scheduled trips. Its bounds may overlap another's, or reach into the future, where
  no trip is scheduled. If a change of holidays then puts a trip there, a grant covers it, even before it's due.
- A withdrawn excuse is deleted, and then gets 404. Any of the company's operators may withdraw it.
- A settled excuse gets `already_settled` before a grant's bounds are compared with it, even in a closed
  month. A grant may be so narrow that it covers no trip.

### Months
- A month takes records, challenges and excuses until an auditor closes it, even after its three days of
  grace. Any that are sent during the closing wait for it, and are then refused.
- A draft statement counts only the service days that have ended, and counts both records of a clash.
- The fines that are left over when a payment stops at zero are shown, but aren't carried to the next month.
- The worst served hours rank by the share of scheduled distance that wasn't run. Ties go to the larger
  share of off-schedule and bunched buses, and then to the hour with more trips.
