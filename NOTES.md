# Notes

## Open questions
SPEC.md is a brief, so these were decided here. Each one moves money.

- **Is a bus just outside rush hour "extra"?** One that leaves at 06:59:50 for a 07:00 rush trip
  plainly isn't. So a bus that left at a quiet hour counts for a rush trip only if it's that trip's
  *own* bus: it's on time for it, nearer to it than any other bus, and nearer to it than to any
  other trip.
- **Can a company end a month owing the city?** Here it can't. Its payment stops at zero, and the
  fines that were left over are shown, but aren't carried to the next month.
- **How long do operators and representatives have?** Until an auditor closes the month, which may
  be as soon as it's over. There's no other deadline, and no way to reopen it.
- **What does "most poorly served" mean?** Here it's the largest share of scheduled distance that
  wasn't run. There are no passenger counts to weigh it by.

## Rules that must always hold
1. One bus trip is never paid twice: it satisfies at most one scheduled trip, however often and
   under whatever reference it's uploaded.
2. Matches never cross: a later scheduled trip is never satisfied by an earlier bus.
3. Extra buses at quiet hours never make up for missing ones at rush hour.
4. A shortened trip earns only the distance it covered, and no trip earns more than was ordered.
5. A trip whose challenge was upheld is never paid, and no month closes over an unsettled challenge.
6. A closed month never changes, and leaves out nothing that was accepted for it.
7. A company neither sees nor changes another's records or money, and only auditors settle and close.
