# Notes

## Open questions about the spec

None.

## Rules that must always hold

1. Every share of my grant is in exactly one place. Unvested, exercisable, exercised, expired and
   forfeited are whole numbers, none is negative, and they add up to the grant.
2. Nobody exercises more than has vested, or after their purchase window has closed.
3. A clause that needs both a sale and a dismissal fires only when both fall within its window.
4. What has vested is never taken back, and what has expired or been forfeited never returns.
5. Unpaid leave delays my vesting by exactly the days that I was away.
6. Unless a clause or an acceleration speeds it up, nothing vests before my waiting period ends or
   before its milestone is reached. Only a clause vests anything after I have left.
7. The next date that I'm told is the first on which any of my numbers changes.
8. No accepted name begins or ends with white space.
9. A leave with no end never holds up a job whose first day comes after the leave's date.
10. A clause or an acceleration vests its percentage of my unvested shares that wait for no
    milestone, short by less than one share, however they're split into tranches.
11. A decision of the board changes none of my counts before its date, and none of another grant's.
12. Whatever the board decides, my vested shares stay vested, what has expired or been forfeited
    never returns, and nothing is bought after the grant's expiry.
13. After a cancellation, nothing more of that grant vests. If it includes vested shares, none is
    bought after its date.
14. Dying after I've left a job never shortens the time to buy that job's shares.
15. Such a death vests and forfeits none of that job's shares, and changes no count before its date.
16. No accepted ledger has two employees, two ids or two milestones that look the same.
17. Unless a clause or an acceleration speeds it up, nothing vests before my vesting start.
18. No accepted grant is dated after its employee's death.

## Other rules

- A statement is for the end of its day. Deadlines and windows include their last day, and shares
  expire or are forfeited on the next. A departure forfeits shares on its own date.
- A month from the 31st ends on the last day of a shorter month. Installments are all counted from
  the vesting start, so they return to the 31st.
- Each tranche's running total is rounded down.
- A clause's percentage is shared out by a running total, in the order in which the tranches are
  listed: the first k that wait for no milestone together get the percentage of their unvested
  shares together, rounded down. A waived tranche is one of those, once it has caught up with its
  schedule. One that's still waiting is rounded down on its own, and one that missed its deadline
  counts for nothing.
- An installment that's due on the day of a departure, or on the first day of a leave, vests.
- Every unpaid day from the vesting start on counts, with no grace period. A leave moves the cliff and
  the installments, but not the vesting start, the expiry, a milestone's deadline or any window.
- Unless a grant says otherwise, vested shares can be bought for 90 days after a resignation or a
  dismissal, for 12 months after disability or death, and only on the day of a dismissal for cause.
- Events of one day take effect in this order: leave, milestone, sale, acceleration, departure,
  extension, cancellation, exercise.
- Service before the grant date vests on that date. A grant isn't in statements before it.
- Until a tranche with no months and no cliff is due, it's unvested like any other: a departure
  forfeits it, a percentage vests its part, and one extra month or more vests it all. Reaching or
  waiving its milestone doesn't bring the day forward.
- When a grant expires, its exercisable shares expire and its unvested shares are forfeited. No
  window outlasts it.
- A milestone counts for every grant that names it, even one that is made later, and the tranche
  catches up with its schedule. It doesn't count after the employee has left.
- Someone on leave can exercise, and milestones, clauses and decisions apply to them.
- A sale before the grant date doesn't count. Each clause fires at most once, and any sale can open
  the double trigger's window. That window is counted from whichever trigger came first.
- Resigning "for good reason" is a trigger only if it's recorded as `dismissed`.
- A dismissal before the sale counts only if the double trigger has `before_sale`. The unvested
  shares then stay unvested until a sale comes or that period ends. Meanwhile a milestone doesn't
  count, and a tranche is still forfeited at its deadline.
- Shares that vest at a sale after the dismissal get the dismissal's window afresh from the sale.
  Shares that had vested earlier keep their old window, and are bought first.
- The shares that a percentage vests come off the end of each tranche's schedule, so later
  installments keep their size and it finishes early.
- A clause's extra months count toward the cliff, and its percentage vests even before the cliff. A
  waiver doesn't bring back a tranche whose deadline has passed.
- An acceleration vests what a clause would by firing that day, under all of those rules. A grant may
  have several, each working on what is then unvested, and its own clauses still fire.
- An extension lengthens each window that's open on its date, and a window that a later sale opens
  lasts at least as long. It never shortens or reopens a window, and doesn't lengthen a double
  trigger's periods. One that goes past the grant's expiry ends with the grant.
- What's due on the day of a cancellation vests. The rest is forfeited that day, even shares that
  were kept in case of a sale, and afterward no milestone counts and no clause fires for that grant.
- After a cancellation, a departure still limits the time to buy by its usual window. If the
  cancellation includes vested shares, no later event gives more time.
- A cancellation that finds nothing to cancel is accepted, and so are the employee's later leaves
  and departure. A second cancellation can take the vested shares that the first one left.
- A decision is refused if it's dated before its grant's date or after its expiry.
- An acceleration is refused after the day of the departure, after a cancellation, or if its grant
  has another that day. After a departure, the message says to date it on the last day of service,
  whatever else is wrong with it.
- An extension is refused if the employee hasn't left that job, if `through` is before its date, or
  if no window is open, even while shares are kept in case of a sale. With no window open, the
  message gives the last day to buy, whatever else is wrong with it.
- A departure ends all of the employee's grants. A grant whose date and vesting start are both later
  belongs to a new job. A rehire's vesting start on or before the departure is refused.
- A death after leaving lengthens each window that's open on its date, in every job that was left,
  to the grant's `died` window from the death. It never reopens one. A window that a later sale
  opens lasts at least as long as the estate's, even if none was open at the death.
- The reason for leaving stays what it was, and so do a double trigger's periods.
- Any other second departure from a job is refused, as is a death on the day of leaving.
- A grant on the day of a death is accepted, whatever its vesting start. The refusal of a later one
  gives the earliest death on record, and comes before that of any event.
- Terms that look like slips are taken as written: a deadline can be before the grant date, and
  `cliff` and `every` can be longer than `months`.
- The ledger doesn't record hires. A leave with a `through` that's dated before someone's first
  grant, or between a departure and their next grant, counts for the job that follows.
- A leave's `through` is taken as written, however distant. Even 9999-12-31 is an end.
- Someone who is rehired with no new grant has no departure to record, and one is refused.
- Also refused: leaves of one job that overlap, a leave or departure in a job that has no grant
  (but for a death after leaving), and a grant id, milestone or JSON field that isn't known.
- A period or `vests` with both units is refused as "not both", whatever their values. With a unit and
  then any other member, the message says that it takes nothing more.
- White space in a name is whatever would make it blank, which includes zero-width spaces.
- Two milestones that look the same are refused even within one grant. Names of different kinds, such
  as an id and an employee, aren't compared.
- A row of the table that has a right-to-left character gets a left-to-right mark (U+200E) at its
  start, and after each cell that has one. That's any character in Unicode's ranges for right-to-left
  scripts, except a Persian digit. No other row gets a mark.
- Events after the statement's date are checked too, and the next change takes them into account.
- Dates run from the year 0 to 9999, and a grant can have up to 2^63 - 1 shares.
