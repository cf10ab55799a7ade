# Notes

## Open questions about the spec

None.

## Rules that must always hold

1. Every share of my grant is in exactly one place. Unvested, exercisable, exercised, expired and
   forfeited are whole numbers, none is negative, and they add up to the grant.
2. Nobody exercises more than has vested, or after their purchase window has closed. Nothing is
   bought after the grant's expiry, or after a cancellation that includes vested shares.
3. A clause that needs both a sale and a dismissal fires only when both fall within its window.
4. Whatever happens, and whatever the board decides, what has vested is never taken back, and what
   has expired or been forfeited never returns.
5. Unpaid leave delays my vesting by exactly the days that I was away. A leave with no end never
   holds up a job whose first day comes after the leave's date.
6. Unless a clause or an acceleration speeds it up, nothing vests before my vesting start, before my
   waiting period ends, or before its milestone is reached.
7. Only a clause vests anything after I have left, and nothing vests after my grant is cancelled.
8. The next date that I'm told is the first on which any of my numbers changes.
9. A clause or an acceleration vests its percentage of my unvested shares that wait for no
   milestone, short by less than one share, however they're split into tranches.
10. A decision of the board changes none of my counts before its date, and none of another grant's.
11. Dying after I've left a job never shortens the time to buy that job's shares, vests and forfeits
    none of them, and changes no count before its date.
12. No accepted grant is dated after its employee's death.
13. No accepted name begins or ends with white space, and no accepted ledger has two employees, two
    ids or two milestones that look the same.

## Other rules

These are the ones that neither SPEC.md nor README.md gives.

### Dates

- A statement is for the end of its day. Deadlines and windows include their last day, and shares
  expire or are forfeited on the next. A departure forfeits shares on its own date.
- Events of one day take effect in this order: leave, milestone, sale, acceleration, departure,
  extension, cancellation, exercise.
- Events after the statement's date are checked too, and the next change takes them into account.
- A grant isn't in statements before its date, which counts as a change for the whole statement.
- When a grant expires, its exercisable shares expire and its unvested shares are forfeited. No
  window outlasts it.

### Schedules and milestones

- A month from the 31st ends on the last day of a shorter month. Installments are all counted from
  the vesting start, so they return to the 31st.
- Each tranche's running total is rounded down.
- Service before the grant date vests on that date.
- What's due on the day of a departure or a cancellation, or on the first day of a leave, vests.
- A tranche with no months and no cliff is unvested until it's due, so a departure forfeits it and a
  percentage vests its part. One extra month or more vests it all. Reaching or waiving its milestone
  doesn't bring the day forward.
- When its milestone is reached, a tranche catches up with its schedule. A milestone doesn't count
  after a departure or a cancellation. A tranche that misses its deadline is forfeited, and no waiver
  brings it back.

### Leaves and jobs

- Every unpaid day from the vesting start on counts, with no grace period. A leave moves the cliff and
  the installments, but not the vesting start, the expiry, a milestone's deadline or any window.
- Someone on leave can exercise, and milestones, clauses and decisions apply to them.
- A departure ends all of the employee's grants. A grant whose date and vesting start are both later
  belongs to a new job. A rehire's vesting start on or before the departure is refused.
- The ledger doesn't record hires. A leave with a `through` that's dated before someone's first
  grant, or between a departure and their next grant, counts for the job that follows.
- Leaves of one job that overlap are refused. So is a leave or a departure in a job that has no
  grant, except for a death after leaving.
- A grant on the day of a death is accepted, whatever its vesting start.

### Clauses

- Each clause fires at most once, and never after the expiry or a cancellation. A sale before the
  grant date doesn't count.
- A single trigger fires at the first sale, if the employee is still in service. Any sale can open the
  double trigger's window, which is counted from whichever trigger came first.
- Resigning "for good reason" is a trigger only if it's recorded as `dismissed`.
- A dismissal before the sale counts only if the double trigger has `before_sale`. The unvested
  shares are then held until a sale comes or that period ends, which no extension or death puts off.
  Meanwhile a tranche is still forfeited at its deadline.
- A clause's extra months count toward the cliff, and its percentage vests even before the cliff.
- A percentage is shared out by a running total, in the order in which the tranches are listed: the
  first k that wait for no milestone together get the percentage of their unvested shares together,
  rounded down. A waived tranche is one of those, once it has caught up with its schedule. One that's
  still waiting is rounded down on its own, and one that missed its deadline counts for nothing.
- The shares that a percentage vests come off the end of each tranche's schedule, so later
  installments keep their size and it finishes early.

### Purchase windows

- Shares that vest at a sale after the dismissal get the dismissal's window afresh from the sale.
  It lasts at least as long as any extension, and as the estate's window, even if none was open at
  the death. Shares that had vested earlier keep their old window, and are bought first.
- An extension or a death after leaving lengthens each window that's open on its date, and never
  shortens or reopens one.
- After a cancellation, a departure still limits the time to buy by its usual window. If the
  cancellation includes vested shares, no later event gives more time.

### The board's decisions

- A decision is refused if it's dated before its grant's date or after its expiry.
- A grant may have several accelerations, each working on what is then unvested, and its own clauses
  still fire. One is refused after a cancellation, or if its grant has another that day.
- An extension is refused if its `through` is before its date. It needs an open window even while
  shares are held for a sale. One that goes past the grant's expiry ends with the grant.
- A cancellation forfeits even the shares that were held for a sale. One that finds nothing to cancel
  is accepted, and so are the employee's later leaves and departure. A second cancellation can take
  the vested shares that the first one left.

### Names and limits

- A name can't be blank. White space is whatever would make it so, which includes zero-width spaces.
- Two milestones that look the same are refused even within one grant. Names of different kinds, such
  as an id and an employee, aren't compared.
- A row of the table that has a right-to-left character gets a left-to-right mark (U+200E) at its
  start, and after each cell that has one. That's any character in Unicode's ranges for right-to-left
  scripts, except a Persian digit.
- Dates run from the year 0 to 9999, and a grant can have up to 2^63 - 1 shares.

### Refusals

- A grant id, an employee, a milestone or a JSON field that isn't known is refused.
- Only one mistake is named. Once the ledger is read, that's the first of these: a repeated id, names
  that look the same, a grant after a death, an event that concerns no grant, a leave with no end
  before its job, and then each grant in turn, with its tranches before its events.
- The refusal of a grant after a death gives the earliest death on record.
- An acceleration after a departure is told to use the last day of service, and an extension with no
  open window is told the last day to buy, whatever else is wrong with either.
- A period or `vests` with both units is refused as "not both", whatever their values. With a unit and
  then any other member, the message says that it takes nothing more.
