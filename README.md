# Stock option vesting

A library that replays service, unpaid leave, milestones, exercises, company sales, departures and the
board's decisions into where every share of each grant stands, and the next date on which that
changes. A small command drives it.

    stet build src/vesting/main.stet -o tmp/vesting
    tmp/vesting examples/acme.json --as-of 2026-01-01

prints

    As of 2026-01-01
    Grant  Employee  Granted  Vested  Unvested  Exercisable  Exercised  Expired  Forfeited  Next change
    A-1    Ann          4800    2200      2600         1200       1000        0          0  2026-01-14
    B-1    Bob          6000    3750      2250         3750          0        0          0  2026-03-01
    C-1    Cy           2400     900         0            0        500      400       1500  never
    Total              13200    6850      4850         4950       1500      400       1500  2026-01-14

The last five counts add up to Granted. Vested is the exercisable, exercised and expired shares
together. `--json` prints JSON instead, and `-` reads the ledger from standard input. The exit code
is 1 if the ledger is refused, 2 if the command line is wrong or the file can't be read, and 3 if
the output was lost.

A row with a Hebrew, Arabic or other right-to-left name has invisible direction marks, which keep its
cells under their headings. So take names from the JSON, which has them exactly as they were given.

To use it from another Stet project, run `stet add DIR acme/vesting` there, with this folder as DIR
and any scope for acme. A `Ledger` can also be built directly, from the records that vesting.stet
lists, as in test/library.sh.

    import acme/vesting

    statement = vesting.Ledger.from_json(source).statement(as_of)
    exercisable = statement.standings[0].position.exercisable

## The ledger

It's a JSON object with `grants` and `events`, as in [examples/acme.json](examples/acme.json). Dates
are YYYY-MM-DD, and a period is `{"days": 90}` or `{"months": 12}`, but not both. Fields in *italics*
are optional.

Ids, employees and milestones are names, which have to match exactly. A name that begins or ends with
white space, even a tab or a no-break space, is refused. Nothing is trimmed.

A ledger is also refused if its grants have two ids, two employees or two milestones that differ but
look the same. They look the same if they're equal once invisible characters (Unicode's default
ignorable ones) are dropped, accents are encoded in one way (NFC), and each run of white space counts
as one space, or as none at either end. Case, and letters that merely resemble each other, such as a
Latin and a Cyrillic A, still make different names: **"ann" and "Ann" are two people**, and one's
departure doesn't stop the other's grant.

| A grant's field | Meaning |
|-|-|
| id, employee, shares | Ids are unique. An employee may have several grants. |
| granted, expires | The first and the last day on which shares can vest or be bought |
| *vesting_start* | When service starts to count, if not on `granted` |
| tranches | The parts of the grant, whose shares have to add up to it |
| *windows* | For each reason for leaving, the period in which vested shares can still be bought: *resigned* (90 days), *dismissed* (90 days), *dismissed_for_cause* (0 days), *disabled* (12 months), *died* (12 months) |
| *single_trigger* | A clause that fires at a sale: vests, *waives_conditions* |
| *double_trigger* | A clause that needs a sale and a `dismissed` departure: vests, *waives_conditions*, and the periods after_sale and *before_sale* in which the dismissal counts |

A clause's `vests` is `{"percent": 50}` of what is unvested, or `{"months": 12}` of extra service.
Tranches still need their milestones, unless `waives_conditions` is true. A percentage is of all the
tranches that wait for no milestone together, and is rounded down once.

| A tranche's field | Meaning |
|-|-|
| shares, months | The shares vest evenly over this many months of service. With 0, they vest all at once. |
| *every* | The months between installments (1) |
| *cliff* | The initial waiting period, in months (0) |
| *condition* | A milestone that has to be reached as well, and its *deadline* |

A tranche with `months` 0 and no cliff is due on the vesting start, or on the grant date if that's
later. No leave moves that day.

| An event's type | Its fields, besides `type` and `date` |
|-|-|
| leave | employee, *through* (the last unpaid day, once it's known) |
| milestone | name |
| sale | |
| departure | employee, reason (one of those under `windows`) |
| exercise | grant, shares |
| acceleration | grant, vests, *waives_conditions* |
| extension | grant, through (the new last day to buy) |
| cancellation | grant, *includes_vested* (false) |

A leave with no `through` is refused if it's dated before its job's first day, which is the earliest
grant date or vesting start among that job's grants. Add `through`, or date the leave from that day,
which gives the same counts.

A grant that's dated after its employee's death is refused, whether or not they had left before.
After any other departure, it's a rehire.

Events may be listed in any order. One that's impossible, such as buying more than is exercisable,
is named by its index from 0, and no statement is printed. [NOTES.md](NOTES.md) has the finer rules.

Take care with these, since nothing in a statement warns of them:

- **A milestone's name is company-wide,** so each target needs its own. Once a name is reached, it
  counts for every grant that uses it, even one that's made years later.
- **A purchase that's listed twice counts twice.**
- **A percentage is of what's unvested that day,** so an earlier acceleration or leave can move later
  counts either way. Someone can end up with fewer shares for an acceleration, or more for a leave.

## The board's decisions

A decision takes effect on its date, for just the grant that it names, so earlier statements keep
their counts.

- An **acceleration** vests what a clause would by firing that day, and needs no sale. It can't be
  dated after the last day of service.
- An **extension** gives someone who has left longer to buy, up to the grant's expiry. It has to be
  dated while a purchase window is still open.
- A **cancellation** forfeits all that's unvested. With `"includes_vested": true`, its date is also
  the last day to buy.

In [examples/severance.json](examples/severance.json), Ann is dismissed with 2,000 shares vested.
Her severance gives her six more months of vesting and a year to buy:

    {"type": "departure", "date": "2025-09-30", "employee": "Ann", "reason": "dismissed"},
    {"type": "acceleration", "date": "2025-09-30", "grant": "A-1", "vests": {"months": 6}},
    {"type": "extension", "date": "2025-09-30", "grant": "A-1", "through": "2026-09-30"},
    {"type": "exercise", "date": "2026-06-01", "grant": "A-1", "shares": 2000}

Then `tmp/vesting examples/severance.json --as-of 2026-09-30` prints

    As of 2026-09-30
    Grant  Employee  Granted  Vested  Unvested  Exercisable  Exercised  Expired  Forfeited  Next change
    A-1    Ann          4800    2600         0          600       2000        0       2200  2026-10-01
    Total               4800    2600         0          600       2000        0       2200  2026-10-01

## A death after leaving

Keep the first departure, and add another with the reason `died`, dated on the day of the death. In
[examples/estate.json](examples/estate.json), Ann resigns with 2,000 shares vested, and dies a month
later:

    {"type": "departure", "date": "2025-09-30", "employee": "Ann", "reason": "resigned"},
    {"type": "departure", "date": "2025-11-01", "employee": "Ann", "reason": "died"},
    {"type": "exercise", "date": "2026-06-01", "grant": "A-1", "shares": 1500}

Then `tmp/vesting examples/estate.json --as-of 2026-11-01` prints

    As of 2026-11-01
    Grant  Employee  Granted  Vested  Unvested  Exercisable  Exercised  Expired  Forfeited  Next change
    A-1    Ann          4800    2000         0          500       1500        0       2800  2026-11-02
    Total               4800    2000         0          500       1500        0       2800  2026-11-02

- The estate has each grant's `died` window, counted from the death, unless she already had longer.
  The board can extend it. **Shares that had expired by the day of the death stay expired.**
- One event covers every job that she had left, and is also the departure from any that she still had.
- Her reason for leaving stays what it was, so a sale can still fire a double trigger. The window
  that it opens lasts at least as long as the estate's.
- Any other second departure from a job is refused, such as a second death, or one on the day that
  she left.

## What's proved, and what's tested

Proved of a statement, for every ledger and date, and for events in any order (vesting.stet and
src/promises.stet):

- It lists every grant made by its date. Each one's five counts are whole numbers, none is
  negative, and they add up to the grant. They come from replaying just that grant's events, by
  date, up to the statement's date.
- A day's leave, milestones and sale count first. Then come its acceleration, departure, extensions,
  cancellations and purchases, in that order.
- The exercised shares are the purchases on record, and never more than has vested. No purchase is
  dated after the last window closed, and nothing is exercisable then.
- A double trigger vests nothing without both a sale and a dismissal without cause within its window.
- Until a clause's triggers or an acceleration are on record, a grant vests exactly what its schedule
  gives for the days of paid service. A leave delays that by just its own days, and a departure or a
  cancellation stops it. Nothing vests before the vesting start. A tranche waits for its cliff, and
  for any milestone, which has to come in time.
- A death ends the service for every one of the employee's grants, if that hadn't ended already.
  No accepted ledger has two deaths of one employee.
- A leave with no end never counts for a job whose first day comes after the leave's date.
- A later statement of the same ledger never has fewer vested, exercised, expired or forfeited shares.
- Nothing expires before the first purchase window closes, counting any time that an extension or a
  death added to it.
- Until a departure, a cancellation or the expiry, only a tranche that missed its deadline is
  forfeited. After any of those, nothing stays unvested, except while a dismissal's `before_sale`
  period is running.
- After a cancellation, nothing more of that grant vests. No purchase is dated after the grant's
  expiry, or after a cancellation that includes vested shares.
- A grant's next change is the first day on which its counts differ, later events included. The
  statement's is the earliest of those, or the date of a grant that is still to come.
- A ledger is refused exactly when it has one of these mistakes:
  - a repeated id, or tranches that don't add up
  - two ids, two employees or two milestones that differ but look the same
  - a grant that's dated after its employee's death
  - an event, other than a sale, that concerns no grant, such as a leave after someone's last job
  - a leave with no end that's dated before its job's first day
  - an event that one of its grants refuses, as listed below

  Otherwise there's a statement: making one never panics or hangs, given enough memory.

Proved by comparing a ledger with the same one minus one event:

- A decision of the board changes no count before its date, and none of another grant's.
- Dying after leaving a job never shortens the time to buy that job's shares: on no date are fewer
  exercisable, or more expired. It vests and forfeits none of them, and changes none of their counts
  before its date.

**Those two proofs apply only if both ledgers are accepted.** So they don't cover a ledger with a
purchase that only the decision or the death made possible, as in the severance and the estate
above. The other proofs do cover it.

Proved of each event, as a grant that it concerns replays it (src/accounts.stet and src/lots.stet):

- The grant refuses these events, and no others:
  - a purchase of more shares than are exercisable
  - a leave that begins during another
  - a departure before the grant date
  - a second departure from its job, unless it's a first death, on a later day than leaving
  - a decision before the grant date or after the expiry
  - an acceleration after a departure, after a cancellation, or on the same day as another
  - an extension with no departure, with no open window, or with a `through` before its date
- A single trigger fires just at the first sale on or after the grant date, if the employee is still
  in service. A double trigger fires just when the second of its events falls in its window. Neither
  fires after the expiry or a cancellation.
- A clause or an acceleration vests just its own percentage or months. A tranche still waits for its
  milestone, unless that's waived.
- A percentage is of the unvested shares that wait for no milestone, and is short by less than one
  share, however they're split into tranches. It's shared among the tranches as NOTES.md says.
- When a sale after a dismissal opens a second window, the shares that had vested before still
  expire with the first. A purchase takes the shares that would expire soonest.
- An extension makes each open window last to its `through`. A death after leaving makes each last
  for the grant's `died` period, counted from the death. Neither shortens a window, reopens one, or
  takes one past the grant's expiry.
- A window that a later sale opens lasts at least as long as the first, and as the estate's.
- A death after leaving doesn't change the reason for leaving.
- A milestone ends the wait of just the tranches that name it, if it comes in time, in service and
  before any cancellation.

Proved of the command: the statement that it writes is that of the ledger that it parsed, on the date
that was asked for. The cells that it passes to be laid out as a table hold each grant's own numbers
and next change, and the Total row's hold their sums and the statement's next change.

The proofs stop at the plan's definitions, which say what a job, a day of paid service or an open
window is, and which grants a death covers. Those are in src/routing.stet and src/facts.stet, where a
reader can check them. They share `Event.day` with the code, so it's only tested that an event counts
on its own `date`. Calendar months are proved to be counted as NOTES.md says, on top of the standard
library's dates.

Checked at run time, as a ledger is read: each number is in its range, no name is blank or has
white space at either end, and no grant or leave ends before it begins.

Only tested, by examples and against models that live through random histories a day at a time, of
one grant and of a company with several employees, grants and jobs:

- the order of one day's leave, milestones and sale among themselves
- which names look the same, as `appearance` in src/names.stet works that out
- reading JSON, its defaults, and which ledger the command reads
- which mistake a refusal names, and in what words
- the table's headings, layout and direction marks, writing JSON, the choice between those, and the
  exit codes
- that the command does print the statement, and nothing else
- that another project can add the library and call it

test/run.sh runs the built command on 50,000 grants and 220,000 events, which takes it under a second,
and again with 50,000 deaths or 150,000 decisions added, and with Hebrew names. Each sale is replayed
for every grant, and each milestone or acceleration for every tranche of its grant, so thousands of
both are slow: 4,000 sales of a company with 4,000 grants take some 15 seconds.
