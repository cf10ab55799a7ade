# Stock option vesting

A library that replays service, unpaid leave, milestones, exercises, company sales and departures
into where every share of each grant stands, and the next date on which that changes. A small
command drives it.

    stet build
    tmp/main examples/acme.json --as-of 2026-01-01

prints

    As of 2026-01-01
    Grant  Employee  Granted  Vested  Unvested  Exercisable  Exercised  Expired  Forfeited  Next change
    A-1    Ann          4800    2200      2600         1200       1000        0          0  2026-01-14
    B-1    Bob          6000    3750      2250         3750          0        0          0  2026-03-01
    C-1    Cy           2400     900         0            0        500      400       1500  never
    Total              13200    6850      4850         4950       1500      400       1500  2026-01-14

The last five counts add up to Granted. Vested is the exercisable, exercised and expired shares
together. `--json` prints JSON instead, and `-` reads the ledger from standard input. The exit code
is 1 if the ledger is refused, 2 if the command line is wrong or the file can't be read, and 3 if
the output was lost.

From Stet, import src/vesting.stet. A `Ledger` can also be built directly, from the records in
src/terms.stet and src/events.stet.

    statement = vesting.Ledger.from_json(source).statement(as_of)
    exercisable = statement.standings[0].position.exercisable

## The ledger

It's a JSON object with `grants` and `events`, as in [examples/acme.json](examples/acme.json). Dates
are YYYY-MM-DD, and a period is `{"days": 90}` or `{"months": 12}`. Fields in *italics* are optional.

| A grant's field | Meaning |
|-|-|
| id, employee, shares | Ids are unique. An employee may have several grants. |
| granted, expires | The first and the last day on which shares can vest or be bought |
| *vesting_start* | When service starts to count, if not on `granted` |
| tranches | The parts of the grant, whose shares have to add up to it |
| *windows* | For each reason for leaving, the period in which vested shares can still be bought: *resigned* (90 days), *dismissed* (90 days), *dismissed_for_cause* (0 days), *disabled* (12 months), *died* (12 months) |
| *single_trigger* | A clause that fires at a sale: vests, *waives_conditions* |
| *double_trigger* | A clause that needs a sale and a `dismissed` departure: vests, *waives_conditions*, and the periods after_sale and *before_sale* in which the dismissal counts |

A clause's `vests` is `{"percent": 50}` of what is unvested, or `{"months": 12}` of extra service.
Tranches still need their milestones, unless `waives_conditions` is true.

| A tranche's field | Meaning |
|-|-|
| shares, months | The shares vest evenly over this many months of service. With 0, they vest all at once. |
| *every* | The months between installments (1) |
| *cliff* | The initial waiting period, in months (0) |
| *condition* | A milestone that has to be reached as well, and its *deadline* |

| An event's type | Its fields, besides `type` and `date` |
|-|-|
| leave | employee, *through* (the last unpaid day, once it's known) |
| milestone | name |
| sale | |
| departure | employee, reason (one of those under `windows`) |
| exercise | grant, shares |

Events may be listed in any order. One that's impossible, such as buying more than is exercisable,
is named by its index from 0, and no statement is printed. [NOTES.md](NOTES.md) has the finer rules.

## What's proved, and what's tested

Proved, for every input:

- A statement lists every grant made by its date. Each one's five counts are whole numbers, none is
  negative, and they add up to the grant.
- A purchase goes through exactly when that many shares are exercisable, so nobody exercises more
  than has vested. Nothing is exercisable once the last purchase window has closed.
- Neither time nor any event lowers the vested, exercised, expired or forfeited shares.
- Apart from a single trigger at the first sale, a sale or a departure speeds vesting up only if
  there has been both a sale and a dismissal without cause, within the double trigger's window.
- Pausing the service clock sets it back by exactly the unpaid days that would have counted.
- Until there's a sale, nothing vests before the first cliff. A tranche vests nothing while it waits
  for its milestone, and time alone vests nothing after a departure.
- The search for a grant's next change finds the first day on which its counts would differ, if
  nothing else happened.

Only tested, by examples and for the most part against a model that lives through random histories
a day at a time:

- that a clause does fire when it should, and how much it vests
- counting calendar months, and working out when each window closes
- that a leave pauses the clock, and a milestone ends the wait, for the right dates and tranches
- which events reach which grants, their order, and cutting them off at the statement's date
- the next dates in a statement, which combine that search with any later events
- reading the ledger, and printing the statement

test/run.sh runs the built command on 50,000 grants and 220,000 events, which takes it under a second.
