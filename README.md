# Stock option vesting

A grant of stock options lets an employee buy shares of their company. They earn that right
gradually, which is called vesting. This library takes a ledger of grants and of what has happened
since, such as unpaid leave, purchases, departures or a sale of the company. It makes a statement of
where every share stands on a given day, and of when that next changes. A small command drives it.

## A first ledger

In [examples/first.json](examples/first.json), Ann is granted 4,800 shares. They vest at 100 a month
over 48 months, but she has to wait 12 months for the first 1,200, which is called the cliff. She
later buys 1,000 of them, which is called exercising.

```json
{
  "grants": [
    {
      "id": "A-1", "employee": "Ann", "shares": 4800,
      "granted": "2024-01-15", "expires": "2034-01-14",
      "tranches": [{"shares": 4800, "months": 48, "cliff": 12}]
    }
  ],
  "events": [
    {"type": "exercise", "date": "2025-06-01", "grant": "A-1", "shares": 1000}
  ]
}
```

Build the command with `stet build src/vesting/main.stet -o tmp/vesting`, and ask for a statement:

```console
$ tmp/vesting examples/first.json --as-of 2026-01-01
As of 2026-01-01
Grant  Employee  Granted  Vested  Unvested  Exercisable  Exercised  Expired  Forfeited  Next change
A-1    Ann          4800    2300      2500         1300       1000        0          0  2026-01-15
Total               4800    2300      2500         1300       1000        0          0  2026-01-15
```

Every share is in one of five counts, which add up to Granted:

- **Unvested** shares haven't been earned yet, but still may be.
- **Exercisable** shares have vested, and can be bought.
- **Exercised** shares have been bought.
- **Expired** shares vested, but weren't bought in time.
- **Forfeited** shares can no longer vest, usually because the employee has left.

Vested is the exercisable, exercised and expired shares together. Next change is the first later day
on which any of the counts differs.

With `--json`, the command prints JSON. With `-` for the file, it reads standard input. The exit code
is 1 if the ledger is refused, 2 if the command line is wrong or the file can't be read, and 3 if the
output was lost.

## Calling the library

In another Stet project, run `stet add DIR acme/vesting`, with this folder as DIR and any scope for
acme. This program then prints 2300, since here Ann has bought nothing:

```stet
import time { Date }
import acme/vesting { Ledger }

const source = `
  {"grants": [{
    "id": "A-1", "employee": "Ann", "shares": 4800,
    "granted": "2024-01-15", "expires": "2034-01-14",
    "tranches": [{"shares": 4800, "months": 48, "cliff": 12}]
  }]}
  `

fn main() {
  as_of = Date.parse("2026-01-01") else panic("the date is valid")
  statement = Ledger.from_json(source).statement(as_of)
  Console.print("{statement.standings[0].position.exercisable}")
}
```

You can also build a `Ledger` from the records that [vesting.stet](vesting.stet) lists, as
[test/library.sh](test/library.sh) does.

## The ledger's fields

A ledger is a JSON object with `grants` and `events`. [examples/acme.json](examples/acme.json) is a
larger one. Dates are YYYY-MM-DD, and a period is `{"days": 90}` or `{"months": 12}`, but not both.
Fields in *italics* are optional, and their defaults are in parentheses.

| A grant's field | Meaning |
|-|-|
| id, employee, shares | Ids are unique. An employee may have several grants. |
| granted, expires | The first and the last day on which shares can vest or be bought |
| *vesting_start* | When service starts to count, if not on `granted` |
| tranches | The parts of the grant, whose shares have to add up to it |
| *windows* | For each reason for leaving, the period in which vested shares can still be bought: *resigned* (90 days), *dismissed* (90 days), *dismissed_for_cause* (0 days), *disabled* (12 months), *died* (12 months) |
| *single_trigger* | A clause that fires at a sale: vests, *waives_conditions* |
| *double_trigger* | A clause that needs a sale and a `dismissed` departure: vests, *waives_conditions*, and the periods after_sale and *before_sale* in which the dismissal counts |

A clause's `vests` is `{"percent": 50}` of what is unvested, or `{"months": 12}` of extra service.
Tranches still need their milestones, unless `waives_conditions` is true. A percentage is of all the
tranches that wait for no milestone together, and is rounded down once.

| A tranche's field | Meaning |
|-|-|
| shares, months | The shares vest evenly over this many months of service. With 0, they vest all at once. |
| *every* | The months between installments (1) |
| *cliff* | The initial waiting period, in months (0) |
| *condition* | A milestone that has to be reached as well, and its *deadline* |

`cliff` and `every` may be longer than `months`, and a deadline may be before the grant date. A
tranche with `months` 0 and no cliff is due on the vesting start, or on the grant date if that's
later. No leave moves that day.

| An event's type | Its fields, besides `type` and `date` |
|-|-|
| leave | employee, *through* (the last unpaid day, once it's known) |
| milestone | name |
| sale | |
| departure | employee, reason (one of those under `windows`) |
| exercise | grant, shares |
| acceleration | grant, vests, *waives_conditions* |
| extension | grant, through (the new last day to buy) |
| cancellation | grant, *includes_vested* (false) |

A leave with no `through` is refused if it's dated before its job's first day, which is the earliest
grant date or vesting start among that job's grants. Add `through`, or date the leave from that day,
which gives the same counts. Any `through` is an end, even 9999-12-31.

A grant that's dated after its employee's death is refused, whether or not they had left before.
After any other departure, it's a rehire. Someone who comes back with no new grant has no new job to
leave, so that departure is refused.

Events may be listed in any order. One that's impossible, such as buying more than is exercisable,
is named by its index from 0, and no statement is printed. [NOTES.md](NOTES.md) has the finer rules.

## Three warnings

Take care with these, since nothing in a statement warns of them:

- **A milestone's name is company-wide,** so each target needs its own. Once a name is reached, it
  counts for every grant that uses it, even one that's made years later.
- **A purchase that's listed twice counts twice.**
- **A percentage is of what's unvested that day,** so an earlier acceleration or leave can move later
  counts either way. Someone can end up with fewer shares for an acceleration, or more for a leave.

## Names

Ids, employees and milestones are names, which have to match exactly. A name that begins or ends with
white space, even a tab or a no-break space, is refused. Nothing is trimmed.

A ledger is also refused if its grants have two ids, two employees or two milestones that differ but
look the same. They look the same if they're equal once invisible characters (Unicode's default
ignorable ones) are dropped, accents are encoded in one way (NFC), and each run of white space counts
as one space, or as none at either end. Case, and letters that merely resemble each other, such as a
Latin and a Cyrillic A, still make different names: **"ann" and "Ann" are two people**, and one's
departure doesn't stop the other's grant.

In the table, a row with a Hebrew, Arabic or other right-to-left name has invisible direction marks,
which keep its cells under their headings. So take names from the JSON, which has them exactly as
they were given.

## The board's decisions

A decision takes effect on its date, for just the grant that it names, so earlier statements keep
their counts.

- An **acceleration** vests what a clause would by firing that day, and needs no sale. It can't be
  dated after the last day of service.
- An **extension** gives someone who has left longer to buy, up to the grant's expiry. It has to be
  dated while a purchase window is still open.
- A **cancellation** forfeits all that's unvested. With `"includes_vested": true`, its date is also
  the last day to buy.

In [examples/severance.json](examples/severance.json), Ann has the same grant, and is dismissed with
2,000 shares vested. Her severance gives her six more months of vesting and a year to buy. These are
its events, and its statement:

```json
{"type": "departure", "date": "2025-09-30", "employee": "Ann", "reason": "dismissed"},
{"type": "acceleration", "date": "2025-09-30", "grant": "A-1", "vests": {"months": 6}},
{"type": "extension", "date": "2025-09-30", "grant": "A-1", "through": "2026-09-30"},
{"type": "exercise", "date": "2026-06-01", "grant": "A-1", "shares": 2000}
```

```console
$ tmp/vesting examples/severance.json --as-of 2026-09-30
As of 2026-09-30
Grant  Employee  Granted  Vested  Unvested  Exercisable  Exercised  Expired  Forfeited  Next change
A-1    Ann          4800    2600         0          600       2000        0       2200  2026-10-01
Total               4800    2600         0          600       2000        0       2200  2026-10-01
```

## A death after leaving

Keep the first departure, and add another with the reason `died`, dated on the day of the death. In
[examples/estate.json](examples/estate.json), Ann resigns with 2,000 shares vested, and dies a month
later:

```json
{"type": "departure", "date": "2025-09-30", "employee": "Ann", "reason": "resigned"},
{"type": "departure", "date": "2025-11-01", "employee": "Ann", "reason": "died"},
{"type": "exercise", "date": "2026-06-01", "grant": "A-1", "shares": 1500}
```

```console
$ tmp/vesting examples/estate.json --as-of 2026-11-01
As of 2026-11-01
Grant  Employee  Granted  Vested  Unvested  Exercisable  Exercised  Expired  Forfeited  Next change
A-1    Ann          4800    2000         0          500       1500        0       2800  2026-11-02
Total               4800    2000         0          500       1500        0       2800  2026-11-02
```

- The estate has each grant's `died` window, counted from the death, unless she already had longer.
  The board can extend it. **Shares that had expired by the day of the death stay expired.**
- One event covers every job that she had left, and is also the departure from any that she still had.
- Her reason for leaving stays what it was, so a sale can still fire a double trigger. The window
  that it opens lasts at least as long as the estate's.
- Any other second departure from a job is refused, such as a second death, or one on the day that
  she left.

## What's proved, and what's tested

These are proved for every ledger and date, with the events in any order. The claims in the files
that are named give the exact terms, and prove more.

- A statement lists every grant made by its date, with five counts that add up to it, and the first
  day on which they change ([vesting.stet](vesting.stet)).
- A ledger that has been read is refused exactly when it has a mistake that `Ledger.is_valid`
  defines. Making a statement never panics or hangs, given enough memory.
- Nobody buys more than has vested, or after their last window has closed. A later statement of
  the same ledger takes back nothing that has vested, and returns nothing that was lost. These
  promises and the next two are in [src/promises.stet](src/promises.stet).
- Until a clause's triggers or an acceleration are on record, a grant vests exactly what its
  schedule and milestones give for the days of paid service.
- A double trigger vests nothing without both a sale and a dismissal without cause in its window.
- A grant refuses an event, fires a clause and moves a window just when the claims on
  `Account.apply` say ([src/accounts.stet](src/accounts.stet)). A clause or an acceleration vests
  just its own percentage or months ([src/lots.stet](src/lots.stet)).
- The statement that the command writes is that of the ledger that it parsed, on the date that was
  asked for. The cells that it passes to be laid out as a table hold that statement's numbers.

Two more promises are proved by comparing a ledger with the same one minus one event. A decision of
the board changes no count before its date, and none of another grant's. A death after leaving never
shortens the time to buy, and vests and forfeits nothing of the job that was left. **Those two proofs
apply only if both ledgers are accepted.** So they don't cover a ledger with a purchase that only the
decision or the death made possible, as in the severance and the estate above. The other proofs do.

The proofs trust the standard library's dates, and the definitions of a job, a day of paid service
and an open window in [src/routing.stet](src/routing.stet) and [src/facts.stet](src/facts.stet).
Ranges, blank or padded names, and a grant or leave that ends before it begins are checked at run
time, as a ledger is read.

These are only tested, by examples or against slow models that live a day at a time:

- that an event counts on its own `date`, since the definitions share `Event.day` with the code
- the order of one day's leave, milestones and sale among themselves
- which names look the same
- which mistake a refusal names, and in what words
- reading and writing JSON, its defaults, and the table's headings, layout and direction marks
- which ledger the command reads, that it does print the statement in the form that was asked for
  and nothing else, and its exit codes
- that another project can call the library, and that the examples above run as shown

## Slow ledgers

test/run.sh runs the built command on 50,000 grants and 220,000 events, which takes it under a second,
and again with 50,000 deaths or 150,000 decisions added, and with Hebrew names. Each sale is replayed
for every grant, and each milestone or acceleration for every tranche of its grant, so thousands of
both are slow: 4,000 sales of a company with 4,000 grants take some 15 seconds.
