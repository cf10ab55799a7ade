# Reviews

The owner has settled all ten questions below. The program's answers to 2, 3, 4 and 7 have changed
since, and the rest stand. README.md and NOTES.md say what holds today.

## 2027-01-07, at 87bbae2

**No bug found.**

### What was tried

- The built command against a separate day-by-day model, written for this review, on 31,880 random
  ledgers with shuffled events, many ties, and dates at the edges of windows. They have rehires,
  both clauses and all three decisions, but at most one death for each person. Both accepted the
  same 15,998, and agreed on each grant's counts and next change. Of those, 2,760 have a death after
  leaving.
- Some 80 odd inputs: fields that are repeated, misspelled or null, bad numbers and dates, a file
  cut short or given twice, deep nesting, control characters in names, 2^63 - 1 shares, and the
  years 0 and 9999. Also a missing file, a full disk, and the command piped into itself.
- Another project that adds the library, and takes a ledger and a statement through JSON and back.
- Size: 100,000 grants with 200,000 departures and deaths, 100,000 grants of one person, and 20,000
  grants with 48 milestones each all took under a second. The slow case that README.md names, 4,000
  sales with 4,000 grants, took 12 seconds, but no real company has that many sales.

### For the owner to decide

Each of these was seen, and could hurt someone, but follows a written rule or could be what you
want. The worst comes first. Unless it says otherwise, A-1 is Ann's, is made on 2024-01-15, and has
4,800 shares over 48 months with a cliff of 12. She resigns on 2025-09-30, with 2,000 vested.

1. **Should an estate get back shares that had expired?** This is the open question in NOTES.md. If
   Ann dies on 2025-12-29, her estate can buy 2,000 through 2026-12-29. If she dies a day later, the
   death is accepted without a word, and it can buy none. After a dismissal for cause, whose default
   window is 0 days, even a death on the next day gives the estate no time. The ticket gives it a
   window "for each grant", and none of its cases has a death after the last window had closed.
2. **Should names that look the same be two people?** Ann has a second grant like A-1, whose employee
   is `"Ann\u200e"`. That's an invisible direction mark, which pasted text can carry. The table shows
   "Ann" on both rows, but her resignation stops only the first, and on 2028-02-01 she can buy all
   4,800 of the second. A soft hyphen does the same, as does "José" with its accent encoded in two
   ways. It's the harm that refusing a stray space was meant to stop, but these aren't white space.
3. **Should a tranche with no months and no cliff wait for the vesting start?** A grant made on
   2024-01-15 has `"vesting_start": "2025-01-15"` and the tranche `{"shares": 4800, "months": 0}`. All
   4,800 vest on 2024-01-15, and a purchase of them on 2024-02-01 is accepted. With `"cliff": 1`,
   they vest on 2025-02-15. The tranche asks for no service, but whoever wrote it may have meant
   "all at once, on 2025-01-15". Neither README.md nor NOTES.md says which it is.
4. **Should a grant after a death go on vesting?** Ann dies on 2025-11-01, and a second grant like A-1
   is dated 2025-12-01. It counts as a new job, and on 2029-12-01 all 4,800 are exercisable. So does
   one that the board approves the day after she resigns. You settled that these are taken as
   written, but nothing in the statement warns of them.
5. **Should a rehire with no grant be able to leave?** Ann comes back, gets no new grant, and resigns
   again on 2026-09-30. Recording that gets the whole company's statement refused: "that employee had
   already left". NOTES.md says so, and leaving the event out changes no count.

## 2027-01-07, a second review, at 93a1ed5

**No bug found.** This review looked where the one above didn't.

### What was tried

- 3,000 random ledgers, grown an event at a time and compared with altered copies of themselves. Of
  those, 216 have two deaths of one person. Shuffling the lists, splitting a purchase, and repeating
  a sale, milestone, extension or cancellation changed no answer. Cutting off later events changed
  no count, and all that was shown as exercisable could be bought.
- The gap that README.md names in its two comparing proofs. A decision or a death after leaving was
  struck out 7,405 times, and 331 of those also took out a purchase or an extension that depended on
  it. Both promises held. Asking whether an acceleration ever hurts led to question 6.
- The count or the date in 17,111 refusals of a purchase, against the statement. All agreed.
- Some 35 hand-made ledgers in which rules meet, and 20 odd names. Some 55 forms of JSON, such as a
  byte-order mark, UTF-16, escaped keys, a period with two units, dates with times, and a ledger
  inside another. Each was read correctly or refused.
- Links, a named pipe, closed and non-blocking streams, a writer and a reader that stall for 75
  seconds, and signals during output. No statement was cut short without an error.
- Another project that compares statements, prints refusals and decodes bad values.
- Size: a million grants took 3 seconds, as did one person with 2,000 grants and 2,000 leaves. A
  million purchases, or 400,000 one-day leaves, among 20,000 grants took about one.

### For the owner to decide

Each of these was seen, and follows a written rule or could be what you want. The worst comes first.
A-1 is as above, but Ann leaves only where it says so.

6. **Should an acceleration ever leave someone with fewer shares?** A-1's single trigger vests 50
   percent. There's a sale on 2025-01-01, and Ann resigns on 2025-02-20 with 3,700 vested. Add an
   acceleration of 1 month on 2024-12-20, and she leaves with **3,200**. Unpaid leave can do the
   reverse. With the sale on 2025-01-20 and her resignation on 2025-02-28, she has 3,100, but with a
   leave from 2024-06-01 through 2024-06-10 as well, she has **3,700**. Each step follows NOTES.md:
   a percentage is of what's unvested that day, and comes off the end of the schedule. So a sale
   just before the cliff gives half of the cliff's 1,200 shares, and the cliff then gives all 1,200.
7. **Should the table keep its columns after a Hebrew or Arabic name?** A-1's employee is
   `"\u05e9\u05e8\u05d4"`, and she buys 1,000 on 2025-06-01. The row for 2026-01-01 is written
   correctly. But laid out left to right by Unicode's bidirectional rules, as browsers and some
   terminals do, it reads `A-1 2026-01-15 0 0 1000 1300 2500 2300 4800` and then the name, under
   headings that haven't moved. This was seen through FriBidi, and not on a screen.
8. **Should a leave through 9999-12-31 count as having no end?** Ann resigns on 2021-06-30 from a job
   with an earlier grant, and is rehired with A-1. A stray leave on 2021-07-01 with no `through` is
   refused. With `"through": "9999-12-31"`, a common way to write "no end", it's accepted, and on
   2026-01-15 A-1 has 0 vested where she has earned 2,400. That's the harm that the refusal was meant
   to stop, though its ticket left leaves with a `through` alone.
9. **Should a milestone count for a grant made years later?** Bob's grant needs "rev", which is
   reached on 2021-06-02. A-1's only tranche has `months` 0, and reuses that name for a new target.
   All 4,800 vest on its grant date. NOTES.md says so, but nothing in the statement warns of it.
10. **Should the same purchase, listed twice, count twice?** Two identical purchases of 500 on
    2025-06-01 show 1,000 exercised. A repeated leave, departure or acceleration is refused, and any
    other repeat changes nothing, so this is the one event that pasting twice silently doubles.
