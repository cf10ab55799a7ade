# Reviews

## 2027-01-07, at 87bbae2

**No bug found.**

### What was tried

- The built command against a separate day-by-day model, written for this review, on 31,880 random
  ledgers with shuffled events, many ties, and dates at the edges of windows. They have rehires,
  both clauses and all three decisions, but at most one death for each person. Both accepted the
  same 15,998, and agreed on each grant's counts and next change. Of those, 2,760 have a death after
  leaving.
- Some 80 odd inputs: fields that are repeated, misspelled or null, bad numbers and dates, a file
  cut short or given twice, deep nesting, control characters in names, 2^63 - 1 shares, and the
  years 0 and 9999. Also a missing file, a full disk, and the command piped into itself.
- Another project that adds the library, and takes a ledger and a statement through JSON and back.
- Size: 100,000 grants with 200,000 departures and deaths, 100,000 grants of one person, and 20,000
  grants with 48 milestones each all took under a second. The slow case that README.md names, 4,000
  sales with 4,000 grants, took 12 seconds, but no real company has that many sales.

### For the owner to decide

Each of these was seen, and could hurt someone, but follows a written rule or could be what you
want. The worst comes first. Unless it says otherwise, A-1 is Ann's, is made on 2024-01-15, and has
4,800 shares over 48 months with a cliff of 12. She resigns on 2025-09-30, with 2,000 vested.

1. **Should an estate get back shares that had expired?** This is the open question in NOTES.md. If
   Ann dies on 2025-12-29, her estate can buy 2,000 through 2026-12-29. If she dies a day later, the
   death is accepted without a word, and it can buy none. After a dismissal for cause, whose default
   window is 0 days, even a death on the next day gives the estate no time. The ticket gives it a
   window "for each grant", and none of its cases has a death after the last window had closed.
2. **Should names that look the same be two people?** Ann has a second grant like A-1, whose employee
   is `"Ann\u200e"`. That's an invisible direction mark, which pasted text can carry. The table shows
   "Ann" on both rows, but her resignation stops only the first, and on 2028-02-01 she can buy all
   4,800 of the second. A soft hyphen does the same, as does "José" with its accent encoded in two
   ways. It's the harm that refusing a stray space was meant to stop, but these aren't white space.
3. **Should a tranche with no months and no cliff wait for the vesting start?** A grant made on
   2024-01-15 has `"vesting_start": "2025-01-15"` and the tranche `{"shares": 4800, "months": 0}`. All
   4,800 vest on 2024-01-15, and a purchase of them on 2024-02-01 is accepted. With `"cliff": 1`,
   they vest on 2025-02-15. The tranche asks for no service, but whoever wrote it may have meant
   "all at once, on 2025-01-15". Neither README.md nor NOTES.md says which it is.
4. **Should a grant after a death go on vesting?** Ann dies on 2025-11-01, and a second grant like A-1
   is dated 2025-12-01. It counts as a new job, and on 2029-12-01 all 4,800 are exercisable. So does
   one that the board approves the day after she resigns. You settled that these are taken as
   written, but nothing in the statement warns of them.
5. **Should a rehire with no grant be able to leave?** Ann comes back, gets no new grant, and resigns
   again on 2026-09-30. Recording that gets the whole company's statement refused: "that employee had
   already left". NOTES.md says so, and leaving the event out changes no count.
