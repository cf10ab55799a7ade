// Replays the events of one grant, and reports on one day of its history.
import json { Json }
import time { Date }
import ./accounts { Account }
import ./calendar { Day }
import ./events { Event }
import ./position { Position }
import ./refusals { Refused }
import ./terms { Name }

// An event, and its index in the administrator's list.
pub data Entry { index: Size, event: Event }

pub data Standing { grant: Name, employee: Name, position: Position, next_change: Date? }
pub Standing is Json { writes_null = true }

// Returns the account once every entry up to the end of `day` has been applied to it, or none if
// one of those is refused.
pub spec fn account_on(opened: Account, entries: [Entry], day: Day) -> Account? {
  claim if result is some(account) {
    account.grant == opened.grant and account.today <= max(opened.today, day)
  }

  last = entries.last() else return opened
  before = try account_on(opened, entries[..entries.size - 1], day)
  if last.event.day() <= day { before.after(last.event) } else { before }
}

pub spec fn position_on(opened: Account, entries: [Entry], day: Day) -> Position? {
  account = try account_on(opened, entries, day)
  if account.today <= day { account.position(day) } else { none }
}

// Says whether `next` is the first day after `as_of` with another position. None means never.
pub spec fn is_next_change(opened: Account, entries: [Entry], as_of: Day, next: Day?) -> Bool {
  now = position_on(opened, entries, as_of)
  is_quiet_until_then = every day in as_of..(next else calendar.last_day + 1) {
    position_on(opened, entries, day) == now
  }

  is_quiet_until_then
    and if next is some(day) {
      day > as_of and position_on(opened, entries, day) is some(then) and then != now
    } else {
      true
    }
}

pub spec fn is_in_date_order(entries: [Entry]) -> Bool {
  every later in 0..entries.size {
    every earlier in 0..later { entries[earlier].event.day() <= entries[later].event.day() }
  }
}

pub spec fn is_true_to(standing: Standing, opened: Account, entries: [Entry], as_of: Day) -> Bool {
  standing.grant == opened.grant.id
    and standing.employee == opened.grant.employee
    and standing.position == position_on(opened, entries, as_of)
    and is_next_change(opened, entries, as_of, standing.next_change?.day_number())
}

// Entries after `as_of` don't affect the position, but they are checked like the rest, and they
// can bring the next change forward or put it off.
pub fn replay(take account: Account, entries: [Entry], as_of: Day) -> Standing fails Refused {
  require account.today <= as_of
  proved require is_in_date_order(entries)
  claim succeeds == (account_on(old account, entries, calendar.last_day) is not none)
  claim if succeeds { is_true_to(result, old account, entries, as_of) }
  claim if succeeds {
    result.grant == (old account).grant.id and result.position.granted == (old account).grant.shares
  }

  spec opened = account
  proof a_refusal_stands(opened, entries, calendar.last_day)
  past = entries.partition_point(entry => entry.event.day() <= as_of)
  for at, entry in entries[..past] {
    invariant account.today <= as_of
    invariant every later in account.today..=calendar.last_day {
      account_on(opened, entries[..at], later) == account
    }

    prove account_on(opened, entries[..at + 1], calendar.last_day) == account.after(entry.event)
    record(edit account, entry)
  }

  position = account.position(as_of)

  var next_change = account.next_change(as_of)
  for at in past..entries.size {
    invariant every later in account.today..=calendar.last_day {
      account_on(opened, entries[..at], later) == account
    }

    invariant position_on(opened, entries[..at], as_of) == position
    invariant is_next_change(opened, entries[..at], as_of, next_change)

    prove account_on(opened, entries[..at + 1], calendar.last_day)
      == account.after(entries[at].event)
    record(edit account, entries[at])
    day = account.today
    if next_change is some(next) and next < day { continue }
    next_change = if account.position(day) != position { day } else { account.next_change(day) }
  }

  Standing {
    grant: account.grant.id,
    employee: account.grant.employee,
    position,
    next_change: next_change.map(day => Date.from_day_number(day)),
  }
}

fn record(edit account: Account, entry: Entry) fails Refused {
  claim (old account).after(entry.event) == if succeeds { some(account) } else { none }
  claim account.today == entry.event.day() >= old account.today

  account.apply(entry.event) catch reason {
    fail Refused { place: :event(entry.index), grant: account.grant.id, reason }
  }
}

proof fn a_refusal_stands(opened: Account, entries: [Entry], day: Day) {
  claim every at in 0..entries.size {
    if account_on(opened, entries[..at + 1], day) is none {
      account_on(opened, entries, day) is none
    }
  }

  if entries.size > 0 { a_refusal_stands(opened, entries[..entries.size - 1], day) }
}
