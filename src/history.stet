// Replays the events of one grant, and reports on one day of its history.
import json { Json }
import time { Date }
import ./accounts { Account }
import ./calendar { Day }
import ./events { Event }
import ./position { Position }
import ./refusals { Refused }
import ./terms { Name }

// An event, and its index in the administrator's list.
pub data Entry { index: Size, event: Event }

pub data Standing { grant: Name, employee: Name, position: Position, next_change: Date? }
pub Standing is Json { writes_null = true }

// The entries have to be in date order. Those after `as_of` don't affect the position, but they
// are checked like the rest, and they can bring the next change forward or put it off.
pub fn replay(take account: Account, entries: [Entry], as_of: Day) -> Standing fails Refused {
  require account.today <= as_of
  claim if succeeds {
    result.grant == (old account).grant.id and result.position.granted == (old account).grant.shares
  }

  past = entries.partition_point(entry => entry.event.day() <= as_of)
  for entry in entries[..past] { record(edit account, entry) }
  position = account.position(as_of)

  var next_change = account.next_change(as_of)
  for entry in entries[past..] {
    record(edit account, entry)
    day = account.today
    if next_change is some(next) and next < day { continue }
    next_change = if account.position(day) != position { day } else { account.next_change(day) }
  }

  Standing {
    grant: account.grant.id,
    employee: account.grant.employee,
    position,
    next_change: next_change.map(day => Date.from_day_number(day)),
  }
}

fn record(edit account: Account, entry: Entry) fails Refused {
  account.apply(entry.event) catch reason {
    fail Refused { place: :event(entry.index), grant: account.grant.id, reason }
  }
}
