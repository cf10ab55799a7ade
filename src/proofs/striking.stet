// Striking an event from a ledger renumbers the later events, but leaves them in the same order.
import ../accounts { Account }
import ../calendar { Day }
import ../events { Event }
import ../history { Entry, account_on }
import ../routing { comes_before, concerns, history_of, jobs_left, max_list_size, numbered }
import ../terms { Grant }
import ./replays { events_by }

pub spec fn counts_by(event: Event, grant: Grant, events: [Event], day: Day) -> Bool {
  concerns(event, grant, events) and event.day() <= day
}

spec fn renumbered(entry: Entry, struck_at: Size) -> Entry {
  if entry.index > struck_at { Entry { ..entry, index: entry.index - 1 } } else { entry }
}

pub spec fn history_by(grant: Grant, events: [Event], day: Day) -> [Entry] {
  require events.size <= max_list_size

  history_of(grant, events).filter(entry => entry.event.day() <= day)
}

// Says whether `struck` lacks just one event, which doesn't decide if others concern this grant.
pub spec fn is_struck(grant: Grant, events: [Event], at: Size, struck: [Event]) -> Bool {
  at < events.size <= max_list_size
    and struck == events[..at] + events[at + 1..]
    and every event in struck {
      concerns(event, grant, events) == concerns(event, grant, struck)
    }
}

pub spec fn without(entries: [Entry], at: Size) -> [Entry] {
  entries.filter(entry => entry.index != at)
}

// A departure is the only event that decides which grants the others concern.
pub proof fn only_departures_route(grant: Grant, events: [Event], at: Size, struck: [Event]) {
  require at < events.size <= max_list_size and struck == events[..at] + events[at + 1..]
  require events[at] is not :departure(_)
  claim is_struck(grant, events, at, struck)

  prove every employee: Text {
    every each: Day {
      jobs_left(events, employee, each) == jobs_left(struck, employee, each)
    }
  }

  // So each death concerns the same grants as it did.
  prove every employee: Text {
    routing.dies_after_leaving(events, employee) == routing.dies_after_leaving(struck, employee)
  }
}

pub proof fn striking_changes_no_account(
  opened: Account,
  grant: Grant,
  events: [Event],
  at: Size,
  struck: [Event],
  day: Day,
) {
  require is_struck(grant, events, at, struck)
  require not concerns(events[at], grant, events) or events[at].day() > day
  claim account_on(opened, history_of(grant, events), day)
    == account_on(opened, history_of(grant, struck), day)

  striking_skips_one_entry(opened, grant, events, at, struck, day)
  history_sorts_what_counts(grant, events, day)
  prove without(history_by(grant, events, day), at) == history_by(grant, events, day)
}

pub proof fn striking_skips_one_entry(
  opened: Account,
  grant: Grant,
  events: [Event],
  at: Size,
  struck: [Event],
  day: Day,
) {
  require is_struck(grant, events, at, struck)

  spec entries = history_by(grant, events, day)
  claim account_on(opened, history_of(grant, events), day)
    == account_after(opened, events_of(entries))
  claim account_on(opened, history_of(grant, struck), day)
    == account_after(opened, events_of(without(entries, at)))

  striking_keeps_the_order(grant, events, at, struck, day)
  prove events_by(history_of(grant, events), day) == events_of(entries)
  prove events_by(history_of(grant, struck), day) == events_of(history_by(grant, struck, day))
  prove events_of(history_by(grant, struck, day)) == events_of(without(entries, at))
  account_follows_its_events(opened, history_of(grant, events), day)
  account_follows_its_events(opened, history_of(grant, struck), day)
}

proof fn striking_keeps_the_order(
  grant: Grant,
  events: [Event],
  at: Size,
  struck: [Event],
  day: Day,
) {
  require is_struck(grant, events, at, struck)
  claim without(history_by(grant, events, day), at).map(entry => renumbered(entry, at))
    == history_by(grant, struck, day)

  counted = numbered(events).filter(entry => counts_by(entry.event, grant, events, day))
  before = without(history_by(grant, events, day), at)
  after = history_by(grant, struck, day)
  history_sorts_what_counts(grant, events, day)
  history_sorts_what_counts(grant, struck, day)
  striking_keeps_what_counts(grant, events, at, struck, day)
  permutation_filter(history_by(grant, events, day), counted, entry => entry.index != at)
  prove before.sorted(comes_before)
  moved = before.map(entry => renumbered(entry, at))
  prove moved.sorted(comes_before)
  permutation_sorted(moved, after, comes_before)
}

pub proof fn history_sorts_what_counts(grant: Grant, events: [Event], day: Day) {
  require events.size <= max_list_size

  spec entries = history_by(grant, events, day)
  claim entries.sorted(comes_before)
  claim is_permutation(
    entries,
    numbered(events).filter(entry => counts_by(entry.event, grant, events, day)),
  )
  claim every entry in entries {
    entry.index < events.size
      and entry.event == events[entry.index]
      and counts_by(entry.event, grant, events, day)
  }

  wanted = numbered(events).filter(entry => concerns(entry.event, grant, events))
  history = history_of(grant, events)
  prove is_permutation(history, wanted)
  prove history.sorted(comes_before)
  what_counts_takes_two_filters(numbered(events), grant, events, day)
  permutation_filter(history, wanted, entry => entry.event.day() <= day)
}

proof fn striking_keeps_what_counts(
  grant: Grant,
  events: [Event],
  at: Size,
  struck: [Event],
  day: Day,
) {
  require is_struck(grant, events, at, struck)
  claim without(numbered(events).filter(entry => counts_by(entry.event, grant, events, day)), at)
      .map(entry => renumbered(entry, at))
    == numbered(struck).filter(entry => counts_by(entry.event, grant, struck, day))

  all = numbered(events)
  rest = all[..at] + all[at + 1..]
  prove all == all[..at] + [all[at]] + all[at + 1..]
  prove without(all[at + 1..], at) == all[at + 1..]
  prove without(all, at) == rest
  prove rest.map(entry => renumbered(entry, at)) == numbered(struck)
  numbers_dont_decide_what_counts(all, at, grant, events, struck, day)
}

proof fn what_counts_takes_two_filters(entries: [Entry], grant: Grant, events: [Event], day: Day) {
  claim entries
      .filter(entry => concerns(entry.event, grant, events))
      .filter(entry => entry.event.day() <= day)
    == entries.filter(entry => counts_by(entry.event, grant, events, day))

  if entries.size > 0 {
    what_counts_takes_two_filters(entries[..entries.size - 1], grant, events, day)
  }
}

proof fn numbers_dont_decide_what_counts(
  entries: [Entry],
  at: Size,
  grant: Grant,
  events: [Event],
  struck: [Event],
  day: Day,
) {
  require every entry in entries {
    entry.index == at
      or concerns(entry.event, grant, events) == concerns(entry.event, grant, struck)
  }

  claim without(entries.filter(entry => counts_by(entry.event, grant, events, day)), at)
      .map(entry => renumbered(entry, at))
    == without(entries, at)
      .map(entry => renumbered(entry, at))
      .filter(entry => counts_by(entry.event, grant, struck, day))

  if entries.size > 0 {
    numbers_dont_decide_what_counts(entries[..entries.size - 1], at, grant, events, struck, day)
  }
}

pub spec fn events_of(entries: [Entry]) -> [Event] { entries.map(entry => entry.event) }

pub spec fn account_after(opened: Account, past: [Event]) -> Account? {
  last = past.last() else return opened
  before = try account_after(opened, past[..past.size - 1])
  before.after(last)
}

proof fn account_follows_its_events(opened: Account, entries: [Entry], day: Day) {
  claim account_on(opened, entries, day) == account_after(opened, events_by(entries, day))

  if entries.last() is some(last) {
    rest = entries[..entries.size - 1]
    account_follows_its_events(opened, rest, day)
    prove events_by(entries, day)
      == events_by(rest, day) + if last.event.day() <= day { [last.event] } else { [] }
  }
}
