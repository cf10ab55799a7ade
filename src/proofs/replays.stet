// Carries what is known about one event over a whole history, and from there to the ledger.
import ../accounts { Account }
import ../calendar { Day }
import ../events { Event }
import ../facts { past_of }
import ../history { Entry, account_on, is_in_date_order, position_on }
import ../routing { concerns, history_of, max_list_size, numbered }
import ../terms { Grant }

pub spec fn events_by(entries: [Entry], day: Day) -> [Event] {
  entries.map(entry => entry.event).filter(event => event.day() <= day)
}

spec fn is_in_order(entries: [Entry]) -> Bool {
  every later in 0..entries.size {
    every earlier in 0..later {
      entries[earlier].event.is_no_later_than(entries[later].event)
    }
  }
}

// Returns a grant's account at the end of `day`, or none if it or one of its events is refused.
pub spec fn account_of(grant: Grant, events: [Event], day: Day) -> Account? {
  require events.size <= max_list_size

  account_on(try Account.opened(grant), history_of(grant, events), day)
}

pub proof fn account_reflects_the_ledger(grant: Grant, events: [Event], day: Day) {
  require events.size <= max_list_size
  claim if account_of(grant, events, day) is some(account) {
    account.grant == grant and account.reflects(past_of(grant, events, day))
  }

  entries = history_of(grant, events)
  if Account.opened(grant) is some(opened) and account_of(grant, events, day) is some(account) {
    accounts.a_new_account_reflects_nothing(grant, opened)
    history_is_in_order(grant, events)
    history_has_the_past(grant, events, day)
    account_reflects_its_history(opened, entries, day)
    accounts.order_is_not_reflected(account, events_by(entries, day), past_of(grant, events, day))
  }
}

pub proof fn history_is_in_order(grant: Grant, events: [Event]) {
  require events.size <= max_list_size
  claim is_in_order(history_of(grant, events)) and is_in_date_order(history_of(grant, events))
}

proof fn history_has_the_past(grant: Grant, events: [Event], day: Day) {
  require events.size <= max_list_size
  claim is_permutation(past_of(grant, events, day), events_by(history_of(grant, events), day))

  wanted = numbered(events).filter(entry => concerns(entry.event, grant, events))
  entries = history_of(grant, events)
  prove numbered(events).map(entry => entry.event) == events
  prove wanted.map(entry => entry.event) == events.filter(event => concerns(event, grant, events))
  prove events_by(wanted, day) == past_of(grant, events, day)
  prove is_permutation(wanted, entries)
  permutation_map(wanted, entries, entry => entry.event)
  permutation_filter(
    wanted.map(entry => entry.event),
    entries.map(entry => entry.event),
    event => event.day() <= day,
  )
}

proof fn account_reflects_its_history(opened: Account, entries: [Entry], day: Day) {
  require opened.reflects([]) and is_in_order(entries)
  claim if account_on(opened, entries, day) is some(account) {
    account.reflects(events_by(entries, day))
  }

  if entries.last() is some(last) {
    rest = entries[..entries.size - 1]
    account_reflects_its_history(opened, rest, day)
    if last.event.day() <= day
        and account_on(opened, rest, day) is some(before)
        and before.after(last.event) is some(after) {
      prove events_by(entries, day) == events_by(rest, day) + [last.event]
      accounts.each_event_is_reflected(before, events_by(rest, day), last.event, after)
    }
  }
}

pub proof fn shares_move_one_way(opened: Account, entries: [Entry], earlier: Day, later: Day) {
  require earlier <= later and is_in_date_order(entries)
  claim if position_on(opened, entries, earlier) is some(before)
      and position_on(opened, entries, later) is some(after) {
    after.can_follow(before)
  }

  if entries.last() is some(last) and last.event.day() > earlier {
    rest = entries[..entries.size - 1]
    shares_move_one_way(opened, rest, earlier, later)
    if last.event.day() <= later {
      day = last.event.day()
      shares_move_one_way(opened, rest, earlier, day)
      later_days_add_nothing(opened, rest, day, later)
      if account_on(opened, entries, later) is some(account) {
        accounts.time_takes_nothing_back(account, day, later)
      }
    }
  } else {
    later_days_add_nothing(opened, entries, earlier, later)
    if account_on(opened, entries, earlier) is some(account) and account.today <= earlier {
      accounts.time_takes_nothing_back(account, earlier, later)
    }
  }
}

proof fn later_days_add_nothing(opened: Account, entries: [Entry], earlier: Day, later: Day) {
  require earlier <= later
  require every entry in entries { entry.event.day() <= earlier }
  claim account_on(opened, entries, later) == account_on(opened, entries, earlier)
}

pub proof fn ledger_ignores_an_idle_clause(grant: Grant, events: [Event], day: Day) {
  require events.size <= max_list_size
  require not facts.has_both_triggers(grant, past_of(grant, events, day))

  spec entries = history_of(grant, events)
  claim if Account.opened(grant) is some(opened)
      and position_on(opened, entries, day) is some(position) {
    Account.opened(Grant { ..grant, double_trigger: none }) is some(opened_plain)
      and position_on(opened_plain, entries, day) is some(other)
      and other.vested() == position.vested()
  }

  if Account.opened(grant) is some(opened) {
    accounts.a_new_account_reflects_nothing(grant, opened)
    accounts.opening_ignores_an_idle_clause(grant, opened)
    history_is_in_order(grant, events)
    history_has_the_past(grant, events, day)
    accounts.order_changes_no_fact(grant, events_by(entries, day), past_of(grant, events, day))
    if Account.opened(Grant { ..grant, double_trigger: none }) is some(opened_plain) {
      history_ignores_an_idle_clause(opened, opened_plain, entries, day)
      if account_on(opened, entries, day) is some(account)
          and account_on(opened_plain, entries, day) is some(plain)
          and account.today <= day {
        accounts.vesting_ignores_an_idle_clause(account, plain, day)
      }
    }
  }
}

proof fn history_ignores_an_idle_clause(
  opened: Account,
  opened_plain: Account,
  entries: [Entry],
  day: Day,
) {
  require opened.reflects([]) and is_in_order(entries) and opened_plain.is_plain_version_of(opened)
  require not facts.has_both_triggers(opened.grant, events_by(entries, day))
  claim if account_on(opened, entries, day) is some(account) {
    account_on(opened_plain, entries, day) is some(plain) and plain.is_plain_version_of(account)
  }

  if entries.last() is some(last) {
    rest = entries[..entries.size - 1]
    prove events_by(entries, day)
      == events_by(rest, day) + if last.event.day() <= day { [last.event] } else { [] }
    history_ignores_an_idle_clause(opened, opened_plain, rest, day)
    account_reflects_its_history(opened, rest, day)
    if last.event.day() <= day
        and account_on(opened, rest, day) is some(before)
        and before.after(last.event) is some(after)
        and account_on(opened_plain, rest, day) is some(plain) {
      accounts.an_event_ignores_an_idle_clause(
        before,
        plain,
        events_by(rest, day),
        last.event,
        after,
      )
    }
  }
}
