// Compares an account that has had a death after leaving with one that hasn't.
part of accounts

// Says whether this account is the other one, but for a death after leaving, and any time to buy
// that it has added.
pub spec fn Account.is_estate_of(self, other: Account) -> Bool {
  @died is not none
    and other.died is none
    and identical(self, Account {
      ..other,
      today: @today,
      died: @died,
      buy_by: @buy_by,
      first_window: @first_window,
    })
    and @buy_by >= other.buy_by
    and @first_window.buy_by >= other.first_window.buy_by
    and @first_window.unbought <= other.first_window.unbought
}

pub spec fn Account.has_left_on(self, day: Day) -> Bool {
  @departure is some(departure) and departure.date.day_number() == day
}

pub proof fn a_death_makes_an_estate(before: Account, death: Event, after: Account) {
  require death is :departure(_) and before.after(death) == after
  claim after.has_left_on(death.day()) or after.is_estate_of(before)
}

pub proof fn an_estate_stays_one(estate: Account, other: Account, event: Event) {
  require estate.is_estate_of(other)
  claim if estate.after(event) is some(next) {
    event is not :departure(_)
      and (other.after(event) is not some(other_next) or next.is_estate_of(other_next))
  }

  prove estate.clause_fired_by(event) == other.clause_fired_by(event)
  prove estate.lots_after(event) == other.lots_after(event)
}

pub proof fn an_estate_loses_nothing(estate: Account, other: Account, day: Day) {
  require estate.is_estate_of(other) and estate.today <= day and other.today <= day
  claim estate.position(day).differs_only_by_more_time(other.position(day))
}

pub proof fn nobody_leaves_after_having_left(account: Account, past: [Event], day: Day) {
  require account.reflects(past) and facts.has_left_by(past, day - 1)
  claim not account.has_left_on(day)
}
