// Compares an account whose double trigger hasn't fired with one whose grant has no such clause.
// That one is its plain version.
part of accounts

// Says whether this account is the other one, but for a double trigger that hasn't fired. That
// clause may still be holding back a forfeit.
pub spec fn Account.is_plain_version_of(self, other: Account) -> Bool {
  @grant == Grant { ..other.grant, double_trigger: none }
    and @today == other.today
    and @service == other.service
    and @lots == other.lots
    and @exercised == other.exercised
    and @sale == other.sale
    and @accelerated == other.accelerated
    and @cancelled == other.cancelled
    and @departure == other.departure
    and @died == other.died
    and @buy_by == other.buy_by
    and @first_window.unbought == 0
    and other.first_window.unbought == 0
}

pub proof fn opening_ignores_an_idle_clause(grant: Grant, account: Account) {
  require Account.opened(grant) == account
  claim Account.opened(Grant { ..grant, double_trigger: none }) is some(plain)
    and plain.is_plain_version_of(account)
}

pub proof fn vesting_ignores_an_idle_clause(account: Account, plain: Account, day: Day) {
  require plain.is_plain_version_of(account) and account.today <= day
  claim plain.position(day).vested() == account.position(day).vested()
  claim plain.position(day).exercisable == account.position(day).exercisable
}

pub proof fn an_event_ignores_an_idle_clause(
  before: Account,
  plain: Account,
  past: [Event],
  event: Event,
  after: Account,
) {
  require before.reflects(past)
    and plain.is_plain_version_of(before)
    and before.after(event) == after
  require not facts.has_both_triggers(before.grant, past + [event])
  claim plain.after(event) is some(next) and next.is_plain_version_of(after)

  triggers_are_reflected(before, past, event, after)
  vesting_ignores_an_idle_clause(before, plain, event.day())
  prove plain.clause_fired_by(event) == before.clause_fired_by(event)
  prove plain.lots_after(event) == before.lots_after(event)
  prove plain.after(event) is not none
}
