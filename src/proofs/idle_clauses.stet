// Compares an account whose double trigger hasn't fired with one whose grant has no such clause.
part of accounts

// Says whether this account is the other one, but for a double trigger that hasn't fired. That
// clause may still be holding back a forfeit.
pub spec fn Account.is_plain_twin_of(self, other: Account) -> Bool {
  @grant == Grant { ..other.grant, double_trigger: none }
    and @today == other.today
    and @service == other.service
    and @lots == other.lots
    and @exercised == other.exercised
    and @sale == other.sale
    and @accelerated == other.accelerated
    and @cancelled == other.cancelled
    and @departure == other.departure
    and @died == other.died
    and @buy_by == other.buy_by
    and @first_window.unbought == 0
    and other.first_window.unbought == 0
}

pub proof fn twins_open_alike(grant: Grant, account: Account) {
  require Account.opened(grant) == account
  claim Account.opened(Grant { ..grant, double_trigger: none }) is some(twin)
    and twin.is_plain_twin_of(account)
}

pub proof fn twins_vest_alike(account: Account, twin: Account, day: Day) {
  require twin.is_plain_twin_of(account) and account.today <= day
  claim twin.position(day).vested() == account.position(day).vested()
  claim twin.position(day).exercisable == account.position(day).exercisable
}

pub proof fn twins_stay_alike(
  before: Account,
  twin: Account,
  past: [Event],
  event: Event,
  after: Account,
) {
  require before.reflects(past) and twin.is_plain_twin_of(before) and before.after(event) == after
  require not facts.has_both_triggers(before.grant, past + [event])
  claim twin.after(event) is some(next) and next.is_plain_twin_of(after)

  triggers_are_reflected(before, past, event, after)
  twins_vest_alike(before, twin, event.day())
  prove twin.clause_fired_by(event) == before.clause_fired_by(event)
  prove twin.lots_after(event) == before.lots_after(event)
  prove twin.after(event) is not none
}
