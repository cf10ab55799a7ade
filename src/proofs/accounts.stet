// What an account's fields say about the events that it has been given, one event at a time.
part of accounts

pub spec fn Account.reflects(self, past: [Event]) -> Bool {
  @exercised == facts.shares_bought(past)
}

pub proof fn a_new_account_reflects_nothing(grant: Grant, account: Account) {
  require Account.opened(grant) == account
  claim account.reflects([]) and account.grant == grant and account.today == calendar.first_day
}

pub proof fn each_event_is_reflected(before: Account, past: [Event], event: Event, after: Account) {
  require before.reflects(past) and before.after(event) == after
  require every earlier in past { earlier.is_no_later_than(event) }
  claim after.reflects(past + [event])
}

pub proof fn order_is_not_reflected(account: Account, past: [Event], shuffled: [Event]) {
  require account.reflects(past) and is_permutation(shuffled, past)
  claim account.reflects(shuffled)
}
