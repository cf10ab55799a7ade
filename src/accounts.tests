import ./clauses { DoubleTrigger, SingleTrigger, SpeedUp }
import ./samples {
  counts, date, day, departure, exercise, launch_grant, leave, milestone, sale, usual_grant,
}
import ./terms { Condition, Reason, Tranche, Windows }

// Lists the unvested, exercisable, exercised, expired and forfeited shares.
fn Account.on(self, text: Str) -> List<Int> { counts(@position(day(text))) }

fn account_after(events: [Event], grant: Grant = usual_grant()) -> Account {
  var account = Account.open(grant)
  for event in events { account.apply(event) }
  account
}

test "shares vest from the cliff on, and expire with the grant" {
  account = Account.open(usual_grant())
  expect account.on("2025-01-14") == [4800, 0, 0, 0, 0]
  expect account.on("2025-01-15") == [3600, 1200, 0, 0, 0]
  expect account.on("2025-02-15") == [3500, 1300, 0, 0, 0]
  expect account.on("2034-01-14") == [0, 4800, 0, 0, 0]
  expect account.on("2034-01-15") == [0, 0, 0, 4800, 0]
}

test "what hasn't vested when the grant expires is forfeited" {
  account = Account.open(Grant { ..usual_grant(), expires: date("2025-02-14") })
  expect account.on("2025-02-14") == [3600, 1200, 0, 0, 0]
  expect account.on("2025-02-15") == [0, 0, 0, 1200, 3600]
}

test "service before the grant date vests on that date" {
  account = Account.open(Grant { ..usual_grant(), vesting_start: date("2022-07-01") })
  expect account.on("2024-01-14") == [4800, 0, 0, 0, 0]
  expect account.on("2024-01-15") == [3000, 1800, 0, 0, 0]
}

test "tranches make a back-loaded schedule" {
  tranches: List<Tranche> = [
    Tranche { shares: 800, months: 0, cliff: 12 },
    Tranche { shares: 4000, months: 0, cliff: 24 },
  ]
  account = Account.open(Grant { ..usual_grant(), tranches })
  expect account.on("2026-01-14") == [4000, 800, 0, 0, 0]
  expect account.on("2026-01-15") == [0, 4800, 0, 0, 0]
}

test "the tranches have to add up to the grant" {
  expect Account.open(Grant {
    ..usual_grant(),
    shares: each(4799, 4801),
  }) fails :tranches_dont_add_up

  huge = Tranche { shares: Int.max_value(), months: 48 }
  expect Account.open(Grant { ..usual_grant(), tranches: [huge, huge] }) fails :tranches_dont_add_up
}

test "vested shares can be bought, and only once" {
  var account = Account.open(usual_grant())
  expect account.apply(exercise("2025-01-14", 1)) fails :not_exercisable(0)
  expect account.apply(exercise("2025-01-15", 1201)) fails :not_exercisable(1200)
  account.apply(exercise("2025-01-15", 1000))
  expect account.apply(exercise("2025-01-15", 201)) fails :not_exercisable(200)
  account.apply(exercise("2025-02-15", 300))
  expect account.on("2025-02-15") == [3500, 0, 1300, 0, 0]
}

test "shares can be bought until the grant expires, and those don't expire" {
  var account = Account.open(usual_grant())
  account.apply(exercise("2034-01-14", 800))
  expect account.apply(exercise("2034-01-15", 1)) fails :window_closed(date("2034-01-14"))
  expect account.on("2034-01-15") == [0, 0, 800, 4000, 0]
}

test "the next change is the cliff, then each installment, then the expiry" {
  account = Account.open(usual_grant())
  expect account.next_change(day("2024-01-15")) == day("2025-01-15")
  expect account.next_change(day("2025-01-15")) == day("2025-02-15")
  expect account.next_change(day("2028-01-15")) == day("2034-01-15")
  expect account.next_change(day(each("2034-01-15", "9999-12-31"))) is none
}

test "an installment that rounds down to nothing isn't a change" {
  tranches: List<Tranche> = [Tranche { shares: 2, months: 48 }]
  account = Account.open(Grant { ..usual_grant(), shares: 2, tranches })
  expect account.next_change(day("2024-01-15")) == day("2026-01-15")
}

test "nothing changes once every share is bought" {
  var account = Account.open(usual_grant())
  account.apply(exercise("2028-01-15", 4800))
  expect account.next_change(day("2028-01-15")) is none
}

test "unpaid days put off the cliff and each installment, but not the expiry" {
  account = account_after([leave("2024-03-01", "2024-03-07"), leave("2024-03-08", "2024-03-10")])
  expect account.next_change(day("2024-03-08")) == day("2025-01-25")
  expect account.on("2025-01-25") == [3600, 1200, 0, 0, 0]
  expect account.next_change(day("2028-01-15")) == day("2028-01-25")
  expect account.next_change(day("2028-01-25")) == day("2034-01-15")
}

test "an installment on the first day of a leave has been earned" {
  expect account_after([leave("2025-01-15", "2025-01-31")]).on("2025-01-15")[1] == 1200
  expect account_after([leave("2025-01-14", "2025-01-31")]).next_change(day("2025-01-14"))
    == day("2025-02-02")
}

test "unpaid days before the vesting start don't count" {
  account = account_after([leave("2023-12-01", "2024-01-16")])
  expect account.next_change(day("2024-01-15")) == day("2025-01-17")
}

test "a leave with no end stops vesting, but not exercise" {
  account = account_after([leave("2025-02-01", none), exercise("2030-01-01", 200)])
  expect account.on("2034-01-14") == [3600, 1000, 200, 0, 0]
  expect account.on("2034-01-15") == [0, 0, 200, 1000, 3600]
}

test "leaves can't overlap" {
  second = leave("2024-03-07", "2024-03-10")
  expect account_after([leave("2024-03-01", "2024-03-07"), second]) fails :already_on_leave
  expect account_after([leave("2024-03-01", none), second]) fails :already_on_leave
}

test "a departure forfeits what is unvested, and the rest expires when its window closes" {
  var account = account_after([departure("2025-03-15", :resigned)])
  expect account.on("2025-03-15") == [0, 1400, 0, 0, 3400]
  expect account.next_change(day("2025-03-15")) == day("2025-06-14")
  account.apply(exercise("2025-06-13", 400))
  expect account.apply(exercise("2025-06-14", 1)) fails :window_closed(date("2025-06-13"))
  expect account.on("2025-06-14") == [0, 0, 400, 1000, 3400]
}

test "leaving a day before the cliff forfeits everything" {
  account = account_after([departure("2025-01-14", each(Reason.all))])
  expect account.on("2025-01-14") == [0, 0, 0, 0, 4800]
  expect account.next_change(day("2025-01-14")) is none
}

test "each reason has its own window" {
  expect Reason.all.map(reason => account_after([departure("2025-03-15", reason)]).buy_by)
    == ["2025-06-13", "2025-06-13", "2025-03-15", "2026-03-15", "2026-03-15"].map(text => day(text))

  windows = Windows {
    resigned: :days(1),
    dismissed: :days(2),
    dismissed_for_cause: :days(3),
    disabled: :days(4),
    died: :days(5),
  }

  for at, reason in Reason.all {
    account = account_after([departure("2025-03-15", reason)], Grant { ..usual_grant(), windows })
    expect account.buy_by == day("2025-03-16") + at
  }
}

test "a window never outlasts the grant" {
  account = account_after([departure(each("2034-01-01", "2034-02-01"), :died)])
  expect account.on("2034-02-01") == [0, 0, 0, 4800, 0]
}

test "a tranche catches up with its schedule when its milestone is reached" {
  expect account_after([], launch_grant()).on("2025-12-31") == [3700, 2300, 0, 0, 0]
  account = account_after([milestone("2025-12-31")], launch_grant())
  expect account.on("2025-12-31") == [3125, 2875, 0, 0, 0]
  expect account.on("2028-01-15") == [0, 6000, 0, 0, 0]
}

test "a milestone doesn't shorten the waiting period" {
  account = account_after([milestone("2024-02-01")], launch_grant())
  expect account.next_change(day("2024-02-01")) == day("2025-01-15")
}

test "a tranche is forfeited the day after its deadline, for good" {
  expect account_after([], launch_grant()).next_change(day("2025-12-15")) == day("2026-01-01")
  wrong = each(milestone("2026-01-01"), milestone("2025-06-01", "profit"))
  expect account_after([wrong], launch_grant()).on("2026-01-01") == [2500, 2300, 0, 0, 1200]
}

test "a milestone counts during a leave, but not after a departure" {
  away = account_after([leave("2025-02-01", none), milestone("2025-03-01")], launch_grant())
  expect away.on("2025-03-01") == [4500, 1500, 0, 0, 0]
  gone =
    account_after([departure("2025-02-01", :resigned), milestone("2025-03-01")], launch_grant())
  expect gone.on("2025-03-01") == [0, 1200, 0, 0, 4800]
}

fn single(vests: SpeedUp, waives_conditions: Bool = false, grant: Grant = usual_grant()) -> Grant {
  Grant { ..grant, single_trigger: SingleTrigger { vests, waives_conditions } }
}

test "a sale vests a part of what is unvested, and the schedule then finishes early" {
  account = account_after([sale("2025-01-20")], single(:percent(50)))
  expect account.on("2025-01-20") == [1800, 3000, 0, 0, 0]
  expect account.on("2025-02-15") == [1700, 3100, 0, 0, 0]
  expect account.on("2026-07-15") == [0, 4800, 0, 0, 0]
}

test "extra months of service count toward the cliff" {
  expect account_after([sale("2024-04-20")], single(:months(12))).on("2024-04-20")[1] == 1500
  expect account_after([sale("2024-04-20")], single(:months(6))).next_change(day("2024-04-20"))
    == day("2024-07-15")
}

test "a single trigger fires once, and only for a grant that is running" {
  grant = single(:percent(50))
  expect account_after([sale("2024-02-01"), sale("2024-03-01")], grant).on("2024-03-01")[1] == 2400
  expect account_after([sale("2024-01-14")], grant).on("2024-03-01")[1] == 0
  expect account_after([sale("2024-01-14"), sale("2024-01-15")], grant).on("2024-03-01")[1] == 2400
  expect account_after([departure("2024-02-01", :dismissed), sale("2024-03-01")], grant)
      .on("2024-03-01")
    == [0, 0, 0, 0, 4800]
  expect account_after([sale("2024-03-01")]).on("2024-03-01")[1] == 0
}

test "a tranche still needs its milestone, unless the clause waives that in time" {
  var kept = account_after([sale("2025-01-01")], single(:percent(100), false, launch_grant()))
  expect kept.on("2025-01-01") == [1200, 4800, 0, 0, 0]
  kept.apply(milestone("2025-02-01"))
  expect kept.on("2025-02-01") == [0, 6000, 0, 0, 0]

  waiving = single(:percent(100), true, launch_grant())
  expect account_after([sale("2025-12-31")], waiving).on("2026-01-01") == [0, 6000, 0, 0, 0]
  expect account_after([sale("2026-01-01")], waiving).on("2026-01-01") == [0, 4800, 0, 0, 1200]
}

// Everything vests on a dismissal up to a year after a sale.
fn double() -> Grant {
  clause = DoubleTrigger { vests: :percent(100), after_sale: :months(12) }
  Grant { ..usual_grant(), double_trigger: clause }
}

test "a dismissal after a sale fires the double trigger, up to the last day of its window" {
  sold = sale("2025-01-20")
  inside = each("2025-01-20", "2026-01-20")
  expect account_after([sold, departure(inside, :dismissed)], double()).on(inside)
    == [0, 4800, 0, 0, 0]
  expect account_after([sold, departure("2026-01-21", :dismissed)], double()).on("2026-01-21")
    == [0, 2400, 0, 0, 2400]
}

test "one trigger alone does nothing" {
  expect account_after([sale("2025-01-20")], double()).on("2025-01-20") == [3600, 1200, 0, 0, 0]
  expect account_after([departure("2025-01-20", :dismissed)], double()).on("2025-01-20")
    == [0, 1200, 0, 0, 3600]
}

test "no other kind of departure is a trigger" {
  reason = each(Reason.resigned, Reason.dismissed_for_cause, Reason.disabled, Reason.died)
  expect account_after([sale("2025-01-20"), departure("2025-01-21", reason)], double())
      .on("2025-01-21")
    == [0, 1200, 0, 0, 3600]
}

test "a second sale opens the window again, but one before the grant opens none" {
  dismissed = departure("2026-03-01", :dismissed)
  expect account_after([sale("2024-02-01"), sale("2026-02-01"), dismissed], double())
      .on("2026-03-01")[1]
    == 4800
  expect account_after([sale("2024-01-14"), departure("2024-03-01", :dismissed)], double())
      .on("2024-03-01")[1]
    == 0
}

test "a grant can have both clauses" {
  clause = DoubleTrigger { vests: :percent(50), after_sale: :days(30) }
  grant = Grant { ..single(:percent(50)), double_trigger: clause }
  expect account_after([sale("2024-02-01"), departure("2024-03-01", :dismissed)], grant)
      .on("2024-03-01")
    == [0, 3600, 0, 0, 1200]
}

// Half of what is unvested vests on a dismissal from three months before a sale. The purchase
// window is 30 days, so it can close before the sale.
fn double_with_look_back() -> Grant {
  clause = DoubleTrigger { vests: :percent(50), before_sale: :months(3), after_sale: :months(12) }
  Grant { ..usual_grant(), double_trigger: clause, windows: Windows { dismissed: :days(30) } }
}

fn dismissed_then(events: List<Event>, grant: Grant = double_with_look_back()) -> Account {
  account_after([departure("2025-01-20", :dismissed)] + events, grant)
}

test "after a dismissal, unvested shares are held for as long as a sale would count" {
  account = dismissed_then([])
  expect account.on("2025-04-20") == [3600, 0, 0, 1200, 0]
  expect account.on("2025-04-21") == [0, 0, 0, 1200, 3600]
  expect dismissed_then([sale("2025-04-21")]).on("2025-04-21") == [0, 0, 0, 1200, 3600]
  expect account_after([departure("2025-01-20", :resigned)], double_with_look_back())
      .on("2025-01-20")
    == [0, 1200, 0, 0, 3600]
}

test "a sale in time fires the clause once, and its shares get a window of their own" {
  account = dismissed_then([sale("2025-04-20"), sale("2025-04-20")])
  expect account.on("2025-04-20") == [0, 1800, 0, 1200, 1800]
  expect account.on("2025-05-20") == [0, 1800, 0, 1200, 1800]
  expect account.on("2025-05-21") == [0, 0, 0, 3000, 1800]
}

test "shares that had already vested keep their old window, and are bought first" {
  var account = dismissed_then([sale("2025-02-10"), exercise("2025-02-19", 1000)])
  expect account.on("2025-02-19") == [0, 2000, 1000, 0, 1800]
  expect account.apply(exercise("2025-02-20", 1801)) fails :not_exercisable(1800)
  account.apply(exercise("2025-02-20", 1800))
  expect account.on("2025-02-20") == [0, 0, 2800, 200, 1800]
}

test "a sale after the grant has expired is too late" {
  grant = Grant { ..double_with_look_back(), expires: date("2025-01-31") }
  expect dismissed_then([sale("2025-02-01")], grant).on("2025-02-01") == [0, 0, 0, 1200, 3600]
}

test "a death after leaving lengthens a window up to its last day, and never reopens it" {
  left = departure("2025-09-30", :resigned)
  in_time = account_after([left, departure("2025-12-29", :died)])
  expect in_time.on("2026-12-29") == [0, 2000, 0, 0, 2800]
  expect in_time.on("2026-12-30") == [0, 0, 0, 2000, 2800]

  late = each("2025-12-30", "2026-03-01", "2034-01-15")
  var too_late = account_after([left, departure(late, :died)])
  expect too_late.on(late) == [0, 0, 0, 2000, 2800]
  expect too_late.apply(exercise(late, 1)) fails :window_closed(date("2025-12-29"))
}

test "a death lengthens each of two windows that is still open" {
  // The first window lasts through 2025-02-19, and the second through 2025-03-12.
  (died, expected) = each(
    ("2025-02-19", [0, 3000, 0, 0, 1800]),
    ("2025-02-20", [0, 1800, 0, 1200, 1800]),
    ("2025-03-12", [0, 1800, 0, 1200, 1800]),
    ("2025-03-13", [0, 0, 0, 3000, 1800]),
  )

  expect dismissed_then([sale("2025-02-10"), departure(died, :died)]).on("2026-02-19") == expected
}

test "a sale's window lasts as long as the estate's, even if none was open at the death" {
  account = dismissed_then([departure("2025-03-01", :died), sale("2025-04-20")])
  expect account.on("2026-03-01") == [0, 1800, 0, 1200, 1800]
  expect account.on("2026-03-02") == [0, 0, 0, 3000, 1800]
}

test "the only second departure is a first death on a later day" {
  first = each(Reason.all)
  second = each(Reason.all)
  on = each("2025-09-30", "2025-10-01")
  var account = account_after([departure("2025-09-30", first)])
  if first is not :died and second is :died and on == "2025-10-01" {
    account.apply(departure(on, second))
    expect account.apply(departure(each(on, "2025-10-02"), :died)) fails :already_left
  } else {
    expect account.apply(departure(on, second)) fails :already_left
  }
}

// Each tranche has the same shares, and vests all at once at its cliff.
fn in_steps(shares: Int, cliffs: [Int]) -> Grant {
  tranches = cliffs.map(cliff => Tranche { shares, months: 0, cliff })
  Grant { ..usual_grant(), shares: shares * cliffs.size, tranches }
}

test "a percentage is of the tranches together, and is shared out by a running total" {
  account = account_after([sale("2024-01-20")], single(:percent(25), false, in_steps(251, [
    12, 24, 36, 48,
  ])))
  expect account.on("2024-01-20") == [753, 251, 0, 0, 0]
  expect account.lots.map(lot => lot.vested(:months(0))) == [62, 63, 63, 63]
  expect account.on("2025-01-15")[1] == 440
  expect account.on("2026-01-15")[1] == 628
}

test "many small tranches lose nothing to rounding" {
  grant = single(:percent(50), false, in_steps(3, List.filled_by(48, at => at + 1)))
  account = account_after([sale("2024-01-20")], grant)
  expect ["2024-01-20", "2024-02-15", "2024-03-15"].map(text => account.on(text)[1]) == [72, 74, 75]
}

// Half of three tranches of 101 shares vests at a sale. The second one needs a launch.
fn with_a_waiting_tranche(waives_conditions: Bool, deadline: Date? = none) -> Grant {
  var grant = in_steps(101, [12, 12, 12])
  grant.tranches[1].condition = Condition { milestone: "launch", deadline }
  single(:percent(50), waives_conditions, grant)
}

test "a tranche that is still waiting is rounded on its own, and a waived one with the rest" {
  (waives_conditions, at_the_sale) = each((false, 101), (true, 151))
  var account = account_after([sale("2024-01-20")], with_a_waiting_tranche(waives_conditions))
  expect account.on("2024-01-20")[1] == at_the_sale
  account.apply(milestone("2024-06-01"))
  expect account.on("2024-06-01")[1] == 151
}

test "a tranche that missed its deadline counts for nothing" {
  grant = with_a_waiting_tranche(each(false, true), date("2024-01-19"))
  expect account_after([sale("2024-01-20")], grant).on("2024-01-20") == [101, 101, 0, 0, 101]
}

test "a waived tranche catches up with its schedule before the percentage is taken" {
  // The tranches have earned 1,300 and 325 shares, so 3,500 and 875 are left.
  account = account_after([sale("2025-02-15")], single(:percent(33), true, launch_grant()))
  expect account.on("2025-02-15")[1] == 1625 + 1443
}

test "a double trigger's percentage is of the tranches together, whichever trigger comes first" {
  clause = DoubleTrigger { vests: :percent(25), after_sale: :months(12) }
  var grant = Grant { ..in_steps(251, [12, 24, 36, 48]), double_trigger: clause }
  account = account_after([sale("2024-01-20"), departure("2024-06-01", :dismissed)], grant)
  expect account.on("2024-06-01") == [0, 251, 0, 0, 753]
  expect account.next_change(day("2024-06-01")) == day("2024-08-31")

  grant.double_trigger = DoubleTrigger { ..clause, before_sale: :months(3) }
  expect account_after([departure("2024-06-01", :dismissed), sale("2024-07-01")], grant)
      .on("2024-07-01")
    == [0, 251, 0, 0, 753]
}

test "a percentage of the largest grant is exact" {
  half = Int.max_value() / 2
  tranches = [half, 1, half].map(shares => Tranche { shares, months: 48 })
  grant = single(:percent(99), false, Grant { ..usual_grant(), shares: Int.max_value(), tranches })
  expect account_after([sale("2024-01-20")], grant).on("2024-01-20")[1] == 9_131_138_316_486_228_048
}
