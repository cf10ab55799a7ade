// Compares the library with the model, on every day of randomly drawn histories.
import random { Rng }
import time { Date }
import ./calendar { Period }
import ./clauses { DoubleTrigger, SingleTrigger, SpeedUp }
import ./events { Departure, Event, Exercise, Leave, Milestone, Sale }
import ./model { Model }
import ./samples { counts, date }
import ./terms { Condition, Grant, Reason, Tranche, Windows }
import ./vesting { Ledger }

// Every drawn grant has expired by the last of these days.
const days = 300

fn nth_day(n: Int) -> Date {
  date("2023-12-29").plus_days(n) else panic("it's a small number")
}

// Days come in clusters ten apart, so that events often meet each other and the ends of windows.
fn draw_days(edit rng: Rng, below: Int) -> Int { rng.below(below / 10) * 10 + rng.below(3) }

fn draw_period(edit rng: Rng) -> Period {
  if rng.below(2) == 0 { :days(draw_days(edit rng, 100)) } else { :months(rng.below(5)) }
}

fn draw_speed_up(edit rng: Rng) -> SpeedUp {
  if rng.below(2) == 0 { :percent(rng.below(5) * 25) } else { :months(rng.below(6)) }
}

fn draw_tranche(edit rng: Rng) -> Tranche {
  deadline: Date? = if rng.below(2) == 0 { nth_day(draw_days(edit rng, days)) } else { none }
  condition = Condition { milestone: "m{rng.below(2)}", deadline }
  Tranche {
    shares: 1 + rng.below(100),
    months: rng.below(12),
    every: 1 + rng.below(3),
    cliff: rng.below(4),
    condition: if rng.below(3) == 0 { condition } else { none },
  }
}

fn draw_grant(edit rng: Rng) -> Grant {
  var tranches = List<Tranche>()
  for _ in 0..=rng.below(3) { tranches.push(draw_tranche(edit rng)) }
  single = SingleTrigger { vests: draw_speed_up(edit rng), waives_conditions: rng.below(2) == 0 }
  double = DoubleTrigger {
    vests: draw_speed_up(edit rng),
    waives_conditions: rng.below(2) == 0,
    after_sale: draw_period(edit rng),
    before_sale: if rng.below(4) > 0 { draw_period(edit rng) } else { none },
  }

  Grant {
    id: "G",
    employee: "Ann",
    shares: tranches.sum(tranche => tranche.shares),
    granted: nth_day(draw_days(edit rng, 50)),
    vesting_start: if rng.below(2) == 0 { nth_day(draw_days(edit rng, 70)) } else { none },
    expires: nth_day(150 + draw_days(edit rng, 140)),
    tranches,
    windows: Windows { resigned: draw_period(edit rng), dismissed: draw_period(edit rng) },
    single_trigger: if rng.below(3) == 0 { single } else { none },
    double_trigger: if rng.below(4) > 0 { double } else { none },
  }
}

// Draws one day's events, in the order in which they take effect.
fn draw_events(edit rng: Rng, n: Int) -> List<Event> {
  var events = List<Event>()
  if n % 10 > 2 { return events }

  today = nth_day(n)
  if rng.below(50) == 0 {
    through: Date? = if rng.below(8) > 0 { nth_day(n + draw_days(edit rng, 50)) } else { none }
    events.push(:leave(Leave { date: today, employee: "Ann", through }))
  }

  if rng.below(30) == 0 {
    events.push(:milestone(Milestone { date: today, name: "m{rng.below(2)}" }))
  }

  if rng.below(30) == 0 { events.push(:sale(Sale { date: today })) }
  if rng.below(40) == 0 {
    reason: Reason = if rng.below(3) > 0 { :dismissed } else { Reason.all[rng.below(5)] }
    events.push(:departure(Departure { date: today, employee: "Ann", reason }))
  }

  if rng.below(10) == 0 {
    events.push(:exercise(Exercise { date: today, grant: "G", shares: 1 + rng.below(20) }))
  }

  events
}

fn is_refused(grant: Grant, events: List<Event>) -> Bool {
  _ = Ledger { grants: [grant], events }.statement(nth_day(0)) catch _ { return true }
  false
}

test "every day's position and next change, and every refusal, agree with the model" (seed: u64) {
  set_time_limit(120s)
  var rng = random.new(seed), events = List<Event>(), expected = List<List<Int>>()
  grant = draw_grant(edit rng)
  var model = Model.new(grant, nth_day(-1))
  for n in 0..days {
    model.next_day()
    for event in draw_events(edit rng, n) {
      if model.accepts(event) {
        events.push(event)
      } else {
        expect is_refused(grant, events + [event])
      }
    }

    expected.push(model.counts())
  }

  rng.shuffle(edit events)
  ledger = Ledger { grants: [grant], events }
  for n in time.days_between(nth_day(0), grant.granted)..days {
    standing = ledger.statement(nth_day(n)).standings[0]
    expect counts(standing.position) == expected[n]
    wait = expected[n..].find_where(later => later != expected[n])
    expect standing.next_change == wait.map(count => nth_day(n + count))
  }
}
