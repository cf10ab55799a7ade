// Compares the library with the model, on every day of randomly drawn histories.
import random { Rng }
import time { Date }
import ./calendar { Period }
import ./clauses { DoubleTrigger, SingleTrigger, SpeedUp }
import ./company_model { Company }
import ./events {
  Acceleration, Cancellation, Departure, Event, Exercise, Extension, Leave, Milestone, Sale,
}
import ./report
import ./samples { counts, date }
import ./terms { Condition, Grant, Reason, Tranche, Windows }
import ../vesting { Ledger }

// Every drawn grant has expired by the last of these days.
const days = 300

fn nth_day(n: Int) -> Date {
  date("2023-12-29").plus_days(n) else panic("it's a small number")
}

// Days come in clusters ten apart, so that events often meet each other and the ends of windows.
fn draw_days(edit rng: Rng, below: Int) -> Int { rng.below(below / 10) * 10 + rng.below(3) }

fn draw_period(edit rng: Rng) -> Period {
  if rng.below(2) == 0 { :days(draw_days(edit rng, 100)) } else { :months(rng.below(5)) }
}

fn draw_speed_up(edit rng: Rng) -> SpeedUp {
  if rng.below(2) == 0 { :percent(rng.below(5) * 25) } else { :months(rng.below(6)) }
}

fn draw_tranche(edit rng: Rng) -> Tranche {
  deadline: Date? = if rng.below(2) == 0 { nth_day(draw_days(edit rng, days)) } else { none }
  condition = Condition { milestone: "m{rng.below(2)}", deadline }
  needs_no_service = rng.below(8) == 0
  Tranche {
    shares: 1 + rng.below(100),
    months: if needs_no_service { 0 } else { rng.below(12) },
    every: 1 + rng.below(3),
    cliff: if needs_no_service { 0 } else { rng.below(4) },
    condition: if rng.below(3) == 0 { condition } else { none },
  }
}

// The grant is made, and starts to vest, in the weeks after day `from`.
fn draw_grant(edit rng: Rng, id: Str = "G", employee: Str = "Ann", from: Int = 0) -> Grant {
  var tranches = List<Tranche>()
  for _ in 0..=rng.below(3) { tranches.push(draw_tranche(edit rng)) }
  single = SingleTrigger { vests: draw_speed_up(edit rng), waives_conditions: rng.below(2) == 0 }
  double = DoubleTrigger {
    vests: draw_speed_up(edit rng),
    waives_conditions: rng.below(2) == 0,
    after_sale: draw_period(edit rng),
    before_sale: if rng.below(4) > 0 { draw_period(edit rng) } else { none },
  }

  Grant {
    id,
    employee,
    shares: tranches.sum(tranche => tranche.shares),
    granted: nth_day(from + draw_days(edit rng, 50)),
    vesting_start: if rng.below(2) == 0 { nth_day(from + draw_days(edit rng, 70)) } else { none },
    expires: nth_day(150 + draw_days(edit rng, 140)),
    tranches,
    windows: Windows {
      resigned: draw_period(edit rng),
      dismissed: draw_period(edit rng),
      died: if rng.below(4) > 0 { draw_period(edit rng) } else { :months(12) },
    },
    single_trigger: if rng.below(3) == 0 { single } else { none },
    double_trigger: if rng.below(4) > 0 { double } else { none },
  }
}

// Draws one day's events, apart from the board's decisions.
fn draw_events(edit rng: Rng, n: Int, grant: Str = "G", employee: Str = "Ann") -> List<Event> {
  var events = List<Event>()
  if n % 10 > 2 { return events }

  today = nth_day(n)
  if rng.below(50) == 0 {
    through: Date? = if rng.below(8) > 0 { nth_day(n + draw_days(edit rng, 50)) } else { none }
    events.push(:leave(Leave { date: today, employee, through }))
  }

  if rng.below(30) == 0 {
    events.push(:milestone(Milestone { date: today, name: "m{rng.below(2)}" }))
  }

  if rng.below(30) == 0 { events.push(:sale(Sale { date: today })) }
  if rng.below(40) == 0 {
    reason: Reason = if rng.below(3) > 0 { :dismissed } else { Reason.all[rng.below(5)] }
    events.push(:departure(Departure { date: today, employee, reason }))
  }

  if rng.below(10) == 0 {
    events.push(:exercise(Exercise { date: today, grant, shares: 1 + rng.below(20) }))
  }

  events
}

// Draws one day's decisions about a grant. There can be two of a kind.
fn draw_decisions(edit rng: Rng, n: Int, grant: Str = "G") -> List<Event> {
  var events = List<Event>()
  if n % 10 > 2 { return events }

  today = nth_day(n)
  for _ in 0..2 {
    if rng.below(50) == 0 {
      vests = draw_speed_up(edit rng)
      waives_conditions = rng.below(2) == 0
      events.push(:acceleration(Acceleration { date: today, grant, vests, waives_conditions }))
    }

    // Most of these are refused, since they need an open window.
    if rng.below(20) == 0 {
      through = nth_day(n - 1 + draw_days(edit rng, 120))
      events.push(:extension(Extension { date: today, grant, through }))
    }

    if rng.below(150) == 0 {
      includes_vested = rng.below(2) == 0
      events.push(:cancellation(Cancellation { date: today, grant, includes_vested }))
    }
  }

  events
}

// Draws the deaths of those who have left, often enough that many come while a window is open.
fn draw_deaths(edit rng: Rng, n: Int, so_far: [Event]) -> List<Event> {
  var events = List<Event>()
  if n % 10 > 2 { return events }

  for event in so_far {
    if event is :departure(left) and rng.below(15) == 0 {
      events.push(:departure(Departure { ..left, date: nth_day(n), reason: :died }))
    }
  }

  events
}

// Puts one day's events in the order in which they take effect.
fn in_order(events: [Event]) -> List<Event> {
  events.filter(event => event is :leave(_))
    + events.filter(event => event is :milestone(_))
    + events.filter(event => event is :sale(_))
    + events.filter(event => event is :acceleration(_))
    + events.filter(event => event is :departure(_))
    + events.filter(event => event is :extension(_))
    + events.filter(event => event is :cancellation(_))
    + events.filter(event => event is :exercise(_))
}

fn is_refused(grants: List<Grant>, events: List<Event>) -> Bool {
  _ = Ledger { grants, events }.statement(nth_day(0)) catch _ { return true }
  false
}

test "every day's position and next change, and every refusal, agree with the model" (seed: u64) {
  set_time_limit(120s)
  var rng = random.new(seed), events = List<Event>(), expected = List<List<Int>>()
  has_decisions = each(false, true)
  has_deaths = rng.below(2) == 0
  grant = draw_grant(edit rng)
  var model = Company.new([grant], nth_day(-1))
  for n in 0..days {
    model.next_day()
    var drawn = draw_events(edit rng, n)
    if has_deaths { drawn.append(draw_deaths(edit rng, n, events + drawn)) }
    if has_decisions { drawn.append(draw_decisions(edit rng, n)) }
    for event in in_order(drawn) {
      if model.accepts(event) {
        events.push(event)
      } else {
        expect is_refused([grant], events + [event])
      }
    }

    expected.push(model.counts()[0])
  }

  rng.shuffle(edit events)
  ledger = Ledger { grants: [grant], events }
  for n in time.days_between(nth_day(0), grant.granted)..days {
    standing = ledger.statement(nth_day(n)).standings[0]
    expect counts(standing.position) == expected[n]
    wait = expected[n..].find_where(later => later != expected[n])
    expect standing.next_change == wait.map(count => nth_day(n + count))
  }
}

// Cy has no grant.
const employees: List<Text> = ["Ann", "Ann", "Bob", "Cy"]

// Grants come in waves, so an employee often gets another in the same job, or is hired again.
fn draw_grants(edit rng: Rng) -> List<Grant> {
  var grants = List<Grant>()
  for at in 0..2 + rng.below(4) {
    grants.push(draw_grant(edit rng, "G{at}", employees[rng.below(3)], from: rng.below(3) * 50))
  }

  grants
}

// Draws one day's events for the whole company. One of the ids that it draws is no grant's.
fn draw_company_events(edit rng: Rng, n: Int, grant_count: Int) -> List<Event> {
  var drawn = List<Event>()
  for employee in employees {
    drawn.append(draw_events(edit rng, n, "G{rng.below(grant_count + 1)}", employee))
  }

  // There's only one company, so most of the sales are dropped.
  if rng.below(4) > 0 { drawn.retain(event => event is not :sale(_)) }
  drawn
}

// Returns the cells that follow a row's names, given the five counts.
fn cells(five: [Int], next_change: Date?) -> Text {
  numbers: List<Int> = [five.sum(), five[1..4].sum()] + five
  last = if next_change is some(next) { "{next}" } else { "never" }
  "{numbers.map(number => "{number}").join(" ")} {last}"
}

// Returns the table's rows for day `n`, given the counts of every grant on every day.
fn expected_rows(grants: [Grant], lived: [List<List<Int>>], n: Int) -> List<Text> {
  var rows = List<Text>(), totals = List.filled(5, 0), changes = List<Date>()
  for at, grant in grants {
    if grant.granted > nth_day(n) {
      changes.push(grant.granted)
      continue
    }

    five = lived[n][at]
    next_change = lived[n..].find_where(later => later[at] != five).map(wait => nth_day(n + wait))
    rows.push("{grant.id} {grant.employee} {cells(five, next_change)}")
    for column, count in five { totals[column] += count }
    if next_change is some(next) { changes.push(next) }
  }

  rows + ["Total {cells(totals, changes.min())}"]
}

test "a company's table and refusals agree with the model, in any order of events" (seed: u64) {
  set_time_limit(120s)
  var rng = random.new(seed), events = List<Event>(), lived = List<List<List<Int>>>()
  has_decisions = each(false, true)
  has_deaths = rng.below(2) == 0
  grants = draw_grants(edit rng)
  var company = Company.new(grants, nth_day(-1))
  for n in 0..days {
    company.next_day()
    var drawn = draw_company_events(edit rng, n, grants.size)
    if has_deaths { drawn.append(draw_deaths(edit rng, n, events + drawn)) }
    if has_decisions {
      for at in 0..=grants.size { drawn.append(draw_decisions(edit rng, n, "G{at}")) }
    }

    for event in in_order(drawn) {
      if company.accepts(event) {
        events.push(event)
      } else {
        var with_mistake = events + [event]
        rng.shuffle(edit with_mistake)
        expect is_refused(grants, with_mistake)
      }
    }

    lived.push(company.counts())
  }

  // A stride of 7 lands on every part of the ten-day cycle in which events are drawn.
  for n in rng.below(7)..days by 7 {
    rng.shuffle(edit events)
    printed = report.as_table(Ledger { grants, events }.statement(nth_day(n)))
    expect printed.lines()[2..].map(line => line.words().list().join(" "))
      == expected_rows(grants, lived, n)
  }
}
