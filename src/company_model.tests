// A slow model of a whole company, which tells each grant's model of the events as they happen. It
// has no index and sorts nothing, and never works out which job an event belongs to.
import time { Date }
import ./events { Event }
import ./model { Model }
import ./terms { Grant }

type Holding { grant: Grant, model: Model, has_ended: Bool = false }

pub type Company { holdings: List<Holding>, dead: Set<Text> = Set() }

pub fn Company.new(grants: [Grant], today: Date) -> Company {
  Company { holdings: grants.map(grant => Holding { grant, model: Model.new(grant, today) }) }
}

pub fn Company.counts(self) -> List<List<Int>> { @holdings.map(holding => holding.model.counts()) }

pub fn Company.next_day(edit self) {
  for edit holding in @holdings { holding.model.next_day() }
}

fn Holding.is_open_to(self, employee: Str) -> Bool {
  @grant.employee == employee and not @has_ended
}

fn Holding.employs(self, employee: Str, today: Date) -> Bool {
  @is_open_to(employee) and not @is_yet_to_begin(today)
}

// Applies one of today's events. Returns false, and changes nothing, if it has to be refused.
pub fn Company.accepts(edit self, event: Event) -> Bool {
  if event is :leave(leave) and leave.through is none {
    if not @holdings.any(holding => holding.employs(leave.employee, leave.date)) { return false }
  }

  if event is :departure(death) and death.reason is :died {
    if @dead.has(death.employee) { return false }
    for holding in @holdings {
      grant = holding.grant
      if grant.employee == death.employee and grant.granted > death.date { return false }
    }
  }

  var holdings = copy @holdings, answers = List<Bool>()
  for edit holding in holdings {
    if holding.hears(event) is some(answer) { answers.push(answer) }
  }

  is_accepted = match event {
    :sale(_) => true
    :milestone(_) => answers.has(true)
    else => answers.has(true) and not answers.has(false)
  }

  if not is_accepted { return false }
  if event is :departure(death) and death.reason is :died { @dead.add(death.employee) }
  @holdings = holdings
  true
}

// Says whether the grant accepts the event, or returns none if that's no business of this grant.
fn Holding.hears(edit self, event: Event) -> Bool? {
  match event {
    :leave(leave) => if not @is_open_to(leave.employee) { return none }
    :departure(departure) => {
      if @grant.employee != departure.employee { return none }
      if @has_ended and departure.reason is not :died { return none }
      if @is_yet_to_begin(departure.date) {
        @model.forget_leave()
        return none
      }

      @has_ended = true
    }
    :acceleration(acceleration) => if acceleration.grant != @grant.id { return none }
    :extension(extension) => if extension.grant != @grant.id { return none }
    :cancellation(cancellation) => if cancellation.grant != @grant.id { return none }
    :exercise(exercise) => if exercise.grant != @grant.id { return none }
    :milestone(_) | :sale(_) => {}
  }

  @model.accepts(event)
}

fn Holding.is_yet_to_begin(self, today: Date) -> Bool {
  today < @grant.granted and today < (@grant.vesting_start else @grant.granted)
}
