// What a grant's events amount to, in the words of the plan. Only claims use these. None of them
// knows about accounts, or depends on the order in which the events are listed.
import ./calendar { Day }
import ./events { Event }
import ./routing { concerns }
import ./terms { Grant }

// Returns the events that have concerned a grant by the end of `day`.
pub spec fn past_of(grant: Grant, events: [Event], day: Day) -> [Event] {
  events.filter(event => concerns(event, grant, events)).filter(event => event.day() <= day)
}

pub spec fn shares_bought(past: [Event]) -> Int { past.sum(event => event.shares_bought()) }
