// Finds the events that concern each grant. Every event is about one topic, and every grant
// follows a few.
import ./calendar { Day }
import ./events { Event, rank_in_day }
import ./history { Entry }
import ./refusals { Refusal, Refused }
import ./terms { Grant }

type Topic =
  | grant(id: Text)
  | job(employee: Text, earlier_jobs: Size)
  | milestone(name: Text)
  | company

// Says what is wrong with an event about this topic, if no grant follows it.
fn Topic.refusal(self) -> Refusal? {
  match self {
    :grant(_) => :unknown_grant
    :job(_, 0) => :unknown_employee
    :job(_, _) => :already_left
    :milestone(_) => :unknown_milestone
    :company => none
  }
}

pub type Index { departures: Map<Text, List<Day>>, entries: Map<Topic, List<Entry>> = Map() }

// An event with a name that no grant has is refused, or a misspelling would lose it silently.
pub fn Index.new(grants: [Grant], events: [Event]) -> Index fails Refused {
  var index = Index { departures: departures_by_employee(events) }
  for grant in grants {
    for topic in index.topics_of(grant) { index.entries[topic] = [] }
  }

  for at, event in events {
    topic = index.topic_of(event)
    if edit index.entries.get(topic) is some(entries) {
      entries.push(Entry { index: at, event })
    } else if topic.refusal() is some(reason) {
      fail Refused { place: :event(at), reason }
    }
  }

  index
}

fn Index.topics_of(self, grant: Grant) -> Set<Topic> {
  first_day = min(grant.granted, grant.service_start()).day_number()
  var topics = Set<Topic>()
  topics.add(:company)
  topics.add(:grant(grant.id))
  topics.add(@job(grant.employee, first_day))
  for tranche in grant.tranches {
    if tranche.condition is some(condition) { topics.add(:milestone(condition.milestone)) }
  }

  topics
}

fn Index.topic_of(self, event: Event) -> Topic {
  match event {
    :leave(leave) => @job(leave.employee, event.day())
    :milestone(milestone) => :milestone(milestone.name)
    :sale(_) => :company
    :departure(departure) => @job(departure.employee, event.day())
    :exercise(exercise) => :grant(exercise.grant)
  }
}

// Someone who is hired again has a new job, which the old one's leaves and departure don't touch.
fn Index.job(self, employee: Str, day: Day) -> Topic {
  departures = @departures.get(employee) else return :job(employee, 0)
  :job(employee, departures.partition_point(departure => departure < day))
}

fn departures_by_employee(events: [Event]) -> Map<Text, List<Day>> {
  var departures = Map<Text, List<Day>>()
  for event in events {
    if event is :departure(departure) {
      departures.get_or_insert(departure.employee, []).push(event.day())
    }
  }

  for _, edit days in departures { days.sort() }
  departures
}

// Returns the events of one of the indexed grants, in the order in which they take effect.
pub fn Index.history(self, grant: Grant) -> List<Entry> {
  claim history.is_in_date_order(result)

  var entries = List<Entry>()
  for topic in @topics_of(grant) {
    entries.extend(@entries.get(topic) else panic("the grant was indexed"))
  }

  entries.sort_by(entry => (entry.event.day(), rank_in_day(entry.event)))
  entries
}
