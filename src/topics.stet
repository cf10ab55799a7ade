// Finds the events that concern each grant. Every event is about one topic, and every grant
// follows a few.
import ./events { Event }
import ./history { Entry }
import ./refusals { Refusal, Refused }
import ./terms { Grant }

type Topic = grant(id: Text) | employee(name: Text)

// Says what is wrong with an event about this topic, if no grant follows it.
fn Topic.refusal(self) -> Refusal {
  match self {
    :grant(_) => :unknown_grant
    :employee(_) => :unknown_employee
  }
}

pub type Index { entries: Map<Topic, List<Entry>> = Map() }

// An event that reaches no grant is refused, since it would be lost through a misspelled name.
pub fn Index.new(grants: [Grant], events: [Event]) -> Index fails Refused {
  var index = Index {}
  for grant in grants {
    for topic in index.topics_of(grant) { index.entries[topic] = [] }
  }

  for at, event in events {
    topic = index.topic_of(event)
    edit entries = index.entries.get(topic)
      else fail Refused { place: :event(at), reason: topic.refusal() }
    entries.push(Entry { index: at, event })
  }

  index
}

fn Index.topics_of(self, grant: Grant) -> List<Topic> {
  [:grant(grant.id), :employee(grant.employee)]
}

fn Index.topic_of(self, event: Event) -> Topic {
  match event {
    :leave(leave) => :employee(leave.employee)
    :exercise(exercise) => :grant(exercise.grant)
  }
}

// Returns the events of one of the indexed grants, in the order in which they take effect.
pub fn Index.history(self, grant: Grant) -> List<Entry> {
  var history = List<Entry>()
  for topic in @topics_of(grant) {
    history.extend(@entries.get(topic) else panic("the grant was indexed"))
  }

  history.sort_by(entry => entry.event.day())
  history
}
