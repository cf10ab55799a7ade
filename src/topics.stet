// Finds the events that concern each grant. Every event is about one topic, and every grant
// follows a few. An event whose topic no grant follows is refused, as one step of checks.stet.
import ./events { Event, rank_in_day }
import ./history { Entry }
import ./jobs { Departures, Job }
import ./refusals { Refusal, Refused }
import ./routing { concerns, numbered }
import ./terms { Grant }

type Topic = grant(id: Text) | job(Job) | death(employee: Text) | milestone(name: Text) | company

// Says what is wrong with an event about this topic, if no grant follows it.
fn Topic.refusal(self) -> Refusal? {
  match self {
    :grant(_) => :unknown_grant
    :job(job) => if job.is_first() { :unknown_employee } else { :already_left }
    :death(_) => :unknown_employee
    :milestone(_) => :unknown_milestone
    :company => none
  }
}

pub type Index { pub readonly departures: Departures, entries: Map<Topic, List<Entry>> }
  claim every topic, entries in @entries {
    entries
      == numbered(@departures.events).filter(entry => topic_of(entry.event, @departures) == topic)
  }

pub spec fn Index.events(self) -> [Event] { @departures.events }

pub spec fn Index.covers(self, grant: Grant) -> Bool {
  every topic: Topic {
    if follows(grant, topic, @departures) { @entries.has(topic) }
  }
}

spec fn follows(grant: Grant, topic: Topic, departures: Departures) -> Bool {
  match topic {
    :grant(id) => id == grant.id
    :job(job) => job == departures.job(grant.employee, grant.first_day())
    :death(employee) => employee == grant.employee and departures.dies_after_leaving(grant.employee)
    :milestone(name) => grant.tranches.any(tranche => tranche.needs(name))
    :company => true
  }
}

// An event with a name that no grant has is refused, or a misspelling would lose it silently.
pub fn Index.new(grants: [Grant], events: [Event], take departures: Departures) -> Index
    fails Refused {
  proved require departures.events == events
  claim if succeeds {
    result.events() == events and grants.all(grant => result.covers(grant))
  }

  claim succeeds == every event in events {
    event is :sale(_) or grants.any(grant => concerns(event, grant, events))
  }

  var entries = Map<Topic, List<Entry>>()
  for at, grant in grants {
    invariant every _, found in entries { found.is_empty() }
    invariant every each in grants[..at] {
      every topic: Topic {
        if follows(each, topic, departures) { entries.has(topic) }
      }
    }

    invariant every event in events {
      entries.has(topic_of(event, departures))
        == grants[..at].any(each => concerns(event, each, events))
    }

    spec before = entries
    topics = topics_of(grant, departures)
    for topic in topics { entries[topic] = [] }

    // Without this step, the last invariant needs a long search.
    prove every topic: Topic {
      entries.has(topic) == (before.has(topic) or topics.has(topic))
    }
  }

  for at, event in events {
    invariant every topic, found in entries {
      found == numbered(events[..at]).filter(entry => topic_of(entry.event, departures) == topic)
    }

    topic = topic_of(event, departures)
    if edit entries.get(topic) is some(found) {
      found.push(Entry { index: at, event })
    } else if topic.refusal() is some(reason) {
      fail Refused { place: :event(at), reason }
    }
  }

  Index { departures, entries }
}

fn topics_of(grant: Grant, departures: Departures) -> Set<Topic> {
  claim every topic: Topic { result.has(topic) == follows(grant, topic, departures) }
  claim every event: Event {
    result.has(topic_of(event, departures)) == concerns(event, grant, departures.events)
  }

  first_day = grant.first_day()
  var topics = Set<Topic>()
  topics.add(:company)
  topics.add(:grant(grant.id))
  topics.add(:job(departures.job(grant.employee, first_day)))
  if departures.dies_after_leaving(grant.employee) { topics.add(:death(grant.employee)) }
  for at, tranche in grant.tranches {
    invariant every topic: Topic {
      topics.has(topic) == match topic {
        :grant(id) => id == grant.id
        :job(job) => job == departures.job(grant.employee, first_day)
        :death(employee) =>
          employee == grant.employee and departures.dies_after_leaving(grant.employee)
        :milestone(name) => grant.tranches[..at].any(each => each.needs(name))
        :company => true
      }
    }

    if tranche.condition is some(condition) { topics.add(:milestone(condition.milestone)) }
  }

  topics
}

fn topic_of(event: Event, departures: Departures) -> Topic {
  match event {
    :leave(leave) => :job(departures.job(leave.employee, event.day()))
    :milestone(milestone) => :milestone(milestone.name)
    :sale(_) => :company
    :acceleration(acceleration) => :grant(acceleration.grant)
    :departure(death) if death.reason is :died and departures.dies_after_leaving(death.employee) =>
      :death(death.employee)
    :departure(departure) => :job(departures.job(departure.employee, event.day()))
    :extension(extension) => :grant(extension.grant)
    :cancellation(cancellation) => :grant(cancellation.grant)
    :exercise(exercise) => :grant(exercise.grant)
  }
}

// Returns the events of one of the indexed grants, in the order in which they take effect.
pub fn Index.history(self, grant: Grant) -> List<Entry> {
  proved require @covers(grant)
  claim result == routing.history_of(grant, @events())
  claim history.is_in_date_order(result)

  spec all = numbered(@events())
  topics = topics_of(grant, @departures)
  var entries = List<Entry>()
  for topic in topics {
    invariant every entry: Entry {
      its_topic = topic_of(entry.event, @departures)
      entries.count_of(entry)
        == if topics.has(its_topic) and not _rest.has(its_topic) { all.count_of(entry) } else { 0 }
    }

    found = @entries.get(topic) else panic("the grant was indexed")
    prove every entry: Entry {
      found.count_of(entry)
        == if topic_of(entry.event, @departures) == topic { all.count_of(entry) } else { 0 }
    }

    entries.extend(found)
  }

  spec wanted = all.filter(entry => concerns(entry.event, grant, @events()))
  prove every entry: Entry { entries.count_of(entry) == wanted.count_of(entry) }
  prove is_permutation(entries, wanted)
  entries.sort_by(entry => (entry.event.day(), rank_in_day(entry.event), entry.index))
  prove is_permutation(entries, wanted)
  proof routing.only_one_order(grant, @events(), entries)
  entries
}
