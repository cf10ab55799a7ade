// Finds the events that concern each grant. Every event is about one topic, and every grant
// follows a few.
import time { Date }
import ./calendar { Day }
import ./events { Event, rank_in_day }
import ./history { Entry }
import ./refusals { Refusal, Refused }
import ./routing { concerns, has_died_before, has_job_begun, is_death_of, jobs_left, numbered }
import ./terms { Grant }

type Topic =
  | grant(id: Text)
  | job(employee: Text, earlier_jobs: Size)
  | death(employee: Text)
  | milestone(name: Text)
  | company

// Says what is wrong with an event about this topic, if no grant follows it.
fn Topic.refusal(self) -> Refusal? {
  match self {
    :grant(_) => :unknown_grant
    :job(_, 0) | :death(_) => :unknown_employee
    :job(_, _) => :already_left
    :milestone(_) => :unknown_milestone
    :company => none
  }
}

pub type Index { departures: Departures, entries: Map<Topic, List<Entry>> }
  claim every topic, entries in @entries {
    entries
      == numbered(@departures.events).filter(entry => @departures.topic_of(entry.event) == topic)
  }

// The days on which each employee left a job, and the day of their first death.
type Departures {
  days: Map<Text, List<Day>>,
  deaths: Map<Text, Day>,
  events: ProofOnly<List<Event>>,
}
  claim @events.size <= 1 << 48
  claim every _, days in @days { days.is_sorted() }
  claim every employee: Text {
    every day: Day {
      jobs_left(@events, employee, day)
        == if @days.get(employee) is some(days) { days.count(left => left < day) } else { 0 }
    }
  }

  claim every employee: Text { is_first_death(@deaths.get(employee), employee, @events) }

pub spec fn Index.events(self) -> [Event] { @departures.events }

pub spec fn Index.covers(self, grant: Grant) -> Bool {
  every topic: Topic {
    if @departures.follows(grant, topic) { @entries.has(topic) }
  }
}

spec fn Departures.follows(self, grant: Grant, topic: Topic) -> Bool {
  match topic {
    :grant(id) => id == grant.id
    :job(_, _) => topic == @job(grant.employee, grant.first_day())
    :death(employee) => employee == grant.employee and @dies_after_leaving(grant.employee)
    :milestone(name) => grant.tranches.any(tranche => tranche.needs(name))
    :company => true
  }
}

// An event with a name that no grant has is refused, or a misspelling would lose it silently.
pub fn Index.new(grants: [Grant], events: [Event]) -> Index fails Refused {
  claim if succeeds {
    result.events() == events and grants.all(grant => result.covers(grant))
  }

  claim succeeds == every event in events {
    event is :sale(_) or grants.any(grant => concerns(event, grant, events))
  }

  departures = Departures.of(events)
  var entries = Map<Topic, List<Entry>>()
  for at, grant in grants {
    invariant every _, found in entries { found.is_empty() }
    invariant every each in grants[..at] {
      every topic: Topic {
        if departures.follows(each, topic) { entries.has(topic) }
      }
    }

    invariant every event in events {
      entries.has(departures.topic_of(event))
        == grants[..at].any(each => concerns(event, each, events))
    }

    spec before = entries
    topics = departures.topics_of(grant)
    for topic in topics { entries[topic] = [] }

    // Without this step, the last invariant needs a long search.
    prove every topic: Topic {
      entries.has(topic) == (before.has(topic) or topics.has(topic))
    }
  }

  for at, event in events {
    invariant every topic, found in entries {
      found == numbered(events[..at]).filter(entry => departures.topic_of(entry.event) == topic)
    }

    topic = departures.topic_of(event)
    if edit entries.get(topic) is some(found) {
      found.push(Entry { index: at, event })
    } else if topic.refusal() is some(reason) {
      fail Refused { place: :event(at), reason }
    }
  }

  Index { departures, entries }
}

// A leave counts for every grant of its job, however much later that is made. So one with no end
// has to wait for the job's first day, or a stray date would stop the whole job from ever vesting.
pub fn Index.check_endless_leaves(self, grants: [Grant], events: [Event]) fails Refused {
  proved require @events() == events
  proved require every event in events {
    event is :sale(_) or grants.any(grant => concerns(event, grant, events))
  }

  claim succeeds == every event in events {
    if event is :leave(leave) and leave.through is none {
      has_job_begun(grants, events, leave.employee, event.day())
    }
  }

  first_days = @departures.first_days(grants)
  for at, event in events {
    if event is :leave(leave) and leave.through is none {
      job = @departures.job(leave.employee, event.day())
      first_day = first_days.get(job) else panic("every leave's job has a grant")
      if event.day() < first_day {
        reason: Refusal = :endless_leave_before_job(Date.from_day_number(first_day))
        fail Refused { place: :event(at), reason }
      }
    }
  }
}

// Returns the first day of each job that has a grant.
fn Departures.first_days(self, grants: [Grant]) -> Map<Topic, Day> {
  claim every job: Topic { @is_first_day(result.get(job), job, grants) }

  var first_days = Map<Topic, Day>()
  for at, grant in grants {
    invariant every job: Topic { @is_first_day(first_days.get(job), job, grants[..at]) }

    day = grant.first_day()
    edit earliest = first_days.get_or_insert(@job(grant.employee, day), day)
    earliest = min(earliest, day)
  }

  first_days
}

// None means that the job has no grant.
spec fn Departures.is_first_day(self, day: Day?, job: Topic, grants: [Grant]) -> Bool {
  (day is none
      or grants.any(
        grant => @job(grant.employee, grant.first_day()) == job and grant.first_day() == day
      ))
    and every grant in grants {
      if @job(grant.employee, grant.first_day()) == job {
        day is some(first) and first <= grant.first_day()
      }
    }
}

fn Departures.topics_of(self, grant: Grant) -> Set<Topic> {
  claim every topic: Topic { result.has(topic) == @follows(grant, topic) }
  claim every event: Event {
    result.has(@topic_of(event)) == concerns(event, grant, @events)
  }

  first_day = grant.first_day()
  var topics = Set<Topic>()
  topics.add(:company)
  topics.add(:grant(grant.id))
  topics.add(@job(grant.employee, first_day))
  if @dies_after_leaving(grant.employee) { topics.add(:death(grant.employee)) }
  for at, tranche in grant.tranches {
    invariant every topic: Topic {
      topics.has(topic) == match topic {
        :grant(id) => id == grant.id
        :job(_, _) => topic == @job(grant.employee, first_day)
        :death(employee) => employee == grant.employee and @dies_after_leaving(grant.employee)
        :milestone(name) => grant.tranches[..at].any(each => each.needs(name))
        :company => true
      }
    }

    if tranche.condition is some(condition) { topics.add(:milestone(condition.milestone)) }
  }

  topics
}

fn Departures.topic_of(self, event: Event) -> Topic {
  match event {
    :leave(leave) => @job(leave.employee, event.day())
    :milestone(milestone) => :milestone(milestone.name)
    :sale(_) => :company
    :acceleration(acceleration) => :grant(acceleration.grant)
    :departure(death) if death.reason is :died and @dies_after_leaving(death.employee) =>
      :death(death.employee)
    :departure(departure) => @job(departure.employee, event.day())
    :extension(extension) => :grant(extension.grant)
    :cancellation(cancellation) => :grant(cancellation.grant)
    :exercise(exercise) => :grant(exercise.grant)
  }
}

fn Departures.dies_after_leaving(self, employee: Str) -> Bool {
  claim result == routing.dies_after_leaving(@events, employee)

  @deaths.get(employee) is some(died) and @job(employee, died) is not :job(_, 0)
}

// Someone who is hired again has a new job, which the old one's leaves and departure don't touch.
fn Departures.job(self, employee: Str, day: Day) -> Topic {
  claim never panics
  claim result is :job(name, earlier_jobs)
    and name == employee
    and earlier_jobs == jobs_left(@events, employee, day)

  days = @days.get(employee) else return :job(employee, 0)
  earlier_jobs = days.partition_point(left => left < day)
  prove days.is_partitioned(left => left < day)
  prove days[..earlier_jobs].count(left => left < day) == earlier_jobs
  :job(employee, earlier_jobs)
}

fn Departures.of(events: [Event]) -> Departures {
  claim result.events == events

  var by_employee = Map<Text, List<Day>>()
  for at, event in events {
    invariant every employee: Text {
      every day: Day {
        jobs_left(events[..at], employee, day)
          == if by_employee.get(employee) is some(days) {
            days.count(left => left < day)
          } else {
            0
          }
      }
    }

    if event is :departure(departure) {
      by_employee.get_or_insert(departure.employee, []).push(event.day())
    }
  }

  for _, edit days in by_employee { days.sort() }
  Departures { days: by_employee, deaths: first_deaths(events), events: proof_only(events) }
}

// A later grant would count as a new job, in which someone who has died would go on earning shares.
pub fn check_deaths(grants: [Grant], events: [Event]) fails Refused {
  claim succeeds == every grant in grants {
    not has_died_before(events, grant.employee, grant.granted.day_number())
  }

  deaths = first_deaths(events)
  for at, grant in grants {
    if deaths.get(grant.employee) is some(died) and died < grant.granted.day_number() {
      reason: Refusal = :granted_after_death(Date.from_day_number(died))
      fail Refused { place: :grant(at), grant: grant.id, reason }
    }
  }
}

fn first_deaths(events: [Event]) -> Map<Text, Day> {
  claim every employee: Text { is_first_death(result.get(employee), employee, events) }

  var deaths = Map<Text, Day>()
  for at, event in events {
    invariant every employee: Text { is_first_death(deaths.get(employee), employee, events[..at]) }

    if event is :departure(departure) and departure.reason is :died {
      edit earliest = deaths.get_or_insert(departure.employee, event.day())
      earliest = min(earliest, event.day())
    }
  }

  deaths
}

// None means that the employee hasn't died.
spec fn is_first_death(day: Day?, employee: Str, events: [Event]) -> Bool {
  if day is some(died) {
    events.any(event => is_death_of(event, employee) and event.day() == died)
      and not has_died_before(events, employee, died)
  } else {
    not events.any(event => is_death_of(event, employee))
  }
}

// Returns the events of one of the indexed grants, in the order in which they take effect.
pub fn Index.history(self, grant: Grant) -> List<Entry> {
  proved require @covers(grant)
  claim result == routing.history_of(grant, @events())
  claim history.is_in_date_order(result)

  spec all = numbered(@events())
  topics = @departures.topics_of(grant)
  var entries = List<Entry>()
  for topic in topics {
    invariant every entry: Entry {
      its_topic = @departures.topic_of(entry.event)
      entries.count_of(entry)
        == if topics.has(its_topic) and not _rest.has(its_topic) { all.count_of(entry) } else { 0 }
    }

    found = @entries.get(topic) else panic("the grant was indexed")
    prove every entry: Entry {
      found.count_of(entry)
        == if @departures.topic_of(entry.event) == topic { all.count_of(entry) } else { 0 }
    }

    entries.extend(found)
  }

  spec wanted = all.filter(entry => concerns(entry.event, grant, @events()))
  prove every entry: Entry { entries.count_of(entry) == wanted.count_of(entry) }
  prove is_permutation(entries, wanted)
  entries.sort_by(entry => (entry.event.day(), rank_in_day(entry.event), entry.index))
  prove is_permutation(entries, wanted)
  proof routing.only_one_order(grant, @events(), entries)
  entries
}
