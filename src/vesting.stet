// The library's front door: a ledger of grants and events goes in, and a statement comes out.
import json { Json }
import time { Date }
import ./accounts { Account }
import ./events { Event }
import ./history { Standing }
import ./refusals { Refused }
import ./terms { Grant }
import ./topics

// The events may be in any order.
pub data Ledger { grants: List<Grant>, events: List<Event> = [] }
pub Ledger is Json

pub data Statement {
  as_of: Date,
  standings: List<Standing>,  // There's one for each grant made by `as_of`, in the ledger's order.
  next_change: Date?,         // This is when a standing next changes, or a new one appears.
}

pub Statement is Json { writes_null = true }

// A field that isn't known is refused, so that a misspelled "cliff" can't go unnoticed.
pub fn Ledger.from_json(source: [u8]) -> Ledger fails json.Error {
  json.decode_strict<Ledger>(source)
}

// Says where every share stands at the end of `as_of`. If any grant or event is refused, even a
// later one, there's no statement.
pub fn Ledger.statement(self, as_of: Date) -> Statement fails Refused {
  // No grant that has been made is left out, and each one's shares are all accounted for.
  claim if succeeds {
    result.standings.map(standing => (standing.grant, standing.position.granted))
      == @grants.filter(grant => grant.granted <= as_of).map(grant => (grant.id, grant.shares))
  }

  check_ids(@grants)
  index = topics.Index(@grants, @events)
  var standings = List<Standing>(), changes = List<Date>()
  for at, grant in @grants {
    account = Account.open(grant) catch reason {
      fail Refused { place: :grant(at), grant: grant.id, reason }
    }

    standing = history.replay(account, index.history(grant), as_of.day_number())
    if grant.granted > as_of {
      changes.push(grant.granted)
      continue
    }

    if standing.next_change is some(date) { changes.push(date) }
    standings.push(standing)
  }

  Statement { as_of, standings, next_change: changes.min() }
}

fn check_ids(grants: [Grant]) fails Refused {
  var seen = Set<Text>()
  for at, grant in grants {
    if seen.has(grant.id) {
      fail Refused { place: :grant(at), grant: grant.id, reason: :id_taken }
    }

    seen.add(grant.id)
  }
}
