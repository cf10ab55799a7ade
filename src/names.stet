// Names are matched exactly, so two that differ only in ways that nobody can see would split one
// employee, grant or milestone in two.
import unicode
import ./refusals { Refusal, Refused }
import ./terms { Grant }

pub type NameKind = id | employee | milestone

// Two names look the same if they have the same appearance.
pub fn appearance(name: Str) -> Text {
  var visible = ""
  for char in name.chars {
    if not unicode.is_default_ignorable(char) { visible.push_char(char) }
  }

  // This comes second, since an invisible character can keep an accent from its letter.
  composed = unicode.nfc(visible)
  unicode.words(composed).join(" ")
}

pub spec fn has_name(grant: Grant, kind: NameKind, name: Str) -> Bool {
  match kind {
    :id => grant.id == name
    :employee => grant.employee == name
    :milestone => grant.tranches.any(tranche => tranche.needs(name))
  }
}

pub spec fn is_used(grants: [Grant], kind: NameKind, name: Str) -> Bool {
  grants.any(grant => has_name(grant, kind, name))
}

// Twins are two ids, two employees or two milestones that differ but look the same.
pub spec fn have_no_twins(grants: [Grant]) -> Bool {
  every kind: NameKind { look_different(grants, kind) }
}

pub spec fn look_different(grants: [Grant], kind: NameKind) -> Bool {
  every a: Text {
    every b: Text {
      if is_used(grants, kind, a) and is_used(grants, kind, b) and a != b {
        appearance(a) != appearance(b)
      }
    }
  }
}

pub fn check_twins(grants: [Grant]) fails Refused {
  claim succeeds == have_no_twins(grants)

  for kind in NameKind.all { check_kind(grants, kind) }
}

// A name as it was first written, and the index of that grant.
type FirstUse { name: Text, grant: Size }

fn check_kind(grants: [Grant], kind: NameKind) fails Refused {
  claim succeeds == look_different(grants, kind)

  // Most ledgers write every name just as it appears, and so need no index.
  if grants.all(grant => names_in(grant, kind).all(name => appearance(name) == name)) { return }

  var first_uses = Map<Text, FirstUse>()
  for at, grant in grants {
    invariant every name: Text {
      if is_used(grants[..at], kind, name) { first_uses.get(appearance(name))?.name == name }
    }

    names = names_in(grant, kind)
    for done, name in names {
      invariant every look, first in first_uses {
        is_used(grants, kind, first.name) and appearance(first.name) == look
      }

      invariant every each: Text {
        if is_used(grants[..at], kind, each) or names[..done].has(each) {
          first_uses.get(appearance(each))?.name == each
        }
      }

      first = first_uses.get_or_insert(appearance(name), FirstUse { name, grant: at })
      if first.name != name {
        reason: Refusal = :looks_the_same(kind, name, first.grant)
        fail Refused { place: :grant(at), grant: grant.id, reason }
      }
    }
  }
}

fn names_in(grant: Grant, kind: NameKind) -> List<Text> {
  claim every name: Text { result.has(name) == has_name(grant, kind, name) }

  match kind {
    :id => [grant.id]
    :employee => [grant.employee]
    :milestone => grant.tranches.filter_map(tranche => tranche.condition?.milestone)
  }
}
