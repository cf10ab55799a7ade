// Names are matched exactly, so two that differ only in ways that nobody can see would split one
// employee, grant or milestone in two. This module says which names those are, and checks.stet
// refuses them.
import unicode
import ./terms { Grant }

pub type NameKind = id | employee | milestone

// Two names look the same if they have the same appearance.
pub fn appearance(name: Str) -> Text {
  var visible = ""
  for char in name.chars {
    if not unicode.is_default_ignorable(char) { visible.push_char(char) }
  }

  // This comes second, since an invisible character can keep an accent from its letter.
  composed = unicode.nfc(visible)
  unicode.words(composed).join(" ")
}

pub spec fn has_name(grant: Grant, kind: NameKind, name: Str) -> Bool {
  match kind {
    :id => grant.id == name
    :employee => grant.employee == name
    :milestone => grant.tranches.any(tranche => tranche.needs(name))
  }
}

pub spec fn is_used(grants: [Grant], kind: NameKind, name: Str) -> Bool {
  grants.any(grant => has_name(grant, kind, name))
}

// Twins are two ids, two employees or two milestones that differ but look the same.
pub spec fn have_no_twins(grants: [Grant]) -> Bool {
  every kind: NameKind { look_different(grants, kind) }
}

pub spec fn look_different(grants: [Grant], kind: NameKind) -> Bool {
  every a: Text {
    every b: Text {
      if is_used(grants, kind, a) and is_used(grants, kind, b) and a != b {
        appearance(a) != appearance(b)
      }
    }
  }
}
