import ./ledgers { full_ledger, reading_error }

test "a period or `vests` with both units is refused as that" {
  expect reading_error(`{"months": 5}`, `{"days": 3, "months": 2}`)
    == `"grants[0].windows.died": takes days or months, not both`
  expect reading_error(`{"months": 6}`, `{"percent": 3, "months": 2}`)
    == `"grants[0].single_trigger.vests": takes percent or months, not both`

  both = each(`{"percent": 3, "months": 2}`, `{"months": 2, "percent": 3}`)
  expect reading_error(`{"percent": 10}`, both)
    == `"events[5].vests": takes percent or months, not both`
}

// Finds every object whose one member is a number, and adds its path and its text.
fn find_amounts(node: json.Node, path: Str, edit found: List<(Text, Text)>) {
  if node.as_list() is some(items) {
    for at, item in items.list() { find_amounts(item, "{path}[{at}]", edit found) }
  } else if node.as_object() is some(object) {
    members = object.list()
    if members is [only] and only.value.as_int() is not none {
      found.push((path.trim_prefix("."), node.as_written()))
    }

    for member in members {
      find_amounts(member.value, "{path}.{member.name}", edit found)
    }
  }
}

test "every period and `vests` names itself and its units, if it has more than one member" {
  doc = json.parse(full_ledger)
  var amounts = List<(Text, Text)>()
  find_amounts(doc.root(), "", edit amounts)
  expect amounts.size == 10

  for (path, right) in amounts {
    (unit, wrong_unit) = if path.ends_with("vests") {
      ("percent", "days")
    } else {
      ("days", "percent")
    }

    takes = "\"{path}\": takes {unit} or months"
    for (first, second) in [(unit, "months"), ("months", unit)] {
      for (a, b) in [("3", "2"), ("-1", "2"), ("3", "null"), ("\"3\"", "0.5")] {
        both = "\"{first}\": {a}, \"{second}\": {b}"
        expect reading_error(right, "\{{both}}") == "{takes}, not both"
        expect reading_error(right, "\{\"no.such\": 1, {both}}") == "{takes}, not both"
      }

      for extra in [first, wrong_unit, "weeks"] {
        expect reading_error(right, "\{\"{first}\": 3, \"{extra}\": 2}")
          == "{takes}, and nothing more"
      }
    }
  }
}

test "no other mistake is blamed on a second unit" {
  expect reading_error(`{"months": 5}`, each(`{"weeks": 5}`, `{"weeks": 5, "days": 3}`))
    == `"grants[0].windows.died.*, line 11": its name must be days or months`
  misplaced = each(`"days": 3`, `"vests": {"percent": 3, "months": 2}`)
  expect reading_error(`"every": 3`, misplaced).contains("isn't allowed here")
}
